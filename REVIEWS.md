# Reviews

## 2027-01-08, at f8707c3
**No bug was found.** Times below are in minutes.

### What was tried
All of it was from a separate project that added the package, and isn't committed.
- The README's three examples build and run.
- About 350,000 random calls agreed with a separate model of the rules, on each refusal, expiry, count of opportunities and moved close, and on the estimate for one price. They had tied times, a clock that goes back, forged, repeated and late answers, weights of 0, and the largest prices, stocks, guesses, weights and lifetimes. None panicked.
- A sale's levels and counts stayed the same when its prices were reversed, repeated, scaled or shifted with `leftover_value`, its clock was shifted, or its period was split and its weights scaled.
- Thirty simulated markets with known curves included cliffs, tied earnings, a stock of 1, rare yeses, 100 prices and paid tasks. Most earned 94% or more of the ideal. Late yeses earned 89%, and chances of at most 2% earned 81%. The rest are gaps that are listed below.
- A million periods, a million equal prices, a ladder of 100,000 prices, and 100,000 offers that were made and expired together took no longer than the README leads one to expect.

### For the owner to decide
Each of these was seen, and could hurt a user. "The usual market" has the prices 10 to 60 and the chances of the ticket's case 8, with 180 seats and 600 people in 100 minutes. Figures for markets are means over 12 seeds.

1. **In `shared_state`, an offer that was refused as too late can still be sold.** Make an offer at 0 with a lifetime of 10, and answer it with `shared_state.change(Shop, (seats, _) => seats.accept(offer, now))`. With `now` at 10 it's refused, and then with `now` at 9 it sells. A plain learner refuses both. `shared_state` undoes a change that fails, and so reopens the offer. Catching `NotOpen` inside the change avoids it. The README suggests `shared_state`, and gave no warning before this review. Is a warning enough?
2. **In `shared_state`, a call's time grows with the open offers,** since each change copies the learner. On three prices, an offer took 0.16 ms with 100 open and 0.87 ms with 100,000. Making all 100,000 took 52 seconds, against 9 for a plain learner.
3. **A sale can't be stopped while an offer is open.** This is the open question in NOTES.md. With an offer made at 59, moving the close to 60 at 60 answers 69, and a new visitor at 68 is sold a seat. With a lifetime of 60 and an offer made at 49, asking at 50 for 60 answers 100, so nothing moves. Asking again doesn't help if a newer offer is open by then. Should new offers stop at the close that you asked for?
4. **Silent refusals with a long lifetime can lose most of a sale.** In the usual market with a lifetime of a day, it earned 16% of the ideal and left 158 seats. At halfway it forecast 0 left, or 87 with a season. The README's example, of 2 forecast and 14 left, is far milder.
5. **A forecast for a later time ends open offers.** Make an offer at 0, and call `forecast` for 60 to look ahead. The buyer's yes at 1 is then refused. That follows NOTES.md, but the README's table of calls doesn't say it.
6. **A revised guess can vanish without warning.** After a forecast at 10, move the close to 60 at 50, and revise the opportunities to 200. The count at 50 is 4, where it's 200 if `forecast` is called before revising. If only periods of weight 0 are left before the close, a revision to 500 reads as 0 after the next request. Both follow the tickets.
7. **A wrong picture of the traffic leaves seats that the forecast doesn't show.** In the usual market, an opening rush that wasn't given earned 75% and left 51, with 0 forecast at halfway. A guess of ten times the traffic earned 81% and left 37, with 4 forecast.
8. **Mixing only neighbors can cost more than the README's fifth.** The prices 10, 11 and 50, with the chances 1, 0.1 and 0.1, 500 units and 1,000 people, earned 75% of what a mix of 10 and 50 would.

Three limits that the README already gives were seen too. The ladder 1, 10, 10,000 earned 2% of the ideal when nobody paid the top price. Nothing sold in 1,000 offers after demand fell. A learner took its twin's matching offer, and then refused its own buyer.

### What's called proved
The README called it proved that every range allows for all the open offers being declined or accepted. In a copy whose `Book.evidence_after` ignored the open offers, all 150 claims were still proved, and tests/ranges.tests failed. So that part is only tested. No such slip was found for the other rules.

## 2027-01-08, at c8fb3f1
**No bug was found.** This review looked where the one above didn't. Times are in minutes.

### What was tried
The callers were in a separate project, and aren't committed.
- On ladders of 2 to 12 prices, about 6,200 forecasts from 300 random sales agreed with a separate model on every estimate, range and expected leftover, and no mix of neighbors beat the plan. The sales had open and cut-short offers, answers that rise with price, revised stocks and guesses, moved closes and a clock that goes back.
- In those sales, a development build and an optimized one gave identical answers. A quote's forecast equaled the next `forecast`, but for rounding of under 1e-12 when the close cut the offer short.
- In nine markets of 6 to 100 prices, with smooth curves and cliffs, the final ranges held 88% to 99% of the true chances.
- A sale to 2,000,000 people didn't slow down, and stayed under 1 MB.
- Offers made by the real clock were accepted after a trip through JSON. The demo runs, and `stet release` passes in a copy.

A JavaScript build wasn't tried, and what README.md calls proved wasn't checked again.

### For the owner to decide
Each of these was seen, and could hurt a user, but breaks no rule. The numbers go on from the list above, and "the usual market" is the same. Figures for markets are means over 24 seeds.

9. **A learner that's restocked in small batches stops exploring, and can stay at a poor price.** Take the prices 10 to 60 with the chances 0.9, 0.8, 0.4, 0.4, 0.4 and 0.4, so that 60 is best. On each of 300 days, set the stock to leave 10 units and the opportunities to 10, and let 10 people come. It earned 70% of the ideal, against 99% when told of all 3,000 at the start. The last 1,000 offers were all at 20 for 14 seeds, and at 60 for just one. The README says that exploring fades, but not that a small revision hardly brings it back. Should it warn of that?
10. **One person who keeps asking and declining can set the price.** At the opening of the usual market with a season, that reached the lowest price after 19 requests on average, and never more than 35. After 100 such requests, the sale to the real buyers earned 84% and left 35 seats, and the worst seed earned 49%. The same at halfway did no harm. The README says to ask for everyone who comes, but not to ask just once for each, so a page that asks on every reload is open to this.
11. **A period of weight 0 hides the leftover that silent people cause,** since its time counts toward `tries` though nobody is expected. In the usual market with a lifetime of 10 and silent refusals, let all 600 come by 30. With one period that ends at 30, the halfway forecast is 66 left, and 66 are. Add a period of weight 0 until 100, and it's 4, while 67 are left. The weights are right in both. That follows the ticket. Should `tries` count only the time that has weight?
12. **A rush that's faster than the answers loses most of a sale, even if everyone answers.** In the usual market, let all 600 come in the first minute, with weights that say so, and each answer after 2 of a lifetime of 10. It turned away 420, earned 30% and left 114 seats, against 99% for answers at once. The forecast showed it, but the README's advice to call `decline` was followed and wasn't enough.
13. **The plainest way to close now is sometimes refused.** `seats.move_close(Clock.now(), Clock.now())` failed with `before_now` in about 3% of 100,000 tries, so it can pass a caller's tests and later leave a sale open. The README says that you can move the close to the present time, but not to read the clock just once.
14. **A free level defeats the check for a forgotten `leftover_value`.** The prices 0, −1, −2 and −3 are accepted without it, where −1, −2 and −3 are refused. If nobody works for nothing, all 600 people are offered 0 and no task is done. With `leftover_value: -9`, nearly all 180 are.
15. **A fine ladder with the default step can spend most of a sale getting to its price.** Take 501 prices from 1,000 to 6,000, a chance that falls evenly from 0.9 at 1,000 to 0 at 2,500, 180 units and 600 people. It earned 75%, or 52% with the default seed, and left 27 with 3 forecast at halfway. With `max_step: 25` it earned 96%. The README doesn't suggest a larger step for a long ladder.

A limit that the README already gives was seen too: with their times stored in milliseconds, 999 of 1,000 offers made by the real clock were refused.
