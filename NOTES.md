# Notes

## Open questions about the spec
None.

## Rules that must always hold
1. I never promise more than I have: open and accepted offers together never exceed the stock.
2. An open offer keeps its price and its expiry, even if I move the close, and can be accepted at that price until it expires.
3. An offer is accepted at most once, and never after it has expired or been declined.
4. A yes sells only the very offer that it names. An answer that doesn't match an open offer in every field changes nothing.
5. Every offer is at one of my prices, and within the allowed step of the one before it.
6. I never sell at a loss: no price below `leftover_value` is offered or planned, not even on the way to another.
7. The price never follows one choice of target for more than five offers.
8. While a unit is free, and the season is open if I gave one, I get an offer to make.
9. No offer is made outside the season, so none at or after my close. None is accepted at or after the deadline, which is the season's end until I move the close.
10. Estimated acceptance never rises with price.
11. Every range allows for all the open offers being declined, and for all that haven't expired being accepted.
12. If a revised guess or a move of the close is refused, nothing changes.
13. Asking for a forecast, for any time, changes no later offer, sale or forecast.

## Other rules
- Prices may be given in any order, and a repeated one counts once.
- Terms are refused if they have no prices, no positive lifetime or a step of 0, or if every price is below `leftover_value`. A season is refused if it has no periods, if its times don't strictly rise, or if its weights are all 0. The first fault in that order is the one that's reported.
- The stock is a count and not a budget, even for paid tasks: each offer is for one unit.
- Offers aren't held back, even when the top price would sell out early.
- The first offer may be at any level. After that the step is from the latest offer, whatever became of it.
- An offer can't be accepted at the very moment when it expires, and can't be withdrawn before then.
- `offer` and `set_stock` close every offer that has expired, even if the new stock is refused, and until then it counts among the open ones. A forecast closes none, but its figures treat one that has expired by its time as a no that took until its expiry. An answer that's too late closes just its own, as a no. A closed offer stays closed even if the clock goes back.
- An open offer counts as a no by the share of its own life that has passed, which may be less than the lifetime near the close, until it's answered, however long other answers have taken. If the clock goes back to before it was made, that share is 0.
- Without a season, a call of `offer` that returns none still uses up an opportunity.
- When the expected opportunities have run out, offers go on, and each is treated as the last. Without a season, there's then no more exploring.
- Until a target is reached or has had its five offers, nothing drops it, even if the plan changes. Only an offer that's made counts toward the five, and the next choice may be the same target.
- Chances are fitted on a grid, so an estimate is never above 0.995, and can be off by up to 0.006 however many answers there are, or 0.007 for a chance above 0.96.
- A season is open from its opening until just before its close, also in periods of weight 0. Each call goes by the time that it's given, so an open offer can still be answered if the clock goes back to before the opening.
- A visitor is any request for an offer in the open season, even when no unit is free. Each request for an offer or a forecast, in the season or outside it, works out the count of opportunities for its own time. A count that ends in exactly a half is rounded up.
- With a season, an offer is chosen for one more opportunity than the count, and its forecast uses the count.
- Revising the opportunities in a season starts the visitors again from 0, and gives a guess for the weight from the time that I give up to the close that stands then. Before that time `s` is 0. If there's no such weight, a guess above 0 is refused, and after a guess of 0 every request counts 0 opportunities, whatever its time. Revising closes no offer.
- With a season, the expected leftover allows for the time that noes hold their units. An answer that's too late is a no that took until its offer's expiry, and an offer that's still running isn't a no for this. The tries count the open time that's left in periods of weight above 0, up to the close that stands, and are at least 1. Before the opening, that time is counted from the opening.
- The close can be moved any number of times, also before the opening, and to the present time or to the close that stands. A move is refused if there's no season, or if the new close is later than the one that stands or isn't after the opening. The first fault in that order is the one that's reported, and each goes by the close that I asked for. After that, a close that's past counts as the present time, except that neither the close nor the deadline ever moves later than it was.
- When I move the close, it's the time that I asked for, and the visitors, the count, a revised guess, the tries and the refusal of a later close all go by it. The deadline is that time or the last expiry of an open offer, whichever is later. New offers expire by the deadline, which stays where it is when the open ones are answered, until I move the close again.
- Moving the close keeps what's been learned, the weights, the guess, the visitors and `s`. The traffic after the close is lost: with `c` as the value of `s` at the close that stands, the count is `(visitors + guess / 10) × (c − s) / (s + 1/10)`, and never below 0.
- Moving the close isn't a visitor or a request, and closes no offer. The count reads as before until the next request.
