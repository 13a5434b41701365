# Notes

## Open questions about the spec
None.

## Rules that must always hold
1. I never promise more than I have: open and accepted offers together never exceed the stock.
2. An open offer keeps its price and its expiry, even if I move the close, and can be accepted at that price until it expires.
3. An offer is accepted at most once, and never after it has expired or been declined.
4. A yes sells only the very offer that it names. An answer that doesn't match an open offer in every field changes nothing.
5. Every offer is at one of my prices, and within the allowed step of the one before it.
6. I never sell at a loss: no price below `leftover_value` is offered or planned, not even on the way to another.
7. The price never follows one choice of target for more than five offers.
8. While a unit is free, and the season is open if I gave one, I get an offer to make.
9. No offer is made outside the season, so none at or after my close. None is accepted at or after the deadline, which is the season's end until I move the close.
10. Estimated acceptance never rises with price.
11. Every range allows for all the open offers being declined, and for all that haven't expired being accepted.
12. If a revised guess or a move of the close is refused, nothing changes.
13. Asking for a forecast, for any time, changes no later offer, sale or forecast.

## Other rules
**Terms**
- Prices may be given in any order, and a repeated one counts once.
- Terms are refused if they have no prices, no positive lifetime or a step of 0, or if every price is below `leftover_value`. A season is refused if it has no periods, if its times don't strictly rise, or if its weights are all 0. The first fault in that order is the one that's reported.

**Offers**
- The first offer may be at any level. After that the step is from the latest offer, whatever became of it.
- Offers aren't held back, even when the top price would sell out early, and one can't be withdrawn.
- When the expected opportunities have run out, each offer is treated as the last.
- A change of stock that's refused still closes the offers that have expired.
- Each call goes by the time that it's given, so an open offer can still be answered if the clock goes back to before the opening.

**Forecasts**
- Chances are fitted on a grid, so an estimate is never above 0.995, and can be off by up to 0.006 however many answers there are, or 0.007 for a chance above 0.96.
- If the clock goes back to before an open offer was made, none of its life has passed.
- For the tries, an offer that has expired is a no that took until its expiry, and one that's still running isn't a no. Until the first no, the mean time is the lifetime, and if it's 0, the tries don't limit the leftover. They're at least 1, and alter no plan or offer.

**Seasons**
- A count that ends in exactly a half is rounded up.
- Before the time that a revised guess was given, `s` is 0. If a guess covers no weight, every request counts 0 opportunities, whatever its time.
- I can move the close any number of times, also before the opening, and to the close that stands. The deadline stays where it is when the open offers are answered, until I move the close again.
- Moving the close keeps the weights and what's been learned. People come no faster for it, so the guess still covers the weight that it did, and the traffic after the close is lost.
