# Notes

## Open questions about the spec
None.

## Rules that must always hold
1. I never promise more than I have: open and accepted offers together never exceed the stock.
2. An open offer keeps its price, and can be accepted at that price until it expires.
3. An offer is accepted at most once, and never after it has expired or been declined.
4. Every offer is at one of my prices.
5. Every offer is within the allowed step of the one before it.
6. Estimated acceptance never rises with price.
7. While a unit is free, I get an offer to make.
8. I never sell at a loss: no price below `leftover_value` is offered or planned, not even on the way to another.
9. A yes sells only the very offer that it names, at that offer's price. An answer that doesn't match an open offer in every field changes nothing.
10. The price never follows one choice of target for more than five offers.
11. Every range allows for all the open offers being declined, and for all being accepted.

## Other rules
- Prices may be given in any order, and a repeated one counts once.
- Terms are refused if they have no prices, no positive lifetime or a step of 0, or if every price is below `leftover_value`.
- The stock is a count and not a budget, even for paid tasks: each offer is for one unit.
- Offers aren't held back, even when the top price would sell out early.
- The first offer may be at any level. After that the step is from the latest offer, whatever became of it.
- An offer can't be accepted at the very moment when it expires, and can't be withdrawn before then.
- `offer`, `forecast` and `set_stock` close every offer that has expired. An answer that's too late closes just its own, as a no. A closed offer stays closed even if the clock goes back.
- An open offer counts as a no by the share of its lifetime that has passed, until it's answered, however long other answers have taken. If the clock goes back to before it was made, that share is 0.
- A call of `offer` that returns none still uses up an opportunity.
- When the expected opportunities have run out, offers go on. Each is treated as the last, so there's no more exploring.
- Until a target is reached or has had its five offers, nothing drops it, even if the plan changes. Only an offer that's made counts toward the five, and the next choice may be the same target.
- Chances are fitted on a grid, so an estimate is never above 0.995, and can be off by up to 0.006 however many answers there are, or 0.007 for a chance above 0.96.
