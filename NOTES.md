# Notes

## Open questions about the spec
- **Should it be impossible to copy a learner?** Taken as no, so a caller's slip can sell one unit many times. A `unique` Learner would stop that, but couldn't be kept in `shared_state`, where Stet's servers keep such state.
- **Should the plan and the leftover allow for people who get no offer because every unit is held?** Taken as no, since the terms don't say how fast people come. With 50 units, 400 people, silent refusals and 60 people in each lifetime, it forecasts 2 left over and leaves 14. The alternative is to ask for the time that's left.
- **Should it learn how long answers take?** Taken as no: an open offer turns into a no evenly over its lifetime. With silent refusals and a lifetime of a day, the estimates after 600 people in ten minutes are about 0.7 too high, and their ranges almost never hold the truth.
- **Should old answers fade?** Taken as no. If the best price stops selling after 1,000 offers, the next 1,000 can sell nothing.
- **Should exploring have a budget?** Taken as no. On the ladder 1, 10, 10,000, where nobody pays the top price, it's offered to about 950 of the first 1,000 people.
- **May a mix use levels that aren't neighbors?** Taken as no, as the spec says. Where acceptance is flat over several prices, that can earn a fifth less.
- **Is the allowed step counted in levels or in money?** Taken as levels of the ladder, so that every price can be reached on an uneven ladder.
- **How can acceptance "only fall" for an incentive, which is taken more as it grows?** An incentive is taken as a negative price, so a larger reward is a lower price.
- **Is the stock of paid tasks a count or a budget?** Taken as a count: each offer is for one unit.
- **Does an offer that expires count as a no?** Taken as yes, since many programs never hear a refusal.
- **Should offers be held back when even the top price would sell out early?** Taken as no. It would earn nothing more, and would risk leftovers.

## Rules that must always hold
1. I never promise more than I have: open and accepted offers together never exceed the stock.
2. An open offer keeps its price, and can be accepted at that price until it expires.
3. An offer is accepted at most once, and never after it has expired or been declined.
4. Every offer is at one of my prices.
5. Every offer is within the allowed step of the one before it.
6. Estimated acceptance never rises with price.
7. While a unit is free, I get an offer to make.
8. I never sell at a loss: no price below `leftover_value` is offered or planned, not even on the way to another.
9. A yes sells only the very offer that it names, at that offer's price. An answer that doesn't match an open offer in every field changes nothing.
10. The price never follows one choice of target for more than five offers.
11. Every range allows for all the open offers being declined, and for all being accepted.

## Other rules
- Prices may be given in any order, and a repeated one counts once.
- Terms are refused if they have no prices, no positive lifetime or a step of 0, or if every price is below `leftover_value`.
- The first offer may be at any level. After that the step is from the latest offer, whatever became of it.
- An offer can't be accepted at the very moment when it expires, and can't be withdrawn before then.
- `offer`, `forecast` and `set_stock` close every offer that has expired. An answer that's too late closes just its own, as a no. A closed offer stays closed even if the clock goes back.
- An open offer counts as a no by the share of its lifetime that has passed, until it's answered. If the clock goes back to before it was made, that share is 0.
- A call of `offer` that returns none still uses up an opportunity.
- When the expected opportunities have run out, offers go on. Each is treated as the last, so there's no more exploring.
- Until a target is reached or has had its five offers, nothing drops it, even if the plan changes. Only an offer that's made counts toward the five, and the next choice may be the same target.
- Chances are fitted on a grid, so an estimate is never above 0.995, and can be off by up to 0.006 however many answers there are, or 0.007 for a chance above 0.96.
