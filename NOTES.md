# Notes

## Open questions about the spec
- **Is the allowed step counted in levels or in money?** Taken as levels of the ladder, so that every price can be reached on an uneven ladder.
- **How can acceptance "only fall" for an incentive, which is taken more as it grows?** An incentive is taken as a negative price, so a larger reward is a lower price.
- **Is the stock of paid tasks a count or a budget?** Taken as a count: each offer is for one unit.
- **Does an offer that expires count as a no?** Taken as yes, since many programs never hear a refusal.
- **Should offers be held back when even the top price would sell out early?** Taken as no. It would earn nothing more, and would risk leftovers.

## Rules that must always hold
1. I never promise more than I have: open and accepted offers together never exceed the stock.
2. An open offer keeps its price, and can be accepted at that price until it expires.
3. An offer is accepted at most once, and never after it has expired or been declined.
4. Every offer is at one of my prices.
5. Every offer is within the allowed step of the one before it.
6. Estimated acceptance never rises with price.
7. While a unit is free, I get an offer to make.
