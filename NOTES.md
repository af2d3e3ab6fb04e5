# Notes

## Open questions
- SPEC.md says that families must fly together, and also that family ties make some groups worth more. Are those the same ties? They're two here. A family is never split, and families of one clan are worth more in the same group.
- What does a winner pay? Here it's the price that they bid, so the most money in bids is also the most money paid.

## Rules that must always hold
1. The roc takes the bids that bring in the most money that it can lift, and is never overloaded.
2. A keeper wins at most one group on a flight, and gets the whole of it.
3. No elephant flies twice, and none flies without its family.
4. No purse goes below zero. Winners pay what they bid, and losers pay nothing.
5. The price that I'm told I needed would have won, and a coin less wouldn't have.
6. My bids are sealed: no rival sees them before the roc has chosen.
