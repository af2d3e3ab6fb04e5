# Notes

## Open questions
None.

## Rules that must always hold
1. The roc takes the bids that bring in the most money that it can lift, and is never overloaded.
2. A keeper wins at most one group on a flight, and gets the whole of it.
3. No elephant flies twice, and none flies without its family.
4. No purse goes below zero. Winners pay what they bid, and losers pay nothing.
5. The price that I'm told I needed would have won, if I could have paid it, and a coin less wouldn't have.
6. My bids are sealed: no rival sees them before the roc has chosen.
7. Every legal bid, mine or a rival's, reaches the auction as it was made, unless it's replaced or dropped.
8. A line that begins with the name of a command other than `bid` never places a bid.
9. A rival who won without overpaying is exactly as bold on the next flight.
10. A losing bid says "but had" just when its keeper couldn't have bid the needed price, and gives the purse that they really had.
11. Winning a group raises a keeper's reward by exactly what it was worth to them when they bid.
12. The same families in a camp bring the same reward, however they were split among flights, and in whatever order they came.
13. What `ahead` shows comes true: the next flight has that lift, and its shore has just those families, less any that flew.
14. No group ever flies for less than its fare, whoever bid for it.
15. Without `--fare`, no group has a fare, and nothing in a game goes by one or speaks of one.
16. Of the groups that a rival could bid on next at one price, it chooses one that's worth most to it for each tonne.
17. The name of an elephant on the shore is never read as letters.
18. Every legal bid can be made, with its letters in alphabetical order.

## Other rules
- Families and clans are different ties. A family is never split, but a clan may be.
- The families that a keeper has won are their camp. Their reward is what the whole camp is worth to them as one group. Other keepers' camps don't count, and loners have no kin.
- A group is worth to a keeper what winning it would add to their reward. A flight's report, and the rivals' adjusting after it, use worths as they were when the bids were made, even for the losing bids of a keeper who won.
- In the shore's table, a family with kin in the player's camp shows its own worth and the extra, as in `22+45`.
- Between the table and the purses, each clan that has a family on the shore and one in any camp gets a line, as in "Teak kin in camp: You E, Hasan F". Clans go in the table's order, and keepers in the purses'.
- After a flight's rows and any "Together" line, and before the water rises, each winner gets a line for each clan in which arrivals join kin in their camp, as in "Reunion in your camp: D with EF (Marula)." They go by the rows' order, and then by letter.
- The standings, at `camps`, `quit` and the end, give each camp's letters in order, with a space between clans and each loner apart, as in `ABC I`. An empty camp is `-`.
- `ahead` gives the next flight's lift, and the shore's table as it would be then if nobody flew now, with no kin lines. Its "last chance" speaks of that flight, and its newcomers can't be bid on early. On the sixth flight it only says "This is the last flight."
- `ahead` and `camps` change nothing, and leave the player's bids standing.
- If two loads pay the same, the one with more elephants flies. If that's equal too, the one with the earliest bid that the other lacks does. The player bids first, and then Zubaida, Hasan and Sinbad.
- `--fare N` sets a fare of N coins a tonne for the whole game. N is a whole number from 1 to 20, and anything else is refused with exit code 2. A group's fare is N times its tonnes. It's the least that anyone may bid, and isn't charged on top.
- With a fare, the board says "The roc's fare is 3 coins a tonne." straight after the purses. `worth`, `ideas`, `ahead`, the opening story and `help` don't mention it.
- A bid below the fare, even of 0 or less, is refused with the group's weight and fare, and any earlier bid on that group stands. Wrong letters and too much weight are reported before the fare, and too small a purse after it.
- The price that "was enough" is never below the group's fare. Rivals adjust by that price, so one who paid just the fare hasn't overpaid.
- A price is a whole number of coins, from the group's fare, or 1 if there's none, to the keeper's purse. Each alternative may be for the whole purse, since only one can win.
- A second bid on a group replaces the first, and counts as the later bid. Bids don't carry over to the next flight.
- A bid on a group that's too heavy for this flight is refused. Letters may be in any case, and in any order that doesn't spell a name on the shore. A repeated one counts once.
- In a bid, a short bid, `worth` or `drop`, a whole word of the group that's the name of an elder or a calf on the shore now, in any case, is refused, as in "Oni is in family O. Name families by their letters." The first such word is reported, as the board spells it, before any other fault of the group or the price. A line that isn't in the form of a bid, such as `bid Amara` or `Amara`, is refused for its form instead.
- A command's name is the whole of a line's first word, in either case. `look`, `ahead`, `camps`, `fly`, `ideas` or `quit` with anything after it is refused as unknown, and changes nothing. Any word that isn't a command or a name on the shore, and then a number, is a bid, as `OLK 4` and `looks 4` are. So is `bid look 4`.
- A keeper's own alternatives compete too, so "needed" includes outbidding them. If it's more than the keeper's purse before the flight was paid for, their row adds that purse, as in "needed 50, but had 10".
- A flight's report shows all of the player's bids, and all those of each rival who lost. Of a rival who won, it shows just the winning bid.
- Of the keepers who won nothing on a flight, take the highest bid, or the earliest if several are equal. If it's above every winning price, the report says that the winners beat that keeper together. If they only paid as much, it says that they won the tiebreak. A winner's other bids play no part, even the player's.
- A reward is paid at the end of the game, so it can't be bid. Equal scores tie.
- A family waits for two or three flights, or until the last one, and then swims off. That costs nobody anything.
- The roc lifts 9 to 13 tonnes. Six families arrive for the first flight and for the last, and three for each of the others.
- Each keeper has a private worth for each family. Loners tend to be worth more, and so does every family to Hasan.
- A rival makes up to three bids that don't overlap, at 30% to 90% of their worth rounded down, or its whole purse if that's less. It goes by its own camp, and doesn't look ahead.
- A rival chooses first the groups that it would pay most for. Of those with the same price, for whatever reason, it takes the one that's worth most to it for each tonne, with no rounding, and then the lighter. Any that still tie go in the order A, B, AB, C, AC, BC, ABC and so on. Its bids reach the auction in the order that it chose them.
- A rival never raises a price to meet the fare. It passes over a group whose price would be below its fare, even if that's only for want of coins. Such a group isn't one of its three bids, and doesn't keep it from bidding on some of the same families.
- After a flight, the percentage of a rival who overpaid moves halfway down to the least whole one that would have been enough, and a loser's halfway up to what their nearest miss needed. The percentage that they move halfway to is never below 30 or above 90, so one at 60% who could have won with 3% goes to 45%. A rival who overpaid by under 1% of the worth, or lost only for want of coins, may stay as they were. One who made no bid always does. No mood is printed for a rival who hasn't changed.
- `quit` or the end of the input stops the game, and shows the scores so far without a winner. Bids that haven't flown are dropped.
