# Notes

## Rules that must always hold
1. The roc takes the bids that bring in the most money that it can lift, and is never overloaded.
2. A keeper wins at most one group on a flight, and gets the whole of it.
3. No elephant flies twice, and none flies without its family.
4. No purse goes below zero. Winners pay what they bid, and losers pay nothing.
5. The price that a bid is said to have needed would have won, if its keeper could have paid it, and a coin less wouldn't have.
6. A losing bid says "but had" just when its keeper couldn't have bid the needed price, and gives the purse that they really had.
7. The player's bids are sealed: no rival sees them before the roc has chosen.
8. Every legal bid, the player's or a rival's, reaches the auction as it was made, unless it's replaced or dropped.
9. A line that begins with the name of a command other than `bid` never places a bid.
10. The name of an elephant on the shore is never read as letters, yet every legal bid can be made, with its letters in alphabetical order.
11. Winning a group raises a keeper's reward by exactly what it was worth to them when they bid. The same families bring the same reward, however they were split among flights, and in whatever order they came.
12. What `ahead` shows comes true: the next flight has that lift, and its shore has just those families, less any that flew.
13. No group ever flies for less than its fare, whoever bid for it. Without `--fare`, nothing in a game goes by a fare or speaks of one.
14. Of the groups that a rival could bid on next at one price, it chooses one that's worth most to it for each tonne.
15. A rival who won without overpaying is exactly as bold on the next flight.

## Other rules
These are the ones that neither SPEC.md nor README.md gives.

### The island
- The roc lifts 9 to 13 tonnes. Six families arrive for the first flight and for the last, and three for each of the others.
- A family waits for two or three flights, or until the last one, and then swims off. That costs nobody anything.
- Each keeper has a private worth for each family. Loners, who have no clan and no kin, tend to be worth more, and so does every family to Hasan.

### Commands
- A command's name is the whole of a line's first word, in either case. `look`, `ahead`, `camps`, `fly`, `ideas` or `quit` with anything after it is refused as unknown, and changes nothing. Any other word that isn't a command, and then a number, is a short bid, as `OLK 4` and `looks 4` are. `bid look 4` is a bid too.
- A group's letters may be in any case and order, and a repeated one counts once.
- A name is refused in a bid, a short bid, `worth` or `drop`, if it's a whole word of the group, an elder's or a calf's, in any case. The reply gives the first one as the board spells it, as in "Oni is in family O. Name families by their letters."
- A price is a whole number of coins, and at least 1. Each of a keeper's bids may be for their whole purse, since only one can win.
- A bid is refused for the first of its faults in this order: its form (as with `bid Amara` or `Amara`), a name, wrong letters, too much weight for this flight, too low a price, and too small a purse. Any earlier bid on that group stands.
- A second bid on a group replaces the first, and counts as the later bid. Bids don't carry over to the next flight.
- `ahead` shows the shore's table as it would be on the next flight if nobody flew now, with no kin lines. Its "last chance" speaks of that flight, and its newcomers can't be bid on early. On the sixth flight it only says "This is the last flight." Like `camps`, it changes nothing, and leaves the player's bids standing.
- `quit` or the end of the input stops the game, and shows the scores so far without a winner. Bids that haven't flown are dropped.

### The fare
- A `--fare` that isn't a whole number from 1 to 20 is refused with exit code 2. The board says "The roc's fare is 3 coins a tonne." straight after the purses. A bid below the fare, even of 0 or less, is refused with the group's weight and fare.

### The board and the standings
- Between the shore's table and the purses, each clan that has a family on the shore and one in any camp gets a line, as in "Teak kin in camp: You E, Hasan F". Clans go in the table's order, and keepers in the purses'.
- The standings, at `camps`, `quit` and the end, give each camp's letters in order, with a space between clans and each loner apart, as in `ABC I`. An empty camp is `-`.
- A reward is paid at the end of the game, so it can't be bid. Equal scores tie.

### A flight
- If two loads pay the same and have as many elephants, the one with the earliest bid that the other lacks flies. The player bids first, and then Zubaida, Hasan and Sinbad.
- A keeper's own bids compete too, so "needed" includes outbidding them.
- The report shows all of the player's bids, and all those of each rival who lost. Of a rival who won, it shows just the winning bid.
- The report, and the rivals' adjusting after it, use purses and worths as they were when the bids were made, even for the losing bids of a keeper who won.
- Of the keepers who won nothing, take the highest bid, or the earliest if several are equal. If it's above every winning price, the report says that the winners beat that keeper together. If they only paid as much, it says that they won the tiebreak. A winner's other bids play no part, even the player's.
- After the rows and any "Together" line, and before the water rises, each winner gets a line for each clan in which arrivals join kin in their camp, as in "Reunion in your camp: D with EF (Marula)." They go by the rows' order, and then by letter.

### The rivals
- A rival prices a group at 30% to 90% of what it would add to its own camp, rounded down, or at its whole purse if that's less.
- A rival makes up to three bids that don't overlap, which reach the auction in the order that it chose them. It compares worth for each tonne with no rounding, whatever made the prices equal. If that's equal too, it takes the lighter group, and then goes in the order A, B, AB, C, AC, BC, ABC and so on. It never raises a price to meet the fare. A group that it passes over, even for want of coins, isn't one of its three bids, and doesn't keep it from bidding on some of the same families.
- After a flight, the percentage of a rival who paid more than "was enough" moves halfway down to the least whole one that would have been, and a loser's halfway up to what their nearest miss needed. The percentage that they move halfway to is never below 30 or above 90, so one at 60% who could have won with 3% goes to 45%.
- A rival who overpaid by under 1% of the worth, or lost only for want of coins, may stay as they were. One who made no bid always does. No mood is printed for a rival who hasn't changed.
