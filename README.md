# Bidding for the Roc

A roc is airlifting elephants off a flooding island, and you're bidding against three computer keepers for room in its talons. It's a terminal game of six flights, which reads and prints whole lines.

    stet build
    tmp/main             # a random island
    tmp/main --seed 3    # the same island every time
    tmp/main --fare 3    # no bid below 3 coins a tonne

## Playing
Bid on as many groups of families as you like, and then type `fly`. The roc takes the bids that pay the most together within its weight limit, at most one for each keeper. On island 3, `bid AB 30`, `bid F 15` and `fly` give:

             \\\\\\\\\_(o>_/////////
                       / \
                (FFFF)(BBBBBCCC)
    The roc lifts 7 elephants, 12 of 12 tonnes, for 71 coins.
          Keeper   Group  Tonnes  Price
    WON   Hasan    F           4     17  16 was enough
    WON   Sinbad   BC          8     54  47 was enough
    lost  You      AB          8     30  needed 54 (worth 66 to you)
    lost  You      F           4     15  needed 17 (worth 12 to you)
    lost  Zubaida  AEF        11     64  needed 72
    lost  Zubaida  BC          8     19  needed 54
    lost  Zubaida  D           5     11  needed 35
    Together, Hasan and Sinbad beat Zubaida, 71 to 64!

- The families that you win go to your camp. There, each is worth 50% more for each other family of its clan, whichever flight it came on. So a group is worth what it would add: on island 3, AC is worth 69 and ABC 136, and once you have AC, B is worth 67. The shore shows that as `22+45`, and says who has kin of each clan.
- `worth AB` sizes up a group, `ideas` lists your best ones, `ahead` shows the next flight's lift and shore, `camps` shows the standings, and `help` has the other commands.
- Name families by their letters. The name of an elephant who's on the shore is refused, even if you meant it as letters: while Dab is there, `DAB 20` is refused and `ABD 20` is taken. Alphabetical order always works. Any other word is read as letters, even the name of an elephant who isn't on the shore, so `add 40` is a bid for AD.
- Everyone has 150 coins for the whole game, and a winner pays what they bid. Your score is what's left, plus your reward, which is what your camp is worth to you.
- A losing bid shows the price that it needed. If its keeper couldn't have bid that much, it shows their purse too, as in "needed 50, but had 10".
- `--fare N`, from 1 to 20, sets a reserve price. Nobody may bid less for a group than N coins for each of its tonnes, so the price that "was enough" is never less than that either. It isn't charged on top. A rival passes over any group that it would price below the fare.
- Zubaida bids on large groups, Hasan on small ones, and Sinbad in between. They gather clans too, but don't look ahead. They bid more after losing, and less after overpaying.
- A rival chooses first the groups that it would pay most for, and at one price, those that are worth most to it for each tonne. The roc doesn't go by worth, though. Of loads that pay the same, it takes the one with more elephants, so it may still take the worse of a rival's equal bids.

## What's proved
The proofs cover what the game works out, and two rules about reading commands. What it then prints is only tested, and they don't show that it can't crash.

- A line whose first word is the name of a command other than `bid` is never read as a bid. Splitting the line into words is only tested.
- If a word of the group in a bid, `worth` or `drop` is the name of an elephant on the shore, in any case, the command is refused and changes nothing. The check for names refuses no other group. Picking the group's words out of the line is only tested.
- Once its letters have been read, a bid is taken if, and only if, its families are on the shore, the roc can lift them, and its price is at least 1, at least any fare, and at most the keeper's purse. A refusal changes nothing.
- A new bid is for just the families and the price that were named, and goes last. It replaces its keeper's earlier bid on that group, and all the others stay as they were. Dropping a bid removes that one alone.
- The accepted bids are whole bids that were placed, and the roc can lift them. No other such choice pays more.
- Of loads that pay the same, the one with more elephants flies, and then the one with the earliest bid that the other lacks. That always leaves just one set of winners.
- No group flies for less than the game's fare times its tonnes, whoever bid for it, and the fare never changes during a game. That it's the fare you gave with `--fare` is only tested.
- A keeper wins at most one group on a flight.
- No elephant flies twice, on one flight or across the game, and none flies without its whole family. An elephant is known by its name, and no seed makes an island that has a name twice.
- A purse is 150 coins less its keeper's winning bids, and never goes below zero.
- The price that a bid "needed", or that "was enough", is exact. With the other bids unchanged, it would have won at that price or more. At any less, it would have lost or been below the fare. That price is always above a losing bid and never below the fare, but it may be more than the keeper's purse.
- A flight's report is given each bidder's purse and camp as they were before the flight. Whether a row says "but had" is only tested.
- A keeper's reward is what all the families that they've won are worth as one group, by the clan rule. So the same families bring the same reward, however they were split among flights, and in whatever order they came.
- Winning a group raises a keeper's reward by exactly what it was worth with the camp that they had when they bid, and a keeper who wins nothing keeps the same camp. That the worths shown while you bid go by your camp is only tested.
- The flight that `ahead` works out comes true, whatever is bid and whoever wins: the next flight has that lift, those families less any that flew, and the same last chances. There's one to show before every flight but the last.
- `ahead` and `camps` change nothing, and leave your bids standing.
- Each auction moves the game on by one flight and clears the bids, and nothing changes a past flight. A family is on the shore from its first flight to its last, unless it has flown, and it swims off if, and only if, its last flight leaves it behind.
- A rival makes at most three bids, in their own name. They're for families on the shore, don't overlap, and are within the roc's limit and the rival's purse. Each meets any fare, and no price is raised to meet it. A fare can still change a rival's later prices, since one who overpaid adjusts by the price that "was enough".
- Of the groups that a rival could bid on next, it chooses one with the highest price, and of those, one that's worth most to it for each tonne. That the camp it goes by is its own, and that it looks at every group that's light enough for it, are only tested.
- Every bid that a rival makes reaches the auction as it was made, and none is refused. The auction has your bids, and then Zubaida's, Hasan's and Sinbad's, and no others.
- A rival grows thriftier only if they won and paid more than they needed, and never grows bolder if they won. So one who won without overpaying stays exactly as bold. That they adjust by the flight's real results is only tested.
- Bids are sealed. A rival's bids are the same whatever anyone else has bid for that flight, and nothing that you type before `fly` changes a rival. You can only bid as yourself.

## What's checked as it's built or run
- The build stops if a name for an elephant is listed twice.
- That no two families have the same letter is checked whenever an island is made.

## What's only tested
- The rest of reading a command, passing it to the game, which reason a refusal gives, and all that's printed, including the "Together" line, the kin and the fare on the board, the reunions and the Camp column.
- That every legal bid can be typed with its letters in alphabetical order, since no name spells such a group.
- That a score is the purse plus the reward, and that a camp never makes a group worth less.
- That a game without `--fare` never speaks of a fare.
- How a rival prices a group, which it chooses of groups that are equal in price and in worth for each tonne, that it goes on bidding until it has three bids or no choices left, that it ignores what families are worth to you, and whether and how far it adjusts after losing or overpaying.
- The rest of an island: its lifts, its clans, and each family's first and last flight.

src/whole_game.tests plays generated games, with a fare and without, and checks each flight's worths, kin lines, rows, "Together" line, reunions, standings and `ahead` against a plain model, which borrows the real islands and rivals. test/play_everything.py plays the built program with a bid on every group. It checks the winners against every load of the bids that are shown, and plays flights again at the needed price and at a coin less.
