# Bidding for the Roc

A roc, the enormous bird of legend, is airlifting elephants off a flooding island. You and three computer keepers make sealed bids for room in its talons, over six flights. The roc takes the bids that pay the most together, so a few small bids can beat a large one. You win by rescuing the families that are worth most to you, without paying too much for them.

It's a terminal game that reads and prints whole lines. Build it, and then start it in one of these ways:

    stet build
    tmp/main             # a random island
    tmp/main --seed 3    # the same island every time
    tmp/main --fare 3    # no bid below 3 coins a tonne

## A first flight
Run `tmp/main --seed 3`. After the story and the list of commands, it shows the families on the shore:

    === Flight 1 of 6: the roc can lift 12 tonnes ===
       Family                       Tonnes  Worth  Clan
    A  Amara with Puddle                 3     22  Palm
    B  Bisa with Pickle and Doodle       5     22  Palm
    C  Chipo with Nib                    3     24  Palm
    D  Dalia with Jam                    5     20  Marula
    E  Esi with Honk                     4     18  Marula
    F  Farai with Dab                    4     12  Marula
    Purses: You 150, Zubaida 150, Hasan 150, Sinbad 150
    Place your bids, and then type fly.

Type these three lines, to offer 30 coins for A and B together, or else 15 for F:

    bid AB 30
    bid F 15
    fly

The game confirms each bid, and reports the flight before it shows the next shore:

    You bid 30 for AB: 8 tonnes, worth 66 to you, so you'd gain 36.
    You bid 15 for F: 4 tonnes, worth 12 to you, so you'd LOSE 3.

             \\\\\\\\\_(o>_/////////
                       / \
                (FFFF)(BBBBBCCC)
    The roc lifts 7 elephants, 12 of 12 tonnes, for 71 coins.
          Keeper   Group  Tonnes  Price
    WON   Hasan    F           4     17  16 was enough
    WON   Sinbad   BC          8     54  47 was enough
    lost  You      AB          8     30  needed 54 (worth 66 to you)
    lost  You      F           4     15  needed 17 (worth 12 to you)
    lost  Zubaida  AEF        11     64  needed 72
    lost  Zubaida  BC          8     19  needed 54
    lost  Zubaida  D           5     11  needed 35
    Together, Hasan and Sinbad beat Zubaida, 71 to 64!
    Zubaida grows bolder. Hasan grows thriftier. Sinbad grows thriftier.

Each row ends with the least price at which that bid would have won. If its keeper couldn't have bid that much, it shows their purse too, as in "needed 50, but had 10".

## How to play
**Bidding.** Bid on as many groups of families as you like, and then type `fly`. At most one of your bids can win, and you pay what you bid for that one. `drop AB` takes a bid back, `worth AB` sizes up a group, and `ideas` lists your best ones. `ahead` shows the next flight's lift and shore, `camps` shows the standings, and `help` lists every command.

**Scoring.** Everyone has 150 coins for the whole game. The families that you win go to your camp. Your score is the coins that you have left, plus your reward, which is what your camp is worth to you.

**Clans.** A family always flies whole, but a clan of families may be split. In your camp, each family is worth 50% more for each other family of its clan that's there, whichever flight it came on. So a group is worth what it would add to your reward. On island 3, AC is worth 69 and ABC 136, and once you have AC, B is worth 67. The shore shows that as `22+45`, which is B's own worth and the extra.

**Names.** Name families by their letters. The name of an elephant who's on the shore is refused, even if you meant it as letters: while Dab is there, `DAB 20` is refused and `ABD 20` is taken. Alphabetical order always works. Any other word is read as letters, even the name of an elephant who isn't on the shore, so `add 40` is a bid for AD.

**The rivals.** Zubaida bids on large groups, Hasan on small ones, and Sinbad in between. They gather clans too, but don't look ahead. They bid more after losing, and less after overpaying. A rival chooses first the groups that it would pay most for, and at one price, those that are worth most to it for each tonne. The roc doesn't go by worth, though. Of loads that pay the same, it takes the one with more elephants, so it may still take the worse of a rival's equal bids.

**The fare.** `--fare N`, from 1 to 20, sets a reserve price for the whole game. Nobody may bid less for a group than N coins for each of its tonnes, so the price that "was enough" is never less than that either. The fare isn't charged on top. A rival passes over any group that it would price below the fare, so a high fare empties the auction. With the player passing on islands 0 to 199, nobody bids on 6% of flights at a fare of 5, and on 77% at 7.

## What's proved
These promises are proved for every game. They're about what the game works out, and not the text that it then prints. They don't show that it can't crash.

- **The best-paying load flies.** The roc takes whole bids that were placed, within its weight limit, and no other load that it could take pays more.
- **Each keeper wins at most one group** on a flight.
- **No elephant flies twice,** and none flies without its whole family.
- **No purse goes below zero.** A purse is 150 coins less its keeper's winning bids.
- **Your bids are sealed.** The rivals bid the same whatever you've bid for that flight.
- **The price that a bid needed is exact.** With the other bids unchanged, it would have won at that price or more. At any less, it would have lost or been below the fare.

The finer rules that are proved fall into five groups.

**Your commands.** A line that begins with the name of a command other than `bid` is never read as a bid. A group with the name of an elephant on the shore is refused, and changes nothing. Any other group is taken as just the families that have its letters, so long as it has a letter and they're all on the shore. A bid for those is accepted if, and only if, the roc can lift them and the price is at least 1, at least any fare, and within your purse. A new bid goes last and replaces only your earlier one on that group, and `drop` removes only the bid that it names. A refused bid, `ahead` and `camps` change nothing.

**The auction.** It has your bids, and then every one of Zubaida's, Hasan's and Sinbad's, and no others. Of loads that pay the same, the one with more elephants flies, and then the one with the earliest bid that the other lacks, which always leaves just one set of winners. No group flies for less than the game's fare, which never changes. Each bid's result has its keeper's purse and camp as they were before the flight.

**Camps.** Winning a group raises a keeper's reward by exactly what it was worth with the camp that they had, and a keeper who wins nothing keeps the same camp. The same families bring the same reward, however they were split among flights, and in whatever order they came.

**The shore.** Each auction moves the game on by one flight and clears the bids, and nothing changes a past flight. A family is on the shore from its first flight to its last, unless it has flown, and it swims off just when its last flight leaves it behind. The flight that `ahead` works out comes true, whoever wins: it has that lift, those families less any that flew, and the same last chances.

**The rivals.** A rival makes at most three bids, which don't overlap and are always legal, and it never raises a price to meet the fare. Of the groups that it considers and could bid on next, it chooses one with the highest price, and of those, one that's worth most to it for each tonne. It grows thriftier only if it won and overpaid, and never grows bolder if it won.

## What's checked as it's built or run
The build stops if a name for an elephant is listed twice. That no two families have the same letter is checked whenever an island is made.

## What's only tested
- All that's printed is only tested. That includes the worths that you see while bidding, whether a row says "but had", the "Together" line, the reunions and the standings, and that a game without `--fare` never speaks of a fare.
- So is the rest of reading a command: splitting the line into words, picking out a group's words and turning them into capital letters, passing the command to the game, and which reason a refusal gives. Tests show that alphabetical order always works, and that the game's fare is the one you gave with `--fare`.
- Tests show that a score is the purse plus the reward, and that a camp never makes a group worth less.
- For a rival, tests cover how it prices a group, that it goes by its own camp and not by your worths, and that it considers every group that's light enough for it. They also cover its last tiebreaks, that it goes on until it has three bids or no choices left, and whether and how far it adjusts to a flight's real results.
- An island's lifts, its clans, and each family's first and last flight are only tested.

The tests in src/play/ type lines into a game, and are sorted by topic. src/whole_game.tests plays generated games, with a fare and without, and checks what's printed against a plain model, which borrows the real islands and rivals. test/play_everything.py plays the built program with a bid on every group, checks the winners, and plays flights again at the needed price and at a coin less.

To check everything, run `stet prove --thorough` and then `stet test --thorough --scripts`. NOTES.md has the rules that must always hold, and the finer ones that this page leaves out.
