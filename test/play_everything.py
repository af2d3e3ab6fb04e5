#!/usr/bin/env python3
"""Plays $PROGRAM through pipes, a reply at a time, bidding on every group that the roc can lift.

That's the largest auction that a game can hold. The printed results are checked against the rules,
and some flights are played again to see that a needed price wins, and that a coin less doesn't.
"""
import itertools
import os
import random
import re
import subprocess

KEEPERS = ["You", "Zubaida", "Hasan", "Sinbad"]


def read_through(game, last_line):
    text = ""
    while True:
        line = game.stdout.readline()
        assert line.endswith("\n"), text + line
        assert len(line) <= 81, line
        text += line
        if re.search(last_line, line):
            return text


def rows_of(screen):
    return re.findall(r"^(WON|lost) +(\w+) +([A-Z]+) +\d+ +(\d+)  (.*)", screen, re.M)


def best_load(bids, limit, tonnes, heads):
    """Tries one bid or none from each keeper, in every way. The bids are in the order placed."""
    def rank(load):
        letters = "".join(group for _, group, _ in load)
        if len(set(letters)) < len(letters) or sum(map(tonnes.get, letters)) > limit:
            return (-1,)
        return (sum(price for _, _, price in load), sum(map(heads.get, letters)),
                [-bids.index(bid) for bid in load])

    choices = [[None] + [bid for bid in bids if bid[0] == keeper] for keeper in KEEPERS]
    return max((list(filter(None, load)) for load in itertools.product(*choices)), key=rank)


def wins_again(command, earlier, mine, group, price):
    """Replays the game to this flight, with just this one of the player's bids changed."""
    lines = earlier + [f"bid {name} {coins}" for name, coins in {**mine, group: price}.items()]
    output = subprocess.run(command, text=True, check=True,
                            input="\n".join(lines + ["fly\n"]), stdout=subprocess.PIPE).stdout
    return ("WON", "You", group) in [row[:3] for row in rows_of(output.split("The roc lifts")[-1])]


def play(seed, passes=0, fare=None):
    """Passes that many flights first. Returns the most bids that it placed for one flight."""
    rng = random.Random(seed)
    command = [os.environ["PROGRAM"], "--seed", str(seed)] + (["--fare", str(fare)] if fare else [])
    game = subprocess.Popen(command, text=True, bufsize=1,
                            stdin=subprocess.PIPE, stdout=subprocess.PIPE)
    purses = dict.fromkeys(KEEPERS, 150)
    flown = set()
    earlier = []
    replayed = 0
    most_bids = 0
    screen = read_through(game, "^Place your bids")
    for flight in range(6):
        assert "Purses: " + ", ".join(f"{k} {v}" for k, v in purses.items()) in screen, screen
        limit = int(re.search(r"can lift (\d+) tonnes", screen)[1])
        tonnes = {letter: int(t) for letter, t in re.findall(r"^([A-Z])  \D+(\d+)", screen, re.M)}
        heads = {letter: len(re.findall("[A-Z]", names))
                 for letter, names in re.findall(r"^([A-Z])  (\D+)", screen, re.M)}
        mine = {}
        for size in range(1, len(tonnes) + 1):
            for group in map("".join, itertools.combinations(tonnes, size)):
                weight = sum(tonnes[letter] for letter in group)
                least = fare * weight if fare else 1
                if flight >= passes and weight <= limit and purses["You"] >= least:
                    mine[group] = min(least + rng.randrange(7 * weight), purses["You"])
                    print("bid", group, mine[group], file=game.stdin)
                    assert game.stdout.readline().startswith(f"You bid {mine[group]} for {group}:")

        most_bids = max(most_bids, len(mine))
        print("fly", file=game.stdin)
        screen = read_through(game, "^Place your bids|wins|You win|It's a tie")
        rows = rows_of(screen)
        assert {group: int(price) for _, who, group, price, _ in rows if who == "You"} == mine
        won = [(who, group, int(price)) for result, who, group, price, _ in rows if result == "WON"]
        load = [letter for _, group, _ in won for letter in group]
        assert len({who for who, _, _ in won}) == len(won), screen
        assert len(set(load)) == len(load) and not flown & set(load), screen
        assert sum(tonnes[letter] for letter in load) <= limit, screen
        flown.update(load)

        # A winning rival's other bids aren't shown, but they lost, so they don't change the answer.
        shown = [("You", group, price) for group, price in mine.items()]
        shown += [(who, group, int(price)) for _, who, group, price, _ in rows if who != "You"]
        shown.sort(key=lambda bid: KEEPERS.index(bid[0]))
        assert won == best_load(shown, limit, tonnes, heads), screen

        needs = [(group, int(price if remark.startswith("just") else re.search(r"\d+", remark)[0]))
                 for _, who, group, price, remark in rows if who == "You"]
        needs = [(group, needed) for group, needed in needs if needed <= purses["You"]]
        for group, needed in needs[:1] + needs[1:][-1:]:  # The first is the winner, if there's one.
            assert wins_again(command, earlier, mine, group, needed), screen
            assert needed == 1 or not wins_again(command, earlier, mine, group, needed - 1), screen
            replayed += 1
        earlier += [f"bid {group} {price}" for group, price in mine.items()] + ["fly"]

        for result, who, group, price, remark in rows:
            assert not fare or int(price) >= fare * sum(map(tonnes.get, group)), screen
            assert int(price) <= sum(paid for _, _, paid in won), screen
            if result == "lost":
                needed, had = re.match(r"needed (\d+)(?:, but had (\d+))?", remark).groups()
                assert int(needed) > int(price), screen
                assert had == (str(purses[who]) if int(needed) > purses[who] else None), screen
        for who, _, price in won:
            purses[who] -= price
            assert purses[who] >= 0, screen

    assert game.wait() == 0
    assert replayed > 0
    return most_bids


for island in range(12):
    play(island)
assert play(211) == 161
assert play(79405, passes=5) == 269

# After five passes, no island below 100,000 has more groups than this one.
assert play(98133, passes=5) == 504

for island in range(12):
    play(island, fare=island + 1)

# A high fare keeps the rivals from clearing the shore, and 11 is the highest at which the player
# can still bid on 13 tonnes. With it, no island below 100,000 has more groups than this one.
assert play(43388, passes=5, fare=11) == 796
