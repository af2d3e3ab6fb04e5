#!/usr/bin/env python3
"""Plays $PROGRAM through pipes, a reply at a time, bidding on every group that the roc can lift.

That's the largest auction that a game can hold. The printed results are checked against the rules.
"""
import itertools
import os
import random
import re
import subprocess


def read_through(game, last_line):
    text = ""
    while True:
        line = game.stdout.readline()
        assert line.endswith("\n"), text + line
        assert len(line) <= 81, line
        text += line
        if re.search(last_line, line):
            return text


def play(seed):
    rng = random.Random(seed)
    game = subprocess.Popen([os.environ["PROGRAM"], "--seed", str(seed)], text=True, bufsize=1,
                            stdin=subprocess.PIPE, stdout=subprocess.PIPE)
    purses = dict.fromkeys(["You", "Zubaida", "Hasan", "Sinbad"], 150)
    flown = set()
    screen = read_through(game, "^Place your bids")
    for _ in range(6):
        assert "Purses: " + ", ".join(f"{k} {v}" for k, v in purses.items()) in screen, screen
        limit = int(re.search(r"can lift (\d+) tonnes", screen)[1])
        tonnes = {letter: int(t) for letter, t in re.findall(r"^([A-Z])  \D+(\d+)", screen, re.M)}
        mine = {}
        for size in range(1, len(tonnes) + 1):
            for group in map("".join, itertools.combinations(tonnes, size)):
                weight = sum(tonnes[letter] for letter in group)
                if weight <= limit and purses["You"] > 0:
                    mine[group] = min(rng.randint(1, 7 * weight), purses["You"])
                    print("bid", group, mine[group], file=game.stdin)
                    assert game.stdout.readline().startswith(f"You bid {mine[group]} for {group}:")

        print("fly", file=game.stdin)
        screen = read_through(game, "^Place your bids|wins|You win|It's a tie")
        rows = re.findall(r"^(WON|lost) +(\w+) +([A-Z]+) +\d+ +(\d+)  (.*)", screen, re.M)
        assert {group: int(price) for _, who, group, price, _ in rows if who == "You"} == mine
        won = [(who, group, int(price)) for result, who, group, price, _ in rows if result == "WON"]
        load = [letter for _, group, _ in won for letter in group]
        assert len({who for who, _, _ in won}) == len(won), screen
        assert len(set(load)) == len(load) and not flown & set(load), screen
        assert sum(tonnes[letter] for letter in load) <= limit, screen
        flown.update(load)
        for who, _, price in won:
            purses[who] -= price
            assert purses[who] >= 0, screen
        for result, _, _, price, remark in rows:
            assert int(price) <= sum(paid for _, _, paid in won), screen
            if result == "lost":
                assert int(re.match(r"needed (\d+)", remark)[1]) > int(price), screen

    assert game.wait() == 0


for island in [*range(12), 211]:  # Island 211 has a flight with 161 groups.
    play(island)
