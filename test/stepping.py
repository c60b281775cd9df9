#!/usr/bin/env python3
"""Checks that the built program, $PROGRAM, doesn't work its rounds out again when it has no need to.

Exact figures get longer in every round, so that's slow in a late one. Each session is measured in
processor time, against one that only steps forward, so the machine's speed doesn't matter.
"""
import random
import resource
import sys

sys.dont_write_bytecode = True
from keys import DOWN, LEFT, PAGE_DOWN, RIGHT, UP
from tables import plain_table, save
from terminal import Terminal

SIZE, LATE_ROUND = 30, 150

# Each industry spends about 95% of its output locally, so the rounds last at least this long.
rng = random.Random(SIZE)
names = [f"Trade{i}" for i in range(SIZE)]
outputs = [rng.randint(10**5, 10**7) for _ in names]
flows = [[rng.randint(0, output * 19 // (10 * SIZE)) for output in outputs] for _ in names]
save("echo.csv", plain_table("Long echo", names, flows, outputs))


def seconds_used():
    usage = resource.getrusage(resource.RUSAGE_CHILDREN)
    return usage.ru_utime + usage.ru_stime


def cost(keys):
    """The processor time of a session that steps to the late round, and then takes these keys."""
    before = seconds_used()
    with Terminal("echo.csv", rows=24) as terminal:
        terminal.press("", until="Round 0")
        terminal.press(RIGHT * LATE_ROUND + keys + "r?", until="To make more")
        terminal.press("?", until="Cents a column buys")
        terminal.quit()
    return seconds_used() - before


# None of these changes the demand, the local purchases or the outputs, which are all that the rounds
# depend on.
moves = [LEFT] * 6 + [RIGHT] * 4 + [UP, DOWN, "r", "c", "s", "d", "\r\r"]
sessions = {
    "stepping all the way back": LEFT * LATE_ROUND,
    "stepping to and fro": (LEFT * 3 + RIGHT * 3) * 15,
    "looking around at random": "".join(rng.choices(moves, k=100)),
    "renaming": "t" + "".join(f"nName{i}\r" for i in range(40)),
    "changing imports": "t" + PAGE_DOWN * (SIZE // 10) + "+" * 40,
    "changing unspent wages": "tw" + PAGE_DOWN * (SIZE // 10) + "+" * 40,
    "duplicating and undoing": "du" * 40,
}

forward = cost("")
ratios = {name: round(cost(keys) / forward, 1) for name, keys in sessions.items()}
print(f"times the {forward:.1f} s of stepping forward: {ratios}")
assert max(ratios.values()) <= 8, "a session took far longer than its rounds do"
