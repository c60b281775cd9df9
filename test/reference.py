#!/usr/bin/env python3
"""Plays the built program, $PROGRAM, and checks its screen against Python's own arithmetic.

The large table has 71 industries, as a national summary table does, and outputs that share no
factors to speak of, which is the worst case for exact arithmetic.
"""
import decimal
import random
import sys
import time
from decimal import Decimal

sys.dont_write_bytecode = True
from keys import DOWN, RIGHT
from tables import plain_table, printed_table, save
from terminal import Terminal

decimal.getcontext().prec = 80


def check(size, last_round, is_textbook=False):
    rng = random.Random(size)
    names = [f"Trade{i}" for i in range(size)]
    outputs = [rng.randint(10**5, 10**7) for _ in names]
    flows = [[rng.randint(0, output // size) for output in outputs] for _ in names]
    imports = [rng.randint(0, output // 4) for output in outputs]
    plain = plain_table("Test", names, flows, outputs, imports)
    save("table.csv", printed_table(rng, plain) if is_textbook else plain)

    # No column buys more than it makes, and most buy about half, so 200 rounds are as good as all.
    shares = [[Decimal(flow) / output for flow, output in zip(row, outputs)] for row in flows + [imports]]
    rounds = [[Decimal(100), Decimal(-300)] + [Decimal(0)] * (size - 1)]
    multipliers = [Decimal(1)] * size
    for _ in range(200):
        rounds.append([sum(share * made for share, made in zip(row, rounds[-1][:size])) for row in shares])
        multipliers = [1 + sum(multipliers[i] * shares[i][j] for i in range(size)) for j in range(size)]

    started = time.monotonic()
    with Terminal("table.csv", rows=150) as terminal:
        terminal.press("", until="Round 0")
        lines = terminal.press(DOWN + "<<<", until="-300.00")
        for now in range(last_round + 1):
            if now > 0:
                lines = terminal.press(RIGHT, until=f"Round {now}{':' if now < 3 else ' ─'}")
            for i, name in enumerate(names + ["Imports"]):
                own = [figures[i] for figures in rounds]
                wanted = [own[now], sum(own[: now + 1]), sum(own[now + 1 :]), sum(own)] + multipliers[i : i + 1]
                words = next(line.split() for line in lines if line.split()[:1] == [name])
                for shown, exact in zip(words[-len(wanted) :], wanted):
                    assert abs(Decimal(shown) - exact) <= Decimal("0.005"), (now, words, wanted)
        terminal.quit()
    print(f"{size} industries, {last_round} rounds: {time.monotonic() - started:.1f} s")


check(size=5, last_round=12)
check(size=71, last_round=12)
check(size=71, last_round=2, is_textbook=True)
