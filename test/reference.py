#!/usr/bin/env python3
"""Plays the built program, $PROGRAM, and checks its screen against Python's own arithmetic.

The large table has 71 industries, as a national summary table does, and outputs that share no
factors to speak of, which is the worst case for exact arithmetic.
"""
import decimal
import fcntl
import os
import pty
import random
import re
import select
import struct
import subprocess
import termios
import time
from decimal import Decimal

decimal.getcontext().prec = 80
COLUMNS, ROWS = 120, 150
END_OF_FRAME = b"\x1b[?2026l"


class Terminal:
    """Understands just the escape codes that move the cursor and erase."""

    def __init__(self, path):
        self.keyboard, far_end = pty.openpty()
        fcntl.ioctl(far_end, termios.TIOCSWINSZ, struct.pack("4H", ROWS, COLUMNS, 0, 0))
        self.program = subprocess.Popen([os.environ["PROGRAM"], path], stdin=far_end, stdout=far_end)
        os.close(far_end)
        self.cells = [[" "] * COLUMNS for _ in range(ROWS)]
        self.row = self.column = 0
        self.unread = b""

    def draw(self, text):
        for numbers, code, char in re.findall(r"\x1b\[([?\d;]*)([A-Za-z])|(.)", text):
            if code == "H":
                self.row, self.column = (int(n) - 1 for n in numbers.split(";"))
            elif code == "K":
                start = 0 if numbers == "2" else self.column
                self.cells[self.row][start:] = " " * (COLUMNS - start)
            elif char:
                self.cells[self.row][self.column] = char
                self.column += 1

    def press(self, keys, until):
        """Returns the screen's lines, without their bars, once one of them has `until`."""
        os.write(self.keyboard, keys.encode())
        while True:
            assert select.select([self.keyboard], [], [], 60)[0], f"it never showed {until}"
            self.unread += os.read(self.keyboard, 65536)
            frames, _, self.unread = self.unread.rpartition(END_OF_FRAME)
            self.draw(frames.decode())
            lines = [re.sub("[▀-▟▸]", " ", "".join(row)) for row in self.cells]
            if any(until in line for line in lines):
                return lines

    def quit(self):
        os.write(self.keyboard, b"q")
        try:
            while os.read(self.keyboard, 65536):
                pass
        except OSError:
            pass  # On Linux, this is how a read says that the program has closed the terminal.
        assert self.program.wait() == 0


def check(size, last_round):
    rng = random.Random(size)
    names = [f"Trade{i}" for i in range(size)]
    outputs = [rng.randint(10**5, 10**7) for _ in names]
    flows = [[rng.randint(0, output // size) for output in outputs] for _ in names]
    imports = [rng.randint(0, output // 4) for output in outputs]
    rows = zip(["Test"] + names + ["Imports", "Total output"], [names] + flows + [imports, outputs])
    with open("table.csv", "w") as file:
        file.writelines(",".join(map(str, [label] + row)) + "\n" for label, row in rows)

    # No column buys more than it makes, and most buy about half, so 200 rounds are as good as all.
    shares = [[Decimal(flow) / output for flow, output in zip(row, outputs)] for row in flows + [imports]]
    rounds = [[Decimal(100), Decimal(-300)] + [Decimal(0)] * (size - 1)]
    multipliers = [Decimal(1)] * size
    for _ in range(200):
        rounds.append([sum(share * made for share, made in zip(row, rounds[-1][:size])) for row in shares])
        multipliers = [1 + sum(multipliers[i] * shares[i][j] for i in range(size)) for j in range(size)]

    started = time.monotonic()
    terminal = Terminal("table.csv")
    try:
        terminal.press("", until="Round 0")
        lines = terminal.press("\x1b[B<<<", until="-300.00")
        for now in range(last_round + 1):
            if now > 0:
                lines = terminal.press("\x1b[C", until=f"Round {now}{':' if now < 3 else ' ─'}")
            for i, name in enumerate(names + ["Imports"]):
                own = [figures[i] for figures in rounds]
                wanted = [own[now], sum(own[: now + 1]), sum(own[now + 1 :]), sum(own)] + multipliers[i : i + 1]
                words = next(line.split() for line in lines if line.split()[:1] == [name])
                for shown, exact in zip(words[-len(wanted) :], wanted):
                    assert abs(Decimal(shown) - exact) <= Decimal("0.005"), (now, words, wanted)
        terminal.quit()
    finally:
        terminal.program.kill()
    print(f"{size} industries, {last_round} rounds: {time.monotonic() - started:.1f} s")


check(size=5, last_round=12)
check(size=71, last_round=12)
