#!/usr/bin/env python3
"""Plays random sessions on the built program, and checks every page against test/model.py after each step.

The amounts are small and often 0, so edits keep taking a table over the edge of dying away and back.
Files and typed amounts are often written as a textbook prints them, which the model never sees.
"""
import copy
import random
import re
import sys
from collections import Counter
from fractions import Fraction

sys.dont_write_bytecode = True
from keys import DOWN, HOME, LEFT, PAGE_UP, RIGHT, open_file
from model import Scenario, amount_text, compare_blocks, figure, warns_of_demand
from tables import printed_amount, printed_table, save
from terminal import Terminal

NAMES = ["Ale", "Bread", "Coal", "Dye", "Eggs", "Flax", "Glass"]
CAUSE = re.compile(r"(\w+) (\S+) × (\S+)¢ = (\S+)")
BESIDE_SHARES = re.compile(f" {CAUSE.pattern}")


def made_up(rng, title, has_households):
    names = rng.sample(NAMES, rng.randint(1, 6))
    columns = range(len(names) + has_households)
    rows = [[Fraction(rng.choice([0, 0, 1, 2, 3])) for _ in columns] for _ in range(len(columns) + 1)]
    outputs = [Fraction(rng.randint(1, 3 * len(columns) + 2)) for _ in columns]
    if has_households:
        outputs[-1] /= 4  # So that it's often their spending that makes the rounds endless.
    table = Scenario(title, names, rows + [outputs], [])
    save(f"{title}.csv", rng.choice([table.csv(), printed_table(rng, table.csv())]))
    return table


def opened(table, earlier=None):
    known = dict(zip(earlier.names, earlier.demand)) if earlier else {}
    scenario = copy.deepcopy(table)
    scenario.demand = [known.get(name, 0) for name in table.names]
    if not any(scenario.demand):
        scenario.demand[0] = 100
    return scenario


def add_idle_column(rows, at):
    rows.insert(at, [0] * len(rows[0]))
    for amounts in rows:
        amounts.insert(at, 100 if amounts is rows[-1] else 0)


def edit_households(rng, scenario):
    if rng.random() < 0.8:
        scenario.is_spending = scenario.has_households() and not scenario.is_spending
        return rng.choice("rtce") + "h"
    if not scenario.has_households():
        add_idle_column(scenario.rows, len(scenario.names))
    return "tw"


def edit(rng, scenario):
    """Changes the scenario's demand or table, and returns the keys that do the same."""
    names, rows, size = scenario.names, scenario.rows, len(scenario.names)
    kind = rng.choice(["demand"] * 3 + ["type"] * 3 + ["nudge", "source", "source", "add", "rename", "remove"])
    columns = len(scenario.buyers())
    buyer = rng.randrange(size if kind == "demand" else columns)
    if kind == "demand":
        key = rng.choice("+-><0")
        change = {"+": 10, "-": -10, ">": 100, "<": -100}.get(key)
        scenario.demand[buyer] = scenario.demand[buyer] + change if change else 0
        return rng.choice("re") + PAGE_UP + DOWN * buyer + key

    row = rng.randrange(columns + {"type": 2, "nudge": 1}.get(kind, 0))
    step = Fraction(max(rows[-1][buyer] * 10**4 // 1, 1), 10**6)
    name = rng.choice([name for name in NAMES if name not in names] or [None])
    keys = ""
    if kind == "type":
        amounts = [rows[-1][buyer], Fraction(rng.randint(1, 9)), Fraction(rng.randint(1, 10**7), 10**6)]
        rows[row][buyer] = rng.choice(amounts + [Fraction(0)] * 3 * (row <= columns))
        typed = printed_amount(rng, amount_text(rows[row][buyer]))
        keys = "\r" * (typed == "-") + typed + "\r"  # Until the box is open, "-" nudges.
    elif kind == "nudge":
        keys = rng.choice("+-")
        rows[row][buyer] = max(rows[row][buyer] + (step if keys == "+" else -step), 0)
    elif kind == "source":
        keys, source, destination = rng.choice([("i", row, columns), ("l", columns, row)])
        moved = min(rows[source][buyer], step) if row < size else 0
        rows[source][buyer] -= moved
        rows[destination][buyer] += moved
    elif kind == "add" and name:
        add_idle_column(rows, size)
        names.append(name)
        scenario.demand.append(0)
        keys = f"a{name}\r"
    elif kind in ("rename", "remove") and buyer == size:
        keys = "n" if kind == "rename" else "x"
    elif kind == "rename" and name:
        names[buyer] = name
        keys = f"n{name}\r"
    elif kind == "remove" and size > 1:
        rows[columns] = [imported + sold for imported, sold in zip(rows[columns], rows[buyer])]
        del rows[buyer], names[buyer], scenario.demand[buyer]
        for amounts in rows:
            del amounts[buyer]
        keys = "x"
    return "t" + PAGE_UP + LEFT * size + DOWN * row + RIGHT * buyer + keys


class Session:
    def __init__(self, seed):
        self.rng = random.Random(seed)
        self.files = [made_up(self.rng, title, self.rng.random() < 0.6) for title in ["east", "north", "west"]]
        a = opened(self.files[0])
        self.sides, self.side, self.round = [a, opened(self.files[1], a)], 0, 0
        self.history = []
        self.terminal = Terminal("east.csv", "north.csv", rows=36)
        self.terminal.press("", until="Round 0")

    def change(self, scenario, is_unrelated=False):
        self.history.append((self.side, self.sides[self.side], is_unrelated))
        self.sides[self.side] = scenario

    def step(self):
        """Takes a random step in the model, and returns its keys."""
        current = self.sides[self.side]
        kind = self.rng.choice([edit] * 14 + [edit_households] * 3 + [RIGHT] * 5 + [LEFT, HOME, "s", "s", "d", "u", "u", "o"])
        if callable(kind):
            edited = copy.deepcopy(current)
            keys = kind(self.rng, edited)
            if edited != current:
                self.change(edited)
            return keys
        if kind == "o":
            at = self.rng.randrange(len(self.files))
            self.change(opened(self.files[at], current), is_unrelated=True)
            self.round = 0
            return open_file(at)

        self.round = {RIGHT: self.round + 1, LEFT: max(self.round - 1, 0), HOME: 0}.get(kind, self.round)
        if kind in ("s", "d"):
            self.side = 1 - self.side
        if kind == "d":
            self.change(current, is_unrelated=True)
        if kind == "u" and self.history:
            self.side, earlier, _ = self.history.pop()
            self.sides[self.side] = earlier
        return "r" + kind

    def screen(self, keys, until):
        return [" ".join(re.sub("[│┃]", " ", line).split()) for line in self.terminal.press(keys, until)]

    def check(self, keys):
        scenario, now = self.sides[self.side], self.round
        seller = self.rng.randrange(len(scenario.sellers()))
        name = scenario.sellers()[seller]
        title = f"{'AB'[self.side]} {scenario.title} {scenario.type_name()}r Ripple"
        why = f"Why {name} {figure(scenario.bars(now)[name][0], '+')} "

        # Nothing else shows the help, so once it's up, all the keys before it have been taken.
        self.screen(keys + "t" + LEFT * len(NAMES) + "r" + PAGE_UP + DOWN * seller + "c?", until="To make more")
        lines = self.screen("?r", until="Cents a column buys")
        expect_rows(lines, scenario.ripple_page(now))
        expect_rows([BESIDE_SHARES.sub("", line) for line in lines], scenario.shares_panel())
        expect_words(lines, title, f"Round {now}", why, scenario.verdict(seller))
        assert CAUSE.findall("\n".join(lines)) == scenario.causes(seller, now), (lines, scenario.causes(seller, now))

        lines = self.screen("t", until="What each column buys")
        expect_rows(lines, scenario.table_page())
        expect_words(lines, title, scenario.verdict(0))

        lines = self.screen("e", until="The eventual effects")
        for block in scenario.effects_blocks():
            expect_rows(lines, block)
        expect_words(lines, title, scenario.verdict(seller))

        lines = self.screen("c", until="B − A")
        for block in compare_blocks(*self.sides, now):
            expect_rows(lines, block)
        assert ("A and B have different changes in demand." in lines) == warns_of_demand(*self.sides), lines
        for letter, side in zip("AB", self.sides):
            assert re.search(f"{letter}: {side.title} ─+ ?{side.type_name()}", lines[1]), lines
            if not side.multiplier(0):
                expect_words(lines, f"{letter}: {side.verdict(0)}")

        lines = self.screen("\r", until="Esc close")
        expect_words(lines, f"{why}in round {now}")
        assert CAUSE.findall("\n".join(lines)) == scenario.causes(seller, now), (lines, scenario.causes(seller, now))
        self.terminal.press("\r", until="B − A")

    def quit(self):
        unedited = [file.csv() for file in self.files]
        replaced = [scenario for _, scenario, was_replaced in self.history if was_replaced]
        edited = dict.fromkeys(side.csv() for side in replaced + self.sides if side.csv() not in unedited)
        note = "You edited this table. To keep it, copy it into a .csv file."
        printed = self.terminal.quit()
        assert printed == "".join(f"{note}\n\n{table}\n" for table in edited), (printed, edited)


def expect_rows(lines, rows):
    wanted = [" ".join(cell for cell in row if cell) for row in rows]
    is_shown = any(lines[at : at + len(wanted)] == wanted for at in range(len(lines)))
    assert is_shown, "\n".join(wanted + ["isn't in"] + lines)


def expect_words(lines, *phrases):
    for phrase in phrases:
        assert phrase in " ".join(lines), "\n".join([phrase, "isn't in"] + lines)


seen = Counter()
for seed in range(18):
    session = Session(seed)
    try:
        for _ in range(40):
            session.check(session.step())
            scenario = session.sides[session.side]
            verdict = scenario.verdict(0)
            seen[scenario.type_name() + ("endless" if "never" in verdict else "settling")] += 1
            seen["households named"] += "Households" in verdict
            seen["loop" if "a loop" in verdict else "one industry" if "never" in verdict else "dies away"] += 1
        session.quit()
    finally:
        session.terminal.program.kill()

print(dict(seen))
assert len(seen) == 10 and min(seen.values()) >= 30, "each kind of verdict should come up often"
