"""What the screen should say, worked out slowly in exact fractions and with none of the program's code."""
import functools
import math
from dataclasses import dataclass, replace
from fractions import Fraction


def cents(dollars):
    nearest = math.floor(abs(dollars) * 100 + Fraction(1, 2))
    return nearest if dollars >= 0 else -nearest


def figure(dollars, plus=""):
    if dollars is None:
        return "n/a"
    whole, part = divmod(abs(cents(dollars)), 100)
    sign = "" if whole == part == 0 else "-" if dollars < 0 else plus
    if len(plain := f"{sign}{whole}.{part:02}") <= 10:
        return plain
    dropped = 10 ** (len(str(whole)) - 3)
    digits = str((whole + dropped // 2) // dropped * dropped)
    return f"{sign}{digits[0]}.{digits[1:3]}e{len(digits) - 1}"


def amount_text(amount):
    whole, millionths = divmod(amount * 10**6, 10**6)
    return f"{whole}.{int(millionths):06}".rstrip("0").rstrip(".")


def demand_text(dollars):
    return f"{dollars:+}" if dollars else "·"


@functools.cache
def solved(rows):
    """Gauss-Jordan elimination. By the Hawkins-Simon condition, the rounds die away if its pivots are positive."""
    for at in range(len(rows)):
        if rows[at][at] <= 0:
            return None
        pivot = [entry / rows[at][at] for entry in rows[at]]
        rows = [[a - row[at] * b for a, b in zip(row, pivot)] for row in rows]
        rows[at] = pivot
    return [row[-1] for row in rows]


@dataclass
class Scenario:
    title: str
    names: list
    rows: list  # A row for each industry, then any wages, then imports, and then total output.
    demand: list
    is_spending: bool = False

    def has_households(self):
        return len(self.rows) == len(self.names) + 3

    def buyers(self):
        return self.names + ["Households"] * self.has_households()

    def sellers(self):
        return self.names + ["Wages"] * self.has_households() + ["Imports"]

    def spenders(self):
        """The buyers whose takings in one round are spent in the next."""
        return range(len(self.names) + self.is_spending)

    def type_name(self):
        return "Type II " if self.is_spending else "Type I " * self.has_households()

    def csv(self):
        rows = zip(self.sellers() + ["Total output"], self.rows)
        lines = [[self.title] + self.buyers()] + [[label, *map(amount_text, row)] for label, row in rows]
        return "".join(",".join(line) + "\n" for line in lines)

    def share(self, seller, buyer):
        return Fraction(self.rows[seller][buyer], self.rows[-1][buyer])

    def orders(self, made):
        """What making `made` takes from each seller."""
        return [sum(self.share(i, j) * made[j] for j in self.spenders()) for i in range(len(self.sellers()))]

    def rounds(self, last):
        found = [self.demand + [0, 0]]
        while len(found) <= last:
            found.append(self.orders(found[-1]))
        return found

    def solve(self, group, demand):
        """What the group must make to meet `demand` by itself, or None if it never could."""
        rows = [[(i == j) - self.share(i, j) for j in group] + [dollars] for i, dollars in zip(group, demand)]
        return solved(tuple(map(tuple, rows)))

    def totals(self, demand):
        """What each seller takes in the end, or None if the rounds are endless."""
        made = self.solve(self.spenders(), demand + [0])
        return made and [asked + ordered for asked, ordered in zip(demand + [0, 0], self.orders(made))]

    def totals_per_dollar(self, industry):
        return self.totals([int(i == industry) for i in range(len(self.names))])

    def multiplier(self, industry):
        totals = self.totals_per_dollar(industry)
        return totals and sum(totals[: len(self.names)])

    def bars(self, now):
        """The round's change, so far, to come and total, for each industry, their sum, wages and imports."""
        rounds, size, totals = self.rounds(now), len(self.names), self.totals(self.demand)
        groups = [(name, [i]) for i, name in enumerate(self.sellers())]
        groups.insert(size, ("All local", range(size)))
        bars = {}
        for name, group in groups:
            changes = [sum(figures[i] for i in group) for figures in rounds]
            total = totals and sum(totals[i] for i in group)
            bars[name] = (changes[-1], sum(changes), totals and total - sum(changes), total)
        return bars

    def causes(self, seller, now):
        """Each buyer's name, change in the round before, share in cents, and purchase."""
        made = self.rounds(now - 1)[-1] if now else [0] * len(self.buyers())
        parts = [(self.buyers()[j], made[j], self.share(seller, j)) for j in self.spenders()]
        parts.sort(key=lambda part: -abs(part[1] * part[2]))
        return [
            (name, figure(change, "+"), figure(100 * share), figure(change * share, "+"))
            for name, change, share in parts
            if change * share
        ]

    def suppliers(self, industry, last):
        """The industries up to `last` that an order to this one reaches."""
        found = {industry}
        for _ in range(last):
            found |= {i for i in range(last + 1) for j in found if self.rows[i][j]}
        return found

    def verdict(self, selected):
        """How the sentences about the whole table start."""
        size = len(self.spenders())
        if self.multiplier(0) and self.sellers()[selected] == "Imports":
            return "The rounds die away. Imports leave the region"
        if self.multiplier(0) and self.sellers()[selected] == "Wages":
            return "The rounds die away. " + ("Households spend" if self.is_spending else "Wages go no further")
        if self.multiplier(0):
            makes = figure(self.multiplier(selected))
            return f"The rounds die away. $1 of demand for {self.names[selected]} makes ${makes} locally"

        last = next(i for i in range(size) if not self.solve(range(i + 1), [0] * size))
        loop = [i for i in sorted(self.suppliers(last, last)) if last in self.suppliers(i, last)]
        mix = self.solve(loop[:-1], [self.share(i, last) for i in loop]) + [1]
        needed = figure(100 * sum(self.share(i, j) * made for i in loop for j, made in zip(loop, mix)) / sum(mix))
        names = [self.buyers()[i] for i in loop]
        if names == ["Households"]:
            return f"The rounds never die away. Households pay each other ${needed} in wages"
        if len(names) == 1:
            return f"The rounds never die away. {names[0]} uses up ${needed} of its own output"
        if len(names) > 4 and "Households" in names:
            names[2:-1] = [f"{len(names) - 3} others"]
        elif len(names) > 4:
            names[3:] = [f"{len(names) - 3} others"]
        return (
            f"The rounds never die away. {', '.join(names[:-1])} and {names[-1]} form a loop: "
            f"making $100 of a certain mix of their goods takes ${needed} of those same goods"
        )

    def ripple_page(self, now):
        demand = dict(zip(self.names + ["All local"], map(demand_text, self.demand + [sum(self.demand)])))
        multipliers = {name: figure(self.multiplier(i)) for i, name in enumerate(self.names)}
        return [
            [name, demand.get(name, ""), figure(change, "+"), *map(figure, rest), multipliers.get(name, "")]
            for name, (change, *rest) in self.bars(now).items()
        ]

    def shares_panel(self):
        return [
            [name] + [figure(100 * self.share(i, j)) if self.rows[i][j] else "·" for j in self.spenders()]
            for i, name in enumerate(self.sellers())
        ]

    def table_page(self):
        *payments, outputs = self.rows
        left = "Left over" if self.has_households() else "Wages, profit"
        return [[name, *map(amount_text, row)] for name, row in zip(self.sellers(), payments)] + [
            [left] + [figure(output - sum(column)) for output, column in zip(outputs, zip(*payments))],
            ["Total output", *map(amount_text, outputs)],
            ["Multiplier"] + [figure(self.multiplier(i)) for i in range(len(self.names))],
        ]

    def effects_blocks(self):
        size = len(self.names)
        direct = [sum(self.demand)] + self.orders(self.demand + [0])[size:]
        indirect = induced = total = [None] * len(direct)
        if self.multiplier(0):
            off, total = [
                [sum(totals[:size])] + totals[size:]
                for totals in (replace(self, is_spending=False).totals(self.demand), self.totals(self.demand))
            ]
            indirect, induced = [[a - b for a, b in zip(*pair)] for pair in ((off, direct), (total, off))]

        induced = list(map(figure, induced)) if self.is_spending else ["off"] * 3
        effects = [
            ["Direct", *map(figure, direct), "the demand itself"],
            ["Indirect", *map(figure, indirect), "what suppliers add"],
            *[["Induced", *induced, "what households add"]] * self.has_households(),
            ["Total", *map(figure, total)],
        ]
        industries = []
        for i, name in enumerate(self.names):
            totals = self.totals_per_dollar(i)
            wages = figure(totals and totals[size]) if self.has_households() else ""
            industries.append([name, demand_text(self.demand[i]), figure(self.multiplier(i)), wages])
        return effects, industries


def compare_blocks(a, b, now):
    """The production block and the one below it. A side's last number is the one that's compared."""
    production, drivers = [], []
    for side in a, b:
        bars = side.bars(now)
        production.append({name: (figure(so_far), total) for name, (_, so_far, _, total) in bars.items()})
        drivers.append({
            name: (demand_text(side.demand[i]), figure(bars[name][0], "+"), side.multiplier(i))
            for i, name in enumerate(side.names)
        })

    def row(name, sides, width):
        x, y = halves = [side.get(name) for side in sides]
        if None in halves:
            more = "–"
        else:
            more = "n/a" if None in (x[-1], y[-1]) else figure(Fraction(cents(y[-1]) - cents(x[-1]), 100), "+")
        texts = [[*half[:-1], figure(half[-1])] if half else ["–"] * width for half in halves]
        return [name, *texts[0], *texts[1], more]

    names = list(dict.fromkeys(a.names + b.names))
    wages = ["Wages"] * (a.has_households() or b.has_households())
    top = [row(name, production, 2) for name in names + ["All local", *wages, "Imports"]]
    return top, [row(name, drivers, 3) for name in names]


def warns_of_demand(a, b):
    """Whether the Compare page's summary says that the changes in demand differ."""
    first, second = [{name: dollars for name, dollars in zip(side.names, side.demand) if dollars} for side in (a, b)]
    return bool(a.multiplier(0) and b.multiplier(0)) and first != second
