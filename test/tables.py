"""Writes tables, plainly or as a textbook or a spreadsheet might, for the scripts beside this file."""
import csv
import io

EXTRA_COLUMNS = ["Final demand", "Exports", "Total output"]
EXTRA_ROWS = ["Value added", "Profit", "Taxes"]
JUNK = ["", "n/a", "(25)", "-40", "1,5", "$1,700", "12"]


def save(path, text):
    with open(path, "w", encoding="utf-8") as file:
        file.write(text)


def plain_table(title, names, flows, outputs, imports=None):
    rows = [(title, names), *zip(names, flows)]
    if imports is not None:
        rows.append(("Imports", imports))
    rows.append(("Total output", outputs))
    return "".join(",".join(map(str, [label, *cells])) + "\n" for label, cells in rows)


def printed_amount(rng, plain):
    whole, point, part = plain.partition(".")
    forms = [plain, f"{int(whole):,}{point}{part}"] + list("-–—") * (plain == "0")
    return rng.choice(["", "$"]) + rng.choice(forms)


def printed_table(rng, plain):
    """The same table, with some extra rows and columns anywhere in it."""
    header, *body = csv.reader(plain.splitlines())
    body = [[label] + [printed_amount(rng, cell) for cell in cells] for label, *cells in body]

    def some(names):
        return [rng.choice([name, name.upper(), name.lower()]) for name in names if rng.random() < 0.7]

    for name in some(EXTRA_COLUMNS):
        at = rng.randint(1, len(header))
        header.insert(at, name)
        for row in body:
            row.insert(at, rng.choice(JUNK))
    for name in some(EXTRA_ROWS):
        body.insert(rng.randint(0, len(body)), [name] + [rng.choice(JUNK) for _ in header[1:]])

    text = io.StringIO()
    csv.writer(text).writerows([header] + body)
    return text.getvalue()
