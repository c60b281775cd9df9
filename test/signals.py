#!/usr/bin/env python3
"""Signals the built program, $PROGRAM, during a long wait, and checks that it prints the edited tables."""
import itertools
import os
import resource
import signal
import sys
import time

sys.dont_write_bytecode = True
from keys import RIGHT, open_file
from tables import plain_table, save
from terminal import Terminal

SIGNALS = [signal.SIGTERM, signal.SIGINT, signal.SIGHUP, signal.SIGQUIT]
SIZE = 250
NOTE = "You edited this table. To keep it, copy it into a .csv file.\n\n"

# The program would inherit a signal that's ignored here, and SIGQUIT would leave a core file.
for each in SIGNALS:
    signal.signal(each, signal.SIG_DFL)
resource.setrlimit(resource.RLIMIT_CORE, (0, 0))


def large_table(first_cell):
    columns = range(SIZE)
    names = [f"I{j}" for j in columns]
    flows = [[(i * j + i) % 97 for j in columns] for i in columns]
    flows[0][0] = first_cell
    return plain_table("Big", names, flows, outputs=[30000 + j for j in columns], imports=[0] * SIZE)


# In stuck.csv the first industry uses up its own output, which takes no time to find. So it opens at
# once, and it's the edit that mends it that is slow.
FILES = {
    "big.csv": large_table(0),
    "stuck.csv": large_table(30000),
    "wide.csv": "Wide," + ",".join(f"I{j}" for j in range(50_000)),
}
for name, text in FILES.items():
    save(name, text)
os.mkfifo("pipe")
os.symlink("pipe", "pipe.csv")


def opening(name):
    return open_file(sorted([*FILES, "pipe.csv"]).index(name))


def printed_after(ending, setup, keys):
    """Edits Cedar Valley, takes `setup` in B, and sends the signal while `keys` are being worked out."""
    with Terminal(rows=24) as terminal:
        terminal.press("", until="Round 0")
        terminal.press("t77\rsr" + setup + "?", until="To make more")
        terminal.press("?", until="q quit")

        # These wait their turn, so they mustn't undo an earlier edit, or show the help.
        terminal.type(keys + "uuuu?" if keys else "")
        time.sleep(1)
        sent = time.monotonic()
        terminal.program.send_signal(ending)
        printed = terminal.printed(exit_code=-ending)
        assert time.monotonic() - sent < 5, "it took too long to end"
        assert b"To make more" not in terminal.unread, "the wait was over before the signal"
        return printed


for ending in SIGNALS:
    cedar_valley = printed_after(ending, "", "")
    assert cedar_valley.startswith(NOTE + "Cedar Valley,") and cedar_valley.count(NOTE) == 1, cedar_valley
    assert "\nConstruction,77,2,3,6,8,18,30\n" in cedar_valley, cedar_valley
    assert printed_after(ending, "", opening("big.csv")) == cedar_valley

# B is edited too. With no change in demand, the rounds cost next to nothing.
renamed = opening("stuck.csv") + "tnFirst\rr"
late = renamed + "0" + RIGHT * 150
both = cedar_valley + NOTE + FILES["stuck.csv"].replace("I0,", "First,") + "\n"
waits = {
    "reading a huge file": (renamed, opening("wide.csv")),
    "reading a pipe": (renamed, opening("pipe.csv")),
    "opening over an edited table": (renamed, opening("big.csv")),
    "typing an amount": (renamed, "t0\r"),
    "nudging": (renamed, "t-"),
    "importing instead": (renamed, "ti"),
    "removing an industry": (renamed, "tx"),
    "stepping through many rounds": (renamed, RIGHT * 300),
    "changing demand in a late round": (late, "+"),
    "undoing in a late round": (late, "u"),
    "printing the tables after q": (renamed, "q"),
}

failures = []
for (name, (setup, keys)), ending in zip(waits.items(), itertools.cycle(SIGNALS)):
    try:
        assert printed_after(ending, setup, keys) == both, "the edited tables weren't printed"
    except AssertionError as failure:
        failures.append(f"{ending.name} while {name}: {failure}")
assert not failures, "\n".join(failures)
