#!/usr/bin/env python3
"""Signals the built program, $PROGRAM, during a long wait, and checks that it prints the edited tables."""
import resource
import signal
import sys
import time

sys.dont_write_bytecode = True
from terminal import Terminal

DOWN = "\x1b[B"
SIGNALS = [signal.SIGTERM, signal.SIGINT, signal.SIGHUP, signal.SIGQUIT]
SAMPLES, SIZE = 5, 250
NOTE = "You edited this table. To keep it, copy it into a .csv file.\n\n"

# The program would inherit a signal that's ignored here, and SIGQUIT would leave a core file.
for each in SIGNALS:
    signal.signal(each, signal.SIG_DFL)
resource.setrlimit(resource.RLIMIT_CORE, (0, 0))


def large_table():
    columns = range(SIZE)
    rows = [["Big"] + [f"I{j}" for j in columns]]
    rows += [[f"I{i}"] + [(i * j + i) % 97 for j in columns] for i in columns]
    rows += [["Imports"] + [0] * SIZE, ["Total output"] + [30000 + j for j in columns]]
    return "".join(",".join(map(str, row)) + "\n" for row in rows)


with open("big.csv", "w") as file:
    file.write(large_table())


def printed_after(ending, keys):
    """Edits Cedar Valley, switches to B, and sends the signal while `keys` are being worked out."""
    terminal = Terminal(rows=24)
    try:
        terminal.press("", until="Round 0")
        terminal.press("t77\rs", until="Imported lumber")
        terminal.type(keys)
        time.sleep(1)
        sent = time.monotonic()
        terminal.program.send_signal(ending)
        printed = terminal.printed(exit_code=-ending)
        assert time.monotonic() - sent < 5, "it took too long to end"
        return printed
    finally:
        terminal.program.kill()


for ending in SIGNALS:
    idle = printed_after(ending, "")
    assert idle.count(NOTE + "Cedar Valley,") == 1 and "\nConstruction,77,2,3,6,8,18,30\n" in idle, idle
    assert printed_after(ending, "o" + DOWN * SAMPLES + "\r") == idle
