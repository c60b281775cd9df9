#!/usr/bin/env python3
"""Checks that the built program, $PROGRAM, reads outside the working folder only what its command line names."""
import os
import sys

sys.dont_write_bytecode = True
from keys import ESCAPE, PAGE_DOWN
from tables import plain_table, save
from terminal import Terminal

save("far.csv", plain_table("Far", ["Mills"], flows=[[1]], outputs=[2]))
os.mkdir("working")
os.chdir("working")
os.symlink("../far.csv", "link.csv")

with Terminal(rows=24) as terminal:
    terminal.press("", until="Round 0")
    terminal.press("o" + PAGE_DOWN + "\r", until="./link.csv: access is denied")
    assert "Cedar Valley" in terminal.press(ESCAPE, until="Cents a column buys per $1 that it makes")[0]
    terminal.quit()

with Terminal("link.csv", rows=24) as terminal:
    assert "Far" in terminal.press("", until="Round 0")[0]
    terminal.quit()
