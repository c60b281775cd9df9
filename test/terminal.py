"""Runs the built program, $PROGRAM, on a terminal of its own, for the scripts beside this file."""
import fcntl
import os
import pty
import re
import select
import struct
import subprocess
import termios

COLUMNS = 120
END_OF_FRAME = b"\x1b[?2026l"


class Terminal:
    """Understands just the escape codes that move the cursor and erase."""

    def __init__(self, *paths, rows):
        self.keyboard, far_end = pty.openpty()
        fcntl.ioctl(far_end, termios.TIOCSWINSZ, struct.pack("4H", rows, COLUMNS, 0, 0))
        self.modes = termios.tcgetattr(self.keyboard)
        self.program = subprocess.Popen([os.environ["PROGRAM"], *paths], stdin=far_end, stdout=far_end)
        os.close(far_end)
        self.cells = [[" "] * COLUMNS for _ in range(rows)]
        self.row = self.column = 0
        self.unread = b""

    def __enter__(self):
        return self

    def __exit__(self, *_):
        self.program.kill()

    def draw(self, text):
        for numbers, code, char in re.findall(r"\x1b\[([?\d;]*)([A-Za-z])|(.)", text):
            if code == "H":
                self.row, self.column = (int(n) - 1 for n in numbers.split(";"))
            elif code == "K":
                start = 0 if numbers == "2" else self.column
                self.cells[self.row][start:] = " " * (COLUMNS - start)
            elif char:
                self.cells[self.row][self.column] = char
                self.column += 1

    def press(self, keys, until):
        """Returns the screen's lines, without their bars, once one of them has `until`."""
        self.type(keys)
        while True:
            assert select.select([self.keyboard], [], [], 60)[0], f"it never showed {until}"
            self.unread += os.read(self.keyboard, 65536)
            frames, _, self.unread = self.unread.rpartition(END_OF_FRAME)
            self.draw(frames.decode())
            lines = [re.sub("[▀-▟▸]", " ", "".join(row)) for row in self.cells]
            if any(until in line for line in lines):
                return lines

    def type(self, keys):
        os.write(self.keyboard, keys.encode())

    def quit(self):
        self.type("q")
        return self.printed(exit_code=0)

    def printed(self, exit_code):
        """Waits for the program to end, and returns what it prints once it has left the full screen."""
        try:
            while output := os.read(self.keyboard, 65536):
                self.unread += output
        except OSError:
            pass  # On Linux, this is how a read says that the program has closed the terminal.
        assert self.program.wait() == exit_code, self.program.returncode
        _, left, printed = self.unread.rpartition(b"\x1b[?1049l")
        assert left and termios.tcgetattr(self.keyboard) == self.modes, "the terminal wasn't put back"
        return re.sub(r"\x1b\[[?<\d;]*[A-Za-z]|\r", "", printed.decode())
