"""What a terminal sends for the keys that aren't characters, for the scripts beside this file."""
UP, DOWN, RIGHT, LEFT = "\x1b[A", "\x1b[B", "\x1b[C", "\x1b[D"
HOME, PAGE_UP, PAGE_DOWN = "\x1b[H", "\x1b[5~", "\x1b[6~"
ESCAPE = "\x1b"

SAMPLES = 5


def open_file(position):
    """The Open box lists the samples, and then the working folder's .csv files by name."""
    return "o" + DOWN * (SAMPLES + position) + "\r"
