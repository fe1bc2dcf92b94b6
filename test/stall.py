#!/usr/bin/env python3
"""Has a real terminal refuse the output of the built program, $PROGRAM, and checks its clock."""
import fcntl
import os
import pty
import re
import select
import struct
import subprocess
import termios
import time
from concurrent.futures import ThreadPoolExecutor

os.environ["XDG_STATE_HOME"] = os.path.abspath("state")


def wait_for(keyboard, pattern):
    """Only changes are drawn, so this asks for whole screens by Ctrl-L."""
    deadline = time.monotonic() + 60
    while time.monotonic() < deadline:
        os.write(keyboard, b"\x0c")
        time.sleep(0.05)
        output = b""
        while select.select([keyboard], [], [], 0)[0]:
            output += os.read(keyboard, 65536)
        plain = re.sub(r"(\x1b\[[0-9;?]*[a-zA-Z]| )+", " ", output.decode(errors="replace"))
        if found := re.search(pattern, plain):
            return found
    raise AssertionError(f"it didn't show {pattern}")


def clock_in_play(keyboard):
    return float(wait_for(keyboard, r"(?s)1 of 3 words .*?0:(\d\d\.\d).*Esc pause")[1])


def stall(seconds):
    keyboard, terminal = pty.openpty()
    fcntl.ioctl(terminal, termios.TIOCSWINSZ, struct.pack("4H", 24, 80, 0, 0))
    program = subprocess.Popen([os.environ["PROGRAM"], "book.txt"], stdin=terminal, stdout=terminal)
    try:
        wait_for(keyboard, "start the clock")
        os.write(keyboard, b" ")
        started = time.monotonic()
        before = clock_in_play(keyboard)
        termios.tcflow(terminal, termios.TCOOFF)
        time.sleep(seconds)
        termios.tcflow(terminal, termios.TCOON)

        # The first screen may be one that was held up.
        clock_in_play(keyboard)
        after = clock_in_play(keyboard)
        assert after <= time.monotonic() - started - seconds + 2, f"{before} became {after}"
        time.sleep(1)
        assert clock_in_play(keyboard) > after, "play didn't go on"
        print(f"a stall of {seconds} s: the clock went from {before} to {after}")
    finally:
        program.kill()


with open("book.txt", "w") as file:
    file.write("one two three")

with ThreadPoolExecutor(2) as pool:
    list(pool.map(stall, [10, 30]))
