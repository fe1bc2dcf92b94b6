"""Runs the built program, $PROGRAM, on a terminal of its own, for the scripts beside this file."""
import atexit
import fcntl
import os
import pty
import re
import select
import struct
import subprocess
import termios
import time

LEFT_SCREEN = "\x1b[?1049l"  # The game writes this as it leaves the alternate screen.


class Game:
    """The game gets only the variables that are given, so it can't find the user's own records."""

    def __init__(self, *arguments, columns=80, rows=24, **variables):
        self.keyboard, self.terminal = pty.openpty()
        fcntl.ioctl(self.terminal, termios.TIOCSWINSZ, struct.pack("4H", rows, columns, 0, 0))
        self.program = subprocess.Popen(
            [os.environ["PROGRAM"], *arguments],
            stdin=self.terminal,
            stdout=self.terminal,
            stderr=subprocess.PIPE,
            env={"TERM": "xterm", **variables},
        )
        atexit.register(self.kill)
        self.wait_for("start the clock")

    def press(self, keys):
        os.write(self.keyboard, keys.encode())

    def read(self, seconds):
        """Waits that long, and returns all that has been drawn since the last read."""
        time.sleep(seconds)
        output = b""
        while select.select([self.keyboard], [], [], 0)[0]:
            output += os.read(self.keyboard, 65536)
        return output

    def wait_for(self, wanted, repaint=False):
        """Waits for a text or a compiled pattern, and returns its match.

        Each run of spaces, colors and cursor moves reads as one space. Only changes are drawn, so
        to find a text that may be partly on the screen already, ask for `repaint`.
        """
        pattern = re.escape(wanted) if isinstance(wanted, str) else wanted
        output, deadline = b"", time.monotonic() + 60
        while time.monotonic() < deadline:
            if repaint:
                self.press("\x0c")  # Ctrl-L
            output += self.read(0.05)
            plain = re.sub(r"(\x1b\[[0-9;]*[a-zA-Z]| )+", " ", output.decode(errors="replace"))
            if found := re.search(pattern, plain):
                return found
        raise AssertionError(f"it didn't show {wanted!r}, but {output[-4000:]}")

    def quit(self, last_line=LEFT_SCREEN):
        """Returns what was written to standard error."""
        self.press("q")
        self.wait_for(last_line)
        assert self.program.wait(60) == 0
        return self.program.stderr.read().decode()

    def kill(self):
        self.program.kill()
        self.program.wait()
