#!/usr/bin/env python3
"""Checks the records of the built program, $PROGRAM, with real folders, locks and signals."""
import fcntl
import hashlib
import os
import pty
import select
import struct
import subprocess
import termios
import time
from concurrent.futures import ThreadPoolExecutor


class Game:
    """The game gets only the variables that are given, so it can't find the user's own records."""

    def __init__(self, *arguments, **variables):
        self.keyboard, terminal = pty.openpty()
        fcntl.ioctl(terminal, termios.TIOCSWINSZ, struct.pack("4H", 21, 72, 0, 0))
        self.program = subprocess.Popen(
            [os.environ["PROGRAM"], *arguments],
            stdin=terminal,
            stdout=terminal,
            stderr=subprocess.PIPE,
            env={"TERM": "xterm", **variables},
        )
        self.wait_for("Q quit")

    def wait_for(self, text):
        output, deadline = b"", time.monotonic() + 60
        while text.encode() not in output:
            ready, _, _ = select.select([self.keyboard], [], [], 0.2)
            assert time.monotonic() < deadline, f"it didn't show {text}, but {output}"
            if ready:
                output += os.read(self.keyboard, 65536)
            else:
                self.press("\x0c")  # Only changes are drawn, until Ctrl-L asks for the whole screen.
        return output.decode(errors="replace")

    def press(self, keys):
        os.write(self.keyboard, keys.encode())

    def finish(self):
        """Reads a page of short words, and returns all that was drawn up to its results.

        From the margin, Space goes to the word that's due, so this needn't follow the screen.
        """
        self.press(" ")
        output, deadline = b"", time.monotonic() + 120
        while b"again" not in output:
            assert time.monotonic() < deadline, "the page wasn't finished"
            self.press("a ")
            time.sleep(0.3)
            while select.select([self.keyboard], [], [], 0)[0]:
                output += os.read(self.keyboard, 65536)
        return output.decode(errors="replace")

    def quit(self, last_line):
        """Returns what was written to standard error."""
        self.press("q")
        self.wait_for(last_line)
        assert self.program.wait(60) == 0
        return self.program.stderr.read().decode()


def write(name, contents):
    with open(name, "w") as file:
        file.write(contents)


def here(name):
    return os.path.abspath(name)


write("one.txt", "a")

# Each missing folder is made, and a link on the way is followed.
os.makedirs("elsewhere")
os.symlink("elsewhere", "link")
for folder, variables in [
    ("unset/.local/state", {"HOME": here("unset")}),
    ("empty/.local/state", {"HOME": here("empty"), "XDG_STATE_HOME": ""}),
    ("set/deep", {"HOME": here("unused"), "XDG_STATE_HOME": here("set/deep")}),
    ("elsewhere", {"XDG_STATE_HOME": here("link")}),
]:
    game = Game("one.txt", **variables)
    assert "Not saved" not in game.finish()
    assert game.quit("Your bookmark is at page 1 of 1.") == ""
    assert len(os.listdir(f"{folder}/speck")) == 1
assert not os.path.exists("unused")

# Verse has a record of its own beside that one, named as README.md says.
game = Game("one.txt", "--verse", XDG_STATE_HOME=here("link"))
assert "best" not in game.finish()
assert game.quit("Your bookmark is at page 1 of 1.") == ""
name = hashlib.sha256(b"a").hexdigest()
assert sorted(os.listdir("elsewhere/speck")) == [name, f"{name}.verse"]

# With no folder to save in, it plays on, and saves once there is one.
write("blocked", "an ordinary file")
for variables in [{}, {"XDG_STATE_HOME": here("blocked")}]:
    game = Game("one.txt", **variables)
    assert "Not saved" in game.finish()
    assert "wasn't saved" in game.quit("You read 1 word")

game = Game("one.txt", XDG_STATE_HOME=here("blocked"))
assert "Not saved" in game.finish()
os.remove("blocked")
os.mkdir("blocked")
game.press("r")
game.finish()
assert game.quit("Your bookmark is at page 1 of 1.") == ""

# Twelve games finish a page each at about the same time, and are killed as their results show.
write("twelve.txt", "a\n\n" * 7 * 12)
state = {"XDG_STATE_HOME": here("shared")}


def finish_and_kill(page):
    game = Game("twelve.txt", "--page", str(page), **state)
    results = game.finish()
    game.program.kill()
    game.program.wait()
    return results


with ThreadPoolExecutor(12) as pool:
    assert not any("Not saved" in results for results in pool.map(finish_and_kill, range(1, 13)))

game = Game("twelve.txt", **state)
game.press("l")
game.wait_for("12 of 12 pages finished")
game.quit("\x1b[?1049l")

# The last page of a very long text is finished, listed and opened again.
write("long.txt", "a\n\n" * (7 * 3_000_000 + 1))
started = time.monotonic()
game = Game("long.txt", "--page", "3000001", **state)
game.finish()
game.press("l")
game.wait_for("1 of 3000001 pages finished")
game.press("\r")
game.wait_for("Your best")
game.quit("Your bookmark is at page 1 of 3000001.")
print(f"a text of 63 MB: {time.monotonic() - started:.1f} s")
