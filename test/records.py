#!/usr/bin/env python3
"""Checks the records of the built program, $PROGRAM, with real folders, locks and signals."""
import hashlib
import os
import time
from concurrent.futures import ThreadPoolExecutor

from game import Game


def start(*arguments, **variables):
    """Starts a game in the smallest window that it fits."""
    return Game(*arguments, columns=72, rows=21, **variables)


def finish(game):
    """Reads a page of short words, and returns all that was drawn up to its results.

    From the margin, Space goes to the word that's due, so this needn't follow the screen.
    """
    game.press(" ")
    output, deadline = b"", time.monotonic() + 120
    while b"again" not in output:
        assert time.monotonic() < deadline, "the page wasn't finished"
        game.press("a ")
        output += game.read(0.3)
    return output.decode(errors="replace")


def write(name, contents):
    with open(name, "w") as file:
        file.write(contents)


def here(name):
    return os.path.abspath(name)


write("one.txt", "a")

# Each missing folder is made, and a link on the way is followed.
os.makedirs("elsewhere")
os.symlink("elsewhere", "link")
for folder, variables in [
    ("unset/.local/state", {"HOME": here("unset")}),
    ("empty/.local/state", {"HOME": here("empty"), "XDG_STATE_HOME": ""}),
    ("set/deep", {"HOME": here("unused"), "XDG_STATE_HOME": here("set/deep")}),
    ("elsewhere", {"XDG_STATE_HOME": here("link")}),
]:
    game = start("one.txt", **variables)
    assert "Not saved" not in finish(game)
    assert game.quit("Your bookmark is at page 1 of 1.") == ""
    assert len(os.listdir(f"{folder}/speck")) == 1
assert not os.path.exists("unused")

# Verse has a record of its own beside that one, named as README.md says.
game = start("one.txt", "--verse", XDG_STATE_HOME=here("link"))
assert "best" not in finish(game)
assert game.quit("Your bookmark is at page 1 of 1.") == ""
name = hashlib.sha256(b"a").hexdigest()
assert sorted(os.listdir("elsewhere/speck")) == [name, f"{name}.verse"]

# With no folder to save in, it plays on, and saves once there is one.
write("blocked", "an ordinary file")
for variables in [{}, {"XDG_STATE_HOME": here("blocked")}]:
    game = start("one.txt", **variables)
    assert "Not saved" in finish(game)
    assert "wasn't saved" in game.quit("You read 1 word")

game = start("one.txt", XDG_STATE_HOME=here("blocked"))
assert "Not saved" in finish(game)
os.remove("blocked")
os.mkdir("blocked")
game.press("r")
finish(game)
assert game.quit("Your bookmark is at page 1 of 1.") == ""

# Twelve games finish a page each at about the same time, and are killed as their results show.
write("twelve.txt", "a\n\n" * 7 * 12)
state = {"XDG_STATE_HOME": here("shared")}


def finish_and_kill(page):
    game = start("twelve.txt", "--page", str(page), **state)
    results = finish(game)
    game.kill()
    return results


with ThreadPoolExecutor(12) as pool:
    assert not any("Not saved" in results for results in pool.map(finish_and_kill, range(1, 13)))

game = start("twelve.txt", **state)
game.press("l")
game.wait_for("12 of 12 pages finished", repaint=True)
game.quit()

# The last page of a very long text is finished, listed and opened again.
write("long.txt", "a\n\n" * (7 * 3_000_000 + 1))
started = time.monotonic()
game = start("long.txt", "--page", "3000001", **state)
finish(game)
game.press("l")
game.wait_for("1 of 3000001 pages finished", repaint=True)
game.press("\r")
game.wait_for("Your best", repaint=True)
game.quit("Your bookmark is at page 1 of 3000001.")
print(f"a text of 63 MB: {time.monotonic() - started:.1f} s")
