#!/usr/bin/env python3
"""Has a real terminal refuse the output of the built program, $PROGRAM, and checks its clock."""
import os
import re
import termios
import time
from concurrent.futures import ThreadPoolExecutor

from game import Game

IN_PLAY = re.compile(r"(?s)1 of 3 words .*?0:(\d\d\.\d).*Esc pause")


def clock_in_play(game):
    return float(game.wait_for(IN_PLAY, repaint=True)[1])


def stall(seconds):
    game = Game("book.txt", XDG_STATE_HOME=os.path.abspath("state"))
    game.press(" ")
    started = time.monotonic()
    before = clock_in_play(game)
    termios.tcflow(game.terminal, termios.TCOOFF)
    time.sleep(seconds)
    termios.tcflow(game.terminal, termios.TCOON)

    # The first screen may be one that was held up.
    clock_in_play(game)
    after = clock_in_play(game)
    assert after <= time.monotonic() - started - seconds + 2, f"{before} became {after}"
    time.sleep(1)
    assert clock_in_play(game) > after, "play didn't go on"
    print(f"a stall of {seconds} s: the clock went from {before} to {after}")
    game.kill()


with open("book.txt", "w") as file:
    file.write("one two three")

with ThreadPoolExecutor(2) as pool:
    list(pool.map(stall, [10, 30]))
