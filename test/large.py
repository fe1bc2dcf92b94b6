#!/usr/bin/env python3
"""Opens large and odd files in the built program, $PROGRAM, and reads a word of each."""
import os
import time

from game import Game

MEGABYTE = 1 << 20


def play(name, contents, *options):
    with open("book.txt", "wb") as file:
        file.write(contents)

    started = time.monotonic()
    game = Game("book.txt", *options, XDG_STATE_HOME=os.path.abspath("state"))
    game.press(" ")
    game.wait_for("━")
    game.press("q")  # During play, the first Q only pauses.
    game.quit()
    print(f"{name}: {time.monotonic() - started:.1f} s")


prose = b"The eye turns in a flash, and the jelly comes round after it.\n"
play("far into a long book", prose * (64 * MEGABYTE // len(prose)), "--page", "10000")
play("one endless word", b"m" * (64 * MEGABYTE))
play("two words far apart", b"near" + b" " * (8 * MEGABYTE) + b"far")
play("far into an endlessly wide letter", "\u1100".encode() * MEGABYTE, "--page", "8000")
play("a letter with endless accents", ("e" + "\u0301" * MEGABYTE + " next").encode())
play("far into a long poem", prose * (64 * MEGABYTE // len(prose)), "--verse", "--page", "300000")
play("verse with no line end", b"word " * (64 * MEGABYTE // 5), "--verse", "--page", "10000")
play("two lines of verse far apart", b"near" + b"\r\n" * (32 * MEGABYTE) + b"far", "--verse")
play("a long book full of marks", "hy\u00adphen\u2060ation ".encode() * (4 * MEGABYTE))
play("a word after endless marks", "\u200e".encode() * (21 * MEGABYTE) + b"far")
play("endless drawn-out words", ("\u0e02" + "\u0e33" * 50 + " ").encode() * (MEGABYTE // 4))
