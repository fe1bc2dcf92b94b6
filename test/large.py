#!/usr/bin/env python3
"""Opens large and odd files in the built program, $PROGRAM, and reads a word of each."""
import fcntl
import os
import pty
import select
import struct
import subprocess
import termios
import time

MEGABYTE = 1 << 20
os.environ["XDG_STATE_HOME"] = os.path.abspath("state")


def wait_for(keyboard, text):
    output, deadline = b"", time.monotonic() + 60
    while text not in output:
        ready, _, _ = select.select([keyboard], [], [], max(deadline - time.monotonic(), 0))
        assert ready and time.monotonic() < deadline, f"it didn't show {text}"
        output += os.read(keyboard, 65536)


def play(name, contents, *options):
    with open("book.txt", "wb") as file:
        file.write(contents)

    keyboard, terminal = pty.openpty()
    fcntl.ioctl(terminal, termios.TIOCSWINSZ, struct.pack("4H", 24, 80, 0, 0))
    started = time.monotonic()
    command = [os.environ["PROGRAM"], "book.txt", *options]
    program = subprocess.Popen(command, stdin=terminal, stdout=terminal)
    try:
        wait_for(keyboard, b"start the clock")
        os.write(keyboard, b" ")
        wait_for(keyboard, "━".encode())
        os.write(keyboard, b"qq")
        wait_for(keyboard, b"\x1b[?1049l")  # It has left the alternate screen.
        assert program.wait(60) == 0
    finally:
        program.kill()

    print(f"{name}: {time.monotonic() - started:.1f} s")


prose = b"The eye turns in a flash, and the jelly comes round after it.\n"
play("far into a long book", prose * (64 * MEGABYTE // len(prose)), "--page", "10000")
play("one endless word", b"m" * (64 * MEGABYTE))
play("two words far apart", b"near" + b" " * (8 * MEGABYTE) + b"far")
play("far into an endlessly wide letter", "\u1100".encode() * MEGABYTE, "--page", "8000")
play("a letter with endless accents", ("e" + "\u0301" * MEGABYTE + " next").encode())
play("far into a long poem", prose * (64 * MEGABYTE // len(prose)), "--verse", "--page", "300000")
play("verse with no line end", b"word " * (64 * MEGABYTE // 5), "--verse", "--page", "10000")
play("two lines of verse far apart", b"near" + b"\r\n" * (32 * MEGABYTE) + b"far", "--verse")
play("a long book full of marks", "hy\u00adphen\u2060ation ".encode() * (4 * MEGABYTE))
play("a word after endless marks", "\u200e".encode() * (21 * MEGABYTE) + b"far")
play("endless drawn-out words", ("\u0e02" + "\u0e33" * 50 + " ").encode() * (MEGABYTE // 4))
