# Reviews

## 2027-01-09, of 04fdb5b
One small bug. I found no lost best, wrong speed or panic.

### Bug: in a small window, a damaged record is set aside and the player is never told
- **Input.** Finish a page and quit. Cut the last byte off that text's record. Start the game in a window of 80 by 20, which shows only "Enlarge the window to 72 by 21. Q quits." Press Q, enlarge the window and start it again.
- **Right answer.** The player is told that the record was damaged. README.md says "The text starts afresh, and the next card says so", and NOTES.md says that the card says so "until the clock is next started". No card had been shown, and no clock started.
- **What it did.** The first run renamed the record to end in `.damaged-N`, printed nothing and exited with 0. The second opened at page 1 with no bests and no warning. My bookmark at page 21 and 20 bests seemed to have vanished, with no hint that the bytes were kept. The warning does show if the window is enlarged without quitting.

### For the owner to decide
I saw each of these, and don't count them as bugs.
- **Should a game that's held up be able to set a best?** NOTES.md lets the clock slow down with the game, but a best is never lowered. With the process stopped for most of the time, a page that took 11.6 s was scored as 1.4 s, at 291 a minute.
- **Should a soft hyphen (U+00AD) be shown?** E-books and web pages have them inside words. Each takes a column, so "hyphenation" with two of them reads as `hy-phen-ation` or `hy phen ation`, by the terminal, and takes longer to count.
- **Should every invisible mark split a word?** NOTES.md says so, but a word joiner (U+2060) or a direction mark isn't meant to. `said`, U+200E, `, no` is shown as `said , no` and counts as three words.
- **Is a blank character a word?** U+2800 and U+3164 are sometimes used to hold a blank line in a poem that's posted online. With `--verse`, each takes a line and counts as a word that can't be seen.
- **Should README.md warn about Hebrew and Arabic?** Their letters and words are set from left to right. It warns only about scripts that have no spaces.
- **Should a record that's a symbolic link work?** Every save is refused, and says so. If the link leads out of the records' folder, the game also opens at page 1 with no bests, and that card gives no warning. A link in place of the whole folder works.
- **Should a text be readable from a pipe?** `cat poem.txt | speck /dev/stdin` exits with "can't use the terminal: the path or the operation is invalid". `speck <(cat poem.txt)` works.

### What I tried
All of it was in the built program, on a pseudo-terminal or in tmux.
- **Play.** Tyger as verse to its end and from its bookmark, tries that were faster and slower, a list of 21 rows, held and flooded keys, a paste, windows from 0 by 0 to 1,000 by 500, Ctrl-Z, Ctrl-C, four signals and a closed terminal.
- **Text.** Thirty samples of scripts, emoji, invisible marks, escape codes and encodings on the screen. Every code point, alone and beside six joiners, marks and letters, was set as pages both ways without a panic, and so were random bytes. Setting every page of 236 MB took under 6 s.
- **Records.** One that was cut short, emptied, deleted or locked, before or during a game, and a folder, pipe or link in its place. Three games on one text, one of them in verse. A text that was replaced while open, and odd values of `XDG_STATE_HOME`.
- **The command line.** Page numbers at and past each end, repeated options, and files that are missing, empty or not text.

I didn't try a full disk, a power cut or a record that the user may not read.
