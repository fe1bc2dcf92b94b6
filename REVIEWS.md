# Reviews

## 2027-01-09, of 04fdb5b
One small bug. I found no lost best, wrong speed or panic.

### Bug: in a small window, a damaged record is set aside and the player is never told
- **Input.** Finish a page and quit. Cut the last byte off that text's record. Start the game in a window of 80 by 20, which shows only "Enlarge the window to 72 by 21. Q quits." Press Q, enlarge the window and start it again.
- **Right answer.** The player is told that the record was damaged. README.md says "The text starts afresh, and the next card says so", and NOTES.md says that the card says so "until the clock is next started". No card had been shown, and no clock started.
- **What it did.** The first run renamed the record to end in `.damaged-N`, printed nothing and exited with 0. The second opened at page 1 with no bests and no warning. My bookmark at page 21 and 20 bests seemed to have vanished, with no hint that the bytes were kept. The warning does show if the window is enlarged without quitting.

### For the owner to decide
I saw each of these, and don't count them as bugs.
- **Should a game that's held up be able to set a best?** NOTES.md lets the clock slow down with the game, but a best is never lowered. With the process stopped for most of the time, a page that took 11.6 s was scored as 1.4 s, at 291 a minute.
- **Should a soft hyphen (U+00AD) be shown?** E-books and web pages have them inside words. Each takes a column, so "hyphenation" with two of them reads as `hy-phen-ation` or `hy phen ation`, by the terminal, and takes longer to count.
- **Should every invisible mark split a word?** NOTES.md says so, but a word joiner (U+2060) or a direction mark isn't meant to. `said`, U+200E, `, no` is shown as `said , no` and counts as three words.
- **Is a blank character a word?** U+2800 and U+3164 are sometimes used to hold a blank line in a poem that's posted online. With `--verse`, each takes a line and counts as a word that can't be seen.
- **Should README.md warn about Hebrew and Arabic?** Their letters and words are set from left to right. It warns only about scripts that have no spaces.
- **Should a record that's a symbolic link work?** Every save is refused, and says so. If the link leads out of the records' folder, the game also opens at page 1 with no bests, and that card gives no warning. A link in place of the whole folder works.
- **Should a text be readable from a pipe?** `cat poem.txt | speck /dev/stdin` exits with "can't use the terminal: the path or the operation is invalid". `speck <(cat poem.txt)` works.

### What I tried
All of it was in the built program, on a pseudo-terminal or in tmux.
- **Play.** Tyger as verse to its end and from its bookmark, tries that were faster and slower, a list of 21 rows, held and flooded keys, a paste, windows from 0 by 0 to 1,000 by 500, Ctrl-Z, Ctrl-C, four signals and a closed terminal.
- **Text.** Thirty samples of scripts, emoji, invisible marks, escape codes and encodings on the screen. Every code point, alone and beside six joiners, marks and letters, was set as pages both ways without a panic, and so were random bytes. Setting every page of 236 MB took under 6 s.
- **Records.** One that was cut short, emptied, deleted or locked, before or during a game, and a folder, pipe or link in its place. Three games on one text, one of them in verse. A text that was replaced while open, and odd values of `XDG_STATE_HOME`.
- **The command line.** Page numbers at and past each end, repeated options, and files that are missing, empty or not text.

I didn't try a full disk, a power cut or a record that the user may not read.

## 2027-01-09, a second look, of 870a2e6
Two more small bugs, and the one above is still there. I found no lost best or panic, and nothing wrong in `--verse`.

### Bug: a drawn-out Thai or Hindi word makes its line shift during play
- **Input.** Make a file by `python3 -c "print('ข' + 'ำ' * 20 + ' one two three')" > laugh.txt`. That's a word with its vowel repeated, as people write in chat. Open it, press Space once, and watch for 15 s. `ह` with 20 of `ा` does the same. It takes 16 or more of the vowel, and 15 are fine.
- **Right answer.** "one two three" stays put, since SPEC.md says "The text itself never shifts". The first word has all 21 of its characters, and each bar is under its own word.
- **What it did.** In tmux, the first word had 16 characters over a bar of 21. At 5.6 s the speck reached it, and "one two three" jumped five columns to the right. At 14.6 s it jumped back. In another try I moved on to "one" at once, and its bar was drawn under "three".
- **Also.** In a test, a line was drawn out of place when a sign with no width came between an emoji and a skin tone, as in U+1F469, U+0600, U+1F3FB. I doubt that real text has that.

### Bug: the clock runs on while the terminal is stalled
- **Input.** Open a file of `one two three`, and start the page. Once the first word has counted, have the terminal take no output for 10 s, as a stalled connection might. I used `tcflow(TCOOFF)` on a pseudo-terminal. Then let it go on, and finish the page.
- **Right answer.** Most of the stall isn't counted. NOTES.md says "if the terminal falls behind, the clock slows down with the game".
- **What it did.** The screen stood at 0:00.2, and then jumped to 0:09.8. The results were "3 words in 0:10.4", at 17 a minute, against 0:00.9 and 187 with no stall. When I just stopped reading the game's output for 30 s, the clock counted 29.6 s. This spoils that try and the total, but no best. Decide it together with the first question above, which is about a game that's held up.

### For the owner to decide
I saw each of these, and don't count them as bugs.
- **Should the first card warn of a record that can't be read?** If access is denied, the game opens at page 1, the list says "0 of 2 pages finished", and quitting prints nothing. The first hint is "Not saved", after a whole page. A damaged record also gets no warning on that card if its folder stays locked for 3 s. No bytes are lost in either case.
- **Should a file in an older encoding get a warning?** In Windows-1252, `“Café,” she said` reads as `�Caf�,� she said`. In Windows-1251, every Russian letter is a �. NOTES.md allows that, but the game doesn't say what's wrong.
- **Should a burst of keys be able to set a best?** Any number of moves fit between two ticks. After 600 glances, sent at once, I read the essay's page 6 with no time behind a speck, at 285 a minute. It takes a macro, since a paste is ignored.
- **Should Alt-R and Alt-Q act during play?** They arrive as Esc and a letter, so one press restarts the page or quits, and the try is lost.
- **Should the letter keys work on other keyboard layouts?** On a Russian one, the keys in the places of W and Q do nothing, so a player has to switch layouts to glance or quit.
- **Is the card that comes back after the list a new one?** NOTES.md says that the record is read again for each card. If another game sets a best while the list is open, the card after Esc lacks it until the next key.

### What I tried
- **Disk faults, injected into the built program's system calls.** A full disk, a quota, a limit on file size, a read-only disk, a record that can't be read, written or moved, no locks, and a slow or failed sync. Kills and signals in the middle of a save. Each left the old record or the new one, and each save that failed said so. A record was found damaged, and kept, when cut at any length or changed in any byte.
- **A separate model of README.md.** It agreed with the screen on 265 pages of random text, as prose and as verse, with mixed line ends and three encodings. It also agreed on the bests, bookmark, list and total words through 36 random sittings with 137 finishes.
- **Drawn widths, through a caller that I didn't commit.** 450,000 words from real translations, and every two or three of some 45 odd characters. No word from the translations was drawn at the wrong width.
- **The clock against real time.** It was within 0.1 s over a minute, and kept up in a window of 1,000 by 500 and on pages of emoji or piled-up accents.
- **The rest.** A record that was saved by the version before `--verse`, texts reached through links, odd file names, forms of the options, `NO_COLOR` and six values of `TERM`.

I didn't try a real power cut, or any terminal but tmux and a pseudo-terminal.
