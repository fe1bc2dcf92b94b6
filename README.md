# The Speck in Your Eye
This is a reading game for the terminal, about the floaters that drift across your sight. You read a page against the clock while a speck slides after your gaze and hides the words that you need. Sharp glances at the margin fling it away. Later pages add more specks, and each page ends with your reading speed.

## How to run it
Build the game in this folder, and then start it in one of these ways. It needs a window of at least 72 columns by 21 rows.

    stet build
    tmp/main                     # Read a short essay that's built in.
    tmp/main README.md           # Read any text file.
    tmp/main --page 4            # Begin at a page of your choice, and not at the bookmark.
    tmp/main --verse poem.txt    # Keep the file's lines, as a poem needs.

## How to play
A card comes before each page, and Space starts the clock. Rest on the underlined word until the bar below it fills, and then move on. If the bar shows `~`, a speck covers a letter. If it shows `×`, you've run ahead and have to go back.

The clock moves in ticks of 40 ms. A word needs 3 ticks, and one more for every two columns of its width, rounded up. If you look away or a speck covers a letter, that word starts again.

| Key | What it does |
|-|-|
| Space or Right | Next word |
| Left, Up, Down | Previous word, line above, line below |
| W, A, S, D | Glance at the top, left, bottom or right margin |
| Space or an arrow, from the margin | Back to the word that's due |
| Esc, P or Q | Pause. From there, Space goes on, R restarts the page and Q quits |
| Enter, R | After a page, turn it or read it again |
| L | Before or after a page, list the pages that you've finished |

A glance throws the specks after your gaze. Come back at once and they sail on without you, but linger and you'll drag them home again. A far margin flings harder than a near one. You can also wait for a speck to sink past, but the clock is running.

The total of the pages that you've finished in this sitting is printed when you leave. If you read a page again, it keeps its score until the new try is finished, and then that one counts, even if it's slower.

## Poems, lyrics and plays
Text is usually refilled, so its lines run together. With `--verse`, each line of the file begins a new line on the page, whether it ends with LF, CR or both. One that's too long wraps, onto the next page if need be. A line with no words takes no room, so there's no gap between stanzas. Indentation is dropped, and words are one space apart.

The option can come before or after the file, works with the essay too, and lasts for just that sitting. The keys, the rules, the size of a page and each page's specks are the same either way. `--page N` counts the pages as they're set in that sitting.

Page 2 of a poem usually has other words with `--verse` than without it, so a text has a separate bookmark, bests and list for each way of reading it. That's so even if its pages are the same either way.

## Your place and your best speeds
Each text has a record, the essay too, with a bookmark and your best speed on each page that you've finished. It's saved as soon as you finish a page, and an unfinished try changes nothing. A text is known by its contents, so a renamed or copied file keeps its record, and an edited one starts afresh.

**The bookmark** begins at page 1, and the game opens there unless you give `--page`. Finishing the bookmark's page, or any page for the first time, moves it to the page after that one, or to page 1 after the last. Finishing any other page leaves it alone. If a finish was saved, the bookmark is printed when you leave.

**Your best** is on the card before a page. The results say "New best" if you beat it, and repeat it if you tie or fall short. Speeds are compared as the whole numbers that are shown.

**The list** has each page that you've finished, with its best, and the bookmark's page. Up and Down move the selection by one, and Page Up and Page Down by a screenful. Enter opens that page at its card, Esc or L goes back, and Q quits.

### Where the records are, and how to clear them
They're in the folder `speck` under `$XDG_STATE_HOME`, or under `~/.local/state` if that's unset or empty. They hold none of the text's words. Each is named by the SHA-256 of its text's file, with `.verse` after it for `--verse`.

    records="${XDG_STATE_HOME:-$HOME/.local/state}/speck"
    hash=$(sha256sum < poem.txt | cut -c1-64)
    rm -f "$records/$hash"          # Clear one text's record.
    rm -f "$records/$hash.verse"    # Clear its record for --verse.
    rm -rf "$records"               # Clear them all.

## When things go wrong
- Several games may have the same text open. Each finish is judged against the record as it is then, and none wipes out another's.
- If the record can't be saved, the results say "Not saved", and you can play on. That finish counts in this sitting's bests and list, and is saved with the next one that can be. If none is, the reason is on standard error when you leave, and the exit code is as usual.
- A damaged record is renamed to end in `.damaged-1`, or the next number that's free, and is never erased. The text starts afresh, and the first card that you see says so, even if that's in a later sitting. Until then, the name ends in just `.damaged`.
- A record that can't be read is left alone, and you can play on. The card before a page says that bests may be missing, until the record can be read again.
- If the terminal stops taking output, the clock, the specks and the words wait for it, and play then goes on by itself. At most 2 seconds of a stall count. But the game can't know of one that a connection's buffer hides, so the clock runs on until that buffer is full.

## Which texts work
The file has to be UTF-8, or UTF-16 with a byte-order mark. Bytes that can't be decoded show as �, so in an older encoding that happens to the letters that aren't ASCII. The text can't come from standard input.

Words are split only at spaces, so speeds mean little for text that's written without them, such as Chinese, Japanese or Thai. Right-to-left scripts, such as Hebrew and Arabic, are set from left to right.

E-books and web pages have invisible marks, and the text is set as if these weren't there. They are the soft hyphen (U+00AD), the joiners U+2060 and U+FEFF, and the direction marks U+061C, U+200E, U+200F, U+202A to U+202E and U+2066 to U+2069. A zero-width space (U+200B) does separate words.

## What's proved
`stet prove` proves these for any text and any way of playing, within the limits that follow the list. The first eleven have the numbers of their rules in NOTES.md.

1. **Order.** Words count one at a time and in order. You lose none unless you restart the page, and you can't turn a page until you've read all of it. The list is never open during play or a pause.
2. **Time.** A word counts exactly when you've rested on it long enough, without a break and with no letter covered. That's 3 ticks of 40 ms, and one more for every two columns. No way of playing gets a word for less.
3. **Specks.** A speck only coasts, slows by its own drag and sinks steadily, until your eye moves. Then it's pushed the way that your eye mostly went, never out of proportion to the movement, and it never jumps. During play, your eye moves only for a key, and the clock only for its timer. In a pause, everything stands still. No tick counts while the game knows that the terminal is stalled.
4. **Still text.** No tick, eye movement or pause moves a word on the page, and no letter is put past its word's columns. While you read, the game asks for the page to be drawn in the same place, however the window changes, and pauses if it no longer fits.
5. **What you see.** Specks are drawn over the words, on just the cells where they would hold a word up. Only the word that's due is underlined, and its bar shows `~` only when it's covered. The page is drawn when the clock is running, and at no other time.
6. **The whole file.** With `--verse` or without it, the pages have every visible character of the text, once and in order. Decoding takes the invisible marks that are listed above out of any file, and changes nothing else in a UTF-8 text. Words never overlap or reach into a margin. A page is the same however you reach it, and can always be finished.
7. **Speed.** A speed is words over the time on the clock, rounded down. The status line uses only this page's words and time. The time behind a speck counts just the ticks that you spent on the word that's due while it was covered.
8. **The total.** It has each page that you've finished in this sitting once, by its latest finished try. Nothing else changes it: not a restart, an unfinished try, turning the page or opening one from the list.
9. **Bests.** Only a finished try can set a best. A save locks the record, reads it, and gives each page the fastest of its best there and your new finishes, so it loses, lowers and makes up none. A record that's found damaged is moved aside before anything is written. A finish that isn't saved waits for the next save, but only until you leave.
10. **Verse.** With `--verse`, words from two lines of your file never share a line on the page. The option alone turns verse on, and it lasts for the whole sitting.
11. **Warnings.** Whenever the game reads its record, it notes whether that can be read, and raises a warning if it's damaged. That warning stays until the game takes it as seen, which it never does while it knows that the terminal is stalled.
12. **The bookmark.** Adding a finish to a record moves its bookmark as described above.
13. **The list.** A list made from a record has just its finished pages and its bookmark's page, in order. The selection starts on the open page, or else on the bookmark's. It stops at the ends and stays in view.

### Where the proofs stop
- They don't rule out a crash, or the game refusing a file or a page that it should open.
- They end where the game asks for something to be drawn, read or written. They trust the terminal library, extra/term_ui, to deliver keys and ticks. They don't say what finally shows on the screen or is on the disk.
- "Covered" goes by the specks' shapes as the code has them, in `Speck.covers`.
- A character is "visible" if Unicode's tables give it a width, and it isn't a space or a control character. That leaves out accents and vowel marks that sit on another letter. The soft hyphen doesn't count either, and the list of invisible marks is as the code has it, in `is_invisible_mark`.
- Three things are checked as the game runs, and not proved: a word is 1 to 52 columns wide, a page has a word, and no number overflows.

## What's only tested
`stet test --scripts` tests the things below, and none of them is proved. The tests keep their records on a fake disk or in a scratch folder, and never touch yours.

**The text**
- The game opens the file that you name, at `--page N` or the bookmark. It decodes UTF-16 and damaged text files as described above.
- It refuses the right files and pages, and gives the right number in "the text ends on page N".
- Words begin and end in the right places and have the right widths. Lines and pages break where they should, beyond the proved rule on verse. A line of verse starts at the left edge, and a blank one takes no room.
- Each letter keeps its accents and vowel marks, and the invisible marks are just those listed above.
- Very large and odd files open in the built program.

**Play**
- Each key does what it should, and Up and Down land on the right word.
- A push has the right strength, each speck has its shape, and each page has the right specks.
- Sharp glances beat both waiting and lingering, on each page of the essay.
- The clock keeps up with its timer.
- The game notices a stall, at most 2 seconds of it count, and play then goes on.

**The screen**
- The page is centered. In a window that's too small, the right keys work and the game asks for the right size.
- The text stays still on the screen. The window shows each cell that was drawn, in its place and with nothing else, in windows of many sizes and through glances, hidden words, pauses and resizes.
- Each word's letters, colors and bar agree with the rules. So do the numbers on the status line, on the results and in the lines that are printed on leaving.
- The remark on the results fits that try's speed.
- A word of any letters, however drawn out, shifts nothing after it, and shows each character that takes a column. A word of more than 16 characters that has an emoji is only tested not to shift anything.
- Each letter stays in its column on a terminal that has other widths for some of them.

**The records**
- A record is kept in the right place and reads back, and `--verse` has its own.
- A finish does get saved, and then outlasts other games, a kill or a power cut. The lock is held to the end of a save.
- The right bookmark is saved and printed.
- Damage is noticed, and its bytes are kept. A warning is on the first card that you see, in this sitting or a later one.
- The cards and the results say the right things of bests and failures, and the list is filled, drawn and scrolled as it should be.

## The code
| In src/ | What it has |
|-|-|
| field.stet, page.stet, text_file.stet | The grid, and setting a file's text on it |
| speck.stet | The specks' shapes and movement |
| reading.stet, eye.stet | The rules for one page, and where each move sends the focus |
| game.stet, score.stet | Turning pages, pausing and speeds |
| record.stet, record_file.stet | The rules for the bookmark and the bests, and the file that holds them |
| progress.stet | Saving each finish beside other games, what to do when that fails, and the life of the warning of damage |
| page_list.stet | The list's rows, selection and scrolling |
| patience.stet | The proof that a page can be finished, which the game doesn't run |
| paint.stet, stage.stet | Drawing the field, and the status line and cards around it |
| glyphs.stet | Cutting text into what one cell of the screen can hold |
| steady.stet | Keeping each letter in its column, whatever widths the terminal uses |
| backlog.stet | Noticing that the terminal has stopped taking output |
| view.stet, main.stet | The keys, the window and the command line |

A module's tests are beside it, in a file such as page.tests. These tests cover several modules, or are where you might not expect them.

| Tests | What they cover |
|-|-|
| src/keys.tests, src/window.tests | What each key does, and where the stage is in the window |
| src/letters.tests | Wide, odd and drawn-out letters on the screen |
| src/sittings.tests, src/verse.tests | Whole games, with their bookmarks and bests, in prose and in verse |
| src/warnings.tests | The warnings that a record was damaged or can't be read |
| src/text_file.tests | The invisible marks |
| src/balance.tests | Whether glancing is worth it |
| test/ | The built program on a real terminal and disk |

The helpers that tests share are in src/testing/, and their fake disk and terminal are in the .fakes files. The `Player`, which runs the view with no terminal, is in src/view.tests.
