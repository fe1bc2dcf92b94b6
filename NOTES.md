# Notes

## Open questions
None.

## Rules that must always hold
1. Words count one at a time, in order. I can't skip one, and I never lose one that I've read.
2. A word counts when I've rested on it long enough with no letter covered, and never sooner.
3. A speck moves only because my eye moved, by its own drag, and by sinking steadily.
4. The text never shifts while I read it, in a window of any size and whatever letters it has.
5. What I see is what counts: a word is held up just when a speck on the screen hides some of it.
6. With `--verse` or without it, I get every word of my file once, in its order, and I can always finish the page. No soft hyphen, joiner or direction mark that README.md lists splits or widens a word.
7. My reading speed is the words that I read over the time on the clock.
8. The total has each page that I've finished in this sitting exactly once, by its latest finished try.
9. A page's best is the fastest that I've finished that page of that text. Once saved, it's never lost or lowered, however the game ends and however many are running.
10. With `--verse`, words from two lines of my file never share a line on the page.
11. The first card that I see tells me if my record was found damaged, or can't be read.

## Other rules
- A tick is 40 ms. A word needs 3 ticks, and one more for every two columns of its width, rounded up.
- The ticks on a word are consecutive. Looking away, or one covered letter, starts the word again.
- Part of a tick doesn't count, so a pause forgets it, and any number of moves can fit between two ticks.
- There's no time limit. The clock counts ticks, so if the terminal falls behind, the clock slows down with the game. While it refuses output no tick counts, though keys still work. A best counts even if the game was held up.
- Page N has N specks, up to six. They start each page at rest in the top margin, and nothing is random.
- The eye pushes a speck only as it moves. There's no spring or wall, so a speck can leave the screen, and later eye movements draw it back.
- Each speck has its own shape, which decides the words that it holds up.
- The haze around a speck hides nothing.
- A page has seven lines of 52 columns in any window. Without `--verse`, text is refilled, and a blank line starts a new line.
- With `--verse`, each line of the file begins a new line, and wraps if it's too long. A line with no words takes no room, and indentation is dropped.
- A line of the file ends only with LF, CR or both. A form feed or Unicode's line separator is just a gap between words.
- A word is whatever lies between spaces, control characters or invisible characters other than those marks, in any script. One that's wider than a line, or longer than 2,048 bytes, is cut into several. It's cut between letters, unless one letter alone is too wide or too long, and then it may lose accents.
- A letter of more than 16 characters, such as a drawn-out Thai word, is shown as several glyphs of up to 16. It may lose accents, and if it has an emoji, that may lose parts or the end of its word. A speck that touches a letter or a glyph hides all of it.
- A blank character that isn't a space, such as U+2800 or U+3164, counts as a letter, and so can be a word.
- A sign that has no width isn't shown, such as an accent that stands alone, or the Arabic ۝.
- Still text matters more than every letter, so each has the columns that Unicode's tables give it. If a terminal draws it narrower, there's a gap after it. If wider, as some East Asian settings do with é, ’ and a speck's ▓, the next letter may wipe it out.
- A file is read as UTF-8, or as UTF-16 if it has that byte-order mark. Bytes that can't be decoded show as �. A file that has a NUL or no words is refused with exit code 1, and so is a `--page` past its end.
- The clock is shown rounded down to a tenth of a second, but a speed is worked out from the exact ticks.
- The words are hidden whenever the clock is stopped.
- The page is centered until its clock starts, and then stays put. If the window shrinks past it, the game pauses until it's enlarged or the page is restarted.
- The letter keys go by the letter that's typed, so they need a Latin keyboard layout. Alt and a letter act as Esc and then that letter.
- While the window is too small, only Q works, and R if a page has been started but not finished.
- A finished page stays in the total, which is printed on leaving, until a new try at it is finished. That try replaces it, even if it's slower. An unfinished try adds nothing.
- The status line and a page's own results show only the current try, which has to be finished before the page can be turned. The list can open another page without that.
- The card before the page that a sitting opened at has the instructions, on every try, even after other pages.
- The remark on the results goes by that try's speed, and changes at 60, 90, 120 and 150 words a minute.
- A text's contents are its bytes, so the same words in another encoding have another record. A text with invisible marks keeps its bookmark and bests by their page numbers, even if its pages broke elsewhere when they were saved.
- A text has one record for `--verse` and another for when it's refilled, even if its pages are the same either way. A sitting reads and changes only its own, and neither makes a later sitting use the option.
- The record is read again for each card, list and finish, and on leaving, so they show what other games have saved. If it can't be read, they go by what was read last. A card that comes back after the list or a small window isn't a new one.
- A record can't be read if a file is in its folder's place, if it or its folder is a link that leads nowhere, or if neither `XDG_STATE_HOME` nor `HOME` is set. A broken link above that folder is out of the game's reach, and looks like no record.
- A damaged record counts as a new one whenever it's read, and the card or the results then say so, until the clock is next started. It's moved aside when a game takes over the terminal and when a page is finished, so damage that a card finds in between is reported again then.
- A warning has been seen once the terminal has taken its card or a key is pressed at it, however briefly the card stays. Until then, every game of that text gives it.
- If a record is damaged or deleted while a game is open, that game doesn't put back the bests that it had read. The text starts afresh, with just the finishes that hadn't been saved.
- A damaged record that can't be moved stays where it is, nothing is saved over it, and each card says that it was damaged.
- A record that's a symbolic link is never saved over, so each save fails. A link in place of the whole folder works.
- A save waits up to 3 seconds for other games to finish theirs, and then counts as not saved.
- Only finishing a page tries a failed save again. Leaving doesn't.
- Finishes that weren't saved are added to the record in the order that they were played. The bookmark that's printed on leaving is the saved one, without them.
- If the bookmark is past the text's end, as it could be if a later version broke pages elsewhere, the game opens at page 1. Enter does nothing on such a page in the list.
