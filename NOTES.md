# Notes

## Open questions
None.

## Rules that must always hold
1. Words count one at a time, in order. I can't skip one, and I never lose one that I've read.
2. A word counts when I've rested on it long enough with no letter covered, and never sooner.
3. A speck moves only because my eye moved, by its own drag, and by sinking steadily.
4. The text never shifts while I read it, in a window of any size and whatever letters it has.
5. What I see is what counts: a word is held up just when a speck on the screen hides some of it.
6. With `--verse` or without it, I get every word of my file once, in its order, and I can always finish the page. No soft hyphen, joiner or direction mark that README.md lists splits or widens a word.
7. My reading speed is the words that I read over the time on the clock.
8. The total has each page that I've finished in this sitting exactly once, by its latest finished try.
9. A page's best is the fastest that I've finished that page of that text. Once saved, it's never lost or lowered, however the game ends and however many are running.
10. With `--verse`, words from two lines of my file never share a line on the page.
11. The first card that I see tells me if my record was found damaged, or can't be read.

## Other rules
### Play
- There's no time limit. The clock counts whole ticks, so a pause forgets part of one, and any number of moves can fit between two. It's shown rounded down to a tenth of a second, but a speed is worked out from the exact ticks.
- If the terminal falls behind, the clock slows down with the game. Keys still work during a stall, and a best counts even if the game was held up.
- Page N has N specks, up to six. They start each page at rest in the top margin, and nothing is random. There's no spring or wall, so a speck can leave the screen, and later eye movements draw it back.
- A speck's own shape decides the words that it holds up. The haze around it hides nothing.
- The letter keys go by the letter that's typed, so they need a Latin keyboard layout. Alt and a letter act as Esc and then that letter.
- The page is centered until its clock starts. While the window is too small for it, only Q works, and R if the page has been started but not finished. The game stays paused until the window is enlarged or the page is restarted.
- The status line and a page's own results show only the current try, which has to be finished before the page can be turned. The list can open another page without that.
- The card before the page that a sitting opened at has the instructions, on every try, even after other pages.
- The remark on the results goes by that try's speed, and changes at 60, 90, 120 and 150 words a minute.

### The text
- A file that has a NUL or no words is refused with exit code 1, and so is a `--page` past its end.
- A page has seven lines of 52 columns in any window. When text is refilled, a blank line starts a new line. A form feed or Unicode's line separator never ends a line, and is just a gap between words.
- Control characters separate words as spaces do, and so do invisible characters other than the marks that README.md lists. A blank character that isn't a space, such as U+2800 or U+3164, counts as a letter, and so can be a word.
- A word that's wider than a line, or longer than 2,048 bytes, is cut into several. It's cut between letters, unless one letter alone is too wide or too long, and then it may lose accents.
- A letter of more than 16 characters, such as a drawn-out Thai word, is shown as several glyphs of up to 16. It may lose accents, and if it has an emoji, that may lose parts or the end of its word. Any other letter is one glyph, and a speck that touches a glyph hides all of it.
- Still text matters more than every letter, so each has the columns that Unicode's tables give it. A sign that has none isn't shown, such as an accent that stands alone, or the Arabic ۝. If a terminal draws a letter narrower, there's a gap after it. If wider, as some East Asian settings do with é, ’ and a speck's ▓, the next letter may wipe it out.

### The records
- A text's contents are its bytes, so the same words in another encoding have another record.
- A record goes by page numbers, even if another version of the game broke the pages elsewhere. If the bookmark is past the text's end, the game opens at page 1, and Enter does nothing on such a page in the list.
- The record is read again for each card, list and finish, and on leaving, so they show what other games have saved. If it can't be read, they go by what was read last. A card that comes back after the list or a small window isn't a new one. If the record was damaged or deleted meanwhile, the text starts afresh, with just the finishes that hadn't been saved.
- A record can't be read if a file is in its folder's place, if it or its folder is a link that leads nowhere, or if neither `XDG_STATE_HOME` nor `HOME` is set. A broken link above that folder is out of the game's reach, and looks like no record.
- Every game of a text warns of damage until the terminal has taken a card with the warning, or a key is pressed at one, however briefly it stays. That game's cards and results then repeat it until the clock is next started. A damaged record is moved aside only when a game takes over the terminal and when a page is finished, and each read before that warns again. If it can't be moved, nothing is saved over it.
- A save fails if other games keep it waiting for 3 seconds, or if the record is a symbolic link, though a link in place of the whole folder works. Only finishing a page tries again, and leaving doesn't. Finishes that weren't saved are added in the order that they were played, and the bookmark that's printed on leaving is the saved one, without them.
