# Notes

## Open questions
- **Does the eye pull on a speck while it rests?** SPEC.md says that a speck drifts after the gaze, and also that only eye movements, drag and sinking move it. We take the second strictly: a speck is pushed only at the moment that the focus moves. There is no spring, wall or chance, so a speck can leave the screen, and later eye movements draw it back.
- **Must the ticks on a word be consecutive?** We say yes. Looking away, or one covered letter, starts the word again.
- **Is there a time limit?** We say no. The clock counts up, and the score is the reading speed.
- **Does every page add a speck?** We stop at six, since a long book would otherwise be unreadable.
- **Should a finished page keep its score until a new try is finished?** We drop it at R, so R and then Q on the results leaves that page out of the total.
- **What's a word in Chinese, Japanese or Thai?** We split only at spaces, so a whole line is one word, and speeds come out at a few dozen a minute or less. It could be split into shorter pieces.
- **Should a sign that has no width be shown?** We drop an accent that stands alone, and the Arabic signs that go around a number, such as ۝. They could be given a column of their own.
- **Which matters more on a terminal that draws é or ’ two columns wide: still text, or every letter?** SPEC.md says that the text never shifts, so we keep the columns, and such a letter may be lost from sight.
- **Should part of a tick count?** We say no, so a pause forgets it, and any number of moves can fit between two ticks. Holding P shows the words in flashes with the clock stopped, though none counts. A macro that glances a hundred times within a tick throws the specks clear of the whole page.

## Rules that must always hold
1. Words count one at a time, in order. I can't skip one, and I never lose one that I've read.
2. A word counts when I've rested on it long enough with no letter covered, and never sooner.
3. A speck moves only because my eye moved, by its own drag, and by sinking steadily.
4. The text never shifts while I read it.
5. What I see is what counts: a word is held up just when a speck on the screen hides some of it.
6. I get every word of my file once, in its order, and I can always finish the page.
7. My reading speed is the words that I read over the time on the clock.

## Other rules
- A tick is 40 ms. A word needs 3 ticks, and one more for every two columns of its width, rounded up.
- The clock counts ticks, so if the terminal falls behind, the clock slows down with the game.
- Page N has N specks, up to six. They start each page at rest in the top margin, and nothing is random.
- The haze around a speck hides nothing.
- A page has seven lines of 52 columns in any window. Text is refilled, and a blank line starts a new line.
- A word is whatever lies between spaces, control characters or invisible characters. One that's wider than a line, or longer than 2,048 bytes, is cut into several. It's cut between letters, unless one letter alone is too wide or too long, and then it may lose accents.
- Each letter has the columns that Unicode's tables give it. If a terminal draws it narrower, there's a gap after it. If wider, as some East Asian settings do with é, ’ and a speck's ▓, the next letter may wipe it out.
- A file is read as UTF-8, or as UTF-16 if it has that byte-order mark. Bytes that can't be decoded show as �. A file that has a NUL or no words is refused with exit code 1, and so is a `--page` past its end.
- The clock is shown rounded down to a tenth of a second, but a speed is worked out from the exact ticks.
- The words are hidden whenever the clock is stopped.
- The page is centered until its clock starts, and then stays put. If the window shrinks past it, the game pauses until it's enlarged or the page is restarted.
- While the window is too small, only Q works, and R if a page has been started but not finished.
- Reading a page again replaces its score. The total, which is printed on leaving, has only the finished pages.
