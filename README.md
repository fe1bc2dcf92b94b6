# The Speck in Your Eye
A reading game for the terminal. Read a page against the clock while a floater drifts after your gaze, and fling it away from the next words with sharp glances at the margin. Later pages add more specks, and each ends with your reading speed.

    stet build
    tmp/main                     # a short essay that's built in
    tmp/main README.md           # any text file
    tmp/main --page 4            # begin at a later page, with more specks

It needs a window of at least 72 by 21, and saves nothing. Words are split only at spaces, so speeds mean little for text that's written without them, such as Chinese, Japanese or Thai.

## How to play
Rest on the underlined word until the bar below it fills, and then move on. If the bar shows `~`, a speck covers a letter. If it shows `×`, you've run ahead and have to go back.

| Key | What it does |
|-|-|
| Space or Right | Next word |
| Left, Up, Down | Previous word, line above, line below |
| W, A, S, D | Glance at the top, left, bottom or right margin |
| Space or an arrow, from the margin | Back to the word that's due |
| Esc, P or Q | Pause. From there, Space goes on, R restarts the page and Q quits |
| Enter, R | After a page, turn it or read it again |

The total of the pages that you've finished is printed when you leave. If you read a page again, it keeps its score until the new try is finished, and then that one counts, even if it's slower.

A glance throws the specks after your gaze. Come back at once and they sail on without you, but linger and you'll drag them home again. A far margin flings harder than a near one. You can also wait for a speck to sink past, but the clock is running.

## What's proved
The numbers are those of the rules in NOTES.md. The proofs hold for every state of the game, however late in a page, but only for calls that return: they don't rule out a panic.

1. **Order.** Words count one at a time and in order. None is lost unless you restart the page, and a page can't be turned until all of it has been read.
2. **Time.** A word counts exactly when it has had all of its ticks in a row, in focus and with no letter covered. That's 3 ticks, and one more for every two columns. No way of playing gets the words for less than their full time on the clock.
3. **Specks.** On each tick, a speck moves by just its velocity and its steady sinking, and its own drag takes the same share of its speed across and down. Moving the eye changes only its velocity: along the way that the eye mostly went, it's pushed after the eye, and no push is out of proportion to the movement. An eye that stays still pushes nothing. During play the eye moves only for a key, and the clock only for its 40 ms timer. In a pause, the clock, the eye and the specks stand still.
4. **Still text.** No tick, eye movement or pause changes where a word is on the page, and a word's letters are drawn side by side from its own place. While a page is being read, the game asks term_ui for the same room above it and to its left, in a window of any size and whatever is showing. It hands over each line that it drew, in order and one row high, and nothing else that could push them aside. If the window cuts the game off, drawing it pauses the clock.
5. **What you see.** The specks are drawn after all of the words, on just the cells that they cover, by the same test that holds a word up. A word is drawn underlined just if it's due, and a bar is drawn with `~` just if its word is due and hidden. The page is drawn just while the clock runs.
6. **The whole file.** A page has every character that can be seen from where it starts to where it ends, once and in order. The first page starts at the top of the text, the next where that one ends, and there's no next only if nothing that can be seen is left. A UTF-8 file is decoded unchanged. Words never overlap or reach into a margin. From any state, a glance, a step and a long enough wait read the word that's due, so a page can always be finished.
7. **Speed.** A speed is words over time, rounded down. The status line works out a speed or a time only from this page's words and ticks. The time behind a speck counts just the ticks spent on the word that's due while it was hidden.
8. **The total.** Finishing a try makes the total the earlier pages plus that try, whatever was finished before on this page. Nothing else changes it: not a restart, an unfinished try or turning the page. It never loses a word, or has part of a page.

### Where the proofs stop
- "Covered" means what `Speck.covers` says, and a character "can be seen" if Unicode's tables give it a width and it isn't a space or a control character. That leaves out accents and vowel marks that sit on another letter.
- The claims on drawing are about the calls that put text in a frame. They don't say that nothing moves it or is drawn over it later in that frame, or what a terminal shows.
- The claims on the text's place end at the calls to term_ui. They don't cover how it lays those out, or how a line is cut into pieces for it. So that the text stays still in the window itself is tested, and not proved.
- The claims on keys and the timer trust extra/term_ui to deliver them. Those on a key take the table of keys as it is.

## What's only tested
- Where one word ends and the next begins, how wide it is, and where lines and pages break.
- That each letter keeps its accents and vowel marks.
- That `--page N` opens the page that turning would reach, and how UTF-16 and damaged files are decoded.
- The exact strength of a push, the shape of each speck, and which specks a page has.
- Which key makes which move, and where Up and Down land.
- That the page is centered, which keys work in a window that's too small, and what size the game then asks for.
- The finished screen: each word's letters, colors and bar against the rules, and the numbers on the status line, the results card and the line that's printed on leaving.
- That the remark on the results fits that try's speed.
- That the window shows each cell that was drawn, in its place and with nothing else, in windows of many sizes and through glances, hidden words, pauses and resizes.
- That each letter stays in its column on a terminal that has other widths for some of them.
- That sharp glances beat both waiting and lingering, on each page of the essay.
- That very large and odd files open in the built program.

It's checked as the game runs that a word is 1 to 52 columns wide, that a page has a word, and that no number overflows.

## The code
| In src/ | What it has |
|-|-|
| field.stet, page.stet, text_file.stet | The grid, and setting a file's text on it |
| speck.stet | The specks' shapes and movement |
| reading.stet, eye.stet | The rules for one page, and where each move sends the focus |
| game.stet, score.stet | Turning pages, pausing and speeds |
| patience.stet | The proof that a page can be finished, which the game doesn't run |
| paint.stet, stage.stet | Drawing the field, and the status line and cards around it |
| steady.stet | Keeping each letter in its column, whatever widths the terminal uses |
| view.stet, main.stet | The keys, the window and the command line |
