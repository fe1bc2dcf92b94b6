# The Speck in Your Eye
A reading game for the terminal. Read a page against the clock while a floater drifts after your gaze, and fling it away from the next words with sharp glances at the margin. Later pages add more specks, and each ends with your reading speed.

    stet build
    tmp/main                     # a short essay that's built in
    tmp/main README.md           # any text file
    tmp/main --page 4            # begin at a page of your choice, and not at the bookmark
    tmp/main --verse poem.txt    # keep the file's lines

It needs a window of at least 72 by 21. Words are split only at spaces, so speeds mean little for text that's written without them, such as Chinese, Japanese or Thai.

## How to play
Rest on the underlined word until the bar below it fills, and then move on. If the bar shows `~`, a speck covers a letter. If it shows `×`, you've run ahead and have to go back.

| Key | What it does |
|-|-|
| Space or Right | Next word |
| Left, Up, Down | Previous word, line above, line below |
| W, A, S, D | Glance at the top, left, bottom or right margin |
| Space or an arrow, from the margin | Back to the word that's due |
| Esc, P or Q | Pause. From there, Space goes on, R restarts the page and Q quits |
| Enter, R | After a page, turn it or read it again |
| L | Before or after a page, list the pages that you've finished |

The total of the pages that you've finished in this sitting is printed when you leave. If you read a page again, it keeps its score until the new try is finished, and then that one counts, even if it's slower.

A glance throws the specks after your gaze. Come back at once and they sail on without you, but linger and you'll drag them home again. A far margin flings harder than a near one. You can also wait for a speck to sink past, but the clock is running.

## Poems, lyrics and plays
Text is usually refilled, so its lines run together. With `--verse`, each line of the file begins a new line on the page, whether it ends with LF, CR or both. One that's too long wraps, onto the next page if need be. A line with no words takes no room, so there's no gap between stanzas. Indentation is dropped, and words are one space apart.

The option can come before or after the file, works with the essay too, and lasts for just that sitting. The keys, the rules, the size of a page and each page's specks are the same either way. `--page N` counts the pages as they're set in that sitting.

Page 2 of a poem usually has other words with `--verse` than without it, so a text has a separate bookmark, bests and list for each way of reading it.

## Your place and your best speeds
Each text has a record, the essay too, with a bookmark and your best speed on each page that you've finished. It's saved as soon as you finish a page, and an unfinished try changes nothing. A text is known by its contents, so a renamed or copied file keeps its record, and an edited one starts afresh.

**The bookmark** begins at page 1, and the game opens there unless you give `--page`. Finishing the bookmark's page, or any page for the first time, moves it to the page after that one, or to page 1 after the last. Finishing any other page leaves it alone. If a finish was saved, the bookmark is printed when you leave.

**Your best** is on the card before a page. The results say "New best" if you beat it, and repeat it if you tie or fall short. Speeds are compared as the whole numbers that are shown.

**The list** has each page that you've finished, with its best, and the bookmark's page. Up and Down move the selection by one, and Page Up and Page Down by a screenful. Enter opens that page at its card, Esc or L goes back, and Q quits.

### Where the records are, and how to clear them
They're in the folder `speck` under `$XDG_STATE_HOME`, or under `~/.local/state` if that's unset or empty. They hold none of the text's words. Each is named by the SHA-256 of its text's file, with `.verse` after it for `--verse`.

    records="${XDG_STATE_HOME:-$HOME/.local/state}/speck"
    hash=$(sha256sum < book.txt | cut -c1-64)
    rm "$records/$hash"          # clear one text's record
    rm "$records/$hash.verse"    # clear its record for --verse
    rm -r "$records"             # clear them all

### When things go wrong
- Several games may have the same text open. Each finish is judged against the record as it is then, and none wipes out another's.
- If the record can't be saved, the results say "Not saved", and you can play on. That finish counts in this sitting's bests and list, and is saved with the next one that can be. If none is, the reason is on standard error when you leave, and the exit code is as usual.
- A damaged record is renamed to end in `.damaged-1`, or the next number that's free, and is never erased. The text starts afresh, and the next card says so. A record that can't be opened is left alone.

## What's proved
The first ten numbers are those of the rules in NOTES.md. The proofs hold for every state of the game, however late in a page, but only for calls that return: they don't rule out a panic.

1. **Order.** Words count one at a time and in order. None is lost unless you restart the page, and a page can't be turned until all of it has been read. The list is never open during play or a pause.
2. **Time.** A word counts exactly when it has had all of its ticks in a row, in focus and with no letter covered. That's 3 ticks, and one more for every two columns. No way of playing gets the words for less than their full time on the clock.
3. **Specks.** On each tick, a speck moves by just its velocity and its steady sinking, and its own drag takes the same share of its speed across and down. Moving the eye changes only its velocity: along the way that the eye mostly went, it's pushed after the eye, and no push is out of proportion to the movement. An eye that stays still pushes nothing. During play the eye moves only for a key, and the clock only for its 40 ms timer. In a pause, the clock, the eye and the specks stand still.
4. **Still text.** No tick, eye movement or pause changes where a word is on the page, and a word's letters are drawn side by side from its own place. While a page is being read, the game asks term_ui for the same room above it and to its left, in a window of any size and whatever is showing. It hands over each line that it drew, in order and one row high, and nothing else that could push them aside. If the window cuts the game off, drawing it pauses the clock.
5. **What you see.** The specks are drawn after all of the words, on just the cells that they cover, by the same test that holds a word up. A word is drawn underlined just if it's due, and a bar is drawn with `~` just if its word is due and hidden. The page is drawn just while the clock runs.
6. **The whole file.** With `--verse` or without it, a page has every character that can be seen from where it starts to where it ends, once and in order. The first page starts at the top of the text, the next where that one ends, and there's no next only if nothing that can be seen is left. A page with a given number is the same however it's reached, and the pages are counted rightly. A UTF-8 file is decoded unchanged. Words never overlap or reach into a margin. From any state, a glance, a step and a long enough wait read the word that's due, so a page can always be finished.
7. **Speed.** A speed is words over time, rounded down. The status line works out a speed or a time only from this page's words and ticks. The time behind a speck counts just the ticks spent on the word that's due while it was hidden.
8. **The total.** It's the sum of one score for each page that's been finished in this sitting. Finishing a try makes that try its page's score, and leaves the others alone. Nothing else changes it: not a restart, an unfinished try, turning the page or opening one from the list. It never loses a word, or has part of a page.
9. **Bests.** The tick that finishes a page, and nothing else, hands that page and its speed over to be saved. A save takes the lock and then reads the record. In what it writes, each page's best is the fastest of the one that it read and this sitting's unsaved finishes, so none is lost, lowered or made up. If it read a damaged record, it writes only once that's been moved aside. A finish is kept waiting until a write has worked.
10. **Verse.** With `--verse`, no LF or CR of the text lies inside a word, or between two words that share a line on the page. A game is in verse just if the option was given, and stays so for all of its pages.
11. **The bookmark.** Adding a finish to a record moves its bookmark as described above.
12. **The list.** A list has just the finished pages and the bookmark's of the record that it's given, in order. Its selection starts on the open page or else the bookmark, stops at the ends and is always among the rows in view.

### Where the proofs stop
- "Covered" means what `Speck.covers` says, and a character "can be seen" if Unicode's tables give it a width and it isn't a space or a control character. That leaves out accents and vowel marks that sit on another letter.
- The claims on drawing are about the calls that put text in a frame. They don't say that nothing moves it or is drawn over it later in that frame, or what a terminal shows.
- The claims on the text's place end at the calls to term_ui. They don't cover how it lays those out, or how a line is cut into pieces for it. So that the text stays still in the window itself is tested, and not proved.
- The claims on keys and the timer trust extra/term_ui to deliver them. Those on a key take the table of keys as it is.
- The claims on saving are about one game, and end at its calls to lock, read, write and move the record. So that a saved best outlasts other games, a kill or a power cut is tested, and not proved.

## What's only tested
- Where one word ends and the next begins, how wide it is, and where lines and pages break, apart from the rule on verse above. That includes a line of verse starting at the left edge, and a blank one taking no room.
- That each letter keeps its accents and vowel marks.
- That the game opens at `--page N` or the bookmark, and how UTF-16 and damaged text files are decoded.
- Where a record is kept, that `--verse` has its own, that a record reads back, that damage is noticed and its bytes are kept, and that the lock is held to the end of a save.
- Which bookmark is saved and printed, what the cards and the results say of bests and failures, and how the list is filled, drawn and scrolled.
- The exact strength of a push, the shape of each speck, and which specks a page has.
- Which key makes which move, and where Up and Down land.
- That the page is centered, which keys work in a window that's too small, and what size the game then asks for.
- The finished screen: each word's letters, colors and bar against the rules, and the numbers on the status line, the results card and the lines that are printed on leaving.
- That the remark on the results fits that try's speed.
- That the window shows each cell that was drawn, in its place and with nothing else, in windows of many sizes and through glances, hidden words, pauses and resizes.
- That each letter stays in its column on a terminal that has other widths for some of them.
- That sharp glances beat both waiting and lingering, on each page of the essay.
- That very large and odd files open in the built program.

The tests keep their records on a fake disk or in a scratch folder, and never touch yours.

It's checked as the game runs that a word is 1 to 52 columns wide, that a page has a word, and that no number overflows.

## The code
| In src/ | What it has |
|-|-|
| field.stet, page.stet, text_file.stet | The grid, and setting a file's text on it |
| speck.stet | The specks' shapes and movement |
| reading.stet, eye.stet | The rules for one page, and where each move sends the focus |
| game.stet, score.stet | Turning pages, pausing and speeds |
| record.stet, record_file.stet | The rules for the bookmark and the bests, and the file that holds them |
| progress.stet | Saving each finish beside other games, and what to do when that fails |
| page_list.stet | The list's rows, selection and scrolling |
| patience.stet | The proof that a page can be finished, which the game doesn't run |
| paint.stet, stage.stet | Drawing the field, and the status line and cards around it |
| steady.stet | Keeping each letter in its column, whatever widths the terminal uses |
| view.stet, main.stet | The keys, the window and the command line |
