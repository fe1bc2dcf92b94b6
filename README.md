# The Speck in Your Eye
A reading game for the terminal. Read a page against the clock while a floater drifts after your gaze, and fling it away from the next words with sharp glances at the margin. Later pages add more specks, and each ends with your reading speed.

    stet build
    tmp/main                     # a short essay that's built in
    tmp/main README.md           # any text file
    tmp/main --page 4            # begin at a later page, with more specks

It needs a window of at least 72 by 21, and saves nothing.

## How to play
Rest on the underlined word until the bar below it fills, and then move on. If the bar shows `~`, a speck covers a letter. If it shows `×`, you've run ahead and have to go back.

| Key | What it does |
|-|-|
| Space or Right | Next word |
| Left, Up, Down | Previous word, line above, line below |
| W, A, S, D | Glance at the top, left, bottom or right margin |
| Space or an arrow, from the margin | Back to the word that's due |
| Esc, P or Q | Pause. From there, Space goes on, R restarts the page and Q quits |
| Enter, R | After a page, turn it or read it again |

A glance throws the specks after your gaze. Come back at once and they sail on without you, but linger and you'll drag them home again. A far margin flings harder than a near one. You can also wait for a speck to sink past, but the clock is running.

## What's proved
- Words count one at a time and in order, and none is lost while a page is being read. A word counts exactly when it has had all of its ticks in a row, in focus and with no letter covered.
- No way of playing gets the words for less than their full time on the clock.
- On each tick, a speck moves by just its velocity and its steady sinking, and a moving speck slows down. Moving the eye changes only a speck's velocity, and an eye that stays still doesn't change that.
- No tick, eye movement or pause changes where a word is on the page. While the game is paused, the clock, the eye and the specks stand still.
- A page is scored only when all of it has been read, and can't be turned before that. The speed is words over time, rounded down.

## What's only tested
- Which cells a word takes and a speck covers, how many ticks a word needs, and how hard and which way an eye movement pushes a speck.
- That the pages have every word of the file once, in order, and that patience alone finishes a page.
- The keys and the screen: that they show what the rules see, that no resize shifts the text, and that the right counts go into each speed.
- That sharp glances beat both waiting and lingering, on each page of the essay.

## The code
| In src/ | What it has |
|-|-|
| field.stet, page.stet, text_file.stet | The grid, and setting a file's text on it |
| speck.stet | The specks' shapes and movement |
| reading.stet, eye.stet | The rules for one page, and where each move sends the focus |
| game.stet, score.stet | Turning pages, pausing and speeds |
| paint.stet, stage.stet | Drawing the field, and the status line and cards around it |
| view.stet, main.stet | The keys, the window and the command line |
