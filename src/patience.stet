// A proof that every page can be finished, however it has been played so far. The game never calls
// this: it's a way of playing, with just the player's own moves, that's proved to get to the end.
import ./game { Game }
import ./reading

pub fn finish_page(edit game: Game) {
  claim terminates
  claim game.phase == :scored and game.reading.page == (old game).reading.page

  game.start()
  while game.phase != :scored {
    invariant game.phase is :playing | :scored and game.reading.page == (old game).reading.page
    decreases game.reading.page.words.size - game.reading.words_read

    game.move_eye(:glance(:top))
    game.move_eye(:forward)
    wait_for_word(edit game)
  }
}

// The specks sink out of sight in the end, and then nothing can hold the word up.
fn wait_for_word(edit game: Game) {
  proved require game.phase == :playing
  proved require game.reading.due_word() is some(due) and due.has(game.reading.gaze)

  claim terminates
  claim game.reading.words_read == (old game).reading.words_read + 1
  claim game.phase is :playing | :scored and game.reading.page == (old game).reading.page

  words_read = game.reading.words_read
  spec needed = reading.ticks_to_read(game.reading.page.words[words_read])
  spec var ticks_left = game.reading.specks.sum(speck => speck.ticks_to_leave())
  while game.reading.words_read == words_read {
    invariant game.reading.page == (old game).reading.page
      and game.reading.gaze == (old game).reading.gaze
    invariant if game.reading.words_read == words_read {
      game.phase == :playing
    } else {
      game.reading.words_read == words_read + 1 and game.phase is :playing | :scored
    }

    invariant ticks_left >= 0
      and every speck in game.reading.specks { speck.ticks_to_leave() <= ticks_left }
    decreases (
      words_read + 1 - game.reading.words_read,
      ticks_left,
      max(needed - game.reading.dwell, 0),
    )

    game.tick()
    spec ticks_left = max(ticks_left - 1, 0)
  }
}
