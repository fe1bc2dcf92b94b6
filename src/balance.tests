// Plays the built-in essay with human reaction times, to check that glancing is worth it.
import ./field
import ./game { prose_game }
import ./reading { is_hidden }
import ./score { Score }
import ./testing/texts { essay }

const reaction_ticks = 5

// `ticks_in_margin` is none for a player who never glances, and waits for specks to sink.
fn speed(page_number: Int, ticks_in_margin: Int?) -> Int {
  var game = prose_game(essay, page_number), hidden_for = 0
  game.start()
  while game.reading.due_word() is some(due) and game.reading.ticks < 15_000 {
    word = copy due
    game.tick()
    hidden_for = if is_hidden(word, game.reading.specks) { hidden_for + 1 } else { 0 }
    if game.reading.due_word() != word {
      for _ in 0..reaction_ticks { game.tick() }
      game.move_eye(:forward)
    } else if hidden_for >= reaction_ticks and ticks_in_margin is some(ticks) {
      game.move_eye(:glance(if word.row > field.rows / 2 { :top } else { :bottom }))
      for _ in 0..ticks { game.tick() }
      game.move_eye(:forward)
      hidden_for = 0
    }
  }

  Score.of(game.reading).words_per_minute() else panic("the clock has run")
}

test "on every page, sharp glances beat both waiting and lingering looks" {
  page_number = each(1..=6)
  sharp = speed(page_number, 4)
  expect sharp >= 90
  expect sharp * 4 > speed(page_number, none) * 5 and sharp * 4 > speed(page_number, 25) * 5
}

test "six specks are harder than one" { expect speed(6, 4) + 20 < speed(1, 4) }
