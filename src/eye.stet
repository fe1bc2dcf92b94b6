// Where each of the player's moves sends the point of focus.
import ./field { Cell, Margin }
import ./page { Word }
import ./reading { Reading }

pub type Move = forward | back | up | down | glance(Margin)

// A move that has nowhere to go leaves the focus where it is.
pub fn target(reading: Reading, move: Move) -> Cell {
  // A glance always lands in the margin, and from there any step finds the word that's due.
  claim if move is :glance(_) {
    result.is_in_margin()
  } else if reading.gaze.is_in_margin() and reading.due_word() is some(due) {
    due.has(result)
  }

  // Forward goes to the very next word, and back to the one before.
  claim every i in 1..reading.page.words.size {
    (previous, next) = (reading.page.words[i - 1], reading.page.words[i])
    (if move == :forward and previous.has(reading.gaze) { next.has(result) })
      and (if move == :back and next.has(reading.gaze) { previous.has(result) })
  }

  gaze = reading.gaze
  words = reading.page.words
  focused = words.find_where(word => word.has(gaze))
  landing = match (move, focused) {
    (:glance(margin), _) => gaze.glanced_to(margin)
    // From the margin, the eye finds its place again by itself.
    (_, none) => reading.due_word()?.middle()
    (:forward, some(index)) => words.get(index + 1)?.middle()
    (:back, some(index)) => words.get(index - 1)?.middle()
    (:up, _) => nearest_on_row(words, gaze.column, gaze.row - field.line_spacing)
    (:down, _) => nearest_on_row(words, gaze.column, gaze.row + field.line_spacing)
  }

  landing else gaze
}

fn nearest_on_row(words: [Word], column: Int, row: Int) -> Cell? {
  middles = words.map(word => word.middle()).filter(middle => middle.row == row)
  middles.min_by(middle => (middle.column - column).abs())
}
