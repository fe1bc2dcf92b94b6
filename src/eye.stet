// Where each of the player's moves sends the point of focus.
import ./field { Cell, Margin }
import ./page { Word }
import ./reading { Reading }

pub type Move = forward | back | up | down | glance(Margin)

// A move that has nowhere to go leaves the focus where it is.
pub fn target(reading: Reading, move: Move) -> Cell {
  gaze = reading.gaze
  words = reading.page.words
  focused = words.find_where(word => word.has(gaze))
  landing = match (move, focused) {
    (:glance(margin), _) => gaze.glanced_to(margin)
    // From the margin, the eye finds its place again by itself.
    (_, none) => reading.due_word()?.middle()
    (:forward, some(index)) => words.get(index + 1)?.middle()
    (:back, some(index)) => words.get(index - 1)?.middle()
    (:up, _) => nearest_on_row(words, gaze.column, gaze.row - field.line_spacing)
    (:down, _) => nearest_on_row(words, gaze.column, gaze.row + field.line_spacing)
  }

  landing else gaze
}

fn nearest_on_row(words: [Word], column: Int, row: Int) -> Cell? {
  middles = words.map(word => word.middle()).filter(middle => middle.row == row)
  middles.min_by(middle => (middle.column - column).abs())
}
