import ./eye { Move }
import ./page { Page }
import ./speck { Kind }

fn reading_of(text: Str) -> Reading {
  Reading.new(Page.at(text, 0) else panic("there are words"), Kind.all)
}

fn Reading.play(edit self, move: Move, ticks: Int) {
  @look_at(eye.target(self, move))
  for _ in 0..ticks {
    if not @is_finished() { @tick() }
  }
}

test "a word is either whole and in its place, or held up behind a speck" (
  moves: List<(Move, u8)>,
) {
  var reading = reading_of("Try to look straight at it, and it politely slides away. ".repeat(6))
  for (move, ticks) in moves.first_items(12) {
    reading.play(move, Int(ticks) % 12)
    lines = page(reading).text().lines().map(line => line.pad_end(field.columns).char_list())
    for word in reading.page.words {
      shown = lines[word.row][word.column..word.column + word.width]
      expect shown.has('▓') == is_hidden(word, reading.specks)
      for at, letter in word.text.char_list() { expect shown[at] == letter or shown[at] == '▓' }
    }
  }
}

test "a speck over half of a wide letter doesn't move the rest of the line" {
  var reading = reading_of("{"字".repeat(23)} end")
  reading.play(:glance(:top), 0)
  var was_hidden = false
  for _ in 0..60 {
    reading.play(:glance(:top), 10)
    line = page(reading).text().lines()[3]
    was_hidden = was_hidden or is_hidden(reading.page.words[0], reading.specks)
    if line.cut_text("end") is (before, some(_)) { expect tui.display_width(before) == 57 }
  }

  expect was_hidden
}
