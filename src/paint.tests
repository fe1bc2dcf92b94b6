import unicode
import ./eye { Move }
import ./page { Page }
import ./speck { Kind }

fn reading_of(text: Str) -> Reading {
  Reading.new(Page.at(text, 0, :prose) else panic("there are words"), Kind.all)
}

fn Reading.play(edit self, move: Move, ticks: Int) {
  @look_at(eye.target(self, move))
  for _ in 0..ticks {
    if not @is_finished() { @tick() }
  }
}

test "a word is either whole and in its place, or held up behind a speck" (
  moves: List<(Move, u8)>,
) {
  var reading = reading_of("Try to look straight at it, and it politely slides away. ".repeat(6))
  for (move, ticks) in moves.first_items(12) {
    reading.play(move, Int(ticks) % 12)
    lines = page(reading).text().lines().map(line => line.pad_end(field.columns).char_list())
    for word in reading.page.words {
      shown = lines[word.row][word.column..word.column + word.width]
      expect shown.has('▓') == is_hidden(word, reading.specks)
      for at, letter in word.text.char_list() { expect shown[at] == letter or shown[at] == '▓' }
    }
  }
}

test "a speck over half of a wide letter doesn't move the rest of the line" {
  var reading = reading_of("{"字".repeat(23)} end")
  reading.play(:glance(:top), 0)
  var was_hidden = false
  for _ in 0..60 {
    reading.play(:glance(:top), 10)
    line = page(reading).text().lines()[3]
    was_hidden = was_hidden or is_hidden(reading.page.words[0], reading.specks)
    if line.cut_text("end") is (before, some(_)) { expect tui.display_width(before) == 57 }
  }

  expect was_hidden
}

// What one column of a frame shows. A wide letter's second column has no text.
data Shown { text: Text, style: Style }

fn cells(frame: Frame) -> List<List<Shown>> {
  frame.runs().map(runs => {
    var row = List<Shown>()
    for run in runs {
      for letter in unicode.graphemes(run.text) {
        row.push(Shown { text: letter, style: run.style })
        row.grow_by(tui.display_width(letter) - 1, Shown { text: "", style: run.style })
      }
    }

    row.grow_to(field.columns, Shown { text: " ", style: Style {} })
    row
  })
}

// The bar that README.md describes. Whether the word is hidden comes from the screen.
fn expected_bar(reading: Reading, index: Size, is_behind_speck: Bool) -> List<Text> {
  width = reading.page.words[index].width
  if index < reading.words_read { return List.filled(width, "━") }
  if index > reading.words_read { return List.filled(width, "×") }
  if is_behind_speck { return List.filled(width, "~") }

  needed = 3 + width.ceil_div(2)
  List.filled_by(width, at => if (at + 1) * needed <= reading.dwell * width { "━" } else { "·" })
}

// The haze hides nothing. The terminal's grays run from 232, nearly black, to 255.
fn is_legible(style: Style) -> Bool {
  style.color is :numbered(232..=244)
    and (style.background == highlight or style.background is :numbered(251..=255))
}

// Compares each cell of the page with the rules' state, and returns the bar that it should have.
fn expect_faithful(reading: Reading) -> Text {
  shown = cells(page(reading))
  var bar = List<Text>()
  for index, word in reading.page.words {
    letters = shown[word.row][word.column..word.column + word.width]
    is_behind_speck = letters.any(cell => cell.text == "▓")
    expect is_behind_speck == is_hidden(word, reading.specks)
    if not is_behind_speck { expect letters.map(cell => cell.text).join("") == word.text }

    is_due = index == reading.words_read
    is_focused = word.has(reading.gaze)
    for cell in letters.filter(cell => cell.text != "▓" and cell.text != " ") {
      expect cell.style.underline == is_due and cell.style.bold == is_due
      expect (cell.style.color == faded_ink) == (index < reading.words_read)
      expect (cell.style.background == highlight) == is_focused
      expect is_legible(cell.style)
    }

    if is_focused { bar = expected_bar(reading, index, is_behind_speck) }
    for at, cell in shown[word.row + 1][word.column..word.column + word.width] {
      expect cell.text == "▓" or cell.text == if is_focused { bar[at] } else { " " }
    }
  }

  for row, line in shown {
    for column, cell in line {
      is_in_speck = reading.specks.any(speck => speck.covers(Cell { column, row }))
      is_in_focus_mark = row == reading.gaze.row and (column - reading.gaze.column).abs() <= 1
      if not (reading.gaze.is_in_margin() and is_in_focus_mark) {
        expect (cell.text == "▓") == is_in_speck
      }
    }
  }

  bar.join("")
}

const mixed_text = "I see 飛蚊症, a cafe\u{301} 👩‍🔬 and \u{1f3fb} specks. "

test "the screen agrees with the rules at each tick of a page" {
  var reading = reading_of(mixed_text.repeat(2)), bars = ""
  while reading.due_word() is some(word) {
    if not word.has(reading.gaze) { reading.play(:forward, 0) }
    reading.tick()
    bars.add(expect_faithful(reading))
  }

  expect bars.contains("~") and bars.contains("━·")
}

test "the screen agrees with the rules after any moves" (moves: List<(Move, u8)>) {
  var reading = reading_of(mixed_text.repeat(9))
  for (move, ticks) in moves.first_items(8) {
    reading.play(move, Int(ticks) % 40)
    _ = expect_faithful(reading)
  }
}
