// Draws the field: dark ink on bright paper, since that's where floaters show.
import extra/tui { Color, Frame, Style }
import ./field
import ./reading { Reading, ticks_to_read }

const paper: Color = :numbered(255)
const ink: Color = :numbered(233)
const faded_ink: Color = :numbered(245)
const highlight: Color = :numbered(222)
const accent: Color = :numbered(166)

pub fn page(reading: Reading) -> Frame {
  var frame = blank_paper()
  for index, word in reading.page.words {
    frame.put(word.column, word.row, word.text, word_style(reading, index))
  }

  focus(edit frame, reading)
  frame
}

fn blank_paper() -> Frame {
  var frame = Frame.new((field.columns, field.rows))
  for row in 0..field.rows {
    frame.put(0, row, " ".repeat(field.columns), Style { background: paper })
  }

  frame
}

// The word that's due is underlined and the focus is marked, so both show without color too.
fn word_style(reading: Reading, index: Size) -> Style {
  is_focused = reading.page.words[index].has(reading.gaze)
  Style {
    color: if index < reading.words_read { faded_ink } else { ink },
    background: if is_focused { highlight } else { paper },
    bold: index == reading.words_read,
    underline: index == reading.words_read,
  }
}

fn focus(edit frame: Frame, reading: Reading) {
  style = Style { color: accent, background: paper, bold: true }
  index = reading.page.words.find_where(word => word.has(reading.gaze))
    else return frame.put(reading.gaze.column - 1, reading.gaze.row, "(o)", style)

  word = reading.page.words[index]
  frame.put(word.column, word.row + 1, progress_bar(reading, index), style)
}

// This goes under the word in focus, and fills as the word is read.
fn progress_bar(reading: Reading, index: Size) -> Text {
  word = reading.page.words[index]
  if index > reading.words_read { return "×".repeat(word.width) }
  filled = if index < reading.words_read {
    word.width
  } else {
    word.width * reading.dwell / ticks_to_read(word)
  }

  "━".repeat(filled) + "·".repeat(word.width - filled)
}
