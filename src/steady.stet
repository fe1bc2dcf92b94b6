// Shows a frame so that its letters stay in their columns. Terminals disagree about the widths of
// some characters, and in a canvas, a speck that covered one would shift the rest of its line.
// So each row is cut into elements, and term_ui tells the terminal where each of those begins.
import unicode
import extra/term_ui as ui
import extra/tui { Frame }

// Shows the frame with its top left corner at this column and row of the space that it's given.
pub fn show(column: Size, row: Size, frame: Frame) {
  ui.column(height: :fixed(row), () => {})
  for runs in frame.runs() {
    ui.row(height: :fixed(1), () => {
      ui.row(width: :fixed(column), () => {})
      for run in runs {
        for piece in pieces(run.text) {
          ui.label(piece, style: run.style, width: :fixed(tui.display_width(piece)))
        }
      }
    })
  }
}

// A piece ends after each letter that isn't ASCII. But a run of one narrow letter, such as a bar,
// is kept whole, or on a terminal that draws it wide, each would wipe out the one before it.
fn pieces(text: Str) -> List<Text> {
  var found = List<Text>(), previous = ""
  for letter in unicode.graphemes(text) {
    joins = previous.is_ascii() or (letter == previous and tui.display_width(letter) == 1)
    if joins and edit found.last() is some(piece) { piece.add(letter) } else { found.push(letter) }
    previous = letter
  }

  found
}

expect pieces("née ☰☰ ━━━·") == ["né", "e ☰", "☰", " ━━━", "·"]
