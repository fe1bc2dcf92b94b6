// Shows a frame so that its letters stay in their columns. Terminals disagree about the widths of
// some characters, and in a canvas, a speck that covered one would shift the rest of its line.
// So each row is cut into labels, and term_ui tells the terminal where each of those begins.
import extra/term_ui as ui
import extra/tui { Frame, Run }
import ./glyphs

// Shows the frame with its top left corner at this column and row of the space that it's given.
pub fn show(column: Size, row: Size, frame: Frame) {
  // Whatever the frame shows, there's that much room above it, and then each of its lines in
  // order, all that far from the left.
  claim never uses ui.View except [skip_rows, show_line]
  claim before skip_rows(skipped) {
    skipped == row and skip_rows never called and show_line never called
  }

  claim before show_line(indent, runs) {
    skip_rows called and indent == column and frame.runs().get(show_line.calls.size) == runs
  }

  claim show_line.calls.size == frame.runs().size

  skip_rows(row)
  for runs in frame.runs() { show_line(column, runs) }
}

fn skip_rows(rows: Size) {
  claim never uses ui.View except [ui.column]
  claim ui.column.calls.size == 1
  claim before ui.column(_, height, _, padding, _, _) {
    height == :fixed(rows) and padding == (0, 0)
  }

  ui.column(height: :fixed(rows), () => {})
}

fn show_line(indent: Size, runs: [Run]) {
  // A line takes one row, which holds the indent and then each run in order, with no gaps.
  claim never uses ui.View except [ui.row, ui.column, show_run]
  claim ui.row.calls.size == 1 and ui.column.calls.size == 1 and show_run.calls.size == runs.size
  claim before ui.row(width, height, gap, padding, _, _) {
    width == :auto
      and height == :fixed(1)
      and gap == 0
      and padding == (0, 0)
      and ui.column never called
  }

  claim before ui.column(width, _, _, padding, _, _) {
    width == :fixed(indent) and padding == (0, 0) and not ui.row returned _
  }

  claim before show_run(run) {
    ui.column returned _ and not ui.row returned _ and runs.get(show_run.calls.size) == run
  }

  ui.row(height: :fixed(1), () => {
    ui.column(width: :fixed(indent), () => {})
    for run in runs { show_run(run) }
  })
}

fn show_run(run: Run) {
  // Each label is shown whole and in order, in just the columns that it needs.
  claim never uses ui.View except [ui.label]
  claim ui.label.calls.size == labels(run.text).size
  claim before ui.label(text, style, align, width, first_column) {
    labels(run.text).get(ui.label.calls.size) == text
      and style == run.style
      and width == :fixed(tui.display_width(text))
      and align == :left
      and first_column == 0
  }

  for label in labels(run.text) {
    ui.label(label, style: run.style, width: :fixed(tui.display_width(label)))
  }
}

// A label ends after each glyph that isn't ASCII. But a run of one narrow glyph, such as a bar,
// is kept whole, or on a terminal that draws it wide, each would wipe out the one before it.
//
// A full glyph may have been cut from a longer letter. In one label, it and the next would be read
// as one letter again, of which a cell keeps only the start. So it ends its label even in a run.
fn labels(text: Str) -> List<Text> {
  var found = List<Text>(), previous = ""
  for glyph in glyphs.of(text) {
    repeats = glyph == previous and tui.display_width(glyph) == 1 and not glyphs.is_full(glyph)
    joins = previous.is_ascii() or repeats
    if joins and edit found.last() is some(label) { label.add(glyph) } else { found.push(glyph) }
    previous = glyph
  }

  found
}

expect labels("née ☰☰ ━━━·") == ["né", "e ☰", "☰", " ━━━", "·"]
expect labels("\u{93e}{"\u{301}".repeat(15)}".repeat(2)).size == 2
