// Draws the field: dark ink on bright paper, since that's where floaters show.
import extra/tui { Color, Frame, Style }
import ./field { Cell }
import ./glyphs
import ./page_list { PageList }
import ./reading { Reading, is_hidden, ticks_to_read }
import ./speck { Speck }

const paper: Color = :numbered(255)
const ink: Color = :numbered(233)
const faded_ink: Color = :numbered(244)
const highlight: Color = :numbered(222)
const accent: Color = :numbered(166)
const alarm: Color = :numbered(160)
const success: Color = :numbered(28)

// A speck has a haze around it, which shows it coming but hides nothing.
table haze(distance: Int) -> Color {
  1..=4   => :numbered(251)
  5..=8   => :numbered(252)
  9..=13  => :numbered(253)
  14..=19 => :numbered(254)
  else    => paper
}

pub fn page(reading: Reading) -> Frame {
  // Every word is drawn, and then the specks go over them.
  claim every index in 0..reading.page.words.size { draw_word(_, reading, index) called }
  claim draw_specks(_, reading.specks) called
  claim before draw_word(_, _, _) { not draw_specks called }

  var frame = hazy_paper(reading.specks)
  for index in 0..reading.page.words.size { draw_word(edit frame, reading, index) }
  focused = reading.page.words.find_where(word => word.has(reading.gaze))
  if focused is some(index) { draw_progress(edit frame, reading, index) }
  draw_specks(edit frame, reading.specks)
  if focused is none {
    style = Style { color: ink, background: highlight, bold: true }
    frame.put(reading.gaze.column - 1, reading.gaze.row, "(o)", style)
  }

  frame
}

pub type Line = title(Text) | plain(Text) | prompt(Text) | warning(Text) | blank

// A card takes the place of the page. The specks float behind it.
pub fn card(specks: [Speck], lines: [Line]) -> Frame {
  var frame = hazy_paper(specks)
  draw_specks(edit frame, specks)
  top = (field.rows - lines.size + 1) / 2
  for index, line in lines {
    (text, style) = match line {
      :title(title) => (title[..], Style { color: ink, background: highlight, bold: true })
      :plain(plain) => (plain[..], Style { color: ink, background: paper })
      :prompt(prompt) => (prompt[..], Style { color: accent, background: paper, bold: true })
      :warning(warning) => (warning[..], Style { color: alarm, background: paper, bold: true })
      :blank => continue
    }

    frame.put((field.columns - tui.display_width(text)) / 2 - 1, top + index, " {text} ", style)
  }

  frame
}

// The selection has a pointer, so it shows without color too.
pub fn list(shown: PageList) -> Frame {
  var frame = hazy_paper([])
  pages = shown.visible_pages()
  digits = "{shown.page_count}".size
  for index, number in pages {
    is_selected = number == shown.selected_page()
    pointer = if is_selected { ">" } else { " " }
    speed = if shown.record.bests.get(number) is some(best) { "{best} a minute" } else { "" }
    note = if number == shown.record.bookmark { "bookmark" } else { "" }
    line = " {pointer} Page {"{number}".pad_end(digits)}   {speed.pad_start(12)}   {note}"
    style = Style { color: ink, background: if is_selected { highlight } else { paper } }
    frame.put(field.text_left, 1 + index, line.pad_end(field.text_columns), style)
  }

  (column, faded) = (field.text_left + 3, Style { color: faded_ink, background: paper })
  if shown.top > 0 { frame.put(column, 0, "More above", faded) }
  if shown.top + pages.size < shown.pages.size {
    frame.put(column, field.rows - 1, "More below", faded)
  }

  frame
}

fn hazy_paper(specks: [Speck]) -> Frame {
  var frame = Frame.new((field.columns, field.rows))
  for row in 0..field.rows {
    for column in 0..field.columns {
      frame.put(column, row, " ", Style { background: background(specks, Cell { column, row }) })
    }
  }

  frame
}

fn background(specks: [Speck], cell: Cell) -> Color {
  if distance_to_nearest(specks, cell) is some(distance) { haze(distance) } else { paper }
}

fn distance_to_nearest(specks: [Speck], cell: Cell) -> Int? {
  claim (result is some(distance) and distance <= 0) == is_covered(specks, cell)

  specks.filter_map(speck => speck.distance_to(cell)).min()
}

spec fn is_covered(specks: [Speck], cell: Cell) -> Bool {
  any speck in specks { speck.covers(cell) }
}

// The word that's due is bold and underlined, so it shows without color too.
fn draw_word(edit frame: Frame, reading: Reading, index: Size) {
  require index < reading.page.words.size

  claim before Frame.put(_, _, _, _, style) { style.underline == (index == reading.words_read) }

  // The glyphs go side by side from the word's own place, whatever else is going on.
  spec place = reading.page.words[index]
  claim before Frame.put(_, column, row, _, _) {
    row == place.row
      and if Frame.put called {
        last Frame.put(_, previous, _, glyph, _) returned _
          and column == previous + tui.display_width(glyph)
      } else {
        column == place.column
      }
  }

  // None is drawn past the word's own columns.
  claim before Frame.put(_, column, _, glyph, _) {
    column + tui.display_width(glyph) <= place.column + place.width
  }

  word = reading.page.words[index]
  is_due = index == reading.words_read
  var cell = Cell { column: word.column, row: word.row }
  for glyph in glyphs.of(word.text) {
    // An emoji with too many parts for one cell may take more columns in several.
    if cell.column + tui.display_width(glyph) > word.column + word.width { break }

    style = Style {
      color: if index < reading.words_read { faded_ink } else { ink },
      background: if word.has(reading.gaze) { highlight } else { background(reading.specks, cell) },
      bold: is_due,
      underline: is_due,
    }

    frame.put(cell.column, cell.row, glyph, style)
    cell.column += tui.display_width(glyph)
  }
}

// A bar under the word in focus fills as the word is read, or says why it isn't being read.
fn draw_progress(edit frame: Frame, reading: Reading, index: Size) {
  require index < reading.page.words.size

  claim before Frame.put(_, _, _, sign, _) {
    (sign == "×") == (index > reading.words_read)
      and (sign == "~")
        == (index == reading.words_read and is_hidden(reading.page.words[index], reading.specks))
  }

  word = reading.page.words[index]
  filled = word.width * reading.dwell / ticks_to_read(word)
  for offset in 0..word.width {
    (sign, color) = if index < reading.words_read {
      ("━", success)
    } else if index > reading.words_read {
      ("×", alarm)
    } else if is_hidden(word, reading.specks) {
      ("~", alarm)
    } else {
      (if offset < filled { "━" } else { "·" }, accent)
    }

    cell = Cell { column: word.column + offset, row: word.row + 1 }
    frame.put(cell.column, cell.row, sign, Style {
      color,
      background: background(reading.specks, cell),
    })
  }
}

fn draw_specks(edit frame: Frame, specks: [Speck]) {
  // A speck is drawn on just the cells that it covers.
  claim every row in 0..field.rows {
    every column in 0..field.columns {
      if is_covered(specks, Cell { column, row }) { Frame.put(_, column, row, "▓", _) called }
    }
  }

  claim before Frame.put(_, column, row, _, _) { is_covered(specks, Cell { column, row }) }

  for row in 0..field.rows {
    for column in 0..field.columns {
      if distance_to_nearest(specks, Cell { column, row }) is some(distance) and distance <= 0 {
        // It's darker toward the middle of each bead.
        gray = u8(max(244 + distance / 3, 236))
        frame.put(column, row, "▓", Style {
          color: :numbered(gray),
          background: :numbered(gray + 2),
        })
      }
    }
  }
}
