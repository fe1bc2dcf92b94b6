// Sets text as pages of words. A page is set only when it's needed, so a long file opens at once.
import unicode
import extra/tui
import ./field { Cell }

// A word takes `width` cells of its row, starting at `column`.
pub data Word { text: Text, column: Int, row: Int, width: Width }

pub type Width = Int where 1 <= it <= field.text_columns

// This is where the eye rests to read the word.
pub fn Word.middle(self) -> Cell { Cell { column: @column + (@width - 1) / 2, row: @row } }

pub fn Word.has(self, cell: Cell) -> Bool {
  claim result == (cell.row == @row and 0 <= cell.column - @column <= @width - 1)

  cell.row == @row and @column <= cell.column < @column + @width
}

// `end` is the offset in the text just after the page's last word.
pub data Page { words: List<Word>, end: Size } where words.size > 0

// A word that hasn't been placed yet. `size` counts its bytes and those of the gap before it.
data Token { text: Text, width: Width, size: Size, starts_paragraph: Bool }

// Sets the page that begins at this offset, or returns none if no words are left.
pub fn Page.at(text: Str, start: Size) -> Page? {
  var words = List<Word>(), end = start, row = field.first_line_row, used = 0
  while first_token(text[end..]) is some(token) {
    if used > 0 and (token.starts_paragraph or used + token.width > field.text_columns) {
      row += field.line_spacing
      used = 0
    }

    if row > field.last_line_row { break }
    words.push(Word { text: token.text, column: field.text_left + used, row, width: token.width })
    used += token.width + 1
    end += token.size
  }

  if words.is_empty() { none } else { Page { words, end } }
}

// A word that's wider than a line is cut, and the rest of it is the next word.
fn first_token(text: Str) -> Token? {
  var word = "", width = 0, size = 0, line_breaks = 0
  for letter in unicode.graphemes(text) {
    letter_width = tui.display_width(letter)
    if letter.chars.any(is_gap) or not 1 <= letter_width <= field.text_columns {
      if width > 0 { break }
      if letter is "\n" | "\r\n" | "\r" { line_breaks += 1 }
    } else {
      if width + letter_width > field.text_columns { break }
      word.add(letter)
      width += letter_width
    }

    size += letter.size
  }

  Token { text: word, width: try Width.of(width), size, starts_paragraph: line_breaks > 1 }
}

fn is_gap(char: Char) -> Bool { char.is_space() or char.is_unsafe_to_print() }
