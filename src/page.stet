// Sets text as pages of words. A page is set only when it's needed, so a long file opens at once.
import unicode
import extra/tui
import ./field { Cell }

// A word takes `width` cells of its row, starting at `column`. `offset` is where it is in the text.
pub data Word { text: Text, offset: Size, column: Int, row: Int, width: Width }

pub type Width = Int where 1 <= it <= field.text_columns

// This is where the eye rests to read the word.
pub fn Word.middle(self) -> Cell { Cell { column: @column + (@width - 1) / 2, row: @row } }

pub fn Word.has(self, cell: Cell) -> Bool {
  claim result == (cell.row == @row and 0 <= cell.column - @column <= @width - 1)

  cell.row == @row and @column <= cell.column < @column + @width
}

// `end` is the offset in the text just after the page's last word.
pub type Page { pub readonly words: List<Word>, pub readonly end: Size } where words.size > 0
  claim is_tidy(@words)

// Every word is clear of the margins, and has a space between it and each of the later ones.
spec fn is_tidy(words: [Word]) -> Bool {
  (every word in words { is_inside_margins(word) }) and every i in 0..words.size {
    every j in i + 1..words.size { is_before(words[i], words[j].column, words[j].row) }
  }
}

spec fn is_inside_margins(word: Word) -> Bool {
  field.text_left <= word.column
    and word.column + word.width <= field.text_left + field.text_columns
    and field.first_line_row <= word.row <= field.last_line_row
}

// A later line leaves a row free for the bar below the word.
spec fn is_before(word: Word, column: Int, row: Int) -> Bool {
  word.row + 1 < row or (word.row == row and word.column + word.width < column)
}

// Prose is refilled, and verse keeps the lines of its file.
pub type Layout = prose | verse

// A word that hasn't been placed yet. `size` counts its bytes and those of the gap before it.
data Token { text: Text, width: Width, size: Size, starts_line: Bool }

// Sets the page that begins at this offset, or returns none if no words are left.
pub fn Page.at(text: Str, start: Size, layout: Layout) -> Page? {
  require text.is_boundary(start)

  // The page has all that can be seen from `start` to its end, once and in order.
  claim if result is some(page) {
    start < page.end <= text.size
      and page.words.flat_map(word => ink(word.text)) == ink(text[start..page.end])
  } else {
    ink(text[start..]).is_empty()
  }

  // Words from two lines of verse never share a line on the page.
  claim if result is some(page) {
    are_found_in(text, page.words, start, page.end)
      and if layout == :verse { keeps_lines_apart(text, page.words) }
  }

  var words = List<Word>(), end = start, row = field.first_line_row, used = 0
  while first_token(text[end..], layout) is some(token) {
    // The words so far have all that can be seen of the text so far.
    invariant words.flat_map(word => ink(word.text)) == ink(text[start..end])

    // They're tidy, and the next word's place is after them all.
    invariant is_tidy(words) and row >= field.first_line_row and used >= 0
    invariant every word in words { is_before(word, field.text_left + used, row) }
    invariant if words.is_empty() {
      end == start and used == 0 and row == field.first_line_row
    } else {
      start < end
    }

    // The next token begins just after the last word, so its gap has any line end between them.
    invariant if words.last() is some(word) { end_of(word) == end and word.row == row and used > 0 }

    proof utf8_chars_cut(text[start..end + token.size], end - start)

    if used > 0 and (token.starts_line or used + token.width > field.text_columns) {
      row += field.line_spacing
      used = 0
    }

    if row > field.last_line_row { break }
    (offset, column) = (end + token.size - token.text.size, field.text_left + used)
    words.push(Word { text: token.text, offset, column, row, width: token.width })
    used += token.width + 1
    end += token.size
  }

  if words.is_empty() { none } else { Page { words, end } }
}

// Each word is the text at its offset, and they come one after another between `start` and `end`.
spec fn are_found_in(text: [u8], words: [Word], start: Int, end: Int) -> Bool {
  (every word in words {
    start <= word.offset
      and end_of(word) <= min(end, text.size)
      and word.text.bytes == text[word.offset..end_of(word)]
  }) and every i in 1..words.size { end_of(words[i - 1]) <= words[i].offset }
}

spec fn end_of(word: Word) -> Int { word.offset + word.text.size }

// No line of the text ends inside a word, or between two words that share a row.
spec fn keeps_lines_apart(text: [u8], words: [Word]) -> Bool {
  every i in 0..words.size {
    every j in i..words.size {
      if words[i].row == words[j].row { is_one_line(text, words[i].offset, end_of(words[j])) }
    }
  }
}

spec fn is_one_line(text: [u8], from: Int, to: Int) -> Bool {
  every at in 0..text.size {
    if from <= at < to { text[at] != '\n' and text[at] != '\r' }
  }
}

// The code points of the characters that put ink on the screen.
spec fn ink(text: [u8]) -> [Int] { utf8_chars(text).filter(code => is_ink(code)) }

spec fn starts_with_ink(text: [u8]) -> Bool {
  utf8_chars(text).first() is some(code) and is_ink(code)
}

spec fn is_ink(code: Int) -> Bool {
  Char.of(code) is some(char)
    and not char.is_space()
    and not char.is_unsafe_to_print()
    and unicode.char_width(char) > 0
}

// Returns none if nothing that can be seen is left. Unicode joins some characters to the space
// before them, so the gap is skipped by characters and not by whole letters.
fn first_token(text: Str, layout: Layout) -> Token? {
  claim if result is some(token) {
    0 < token.size <= text.size
      and text.is_boundary(token.size)
      and ink(token.text) == ink(text[..token.size])
  } else {
    ink(text).is_empty()
  }

  // The word is the end of the token, and in verse it starts a line just if one ended before it.
  claim if result is some(token) {
    token.text.size <= token.size
      and token.text.bytes == text.bytes[token.size - token.text.size..token.size]
      and is_one_line(text, token.size - token.text.size, token.size)
      and if layout == :verse { token.starts_line == not is_one_line(text, 0, token.size) }
  }

  start = gap_size(text)
  if start == text.size { return none }

  (size, width) = measure_word(text[start..])
  word = text[start..start + size]
  proof utf8_chars_cut(text[..start + size], start)
  Token { text: word, width, size: start + size, starts_line: breaks_line(text[..start], layout) }
}

// Returns how many bytes come before the first character that can be seen.
fn gap_size(text: Str) -> Size {
  claim text.is_boundary(result) and ink(text[..result]).is_empty()
  claim result == text.size or starts_with_ink(text[result..])

  var size = 0
  for char in text.chars {
    invariant text.is_boundary(size) and _rest == text[size..] and ink(text[..size]).is_empty()

    if is_visible(char) { break }
    proof utf8_push(text[..size], Int(char))
    size += char.utf8_size()
  }

  size
}

// This is more than a line of the longest emoji. With no limit, an endless letter would be scanned
// again for each word that's cut from it.
const max_word_bytes = 2048

// Returns the bytes and the columns of the word that the text begins with. A word that's wider
// than a line, or has too many bytes, is cut, and the rest of it is the next word.
fn measure_word(text: Str) -> (Size, Width) {
  claim if starts_with_ink(text) { result.0 > 0 }
  claim is_one_line(text, 0, result.0)

  // One more character, of up to four bytes, shows whether a letter goes on past the limit.
  var size = 0, width = 0
  for grapheme in unicode.graphemes(text.first_bytes(max_word_bytes + 4)) {
    // The letters so far are the start of the text, and the rest follow them.
    invariant is_one_line(text, 0, size)
    invariant size + _rest.rest.size <= text.size
      and _rest.rest.bytes == text.bytes[size..size + _rest.rest.size]

    // A few characters are joined to the space after them.
    letter = before_gap(grapheme).first_bytes(max_word_bytes)
    if size + letter.size > max_word_bytes { break }

    letter_width = tui.display_width(letter)
    if letter_width == 0 or width + letter_width > field.text_columns { break }
    size += letter.size
    width += letter_width
    if letter.size < grapheme.size { break }
  }

  if size > 0 { return (size, width) }

  // Its first letter alone is too wide. No character has more columns than bytes, so this fits.
  word = before_gap(text.first_bytes(field.text_columns))
  (word.size, tui.display_width(word))
}

fn before_gap(text: Str) -> Str {
  claim result.size <= text.size and result == text[..result.size]
  claim is_one_line(text, 0, result.size)

  unicode.split_prefix_where(text, char => not is_gap(char)).0
}

fn is_visible(char: Char) -> Bool {
  claim result == is_ink(Int(char))

  not is_gap(char) and unicode.char_width(char) > 0
}

fn is_gap(char: Char) -> Bool { char.is_space() or char.is_unsafe_to_print() }

fn breaks_line(gap: Str, layout: Layout) -> Bool {
  match layout {
    :prose => has_blank_line(gap)
    :verse => gap.has('\n') or gap.has('\r')
  }
}

// A line ends with LF, CR or both.
fn has_blank_line(gap: Str) -> Bool {
  gap.size > 1 and gap.count("\n") + gap.count("\r") - gap.count("\r\n") > 1
}
