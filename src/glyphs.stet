// Cuts text into glyphs, each of which a frame keeps whole in one cell.
//
// In all of the program, a letter is one of Unicode's graphemes: a character with any accents and
// vowel marks that go with it. Words are measured in letters, and drawn in glyphs.
//
// A glyph is nearly always a whole letter. But a cell keeps only the start of a very long letter,
// and leaves out a sign with no width that comes before one. The text that's read back from the
// frame would then have another width than its cells, and the rest of its line would be shown out
// of place. So all that a cell would leave out is dealt with here, before anything is drawn.
import unicode
import extra/tui

// A cell of extra/tui keeps 16 characters.
pub fn is_full(glyph: Str) -> Bool { glyph.char_count() >= 16 }

// Any run of the glyphs, such as a speck may leave in sight, is cut into just the same ones again.
pub fn of(text: Str) -> List<Text> {
  var glyphs = List<Text>()
  for letter in unicode.graphemes(text) {
    if letter.is_ascii() {
      glyphs.push(letter)
    } else {
      shown = unicode.split_prefix_where(letter, char => unicode.char_width(char) == 0).1
      for char in shown.chars { add(edit glyphs, char) }
    }
  }

  glyphs
}

// This goes only by the last glyph, which is what the character will follow in the frame. Once that
// is full, a character that takes columns of its own begins the next, and an accent is lost.
fn add(edit glyphs: List<Text>, char: Char) {
  edit last = glyphs.last() else return glyphs.push("{char}")
  if not is_full(last) and unicode.grapheme_count("{last}{char}") == 1 {
    last.push_char(char)
  } else if takes_own_columns(char, last) {
    glyphs.push("{char}")
  }
}

// A part of an emoji doesn't, though it has a width when it's alone.
fn takes_own_columns(char: Char, after: Str) -> Bool {
  width = unicode.char_width(char)
  width > 0 and tui.display_width("{after}{char}") >= tui.display_width(after) + width
}

expect of("né 👩‍🔬स्त्री") == ["n", "é", " ", "👩‍🔬", "स्त्री"]
expect of("ข{"ำ".repeat(20)}") == ["ข{"ำ".repeat(15)}", "ำ".repeat(5)]
expect of("e{"\u{301}".repeat(20)}\u{93e}") == ["e{"\u{301}".repeat(15)}", "\u{93e}"]
expect of("👩\u{600}\u{1f3fb}") == ["👩\u{1f3fb}"]
