// Turns a file's bytes into text.

const replacement: u16 = 0xfffd

// The text is UTF-8, unless a byte-order mark says that it's UTF-16. What can't be decoded becomes
// U+FFFD, so one bad byte doesn't spoil a book. Returns none if it has a NUL, as no text file does.
pub fn decode(bytes: [u8]) -> Text? {
  // A UTF-8 file loses just its invisible marks, and none is left in any file.
  claim if bytes.utf8() is some(text) and not bytes.has(0) {
    result is some(decoded) and utf8_chars(decoded) == kept_codes(text)
  }

  claim if result is some(decoded) { is_all_kept(decoded) }

  text = match bytes.be16(0) {
    some(0xfeff) => Text.from_utf16(bytes[2..].chunks(2).map(unit => unit.be16(0) else replacement))
    some(0xfffe) => Text.from_utf16(bytes[2..].chunks(2).map(unit => unit.le16(0) else replacement))
    else => bytes.utf8_lossy()
  }

  if text.bytes.has(0) { none } else { without_invisible_marks(text) }
}

// The code points of the characters that aren't invisible marks.
spec fn kept_codes(text: [u8]) -> [Int] {
  utf8_chars(text).filter(code => not is_invisible_mark_code(code))
}

spec fn is_all_kept(text: [u8]) -> Bool {
  every code in utf8_chars(text) { not is_invisible_mark_code(code) }
}

spec fn is_invisible_mark_code(code: Int) -> Bool {
  Char.of(code) is some(char) and is_invisible_mark(char)
}

// The soft hyphen, two joiners and the direction marks. E-books and web pages have them inside
// words, which they aren't meant to split or widen.
fn is_invisible_mark(char: Char) -> Bool {
  Int(char) is 0xad | 0x2060 | 0xfeff | 0x61c | 0x200e | 0x200f | 0x202a..=0x202e | 0x2066..=0x2069
}

fn without_invisible_marks(take text: Text) -> Text {
  claim utf8_chars(result) == kept_codes(old text)

  // Most texts have none, and a long one opens sooner if it isn't copied.
  if not has_invisible_marks(text) { return text }

  var kept = ""
  kept.reserve(text.size)
  for char in text.chars {
    invariant utf8_chars(kept) + kept_codes(_rest) == kept_codes(text)

    proof utf8_push(kept, Int(char))
    if not is_invisible_mark(char) { kept.push_char(char) }
  }

  kept
}

fn has_invisible_marks(text: Str) -> Bool {
  claim result or is_all_kept(text)

  if text.is_ascii() {
    proof ascii_is_all_kept(text)
    return false
  }

  for char in text.chars {
    if is_invisible_mark(char) { return true }
  }

  false
}

proof fn ascii_is_all_kept(text: [u8]) {
  require every byte in text { byte < 128 }

  claim is_utf8(text) and is_all_kept(text)

  last = text.last() else return
  ascii_is_all_kept(text[..text.size - 1])
  utf8_push(text[..text.size - 1], last)
}

expect decode("café") == "café"
expect decode([0x63, 0xe9, 0x21]) == "c\u{fffd}!"
expect decode([0xff, 0xfe, 0x68, 0, 0xe9, 0]) == "hé"
expect decode([0xfe, 0xff, 0, 0x68, 0, 0xe9]) == "hé"
expect decode([0xff, 0xfe, 0x68, 0, 0x69]) == "h\u{fffd}"
expect decode([0xfe, 0xff, 0, 0x68, 0]) == "h\u{fffd}"
expect decode([0xff, 0xfe, 0x3d, 0xd8, 0x41, 0xdc, 0x3d, 0xd8]) == "👁\u{fffd}"
expect decode([0x7f, 0x45, 0x4c, 0x46, 0]) is none
