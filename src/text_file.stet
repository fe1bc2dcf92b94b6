// Turns a file's bytes into text.

const replacement: u16 = 0xfffd

// The text is UTF-8, unless a byte-order mark says that it's UTF-16. What can't be decoded becomes
// U+FFFD, so one bad byte doesn't spoil a book. Returns none if it has a NUL, as no text file does.
pub fn decode(bytes: [u8]) -> Text? {
  // A UTF-8 file comes through unchanged.
  claim if bytes.utf8() is some(text) and not bytes.has(0) {
    result is some(decoded) and decoded == text
  }

  text = match bytes.be16(0) {
    some(0xfeff) => Text.from_utf16(bytes[2..].chunks(2).map(unit => unit.be16(0) else replacement))
    some(0xfffe) => Text.from_utf16(bytes[2..].chunks(2).map(unit => unit.le16(0) else replacement))
    else => bytes.utf8_lossy()
  }

  if text.bytes.has(0) { none } else { text }
}

expect decode("café") == "café"
expect decode([0x63, 0xe9, 0x21]) == "c\u{fffd}!"
expect decode([0xff, 0xfe, 0x68, 0, 0xe9, 0]) == "hé"
expect decode([0xfe, 0xff, 0, 0x68, 0, 0xe9]) == "hé"
expect decode([0xff, 0xfe, 0x68, 0, 0x69]) == "h\u{fffd}"
expect decode([0xfe, 0xff, 0, 0x68, 0]) == "h\u{fffd}"
expect decode([0xff, 0xfe, 0x3d, 0xd8, 0x41, 0xdc, 0x3d, 0xd8]) == "👁\u{fffd}"
expect decode([0x7f, 0x45, 0x4c, 0x46, 0]) is none
