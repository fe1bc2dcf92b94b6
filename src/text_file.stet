// Turns a file's bytes into text.

// The text is UTF-8, unless a byte-order mark says that it's UTF-16. What can't be decoded becomes
// U+FFFD, so one bad byte doesn't spoil a book. Returns none if it has a NUL, as no text file does.
pub fn decode(bytes: [u8]) -> Text? {
  text = match bytes.be16(0) {
    some(0xfeff) => Text.from_utf16(bytes[2..].chunks(2).filter_map(unit => unit.be16(0)))
    some(0xfffe) => Text.from_utf16(bytes[2..].chunks(2).filter_map(unit => unit.le16(0)))
    else => bytes.utf8_lossy()
  }

  if text.bytes.has(0) { none } else { text }
}

expect decode("café") == "café"
expect decode([0x63, 0xe9, 0x21]) == "c\u{fffd}!"
expect decode([0xff, 0xfe, 0x68, 0, 0xe9, 0]) == "hé"
expect decode([0xfe, 0xff, 0, 0x68, 0, 0xe9]) == "hé"
expect decode([0x7f, 0x45, 0x4c, 0x46, 0]) is none
