import ./testing/texts { tyger }

fn all_pages(text: Str, layout: Layout = :prose) -> List<Page> {
  var pages = List<Page>(), start = 0
  while Page.at(text, start, layout) is some(page) {
    start = page.end
    pages.push(page)
  }

  pages
}

fn all_words(text: Str, layout: Layout = :prose) -> List<Text> {
  all_pages(text, layout).flat_map(page => page.words.map(word => word.text))
}

fn places(text: Str) -> List<(Int, Int)> {
  all_pages(text)[0].words.map(word => (word.column, word.row))
}

// Every word is inside the margins, and comes after the one before it with a gap between them.
fn expect_tidy(page: Page) {
  for index, word in page.words {
    expect word.width == tui.display_width(word.text)
    expect 10 <= word.column and word.column + word.width <= 62 and 3 <= word.row <= 15
    if index > 0 {
      before = page.words[index - 1]
      expect (before.row, before.column + before.width) < (word.row, word.column)
    }
  }
}

test "lines are filled, and a blank line starts a new one" {
  expect places("one\ntwo \t three") == [(10, 3), (14, 3), (18, 3)]
  expect places("\n\none{each("\n\n", "\r\n\r\n", "\r\r", "\n \n\n")}two") == [(10, 3), (10, 5)]
  expect places("one{each("\r\n", "\r")}two") == [(10, 3), (14, 3)]
  expect places("{"a".repeat(50)} b") == [(10, 3), (61, 3)]
  expect places("{"a".repeat(50)} bc") == [(10, 3), (10, 5)]
}

test "a page has seven lines" {
  expect all_pages("word\n\n".repeat(15)).map(page => page.words.size) == [7, 7, 1]
}

test "text with nothing to see has no page" {
  expect Page.at(each("", " \n\t", "\u{feff}", "\u{200b}\x1b\u{301}"), 0, each(Layout.all)) is none
}

test "a word that's wider than a line is cut between its letters" {
  expect all_words("a".repeat(53)) == ["a".repeat(52), "a"]
  expect all_words("a{"字".repeat(26)}") == ["a{"字".repeat(25)}", "字"]
  expect all_words("e\u{301}".repeat(53)) == ["e\u{301}".repeat(52), "e\u{301}"]
}

test "control characters never reach the page" {
  expect all_words("\x7fred\x1b[31m\u{9b}text\x07") == ["red", "[31m", "text"]
}

test "a line of the longest emoji is one word, but endless accents end one" {
  kiss = "👩🏻\u{200d}❤\u{fe0f}\u{200d}💋\u{200d}👨🏿"
  expect all_words(kiss.repeat(27)) == [kiss.repeat(26), kiss]
  expect all_words("e{"\u{301}".repeat(5000)}x") == ["e{"\u{301}".repeat(1023)}", "x"]
}

test "a word that has too many bytes is cut between its letters" {
  letter = "e{"\u{301}".repeat(30)}"
  expect all_words(letter.repeat(40)) == [letter.repeat(33), letter.repeat(7)]
}

test "a character that Unicode joins to the space beside it is kept" {
  // These are a skin tone, a Thai vowel, a Hindi vowel sign and a Malayalam letter.
  odd = each("\u{1f3fb}", "\u{e33}", "\u{93e}", "\u{d4e}")
  expect all_words("a {odd} b") == ["a", odd, "b"]
  expect all_words("a {odd}b{odd} c") == ["a", "{odd}b{odd}", "c"]
}

test "a letter that's wider than a line is cut, and not lost" {
  letter = each("\u{1100}".repeat(30), "k{"\u{93e}".repeat(600)}", "👩{"\u{1f3fb}".repeat(40)}")
  expect all_words("x {letter} y").join("") == "x{letter}y"
  for page in all_pages("x {letter} y") { expect_tidy(page) }
}

table Sample | text: Str {
  short      | "I"
  plain      | "floater,"
  long       | "pneumonoultramicroscopicsilicovolcanoconiosis"
  accented   | "cafe\u{301}"
  wide       | "飛蚊症"
  emoji      | "👁️👩‍🔬"
}

table Gap   | text: Str {
  space     | " "
  line      | "\r\n"
  paragraph | "\n\n\t"
}

test "the pages have every word once, in order" (samples: List<(Sample, Gap)>) {
  text = samples.map(((sample, gap)) => "{sample.text}{gap.text}").join("").repeat(5)
  for layout in Layout.all {
    expect all_words(text, layout).map(word => word[..]) == text.words().list()
    for page in all_pages(text, layout) { expect_tidy(page) }
  }
}

// Whether a character has ink of its own, by Unicode's tables.
fn is_inked(char: Char) -> Bool {
  match unicode.category(char) {
    :space_separator | :line_separator | :paragraph_separator | :control => false
    // A few of these stand for the bytes of a bad file name.
    :private_use => not char.is_unsafe_to_print()
    else => unicode.char_width(char) > 0
  }
}

fn inked(text: Str) -> List<Char> { text.char_list().filter(is_inked) }

test "every character that can be seen is kept, alone or inside a word" {
  // Past these, there are only ideographs, a few invisible tags and code points with no meaning.
  for code in 0..0x20000 {
    char = Char.of(u32(code)) else continue
    if is_inked(char) {
      expect all_words("{char} a{char}b") == ["{char}", "a{char}b"]
    }
  }
}

table Scrap | text: Str {
  letter    | "k"
  digits    | "3-7"
  line      | "mmmmmmmmmmmmmmmmmmmmmmmmmmmmmmmmmmmmmmmmmmmmmmmmm"
  space     | " "
  carriage  | "\r"
  feed      | "\n"
  escape    | "\x1b"
  accent    | "\u{301}"
  vowel     | "\u{93e}"
  prefix    | "\u{d4e}"
  unseen    | "\u{600}"
  joiner    | "\u{200d}"
  woman     | "👩"
  skin_tone | "\u{1f3fb}"
  flag_half | "\u{1f1ec}"
  jamo      | "\u{1100}\u{1100}\u{1100}\u{1100}\u{1100}\u{1100}\u{1100}\u{1100}\u{1100}"
}

test "no mix of odd characters loses or repeats one" (scraps: List<Scrap>) {
  text = scraps.map(scrap => scrap.text).join("").repeat(9)
  for layout in Layout.all {
    expect inked(all_words(text, layout).join("")) == inked(text)
    for page in all_pages(text, layout) { expect_tidy(page) }
  }
}

test "every letter is kept whole, with all of its accents" (samples: List<(Sample, u8)>) {
  word = samples.map(((sample, accents)) => sample.text + "\u{301}".repeat(Int(accents))).join("")
  text = word.repeat(5)
  expect all_words(text).flat_map(letters) == letters(text)
}

fn letters(text: Str) -> List<Text> { unicode.graphemes(text).map(letter => copy letter) }

test "plain text has the same words as it has between its spaces" (bytes: List<u8>) {
  ascii = bytes.map(byte => if byte % 5 == 0 { " " } else { "{Char(33 + byte % 94)}" })
  text = "{ascii.first_items(52).join("")} ".repeat(30)
  expect all_words(text).map(word => word[..]) == text.words().list()
}

test "any text is set inside the margins, with all that can be seen of it" (text: Text) {
  for layout in Layout.all {
    expect inked(all_words(text.repeat(9), layout).join("")) == inked(text.repeat(9))
    for page in all_pages(text.repeat(9), layout) { expect_tidy(page) }
  }
}

// Returns each line of the page, from the left edge of the text. A line that's skipped is empty.
fn lines_of(page: Page) -> List<Text> {
  var lines = List<Text>()
  for word in page.words {
    index = (word.row - 3) / 2
    lines.grow_to(index + 1, "")
    edit line = lines[index]
    line.add(" ".repeat(word.column - 10 - tui.display_width(line)) + word.text)
  }

  lines
}

fn verse_pages(text: Str) -> List<List<Text>> { all_pages(text, :verse).map(lines_of) }

test "verse keeps its lines, however they end, and drops indentation and gaps" {
  line_end = each("\n", "\r\n", "\r")
  (indent, space, between_stanzas) = each(("", " ", "\n"), ("\t", "   ", "  \n \n    \n"))
  lines = tyger.map(line => "{indent}{line.replace(" ", space)}\n")
  text = "{lines[..4].join("")}{between_stanzas}{lines[4..].join("")}".replace("\n", line_end)
  expect verse_pages(text) == [copy tyger[..7], copy tyger[7..]]
}

test "a long line of verse wraps onto the next page, and the line after it begins a new one" {
  long = List<Text>.filled(7, "abcdefghi")
  [first, second] = verse_pages("{"a\n".repeat(6)}{long.join(" ")}\nend\n") else panic("two pages")
  expect first == ["a", "a", "a", "a", "a", "a", long[..5].join(" ")]
  expect second == ["abcdefghi abcdefghi", "end"]
}

test "a word of verse that's wider than a line is cut, and one that just fits leaves no gap" {
  full = "x".repeat(52)
  expect verse_pages("{full}x y\nz") == [[full, "x y", "z"]]
  expect verse_pages("{full}\nz") == [[full, "z"]]
}

test "only LF and CR end a line of verse, and a line with nothing to see takes no room" {
  expect verse_pages("a{each("\x0b", "\x0c", "\u{85}", "\u{2028}", "\u{2029}")}b") == [["a b"]]
  expect verse_pages("\u{feff}\n\na\n\u{200b}\u{301}\x1b\n\u{a0}b\n\n") == [["a", "b"]]
}

// A slow model of verse: each line of the file is set by itself, as prose.
fn expect_set_line_by_line(text: Str) {
  var lines = List<Text>()
  for line in text.replace("\r", "\n").split('\n') {
    lines.append(all_pages(line).flat_map(lines_of))
  }

  expect verse_pages(text) == lines.chunks(7).map(page => copy page)
}

test "verse is each line of its file set alone, seven to a page" (samples: List<(Sample, Gap)>) {
  expect_set_line_by_line(samples.map(((sample, gap)) => sample.text + gap.text).join("").repeat(5))
}

test "no odd character joins two lines of verse" (scraps: List<Scrap>) {
  expect_set_line_by_line(scraps.map(scrap => scrap.text).join("").repeat(9))
}
