fn all_pages(text: Str) -> List<Page> {
  var pages = List<Page>(), start = 0
  while Page.at(text, start) is some(page) {
    start = page.end
    pages.push(page)
  }

  pages
}

fn all_words(text: Str) -> List<Text> {
  all_pages(text).flat_map(page => page.words.map(word => word.text))
}

fn places(text: Str) -> List<(Int, Int)> {
  all_pages(text)[0].words.map(word => (word.column, word.row))
}

// Every word is inside the margins, and comes after the one before it with a gap between them.
fn expect_tidy(page: Page) {
  for index, word in page.words {
    expect word.width == tui.display_width(word.text)
    expect 10 <= word.column and word.column + word.width <= 62 and 3 <= word.row <= 15
    if index > 0 {
      before = page.words[index - 1]
      expect (before.row, before.column + before.width) < (word.row, word.column)
    }
  }
}

test "lines are filled, and a blank line starts a new one" {
  expect places("one\ntwo \t three") == [(10, 3), (14, 3), (18, 3)]
  expect places("\n\none{each("\n\n", "\r\n\r\n", "\n \n\n")}two") == [(10, 3), (10, 5)]
  expect places("{"a".repeat(50)} b") == [(10, 3), (61, 3)]
  expect places("{"a".repeat(50)} bc") == [(10, 3), (10, 5)]
}

test "a page has seven lines" {
  expect all_pages("word\n\n".repeat(15)).map(page => page.words.size) == [7, 7, 1]
}

test "text with nothing to see has no page" {
  expect Page.at(each("", " \n\t", "\u{feff}", "\u{200b}\x1b\u{301}"), 0) is none
}

test "a word that's wider than a line is cut between its letters" {
  expect all_words("a".repeat(53)) == ["a".repeat(52), "a"]
  expect all_words("a{"字".repeat(26)}") == ["a{"字".repeat(25)}", "字"]
  expect all_words("e\u{301}".repeat(53)) == ["e\u{301}".repeat(52), "e\u{301}"]
}

test "control characters never reach the page" {
  expect all_words("\u{feff}red\x1b[31m\u{202e}text\x07") == ["red", "[31m", "text"]
}

table Sample | text: Str {
  short      | "I"
  plain      | "floater,"
  long       | "pneumonoultramicroscopicsilicovolcanoconiosis"
  accented   | "cafe\u{301}"
  wide       | "飛蚊症"
  emoji      | "👁️👩‍🔬"
}

table Gap   | text: Str {
  space     | " "
  line      | "\r\n"
  paragraph | "\n\n\t"
}

test "the pages have every word once, in order" (pieces: List<(Sample, Gap)>) {
  text = pieces.map(((sample, gap)) => "{sample.text}{gap.text}").join("").repeat(5)
  expect all_words(text).map(word => word[..]) == text.words().list()
  for page in all_pages(text) { expect_tidy(page) }
}

test "any text is set inside the margins" (text: Text) {
  for page in all_pages(text.repeat(9)) { expect_tidy(page) }
}
