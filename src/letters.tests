// Each letter stays in its column on the screen, however odd it is and however wide it's drawn.
import unicode
import extra/tui { Style }
import ./reading
import ./record_file
import ./stage
import ./view { Player, Press }

with record_file

// Returns the rows of a terminal that draws each of some characters as a stand-in, which needn't be
// as wide as Unicode's tables say that the character is.
fn Player.odd_screen(edit self, stand_ins: [(Text, Text)]) -> List<Text> {
  var display = tui.Display.new(tui.Modes {}), pane = tui.Pane.new(stage.columns, stage.rows, 0)
  var output = display.draw(@frame())
  for (letter, stand_in) in stand_ins { output = output.replace(letter, stand_in) }
  _ = pane.push(output)
  pane.frame(0).text().lines().map(line => line.pad_end(stage.columns))
}

test "a speck that passes over a trigram doesn't shift its line in tmux" {
  // Unicode 16 made ☰ two columns wide, and tmux 3.3 gives it one.
  var player = Player.started("the menu ☰☰ opens at the end")
  var was_hidden = false
  for _ in 0..30 {
    player.wait(10)
    line = player.odd_screen([("☰", "=")])[4]
    was_hidden = was_hidden or not line.contains("=")
    expect line.cut_text("end").0.char_count() == 37
  }

  expect was_hidden
}

test "a drawn-out word is shown whole, and its line stays put as a speck passes over it" {
  word = each("ข" + "ำ".repeat(20), "ह" + "ा".repeat(20))
  var player = Player.started("{word} one two three"), was_hidden = false
  for _ in 0..80 {
    player.wait(5)
    line = copy player.screen().lines()[4]
    if reading.is_hidden(player.app.game.reading.page.words[0], player.app.game.reading.specks) {
      was_hidden = true
    } else {
      expect line.replace("▓", " ").starts_with("{" ".repeat(10)}{word} ")
    }

    if line.cut_text("one") is (before, some(_)) { expect before.char_count() == 10 + 22 }
    expect line.cut_text("three").0.char_count() == 10 + 30
  }

  player.press(" ")
  expect was_hidden and player.place_of("one") == (4, 32) and player.place_of("···") == (5, 32)
}

// Each kind of character that Unicode joins to its neighbors, and some for them to join.
table Part      | text: Str {
  latin         | "k"
  digit         | "1"
  wide          | "字"
  accent        | "\u{301}"
  thai_vowel    | "\u{e33}"
  hindi_vowel   | "\u{93e}"
  consonant     | "\u{915}"
  conjunct      | "\u{94d}\u{915}"
  virama        | "\u{94d}"
  prefix        | "\u{d4e}"
  unseen_prefix | "\u{600}"
  jamo          | "\u{1100}"
  jamo_vowel    | "\u{1161}"
  syllable      | "한"
  flag_half     | "\u{1f1ec}"
  heart         | "❤"
  as_emoji      | "\u{fe0f}"
  keycap        | "\u{20e3}"
  woman         | "👩"
  skin_tone     | "\u{1f3fb}"
  joiner        | "\u{200d}"
  joined_woman  | "\u{200d}👩"
}

// Most parts come once, and the rest up to 20 times.
fn drawn_out(parts: [(Part, u8)]) -> Text {
  parts.map(((part, times)) => part.text.repeat(max(times % 40 - 19, 1))).join("")
}

// A frame's text doesn't say which column anything is in, so this writes over those cells, and
// looks for a change.
fn has_at(frame: tui.Frame, column: Int, row: Int, text: Str) -> Bool {
  var written = copy frame
  written.put(column, row, text, Style {})
  written.text() == frame.text()
}

fn with_width(text: Str) -> List<Char> {
  text.char_list().filter(char => char != ' ' and unicode.char_width(char) > 0)
}

// The parts of an emoji share their columns only if they fit in one cell.
fn may_lose_parts(word: Str) -> Bool {
  word.char_count() > 16 and ["❤", "👩", "\u{1f3fb}"].any(emoji => word.contains(emoji))
}

test "whatever letters a word has, it keeps to its own columns and loses none that take one" (
  words: List<List<(Part, u8)>>,
  moves: List<(Press, u8)>,
) {
  text = words.first_items(6).map(parts => "{drawn_out(parts.first_items(6))} | ").join("")
  var player = Player.started("{text} |".repeat(4))
  for (move, ticks) in [(Press.enter, u8(0))] + moves.first_items(4) {
    player.press(move.keys)
    player.skip(ticks)
    if player.app.game.phase != :playing { continue }

    (frame, state) = (player.frame(), player.app.game.reading)
    lines = frame.text().lines().map(line => copy line)
    for line in state.page.words.chunks_by(word => word.row) {
      row = line[0].row + 1
      if lines[row].contains("(o)") { continue }
      if not lines[row].contains("▓") and not line.any(word => may_lose_parts(word.text)) {
        expect with_width(lines[row]) == line.flat_map(word => with_width(word.text))
      }

      for word in line.filter(word => word.text == "|") {
        expect [" |", " ▓", "▓|", "▓▓"].any(cells => has_at(frame, word.column - 1, row, cells))
      }
    }
  }
}

type Columns = Int where 0 <= it <= 2

// How wide a terminal draws some of the characters that terminals disagree on. One that's set up
// for East Asian text gives two columns to ’ and é, and to a speck's ▓.
data Widths { trigram: Columns, apostrophe: Columns, accented: Columns, has_wide_specks: Bool }

test "each letter and speck is in its own column, however wide a terminal draws the others" (
  widths: Widths,
  moves: List<(Press, u8)>,
) {
  var player = Player.started("A ☰☰menu at the l’été, née ☰ bar. ".repeat(9))
  stand_ins: List<(Text, Text)> = [
    ("☰", "=".repeat(widths.trigram)),
    ("’", "'".repeat(widths.apostrophe)),
    ("é", "e".repeat(widths.accented)),
    ("▓", if widths.has_wide_specks { "##" } else { "#" }),
  ]

  for (move, ticks) in moves.first_items(8) {
    player.press(move.keys)
    player.skip(ticks % 16)
    meant =
      player.screen().replace("☰", "☰ ").replace("▓", "#").lines().map(line => line.char_list())
    shown = player.odd_screen(stand_ins).map(line => line.char_list())
    for word in player.app.game.reading.page.words {
      for column, char in meant[word.row + 1] {
        if char is '!'..='~' { expect shown[word.row + 1][column] == char }
      }
    }
  }
}
