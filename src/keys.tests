// What each key does, and how the clock runs between them.
import ./record_file
import ./stage
import ./testing/texts { eight }
import ./view { Player, Press }

with record_file

test "the bar under the word in focus fills as it's read" {
  var player = Player.started("floater in sight")
  expect player.screen().contains("floater in sight")
  player.wait(3)
  expect player.screen().contains("━━━····")
  player.wait(4)
  expect player.screen().contains("━━━━━━━") and player.app.game.reading.words_read == 1
}

test "a word that isn't due yet is crossed" {
  var player = Player.started("floater in sight")
  player.press(each("  ", "\x1b[C\x1b[C"))
  expect player.screen().contains("×××××")
}

test "W, A, S and D put the focus in the margins" {
  (key, column, row) = each(("w", 11, 0), ("a", 1, 3), ("S", 11, 18), ("d", 70, 3))
  var player = Player.started("one")
  player.press(key)
  expect player.screen().lines()[row + 1].char_list()[column] == 'o'
}

test "each arrow moves the focus its own way" {
  (key, word) =
    each(("\x1b[A", "two"), ("\x1b[B", "six"), ("\x1b[C", "red"), ("\x1b[D", "big"), (" ", "red"))
  var player = Player.started("one two\n\nbig fox red\n\nten six")
  player.press("   ")
  expect player.focused_word() == "fox"
  player.press(key)
  expect player.focused_word() == word
}

fn Player.focused_word(self) -> Text? {
  reading = @app.game.reading
  reading.page.words.first_where(word => word.has(reading.gaze))?.text
}

test "no other key does anything during play" {
  var player = Player.started("one two\n\nbig fox")
  player.press(" ")
  before = player.app.game
  for code in 1..127 {
    key = "{Char(u8(code))}"

    // Ctrl-C and Ctrl-Z are the terminal's.
    if not " wasdpqWASDPQ\x1b\x03\x1a".contains(key) { player.press(key) }
    expect player.app.game == before
  }
}

test "the clock ticks every 40 ms, however many keys are pressed" {
  var player = Player.started("{"m".repeat(52)} word")
  for ms in 1..=130 {
    player.session.advance(1ms)
    player.press(if ms % 2 == 0 { "w" } else { " " })
    expect player.app.game.reading.ticks == ms / 40
  }
}

test "the words stay out of sight until the clock starts" {
  var player = Player.new("secret")
  player.wait(10)
  expect not player.screen().contains("secret") and player.screen().contains("0:00.0")
  player.press(each(" ", "\r"))
  expect player.screen().contains("secret")
}

test "a page ends with its speed, and Enter turns to one with another speck" {
  var player = Player.started(eight)
  first_ms = player.read_words(7)
  player.wait(10)
  expect player.screen().contains(" {7 * 60_000 / first_ms} words a minute")
  expect player.screen().contains("7 words in 0:0{first_ms / 1000}.{first_ms / 100 % 10}")
  expect not player.screen().contains("In all")

  player.press("\r")
  expect player.screen().contains("Page 2") and player.screen().contains("A thread has come loose")
  player.press(" ")
  total_ms = first_ms + player.read_words(1)
  expect player.screen().contains("In all, 8 words")
  expect player.screen().contains("at {8 * 60_000 / total_ms} a minute")
  expect player.screen().contains("The end")

  player.press("r")
  expect player.app.game.page_number == 2 and player.screen().contains("0 of 1 word")
}

test "a pause hides the words and stops everything" {
  var player = Player.started("secret words")
  player.press(" ")
  player.wait(2)
  before = player.screen()
  player.press(each("\x1b", "p", "q"))
  player.press("w")
  player.wait(20)
  expect not player.screen().contains("secret") and not player.session.has_quit()
  player.press(" ")
  expect player.screen() == before
}

test "Q quits at the second press" {
  var player = Player.started("secret words")
  player.press("qq")
  expect player.session.has_quit()
}

test "no keys break a game" (presses: List<(Press, Bool)>) {
  var player = Player.started("{"a".repeat(52)} ".repeat(7) + "a b")
  for (press, waits) in presses.first_items(30) {
    player.press(press.keys)
    if waits { player.wait(1) }
    expect player.screen().lines().size == stage.rows
  }
}
