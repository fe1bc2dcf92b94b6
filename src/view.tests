// A Session runs the view with no terminal.
import ./page { Page }

type Player { reading: Reading, session: ui.Session }

fn Player.new(text: Str) -> Player {
  reading = Reading.new(Page.at(text, 0) else panic("there are words"), [:blot])
  var player = Player { reading, session: ui.Session.new((80, 24)) }
  _ = player.screen()
  player
}

fn Player.screen(edit self) -> Text {
  @session.render((edit provider) => with ui.View = edit provider { show(edit @reading) }).text()
}

fn Player.press(edit self, keys: Str) {
  @session.send_keys(keys, uses_alt: false)
  _ = @screen()
}

fn Player.wait(edit self, ticks: Int) {
  for _ in 0..ticks {
    @session.advance(40ms)
    _ = @screen()
  }
}

test "the bar under the word in focus fills as it's read" {
  var player = Player.new("floater in sight")
  expect player.screen().contains("floater in sight")
  player.wait(3)
  expect player.screen().contains("━━━····")
  player.wait(4)
  expect player.screen().contains("━━━━━━━") and player.reading.words_read == 1
}

test "a word that isn't due yet is crossed" {
  var player = Player.new("floater in sight")
  player.press(each("  ", "\x1b[C\x1b[C"))
  expect player.screen().contains("×××××")
}

test "W, A, S and D put the focus in the margins" {
  (key, column, row) = each(("w", 11, 0), ("a", 1, 3), ("S", 11, 18), ("d", 70, 3))
  var player = Player.new("one")
  player.press(key)
  expect player.screen().lines()[row][column - 1..column + 2] == "(o)"
}
