// Where the stage is in the window, and what happens when it doesn't fit.
import extra/tui
import ./game { Phase }
import ./record_file
import ./testing/texts { essay }
import ./view { Player, Press }

with record_file

test "the text stays in its place in a large window, through every glance" {
  var player = Player.new("anchor chain")
  player.resize(120, 41)
  for key in " w a s d wasd ".chars {
    player.press("{key}")
    expect player.place_of("chain") == (14, 41)
  }
}

test "the essay stays in its place in a large window, as a speck comes to hold up a word" {
  var player = Player.new(essay)
  player.resize(120, 41)
  player.press(" ")
  expect player.place_of("Look at a clear sky") == (14, 34)
  first = player.screen().lines().map(line => line.char_list())
  while not player.screen().contains("~") {
    before = player.app.game.reading.words_read
    player.wait(1)
    if player.app.game.reading.words_read > before { player.press(" ") }
    expect player.app.game.phase == :playing

    // These are the rows between the status line and the keys.
    for row, line in player.screen().lines() {
      for column, char in line.char_list() {
        if 11 <= row < 30 and not " ▓━·~".char_list().has(char) {
          expect first[row][column] == char
        }
      }
    }
  }
}

test "no resize shifts the text, and the clock stops if it doesn't fit" (columns: u8, rows: u8) {
  var player = Player.new("anchor chain")
  player.session.resize((80, 25))
  _ = player.screen()
  player.press(" ")
  expect player.place_of("anchor") == (6, 14)

  player.session.resize((Int(columns), Int(rows)))
  fits = columns >= 76 and rows >= 23
  expect player.place_of("anchor") == if fits { (6, 14) } else { none }
  player.press(" ")
  player.wait(1)
  expect player.app.game.reading.ticks == if fits { 1 } else { 0 }

  player.session.resize((100, 40))
  player.press(" ")
  expect player.place_of("anchor") == (6, 14)
}

test "restarting a page centers it in a window that has shrunk" {
  var player = Player.new("anchor chain")
  player.session.resize((120, 40))
  _ = player.screen()
  player.press(" ")
  player.session.resize((72, 21))
  expect player.screen().contains("Enlarge the window to 96 by 30.")
  player.press("r")
  player.press(" ")
  expect player.place_of("anchor") == (4, 10)
}

test "Space in a window that's too small doesn't skip the instructions or fix the page's place" {
  var player = Player.new("anchor chain")
  player.resize(80, 20)
  player.press(" ")
  player.resize(120, 41)
  expect player.screen().contains("Press Space to start the clock")
  player.press(" ")
  expect player.place_of("anchor") == (14, 34)
}

test "a window that's wide but short is asked for no more than the game needs" {
  var player = Player.new("anchor chain")
  player.resize(200, 15)
  expect player.screen().lines()[0] == "Enlarge the window to 72 by 21."
}

test "while the game is out of sight, only the keys that the notice names do anything" {
  var player = Player.in_phase(each(Phase.all))
  (columns, rows) = each((71, 21), (200, 20))
  player.resize(columns, rows)
  named = if player.screen().contains("R restarts") { "qQrR" } else { "qQ" }
  before = player.app.game
  for code in 1..128 {
    key = "{Char(u8(code))}"
    if not "{named}\x03\x1a".contains(key) { player.press(key) }
    expect player.app.game == before
  }

  player.press("q")
  expect player.session.has_quit()
}

test "the notice names the smallest window that brings the game back" (
  phase: Phase,
  columns: u8,
  rows: u8,
) {
  var player = Player.in_phase(phase)

  // This leaves room to read the notice.
  player.resize(40 + Int(columns) % 64, 1 + Int(rows) % 40)
  screen = player.screen()
  if screen.contains("Page 1") { return }

  numbers = screen.words().filter_map(word => word.trim_suffix(".").to_int())
  [wide, high] = numbers else panic("the notice names a size")
  for (fewer_columns, fewer_rows) in [(1, 0), (0, 1), (0, 0)] {
    player.resize(wide - fewer_columns, high - fewer_rows)
    expect player.screen().contains("Page 1") == (fewer_columns + fewer_rows == 0)
  }
}

// Expects the window to have each cell of the stage, with its style, and nothing else.
fn Player.expect_stage_at(edit self, column: Size, row: Size) {
  shown = @frame()
  var meant = tui.Frame.new((shown.columns, shown.rows))
  meant.put_frame(column, row, @drawn())
  expect shown.runs() == meant.runs()
}

const odd_text = "飛蚊症 स्त्री 🇬🇧🇬🇧 👩‍🔬 \u{1f3fb} \u{93e} cafe\u{301} "

test "the window shows each cell of the stage, with its style" (
  text: Text,
  moves: List<(Press, u8)>,
) {
  var player = Player.started("{text} {odd_text}".repeat(9))
  for (move, ticks) in moves.first_items(8) {
    player.press(move.keys)
    player.skip(ticks % 16)
    expect player.frame().runs() == player.drawn().runs()
  }
}

// How much larger than the stage a window is.
data Spare { columns: u8, rows: u8 }

test "the stage stays where its page began, in any window and after any moves or resizes" (
  text: Text,
  spare: Spare,
  moves: List<(Press, u8, Spare?)>,
) {
  var player = Player.new("{text} {odd_text}".repeat(9))
  var across = Int(spare.columns), down = Int(spare.rows), origin = (across / 2, down / 2)
  player.resize(72 + across, 21 + down)
  player.press(" ")
  player.expect_stage_at(origin.0, origin.1)
  for (move, ticks, room) in moves.first_items(8) {
    // The window may shrink as far as the stage's edges.
    if room is some(more) {
      (across, down) = (origin.0 + more.columns, origin.1 + more.rows)
      player.resize(72 + across, 21 + down)
    }

    // Between pages, it's centered again.
    if player.app.game.phase is :ready | :scored { origin = (across / 2, down / 2) }
    player.press(move.keys)
    player.skip(ticks % 16)
    if player.app.game.phase is :ready | :scored { origin = (across / 2, down / 2) }
    player.expect_stage_at(origin.0, origin.1)
  }
}

test "the stage stays in its place with each mark, card and speck that the game can show" {
  (columns, rows) =
    each((72, 21), (73, 22), (74, 21), (72, 23), (120, 41), (1001, 24), (80, 301), (400, 120))
  text = "a\n\n".repeat(7 * 5) + "floaters everywhere and always"
  var player = Player.new(text, 6, columns, rows), seen = ""
  (column, row) = ((columns - 72) / 2, (rows - 21) / 2)
  player.expect_stage_at(column, row)
  for key in "  w a s d pr ".chars {
    player.press("{key}")
    player.expect_stage_at(column, row)
    seen.add(player.drawn().text())
  }

  while player.app.game.reading.due_word() is some(due) {
    if not due.has(player.app.game.reading.gaze) { player.press(" ") }
    player.skip(6)
    player.expect_stage_at(column, row)
    seen.add(player.drawn().text())
  }

  expect ["(o)", "×", "·", "━", "~", "▓", "Paused", "The end"].all(mark => seen.contains(mark))
}
