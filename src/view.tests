// A Session runs the view with no terminal.
import file_details
import io
import system
import unicode
import ./game { prose_game }
import ./patience
import ./record_file
import ./testing/records { progress_of, record_path, save_best }
import ./testing/screens { squeezed_lines }
import ./testing/texts { damage_warning, eight, essay, unreadable_warning }

with record_file

type Player { app: App, session: ui.Session }

// Starts a sitting, and draws its first frame.
fn Player.new(
  text: Str,
  page: Int = 1,
  columns: Size = stage.columns,
  rows: Size = stage.rows,
) -> Player {
  app = App.new(prose_game(text, page), progress_of(text))
  var player = Player { app, session: ui.Session.new((columns, rows)) }
  player.app.start_sitting()
  _ = player.screen()
  player
}

fn Player.started(text: Str) -> Player {
  var player = Player.new(text)
  player.press(" ")
  player
}

fn Player.frame(edit self) -> tui.Frame {
  @session.render((edit provider) => with ui.View = edit provider {
    show(edit @app, is_stalled: false)
  })
}

fn Player.screen(edit self) -> Text { @frame().text() }

fn Player.press(edit self, keys: Str) {
  @session.send_keys(keys, uses_alt: false)
  _ = @screen()
}

fn Player.resize(edit self, columns: Int, rows: Int) {
  @session.resize((columns, rows))
  _ = @screen()
}

fn Player.wait(edit self, ticks: Int) {
  for _ in 0..ticks {
    @session.advance(40ms)
    _ = @screen()
  }
}

test "the bar under the word in focus fills as it's read" {
  var player = Player.started("floater in sight")
  expect player.screen().contains("floater in sight")
  player.wait(3)
  expect player.screen().contains("━━━····")
  player.wait(4)
  expect player.screen().contains("━━━━━━━") and player.app.game.reading.words_read == 1
}

test "a word that isn't due yet is crossed" {
  var player = Player.started("floater in sight")
  player.press(each("  ", "\x1b[C\x1b[C"))
  expect player.screen().contains("×××××")
}

test "W, A, S and D put the focus in the margins" {
  (key, column, row) = each(("w", 11, 0), ("a", 1, 3), ("S", 11, 18), ("d", 70, 3))
  var player = Player.started("one")
  player.press(key)
  expect player.screen().lines()[row + 1].char_list()[column] == 'o'
}

test "each arrow moves the focus its own way" {
  (key, word) =
    each(("\x1b[A", "two"), ("\x1b[B", "six"), ("\x1b[C", "red"), ("\x1b[D", "big"), (" ", "red"))
  var player = Player.started("one two\n\nbig fox red\n\nten six")
  player.press("   ")
  expect player.focused_word() == "fox"
  player.press(key)
  expect player.focused_word() == word
}

fn Player.focused_word(self) -> Text? {
  reading = @app.game.reading
  reading.page.words.first_where(word => word.has(reading.gaze))?.text
}

test "no other key does anything during play" {
  var player = Player.started("one two\n\nbig fox")
  player.press(" ")
  before = player.app.game
  for code in 1..127 {
    key = "{Char(u8(code))}"

    // Ctrl-C and Ctrl-Z are the terminal's.
    if not " wasdpqWASDPQ\x1b\x03\x1a".contains(key) { player.press(key) }
    expect player.app.game == before
  }
}

test "the clock ticks every 40 ms, however many keys are pressed" {
  var player = Player.started("{"m".repeat(52)} word")
  for ms in 1..=130 {
    player.session.advance(1ms)
    player.press(if ms % 2 == 0 { "w" } else { " " })
    expect player.app.game.reading.ticks == ms / 40
  }
}

test "the words stay out of sight until the clock starts" {
  var player = Player.new("secret")
  player.wait(10)
  expect not player.screen().contains("secret") and player.screen().contains("0:00.0")
  player.press(each(" ", "\r"))
  expect player.screen().contains("secret")
}

// Presses Space after each word, and never glances. Returns the milliseconds that it took.
fn Player.read_words(edit self, count: Int) -> Int {
  var ms = 0
  for _ in 0..count {
    before = @app.game.reading.words_read
    while @app.game.reading.words_read == before {
      @wait(1)
      ms += 40
    }

    @press(" ")
  }

  ms
}

test "a page ends with its speed, and Enter turns to one with another speck" {
  var player = Player.started(eight)
  first_ms = player.read_words(7)
  player.wait(10)
  expect player.screen().contains(" {7 * 60_000 / first_ms} words a minute")
  expect player.screen().contains("7 words in 0:0{first_ms / 1000}.{first_ms / 100 % 10}")
  expect not player.screen().contains("In all")

  player.press("\r")
  expect player.screen().contains("Page 2") and player.screen().contains("A thread has come loose")
  player.press(" ")
  total_ms = first_ms + player.read_words(1)
  expect player.screen().contains("In all, 8 words")
  expect player.screen().contains("at {8 * 60_000 / total_ms} a minute")
  expect player.screen().contains("The end")

  player.press("r")
  expect player.app.game.page_number == 2 and player.screen().contains("0 of 1 word")
}

test "a pause hides the words and stops everything" {
  var player = Player.started("secret words")
  player.press(" ")
  player.wait(2)
  before = player.screen()
  player.press(each("\x1b", "p", "q"))
  player.press("w")
  player.wait(20)
  expect not player.screen().contains("secret") and not player.session.has_quit()
  player.press(" ")
  expect player.screen() == before
}

test "Q quits at the second press" {
  var player = Player.started("secret words")
  player.press("qq")
  expect player.session.has_quit()
}

// Returns the screen's row and column of some text, or none if it isn't shown.
fn Player.place_of(edit self, text: Str) -> (Int, Int)? {
  screen = @screen()
  for row, line in screen.lines() {
    if line.cut_text(text) is (before, some(_)) { return (row, before.char_count()) }
  }

  none
}

test "the text stays in its place in a large window, through every glance" {
  var player = Player.new("anchor chain")
  player.resize(120, 41)
  for key in " w a s d wasd ".chars {
    player.press("{key}")
    expect player.place_of("chain") == (14, 41)
  }
}

test "the essay stays in its place in a large window, as a speck comes to hold up a word" {
  var player = Player.new(essay)
  player.resize(120, 41)
  player.press(" ")
  expect player.place_of("Look at a clear sky") == (14, 34)
  first = player.screen().lines().map(line => line.char_list())
  while not player.screen().contains("~") {
    before = player.app.game.reading.words_read
    player.wait(1)
    if player.app.game.reading.words_read > before { player.press(" ") }
    expect player.app.game.phase == :playing

    // These are the rows between the status line and the keys.
    for row, line in player.screen().lines() {
      for column, char in line.char_list() {
        if 11 <= row < 30 and not " ▓━·~".char_list().has(char) {
          expect first[row][column] == char
        }
      }
    }
  }
}

test "no resize shifts the text, and the clock stops if it doesn't fit" (columns: u8, rows: u8) {
  var player = Player.new("anchor chain")
  player.session.resize((80, 25))
  _ = player.screen()
  player.press(" ")
  expect player.place_of("anchor") == (6, 14)

  player.session.resize((Int(columns), Int(rows)))
  fits = columns >= 76 and rows >= 23
  expect player.place_of("anchor") == if fits { (6, 14) } else { none }
  player.press(" ")
  player.wait(1)
  expect player.app.game.reading.ticks == if fits { 1 } else { 0 }

  player.session.resize((100, 40))
  player.press(" ")
  expect player.place_of("anchor") == (6, 14)
}

test "restarting a page centers it in a window that has shrunk" {
  var player = Player.new("anchor chain")
  player.session.resize((120, 40))
  _ = player.screen()
  player.press(" ")
  player.session.resize((72, 21))
  expect player.screen().contains("Enlarge the window to 96 by 30.")
  player.press("r")
  player.press(" ")
  expect player.place_of("anchor") == (4, 10)
}

test "Space in a window that's too small doesn't skip the instructions or fix the page's place" {
  var player = Player.new("anchor chain")
  player.resize(80, 20)
  player.press(" ")
  player.resize(120, 41)
  expect player.screen().contains("Press Space to start the clock")
  player.press(" ")
  expect player.place_of("anchor") == (14, 34)
}

test "a window that's wide but short is asked for no more than the game needs" {
  var player = Player.new("anchor chain")
  player.resize(200, 15)
  expect player.screen().lines()[0] == "Enlarge the window to 72 by 21."
}

// Returns a player on the first of two pages.
fn Player.in_phase(phase: Phase) -> Player {
  var player = Player.new(eight)
  if phase != :ready { player.press(" ") }
  if phase == :paused { player.press("p") }
  if phase == :scored { _ = player.read_words(7) }
  expect player.app.game.phase == phase
  player
}

test "while the game is out of sight, only the keys that the notice names do anything" {
  var player = Player.in_phase(each(Phase.all))
  (columns, rows) = each((71, 21), (200, 20))
  player.resize(columns, rows)
  named = if player.screen().contains("R restarts") { "qQrR" } else { "qQ" }
  before = player.app.game
  for code in 1..128 {
    key = "{Char(u8(code))}"
    if not "{named}\x03\x1a".contains(key) { player.press(key) }
    expect player.app.game == before
  }

  player.press("q")
  expect player.session.has_quit()
}

test "the notice names the smallest window that brings the game back" (
  phase: Phase,
  columns: u8,
  rows: u8,
) {
  var player = Player.in_phase(phase)

  // This leaves room to read the notice.
  player.resize(40 + Int(columns) % 64, 1 + Int(rows) % 40)
  screen = player.screen()
  if screen.contains("Page 1") { return }

  numbers = screen.words().filter_map(word => word.trim_suffix(".").to_int())
  [wide, high] = numbers else panic("the notice names a size")
  for (fewer_columns, fewer_rows) in [(1, 0), (0, 1), (0, 0)] {
    player.resize(wide - fewer_columns, high - fewer_rows)
    expect player.screen().contains("Page 1") == (fewer_columns + fewer_rows == 0)
  }
}

// Returns the rows of a terminal that draws each of some characters as a stand-in, which needn't be
// as wide as Unicode's tables say that the character is.
fn Player.odd_screen(edit self, stand_ins: [(Text, Text)]) -> List<Text> {
  var display = tui.Display.new(tui.Modes {}), pane = tui.Pane.new(stage.columns, stage.rows, 0)
  var output = display.draw(@frame())
  for (letter, stand_in) in stand_ins { output = output.replace(letter, stand_in) }
  _ = pane.push(output)
  pane.frame(0).text().lines().map(line => line.pad_end(stage.columns))
}

test "a speck that passes over a trigram doesn't shift its line in tmux" {
  // Unicode 16 made ☰ two columns wide, and tmux 3.3 gives it one.
  var player = Player.started("the menu ☰☰ opens at the end")
  var was_hidden = false
  for _ in 0..30 {
    player.wait(10)
    line = player.odd_screen([("☰", "=")])[4]
    was_hidden = was_hidden or not line.contains("=")
    expect line.cut_text("end").0.char_count() == 37
  }

  expect was_hidden
}

test "a drawn-out word is shown whole, and its line stays put as a speck passes over it" {
  word = each("ข" + "ำ".repeat(20), "ह" + "ा".repeat(20))
  var player = Player.started("{word} one two three"), was_hidden = false
  for _ in 0..80 {
    player.wait(5)
    line = copy player.screen().lines()[4]
    if reading.is_hidden(player.app.game.reading.page.words[0], player.app.game.reading.specks) {
      was_hidden = true
    } else {
      expect line.replace("▓", " ").starts_with("{" ".repeat(10)}{word} ")
    }

    if line.cut_text("one") is (before, some(_)) { expect before.char_count() == 10 + 22 }
    expect line.cut_text("three").0.char_count() == 10 + 30
  }

  player.press(" ")
  expect was_hidden and player.place_of("one") == (4, 32) and player.place_of("···") == (5, 32)
}

// Each kind of character that Unicode joins to its neighbors, and some for them to join.
table Part      | text: Str {
  latin         | "k"
  digit         | "1"
  wide          | "字"
  accent        | "\u{301}"
  thai_vowel    | "\u{e33}"
  hindi_vowel   | "\u{93e}"
  consonant     | "\u{915}"
  conjunct      | "\u{94d}\u{915}"
  virama        | "\u{94d}"
  prefix        | "\u{d4e}"
  unseen_prefix | "\u{600}"
  jamo          | "\u{1100}"
  jamo_vowel    | "\u{1161}"
  syllable      | "한"
  flag_half     | "\u{1f1ec}"
  heart         | "❤"
  as_emoji      | "\u{fe0f}"
  keycap        | "\u{20e3}"
  woman         | "👩"
  skin_tone     | "\u{1f3fb}"
  joiner        | "\u{200d}"
  joined_woman  | "\u{200d}👩"
}

// Most parts come once, and the rest up to 20 times.
fn drawn_out(parts: [(Part, u8)]) -> Text {
  parts.map(((part, times)) => part.text.repeat(max(times % 40 - 19, 1))).join("")
}

// A frame's text doesn't say which column anything is in, so this writes over those cells, and
// looks for a change.
fn has_at(frame: tui.Frame, column: Int, row: Int, text: Str) -> Bool {
  var written = copy frame
  written.put(column, row, text, Style {})
  written.text() == frame.text()
}

fn with_width(text: Str) -> List<Char> {
  text.char_list().filter(char => char != ' ' and unicode.char_width(char) > 0)
}

// The parts of an emoji share their columns only if they fit in one cell.
fn may_lose_parts(word: Str) -> Bool {
  word.char_count() > 16 and ["❤", "👩", "\u{1f3fb}"].any(emoji => word.contains(emoji))
}

test "whatever letters a word has, it keeps to its own columns and loses none that take one" (
  words: List<List<(Part, u8)>>,
  moves: List<(Press, u8)>,
) {
  text = words.first_items(6).map(parts => "{drawn_out(parts.first_items(6))} | ").join("")
  var player = Player.started("{text} |".repeat(4))
  for (move, ticks) in [(Press.enter, u8(0))] + moves.first_items(4) {
    player.press(move.keys)
    for _ in 0..ticks { player.app.game.tick() }
    if player.app.game.phase != :playing { continue }

    (frame, state) = (player.frame(), player.app.game.reading)
    lines = frame.text().lines().map(line => copy line)
    for line in state.page.words.chunks_by(word => word.row) {
      row = line[0].row + 1
      if lines[row].contains("(o)") { continue }
      if not lines[row].contains("▓") and not line.any(word => may_lose_parts(word.text)) {
        expect with_width(lines[row]) == line.flat_map(word => with_width(word.text))
      }

      for word in line.filter(word => word.text == "|") {
        expect [" |", " ▓", "▓|", "▓▓"].any(cells => has_at(frame, word.column - 1, row, cells))
      }
    }
  }
}

type Columns = Int where 0 <= it <= 2

// How wide a terminal draws some of the characters that terminals disagree on. One that's set up
// for East Asian text gives two columns to é, and to a speck's ▓.
data Widths { trigram: Columns, soft_hyphen: Columns, accented: Columns, has_wide_specks: Bool }

test "each letter and speck is in its own column, however wide a terminal draws the others" (
  widths: Widths,
  moves: List<(Press, u8)>,
) {
  var player = Player.started("A ☰☰menu at the ca\u{ad}fé, née ☰ bar. ".repeat(9))
  stand_ins: List<(Text, Text)> = [
    ("☰", "=".repeat(widths.trigram)),
    ("\u{ad}", "-".repeat(widths.soft_hyphen)),
    ("é", "e".repeat(widths.accented)),
    ("▓", if widths.has_wide_specks { "##" } else { "#" }),
  ]

  for (move, ticks) in moves.first_items(8) {
    player.press(move.keys)
    for _ in 0..ticks % 16 { player.app.game.tick() }
    meant =
      player.screen().replace("☰", "☰ ").replace("▓", "#").lines().map(line => line.char_list())
    shown = player.odd_screen(stand_ins).map(line => line.char_list())
    for word in player.app.game.reading.page.words {
      for column, char in meant[word.row + 1] {
        if char is '!'..='~' { expect shown[word.row + 1][column] == char }
      }
    }
  }
}

fn Player.drawn(self) -> tui.Frame {
  if @app.list is some(list) { return stage.draw_list(list) }
  stage.draw(@app.game, @app.progress)
}

// Expects the window to have each cell of the stage, with its style, and nothing else.
fn Player.expect_stage_at(edit self, column: Size, row: Size) {
  shown = @frame()
  var meant = tui.Frame.new((shown.columns, shown.rows))
  meant.put_frame(column, row, @drawn())
  expect shown.runs() == meant.runs()
}

const odd_text = "飛蚊症 स्त्री 🇬🇧🇬🇧 👩‍🔬 \u{1f3fb} \u{93e} cafe\u{301} "

test "the window shows each cell of the stage, with its style" (
  text: Text,
  moves: List<(Press, u8)>,
) {
  var player = Player.started("{text} {odd_text}".repeat(9))
  for (move, ticks) in moves.first_items(8) {
    player.press(move.keys)
    for _ in 0..ticks % 16 { player.app.game.tick() }
    expect player.frame().runs() == player.drawn().runs()
  }
}

// How much larger than the stage a window is.
data Spare { columns: u8, rows: u8 }

test "the stage stays where its page began, in any window and after any moves or resizes" (
  text: Text,
  spare: Spare,
  moves: List<(Press, u8, Spare?)>,
) {
  var player = Player.new("{text} {odd_text}".repeat(9))
  var across = Int(spare.columns), down = Int(spare.rows), origin = (across / 2, down / 2)
  player.resize(72 + across, 21 + down)
  player.press(" ")
  player.expect_stage_at(origin.0, origin.1)
  for (move, ticks, room) in moves.first_items(8) {
    // The window may shrink as far as the stage's edges.
    if room is some(more) {
      (across, down) = (origin.0 + more.columns, origin.1 + more.rows)
      player.resize(72 + across, 21 + down)
    }

    // Between pages, it's centered again.
    if player.app.game.phase is :ready | :scored { origin = (across / 2, down / 2) }
    player.press(move.keys)
    for _ in 0..ticks % 16 { player.app.game.tick() }
    if player.app.game.phase is :ready | :scored { origin = (across / 2, down / 2) }
    player.expect_stage_at(origin.0, origin.1)
  }
}

test "the stage stays in its place with each mark, card and speck that the game can show" {
  (columns, rows) =
    each((72, 21), (73, 22), (74, 21), (72, 23), (120, 41), (1001, 24), (80, 301), (400, 120))
  text = "a\n\n".repeat(7 * 5) + "floaters everywhere and always"
  var player = Player.new(text, 6, columns, rows), seen = ""
  (column, row) = ((columns - 72) / 2, (rows - 21) / 2)
  player.expect_stage_at(column, row)
  for key in "  w a s d pr ".chars {
    player.press("{key}")
    player.expect_stage_at(column, row)
    seen.add(stage.draw(player.app.game, player.app.progress).text())
  }

  while player.app.game.reading.due_word() is some(due) {
    if not due.has(player.app.game.reading.gaze) { player.press(" ") }
    for _ in 0..6 { player.app.game.tick() }
    player.expect_stage_at(column, row)
    seen.add(stage.draw(player.app.game, player.app.progress).text())
  }

  expect ["(o)", "×", "·", "━", "~", "▓", "Paused", "The end"].all(mark => seen.contains(mark))
}

table Press | keys: Str {
  space     | " "
  enter     | "\r"
  back      | "\x1b[D"
  down      | "\x1b[B"
  glance    | "d"
  pause     | "p"
  restart   | "r"
  list      | "l"
}

test "no keys break a game" (presses: List<(Press, Bool)>) {
  var player = Player.started("{"a".repeat(52)} ".repeat(7) + "a b")
  for (press, waits) in presses.first_items(30) {
    player.press(press.keys)
    if waits { player.wait(1) }
    expect player.screen().lines().size == stage.rows
  }
}

test "L opens the list from a card or the results, just where the line of keys has it" {
  phase = each(Phase.all)
  var player = Player.in_phase(phase)
  before = player.screen()
  works = phase is :ready | :scored
  expect before.contains("L list") == works
  player.press(each("l", "L"))
  expect player.screen().contains("pages finished") == works
  if works { player.press(each("\x1b", "l")) }
  expect player.screen() == before
}

test "no other key does anything in the list, and Q quits" {
  var player = Player.in_phase(each(:ready, :scored))
  player.press("l")
  game = player.app.game
  before = player.screen()
  for code in 1..128 {
    key = "{Char(u8(code))}"
    if not "lLqQ\r\x1b\x03\x1a".contains(key) { player.press(key) }
    expect player.app.game == game and player.screen() == before
  }

  player.press("q")
  expect player.session.has_quit()
}

test "a list that's out of sight takes no keys, and comes back as it was" {
  var player = Player.in_phase(:scored)
  player.press("l")
  before = player.screen()
  player.resize(71, 21)
  player.press(each("\r", "\x1b[B", "\x1b", "l"))
  player.resize(72, 21)
  expect player.screen() == before
}

test "a long list scrolls in the smallest window, and shows none of the text" {
  text = "secret\n\n".repeat(7 * 1200)
  var player = Player.new(text)
  for page in 1001..=1040 { save_best(text, page, page - 1001) }
  player.press("l")
  (up, down, page_up, page_down) = ("\x1b[A", "\x1b[B", "\x1b[5~", "\x1b[6~")
  for (key, first, selected) in [
    (down, 1025, 1041),
    (page_up, 1008, 1024),
    (down, 1009, 1025),
    (page_up, 1001, 1008),
    (page_up, 1001, 1001),
    (up, 1001, 1001),
    (page_down, 1018, 1018),
    (up, 1017, 1017),
    (page_down, 1025, 1034),
    (page_down, 1025, 1041),
  ] {
    player.press(key)
    var meant: List<Text> = ["40 of 1200 pages finished"]
    if first > 1001 { meant.push("More above") }
    for page in first..first + 17 {
      detail = if page == 1041 { "bookmark" } else { "{page - 1001} a minute" }
      meant.push("{if page == selected { "> " } else { "" }}Page {page} {detail}")
    }

    if first < 1025 { meant.push("More below") }
    meant.push("Up/Down move Page Up/Down jump Enter open Esc or L back Q quit")
    expect squeezed_lines(player.screen()) == meant
  }
}

// What may happen between a record being damaged and the player seeing a card. A sitting that's
// replaced ends as a killed one does, with no chance to tidy up.
type Happening =
  | new_sitting
  | resize
  | lock_or_unlock
  | damage_between_sittings
  | damage_during_play
  | damage_and_kill_before_results
  | damage_at_results

fn Player.is_at_card(edit self) -> Bool { @screen().contains("L list") }

test "the first card after any damage says so, and a later sitting doesn't" (
  happenings: List<Happening>,
) {
  var rows = stage.rows, player = Player.new("a", rows: rows), lock: io.Lock? = none
  save_best("a", 1, 1, is_last_page: true)
  path = record_path("a")
  var is_untold = false, damaged = Set<List<u8>>()
  for index, happening in happenings.first_items(12) {
    junk = copy "damage {index}".bytes
    match happening {
      :resize => {
        rows = if rows == stage.rows { stage.rows - 1 } else { stage.rows }
        player.resize(stage.columns, rows)
      }
      :lock_or_unlock => if lock is none { lock = record_file.lock() } else { lock = none }
      :new_sitting => {
        is_sound = not is_untold and not damaged.has(Fs.files.get(path) else [])
        player = Player.new("a", rows: rows)
        if is_sound { expect not player.screen().contains("damaged") }
      }
      else => {
        // Nothing here overwrites damaged bytes, so the game has to keep them all.
        if damaged.has(Fs.files.get(path) else []) { continue }
        if happening != :damage_between_sittings {
          if not player.is_at_card() { continue }
          player.press("r ")
          player.wait(if happening == :damage_at_results { 4 } else { 3 })
        }

        Fs.files[path] = junk
        damaged.add(junk)
        is_untold = true
        match happening {
          :damage_during_play => player.wait(1)
          :damage_at_results => player.press("r")
          :damage_and_kill_before_results => {
            player.wait(1)
            player = Player.new("a", rows: rows)
          }
          else => player = Player.new("a", rows: rows)
        }
      }
    }

    if is_untold and player.is_at_card() {
      expect player.screen().contains(damage_warning)
      is_untold = false
    }

    player.wait(1)
    expect damaged.keys().all(kept => Fs.files.values().count(file => file == kept) == 1)
  }
}

test "a key counts a warning as seen at once, unless its card is out of sight" {
  rows = each(stage.rows, stage.rows - 1)
  Fs.files[record_path("a")] = []
  var player = Player.new("a", rows: rows)
  player.press("q")
  player = Player.new("a")
  expect player.screen().contains(damage_warning) == (rows < stage.rows)
}

type Obstacle =
  | nothing
  | denied
  | folder
  | link_to_nowhere
  | link_to_itself
  | file_for_folder
  | link_for_folder
  | no_home

// Keeps the record at this path from being read, in a way that `clear_away` can undo.
fn obstruct(obstacle: Obstacle, path: Text) {
  (record, folder): (Path, Path) = (system.any_path(path), "state/speck")
  if obstacle is :folder | :link_to_nowhere | :link_to_itself { io.remove(record) }
  if obstacle is :file_for_folder | :link_for_folder { io.remove_tree(folder) }
  match obstacle {
    :nothing => {}
    :denied => Fs.denied = [path]
    :folder => io.make_folders(record)
    :link_to_nowhere => file_details.make_symlink("gone", record)
    :link_to_itself =>
      file_details.make_symlink(system.any_path(path.cut_last('/').1 else path), record)
    :file_for_folder => io.save(folder, "")
    :link_for_folder => file_details.make_symlink("gone", folder)
    :no_home => Env.vars = Map()
  }
}

fn clear_away() {
  Fs.denied = []
  Env.vars["XDG_STATE_HOME"] = "state"
  io.remove_tree("state")
}

type WayToCard = new_sitting | restart | turn_page | list

test "a card warns just when the record can't be read, whatever is in the way" {
  (obstacle, way) = (each(Obstacle.all), each(WayToCard.all))
  for page in 1..=2 { save_best(eight, page, 999, is_last_page: page == 2) }
  [record] = Fs.files.entry_list() else panic("there's one record")

  // It's in the way, then the record is back, and then there's none.
  for round in 0..3 {
    var player = Player.new(eight)
    patience.finish_page(edit player.app.game)
    clear_away()
    if round < 2 { Fs.files[record.key] = record.value }
    if round == 0 { obstruct(obstacle, record.key) }
    match way {
      :new_sitting => player = Player.new(eight)
      :restart => player.press("r")
      :turn_page => player.press("\r")
      :list => player.press("l\r")
    }

    screen = player.screen()
    warns = screen.contains(unreadable_warning)
    expect warns == (round == 0 and obstacle != :nothing)
    expect screen.contains("Press Space") and not screen.contains("damaged")
    if not warns { expect screen.contains("Your best: 999") == (round < 2) }
  }
}
