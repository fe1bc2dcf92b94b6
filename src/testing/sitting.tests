// A Sitting is one run of the whole program, on a simulated machine that others may share.
import extra/tui
import server/scenarios { HostProcess, main_host, start_command, wait }
import ../main
import ./screens { squeezed_lines }
import ./texts { eight }

pub const up = "\x1b[A"
pub const down = "\x1b[B"

// The machine starts with just these files, and no records.
pub fn on_machine(story: fn(), files: [(Str, [u8])] = []) {
  scenarios.run(
    main.main,
    autostart: false,
    settings: ["XDG_STATE_HOME=state"],
    files: files,
    story,
  )
}

pub fn with_eight(story: fn()) { on_machine(story, [("eight.txt", eight)]) }

// `seen` is how much of the program's output the terminal has been given.
pub type Sitting { pub process: HostProcess, terminal: tui.Pane, seen: Size = 0 }

pub fn Sitting.new(arguments: Str, columns: Size = 80, rows: Size = 24) -> Sitting {
  process = start_command(arguments, has_terminal: true)
  if (columns, rows) != (80, 24) { process.resize(columns, rows) }
  wait(1s)
  Sitting { process, terminal: tui.Pane.new(columns, rows, 0) }
}

pub fn Sitting.screen(edit self) -> Text {
  output = @process.terminal_output()
  _ = @terminal.push(output.bytes[@seen..])
  @seen = output.size
  @terminal.frame(0).text()
}

pub fn Sitting.shows(edit self, text: Str) -> Bool { @screen().contains(text) }

// The wait is long enough for Esc to count as a key.
pub fn Sitting.press(self, keys: Str) {
  @process.type_text(keys)
  wait(100ms)
}

// Returns the number that the screen has just before some words.
pub fn Sitting.number_before(edit self, words: Str) -> Int {
  screen = @screen()
  (before, some(_)) = screen.cut_text(words) else panic("there's no {words} in {screen}")
  before.replace("▓", " ").words().last()?.to_int() else panic("no number is before {words}")
}

// Plays from the card to the results, and returns the speed. It glances only at the start of a slow
// try, and when a speck is in the way.
pub fn Sitting.finish(edit self, is_slow: Bool = false) -> Int {
  @press(" ")
  if is_slow {
    @press("d")
    wait(5s)
    @press(" ")
  }

  var words_read = 0
  while not @shows("behind a speck") {
    if @number_before(" of ") > words_read {
      words_read += 1
      @press(" ")
    } else if @shows("~") {
      @press("s")
      @press(" ")
    }

    wait(100ms)
  }

  @number_before(" words a minute")
}

// Returns the lines that reached the terminal, from either stream, after the screen was put back.
pub fn Sitting.quit(self) -> List<Text> {
  @press("q")
  expect @process.wait_for_exit(5s) == 0
  output = @process.terminal_output()
  printed = output.cut_text("\x1b[?1049l").1 else panic("the screen wasn't put back")
  var terminal = tui.Pane.new(200, 9, 0)
  _ = terminal.push(printed.bytes)
  terminal.frame(0).text().lines().filter(line => not line.is_blank()).map(line => copy line)
}

// Opens the list, and returns its heading and rows with one space between words.
pub fn Sitting.list(edit self) -> List<Text> {
  @press("l")
  squeezed_lines(@screen()).filter(line => not line.ends_with("Q quit"))
}

// Starts the clock, and returns the page's lines from the left edge of the text.
pub fn Sitting.page_lines(edit self) -> List<Text> {
  @press(" ")
  screen = @screen().replace("▓", " ")
  rows = screen.lines()

  // In this window, the text begins at column 14 of row 5.
  lines = List.filled_by(7, line => copy rows[5 + 2 * line].trim_end().trim_prefix(" ".repeat(14)))
  lines.filter(line => not line.is_empty())
}

// Finishes the page that a new sitting opens at, and quits. Returns the speed.
pub fn play_page(arguments: Str) -> Int {
  var sitting = Sitting(arguments)
  speed = sitting.finish()
  _ = sitting.quit()
  speed
}

// Returns the bytes of each file in the folder of records, by its path.
pub fn record_files() -> Map<Text, List<u8>> {
  var files = main_host().edit_disk(disk => copy disk.files)
  files.retain((path, _) => path.contains("state/speck/"))
  files
}
