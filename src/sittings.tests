// These tests run whole games, one after another and side by side, on a simulated machine.
import extra/tui
import server/scenarios { HostProcess, main_host, remove_file, start_command, wait, write_file }
import ./main

// Its first page has seven words, and its second has one.
const eight = "a\n\n".repeat(8)

fn with_eight(story: fn()) {
  files: [(Str, [u8])] = [("eight.txt", eight)]
  scenarios.run(
    main.main,
    autostart: false,
    settings: ["XDG_STATE_HOME=state"],
    files: files,
    story,
  )
}

// `seen` is how much of the program's output the terminal has been given.
type Sitting { process: HostProcess, terminal: tui.Pane, seen: Size = 0 }

fn Sitting.new(arguments: Str) -> Sitting {
  process = start_command(arguments, has_terminal: true)
  wait(1s)
  Sitting { process, terminal: tui.Pane.new(80, 24, 0) }
}

fn Sitting.screen(edit self) -> Text {
  output = @process.terminal_output()
  _ = @terminal.push(output.bytes[@seen..])
  @seen = output.size
  @terminal.frame(0).text()
}

fn Sitting.shows(edit self, text: Str) -> Bool { @screen().contains(text) }

// A speck may be floating beside the line.
fn Sitting.has_line(edit self, text: Str) -> Bool {
  @screen().lines().any(line => line.replace("▓", " ").trim() == text)
}

// The wait is long enough for Esc to count as a key.
fn Sitting.press(self, keys: Str) {
  @process.type_text(keys)
  wait(100ms)
}

// Returns the number that the screen has just before some words.
fn Sitting.number_before(edit self, words: Str) -> Int {
  screen = @screen()
  (before, some(_)) = screen.cut_text(words) else panic("there's no {words} in {screen}")
  before.replace("▓", " ").words().last()?.to_int() else panic("no number is before {words}")
}

// Plays from the card to the results, with no glance unless it's slow. Returns the speed.
fn Sitting.finish(edit self, is_slow: Bool = false) -> Int {
  @press(" ")
  if is_slow {
    @press("d")
    wait(5s)
    @press(" ")
  }

  var words_read = 0
  while not @shows("behind a speck") {
    if @number_before(" of ") > words_read {
      words_read += 1
      @press(" ")
    }

    wait(200ms)
  }

  @number_before(" words a minute")
}

// Returns the lines that reached the terminal, from either stream, after the screen was put back.
fn Sitting.quit(self) -> List<Text> {
  @press("q")
  expect @process.wait_for_exit(5s) == 0
  output = @process.terminal_output()
  printed = output.cut_text("\x1b[?1049l").1 else panic("the screen wasn't put back")
  var terminal = tui.Pane.new(200, 9, 0)
  _ = terminal.push(printed.bytes)
  terminal.frame(0).text().lines().filter(line => not line.is_blank()).map(line => copy line)
}

// Returns the bytes of each file in the folder of records, by its path.
fn records() -> Map<Text, List<u8>> {
  var files = main_host().edit_disk(disk => copy disk.files)
  files.retain((path, _) => path.contains("state/speck/"))
  files
}

test "a copy of a text keeps its place, and an edited one starts afresh" with scenarios {
  with_eight(() => {
    var first = Sitting("eight.txt")
    speed = first.finish()
    expect not first.shows("best") and not first.shows("Not saved")
    [total, bookmark] = first.quit() else panic("two lines are printed")
    expect total.starts_with("You read 7 words in ") and total.ends_with("at {speed} a minute.")
    expect bookmark == "Your bookmark is at page 2 of 2."

    write_file("copy.txt", eight)
    var copied = Sitting("copy.txt")
    expect copied.shows("Page 2") and copied.shows("Rest on each word")
    expect copied.quit().is_empty()

    write_file("copy.txt", eight + "a")
    var edited = Sitting("copy.txt")
    expect edited.shows("Page 1") and not edited.shows("best")
  })
}

test "a best is beaten, tied and missed, and the total has the latest try" with scenarios {
  with_eight(() => {
    var sitting = Sitting("eight.txt --page 2")
    slow = sitting.finish(is_slow: true)
    expect slow < 12 and not sitting.shows("best")
    sitting.press("r")
    expect sitting.shows("Your best: {slow} a minute")
    expect sitting.finish() == 375
    expect sitting.has_line("New best, up from {slow}") and not sitting.shows("Your best")

    var speed = 0
    for is_slow in [false, true] {
      sitting.press("r")
      speed = sitting.finish(is_slow)
      expect speed == if is_slow { slow } else { 375 }
      expect sitting.shows("Your best: 375 a minute") and not sitting.shows("New best")
    }

    [total, bookmark] = sitting.quit() else panic("two lines are printed")
    expect total.starts_with("You read 1 word in 0:05.") and total.ends_with("at {speed} a minute.")
    expect bookmark == "Your bookmark is at page 1 of 2."
  })
}

test "the card and the printed bookmark show what another game has saved since" with scenarios {
  with_eight(() => {
    var first = Sitting("eight.txt"), second = Sitting("eight.txt --page 2")
    _ = first.finish()
    expect second.finish() == 375
    first.press("\r")
    expect first.shows("A thread") and first.shows("Your best: 375 a minute")

    second.press("r")
    _ = Sitting("eight.txt").finish()
    expect second.quit().last() == "Your bookmark is at page 2 of 2."
  })
}

test "a finish that can't be saved is reported, and the exit code is as usual" with scenarios {
  with_eight(() => {
    write_file("state", "an ordinary file")
    var sitting = Sitting("eight.txt")
    speed = sitting.finish()
    expect sitting.shows("Not saved")
    sitting.press("r")
    expect sitting.shows("Your best: {speed} a minute")
    [total, reason] = sitting.quit() else panic("two lines are printed")
    expect total.starts_with("You read 7 words")
    expect reason == `speck: the record wasn't saved: "state/speck": it isn't a folder`
    expect sitting.process.stderr() == "{reason}\n"
  })
}

// Cuts the only record to half its length, and returns its path and what's left of it.
fn cut_record() -> (Text, List<u8>) {
  [file] = records().entry_list() else panic("there's one record")
  half = copy file.value[..file.value.size / 2]
  write_file(file.key, half)
  (file.key, half)
}

test "a damaged record is kept, and the text starts afresh with a card that says so"
    with scenarios {
  with_eight(() => {
    var first = Sitting("eight.txt")
    _ = first.finish()
    _ = first.quit()
    (path, half) = cut_record()

    var next = Sitting("eight.txt")
    expect next.shows("Page 1") and next.shows("record was damaged") and not next.shows("best")
    expect next.shows("The Speck in Your Eye") and next.shows("Press Space")
    _ = next.finish()
    expect not next.shows("damaged") and not next.shows("best")
    expect records().size == 2 and records().has(path) and records().values().has(half)

    var last = Sitting("eight.txt")
    expect last.shows("Page 2") and not last.shows("damaged")
  })
}

test "damage that a finish finds is reported until the clock is next started" with scenarios {
  with_eight(() => {
    var sitting = Sitting("eight.txt")
    _ = sitting.finish()
    _ = cut_record()
    sitting.press("\r")
    _ = sitting.finish()
    expect sitting.shows("record was damaged") and not sitting.shows("Not saved")
    sitting.press("r")
    expect sitting.shows("record was damaged")
    _ = sitting.finish()
    expect not sitting.shows("damaged")
  })
}
