// These tests run the real main on a fake terminal. Time is simulated, so waiting takes no time.
import sockets { FakeSignals }
import system { FakeDisk, FakeEnv, FakeLog, FakeStdin, FakeStdout }
import unix { FakeTerminal }

fn disk_with_book() -> FakeDisk {
  var disk = FakeDisk.new()
  disk.files["book.txt"] = copy "Ishmael".bytes
  disk
}

with Env = FakeEnv { vars: Map(), arguments: ["book.txt"] },
  Fs, Disk = disk_with_book(),
  Log = FakeLog.new(),
  Signals = FakeSignals.new(),
  Stdin = FakeStdin { input: [], stays_open: true },
  Stdout, Console = FakeStdout.new(),
  Terminal = FakeTerminal.new()

fn has_logged(text: Str) -> Bool { Log.lines.any(line => line.contains(text)) }

test "the file is read, q quits with the speed, and the terminal is put back" {
  run_as_written()  // If the q were lost, the program would rightly keep running.
  Stdin.after(1s, " ")
  Stdin.after(2s, "q")
  expect main() == 0 and Terminal.mode is :normal
  expect Stdout.out.contains("Ishmael")
  expect Stdout.out.ends_with("You read 1 word in 0:00.2, at 214 a minute.\n")
}

test "a window that shrinks stops the clock, which goes on when the game does" {
  run_as_written()
  Stdin.after(1s, " ")
  for (time, columns, rows) in [(1100ms, 40, 10), (5s, 80, 24)] {
    Terminal.after(time, columns, rows)
    Signals.after(time, :winch)
  }

  goes_on = each(false, true)
  if goes_on { Stdin.after(6s, " ") }
  Stdin.after(7s, "q")
  expect main() == 0 and Stdout.out.contains("Enlarge")
  expect Stdout.out.ends_with("You read 1 word in 0:00.2, at 214 a minute.\n") == goes_on
}

test "Ctrl-C isn't a success" {
  run_as_written()
  Stdin.after(1s, "\x03")
  expect main() == 130
}

test "the terminal is put back after SIGTERM" {
  run_as_written()  // If the signal were lost, the program would rightly keep running.
  Signals.after(1s, :term)
  _ = main()
  expect Terminal.mode is :normal and Signals.exit_signal == :term
}

test "it says so if there's no terminal" {
  Terminal.attached = false
  expect main() == 1 and has_logged("can't use the terminal")
}

test "it says so if the file is missing" {
  Env.arguments = ["lost.txt"]
  expect main() == 1 and has_logged("no such file")
}

test "it says so if the file has no words" {
  Fs.files["book.txt"] = copy " \n".bytes
  expect main() == 1 and has_logged("no words")
}

test "it says so if the file isn't text" {
  Fs.files["book.txt"] = [0x89, 'P', 'N', 'G', 0]
  expect main() == 1 and has_logged("isn't a text file")
}

test "a page that doesn't exist is refused" {
  (page, code, message) = each(("2", 1, "the text ends on page 1"), ("0", 2, "must be 1 or more"))
  Env.arguments = ["book.txt", "--page", page]
  expect main() == code and has_logged(message)
}

test "with no file there's an essay, which has a page for each speck" {
  run_as_written()
  Env.arguments = ["--page", "6"]
  Stdin.after(1s, " ")
  Stdin.after(2s, "qq")
  expect main() == 0 and Stdout.out.contains("Page 6")
  expect not Stdout.out.contains("You read")
}
