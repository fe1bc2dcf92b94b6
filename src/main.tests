// These tests run the real main on a fake terminal. Time is simulated, so waiting takes no time.
import tasks
import ./testing/fake_terminal { sent_screens }
import ./testing/records { save_best }
import ./testing/texts { eight }

with main

fn has_logged(text: Str) -> Bool { Log.lines.any(line => line.contains(text)) }

test "the file is read, q quits with the speed, and the terminal is put back" {
  run_as_written()  // If the q were lost, the program would rightly keep running.
  Stdin.after(1s, " ")
  Stdin.after(2s, "q")
  expect main() == 0 and Terminal.mode is :normal
  expect Stdout.out.contains("Ishmael")
  expect has_printed("1 word in 0:00.2, at 214 a minute", "1 of 1")
}

test "a window that shrinks stops the clock, which goes on when the game does" {
  run_as_written()
  Stdin.after(1s, " ")
  for (time, columns, rows) in [(1100ms, 40, 10), (5s, 80, 24)] {
    Terminal.after(time, columns, rows)
    Signals.after(time, :winch)
  }

  goes_on = each(false, true)
  if goes_on { Stdin.after(6s, " ") }
  Stdin.after(7s, "q")
  expect main() == 0 and Stdout.out.contains("Enlarge")
  expect has_printed("1 word in 0:00.2, at 214 a minute", "1 of 1") == goes_on
  expect Stdout.out.contains("You read") == goes_on
}

test "Ctrl-C isn't a success" {
  run_as_written()
  Stdin.after(1s, "\x03")
  expect main() == 130
}

test "the terminal is put back after SIGTERM" {
  run_as_written()  // If the signal were lost, the program would rightly keep running.
  Signals.after(1s, :term)
  _ = main()
  expect Terminal.mode is :normal and Signals.exit_signal == :term
}

test "it says so if there's no terminal" {
  Terminal.attached = false
  expect main() == 1 and has_logged("can't use the terminal")
}

test "it says so if the file is missing" {
  Env.arguments = ["lost.txt"]
  expect main() == 1 and has_logged("no such file")
}

test "it says so if the file has no words" {
  Fs.files["book.txt"] = copy " \n".bytes
  expect main() == 1 and has_logged("no words")
}

test "it says so if the file isn't text" {
  Fs.files["book.txt"] = [0x89, 'P', 'N', 'G', 0]
  expect main() == 1 and has_logged("isn't a text file")
}

test "a page that doesn't exist is refused" {
  (page, code, message) = each(("2", 1, "the text ends on page 1"), ("0", 2, "must be 1 or more"))
  Env.arguments = ["book.txt", "--page", page]
  expect main() == code and has_logged(message)
}

test "with no file there's an essay, which has a page for each speck" {
  run_as_written()
  Env.arguments = ["--page", "6"]
  Stdin.after(1s, " ")
  Stdin.after(2s, "qq")
  expect main() == 0 and Stdout.out.contains("Page 6")
  expect not Stdout.out.contains("You read")
}

// Returns the exit code. There are ten keys a second, and a dot stands for no key.
fn play_eight(keys: Str) -> u8 {
  run_as_written()
  Fs.files["book.txt"] = copy eight.bytes
  for beat, key in keys.bytes {
    if key != '.' { Stdin.after(1s + 100ms * beat, [key]) }
  }

  // If the keys don't end the game, this does, and the test fails on the exit code or the signal.
  Signals.after(2s + 100ms * keys.size, :term)
  main()
}

// These start a page and read it. A word takes 160 ms, and the glance throws the speck clear.
const three_words = " .d. ..... ."
const first_page = three_words + " . . . ."
const second_page = " ."

// What the first of those pages comes to.
const first_try = "7 words in 0:01.9, at 214 a minute"

// Returns the last screen of results, and all of the screens after it.
fn last_results() -> (Text, List<Text>) {
  shown = sent_screens()
  at = shown.find_last_where(screen => screen.contains("behind a speck")) else panic("no results")
  (shown[at], copy shown[at + 1..])
}

fn has_printed(total: Str, bookmark: Str = "2 of 2") -> Bool {
  Stdout.out.ends_with("You read {total}.\nYour bookmark is at page {bookmark}.\n")
}

test "a finished page is still in the total after R and Q" {
  expect play_eight("{first_page}rq") == 0 and Signals.exit_signal is none
  (results, later) = last_results()
  expect results.contains("7 words in 0:01.9") and results.contains("214 words a minute")
  expect ["Rest on each word", "0 of 7 words", "0:00.0"].all(text => later[0].contains(text))
  expect has_printed(first_try)
}

test "an unfinished try at the second page leaves both in the total, after Ctrl-C" {
  expect play_eight("{first_page}\r{second_page}r pr\x03") == 130
  (results, later) = last_results()
  expect results.contains("In all, 8 words in 0:02.1, at 226 a minute")
  expect later.any(screen => screen.contains("Paused") and screen.contains("0 of 1 word"))
  expect has_printed("8 words in 0:02.1, at 226 a minute", "1 of 2")
}

test "a slower try replaces a faster one" {
  in_margin = "d" + ".".repeat(49)
  expect play_eight("{first_page}r {in_margin}{first_page}q") == 0 and Signals.exit_signal is none
  (results, _) = last_results()
  expect results.contains("7 words in 0:07.0") and results.contains("59 words a minute")
  expect not results.contains("In all")
  expect has_printed("7 words in 0:07.0, at 59 a minute")
}

test "Enter after R starts the same page, and the words of that try add nothing" {
  expect play_eight("{first_page}r\r{three_words[1..]}qq") == 0 and Signals.exit_signal is none
  (_, later) = last_results()
  expect later.any(screen => screen.contains("Paused") and screen.contains("3 of 7 words"))
  expect not later.any(screen => screen.contains("Page 2"))
  expect has_printed(first_try)
}

test "an unfinished try adds nothing, however often it's restarted and however it's left" {
  (leave, code) = each(("qq", 0), ("\x03", 130), ("p\x03", 130), ("prq", 0))
  expect play_eight("{first_page}r{three_words}pr{three_words}{leave}") == code
  expect Signals.exit_signal is none and has_printed(first_try)
}

test "a finished page is still in the total after SIGTERM ends a new try" {
  _ = play_eight("{first_page}r{three_words}")
  expect Signals.exit_signal == :term and has_printed(first_try)
}

test "a signal that comes during a save doesn't lose the finish" {
  // Another game has the lock from before the page is finished until after the signal.
  _ = tasks.all(
    () => play_eight(first_page),
    () => {
      _lock = record_file.lock()
      _ = tasks.sleep(2500ms + 100ms * first_page.size)
    },
  )

  expect Signals.exit_signal == :term and has_printed(first_try)
}

test "a bookmark that's past the end opens page 1, and its row in the list opens nothing" {
  save_best(eight, 2, 100)
  expect play_eight("l\rq") == 0 and Signals.exit_signal is none
  shown = sent_screens()
  expect shown[0].contains("Page 1") and shown.any(screen => screen.contains("> Page 3"))
  expect not shown.any(screen => screen.contains("A comma"))
}

// Returns every word of a file as the game sets it, page by page. It's for text_file.tests.
pub fn words_of(bytes: [u8], layout: Layout) -> List<List<page.Word>> {
  var game = open_game(bytes, 1, layout), pages = List<List<page.Word>>()
  for number in 1..=game.count_pages() {
    game.open_page(number)
    pages.push(game.reading.page.words)
  }

  pages
}
