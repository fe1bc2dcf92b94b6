// The bookmark, the bests and the total, through whole games one after another and side by side.
import file_details
import io
import system
import server/scenarios { main_host, remove_file, wait, write_file }
import ./game { prose_game }
import ./paint
import ./testing/records { record_path }
import ./testing/screens { has_line, time_on }
import ./testing/sitting { Sitting, down, on_machine, play_page, record_files, up, with_eight }
import ./testing/texts { eight, essay }

test "a copy of a text keeps its place, and an edited one starts afresh" with scenarios {
  with_eight(() => {
    var first = Sitting("eight.txt")
    speed = first.finish()
    expect not first.shows("best") and not first.shows("Not saved")
    [total, bookmark] = first.quit() else panic("two lines are printed")
    expect total.starts_with("You read 7 words in ") and total.ends_with("at {speed} a minute.")
    expect bookmark == "Your bookmark is at page 2 of 2."

    write_file("copy.txt", eight)
    var copied = Sitting("copy.txt")
    expect copied.shows("Page 2") and copied.shows("Rest on each word")
    expect copied.quit().is_empty()

    write_file("copy.txt", eight + "a")
    var edited = Sitting("copy.txt")
    expect edited.shows("Page 1") and not edited.shows("best")
  })
}

test "a best is beaten, tied and missed, and the total has the latest try" with scenarios {
  with_eight(() => {
    var sitting = Sitting("eight.txt --page 2")
    slow = sitting.finish(is_slow: true)
    expect slow < 12 and not sitting.shows("best")
    sitting.press("r")
    expect sitting.shows("Your best: {slow} a minute")
    expect sitting.finish() == 375
    expect has_line(sitting.screen(), "New best, up from {slow}") and not sitting.shows("Your best")

    var speed = 0
    for is_slow in [false, true] {
      sitting.press("r")
      speed = sitting.finish(is_slow)
      expect speed == if is_slow { slow } else { 375 }
      expect sitting.shows("Your best: 375 a minute") and not sitting.shows("New best")
    }

    [total, bookmark] = sitting.quit() else panic("two lines are printed")
    expect total.starts_with("You read 1 word in 0:05.") and total.ends_with("at {speed} a minute.")
    expect bookmark == "Your bookmark is at page 1 of 2."
  })
}

test "the card and the printed bookmark show what another game has saved since" with scenarios {
  with_eight(() => {
    var first = Sitting("eight.txt"), second = Sitting("eight.txt --page 2")
    _ = first.finish()
    expect second.finish() == 375
    first.press("\r")
    expect first.shows("A thread") and first.shows("Your best: 375 a minute")

    second.press("r")
    _ = Sitting("eight.txt").finish()
    expect second.quit().last() == "Your bookmark is at page 2 of 2."
  })
}

test "a finish that can't be saved is reported, and the exit code is as usual" with scenarios {
  with_eight(() => {
    write_file("state", "an ordinary file")
    var sitting = Sitting("eight.txt")
    speed = sitting.finish()
    expect sitting.shows("Not saved")
    sitting.press("r")
    expect sitting.shows("Your best: {speed} a minute")
    [total, reason] = sitting.quit() else panic("two lines are printed")
    expect total.starts_with("You read 7 words")
    expect reason == `speck: the record wasn't saved: "state/speck": it isn't a folder`
    expect sitting.process.stderr() == "{reason}\n"
  })
}

test "long texts that differ only in their last byte have a record each" with scenarios {
  on_machine(() => {
    lines = "a\n\n".repeat(30_000)
    write_file("first.txt", "{lines}a")
    write_file("second.txt", "{lines}b")
    _ = play_page("first.txt")

    var second = Sitting("second.txt")
    expect second.shows("Page 1") and second.list()[0] == "0 of 4286 pages finished"

    var first = Sitting("first.txt")
    expect first.shows("Page 2")
  })
}

test "a record that's deleted during a sitting starts afresh, with no warning" with scenarios {
  with_eight(() => {
    var sitting = Sitting("eight.txt")
    _ = sitting.finish()
    remove_file(record_path(eight))
    sitting.press("\r")
    expect sitting.shows("Press Space") and not sitting.shows("The record")

    sitting.press(" ")
    wait(1s)
    expect sitting.list() == ["1 of 2 pages finished", "Page 1 bookmark", "> Page 2 375 a minute"]
  })
}

test "a record that's a symbolic link isn't saved over" with scenarios {
  with_eight(() => {
    _ = play_page("eight.txt")
    link = system.any_path(record_path(eight))
    whole = io.read(link)
    io.rename(link, "state/speck/moved")
    file_details.make_symlink("moved", link)

    var sitting = Sitting("eight.txt --page 2")
    _ = sitting.finish()
    expect has_line(sitting.screen(), "Not saved")
    _ = sitting.quit()
    expect sitting.process.stderr().starts_with("speck: the record wasn't saved: ")
    expect file_details.link_target(link) == "moved".bytes
    expect io.read("state/speck/moved") == whole
  })
}

test "the essay's bookmark follows what's finished, and the list opens any of it" with scenarios {
  set_time_limit(120s)
  on_machine(() => {
    var first = Sitting(""), speeds = List<Int>()
    for page in 1..=3 {
      if page > 1 { first.press("\r") }
      speeds.push(first.finish())
    }

    expect first.quit().last() == "Your bookmark is at page 4 of 6."
    for (page, bookmark) in [(2, 4), (5, 6)] {
      var sitting = Sitting("--page {page}")
      speeds.push(sitting.finish())
      expect sitting.quit().last() == "Your bookmark is at page {bookmark} of 6."
    }

    before = record_files()
    var unfinished = Sitting("")
    unfinished.press(" ")
    wait(1s)
    expect unfinished.shows("Page 6") and unfinished.shows(" 1 of ")
    unfinished.press("q")
    expect unfinished.quit().is_empty() and record_files() == before

    var last = Sitting("")
    expect last.list() == [
      "4 of 6 pages finished",
      "Page 1 {speeds[0]} a minute",
      "Page 2 {max(speeds[1], speeds[3])} a minute",
      "Page 3 {speeds[2]} a minute",
      "Page 5 {speeds[4]} a minute",
      "> Page 6 bookmark",
    ]

    listed = last.screen()
    last.press(down)
    expect last.screen() == listed
    last.press("{up}{up}\r")
    expect last.shows("Page 3") and has_line(last.screen(), "Your best: {speeds[2]} a minute")
    specks = prose_game(essay, 3).reading.specks
    expect specks.size == 3 and last.screen().count("▓") == paint.card(specks, []).text().count("▓")

    last.press(" l")
    expect last.shows("The old doctors") and not last.shows("pages finished")
    last.press("pl")
    expect last.shows("Paused") and not last.shows("pages finished")
  })
}

test "the total has each page once, however I move between them" with scenarios {
  with_eight(() => {
    var sitting = Sitting("eight.txt")
    first_speed = sitting.finish()
    sitting.press("\r")
    expect sitting.finish() == 375
    results = sitting.screen()
    expect sitting.list().size == 3
    sitting.press("\x1b")
    expect sitting.screen() == results

    sitting.press("l{up}\r")
    expect sitting.finish(is_slow: true) < first_speed

    // Page 2 took 0.16 s, and each time is rounded down.
    in_all = time_on(sitting.screen(), after: "In all, 8 words in")
    expect [100ms, 200ms].has(in_all - time_on(sitting.screen(), after: "7 words in"))

    sitting.press("\r")
    expect sitting.finish() == 375
      and time_on(sitting.screen(), after: "In all, 8 words in") == in_all
    expect sitting.list() == [
      "2 of 2 pages finished",
      "Page 1 {first_speed} a minute bookmark",
      "> Page 2 375 a minute",
    ]
  })
}

test "three games share a record, and what they showed outlasts SIGKILL" with scenarios {
  with_eight(() => {
    var first = Sitting("eight.txt --page 2"), second = Sitting("eight.txt --page 2")
    var third = Sitting("eight.txt --page 1")
    expect first.finish() == 375
    expect second.finish(is_slow: true) < 375
      and has_line(second.screen(), "Your best: 375 a minute")
    speed = third.finish()
    expect first.list()[0] == "2 of 2 pages finished"
    first.press("l")
    for process in [first.process, second.process, third.process] { process.signal(:kill) }

    var next = Sitting("eight.txt")
    expect next.shows("Page 2")
    expect next.list()
      == ["2 of 2 pages finished", "Page 1 {speed} a minute", "> Page 2 375 a minute bookmark"]
  })
}

test "the next save that works includes a finish that wasn't saved" with scenarios {
  with_eight(() => {
    write_file("state", "an ordinary file")
    var sitting = Sitting("eight.txt")
    speed = sitting.finish()
    expect sitting.shows("Not saved")
    expect sitting.list()
      == ["1 of 2 pages finished", "> Page 1 {speed} a minute", "Page 2 bookmark"]

    remove_file("state")
    write_file("state/other", "")
    sitting.press("l\r")
    expect sitting.finish() == 375 and not sitting.shows("Not saved")
    expect sitting.quit().last() == "Your bookmark is at page 1 of 2."
    expect sitting.process.stderr() == ""

    var next = Sitting("eight.txt")
    expect next.list()[1..] == ["> Page 1 {speed} a minute bookmark", "Page 2 375 a minute"]
  })
}

test "if only the first finish was saved, leaving gives its bookmark and the reason"
    with scenarios {
  with_eight(() => {
    var sitting = Sitting("eight.txt")
    _ = sitting.finish()
    main_host().edit_disk(disk => disk.free_bytes = 0)
    sitting.press("\r")
    _ = sitting.finish()
    [_, bookmark, reason] = sitting.quit() else panic("three lines are printed")
    expect bookmark == "Your bookmark is at page 2 of 2." and reason.contains("wasn't saved")
  })
}
