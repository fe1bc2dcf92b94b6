// The warnings that a record was damaged, and then that it can't be read. progress.DamageWarning
// tells the life of the first.
import io
import sim
import tasks
import server/scenarios { main_host, run_command, wait, write_file }
import ./main { book }
import ./record { Record, finish_of }
import ./record_file
import ./stage
import ./testing/fake_terminal { Stalling, sent_screens }
import ./testing/records {
  Obstacle, clear_away, damage_record, obstruct, put_folder_for_record, record_path, save_best,
  started_progress,
}
import ./testing/screens { has_line, squeezed_lines }
import ./testing/sitting { Sitting, play_page, record_files, up, with_eight }
import ./testing/texts { damage_warning, eight, unreadable_warning }
import ./view { Player }

test "a damaged record is kept, and the text starts afresh with a card that says so"
    with scenarios {
  with_eight(() => {
    _ = play_page("eight.txt")
    (path, cut) = (record_path(eight), damage_record(eight))

    // A game that shows no card leaves the damage for one that does.
    expect run_command("eight.txt").exit_code == 1
    expect run_command("eight.txt --page 3", has_terminal: true).exit_code == 1

    var next = Sitting("eight.txt")
    expect next.shows("Page 1") and next.shows(damage_warning) and not next.shows("best")
    expect next.shows("The Speck in Your Eye") and next.shows("Press Space")
    _ = next.finish()
    expect not next.shows("damaged") and not next.shows("best")
    expect record_files().size == 2
      and record_files().has(path)
      and record_files().values().has(cut)

    var last = Sitting("eight.txt")
    expect last.shows("Page 2") and not last.shows("damaged")
  })
}

test "damage that a finish finds is reported until the clock is next started" with scenarios {
  with_eight(() => {
    var sitting = Sitting("eight.txt")
    _ = sitting.finish()
    _ = damage_record(eight)
    sitting.press("\r")
    _ = sitting.finish()
    expect sitting.shows(damage_warning) and not sitting.shows("Not saved")
    sitting.press("r")
    expect sitting.shows(damage_warning)
    _ = sitting.finish()
    expect not sitting.shows("damaged")
  })
}

test "damage that's found in a window too small for a card is reported by the next game"
    with scenarios {
  is_killed = each(false, true)
  with_eight(() => {
    _ = play_page("eight.txt")
    cut = damage_record(eight)

    var small = Sitting("eight.txt", rows: 20)
    expect small.shows("Enlarge the window")
    expect not small.process.terminal_output().contains("damaged")
    if is_killed { small.process.signal(:kill) } else { _ = small.quit() }

    var next = Sitting("eight.txt")
    expect next.shows("Page 1")
      and has_line(next.screen(), damage_warning)
      and not next.shows("best")
    _ = next.quit()

    var last = Sitting("eight.txt")
    expect last.shows("Press Space") and not last.shows("The record")
    expect record_files() == Map.of_pairs([("{record_path(eight)}.damaged-1", cut)])
  })
}

test "damage that only the list has found is left for the next game's card" with scenarios {
  with_eight(() => {
    _ = play_page("eight.txt")
    var first = Sitting("eight.txt")
    _ = damage_record(eight)
    _ = Sitting("eight.txt", rows: 20).quit()
    expect first.list()[0] == "0 of 2 pages finished"
    wait(1s)
    _ = first.quit()

    var next = Sitting("eight.txt")
    expect next.shows("Page 1") and has_line(next.screen(), damage_warning)
  })
}

test "the first card reports damage even if the folder stays locked, and the record is left alone"
    with main {
  run_as_written()
  save_best(book, 1, 100, is_last_page: true)
  _ = damage_record(book)
  before = copy Fs.files

  _lock = record_file.lock()
  Stdin.after(10s, "q")
  expect main.main() == 0 and Fs.files == before
  expect sent_screens()[0].contains(damage_warning)
}

test "a warning of damage that a stalled terminal held up to the end is left for the next game"
    with main {
  run_as_written()
  save_best(book, 1, 100, is_last_page: true)
  _ = damage_record(book)
  path = record_path(book)
  (start, goes_on) = (Clock.monotonic(), each(false, true))
  Signals.after(5s, :term)
  terminal = Stalling { stalls: [(start, start + if goes_on { 3s } else { 1h })] }
  with Stdout = terminal { _ = main.main() }
  expect Fs.files.has(if goes_on { "{path}.damaged-1" } else { "{path}.damaged" })
}

// What may happen between a record being damaged and the player seeing a card. A sitting that's
// replaced ends as a killed one does, with no chance to tidy up.
type Happening =
  | new_sitting
  | resize
  | lock_or_unlock
  | damage_between_sittings
  | damage_during_play
  | damage_and_kill_before_results
  | damage_at_results

fn Player.is_at_card(edit self) -> Bool { @screen().contains("L list") }

test "the first card after any damage says so, and a later sitting doesn't" (
  happenings: List<Happening>,
) with record_file {
  var rows = stage.rows, player = Player.new("a", rows: rows), lock: io.Lock? = none
  save_best("a", 1, 1, is_last_page: true)
  path = record_path("a")
  var is_untold = false, damaged = Set<List<u8>>()
  for index, happening in happenings.first_items(12) {
    junk = copy "damage {index}".bytes
    match happening {
      :resize => {
        rows = if rows == stage.rows { stage.rows - 1 } else { stage.rows }
        player.resize(stage.columns, rows)
      }
      :lock_or_unlock => if lock is none { lock = record_file.lock() } else { lock = none }
      :new_sitting => {
        is_sound = not is_untold and not damaged.has(Fs.files.get(path) else [])
        player = Player.new("a", rows: rows)
        if is_sound { expect not player.screen().contains("damaged") }
      }
      else => {
        // Nothing here overwrites damaged bytes, so the game has to keep them all.
        if damaged.has(Fs.files.get(path) else []) { continue }
        if happening != :damage_between_sittings {
          if not player.is_at_card() { continue }
          player.press("r ")
          player.wait(if happening == :damage_at_results { 4 } else { 3 })
        }

        Fs.files[path] = junk
        damaged.add(junk)
        is_untold = true
        match happening {
          :damage_during_play => player.wait(1)
          :damage_at_results => player.press("r")
          :damage_and_kill_before_results => {
            player.wait(1)
            player = Player.new("a", rows: rows)
          }
          else => player = Player.new("a", rows: rows)
        }
      }
    }

    if is_untold and player.is_at_card() {
      expect player.screen().contains(damage_warning)
      is_untold = false
    }

    player.wait(1)
    expect damaged.keys().all(kept => Fs.files.values().count(file => file == kept) == 1)
  }
}

test "a key counts a warning as seen at once, unless its card is out of sight" with record_file {
  rows = each(stage.rows, stage.rows - 1)
  Fs.files[record_path("a")] = []
  var player = Player.new("a", rows: rows)
  player.press("q")
  player = Player.new("a")
  expect player.screen().contains(damage_warning) == (rows < stage.rows)
}

test "each damaged record is moved aside under a name of its own" with record_file {
  save_best(book, 1, 100)
  path = record_path(book)
  for damaged in ["", "first", "second"] {
    Fs.files[path] = copy damaged.bytes
    var progress = started_progress(book)
    expect progress.damage_warning == :unseen and progress.record() == Record.new()
    progress.mark_damage_seen()
    expect started_progress(book).damage_warning == :absent
  }

  aside = [1, 2, 3].map(number => Fs.files["{path}.damaged-{number}"].utf8_lossy())
  expect aside == ["", "first", "second"] and Fs.files.size == 3
}

test "a record that's damaged during a sitting is moved aside by the next save" with record_file {
  save_best(book, 1, 100)
  path = record_path(book)
  var progress = started_progress(book)
  Fs.files[path] = copy "damaged".bytes
  progress.add(finish_of(1, 50))
  expect progress.damage_warning == :unseen
  expect progress.best_before is none and progress.failure is none
  progress.mark_damage_seen()
  expect started_progress(book).best(1) == 50 and Fs.files["{path}.damaged-1"] == "damaged".bytes
}

test "a damaged record that can't be moved isn't saved over" with record_file {
  save_best(book, 1, 100)
  path = record_path(book)
  Fs.files[path] = copy "damaged".bytes
  Fs.denied = ["{path}.damaged"]
  var progress = started_progress(book)
  progress.add(finish_of(1, 50))
  expect progress.damage_warning == :unseen and progress.failure is not none
  expect Fs.files[path] == "damaged".bytes
}

test "games that find the same damage keep its bytes, and don't move each other's new record"
    with record_file {
  save_best(book, 1, 100)
  Fs.files[record_path(book)] = copy "damaged".bytes
  were_saved = simulate(() => tasks.map_index(3, game => {
    var progress = started_progress(book)
    progress.add(finish_of(2 + game, 200))
    progress.failure is none
  }))

  expect Fs.files.values().has(copy "damaged".bytes)
  for game, was_saved in were_saved {
    if was_saved { expect started_progress(book).best(2 + game) == 200 }
  }
}

test "a power cut as damage is set aside loses neither its bytes nor its warning" with record_file {
  save_best(book, 1, 100)
  path = record_path(book)
  var progress = started_progress(book)
  Fs.files[path] = copy "damaged".bytes
  Disk.power_loss_after = each(0..10)
  progress.add(finish_of(1, 50))
  Disk.restart(each(0..10))
  expect started_progress(book).damage_warning == :unseen
    and Fs.files.values().has(copy "damaged".bytes)
}

test "the card warns of a record that can't be read, until it can be" with scenarios {
  with_eight(() => {
    var first = Sitting("eight.txt")
    expect first.shows("Press Space") and not first.shows("The record")
    speed = first.finish()
    _ = first.quit()
    [record] = record_files().entry_list() else panic("there's one record")
    put_folder_for_record(eight)

    var next = Sitting("eight.txt")
    expect has_line(next.screen(), unreadable_warning)
    expect next.shows("Page 1") and not next.shows("damaged") and record_files().is_empty()

    main_host().edit_disk(disk => _ = disk.folders.swap_remove(record.key))
    write_file(record.key, record.value)
    next.press("l{up}\r")
    expect next.shows("Page 1") and has_line(next.screen(), "Your best: {speed} a minute")
    expect not next.shows("The record")
  })
}

test "with --page, the first card has the best or the warning before any key is pressed"
    with scenarios {
  with_eight(() => {
    speed = play_page("eight.txt")
    var second = Sitting("eight.txt --page 1")
    expect has_line(second.screen(), "Your best: {speed} a minute")
    _ = second.quit()

    put_folder_for_record(eight)
    var third = Sitting("eight.txt --page 2")
    expect has_line(third.screen(), unreadable_warning)
  })
}

test "the instructions and both warnings fit on a card in the smallest window" with scenarios {
  with_eight(() => {
    _ = play_page("eight.txt")
    _ = damage_record(eight)
    _ = Sitting("eight.txt", rows: 20).quit()
    put_folder_for_record(eight)

    var next = Sitting("eight.txt", columns: 72, rows: 21)
    expect squeezed_lines(next.screen().replace("▓", " "))[1..] == [
      "The Speck in Your Eye",
      "Rest on each word until its bar fills, then press Space.",
      "A floater follows your gaze, and hides what you need.",
      "Glance at a margin with W, A, S or D to fling it away,",
      "and snap back with Space before it catches up.",
      "The farther the margin, the harder the fling.",
      damage_warning,
      unreadable_warning,
      "Press Space to start the clock",
      "Space start L list Q quit",
    ]
  })
}

type WayToCard = new_sitting | restart | turn_page | list

test "a card warns just when the record can't be read, whatever is in the way" with record_file {
  (obstacle, way) = (each(Obstacle.all), each(WayToCard.all))
  for page in 1..=2 { save_best(eight, page, 999, is_last_page: page == 2) }
  [record] = Fs.files.entry_list() else panic("there's one record")

  // It's in the way, then the record is back, and then there's none.
  for round in 0..3 {
    var player = Player.new(eight)
    player.skip_to_results()
    clear_away()
    if round < 2 { Fs.files[record.key] = record.value }
    if round == 0 { obstruct(obstacle, eight) }
    match way {
      :new_sitting => player = Player.new(eight)
      :restart => player.press("r")
      :turn_page => player.press("\r")
      :list => player.press("l\r")
    }

    screen = player.screen()
    warns = screen.contains(unreadable_warning)
    expect warns == (round == 0 and obstacle != :nothing)
    expect screen.contains("Press Space") and not screen.contains("damaged")
    if not warns { expect screen.contains("Your best: 999") == (round < 2) }
  }
}
