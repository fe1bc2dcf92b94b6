// The list of finished pages: first its rules, and then its keys and its screen.
import ./game { Phase }
import ./record { Finish }
import ./record_file
import ./testing/records { save_best }
import ./testing/screens { squeezed_lines }
import ./view { Player }

with record_file

fn record_of(pages: [Int]) -> Record {
  var record = Record.new()
  for page in pages { record.add(Finish { page, speed: 100, is_last_page: false }) }
  record
}

test "the list has the finished pages and the bookmark's, once each and in order" {
  expect PageList.new(record_of([]), 20, 1).pages.value == [1]
  expect PageList.new(record_of([10, 2, 4]), 20, 1).pages.value == [2, 4, 5, 10]
  expect PageList.new(record_of([10, 9]), 20, 1).pages.value == [9, 10]
}

test "the selection starts on the open page if that's listed, or else on the bookmark" {
  (open_page, selected) = each((2, 2), (10, 10), (5, 5), (3, 5))
  expect PageList.new(record_of([10, 2, 4]), 20, open_page).selected_page() == selected
}

test "the selection stops at the ends, and stays on a screen that's as full as it can be" (
  finished: u8,
  start: u8,
  steps: List<Step>,
) {
  last = Int(finished) + 1
  var page = 1 + Int(start) % last
  var list = PageList.new(record_of(List.filled_by(finished, index => index + 1)), 300, page)
  for step in steps {
    list.move(step)
    page = match step {
      :up => max(page - 1, 1)
      :down => min(page + 1, last)
      :page_up => max(page - 17, 1)
      :page_down => min(page + 17, last)
    }

    expect list.selected_page() == page
    expect list.visible_pages().has(page) and list.visible_pages().size == min(last, 17)
  }
}

test "L opens the list from a card or the results, just where the line of keys has it" {
  phase = each(Phase.all)
  var player = Player.in_phase(phase)
  before = player.screen()
  works = phase is :ready | :scored
  expect before.contains("L list") == works
  player.press(each("l", "L"))
  expect player.screen().contains("pages finished") == works
  if works { player.press(each("\x1b", "l")) }
  expect player.screen() == before
}

test "no other key does anything in the list, and Q quits" {
  var player = Player.in_phase(each(:ready, :scored))
  player.press("l")
  game = player.app.game
  before = player.screen()
  for code in 1..128 {
    key = "{Char(u8(code))}"
    if not "lLqQ\r\x1b\x03\x1a".contains(key) { player.press(key) }
    expect player.app.game == game and player.screen() == before
  }

  player.press("q")
  expect player.session.has_quit()
}

test "a list that's out of sight takes no keys, and comes back as it was" {
  var player = Player.in_phase(:scored)
  player.press("l")
  before = player.screen()
  player.resize(71, 21)
  player.press(each("\r", "\x1b[B", "\x1b", "l"))
  player.resize(72, 21)
  expect player.screen() == before
}

test "a long list scrolls in the smallest window, and shows none of the text" {
  text = "secret\n\n".repeat(7 * 1200)
  var player = Player.new(text)
  for page in 1001..=1040 { save_best(text, page, page - 1001) }
  player.press("l")
  (up, down, page_up, page_down) = ("\x1b[A", "\x1b[B", "\x1b[5~", "\x1b[6~")
  for (key, first, selected) in [
    (down, 1025, 1041),
    (page_up, 1008, 1024),
    (down, 1009, 1025),
    (page_up, 1001, 1008),
    (page_up, 1001, 1001),
    (up, 1001, 1001),
    (page_down, 1018, 1018),
    (up, 1017, 1017),
    (page_down, 1025, 1034),
    (page_down, 1025, 1041),
  ] {
    player.press(key)
    var meant: List<Text> = ["40 of 1200 pages finished"]
    if first > 1001 { meant.push("More above") }
    for page in first..first + 17 {
      detail = if page == 1041 { "bookmark" } else { "{page - 1001} a minute" }
      meant.push("{if page == selected { "> " } else { "" }}Page {page} {detail}")
    }

    if first < 1025 { meant.push("More below") }
    meant.push("Up/Down move Page Up/Down jump Enter open Esc or L back Q quit")
    expect squeezed_lines(player.screen()) == meant
  }
}
