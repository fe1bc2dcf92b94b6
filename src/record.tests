// The text has six pages.
pub fn finish_of(page: PageNumber, speed: Size = 100) -> Finish {
  Finish { page, speed, is_last_page: page == 6 }
}

test "the bookmark follows its own page and new pages, and goes round after the last" {
  var record = Record.new()
  expect record.bookmark == 1
  for (page, bookmark) in [(1, 2), (2, 3), (3, 4), (2, 4), (5, 6), (6, 1), (6, 1), (1, 2), (4, 5)] {
    record.add(finish_of(page))
    expect record.bookmark == bookmark
  }
}

test "a speed of 0 still counts as a finish" {
  var record = Record.new()
  for page in [3, 1, 3] { record.add(finish_of(page, 0)) }
  expect record.bests.get(3) == 0 and record.bookmark == 2
}

test "each best is the fastest of that page's finishes" (tries: List<(u8, u8)>) {
  finishes = tries.map(((page, speed)) => finish_of(1 + page % 6, speed))
  var record = Record.new()
  for finish in finishes { record.add(finish) }
  for page in 1..=6 {
    speeds = finishes.filter(finish => finish.page == page).map(finish => finish.speed)
    expect record.bests.get(page) == speeds.max()
  }
}
