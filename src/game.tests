// Each page has seven words.
fn game_of(pages: Int) -> Game { Game.new("word\n\n".repeat(7 * pages)) }

fn Game.read_page(edit self) {
  @start()
  while @reading.due_word() is some(word) {
    if not word.has(@reading.gaze) { @move_eye(:forward) }
    @tick()
  }
}

expect Game.new(" \n") fails TooShort { pages: 0 }

test "a game can begin at any page that the text has" {
  text = "word\n\n".repeat(14) + "last"
  game = Game.new(text, 3)
  expect game.reading.page.words[0].text == "last" and game.reading.specks.size == 3
  expect Game.new(text, each(4, Int.max_value())) fails TooShort { pages: 3 }
}

test "nothing moves until the page is started" {
  var game = game_of(1)
  before = game.reading
  game.move_eye(:forward)
  game.tick()
  expect game.reading == before
}

test "each page adds a speck, up to six" {
  var game = game_of(8), counts = List<Int>()
  for _ in 0..8 {
    counts.push(game.reading.specks.size)
    game.read_page()
    game.turn_page()
  }

  expect counts == [1, 2, 3, 4, 5, 6, 6, 6]
  expect game.page_number == 8 and game.phase == :scored and game.next_page is none
}

test "the total has each finished page once, with its last try" {
  var game = game_of(2)
  game.read_page()
  first_ticks = game.reading.ticks
  game.turn_page()
  expect game.total() == Score { words: 7, ticks: first_ticks }

  game.start()
  game.move_eye(:glance(:left))
  for _ in 0..500 { game.tick() }
  game.read_page()
  game.restart_page()
  expect game.total() == Score { words: 7, ticks: first_ticks } and game.page_number == 2

  game.read_page()
  expect game.reading.ticks < 500
  expect game.total() == Score { words: 14, ticks: first_ticks + game.reading.ticks }
}
