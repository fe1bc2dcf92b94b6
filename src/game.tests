pub fn prose_game(text: Str, page: PageNumber = 1) -> Game { Game.new(text, page, :prose) }

// Each page has seven words.
fn game_of(pages: Int) -> Game { prose_game("word\n\n".repeat(7 * pages)) }

fn Game.read_page(edit self) {
  @start()
  while @reading.due_word() is some(word) {
    if not word.has(@reading.gaze) { @move_eye(:forward) }
    @tick()
  }
}

expect prose_game(" \n") fails TooShort { pages: 0 }

test "a game can begin at any page that the text has" {
  text = "word\n\n".repeat(14) + "last"
  game = prose_game(text, 3)
  expect game.reading.page.words[0].text == "last" and game.reading.specks.size == 3
  expect prose_game(text, each(4, Int.max_value())) fails TooShort { pages: 3 }
}

test "nothing moves until the page is started" {
  var game = game_of(1)
  before = game.reading
  game.move_eye(:forward)
  game.tick()
  expect game.reading == before
}

test "each page adds a speck, up to six" {
  var game = game_of(8), counts = List<Int>()
  for _ in 0..8 {
    counts.push(game.reading.specks.size)
    game.read_page()
    game.turn_page()
  }

  expect counts == [1, 2, 3, 4, 5, 6, 6, 6]
  expect game.page_number == 8 and game.phase == :scored and game.next_page is none
}

test "each page has the specks of the one before, and keeps them when it's restarted" {
  kinds: List<Kind> = [:blot, :thread, :comma, :ring, :twins, :cobweb]
  var game = game_of(7)
  for page_number in 1..=7 {
    expect game.reading.specks.map(speck => speck.kind) == kinds.first_items(page_number)
    game.restart_page()
    game.read_page()
    expect game.reading.specks.map(speck => speck.kind) == kinds.first_items(page_number)
    game.turn_page()
  }
}

test "a page that's opened out of turn begins as it always does" {
  text = "one\n\n".repeat(7) + "two\n\n".repeat(7) + "three"
  var game = prose_game(text, each(1..=3))
  game.read_page()
  number = each(1..=3)
  game.open_page(number)
  expect game.phase == :ready and game.reading == prose_game(text, number).reading
  expect game.open_page(4) fails TooShort { pages: 3 }
}

test "the pages are counted the same from any of them" {
  expect prose_game("word\n\n".repeat(15), each(1..=3)).count_pages() == 3
}

test "verse has the same pages however they're reached, with the specks that they always have" {
  text = "word\n".repeat(15)
  var game = Game.new(text, 1, :verse)
  for (number, words) in [(1, 7), (2, 7), (3, 1)] {
    reading = Game.new(text, number, :verse).reading
    expect game.reading == reading and reading.page.words.size == words
    expect reading.specks == prose_game("word\n\n".repeat(15), number).reading.specks
    expect game.count_pages() == 3
    game.restart_page()
    game.read_page()
    game.turn_page()
  }

  game.open_page(2)
  expect game.reading == Game.new(text, 2, :verse).reading and game.total().words == 15
  expect Game.new(text, 4, :verse) fails TooShort { pages: 3 }
}

test "the total has each finished page once, with its last try" {
  var game = game_of(2)
  game.read_page()
  first_ticks = game.reading.ticks
  game.turn_page()
  expect game.total() == Score { words: 7, ticks: first_ticks }

  game.start()
  game.move_eye(:glance(:left))
  for _ in 0..500 { game.tick() }
  game.read_page()
  slow_ticks = game.reading.ticks
  game.restart_page()
  expect game.total() == Score { words: 14, ticks: first_ticks + slow_ticks }
  expect game.page_number == 2

  game.read_page()
  expect game.reading.ticks < 500
  expect game.total() == Score { words: 14, ticks: first_ticks + game.reading.ticks }
}

type Step = finish | read_part(u8) | dawdle(u8) | pause | restart | turn | open(u8)

test "the total agrees with a list of each page's latest finished try" (steps: List<Step>) {
  var game = game_of(3), finished = Map<Int, Int>(), page_number = 1, is_finished = false
  for step in steps.first_items(30) {
    match step {
      :finish => game.read_page()
      :read_part(ticks) => {
        game.start()
        for _ in 0..ticks % 40 {
          if game.reading.due_word() is some(word) and not word.has(game.reading.gaze) {
            game.move_eye(:forward)
          }

          game.tick()
        }
      }
      :dawdle(ticks) => {
        game.start()
        game.move_eye(:glance(:left))
        for _ in 0..ticks { game.tick() }
      }
      :pause => game.pause()
      :restart => game.restart_page()
      :turn => {
        game.turn_page()
        if is_finished and page_number < 3 { page_number += 1 }
      }
      :open(choice) => {
        page_number = 1 + choice % 3
        game.open_page(page_number)
      }
    }

    expect game.page_number == page_number
    is_finished = game.reading.words_read == 7
    if is_finished { finished[page_number] = game.reading.ticks }
    expect game.total() == Score { words: 7 * finished.size, ticks: finished.values().sum() }
  }
}
