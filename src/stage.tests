import ./game { prose_game }
import ./patience
import ./testing/records { progress_of }
import ./testing/screens { has_line, squeezed_lines }

// Returns what's shown for a text that has no record.
fn screen_of(game: Game) -> Text { draw(game, progress_of("")).text() }

fn status_of(game: Game) -> Text { squeezed_lines(screen_of(game))[0] }

// Each page has 14 words, under the place where the first speck comes down.
const floaters = "floaters everywhere\n\n".repeat(7 * 8)

// A game, with counts of its words and ticks that are kept apart from the game's own.
type Tally { game: Game, words: Int = 0, ticks: Int = 0, hidden_ticks: Int = 0 }

fn Tally.tick(edit self) {
  due = copy @game.reading.due_word()
  @game.tick()
  @ticks += 1
  if @game.reading.due_word() != due { @words += 1 }

  // A speck can cover the bar as well, so this looks at the letters.
  if @game.phase == :playing and @game.reading.due_word() is some(word) {
    if due == word and word.has(@game.reading.gaze) {
      line = screen_of(@game).lines()[word.row + 1].char_list()
      if line[word.column..word.column + word.width].has('▓') { @hidden_ticks += 1 }
    }
  }
}

// Starts with a long look at the margin, which is on the clock but not behind a speck.
fn Tally.read_page(edit self, ticks_in_margin: Int) {
  (@words, @ticks, @hidden_ticks) = (0, 0, 0)
  @game.start()
  @game.move_eye(:glance(:top))
  for _ in 0..ticks_in_margin { @tick() }
  while @game.reading.due_word() is some(word) {
    if not word.has(@game.reading.gaze) { @game.move_eye(:forward) }
    @tick()
    pace = speed(@words, @ticks)
    expect status_of(@game)
      == "Page {@game.page_number} {@words} of 14 words {pace} wpm {clock(@ticks)}"
  }
}

fn speed(words: Int, ticks: Int) -> Int { words * 60_000 / (ticks * 40) }

fn clock(ticks: Int) -> Text {
  ms = ticks * 40
  "{ms / 60_000}:{(ms % 60_000 / 1000).zero_pad(2)}.{ms % 1000 / 100}"
}

test "the status line and the results count this page, and the total counts them all" {
  var tally = Tally { game: prose_game(floaters) }, all_ticks = 0
  for page, ticks_in_margin in [3, 1600, 40] {
    expect status_of(tally.game) == "Page {page + 1} 0 of 14 words 0:00.0"
    tally.read_page(ticks_in_margin)
    all_ticks += tally.ticks
    all_words = 14 * (page + 1)

    results = screen_of(tally.game)
    expect has_line(results, "{speed(14, tally.ticks)} words a minute")
    expect has_line(results, "14 words in {clock(tally.ticks)}")
    expect tally.hidden_ticks >= 5
    expect has_line(results, "{clock(tally.hidden_ticks)} spent behind a speck")
    total = "{all_words} words in {clock(all_ticks)}, at {speed(all_words, all_ticks)} a minute"
    expect has_line(results, "In all, {total}") == (page > 0)
    tally.game.turn_page()
  }
}

test "reading a page again shows only the new try" {
  var tally = Tally { game: prose_game(floaters) }
  tally.read_page(300)
  tally.game.restart_page()
  tally.read_page(3)
  results = screen_of(tally.game)
  expect has_line(results, "14 words in {clock(tally.ticks)}")
  expect has_line(results, "{clock(tally.hidden_ticks)} spent behind a speck")
  expect not results.contains("In all")
}

test "a new try begins with the same screen as the first did" {
  var game = prose_game("word\n\n".repeat(7 * 3), each(1, 2))
  for _ in 0..2 {
    first = screen_of(game)
    patience.finish_page(edit game)
    game.restart_page()
    expect screen_of(game) == first
    patience.finish_page(edit game)
    game.turn_page()
  }
}

test "the card before each page names the speck that it adds" {
  var game = prose_game(floaters)
  for news in [
    "The Speck in Your Eye",
    "A thread",
    "A comma",
    "A ring",
    "Twins",
    "A cobweb",
    "Every speck",
  ] {
    expect screen_of(game).contains(news) and not screen_of(game).contains("floaters")
    patience.finish_page(edit game)
    expect not screen_of(game).contains("floaters")
    game.turn_page()
  }
}

test "the instructions stay with the page that the sitting opened at" {
  var game = prose_game("word\n\n".repeat(7 * 3), 2)
  game.open_page(1)
  expect screen_of(game).contains("A blot drifts")
  patience.finish_page(edit game)
  game.turn_page()
  expect screen_of(game).contains("Rest on each word")
}

// Each remark, and the lowest speed that earns it.
const remarks: List<(Int, Text)> = [
  (0, "Waiting is slow. A sharp glance clears the way."),
  (60, "Through a glass, darkly."),
  (90, "You're finding the rhythm."),
  (120, "Sharp eyes."),
  (150, "You hardly blinked."),
]

fn earned(speed: Int) -> Text? { remarks.last_where(((lowest, _)) => lowest <= speed)?.1 }

// No word takes less than four ticks, so nobody reads more than 375 a minute.
test "the remark fits every speed" {
  for speed in 0..=375 { expect earned(speed) == remark(speed) }
}

// Reads until this many words are left, and flings away any speck that's in the way.
fn read_until(edit game: Game, words_left: Int) {
  game.start()
  while game.reading.page.words.size - game.reading.words_read > words_left {
    due = copy game.reading.due_word() else panic("words are left")
    if reading.is_hidden(due, game.reading.specks) {
      game.move_eye(:glance(:right))
      game.tick()
    }

    if not due.has(game.reading.gaze) { game.move_eye(:forward) }
    game.tick()
  }
}

test "the results have the remark for this try's speed, whatever was read before it" {
  var game = prose_game("a b c\n\n".repeat(7 * 2)), seen = Set<Int>()
  before = each("nothing", "a try", "a page")
  if before != "nothing" {
    read_until(edit game, 0)
    if before == "a try" { game.restart_page() } else { game.turn_page() }
  }

  // Each tick of waiting before the last word makes a slower try, down to a speed of 0.
  read_until(edit game, 1)
  while not seen.has(0) {
    var finished = copy game
    read_until(edit finished, 0)
    pace = speed(21, finished.reading.ticks)
    if not seen.has(pace) {
      seen.add(pace)
      results = screen_of(finished)
      expect has_line(results, pace.with_noun("word", "words") + " a minute")
      expect has_line(results, earned(pace) else panic("every speed has a remark"))
    }

    for _ in 0..if pace > 50 { 1 } else { 500 } { game.tick() }
  }

  expect [59, 60, 89, 90, 119, 120, 149, 150].all(pace => seen.has(pace))
}
