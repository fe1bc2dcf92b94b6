fn reading_of(text: Str) -> Reading {
  Reading.new(Page.at(text, 0, :prose) else panic("there are words"), [])
}

fn Reading.rest(edit self, ticks: Int) {
  for _ in 0..ticks { @tick() }
}

fn Reading.look_at_word(edit self, index: Size) { @look_at(@page.words[index].middle()) }

test "a word counts on its last tick, and a longer word needs more" {
  (text, ticks) = each(("I", 4), ("word", 5), ("floater", 7), ("飛蚊症", 6))
  var reading = reading_of(text)
  reading.rest(ticks - 1)
  expect reading.words_read == 0
  reading.tick()
  expect reading.is_finished() and reading.ticks == ticks
}

test "resting on a word that isn't due does nothing" {
  var reading = reading_of("one two three")
  reading.rest(100)
  expect reading.words_read == 1
  reading.look_at_word(2)
  reading.rest(100)
  expect reading.words_read == 1
  reading.look_at_word(1)
  reading.rest(100)
  expect reading.words_read == 2
}

test "looking away starts the word again, even between two ticks" {
  var reading = reading_of("word next")
  reading.rest(4)
  reading.look_at_word(1)
  reading.look_at_word(0)
  reading.rest(4)
  expect reading.words_read == 0
  reading.tick()
  expect reading.words_read == 1
}

// The blot starts above columns 17 to 23, so it sinks onto just the last letter of this word.
fn under_the_blot() -> Reading {
  Reading.new(Page.at("floaters", 0, :prose) else panic("there are words"), [:blot])
}

test "one covered letter starts the word again, and it counts once the speck has sunk past" {
  var reading = under_the_blot()
  word = reading.page.words[0]
  reading.gaze = Cell { column: 1, row: 3 }
  while not is_hidden(word, reading.specks.map(speck => speck.drifted().drifted())) {
    reading.tick()
  }

  reading.gaze = word.middle()
  reading.tick()
  expect reading.dwell == 1

  reading.tick()
  expect reading.dwell == 0 and reading.hidden_ticks == 1
  expect not is_hidden(Word { ..word, width: 7 }, reading.specks)

  while is_hidden(word, reading.specks) { reading.tick() }
  reading.rest(5)
  expect reading.words_read == 0
  reading.tick()
  expect reading.words_read == 1
}

data Look { column: u8, row: u8, ticks: u8 }

test "after any eye movements, patience alone finishes the page" (looks: List<Look>) {
  page = Page.at("a few words\n\n{"m".repeat(52)}", 0, :prose) else panic("there are words")
  var reading = Reading.new(page, Kind.all)
  for look in looks {
    reading.look_at(Cell {
      column: Int(look.column) % field.columns,
      row: Int(look.row) % field.rows,
    })

    for _ in 0..look.ticks % 8 {
      if not reading.is_finished() { reading.tick() }
    }
  }

  while reading.due_word() is some(word) {
    reading.look_at(word.middle())
    reading.tick()
    expect reading.ticks < 20_000
  }
}
