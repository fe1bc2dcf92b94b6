fn reading_of(text: Str) -> Reading { Reading.new(Page.at(text, 0) else panic("there are words")) }

fn Reading.rest(edit self, ticks: Int) {
  for _ in 0..ticks { @tick() }
}

fn Reading.look_at_word(edit self, index: Size) { @look_at(@page.words[index].middle()) }

test "a word counts on its last tick, and a longer word needs more" {
  (text, ticks) = each(("I", 4), ("word", 5), ("floater", 7), ("飛蚊症", 6))
  var reading = reading_of(text)
  reading.rest(ticks - 1)
  expect reading.words_read == 0
  reading.tick()
  expect reading.is_finished() and reading.ticks == ticks
}

test "resting on a word that isn't due does nothing" {
  var reading = reading_of("one two three")
  reading.rest(100)
  expect reading.words_read == 1
  reading.look_at_word(2)
  reading.rest(100)
  expect reading.words_read == 1
  reading.look_at_word(1)
  reading.rest(100)
  expect reading.words_read == 2
}

test "looking away starts the word again, even between two ticks" {
  var reading = reading_of("word next")
  reading.rest(4)
  reading.look_at_word(1)
  reading.look_at_word(0)
  reading.rest(4)
  expect reading.words_read == 0
  reading.tick()
  expect reading.words_read == 1
}
