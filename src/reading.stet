// The rules for reading one page. Time passes only by `tick`, and the eye moves only by `look_at`.
import ./field { Cell }
import ./page { Page, Word }
import ./speck { Kind, Speck }

pub const tick_time = 40ms

// `dwell` counts the ticks in a row that the eye has rested on the word that's due, with all of
// it in sight. `hidden_ticks` counts those that it has spent on that word while a speck hid some.
pub type Reading {
  pub readonly page: Page,
  pub readonly gaze: Cell,
  pub readonly specks: List<Speck>,
  pub readonly words_read: Size = 0,
  pub readonly dwell: Size = 0,
  pub readonly ticks: Size = 0,
  pub readonly hidden_ticks: Size = 0,
}
  claim @words_read <= @page.words.size
  // No way of playing gets a word for less than its full time on the clock.
  claim @page.words[..@words_read].sum(word => ticks_to_read(word)) + @dwell + @hidden_ticks
    <= @ticks

// How a page begins: nothing is read, the eye is on the first word and the specks are at rest.
pub spec fn is_unread(reading: Reading, page: Page) -> Bool {
  reading.page == page
    and reading.words_read == 0
    and reading.ticks == 0
    and page.words[0].has(reading.gaze)
    and every speck in reading.specks { speck == Speck.new(speck.kind) }
}

pub fn Reading.new(take page: Page, kinds: [Kind]) -> Reading {
  claim is_unread(result, page) and result.specks.size == kinds.size
  claim every i, kind in kinds { result.specks[i].kind == kind }

  gaze = page.words[0].middle()
  Reading { page, gaze, specks: kinds.map(kind => Speck.new(kind)) }
}

// Longer words take longer to read.
pub fn ticks_to_read(word: Word) -> Int {
  // It's 3, and one more for every two columns, rounded up.
  claim word.width <= 2 * (result - 3) <= word.width + 1

  3 + (word.width + 1) / 2
}

pub fn Reading.is_finished(self) -> Bool {
  claim result == (@due_word() is none)

  @words_read == @page.words.size
}

// Returns the only word that can count next, or none if the page is finished.
pub fn Reading.due_word(self) -> read Word? { @page.words.get(@words_read) }

pub fn is_hidden(word: Word, specks: [Speck]) -> Bool {
  claim result == not is_in_sight(word, specks)

  for column in word.column..word.column + word.width {
    if specks.any(speck => speck.covers(Cell { column, row: word.row })) { return true }
  }

  false
}

spec fn is_in_sight(word: Word, specks: [Speck]) -> Bool {
  every column in word.column..word.column + word.width {
    every speck in specks { not speck.covers(Cell { column, row: word.row }) }
  }
}

// All that an eye movement does. It never reads a word, takes one back or shifts the text.
pub spec fn is_one_look(before: Reading, after: Reading, target: Cell) -> Bool {
  after.page == before.page
    and after.words_read == before.words_read
    and after.ticks == before.ticks
    and after.hidden_ticks == before.hidden_ticks
    and after.gaze == target
    and after.dwell == (if target == before.gaze { before.dwell } else { 0 })
    and after.specks.size == before.specks.size
    and every i, speck in before.specks { after.specks[i] == speck.tugged(before.gaze, target) }
}

pub fn Reading.look_at(edit self, target: Cell) {
  claim is_one_look(old self, self, target)

  @specks = @specks.map(speck => speck.tugged(@gaze, target))
  if target != @gaze { @dwell = 0 }
  @gaze = target
}

// All that a tick does. The eye stays still, so the specks only drift.
pub spec fn is_one_tick(before: Reading, after: Reading) -> Bool {
  after.page == before.page
    and after.gaze == before.gaze
    and after.ticks == before.ticks + 1
    and after.specks.size == before.specks.size
    and (every i, speck in before.specks { after.specks[i] == speck.drifted() })
    and is_counted_fairly(before, after)
}

// Only the word that's due can count, and it does when it has had all of its ticks in a row.
spec fn is_counted_fairly(before: Reading, after: Reading) -> Bool {
  due = before.page.words.get(before.words_read) else return false
  is_in_focus = due.has(after.gaze)
  is_seen = is_in_focus and is_in_sight(due, after.specks)
  counts = is_seen and before.dwell + 1 >= ticks_to_read(due)
  after.words_read == before.words_read + (if counts { 1 } else { 0 })
    and after.dwell == (if is_seen and not counts { before.dwell + 1 } else { 0 })
    and after.hidden_ticks
      == before.hidden_ticks + (if is_in_focus and not is_seen { 1 } else { 0 })
}

pub fn Reading.tick(edit self) {
  require not @is_finished()

  claim is_one_tick(old self, self)

  @ticks += 1
  @specks = @specks.map(speck => speck.drifted())
  word = @page.words[@words_read]
  if not word.has(@gaze) {
    @dwell = 0
  } else if is_hidden(word, @specks) {
    @dwell = 0
    @hidden_ticks += 1
  } else if @dwell + 1 < ticks_to_read(word) {
    @dwell += 1
  } else {
    @words_read += 1
    @dwell = 0
  }
}
