// The rules for reading one page. Time passes only by `tick`, and the eye moves only by `look_at`.
import ./field { Cell }
import ./page { Page, Word }
import ./speck { Kind, Speck }

pub const tick_time = 40ms

// `dwell` counts the ticks in a row that the eye has rested on the word that's due, with all of
// it in sight. `hidden_ticks` counts those that it has spent on that word while a speck hid some.
pub type Reading {
  pub readonly page: Page,
  pub readonly gaze: Cell,
  pub readonly specks: List<Speck>,
  pub readonly words_read: Size = 0,
  pub readonly dwell: Size = 0,
  pub readonly ticks: Size = 0,
  pub readonly hidden_ticks: Size = 0,
}
  claim @words_read <= @page.words.size
  // No way of playing gets a word for less than its full time on the clock.
  claim @page.words[..@words_read].sum(word => ticks_to_read(word)) + @dwell + @hidden_ticks
    <= @ticks

pub fn Reading.new(take page: Page, kinds: [Kind]) -> Reading {
  claim result.page == page and result.words_read == 0 and result.ticks == 0

  gaze = page.words[0].middle()
  Reading { page, gaze, specks: kinds.map(kind => Speck.new(kind)) }
}

// Longer words take longer to read.
pub fn ticks_to_read(word: Word) -> Int { 3 + (word.width + 1) / 2 }

pub fn Reading.is_finished(self) -> Bool { @words_read == @page.words.size }

// Returns the only word that can count next, or none if the page is finished.
pub fn Reading.due_word(self) -> read Word? { @page.words.get(@words_read) }

pub fn is_hidden(word: Word, specks: [Speck]) -> Bool {
  claim result == not is_in_sight(word, specks)

  for column in word.column..word.column + word.width {
    if specks.any(speck => speck.covers(Cell { column, row: word.row })) { return true }
  }

  false
}

spec fn is_in_sight(word: Word, specks: [Speck]) -> Bool {
  every column in word.column..word.column + word.width {
    every speck in specks { not speck.covers(Cell { column, row: word.row }) }
  }
}

pub fn Reading.look_at(edit self, target: Cell) {
  // Moving the eye never reads a word, takes one back or shifts the text.
  claim @words_read == old @words_read and @ticks == old @ticks and @page == old @page
  claim @gaze == target and @dwell == if target == old @gaze { old @dwell } else { 0 }
  claim @specks.size == old @specks.size
  claim every i in 0..@specks.size { @specks[i] == (old @specks)[i].tugged(old @gaze, target) }

  @specks = @specks.map(speck => speck.tugged(@gaze, target))
  if target != @gaze { @dwell = 0 }
  @gaze = target
}

pub fn Reading.tick(edit self) {
  require not @is_finished()

  claim @page == old @page and @gaze == old @gaze and @ticks == old @ticks + 1
  claim @specks.size == old @specks.size
  claim every i in 0..@specks.size { @specks[i] == (old @specks)[i].drifted() }

  // Only the word that's due can count, and it does when it has had all of its ticks in a row.
  spec due = (old @page).words[old @words_read]
  claim if not (due.has(@gaze) and is_in_sight(due, @specks)) {
    @words_read == old @words_read and @dwell == 0
  } else if old @dwell + 1 < ticks_to_read(due) {
    @words_read == old @words_read and @dwell == old @dwell + 1
  } else {
    @words_read == old @words_read + 1 and @dwell == 0
  }

  @ticks += 1
  @specks = @specks.map(speck => speck.drifted())
  word = @page.words[@words_read]
  if not word.has(@gaze) {
    @dwell = 0
  } else if is_hidden(word, @specks) {
    @dwell = 0
    @hidden_ticks += 1
  } else if @dwell + 1 < ticks_to_read(word) {
    @dwell += 1
  } else {
    @words_read += 1
    @dwell = 0
  }
}
