// The rules for reading one page. Time passes only by `tick`, and the eye moves only by `look_at`.
import ./field { Cell }
import ./page { Page, Word }

pub const tick_time = 40ms

// `dwell` counts the ticks in a row that the eye has rested on the word that's due.
pub type Reading {
  pub readonly page: Page,
  pub readonly gaze: Cell,
  pub readonly words_read: Size = 0,
  pub readonly dwell: Size = 0,
  pub readonly ticks: Size = 0,
}
  claim @words_read <= @page.words.size

pub fn Reading.new(take page: Page) -> Reading {
  gaze = page.words[0].middle()
  Reading { page, gaze }
}

// Longer words take longer to read.
pub fn ticks_to_read(word: Word) -> Int { 3 + (word.width + 1) / 2 }

pub fn Reading.is_finished(self) -> Bool { @words_read == @page.words.size }

// Returns the only word that can count next, or none if the page is finished.
pub fn Reading.due_word(self) -> read Word? { @page.words.get(@words_read) }

pub fn Reading.look_at(edit self, target: Cell) {
  // Moving the eye never reads a word, takes one back or shifts the text.
  claim @words_read == old @words_read and @ticks == old @ticks and @page == old @page
  claim @gaze == target and @dwell == if target == old @gaze { old @dwell } else { 0 }

  if target == @gaze { return }
  @gaze = target
  @dwell = 0
}

pub fn Reading.tick(edit self) {
  require not @is_finished()

  claim @page == old @page and @gaze == old @gaze and @ticks == old @ticks + 1

  // Only the word that's due can count, and it does when it has had all of its ticks in a row.
  spec due = (old @page).words[old @words_read]
  spec rested = if due.has(old @gaze) { old @dwell + 1 } else { 0 }
  claim if rested >= ticks_to_read(due) {
    @words_read == old @words_read + 1 and @dwell == 0
  } else {
    @words_read == old @words_read and @dwell == rested
  }

  @ticks += 1
  word = @page.words[@words_read]
  @dwell = if word.has(@gaze) { @dwell + 1 } else { 0 }
  if @dwell >= ticks_to_read(word) {
    @words_read += 1
    @dwell = 0
  }
}
