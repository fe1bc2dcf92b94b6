// A sitting with one text: which page is open, and how the earlier ones went.
import ./eye { Move }
import ./page { Page }
import ./reading { Reading, is_one_look, is_one_tick, is_unread }
import ./score { Score }
import ./speck { Kind }

// The clock runs, and the words can be seen, only while `playing`.
pub type Phase = ready | playing | paused | scored

// `earlier` adds up the pages that were finished before this one. `latest_try` is the latest try at
// this one that was finished, and is empty until there's been one.
pub type Game {
  text: Frozen<Text>,
  pub readonly page_number: PageNumber,
  pub readonly reading: Reading,
  pub readonly next_page: Page?,
  pub readonly phase: Phase = :ready,
  pub readonly earlier: Score = Score {},
  latest_try: Score = Score {},
}
  // A page gets its score when all of it has been read, and no sooner.
  claim (@phase == :scored) == @reading.is_finished()
  // A finished try replaces the one before it, and no part of a page ever counts.
  claim if @reading.is_finished() { @latest_try == Score.of(@reading) }
  claim @latest_try == Score {} or @latest_try.words == @reading.page.words.size
  // The next page takes up the text just where this one ends.
  claim @next_page == Page.at(@text.value, @reading.page.end)
  // Page N has N specks, up to six.
  claim @reading.specks.size == min(@page_number, 6)
  claim every method { @text == old @text }
  claim every method except [turn_page] {
    @page_number == old @page_number
      and @reading.page == old @reading.page
      and @earlier == old @earlier
  }
  // Only a tick or an eye movement changes the page that's being read.
  claim every method except [tick, move_eye, turn_page, restart_page] { @reading == old @reading }
  // Only finishing a try changes the total, and that never takes words out of it.
  claim every method except [tick] { @total() == (old self).total() }
  claim every method { @words_in_total() >= (old self).words_in_total() }

pub type PageNumber = Int where it >= 1, "must be 1 or more"

// The text has only this many pages, which is 0 if it has no words.
pub data TooShort { pages: Size }

pub fn Game.new(take text: Text, page_number: PageNumber = 1) -> Game {
  claim if succeeds {
    result.text.value == text
      and result.page_number == page_number
      and result.is_at_start_of(result.reading.page)
      and result.total() == Score {}
  }

  claim if succeeds and page_number == 1 { Page.at(text, 0) == result.reading.page }

  var page = Page.at(text, 0) else fail TooShort { pages: 0 }
  for pages in 1..page_number { page = Page.at(text, page.end) else fail TooShort { pages } }
  open(Frozen.of(text), page_number, page, Score {})
}

fn open(take text: Frozen<Text>, page_number: PageNumber, take page: Page, earlier: Score) -> Game {
  next_page = Page.at(text.value, page.end)
  reading = Reading.new(page, Kind.all.first_items(page_number))
  Game { text, page_number, reading, next_page, earlier }
}

spec fn Game.is_at_start_of(self, page: Page) -> Bool {
  @phase == :ready and is_unread(@reading, page)
}

// Starts the page, or goes on with it after a pause.
pub fn Game.start(edit self) {
  claim @phase == if old @phase == :scored { :scored } else { :playing }

  if @phase is :ready | :paused { @phase = :playing }
}

pub fn Game.pause(edit self) {
  claim @phase == if old @phase == :playing { :paused } else { old @phase }

  if @phase == :playing { @phase = :paused }
}

pub fn Game.move_eye(edit self, move: Move) {
  claim @phase == old @phase
  claim if old @phase == :playing {
    is_one_look(old @reading, @reading, eye.target(old @reading, move))
  } else {
    @reading == old @reading
  }

  if @phase == :playing { @reading.look_at(eye.target(@reading, move)) }
}

pub fn Game.tick(edit self) {
  claim if old @phase == :playing {
    is_one_tick(old @reading, @reading) and @phase is :playing | :scored
  } else {
    self == old self
  }

  claim if not @reading.is_finished() { @total() == (old self).total() }

  if @phase != :playing { return }
  @reading.tick()
  if @reading.is_finished() {
    @phase = :scored
    @latest_try = Score.of(@reading)
  }
}

pub fn Game.turn_page(edit self) {
  // A page can't be left unfinished, and a finished one leads to the next, if there is one.
  claim if (old @reading).is_finished() and old @next_page is some(page) {
    @is_at_start_of(page)
      and @page_number == old @page_number + 1
      and @earlier == (old self).total()
  } else {
    self == old self
  }

  if @phase == :scored and @next_page is some(page) {
    self = open(@text, @page_number + 1, page, @total())
  }
}

// Begins a new try. If one was finished, it stays in the total for now.
pub fn Game.restart_page(edit self) {
  claim @is_at_start_of(old @reading.page)

  self = Game { ..open(@text, @page_number, @reading.page, @earlier), latest_try: @latest_try }
}

// Adds up the pages that have been finished, each by its latest finished try.
pub fn Game.total(self) -> Score {
  claim result.words == @words_in_total() and result.ticks == @earlier.ticks + @latest_try.ticks
  claim if @reading.is_finished() {
    result.words == @earlier.words + @reading.page.words.size
      and result.ticks == @earlier.ticks + @reading.ticks
  }

  @earlier.plus(@latest_try)
}

spec fn Game.words_in_total(self) -> Int { @earlier.words + @latest_try.words }
