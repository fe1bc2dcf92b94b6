// A sitting with one text: which page is open, and how the earlier ones went.
import ./eye { Move }
import ./page { Page }
import ./reading { Reading, is_one_look, is_one_tick, is_unread }
import ./score { Score }
import ./speck { Kind }

// The clock runs, and the words can be seen, only while `playing`.
pub type Phase = ready | playing | paused | scored

// `earlier` adds up the pages that were finished before this one.
pub type Game {
  text: Frozen<Text>,
  pub readonly page_number: PageNumber,
  pub readonly reading: Reading,
  pub readonly next_page: Page?,
  pub readonly phase: Phase = :ready,
  earlier: Score = Score {},
}
  // A page gets its score when all of it has been read, and no sooner.
  claim (@phase == :scored) == @reading.is_finished()
  // The next page takes up the text just where this one ends.
  claim @next_page == Page.at(@text.value, @reading.page.end)
  // Page N has N specks, up to six.
  claim @reading.specks.size == min(@page_number, 6)
  claim every method { @text == old @text }
  claim every method except [turn_page] {
    @page_number == old @page_number
      and @reading.page == old @reading.page
      and @earlier == old @earlier
  }
  // Only a tick or an eye movement changes the page that's being read.
  claim every method except [tick, move_eye, turn_page, restart_page] { @reading == old @reading }

pub type PageNumber = Int where it >= 1, "must be 1 or more"

// The text has only this many pages, which is 0 if it has no words.
pub data TooShort { pages: Size }

pub fn Game.new(take text: Text, page_number: PageNumber = 1) -> Game {
  claim if succeeds {
    result.text.value == text
      and result.page_number == page_number
      and result.is_at_start_of(result.reading.page)
      and result.total() == Score {}
  }

  claim if succeeds and page_number == 1 { Page.at(text, 0) == result.reading.page }

  var page = Page.at(text, 0) else fail TooShort { pages: 0 }
  for pages in 1..page_number { page = Page.at(text, page.end) else fail TooShort { pages } }
  open(Frozen.of(text), page_number, page, Score {})
}

fn open(take text: Frozen<Text>, page_number: PageNumber, take page: Page, earlier: Score) -> Game {
  next_page = Page.at(text.value, page.end)
  reading = Reading.new(page, Kind.all.first_items(page_number))
  Game { text, page_number, reading, next_page, earlier }
}

spec fn Game.is_at_start_of(self, page: Page) -> Bool {
  @phase == :ready and is_unread(@reading, page)
}

// Starts the page, or goes on with it after a pause.
pub fn Game.start(edit self) {
  claim @phase == if old @phase == :scored { :scored } else { :playing }

  if @phase is :ready | :paused { @phase = :playing }
}

pub fn Game.pause(edit self) {
  claim @phase == if old @phase == :playing { :paused } else { old @phase }

  if @phase == :playing { @phase = :paused }
}

pub fn Game.move_eye(edit self, move: Move) {
  claim @phase == old @phase
  claim if old @phase == :playing {
    is_one_look(old @reading, @reading, eye.target(old @reading, move))
  } else {
    @reading == old @reading
  }

  if @phase == :playing { @reading.look_at(eye.target(@reading, move)) }
}

pub fn Game.tick(edit self) {
  claim if old @phase == :playing {
    is_one_tick(old @reading, @reading) and @phase is :playing | :scored
  } else {
    self == old self
  }

  if @phase != :playing { return }
  @reading.tick()
  if @reading.is_finished() { @phase = :scored }
}

pub fn Game.turn_page(edit self) {
  // A page can't be left unfinished, and a finished one leads to the next, if there is one.
  claim if (old @reading).is_finished() and old @next_page is some(page) {
    @is_at_start_of(page) and @page_number == old @page_number + 1
  } else {
    self == old self
  }

  claim @total() == (old self).total()

  if @phase == :scored and @next_page is some(page) {
    self = open(@text, @page_number + 1, page, @total())
  }
}

// This try is forgotten, so a page counts in the total only once.
pub fn Game.restart_page(edit self) {
  claim @is_at_start_of(old @reading.page)

  self = open(@text, @page_number, @reading.page, @earlier)
}

// Adds up the pages that have been finished.
pub fn Game.total(self) -> Score {
  claim if @reading.is_finished() {
    result.words == @earlier.words + @reading.page.words.size
      and result.ticks == @earlier.ticks + @reading.ticks
  } else {
    result == @earlier
  }

  if @phase == :scored { @earlier.plus(Score.of(@reading)) } else { @earlier }
}
