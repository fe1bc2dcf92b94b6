// A sitting with one text: which page is open, and how the earlier ones went.
import ./eye { Move }
import ./page { Layout, Page }
import ./reading { Reading, is_one_look, is_one_tick, is_unread }
import ./score { Score }
import ./speck { Kind }

// The clock runs, and the words can be seen, only while `playing`.
pub type Phase = ready | playing | paused | scored

// The card before a page is up, or the results after it.
pub fn Phase.is_between_pages(self) -> Bool {
  claim result == (self is not :playing | :paused)

  self is :ready | :scored
}

// `first_page` is the one that the sitting opened at. `latest_tries` has the latest finished try at
// each page that has one.
pub type Game {
  text: Frozen<Text>,
  pub readonly layout: Layout,
  pub readonly first_page: PageNumber,
  pub readonly page_number: PageNumber,
  pub readonly reading: Reading,
  pub readonly next_page: Page?,
  pub readonly phase: Phase = :ready,
  latest_tries: Map<PageNumber, Score>,
}
  // A page gets its score when all of it has been read, and no sooner.
  claim (@phase == :scored) == @reading.is_finished()
  // A finished try replaces the one before it, and no part of a page ever counts.
  claim if @reading.is_finished() { @latest_tries.get(@page_number) == Score.of(@reading) }
  claim are_whole_pages(@text.value, @layout, @latest_tries)
  // A page is the same however it was reached.
  claim nth_page(@text.value, @layout, @page_number) == @reading.page
  // The next page takes up the text just where this one ends.
  claim @next_page == Page.at(@text.value, @reading.page.end, @layout)
  // Page N has N specks, up to six.
  claim @reading.specks.size == min(@page_number, 6)
  claim every method {
    @text == old @text and @layout == old @layout and @first_page == old @first_page
  }
  claim every method except [turn_page, open_page] {
    @page_number == old @page_number and @reading.page == old @reading.page
  }
  // Only a tick or an eye movement changes the page that's being read.
  claim every method except [tick, move_eye, turn_page, restart_page, open_page] {
    @reading == old @reading
  }
  // Only finishing a try changes the total, and that never takes words out of it.
  claim every method except [tick] { identical(@latest_tries, old @latest_tries) }
  claim every method { @words_in_total() >= (old self).words_in_total() }

pub type PageNumber = Int where it >= 1, "must be 1 or more"

// The text has only this many pages, which is 0 if it has no words.
pub data TooShort { pages: Size }

pub fn Game.new(take text: Text, page_number: PageNumber, layout: Layout) -> Game {
  claim if succeeds {
    result.text.value == text
      and result.layout == layout
      and result.page_number == page_number
      and result.is_at_start_of(result.reading.page)
      and result.latest_tries.is_empty()
  }

  page = find_page(text, layout, page_number)
  next_page = Page.at(text, page.end, layout)
  Game {
    text: Frozen.of(text),
    layout,
    first_page: page_number,
    page_number,
    reading: new_try(page_number, page),
    next_page,
    latest_tries: Map(),
  }
}

// Each page takes up the text where the one before it ends.
spec fn nth_page(text: Str, layout: Layout, number: Int) -> Page? {
  if number <= 1 { return Page.at(text, 0, layout) }
  previous = try nth_page(text, layout, number - 1)
  if text.is_boundary(previous.end) { Page.at(text, previous.end, layout) } else { none }
}

spec fn are_whole_pages(text: Str, layout: Layout, tries: Map<PageNumber, Score>) -> Bool {
  every number, score in tries {
    nth_page(text, layout, number) is some(page) and score.words == page.words.size
  }
}

fn find_page(text: Str, layout: Layout, number: PageNumber) -> Page {
  claim if succeeds { nth_page(text, layout, number) == result }

  var page = Page.at(text, 0, layout) else fail TooShort { pages: 0 }
  for pages in 1..number {
    invariant nth_page(text, layout, pages) == page

    page = Page.at(text, page.end, layout) else fail TooShort { pages }
  }

  page
}

fn new_try(page_number: PageNumber, take page: Page) -> Reading {
  Reading.new(page, Kind.all.first_items(page_number))
}

// Goes to this page's card, and leaves the rest of the sitting as it is.
fn open(edit game: Game, number: PageNumber, take page: Page) {
  proved require nth_page(game.text.value, game.layout, number) == page

  next_page = Page.at(game.text.value, page.end, game.layout)
  (game.page_number, game.reading, game.next_page, game.phase) =
    (number, new_try(number, page), next_page, :ready)
}

spec fn Game.is_at_start_of(self, page: Page) -> Bool {
  @phase == :ready and is_unread(@reading, page)
}

// Starts the page, or goes on with it after a pause.
pub fn Game.start(edit self) {
  claim @phase == if old @phase == :scored { :scored } else { :playing }

  if @phase is :ready | :paused { @phase = :playing }
}

pub fn Game.pause(edit self) {
  claim @phase == if old @phase == :playing { :paused } else { old @phase }

  if @phase == :playing { @phase = :paused }
}

pub fn Game.move_eye(edit self, move: Move) {
  claim @phase == old @phase
  claim if old @phase == :playing {
    is_one_look(old @reading, @reading, eye.target(old @reading, move))
  } else {
    @reading == old @reading
  }

  if @phase == :playing { @reading.look_at(eye.target(@reading, move)) }
}

pub fn Game.tick(edit self) {
  claim if old @phase == :playing {
    is_one_tick(old @reading, @reading) and @phase is :playing | :scored
  } else {
    self == old self
  }

  // No other page's score changes, and this one's only when it's finished.
  claim if not @reading.is_finished() { identical(@latest_tries, old @latest_tries) }
  claim every other: PageNumber {
    other == @page_number or @latest_tries.get(other) == (old @latest_tries).get(other)
  }

  if @phase != :playing { return }
  @reading.tick()
  if @reading.is_finished() {
    @phase = :scored
    @latest_tries[@page_number] = Score.of(@reading)
  }
}

pub fn Game.turn_page(edit self) {
  // A page can't be turned unfinished, and a finished one leads to the next, if there is one.
  claim if (old @reading).is_finished() and old @next_page is some(page) {
    @is_at_start_of(page) and @page_number == old @page_number + 1
  } else {
    self == old self
  }

  if @phase == :scored and @next_page is some(page) { open(edit self, @page_number + 1, page) }
}

// Begins a new try. If one was finished, it stays in the total for now.
pub fn Game.restart_page(edit self) {
  claim @is_at_start_of(old @reading.page)

  open(edit self, @page_number, @reading.page)
}

// Begins a new try at any page of the text.
pub fn Game.open_page(edit self, number: PageNumber) {
  claim if succeeds {
    @page_number == number and @is_at_start_of(@reading.page)
  } else {
    self == old self
  }

  page = find_page(@text.value, @layout, number)
  open(edit self, number, page)
}

// This sets the rest of the text, so it isn't for every frame.
pub fn Game.count_pages(self) -> PageNumber {
  claim nth_page(@text.value, @layout, result) is not none
    and nth_page(@text.value, @layout, result + 1) is none

  var count = @page_number, end = @reading.page.end
  while Page.at(@text.value, end, @layout) is some(page) {
    invariant nth_page(@text.value, @layout, count) is some(counted) and counted.end == end

    (count, end) = (count + 1, page.end)
  }

  count
}

// Adds up the pages that have been finished, each by its latest finished try.
pub fn Game.total(self) -> Score {
  claim result.words == @words_in_total()
  claim result.ticks == @latest_tries.values().sum(score => score.ticks)

  var total = Score {}
  for score in @latest_tries.values() { total = total.plus(score) }
  total
}

spec fn Game.words_in_total(self) -> Int { @latest_tries.values().sum(score => score.words) }
