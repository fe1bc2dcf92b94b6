// What's remembered about a text: a bookmark, and the best speed on each page that was finished.
import bytes { Bytes }
import ./game { Game, PageNumber }
import ./score { Score }

// A finished try. Its speed is the whole number that the results show.
pub data Finish { page: PageNumber, speed: Size, is_last_page: Bool }

pub fn Finish.of(game: Game) -> Finish {
  proved require game.phase == :scored

  claim result.page == game.page_number and result.is_last_page == (game.next_page is none)
  claim result.speed * game.reading.ticks
    <= game.reading.page.words.size * 1500
    < (result.speed + 1) * game.reading.ticks

  speed =
    Score.of(game.reading).words_per_minute() else panic("a finished page has taken some time")
  Finish { page: game.page_number, speed, is_last_page: game.next_page is none }
}

pub type Record {
  pub readonly bookmark: PageNumber = 1,
  pub readonly bests: Map<PageNumber, Size> = Map(),
}

pub Record is Bytes { is_saved = true }

pub fn Record.new() -> Record {
  claim result.bookmark == 1 and result.bests.is_empty()

  Record {}
}

// No best has been lost or lowered.
spec fn keeps_bests(before: Record, after: Record) -> Bool {
  every page, best in before.bests { after.bests.get(page) is some(kept) and kept >= best }
}

// The page's best is at least as fast as this finish.
spec fn includes(record: Record, finish: Finish) -> Bool {
  record.bests.get(finish.page) is some(best) and best >= finish.speed
}

// Each best is the fastest of the one before and of that page's finishes.
pub spec fn is_fastest_of(record: Record, before: Record, finishes: [Finish]) -> Bool {
  keeps_bests(before, record)
    and (every finish in finishes { includes(record, finish) })
    and every page, best in record.bests {
      before.bests.get(page) == best
        or any finish in finishes { finish.page == page and finish.speed == best }
    }
}

pub fn Record.add(edit self, finish: Finish) {
  // The page's best is the faster of the two, and no other page's changes.
  claim if (old @bests).get(finish.page) is some(best) and best >= finish.speed {
    @bests.get(finish.page) == best
  } else {
    @bests.get(finish.page) == finish.speed
  }

  claim every other: PageNumber {
    other == finish.page or @bests.get(other) == (old @bests).get(other)
  }

  claim keeps_bests(old self, self)

  // Only the bookmark's page, or a page's first finish, moves the bookmark.
  claim if finish.page != old @bookmark and (old @bests).has(finish.page) {
    @bookmark == old @bookmark
  } else if finish.is_last_page {
    @bookmark == 1
  } else {
    @bookmark == finish.page + 1
  }

  best = @bests.get(finish.page)
  if best is none or finish.page == @bookmark {
    @bookmark = if finish.is_last_page { 1 } else { finish.page + 1 }
  }

  @bests[finish.page] = max(finish.speed, best else 0)
}
