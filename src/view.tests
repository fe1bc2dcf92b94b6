// A Player runs the view with no terminal. It's here because it needs App's private fields. The
// view's tests are in keys.tests, window.tests, letters.tests, page_list.tests and warnings.tests.
import ./game { prose_game }
import ./patience
import ./testing/records { progress_of }
import ./testing/texts { eight }

pub data Player { app: App, session: ui.Session }

// Starts a sitting, and draws its first frame.
pub fn Player.new(
  text: Str,
  page: Int = 1,
  columns: Size = stage.columns,
  rows: Size = stage.rows,
) -> Player {
  app = App.new(prose_game(text, page), progress_of(text))
  var player = Player { app, session: ui.Session.new((columns, rows)) }
  player.app.start_sitting()
  _ = player.screen()
  player
}

pub fn Player.started(text: Str) -> Player {
  var player = Player.new(text)
  player.press(" ")
  player
}

pub fn Player.frame(edit self) -> tui.Frame {
  @session.render((edit provider) => with ui.View = edit provider {
    show(edit @app, is_stalled: false)
  })
}

pub fn Player.screen(edit self) -> Text { @frame().text() }

pub fn Player.press(edit self, keys: Str) {
  @session.send_keys(keys, uses_alt: false)
  _ = @screen()
}

pub fn Player.resize(edit self, columns: Int, rows: Int) {
  @session.resize((columns, rows))
  _ = @screen()
}

pub fn Player.wait(edit self, ticks: Int) {
  for _ in 0..ticks {
    @session.advance(40ms)
    _ = @screen()
  }
}

// Lets time pass without drawing each tick, which is much quicker. A finish isn't saved.
pub fn Player.skip(edit self, ticks: Int) {
  for _ in 0..ticks { @app.game.tick() }
}

// A finish isn't saved by this either.
pub fn Player.skip_to_results(edit self) { patience.finish_page(edit @app.game) }

// Presses Space after each word, and never glances. Returns the milliseconds that it took.
pub fn Player.read_words(edit self, count: Int) -> Int {
  var ms = 0
  for _ in 0..count {
    before = @app.game.reading.words_read
    while @app.game.reading.words_read == before {
      @wait(1)
      ms += 40
    }

    @press(" ")
  }

  ms
}

// Returns the screen's row and column of some text, or none if it isn't shown.
pub fn Player.place_of(edit self, text: Str) -> (Int, Int)? {
  screen = @screen()
  for row, line in screen.lines() {
    if line.cut_text(text) is (before, some(_)) { return (row, before.char_count()) }
  }

  none
}

// Returns a player on the first of two pages.
pub fn Player.in_phase(phase: Phase) -> Player {
  var player = Player.new(eight)
  if phase != :ready { player.press(" ") }
  if phase == :paused { player.press("p") }
  if phase == :scored { _ = player.read_words(7) }
  expect player.app.game.phase == phase
  player
}

// Returns the stage as it's drawn, before it's put in the window.
pub fn Player.drawn(self) -> tui.Frame {
  if @app.list is some(list) { return stage.draw_list(list) }
  stage.draw(@app.game, @app.progress)
}

// The keys that a generated test may press.
pub table Press | keys: Str {
  space         | " "
  enter         | "\r"
  back          | "\x1b[D"
  down          | "\x1b[B"
  glance        | "d"
  pause         | "p"
  restart       | "r"
  list          | "l"
}
