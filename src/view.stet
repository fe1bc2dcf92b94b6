// What the screen shows, and what each key does.
import extra/term_ui as ui
import extra/tui { Frame, Key, Style }
import ./eye { Move }
import ./game { Game }
import ./reading { tick_time }
import ./stage

table move_for(key: Key) -> Move? {
  :right or :char(' ') => :forward
  :left                => :back
  :up                  => :up
  :down                => :down
  :char('w')           => :glance(:top)
  :char('a')           => :glance(:left)
  :char('s')           => :glance(:bottom)
  :char('d')           => :glance(:right)
  else                 => none
}

// `origin` is the column and row of the stage's top left corner in the window.
pub type App { pub readonly game: Game, origin: (Size, Size) = (0, 0) }

pub fn App.new(take game: Game) -> App { App { game } }

// This runs again after every key, timer or resize.
pub fn show(edit app: App) {
  ui.intercept_keys(event => {
    :key(key, :plain) = event else return false
    press(edit app.game, if key is :char(char) { :char(char.lower_ascii()) } else { key })
    true
  })

  if app.game.phase == :playing and ui.every("tick", tick_time) { app.game.tick() }
  ui.canvas((edit frame) => draw(edit app, edit frame))
}

// The stage is centered between pages. While a page is being read it stays where it is, whatever
// happens to the window, and the clock stops if it no longer fits.
fn draw(edit app: App, edit frame: Frame) {
  if app.game.phase is :ready | :scored {
    app.origin = (max(frame.columns - stage.columns, 0) / 2, max(frame.rows - stage.rows, 0) / 2)
  }

  (column, row) = app.origin
  (columns, rows) = (column + stage.columns, row + stage.rows)
  if frame.columns >= columns and frame.rows >= rows {
    return frame.put_frame(column, row, stage.draw(app.game))
  }

  app.game.pause()
  frame.put(0, 0, "Enlarge the window to {columns} by {rows}.", Style { bold: true })
  frame.put(
    0,
    1,
    if app.game.phase == :paused { "R restarts the page. Q quits." } else { "Q quits." },
    Style {},
  )
}

// Q is beside W and A, so during play it only pauses. And Space doesn't turn the page, or one press
// too many would sweep the score away unseen.
fn press(edit game: Game, key: Key) {
  match (game.phase, key) {
    (:playing, :escape | :char('p' | 'q')) => game.pause()
    (:playing, _) => if move_for(key) is some(move) { game.move_eye(move) }
    (_, :char('q')) => ui.quit()
    (:ready | :paused, :char(' ') | :enter) | (:paused, :escape | :char('p')) => game.start()
    (:paused | :scored, :char('r')) => game.restart_page()
    (:scored, :enter) => game.turn_page()
    else => {}
  }
}
