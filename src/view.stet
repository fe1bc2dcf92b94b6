// What the screen shows, and what each key does.
import extra/term_ui as ui
import extra/tui { Key }
import ./eye { Move }
import ./game { Game }
import ./reading { tick_time }
import ./stage

table move_for(key: Key) -> Move? {
  :right or :char(' ') => :forward
  :left                => :back
  :up                  => :up
  :down                => :down
  :char('w')           => :glance(:top)
  :char('a')           => :glance(:left)
  :char('s')           => :glance(:bottom)
  :char('d')           => :glance(:right)
  else                 => none
}

// This runs again after every key or timer, so the state changes only inside a handler.
pub fn show(edit game: Game) {
  ui.intercept_keys(event => {
    :key(key, :plain) = event else return false
    press(edit game, if key is :char(char) { :char(char.lower_ascii()) } else { key })
    true
  })

  if game.phase == :playing and ui.every("tick", tick_time) { game.tick() }
  ui.canvas((edit frame) => frame.put_frame(0, 0, stage.draw(game)))
}

// Space doesn't turn the page, or one press too many would sweep the score away unseen.
fn press(edit game: Game, key: Key) {
  match (game.phase, key) {
    (_, :char('q')) => ui.quit()
    (:ready, :char(' ') | :enter) => game.start()
    (:playing, _) => if move_for(key) is some(move) { game.move_eye(move) }
    (:scored, :enter) => game.turn_page()
    (:scored, :char('r')) => game.restart_page()
    else => {}
  }
}
