// What the screen shows, and what each key does.
import extra/term_ui as ui
import extra/tui { Key }
import ./eye { Move }
import ./paint
import ./reading { Reading, tick_time }

table move_for(key: Key) -> Move? {
  :right or :char(' ') => :forward
  :left                => :back
  :up                  => :up
  :down                => :down
  :char('w' | 'W')     => :glance(:top)
  :char('a' | 'A')     => :glance(:left)
  :char('s' | 'S')     => :glance(:bottom)
  :char('d' | 'D')     => :glance(:right)
  else                 => none
}

// This runs again after every key or timer, so the state changes only inside a handler.
pub fn show(edit reading: Reading) {
  ui.intercept_keys(event => {
    :key(key, :plain) = event else return false
    move = move_for(key) else return false
    reading.look_at(eye.target(reading, move))
    true
  })

  if ui.is_pressed(:char('q')) { ui.quit() }
  if not reading.is_finished() and ui.every("tick", tick_time) { reading.tick() }
  ui.canvas((edit frame) => frame.put_frame(0, 0, paint.page(reading)))
}
