// What the screen shows, and what each key does.
import extra/term_ui as ui
import extra/tui { Style }
import ./page { Page }

pub fn show(shown: Page) {
  ui.canvas((edit frame) => {
    for word in shown.words { frame.put(word.column, word.row, word.text, Style {}) }
  })

  if ui.is_pressed(:char('q')) { ui.quit() }
}
