// The field of vision: a grid of fixed size, with the text in the middle and a margin all around.
// It doesn't depend on the terminal's size, so a page is the same in every window.

pub const columns = 72
pub const rows = 19

pub const text_left = 10
pub const text_columns = 52
pub const first_line_row = 3
pub const last_line_row = 15
pub const line_spacing = 2

// Columns and rows count from the top left corner of the field.
pub data Cell { column: Int, row: Int }

pub type Margin = top | bottom | left | right

pub fn Cell.is_in_margin(self) -> Bool {
  not (text_left <= @column < text_left + text_columns and first_line_row <= @row <= last_line_row)
}

// Returns where a glance from this cell lands, straight across or straight up or down.
pub fn Cell.glanced_to(self, margin: Margin) -> Cell {
  match margin {
    :top => Cell { ..self, row: 0 }
    :bottom => Cell { ..self, row: rows - 1 }
    :left => Cell { ..self, column: 1 }
    :right => Cell { ..self, column: columns - 2 }
  }
}
