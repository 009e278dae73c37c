// Where the arrow keys take the cursor. It stays put if there's nowhere to go.
import ./cell { Cell }

pub table Arrow | columns: Int | rows: Int {
  left          | -1           | 0
  right         | 1            | 0
  up            | 0            | -1
  down          | 0            | 1
}

// During the warning, it goes one cell at a time.
pub fn step_on_floor(from: Cell, arrow: Arrow) -> Cell {
  next = Cell(from.column + arrow.columns, from.row + arrow.rows)
  if next.is_floor() { next } else { from }
}

// After a flare, it jumps over any cells that aren't free. `free` is in reading order, which left
// and right follow from row to row, since a cell may be alone in both its row and its column.
pub fn jump_among(free: [Cell], from: Cell, arrow: Arrow) -> Cell {
  place = (from.row, from.column)
  match arrow {
    :left => free.last_where(cell => (cell.row, cell.column) < place) else from
    :right => free.first_where(cell => (cell.row, cell.column) > place) else from
    :up => free.last_where(cell => cell.column == from.column and cell.row < from.row) else from
    :down => free.first_where(cell => cell.column == from.column and cell.row > from.row) else from
  }
}
