// Where the arrow keys take the cursor. It stays put if there's nowhere to go.
import ./cell { Cell }

pub table Arrow | columns: Int | rows: Int {
  left          | -1           | 0
  right         | 1            | 0
  up            | 0            | -1
  down          | 0            | 1
}

// During the warning, it goes one cell at a time.
pub fn step_on_floor(from: Cell, arrow: Arrow) -> Cell { neighbor(from, arrow) else from }

// After a flare, it jumps over any cells that aren't free.
pub fn jump_among(free: [Cell], from: Cell, arrow: Arrow) -> Cell {
  var cell = from
  loop {
    cell = neighbor(cell, arrow) else return from
    if free.has(cell) { return cell }
  }
}

fn neighbor(cell: Cell, arrow: Arrow) -> Cell? {
  next = Cell(cell.column + arrow.columns, cell.row + arrow.rows)
  if next.is_floor() { next } else { none }
}
