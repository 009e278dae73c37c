// The floor is a round patch of square cells, each a meter wide.
import ./vector { Vector }

// The floor goes this many cells out from the middle one.
pub const reach = 6

// Columns count rightward and rows count downward, from the middle cell.
pub data Cell { column: Int, row: Int }

pub fn Cell.new(column: Int, row: Int) -> Cell { Cell { column, row } }

pub fn Cell.around(point: Vector) -> Cell {
  Cell(point.x.round().to_int_clamped(), point.y.round().to_int_clamped())
}

pub fn Cell.center(self) -> Vector { Vector(F64(@column), F64(@row)) }

// The name that's painted on a floor cell, as on a chessboard. The middle one is G7.
pub fn Cell.name(self) -> Text {
  require @is_floor()

  "{Char("ABCDEFGHIJKLM"[@column + reach])}{@row + reach + 1}"
}

// A cell is part of the floor if its center is within `reach` and a half meters of the middle.
pub fn Cell.is_floor(self) -> Bool {
  -reach <= @column <= reach
    and -reach <= @row <= reach
    and @column * @column + @row * @row <= reach * (reach + 1)
}

// Every cell of the floor, once each, in reading order.
pub fn floor_cells() -> List<Cell> {
  claim every cell: Cell { result.has(cell) == cell.is_floor() }
  claim are_distinct(result)

  var cells = List<Cell>()
  for row in -reach..=reach {
    for column in -reach..=reach {
      if Cell(column, row).is_floor() { cells.push(Cell(column, row)) }
    }
  }

  cells
}

pub spec fn are_distinct(cells: [Cell]) -> Bool {
  every later in 0..cells.size {
    every earlier in 0..later { cells[earlier] != cells[later] }
  }
}
