test "the floor is round" {
  widths = List.filled_by(13, row => floor_cells().count(cell => cell.row == row - 6))
  expect widths == [5, 9, 11, 11, 13, 13, 13, 13, 13, 11, 11, 9, 5]
}

test "a point belongs to the cell whose center is nearest" {
  expect Cell.around(Vector(1.49, -2.51)) == Cell(1, -3)
  expect not Cell.around(Vector(1.0e30, 0.0)).is_floor()
}

test "cells are named by a letter across and a number down" {
  expect [Cell(-6, 0), Cell(0, -6), Cell(2, 6)].map(cell => cell.name()) == ["A7", "G1", "I13"]
}
