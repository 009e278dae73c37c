test "the floor is round" {
  widths = List.filled_by(13, row => floor_cells().count(cell => cell.row == row - 6))
  expect widths == [5, 9, 11, 11, 13, 13, 13, 13, 13, 11, 11, 9, 5]
}

test "a point belongs to the cell whose center is nearest" {
  expect Cell.around(Vector(1.49, -2.51)) == Cell(1, -3)
  expect not Cell.around(Vector(1.0e30, 0.0)).is_floor()
}
