import ./samples { cross_deck }

test "a cell in the open gets the whole flare" { expect cross_deck().dose(Cell(3, 3)) == 1000 }

test "tanks that overlap along a ray add up" {
  expect cross_deck().dose(Cell(-3, 0)) == 150 + 400
  expect cross_deck().dose(Cell(-1, 0)) == 75 + 400
}

test "each beam is weakened only by the water on its own ray" {
  expect cross_deck().dose(Cell(0, 2)) == 600 + 200
  expect cross_deck().dose(Cell(0, 0)) == 75 + 200
}

test "the hole in a hollow tank is a free cell, behind one wall in each direction" {
  expect cross_deck().is_free(Cell(0, -4))
  expect cross_deck().dose(Cell(0, -4)) == 424 + 283
}

test "a cell isn't free if it's wet, too near a tank or off the floor" {
  expect not cross_deck().is_free(each(Cell(-2, 0), Cell(-4, 1), Cell(6, 6), Cell(7, 0)))
  expect cross_deck().free_cells().size == 137 - 9 - 1 - 8
}
