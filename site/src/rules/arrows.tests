import ./cell { floor_cells }

test "up and down keep to a column, and left and right go on to the next row" {
  (top, middle, side, bottom) = (Cell(0, -3), Cell(0, 0), Cell(2, 1), Cell(0, 4))
  free = [top, middle, side, bottom]
  expect Arrow.all.map(arrow => jump_among(free, top, arrow)) == [top, middle, top, middle]
  expect Arrow.all.map(arrow => jump_among(free, middle, arrow)) == [top, side, top, bottom]
  expect Arrow.all.map(arrow => jump_among(free, bottom, arrow)) == [side, bottom, middle, bottom]
}

test "whichever cells are free, the arrows lead from each to all of them" (picks: List<u8>) {
  floor = floor_cells()
  free = floor.filter(cell => picks.any(pick => floor[Int(pick) % floor.size] == cell))
  for start in free {
    var reached = Set.of([start]), waiting: List<Cell> = [start]
    while waiting.pop() is some(from) {
      for arrow in Arrow.all {
        to = jump_among(free, from, arrow)
        if reached.add(to) { waiting.push(to) }
      }
    }

    expect reached == Set.of(free)
  }
}
