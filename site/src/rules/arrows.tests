import ./cell { floor_cells }

test "whichever cells are free, the arrows lead from each to all of them" (picks: List<u8>) {
  floor = floor_cells()
  free = floor.filter(cell => picks.any(pick => floor[Int(pick) % floor.size] == cell))
  for start in free {
    var reached = Set.of([start]), waiting: List<Cell> = [start]
    while waiting.pop() is some(from) {
      for arrow in Arrow.all {
        to = jump_among(free, from, arrow)
        if reached.add(to) { waiting.push(to) }
      }
    }

    expect reached == Set.of(free)
  }
}
