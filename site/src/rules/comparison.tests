import ./samples { cross_deck }
import ./shipyard

test "the crew are paired with the best spots from the safest down" {
  var round = Round(cross_deck(), 2)
  expect round.send(0, Cell(0, 2))
  expect round.send(1, Cell(0, 0))
  expect compare(round).map(pair => (pair.member, pair.extra_dose())) == [(1, 0), (0, 800 - 475)]
}

test "someone in the second best spot isn't blamed for missing the first" {
  var round = Round(cross_deck(), 2)
  expect round.send(0, Cell(-1, 0))
  expect compare(round).map(pair => (pair.member, pair.extra_dose())) == [(0, 0), (1, 1000 - 275)]
}

test "if two tie with the same best spot, the second gets one that was missed" {
  var round = Round(cross_deck(), 3)
  for member, cell in [Cell(5, 0), Cell(-1, 0), Cell(3, 0)] { expect round.send(member, cell) }
  expect compare(round).map(pair => (pair.member, pair.best.cell, pair.extra_dose()))
    == [(0, Cell(1, 0), 0), (1, Cell(-1, 0), 0), (2, Cell(0, 0), 475 - 275)]
}

test "the extra doses add up to the gap between the totals" (voyage: u16, picks: List<u8>) {
  var round = shipyard.build_round(voyage, 5)
  free = round.deck.free_cells()
  for turn, pick in picks { _ = round.send(turn % 5, free[Int(pick) % free.size]) }
  outcome = round.outcome()
  expect compare(round).sum(pair => pair.extra_dose()) == outcome.crew_dose - outcome.best_dose
}
