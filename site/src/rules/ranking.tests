import ./samples { cross_deck }
import ./shipyard { build_round }

test "the best spot is where two shadows cross, and ties go in reading order" {
  expect best_cells(cross_deck(), 3) == [Cell(0, 0), Cell(-1, 0), Cell(1, 0)]
  expect cross_deck().total_dose(best_cells(cross_deck(), 3)) == 275 + 475 + 475
}

test "a deck with no tanks has best spots too, but no more of them than it has cells" {
  bare = Deck { ..cross_deck(), tanks: [] }
  expect best_cells(bare, 0).is_empty()
  expect bare.total_dose(best_cells(bare, 2)) == 2000
  expect best_cells(bare, 500).size == 137
}

test "on any deck, tied cells are ranked in reading order" (voyage: u32) {
  deck = build_round(voyage, Int(voyage) % 6).deck
  keys = ranked_cells(deck).map(cell => (deck.dose(cell), cell.row, cell.column))
  expect keys == keys.sorted()
}
