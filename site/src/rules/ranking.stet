// Finding the best spots, by checking every free cell.
import ./cell { Cell, are_distinct }
import ./deck { Deck }

// Every free cell, from the safest to the most exposed. Tied cells stay in reading order.
pub fn ranked_cells(deck: Deck) -> List<Cell> {
  claim every cell: Cell { result.has(cell) == deck.is_free(cell) }
  claim are_distinct(result)
  claim is_ranked(deck, result)

  deck.free_cells().sorted_by(cell => deck.dose(cell))
}

spec fn is_ranked(deck: Deck, cells: [Cell]) -> Bool {
  every later in 0..cells.size {
    every earlier in 0..later { deck.dose(cells[earlier]) <= deck.dose(cells[later]) }
  }
}

// Each of these cells is free, and none is used twice.
pub spec fn is_placement(deck: Deck, cells: [Cell]) -> Bool {
  are_distinct(cells) and every cell in cells { deck.is_free(cell) }
}

// Where a crew of this size would be safest, starting with the very safest cell.
pub fn best_cells(deck: Deck, crew_size: Size) -> List<Cell> {
  claim result.size == min(crew_size, deck.free_cells().size)
  claim is_placement(deck, result) and is_ranked(deck, result)
  claim every other: Cell {
    if deck.is_free(other) and not result.has(other) {
      every cell in result { deck.dose(cell) <= deck.dose(other) }
    }
  }

  var cells = ranked_cells(deck)
  cells.truncate(crew_size)
  cells
}

// Where a crew of this size would be most exposed.
pub fn worst_cells(deck: Deck, crew_size: Size) -> List<Cell> {
  ranked = ranked_cells(deck)
  ranked[max(0, ranked.size - crew_size)..]
}

pub spec fn worst_total(deck: Deck, crew_size: Size) -> Int {
  worst_cells(deck, crew_size).sum(cell => deck.dose(cell))
}

// Wherever a player puts the crew, their total dose is at least that of the best spots.
pub proof fn nobody_beats_the_best(deck: Deck, crew: [Cell]) {
  require is_placement(deck, crew)
  claim best_cells(deck, crew.size).size == crew.size
  claim deck.total_dose(best_cells(deck, crew.size)) <= deck.total_dose(crew)

  front_is_lowest(deck, ranked_cells(deck), crew)
}

// The safest cell is set against whoever stands in it, or against anyone if it's empty. The rest of
// the crew are then in the rest of the cells, and the same argument applies to them.
proof fn front_is_lowest(deck: Deck, ranked: [Cell], crew: [Cell]) {
  require is_ranked(deck, ranked) and are_distinct(crew)
  require every cell in crew { ranked.has(cell) }
  claim crew.size <= ranked.size
  claim ranked[..crew.size].sum(cell => deck.dose(cell)) <= crew.sum(cell => deck.dose(cell))

  if crew.size > 0 {
    at = crew.find(ranked[0]) else 0
    front_is_lowest(deck, ranked[1..], crew[..at] + crew[at + 1..])
  }
}

// Nor is their total dose ever more than that of the most exposed cells.
pub proof fn nobody_exceeds_the_worst(deck: Deck, crew: [Cell]) {
  require is_placement(deck, crew)
  claim crew.sum(cell => deck.dose(cell)) <= worst_total(deck, crew.size)

  back_is_highest(deck, ranked_cells(deck), crew)
}

// This is the argument of `front_is_lowest`, from the other end.
proof fn back_is_highest(deck: Deck, ranked: [Cell], crew: [Cell]) {
  require is_ranked(deck, ranked) and are_distinct(crew)
  require every cell in crew { ranked.has(cell) }
  claim crew.size <= ranked.size
  claim crew.sum(cell => deck.dose(cell))
    <= ranked[ranked.size - crew.size..].sum(cell => deck.dose(cell))

  if crew.size > 0 {
    at = crew.find(ranked[ranked.size - 1]) else 0
    back_is_highest(deck, ranked[..ranked.size - 1], crew[..at] + crew[at + 1..])
  }
}
