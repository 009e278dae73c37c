// One flare: a deck, and where each of the crew is standing on it.
import ./cell { Cell }
import ./deck { Deck }
import ./ranking { best_cells, is_placement, worst_cells, worst_total }
import ./score { Score, is_percentage, score_for }
import ./shielding { Dose }

// Other files can't write these fields, so no handler can get round the claim.
pub type Round { pub readonly deck: Deck, pub readonly crew: List<Cell>, starting_dose: Dose }
  // Each crew member has one free floor cell, and no cell holds two.
  claim is_placement(@deck, @crew)
  // Wherever they've gone since, they're scored from the most exposed cells.
  claim @starting_dose == worst_total(@deck, @crew.size)

// The warning always catches the crew in the most exposed cells.
pub fn Round.new(deck: Deck, crew_size: Size) -> Round {
  claim result.crew.size == min(crew_size, deck.free_cells().size)
  claim identical(result.deck, deck)
  claim every other: Cell {
    if deck.is_free(other) and not result.crew.has(other) {
      every cell in result.crew { deck.dose(other) <= deck.dose(cell) }
    }
  }

  claim result.starting_dose == deck.total_dose(result.crew)

  crew = worst_cells(deck, crew_size)
  Round { deck, crew, starting_dose: deck.total_dose(crew) }
}

// Moves one crew member to a cell. If it isn't free, or if anyone is in it, this returns false.
pub fn Round.send(edit self, member: Size, cell: Cell) -> Bool {
  require member < @crew.size
  claim result == (@deck.is_free(cell) and not (old @crew).has(cell))
  claim if result { @crew[member] == cell } else { identical(self, old self) }
  claim identical(@deck, old @deck) and @crew.size == old @crew.size
  claim @starting_dose == old @starting_dose
  claim every other in 0..@crew.size { other == member or @crew[other] == (old @crew)[other] }

  if not @deck.is_free(cell) or @crew.has(cell) { return false }
  @crew[member] = cell
  true
}

// The same round with the whole crew in these cells, if they could be there.
pub fn Round.with_crew_in(self, cells: [Cell]) -> Round? {
  claim (result is not none) == (cells.size == @crew.size and is_placement(@deck, cells))
  claim if result is some(round) { round.crew == cells and identical(round.deck, @deck) }

  if cells.size != @crew.size { return none }
  for at, cell in cells {
    if not @deck.is_free(cell) or cells[..at].has(cell) { return none }
  }

  Round { ..self, crew: cells }
}

// How the crew's spots compare with the best ones.
pub data Outcome { best: List<Cell>, best_dose: Dose, crew_dose: Dose, score: Score }

pub fn Round.outcome(self) -> Outcome {
  claim result.best == best_cells(@deck, @crew.size) and result.best.size == @crew.size
  claim result.best_dose == @deck.total_dose(result.best)
  claim result.crew_dose == @deck.total_dose(@crew)
  claim result.best_dose <= result.crew_dose <= @starting_dose
  claim (result.score == 100) == (result.crew_dose == result.best_dose)
  claim if result.best_dose < @starting_dose {
    is_percentage(
      result.score,
      @starting_dose - result.crew_dose,
      @starting_dose - result.best_dose,
    )
  }

  proof ranking.nobody_beats_the_best(@deck, @crew)
  proof ranking.nobody_exceeds_the_worst(@deck, @crew)
  best = best_cells(@deck, @crew.size)
  (best_dose, crew_dose) = (@deck.total_dose(best), @deck.total_dose(@crew))
  Outcome { best, best_dose, crew_dose, score: score_for(crew_dose, best_dose, @starting_dose) }
}
