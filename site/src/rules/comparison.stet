// Sets the crew's spots beside the best ones.
import fields { Fields }

import ./cell { Cell }
import ./deck { Deck }
import ./round { Round }
import ./shielding { Dose }

pub data Spot { cell: Cell, dose: Dose }

pub data Comparison { member: Size, chosen: Spot, best: Spot }
pub Comparison is Fields

pub fn Comparison.extra_dose(self) -> Dose { @chosen.dose - @best.dose }

// Lists the crew from the safest down. Whoever found a best spot is paired with it, and the others
// get those that were missed. So nobody is blamed for a good choice, or seems to beat the best.
pub fn compare(round: Round) -> List<Comparison> {
  (deck, crew, best) = (round.deck, round.crew, round.outcome().best)
  members = List.filled_by(crew.size, member => member).sorted_by(member => deck.dose(crew[member]))
  var missed = best.filter(cell => not crew.has(cell)), pairs = List<Comparison>()
  for member in members {
    chosen = crew[member]
    paired = if best.has(chosen) { chosen } else { missed.remove(0) }
    pairs.push(Comparison { member, chosen: spot(deck, chosen), best: spot(deck, paired) })
  }

  pairs
}

fn spot(deck: Deck, cell: Cell) -> Spot { Spot { cell, dose: deck.dose(cell) } }
