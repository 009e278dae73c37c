// Sets the crew's spots beside the best ones.
import fields { Fields }

import ./cell { Cell }
import ./round { Round }
import ./shielding { Dose }

pub data Spot { cell: Cell, dose: Dose }

pub data Comparison { member: Size, chosen: Spot, best: Spot }
pub Comparison is Fields

pub fn Comparison.extra_dose(self) -> Dose { @chosen.dose - @best.dose }

// The safest of the crew is paired with the safest spot, the next with the next, and so on. In any
// other order, someone could seem to have beaten their best spot.
pub fn compare(round: Round) -> List<Comparison> {
  (deck, crew, best) = (round.deck, round.crew, round.outcome().best)
  members = List.filled_by(crew.size, member => member).sorted_by(member => deck.dose(crew[member]))
  List.filled_by(crew.size, rank => {
    member = members[rank]
    Comparison {
      member,
      chosen: Spot { cell: crew[member], dose: deck.dose(crew[member]) },
      best: Spot { cell: best[rank], dose: deck.dose(best[rank]) },
    }
  })
}
