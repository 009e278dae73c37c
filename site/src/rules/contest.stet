// Who wins a flare, and who wins a voyage.
import ./comparison { Spot }
import ./round { Round }
import ./shielding { Dose }

pub type Winner = me | rival | neither

// One side's score and its crew's dose, in a flare or over several.
pub data Tally { score: Int, dose: Dose }

// A flare that has struck both crews. The rival's spots are in the crew's order.
pub data Duel { mine: Tally, theirs: Tally, their_spots: List<Spot> }

pub fn Duel.new(mine: Round, theirs: Round) -> Duel {
  their_spots = theirs.crew.map(cell => Spot { cell, dose: theirs.deck.dose(cell) })
  Duel { mine: tally(mine), theirs: tally(theirs), their_spots }
}

fn tally(round: Round) -> Tally {
  outcome = round.outcome()
  Tally { score: outcome.score, dose: outcome.crew_dose }
}

pub fn Duel.winner(self) -> Winner { lower_dose(@mine, @theirs) }

fn lower_dose(mine: Tally, theirs: Tally) -> Winner {
  if mine.dose < theirs.dose { :me } else if theirs.dose < mine.dose { :rival } else { :neither }
}

// Both sides' totals.
pub data Standing { mine: Tally, theirs: Tally }

pub fn Standing.new(duels: [Duel]) -> Standing {
  Standing {
    mine: Tally {
      score: duels.sum(duel => duel.mine.score),
      dose: duels.sum(duel => duel.mine.dose),
    },
    theirs: Tally {
      score: duels.sum(duel => duel.theirs.score),
      dose: duels.sum(duel => duel.theirs.dose),
    },
  }
}

// Who has the higher total, whatever the doses.
pub fn Standing.leader(self) -> Winner {
  if @mine.score > @theirs.score {
    :me
  } else if @theirs.score > @mine.score {
    :rival
  } else {
    :neither
  }
}

pub fn Standing.winner(self) -> Winner {
  if @leader() == :neither { lower_dose(@mine, @theirs) } else { @leader() }
}
