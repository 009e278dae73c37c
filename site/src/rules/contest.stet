// Who wins a flare, and who wins a voyage.
import ./comparison { Spot }
import ./ranking { worst_total }
import ./round { Round }
import ./score { is_percentage }
import ./shielding { Dose }

pub type Winner = me | rival | neither

// One side's score and its crew's dose, in a flare or over several.
pub data Tally { score: Int, dose: Dose }

// A flare that has struck both crews. The rival's spots are in the crew's order.
pub data Duel { mine: Tally, theirs: Tally, their_spots: List<Spot> }

pub fn Duel.new(mine: Round, theirs: Round) -> Duel {
  // Both sides' figures come from their spots, by the same calculation.
  claim result.mine.dose == mine.deck.total_dose(mine.crew)
    and result.mine.score == mine.outcome().score
  claim result.theirs.dose == theirs.deck.total_dose(theirs.crew)
    and result.theirs.score == theirs.outcome().score
  claim result.their_spots.map(spot => spot.cell) == theirs.crew
  claim every spot in result.their_spots { spot.dose == theirs.deck.dose(spot.cell) }
  claim result.their_spots.sum(spot => spot.dose) == result.theirs.dose

  their_spots = theirs.crew.map(cell => Spot { cell, dose: theirs.deck.dose(cell) })
  Duel { mine: tally(mine), theirs: tally(theirs), their_spots }
}

fn tally(round: Round) -> Tally {
  outcome = round.outcome()
  Tally { score: outcome.score, dose: outcome.crew_dose }
}

pub fn Duel.winner(self) -> Winner {
  claim (result == :me) == (@mine.dose < @theirs.dose)
  claim (result == :rival) == (@theirs.dose < @mine.dose)

  lower_dose(@mine, @theirs)
}

// Nobody wins a flare with the lower score, and a score of 100 never loses one.
pub proof fn a_flares_winner_never_scored_less(mine: Round, theirs: Round, duel: Duel) {
  require identical(mine.deck, theirs.deck) and mine.crew.size == theirs.crew.size
  require duel == Duel(mine, theirs)
  claim if duel.winner() == :me {
    duel.theirs.score <= duel.mine.score and duel.theirs.score < 100
  }

  claim if duel.winner() == :rival {
    duel.mine.score <= duel.theirs.score and duel.mine.score < 100
  }

  // Both are scored between the same two doses.
  (best, worst) = (mine.outcome().best_dose, worst_total(mine.deck, mine.crew.size))
  prove if best < worst {
    is_percentage(duel.mine.score, worst - duel.mine.dose, worst - best)
      and is_percentage(duel.theirs.score, worst - duel.theirs.dose, worst - best)
  }
}

fn lower_dose(mine: Tally, theirs: Tally) -> Winner {
  if mine.dose < theirs.dose { :me } else if theirs.dose < mine.dose { :rival } else { :neither }
}

// Both sides' totals.
pub data Standing { mine: Tally, theirs: Tally }

pub fn Standing.new(duels: [Duel]) -> Standing {
  claim result.mine.score == duels.sum(duel => duel.mine.score)
    and result.mine.dose == duels.sum(duel => duel.mine.dose)
  claim result.theirs.score == duels.sum(duel => duel.theirs.score)
    and result.theirs.dose == duels.sum(duel => duel.theirs.dose)

  Standing {
    mine: Tally {
      score: duels.sum(duel => duel.mine.score),
      dose: duels.sum(duel => duel.mine.dose),
    },
    theirs: Tally {
      score: duels.sum(duel => duel.theirs.score),
      dose: duels.sum(duel => duel.theirs.dose),
    },
  }
}

// Who has the higher total, whatever the doses.
pub fn Standing.leader(self) -> Winner {
  if @mine.score > @theirs.score {
    :me
  } else if @theirs.score > @mine.score {
    :rival
  } else {
    :neither
  }
}

pub fn Standing.winner(self) -> Winner {
  claim (result == :me) == beats(@mine, @theirs)
  claim (result == :rival) == beats(@theirs, @mine)

  if @leader() == :neither { lower_dose(@mine, @theirs) } else { @leader() }
}

spec fn beats(one: Tally, other: Tally) -> Bool {
  one.score > other.score or (one.score == other.score and one.dose < other.dose)
}
