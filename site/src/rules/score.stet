import ./shielding { Dose }

pub type Score = Int where 0 <= it <= 100

// The percentage of the avoidable dose that was avoided, rounded down. `worst` is what the crew
// would have taken if they hadn't moved.
pub fn score_for(taken: Dose, best: Dose, worst: Dose) -> Score {
  claim (result == 100) == (taken <= best)
  claim if taken > best and taken >= worst { result == 0 }
  claim if best < taken <= worst { is_percentage(result, worst - taken, worst - best) }
  claim never panics

  if taken <= best { return 100 }
  if taken >= worst { return 0 }
  Int(i128(worst - taken) * 100 / (worst - best))
}

// `part` is at least this percentage of `whole`, and is short of the next one.
pub spec fn is_percentage(percentage: Int, part: Int, whole: Int) -> Bool {
  percentage * whole <= 100 * part < (percentage + 1) * whole
}

pub proof fn a_lower_dose_never_scores_less(lower: Dose, higher: Dose, best: Dose, worst: Dose) {
  require lower <= higher
  claim score_for(lower, best, worst) >= score_for(higher, best, worst)
}

pub table stars(score: Score) -> Int {
  95..=100 => 3
  85..=94  => 2
  65..=84  => 1
  else     => 0
}
