// How the page words the rules' numbers, and how a voyage was played.
import ./rules/score { Score }
import ./rules/shielding { Dose }
import ./rules/tank { Centimeters }

pub fn units(dose: Dose) -> Text { "{dose / 10}.{dose % 10}" }

expect [0, 7, 275, 1000].map(dose => units(dose)) == ["0.0", "0.7", "27.5", "100.0"]

pub fn whole_units(dose: Dose) -> Text { "{(dose + 5) / 10}" }

expect [4, 344, 345, 1000].map(dose => whole_units(dose)) == ["0", "34", "35", "100"]

fn meters(water: Centimeters) -> Text { "{water / 100}.{(water % 100).zero_pad(2)}" }

pub fn water_sum(layers: [Centimeters]) -> Text {
  match layers {
    [] => "no water"
    [only] => "{meters(only)} m"
    else => "{layers.map(layer => meters(layer)).join(" + ")} = {meters(layers.sum())} m"
  }
}

expect water_sum([5, 100]) == "0.05 + 1.00 = 1.05 m"

// How a voyage was played. Nothing is said of a timed first try.
pub type Manner = first_try | practice | replay | practice_replay

pub table Manner.new(is_practice: Bool, is_replay: Bool) -> Manner {
  false | false => :first_try
  true  | false => :practice
  false | true  => :replay
  true  | true  => :practice_replay
}

// This ends a sentence such as "Comet scored 534 of 600".
pub table after_total(manner: Manner) -> Str {
  :first_try       => ""
  :practice        => ", with no countdown"
  :replay          => ", on a replay"
  :practice_replay => ", on a replay, with no countdown"
}

// This follows "Voyage 4242" on the log, which has a badge for a replay.
pub table after_number(manner: Manner) -> Str {
  :first_try or :replay         => ""
  :practice or :practice_replay => ", with no countdown"
}

// This follows "Comet played", wherever a winner is named.
pub table after_played(manner: Manner) -> Str? {
  :first_try       => none
  :practice        => "in practice, with no countdown"
  :replay          => "on a replay"
  :practice_replay => "on a replay, in practice with no countdown"
}

pub table verdict(score: Score) -> Str {
  100     => "The safest spots on the ship!"
  95..=99 => "Barely a freckle."
  85..=94 => "A healthy glow."
  65..=84 => "Lightly toasted."
  30..=64 => "That's going to peel."
  else    => "They won't need a night light."
}

pub table rank_title(average_score: Int) -> Str {
  95..=100 => "Admiral of the Shade"
  85..=94  => "Chief Shelter Officer"
  65..=84  => "Tank Spotter"
  else     => "Ship's Sunbather"
}
