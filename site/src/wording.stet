// How the page writes the rules' numbers.
import ./rules/score { Score }
import ./rules/shielding { Dose }

pub fn units(dose: Dose) -> Text { "{dose / 10}.{dose % 10}" }

expect [0, 7, 275, 1000].map(dose => units(dose)) == ["0.0", "0.7", "27.5", "100.0"]

pub table verdict(score: Score) -> Str {
  100     => "The safest spots on the ship!"
  95..=99 => "Barely a freckle."
  85..=94 => "A healthy glow."
  65..=84 => "Lightly toasted."
  30..=64 => "That's going to peel."
  else    => "They won't need a night light."
}
