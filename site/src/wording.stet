// How the page writes the rules' numbers.
import ./rules/shielding { Dose }

pub fn units(dose: Dose) -> Text { "{dose / 10}.{dose % 10}" }

expect [0, 7, 275, 1000].map(dose => units(dose)) == ["0.0", "0.7", "27.5", "100.0"]
