import ./rules/shielding { Dose }

// The crew, in the order that they join a voyage, which is also the order of a round's cells.
pub table Character | label: Str | color: Literal {
  captain           | "Vega"     | "#ff8a4c"
  robot             | "Bolt"     | "#e3e9ff"
  alien             | "Zib"      | "#6fe08a"
  cadet             | "Juno"     | "#ff8fd0"
  cat               | "Biscuit"  | "#ffd76a"
}

pub fn character(member: Size) -> Character { Character.all[member] }

pub type Mood = cheerful | worried | frazzled

pub table mood_after(dose: Dose) -> Mood {
  0..=350   => :cheerful
  351..=600 => :worried
  else      => :frazzled
}
