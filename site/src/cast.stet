// The crew, in the order that they join a voyage. A round's first cell is the first one's, and so
// on.
pub table Character | label: Str | color: Literal {
  captain           | "Vega"     | "#ff8a4c"
  robot             | "Bolt"     | "#e3e9ff"
  alien             | "Zib"      | "#6fe08a"
  cadet             | "Juno"     | "#ff8fd0"
  cat               | "Biscuit"  | "#ffd76a"
}

pub fn character(member: Size) -> Character { Character.all[member] }
