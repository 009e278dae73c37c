// Which flares a browser has shown.
import json { Json }

const voyages_remembered = 1000

// A voyage's flares open in order, so the ones that have been shown are its first `flares`.
pub data Sighting { number: Int, flares: Int }

// The latest comes first.
pub data Seen { voyages: List<Sighting> = [] }
pub Seen is Json { is_saved = true }

pub fn Seen.has(self, number: Int, level_index: Size) -> Bool {
  @voyages.any(voyage => voyage.number == number and level_index < voyage.flares)
}

pub fn Seen.add(edit self, number: Int, level_index: Size) {
  claim @has(number, level_index) and @voyages[0].number == number

  // The latest 999 others stay as they were, and this voyage loses none of its flares.
  spec others = (old @voyages).filter(voyage => voyage.number != number)
  claim @voyages[1..] == others[..min(others.size, 999)]
  claim every index: Size {
    @has(number, index) == (index <= level_index or (old self).has(number, index))
  }

  var flares: Int = level_index + 1
  for voyage in @voyages {
    if voyage.number == number { flares = max(flares, voyage.flares) }
  }

  @voyages.retain(voyage => voyage.number != number)
  @voyages.insert(0, Sighting { number, flares })
  @voyages.truncate(voyages_remembered)
}
