import ./cell { Cell, floor_cells }
import ./challenge { Challenge }
import ./deck { Beam, Deck }
import ./tank { Tank }
import ./vector { Vector }

// A deck that's simple enough to work out by hand. 60 units come from the left and 40 from the top.
// The middle row has 2 m and then 1 m of water in it, and the middle column has 1 m.
pub fn cross_deck() -> Deck {
  Deck {
    tanks: [
      Tank { center: Vector(-5.0, 0.0), shape: :round(1.0) },
      Tank { center: Vector(-2.0, 0.0), shape: :slanted(Vector(1.0, 0.0), 1.0, 0.5) },
      Tank { center: Vector(0.0, -4.0), shape: :hollow(1.0, 0.5) },
    ],
    beams: [
      Beam { source: Vector(-1.0, 0.0), strength: 60 },
      Beam { source: Vector(0.0, -1.0), strength: 40 },
    ],
  }
}

// The cells with these names, as in "H8 L6".
pub fn cells(names: Str) -> List<Cell> {
  names.split(' ').list().map(name => {
    floor_cells().first_where(cell => cell.name() == name) else panic("no such cell")
  })
}

// The owner's spots on voyage 4242, which score 534.
pub const my_spots: List<List<Cell>> =
  ["H8 L6", "G5 K7 J4", "F7 F5 E9", "F7 H6 H11", "F5 H4 G4 J11", "H13 H8 G6 E3 D4"].map(cells)

// These score 534 too, with a higher dose over the six flares.
pub const other_spots: List<List<Cell>> =
  ["G10 H8", "F4 K7 J4", "F7 F5 D7", "G8 J5 F6", "F4 J7 L4 I1", "E3 B9 K11 F9 K6"].map(cells)

pub const best_spots: List<List<Cell>> =
  ["G10 H8", "F4 G5 E11", "E5 F7 E4", "G8 F7 G2", "F4 F5 F6 H6", "E8 H13 D8 H5 F6"].map(cells)

pub const comet = Challenge {
  number: 4242,
  name: "Comet",
  is_practice: false,
  is_replay: false,
  crews: my_spots,
}

// Comet's challenge, with one flare's spots altered.
pub fn comet_with(level_index: Size, crew: [Cell]) -> Challenge {
  var altered = comet
  altered.crews[level_index] = crew
  altered
}
