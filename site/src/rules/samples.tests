import ./cell { Cell, floor_cells }
import ./deck { Beam, Deck }
import ./tank { Tank }
import ./vector { Vector }

// A deck that's simple enough to work out by hand. 60 units come from the left and 40 from the top.
// The middle row has 2 m and then 1 m of water in it, and the middle column has 1 m.
pub fn cross_deck() -> Deck {
  Deck {
    tanks: [
      Tank { center: Vector(-5.0, 0.0), shape: :round(1.0) },
      Tank { center: Vector(-2.0, 0.0), shape: :slanted(Vector(1.0, 0.0), 1.0, 0.5) },
      Tank { center: Vector(0.0, -4.0), shape: :hollow(1.0, 0.5) },
    ],
    beams: [
      Beam { source: Vector(-1.0, 0.0), strength: 60 },
      Beam { source: Vector(0.0, -1.0), strength: 40 },
    ],
  }
}

// The cells with these names, as in "H8 L6".
pub fn cells(names: Str) -> List<Cell> {
  names.split(' ').list().map(name => {
    floor_cells().first_where(cell => cell.name() == name) else panic("no such cell")
  })
}

// The owner's spots on voyage 4242, which score 534.
pub const my_spots: List<List<Cell>> =
  ["H8 L6", "G5 K7 J4", "F7 F5 E9", "F7 H6 H11", "F5 H4 G4 J11", "H13 H8 G6 E3 D4"].map(cells)
