import ./deck { Beam, Deck }
import ./tank { Tank }
import ./vector { Vector }

// A deck that's simple enough to work out by hand. 60 units come from the left and 40 from the top.
// The middle row has 2 m and then 1 m of water in it, and the middle column has 1 m.
pub fn cross_deck() -> Deck {
  Deck {
    tanks: [
      Tank { center: Vector(-5.0, 0.0), shape: :round(1.0) },
      Tank { center: Vector(-2.0, 0.0), shape: :slanted(Vector(1.0, 0.0), 1.0, 0.5) },
      Tank { center: Vector(0.0, -4.0), shape: :hollow(1.0, 0.5) },
    ],
    beams: [
      Beam { source: Vector(-1.0, 0.0), strength: 60 },
      Beam { source: Vector(0.0, -1.0), strength: 40 },
    ],
  }
}
