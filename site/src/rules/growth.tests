import random

import ./cell { Cell, floor_cells }
import ./levels { levels }
import ./samples { cross_deck }
import ./shipyard { build_round }
import ./tank { Shape }

fn reshaped(deck: Deck, at: Size, shape: Shape) -> Deck {
  var changed = deck
  changed.tanks[at].shape = shape
  changed
}

// Each way for a shape to gain this many meters.
fn growths(shape: Shape, gain: F64) -> List<Shape> {
  match shape {
    :round(radius) => [:round(radius + gain)]
    :slanted(axis, length, width) => [
      :slanted(axis, length + gain, width),
      :slanted(axis, length, width + gain),
    ]
    :hollow(radius, hole) => [
      :hollow(radius + gain, hole),
      :hollow(radius, max(0.0, hole - gain)),
      :round(radius),
    ]
  }
}

test "each way of growing adds the shelter that you'd work out by hand" {
  // The middle cell starts with 7.5 units from the left and 20.0 from the top. Each of these adds a
  // meter of water on one side.
  (deck, middle, rightward) = (cross_deck(), Cell(0, 0), Vector(1.0, 0.0))
  expect reshaped(deck, 0, :round(1.5)).dose(middle) == 38 + 200
  expect reshaped(deck, 1, :slanted(rightward, 2.0, 0.5)).dose(middle) == 38 + 200
  expect reshaped(deck, 2, :hollow(1.5, 0.5)).dose(middle) == 75 + 100
  expect reshaped(deck, 2, :hollow(1.0, 0.0)).dose(middle) == 75 + 100

  // A wider tank reaches a row that was in the open.
  expect reshaped(deck, 1, :slanted(rightward, 1.0, 5.0)).dose(Cell(3, 2)) == 300 + 400
}

test "however little or much a tank grows, no cell's dose rises" (voyage: u32) {
  var rng = random.new(voyage)
  deck = build_round(voyage, rng.below(levels.size)).deck
  at = rng.below(deck.tanks.size)
  for gain in [1e-15, 1e-9, rng.float() * 0.001, rng.float() * 0.1, rng.float() * 5.0] {
    for shape in growths(deck.tanks[at].shape, gain) {
      grown = reshaped(deck, at, shape)
      expect floor_cells().all(cell => grown.dose(cell) <= deck.dose(cell))
    }
  }
}

test "the proof covers every way of growing on the shipyard's decks" (voyage: u32) {
  deck = build_round(voyage, Int(voyage) % levels.size).deck
  claim every beam in deck.beams { is_direction(beam.source) }
  for at, tank in deck.tanks {
    grown = growths(tank.shape, 0.01).map(shape => reshaped(deck, at, shape).tanks)
    claim every tanks in grown { all_grow(deck.tanks, tanks) }
  }
}
