// A cell's dose, taken apart by beam and by tank, to show how it came about.
import ./cell { Cell }
import ./deck { Beam, Deck }
import ./shielding { Dose, dose_through }
import ./tank { Centimeters, Ray }

// `layers` has the water in each tank that the beam passes through, starting from the cell.
pub data Reading { beam: Beam, layers: List<Centimeters>, dose: Dose }

pub fn readings(deck: Deck, cell: Cell) -> List<Reading> {
  claim result.sum(reading => reading.dose) == deck.dose(cell)
  claim identical(result.map(reading => reading.beam), deck.beams)

  // A row's dose is what gets through the water that it lists, which is that of each tank on its
  // ray.
  claim every reading in result {
    reading.dose == dose_through(reading.beam.strength, reading.layers.sum())
  }

  claim every reading in result {
    are_layers(deck, Ray { origin: cell.center(), direction: reading.beam.source }, reading.layers)
  }

  deck.beams.map(beam => Reading {
    beam,
    layers: layers_along(deck, beam.ray_from(cell.center())),
    dose: deck.dose_from(beam, cell.center()),
  })
}

spec fn are_layers(deck: Deck, ray: Ray, layers: [Centimeters]) -> Bool {
  is_permutation(
    layers,
    deck.tanks.filter(tank => tank.water(ray) > 0).map(tank => tank.water(ray)),
  )
}

fn layers_along(deck: Deck, ray: Ray) -> List<Centimeters> {
  claim are_layers(deck, ray, result)
  claim result.sum() == deck.water(ray)

  crossed = deck.tanks.filter(tank => tank.water(ray) > 0)
  nearest_first = crossed.sorted_by(tank => tank.wet_spans(ray)[0].from)
  nearest_first.map(tank => tank.water(ray))
}
