// A cell's dose, taken apart by beam and by tank, to show how it came about.
import ./cell { Cell }
import ./deck { Beam, Deck }
import ./shielding { Dose }
import ./tank { Centimeters, Ray }

// `layers` has the water in each tank that the beam passes through, starting from the cell.
pub data Reading { beam: Beam, layers: List<Centimeters>, dose: Dose }

pub fn readings(deck: Deck, cell: Cell) -> List<Reading> {
  claim result.sum(reading => reading.dose) == deck.dose(cell)

  deck.beams.map(beam => Reading {
    beam,
    layers: layers_along(deck, beam.ray_from(cell.center())),
    dose: deck.dose_from(beam, cell.center()),
  })
}

fn layers_along(deck: Deck, ray: Ray) -> List<Centimeters> {
  claim result.sum() == deck.water(ray)

  crossed = deck.tanks.filter(tank => tank.water(ray) > 0)
  nearest_first = crossed.sorted_by(tank => tank.wet_spans(ray)[0].from)
  nearest_first.map(tank => tank.water(ray))
}
