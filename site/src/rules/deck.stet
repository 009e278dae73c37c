// A deck's tanks, the flare that's coming, and the dose that it gives at each spot.
import ./cell { Cell, are_distinct, floor_cells }
import ./shielding { Dose, Strength, dose_through }
import ./tank { Centimeters, Ray, Tank }
import ./vector { Vector }

// To stand in a cell, someone needs this many meters between its center and any water.
const elbow_room = 0.42

// Parallel particles that cross the whole deck. `source` is a unit vector toward where they start.
pub data Beam { source: Vector, strength: Strength }

pub fn Beam.ray_from(self, spot: Vector) -> Ray { Ray { origin: spot, direction: @source } }

pub data Deck { tanks: List<Tank>, beams: List<Beam> }

pub fn Deck.water(self, ray: Ray) -> Centimeters { @tanks.sum(tank => tank.water(ray)) }

pub fn Deck.dose_from(self, beam: Beam, spot: Vector) -> Dose {
  dose_through(beam.strength, @water(beam.ray_from(spot)))
}

// This is the only calculation of exposure. The crew, the best spots and the map all use it.
pub fn Deck.dose_at(self, spot: Vector) -> Dose { @beams.sum(beam => @dose_from(beam, spot)) }

pub fn Deck.dose(self, cell: Cell) -> Dose { @dose_at(cell.center()) }

pub fn Deck.total_dose(self, cells: [Cell]) -> Dose { cells.sum(cell => @dose(cell)) }

pub fn Deck.is_free(self, cell: Cell) -> Bool {
  // Nobody is let off the floor or into water, and no floor that's well clear of it is refused.
  claim if result {
    cell.is_floor() and every tank in @tanks { tank.clearance(cell.center()) > 0.4 }
  }

  claim if cell.is_floor() and every tank in @tanks { tank.clearance(cell.center()) >= 0.45 } {
    result
  }

  cell.is_floor() and @tanks.all(tank => tank.clearance(cell.center()) >= elbow_room)
}

pub fn Deck.free_cells(self) -> List<Cell> {
  claim every cell: Cell { result.has(cell) == @is_free(cell) }
  claim are_distinct(result)

  floor_cells().filter(cell => @is_free(cell))
}

// However the tanks are changed, a spot is no more dangerous if none of its rays has lost water.
pub proof fn wetter_rays_are_never_worse(before: Deck, after: Deck, spot: Vector) {
  require identical(after.beams, before.beams)
  require every beam in before.beams {
    after.water(beam.ray_from(spot)) >= before.water(beam.ray_from(spot))
  }

  claim after.dose_at(spot) <= before.dose_at(spot)
}

// No extra tank, of any shape and in any place, makes any spot more dangerous.
pub proof fn another_tank_is_never_worse(before: Deck, after: Deck, extra: Tank, spot: Vector) {
  require identical(after.beams, before.beams)
  require identical(after.tanks, before.tanks + [extra])
  claim after.dose_at(spot) <= before.dose_at(spot)
}
