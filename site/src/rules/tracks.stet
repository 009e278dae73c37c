// The paths of the particles that are drawn. They play no part in any dose, but water stops them at
// the same rate that it weakens a beam, so they thin out in the right places.
import random

import ./deck { Beam, Deck }
import ./shipyard { hull_radius }
import ./tank { Ray }

const tracks_per_unit = 7

// `ray` starts at the hull and points the way that the particle flies. `length` is the distance to
// the far side, and `stop` is where water catches it first. `delay` runs from 0 to 1.
pub data Track { ray: Ray, length: F64, stop: F64?, delay: F64 }

pub fn tracks_of(deck: Deck, beam: Beam) -> List<Track> {
  var rng = random.new(beam.strength), tracks = List<Track>()
  for _ in 0..beam.strength * tracks_per_unit {
    aside = (rng.float() * 2.0 - 1.0) * hull_radius
    half_length = (hull_radius * hull_radius - aside * aside).sqrt()
    origin = beam.source.times(half_length).plus(beam.source.across().times(aside))
    ray = Ray { origin, direction: beam.source.times(-1.0) }
    stop = stopping_point(deck, ray, -(1.0 - rng.float()).log2())
    tracks.push(Track { ray, length: half_length * 2.0, stop, delay: rng.float() })
  }

  tracks
}

// How far along the ray a particle gets, if it can cross `range` meters of water.
fn stopping_point(deck: Deck, ray: Ray, range: F64) -> F64? {
  var left = range
  for span in deck.tanks.flat_map(tank => tank.wet_spans(ray)).sorted_by(span => span.from) {
    if left < span.to - span.from { return span.from + left }
    left -= span.to - span.from
  }

  none
}
