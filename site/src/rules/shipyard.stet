// Lays out the decks. A voyage's number decides all of them, so two people can play the same ones.
// That's why this draws only by `below` and `float`, which Stet keeps the same in every release.
import random { Rng }

import ./cell { Cell, reach }
import ./deck { Beam, Deck }
import ./levels { levels }
import ./round { Round }
import ./shielding { Strength }
import ./tank { Tank }
import ./vector { Vector }

pub const hull_radius = 7.2

const gap_between_tanks = 0.22
const tries_per_tank = 200

pub fn build_round(voyage: Int, level_index: Size) -> Round {
  level = levels[level_index]
  var rng = random.stream(voyage, level_index), tanks = List<Tank>()

  // The bulkiest go in first, while there's room for them.
  for _ in 0..level.hollow { add_tank(edit tanks, () => hollow_tank(edit rng)) }
  for _ in 0..level.slanted { add_tank(edit tanks, () => slanted_tank(edit rng)) }
  for _ in 0..level.round { add_tank(edit tanks, () => round_tank(edit rng)) }

  Round(Deck { tanks, beams: aim_beams(edit rng, level.strengths) }, level.crew_size)
}

// A deck with every kind of tank, and its crew in the best spots. Voyages count from 1, so this
// spoils none of them.
pub fn solved_example() -> Round {
  var example = build_round(-3, 2)
  best = example.outcome().best
  for member, spot in best { _ = example.send(member, spot) }
  example
}

// The beams are at least 50 degrees apart, so that each is a problem of its own.
fn aim_beams(edit rng: Rng, strengths: [Strength]) -> List<Beam> {
  (least_turn, most_turn) = (50, 300 / strengths.size + 10)
  var beams = List<Beam>(), bearing = rng.below(360)
  for strength in strengths {
    beams.push(Beam { source: Vector.toward(F64(bearing)), strength })
    bearing += least_turn + rng.below(most_turn - least_turn + 1)
  }

  beams
}

fn add_tank(edit tanks: List<Tank>, propose: fn() -> Tank) {
  for _ in 0..tries_per_tank {
    tank = propose()
    if tank_fits(tank, tanks) {
      tanks.push(tank)
      return
    }
  }
}

fn tank_fits(tank: Tank, others: [Tank]) -> Bool {
  not others.any(other => swallows(tank, other))
    and outline(tank).all(point => has_room(point, others))
}

// A tank's edge can be clear of another that's wholly inside it. For two hollow tanks, that happens
// only if they're centered on the same cell.
fn swallows(tank: Tank, other: Tank) -> Bool {
  other.center == tank.center or tank.clearance(other.center) < 0.0
}

fn has_room(point: Vector, tanks: [Tank]) -> Bool {
  point.length() <= hull_radius - gap_between_tanks
    and tanks.all(tank => tank.clearance(point) >= gap_between_tanks)
}

// Points around a tank's edge. They're so close that no other tank could poke in between two of
// them and still keep its gap from both.
fn outline(tank: Tank) -> List<Vector> {
  offsets = match tank.shape {
    :round(radius) | :hollow(radius, _) => circle_outline(radius)
    :slanted(axis, length, width) => box_outline(axis.times(length), axis.across().times(width))
  }

  offsets.map(offset => tank.center.plus(offset))
}

fn circle_outline(radius: F64) -> List<Vector> {
  List.filled_by(36, step => Vector.toward(F64(step) * 10.0).times(radius))
}

fn box_outline(long_side: Vector, short_side: Vector) -> List<Vector> {
  var points = List<Vector>()
  for step in 0..=14 {
    part = F64(step) / 14.0 - 0.5
    for edge in [-0.5, 0.5] {
      points.push(long_side.times(part).plus(short_side.times(edge)))
      points.push(long_side.times(edge).plus(short_side.times(part)))
    }
  }

  points
}

fn round_tank(edit rng: Rng) -> Tank {
  Tank { center: anywhere(edit rng), shape: :round(between(edit rng, 0.55, 1.3)) }
}

fn slanted_tank(edit rng: Rng) -> Tank {
  axis = Vector.toward(between(edit rng, 15.0, 75.0) + F64(rng.below(2)) * 90.0)
  (length, width) = (between(edit rng, 2.2, 4.2), between(edit rng, 0.5, 0.85))
  Tank { center: anywhere(edit rng), shape: :slanted(axis, length, width) }
}

// It's centered on a cell, so that there's a tempting place to stand in the hole.
fn hollow_tank(edit rng: Rng) -> Tank {
  (hole, wall) = (between(edit rng, 0.8, 1.15), between(edit rng, 0.25, 0.6))
  Tank { center: Cell.around(anywhere(edit rng)).center(), shape: :hollow(hole + wall, hole) }
}

fn anywhere(edit rng: Rng) -> Vector {
  Vector(between(edit rng, -1.0, 1.0), between(edit rng, -1.0, 1.0)).times(F64(reach))
}

fn between(edit rng: Rng, low: F64, high: F64) -> F64 { low + (high - low) * rng.float() }
