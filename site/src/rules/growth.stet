// The proof that a tank which grows makes no spot more dangerous, rounding included.
import ./deck { Beam, Deck }
import ./tank { Ray, Span, Tank, disk_span, strip_span }
import ./vector { Vector }

// A proof about floats needs ranges. These have room to spare, since the deck is under 15 m across.
pub spec fn is_nearby(point: Vector) -> Bool { point.x.abs() <= 100.0 and point.y.abs() <= 100.0 }

pub spec fn is_direction(unit: Vector) -> Bool {
  unit.x.abs() <= 1.0 and unit.y.abs() <= 1.0 and unit.dot(unit) >= 0.99
}

// A length of up to 100 m stays as it is, or gains at least a millimeter. Any less is only tested,
// since the prover can't rule out that a square root's rounding would undo it.
spec fn grows(from: F64, to: F64) -> Bool {
  0.0 <= from <= to <= 100.0 and (identical(from, to) or to - from >= 0.001)
}

// The tank stays where it is, and gets a larger radius, length or width, or a smaller hole.
pub spec fn grows_into(tank: Tank, grown: Tank) -> Bool {
  is_nearby(tank.center)
    and identical(grown.center, tank.center)
    and match (tank.shape, grown.shape) {
      (:round(radius), :round(new_radius)) => grows(radius, new_radius)
      (:hollow(radius, hole), :hollow(new_radius, new_hole)) =>
        grows(radius, new_radius) and grows(new_hole, hole)
      (:hollow(radius, _), :round(new_radius)) => grows(radius, new_radius)
      (:slanted(axis, length, width), :slanted(new_axis, new_length, new_width)) => {
        keeps_its_slant = is_direction(axis) and identical(new_axis, axis)
        keeps_its_slant and grows(length, new_length) and grows(width, new_width)
      }
      else => false
    }
}

pub spec fn all_grow(tanks: [Tank], grown: [Tank]) -> Bool {
  grown.size == tanks.size and every at in 0..tanks.size { grows_into(tanks[at], grown[at]) }
}

// Any number of the tanks may grow at once.
pub proof fn larger_tanks_are_never_worse(before: Deck, after: Deck, spot: Vector) {
  require identical(after.beams, before.beams) and all_grow(before.tanks, after.tanks)
  require is_nearby(spot) and every beam in before.beams { is_direction(beam.source) }
  claim after.dose_at(spot) <= before.dose_at(spot)

  beams_are_no_stronger(before, after, before.beams, spot)
}

proof fn beams_are_no_stronger(before: Deck, after: Deck, beams: [Beam], spot: Vector) {
  require all_grow(before.tanks, after.tanks)
  require is_nearby(spot) and every beam in beams { is_direction(beam.source) }
  claim every beam in beams { after.dose_from(beam, spot) <= before.dose_from(beam, spot) } by {
    tanks_lose_no_water(before.tanks, after.tanks, beam.ray_from(spot))
  }
}

proof fn tanks_lose_no_water(tanks: [Tank], grown: [Tank], ray: Ray) {
  require all_grow(tanks, grown)
  require is_nearby(ray.origin) and is_direction(ray.direction)
  claim grown.sum(tank => tank.water(ray)) >= tanks.sum(tank => tank.water(ray))

  if tanks.size > 0 {
    tank_loses_no_water(tanks[0], grown[0], ray)
    tanks_lose_no_water(tanks[1..], grown[1..], ray)
  }
}

// The grown tank's span covers the old one, and its hole's span lies inside the old hole's.
proof fn tank_loses_no_water(tank: Tank, grown: Tank, ray: Ray) {
  require grows_into(tank, grown) and is_nearby(ray.origin) and is_direction(ray.direction)
  claim grown.water(ray) >= tank.water(ray)

  match (tank.shape, grown.shape) {
    (:round(radius), :round(new_radius)) | (:hollow(radius, _), :round(new_radius)) =>
      disk_grows(ray, tank.center, radius, new_radius)
    (:hollow(radius, hole), :hollow(new_radius, new_hole)) => {
      disk_grows(ray, tank.center, radius, new_radius)

      // A hole that shrinks is a disk that grows, in reverse.
      disk_grows(ray, tank.center, new_hole, hole)
    }
    (:slanted(axis, length, width), :slanted(_, new_length, new_width)) => {
      strip_grows(ray, tank.center, axis, length, new_length)
      strip_grows(ray, tank.center, axis.across(), width, new_width)
      crosses_a_strip(ray.direction, axis)
      cover_is_as_long(grown.outer_span(ray), tank.outer_span(ray))
    }
    else => {}
  }
}

spec fn covers(whole: Span, part: Span) -> Bool {
  part.to <= part.from or 0.0 <= whole.from <= part.from < part.to <= whole.to
}

proof fn cover_is_as_long(whole: Span, part: Span) {
  require covers(whole, part) and whole.to <= 1e6
  claim whole.centimeters() >= part.centimeters()

  if part.from < part.to {
    rounding_keeps_order((part.to - part.from) * 100.0, (whole.to - whole.from) * 100.0)
  }
}

proof fn rounding_keeps_order(less: F64, more: F64) {
  require 0.0 <= less <= more <= 1e9
  claim less.round().to_int_clamped(low: 0) <= more.round().to_int_clamped(low: 0)
}

proof fn chord_grows(aside: F64, small: F64, large: F64) {
  require aside.abs() < small and grows(small, large)
  claim 0.0 <= (small * small - aside * aside).sqrt() <= 101.0
  claim 0.0 <= (large * large - aside * aside).sqrt() <= 101.0
  claim (small * small - aside * aside).sqrt() <= (large * large - aside * aside).sqrt()

  prove aside * aside <= small * small <= large * large
}

proof fn ends_move_apart(middle: F64, near: F64, far: F64) {
  require middle.abs() <= 500.0 and 0.0 <= near <= far <= 101.0
  claim -1000.0 <= middle - far <= middle - near <= middle + near <= middle + far <= 1000.0
}

proof fn disk_grows(ray: Ray, center: Vector, small: F64, large: F64) {
  require is_nearby(center) and is_nearby(ray.origin) and is_direction(ray.direction)
  require grows(small, large)
  claim disk_span(ray, center, large).centimeters() >= disk_span(ray, center, small).centimeters()

  aside = center.minus(ray.origin).dot(ray.direction.across())
  if aside.abs() < small {
    chord_grows(aside, small, large)
    ends_move_apart(
      center.minus(ray.origin).dot(ray.direction),
      (small * small - aside * aside).sqrt(),
      (large * large - aside * aside).sqrt(),
    )
    cover_is_as_long(disk_span(ray, center, large), disk_span(ray, center, small))
  }
}

proof fn dividing_keeps_order(less: F64, more: F64, divisor: F64) {
  require -1000.0 <= less <= more <= 1000.0 and divisor.abs() <= 3.0
  claim if divisor > 0.0 { less / divisor <= more / divisor }
  claim if divisor < 0.0 { less / divisor >= more / divisor }
}

proof fn strip_grows(ray: Ray, center: Vector, normal: Vector, thin: F64, thick: F64) {
  require is_nearby(center) and is_nearby(ray.origin) and is_direction(ray.direction)
  require normal.x.abs() <= 1.0 and normal.y.abs() <= 1.0 and 0.0 <= thin <= thick <= 100.0
  claim covers(strip_span(ray, center, normal, thick), strip_span(ray, center, normal, thin))
  claim not strip_span(ray, center, normal, thick).to.is_nan()
  claim if ray.direction.dot(normal).abs() >= 0.1 {
    strip_span(ray, center, normal, thick).to <= 1e6
  }

  (gap, approach) = (center.minus(ray.origin).dot(normal), ray.direction.dot(normal))
  ends_move_apart(gap, thin / 2.0, thick / 2.0)
  dividing_keeps_order(gap - thick / 2.0, gap - thin / 2.0, approach)
  dividing_keeps_order(gap - thin / 2.0, gap + thin / 2.0, approach)
  dividing_keeps_order(gap + thin / 2.0, gap + thick / 2.0, approach)
}

// A ray can't run along both of a slanted tank's strips, so its span has an end.
proof fn crosses_a_strip(direction: Vector, axis: Vector) {
  require is_direction(direction) and is_direction(axis)
  claim direction.dot(axis).abs() >= 0.1 or direction.dot(axis.across()).abs() >= 0.1

  (along, aside) = (direction.dot(axis), direction.dot(axis.across()))
  prove (along * along + aside * aside - direction.dot(direction) * axis.dot(axis)).abs() <= 0.001
}
