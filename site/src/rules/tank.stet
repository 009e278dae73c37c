// The shapes of the tanks, and how much of their water a ray crosses.
import ./vector { Vector }

// Water is counted in whole centimeters, so that every sum from here on is exact.
pub type Centimeters = Int where it >= 0

// A slanted tank is a rectangle whose long side lies along the unit vector `axis`.
pub type Shape =
  | round(radius: F64)
  | slanted(axis: Vector, length: F64, width: F64)
  | hollow(radius: F64, hole: F64)

pub data Tank { center: Vector, shape: Shape }

// A half line from a spot on the deck, back along the way that particles come to it. `direction`
// is a unit vector.
pub data Ray { origin: Vector, direction: Vector }

pub fn Ray.at(self, distance: F64) -> Vector { @origin.plus(@direction.times(distance)) }

// A stretch of a ray, in meters from its origin. It's empty unless `from` is less than `to`.
pub data Span { from: F64, to: F64 }

const missed = Span { from: 0.0, to: 0.0 }

pub fn Span.centimeters(self) -> Centimeters {
  if @to <= @from { return 0 }
  ((@to - @from) * 100.0).round().to_int_clamped(low: 0)
}

pub fn Tank.water(self, ray: Ray) -> Centimeters {
  max(0, @outer_span(ray).centimeters() - @hole_span(ray).centimeters())
}

// Where the ray is under water, nearest first. It can cross a hollow tank's wall twice.
pub fn Tank.wet_spans(self, ray: Ray) -> List<Span> {
  (outer, hole) = (@outer_span(ray), @hole_span(ray))
  spans: List<Span> = if hole.from < hole.to {
    [Span { from: outer.from, to: hole.from }, Span { from: hole.to, to: outer.to }]
  } else {
    [outer]
  }

  spans.filter(span => span.from < span.to)
}

// How far a point is from this tank's water. It's negative for a point in the water.
pub fn Tank.clearance(self, point: Vector) -> F64 {
  offset = point.minus(@center)
  match @shape {
    :round(radius) => offset.length() - radius
    :hollow(radius, hole) => max(offset.length() - radius, hole - offset.length())
    :slanted(axis, length, width) => {
      past_end = offset.dot(axis).abs() - length / 2.0
      past_side = offset.dot(axis.across()).abs() - width / 2.0
      is_past_corner = past_end > 0.0 and past_side > 0.0
      if is_past_corner { Vector(past_end, past_side).length() } else { max(past_end, past_side) }
    }
  }
}

pub fn Tank.outer_span(self, ray: Ray) -> Span {
  match @shape {
    :round(radius) | :hollow(radius, _) => disk_span(ray, @center, radius)
    :slanted(axis, length, width) => {
      between_ends = strip_span(ray, @center, axis, length)
      between_sides = strip_span(ray, @center, axis.across(), width)
      Span {
        from: max(between_ends.from, between_sides.from),
        to: min(between_ends.to, between_sides.to),
      }
    }
  }
}

fn Tank.hole_span(self, ray: Ray) -> Span {
  if @shape is :hollow(_, hole) { disk_span(ray, @center, hole) } else { missed }
}

pub fn disk_span(ray: Ray, center: Vector, radius: F64) -> Span {
  to_center = center.minus(ray.origin)
  aside = to_center.dot(ray.direction.across())
  if aside.abs() >= radius { return missed }
  middle = to_center.dot(ray.direction)
  half_chord = (radius * radius - aside * aside).sqrt()
  span_ahead(middle - half_chord, middle + half_chord)
}

// Where the ray is inside an endless strip, whose thickness is measured along `normal`.
pub fn strip_span(ray: Ray, center: Vector, normal: Vector, thickness: F64) -> Span {
  gap = center.minus(ray.origin).dot(normal)
  approach = ray.direction.dot(normal)
  if approach == 0.0 {
    return if gap.abs() < thickness / 2.0 { Span { from: 0.0, to: F64.infinity() } } else { missed }
  }

  edge = (gap - thickness / 2.0) / approach
  other_edge = (gap + thickness / 2.0) / approach
  span_ahead(min(edge, other_edge), max(edge, other_edge))
}

// Water behind the ray's origin shelters nobody, so that part is cut off.
fn span_ahead(from: F64, to: F64) -> Span { Span { from: max(from, 0.0), to } }
