// Signs and lines that show where each beam comes from, and how strong it is.
import browser

import ../rules/deck { Beam, Deck }
import ../rules/shipyard { hull_radius }
import ../rules/tank { Ray }
import ../rules/vector { Vector }
import ./shapes { Pen, disk, fill, ink, label, stroke, trace_line, trace_star }

pub table beam_color(index: Int) -> Literal {
  0    => "#ffc53d"
  1    => "#ff7eb6"
  2    => "#b5f05c"
  else => "#bda6ff"
}

pub fn draw_beam_signs(pen: Pen, beams: [Beam], time: F64) {
  for index, beam in beams { draw_arrows(pen, beam, beam_color(index), time) }
  for index, beam in beams { draw_sun(pen, beam, beam_color(index), time) }
}

// A row of parallel arrows shows that a beam is as wide as the ship, and doesn't fan out.
fn draw_arrows(pen: Pen, beam: Beam, color: Str, time: F64) {
  (back, side) = (beam.source, beam.source.across())
  for offset in [-2.7, -1.95, -1.2, 1.2, 1.95, 2.7] {
    to_hull = ((hull_radius + 0.4).powi(2) - offset * offset).sqrt()
    tip = side.times(offset).plus(back.times(to_hull + 0.28 + 0.1 * (time * 4.0).sin()))
    neck = tip.plus(back.times(0.24))
    trace_line(pen, [tip, tip.plus(back.times(0.85))])
    stroke(pen, color, 0.08)
    trace_line(pen, [neck.plus(side.times(0.17)), tip, neck.minus(side.times(0.17))])
    stroke(pen, color, 0.08)
  }
}

fn draw_sun(pen: Pen, beam: Beam, color: Str, time: F64) {
  center = beam.source.times(hull_radius + 1.1)
  radius = 0.42 + F64(beam.strength) * 0.0035
  trace_star(pen, center, 12, radius + 0.2, radius, turn: time * 12.0)
  stroke(pen, ink, 0.08)
  fill(pen, color)
  label(pen, "{beam.strength}", center, radius * 1.05, ink)
}

// The rays that would reach a spot. They help the eye, and say nothing about the water.
pub fn draw_sight_lines(pen: Pen, beams: [Beam], spot: Vector) {
  for index, beam in beams {
    ray = beam.ray_from(spot)
    trace_line(pen, [ray.at(0.4), ray.at(distance_to_hull(ray) + 0.4)])
    stroke(pen, ink, 0.13)
    stroke(pen, beam_color(index), 0.06)
  }
}

// Thickens those rays wherever they're under water.
pub fn draw_wet_stretches(pen: Pen, deck: Deck, spot: Vector) {
  pen.save()
  pen.line_cap = :butt
  for index, beam in deck.beams {
    ray = beam.ray_from(spot)
    for span in deck.tanks.flat_map(tank => tank.wet_spans(ray)) {
      trace_line(pen, [ray.at(span.from), ray.at(span.to)])
      stroke(pen, ink, 0.35)
      stroke(pen, beam_color(index), 0.26)
    }
  }

  pen.restore()
}

fn distance_to_hull(ray: Ray) -> F64 {
  aside = ray.origin.dot(ray.direction.across())
  (hull_radius * hull_radius - aside * aside).sqrt() - ray.origin.dot(ray.direction)
}
