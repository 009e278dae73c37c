// What the hull does around a flare: its shutters open, and its rim counts down.
import browser
import math { tau }

import ../rules/shipyard { hull_radius }
import ../rules/vector { Vector, origin }
import ./shapes { Pen, fill, ink, stroke, trace_circle, trace_line }

const blades = 8

// The shutters work like a camera's iris. `opening` runs from 0, which is shut, to 1.
pub fn draw_shutters(pen: Pen, opening: F64) {
  pen.save()
  trace_circle(pen, origin, hull_radius)
  pen.clip()
  for blade in 0..blades {
    trace_blade(pen, F64(blade) * 360.0 / F64(blades) + opening * 40.0, opening)
    fill(pen, if blade % 2 == 0 { "#28315a" } else { "#212a4f" })
    stroke(pen, ink, 0.06)
  }

  pen.restore()
}

// A blade is a wedge that starts at one corner of the hole, between the lines of the two sides that
// meet there.
fn trace_blade(pen: Pen, bearing: F64, opening: F64) {
  corner = Vector.toward(bearing).times(opening * hull_radius * 1.1)
  spread = 180.0 / F64(blades)
  edges =
    [-spread, spread].map(turn => Vector.toward(bearing + 90.0 + turn).times(hull_radius * 3.0))
  trace_line(pen, [corner.plus(edges[0]), corner, corner.plus(edges[1])])
}

pub fn draw_countdown(pen: Pen, part_left: F64) {
  pen.begin_path()
  pen.arc(0, 0, hull_radius + 0.195, -tau / 4.0 - tau * part_left, -tau / 4.0)
  stroke(pen, if part_left > 0.3 { "#e3e9ff" } else { "#ff4d4d" }, 0.2)
}
