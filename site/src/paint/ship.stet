// The hull, the floor and the tanks.
import browser
import math { tau }

import ../rules/cell { Cell }
import ../rules/shipyard { hull_radius }
import ../rules/tank { Tank }
import ../rules/vector { Vector, origin }
import ./shapes { Pen, disk, fill, ink, label, stroke, trace_box, trace_circle, trace_line }

const water = "#2aa9e0"
const tank_wall = "#c4f1ff"
const glint = "rgb(255 255 255 / 0.45)"

pub fn draw_hull(pen: Pen, lamp_color: Str) {
  disk(pen, origin, hull_radius + 0.4, "#56628f")
  disk(pen, origin, hull_radius + 0.34, "#333d66")
  disk(pen, origin, hull_radius + 0.05, ink)
  disk(pen, origin, hull_radius, "#141a36")
  for degrees in 0..360 by 10 {
    disk(pen, Vector.toward(F64(degrees)).times(hull_radius + 0.195), 0.065, lamp_color)
  }
}

// Only free cells get a tile, so anything that looks like floor can be stood on.
pub fn draw_tiles(pen: Pen, free_cells: [Cell]) {
  for cell in free_cells {
    trace_tile(pen, cell)
    fill(pen, "#323d69")
    label(pen, cell.name(), cell.center(), 0.34, "#c6cef0")
  }
}

pub fn trace_tile(pen: Pen, cell: Cell) { trace_box(pen, cell.center(), 0.9, 0.9, 0.16) }

// All water has one flat color, since shading would suggest a depth that doesn't count.
pub fn draw_tank(pen: Pen, tank: Tank, time: F64) {
  sway = (time * 1.3 + tank.center.x * 2.0 + tank.center.y).sin()
  pen.save()
  pen.translate(tank.center.x, tank.center.y)
  match tank.shape {
    :round(radius) => draw_round_tank(pen, radius, sway)
    :slanted(axis, length, width) => draw_slanted_tank(pen, axis, length, width, sway)
    :hollow(radius, hole) => draw_hollow_tank(pen, radius, hole, sway)
  }

  pen.restore()
}

fn draw_round_tank(pen: Pen, radius: F64, sway: F64) {
  trace_circle(pen, origin, radius)
  fill_with_water(pen)
  draw_curved_glint(pen, radius - 0.2, sway)
  draw_bubbles(pen, Vector(0.35, 0.4).times(radius), sway)
}

fn draw_slanted_tank(pen: Pen, axis: Vector, length: F64, width: F64, sway: F64) {
  pen.rotate(axis.y.atan2(axis.x))
  trace_box(pen, origin, length, width, 0.03)
  fill_with_water(pen)
  start = Vector(0.3 + sway * 0.06 - length / 2.0, 0.17 - width / 2.0)
  trace_line(pen, [start, start.plus(Vector(length * 0.3, 0.0))])
  stroke(pen, glint, 0.07)
  draw_bubbles(pen, Vector(length * 0.3, 0.06), sway)
}

fn draw_hollow_tank(pen: Pen, radius: F64, hole: F64, sway: F64) {
  trace_circle(pen, origin, radius)
  pen.move_to(hole, 0)
  pen.arc(0, 0, hole, tau, 0, counterclockwise: true)
  fill_with_water(pen)
  draw_curved_glint(pen, (radius + hole) / 2.0, sway)
}

fn fill_with_water(pen: Pen) {
  stroke(pen, ink, 0.13)
  fill(pen, water)
  stroke(pen, tank_wall, 0.05)
}

fn draw_curved_glint(pen: Pen, radius: F64, sway: F64) {
  pen.begin_path()
  pen.arc(0, 0, radius, 3.5 + sway * 0.1, 4.4 + sway * 0.1)
  stroke(pen, glint, 0.07)
}

fn draw_bubbles(pen: Pen, near: Vector, sway: F64) {
  trace_circle(pen, near.plus(Vector(0.0, sway * 0.03)), 0.075)
  stroke(pen, glint, 0.025)
  trace_circle(pen, near.plus(Vector(0.15, -0.15 - sway * 0.03)), 0.045)
  stroke(pen, glint, 0.025)
}
