// The cartoon crew. Each is drawn about a meter tall, around the center of a cell.
import browser
import math { pi }

import ../cast { Character, Mood }
import ../rules/vector { Vector }
import ./shapes { Pen, disk, fill, ink, stroke, trace_box, trace_circle, trace_line }

const head = Vector(0.0, -0.15)
const sides = [-1.0, 1.0]

// `stride` runs from -1 to 1, and lifts one foot or the other.
pub fn draw_character(pen: Pen, who: Character, spot: Vector, mood: Mood, stride: F64 = 0.0) {
  pen.save()
  pen.translate(spot.x, spot.y - stride.abs() * 0.04)
  draw_suit(pen, who, mood, stride)
  draw_head(pen, who, mood)
  pen.restore()
}

pub fn draw_small_head(pen: Pen, who: Character, center: Vector, mood: Mood) {
  pen.save()
  pen.translate(center.x, center.y)
  pen.scale(0.6, 0.6)
  pen.translate(-head.x, -head.y)
  draw_head(pen, who, mood)
  pen.restore()
}

fn draw_head(pen: Pen, who: Character, mood: Mood) {
  match who {
    :captain => draw_human(pen, skin: "#b9784e", hair: "#2a1a14")
    :cadet => draw_human(pen, skin: "#ffd9b8", hair: "#d9482b")
    :robot => draw_robot(pen)
    :alien => draw_alien(pen)
    :cat => draw_cat(pen)
  }

  draw_face(pen, mood)
}

fn draw_suit(pen: Pen, who: Character, mood: Mood, stride: F64) {
  hand_height = if mood == :frazzled { 0.3 } else { 0.12 }
  for side in sides {
    trace_box(pen, Vector(side * 0.11, 0.38 + side * stride * 0.04), 0.16, 0.18, 0.06)
    fill_outlined(pen, who.color)
    trace_circle(pen, Vector(side * 0.3, hand_height - side * stride * 0.05), 0.07)
    fill_outlined(pen, who.color)
  }

  trace_box(pen, Vector(0.0, 0.2), 0.42, 0.32, 0.12)
  fill_outlined(pen, who.color)
  trace_box(pen, Vector(0.0, 0.26), 0.16, 0.07, 0.03)
  fill(pen, ink)
}

fn draw_helmet(pen: Pen, skin: Str) {
  trace_circle(pen, head, 0.31)
  fill_outlined(pen, "white")
  disk(pen, head, 0.25, skin)
}

fn draw_human(pen: Pen, skin: Str, hair: Str) {
  draw_helmet(pen, skin)
  pen.begin_path()
  pen.arc(head.x, head.y, 0.255, pi + 0.2, -0.5)
  fill(pen, hair)
}

fn draw_robot(pen: Pen) {
  draw_antenna(pen, Vector(0.0, -0.53), "#ff5d5d")
  trace_box(pen, head, 0.6, 0.5, 0.1)
  fill_outlined(pen, Character.robot.color)
  trace_box(pen, head, 0.47, 0.37, 0.06)
  fill(pen, "#8ff3ff")
}

fn draw_alien(pen: Pen) {
  for side in sides {
    draw_antenna(pen, Vector(side * 0.25, -0.52), Character.alien.color)
  }

  draw_helmet(pen, Character.alien.color)
}

fn draw_cat(pen: Pen) {
  for side in sides {
    trace_line(pen, [Vector(side * 0.3, -0.2), Vector(side * 0.3, -0.55), Vector(0.0, -0.4)])
    fill_outlined(pen, "#ffab40")
  }

  draw_helmet(pen, "#ffab40")
  for side in sides {
    trace_line(pen, [
      Vector(side * 0.27, -0.12),
      Vector(side * 0.14, -0.08),
      Vector(side * 0.26, -0.03),
    ])
    stroke(pen, ink, 0.018)
  }
}

fn draw_antenna(pen: Pen, tip: Vector, color: Str) {
  trace_line(pen, [head, tip])
  stroke(pen, color, 0.04)
  trace_circle(pen, tip, 0.055)
  fill_outlined(pen, color)
}

fn draw_face(pen: Pen, mood: Mood) {
  for side in sides {
    eye = Vector(side * 0.1, -0.16)
    if mood == :frazzled { draw_cross(pen, eye) } else { disk(pen, eye, 0.042, ink) }
  }

  pen.begin_path()
  match mood {
    :cheerful => pen.arc(0, -0.09, 0.085, 0.4, pi - 0.4)
    :worried => trace_circle(pen, Vector(0.0, -0.03), 0.03)
    :frazzled => pen.arc(0, 0.03, 0.08, pi + 0.5, -0.5)
  }

  stroke(pen, ink, 0.035)
}

fn draw_cross(pen: Pen, center: Vector) {
  for side in sides {
    arm = Vector(0.04, side * 0.04)
    trace_line(pen, [center.minus(arm), center.plus(arm)])
    stroke(pen, ink, 0.03)
  }
}

fn fill_outlined(pen: Pen, color: Str) {
  stroke(pen, ink, 0.08)
  fill(pen, color)
}
