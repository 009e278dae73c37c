// Small drawing helpers. Everything is drawn in the rules' own meters, with the ship in the middle.
import browser
import math { tau }

import ../rules/vector { Vector }

pub type Pen = CanvasRenderingContext2D

// The canvas is a square this many meters across.
pub const view_width = 18.4

pub const ink = "#0a0e22"

// Wipes the canvas, and gives it as many pixels as it covers on the screen.
pub fn begin_frame(pen: Pen) {
  canvas = pen.canvas
  pixels = (F64(canvas.client_width) * window.device_pixel_ratio).round().to_int_clamped(1, 2400)
  if canvas.width != pixels or canvas.height != pixels {
    canvas.width = pixels
    canvas.height = pixels
  }

  pen.reset_transform()
  pen.clear_rect(0, 0, pixels, pixels)
  pen.translate(F64(pixels) / 2.0, F64(pixels) / 2.0)
  pen.scale(F64(pixels) / view_width, F64(pixels) / view_width)
  pen.line_cap = :round
  pen.line_join = :round
}

pub fn trace_circle(pen: Pen, center: Vector, radius: F64) {
  pen.begin_path()
  pen.arc(center.x, center.y, radius, 0, tau)
}

pub fn trace_box(pen: Pen, center: Vector, width: F64, height: F64, corner: F64) {
  pen.begin_path()
  pen.round_rect(center.x - width / 2.0, center.y - height / 2.0, width, height, corner)
}

pub fn trace_line(pen: Pen, points: [Vector]) {
  pen.begin_path()
  for point in points { pen.line_to(point.x, point.y) }
}

pub fn trace_star(pen: Pen, center: Vector, points: Size, outer: F64, inner: F64, turn: F64 = 0.0) {
  corners = List.filled_by(points * 2, corner => {
    direction = Vector.toward(turn + F64(corner) * 180.0 / F64(points))
    center.plus(direction.times(if corner % 2 == 0 { outer } else { inner }))
  })

  trace_line(pen, corners)
  pen.close_path()
}

pub fn fill(pen: Pen, color: Str) {
  pen.fill_style = color
  pen.fill()
}

pub fn stroke(pen: Pen, color: Str, width: F64) {
  pen.stroke_style = color
  pen.line_width = width
  pen.stroke()
}

pub fn disk(pen: Pen, center: Vector, radius: F64, color: Str) {
  trace_circle(pen, center, radius)
  fill(pen, color)
}

pub fn label(pen: Pen, text: Str, center: Vector, height: F64, color: Str) {
  pen.save()
  set_font(pen, center, height)
  pen.fill_style = color
  pen.fill_text(text, 0, 14)
  pen.restore()
}

// Paints over whatever is under a label's letters, and a little way around them.
pub fn halo(pen: Pen, text: Str, center: Vector, height: F64, color: Str) {
  pen.save()
  set_font(pen, center, height)
  pen.stroke_style = color
  pen.line_width = 11
  pen.stroke_text(text, 0, 14)
  pen.restore()
}

// Browsers space letters badly in a font that's under a pixel tall, so this scales a large one
// down.
fn set_font(pen: Pen, center: Vector, height: F64) {
  pen.translate(center.x, center.y)
  pen.scale(height / 40.0, height / 40.0)
  pen.font = "700 40px ui-rounded, system-ui, sans-serif"
  pen.text_align = :center
}
