// The reveal: the whole deck painted by exposure, with each free cell's name and dose written on
// it.
import browser

import ../rules/cell { Cell }
import ../rules/deck { Deck }
import ../rules/shielding { Dose }
import ../rules/shipyard { hull_radius }
import ../rules/vector { Vector, origin }
import ../wording { whole_units }
import ./shapes { Pen, fill, halo, ink, label, stroke, trace_box, trace_circle }
import ./ship { trace_tile }

const best_color = "#5dffb5"

// The colors of 0, 20, 40, 60, 80 and 100 units. Each is lighter than the last, so the map can be
// read without telling hues apart. The legend in style.css has the same ones.
const ramp = [
  [14, 12, 52],
  [68, 24, 116],
  [144, 40, 126],
  [220, 74, 100],
  [250, 144, 92],
  [253, 222, 150],
]

const ramp_step = 200

// With a whole number of samples to the meter, one falls exactly on the center of each cell.
const samples_per_meter = 20
const samples_to_hull = (hull_radius * F64(samples_per_meter)).ceil().to_int_clamped()
const map_size = samples_to_hull * 2 + 1

pub fn blank_map() -> OffscreenCanvas { OffscreenCanvas(map_size, map_size) }

// This takes tens of thousands of doses, so it pauses every few rows to keep the page responsive.
pub fn paint_map(map: OffscreenCanvas, deck: Deck) {
  pen = map.get_context("2d") else return
  for row in 0..map_size {
    var pixels = List<u8>()
    for column in 0..map_size {
      add_pixel(edit pixels, deck.dose_at(Vector(sample_position(column), sample_position(row))))
    }

    pen.put_image_data(ImageData(Uint8ClampedArray(pixels), map_size), 0, row)
    if row % 8 == 7 { await sleep(1ms) }
  }
}

fn sample_position(index: Int) -> F64 { F64(index - samples_to_hull) / F64(samples_per_meter) }

fn add_pixel(edit pixels: List<u8>, dose: Dose) {
  for channel in 0..3 { pixels.push(shade(dose, channel)) }
  pixels.push(255)
}

// The red, green or blue of a dose's color.
fn shade(dose: Dose, channel: Size) -> u8 {
  band = min(dose / ramp_step, ramp.size - 2)
  (low, high) = (ramp[band][channel], ramp[band + 1][channel])
  u8(low + (high - low) * (dose - band * ramp_step) / ramp_step)
}

pub fn draw_map(pen: Pen, map: OffscreenCanvas) {
  width = F64(map_size) / F64(samples_per_meter)
  pen.save()
  trace_circle(pen, origin, hull_radius)
  pen.clip()
  pen.draw_image(map, -width / 2.0, -width / 2.0, width, width)
  pen.restore()
}

fn is_bright(dose: Dose) -> Bool { dose > 600 }

pub fn draw_tile_edge(pen: Pen, cell: Cell, dose: Dose) {
  trace_tile(pen, cell)
  stroke(
    pen,
    if is_bright(dose) { "rgb(10 14 34 / 0.22)" } else { "rgb(255 255 255 / 0.2)" },
    0.025,
  )
}

data Line { text: Text, center: Vector, height: F64 }

fn name_line(cell: Cell) -> Line {
  Line { text: cell.name(), center: cell.center().plus(Vector(0.0, -0.25)), height: 0.3 }
}

// A dose is as large as will fit across its tile.
fn dose_line(cell: Cell, dose: Dose) -> Line {
  text = whole_units(dose)
  height = if text.size > 2 { 0.43 } else { 0.54 }
  Line { text, center: cell.center().plus(Vector(0.0, 0.15)), height }
}

// These are in the tile's own color, so they show only where a ray or a shadow's edge passes under.
pub fn draw_halos(pen: Pen, cell: Cell, dose: Dose) {
  color = "rgb({shade(dose, 0)} {shade(dose, 1)} {shade(dose, 2)})"
  for line in [name_line(cell), dose_line(cell, dose)] {
    halo(pen, line.text, line.center, line.height, color)
  }
}

pub fn draw_name_and_dose(pen: Pen, cell: Cell, dose: Dose) {
  color = if is_bright(dose) { ink } else { "white" }
  for line in [name_line(cell), dose_line(cell, dose)] {
    label(pen, line.text, line.center, line.height, color)
  }
}

pub fn draw_dose(pen: Pen, cell: Cell, dose: Dose, color: Str) {
  line = dose_line(cell, dose)
  label(pen, line.text, line.center, line.height, color)
}

// A tile that someone is standing on has its name at their feet.
pub fn draw_name_tag(
  pen: Pen,
  cell: Cell,
  drop: F64 = 0.38,
  color: Str = "white",
  background: Str = ink,
) {
  center = cell.center().plus(Vector(0.0, drop))
  trace_box(pen, center, 0.1 + 0.21 * F64(cell.name().size), 0.26, 0.1)
  fill(pen, background)
  label(pen, cell.name(), center.plus(Vector(0.0, -0.01)), 0.28, color)
}

pub fn draw_best_frame(pen: Pen, cell: Cell) {
  trace_tile(pen, cell)
  stroke(pen, ink, 0.17)
  stroke(pen, best_color, 0.09)
}

pub fn draw_best_rank(pen: Pen, cell: Cell, rank: Int) {
  corner = cell.center().plus(Vector(0.5, -0.46))
  trace_circle(pen, corner, 0.2)
  stroke(pen, ink, 0.06)
  fill(pen, best_color)
  label(pen, "{rank}", corner, 0.32, ink)
}
