// The rival's crew. Each is only a face above a pale card, which leaves room for the tile's dose.
import browser

import ../cast { Character, Mood }
import ../rules/cell { Cell }
import ../rules/comparison { Spot }
import ../rules/vector { Vector }
import ./crew { draw_small_head }
import ./heat { draw_dose, draw_name_tag }
import ./shapes { Pen, fill, ink, stroke, trace_circle }
import ./ship { trace_tile }

// The legend in style.css has the same colors.
const rival_color = "#ff5cf0"
const card_color = "#ffe3fc"
const card_ink = "#5c0654"

pub fn draw_card(pen: Pen, cell: Cell) {
  trace_tile(pen, cell)
  stroke(pen, ink, 0.15)
  fill(pen, card_color)
  stroke(pen, rival_color, 0.07)
}

// On a tile that's shared, the face moves aside for the player's own crew.
pub fn draw_badge(pen: Pen, who: Character, mood: Mood, cell: Cell, is_shared: Bool) {
  center = cell.center().plus(if is_shared { Vector(-0.32, 0.1) } else { Vector(0.0, -0.36) })
  trace_circle(pen, center, 0.27)
  stroke(pen, ink, 0.04)
  fill(pen, rival_color)
  draw_small_head(pen, who, center, mood)
}

// The tile's name hangs under the card, unless it would cover the face of someone in `taken`.
pub fn write_on_card(pen: Pen, spot: Spot, taken: [Cell]) {
  if not taken.has(Cell(spot.cell.column, spot.cell.row + 1)) {
    draw_name_tag(pen, spot.cell, drop: 0.5, color: card_ink, background: card_color)
  }

  draw_dose(pen, spot.cell, spot.dose, card_ink)
}
