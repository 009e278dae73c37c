// Puts one frame together from the state of play.
import browser

import ./cast { character }
import ./game
import ./paint/crew
import ./paint/flare
import ./paint/shapes { Pen, stroke, trace_circle }
import ./paint/ship
import ./paint/shutters

// `time` is in seconds, and only drives decoration.
pub fn draw(pen: Pen, time: F64) {
  shapes.begin_frame(pen)
  ship.draw_hull(pen, if game.phase is :warning | :strike { "#ff6b6b" } else { "#8fa0dc" })
  if game.phase != :briefing { draw_deck(pen, time) }
  if game.phase is :briefing | :opening { shutters.draw_shutters(pen, game.progress.powi(2)) }
}

fn draw_deck(pen: Pen, time: F64) {
  if game.phase == :warning { shutters.draw_countdown(pen, 1.0 - game.progress) }
  ship.draw_tiles(pen, game.free_cells)
  for tank in game.round.deck.tanks { ship.draw_tank(pen, tank, time) }
  if game.phase == :warning { draw_cursor(pen) }
  draw_crew(pen, time)
  flare.draw_beam_signs(pen, game.round.deck.beams, time)
}

fn draw_cursor(pen: Pen) {
  cell = game.cursor else return
  is_free = game.round.deck.is_free(cell)
  if is_free {
    flare.draw_sight_lines(pen, game.round.deck.beams, cell.center())
  }

  ship.trace_tile(pen, cell)
  stroke(pen, if is_free { "white" } else { "rgb(255 255 255 / 0.25)" }, 0.07)
}

fn draw_crew(pen: Pen, time: F64) {
  for member, spot in game.figures {
    is_selected = game.phase == :warning and member == game.selected
    if is_selected {
      trace_circle(pen, spot, 0.66 + 0.05 * (time * 8.0).sin())
      stroke(pen, character(member).color, 0.08)
    }

    pace = if is_selected { 16.0 } else { 4.0 }
    crew.draw_character(pen, character(member), spot, :worried, (time * pace + F64(member)).sin())
  }
}
