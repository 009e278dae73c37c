// Puts one frame together from the state of play.
import browser
import math { pi }

import ./cast { character, mood_after }
import ./game
import ./paint/crew
import ./paint/flare
import ./paint/heat
import ./paint/particles
import ./paint/rival
import ./paint/shapes { Pen, stroke, trace_circle }
import ./paint/ship
import ./paint/shutters
import ./rules/comparison { Spot }
import ./rules/tracks { tracks_of }
import ./voyage

live beam_tracks = game.deck.beams.map(beam => tracks_of(game.deck, beam))
live rival_spots: List<Spot> = voyage.duel?.their_spots else []
live taken_cells = game.round.crew + @rival_spots.map(spot => spot.cell)
live vacant_doses = game.cell_doses.filter(((cell, _)) => not @taken_cells.has(cell))
var exposure_map: OffscreenCanvas? = none

task paint_exposure_map {
  restart on game.deck

  map = heat.blank_map()
  @exposure_map = map
  await heat.paint_map(map, game.deck)
}

// `time` is in seconds, and only drives decoration.
pub fn draw(pen: Pen, time: F64) {
  shapes.begin_frame(pen)
  ship.draw_hull(pen, if game.phase is :warning | :strike { "#ff6b6b" } else { "#8fa0dc" })
  match game.phase {
    :briefing => shutters.draw_shutters(pen, 0.0)
    :opening => {
      draw_hiding(pen, time)
      shutters.draw_shutters(pen, game.progress.powi(2))
    }
    :warning => {
      shutters.draw_countdown(pen, 1.0 - game.progress)
      draw_hiding(pen, time)
    }
    :strike => draw_strike(pen, time)
    :results => draw_results(pen, time)
  }
}

fn draw_hiding(pen: Pen, time: F64) {
  ship.draw_tiles(pen, game.free_cells)
  particles.draw_drift(pen, @beam_tracks, time)
  draw_tanks_and_beams(pen, time)
  draw_rays(pen)
  draw_cursor(pen)
  draw_crew(pen, time)
}

fn draw_strike(pen: Pen, time: F64) {
  ship.draw_tiles(pen, game.free_cells)
  pen.global_alpha = game.progress
  draw_exposure(pen)
  for (cell, dose) in @vacant_doses { heat.draw_name_and_dose(pen, cell, dose) }
  pen.global_alpha = 1
  draw_tanks_and_beams(pen, time)
  particles.draw_storm(pen, @beam_tracks, time * 13.0, (game.progress * pi).sin())
  draw_crew(pen, time)
}

fn draw_results(pen: Pen, time: F64) {
  draw_exposure(pen)
  draw_tanks_and_beams(pen, time)
  draw_rays(pen)
  if game.cursor is some(cell) { flare.draw_wet_stretches(pen, game.deck, cell.center()) }
  for (cell, dose) in @vacant_doses { heat.draw_halos(pen, cell, dose) }
  for spot in @rival_spots { rival.draw_card(pen, spot.cell) }
  draw_cursor(pen)
  for cell in game.outcome.best { heat.draw_best_frame(pen, cell) }
  draw_crew(pen, time)
  draw_rivals_faces(pen)
  for index, cell in game.outcome.best { heat.draw_best_rank(pen, cell, index + 1) }
  for cell in game.round.crew { heat.draw_name_tag(pen, cell) }

  // The doses come last, so that nothing hides them.
  for (cell, dose) in @vacant_doses { heat.draw_name_and_dose(pen, cell, dose) }
  for spot in @rival_spots {
    if not game.round.crew.has(spot.cell) { rival.write_on_card(pen, spot, @taken_cells) }
  }
}

fn draw_rivals_faces(pen: Pen) {
  for member, spot in @rival_spots {
    is_shared = game.round.crew.has(spot.cell)
    rival.draw_badge(pen, character(member), mood_after(spot.dose), spot.cell, is_shared)
  }
}

fn draw_exposure(pen: Pen) {
  if @exposure_map is some(map) { heat.draw_map(pen, map) }
  for (cell, dose) in game.cell_doses { heat.draw_tile_edge(pen, cell, dose) }
}

fn draw_tanks_and_beams(pen: Pen, time: F64) {
  for tank in game.deck.tanks { ship.draw_tank(pen, tank, time) }
  flare.draw_beam_signs(pen, game.deck.beams, time)
}

fn draw_rays(pen: Pen) {
  cell = game.cursor else return
  if game.deck.is_free(cell) { flare.draw_sight_lines(pen, game.deck.beams, cell.center()) }
}

fn draw_cursor(pen: Pen) {
  cell = game.cursor else return
  is_free = game.deck.is_free(cell)
  ship.trace_tile(pen, cell)
  stroke(pen, if is_free { "white" } else { "rgb(255 255 255 / 0.4)" }, 0.07)
}

fn draw_crew(pen: Pen, time: F64) {
  for member, spot in game.figures {
    is_selected = game.phase == :warning and member == game.selected
    if is_selected {
      trace_circle(pen, spot, 0.66 + 0.05 * (time * 8.0).sin())
      stroke(pen, character(member).color, 0.08)
    }

    pace = if is_selected { 16.0 } else { 4.0 }
    dose = game.deck.dose(game.round.crew[member])
    mood = if game.phase == :results { mood_after(dose) } else { :worried }
    crew.draw_character(pen, character(member), spot, mood, (time * pace + F64(member)).sin())
  }
}
