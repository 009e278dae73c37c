// The canvas, and the loop that keeps it moving.
import browser

import ./paint/flare
import ./paint/shapes
import ./paint/ship
import ./rules/shipyard

pub view Stage() {
  <canvas id="deck" role="img" aria-label="The deck" on.mount={await animate(element)}></canvas>
}

fn animate(canvas: HTMLCanvasElement) {
  pen = canvas.get_context("2d") else return
  deck = shipyard.build_round(1, 3).deck
  loop {
    time = await Window.next_frame() / 1000.0
    shapes.begin_frame(pen)
    ship.draw_hull(pen, "#8fa0dc")
    ship.draw_tiles(pen, deck.free_cells())
    for tank in deck.tanks { ship.draw_tank(pen, tank, time) }
    flare.draw_beam_signs(pen, deck.beams, time)
  }
}
