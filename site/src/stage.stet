// The canvas: its pointer, and the loop that keeps it moving.
import browser

import ./cast { character }
import ./game
import ./paint/shapes { view_width }
import ./rules/cell { Cell }
import ./rules/vector { Vector }
import ./scene

// A fingertip is wider than a tile on a phone, so it takes a free one within this many meters.
const finger_reach = 1.0

// The pointer that's down on the deck. Any other fingers are ignored until it lifts.
var held_pointer: Int? = none

// The time of the latest frame, in milliseconds, unless the tab has been hidden since.
var last_frame: F64? = none

pub view Stage() {
  <canvas
    id="deck"
    class.live={game.phase == :warning}
    role="application"
    tabindex="0"
    aria-label={describe(game.round.crew)}
    on.pointerdown={press(event)}
    on.pointermove={follow(event)}
    on.pointerup={release(event)}
    on.pointercancel={@held_pointer = none}
    on.mount={await animate(element)}
  ></canvas>
}

fn describe(crew: [Cell]) -> Text {
  var text = "The deck."
  for member, cell in crew { text.add(" {character(member).label} is in {cell.name()}.") }
  text
}

// A press selects whoever is under it, and a release sends the selected one there. That one rule
// gives a click on a tile, a drag, and a finger that slides around before it lifts.
fn press(event: PointerEvent) {
  if event.button != 0 or is_another_held(event) { return }
  game.point_at(cell_under(event))
  if game.phase != :warning { return }
  @held_pointer = event.id
  if game.round.crew.find(cell_under(event)) is some(member) { game.select(member) }
}

fn follow(event: PointerEvent) {
  if not is_another_held(event) { game.point_at(cell_under(event)) }
}

fn release(event: PointerEvent) {
  if @held_pointer != event.id { return }
  @held_pointer = none
  game.send_selected(cell_under(event))
}

fn is_another_held(event: PointerEvent) -> Bool { @held_pointer is some(id) and id != event.id }

fn cell_under(event: PointerEvent) -> Cell {
  point = Vector(event.x / event.width - 0.5, event.y / event.height - 0.5).times(view_width)
  if event.touch and free_cell_near(point) is some(cell) { return cell }
  Cell.around(point)
}

fn free_cell_near(point: Vector) -> Cell? {
  nearest = try game.free_cells.min_by(cell => cell.center().minus(point).length())
  if nearest.center().minus(point).length() <= finger_reach { nearest } else { none }
}

// A hidden tab gets no frames. Leaving out that gap, and no other, pauses the game meanwhile.
task pause_while_hidden {
  loop {
    await Window.wait_for(["visibilitychange"])
    @last_frame = none
  }
}

fn animate(canvas: HTMLCanvasElement) {
  pen = canvas.get_context("2d") else return
  loop {
    now = await Window.next_frame()
    if @last_frame is some(before) { game.advance((now - before) / 1000.0) }
    @last_frame = now
    is_still = Window.matches_media("(prefers-reduced-motion: reduce)")
    scene.draw(pen, if is_still { 0.0 } else { now / 1000.0 })
  }
}
