// The canvas: its pointer, and the loop that keeps it moving.
import browser

import ./cast { character }
import ./game
import ./paint/shapes { view_width }
import ./rules/cell { Cell }
import ./rules/vector { Vector }
import ./scene

// A fingertip is wider than a tile on a phone, so it takes a free one within this many meters.
const finger_reach = 1.0

// A pointer that came down on the deck during this warning, and whoever it came down on.
data Hold { carried: Size? }

var holds = Map<Int, Hold>()

// The time of the latest frame, in milliseconds, unless the tab has been hidden since.
var last_frame: F64? = none

pub view DeckCanvas() {
  <canvas
    id="deck"
    class.live={game.phase is :opening | :warning}
    role="application"
    tabindex="0"
    aria-label={describe(game.round.crew)}
    on.pointerdown={press(event)}
    on.pointermove={follow(event)}
    on.pointerup={release(event)}
    on.pointercancel={_ = @holds.swap_remove(event.id)}
    on.mount={await animate(element)}
  ></canvas>
}

fn describe(crew: [Cell]) -> Text {
  var text = "The deck."
  for member, cell in crew { text.add(" {character(member).label} is in {cell.name()}.") }
  text
}

// A press picks up whoever is under it, and its release sends them there, or else the selected one.
// That one rule gives a click on a tile, a drag, and a finger that slides around before it lifts.
fn press(event: PointerEvent) {
  if event.button != 0 { return }
  follow(event)
  if game.phase != :warning { return }
  carried = game.round.crew.find(cell_under(event))
  @holds[event.id] = Hold { carried }
  if carried is some(member) { game.select(member) }
}

// A thumb that rests off the floor doesn't take the rays away from another finger.
fn follow(event: PointerEvent) {
  cell = cell_under(event)
  if cell.is_floor() or @holds.all((id, _) => id == event.id) { game.point_at(cell) }
}

fn release(event: PointerEvent) {
  hold = @holds.swap_remove(event.id) else return
  if hold.carried is some(member) and member != game.selected { game.select(member) }
  game.send_selected(cell_under(event))
}

// A finger that's still down mustn't carry anyone into the next flare, which may have another crew.
task let_go_after_warning {
  run while game.phase != :warning

  @holds = Map()
}

fn cell_under(event: PointerEvent) -> Cell {
  point = Vector(event.x / event.width - 0.5, event.y / event.height - 0.5).times(view_width)
  if event.touch and free_cell_near(point) is some(cell) { return cell }
  Cell.around(point)
}

fn free_cell_near(point: Vector) -> Cell? {
  nearest = try game.free_cells.min_by(cell => cell.center().minus(point).length())
  if nearest.center().minus(point).length() <= finger_reach { nearest } else { none }
}

// A hidden tab gets no frames. Leaving out that gap, and no other, pauses the game meanwhile.
task pause_while_hidden {
  loop {
    await Window.wait_for(["visibilitychange"])
    @last_frame = none
  }
}

fn animate(canvas: HTMLCanvasElement) {
  pen = canvas.get_context("2d") else return
  loop {
    now = await Window.next_frame()
    if @last_frame is some(before) { game.advance((now - before) / 1000.0) }
    @last_frame = now
    is_still = Window.matches_media("(prefers-reduced-motion: reduce)")
    scene.draw(pen, if is_still { 0.0 } else { now / 1000.0 })
  }
}
