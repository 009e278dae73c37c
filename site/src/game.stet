// The state of play, and every way that it changes.
import ./cast { character }
import ./rules/cell { Cell }
import ./rules/shipyard
import ./rules/vector { Vector }

pub var round = shipyard.build_round(1, 3)
pub live free_cells = @round.deck.free_cells()

// Who will go to the next cell that's picked, and who hasn't been moved yet.
pub var selected: Size = 0
var waiting: List<Size> = [0, 1, 2]

// The floor cell that the player is pointing at.
pub var cursor: Cell? = none

// What came of the last pick.
pub var notice = ""

// Where each of the crew is drawn. They run after their cells, but only the cells count.
pub var figures: List<Vector> = @round.crew.map(cell => cell.center())

pub fn point_at(cell: Cell) {
  @cursor = if cell.is_floor() { cell } else { none }
}

pub fn select(member: Size) {
  if member >= @round.crew.size { return }
  @selected = member
  @notice = "Where should {character(member).label} go?"
}

pub fn send_selected(cell: Cell) {
  name = character(@selected).label
  if @round.send(@selected, cell) {
    @notice = "{name} runs to {cell.name()}."
    select_next()
  } else if @round.crew.find(cell) is some(member) {
    if member != @selected { @notice = "{character(member).label} is already there." }
  } else {
    @notice = "{name} can't stand there. Pick a floor tile."
  }
}

// Once everyone has moved, the selection stays put, so a stray click can't undo the first choice.
fn select_next() {
  moved = @selected
  @waiting.retain(member => member != moved)
  @selected = @waiting.first() else moved
}

pub fn advance(seconds: F64) {
  caught_up = 1.0 - (-14.0 * seconds).exp()
  for member, cell in @round.crew {
    gap = cell.center().minus(@figures[member])
    @figures[member] = @figures[member].plus(gap.times(caught_up))
  }
}
