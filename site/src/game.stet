// The state of the flare that's on the screen, and every way that it changes.
import ./cast { character }
import ./rules/cell { Cell }
import ./rules/round { Round }
import ./rules/score { stars }
import ./rules/shipyard
import ./rules/vector { Vector }
import ./sound

pub const warning_seconds = 10.0

// The crew can be moved only during the warning. While the shutters are opening they can't, so a
// double click on the button that opens them doesn't send anyone anywhere.
pub type Phase = briefing | opening | warning | strike | results

pub var phase = Phase.results
pub var has_countdown = true
pub var seconds_in_phase = 0.0

// How long a phase lasts and what follows it. The others wait for the player.
live timing: (F64, Phase)? = match @phase {
  :opening => some((0.5, :warning))
  :warning if @has_countdown => some((warning_seconds, :strike))
  :strike => some((1.75, :results))
  else => none
}

pub live is_alarm_on = @phase is :opening | :warning | :strike

// How far a timed phase has got, from 0 to 1.
pub live progress = if @timing is some((length, _)) { @seconds_in_phase / length } else { 0.0 }

pub live seconds_left = (warning_seconds - @seconds_in_phase).ceil().to_int_clamped()

pub var round = shipyard.solved_example()
pub live outcome = @round.outcome()
pub live deck = @round.deck
pub live free_cells = @deck.free_cells()
pub live cell_doses = @free_cells.map(cell => (cell, @deck.dose(cell)))

// Who will go to the next cell that's picked, and who hasn't been moved yet.
pub var selected: Size = 0
var waiting: List<Size> = []

// The floor cell that the player is pointing at.
pub var cursor: Cell? = @round.crew.first()

// What came of the last pick.
pub var notice = ""

// Where each of the crew is drawn. They run after their cells, but only the cells count.
pub var figures: List<Vector> = @round.crew.map(cell => cell.center())

// Puts a new round behind the shutters.
pub fn begin(next: Round, is_timed: Bool) {
  @has_countdown = is_timed
  load(next, :briefing)
}

// Shows the results of a round that's over.
pub fn show(finished: Round) { load(finished, :results) }

fn load(next: Round, first_phase: Phase) {
  @round = next
  @figures = next.crew.map(cell => cell.center())
  @waiting = List.filled_by(next.crew.size, member => member)
  enter(first_phase)
}

fn enter(next: Phase) {
  previous = @phase
  @phase = next
  @seconds_in_phase = 0.0
  match next {
    :briefing | :warning => {}
    :opening => {
      select(0)
      @cursor = Cell(0, 0)
      sound.play(:alarm)
    }
    :strike => {
      @notice = "Hold on tight!"
      sound.play(:flare)
    }
    :results => {
      @cursor = @round.crew.max_by(cell => @deck.dose(cell))
      if previous == :strike { sound.play(:fanfare(stars(@outcome.score))) }
    }
  }
}

pub fn open_shutters() {
  if @phase != :briefing { return }
  enter(:opening)
  Window.focus("deck")
  Window.scroll_into_view("deck")
}

pub fn end_warning() {
  if @phase != :warning { return }
  enter(:strike)
  Window.focus("deck")
}

// After a flare, the cursor stays on the last free cell, so that its sums can be read at leisure.
pub fn point_at(cell: Cell) {
  if @phase != :results {
    @cursor = if cell.is_floor() { cell } else { none }
  } else if @deck.is_free(cell) {
    @cursor = cell
  }
}

// Moves the cursor by one cell. After a flare, it jumps over any that aren't free.
pub fn step_cursor(columns: Int, rows: Int) {
  var cell = @cursor else Cell(0, 0)
  loop {
    cell = Cell(cell.column + columns, cell.row + rows)
    if not cell.is_floor() { return }
    if @phase != :results or @deck.is_free(cell) { break }
  }

  @cursor = cell
}

pub fn select(member: Size) {
  @selected = member
  @notice = "Where should {character(member).label} go?"
}

pub fn send_selected(cell: Cell) {
  if @phase != :warning { return }
  name = character(@selected).label
  if @round.send(@selected, cell) {
    @notice = "{name} runs to {cell.name()}."
    sound.play(:moved)
    select_next()
  } else if @round.crew.find(cell) is some(member) {
    if member != @selected { @notice = "{character(member).label} is already there." }
  } else {
    @notice = "{name} can't stand there. Pick a floor tile."
    sound.play(:refused)
  }
}

// Once everyone has moved, the selection stays put, so a stray click can't undo the first choice.
fn select_next() {
  moved = @selected
  @waiting.retain(member => member != moved)
  @selected = @waiting.first() else moved
}

task tick_last_seconds {
  run while @phase == :warning and @has_countdown and @seconds_left <= 3
  restart on @seconds_left

  sound.play(:tick)
}

pub fn advance(seconds: F64) {
  @seconds_in_phase += seconds
  if @timing is some((length, next)) and @seconds_in_phase >= length { enter(next) }
  move_figures(seconds)
}

fn move_figures(seconds: F64) {
  caught_up = 1.0 - (-14.0 * seconds).exp()
  for member, cell in @round.crew {
    gap = cell.center().minus(@figures[member])
    @figures[member] = @figures[member].plus(gap.times(caught_up))
  }
}
