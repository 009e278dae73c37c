// The state of the flare that's on the screen, and every way that it changes.
import ./cast { character }
import ./rules/arrows { Arrow, jump_among, step_on_floor }
import ./rules/cell { Cell }
import ./rules/play { Play, warning_seconds }
import ./rules/round { Round }
import ./rules/score { stars }
import ./rules/shipyard
import ./rules/vector { Vector }
import ./sound

// This changes in every frame, so views read the live values below, which seldom do.
pub var play = Play.finished(shipyard.solved_example())

pub live phase = @play.phase
pub live has_countdown = @play.has_countdown
pub live is_alarm_on = @phase is :opening | :warning | :strike
pub live progress = @play.progress()
pub live seconds_left = (warning_seconds - @play.seconds_in_phase).ceil().to_int_clamped()

pub live round = @play.round
pub live came_from = @play.came_from
pub live outcome = @round.outcome()
pub live deck = @round.deck
pub live free_cells = @deck.free_cells()
pub live cell_doses = @free_cells.map(cell => (cell, @deck.dose(cell)))

// Who will go to the next cell that's picked, and who hasn't been moved yet.
pub var selected: Size = 0
var waiting: List<Size> = []

// The floor cell that the player is pointing at.
pub var cursor: Cell? = @round.crew.first()

// What came of the last pick.
pub var notice = ""

// Where each of the crew is drawn. They run after their cells, but only the cells count.
pub var figures: List<Vector> = @round.crew.map(cell => cell.center())

// Puts a new round behind the shutters.
pub fn begin(next: Round, has_countdown: Bool) { load(Play(next, has_countdown)) }

// Shows the results of a round that's over.
pub fn show(finished: Round) {
  load(Play.finished(finished))
  point_at_worst_off()
}

// Takes up a round that was left. Whoever is still in their cell of `start` is asked for first.
pub fn resume(left: Play, start: [Cell]) {
  load(left)
  @waiting.retain(member => left.round.crew[member] == start[member])
  select(@waiting.first() else (start.size - 1))
  if @phase == :results { point_at_worst_off() } else { @cursor = Cell(0, 0) }
  if @phase != :briefing { show_deck() }
}

fn load(next: Play) {
  @play = next
  @figures = next.round.crew.map(cell => cell.center())
  @waiting = List.filled_by(next.round.crew.size, member => member)
}

fn point_at_worst_off() { @cursor = @round.crew.max_by(cell => @deck.dose(cell)) }

fn announce_phase() {
  match @phase {
    :briefing | :warning => {}
    :opening => {
      select(0)
      @cursor = Cell(0, 0)
      sound.play(:alarm)
    }
    :strike => {
      @notice = "Hold on tight!"
      sound.play(:flare)

      // The button that has the focus may be about to go.
      Window.focus("deck")
    }
    :results => {
      point_at_worst_off()
      sound.play(:fanfare(stars(@outcome.score)))
    }
  }
}

pub fn open_shutters() {
  if not @play.open_shutters() { return }
  announce_phase()
  show_deck()
}

fn show_deck() {
  Window.focus("deck")
  Window.scroll_into_view("deck")
}

pub fn end_warning() {
  if @play.brace() { announce_phase() }
}

// After a flare, the cursor stays on the last free cell, so that its sums can be read at leisure.
pub fn point_at(cell: Cell) {
  if @phase != :results {
    @cursor = if cell.is_floor() { cell } else { none }
  } else if @deck.is_free(cell) {
    @cursor = cell
  }
}

pub fn step_cursor(arrow: Arrow) {
  from = @cursor else Cell(0, 0)
  @cursor = match @phase {
    :results => jump_among(@free_cells, from, arrow)
    else => step_on_floor(from, arrow)
  }
}

pub fn select(member: Size) {
  if @phase is not :opening | :warning { return }
  @selected = member
  @notice = "Where should {character(member).label} go?"
}

pub fn send_selected(cell: Cell) {
  if @phase != :warning { return }
  name = character(@selected).label
  if @play.send(@selected, cell) {
    @notice = "{name} runs to {cell.name()}."
    sound.play(:moved)
    select_next()
  } else if @round.crew.find(cell) is some(member) {
    if member != @selected { @notice = "{character(member).label} is already there." }
  } else {
    @notice = "{name} can't stand there. Pick a floor tile."
    sound.play(:refused)
  }
}

// Whoever goes back is selected, so that the next pick can try another tile for them.
pub fn send_back(member: Size) {
  if @phase != :warning { return }
  name = character(member).label
  cell = @came_from[member] else {
    @notice = "{name} has nowhere to go back to."
    return
  }

  if @play.send_back(member) {
    @selected = member
    @notice = "{name} runs back to {cell.name()}."
    sound.play(:moved)
  } else if @round.crew.find(cell) is some(other) {
    @notice = "{character(other).label} is already there."
  }
}

// Once everyone has moved, the selection stays put, so a stray click can't undo the first choice.
fn select_next() {
  moved = @selected
  @waiting.retain(member => member != moved)
  @selected = @waiting.first() else moved
}

task tick_last_seconds {
  run while @phase == :warning and @has_countdown and @seconds_left <= 3
  restart on @seconds_left

  sound.play(:tick)
}

pub fn advance(seconds: F64) {
  if @play.advance(seconds) { announce_phase() }
  move_figures(seconds)
}

fn move_figures(seconds: F64) {
  caught_up = 1.0 - (-14.0 * seconds).exp()
  for member, cell in @round.crew {
    gap = cell.center().minus(@figures[member])
    @figures[member] = @figures[member].plus(gap.times(caught_up))
  }
}
