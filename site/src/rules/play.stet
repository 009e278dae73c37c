// A round as it's played against the clock, from the briefing to the results.
import ./cell { Cell }
import ./round { Round }

pub const warning_seconds = 10.0

// The crew can be moved only during the warning. While the shutters are opening they can't, so a
// double click on the button that opens them doesn't send anyone anywhere.
pub type Phase = briefing | opening | warning | strike | results

// Other files can't write these fields, so no handler can move the crew or the clock by itself.
pub type Play {
  pub readonly round: Round,
  pub readonly phase: Phase,
  pub readonly has_countdown: Bool,
  pub readonly seconds_in_phase: F64 = 0.0,
  // Where each of the crew stood before their latest move, if they've made one.
  pub readonly came_from: List<Cell?>,
}
  claim if @phase == :warning and @has_countdown { @seconds_in_phase < 10.0 }
  claim @came_from.size == @round.crew.size
  // Nobody is offered a way back into a tank, or to where they already are.
  claim every member in 0..@came_from.size {
    if @came_from[member] is some(cell) {
      @round.deck.is_free(cell) and cell != @round.crew[member]
    }
  }

fn no_moves(round: Round) -> List<Cell?> { List.filled(round.crew.size, none) }

pub spec fn Play.has_no_moves(self) -> Bool {
  every cell in @came_from { cell is none }
}

pub fn Play.new(round: Round, has_countdown: Bool) -> Play {
  claim identical(result.round, round) and result.has_countdown == has_countdown
  claim result.phase == :briefing and result.has_no_moves()

  Play { round, phase: :briefing, has_countdown, came_from: no_moves(round) }
}

// A round that's over, and can only be looked at.
pub fn Play.finished(round: Round, has_countdown: Bool = false) -> Play {
  claim identical(result.round, round) and result.phase == :results
  claim result.has_countdown == has_countdown

  Play { round, phase: :results, has_countdown, came_from: no_moves(round) }
}

// A round whose shutters are open already. There's no such way into a timed warning.
pub fn Play.in_practice(round: Round) -> Play {
  claim identical(result.round, round) and result.phase == :warning and not result.has_countdown
  claim result.has_no_moves()

  Play { round, phase: :warning, has_countdown: false, came_from: no_moves(round) }
}

// How long a phase lasts and what follows it. The others wait for the player.
fn timing(phase: Phase, has_countdown: Bool) -> (F64, Phase)? {
  match phase {
    :opening => some((0.5, :warning))
    :warning if has_countdown => some((warning_seconds, :strike))
    :strike => some((1.75, :results))
    else => none
  }
}

// How far a timed phase has got, from 0 to 1.
pub fn Play.progress(self) -> F64 {
  (length, _) = timing(@phase, @has_countdown) else return 0.0
  @seconds_in_phase / length
}

// The next phase has just begun, and nothing else has changed. Phases change in no other way, so a
// warning can't come twice.
spec fn Play.follows(self, before: Play) -> Bool {
  Int(@phase) == Int(before.phase) + 1
    and @seconds_in_phase == 0.0
    and identical(@round, before.round)
    and @has_countdown == before.has_countdown
    and @came_from == before.came_from
}

pub fn Play.open_shutters(edit self) -> Bool {
  claim result == (old @phase == :briefing)
  claim if result { @follows(old self) } else { identical(self, old self) }

  if @phase != :briefing { return false }
  @phase = :opening
  @seconds_in_phase = 0.0
  true
}

// Ends the warning early.
pub fn Play.brace(edit self) -> Bool {
  claim result == (old @phase == :warning)
  claim if result { @follows(old self) } else { identical(self, old self) }

  if @phase != :warning { return false }
  @phase = :strike
  @seconds_in_phase = 0.0
  true
}

// Lets time pass, and returns true if that began the next phase.
pub fn Play.advance(edit self, seconds: F64) -> Bool {
  spec elapsed = old @seconds_in_phase + seconds
  claim if result { @follows(old self) }
  claim if not result {
    identical(self, Play { ..old self, seconds_in_phase: elapsed })
  }

  claim if old @phase == :warning { result == (@has_countdown and not (elapsed < 10.0)) }
  claim if old @phase is :briefing | :results { not result }

  // The deck can't be studied for long before the countdown, and the results always come.
  claim if old @phase == :opening and elapsed >= 0.5 { result }
  claim if old @phase == :strike and elapsed >= 2.0 { result }

  @seconds_in_phase += seconds
  (length, next) = timing(@phase, @has_countdown) else return false
  if @seconds_in_phase < length { return false }
  @phase = next
  @seconds_in_phase = 0.0
  true
}

// During the warning, this is `Round.send`. At any other time it returns false.
pub fn Play.send(edit self, member: Size, cell: Cell) -> Bool {
  require member < @round.crew.size
  claim result
    == (@phase == :warning and @round.deck.is_free(cell) and not (old @round.crew).has(cell))
  claim if result {
    @round.crew == (old @round.crew).with_item_at(member, cell)
      and @came_from == (old @came_from).with_item_at(member, some(old @round.crew[member]))
  } else {
    identical(self, old self)
  }

  claim identical(self, Play { ..old self, round: @round, came_from: @came_from })
    and identical(@round.deck, old @round.deck)

  from = @round.crew[member]
  if @phase != :warning or not @round.send(member, cell) { return false }
  @came_from[member] = from
  true
}

// Sends someone to where they stood before their latest move, which makes this their latest. It
// returns false outside the warning, if they haven't moved, or if a crewmate has taken that cell.
pub fn Play.send_back(edit self, member: Size) -> Bool {
  require member < @round.crew.size
  spec back = old @came_from[member]
  claim result == (@phase == :warning and back is some(cell) and not (old @round.crew).has(cell))
  claim if result {
    back == @round.crew[member] and @came_from[member] == old @round.crew[member]
  } else {
    identical(self, old self)
  }

  // Nobody else loses their spot or their own way back, and the clock doesn't change.
  claim every other in 0..@round.crew.size {
    if other != member {
      @round.crew[other] == (old @round.crew)[other]
        and @came_from[other] == (old @came_from)[other]
    }
  }

  claim identical(self, Play { ..old self, round: @round, came_from: @came_from })
    and identical(@round.deck, old @round.deck)
    and @round.crew.size == old @round.crew.size

  cell = @came_from[member] else return false
  @send(member, cell)
}

spec fn Play.sent_back(self, member: Size) -> Play {
  require member < @round.crew.size

  var play = self
  _ = play.send_back(member)
  play
}

// Trying the way back never costs a spot, since a second press puts everything as it was.
pub proof fn going_back_twice_changes_nothing(play: Play, member: Size) {
  require member < play.round.crew.size
  claim play.sent_back(member).sent_back(member).round.crew == play.round.crew
  claim play.sent_back(member).sent_back(member).came_from == play.came_from
}
