// What's kept of a voyage, and how it's continued. The decks follow from the voyage's number and
// the scores from the spots, so neither is kept.
import json { Json }

import ./cell { Cell }
import ./levels { levels }
import ./logbook { Logbook }
import ./play { Phase, Play }
import ./rebuild { crew_fits, has_logged, is_flare, placed_round, restore_log }
import ./shipyard { build_round }

// One go at a voyage's decks.
pub data Attempt { number: Int, is_practice: Bool, is_replay: Bool, is_record: Bool = false }

pub fn Attempt.has_countdown(self) -> Bool { not @is_practice }

// What comes after the flares that have been logged.
pub type Stage = briefing | hiding(crew: List<Cell>) | struck(crew: List<Cell>) | finished

// This is read from storage, so it may hold anything until `restore` has accepted it.
pub data Bookmark { attempt: Attempt, logged: List<List<Cell>>, stage: Stage }
pub Bookmark is Json { is_saved = true }

// `phase` and `crew` are those of the flare that the log is waiting for, unless it's full.
pub fn Bookmark.new(attempt: Attempt, log: Logbook, phase: Phase, crew: [Cell]) -> Bookmark {
  claim result.attempt == attempt

  stage: Stage = match phase {
    _ if log.is_full() => :finished
    :briefing => :briefing
    :opening | :warning => :hiding(crew)
    :strike | :results => :struck(crew)
  }

  Bookmark { attempt, logged: log.entries.map(entry => entry.round.crew), stage }
}

// A timed flare doesn't wait for a player who has left.
pub fn Bookmark.after_leaving(self) -> Bookmark {
  match @stage {
    :hiding(crew) if @attempt.has_countdown() => Bookmark { ..self, stage: :struck(crew) }
    else => self
  }
}

// This counts a score that it would have as soon as it was continued.
pub fn Bookmark.is_unfinished_with_score(self) -> Bool {
  match @after_leaving().stage {
    :briefing | :hiding(_) => not @logged.is_empty()
    :struck(_) => true
    :finished => false
  }
}

pub fn Bookmark.has_shown(self, number: Int, level_index: Size) -> Bool {
  opened = @logged.size + if @stage is :hiding(_) | :struck(_) { 1 } else { 0 }
  number == @attempt.number and level_index < opened
}

// `play` is the flare that the log is waiting for, or the last one if the log is full.
pub data Restored { log: Logbook, play: Play }

spec fn Bookmark.is_possible(self) -> Bool {
  @attempt.number >= 1
    and (if @attempt.is_record { @may_be_record() })
    and (if @stage is :finished { @logged.size == 6 } else { @logged.size < 6 })
    and (every at in 0..@logged.size { crew_fits(@attempt.number, at, @logged[at]) })
    and (if @stage is :hiding(crew) | :struck(crew) {
      crew_fits(@attempt.number, @logged.size, crew)
    })
}

// The voyage as it continues. This is none if no play could have produced the bookmark.
pub fn Bookmark.restore(self) -> Restored? {
  claim (result is not none) == @is_possible()
  claim if result is some(restored) { has_logged(restored.log, @attempt.number, @logged) }
  claim if result is some(restored) { restored.play.has_countdown != @attempt.is_practice }
  claim if result is some(restored) { restored.play.has_no_moves() }
  claim if result is some(restored) and @stage is :hiding(crew) | :struck(crew) {
    restored.play.round.crew == crew
      and is_flare(restored.play.round, @attempt.number, @logged.size)
  }

  claim if result is some(restored) {
    match @stage {
      :briefing => restored.play.phase == :briefing
        and identical(restored.play.round, build_round(@attempt.number, @logged.size))
      :hiding(_) if @attempt.is_practice => restored.play.phase == :warning
      else => restored.play.phase == :results
    }
  }

  if @attempt.number < 1 or (@attempt.is_record and not @may_be_record()) { return none }
  log = try restore_log(@attempt.number, @logged)
  if log.is_full() != (@stage is :finished) { return none }

  (number, due, has_countdown) = (@attempt.number, @logged.size, @attempt.has_countdown())
  play = match @after_leaving().stage {
    :briefing => Play(build_round(number, due), has_countdown)
    :hiding(crew) => Play.in_practice(try placed_round(number, due, crew))
    :struck(crew) => Play.finished(try placed_round(number, due, crew), has_countdown)
    :finished => Play.finished(log.entries[due - 1].round, has_countdown)
  }

  Restored { log, play }
}

// Only a timed first try can set a record, and only once its last flare has struck.
fn Bookmark.may_be_record(self) -> Bool {
  struck = @logged.size + if @stage is :struck(_) { 1 } else { 0 }
  struck == levels.size and @attempt.has_countdown() and not @attempt.is_replay
}

// The total to set against the best one, from when the last flare strikes.
pub fn Bookmark.total_for_record(self) -> u16? {
  claim (result is not none)
    == (@is_possible()
      and (@stage is :finished or (@logged.size == 5 and @stage is :struck(_)))
      and not @attempt.is_practice
      and not @attempt.is_replay)

  claim if result is some(total) and @restore() is some(back) {
    unlogged = if @stage is :finished { 0 } else { back.play.round.outcome().score }
    total == back.log.total_score() + unlogged
  }

  if not @may_be_record() { return none }
  var restored = try @restore()
  _ = restored.log.record(@logged.size, restored.play)
  u16(restored.log.total_score())
}

// Wherever a voyage is left, it can be continued with the same log, and a flare that had opened has
// its crew where they stood. If that flare was timed, it's over.
pub proof fn leaving_loses_nothing_and_buys_nothing(
  attempt: Attempt,
  log: Logbook,
  play: Play,
  kept: Bookmark,
) {
  require kept == Bookmark(attempt, log, play.phase, play.round.crew)
  require attempt.number >= 1 and (if attempt.is_record { kept.may_be_record() })
  require every at in 0..log.entries.size { is_flare(log.entries[at].round, attempt.number, at) }
  require log.is_full() or is_flare(play.round, attempt.number, log.entries.size)
  claim kept.restore() is not none
  claim if kept.restore() is some(back) {
    back.log.entries.size == log.entries.size and every at in 0..log.entries.size {
      back.log.entries[at].round.crew == log.entries[at].round.crew
        and identical(back.log.entries[at].round.deck, log.entries[at].round.deck)
    }
  }

  claim if kept.restore() is some(back) and play.phase != :briefing and not log.is_full() {
    back.play.round.crew == play.round.crew and (attempt.is_practice or back.play.phase == :results)
  }
}
