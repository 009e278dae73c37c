// What's kept of a voyage, and how it's continued. The decks follow from the voyage's number and
// the scores from the spots, so neither is kept.
import json { Json }

import ./cell { Cell }
import ./levels { levels }
import ./logbook { Logbook }
import ./play { Phase, Play }
import ./round { Round }
import ./shipyard { build_round }

// One go at a voyage's decks.
pub data Attempt { number: Int, is_practice: Bool, is_replay: Bool, is_record: Bool = false }

// What comes after the flares that have been logged.
pub type Stage = briefing | hiding(crew: List<Cell>) | struck(crew: List<Cell>) | finished

// This is read from storage, so it may hold anything until `restore` has accepted it.
pub data Bookmark { attempt: Attempt, logged: List<List<Cell>>, stage: Stage }
pub Bookmark is Json { is_saved = true }

// `phase` and `crew` are those of the flare that the log is waiting for, unless it's full.
pub fn Bookmark.new(attempt: Attempt, log: Logbook, phase: Phase, crew: [Cell]) -> Bookmark {
  stage: Stage = match phase {
    _ if log.is_full() => :finished
    :briefing => :briefing
    :opening | :warning => :hiding(crew)
    :strike | :results => :struck(crew)
  }

  Bookmark { attempt, logged: log.entries.map(entry => entry.round.crew), stage }
}

// A timed flare doesn't wait for a player who has left.
pub fn Bookmark.after_leaving(self) -> Bookmark {
  match @stage {
    :hiding(crew) if not @attempt.is_practice => Bookmark { ..self, stage: :struck(crew) }
    else => self
  }
}

// Whether the voyage is unfinished, and would have a score if it were continued.
pub fn Bookmark.has_scores_to_lose(self) -> Bool {
  match @after_leaving().stage {
    :briefing | :hiding(_) => not @logged.is_empty()
    :struck(_) => true
    :finished => false
  }
}

pub fn Bookmark.has_shown(self, number: Int, level_index: Size) -> Bool {
  opened = @logged.size + if @stage is :hiding(_) | :struck(_) { 1 } else { 0 }
  number == @attempt.number and level_index < opened
}

// `play` is the flare that the log is waiting for, or the last one if the log is full.
pub data Restored { log: Logbook, play: Play }

// The voyage as it continues. This is none if no play could have produced the bookmark.
pub fn Bookmark.restore(self) -> Restored? {
  if @attempt.number < 1 or (@attempt.is_record and not @may_be_record()) { return none }
  log = try restore_log(@attempt.number, @logged)
  if log.is_full() != (@stage is :finished) { return none }

  (number, due, is_timed) = (@attempt.number, @logged.size, not @attempt.is_practice)
  play = match @after_leaving().stage {
    :briefing => Play(build_round(number, due), is_timed)
    :hiding(crew) => Play.in_practice(try placed_round(number, due, crew))
    :struck(crew) => Play.finished(try placed_round(number, due, crew), has_countdown: is_timed)
    :finished => Play.finished(log.entries[due - 1].round, has_countdown: is_timed)
  }

  Restored { log, play }
}

// Only a timed first try can set a record, and only once its last flare has struck.
fn Bookmark.may_be_record(self) -> Bool {
  struck = @logged.size + if @stage is :struck(_) { 1 } else { 0 }
  struck == levels.size and not @attempt.is_practice and not @attempt.is_replay
}

pub fn Bookmark.total_for_record(self) -> u16? {
  if not @may_be_record() { return none }
  var restored = try @restore()
  if not restored.log.is_full() { _ = restored.log.record(@logged.size, restored.play) }
  u16(restored.log.total_score())
}

fn restore_log(number: Int, logged: [List<Cell>]) -> Logbook? {
  if logged.size > levels.size { return none }
  var log = Logbook()
  for index, crew in logged {
    _ = log.record(index, Play.finished(try placed_round(number, index, crew)))
  }

  log
}

fn placed_round(number: Int, level_index: Size, crew: [Cell]) -> Round? {
  build_round(number, level_index).with_crew_in(crew)
}
