// Rebuilds flares from a voyage's number and its crews' spots, which is all that a bookmark or a
// challenge has of them.
import ./cell { Cell }
import ./levels { levels }
import ./logbook { Logbook }
import ./play { Play }
import ./ranking { is_placement }
import ./round { Round }
import ./shipyard { build_round }

// The whole crew of this flare are in different free cells of its deck.
pub spec fn crew_fits(number: Int, level_index: Size, crew: [Cell]) -> Bool {
  start = build_round(number, level_index)
  crew.size == start.crew.size and is_placement(start.deck, crew)
}

pub spec fn is_flare(round: Round, number: Int, level_index: Size) -> Bool {
  start = build_round(number, level_index)
  identical(round.deck, start.deck) and round.crew.size == start.crew.size
}

pub fn placed_round(number: Int, level_index: Size, crew: [Cell]) -> Round? {
  claim (result is not none) == crew_fits(number, level_index, crew)
  claim if result is some(round) { round.crew == crew and is_flare(round, number, level_index) }

  build_round(number, level_index).with_crew_in(crew)
}

pub spec fn has_logged(log: Logbook, number: Int, logged: [List<Cell>]) -> Bool {
  log.entries.size == logged.size and every at in 0..logged.size {
    log.entries[at].round.crew == logged[at] and is_flare(log.entries[at].round, number, at)
  }
}

pub fn restore_log(number: Int, logged: [List<Cell>]) -> Logbook? {
  claim (result is not none)
    == (logged.size <= 6 and every at in 0..logged.size { crew_fits(number, at, logged[at]) })
  claim if result is some(log) { has_logged(log, number, logged) }

  if logged.size > levels.size { return none }
  var log = Logbook()
  for index, crew in logged {
    _ = log.record(index, Play.finished(try placed_round(number, index, crew)))
  }

  log
}
