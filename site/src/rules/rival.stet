// The sender of a challenge, whose crew the player is up against.
import ./challenge { Challenge }
import ./contest { Duel }
import ./logbook { Logbook }
import ./name { tidy_name }
import ./play { Phase }
import ./rebuild { crew_fits, has_logged, restore_log }
import ./round { Round }

// Other files can't read these fields, so no view can look ahead in the rival's log.
pub type Rival { sent: Challenge, log: Logbook }
  // The log has all six flares, on the voyage's own decks and with the spots that were sent.
  claim @log.entries.size == 6 and has_logged(@log, @sent.number, @sent.crews)

// This is none if no play could have produced the challenge.
pub fn Rival.of(sent: Challenge) -> Rival? {
  claim (result is not none)
    == (sent.number >= 1
      and sent.name == tidy_name(sent.name)
      and sent.crews.size == 6
      and every at in 0..6 { crew_fits(sent.number, at, sent.crews[at]) })
  claim if result is some(rival) { rival.sent == sent }

  if sent.number < 1 or sent.name != tidy_name(sent.name) { return none }
  log = try restore_log(sent.number, sent.crews)
  if log.is_full() { Rival { sent, log } } else { none }
}

pub fn Rival.number(self) -> Int { @sent.number }

pub fn Rival.name(self) -> Text {
  if @sent.name.is_empty() { "A friend" } else { @sent.name }
}

pub fn Rival.is_practice(self) -> Bool { @sent.is_practice }
pub fn Rival.is_replay(self) -> Bool { @sent.is_replay }

pub fn Rival.total_score(self) -> Int {
  claim result == @log.entries.sum(entry => entry.round.outcome().score)

  @log.total_score()
}

// This has every spot, so it's only for keeping the rival in storage.
pub fn Rival.challenge(self) -> Challenge { @sent }

// The flares that have struck, in order. `phase` and `round` are those of the flare that my log is
// waiting for, unless it's full.
pub fn Rival.duels(self, mine: Logbook, phase: Phase, round: Round) -> List<Duel> {
  spec logged = mine.entries.size
  claim result.size == if phase == :results and logged < 6 { logged + 1 } else { logged }
  claim every at in 0..result.size {
    result[at]
      == Duel(if at < logged { mine.entries[at].round } else { round }, @log.entries[at].round)
  }

  // The crew that's shown is the one that was sent, whole and in different free cells.
  claim every at in 0..result.size {
    result[at].their_spots.map(spot => spot.cell) == @sent.crews[at]
      and crew_fits(@sent.number, at, @sent.crews[at])
  }

  var struck = mine.entries.map(entry => entry.round)
  if phase == :results and not mine.is_full() { struck.push(round) }
  List.filled_by(struck.size, at => Duel(struck[at], @log.entries[at].round))
}
