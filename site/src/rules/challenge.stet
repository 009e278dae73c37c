// A finished voyage, as it's sent to a friend. Its doses and scores follow from its spots.
import json { Json }

import ./bookmark { Attempt }
import ./cell { Cell }
import ./logbook { Logbook }
import ./name { tidy_name }

// This is read from a link or from storage, so it may hold anything until it's made into a Rival.
pub data Challenge {
  number: Int,
  name: Text,
  is_practice: Bool,
  is_replay: Bool,
  crews: List<List<Cell>>,
}

pub Challenge is Json

pub fn Challenge.new(attempt: Attempt, log: Logbook, typed_name: Str) -> Challenge {
  claim result.number == attempt.number and result.name == tidy_name(typed_name)
  claim result.is_practice == attempt.is_practice and result.is_replay == attempt.is_replay
  claim result.crews.size == log.entries.size
  claim every at in 0..log.entries.size { result.crews[at] == log.entries[at].round.crew }

  Challenge {
    number: attempt.number,
    name: tidy_name(typed_name),
    is_practice: attempt.is_practice,
    is_replay: attempt.is_replay,
    crews: log.entries.map(entry => entry.round.crew),
  }
}
