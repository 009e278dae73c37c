// The record of a voyage's flares.
import ./levels { levels, top_total }
import ./play { Play }
import ./round { Round }
import ./score { Score }

pub data Entry { level_index: Size, round: Round, score: Score }

pub type Logbook { pub readonly entries: List<Entry> }
  // The flares are logged in order, and none is skipped or logged twice.
  claim @entries.size <= levels.size
  claim every at in 0..@entries.size { @entries[at].level_index == at }
  claim every entry in @entries { entry.score == entry.round.outcome().score }

pub fn Logbook.new() -> Logbook {
  claim result.entries.is_empty()

  Logbook { entries: [] }
}

// Logs a flare if it's over and it's the one that's due. Otherwise this returns false.
pub fn Logbook.record(edit self, level_index: Size, play: Play) -> Bool {
  spec is_due = level_index == old @entries.size and level_index < levels.size
  claim result == (is_due and play.phase == :results)
  claim if not result { identical(self, old self) }
  claim if result {
    @entries.size == level_index + 1 and identical(@entries[..level_index], old @entries)
  }

  claim if result { identical(@entries[level_index].round, play.round) }
  claim if result { @entries[level_index].score == play.round.outcome().score }

  if play.phase != :results or level_index != @entries.size or @is_full() { return false }
  @entries.push(Entry { level_index, round: play.round, score: play.round.outcome().score })
  true
}

pub fn Logbook.is_full(self) -> Bool {
  claim result == (@entries.size == 6)

  @entries.size == levels.size
}

pub fn Logbook.total_score(self) -> Int {
  claim 0 <= result <= top_total
  claim result == @entries.sum(entry => entry.round.outcome().score)

  @entries.sum(entry => entry.score)
}
