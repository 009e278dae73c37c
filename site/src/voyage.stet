// A voyage: six flares in a row, and then the log.
import ./game
import ./rules/levels { levels }
import ./rules/round { Outcome, Round }
import ./rules/shipyard { build_round }

pub type Screen = flare | log

pub data Entry { level_index: Size, round: Round, outcome: Outcome }

pub var screen = Screen.flare
pub var number = 1

// The flare that's being played, or that's being looked at from the log.
pub var level_index: Size = 0
pub live level = levels[@level_index]
pub live is_last_flare = @level_index == levels.size - 1

pub var log: List<Entry> = []
pub live total_score = @log.sum(entry => entry.outcome.score)

fn brief(index: Size) {
  @screen = :flare
  @level_index = index
  game.begin(build_round(@number, index))
}

pub fn go_on() {
  if @screen != :flare or game.phase != :results { return }
  @log.push(Entry { level_index: @level_index, round: game.round, outcome: game.outcome })
  if @is_last_flare { @screen = :log } else { brief(@level_index + 1) }
}

pub fn review(index: Size) {
  @level_index = index
  game.show(@log[index].round)
}
