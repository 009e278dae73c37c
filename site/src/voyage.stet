// The voyage on this tab's screen: six flares in a row, and then the log. Nothing here saves it, so
// the buttons that change it go through controls.stet and leaving.stet.
import ./game
import ./rules/bookmark { Attempt, Bookmark }
import ./rules/contest { Duel }
import ./rules/levels { levels }
import ./rules/logbook { Logbook }
import ./rules/rival { Rival }
import ./rules/shipyard { build_round, solved_example }
import ./stored/sightings
import ./wording { Manner }

pub type Screen = welcome | flare | log

pub var screen = Screen.welcome
pub var attempt = Attempt { number: 1, is_practice: false, is_replay: false }

// The flare that's being played, or that's being looked at from the log.
pub var level_index: Size = 0
pub live level = levels[@level_index]
pub live is_last_flare = @level_index == levels.size - 1

// A briefing gives warning, though it's opening the shutters that makes the voyage a replay.
pub live is_replay = @attempt.is_replay
  or (game.phase == :briefing and sightings.has_seen(@attempt.number, @level_index))

pub live manner = Manner(@attempt.is_practice, @is_replay)

pub var log = Logbook()
pub live total_score = @log.total_score()
pub live has_score = @screen != :welcome and (not @log.entries.is_empty() or game.phase == :results)

pub var rival: Rival? = none

// The flares that have struck both crews, and the one of them that's on the screen. They're worked
// out only for results, so that a rival doesn't slow each move of a countdown.
pub live duels: List<Duel> = if game.phase == :results {
  @rival?.duels(@log, game.phase, game.round) else []
} else {
  []
}

pub live duel: Duel? = @duels.get(@level_index)

pub live bookmark = Bookmark(@attempt, @log, game.phase, game.round.crew)

// The flare that's being played is the one that the log is waiting for, and the one that's being
// looked back at is just as it was logged.
tested claim if @screen == :flare {
  @level_index == @log.entries.size and game.has_countdown != @attempt.is_practice
}

tested claim if @screen == :log { game.round == @log.entries[@level_index].round }
tested claim if @screen != :flare { game.phase == :results }

// A rival is on my decks, and is shown only beside the results that I have on the screen.
tested claim if @rival is some(rival) { rival.number() == @attempt.number and @screen != :welcome }

tested claim if @duel is some(duel) {
  game.phase == :results and duel.mine.dose == game.outcome.crew_dose
}

pub fn begin(number: Int, is_practice: Bool, take against: Rival?) {
  @attempt = Attempt { number, is_practice, is_replay: false }
  @log = Logbook()
  @rival = against
  brief(0)
}

// Goes on from a bookmark, or opens its log if it's finished.
pub fn resume(left: Bookmark, take against: Rival?) {
  restored = left.restore() else panic("a kept voyage can be restored")
  @attempt = left.attempt
  @log = restored.log
  @rival = against
  @screen = if @log.is_full() { :log } else { :flare }
  @level_index = min(@log.entries.size, levels.size - 1)
  game.resume(restored.play, start: build_round(@attempt.number, @level_index).crew)
}

fn brief(index: Size) {
  @screen = :flare
  @level_index = index
  game.begin(build_round(@attempt.number, index), @attempt.has_countdown())
}

pub fn mark_as_replay() { @attempt.is_replay = true }
pub fn mark_as_record() { @attempt.is_record = true }

// Goes from a flare's results to the next briefing, or to the log. Elsewhere it returns false.
pub fn log_flare() -> Bool {
  if @screen != :flare or not @log.record(@level_index, game.play) { return false }
  if @log.is_full() { @screen = :log } else { brief(@level_index + 1) }
  true
}

pub fn review(index: Size) {
  @level_index = index
  game.show(@log.entries[index].round)
}

pub fn show_welcome() {
  @screen = :welcome
  @rival = none
  game.show(solved_example())
}
