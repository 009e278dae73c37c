// A voyage: six flares in a row, and then the log.
import router
import storage
import time
import widgets/dialog
import widgets/toasts

import ./game
import ./rules/bookmark { Attempt, Bookmark }
import ./rules/contest { Duel }
import ./rules/levels { levels }
import ./rules/link { invitation_in }
import ./rules/logbook { Logbook }
import ./rules/rival { Rival }
import ./rules/shipyard { build_round, solved_example }
import ./stored/best
import ./stored/kept
import ./stored/sightings

pub type Screen = welcome | flare | log

pub var screen = Screen.welcome
pub var attempt = Attempt { number: 1, is_practice: false, is_replay: false }

// The first screen's switch, which is only for new voyages.
pub var wants_practice = false

// What the page's link offers.
pub live invitation = invitation_in(router.url.cut('#').0.cut('?').1 else "")

// The flare that's being played, or that's being looked at from the log.
pub var level_index: Size = 0
pub live level = levels[@level_index]
pub live is_last_flare = @level_index == levels.size - 1

// A briefing gives warning, though it's opening the shutters that makes the voyage a replay.
pub live is_replay = @attempt.is_replay
  or (game.phase == :briefing and sightings.has_seen(@attempt.number, @level_index))

pub var log = Logbook()
pub live total_score = @log.total_score()
pub live is_best_yet = @attempt.is_record and @total_score >= best.total

pub var rival: Rival? = none

// The flares that have struck both crews, and the one of them that's on the screen. They're worked
// out only for results, so that a rival doesn't slow each move of a countdown.
pub live duels: List<Duel> = if game.phase == :results {
  @rival?.duels(@log, game.phase, game.round) else []
} else {
  []
}

pub live duel: Duel? = @duels.get(@level_index)

live bookmark = Bookmark(@attempt, @log, game.phase, game.round.crew)

live has_scores_to_lose = @screen != :welcome
  and kept.bookmark != @bookmark
  and (not @log.entries.is_empty() or game.phase == :results)

// The flare that's being played is the one that the log is waiting for, and the one that's being
// looked back at is just as it was logged.
tested claim if @screen == :flare {
  @level_index == @log.entries.size and game.has_countdown != @attempt.is_practice
}

tested claim if @screen == :log { game.round == @log.entries[@level_index].round }
tested claim if @screen != :flare { game.phase == :results }

// A rival is on my decks, and is shown only beside the results that I have on the screen.
tested claim if @rival is some(rival) { rival.number() == @attempt.number and @screen != :welcome }

tested claim if @duel is some(duel) {
  game.phase == :results and duel.mine.dose == game.outcome.crew_dose
}

pub fn set_practice(is_on: Bool) { @wants_practice = is_on }

pub action start(chosen: Int, take against: Rival? = none) {
  skip if running

  _ = yield_to_other_tab()
  if kept.bookmark is some(earlier) and earlier.has_scores_to_lose() {
    question = "Replace voyage {earlier.attempt.number}?"
    detail = "You haven't finished it, and its scores will be lost."
    if not await dialog.confirm(question, detail, accept: "Replace it", decline: "Keep it") {
      return
    }

    // The yes was only for that voyage, and a tab that was frozen may not have heard of another.
    _ = yield_to_other_tab()
    if kept.bookmark != earlier {
      toasts.show("Another tab has played since, so nothing was replaced.")
      return
    }
  }

  if kept.bookmark is some(earlier) { retire(earlier) }
  @attempt = Attempt { number: chosen, is_practice: @wants_practice, is_replay: false }
  @log = Logbook()
  @rival = against
  brief(0)
}

// Saves what must outlast a voyage that's being replaced. Its record isn't saved yet if it was
// refused, or if its tab was discarded during the last warning. The list of what's been seen may
// have been damaged.
fn retire(earlier: Bookmark) {
  _ = best.save_record_of(earlier.after_leaving())
  if earlier.has_shown(earlier.attempt.number, 0) {
    _ = sightings.mark_seen(earlier.attempt.number, 0)
  }
}

// A day's voyage is numbered by the player's own date, as in 20270301.
pub fn todays_number() -> Int {
  today = time.date(Clock.now() + 1m * Window.utc_offset_minutes())
  Int(today.year) * 10_000 + Int(today.month) * 100 + today.day
}

pub fn start_todays() { start(todays_number()) }
pub fn start_random() { start(1 + Random.below(999_999)) }

// Continues the kept voyage, or opens its log if it's finished. A newcomer replaces its rival.
pub fn resume(take newcomer: Rival? = none) {
  _ = yield_to_other_tab()
  earlier = kept.bookmark else return

  // Another tab may have replaced the voyage since the offer was drawn.
  if newcomer is some(other) and other.number() != earlier.attempt.number { return }
  restored = earlier.restore() else panic("a kept voyage can be restored")
  @attempt = earlier.attempt
  @log = restored.log
  @rival = newcomer else kept.rival
  @screen = if @log.is_full() { :log } else { :flare }
  @level_index = min(@log.entries.size, levels.size - 1)
  game.resume(restored.play, start: build_round(@attempt.number, @level_index).crew)
  if newcomer is not none { keep(@bookmark) }
}

task keep_each_move {
  run while @screen == :flare
  restart on @bookmark

  keep(@bookmark)
}

fn keep(latest: Bookmark) {
  if yield_to_other_tab() { return }

  // The mark is settled at the last flare, so that bringing a rival into a log can't change it.
  if best.save_record_of(latest) and @screen == :flare { @attempt.is_record = true }

  // A refused record has the first claim on any room, and on any that the old voyage leaves behind.
  best.save_refused_record()
  kept.store(Bookmark { ..latest, attempt: @attempt }, @rival)
  best.save_refused_record()
}

// Stopping `start` takes away a question that's no longer about the kept voyage.
live other_tabs =
  storage.watch(kept.key, on.outside_change: if yield_to_other_tab() { start.stop() })

// If another tab has changed the kept voyage, this one stops playing and returns true. A tab that
// was frozen may not have heard, so it also looks before it keeps anything.
fn yield_to_other_tab() -> Bool {
  if not kept.catch_up() { return false }
  if @screen == :flare {
    show_welcome()
    toasts.show("The game has moved to another tab.")
  }

  true
}

pub action leave() {
  skip if running

  _ = yield_to_other_tab()
  if @has_scores_to_lose {
    detail = "Its scores will be lost."
    if not await dialog.confirm("Leave this voyage?", detail, accept: "Leave", decline: "Stay") {
      return
    }
  }

  go_home()
}

// Otherwise the browser's Back button could bring the page back in the middle of its warning.
task strike_on_leaving_the_page {
  run while game.is_alarm_on and game.has_countdown

  await Window.wait_for(["pagehide"])
  go_home()
}

fn go_home() {
  if @has_scores_to_lose {
    give_up(@bookmark.after_leaving())
  } else if @screen == :flare {
    keep(@bookmark.after_leaving())
  }

  show_welcome()
}

// Only the record is saved. Keeping the voyage after all would end any that another tab is playing.
fn give_up(voyage: Bookmark) {
  if not yield_to_other_tab() { _ = best.save_record_of(voyage) }
  best.save_refused_record()
}

fn show_welcome() {
  @screen = :welcome
  @rival = none
  game.show(solved_example())
}

// A log that was replaced while its tab was frozen has to find that out before a reload.
task look_on_waking {
  run while @screen == :log

  loop {
    await Window.wait_for(["visibilitychange"])
    _ = yield_to_other_tab()
  }
}

task ask_before_unloading {
  run while @has_scores_to_lose

  await router.ask_before_leaving("Leave this voyage? Its scores will be lost.")
}

fn brief(index: Size) {
  @screen = :flare
  @level_index = index
  game.begin(build_round(@attempt.number, index), is_timed: not @attempt.is_practice)
}

pub fn sound_alarm() {
  if yield_to_other_tab() or game.phase != :briefing { return }
  if sightings.mark_seen(@attempt.number, @level_index) { @attempt.is_replay = true }
  game.open_shutters()
}

pub fn go_on() {
  if @screen != :flare or not @log.record(@level_index, game.play) { return }
  if @log.is_full() { finish() } else { brief(@level_index + 1) }
}

fn finish() {
  @screen = :log
  keep(@bookmark)
}

pub fn review(index: Size) {
  @level_index = index
  game.show(@log.entries[index].round)
}
