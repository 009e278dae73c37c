// The controls that start a voyage, continue one and take it from flare to flare.
import router
import time
import widgets/dialog
import widgets/toasts

import ./game
import ./keeping
import ./rules/link { invitation_in }
import ./rules/rival { Rival }
import ./stored/kept
import ./stored/sightings
import ./tabs
import ./voyage

// What the page's link offers.
pub live invitation = invitation_in(router.url.cut('#').0.cut('?').1 else "")

// The first screen's switch, which is only for new voyages.
pub var wants_practice = false

pub fn set_practice(is_on: Bool) { @wants_practice = is_on }

// A day's voyage is numbered by the player's own date, as in 20270301.
pub fn todays_number() -> Int {
  today = time.date(Clock.now() + 1m * Window.utc_offset_minutes())
  Int(today.year) * 10_000 + Int(today.month) * 100 + today.day
}

pub fn start_todays() { start(todays_number()) }
pub fn start_random() { start(1 + Random.below(999_999)) }

pub action start(number: Int, take against: Rival? = none) {
  skip if running

  if tabs.latest_kept() is some(replaced) {
    if replaced.is_unfinished_with_score() {
      question = "Replace voyage {replaced.attempt.number}?"
      detail = "You haven't finished it, and its scores will be lost."
      if not await dialog.confirm(question, detail, accept: "Replace it", decline: "Keep it") {
        return
      }

      // The yes was only for that voyage, just as it was.
      if tabs.latest_kept() != replaced {
        toasts.show("Another tab has played since, so nothing was replaced.")
        return
      }
    }

    keeping.save_record_and_sighting_of(replaced)
  }

  voyage.begin(number, is_practice: @wants_practice, against)
}

// Stopping `start` takes away a question that's no longer about the kept voyage.
task withdraw_stale_question {
  restart on tabs.changes_heard

  start.stop()
}

// Continues the kept voyage, or opens its log if it's finished. A newcomer replaces its rival.
pub fn resume(take newcomer: Rival? = none) {
  left = tabs.latest_kept() else return

  // Another tab may have replaced the voyage since the offer was drawn.
  if newcomer is some(other) and other.number() != left.attempt.number { return }
  voyage.resume(left, against: newcomer else kept.rival)
  if newcomer is not none { keeping.save_whole_voyage() }
}

pub fn sound_alarm() {
  if tabs.is_overtaken() or game.phase != :briefing { return }
  if sightings.mark_seen(voyage.attempt.number, voyage.level_index) { voyage.mark_as_replay() }
  game.open_shutters()
}

// Each move in a flare is saved by itself, but the step into the log isn't one of them.
pub fn go_on() {
  if voyage.log_flare() and voyage.screen == :log { keeping.save_whole_voyage() }
}
