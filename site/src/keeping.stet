// What's saved of a voyage: all of it while it's played, and less once it's given up or replaced.
import ./rules/bookmark { Bookmark }
import ./stored/best
import ./stored/kept
import ./stored/sightings
import ./tabs
import ./voyage

task save_each_move {
  run while voyage.screen == :flare
  restart on voyage.bookmark

  save_whole_voyage()
}

// Saves this tab's voyage, with its rival and any record. A timed flare that's being left is saved
// as struck.
pub fn save_whole_voyage(is_leaving: Bool = false) {
  if tabs.is_overtaken() { return }

  // The mark is settled at the last flare, so that bringing a rival into a log can't change it.
  if best.save_record_of(bookmark_now(is_leaving)) and voyage.screen == :flare {
    voyage.mark_as_record()
  }

  // A refused record has the first claim on any room, and on any that the old voyage leaves behind.
  best.save_refused_record()
  kept.store(bookmark_now(is_leaving), voyage.rival)
  best.save_refused_record()
}

fn bookmark_now(is_leaving: Bool) -> Bookmark {
  if is_leaving { voyage.bookmark.after_leaving() } else { voyage.bookmark }
}

// This is for a voyage that the player gives up. Keeping it after all would end any that another
// tab is playing.
pub fn save_record_only() {
  if not tabs.is_overtaken() { _ = best.save_record_of(voyage.bookmark.after_leaving()) }
  best.save_refused_record()
}

// These must outlast a kept voyage that's being replaced. Its record isn't saved yet if it was
// refused, or if its tab was discarded during the last warning. The list of what's been seen may
// have been damaged.
pub fn save_record_and_sighting_of(replaced: Bookmark) {
  _ = best.save_record_of(replaced.after_leaving())
  number = replaced.attempt.number
  if replaced.has_shown(number, 0) { _ = sightings.mark_seen(number, 0) }
}
