// With several tabs, the kept voyage is the only one in play. A frozen tab doesn't hear when
// another changes it, so `kept.bookmark` is only good for drawing. Look again before you act:
// - To decide by the kept voyage, get it from `latest_kept`.
// - To save anything of this tab's voyage, ask `is_overtaken`, and stop if so.
import storage
import widgets/toasts

import ./rules/bookmark { Bookmark }
import ./stored/kept
import ./voyage

// Returns true if another tab has changed the kept voyage since this one last looked. A flare
// that's on the screen then ends, but a log stays.
pub fn is_overtaken() -> Bool {
  if not kept.catch_up() { return false }
  if voyage.screen == :flare {
    voyage.show_welcome()
    toasts.show("The game has moved to another tab.")
  }

  true
}

pub fn latest_kept() -> Bookmark? {
  look_again()
  kept.bookmark
}

fn look_again() { _ = is_overtaken() }

// This goes up whenever the browser tells this tab that it's been overtaken.
pub var changes_heard = 0

live listener =
  storage.watch(kept.key, on.outside_change: if is_overtaken() { @changes_heard += 1 })

// A log that was replaced while its tab was frozen has to find that out before a reload.
task look_on_waking {
  run while voyage.screen == :log

  loop {
    await Window.wait_for(["visibilitychange"])
    look_again()
  }
}
