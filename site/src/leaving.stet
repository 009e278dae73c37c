// Leaving a voyage, by the home button or by leaving the page.
import router
import widgets/dialog

import ./game
import ./keeping
import ./rules/bookmark { Bookmark }
import ./stored/kept
import ./tabs
import ./voyage

// Scores can be got back only if this tab's voyage is the one that's kept.
fn would_lose_scores(kept_voyage: Bookmark?) -> Bool {
  voyage.has_score and kept_voyage != voyage.bookmark
}

pub action go_home() {
  skip if running

  if would_lose_scores(tabs.latest_kept()) {
    detail = "Its scores will be lost."
    if not await dialog.confirm("Leave this voyage?", detail, accept: "Leave", decline: "Stay") {
      return
    }
  }

  leave_now()
}

// Otherwise the browser's Back button could bring the page back in the middle of its warning.
task strike_on_leaving_the_page {
  run while game.is_alarm_on and game.has_countdown

  await Window.wait_for(["pagehide"])
  leave_now()
}

// This goes by the last look, since each way of saving stops if another tab has played since then.
fn leave_now() {
  if would_lose_scores(kept.bookmark) {
    keeping.save_record_only()
  } else if voyage.screen == :flare {
    keeping.save_whole_voyage(is_leaving: true)
  }

  voyage.show_welcome()
}

task ask_before_unloading {
  run while would_lose_scores(kept.bookmark)

  await router.ask_before_leaving("Leave this voyage? Its scores will be lost.")
}
