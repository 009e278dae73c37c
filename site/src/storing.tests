// What outlasts storage that fills up and empties, and other tabs that write to it.
import random
import test_tabs { BrowserTab, css, role }

import ./helpers {
  brace, continue_at, copy_link, first_try, open_link, open_shutters, play_flares, reload,
  settings_key, start_practice, store_voyage, voyage_json, voyage_key,
}
import ./rules/bookmark { Attempt }
import ./rules/challenge { Challenge }
import ./rules/link { query_for }
import ./rules/samples { comet, my_spots }

with test_tabs

fn store_best_and_name(tab: BrowserTab, total: Int) {
  tab.store(:local, settings_key, "\{\"best_total\":{total},\"name\":\"Comet\"}")
}

fn best_line(total: Int) -> List<Text> { ["Your best voyage: {total} of 600"] }

test "whenever there's room for a voyage, the best total so far is stored too" {
  set_time_limit(5m)
  var rng = random.new(each(0..12)), best_elsewhere = 0
  tab = open_link(4242, :phone)
  store_voyage(tab, my_spots[..5], :hiding(my_spots[5]))

  // The first of these strikes the last flare, for a total of 534.
  labels = [
    "Continue voyage 4242 at flare 6",
    "Finish the voyage",
    "Play another voyage",
    "Open the shutters",
  ]
  for label in labels {
    if rng.below(3) == 0 {
      tab.set_storage_full(true)
      tab.click("Mute")
    }

    tab.set_storage_full(false)
    if rng.below(3) == 0 and tab.stored(:local, settings_key) is none {
      best_elsewhere = [57, 590][rng.below(2)]
      store_best_and_name(tab, best_elsewhere)
    }

    is_full = rng.below(3) > 0
    tab.set_storage_full(is_full)
    if tab.is_visible("Dismiss") { tab.click("Dismiss") }
    tab.click(label)
    if not is_full {
      stored = tab.stored(:local, settings_key) else ""
      expect stored.contains("\"best_total\":{max(534, best_elsewhere)}")
      expect stored.contains("Comet") == (best_elsewhere > 0)
    }
  }

  tab.set_storage_full(false)
  reload(tab)
  expect tab.texts(css(".hint")) == best_line(max(534, best_elsewhere))
}

test "the best is never less than a kept, finished, timed first try, even once that's replaced" {
  set_time_limit(5m)
  (is_practice, is_replay, is_record) =
    each((false, false, true), (false, false, false), (true, false, false), (false, true, false))
  attempt = Attempt { number: 4242, is_practice, is_replay, is_record }
  tab = open_link(4242, :phone)
  for stored in [57, 590] {
    best = if is_practice or is_replay { stored } else { max(stored, 534) }
    store_best_and_name(tab, stored)
    tab.store(:local, voyage_key, voyage_json(my_spots, :finished, attempt))
    reload(tab)
    expect tab.texts(css(".hint")) == best_line(best)
    tab.click("Play a random voyage")
    reload(tab)
    expect tab.texts(css(".hint")) == best_line(best)
  }
}

test "a voyage that's given up leaves its record, if there's room by then" {
  set_time_limit(3m)
  tab = open_link(4242, :phone)
  store_voyage(tab, my_spots[..5], :briefing)
  continue_at(tab, 6)
  tab.set_storage_full(true)
  open_shutters(tab)
  if each(true, false) { tab.click("Brace now") }
  tab.set_storage_full(false)
  for label in ["Back to the start", "Leave"] { tab.click(label) }
  expect open_link(4242, :phone).texts(css(".hint")) == best_line(448)
}

test "the home button and a reload ask before they lose a log, and don't if it's kept" {
  set_time_limit(10m)
  is_full = each(true, false)
  tab = open_link(4242, :phone)
  tab.set_storage_full(is_full)
  start_practice(tab, "Play voyage 4242")
  play_flares(tab, my_spots)
  tab.click("Back to the start")
  expect tab.is_visible("Leave this voyage?") == is_full
  tab.click(if is_full { "Stay" } else { "Open the log of voyage 4242" })
  expect tab.texts(css(".total")) == ["534 of 600"]
  expect copy_link(tab) == "/?{query_for(Challenge { ..comet, name: "", is_practice: true })}"
  reload(tab)
  expect tab.browser_messages() == if is_full { ["Leave site?"] } else { [] }
  expect tab.is_visible("Open the log of voyage 4242") != is_full
}

type Fate = kept | refused | replaced | replaced_while_frozen

test "on any screen, leaving asks exactly when the scores couldn't be got back" {
  set_time_limit(5m)
  (screens_passed, fate) =
    (each(1..=4), each(Fate.kept, Fate.refused, Fate.replaced, Fate.replaced_while_frozen))
  is_reload = each(true, false)

  // A flare whose voyage is replaced ends by itself, which tabs.tests covers.
  if screens_passed < 4 and fate is :replaced | :replaced_while_frozen { return }
  tab = open_link(4242, :phone)
  store_voyage(tab, my_spots[..4], :struck(my_spots[4]))
  continue_at(tab, 5)
  tab.set_storage_full(fate == :refused)
  for screen in 0..screens_passed {
    if screen == 1 {
      open_shutters(tab)
    } else if screen == 2 {
      brace(tab)
    } else {
      tab.click(css(".go"))
    }
  }

  other = voyage_json([], :briefing, Attempt { ..first_try, number: 7 })
  if fate is :replaced | :replaced_while_frozen {
    tab.hide()
    tab.store(:local, voyage_key, other, is_heard: fate == :replaced)
    tab.show()
  }

  if is_reload { reload(tab) } else { tab.click("Back to the start") }
  has_asked = tab.count(role(:dialog)) > 0 or not tab.browser_messages().is_empty()
  if has_asked and not is_reload { tab.click("Leave") }
  can_get_back = tab.has_text(css(".panel"), "Continue voyage 4242")
    or tab.is_visible("Open the log of voyage 4242")
  expect can_get_back == (fate == :kept) and has_asked != can_get_back
  expect (tab.stored(:local, voyage_key) == other) == (fate is :replaced | :replaced_while_frozen)
}
