// Which voyages set a record, and when.
import json
import test_tabs { BrowserTab, css }

import ./helpers { continue_at, open_after_flares, open_link, open_shutters, play_flare, reload }
import ./rules/bookmark { Attempt, Bookmark, Stage }
import ./rules/samples { my_spots }
import ./saved { voyage_key }

with test_tabs

// The first screen, in a browser that has kept the owner's spots in five flares.
fn open_before_sixth(stage: Stage) -> BrowserTab {
  attempt = Attempt { number: 4242, is_practice: false }
  tab = open_link()
  tab.store(:local, voyage_key, json.encode(Bookmark { attempt, logged: my_spots[..5], stage }))
  tab
}

test "a record doesn't wait for Finish the voyage" {
  set_time_limit(10m)
  tab = open_after_flares(5)
  play_flare(tab, my_spots[5])
  reload(tab)
  expect tab.is_visible("Your best voyage: 534 of 600")
  continue_at(tab, 6)
  tab.click("Finish the voyage")
  expect tab.texts(css(".total, .badge")) == ["534 of 600", "Your best yet"]
}

test "leaving during the sixth warning or its strike saves the record at once" {
  set_time_limit(3m)
  (is_reload, has_braced) = each((true, false), (false, false), (true, true))
  tab = open_before_sixth(:briefing)
  continue_at(tab, 6)
  open_shutters(tab)
  expect tab.stored(:local, "safest-spot") is none
  if has_braced { tab.click("Brace now") }
  if is_reload { reload(tab) } else { tab.click("Back to the start") }
  expect tab.is_visible("Your best voyage: 448 of 600")
  continue_at(tab, 6)
  tab.click("Finish the voyage")
  expect tab.texts(css(".total, .badge")) == ["448 of 600", "Your best yet"]
}

test "a tab that was discarded in the sixth warning has its record, whether continued or replaced" {
  set_time_limit(3m)
  tab = open_before_sixth(:hiding(my_spots[5]))
  if each(true, false) {
    continue_at(tab, 6)
  } else {
    tab.click("Play today's voyage")
    tab.click("Replace it")
  }

  reload(tab)
  expect tab.is_visible("Your best voyage: 534 of 600")
}
