import test_tabs

import ./helpers { open_page }

with test_tabs

test "muting lasts, and leaves the record alone" {
  tab = open_page("/")
  tab.store(:local, "safest-spot", `{"best_total":321}`)
  tab.click("Mute")
  tab.reload()
  expect tab.attribute("Mute", "aria-pressed") == "true"
  expect tab.is_visible("Your best voyage: 321 of 600")
}

test "damaged storage doesn't stop the game" {
  tab = open_page("/")
  tab.store(:local, "safest-spot", `{"best_total":-5`)
  tab.reload()
  tab.click("Play today's voyage")
  expect tab.is_visible("Flare 1 of 6")
}
