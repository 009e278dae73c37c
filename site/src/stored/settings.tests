// The mute button, and damage to its slot. challenges.tests has the name.
import test_tabs

import ../helpers { open_page, settings_key, store_best }

with test_tabs

test "muting lasts, and leaves the record alone" {
  tab = open_page("/", :desktop)
  store_best(tab, 321)
  tab.click("Mute")
  tab.reload()
  expect tab.attribute("Mute", "aria-pressed") == "true"
  expect tab.is_visible("Your best voyage: 321 of 600")
}

test "damaged storage doesn't stop the game" {
  tab = open_page("/", :desktop)
  tab.store(:local, settings_key, `{"best_total":-5`)
  tab.reload()
  tab.click("Play today's voyage")
  expect tab.is_visible("Flare 1 of 6")
}
