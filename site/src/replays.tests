// What counts as seen, and so which voyages are replays.
import json
import test_tabs { css, open_blank_tab, wait }

import ./helpers {
  continue_at, open_after_flares, open_briefing, open_link, play_flares, reload, seen_key,
  settings_key, start_practice, store_voyage,
}
import ./rules/samples { my_spots }
import ./rules/seen { Seen }

with test_tabs

test "a briefing alone doesn't spoil a first try" {
  set_time_limit(10m)
  tab = open_briefing(4242, :phone)
  tab.click("Back to the start")
  tab.click("Play voyage 4242")
  play_flares(tab, my_spots)
  expect tab.texts(css(".total, .badge")) == ["534 of 600", "Your best yet"]
}

test "a glimpse of one flare in practice makes the next try a replay" {
  set_time_limit(10m)
  tab = open_link(4242, :phone)
  start_practice(tab, "Play voyage 4242")
  tab.click("Open the shutters")
  for label in ["Back to the start", "Practice with no countdown", "Play voyage 4242"] {
    tab.click(label)
  }

  play_flares(tab, my_spots[..1])

  // None of the other flares has been seen, so only the kept voyage says that it's a replay.
  reload(tab)
  continue_at(tab, 2)
  play_flares(tab, my_spots[1..])
  expect tab.texts(css(".total, .badge")) == ["534 of 600", "A replay: no record"]
  expect tab.stored(:local, settings_key) is none
}

test "a last flare that was shown elsewhere makes a replay, even in a tab that never heard of it" {
  set_time_limit(3m)
  tab = open_link(4242, :phone)
  store_voyage(tab, my_spots[..5], :briefing)
  continue_at(tab, 6)
  tab.store(:local, seen_key, `{"voyages":[{"number":4242,"flares":6}]}`, is_heard: false)
  play_flares(tab, my_spots[5..])
  expect tab.texts(css(".total, .badge")) == ["534 of 600", "A replay: no record"]
  expect tab.stored(:local, settings_key) is none
}

test "the first screen says which voyages would be replays, and a continued first try isn't one" {
  set_time_limit(3m)
  tab = open_briefing(4242, :phone)
  other = open_link(4242, :phone)
  expect tab.count(css(".replay")) == 0 and other.count(css(".replay")) == 0
  play_flares(tab, my_spots[..1])
  expect other.texts(css(".replay")) == ["Voyage 4242 would be a replay, and set no record."]
  continue_at(other, 2)
  expect other.count(css(".replay")) == 0
}

test "today's voyage would be a replay until midnight" {
  set_time_limit(3m)

  // It's 23:00 in Hawaii.
  tab = open_blank_tab()
  tab.set_time_zone("Pacific/Honolulu")
  tab.visit("/")
  for label in ["Play today's voyage", "Open the shutters", "Back to the start"] {
    tab.click(label)
  }

  expect tab.texts(css(".replay")) == ["Today's voyage would be a replay, and set no record."]
  tab.hide()
  wait(61m)
  tab.show()
  expect tab.count(css(".replay")) == 0
}

test "a browser that stores nothing still knows a replay, until it's reloaded" {
  tab = open_link(4242, :phone)
  tab.set_storage_full(true)
  for label in ["Play voyage 4242", "Open the shutters", "Back to the start", "Play voyage 4242"] {
    tab.click(label)
  }

  expect tab.is_visible("This is a replay, so it sets no record.")
}

test "the oldest of 1,000 voyages is a replay, until another is shown" {
  set_time_limit(3m)
  var seen = Seen {}
  seen.add(4242, 5)
  for below in 0..999 { seen.add(Int.max_value() - below, 5) }
  tab = open_link(4242, :phone)
  tab.store(:local, seen_key, json.encode(seen))
  reload(tab)
  expect tab.texts(css(".replay")) == ["Voyage 4242 would be a replay, and set no record."]
  for label in ["Play today's voyage", "Open the shutters", "Back to the start"] {
    tab.click(label)
  }

  expect tab.texts(css(".replay")) == ["Today's voyage would be a replay, and set no record."]
}

test "if the list of what's been seen is damaged, the kept voyage's flares still count" {
  set_time_limit(3m)
  tab = open_after_flares(4242, :phone, my_spots[..1])
  tab.store(:local, seen_key, `{"voyages":[{"num`)
  tab.reload()
  expect tab.texts(css(".replay")) == ["Voyage 4242 would be a replay, and set no record."]
  tab.click("Play voyage 4242")
  tab.click("Replace it")
  expect tab.texts(css(".replay")) == ["This is a replay, so it sets no record."]
}
