// Which voyages set a record, and when.
import json
import test_tabs { css, open_blank_tab, wait }

import ./helpers {
  continue_at, open_after_flares, open_briefing, open_link, open_shutters, play_flare, play_flares,
  reload, seen_key, settings_key, start_practice, store_voyage, visit,
}
import ./rules/samples { best_spots, cells, my_spots }
import ./rules/seen { Seen }

with test_tabs

test "a record doesn't wait for Finish the voyage, and a perfect replay doesn't beat it" {
  set_time_limit(10m)
  tab = open_after_flares(4242, :phone, my_spots[..5])
  play_flare(tab, my_spots[5])
  reload(tab)
  expect tab.is_visible("Your best voyage: 534 of 600")
  continue_at(tab, 6)
  tab.click("Finish the voyage")
  expect tab.texts(css(".total, .badge")) == ["534 of 600", "Your best yet"]

  tab.click("Back to the start")
  tab.click("Play voyage 4242")
  for spots in best_spots {
    expect tab.is_visible("This is a replay, so it sets no record.")
    play_flares(tab, [spots])
  }

  reload(tab)
  expect tab.is_visible("Your best voyage: 534 of 600")
  tab.click("Open the log of voyage 4242")
  expect tab.texts(css(".total, .badge")) == ["600 of 600", "A replay: no record"]
  tab.click("Copy a challenge for a friend")
  expect (tab.copied() else "").contains("600 of 600 in Safest Spot on the Ship, on a replay. Try")
}

test "leaving during the sixth warning or its strike saves the record at once" {
  set_time_limit(3m)
  (is_reload, has_braced) = each((true, false), (false, false), (true, true))
  tab = open_link(4242, :phone)
  store_voyage(tab, my_spots[..5], :briefing)
  continue_at(tab, 6)
  open_shutters(tab)
  expect tab.stored(:local, settings_key) is none
  if has_braced { tab.click("Brace now") }
  if is_reload { reload(tab) } else { tab.click("Back to the start") }
  expect tab.is_visible("Your best voyage: 448 of 600")
  continue_at(tab, 6)
  tab.click("Finish the voyage")
  expect tab.texts(css(".total, .badge")) == ["448 of 600", "Your best yet"]
}

test "a tab that was discarded in the sixth warning has its record, whether continued or replaced" {
  set_time_limit(3m)
  tab = open_link(4242, :phone)
  store_voyage(tab, my_spots[..5], :hiding(my_spots[5]))
  if each(true, false) {
    continue_at(tab, 6)
  } else {
    tab.click("Play today's voyage")
    tab.click("Replace it")
  }

  reload(tab)
  expect tab.is_visible("Your best voyage: 534 of 600")
}

test "a briefing alone doesn't spoil a first try" {
  set_time_limit(10m)
  tab = open_briefing(4242, :phone)
  tab.click("Back to the start")
  tab.click("Play voyage 4242")
  play_flares(tab, my_spots)
  expect tab.texts(css(".total, .badge")) == ["534 of 600", "Your best yet"]
}

test "a glimpse of one flare in practice makes the next try a replay" {
  set_time_limit(10m)
  tab = open_link(4242, :phone)
  start_practice(tab, "Play voyage 4242")
  tab.click("Open the shutters")
  for label in ["Back to the start", "Practice with no countdown", "Play voyage 4242"] {
    tab.click(label)
  }

  play_flares(tab, my_spots[..1])

  // None of the other flares has been seen, so only the kept voyage says that it's a replay.
  reload(tab)
  continue_at(tab, 2)
  play_flares(tab, my_spots[1..])
  expect tab.texts(css(".total, .badge")) == ["534 of 600", "A replay: no record"]
  expect tab.stored(:local, settings_key) is none
}

test "once a second tab has shown the sixth flare, the first can't better its record" {
  set_time_limit(10m)
  first = open_after_flares(4242, :phone, my_spots[..5])
  second = open_link(4242, :phone)
  continue_at(second, 6)
  play_flare(second, [])
  second.close()

  continue_at(first, 6)
  first.click("Finish the voyage")
  expect first.texts(css(".total, .badge")) == ["448 of 600", "Your best yet"]
  reload(first)
  expect first.is_visible("Your best voyage: 448 of 600")
}

test "a last flare that was shown elsewhere makes a replay, even in a tab that never heard of it" {
  set_time_limit(3m)
  tab = open_link(4242, :phone)
  store_voyage(tab, my_spots[..5], :briefing)
  continue_at(tab, 6)
  tab.store(:local, seen_key, `{"voyages":[{"number":4242,"flares":6}]}`, is_heard: false)
  play_flares(tab, my_spots[5..])
  expect tab.texts(css(".total, .badge")) == ["534 of 600", "A replay: no record"]
  expect tab.stored(:local, settings_key) is none
}

test "the first screen says which voyages would be replays, and a continued first try isn't one" {
  set_time_limit(3m)
  tab = open_briefing(4242, :phone)
  other = open_link(4242, :phone)
  expect tab.count(css(".replay")) == 0 and other.count(css(".replay")) == 0
  play_flares(tab, my_spots[..1])
  expect other.texts(css(".replay")) == ["Voyage 4242 would be a replay, and set no record."]
  continue_at(other, 2)
  expect other.count(css(".replay")) == 0
}

test "today's voyage would be a replay until midnight" {
  set_time_limit(3m)

  // It's 23:00 in Hawaii.
  tab = open_blank_tab()
  tab.set_time_zone("Pacific/Honolulu")
  tab.visit("/")
  for label in ["Play today's voyage", "Open the shutters", "Back to the start"] {
    tab.click(label)
  }

  expect tab.texts(css(".replay")) == ["Today's voyage would be a replay, and set no record."]
  tab.hide()
  wait(61m)
  tab.show()
  expect tab.count(css(".replay")) == 0
}

test "a browser that stores nothing still knows a replay, until it's reloaded" {
  tab = open_link(4242, :phone)
  tab.set_storage_full(true)
  for label in ["Play voyage 4242", "Open the shutters", "Back to the start", "Play voyage 4242"] {
    tab.click(label)
  }

  expect tab.is_visible("This is a replay, so it sets no record.")
}

test "the oldest of 1,000 voyages is a replay, until another is shown" {
  set_time_limit(3m)
  var seen = Seen {}
  seen.add(4242, 5)
  for below in 0..999 { seen.add(Int.max_value() - below, 5) }
  tab = open_link(4242, :phone)
  tab.store(:local, seen_key, json.encode(seen))
  reload(tab)
  expect tab.texts(css(".replay")) == ["Voyage 4242 would be a replay, and set no record."]
  for label in ["Play today's voyage", "Open the shutters", "Back to the start"] {
    tab.click(label)
  }

  expect tab.texts(css(".replay")) == ["Today's voyage would be a replay, and set no record."]
}

test "a record that was refused is saved with its voyage, and a lower total doesn't take its place" {
  set_time_limit(10m)
  is_practice = each(false, true)
  tab = open_link(4242, :phone)
  tab.set_storage_full(true)
  if is_practice { start_practice(tab, "Play voyage 4242") } else { tab.click("Play voyage 4242") }
  play_flares(tab, my_spots[..5])
  play_flare(tab, my_spots[5])
  tab.set_storage_full(false)
  tab.click("Finish the voyage")
  visit(tab, "/?voyage=7")
  expect tab.texts(css(".hint")) == if is_practice { [] } else { ["Your best voyage: 534 of 600"] }

  tab.click("Play voyage 7")
  play_flares(tab, [cells("G7 H8 E4 J9 D6"), [], [], [], [], []])
  expect tab.texts(css(".total")) == ["57 of 600"]
    and tab.is_visible("Your best yet") == is_practice
  reload(tab)
  expect tab.is_visible("Your best voyage: {if is_practice { 57 } else { 534 }} of 600")
}

test "a record that was refused is saved if there's room when its tab is hidden" {
  set_time_limit(10m)
  tab = open_after_flares(4242, :phone, my_spots[..5])
  tab.set_storage_full(true)
  play_flare(tab, my_spots[5])
  tab.set_storage_full(false)
  tab.hide()

  other = open_link(4242, :phone)
  expect other.texts(css(".hint")) == ["Your best voyage: 534 of 600"]
  expect other.texts(css(".panel > button"))
    == ["Play voyage 4242", "Play today's voyage", "Play a random voyage"]
}

test "a damaged best total comes back from the kept voyage, and outlasts it" {
  set_time_limit(10m)
  tab = open_after_flares(4242, :phone, my_spots)
  tab.store(:local, settings_key, `{"best_total":5`)
  reload(tab)
  expect tab.texts(css(".hint")) == ["Your best voyage: 534 of 600"]
  tab.click("Play a random voyage")
  reload(tab)
  expect tab.texts(css(".hint")) == ["Your best voyage: 534 of 600"]
}
