// Which voyages set a record, and when it's saved, even in storage that's full or damaged.
import random
import test_tabs { BrowserTab, css }

import ./helpers {
  brace, click_cell, continue_at, open_after_flares, open_briefing, open_link, open_shutters,
  play_flare, play_flares, reload, settings_key, start_practice, store_best, store_voyage, visit,
  voyage_json, voyage_key,
}
import ./rules/bookmark { Attempt }
import ./rules/cell { Cell }
import ./rules/samples { best_spots, cells, my_spots }

with test_tabs

test "a record doesn't wait for Finish the voyage, and a perfect replay doesn't beat it" {
  set_time_limit(10m)
  tab = open_after_flares(4242, :phone, my_spots[..5])
  play_flare(tab, my_spots[5])
  reload(tab)
  expect tab.is_visible("Your best voyage: 534 of 600")
  continue_at(tab, 6)
  tab.click("Finish the voyage")
  expect tab.texts(css(".total, .badge")) == ["534 of 600", "Your best yet"]

  tab.click("Back to the start")
  tab.click("Play voyage 4242")
  for spots in best_spots {
    expect tab.is_visible("This is a replay, so it sets no record.")
    play_flares(tab, [spots])
  }

  reload(tab)
  expect tab.is_visible("Your best voyage: 534 of 600")
  tab.click("Open the log of voyage 4242")
  expect tab.texts(css(".total, .badge")) == ["600 of 600", "A replay: no record"]
  tab.click("Copy a challenge for a friend")
  expect (tab.copied() else "").contains("600 of 600 in Safest Spot on the Ship, on a replay. Try")
}

test "leaving during the sixth warning or its strike saves the record at once" {
  set_time_limit(3m)
  (is_reload, has_braced) = each((true, false), (false, false), (true, true))
  tab = open_link(4242, :phone)
  store_voyage(tab, my_spots[..5], :briefing)
  continue_at(tab, 6)
  open_shutters(tab)
  expect tab.stored(:local, settings_key) is none
  if has_braced { tab.click("Brace now") }
  if is_reload { reload(tab) } else { tab.click("Back to the start") }
  expect tab.is_visible("Your best voyage: 448 of 600")
  continue_at(tab, 6)
  tab.click("Finish the voyage")
  expect tab.texts(css(".total, .badge")) == ["448 of 600", "Your best yet"]
}

test "a tab that was discarded in the sixth warning has its record, whether continued or replaced" {
  set_time_limit(3m)
  tab = open_link(4242, :phone)
  store_voyage(tab, my_spots[..5], :hiding(my_spots[5]))
  if each(true, false) {
    continue_at(tab, 6)
  } else {
    tab.click("Play today's voyage")
    tab.click("Replace it")
  }

  reload(tab)
  expect tab.is_visible("Your best voyage: 534 of 600")
}

// Scores 100 on the first flare of voyage 1, and sits out the rest, up to the last one's warning.
fn play_for_a_hundred(tab: BrowserTab) {
  for index in 0..6 {
    if index > 0 {
      brace(tab)
      tab.click("Next flare")
    }

    open_shutters(tab)
    if index == 0 {
      for spot in [Cell(0, 2), Cell(-4, 1)] { click_cell(tab, spot) }
    }
  }
}

test "a practice voyage sets no record, and its challenge says what it was" {
  set_time_limit(5m)
  tab = open_link(1, :phone)
  start_practice(tab, "Play voyage 1")
  play_for_a_hundred(tab)
  brace(tab)
  tab.click("Finish the voyage")
  expect not tab.is_visible("Your best yet") and tab.stored(:local, settings_key) is none
  tab.click("Copy a challenge for a friend")
  expect (tab.copied() else "").contains(
    "100 of 600 in Safest Spot on the Ship, with no countdown."
  )
}

test "a total is a record only if it beats the one that another tab sets meanwhile" {
  set_time_limit(10m)
  other = each(99, 100, 550)
  tab = open_briefing(1, :phone)
  play_for_a_hundred(tab)
  store_best(tab, other, is_heard: false)
  brace(tab)
  tab.click("Finish the voyage")
  expect tab.is_visible("Your best yet") == (other < 100)
  tab.reload()
  expect tab.is_visible("Your best voyage: {max(other, 100)} of 600")
}

test "once a second tab has shown the sixth flare, the first can't better its record" {
  set_time_limit(10m)
  first = open_after_flares(4242, :phone, my_spots[..5])
  second = open_link(4242, :phone)
  continue_at(second, 6)
  play_flare(second, [])
  second.close()

  continue_at(first, 6)
  first.click("Finish the voyage")
  expect first.texts(css(".total, .badge")) == ["448 of 600", "Your best yet"]
  reload(first)
  expect first.is_visible("Your best voyage: 448 of 600")
}

test "a record that was refused is saved with its voyage, and a lower total doesn't take its place" {
  set_time_limit(10m)
  is_practice = each(false, true)
  tab = open_link(4242, :phone)
  tab.set_storage_full(true)
  if is_practice { start_practice(tab, "Play voyage 4242") } else { tab.click("Play voyage 4242") }
  play_flares(tab, my_spots[..5])
  play_flare(tab, my_spots[5])
  tab.set_storage_full(false)
  tab.click("Finish the voyage")
  visit(tab, "/?voyage=7")
  expect tab.texts(css(".hint")) == if is_practice { [] } else { ["Your best voyage: 534 of 600"] }

  tab.click("Play voyage 7")
  play_flares(tab, [cells("G7 H8 E4 J9 D6"), [], [], [], [], []])
  expect tab.texts(css(".total")) == ["57 of 600"]
    and tab.is_visible("Your best yet") == is_practice
  reload(tab)
  expect tab.is_visible("Your best voyage: {if is_practice { 57 } else { 534 }} of 600")
}

test "a record that was refused is saved if there's room when its tab is hidden" {
  set_time_limit(10m)
  tab = open_after_flares(4242, :phone, my_spots[..5])
  tab.set_storage_full(true)
  play_flare(tab, my_spots[5])
  tab.set_storage_full(false)
  tab.hide()

  other = open_link(4242, :phone)
  expect other.texts(css(".hint")) == ["Your best voyage: 534 of 600"]
  expect other.texts(css(".panel > button"))
    == ["Play voyage 4242", "Play today's voyage", "Play a random voyage"]
}

fn store_best_and_name(tab: BrowserTab, total: Int) {
  tab.store(:local, settings_key, "\{\"best_total\":{total},\"name\":\"Comet\"}")
}

fn best_line(total: Int) -> List<Text> { ["Your best voyage: {total} of 600"] }

test "a voyage that's given up leaves its record, if there's room by then" {
  set_time_limit(3m)
  tab = open_link(4242, :phone)
  store_voyage(tab, my_spots[..5], :briefing)
  continue_at(tab, 6)
  tab.set_storage_full(true)
  open_shutters(tab)
  if each(true, false) { tab.click("Brace now") }
  tab.set_storage_full(false)
  for label in ["Back to the start", "Leave"] { tab.click(label) }
  expect open_link(4242, :phone).texts(css(".hint")) == best_line(448)
}

test "whenever there's room for a voyage, the best total so far is stored too" {
  set_time_limit(5m)
  var rng = random.new(each(0..12)), best_elsewhere = 0
  tab = open_link(4242, :phone)
  store_voyage(tab, my_spots[..5], :hiding(my_spots[5]))

  // The first of these strikes the last flare, for a total of 534.
  labels = [
    "Continue voyage 4242 at flare 6",
    "Finish the voyage",
    "Play another voyage",
    "Open the shutters",
  ]
  for label in labels {
    if rng.below(3) == 0 {
      tab.set_storage_full(true)
      tab.click("Mute")
    }

    tab.set_storage_full(false)
    if rng.below(3) == 0 and tab.stored(:local, settings_key) is none {
      best_elsewhere = [57, 590][rng.below(2)]
      store_best_and_name(tab, best_elsewhere)
    }

    is_full = rng.below(3) > 0
    tab.set_storage_full(is_full)
    if tab.is_visible("Dismiss") { tab.click("Dismiss") }
    tab.click(label)
    if not is_full {
      stored = tab.stored(:local, settings_key) else ""
      expect stored.contains("\"best_total\":{max(534, best_elsewhere)}")
      expect stored.contains("Comet") == (best_elsewhere > 0)
    }
  }

  tab.set_storage_full(false)
  reload(tab)
  expect tab.texts(css(".hint")) == best_line(max(534, best_elsewhere))
}

test "the best is never less than a kept, finished, timed first try, even once that's replaced" {
  set_time_limit(5m)
  (is_practice, is_replay, is_record) =
    each((false, false, true), (false, false, false), (true, false, false), (false, true, false))
  attempt = Attempt { number: 4242, is_practice, is_replay, is_record }
  tab = open_link(4242, :phone)
  for stored in [57, 590] {
    best = if is_practice or is_replay { stored } else { max(stored, 534) }
    store_best_and_name(tab, stored)
    tab.store(:local, voyage_key, voyage_json(my_spots, :finished, attempt))
    reload(tab)
    expect tab.texts(css(".hint")) == best_line(best)
    tab.click("Play a random voyage")
    reload(tab)
    expect tab.texts(css(".hint")) == best_line(best)
  }
}

test "a damaged best total comes back from the kept voyage, and outlasts it" {
  set_time_limit(10m)
  tab = open_after_flares(4242, :phone, my_spots)
  tab.store(:local, settings_key, `{"best_total":5`)
  reload(tab)
  expect tab.texts(css(".hint")) == ["Your best voyage: 534 of 600"]
  tab.click("Play a random voyage")
  reload(tab)
  expect tab.texts(css(".hint")) == ["Your best voyage: 534 of 600"]
}
