// Several tabs of one browser.
import test_tabs { css, role, wait }

import ./helpers {
  click_cell, continue_at, dose_and_score, expect_crew_in, first_try, open_after_flares,
  open_briefing, open_link, open_shutters, open_warning, play_flare, play_flares, start_practice,
  starting_spots, store_voyage, voyage_json, voyage_key,
}
import ./rules/bookmark { Attempt }
import ./rules/samples { cells, my_spots }

with test_tabs

test "a warning that's paused in one tab is over once another has shown its results" {
  set_time_limit(3m)
  first = open_warning(4242, :phone)
  click_cell(first, cells("G10")[0])
  first.hide()

  second = open_link(4242, :phone)
  expect first.count(role(:timer)) == 1
  continue_at(second, 1)
  expect second.texts(css(".figures dd")).last() == "51"

  first.show()
  expect first.is_visible("The game has moved to another tab.")
  continue_at(first, 1)
  click_cell(first, cells("H8")[0])
  expect first.texts(css(".figures dd")).last() == "51"
}

test "a tab that never heard of the other's change can't keep a move or a strike" {
  set_time_limit(3m)
  tab = open_warning(4242, :phone)
  struck = (tab.stored(:local, voyage_key) else "").replace("hiding", "struck")
  tab.store(:local, voyage_key, struck, is_heard: false)
  if each(true, false) { click_cell(tab, cells("G10")[0]) } else { wait(11s) }
  expect tab.stored(:local, voyage_key) == struck
  continue_at(tab, 1)
  expect tab.texts(css(".figures dd")).last() == "0"
}

test "the voyage that started last is kept, and the other tab offers it" {
  first = open_briefing(4242, :phone)
  second = open_briefing(7, :desktop)
  expect first.texts(css(".go")) == ["Continue voyage 7 at flare 1"]
  expect second.is_visible("Open the shutters")
}

test "two tabs can take turns at a practice flare, and no move is lost" {
  set_time_limit(3m)
  first = open_link(4242, :phone)
  start_practice(first, "Play voyage 4242")
  open_shutters(first)
  second = open_link(4242, :phone)
  continue_at(second, 1)
  click_cell(second, cells("G10")[0])
  continue_at(first, 1)
  click_cell(first, cells("H8")[0])
  continue_at(second, 1)
  expect_crew_in(second, cells("G10 H8"))
}

test "a question about one voyage doesn't replace the one that another tab has played since" {
  set_time_limit(5m)
  first = open_after_flares(4242, :phone, my_spots[..1])
  for label in ["Back to the start", "Play a random voyage"] { first.click(label) }
  expect first.is_visible("Replace voyage 4242?")
  first.hide()

  second = open_link(7, :phone)
  for label in ["Play voyage 7", "Replace it"] { second.click(label) }
  play_flares(second, [[], [], []])
  second.close()

  first.show()
  if first.is_visible("Replace voyage 4242?") { first.click("Replace it") }
  expect first.texts(css(".go")) == ["Continue voyage 7 at flare 4"]
  first.click("Play a random voyage")
  expect first.is_visible("Replace voyage 7?")
  first.click("Keep it")
  expect first.texts(css(".go")) == ["Continue voyage 7 at flare 4"]
}

// What another tab might leave in storage. It leaves nothing while it plays a voyage that the
// browser has refused, and it would lose that one if anything were kept.
fn left_by_another_tab() -> Text? {
  (number, is_replay, flares) =
    try each(some((7, false, 3)), some((7, false, 6)), some((4242, true, 1)), none)

  attempt = Attempt { ..first_try, number, is_replay }
  voyage_json(
    starting_spots(number, flares),
    if flares == 6 { :finished } else { :briefing },
    attempt,
  )
}

test "no yes changes what another tab has kept since the question, heard of or not" {
  set_time_limit(5m)
  (opener, yes) = each(("Play a random voyage", "Replace it"), ("Back to the start", "Leave"))
  (theirs, is_heard) = (left_by_another_tab(), each(true, false))
  tab = open_link(4242, :phone)
  store_voyage(tab, my_spots[..1], :struck(my_spots[1]))
  if yes == "Leave" {
    continue_at(tab, 2)
    tab.set_storage_full(true)
    tab.click("Next flare")
    tab.set_storage_full(false)
  }

  tab.click(opener)
  expect tab.is_visible(yes)
  tab.store(:local, voyage_key, theirs, is_heard)
  if tab.is_visible(yes) { tab.click(yes) }
  expect tab.stored(:local, voyage_key) == theirs and tab.is_visible("Play a random voyage")
}

test "a log that another tab has replaced stays on the screen until it's left, and keeps its record" {
  set_time_limit(10m)
  first = open_after_flares(4242, :phone, my_spots)
  second = open_briefing(7, :desktop)
  play_flare(second, [])

  first.click("Play another voyage")
  expect first.is_visible("Replace voyage 7?")
  first.click("Keep it")
  expect first.texts(css(".total")) == ["534 of 600"]
  first.click("Back to the start")
  expect first.is_visible("Leave this voyage?")
  first.click("Leave")
  expect first.texts(css(".go, .hint"))
    == ["Continue voyage 7 at flare 1", "Your best voyage: 534 of 600"]
}

test "a yes replaces nothing, and says so, if another tab has played on unheard" {
  set_time_limit(3m)
  tab = open_after_flares(4242, :phone, my_spots[..1])
  for label in ["Back to the start", "Play a random voyage"] { tab.click(label) }
  store_voyage(tab, my_spots[..1], :struck(my_spots[1]), is_heard: false)
  tab.click("Replace it")
  expect tab.is_visible("Another tab has played since, so nothing was replaced.")
  continue_at(tab, 2)
  expect dose_and_score(tab) == ("109.1", "95")
}
