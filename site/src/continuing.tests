// Leaving a voyage, and coming back to it.
import test_tabs { BrowserTab, css, open_blank_tab, role, wait }

import ./helpers {
  click_cell, continue_at, dose_and_score, expect_crew_in, open_after_flares, open_briefing,
  open_link, open_shutters, open_warning, play_flare, play_flares, reload, start_practice, visit,
}
import ./rules/samples { cells, my_spots }

with test_tabs

type Exit = reload | home

fn leave(tab: BrowserTab, exit: Exit) {
  match exit {
    :reload => reload(tab)
    :home => tab.click("Back to the start")
  }

  expect tab.browser_messages().is_empty() and tab.count(role(:dialog)) == 0
}

test "a voyage survives a reload at every briefing, at all of its results and at its log" {
  set_time_limit(10m)
  tab = open_briefing(4242, :phone)
  for index, spots in my_spots {
    leave(tab, :reload)
    expect tab.texts(css(".go")) == ["Continue voyage 4242 at flare {index + 1}"]
    continue_at(tab, index + 1)
    play_flare(tab, spots)
    results = tab.screen()
    leave(tab, :reload)
    continue_at(tab, index + 1)
    expect tab.screen() == results
    tab.press("n")
  }

  expect tab.texts(css(".flares tbody tr > :last-child")) == ["94", "95", "90", "90", "79", "86"]
  expect tab.texts(css(".total, .badge")) == ["534 of 600", "Your best yet"]
  log = tab.screen()
  leave(tab, :reload)
  expect tab.texts(css(".go")) == ["Play voyage 4242"]
  tab.click("Open the log of voyage 4242")
  expect tab.screen() == log
  tab.click("The Long Way Through")
  expect_crew_in(tab, cells("G5 K7 J4"))

  leave(tab, :home)
  tab.click("Open the log of voyage 4242")
  tab.click("Play another voyage")
  leave(tab, :home)
  expect not tab.is_visible("Open the log of voyage 4242")
}

test "a timed flare that's left has struck with the crew where they stood" {
  set_time_limit(3m)
  exit = each(Exit.reload, Exit.home)
  tab = open_warning(4242, :phone)
  click_cell(tab, cells("G10")[0])
  wait(4250ms)
  expect tab.texts(role(:timer)) == ["6"]
  leave(tab, exit)
  continue_at(tab, 1)
  click_cell(tab, cells("H8")[0])
  expect_crew_in(tab, cells("G10 H12"))
  expect tab.texts(css(".figures dd")) == ["115.9", "36.7", "51"]
}

test "a reload as the shutters begin to open buys no second look" {
  set_time_limit(3m)
  tab = open_briefing(4242, :phone)
  tab.click("Open the shutters")
  leave(tab, :reload)
  continue_at(tab, 1)
  expect tab.texts(css(".figures dd")) == ["200.0", "36.7", "0"]
}

test "practice continues as practice, and asks for whoever hasn't moved" {
  set_time_limit(3m)
  tab = open_link(4242, :phone)
  start_practice(tab, "Play voyage 4242")
  open_shutters(tab)
  click_cell(tab, cells("G10")[0])
  leave(tab, :reload)
  expect not tab.is_checked("Practice with no countdown")
  continue_at(tab, 1)
  expect tab.texts(css(".countdown, .notice")) == ["∞", "Where should Bolt go?"]
  expect_crew_in(tab, cells("G10 H12"))
  click_cell(tab, cells("H8")[0])
  tab.click("Brace now")
  leave(tab, :home)
  continue_at(tab, 1)
  expect tab.texts(css(".figures dd")).last() == "100"
}

test "a timed voyage continues as timed, whatever the switch says" {
  tab = open_briefing(4242, :phone)
  leave(tab, :home)
  tab.click("Practice with no countdown")
  continue_at(tab, 1)
  open_shutters(tab)
  expect tab.texts(role(:timer)) == ["10"]
}

test "today's voyage can be continued on a later day" {
  // The test's clock says March 1, when it's still February in Hawaii.
  tab = open_blank_tab()
  tab.set_time_zone("Pacific/Honolulu")
  tab.visit("/")
  tab.click("Play today's voyage")
  tab.close()
  expect open_link(4242, :phone).texts(css(".go")) == ["Continue voyage 20270228 at flare 1"]
}

test "the largest number is kept exactly" {
  tab = open_briefing(Int.max_value(), :desktop)
  leave(tab, :reload)
  tab.resize(320, 640)
  expect tab.texts(css(".go")) == ["Continue voyage {Int.max_value()} at flare 1"]
  expect not tab.overflows_horizontally(css("html, .panel, .panel > button"))
}

test "a link to another voyage offers both, and asks before it replaces the kept one" {
  set_time_limit(10m)
  tab = open_after_flares(4242, :phone, my_spots[..2])
  tab.visit("/?voyage=7")
  tab.set_frame_rate(4)
  expect tab.texts(css(".go")) == ["Continue voyage 4242 at flare 3"]
  tab.click("Play voyage 7")
  expect tab.is_visible("Replace voyage 4242?")
  tab.click("Keep it")
  continue_at(tab, 3)
  play_flares(tab, my_spots[2..])
  expect tab.texts(css(".total, .badge")) == ["534 of 600", "Your best yet"]
}

test "every way of starting a voyage asks, and a yes replaces the kept one" {
  set_time_limit(3m)
  tab = open_after_flares(4242, :phone, my_spots[..1])
  leave(tab, :home)
  for label in ["Play voyage 4242", "Play a random voyage"] {
    tab.click(label)
    tab.click("Keep it")
  }

  tab.click("Play today's voyage")
  tab.click("Replace it")
  leave(tab, :reload)
  expect tab.texts(css(".go")) == ["Continue voyage 20270301 at flare 1"]

  // This one has no score yet.
  tab.click("Play voyage 4242")
  expect tab.is_visible("Open the shutters")
}

test "what a browser has already stored still opens, under the same names and in the same layouts" {
  set_time_limit(10m)
  tab = open_blank_tab()
  tab.store(:local, "safest-spot", `{"best_total":321,"is_muted":true,"name":"Comet"}`)
  tab.store(
    :local,
    "safest-spot-seen",
    `{"voyages":[{"number":4242,"flares":1},{"number":7,"flares":6}]}`,
  )
  tab.store(
    :local,
    "safest-spot-voyage",
    `{"attempt":{"number":4242,"is_practice":false,"is_replay":false,"is_record":false},`
      + `"logged":[],"stage":{"struck":[{"column":0,"row":3},{"column":1,"row":1}]}}`,
  )

  tab.resize(390, 760)
  visit(tab, "/?voyage=7")
  expect tab.attribute("Mute", "aria-pressed") == "true"
  expect tab.texts(css(".replay, .hint"))
    == ["Voyage 7 would be a replay, and set no record.", "Your best voyage: 321 of 600"]

  continue_at(tab, 1)
  expect_crew_in(tab, cells("G10 H8"))
  expect dose_and_score(tab) == ("36.7", "100")
  expect tab.texts(css(".verdict")) == ["The safest spots on the ship!"]
  tab.click("Next flare")
  play_flares(tab, my_spots[1..])
  expect tab.texts(css(".total, .badge")) == ["540 of 600", "Your best yet"]
  expect tab.value("Your name") == "Comet"
}
