// Where a voyage continues, once it has been left.
import test_tabs { css, open_blank_tab, role, wait }

import ./helpers {
  Exit, click_cell, continue_at, expect_crew_in, leave_unasked, open_briefing, open_link,
  open_shutters, open_warning, play_flare, start_practice,
}
import ./rules/samples { cells, my_spots }

with test_tabs

test "a voyage survives a reload at every briefing, at all of its results and at its log" {
  set_time_limit(10m)
  tab = open_briefing(4242, :phone)
  for index, spots in my_spots {
    leave_unasked(tab, :reload)
    expect tab.texts(css(".go")) == ["Continue voyage 4242 at flare {index + 1}"]
    continue_at(tab, index + 1)
    play_flare(tab, spots)
    results = tab.screen()
    leave_unasked(tab, :reload)
    continue_at(tab, index + 1)
    expect tab.screen() == results
    tab.press("n")
  }

  expect tab.texts(css(".flares tbody tr > :last-child")) == ["94", "95", "90", "90", "79", "86"]
  expect tab.texts(css(".total, .badge")) == ["534 of 600", "Your best yet"]
  log = tab.screen()
  leave_unasked(tab, :reload)
  expect tab.texts(css(".go")) == ["Play voyage 4242"]
  tab.click("Open the log of voyage 4242")
  expect tab.screen() == log
  tab.click("The Long Way Through")
  expect_crew_in(tab, cells("G5 K7 J4"))

  leave_unasked(tab, :home)
  tab.click("Open the log of voyage 4242")
  tab.click("Play another voyage")
  leave_unasked(tab, :home)
  expect not tab.is_visible("Open the log of voyage 4242")
}

test "a timed flare that's left has struck with the crew where they stood" {
  set_time_limit(3m)
  exit = each(Exit.reload, Exit.home)
  tab = open_warning(4242, :phone)
  click_cell(tab, cells("G10")[0])
  wait(4250ms)
  expect tab.texts(role(:timer)) == ["6"]
  leave_unasked(tab, exit)
  continue_at(tab, 1)
  click_cell(tab, cells("H8")[0])
  expect_crew_in(tab, cells("G10 H12"))
  expect tab.texts(css(".figures dd")) == ["115.9", "36.7", "51"]
}

test "a reload as the shutters begin to open buys no second look" {
  set_time_limit(3m)
  tab = open_briefing(4242, :phone)
  tab.click("Open the shutters")
  leave_unasked(tab, :reload)
  continue_at(tab, 1)
  expect tab.texts(css(".figures dd")) == ["200.0", "36.7", "0"]
}

test "practice continues as practice, and asks for whoever hasn't moved" {
  set_time_limit(3m)
  tab = open_link(4242, :phone)
  start_practice(tab, "Play voyage 4242")
  open_shutters(tab)
  click_cell(tab, cells("G10")[0])
  leave_unasked(tab, :reload)
  expect not tab.is_checked("Practice with no countdown")
  continue_at(tab, 1)
  expect tab.texts(css(".countdown, .notice")) == ["∞", "Where should Bolt go?"]
  expect_crew_in(tab, cells("G10 H12"))
  click_cell(tab, cells("H8")[0])
  tab.click("Brace now")
  leave_unasked(tab, :home)
  continue_at(tab, 1)
  expect tab.texts(css(".figures dd")).last() == "100"
}

test "a timed voyage continues as timed, whatever the switch says" {
  tab = open_briefing(4242, :phone)
  leave_unasked(tab, :home)
  tab.click("Practice with no countdown")
  continue_at(tab, 1)
  open_shutters(tab)
  expect tab.texts(role(:timer)) == ["10"]
}

test "today's voyage can be continued on a later day" {
  // The test's clock says March 1, when it's still February in Hawaii.
  tab = open_blank_tab()
  tab.set_time_zone("Pacific/Honolulu")
  tab.visit("/")
  tab.click("Play today's voyage")
  tab.close()
  expect open_link(4242, :phone).texts(css(".go")) == ["Continue voyage 20270228 at flare 1"]
}

test "the largest number is kept exactly" {
  tab = open_briefing(Int.max_value(), :desktop)
  leave_unasked(tab, :reload)
  expect tab.texts(css(".go")) == ["Continue voyage {Int.max_value()} at flare 1"]
}
