// Starting a voyage, and the question before one is replaced.
import test_tabs { css, open_blank_tab }

import ./helpers {
  continue_at, expect_crew_in, leave_unasked, open_after_flares, open_link, open_page, play_flares,
}
import ./rules/link { voyage_number }
import ./rules/samples { my_spots }
import ./rules/shipyard { build_round }

with test_tabs

test "today's voyage goes by the player's own date" {
  // The test's clock says 09:00 UTC on March 1, when it's still February in Hawaii.
  tab = open_blank_tab()
  tab.set_time_zone("Pacific/Honolulu")
  tab.visit("/")
  tab.click("Play today's voyage")
  expect build_round(20270228, 0).crew != build_round(20270301, 0).crew
  expect_crew_in(tab, build_round(20270228, 0).crew)
}

test "a link that names no real voyage offers today's" {
  expect ["", "0", "-3", "abc", "99999999999999999999"].all(text => voyage_number(text) is none)
  tab = open_page("/?voyage=abc", :desktop)
  expect tab.texts(css(".go")) == ["Play today's voyage"]
}

test "a link with the largest number still plays" {
  tab = open_link(Int.max_value(), :desktop)
  tab.click("Play voyage {Int.max_value()}")
  expect_crew_in(tab, build_round(Int.max_value(), 0).crew)
}

test "a link to another voyage offers both, and asks before it replaces the kept one" {
  set_time_limit(10m)
  tab = open_after_flares(4242, :phone, my_spots[..2])
  tab.visit("/?voyage=7")
  tab.set_frame_rate(4)
  expect tab.texts(css(".go")) == ["Continue voyage 4242 at flare 3"]
  tab.click("Play voyage 7")
  expect tab.is_visible("Replace voyage 4242?")
  tab.click("Keep it")
  continue_at(tab, 3)
  play_flares(tab, my_spots[2..])
  expect tab.texts(css(".total, .badge")) == ["534 of 600", "Your best yet"]
}

test "every way of starting a voyage asks, and a yes replaces the kept one" {
  set_time_limit(3m)
  tab = open_after_flares(4242, :phone, my_spots[..1])
  leave_unasked(tab, :home)
  for label in ["Play voyage 4242", "Play a random voyage"] {
    tab.click(label)
    tab.click("Keep it")
  }

  tab.click("Play today's voyage")
  tab.click("Replace it")
  leave_unasked(tab, :reload)
  expect tab.texts(css(".go")) == ["Continue voyage 20270301 at flare 1"]

  // This one has no score yet.
  tab.click("Play voyage 4242")
  expect tab.is_visible("Open the shutters")
}
