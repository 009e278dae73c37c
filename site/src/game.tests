import test_tabs { becomes_true, css, role, wait }

import ./helpers { click_cell, color_at, expect_crew_in, open_briefing, open_warning, water_color }

with test_tabs

const first = shipyard.build_round(1, 0)
const best = first.outcome().best

test "the deck is hidden, and no time runs, until the shutters open" {
  tab = open_briefing(1, :desktop)
  wait(11s)
  expect tab.texts(css(".figures dd")) == ["2", "2", "10"]
  expect first.deck.tanks.all(tank => color_at(tab, tank.center) != water_color)
  helpers.open_shutters(tab)
  expect tab.texts(role(:timer)) == ["10"]
}

test "the flare strikes after ten seconds, and finds the crew where they stood" {
  tab = open_warning(1, :desktop)
  wait(9500ms)
  expect tab.texts(role(:timer)) == ["1"]
  wait(750ms)
  expect tab.texts(role(:timer)) == ["Flare!"]
  wait(2s)
  expect tab.texts(css(".figures dd")).last() == "0"
}

test "bracing ends the warning early, and nobody can move after that" {
  tab = open_warning(1, :desktop)
  for cell in best { click_cell(tab, cell) }
  tab.click("Brace now")
  click_cell(tab, first.crew[0])
  wait(2s)
  click_cell(tab, first.crew[0])
  expect_crew_in(tab, best)
  expect tab.texts(css(".figures dd")).last() == "100"
}

test "the countdown waits while the tab is hidden" {
  tab = open_warning(1, :desktop)
  wait(2250ms)
  tab.hide()
  wait(1m)
  tab.show()
  wait(250ms)
  expect tab.texts(role(:timer)) == ["8"]
}

test "a double click on the shutters' button moves nobody" {
  tab = open_briefing(1, :desktop)
  tab.double_click("Open the shutters")
  wait(1s)
  expect_crew_in(tab, first.crew)
  expect tab.is_visible("Where should Vega go?")
}

test "a slow device gets no extra time" {
  tab = open_warning(1, :desktop)
  tab.set_frame_rate(1)
  wait(11500ms)
  expect tab.texts(role(:timer)) == ["Flare!"]
}

test "at any frame rate, the warning lasts for ten seconds in view" {
  set_time_limit(3m)
  (rate, time_hidden) = (each(1, 3, 7), each(0s, 2s, 1m))
  frame = 1s / rate
  tab = open_briefing(1, :phone)
  tab.set_frame_rate(rate)
  tab.click("Open the shutters")
  expect becomes_true(3s, () => tab.is_enabled("Brace now"))
  wait(4s)
  if time_hidden > 0s {
    tab.hide()
    wait(time_hidden)
    tab.show()
  }

  wait(5800ms)
  expect tab.count(css(".roster button:enabled")) == 2

  // The end shows at the next frame, and hiding may pause the clock for a frame on either side.
  wait(200ms + frame * if time_hidden > 0s { 3 } else { 1 })
  expect tab.count(css(".roster button:enabled")) == 0
}
