import test_tabs { css }

import ./helpers { brace, open_deck, open_page, open_shutters }

with test_tabs

test "on a small phone, the deck and its controls are on the screen together" {
  tab = open_page("/?voyage=1")
  tab.resize(360, 700)
  expect not tab.overflows_horizontally(css("html"))
  tab.click("Play voyage 1")
  open_shutters(tab)
  button = tab.bounding_box("Brace now")
  expect tab.bounding_box(css("#deck")).y >= 0.0 and button.y + button.height <= 700.0
  brace(tab)
  expect not tab.overflows_horizontally(css("html, .ledger"))
}

test "clicking and typing at random breaks nothing" {
  set_time_limit(5m)
  tab = open_deck()
  tab.resize(390, 760)
  tab.run_random_steps(40)
}

test "a short, narrow window cuts off none of the results" {
  tab = open_deck()
  brace(tab)
  tab.resize(568, 320)
  expect not tab.overflows_horizontally(css("html, .panel, .ledger"))
}

test "the results fit a window of any shape that's at least 320 pixels wide" {
  set_time_limit(2m)
  tab = open_deck()
  brace(tab)
  var too_tight = List<Text>()
  for width in [320, 480, 576, 577, 900] {
    for height in [200, 320, 480, 900] {
      tab.resize(width, height)
      if tab.overflows_horizontally(css("html, .panel, .ledger")) {
        too_tight.push("{width} by {height}")
      }
    }
  }

  expect too_tight == []
}
