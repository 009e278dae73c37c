// Small windows, and phones on their sides.
import test_tabs { BrowserTab, css }

import ./helpers { brace, click_cell, dose_and_score, open_last_warning }
import ./rules/samples { cells }

with test_tabs

fn is_playable(tab: BrowserTab, width: Int, height: Int) -> Bool {
  least_deck = if width >= 570 and height >= 570 { 350.0 } else { 300.0 }
  boxes = tab.bounding_boxes(css("#deck, .countdown, .back, .go"))
  [deck, _, ..] = boxes else return false
  deck.width >= least_deck
    and boxes[2..].all(button => button.width >= 44.0 and button.height >= 44.0)
    and boxes.all(box => box.x >= 0.0 and box.x + box.width <= F64(width))
    and boxes.all(box => box.y >= 0.0 and box.y + box.height <= F64(height))
}

test "in a small, wide window, the last flare can be played without scrolling" {
  set_time_limit(3m)
  (width, height) = each((683, 650), (640, 600), (577, 570), (667, 331))
  tab = open_last_warning()
  tab.resize(width, height)
  expect tab.count(css(".back")) == 5 and is_playable(tab, width, height)
  for cell in cells("E8 H13 D8 H5 F6 F7") { click_cell(tab, cell) }
  tab.click("Send Biscuit back to F6")
  expect is_playable(tab, width, height)
  brace(tab)
  expect dose_and_score(tab) == ("155.6", "100")
}
