// The doses here were worked out apart from the program, from the positions of the deck's tanks.
import test_tabs { css }

import ../helpers { brace, click_cell, open_warning }
import ../rules/cell { Cell }

with test_tabs

test "the results set each spot beside a best one, and add them up" {
  tab = open_warning(1, :desktop)
  click_cell(tab, Cell(-1, -2))
  click_cell(tab, Cell(0, 2))
  brace(tab)
  expect tab.texts(css("tbody tr:nth-child(1) > *")) == ["Bolt", "G9 12.0", "G9 12.0", "+0.0"]
  expect tab.texts(css("tbody tr:nth-child(2) > *")) == ["Vega", "F5 34.5", "C8 17.8", "+16.7"]

  // Standing still would have cost 200.0, so 153.5 of an avoidable 170.2 was avoided.
  expect tab.texts(css(".figures dd")) == ["46.5", "29.8", "90"]
  expect tab.attribute(css(".verdict .stars"), "aria-label") == "2 of 3 stars"
  expect tab.texts(css(".verdict")) == ["A healthy glow."]
}

test "a tenth of a unit too much isn't called perfect" {
  tab = open_warning(1, :desktop)
  click_cell(tab, Cell(0, 2))
  click_cell(tab, Cell(-5, 1))
  brace(tab)
  expect tab.texts(css(".figures dd")) == ["29.9", "29.8", "99"]
  expect tab.texts(css(".verdict")) == ["Barely a freckle."]
}

test "a tile that ties with a marked one costs nothing extra" {
  // In voyage 42 the marked spots are F8 and H5, and I6 is just as safe as H5.
  tab = open_warning(42, :desktop)
  click_cell(tab, Cell(2, -1))
  brace(tab)
  expect tab.texts(css("tbody tr:nth-child(1) > *")) == ["Vega", "I6 21.2", "H5 21.2", "+0.0"]
}
