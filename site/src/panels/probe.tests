// The sums here were worked out apart from the program, from the positions of the deck's tanks.
import test_tabs { TestColor, css, wait }

import ../helpers { brace, click_cell, color_at, open_warning, point_at }
import ../rules/cell { Cell }
import ../rules/shipyard

with test_tabs

test "the probe starts on whoever was worst off" {
  tab = open_warning(1, :desktop)
  click_cell(tab, Cell(0, 2))
  click_cell(tab, Cell(1, -2))
  brace(tab)
  expect tab.texts(css(".probe h3, .probe header b")) == ["Dose in H5", "75.9"]
  expect tab.texts(css(".probe li > *")) == ["60", "no water", "60.0", "40", "1.33 m", "15.9"]
}

test "pointing at a tile adds up its water, and draws the wet part of each ray" {
  tab = open_warning(1, :desktop)
  brace(tab)
  point_at(tab, Cell(-4, 0))

  // The probe stays on the last tile while the pointer crosses a tank, or leaves the floor.
  point_at(tab, Cell(-5, -1))
  point_at(tab, Cell(-8, -1))
  expect tab.texts(css(".probe h3, .probe b")) == ["Dose in C7", "18.9", "16.8", "2.1"]
  expect tab.texts(css(".probe .water")) == ["1.84 m", "1.57 + 0.88 + 1.83 = 4.28 m"]

  wait(250ms)
  beam = shipyard.build_round(1, 0).deck.beams[1]
  beside_ray = beam.ray_from(Cell(-4, 0).center().plus(beam.source.across().times(0.08)))
  pink = TestColor { r: 255, g: 126, b: 182, a: 255 }
  expect color_at(tab, beside_ray.at(3.2)) == pink
  expect color_at(tab, beside_ray.at(1.5)) != pink
}
