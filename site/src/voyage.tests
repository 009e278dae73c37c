import test_tabs { css }

import ./helpers { brace, click_cell, expect_crew_in, open_briefing, open_shutters }
import ./rules/cell { Cell }

with test_tabs

test "a whole voyage ends in a log of its six flares" {
  set_time_limit(5m)
  tab = open_briefing()

  // The first flare scores 90, the third is sat out, and the rest are perfect.
  opening_spots = [Cell(-1, -2), Cell(0, 2)]
  for index in 0..6 {
    expect tab.is_visible("Flare {index + 1} of 6")
    open_shutters(tab)
    spots: List<Cell> = match index {
      0 => opening_spots
      2 => []
      else => build_round(1, index).outcome().best
    }

    for spot in spots { click_cell(tab, spot) }
    brace(tab)
    tab.click(if index < 5 { "Next flare" } else { "Finish the voyage" })
  }

  expect tab.texts(css("tbody tr > :last-child")) == ["90", "100", "0", "100", "100", "100"]
  expect tab.texts(css("h2, .total")) == ["Tank Spotter", "490 of 600"]

  tab.click("First Light")
  expect_crew_in(tab, opening_spots)
  expect tab.texts(css(".probe h3, .probe header b")) == ["Tile F5", "34.5"]
}

test "a double click on Next flare doesn't skip one" {
  tab = helpers.open_deck()
  brace(tab)
  tab.double_click("Next flare")
  expect tab.is_visible("Flare 2 of 6") and tab.is_visible("Open the shutters")
}
