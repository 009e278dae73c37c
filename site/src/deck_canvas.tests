import test_tabs { css, wait }

import ./helpers {
  brace, click_cell, color_at, dose_and_score, drag, expect_crew_in, open_warning, point_at,
  selected_name, tap, touch,
}
import ./rules/cell { Cell }
import ./rules/samples { cells }
import ./rules/shipyard
import ./rules/vector { Vector }

with test_tabs

const round = shipyard.build_round(1, 0)
const start = round.crew
const best = round.outcome().best
const spare = round.deck.free_cells().filter(cell => not start.has(cell) and not best.has(cell))[0]

test "each click places the next of the crew, who is then drawn there" {
  tab = open_warning(1, :desktop)
  for cell in best { click_cell(tab, cell) }
  expect_crew_in(tab, best)
  wait(1s)
  forehead = color_at(tab, best[1].center().plus(Vector(0.0, -0.28)))
  expect (forehead.r, forehead.g, forehead.b) == (0x8f, 0xf3, 0xff)
}

test "once everyone has moved, another click moves only the last of them" {
  tab = open_warning(1, :desktop)
  for cell in best + [spare] { click_cell(tab, cell) }
  expect_crew_in(tab, best[..best.size - 1] + [spare])
}

test "someone can be moved out of turn by a drag, a click or their button" {
  tab = open_warning(1, :desktop)
  drag(tab, start[1], best[0])
  expect_crew_in(tab, [start[0], best[0]])
  click_cell(tab, best[0])
  click_cell(tab, best[1])
  expect_crew_in(tab, [start[0], best[1]])
  tab.click("Bolt")
  click_cell(tab, spare)
  expect_crew_in(tab, [start[0], spare])
}

test "a drop on a crewmate, a tank or open space is refused, and doesn't use up the turn" {
  tab = open_warning(1, :desktop)
  drag(tab, start[0], start[1])
  expect tab.is_visible("Bolt is already there.")
  click_cell(tab, Cell.around(round.deck.tanks.reversed()[0].center))
  expect tab.is_visible("Vega can't stand there. Pick a floor tile.")
  drag(tab, start[0], Cell(8, 8))
  expect_crew_in(tab, start)
  click_cell(tab, spare)
  expect_crew_in(tab, [spare, start[1]])
}

test "a right click or an interrupted touch moves nobody" {
  tab = open_warning(1, :desktop)
  point_at(tab, best[0])
  tab.right_click(css("#deck"))
  touch(tab, best[0])
  tab.cancel_touch()
  expect_crew_in(tab, start)
  touch(tab, spare)
  tab.finger_up()
  expect_crew_in(tab, [spare, start[1]])
}

test "a drag that's still going when the flare strikes comes too late" {
  tab = open_warning(1, :desktop)
  point_at(tab, start[0])
  tab.pointer_down()
  point_at(tab, best[0])
  wait(10500ms)
  tab.pointer_up()
  expect_crew_in(tab, start)
}

test "a finger that just misses a tile still gets it" {
  tab = open_warning(1, :phone)

  // G9 is free, and the cell to its right is under a tank.
  tap(tab, Vector(0.8, 2.0))
  expect_crew_in(tab, [Cell(0, 2)])
}

test "a drag carries whoever it began on, though a key selects someone else on the way" {
  tab = open_warning(4242, :desktop)
  point_at(tab, cells("D12")[0])
  tab.pointer_down()
  tab.press("2")
  point_at(tab, cells("G10")[0])
  tab.pointer_up()
  expect_crew_in(tab, cells("G10 H12"))
  expect selected_name(tab) == "Bolt"
  brace(tab)
  expect dose_and_score(tab) == ("115.9", "51")
  expect tab.attribute(css(".verdict .stars"), "aria-label") == "0 of 3 stars"
  expect tab.texts(css(".verdict")) == ["That's going to peel."]
}
