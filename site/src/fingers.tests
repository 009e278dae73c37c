// Several fingers on the deck at once. On voyage 4242, Vega starts in D12 and Bolt in H12.
import random
import test_tabs { BrowserTab, css, wait }

import ./helpers {
  brace, dose_and_score, expect_crew_in, open_briefing, open_link, open_shutters, open_warning,
  pixel_of, selected_name, start_practice, touch,
}
import ./rules/cell { Cell }
import ./rules/samples { cells }

with test_tabs

const bottom_left_corner = Cell(-8, 8)

fn tile(name: Str) -> Cell { cells(name)[0] }

fn slide(tab: BrowserTab, cell: Cell, finger: Int) {
  pixel = pixel_of(tab, cell.center())
  tab.finger_move(css("#deck"), pixel.x, pixel.y, finger)
}

test "two taps that overlap both count, in the order that they lift" {
  set_time_limit(3m)
  (second_tile, lifts, crew, dose, score) = each(
    ("H8", [1, 2], "G10 H8", "36.7", "100"),
    ("H8", [2, 1], "H8 G10", "36.7", "100"),
    ("G10", [1, 2], "G10 H12", "115.9", "51"),
  )

  tab = open_warning(4242, :phone)
  touch(tab, tile("G10"), finger: 1)
  touch(tab, tile(second_tile), finger: 2)
  for finger in lifts { tab.finger_up(finger) }
  expect_crew_in(tab, cells(crew))
  brace(tab)
  expect dose_and_score(tab) == (dose, score)
}

test "a resting thumb stops no tap, whether it lifts before the flare or after" {
  set_time_limit(3m)
  tab = open_warning(4242, :phone)
  touch(tab, bottom_left_corner)
  for cell in cells("G10 H8") {
    touch(tab, cell, finger: 2)
    tab.finger_up(finger: 2)
  }

  if each(true, false) { wait(13s) }
  tab.finger_up()
  wait(13s)
  expect_crew_in(tab, cells("G10 H8"))
  expect dose_and_score(tab) == ("36.7", "100")
}

test "a thumb that lands as the shutters open, and then slips, stops no tap and moves nobody" {
  tab = open_briefing(4242, :phone)
  tab.click("Open the shutters")
  touch(tab, bottom_left_corner)
  wait(1s)
  slide(tab, tile("L6"), finger: 1)
  touch(tab, tile("G10"), finger: 2)
  for finger in [2, 1] { tab.finger_up(finger) }
  expect_crew_in(tab, cells("G10 H12"))
}

test "a resting thumb doesn't stop another finger from pointing" {
  tab = open_warning(4242, :phone)
  touch(tab, tile("G10"), finger: 1)
  touch(tab, bottom_left_corner, finger: 2)
  slide(tab, Cell(-7, 8), finger: 2)
  tab.press("enter")
  expect_crew_in(tab, cells("G10 H12"))
}

// Vega has been dropped in G10, and the second finger still holds Bolt over L6.
fn carry_both() -> BrowserTab {
  tab = open_warning(4242, :phone)
  touch(tab, tile("D12"), finger: 1)
  touch(tab, tile("H12"), finger: 2)
  expect selected_name(tab) == "Bolt"
  slide(tab, tile("G10"), finger: 1)
  slide(tab, tile("L6"), finger: 2)
  tab.finger_up(finger: 1)
  tab
}

test "each finger carries the one that it came down on" {
  set_time_limit(3m)
  tab = carry_both()
  tab.finger_up(finger: 2)
  expect_crew_in(tab, cells("G10 L6"))
  expect tab.texts(css(".back")) == ["D12", "H12"]
  brace(tab)
  expect dose_and_score(tab) == ("41.4", "97")
}

test "a finger that's still carrying someone at the strike moves nobody, then or in the next flare" {
  set_time_limit(3m)
  tab = carry_both()
  wait(13s)
  lifts_at_results = each(true, false)
  if lifts_at_results { tab.finger_up(finger: 2) }
  expect_crew_in(tab, cells("G10 H12"))
  expect dose_and_score(tab) == ("115.9", "51")
  if lifts_at_results { return }

  tab.click("Next flare")
  open_shutters(tab)
  slide(tab, tile("G5"), finger: 2)
  tab.finger_up(finger: 2)
  expect tab.count(css(".back:disabled")) == 3
}

data Finger { over: Cell, carried: Size? }

test "in any mix of fingers, each lift moves just whom it should, and no cell holds two" {
  set_time_limit(5m)
  var rng = random.new(each(1, 2, 3))
  tab = open_link(4242, :phone)
  start_practice(tab, "Play voyage 4242")
  open_shutters(tab)

  // With so few places, fingers often meet each other and the crew.
  places = cells("D12 H12 G10 H8 L6") + [bottom_left_corner]
  var crew = cells("D12 H12"), fingers = Map<Int, Finger>()
  for _ in 0..60 {
    (number, place) = (1 + rng.below(3), places[rng.below(places.size)])
    match (fingers.get(number), rng.below(12)) {
      (none, _) => {
        touch(tab, place, number)
        fingers[number] = Finger { over: place, carried: crew.find(place) }
      }
      (some(_), 0) => {
        tab.cancel_touch()
        fingers = Map()
      }
      // This interrupts a pointer that's none of the fingers.
      (some(_), 1) => tab.fire_event(css("#deck"), "pointercancel")
      (some(_), 2) => tab.press("{1 + rng.below(2)}")
      (some(finger), 3..=5) => {
        slide(tab, place, number)
        fingers[number] = Finger { ..finger, over: place }
      }
      (some(finger), _) => {
        selected = if tab.attribute("Vega", "aria-pressed") == "true" { 0 } else { 1 }
        tab.finger_up(number)
        if finger.over != bottom_left_corner and not crew.has(finger.over) {
          crew[finger.carried else selected] = finger.over
        }

        _ = fingers.swap_remove(number)
      }
    }

    expect_crew_in(tab, crew)
  }
}
