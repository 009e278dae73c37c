// Sending someone back. On voyage 4242, Vega starts in D12 and Bolt in H12.
import test_tabs { BrowserTab, css, role, wait }

import ./helpers {
  brace, click_cell, continue_at, copy_link, dose_and_score, drag, expect_crew_in, open_briefing,
  open_link, open_shutters, open_warning, open_warning_against_comet, point_at, reload,
  selected_name, start_practice, tap,
}
import ./rules/link { invitation_in }
import ./rules/samples { best_spots, cells }

with test_tabs

fn pick(tab: BrowserTab, names: Str) {
  for cell in cells(names) { click_cell(tab, cell) }
}

fn back_tiles(tab: BrowserTab) -> List<Text> { tab.texts(css(".back")) }
fn notice(tab: BrowserTab) -> Text { tab.texts(css(".notice"))[0] }

test "one press takes back a slip" {
  tab = open_warning(4242, :phone)
  pick(tab, "G10 H8 L6")
  expect back_tiles(tab) == ["D12", "H8"]
  tab.click("Send Bolt back to H8")
  expect notice(tab) == "Bolt runs back to H8."
  brace(tab)
  expect dose_and_score(tab) == ("36.7", "100")
}

test "a second press returns them" {
  tab = open_warning(4242, :phone)
  pick(tab, "G10 H8 L6")
  tab.click("Send Bolt back to H8")
  tab.click("Send Bolt back to L6")
  expect_crew_in(tab, cells("G10 L6"))
  expect back_tiles(tab) == ["D12", "H8"]
  brace(tab)
  expect dose_and_score(tab) == ("41.4", "97")
}

test "whoever goes back takes the next pick, and then the selection goes on" {
  tab = open_warning(4242, :phone)
  pick(tab, "L6")
  expect selected_name(tab) == "Bolt"
  tab.click("Send Vega back to D12")
  expect_crew_in(tab, cells("D12 H12"))
  expect selected_name(tab) == "Vega"
  pick(tab, "G10 H8")
  expect_crew_in(tab, cells("G10 H8"))
  expect back_tiles(tab) == ["D12", "H12"]
  brace(tab)
  expect dose_and_score(tab) == ("36.7", "100")
}

test "a pick that moves nobody leaves the buttons as they were" {
  tab = open_warning(4242, :phone)
  expect tab.is_disabled("Vega has nowhere to go back to")
  pick(tab, "G10 F7 G10 H12")
  drag(tab, cells("G10")[0], cells("H12")[0])
  expect_crew_in(tab, cells("G10 H12"))
  expect back_tiles(tab) == ["D12", "–"] and tab.is_disabled("Bolt has nowhere to go back to")
}

test "if a crewmate has taken the tile, a press says so, and works once it's empty" {
  tab = open_warning(4242, :phone)
  pick(tab, "G10 D12")
  tab.click("Send Vega back to D12")
  expect notice(tab) == "Bolt is already there." and selected_name(tab) == "Bolt"
  expect_crew_in(tab, cells("G10 D12"))
  expect back_tiles(tab) == ["D12", "H12"]
  pick(tab, "H8")
  tab.click("Send Vega back to D12")
  expect_crew_in(tab, cells("D12 H8"))
}

test "Enter still hides someone after a click on a back button" {
  tab = open_warning(4242, :phone)
  pick(tab, "L6")
  tab.click("Send Vega back to D12")
  point_at(tab, cells("G10")[0])
  tab.press("enter")
  expect notice(tab) == "Vega runs to G10."
}

test "Enter on a back button counts once if it's held, and a second press returns them" {
  tab = open_warning(4242, :phone)
  pick(tab, "L6")
  tab.focus("Send Vega back to D12")
  tab.key_down("enter")
  tab.key_repeat("enter")
  tab.key_up("enter")
  expect notice(tab) == "Vega runs back to D12."
  tab.press("enter")
  expect notice(tab) == "Vega runs back to L6."
}

test "U is listed with the other keys" {
  tab = open_briefing(4242, :phone)
  tab.resize(1280, 720)
  tab.click(css("summary"))
  labels = tab.texts(css(".shortcuts dt"))
  at = labels.find("Send back") else panic("it isn't listed")
  expect tab.texts(css(".shortcuts dd"))[at] == "U"
}

test "U only says so if there's nowhere to go back to, and counts once if it's held" {
  tab = open_warning(4242, :phone)
  expect tab.count(css(".back:disabled")) == 2
  tab.press("u")
  expect notice(tab) == "Vega has nowhere to go back to."
  expect_crew_in(tab, cells("D12 H12"))
  pick(tab, "G10 H8")
  tab.press("1")
  pick(tab, "F7")
  tab.key_down("u")
  for _ in 0..3 {
    tab.key_repeat("u")
    expect_crew_in(tab, cells("D12 H8"))
  }

  tab.key_up("u")
  brace(tab)
  expect dose_and_score(tab) == ("120.8", "48")
}

test "going back adds no time, and nobody goes back outside the warning" {
  set_time_limit(3m)
  tab = open_warning(4242, :phone)
  pick(tab, "G10 H8 L6")
  wait(9s)
  expect tab.texts(role(:timer)) == ["1"]
  tab.press("u")
  wait(750ms)
  expect tab.texts(role(:timer)) == ["1"]
  wait(250ms)
  expect tab.texts(role(:timer)) == ["Flare!"] and tab.count(css(".back:disabled")) == 2
  tab.press("u")
  expect notice(tab) == "Hold on tight!"
  wait(2s)
  tab.press("u")
  expect_crew_in(tab, cells("G10 H8"))
  expect dose_and_score(tab) == ("36.7", "100")

  tab.click("Next flare")
  start = tab.attribute(css("#deck"), "aria-label")
  tab.press_in(css("#deck"), "u")
  tab.click("Open the shutters")
  tab.press("u")
  wait(1s)
  expect tab.is_enabled("Brace now") and tab.count(css(".back:disabled")) == 3
  expect notice(tab) == "Where should Vega go?"
  expect tab.attribute(css("#deck"), "aria-label") == start
}

fn go_back_and_continue(tab: BrowserTab) {
  open_shutters(tab)
  pick(tab, "G10 H8 L6")
  tab.press("u")
  if each(true, false) { reload(tab) } else { tab.click("Back to the start") }
  continue_at(tab, 1)
}

test "a timed flare continues at the results of where they went back to" {
  set_time_limit(3m)
  tab = open_briefing(4242, :phone)
  go_back_and_continue(tab)
  expect dose_and_score(tab) == ("36.7", "100")
}

test "once practice is continued, nobody can go back until they move again" {
  set_time_limit(3m)
  tab = open_link(4242, :phone)
  start_practice(tab, "Play voyage 4242")
  go_back_and_continue(tab)
  tab.press("u")
  expect_crew_in(tab, cells("G10 H8"))
  expect tab.count(css(".back:disabled")) == 2
  pick(tab, "L6")
  expect back_tiles(tab) == ["–", "H8"] and tab.is_enabled("Send Bolt back to H8")
}

test "the score and the challenge have the spots that the crew went back to" {
  set_time_limit(3m)
  tab = open_warning_against_comet(flare: 6, :phone)
  for cell in cells("E8 H13 D8 H5 F6 F7") { tap(tab, cell.center()) }
  tab.tap("Send Biscuit back to F6")
  brace(tab)
  expect dose_and_score(tab) == ("155.6", "100")
  tab.click("Finish the voyage")
  :challenge(sent) = invitation_in(copy_link(tab).cut('?').1 else "") else panic("no challenge")
  expect sent.challenge().crews[5] == best_spots[5]
}
