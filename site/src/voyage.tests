// Playing a voyage through, from flare to flare.
import test_tabs { BrowserTab, css, open_blank_tab, role, wait }

import ./helpers {
  brace, click_cell, expect_crew_in, open_briefing, open_link, open_page, open_shutters,
  open_warning, start_practice,
}
import ./rules/cell { Cell }
import ./rules/link { invitation_in }
import ./rules/shipyard { build_round }

with test_tabs

test "a whole voyage ends in a log of its six flares" {
  set_time_limit(5m)
  tab = open_briefing(1, :desktop)

  // The first flare scores 90, the third is sat out, and the rest are perfect.
  opening_spots = [Cell(-1, -2), Cell(0, 2)]
  for index in 0..6 {
    expect tab.is_visible("Flare {index + 1} of 6")
    open_shutters(tab)
    spots: List<Cell> = match index {
      0 => opening_spots
      2 => []
      else => build_round(1, index).outcome().best
    }

    for spot in spots { click_cell(tab, spot) }
    brace(tab)
    tab.click(if index < 5 { "Next flare" } else { "Finish the voyage" })
  }

  // The log is closed now, even to the key that goes on from a flare's results.
  tab.click("Hollow Promises")
  tab.press_in(css("#deck"), "n")
  expect tab.texts(css(".flares tbody tr > :last-child")) == ["90", "100", "0", "100", "100", "100"]
  expect tab.texts(css("h2, .total")) == ["Tank Spotter", "490 of 600"]
  expect tab.is_visible("Your best yet")

  tab.click("Copy a challenge for a friend")
  challenge = tab.copied() else ""
  expect challenge.starts_with("I scored 490 of 600 in Safest Spot on the Ship. Try")
  expect challenge.contains("/?voyage=1&rival=")
  expect invitation_in(challenge.cut('?').1 else "") is :challenge(me) and me.total_score() == 490

  tab.click("First Light")
  expect_crew_in(tab, opening_spots)
  expect tab.texts(css(".probe h3, .probe header b")) == ["Dose in F5", "34.5"]
  expect tab.texts(css(".spots .spot")) == ["G9 12.0", "G9 12.0", "F5 34.5", "C8 17.8"]

  tab.click("Play another voyage")
  expect tab.is_visible("Flare 1 of 6")
  tab.click("Back to the start")
  expect tab.is_visible("Play today's voyage") and tab.has_text(css(".go"), "at flare 1")

  tab.reload()
  expect tab.is_visible("Your best voyage: 490 of 600")
}

// Sits out a voyage. For each flare, this gives the crew's dose, the best dose and the best spots.
fn sit_out(tab: BrowserTab) -> List<Text> {
  var seen = List<Text>()
  for index in 0..6 {
    open_shutters(tab)
    brace(tab)
    spots = tab.texts(css(".spot.best")).map(spot => Text(spot.cut(' ').0))
    seen.push((tab.texts(css(".figures dd"))[..2] + spots).join(" "))
    tab.click(if index < 5 { "Next flare" } else { "Finish the voyage" })
  }

  seen
}

test "a friend's link gives the same six decks, in another browser and on another date" {
  set_time_limit(5m)

  // These are the figures of voyage 20270301 in shipyard.tests.
  flares: List<Text> = [
    "200.0 19.7 D7 D4",
    "300.0 35.3 I12 J12 K12",
    "300.0 47.0 K9 G6 K10",
    "300.0 92.2 G1 F1 H4",
    "384.7 100.4 C10 E7 G6 D11",
    "395.0 115.0 G7 G8 J8 K8 H9",
  ]

  mine = open_link(1, :desktop)
  mine.click("Play today's voyage")
  expect sit_out(mine) == flares
  mine.click("Copy a challenge for a friend")
  query = (mine.copied() else "").cut_last('/').1 else ""
  mine.close()

  friend = open_blank_tab(browser: "phone")
  friend.set_time_zone("Pacific/Honolulu")
  friend.resize(390, 760)
  friend.visit("/{query}")
  friend.set_frame_rate(4)
  friend.click("Play voyage 20270301 against A friend")
  expect sit_out(friend) == flares
}

test "a double click on Next flare doesn't skip one" {
  tab = open_warning(1, :desktop)
  brace(tab)
  tab.double_click("Next flare")
  expect tab.is_visible("Flare 2 of 6") and tab.is_visible("Open the shutters")
}

test "in practice, the flare waits until the crew brace" {
  tab = open_page("/", :desktop)
  start_practice(tab, "Play a random voyage")
  open_shutters(tab)
  wait(11s)
  expect tab.texts(role(:timer)) == ["∞"]
  brace(tab)
  expect tab.is_visible("Next flare")
}
