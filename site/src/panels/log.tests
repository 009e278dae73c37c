// The figures here are the owner's, for voyage 4242.
import test_tabs { BrowserTab, css, open_blank_tab }

import ../helpers {
  continue_at, copy_link, expect_crew_in, first_try, open_after_flares, open_against_comet,
  open_link, play_flare, play_flares, rivals_cells, start_practice, starting_spots, store_voyage,
  visit, voyage_json, voyage_key,
}
import ../rules/bookmark { Attempt }
import ../rules/samples { best_spots, cells, my_spots, other_spots }

with test_tabs

fn column(tab: BrowserTab, number: Int) -> Text {
  tab.texts(css(".flares tbody tr > :nth-child({number})")).join(" ")
}

fn verdict(tab: BrowserTab) -> List<Text> { tab.texts(css(".voyage-winner p")) }

test "a rival continues without the link, wins on dose at equal totals, and leaves me my record" {
  set_time_limit(10m)
  tab = open_against_comet(:phone)
  play_flares(tab, other_spots[..3])
  visit(tab, "/")
  continue_at(tab, 4)
  play_flares(tab, other_spots[3..4])
  play_flare(tab, other_spots[4])
  expect tab.is_visible("So far, you lead by 469 to 448.")
  tab.click("Next flare")
  play_flares(tab, other_spots[5..])
  expect column(tab, 2) == "100 95 90 97 87 65" and column(tab, 3) == "94 95 90 90 79 86"
  expect column(tab, 4) == "You Draw You You You Comet"
  expect verdict(tab) == ["Comet wins the voyage on dose, by 675.4 to 691.2, at 534 each."]
  expect tab.texts(css(".total, .badge")) == ["534 of 600", "Your best yet"]

  tab.resize(390, 760, pixel_ratio: 3.0)
  tab.click("Hollow Promises")
  expect_crew_in(tab, other_spots[2])
  expect rivals_cells(tab, cells("F7 F5 E9 D7") + my_spots[5]) == my_spots[2]
  tiles = tab.texts(css(".spots .spot")).map(spot => Text(spot.cut(' ').0))
  expect tiles == ["F7", "F7", "F5", "E5", "D7", "E4"]
  expect tab.texts(css("#look-back :is(h3, p)")) == [
    "Flare 3: Hollow Promises",
    "You win the flare, by 66.3 to 67.1.",
    "So far, you lead by 285 to 279.",
    "Comet's crew: dose 67.1, score 90",
  ]

  tab.click("Play another voyage")
  play_flare(tab, [])
  expect tab.count(css(".contest, .rival-crew")) == 0
}

test "the same tiles draw every flare and the voyage" {
  set_time_limit(10m)
  tab = open_against_comet(:phone)
  play_flares(tab, [cells("L6 H8")] + my_spots[1..])
  expect column(tab, 4) == "Draw Draw Draw Draw Draw Draw"
  expect verdict(tab) == ["The voyage is a draw, at 534 each and a dose of 675.4 each."]
}

test "winning five flares doesn't beat a higher total, and the rival's total isn't my record" {
  set_time_limit(10m)
  tab = open_against_comet(:phone)
  play_flares(tab, best_spots[..5] + [[]])
  expect column(tab, 4) == "You You You You You Comet"
  expect verdict(tab) == ["Comet wins the voyage on total score, by 534 to 500."]
  tab.click("Back to the start")
  expect tab.is_visible("Your best voyage: 500 of 600")
}

test "a friend's answer to my challenge can be brought into my finished voyage" {
  set_time_limit(10m)
  mine = open_after_flares(4242, :phone, my_spots)
  mine.type("Your name", "Comet")
  link = copy_link(mine)
  mine.hide()

  friend = open_blank_tab(browser: "phone")
  friend.resize(390, 760)
  visit(friend, link)
  start_practice(friend, "Play voyage 4242 against Comet")
  play_flares(friend, other_spots)
  friend.type("Your name", "  <b>Зоя & 星  ")
  answer = copy_link(friend)
  friend.close()

  mine.show()
  visit(mine, answer)
  mine.click("Bring <b>Зоя & 星 into your voyage")
  for _ in 0..2 {
    expect column(mine, 3) == "100 95 90 97 87 65"
    expect verdict(mine) == [
      "You win the voyage on dose, by 675.4 to 691.2, at 534 each.",
      "<b>Зоя & 星 played in practice, with no countdown.",
    ]
    expect mine.texts(css(".badge")) == ["Your best yet"] and mine.value("Your name") == "Comet"
    visit(mine, "/")
    mine.click("Open the log of voyage 4242")
  }
}

test "the log is headed by the rank that its total has earned" {
  set_time_limit(3m)
  (spots, rank, total) = each(
    (best_spots, "Admiral of the Shade", "600 of 600"),
    (my_spots, "Chief Shelter Officer", "534 of 600"),
    (starting_spots(4242, flares: 6), "Ship's Sunbather", "0 of 600"),
  )

  tab = open_link(4242, :phone)
  store_voyage(tab, spots, :finished)
  tab.click("Open the log of voyage 4242")
  expect tab.texts(css("h2, .total")) == [rank, total]
}

test "the log and its challenge say how the voyage was played" {
  set_time_limit(3m)
  (is_practice, is_replay, heading, boast) = each(
    (false, false, "Voyage 4242", "the Ship. Try"),
    (true, false, "Voyage 4242, with no countdown", "the Ship, with no countdown. Try"),
    (false, true, "Voyage 4242", "the Ship, on a replay. Try"),
    (true, true, "Voyage 4242, with no countdown", "the Ship, on a replay, with no countdown. Try"),
  )

  tab = open_link(4242, :phone)
  attempt = Attempt { ..first_try, is_practice, is_replay }
  tab.store(:local, voyage_key, voyage_json(my_spots, :finished, attempt))
  tab.click("Open the log of voyage 4242")
  expect tab.texts(css("hgroup p")) == [heading]
  tab.click("Copy a challenge for a friend")
  expect (tab.copied() else "").contains(boast)
}
