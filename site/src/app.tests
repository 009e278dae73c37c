import test_tabs { BrowserTab, css }

import ./helpers {
  brace, open_against_comet, open_challenge, open_link, open_shutters, open_warning, play_flare,
  play_flares, store_voyage, tap,
}
import ./rules/challenge { Challenge }
import ./rules/samples { cells, comet, my_spots, other_spots }

with test_tabs

test "on a small phone, the deck and its controls are on the screen together" {
  tab = open_link(1, :desktop)
  tab.resize(360, 700)
  expect not tab.overflows_horizontally(css("html"))
  tab.click("Play voyage 1")
  open_shutters(tab)
  button = tab.bounding_box("Brace now")
  expect tab.bounding_box(css("#deck")).y >= 0.0 and button.y + button.height <= 700.0
  brace(tab)
  expect not tab.overflows_horizontally(css("html, .ledger"))
}

test "clicking and typing at random breaks nothing" {
  set_time_limit(5m)
  tab = open_warning(1, :phone)
  tab.run_random_steps(40)
}

test "a short, narrow window cuts off none of the results" {
  tab = open_warning(1, :desktop)
  brace(tab)
  tab.resize(568, 320)
  expect not tab.overflows_horizontally(css("html, .panel, .ledger"))
}

test "the results fit a window of any shape that's at least 320 pixels wide" {
  set_time_limit(2m)
  tab = open_warning(1, :desktop)
  brace(tab)
  var too_tight = List<Text>()
  for width in [320, 480, 576, 577, 900] {
    for height in [200, 320, 480, 900] {
      tab.resize(width, height)
      if tab.overflows_horizontally(css("html, .panel, .ledger")) {
        too_tight.push("{width} by {height}")
      }
    }
  }

  expect too_tight == []
}

fn expect_sums_beside_e8(tab: BrowserTab) {
  tap(tab, cells("E8")[0].center())
  expect tab.texts(css(".probe h3, .probe header b")) == ["Dose in E8", "25.2"]
  boxes = tab.bounding_boxes(css("#deck, .probe header, .probe li"))
  expect boxes.size == 6 and boxes.all(box => box.y >= 0.0 and box.y + box.height <= 760.0)
}

test "on a phone, a tapped tile and its sums are in view together, in the results and the log" {
  set_time_limit(10m)
  tab = open_against_comet(:phone)
  play_flares(tab, my_spots[..5])
  play_flare(tab, my_spots[5])
  expect_sums_beside_e8(tab)
  button = tab.bounding_box("Finish the voyage")
  expect button.y + button.height <= 760.0
  tab.click("Finish the voyage")
  expect_sums_beside_e8(tab)
}

test "the widest name fits the first screen, the results and the log of a narrow phone" {
  set_time_limit(3m)
  name = "W".repeat(20)
  tab = open_challenge(Challenge { ..comet, name, is_practice: true, is_replay: true }, :phone)
  tab.resize(320, 640)
  store_voyage(tab, other_spots[..5], :struck(other_spots[5]))
  for label in ["Bring {name} into your voyage", "Finish the voyage", "Back to the start"] {
    tab.click(label)
    expect not tab.overflows_horizontally(css("html, .panel, .panel > button, .panel p, .ledger"))
  }
}
