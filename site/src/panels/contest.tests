// The figures here are the owner's, for voyage 4242.
import test_tabs { BrowserTab, css, wait }

import ../helpers {
  click_cell, open_against_comet, open_challenge, open_shutters, play_flare, start_practice,
}
import ../rules/challenge { Challenge }
import ../rules/samples { comet, my_spots, other_spots }

with test_tabs

// Which of Comet's spots and figures in the first flare are in the page's words.
fn secrets_shown(tab: BrowserTab) -> Int {
  words = tab.texts(css("body")).join("") + (tab.attribute(css("#deck"), "aria-label") else "")
  ["H8", "L6", "20.8", "25.5", "46.3", "94"].count(secret => words.contains(secret))
}

test "the rival's spots and figures come with the results, and no sooner" {
  set_time_limit(3m)
  tab = open_against_comet(:phone)
  expect secrets_shown(tab) == 0
  open_shutters(tab)
  expect secrets_shown(tab) == 0 and tab.texts(css(".countdown")) == ["10"]
  for spot in other_spots[0] { click_cell(tab, spot) }
  wait(12s)
  expect secrets_shown(tab) == 6
  expect tab.texts(css(".figures dd")) == ["36.7", "36.7", "100"]
  expect tab.texts(css(".rival-crew :is(p, li)"))
    == ["Comet's crew: dose 46.3, score 94", "Vega H8 20.8", "Bolt L6 25.5"]
  expect tab.texts(css(".contest p"))
    == ["You win the flare, by 36.7 to 46.3.", "So far, you lead by 100 to 94."]
}

test "a winner is named with whichever sides were practice or a replay" {
  set_time_limit(3m)
  tab = open_challenge(Challenge { ..comet, is_replay: true }, :phone)
  start_practice(tab, "Play voyage 4242 against Comet")
  play_flare(tab, [])
  expect tab.texts(css(".contest p")) == [
    "Comet wins the flare, by 46.3 to 200.0.",
    "So far, Comet leads by 94 to 0.",
    "You played in practice, with no countdown.",
    "Comet played on a replay.",
  ]

  // A flare that struck in an earlier go is hidden again in this one.
  for label in ["Back to the start", "Play voyage 4242 against Comet", "Replace it"] {
    tab.click(label)
  }

  expect secrets_shown(tab) == 0
  play_flare(tab, my_spots[0])
  expect tab.texts(css(".contest p")) == [
    "The flare is a draw, at 46.3 each.",
    "So far, it's 94 each.",
    "You played on a replay, in practice with no countdown.",
    "Comet played on a replay.",
  ]
}
