// The kept voyage, in storage that's old, damaged or full.
import test_tabs { css, open_blank_tab }

import ./helpers {
  continue_at, dose_and_score, expect_crew_in, open_after_flares, open_shutters, play_flares,
  store_best, visit, voyage_key,
}
import ./rules/samples { cells, my_spots }

with test_tabs

test "what a browser has already stored still opens, under the same names and in the same layouts" {
  set_time_limit(10m)
  tab = open_blank_tab()
  tab.store(:local, "safest-spot", `{"best_total":321,"is_muted":true,"name":"Comet"}`)
  tab.store(
    :local,
    "safest-spot-seen",
    `{"voyages":[{"number":4242,"flares":1},{"number":7,"flares":6}]}`,
  )
  tab.store(
    :local,
    "safest-spot-voyage",
    `{"attempt":{"number":4242,"is_practice":false,"is_replay":false,"is_record":false},`
      + `"logged":[],"stage":{"struck":[{"column":0,"row":3},{"column":1,"row":1}]}}`,
  )

  tab.resize(390, 760)
  visit(tab, "/?voyage=7")
  expect tab.attribute("Mute", "aria-pressed") == "true"
  expect tab.texts(css(".replay, .hint"))
    == ["Voyage 7 would be a replay, and set no record.", "Your best voyage: 321 of 600"]

  continue_at(tab, 1)
  expect_crew_in(tab, cells("G10 H8"))
  expect dose_and_score(tab) == ("36.7", "100")
  expect tab.texts(css(".verdict")) == ["The safest spots on the ship!"]
  tab.click("Next flare")
  play_flares(tab, my_spots[1..])
  expect tab.texts(css(".total, .badge")) == ["540 of 600", "Your best yet"]
  expect tab.value("Your name") == "Comet"
}

test "a damaged or impossible voyage is dropped, and the record and the mute button stay" {
  set_time_limit(2m)
  tab = open_after_flares(4242, :phone, my_spots[..1])
  store_best(tab, 534)
  tab.click("Mute")
  kept = tab.stored(:local, voyage_key) else ""

  // This moves Bolt from L6 to H8, where Vega is.
  shared = kept.replace(`{"column":5,"row":-1}`, `{"column":1,"row":1}`)
  for text in [shared, Text(kept.first_bytes(40)), Text("null"), kept] {
    tab.store(:local, voyage_key, text)
    tab.reload()
    offer = if text == kept { "Continue voyage 4242 at flare 2" } else { "Play voyage 4242" }
    expect tab.texts(css(".go")) == [offer]
    expect tab.is_visible("Your best voyage: 534 of 600")
    expect tab.attribute("Mute", "aria-pressed") == "true"
  }
}

test "if storage fills up as the shutters open, their briefing can't be continued again" {
  tab = open_after_flares(4242, :phone, my_spots[..1])
  tab.set_storage_full(true)
  open_shutters(tab)
  tab.reload()
  expect tab.browser_messages() == ["Leave site?"]
  expect tab.texts(css(".go")) == ["Play voyage 4242"]
}

test "once storage has room again, the next move keeps the whole voyage" {
  tab = open_after_flares(4242, :phone, my_spots[..1])
  tab.set_storage_full(true)
  open_shutters(tab)
  tab.set_storage_full(false)
  tab.click("Brace now")
  tab.reload()
  expect tab.browser_messages().is_empty()
  expect tab.texts(css(".go")) == ["Continue voyage 4242 at flare 2"]
}
