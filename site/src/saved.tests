import test_tabs { css }

import ./helpers {
  open_after_flares, open_page, open_shutters, seen_key, settings_key, store_best, voyage_key,
}
import ./rules/samples { my_spots }

with test_tabs

test "muting lasts, and leaves the record alone" {
  tab = open_page("/", :desktop)
  store_best(tab, 321)
  tab.click("Mute")
  tab.reload()
  expect tab.attribute("Mute", "aria-pressed") == "true"
  expect tab.is_visible("Your best voyage: 321 of 600")
}

test "damaged storage doesn't stop the game" {
  tab = open_page("/", :desktop)
  tab.store(:local, settings_key, `{"best_total":-5`)
  tab.reload()
  tab.click("Play today's voyage")
  expect tab.is_visible("Flare 1 of 6")
}

test "a damaged or impossible voyage is dropped, and the record and the mute button stay" {
  set_time_limit(2m)
  tab = open_after_flares(4242, :phone, my_spots[..1])
  store_best(tab, 534)
  tab.click("Mute")
  kept = tab.stored(:local, voyage_key) else ""

  // This moves Bolt from L6 to H8, where Vega is.
  shared = kept.replace(`{"column":5,"row":-1}`, `{"column":1,"row":1}`)
  for text in [shared, Text(kept.first_bytes(40)), Text("null"), kept] {
    tab.store(:local, voyage_key, text)
    tab.reload()
    offer = if text == kept { "Continue voyage 4242 at flare 2" } else { "Play voyage 4242" }
    expect tab.texts(css(".go")) == [offer]
    expect tab.is_visible("Your best voyage: 534 of 600")
    expect tab.attribute("Mute", "aria-pressed") == "true"
  }
}

test "if storage fills up as the shutters open, their briefing can't be continued again" {
  tab = open_after_flares(4242, :phone, my_spots[..1])
  tab.set_storage_full(true)
  open_shutters(tab)
  tab.reload()
  expect tab.browser_messages() == ["Leave site?"]
  expect tab.texts(css(".go")) == ["Play voyage 4242"]
}

test "once storage has room again, the next move keeps the whole voyage" {
  tab = open_after_flares(4242, :phone, my_spots[..1])
  tab.set_storage_full(true)
  open_shutters(tab)
  tab.set_storage_full(false)
  tab.click("Brace now")
  tab.reload()
  expect tab.browser_messages().is_empty()
  expect tab.texts(css(".go")) == ["Continue voyage 4242 at flare 2"]
}

test "if the list of what's been seen is damaged, the kept voyage's flares still count" {
  set_time_limit(3m)
  tab = open_after_flares(4242, :phone, my_spots[..1])
  tab.store(:local, seen_key, `{"voyages":[{"num`)
  tab.reload()
  expect tab.texts(css(".replay")) == ["Voyage 4242 would be a replay, and set no record."]
  tab.click("Play voyage 4242")
  tab.click("Replace it")
  expect tab.texts(css(".replay")) == ["This is a replay, so it sets no record."]
}
