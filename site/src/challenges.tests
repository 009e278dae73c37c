// Opening a challenge, and sending one.
import test_tabs { css }

import ./helpers {
  copy_link, open_after_flares, open_challenge, open_link, play_flare, reload, store_best,
  store_voyage, visit,
}
import ./rules/challenge { Challenge }
import ./rules/link { query_for }
import ./rules/samples { cells, comet, comet_with, my_spots }

with test_tabs

test "a challenge is offered with its total, and opening it keeps nothing" {
  tab = open_challenge(comet, :phone)
  expect tab.texts(css(".challenge, .go"))
    == ["Comet scored 534 of 600.", "Play voyage 4242 against Comet"]
  expect tab.count(css(".replay, .hint, .damaged")) == 0 and tab.stored_keys(:local).is_empty()

  visit(
    tab,
    "/?{query_for(Challenge { ..comet, name: "", is_practice: true, is_replay: true })}#top",
  )
  expect tab.texts(css(".challenge"))
    == ["A friend scored 534 of 600, on a replay, with no countdown."]
}

test "a damaged challenge offers its voyage with no rival, and changes nothing that's kept" {
  set_time_limit(5m)
  tab = open_after_flares(4242, :phone, my_spots[..1])
  store_best(tab, 321)
  before = tab.stored_keys(:local).map(key => tab.stored(:local, key))
  visit(tab, "/?voyage=4242")
  expect tab.count(css(".damaged, .challenge")) == 0
  visit(tab, "/?voya")
  expect tab.count(css(".damaged")) == 1 and not tab.has_text(css(".panel"), "Play voyage")

  whole = query_for(comet)
  altered = [
    comet_with(0, cells("H8 H8")),
    comet_with(0, cells("H8 F7")),
    comet_with(5, my_spots[5][..4]),
  ]
  cut = [12, 18, 40, whole.size - 1].map(size => Text(whole.first_bytes(size)))
  for query in altered.map(sent => query_for(sent)) + cut {
    visit(tab, "/?{query}")
    expect tab.is_visible("This challenge is damaged. Ask your friend to send it again.")
    expect tab.is_visible("Play voyage 4242") and not tab.screen().contains("Comet")
    expect tab.stored_keys(:local).map(key => tab.stored(:local, key)) == before
  }

  tab.click("Play voyage 4242")
  tab.click("Replace it")
  play_flare(tab, [])
  expect tab.count(css(".contest, .rival-crew")) == 0
}

test "a voyage that isn't started from the challenge has no rival" {
  set_time_limit(3m)
  tab = open_challenge(comet, :phone)
  for label in ["Play voyage 4242 against Comet", "Back to the start", "Play today's voyage"] {
    tab.click(label)
  }

  play_flare(tab, [])
  expect tab.count(css(".contest, .rival-crew")) == 0
}

test "the log's challenge has my spots and my name, which is tidied and remembered" {
  set_time_limit(3m)
  tab = open_link(4242, :phone)
  store_best(tab, 590)
  store_voyage(tab, my_spots, :finished)
  tab.click("Open the log of voyage 4242")
  expect copy_link(tab) == "/?{query_for(Challenge { ..comet, name: "" })}"
  tab.type("Your name", "Commander Halley Hale-Bopp")
  expect copy_link(tab) == "/?{query_for(Challenge { ..comet, name: "Commander Halley Hal" })}"
  expect tab.value("Your name") == "Commander Halley Hal"

  tab.type("Your name", " Comet ")
  expect tab.value("Your name") == " Comet "
  reload(tab)
  expect tab.is_visible("Your best voyage: 590 of 600")
  tab.click("Open the log of voyage 4242")
  expect tab.value("Your name") == "Comet" and copy_link(tab) == "/?{query_for(comet)}"
}
