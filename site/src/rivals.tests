// Keeping a rival with a voyage, and bringing one into it.
import json
import test_tabs { BrowserTab, css, role, wait }

import ./helpers {
  click_cell, continue_at, expect_crew_in, open_after_flares, open_against_comet, open_briefing,
  open_challenge, open_link, open_shutters, open_warning, play_flare, play_flares, reload,
  start_practice, starting_spots, store_voyage, visit, voyage_key,
}
import ./rules/challenge { Challenge }
import ./rules/link { query_for }
import ./rules/samples { best_spots, cells, comet, my_spots, other_spots }

with test_tabs

fn rivals_figures(tab: BrowserTab) -> List<Text> { tab.texts(css(".rival-crew p")) }

test "a rival who's brought into a timed flare finds it struck, and stays until they're replaced" {
  set_time_limit(3m)
  tab = open_warning(4242, :phone)
  click_cell(tab, cells("G10")[0])
  wait(4250ms)
  expect tab.texts(role(:timer)) == ["6"]
  visit(tab, "/?{query_for(comet)}")
  expect tab.texts(css(".go")) == ["Continue voyage 4242 at flare 1"]
  tab.click("Bring Comet into your voyage")
  expect tab.texts(css(".figures dd")) == ["115.9", "36.7", "51"]
  expect tab.texts(css(".contest b, .manner")) == ["Comet wins the flare"]

  visit(tab, "/?{query_for(Challenge { ..comet, name: "", is_replay: true, crews: best_spots })}")
  continue_at(tab, 1)
  expect rivals_figures(tab) == ["Comet's crew: dose 46.3, score 94"]
  reload(tab)
  tab.click("Bring A friend into your voyage, in place of Comet")
  expect tab.texts(css(".contest b, .manner"))
    == ["A friend wins the flare", "A friend played on a replay."]
  visit(tab, "/")
  continue_at(tab, 1)
  expect rivals_figures(tab) == ["A friend's crew: dose 36.7, score 100"]
}

test "a rival who's brought into a practice warning is hidden, and the crew can still move" {
  set_time_limit(3m)
  tab = open_link(4242, :phone)
  start_practice(tab, "Play voyage 4242")
  open_shutters(tab)
  visit(tab, "/?{query_for(comet)}")
  tab.click("Bring Comet into your voyage")
  click_cell(tab, cells("G10")[0])
  expect_crew_in(tab, cells("G10 H12"))
  expect rivals_figures(tab) == []
}

// Two flares, just as they were stored before there were rivals.
const kept_before_rivals =
  `{"attempt":{"number":4242,"is_practice":false,"is_replay":false,"is_record":false},`
    + `"logged":[[{"column":0,"row":3},{"column":1,"row":1}],`
    + `[{"column":-1,"row":-3},{"column":4,"row":0},{"column":3,"row":-3}]],"stage":"briefing"}`

test "a voyage continues with no rival if only its rival is damaged, or if it's an older one" {
  set_time_limit(10m)
  tab = open_against_comet(:phone)
  play_flares(tab, other_spots[..2])
  kept = tab.stored(:local, voyage_key) else ""

  // This moves Comet's Bolt from L6 to H8, where their Vega is.
  shared = kept.replace(`{"column":5,"row":-1}`, `{"column":1,"row":1}`)
  tab.store(:local, voyage_key, each(shared, kept_before_rivals), is_heard: false)
  visit(tab, "/")
  continue_at(tab, 3)
  play_flare(tab, [])
  expect rivals_figures(tab) == []
  tab.click("Next flare")
  play_flares(tab, [[], [], []])
  expect tab.texts(css(".flares tbody tr > :last-child")) == ["100", "95", "0", "0", "0", "0"]
}

test "a kept rival who can't be read, or who's from another voyage, is all that's dropped" {
  set_time_limit(3m)
  tab = open_against_comet(:phone)
  play_flare(tab, other_spots[0])
  kept = tab.stored(:local, voyage_key) else ""
  elsewhere = Challenge { ..comet, number: 7, crews: starting_spots(7, flares: 6) }
  unreadable: List<Text> = ["5", `{"name":[]}`, `{"name":"\ud800","number":1e999}`]
  for rival in unreadable + [json.encode(elsewhere), json.encode(comet)] {
    tab.store(:local, voyage_key, kept.replace(json.encode(comet), rival), is_heard: false)
    visit(tab, "/")
    continue_at(tab, 1)
    expect tab.texts(css(".figures dd")).last() == "100"
    expect rivals_figures(tab).is_empty() == (rival != json.encode(comet))
  }
}

test "a rival that one tab brings in isn't lost to another that was playing" {
  set_time_limit(3m)
  first = open_briefing(4242, :phone)
  open_challenge(comet, :phone).click("Bring Comet into your voyage")
  expect first.is_visible("The game has moved to another tab.")
  continue_at(first, 1)
  play_flare(first, [])
  expect rivals_figures(first) == ["Comet's crew: dose 46.3, score 94"]
}

test "a rival isn't brought into another voyage, even one that this tab hadn't heard of" {
  set_time_limit(3m)
  tab = open_briefing(4242, :phone)
  visit(tab, "/?{query_for(comet)}")
  other = (tab.stored(:local, voyage_key) else "").replace("4242", "7")
  tab.store(:local, voyage_key, other, is_heard: false)
  tab.click("Bring Comet into your voyage")
  expect tab.stored(:local, voyage_key) == other
    and not tab.is_visible("Bring Comet into your voyage")
  expect tab.texts(css(".go")) == ["Continue voyage 7 at flare 1"]
}

test "a rival that the browser won't store doesn't cost the kept voyage" {
  set_time_limit(3m)
  tab = open_after_flares(4242, :phone, my_spots[..1])
  visit(tab, "/?{query_for(comet)}")
  tab.set_storage_full(true)
  tab.click("Bring Comet into your voyage")
  reload(tab)
  expect tab.texts(css(".go")) == ["Continue voyage 4242 at flare 2"]
}

test "a rival who's brought into a log doesn't make it a record, even if the best has been lost" {
  tab = open_challenge(comet, :phone)
  store_voyage(tab, other_spots, :finished)
  tab.click("Bring Comet into your voyage")
  expect tab.texts(css(".total, .badge")) == ["534 of 600"]
}
