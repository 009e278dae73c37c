// When the home button and a reload ask first.
import test_tabs { css, role }

import ./helpers {
  brace, continue_at, copy_link, first_try, open_link, open_shutters, open_warning, play_flares,
  reload, start_practice, store_voyage, voyage_json, voyage_key,
}
import ./rules/bookmark { Attempt }
import ./rules/challenge { Challenge }
import ./rules/link { query_for }
import ./rules/samples { comet, my_spots }

with test_tabs

test "leaving a voyage part way asks first, if the browser won't store it" {
  tab = open_warning(1, :desktop)
  tab.set_storage_full(true)
  brace(tab)
  tab.click("Back to the start")
  tab.click("Stay")
  tab.click("Next flare")
  tab.click("Back to the start")
  tab.click("Leave")
  tab.click("Play voyage 1")
  expect tab.is_visible("Flare 1 of 6")
}

test "if the browser won't store anything, a reload asks once there are scores to lose" {
  set_time_limit(3m)
  tab = open_link(1, :desktop)
  tab.set_storage_full(true)
  tab.click("Play voyage 1")
  open_shutters(tab)
  tab.reload()
  expect tab.browser_messages().is_empty()

  // These stop at the results, the next briefing, the next warning and the first screen.
  routes: List<(List<Text>, Size)> = [
    ([], 1),
    (["Next flare"], 1),
    (["Next flare", "Open the shutters"], 1),
    (["Back to the start", "Leave"], 0),
  ]

  (clicks, questions) = routes[each(0..routes.size)]
  tab.set_frame_rate(4)
  tab.click("Play voyage 1")
  open_shutters(tab)
  brace(tab)
  for label in clicks { tab.click(label) }
  tab.reload()
  expect tab.browser_messages() == List.filled(questions, Text("Leave site?"))
}

test "the home button and a reload ask before they lose a log, and don't if it's kept" {
  set_time_limit(10m)
  is_full = each(true, false)
  tab = open_link(4242, :phone)
  tab.set_storage_full(is_full)
  start_practice(tab, "Play voyage 4242")
  play_flares(tab, my_spots)
  tab.click("Back to the start")
  expect tab.is_visible("Leave this voyage?") == is_full
  tab.click(if is_full { "Stay" } else { "Open the log of voyage 4242" })
  expect tab.texts(css(".total")) == ["534 of 600"]
  expect copy_link(tab) == "/?{query_for(Challenge { ..comet, name: "", is_practice: true })}"
  reload(tab)
  expect tab.browser_messages() == if is_full { ["Leave site?"] } else { [] }
  expect tab.is_visible("Open the log of voyage 4242") != is_full
}

type Fate = kept | refused | replaced | replaced_while_frozen

test "on any screen, leaving asks exactly when the scores couldn't be got back" {
  set_time_limit(5m)
  (screens_passed, fate) =
    (each(1..=4), each(Fate.kept, Fate.refused, Fate.replaced, Fate.replaced_while_frozen))
  is_reload = each(true, false)

  // A flare whose voyage is replaced ends by itself, which tabs.tests covers.
  if screens_passed < 4 and fate is :replaced | :replaced_while_frozen { return }
  tab = open_link(4242, :phone)
  store_voyage(tab, my_spots[..4], :struck(my_spots[4]))
  continue_at(tab, 5)
  tab.set_storage_full(fate == :refused)
  for screen in 0..screens_passed {
    if screen == 1 {
      open_shutters(tab)
    } else if screen == 2 {
      brace(tab)
    } else {
      tab.click(css(".go"))
    }
  }

  other = voyage_json([], :briefing, Attempt { ..first_try, number: 7 })
  if fate is :replaced | :replaced_while_frozen {
    tab.hide()
    tab.store(:local, voyage_key, other, is_heard: fate == :replaced)
    tab.show()
  }

  if is_reload { reload(tab) } else { tab.click("Back to the start") }
  has_asked = tab.count(role(:dialog)) > 0 or not tab.browser_messages().is_empty()
  if has_asked and not is_reload { tab.click("Leave") }
  can_get_back = tab.has_text(css(".panel"), "Continue voyage 4242")
    or tab.is_visible("Open the log of voyage 4242")
  expect can_get_back == (fate == :kept) and has_asked != can_get_back
  expect (tab.stored(:local, voyage_key) == other) == (fate is :replaced | :replaced_while_frozen)
}
