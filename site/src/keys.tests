import test_tabs { BrowserTab, css, role, wait }

import ./helpers { brace, expect_crew_in, open_briefing, open_page, open_warning, point_at }
import ./rules/cell { Cell }

with test_tabs

fn press_all(tab: BrowserTab, keys: Str) {
  for key in keys.words() { tab.press(key) }
}

test "a flare can be played from start to finish by keyboard" {
  tab = open_briefing(1, :desktop)
  tab.press("enter")
  wait(1s)
  press_all(tab, "2 down down enter up left left left left enter")
  expect_crew_in(tab, [Cell(-4, 1), Cell(0, 2)])
  press_all(tab, "n b")
  wait(2s)
  expect tab.texts(css(".figures dd")) == ["29.8", "29.8", "100"]

  // From C8, the probe goes by D8 and E8, and then jumps a tank.
  press_all(tab, "right right right")
  expect tab.texts(css(".probe h3")) == ["Dose in H8"]
  press_all(tab, "n n")
  expect tab.is_visible("Flare 2 of 6") and tab.is_focused("Open the shutters")
}

test "no key moves anyone, or goes on, before or after the warning" {
  tab = open_briefing(1, :desktop)
  start = [Cell(4, -5), Cell(4, 0)]

  // At each Enter the cursor is on a free cell: G9, then H7, and then C7.
  tab.focus(css("#deck"))
  press_all(tab, "down enter b n")
  tab.click("Open the shutters")
  press_all(tab, "right enter b n")
  wait(10750ms)
  press_all(tab, "enter b n")
  expect tab.texts(role(:timer)) == ["Flare!"]
  wait(2s)
  point_at(tab, Cell(-4, 0))
  press_all(tab, "enter b")
  expect_crew_in(tab, start)
  expect tab.is_visible("Flare 1 of 6") and tab.is_visible("Next flare")
}

test "the cursor stops at the hull, and a number with no crew member does nothing" {
  tab = open_warning(1, :desktop)
  press_all(tab, "5 up up up up up up up up enter")
  expect_crew_in(tab, [Cell(0, -6)])
}

test "the keys still work after someone is selected by their button" {
  tab = open_warning(1, :desktop)
  tab.click("Bolt")
  press_all(tab, "right enter")
  expect tab.is_visible("Bolt runs to H7.")
}

test "the first screen's deck can be probed, but not played" {
  tab = open_page("/", :desktop)
  before = tab.attribute(css("#deck"), "aria-label")
  expect tab.texts(css(".probe h3")) == ["Dose in G8"]
  tab.focus(css("#deck"))
  press_all(tab, "left enter b n")
  expect tab.texts(css(".probe h3")) != ["Dose in G8"]
  expect tab.attribute(css("#deck"), "aria-label") == before
  expect tab.is_visible("Play today's voyage")
}

test "the probe isn't stuck on a tile that's alone in its row and column" {
  tab = open_warning(1511, :desktop)
  brace(tab)
  point_at(tab, Cell(6, -2))
  expect tab.texts(css(".probe h3")) == ["Dose in M5"]
  press_all(tab, "up down left")
  expect tab.texts(css(".probe h3")) == ["Dose in L4"]
  press_all(tab, "right")
  expect tab.texts(css(".probe h3")) == ["Dose in M5"]
}

test "the keys still work after the alarm is muted" {
  tab = open_warning(1, :desktop)
  tab.click("Mute")
  press_all(tab, "right enter")
  expect tab.texts(css(".notice")) == ["Vega runs to H7."]
  expect tab.attribute("Mute", "aria-pressed") == "true"
}

test "no click beside the deck takes the keys away during the warning" {
  set_time_limit(3m)
  tab = open_warning(1, :desktop)
  staying = css(`.panel :is(h1, h2, p, button:not(.go, [aria-label="Back to the start"]))`)
  for box in tab.bounding_boxes(staying) {
    tab.point_at(css("main"), box.x + box.width / 2.0, box.y + box.height / 2.0)
    for (key, name) in [("1", "Vega"), ("2", "Bolt")] {
      tab.pointer_down()
      tab.pointer_up()
      tab.press(key)
      expect tab.texts(css(".notice")) == ["Where should {name} go?"]
    }
  }
}

test "during the warning, Enter presses the button that has the focus, or else hides someone" {
  tab = open_warning(1, :desktop)
  tab.press("right")
  tab.press_in("Mute", "enter")
  expect tab.attribute("Mute", "aria-pressed") == "true"
  tab.click(role(:timer))
  tab.press("enter")
  expect tab.texts(css(".notice")) == ["Vega runs to H7."]
}

test "N still goes on if time ran out while a button had the focus" {
  tab = open_warning(1, :desktop)
  tab.focus("Brace now")
  wait(13s)
  tab.press("n")
  expect tab.texts(css("hgroup p")) == ["Flare 2 of 6"]
}

test "once the flare strikes, a number doesn't ask where someone should go" {
  tab = open_warning(1, :desktop)
  press_all(tab, "b 2")
  expect tab.texts(css(".notice")) == ["Hold on tight!"]
}

test "no key changes what the panel says during the strike" {
  tab = open_warning(1, :desktop)
  tab.press("b")
  before = tab.screen()
  for key in "left right up down enter u b n 1 2 3 4 5".words() {
    tab.press(key)
    expect tab.screen() == before
  }
}
