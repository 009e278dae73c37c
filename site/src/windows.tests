// Small windows, and phones on their sides.
import random
import test_tabs { BrowserTab, css }

import ./helpers {
  brace, click_cell, dose_and_score, open_challenge, open_shutters, open_warning,
  open_warning_against_comet, store_voyage,
}
import ./rules/cell { Cell }
import ./rules/samples { cells, comet, my_spots }

with test_tabs

// The corners of the range that README.md promises, and sizes from all over it. Most are small,
// since that's where it's tight.
fn promised_windows(seed: Int) -> List<(Int, Int)> {
  var windows: List<(Int, Int)> = [
    (570, 570), (570, 1000), (660, 330), (660, 569), (1000, 999), (1400, 330), (640, 600),
  ]
  var rng = random.new(seed)
  while windows.size < 40 {
    (width, height) = (570 + rng.below(400), 330 + rng.below(600))
    if width >= 660 or height >= 570 { windows.push((width, height)) }
  }

  windows
}

fn is_playable(tab: BrowserTab, width: Int, height: Int) -> Bool {
  least_deck = if width >= 570 and height >= 570 { 350.0 } else { 300.0 }
  boxes = tab.bounding_boxes(css("#deck, .countdown, .back, .go"))
  [deck, _, ..] = boxes else return false
  deck.width >= least_deck
    and boxes[2..].all(button => button.width >= 44.0 and button.height >= 44.0)
    and boxes.all(box => box.x >= 0.0 and box.x + box.width <= F64(width))
    and boxes.all(box => box.y >= 0.0 and box.y + box.height <= F64(height))
}

test "in a small, wide window, the last flare can be played without scrolling" {
  set_time_limit(3m)
  (width, height) = each((683, 650), (640, 600), (577, 570), (667, 331))
  tab = open_warning_against_comet(flare: 6, :phone)
  tab.resize(width, height)
  expect tab.count(css(".back")) == 5 and is_playable(tab, width, height)
  for cell in cells("E8 H13 D8 H5 F6 F7") { click_cell(tab, cell) }
  tab.click("Send Biscuit back to F6")
  expect is_playable(tab, width, height)
  brace(tab)
  expect dose_and_score(tab) == ("155.6", "100")
}

test "a warning can be played in any window that's promised, with its longest title and notice" {
  set_time_limit(3m)
  level_index = each(1, 5)
  tab = open_warning_against_comet(flare: level_index + 1, :phone)
  tab.press("{my_spots[level_index].size}")
  click_cell(tab, Cell(8, 8))
  expect tab.has_text(css(".notice"), "can't stand there")
  too_tight = promised_windows(seed: level_index).filter(((width, height)) => {
    tab.resize(width, height)
    not is_playable(tab, width, height)
  })

  expect too_tight == []
}

// What spills off the left can't be scrolled to, so it doesn't count as overflow.
fn runs_off_a_side(tab: BrowserTab, width: Int) -> Bool {
  tab.overflows_horizontally(css("html, .panel, .ledger, .panel button"))
    or tab.bounding_boxes(css("#deck, .overlay *, .panel"))
      .any(box => box.x < 0.0 or box.x + box.width > F64(width))
}

test "no screen runs off either side of any window that's promised" {
  set_time_limit(5m)
  tab = open_challenge(comet, :phone)
  store_voyage(tab, my_spots[..5], :briefing)
  ways_on = [
    "Bring Comet into your voyage",
    "Open the shutters",
    "Brace now",
    "Finish the voyage",
    "Back to the start",
  ]

  for seed, label in ways_on {
    too_tight = promised_windows(seed).filter(((width, height)) => {
      tab.resize(width, height)
      runs_off_a_side(tab, width)
    })

    expect (label, too_tight) == (label, [])
    match label {
      "Open the shutters" => open_shutters(tab)
      "Brace now" => brace(tab)
      else => tab.click(label)
    }
  }
}

type PanelPlace = under | beside

test "each shape of window has its own size of deck, with the panel under it or beside it" {
  set_time_limit(3m)
  layouts: List<(Int, Int, F64, PanelPlace)> = [
    (320, 568, 320.0, :under),
    (390, 760, 390.0, :under),
    (570, 570, 376.0, :under),
    (640, 600, 396.0, :under),
    (683, 650, 429.0, :under),
    (768, 1024, 676.0, :under),
    (660, 330, 304.0, :beside),
    (844, 390, 372.0, :beside),
    (800, 600, 444.0, :beside),
    (960, 940, 488.0, :beside),
    (1280, 720, 704.0, :beside),
  ]

  tab = open_warning(4242, :desktop)
  for (width, height, deck_width, place) in layouts {
    tab.resize(width, height)
    (deck, panel) = (tab.bounding_box(css("#deck")), tab.bounding_box(css(".panel")))
    expect (width, height, deck.width.round()) == (width, height, deck_width)
    expect match place {
      :under => panel.y >= deck.y + deck.height
      :beside => panel.x >= deck.x + deck.width
    }
  }
}
