// What fits in a window, from a small phone to a desktop.
import random
import test_tabs { BoundingBox, BrowserTab, css }

import ./helpers {
  brace, click_cell, dose_and_score, open_against_comet, open_briefing, open_challenge, open_link,
  open_shutters, open_warning, open_warning_against_comet, play_flare, play_flares, reload,
  store_voyage, tap,
}
import ./rules/cell { Cell }
import ./rules/challenge { Challenge }
import ./rules/samples { cells, comet, my_spots, other_spots }

with test_tabs

fn is_between_sides(box: BoundingBox, width: Int) -> Bool {
  box.x >= 0.0 and box.x + box.width <= F64(width)
}

// Whether all that matches can be seen whole, with no scrolling, in a window of this size.
fn is_in_view(tab: BrowserTab, selector: Str, width: Int, height: Int) -> Bool {
  tab.bounding_boxes(css(selector)).all(box => {
    is_between_sides(box, width) and box.y >= 0.0 and box.y + box.height <= F64(height)
  })
}

fn is_thumb_sized(button: BoundingBox) -> Bool { button.width >= 44.0 and button.height >= 44.0 }

type PanelPlace = under | beside

test "each shape of window has its own size of deck, with the panel under it or beside it" {
  set_time_limit(3m)
  layouts: List<(Int, Int, F64, PanelPlace)> = [
    (320, 568, 320.0, :under),
    (390, 760, 390.0, :under),
    (570, 570, 376.0, :under),
    (640, 600, 396.0, :under),
    (683, 650, 429.0, :under),
    (768, 1024, 676.0, :under),
    (660, 330, 304.0, :beside),
    (844, 390, 372.0, :beside),
    (800, 600, 444.0, :beside),
    (960, 940, 488.0, :beside),
    (1280, 720, 704.0, :beside),
  ]

  tab = open_warning(4242, :desktop)
  for (width, height, deck_width, place) in layouts {
    tab.resize(width, height)
    (deck, panel) = (tab.bounding_box(css("#deck")), tab.bounding_box(css(".panel")))
    expect (width, height, deck.width.round()) == (width, height, deck_width)
    expect match place {
      :under => panel.y >= deck.y + deck.height
      :beside => panel.x >= deck.x + deck.width
    }
  }
}

// The windows that README.md promises

// The corners of the range that README.md promises, and sizes from all over it. Most are small,
// since that's where it's tight.
fn promised_windows(seed: Int) -> List<(Int, Int)> {
  var windows: List<(Int, Int)> = [
    (570, 570), (570, 1000), (660, 330), (660, 569), (1000, 999), (1400, 330), (640, 600),
  ]
  var rng = random.new(seed)
  while windows.size < 40 {
    (width, height) = (570 + rng.below(400), 330 + rng.below(600))
    if width >= 660 or height >= 570 { windows.push((width, height)) }
  }

  windows
}

fn is_playable(tab: BrowserTab, width: Int, height: Int) -> Bool {
  least_deck = if width >= 570 and height >= 570 { 350.0 } else { 300.0 }
  tab.bounding_box(css("#deck")).width >= least_deck
    and tab.bounding_boxes(css(".back, .go")).all(button => is_thumb_sized(button))
    and is_in_view(tab, "#deck, .countdown, .back, .go", width, height)
}

test "in a small, wide window, the last flare can be played without scrolling" {
  set_time_limit(3m)
  (width, height) = each((683, 650), (640, 600), (577, 570), (667, 331))
  tab = open_warning_against_comet(flare: 6, :phone)
  tab.resize(width, height)
  expect tab.count(css(".back")) == 5 and is_playable(tab, width, height)
  for cell in cells("E8 H13 D8 H5 F6 F7") { click_cell(tab, cell) }
  tab.click("Send Biscuit back to F6")
  expect is_playable(tab, width, height)
  brace(tab)
  expect dose_and_score(tab) == ("155.6", "100")
}

test "a warning can be played in any window that's promised, with its longest title and notice" {
  set_time_limit(3m)
  level_index = each(1, 5)
  tab = open_warning_against_comet(flare: level_index + 1, :phone)
  tab.press("{my_spots[level_index].size}")
  click_cell(tab, Cell(8, 8))
  expect tab.has_text(css(".notice"), "can't stand there")
  too_tight = promised_windows(seed: level_index).filter(((width, height)) => {
    tab.resize(width, height)
    not is_playable(tab, width, height)
  })

  expect too_tight == []
}

// What spills off the left can't be scrolled to, so it doesn't count as overflow.
fn runs_off_a_side(tab: BrowserTab, width: Int) -> Bool {
  tab.overflows_horizontally(css("html, .panel, .ledger, .panel button"))
    or tab.bounding_boxes(css("#deck, .overlay *, .panel"))
      .any(box => not is_between_sides(box, width))
}

test "no screen runs off either side of any window that's promised" {
  set_time_limit(5m)
  tab = open_challenge(comet, :phone)
  store_voyage(tab, my_spots[..5], :briefing)
  ways_on = [
    "Bring Comet into your voyage",
    "Open the shutters",
    "Brace now",
    "Finish the voyage",
    "Back to the start",
  ]

  for seed, label in ways_on {
    too_tight = promised_windows(seed).filter(((width, height)) => {
      tab.resize(width, height)
      runs_off_a_side(tab, width)
    })

    expect (label, too_tight) == (label, [])
    match label {
      "Open the shutters" => open_shutters(tab)
      "Brace now" => brace(tab)
      else => tab.click(label)
    }
  }
}

// Phones

test "on a small phone, the deck and its controls are on the screen together" {
  tab = open_link(1, :desktop)
  tab.resize(360, 700)
  expect not tab.overflows_horizontally(css("html"))
  tab.click("Play voyage 1")
  open_shutters(tab)
  expect tab.is_visible("Brace now") and is_in_view(tab, "#deck, .go", 360, 700)
  brace(tab)
  expect not tab.overflows_horizontally(css("html, .ledger"))
}

test "on a phone, five back buttons stay in view and in place" {
  set_time_limit(3m)
  tab = open_warning_against_comet(flare: 6, :phone)
  controls = css("#deck, .roster button, .go")
  before = tab.bounding_boxes(controls)
  expect before.size == 12 and tab.is_visible(css(".countdown"))
  expect is_in_view(tab, "#deck, .countdown, .roster button, .go", 390, 760)

  portraits = tab.bounding_boxes(css(".roster button:not(.back)"))
  for member, box in tab.bounding_boxes(css(".back")) {
    expect is_thumb_sized(box)
    expect box.x == portraits[member].x and box.y >= portraits[member].y + portraits[member].height
  }

  for cell in cells("E8 H13 D8 H5 F6 F7") {
    tap(tab, cell.center())
    expect tab.bounding_boxes(controls) == before
  }

  tab.tap("Send Biscuit back to F6")
  expect tab.texts(css(".notice")) == ["Biscuit runs back to F6."]
  expect tab.bounding_boxes(controls) == before
}

test "the back buttons leave room for the rest on a smaller phone, upright or on its side" {
  set_time_limit(3m)
  tab = open_warning_against_comet(flare: 6, :phone)
  for cell in cells("H13 G13 H10 K12 L11") { click_cell(tab, cell) }
  for member, cell in cells("E8 D8 H5 F6 F7") {
    tab.press("{member + 1}")
    click_cell(tab, cell)
  }

  expect tab.texts(css(".back")) == ["H13", "G13", "H10", "K12", "L11"]
  for (width, height) in [(360, 700), (320, 640), (844, 390)] {
    tab.resize(width, height)
    expect not tab.overflows_horizontally(css("html, .back"))
    expect is_in_view(tab, "#deck, .back, .go", width, height)
  }
}

fn expect_sums_beside_e8(tab: BrowserTab) {
  tap(tab, cells("E8")[0].center())
  expect tab.texts(css(".probe h3, .probe header b")) == ["Dose in E8", "25.2"]
  tile_and_sums = "#deck, .probe header, .probe li"
  expect tab.bounding_boxes(css(tile_and_sums)).size == 6
    and is_in_view(tab, tile_and_sums, 390, 760)
}

test "on a phone, a tapped tile and its sums are in view together, in the results and the log" {
  set_time_limit(10m)
  tab = open_against_comet(:phone)
  play_flares(tab, my_spots[..5])
  play_flare(tab, my_spots[5])
  expect_sums_beside_e8(tab)
  expect tab.texts(css(".go")) == ["Finish the voyage"] and is_in_view(tab, ".go", 390, 760)
  tab.click("Finish the voyage")
  expect_sums_beside_e8(tab)
}

test "the widest name fits the first screen, the results and the log of a narrow phone" {
  set_time_limit(3m)
  name = "W".repeat(20)
  tab = open_challenge(Challenge { ..comet, name, is_practice: true, is_replay: true }, :phone)
  tab.resize(320, 640)
  store_voyage(tab, other_spots[..5], :struck(other_spots[5]))
  for label in ["Bring {name} into your voyage", "Finish the voyage", "Back to the start"] {
    tab.click(label)
    expect not tab.overflows_horizontally(css("html, .panel, .panel > button, .panel p, .ledger"))
  }
}

test "the largest number fits the first screen of a narrow phone" {
  tab = open_briefing(Int.max_value(), :desktop)
  reload(tab)
  tab.resize(320, 640)
  expect tab.texts(css(".go")) == ["Continue voyage {Int.max_value()} at flare 1"]
  expect not tab.overflows_horizontally(css("html, .panel, .panel > button"))
}

test "a short, narrow window cuts off none of the results" {
  tab = open_warning(1, :desktop)
  brace(tab)
  tab.resize(568, 320)
  expect not tab.overflows_horizontally(css("html, .panel, .ledger"))
}

test "the results fit a window of any shape that's at least 320 pixels wide" {
  set_time_limit(2m)
  tab = open_warning(1, :desktop)
  brace(tab)
  var too_tight = List<Text>()
  for width in [320, 480, 576, 577, 900] {
    for height in [200, 320, 480, 900] {
      tab.resize(width, height)
      if tab.overflows_horizontally(css("html, .panel, .ledger")) {
        too_tight.push("{width} by {height}")
      }
    }
  }

  expect too_tight == []
}
