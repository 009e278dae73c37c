// What the page's tests share.
import json
import test_tabs { BrowserTab, TestColor, becomes_true, css, open_tab, role, wait }

import ./rules/bookmark { Attempt, Bookmark, Stage }
import ./rules/cell { Cell }
import ./rules/challenge { Challenge }
import ./rules/link { query_for }
import ./rules/samples { comet, my_spots }
import ./rules/shipyard { build_round }
import ./rules/vector { Vector }

// The deck

pub const water_color = TestColor { r: 42, g: 169, b: 224, a: 255 }

// Where a spot on the deck is on the canvas, which shows 18.4 meters with the ship in the middle.
pub fn pixel_of(tab: BrowserTab, spot: Vector) -> Vector {
  spot.plus(Vector(9.2, 9.2)).times(tab.bounding_box(css("#deck")).width / 18.4)
}

pub fn color_at(tab: BrowserTab, spot: Vector) -> TestColor {
  pixel = pixel_of(tab, spot)
  tab.color_at(css("#deck"), pixel.x, pixel.y)
}

pub fn point_at(tab: BrowserTab, cell: Cell) {
  pixel = pixel_of(tab, cell.center())
  tab.point_at(css("#deck"), pixel.x, pixel.y)
}

pub fn drag(tab: BrowserTab, from: Cell, to: Cell) {
  point_at(tab, from)
  tab.pointer_down()
  point_at(tab, to)
  tab.pointer_up()
}

pub fn click_cell(tab: BrowserTab, cell: Cell) { drag(tab, cell, cell) }

pub fn touch(tab: BrowserTab, cell: Cell, finger: Int = 1) {
  pixel = pixel_of(tab, cell.center())
  tab.finger_down(css("#deck"), pixel.x, pixel.y, finger)
}

pub fn tap(tab: BrowserTab, spot: Vector) {
  pixel = pixel_of(tab, spot)
  tab.finger_down(css("#deck"), pixel.x, pixel.y)
  tab.finger_up()
}

// The canvas's label says where everyone is, as in "Vega is in G7."
pub fn expect_crew_in(tab: BrowserTab, cells: [Cell]) {
  label = tab.attribute(css("#deck"), "aria-label") else ""
  for member, cell in cells {
    expect label.contains(
      "{["Vega", "Bolt", "Zib", "Juno", "Biscuit"][member]} is in {cell.name()}."
    )
  }
}

// Those of these cells that have the ring of a rival's face, in either of the places that it goes.
pub fn rivals_cells(tab: BrowserTab, among: [Cell]) -> List<Cell> {
  wait(250ms)
  ring = TestColor { r: 0xff, g: 0x5c, b: 0xf0, a: 255 }
  among.filter(cell => {
    [Vector(-0.24, -0.36), Vector(-0.56, 0.1)].any(
      offset => color_at(tab, cell.center().plus(offset)) == ring
    )
  })
}

// Playing

// `offer` is the label of the first screen's button.
pub fn start_practice(tab: BrowserTab, offer: Str) {
  tab.click("Practice with no countdown")
  tab.click(offer)
}

pub fn open_shutters(tab: BrowserTab) {
  tab.click("Open the shutters")
  expect becomes_true(1s, () => not tab.is_disabled("Brace now"))
}

pub fn brace(tab: BrowserTab) {
  tab.click("Brace now")
  wait(2s)
}

pub type Exit = reload | home

pub fn leave_unasked(tab: BrowserTab, exit: Exit) {
  match exit {
    :reload => reload(tab)
    :home => tab.click("Back to the start")
  }

  expect tab.browser_messages().is_empty() and tab.count(role(:dialog)) == 0
}

pub fn continue_at(tab: BrowserTab, flare: Int) {
  tab.click("Continue voyage 4242 at flare {flare}")
}

// Goes from a briefing to its results.
pub fn play_flare(tab: BrowserTab, spots: [Cell]) {
  open_shutters(tab)
  for spot in spots { click_cell(tab, spot) }
  brace(tab)
}

// Goes from a briefing to the one after these flares, or to the log.
pub fn play_flares(tab: BrowserTab, flares: [List<Cell>]) {
  for spots in flares {
    play_flare(tab, spots)
    tab.click(css(".go"))
  }
}

pub fn selected_name(tab: BrowserTab) -> Text {
  tab.texts(css(`.roster [aria-pressed="true"]`)).join(" and ")
}

pub fn dose_and_score(tab: BrowserTab) -> (Text, Text) {
  figures = tab.texts(css(".figures dd"))
  (figures[0], figures[2])
}

// Copies the log's challenge, and returns its link's path and query.
pub fn copy_link(tab: BrowserTab) -> Text {
  tab.click("Copy a challenge for a friend")
  "/{(tab.copied() else "").cut_last('/').1 else ""}"
}

// Storage

// The tests have their own copy of each key, so they notice if the page changes one.
pub const settings_key = "safest-spot"
pub const voyage_key = "safest-spot-voyage"
pub const seen_key = "safest-spot-seen"

pub const first_try = Attempt { number: 4242, is_practice: false, is_replay: false }

pub fn voyage_json(logged: [List<Cell>], stage: Stage, attempt: Attempt = first_try) -> Text {
  json.encode(Bookmark { attempt, logged, stage })
}

// Keeps a timed first try at voyage 4242, without taking the time to play it.
pub fn store_voyage(tab: BrowserTab, logged: [List<Cell>], stage: Stage, is_heard: Bool = true) {
  tab.store(:local, voyage_key, voyage_json(logged, stage), is_heard)
}

pub fn store_best(tab: BrowserTab, total: Int, is_heard: Bool = true) {
  tab.store(:local, settings_key, "\{\"best_total\":{total}}", is_heard)
}

// The spots of a crew who never move, in a voyage's first flares.
pub fn starting_spots(voyage: Int, flares: Size) -> List<List<Cell>> {
  List.filled_by(flares, index => build_round(voyage, index).crew)
}

// Opening a tab

// A desktop's window is 1280 by 800. A phone's is 390 by 760, and is quicker to draw.
pub type Device = desktop | phone

pub fn open_page(address: Str, device: Device) -> BrowserTab {
  tab = open_tab(address)

  // Fewer frames make the tests quicker.
  tab.set_frame_rate(4)
  if device == :phone { tab.resize(390, 760) }
  tab
}

pub fn reload(tab: BrowserTab) {
  tab.reload()
  tab.set_frame_rate(4)
}

pub fn visit(tab: BrowserTab, address: Str) {
  tab.visit(address)
  tab.set_frame_rate(4)
}

// The first screen, from a link to this voyage.
pub fn open_link(voyage: Int, device: Device) -> BrowserTab {
  open_page("/?voyage={voyage}", device)
}

// The first briefing of a timed voyage.
pub fn open_briefing(voyage: Int, device: Device) -> BrowserTab {
  tab = open_link(voyage, device)
  tab.click("Play voyage {voyage}")
  tab
}

// The first deck of a timed voyage, just as its warning begins.
pub fn open_warning(voyage: Int, device: Device) -> BrowserTab {
  tab = open_briefing(voyage, device)
  open_shutters(tab)
  tab
}

// A timed voyage at the briefing that follows these flares, or at its log.
pub fn open_after_flares(voyage: Int, device: Device, flares: [List<Cell>]) -> BrowserTab {
  tab = open_briefing(voyage, device)
  play_flares(tab, flares)
  tab
}

// The first screen, from this challenge's link.
pub fn open_challenge(sent: Challenge, device: Device) -> BrowserTab {
  open_page("/?{query_for(sent)}", device)
}

// The first briefing of Comet's challenge, which is voyage 4242.
pub fn open_against_comet(device: Device) -> BrowserTab {
  tab = open_challenge(comet, device)
  tab.click("Play voyage 4242 against Comet")
  tab
}

// A warning in Comet's challenge. The flares before it are logged with the owner's spots.
pub fn open_warning_against_comet(flare: Size, device: Device) -> BrowserTab {
  tab = open_challenge(comet, device)
  store_voyage(tab, my_spots[..flare - 1], :briefing)
  tab.click("Bring Comet into your voyage")
  open_shutters(tab)
  tab
}
