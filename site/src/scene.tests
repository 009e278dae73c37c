import test_tabs { BrowserTab, TestColor, wait }

import ./helpers {
  brace, click_cell, color_at, open_against_comet, open_page, open_shutters, open_warning, point_at,
  rivals_cells, store_voyage, visit, water_color,
}
import ./lettering { Ink, Sign, Stencil, read_number }
import ./rules/cell { Cell }
import ./rules/link { query_for }
import ./rules/round { Round }
import ./rules/samples { comet, my_spots, other_spots }
import ./rules/shipyard
import ./rules/tank { Tank }
import ./rules/vector { Vector }

with test_tabs

const first = shipyard.build_round(1, 0)
const best = first.outcome().best
const mint = TestColor { r: 0x5d, g: 0xff, b: 0xb5, a: 255 }
const black = Ink { r: 0x0a, g: 0x0e, b: 0x22, leeway: 130 }
const white = Ink { r: 255, g: 255, b: 255, leeway: 130 }

// Reads a dose back from a color, by how its red and green compare with the legend's six stops.
fn dose_shown(color: TestColor) -> Int {
  stops = [26, 92, 184, 294, 394, 475]
  sum = color.r + color.g
  band = stops[1..5].count(stop => stop <= sum)
  band * 200 + (sum - stops[band]) * 200 / (stops[band + 1] - stops[band])
}

fn left_edge(cell: Cell) -> Vector { cell.center().plus(Vector(-0.45, 0.1)) }

// Two points, just inside and just outside a tank's edge, on a side that has no glint or bubbles.
fn astride_edge(tank: Tank) -> List<Vector> {
  (direction, wet, dry) = match tank.shape {
    :round(radius) => (Vector.toward(225.0), radius - 0.09, radius + 0.09)
    :hollow(_, hole) => (Vector.toward(200.0), hole + 0.09, hole - 0.09)
    :slanted(axis, length, _) => (axis, length / 2.0 - 0.09, length / 2.0 + 0.09)
  }

  [wet, dry].map(distance => tank.center.plus(direction.times(distance)))
}

test "every shape of tank is drawn just where the rules have its water" {
  set_time_limit(2m)
  tab = open_page("/", :desktop)

  // The probe's rays cross no tank from this corner.
  point_at(tab, Cell(-4, -5))
  wait(500ms)
  for tank in shipyard.solved_example().deck.tanks {
    expect astride_edge(tank).map(spot => color_at(tab, spot) == water_color) == [true, false]
  }
}

test "nothing gives the answer away during the warning" {
  tab = open_warning(1, :desktop)
  wait(250ms)
  for cell in best {
    expect color_at(tab, left_edge(cell)) != mint
    floor = color_at(tab, cell.center().plus(Vector(0.0, 0.27)))
    expect floor == TestColor { r: 0x32, g: 0x3d, b: 0x69, a: 255 }
  }
}

// The free cells that neither the crew nor the probe's rays cover, with the probe in this cell.
fn cells_in_view(round: Round, probe: Cell) -> List<Cell> {
  round.deck.free_cells().filter(cell => {
    offset = cell.center().minus(probe.center())
    is_on_a_ray = round.deck.beams.any(beam => {
      offset.dot(beam.source) >= 0.0 and offset.dot(beam.source.across()).abs() < 0.56
    })

    not is_on_a_ray and not round.crew.has(cell)
  })
}

// Where the map shows: beside a short name, or else below the tile if nothing is drawn there.
fn bare_spot(round: Round, best_spots: [Cell], cell: Cell) -> Vector? {
  is_short = cell.name().size == 2
  below = Cell(cell.column, cell.row + 1)
  if not is_short and (best_spots.has(cell) or (best_spots + round.crew).has(below)) { return none }
  spot = cell.center().plus(if is_short { Vector(-0.325, -0.22) } else { Vector(0.0, 0.5) })
  if round.deck.tanks.all(tank => tank.clearance(spot) > 0.1) { spot } else { none }
}

// Checks the map and the frames against this round, and returns the doses that it read.
fn expect_map(tab: BrowserTab, round: Round, cells: [Cell]) -> List<Int> {
  best_spots = round.outcome().best
  for cell in best_spots + cells {
    expect (color_at(tab, left_edge(cell)) == mint) == best_spots.has(cell)
  }

  // This skips a shadow's edge, where one pixel matters too much.
  var checked = List<Int>()
  for cell in cells {
    spot = bare_spot(round, best_spots, cell) else continue
    dose = round.deck.dose_at(spot)
    around = [0.0, 90.0, 180.0, 270.0].map(bearing => spot.plus(Vector.toward(bearing).times(0.07)))
    if around.any(near => (round.deck.dose_at(near) - dose).abs() > 30) { continue }
    expect (dose_shown(color_at(tab, spot)) - dose).abs() <= 20
    checked.push(dose)
  }

  checked
}

test "the reveal paints the deck by its doses, and frames the best spots" {
  set_time_limit(2m)
  tab = open_warning(1, :desktop)
  brace(tab)
  checked = expect_map(tab, first, first.deck.free_cells().filter(cell => not first.crew.has(cell)))
  expect checked.size >= 30 and checked.any(dose => dose < 200) and checked.any(dose => dose > 900)
}

fn dose_sign(round: Round, cell: Cell) -> Sign {
  ink = if round.deck.dose(cell) > 600 { black } else { white }
  height = if round.deck.dose(cell) >= 995 { 0.43 } else { 0.54 }
  Sign {
    center: cell.center().plus(Vector(0.0, 0.15)),
    height,
    width: if height < 0.5 { 0.84 } else { 0.7 },
    ink,
  }
}

// Sits out the first flare, and samples the last digits of its 70, 71, 72, 63, 64, 65, 76, 67, 78
// and 79. If those were drawn wrong, the suns, the ranks and the other doses would be misread.
fn learn_digits(tab: BrowserTab) -> List<Stencil> {
  lettering.sharpen(tab)
  brace(tab)
  ["C2", "I4", "J3", "D3", "C3", "B3", "E5", "D2", "I5", "D5"].map(name => {
    cell = first.deck.free_cells().first_where(cell => cell.name() == name) else panic("not free")
    lettering.last_digit_stencil(tab, dose_sign(first, cell))
  })
}

// Reads the doses in these cells, every best spot's rank and every sun's strength.
fn expect_numbers(tab: BrowserTab, digits: [Stencil], round: Round, cells: [Cell]) {
  for cell in cells {
    written = read_number(tab, digits, dose_sign(round, cell))
    nearest_unit = (F64(round.deck.dose(cell)) / 10.0).round().to_fixed(0)
    expect "{cell.name()} {written}" == "{cell.name()} {nearest_unit}"
  }

  for index, cell in round.outcome().best {
    corner = cell.center().plus(Vector(0.5, -0.46))
    sign = Sign { center: corner, height: 0.32, width: 0.26, ink: black }
    expect read_number(tab, digits, sign) == "{index + 1}"
  }

  for beam in round.deck.beams {
    height = 0.44 + F64(beam.strength) * 0.0037
    sign = Sign { center: beam.source.times(8.3), height, width: height * 1.44, ink: black }
    expect read_number(tab, digits, sign) == "{beam.strength}"
  }
}

test "every free cell has its dose written on it, and each best spot its rank" {
  set_time_limit(5m)
  tab = open_warning(1, :desktop)
  digits = learn_digits(tab)
  cells = first.deck.free_cells().filter(cell => not first.crew.has(cell))

  // The probe's rays cross several of these doses.
  point_at(tab, Cell(-4, 0))
  wait(250ms)
  expect cells.size == 71 - 2 and cells_in_view(first, Cell(-4, 0)).size <= cells.size - 5
  expect_numbers(tab, digits, first, cells)
}

test "a tile has its name in bright letters during the warning, and above its dose afterward" {
  set_time_limit(5m)
  tab = open_warning(1, :desktop)
  digits = learn_digits(tab)

  // There are no stencils of letters, so this skips the first character.
  (tiles, rows) = (samples.cells("C2 D5 E8 H8"), ["2", "5", "8", "8"])
  for at, cell in tiles {
    center = cell.center().plus(Vector(0.0, -0.25))
    sign = Sign { ..dose_sign(first, cell), center, height: 0.3, width: 0.5 }
    expect read_number(tab, digits, sign)[1..] == rows[at]
  }

  // Bolt is standing in K7.
  tag = Sign { center: Vector(4.0, 0.37), height: 0.28, width: 0.44, ink: white }
  expect read_number(tab, digits, tag)[1..] == "7"

  for label in ["Back to the start", "Play voyage 1", "Replace it"] { tab.click(label) }
  open_shutters(tab)
  point_at(tab, first.crew[0])
  wait(250ms)
  for at, cell in tiles {
    sign = Sign {
      center: cell.center(),
      height: 0.34,
      width: 0.6,
      ink: Ink { ..white, leeway: 240 },
    }

    expect read_number(tab, digits, sign)[1..] == rows[at]
  }
}

// Checks the whole map of a flare that was sat out, and five doses from the least to the most.
fn expect_reveal(tab: BrowserTab, digits: [Stencil], level_index: Size) {
  round = shipyard.build_round(1, level_index)
  point_at(tab, round.crew[0])
  wait(250ms)
  cells = cells_in_view(round, round.crew[0]).sorted_by(cell => round.deck.dose(cell))
  expect expect_map(tab, round, cells).size >= 10
  expect_numbers(tab, digits, round, List.filled_by(5, step => cells[(cells.size - 1) * step / 4]))
}

test "each flare has its own map and numbers, and has them again when it's looked back at" {
  set_time_limit(10m)
  tab = open_warning(1, :desktop)
  digits = learn_digits(tab)
  for index in 1..6 {
    tab.click("Next flare")
    open_shutters(tab)
    brace(tab)
    expect_reveal(tab, digits, index)
  }

  tab.click("Finish the voyage")
  tab.click("Hollow Promises")
  expect_reveal(tab, digits, 2)

  // The second click comes while the first one's map is still being painted.
  tab.click("Crossfire")
  tab.click("First Light")
  expect_reveal(tab, digits, 0)
}

test "each sun is drawn on the side that its beam comes from" {
  tab = open_warning(1, :desktop)
  colors = first.deck.beams.map(beam => {
    color_at(tab, beam.source.times(8.3).plus(Vector(0.0, 0.38)))
  })

  expect colors.map(color => (color.r, color.g, color.b)) == [(255, 197, 61), (255, 126, 182)]
}

test "the rival's crew are drawn once the flare is over, and beside mine on a tile that we share" {
  set_time_limit(5m)
  tab = open_against_comet(:phone)
  lettering.sharpen(tab)
  watched = samples.cells("G10 H8 L6 G5 K7 J4")
  expect rivals_cells(tab, watched) == []
  open_shutters(tab)
  for spot in other_spots[0] { click_cell(tab, spot) }
  expect rivals_cells(tab, watched) == []
  brace(tab)
  expect rivals_cells(tab, watched) == my_spots[0]

  // H8 has my Bolt's screen, and the cheek of Comet's Vega.
  faces = [Vector(1.1, 0.72), Vector(0.78, 1.16)].map(spot => color_at(tab, spot))
  expect faces.map(color => (color.r, color.g, color.b)) == [(0x8f, 0xf3, 0xff), (0xb9, 0x78, 0x4e)]

  for label in ["Next flare", "Open the shutters", "Back to the start"] {
    tab.click(label)
    wait(500ms)
    expect rivals_cells(tab, watched) == []
  }
}

test "no dose is hidden by the probe's rays or by the rival" {
  set_time_limit(10m)
  tab = open_warning(1, :desktop)
  digits = learn_digits(tab)
  visit(tab, "/?{query_for(comet)}")
  sixth = shipyard.build_round(4242, 5)
  store_voyage(tab, my_spots[..5], :struck(my_spots[5]))
  tab.click("Bring Comet into your voyage")
  point_at(tab, samples.cells("D4")[0])
  wait(250ms)

  // The rays cross the first three, and the rest are next to a rival's face.
  signs = samples.cells("D3 K6 C11 C4 F6 G13").map(cell => dose_sign(sixth, cell))
  expect signs.map(sign => read_number(tab, digits, sign)) == ["50", "56", "56", "65", "35", "45"]

  store_voyage(tab, my_spots[..5], :struck(sixth.crew))
  tab.click("Bring Comet into your voyage")
  wait(250ms)
  plum = Ink { r: 0x5c, g: 0x06, b: 0x54, leeway: 100 }
  cards = my_spots[5].map(cell => Sign { ..dose_sign(sixth, cell), ink: plum })
  expect cards.map(sign => read_number(tab, digits, sign)) == ["31", "36", "38", "43", "48"]
}
