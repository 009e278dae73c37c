import test_tabs { TestColor, wait }

import ./helpers { brace, color_at, open_deck, open_page, point_at, water_color }
import ./rules/cell { Cell }
import ./rules/shipyard
import ./rules/tank { Tank }
import ./rules/vector { Vector }

with test_tabs

const first = shipyard.build_round(1, 0)
const best = first.outcome().best
const mint = TestColor { r: 0x5d, g: 0xff, b: 0xb5, a: 255 }

// Reads a dose back from a color, by how its red and green compare with the legend's six stops.
fn dose_shown(color: TestColor) -> Int {
  stops = [26, 92, 184, 294, 394, 475]
  sum = color.r + color.g
  band = stops[1..5].count(stop => stop <= sum)
  band * 200 + (sum - stops[band]) * 200 / (stops[band + 1] - stops[band])
}

fn left_edge(cell: Cell) -> Vector { cell.center().plus(Vector(-0.45, 0.1)) }

// Two points, just inside and just outside a tank's edge, on a side that has no glint or bubbles.
fn astride_edge(tank: Tank) -> List<Vector> {
  (direction, wet, dry) = match tank.shape {
    :round(radius) => (Vector.toward(225.0), radius - 0.09, radius + 0.09)
    :hollow(_, hole) => (Vector.toward(200.0), hole + 0.09, hole - 0.09)
    :slanted(axis, length, _) => (axis, length / 2.0 - 0.09, length / 2.0 + 0.09)
  }

  [wet, dry].map(distance => tank.center.plus(direction.times(distance)))
}

test "every shape of tank is drawn just where the rules have its water" {
  set_time_limit(2m)
  tab = open_page("/")

  // The probe's rays cross no tank from this corner.
  point_at(tab, Cell(-4, -5))
  wait(500ms)
  for tank in shipyard.solved_example().deck.tanks {
    expect astride_edge(tank).map(spot => color_at(tab, spot) == water_color) == [true, false]
  }
}

test "nothing gives the answer away during the warning" {
  tab = open_deck()
  wait(250ms)
  for cell in best {
    expect color_at(tab, left_edge(cell)) != mint
    floor = color_at(tab, cell.center().plus(Vector(0.0, 0.27)))
    expect floor == TestColor { r: 0x32, g: 0x3d, b: 0x69, a: 255 }
  }
}

test "the reveal paints the deck by its doses, and frames the best spots" {
  set_time_limit(2m)
  tab = open_deck()
  brace(tab)
  for cell in best { expect color_at(tab, left_edge(cell)) == mint }

  // This looks just below each number. It skips a shadow's edge, where one pixel matters too much.
  var checked = List<Int>()
  for cell in first.deck.free_cells().filter(cell => not first.crew.has(cell)) {
    spot = cell.center().plus(Vector(0.0, 0.25))
    dose = first.deck.dose_at(spot)
    around = [0.0, 90.0, 180.0, 270.0].map(bearing => spot.plus(Vector.toward(bearing).times(0.07)))
    if around.any(near => (first.deck.dose_at(near) - dose).abs() > 30) { continue }
    expect (dose_shown(color_at(tab, spot)) - dose).abs() <= 20
    checked.push(dose)
  }

  expect checked.size >= 30 and checked.any(dose => dose < 200) and checked.any(dose => dose > 900)
}

test "each sun is drawn on the side that its beam comes from" {
  tab = open_deck()
  colors = first.deck.beams.map(beam => {
    color_at(tab, beam.source.times(8.3).plus(Vector(0.0, 0.38)))
  })

  expect colors.map(color => (color.r, color.g, color.b)) == [(255, 197, 61), (255, 126, 182)]
}
