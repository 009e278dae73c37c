// Reads numbers off the canvas. The font depends on the machine, so a test first makes a stencil of
// each digit from the page. The grid was tuned on DejaVu Sans, and a thinner font may read as "?".
import test_tabs { BrowserTab, css }

import ./helpers { pixel_of }
import ./rules/vector { Vector }

// A pixel has this ink if its red, green and blue are off by at most `leeway` in all. That takes in
// the blended edge of a stroke, and has to leave out whatever is behind it.
pub data Ink { r: Int, g: Int, b: Int, leeway: Int }

// Where to look for writing. `height` is the font's size, and both lengths are in meters.
pub data Sign { center: Vector, height: F64, width: F64, ink: Ink }

// Whether a digit has ink at each point of its grid. At the edge of a stroke, either will do.
pub type Stencil = List<Bool?>

// Points that cover one character, in font sizes from its sign's center.
type Grid = List<Vector>

const rows = [-0.31, -0.23, -0.15, -0.08, -0.01, 0.06, 0.13, 0.21, 0.29]
const columns = [0.1, 0.26, 0.42, 0.58, 0.74, 0.9]
const scan_step = 0.03
const nudges = [45.0, 135.0, 225.0, 315.0].map(bearing => Vector.toward(bearing).times(0.04))

// Small numbers need more pixels than the default screen has.
pub fn sharpen(tab: BrowserTab) { tab.resize(1280, 800, pixel_ratio: 3.0) }

pub fn last_digit_stencil(tab: BrowserTab, sign: Sign) -> Stencil {
  lens = Lens(tab, sign)
  grid = lens.characters().last() else panic("nothing is written there")
  grid.map(point => {
    inked = nudges.count(nudge => lens.sees_ink(point.plus(nudge)))
    if 0 < inked < nudges.size { none } else { some(inked > 0) }
  })
}

// `digits` has the stencils of 0 to 9.
pub fn read_number(tab: BrowserTab, digits: [Stencil], sign: Sign) -> Text {
  lens = Lens(tab, sign)
  lens.characters().map(grid => digit_for(digits, grid.map(point => lens.sees_ink(point)))).join("")
}

// This is "?" unless one stencil fits closely, and better than all the others.
fn digit_for(digits: [Stencil], seen: [Bool]) -> Text {
  ranked = List.filled_by(10, digit => (misses(digits[digit], seen), digit)).sorted()
  (fewest, digit) = ranked[0]
  if fewest <= 2 and fewest < ranked[1].0 { "{digit}" } else { "?" }
}

fn misses(stencil: Stencil, seen: [Bool]) -> Int {
  var count = 0
  for at, expected in stencil {
    if expected is some(has_ink) and has_ink != seen[at] { count += 1 }
  }

  count
}

// A sign as it's measured on the screen, in pixels. `reach` is half its width, in font sizes.
type Lens { tab: BrowserTab, center: Vector, font_size: F64, reach: F64, ink: Ink }

fn Lens.new(tab: BrowserTab, sign: Sign) -> Lens {
  center = pixel_of(tab, sign.center)
  font_size = pixel_of(tab, sign.center.plus(Vector(sign.height, 0.0))).x - center.x
  Lens { tab, center, font_size, reach: sign.width / sign.height / 2.0, ink: sign.ink }
}

fn Lens.sees_ink(self, point: Vector) -> Bool {
  pixel = @center.plus(point.times(@font_size))
  color = @tab.color_at(css("#deck"), pixel.x, pixel.y)
  (color.r - @ink.r).abs() + (color.g - @ink.g).abs() + (color.b - @ink.b).abs() <= @ink.leeway
}

// A character is a run of columns that have some ink. The last may run on past the sign's edge.
fn Lens.characters(self) -> List<Grid> {
  var found = List<Grid>(), x = -@reach
  while x <= @reach {
    left = x
    while rows.any(y => @sees_ink(Vector(x, y))) { x += scan_step }
    if x > left { found.push(grid_over(left - scan_step / 2.0, x - left)) }
    x += scan_step
  }

  found
}

fn grid_over(left: F64, width: F64) -> Grid {
  rows.flat_map(y => columns.map(part => Vector(left + width * part, y)))
}
