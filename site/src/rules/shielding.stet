// How water weakens a beam: every meter halves it.
import ./tank { Centimeters }

// A dose is counted in tenths of a unit, which is just how it's shown. So the figures on the page
// add up exactly, and two cells that look tied are tied.
pub type Dose = Int where it >= 0

// The units that a beam delivers to someone with no shelter. A flare's beams add up to 100.
pub type Strength = Int where 1 <= it <= 100

const whole = 1_000_000_000

// The part of `whole` that gets through one centimeter. It's the hundredth root of a half, rounded
// up so that a dose that's exactly between two tenths rounds up too.
const kept_per_centimeter = 993_092_600

// Behind this much water, even the strongest beam rounds to nothing.
const deepest = 1200

// The part of `whole` that gets through each depth of water, from 0 to `deepest` centimeters.
type Falloff { parts: List<Int> }
  claim @parts.size == deepest + 1 and @parts[0] == whole
  claim every part in @parts { 0 <= part <= whole }
  claim every deep in 0..@parts.size {
    every shallow in 0..deep { @parts[deep] <= @parts[shallow] }
  }

fn Falloff.new() -> Falloff {
  var parts = List<Int>(), part = whole
  for _ in 0..=deepest {
    parts.push(part)
    part = (part * kept_per_centimeter).ceil_div(whole)
  }

  Falloff { parts }
}

const falloff = Falloff()

pub fn dose_through(strength: Strength, water: Centimeters) -> Dose {
  claim result <= strength * 10
  claim if water == 0 { result == strength * 10 }

  (strength * 10 * falloff.parts[min(water, deepest)] + whole / 2) / whole
}

pub proof fn more_water_is_never_worse(strength: Strength, less: Centimeters, more: Centimeters) {
  require less <= more
  claim dose_through(strength, more) <= dose_through(strength, less)
}
