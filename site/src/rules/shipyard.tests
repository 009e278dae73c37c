import crc

test "every flare adds up to 100 units, from several directions" {
  expect levels.all(level => level.strengths.sum() == 100 and level.strengths.size >= 2)
}

test "a voyage's number decides its decks" {
  expect build_round(7, 2) == build_round(7, 2)
  expect build_round(7, 2).deck.tanks != build_round(8, 2).deck.tanks
}

fn names(cells: [Cell]) -> Text { cells.map(cell => cell.name()).join(" ") }

// For each flare, where the crew start and where they'd be safest, with their doses in tenths.
fn summaries(voyage: Int) -> List<Text> {
  List.filled_by(6, index => {
    round = build_round(voyage, index)
    outcome = round.outcome()
    start = "{names(round.crew)} at {outcome.crew_dose}"
    best = "{names(outcome.best)} at {outcome.best_dose}"
    "{round.deck.tanks.size} tanks, {round.deck.free_cells().size} cells, from {start} to {best}"
  })
}

// If either of the next two tests fails, the links that people have shared now give other decks.
// These cells and doses were worked out apart from the program, from the tanks and beams.
test "a voyage always has the same six flares" {
  expect summaries(1) == [
    "12 tanks, 71 cells, from K2 K7 at 2000 to G9 C8 at 298",
    "13 tanks, 67 cells, from K12 H13 I13 at 3000 to D3 G7 F3 at 563",
    "13 tanks, 56 cells, from L4 K5 M5 at 3000 to G6 J9 H8 at 697",
    "14 tanks, 62 cells, from A6 C2 E10 at 2615 to I5 F11 J9 at 1143",
    "15 tanks, 52 cells, from K2 K3 L3 I13 at 4000 to D12 C11 E9 E10 at 821",
    "16 tanks, 54 cells, from K2 I1 I2 L3 G1 at 4615 to F12 G11 F7 D9 C11 at 1314",
  ]

  expect summaries(20270301) == [
    "12 tanks, 75 cells, from H13 I13 at 2000 to D7 D4 at 197",
    "13 tanks, 66 cells, from B4 G6 A9 at 3000 to I12 J12 K12 at 353",
    "13 tanks, 65 cells, from D5 E5 E10 at 3000 to K9 G6 K10 at 470",
    "14 tanks, 69 cells, from G13 H13 I13 at 3000 to G1 F1 H4 at 922",
    "15 tanks, 63 cells, from M7 L3 M5 M6 at 3847 to C10 E7 G6 D11 at 1004",
    "16 tanks, 51 cells, from K12 G13 B10 A6 B3 at 3950 to G7 G8 J8 K8 H9 at 1150",
  ]

  expect summaries(Int.max_value()) == [
    "12 tanks, 75 cells, from A9 B11 at 2000 to M7 M5 at 220",
    "13 tanks, 73 cells, from C12 G12 H13 at 3000 to G7 H8 F4 at 836",
    "13 tanks, 62 cells, from C11 C12 D12 at 3000 to I1 D7 E3 at 790",
    "14 tanks, 60 cells, from G13 H13 M8 at 2711 to D9 G6 B4 at 809",
    "15 tanks, 58 cells, from B3 B4 B5 A7 at 3343 to D9 H8 E7 F9 at 1455",
    "16 tanks, 47 cells, from J12 G13 F13 K12 E13 at 4720 to D6 F4 F3 C4 E10 at 1427",
  ]
}

fn measurements(tank: Tank) -> List<F64> {
  sizes: List<F64> = match tank.shape {
    :round(radius) => [radius]
    :hollow(radius, hole) => [radius, hole]
    :slanted(axis, length, width) => [axis.x, axis.y, length, width]
  }

  sizes + [tank.center.x, tank.center.y]
}

// A small change in what fits may alter only one deck in hundreds.
test "no tank or beam of the first hundred voyages has moved by a micrometer" {
  set_time_limit(2m)
  var checksum: u32 = 0
  for voyage in 1..=100 {
    for index in 0..6 {
      deck = build_round(voyage, index).deck
      var figures = deck.tanks.flat_map(tank => measurements(tank))
      for beam in deck.beams {
        figures.extend([beam.source.x, beam.source.y, F64(beam.strength)])
      }

      checksum = crc.crc32(checksum, figures.map(figure => figure.to_fixed(6)).join(" "))
    }
  }

  expect checksum == 376_951_260
}

test "a deck is crowded, but has room for the crew and somewhere worth hiding" (voyage: u32) {
  index = Int(voyage) % levels.size
  (level, round) = (levels[index], build_round(voyage, index))
  expect round.deck.tanks.size >= 10
  expect round.deck.free_cells().size >= 30
  expect round.crew.size == level.crew_size

  outcome = round.outcome()
  expect outcome.best_dose * 3 <= outcome.crew_dose * 2
}

test "no two tanks touch, so no water is counted twice" (voyage: u32) {
  expect_apart(build_round(voyage, Int(voyage) % levels.size).deck.tanks)
}

test "one hollow tank isn't built around another" {
  expect_apart(build_round(3_400_250_462, 2).deck.tanks)
}

fn expect_apart(tanks: [Tank]) {
  for i, tank in tanks {
    edge = outline(tank)
    for j, other in tanks {
      expect i == j or edge.all(point => other.clearance(point) > 0.1)
    }
  }
}

test "the beams come from clearly different directions" (seed: u32) {
  var rng = random.new(seed)
  for level in levels {
    beams = aim_beams(edit rng, level.strengths)
    for i, beam in beams {
      expect beams[..i].all(other => other.source.dot(beam.source) < 49.0.to_radians().cos())
    }
  }
}

test "the first screen's example really is solved" {
  expect solved_example().outcome().score == 100
}
