test "every flare adds up to 100 units, from several directions" {
  expect levels.all(level => level.strengths.sum() == 100 and level.strengths.size >= 2)
}

test "a voyage's number decides its decks" {
  expect build_round(7, 2) == build_round(7, 2)
  expect build_round(7, 2).deck.tanks != build_round(8, 2).deck.tanks
}

test "a deck is crowded, but has room for the crew and somewhere worth hiding" (voyage: u32) {
  index = Int(voyage) % levels.size
  (level, round) = (levels[index], build_round(voyage, index))
  expect round.deck.tanks.size >= 10
  expect round.deck.free_cells().size >= 30
  expect round.crew.size == level.crew_size

  outcome = round.outcome()
  expect outcome.best_dose * 3 <= outcome.crew_dose * 2
}

test "no two tanks touch, so no water is counted twice" (voyage: u32) {
  expect_apart(build_round(voyage, Int(voyage) % levels.size).deck.tanks)
}

test "one hollow tank isn't built around another" {
  expect_apart(build_round(3_400_250_462, 2).deck.tanks)
}

fn expect_apart(tanks: [Tank]) {
  for i, tank in tanks {
    edge = outline(tank)
    for j, other in tanks {
      expect i == j or edge.all(point => other.clearance(point) > 0.1)
    }
  }
}

test "the beams come from clearly different directions" (seed: u32) {
  var rng = random.new(seed)
  for level in levels {
    beams = aim_beams(edit rng, level.strengths)
    for i, beam in beams {
      expect beams[..i].all(other => other.source.dot(beam.source) < 49.0.to_radians().cos())
    }
  }
}

test "the first screen's example really is solved" {
  expect solved_example().outcome().score == 100
}
