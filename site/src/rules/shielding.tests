test "every meter of water halves a beam" {
  expect [0, 100, 200, 300].map(water => dose_through(80, water)) == [800, 400, 200, 100]
  expect dose_through(100, 50) == 707
}

test "half a tenth rounds up" {
  expect dose_through(25, 200) == 63
  expect dose_through(80, 600) == 13
}

test "nothing gets through an ocean" {
  expect dose_through(100, each(deepest, deepest + 1, Int.max_value())) == 0
}

test "the table follows the curve at every depth" {
  for water in 0..=deepest {
    exact = 1000.0 * (-F64(water) / 100.0).exp2()
    expect F64(dose_through(100, water)).is_near(exact, 0.51)
  }
}

test "another meter halves a beam of any strength at any depth, give or take its rounding" {
  for strength in 1..=100 {
    for water in 0..=deepest {
      expect (2 * dose_through(strength, water + 100) - dose_through(strength, water)).abs() <= 1
    }
  }
}
