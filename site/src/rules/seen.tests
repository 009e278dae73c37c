test "showing a flare again doesn't forget the later ones" {
  var seen = Seen {}
  for index in [0, 1, 2, 0] { seen.add(7, index) }
  expect seen.has(7, 0) and seen.has(7, 2) and not seen.has(7, 3) and not seen.has(8, 0)
}

test "the latest 1,000 voyages are remembered, counting from when each was last shown" {
  var seen = Seen {}
  for number in 1..=1000 { seen.add(number, 0) }
  seen.add(1, 1)
  expect seen.has(2, 0)
  seen.add(1001, 0)
  expect seen.has(1, 0) and not seen.has(2, 0) and seen.has(3, 0) and seen.has(1001, 0)
}
