import ./samples { cross_deck }

test "a reading lists the tanks on each ray, nearest first" {
  found = readings(cross_deck(), Cell(3, 0))
  expect found.map(reading => reading.layers) == [[100, 200], []]
  expect found.map(reading => reading.dose) == [75, 400]
}
