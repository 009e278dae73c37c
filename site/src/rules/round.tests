import ./samples { cross_deck }
import ./tank { Tank }
import ./vector { Vector }

test "a crew that doesn't move takes the whole flare, and scores nothing" {
  outcome = Round(cross_deck(), 2).outcome()
  expect (outcome.crew_dose, outcome.best_dose, outcome.score) == (2000, 750, 0)
}

test "hiding half of the crew earns part of the score" {
  var round = Round(cross_deck(), 2)
  expect round.send(0, Cell(0, 0))

  // Of the 125.0 units that could be avoided, 72.5 were.
  expect round.outcome().score == 58
}

test "a score runs from where the crew started, even if that had some shelter" {
  // A meter of water lies outside the whole left side, so the worst cell gets 30 + 40 units.
  wall = Tank { center: Vector(-8.0, 0.0), shape: :slanted(Vector(0.0, 1.0), 20.0, 1.0) }
  var round = Round(Deck { ..cross_deck(), tanks: cross_deck().tanks + [wall] }, 1)
  expect (round.outcome().crew_dose, round.outcome().score) == (700, 0)

  // Passing through the best spot changes nothing: 20.0 of an avoidable 46.2 units were avoided.
  expect round.send(0, Cell(0, 0))
  expect round.send(0, Cell(0, 2))
  expect (round.outcome().crew_dose, round.outcome().score) == (500, 43)
}

test "a cell that ties with a best spot is just as good" {
  var round = Round(cross_deck(), 2)
  expect round.send(0, Cell(5, 0))
  expect round.send(1, Cell(0, 0))
  expect not round.outcome().best.has(Cell(5, 0))
  expect round.outcome().score == 100
}

test "nobody can be sent onto a crewmate, into a tank or off the deck" {
  var round = Round(cross_deck(), 2)
  before = copy round.crew
  expect not round.send(0, each(before[1], Cell(-5, 0), Cell(6, 6)))
  expect round.crew == before
}
