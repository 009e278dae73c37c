import ./samples { cross_deck }

fn warning(has_countdown: Bool) -> Play {
  var play = Play(Round(cross_deck(), 2), has_countdown)
  _ = play.open_shutters()
  _ = play.advance(0.5)
  play
}

test "a flare goes through its phases, and takes a move only in the warning" {
  var play = Play(Round(cross_deck(), 2), has_countdown: true)
  expect not play.advance(60.0) and not play.brace() and not play.send(0, Cell(0, 0))
  expect play.open_shutters() and not play.advance(0.25) and not play.send(0, Cell(0, 0))
  expect play.advance(0.25) and play.send(0, Cell(0, 0))
  expect not play.advance(9.75) and play.send(0, Cell(1, 0))
  expect play.advance(0.25) and play.phase == :strike and not play.send(0, Cell(0, 0))
  expect play.advance(1.75) and play.phase == :results and not play.send(0, Cell(0, 0))
  expect not play.open_shutters() and play.round.crew[0] == Cell(1, 0)
}

test "with no countdown, only bracing ends the warning" {
  var play = warning(has_countdown: false)
  expect not play.advance(3600.0) and play.send(0, Cell(0, 0))
  expect play.brace() and not play.send(1, Cell(1, 0))
}

test "only a timed phase has progress" {
  has_countdown = each(true, false)
  var play = warning(has_countdown)
  _ = play.advance(2.5)
  expect play.progress() == if has_countdown { 0.25 } else { 0.0 }
}

test "going back flips between the last two spots, whatever picks were refused" {
  var play = warning(has_countdown: true)
  other = play.round.crew[1]
  expect not play.send_back(0)
  expect play.send(0, Cell(0, 0)) and play.send(0, Cell(1, 0))
  expect not play.send(0, each(Cell(1, 0), other, Cell(-5, 0), Cell(6, 6)))
  expect play.send_back(0) and play.round.crew == [Cell(0, 0), other]
  expect play.send_back(0) and play.round.crew == [Cell(1, 0), other]
  expect not play.send_back(1)
}

test "nobody goes back to a cell that a crewmate has taken, until it's empty again" {
  var play = warning(has_countdown: true)
  expect play.send(0, Cell(0, 0)) and play.send(0, Cell(1, 0)) and play.send(1, Cell(0, 0))
  expect not play.send_back(0) and play.round.crew == [Cell(1, 0), Cell(0, 0)]
  expect play.send_back(1) and play.send_back(0) and play.round.crew[0] == Cell(0, 0)
}

test "going back adds no time, and ends with the warning" {
  var play = warning(has_countdown: true)
  expect play.send(0, Cell(0, 0)) and play.send(0, Cell(1, 0))
  expect not play.advance(9.75) and play.send_back(0)
  expect play.advance(0.25) and not play.send_back(0)
  expect play.advance(1.75) and not play.send_back(0) and play.round.crew[0] == Cell(0, 0)
}
