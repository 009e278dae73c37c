import ./cell { Cell }
import ./samples { cross_deck }

// This scores 58, as in round.tests.
fn half_hidden() -> Round {
  var round = Round(cross_deck(), 2)
  _ = round.send(0, Cell(0, 0))
  round
}

test "a flare isn't logged before it's over, out of turn or twice" {
  var log = Logbook()
  over = Play.finished(half_hidden())
  expect not log.record(0, Play(half_hidden(), has_countdown: true))
  expect not log.record(1, over)
  expect log.record(0, over) and not log.record(0, over)
  expect log.total_score() == 58
}

test "six flares fill the log" {
  var log = Logbook()
  over = Play.finished(half_hidden())
  for index in 0..6 { expect not log.is_full() and log.record(index, over) }
  expect log.is_full() and not log.record(6, over)
  expect log.total_score() == 348
}
