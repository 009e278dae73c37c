import ./samples { cells, my_spots }

const timed = Attempt { number: 4242, is_practice: false, is_replay: false }
const practice = Attempt { ..timed, is_practice: true }
const replay = Attempt { ..timed, is_replay: true }

fn after_flares(count: Size, stage: Stage, attempt: Attempt = timed) -> Bookmark {
  Bookmark { attempt, logged: my_spots[..count], stage }
}

test "a finished voyage comes back with its scores" {
  Restored { log, play } = after_flares(6, :finished).restore() else panic("dropped")
  expect log.entries.map(entry => Int(entry.score)) == [94, 95, 90, 90, 79, 86]
  expect play.round.crew == my_spots[5]
}

test "a warning that was left has struck, unless it's practice" {
  (attempt, phase) = each((timed, Phase.results), (practice, Phase.warning))
  restored = after_flares(0, :hiding(cells("G10 H12")), attempt).restore() else panic("dropped")
  expect restored.play.phase == phase and restored.play.round.outcome().score == 51
}

test "two of the crew can have swapped their starting cells" {
  swapped = build_round(4242, 0).crew.reversed()
  expect after_flares(0, :struck(swapped)).restore()?.play.round.crew == swapped
}

test "spots that no play could have produced are refused, wherever they're kept" {
  deck = build_round(4242, 0).deck
  wet = Cell.around(deck.tanks[0].center)
  far = Cell(Int.max_value(), Int.min_value())
  expect wet.is_floor()
  crews: List<List<Cell>> = [
    [],
    cells("H8"),
    cells("H8 H8"),
    cells("H8 L6 G10"),
    cells("H8") + [wet],
    cells("H8") + [far],
  ]
  for crew in crews {
    expect after_flares(0, :hiding(crew), practice).restore() is none
    expect after_flares(0, :struck(crew)).restore() is none
    expect Bookmark { attempt: timed, logged: [crew], stage: :briefing }.restore() is none
  }
}

test "a voyage can't finish early, run to a seventh flare or have a number below 1" {
  expect after_flares(5, :finished).restore() is none
  expect after_flares(6, :briefing).restore() is none
  expect after_flares(6, :struck(my_spots[5])).restore() is none
  expect Bookmark { attempt: timed, logged: my_spots + my_spots, stage: :finished }.restore()
    is none
  expect after_flares(0, :briefing, Attempt { ..timed, number: 0 }).restore() is none
}

test "an unfinished voyage has a score to lose once a flare has struck, or would on leaving" {
  crew = my_spots[0]
  expect not after_flares(0, :briefing).is_unfinished_with_score()
  expect not after_flares(0, :hiding(crew), practice).is_unfinished_with_score()
  expect after_flares(0, :hiding(crew)).is_unfinished_with_score()
  expect after_flares(0, :struck(crew), practice).is_unfinished_with_score()
  expect after_flares(1, :briefing).is_unfinished_with_score()
  expect after_flares(5, :struck(my_spots[5])).is_unfinished_with_score()
  expect not after_flares(6, :finished).is_unfinished_with_score()
}

test "a total counts for a record once a timed first try's sixth flare has struck" {
  expect after_flares(5, :struck(my_spots[5])).total_for_record() == 534
  expect after_flares(5, :struck(my_spots[5]), practice).total_for_record() is none
  expect after_flares(5, :struck(my_spots[5]), replay).total_for_record() is none
  expect after_flares(6, :finished).total_for_record() == 534
  expect after_flares(6, :finished, practice).total_for_record() is none
  expect after_flares(5, :hiding(my_spots[5])).total_for_record() is none
  expect after_flares(4, :struck(my_spots[4])).total_for_record() is none
}

test "a record on practice, on a replay or on half a voyage is refused" {
  expect after_flares(6, :finished, Attempt { ..timed, is_record: true }).restore() is not none
  expect after_flares(6, :finished, Attempt { ..practice, is_record: true }).restore() is none
  expect after_flares(6, :finished, Attempt { ..replay, is_record: true }).restore() is none
  expect after_flares(3, :briefing, Attempt { ..timed, is_record: true }).restore() is none
}

type Step = open | wait(tenths: u8) | send(member: u8, cell: u8) | brace | go_on

fn take_step(edit log: Logbook, edit play: Play, number: Int, step: Step) {
  match step {
    :open => _ = play.open_shutters()
    :wait(tenths) => _ = play.advance(F64(tenths) / 10.0)
    :send(member, cell) => {
      free = play.round.deck.free_cells()
      _ = play.send(member % play.round.crew.size, free[cell % free.size])
    }
    :brace => _ = play.brace()
    :go_on => if log.record(log.entries.size, play) and not log.is_full() {
      play = Play(build_round(number, log.entries.size), play.has_countdown)
    }
  }
}

type VoyageNumber = Int where it >= 1
type StepCount = Int where 0 <= it <= 42

test "a voyage that's left after any step comes back from JSON with its log and its crew" (
  number: VoyageNumber,
  is_practice: Bool,
  step_count: StepCount,
  first: u8,
  second: u8,
) {
  set_time_limit(3m)
  flare: List<Step> = [
    :open,
    :wait(5),
    :send(first, second),
    :send(second, first),
    :brace,
    :wait(20),
    :go_on,
  ]
  var log = Logbook(), play = Play(build_round(number, 0), not is_practice)
  for at in 0..step_count {
    take_step(edit log, edit play, number, flare[at % flare.size])
  }

  attempt = Attempt { ..timed, number, is_practice }
  text = json.encode(Bookmark(attempt, log, play.phase, play.round.crew))
  restored = json.decode<Bookmark>(text).restore() else panic("dropped")
  expect restored.log == log and restored.play.round == play.round
  expect restored.play.has_countdown == play.has_countdown
  expect restored.play.phase == match play.phase {
    :briefing => Phase.briefing
    :opening | :warning if is_practice => :warning
    else => :results
  }
}
