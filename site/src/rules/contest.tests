// The figures here are the owner's, for voyage 4242.
import ./cell { Cell }
import ./rebuild { restore_log }
import ./rival { Rival }
import ./samples { best_spots, cells, comet, my_spots, other_spots }
import ./shipyard { build_round }

fn against_comet(crews: [List<Cell>]) -> List<Duel> {
  rival = Rival.of(comet) else panic("refused")
  mine = restore_log(4242, crews) else panic("impossible")
  rival.duels(mine, :results, mine.entries[0].round)
}

test "the lower dose wins a flare at equal scores, and the voyage at equal totals" {
  duels = against_comet(other_spots)
  expect duels.map(duel => Int(duel.mine.dose)) == [367, 1091, 663, 1068, 1193, 2530]
  expect duels.map(duel => Int(duel.theirs.dose)) == [463, 1091, 671, 1180, 1395, 1954]
  expect duels.map(duel => duel.winner()) == [:me, :neither, :me, :me, :me, :rival]
  expect Standing(duels).mine == Tally { score: 534, dose: 6912 }
  expect Standing(duels).theirs == Tally { score: 534, dose: 6754 }
  expect Standing(duels).winner() == :rival
}

test "the same tiles draw, whoever stands in them" {
  duels = against_comet([cells("L6 H8")] + my_spots[1..])
  expect duels.all(duel => duel.winner() == :neither) and Standing(duels).winner() == :neither
}

test "the higher total wins, even with fewer flares won or a higher dose" {
  duels = against_comet(best_spots[..5] + [build_round(4242, 5).crew])
  expect duels.count(duel => duel.winner() == :me) == 5 and Standing(duels).winner() == :rival
  (higher, safer) = (Tally { score: 501, dose: 7000 }, Tally { score: 500, dose: 6000 })
  expect Standing { mine: higher, theirs: safer }.winner() == :me
}
