import ./cell { Cell }
import ./samples { best_spots, cells, comet, comet_with, my_spots }
import ./shipyard { build_round }

test "a rival's total comes from their spots, and a blank name is a friend" {
  expect Rival.of(comet).map(rival => (rival.name(), rival.total_score())) == some(("Comet", 534))
  perfect = Rival.of(Challenge { ..comet, name: "", crews: best_spots }) else panic("refused")
  expect perfect.name() == "A friend" and perfect.total_score() == 600
}

test "a challenge that no play could have produced gives no rival" {
  impossible = [
    comet_with(0, cells("H8 H8")),
    comet_with(0, cells("H8 F7")),
    comet_with(0, cells("H8 L6 G10")),
    comet_with(0, cells("H8") + [Cell(Int.max_value(), Int.min_value())]),
    comet_with(5, my_spots[5][..4]),
    Challenge { ..comet, crews: my_spots[..5] },
    Challenge { ..comet, crews: my_spots + [my_spots[5]] },
    Challenge { ..comet, number: 0 },
    Challenge { ..comet, number: 4243 },
    Challenge { ..comet, name: " Comet" },
    Challenge { ..comet, name: "a".repeat(21) },
  ]
  for sent in impossible { expect Rival.of(sent) is none }
}

test "a rival's flare is given out only once it's over for me" {
  rival = Rival.of(comet) else panic("refused")
  (logged, phase) = (each(0, 5), Phase.all[each(0..5)])
  mine = restore_log(4242, best_spots[..logged]) else panic("impossible")
  duels = rival.duels(mine, phase, build_round(4242, logged))
  shown = duels.map(duel => duel.their_spots.map(spot => spot.cell))
  expect shown == my_spots[..if phase == :results { logged + 1 } else { logged }]
}
