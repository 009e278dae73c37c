import ./samples { cross_deck }
import ./tank { Tank }
import ./vector { Vector }

test "a particle stops once it has crossed its range of water" {
  ray = Ray { origin: Vector(-7.0, 0.0), direction: Vector(1.0, 0.0) }
  expect stopping_point(cross_deck(), ray, 0.5) == 1.5
  expect stopping_point(cross_deck(), ray, 2.5) == 5.0
  expect stopping_point(cross_deck(), ray, 3.5) is none
}

test "a meter of water stops about half of the particles" {
  wall = Tank { center: vector.origin, shape: :slanted(Vector(0.0, 1.0), 20.0, 1.0) }
  beam = Beam { source: Vector(-1.0, 0.0), strength: 100 }
  tracks = tracks_of(Deck { tanks: [wall], beams: [beam] }, beam)
  expect 45 <= tracks.count(track => track.stop is none) * 100 / tracks.size <= 55
}
