import browser

import ../rules/shipyard { hull_radius }
import ../rules/tracks { Track }
import ./flare { beam_color }
import ./shapes { Pen, stroke, trace_circle }

const splash_length = 1.2

// Faint streaks that carry each beam's direction across the deck. They ignore the water, since
// their shadows would give the answer away.
pub fn draw_drift(pen: Pen, beams: [List<Track>], time: F64) {
  pen.save()
  pen.global_alpha = 0.3
  for index, tracks in beams {
    pen.begin_path()
    for track in tracks[..tracks.size / 7] {
      add_streak(pen, track, distance_flown(track, time * 1.5), track.length)
    }

    stroke(pen, beam_color(index), 0.035)
  }

  pen.restore()
}

// `travel` is how many meters the particles have flown in all, and `density` runs from 0 to 1.
pub fn draw_storm(pen: Pen, beams: [List<Track>], travel: F64, density: F64) {
  for index, all_tracks in beams {
    tracks = all_tracks[..(F64(all_tracks.size) * density).to_int_clamped(0, all_tracks.size)]
    pen.begin_path()
    for track in tracks {
      add_streak(pen, track, distance_flown(track, travel), track.stop else track.length)
    }

    stroke(pen, beam_color(index), 0.07)
    stroke(pen, "white", 0.025)
    for track in tracks { draw_splash(pen, track, distance_flown(track, travel)) }
  }
}

fn distance_flown(track: Track, travel: F64) -> F64 {
  lap = hull_radius * 2.0 + splash_length
  (travel + track.delay * lap).floor_mod(lap)
}

fn add_streak(pen: Pen, track: Track, flown: F64, end: F64) {
  (from, to) = (max(flown - 0.7, 0.0), min(flown, end))
  if from >= to { return }
  (tail, head) = (track.ray.at(from), track.ray.at(to))
  pen.move_to(tail.x, tail.y)
  pen.line_to(head.x, head.y)
}

fn draw_splash(pen: Pen, track: Track, flown: F64) {
  stop = track.stop else return
  age = (flown - stop) / splash_length
  if age <= 0.0 or age >= 1.0 { return }
  trace_circle(pen, track.ray.at(stop), 0.04 + age * 0.14)
  stroke(pen, "white", 0.06 * (1.0 - age))
}
