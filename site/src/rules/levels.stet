// The six flares of a voyage. Each brings one new thing to judge.
import ./shielding { Strength }

// `round`, `slanted` and `hollow` are how many tanks of each shape the shipyard tries to fit.
pub data Level {
  title: Text,
  advice: Text,
  crew_size: Size,
  strengths: List<Strength>,
  round: Size,
  slanted: Size = 0,
  hollow: Size = 0,
}

pub const levels: List<Level> = [
  Level {
    title: "First Light",
    advice: "A round tank is thickest through its middle. Two in a row add up.",
    crew_size: 2,
    strengths: [60, 40],
    round: 12,
  },
  Level {
    title: "The Long Way Through",
    advice: "A slanted tank is thin from the side, and very deep from the end.",
    crew_size: 3,
    strengths: [50, 50],
    round: 5,
    slanted: 8,
  },
  Level {
    title: "Hollow Promises",
    advice: "A hollow tank looks huge, but only its wall is water. Aim through the edge.",
    crew_size: 3,
    strengths: [70, 30],
    round: 5,
    slanted: 4,
    hollow: 4,
  },
  Level {
    title: "Crossfire",
    advice: "Three directions now. Block the strongest first, and then see what else lines up.",
    crew_size: 3,
    strengths: [50, 30, 20],
    round: 6,
    slanted: 6,
    hollow: 2,
  },
  Level {
    title: "All Hands",
    advice: "The beams are nearly equal, so one open side spoils a hiding place.",
    crew_size: 4,
    strengths: [40, 30, 30],
    round: 7,
    slanted: 5,
    hollow: 3,
  },
  Level {
    title: "The Big One",
    advice: "Four directions, and the cat has got out. Good luck.",
    crew_size: 5,
    strengths: [40, 30, 20, 10],
    round: 7,
    slanted: 6,
    hollow: 3,
  },
]

pub const top_total = levels.size * 100
