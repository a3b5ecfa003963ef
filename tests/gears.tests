// Loops with many small teeth, which are as close together as a loop with room can have them.

import math { pi, tau }
import random
import ../growfold { Settings, Spot }
import ../core/figures { Grain, distance, perimeter, round_shape }
import ../core/plain
import ./helpers/drawings { expect_to_keep_pace, grown, length_of, planted, usual }

const fine_gear: List<Spot> = round_shape(800, (j, _) => F64(1200 + 13 * (j % 20 - 10).abs()))

const small_gear: List<Spot> =
  round_shape(360, (j, _) => 600.0 + 100.0 * F64((j % 12 - 6).abs()) / 6.0)

const scallops: List<Spot> = round_shape(960, (_, t) => 1200.0 + 90.0 * (30.0 * t).sin().abs())

test "a finely drawn gear or scalloped circle keeps to its rate" {
  set_time_limit(120s)
  (start, rate, ticks) = each((fine_gear, 0.1, 130), (small_gear, 0.5, 27), (scallops, 0.5, 23))
  var growth = planted([start], Settings { ..usual, seed: u64(each(1..=5)) })
  expect_to_keep_pace(edit growth, [(rate, ticks)])
}

test "a gear doesn't swell after its rate drops to zero" {
  set_time_limit(120s)
  var growth = planted([fine_gear])
  expect_to_keep_pace(edit growth, [(0.1, 100), (0.0, 200)])
}

test "a gear or a scalloped circle still grows" {
  set_time_limit(120s)
  start = each(fine_gear, small_gear, scallops)
  growth = grown([start], 150, 1.5, Settings { ..usual, seed: u64(each(1..=5)) })
  expect length_of(growth) >= 2.0 * perimeter(start)
}

type Tooth = pointed | scalloped | spiked | rippled | ratchet

// How high a tooth is, from 0 to 1, at a share of the way across it.
fn Tooth.height_at(self, share: F64) -> F64 {
  match self {
    :pointed => (2.0 * share - 1.0).abs()
    :scalloped => (pi * share).sin()
    :spiked => 1.0 - (pi * share).sin()
    :rippled => 0.5 + 0.5 * (tau * share).sin()
    :ratchet => min(share / 0.75, (1.0 - share) / 0.25)
  }
}

// Its teeth are as deep as they can be while it has room. Most gears have narrow teeth, and about
// as many points as a starting loop can keep.
fn roomy_gear(tooth: Tooth, spacing: F64, edit rng: random.Rng) -> List<Spot> {
  radius = spacing * (3.0 + 7.0 * rng.float())
  pitch = spacing * (1.0 + 2.0 * rng.float().powi(3))
  step = max(2.0, spacing / 8.0 * 4.0.pow(rng.float().powi(3)))
  teeth = (tau * radius / pitch).to_int_clamped(3, 100)
  per_tooth = 2 * (0.85 * pitch / step).to_int_clamped(1, 100)
  var depth = 1.2 * pitch
  loop {
    gear = round_shape(
      teeth * per_tooth,
      (j, _) => radius + depth * tooth.height_at(F64(j % per_tooth) / F64(per_tooth)),
    )

    if has_room(gear, spacing) and plain.is_simple(gear) { return gear }
    depth *= 0.97
  }
}

// Any two points that are within two spacings are less than 3¾ spacings apart along the line.
fn has_room(polygon: [Spot], spacing: F64) -> Bool {
  for first, from in polygon {
    var along = 0.0
    for at in first..first + polygon.size / 4 {
      to = polygon[(at + 1) % polygon.size]
      along += distance(polygon[at % polygon.size], to)
      if along >= 3.75 * spacing and distance(from, to) <= 2.0 * spacing { return false }
    }
  }

  true
}

// It's asked to grow by 5% to 25%, so it stops before, while or after it forgets its drawn shape.
test "any gear with room keeps to its rates" (grain: Grain, tooth: Tooth, seed: u64) {
  set_time_limit(120s)
  var rng = random.new(seed)
  start = roomy_gear(tooth, F64(grain.spacing), edit rng)
  ticks = rng.between(2, 80)
  rate = (5.0 + 20.0 * rng.float()) / F64(ticks)
  var growth = planted([start], Settings { spacing: grain.spacing, seed })
  expect_to_keep_pace(edit growth, [(rate, ticks), (0.0, 40)])
}
