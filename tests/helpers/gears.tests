// Loops with many small teeth, which are as close together as a loop with room can have them.

import math { pi, tau }
import random
import ../../growfold { Spot }
import ../../core/figures { distance, round_shape }
import ../../core/plain

pub const fine_gear: List<Spot> = round_shape(800, (j, _) => F64(1200 + 13 * (j % 20 - 10).abs()))

pub const small_gear: List<Spot> =
  round_shape(360, (j, _) => 600.0 + 100.0 * F64((j % 12 - 6).abs()) / 6.0)

pub const scallops: List<Spot> = round_shape(960, (_, t) => 1200.0 + 90.0 * (30.0 * t).sin().abs())

pub type Tooth = pointed | scalloped | spiked | rippled | ratchet

// How high a tooth is, from 0 to 1, at a share of the way across it.
fn Tooth.height_at(self, share: F64) -> F64 {
  match self {
    :pointed => (2.0 * share - 1.0).abs()
    :scalloped => (pi * share).sin()
    :spiked => 1.0 - (pi * share).sin()
    :rippled => 0.5 + 0.5 * (tau * share).sin()
    :ratchet => min(share / 0.75, (1.0 - share) / 0.25)
  }
}

// Its teeth are as deep as they can be while it has room. Most gears have narrow teeth, and about
// as many points as a starting loop can keep.
pub fn roomy_gear(tooth: Tooth, spacing: F64, edit rng: random.Rng) -> List<Spot> {
  radius = spacing * (3.0 + 7.0 * rng.float())
  pitch = spacing * (1.0 + 2.0 * rng.float().powi(3))
  step = max(2.0, spacing / 8.0 * 4.0.pow(rng.float().powi(3)))
  teeth = (tau * radius / pitch).to_int_clamped(3, 100)
  per_tooth = 2 * (0.85 * pitch / step).to_int_clamped(1, 100)
  var depth = 1.2 * pitch
  loop {
    gear = round_shape(
      teeth * per_tooth,
      (j, _) => radius + depth * tooth.height_at(F64(j % per_tooth) / F64(per_tooth)),
    )

    if has_room(gear, spacing) and plain.is_simple(gear) { return gear }
    depth *= 0.97
  }
}

// Any two points that are within two spacings are less than 3¾ spacings apart along the line.
fn has_room(polygon: [Spot], spacing: F64) -> Bool {
  for first, from in polygon {
    var along = 0.0
    for at in first..first + polygon.size / 4 {
      to = polygon[(at + 1) % polygon.size]
      along += distance(polygon[at % polygon.size], to)
      if along >= 3.75 * spacing and distance(from, to) <= 2.0 * spacing { return false }
    }
  }

  true
}
