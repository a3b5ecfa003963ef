// Loops with many small teeth, which are as close together as a loop with room can have them.

import ../growfold { Growth, Settings, Spot }
import ../core/figures { perimeter, round_shape }

const fine_gear: List<Spot> = round_shape(800, (j, _) => F64(1200 + 13 * (j % 20 - 10).abs()))

const small_gear: List<Spot> =
  round_shape(360, (j, _) => 600.0 + 100.0 * F64((j % 12 - 6).abs()) / 6.0)

const scallops: List<Spot> = round_shape(960, (_, t) => 1200.0 + 90.0 * (30.0 * t).sin().abs())

fn planted(start: [Spot], spacing: i32, seed: u64) -> Growth {
  var growth = Growth(Settings { spacing, seed })
  _ = growth.add_loop(start)
  growth
}

fn length_of(growth: Growth) -> F64 {
  perimeter(growth.outlines()[0].points.map(point => point.spot))
}

// Runs each rate for its number of ticks, and checks the loop's length after every tick.
fn expect_to_keep_pace(take growth: Growth, spells: [(F64, Int)]) {
  var allowed = 1.05 * length_of(growth)
  for (rate, ticks) in spells {
    for _ in 0..ticks {
      growth.tick(_ => rate)
      allowed *= 1.0 + rate / 100.0
      expect length_of(growth) <= allowed
    }
  }
}

test "a finely drawn gear or scalloped circle keeps to its rate" {
  set_time_limit(120s)
  (start, rate, ticks) = each((fine_gear, 0.1, 130), (small_gear, 0.5, 27), (scallops, 0.5, 23))
  expect_to_keep_pace(planted(start, 110, u64(each(1..=5))), [(rate, ticks)])
}

test "a gear doesn't swell after its rate drops to zero" {
  set_time_limit(120s)
  expect_to_keep_pace(planted(fine_gear, 110, 1), [(0.1, 100), (0.0, 200)])
}

test "a gear or a scalloped circle still grows" {
  set_time_limit(120s)
  start = each(fine_gear, small_gear, scallops)
  var growth = planted(start, 110, 1)
  for _ in 0..150 { growth.tick(_ => 1.5) }
  expect length_of(growth) >= 2.0 * perimeter(start)
}
