// A circle in a round dish has to fold until the dish is full.

import ../growfold { Growth, Settings, Spot }
import ../core/figures { circle, perimeter }

fn planted(dish: [Spot], start: [Spot], spacing: i32, seed: u64) -> Growth {
  var growth = Growth(Settings { spacing, seed })
  growth.add_boundary(dish, true)
  _ = growth.add_loop(start)
  growth
}

fn length_after(edit growth: Growth, ticks: Int, rate: F64) -> F64 {
  for _ in 0..ticks { growth.tick(_ => rate) }
  perimeter(growth.outlines()[0].points.map(point => point.spot))
}

fn expect_to_reach(edit growth: Growth, length: F64, rate: F64) {
  while length_after(edit growth, 50, rate) < length { expect growth.tick_count() < 8000 }
}

test "a circle fills a small dish, whether it begins near the wall or not" {
  set_time_limit(120s)
  (dish, start, rate, length) = each(
    (circle(180, 880.0), circle(180, 748.0), 0.5, 15_000.0),
    (circle(90, 770.0), circle(90, 693.0), 1.5, 11_000.0),
    (circle(90, 440.0), circle(12, 44.0), 0.5, 3300.0),
  )

  var growth = planted(dish, start, 110, u64(each(1..=5)))
  expect_to_reach(edit growth, length, rate)
}
