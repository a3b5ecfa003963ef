// A loop that's added late to a sheet where much else goes on.

import ../../growfold { Growth, Settings, Spot }
import ../../core/figures { roomy_loop }
import ../../core/plain { spots, square }

// One loop to watch, with a boundary on its left, a still loop on its right, and a dish above it
// where two corals grow. One coral is older than the loop, and the other is younger.
pub data BusySheet {
  growth: Growth,
  start: List<Spot>,
  number: Size,
  first_id: Size,
  dish_floor: i32,
}

// The other lines are more than `clearance` spacings from the loop.
pub fn BusySheet.new(spacing: i32, clearance: i32, seed: u64) -> BusySheet {
  start = roomy_loop(F64(spacing), seed)
  gap = clearance * spacing + 1
  left = (start.min_by(spot => spot.x) else panic("a loop has spots")).x - gap
  right = start.max_by(spot => spot.x) else panic("a loop has spots")
  top = start.min_by(spot => spot.y) else panic("a loop has spots")
  (dish_left, dish_floor) = (top.x - 3 * spacing, top.y - gap)

  var growth = Growth(Settings { spacing, seed, ticks_per_ring: 25 })
  growth.add_boundary(square(dish_left, dish_floor - 6 * spacing, 6 * spacing), true)
  _ = growth.add_loop(square(dish_left + spacing, dish_floor - 5 * spacing, 2 * spacing))
  _ = growth.add_loop(square(right.x + gap, right.y, 5 * spacing))
  for _ in 0..10 + seed % 20 {
    growth.tick(spot => if spot.y < dish_floor { 1.0 } else { 0.0 })
  }

  number = growth.add_loop(start)
  growth.add_boundary(spots([(left, dish_floor), (left, 99 * spacing)]), false)
  _ = growth.add_loop(square(dish_left + 5 * spacing, dish_floor - spacing, spacing / 2))
  BusySheet { first_id: growth.outlines()[number].points[0].id, growth, start, number, dish_floor }
}

pub fn BusySheet.tick(edit self, rate_at: fn(Spot) -> F64) {
  dish_floor = @dish_floor
  @growth.tick(spot => busy_rate(dish_floor, spot, rate_at(spot)))
}

// The dish grows fast, whatever the rate is outside it.
pub fn busy_rate(dish_floor: i32, spot: Spot, outside: F64) -> F64 {
  if spot.y < dish_floor { 3.0 } else { outside }
}
