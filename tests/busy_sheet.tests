// The rules on shapes and rates, for a loop that's added late to a sheet where much else goes on.

import ../core/figures { Grain, expect_same_shape, perimeter }
import ./helpers/busy_sheet { BusySheet }
import ./helpers/drawings { length_of, polygon_of }

test "a late loop keeps its shape with other lines just two spacings away" (
  grain: Grain,
  seed: u64,
) {
  set_time_limit(120s)
  var busy = BusySheet(grain.spacing, 2, seed)
  (coral, neighbor) = (polygon_of(busy.growth, 0), polygon_of(busy.growth, 1))
  for tick in 1..=200 {
    busy.tick(_ => 0.0)
    if tick is 1 | 20 | 200 {
      expect_same_shape(busy.start, polygon_of(busy.growth, busy.number), grain.spacing)
      expect_same_shape(neighbor, polygon_of(busy.growth, 1), grain.spacing)
    }
  }

  expect length_of(busy.growth, 0) > 1.2 * perimeter(coral)
}
