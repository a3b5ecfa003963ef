// What a coral that grows freely is like.

import ../growfold { Settings }
import ../core/figures { perimeter, turns }
import ../core/plain { square }
import ./helpers/drawings { grown, polygon_of, small }

test "a coral folds smoothly at the advised rates, even from a square" {
  set_time_limit(120s)
  (rate, ticks) = each((0.5, 700), (3.0, 200))
  coral = polygon_of(grown([square(0, 0, 600)], ticks, rate))
  angles = turns(coral)
  expect perimeter(coral) > 15_000.0
  expect angles.sum() / F64(angles.size) < 22.0 and angles.all(angle => angle < 80.0)
}

test "the seed decides the drawing" {
  runs = [u64(1), 1, 2].map(seed => grown([square(0, 0, 40)], 50, 2.0, Settings { ..small, seed }))
  expect runs[0].outlines() == runs[1].outlines() and runs[0].outlines() != runs[2].outlines()
}
