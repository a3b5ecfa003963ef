import random
import ./geometry { Spot }
import ./plot_rules { expect_thinned, is_untangled }

fn stroke_of(spots: [Spot]) -> Stroke { Stroke { spots, pen: 0, tick: 0, loop_number: 0 } }

fn spot_around(center: Spot, reach: Int, edit rng: random.Rng) -> Spot {
  Spot {
    x: i32(center.x + rng.between(-reach, reach)),
    y: i32(center.y + rng.between(-reach, reach)),
  }
}

// Lines that wander in a small space, so that they're often in each other's way. Some are closed.
fn scribbles(edit rng: random.Rng) -> List<Stroke> {
  var drawn = List<Stroke>()
  for _ in 0..rng.between(1, 6) {
    var line: List<Spot> = [spot_around(Spot { x: 0, y: 0 }, 5, edit rng)]
    for step in 0..=20 {
      next = if step == 20 { line[0] } else { spot_around(line[line.size - 1], 3, edit rng) }
      if is_untangled(drawn + [stroke_of(line + [next])]) { line.push(next) }
    }

    if line.size >= 2 { drawn.push(stroke_of(line)) }
  }

  drawn
}

test "crowded lines are thinned as far as they can be without touching" (seed: u64) {
  set_time_limit(120s)
  var rng = random.new(seed)
  full = scribbles(edit rng)
  for tolerance in [1, 2, 4, 100] { expect_thinned(full, tolerance, thin(full, tolerance)) }
}

// Measuring the run again for each spot would take far longer than a test may.
test "a long straight run is thinned quickly" {
  run = List.filled_by(100_000, at => Spot { x: i32(at), y: 0 })
  expect thin([stroke_of(run)], 1) == [stroke_of([run[0], run[99_999]])]
}
