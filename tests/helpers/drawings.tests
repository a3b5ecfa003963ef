// Starts drawings for the tests, and reads them back.

import ../../growfold { Growth, Outline, Point, Settings, Spot }
import ../../core/figures { distance, perimeter }

pub const usual = Settings { spacing: 110, seed: 1 }

pub const small = Settings { spacing: 20 }

// A drawing of these loops. `fences` are closed boundaries, which are added first.
pub fn planted(
  starts: [List<Spot>],
  settings: Settings = usual,
  fences: [List<Spot>] = [],
) -> Growth {
  var growth = Growth(settings)
  for fence in fences { growth.add_boundary(fence, true) }
  for start in starts { _ = growth.add_loop(start) }
  growth
}

// These loops after some ticks at one rate.
pub fn grown(starts: [List<Spot>], ticks: Int, rate: F64, settings: Settings = usual) -> Growth {
  var growth = planted(starts, settings)
  for _ in 0..ticks { growth.tick(_ => rate) }
  growth
}

pub fn spots_of(outline: Outline) -> List<Spot> { outline.points.map(point => point.spot) }

pub fn polygons_of(growth: Growth) -> List<List<Spot>> {
  growth.outlines().map(outline => spots_of(outline))
}

pub fn polygon_of(growth: Growth, number: Size = 0) -> List<Spot> {
  spots_of(growth.outlines()[number])
}

pub fn length_of(growth: Growth, number: Size = 0) -> F64 { perimeter(polygon_of(growth, number)) }

// The points of every loop.
pub fn points_of(growth: Growth) -> List<Point> {
  growth.outlines().flat_map(outline => outline.points)
}

// Runs some ticks at a rate of zero, and returns how far the point that moved most has got.
pub fn drift(edit growth: Growth, ticks: Int) -> F64 {
  was = Map.of(points_of(growth), point => (point.id, point.spot))
  for _ in 0..ticks { growth.tick(_ => 0.0) }

  var furthest = 0.0
  for point in points_of(growth) {
    start = was.get(point.id) else panic("no point is born at a rate of zero")
    furthest = max(furthest, distance(start, point.spot))
  }

  furthest
}

// Runs each rate for its number of ticks, and checks after every tick that a loop is no longer than
// its rates so far allow. `rate_at` may give other parts of the sheet a rate of their own.
pub fn expect_to_keep_pace(
  edit growth: Growth,
  spells: [(F64, Int)],
  number: Size = 0,
  rate_at: fn(Spot, F64) -> F64 = everywhere,
) {
  var allowed = 1.05 * length_of(growth, number)
  for (rate, ticks) in spells {
    for _ in 0..ticks {
      growth.tick(spot => rate_at(spot, rate))
      allowed *= 1.0 + rate / 100.0
      expect length_of(growth, number) <= allowed
    }
  }
}

pub fn everywhere(_spot: Spot, rate: F64) -> F64 { rate }
