// The rules on shapes and rates, for a loop that's added late to a sheet where much else goes on.

import ../growfold { Spot }
import ../core/figures { Grain, distance, expect_same_shape, perimeter, turns }
import ./helpers/busy_sheet { BusySheet }
import ./helpers/drawings { length_of, polygon_of }

test "a late loop keeps its shape with other lines just two spacings away" (
  grain: Grain,
  seed: u64,
) {
  set_time_limit(120s)
  var busy = BusySheet(grain.spacing, 2, seed)
  (coral, neighbor) = (polygon_of(busy.growth, 0), polygon_of(busy.growth, 1))
  for tick in 1..=200 {
    busy.tick(_ => 0.0)
    if tick is 1 | 20 | 200 {
      expect_same_shape(busy.start, polygon_of(busy.growth, busy.number), grain.spacing)
      expect_same_shape(neighbor, polygon_of(busy.growth, 1), grain.spacing)
    }
  }

  expect length_of(busy.growth, 0) > 1.2 * perimeter(coral)
}

// A point that the loop was drawn with.
data Survivor { was: Spot, now: Spot }

// Grows the right side of the loop, and returns its points in order, with none for each new one.
fn lopsided(grain: Grain, seed: u64) -> List<Survivor?> {
  var busy = BusySheet(grain.spacing, 10, seed)
  for _ in 0..60 {
    busy.tick(spot => if spot.x > 2 * grain.spacing { 1.0 } else { 0.0 })
  }

  busy.growth.outlines()[busy.number].points.map(point => {
    busy.start.get(point.id - busy.first_id).map(was => Survivor { was, now: point.spot })
  })
}

test "where part of a late loop grows, the rest doesn't lengthen" (grain: Grain, seed: u64) {
  set_time_limit(120s)
  points = lopsided(grain, seed)
  var was = 0.0, now = 0.0
  for at, point in points {
    if point is some(a)
        and points[(at + 1) % points.size] is some(b)
        and max(a.was.x, b.was.x) < 0 {
      was += distance(a.was, b.was)
      now += distance(a.now, b.now)
    }
  }

  expect now <= 1.05 * was
}

// A fold turns by half a circle within a few spacings. A push from the growing side only bends the
// line, mostly by a few degrees, and at a sharp corner by up to about 30.
test "where part of a late loop grows, the rest doesn't fold" (grain: Grain, seed: u64) {
  set_time_limit(120s)
  marks = spaced_out(lopsided(grain, seed).filter_map(point => point), max(grain.spacing, 16))
  (was, now) = (turns(marks.map(mark => mark.was)), turns(marks.map(mark => mark.now)))
  for at in 0..marks.size {
    if [0, 1, 2].all(step => marks[(at + step) % marks.size].was.x < 0) {
      expect (now[at] - was[at]).abs() < 45.0
    }
  }
}

// Keeps points that were drawn at least `gap` apart, since the grid blurs the angles of closer
// ones.
fn spaced_out(points: [Survivor], gap: i32) -> List<Survivor> {
  var kept: List<Survivor> = [points[0]]
  for point in points {
    if [kept[0], kept[kept.size - 1]].all(other => distance(other.was, point.was) >= F64(gap)) {
      kept.push(point)
    }
  }

  kept
}
