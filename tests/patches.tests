// Where just a patch of a loop grows, the rest doesn't lengthen or fold.

import ../growfold { Outline, Point, Settings, Spot }
import ../core/figures {
  Grain, circle, distance, furthest_from, letter_f, perimeter, roomy_loop, traced, turns,
}
import ../core/plain { square }
import ./helpers/busy_sheet { BusySheet }
import ./helpers/checked_tick { tick_and_check }
import ./helpers/drawings { length_of, planted, points_of, polygon_of, small }

test "a long edge finds a small patch of growth that's far from its middle" {
  var growth = planted([square(0, 0, 1000)], small)
  for _ in 0..100 {
    tick_and_check(edit growth, [], spot => if 100 < spot.x < 200 and spot.y < 99 {
      1.0
    } else {
      0.0
    })
  }

  expect points_of(growth).size > 10
}

// The circle of 360, after 50 ticks in which only its right side has grown.
fn lopsided_circle() -> List<Point> {
  var growth = planted([circle(360)])
  for _ in 0..50 {
    tick_and_check(edit growth, [], spot => if spot.x > 500 { 1.0 } else { 0.0 })
  }

  growth.outlines()[0].points
}

test "where part of a circle grows, the rest doesn't lengthen" {
  left = lopsided_circle().filter(point => 90 < point.id < 270).map(point => point.spot)
  expect 3000.0 < perimeter(left) - distance(left[0], left[left.size - 1]) <= 3460.0
}

test "where part of a circle grows, it folds there, and the rest stays round" {
  set_time_limit(120s)
  var growth = planted([circle(each(60, 360))])
  for _ in 0..150 {
    growth.tick(spot => if spot.x > 500 { 1.0 } else { 0.0 })
  }

  // As it was drawn, the circle turns by 180 degrees on the left, and by 120 where it grows.
  polygon = polygon_of(growth)
  var left = 0.0, right = 0.0
  coarse = polygon.chunks(polygon.size / 60).map(chunk => chunk[0])
  for at, angle in turns(coarse) {
    x = coarse[(at + 1) % coarse.size].x
    if x < 0 { left += angle } else if x > 500 { right += angle }
  }

  expect left < 220.0 and right > 720.0
}

test "where part of a finely drawn circle grows, it gains points there" {
  points = lopsided_circle()
  expect points.size > 360
  expect points.all(point => point.id < 360 or point.spot.x > 500)
}

test "the corners of a shape hold while a patch of it grows" {
  var growth = planted([if each(false, true) { traced(letter_f, () => 20.0) } else { letter_f }])
  for _ in 0..50 {
    growth.tick(spot => if spot.x < 300 and 1400 < spot.y < 1800 { 3.0 } else { 0.0 })
  }

  expect length_of(growth) > perimeter(letter_f) + 200.0
  expect furthest_from(polygon_of(growth), letter_f) <= 110.0
  expect turns(polygon_of(growth)).count(angle => 80.0 < angle < 100.0) >= letter_f.size
}

// A point that the loop was drawn with.
data Survivor { was: Spot, now: Spot }

// A loop's points in order, with none for each new one. Its starting points' ids began at
// `first_id`.
fn survivors(outline: Outline, start: [Spot], first_id: Size) -> List<Survivor?> {
  outline.points.map(point => start.get(point.id - first_id)
    .map(was => Survivor { was, now: point.spot }))
}

fn expect_the_left_not_to_lengthen(points: [Survivor?]) {
  var was = 0.0, now = 0.0
  for at, point in points {
    if point is some(a)
        and points[(at + 1) % points.size] is some(b)
        and max(a.was.x, b.was.x) < 0 {
      was += distance(a.was, b.was)
      now += distance(a.now, b.now)
    }
  }

  expect now <= 1.05 * was
}

test "where part of any loop grows, the rest doesn't lengthen" (grain: Grain, seed: u64) {
  set_time_limit(120s)
  start = roomy_loop(F64(grain.spacing), seed)
  var growth = planted([start], Settings { spacing: grain.spacing, seed })
  for _ in 0..60 {
    growth.tick(spot => if spot.x > 2 * grain.spacing { 1.0 } else { 0.0 })
  }

  expect_the_left_not_to_lengthen(survivors(growth.outlines()[0], start, 0))
}

// The loop on a busy sheet, after 60 ticks in which only its right side has grown.
fn lopsided_late_loop(grain: Grain, seed: u64) -> List<Survivor?> {
  var busy = BusySheet(grain.spacing, 10, seed)
  for _ in 0..60 {
    busy.tick(spot => if spot.x > 2 * grain.spacing { 1.0 } else { 0.0 })
  }

  survivors(busy.growth.outlines()[busy.number], busy.start, busy.first_id)
}

test "where part of a late loop grows, the rest doesn't lengthen" (grain: Grain, seed: u64) {
  set_time_limit(120s)
  expect_the_left_not_to_lengthen(lopsided_late_loop(grain, seed))
}

// A fold turns by half a circle within a few spacings. A push from the growing side only bends the
// line, mostly by a few degrees, and at a sharp corner by up to about 30.
test "where part of a late loop grows, the rest doesn't fold" (grain: Grain, seed: u64) {
  set_time_limit(120s)
  points = lopsided_late_loop(grain, seed).filter_map(point => point)
  marks = spaced_out(points, max(grain.spacing, 16))
  (was, now) = (turns(marks.map(mark => mark.was)), turns(marks.map(mark => mark.now)))
  for at in 0..marks.size {
    if [0, 1, 2].all(step => marks[(at + step) % marks.size].was.x < 0) {
      expect (now[at] - was[at]).abs() < 45.0
    }
  }
}

// Keeps points that were drawn at least `gap` apart, since the grid blurs the angles of closer
// ones.
fn spaced_out(points: [Survivor], gap: i32) -> List<Survivor> {
  var kept: List<Survivor> = [points[0]]
  for point in points {
    if [kept[0], kept[kept.size - 1]].all(other => distance(other.was, point.was) >= F64(gap)) {
      kept.push(point)
    }
  }

  kept
}
