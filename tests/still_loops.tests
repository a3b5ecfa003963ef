// Loops that aren't asked to grow. The first tests are of those with room, which keep their shape.
// The rest are of cramped ones, which may only move so far.

import random
import ../growfold { Growth, Settings, Spot }
import ../core/figures {
  Grain, circle, distance, distance_to_side, expect_same_shape, furthest_from, letter_f, perimeter,
  roomy_loop, spot_near, star, traced,
}
import ../core/plain { sides, spots, square }
import ./helpers/busy_sheet { BusySheet }
import ./helpers/drawings { drift, grown, length_of, planted, polygon_of, small, usual }

test "a loop that's left alone keeps its size" {
  var growth = planted([square(0, 0, 1000)], small)
  for _ in 0..200 { growth.tick(_ => 0.0) }
  for at, corner in square(0, 0, 1000) { expect distance(polygon_of(growth)[at], corner) < 10.0 }
}

test "a finely drawn circle or square doesn't lengthen at a rate of zero" {
  expect length_of(grown([circle(360)], 50, 0.0)) <= 6600.0
  expect length_of(grown([traced(square(0, 0, 2000), () => 20.0)], 50, 0.0)) <= 8400.0
}

fn expect_to_keep_its_shape(start: [Spot]) {
  var growth = planted([start])
  for tick in 1..=2000 {
    growth.tick(_ => 0.0)
    if tick is 50 | 200 | 2000 { expect_same_shape(start, polygon_of(growth), usual.spacing) }
  }
}

test "a circle keeps its shape at a rate of zero" {
  set_time_limit(120s)
  expect_to_keep_its_shape(circle(each(60, 120, 360, 2000)))
}

test "a finely drawn square keeps its shape at a rate of zero" {
  set_time_limit(120s)
  expect_to_keep_its_shape(traced(square(0, 0, 2000), () => 20.0))
}

test "a star keeps its shape at a rate of zero" { expect_to_keep_its_shape(star) }

test "a letter keeps its shape at a rate of zero, however it's drawn" {
  set_time_limit(120s)
  letter = if each(false, true) { traced(letter_f, () => 20.0) } else { letter_f }
  expect_to_keep_its_shape(if each(false, true) { letter.reversed() } else { letter })
}

// The nudge is a tick of almost no growth. It shows up a shape that's only balanced until something
// touches it.
test "any loop with room keeps its shape, anywhere on the grid" (
  grain: Grain,
  is_far_out: Bool,
  is_nudged: Bool,
  seed: u64,
) {
  set_time_limit(120s)
  shift: i32 = if is_far_out { 2_000_000_000 } else { 0 }
  start =
    roomy_loop(F64(grain.spacing), seed).map(spot => Spot { x: spot.x + shift, y: spot.y - shift })
  var growth = planted([start], Settings { spacing: grain.spacing, seed })
  if is_nudged { growth.tick(_ => 0.01) }
  for _ in 0..500 { growth.tick(_ => 0.0) }
  expect_same_shape(start, polygon_of(growth), grain.spacing)
}

test "a spike stays as it was drawn, however sharp it is" {
  set_time_limit(120s)
  step = each(19.0, 40.0, 700.0)
  start = traced(spots([(0, 0), (each(i32(1000), 4000, 9000), 300), (0, 600)]), () => step)
  expect furthest_from(start, polygon_of(grown([start], 300, 0.0))) <= 1.0
}

test "a spike isn't taken for a slot where the grid makes its sides uneven" {
  start = traced(spots([(0, 0), (each(i32(130), 170), 37), (-5, 24)]), () => 6.6)
  var growth = planted([start], Settings { spacing: 4 })
  for _ in 0..300 { growth.tick(_ => 0.0) }
  expect polygon_of(growth) == start
}

test "a late loop keeps its shape with other lines just two spacings away" (
  grain: Grain,
  seed: u64,
) {
  set_time_limit(120s)
  var busy = BusySheet(grain.spacing, 2, seed)
  (coral, neighbor) = (polygon_of(busy.growth, 0), polygon_of(busy.growth, 1))
  for tick in 1..=200 {
    busy.tick(_ => 0.0)
    if tick is 1 | 20 | 200 {
      expect_same_shape(busy.start, polygon_of(busy.growth, busy.number), grain.spacing)
      expect_same_shape(neighbor, polygon_of(busy.growth, 1), grain.spacing)
    }
  }

  expect length_of(busy.growth, 0) > 1.2 * perimeter(coral)
}

test "a thin letter stays where it was drawn at a rate of zero" {
  letter_l = spots([(0, 0), (60, 0), (60, 660), (480, 660), (480, 720), (0, 720)])
  var growth = planted([letter_l])
  expect drift(edit growth, 2000) < 110.0
}

test "a letter with a hole stays where it was drawn at a rate of zero" {
  var growth = planted([square(0, 0, 720), spots([(60, 60), (660, 360), (60, 660)])])
  expect drift(edit growth, 2000) < 110.0
}

// Up to three loops within a few spacings of each other, which may be thin or lie in one another.
// Most are drawn by their corners, so that a corner faces the middle of a long side.
fn cramped(spacing: i32, seed: u64) -> Growth {
  var rng = random.new(seed), growth = Growth(Settings { spacing, seed })
  unit = max(1, rng.between(spacing / 3, spacing))
  count = rng.between(1, 3)
  for _ in 0..30 {
    corners = List.filled_by(rng.between(3, 7), _ => Spot {
      x: i32(unit * rng.below(8)),
      y: i32(unit * rng.below(8)),
    })

    start = if rng.chance(0.2) {
      traced(corners, () => F64(spacing) * (0.5 + rng.float()))
    } else {
      corners
    }

    number = growth.add_loop(start) catch _ { continue }
    if number + 1 == count { break }
  }

  growth
}

// Making room takes a move of up to about two spacings.
test "loops that aren't growing make room for each other, and go no further" (
  grain: Grain,
  seed: u64,
) {
  set_time_limit(120s)
  var growth = cramped(grain.spacing, seed)
  expect drift(edit growth, 1000) <= 3.0 * F64(grain.spacing)
}

// Watches how far some loops go from the lines that they began on.
type Watch { growth: Growth, spacing: F64, starts: List<List<Spot>> = [] }

fn Watch.new(spacing: i32 = 110, seed: u64 = 1) -> Watch {
  Watch { growth: Growth(Settings { spacing, seed }), spacing: F64(spacing) }
}

fn Watch.add(edit self, start: [Spot]) {
  number = @growth.add_loop(start)
  @starts.push(polygon_of(@growth, number))
}

// How many spacings a loop is from its starting line, or its starting points from the loop.
fn Watch.moved(self, number: Size) -> F64 {
  (start, now) = (@starts[number], polygon_of(@growth, number))
  max(furthest_from(start, now), furthest_from(now, start)) / @spacing
}

// Runs some ticks at a rate of zero, and checks every loop after each `stride` of them.
fn Watch.expect_to_stay(edit self, ticks: Int, stride: Int = 1) {
  for _ in 0..ticks by stride {
    for _ in 0..stride { @growth.tick(_ => 0.0) }
    for number in 0..@starts.size { expect @moved(number) <= 5.0 }
  }
}

fn gap_between(a: [Spot], b: [Spot]) -> F64 {
  gaps = [(a, b), (b, a)].flat_map(((line, others)) => {
    sides(line).flat_map(side => others.map(spot => distance_to_side(spot, side)))
  })

  gaps.min() else panic("a line has spots")
}

test "a thin loop doesn't travel by itself" {
  set_time_limit(120s)
  var watch = Watch(seed: u64(each(1..=5)))
  watch.add(
    each(
      spots([(-690, 0), (-400, 20), (190, 50), (600, 40), (-20, 70), (-650, 30), (80, 60)]),
      spots([(-180, 40), (240, 40), (-560, -50), (-80, 20), (-480, -10)]),
    )
  )

  watch.expect_to_stay(8000)
}

test "two thin loops get clear of each other, and don't travel" {
  set_time_limit(120s)
  var watch = Watch(seed: u64(each(1..=5)))
  watch.add(spots([(1100, 10), (-1450, 60), (-1410, 30)]))
  watch.add(spots([(-1440, 90), (-820, 70), (-1030, 80), (620, 90)]))
  watch.expect_to_stay(8000)
  expect gap_between(polygon_of(watch.growth, 0), polygon_of(watch.growth, 1)) > 110.0
}

test "a loop gets clear of a boundary that's beside it or inside it, and doesn't travel" {
  set_time_limit(120s)
  (wall, start) = each(
    (
      spots([(-1320, 110), (-590, 120)]),
      spots([(480, -70), (-1090, 10), (520, -70), (-570, 100), (-1250, 0)]),
    ),
    (spots([(-370, -450), (-50, 70)]), spots([(240, 30), (-360, -490), (-1350, 470)])),
  )

  var watch = Watch(seed: u64(each(1..=5)))
  watch.growth.add_boundary(wall, false)
  watch.add(start)
  watch.expect_to_stay(8000)
  expect gap_between(polygon_of(watch.growth, 0), wall) > 55.0
}

// An arc of a circle, out along one radius and back along a smaller one.
fn letter_c(radius: F64, thickness: F64, degrees: F64, edges: Size) -> List<Spot> {
  angles = List.filled_by(edges + 1, at => (degrees * F64(at) / F64(edges)).to_radians())
  inner = radius - thickness
  angles.map(a => spot_near(radius * a.cos(), radius * a.sin()))
    + angles.reversed().map(a => spot_near(inner * a.cos(), inner * a.sin()))
}

test "a thin letter C thickens, and doesn't uncurl" {
  set_time_limit(120s)
  var watch = Watch(seed: u64(each(1..=5)))
  watch.add(letter_c(1200.0, 20.0, 300.0, 15))
  watch.expect_to_stay(8000)

  letter = polygon_of(watch.growth, 0)
  expect furthest_from(letter[16..], [letter[8]]) > 80.0
}

// Some spots that are scattered over a long, thin box.
fn sliver(count: Size, spacing: F64, edit rng: random.Rng) -> List<Spot> {
  List.filled_by(count, _ => spot_near(spacing * 24.0 * rng.float(), spacing * 1.5 * rng.float()))
}

// Few of these would travel, so each run tries many.
test "any thin loops stay within five spacings, with a boundary or without" (
  grain: Grain,
  seed: u64,
) {
  set_time_limit(120s)
  var rng = random.new(seed)
  for _ in 0..10 {
    var watch = Watch(grain.spacing, seed)
    if rng.chance(0.5) {
      watch.growth.add_boundary(sliver(2, watch.spacing, edit rng), false)
    }

    count = rng.between(1, 3)
    for _ in 0..100 {
      watch.add(sliver(rng.between(3, 7), watch.spacing, edit rng)) catch _ { continue }
      if watch.starts.size == count { break }
    }

    watch.expect_to_stay(2000, stride: 50)
  }
}

test "any thin letter C stays within five spacings" (grain: Grain, seed: u64) {
  set_time_limit(120s)
  var rng = random.new(seed), watch = Watch(grain.spacing, seed)
  radius = watch.spacing * (5.0 + 15.0 * rng.float())
  thickness = max(2.0, watch.spacing * (0.1 + 0.6 * rng.float()))
  watch.add(letter_c(radius, thickness, 240.0 + 100.0 * rng.float(), rng.between(8, 20)))
  watch.expect_to_stay(8000, stride: 200)
}

// The outer bars can't get clear without passing the limit. Where they're finely drawn, points that
// began far apart are squeezed together, and some are removed.
test "a tight stack of bars stays within five spacings, though it needs more room" (
  grain: Grain,
  is_fine: Bool,
  seed: u64,
) {
  set_time_limit(120s)
  var rng = random.new(seed), watch = Watch(grain.spacing, seed)
  width = i32(rng.between(2 * grain.spacing, 4 * grain.spacing))
  gap = max(1, grain.spacing / i32(rng.between(4, 7)))
  step = watch.spacing * if is_fine { 0.13 } else { 9.0 }
  for bar in 0..i32(rng.between(8, 12)) {
    (top, bottom) = (2 * bar * gap, (2 * bar + 1) * gap)
    watch.add(traced(spots([(0, top), (width, top), (width, bottom), (0, bottom)]), () => step))
  }

  watch.expect_to_stay(300, stride: 50)
}

// It would have to turn by nearly ten spacings to get right clear of the wall.
fn triangle_around_a_wall() -> Watch {
  var watch = Watch()
  watch.growth.add_boundary(spots([(-370, -450), (-50, 70)]), false)
  watch.add(spots([(240, 30), (-360, -490), (-1350, 470)]))
  watch
}

test "growth elsewhere doesn't let a cramped loop travel" {
  set_time_limit(120s)
  var watch = triangle_around_a_wall()
  watch.growth.add_boundary(square(5000, 0, 500), true)
  watch.add(square(5200, 200, 100))
  for _ in 0..2000 {
    watch.growth.tick(spot => if spot.x > 5000 { 1.5 } else { 0.0 })
  }

  expect watch.moved(0) <= 5.0 and polygon_of(watch.growth, 1).size > 20
}

// The coral is in a corridor, and only touches the nearer of the two squares that block it.
test "growth pushes still loops as far as it needs" {
  set_time_limit(120s)
  var watch = Watch()
  watch.growth.add_boundary(spots([(9000, -400), (-400, -400), (-400, 400), (9000, 400)]), false)
  watch.add(circle(12, 200.0))
  for x in [i32(400), 1100] { watch.add(square(x, -280, 560)) }
  for _ in 0..1500 {
    front = polygon_of(watch.growth, 1).min_by(spot => spot.x) else panic("a loop has spots")
    watch.growth.tick(spot => if spot.x < front.x - 10 { 3.0 } else { 0.0 })
  }

  expect watch.moved(1) > 7.0 and watch.moved(2) > 7.0
}

test "a cramped loop that was once asked to grow a little doesn't travel either" {
  set_time_limit(120s)
  var watch = triangle_around_a_wall()
  watch.growth.tick(_ => 0.01)
  watch.expect_to_stay(8000, stride: 100)
}
