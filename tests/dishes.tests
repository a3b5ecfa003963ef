// A loop in a dish folds until the dish is full, and then settles.

import math { pi }
import random
import ../growfold { Growth, Settings, Spot }
import ../core/figures { Grain, circle, distance, spot_near }
import ../core/plain { square }
import ./helpers/drawings { length_of, planted, points_of, polygon_of, small, usual }

fn length_after(edit growth: Growth, ticks: Int, rate: F64) -> F64 {
  for _ in 0..ticks { growth.tick(_ => rate) }
  length_of(growth)
}

// At the least spacing, rounding to the grid changes a length by 2% or so from one tick to the
// next.
fn mean_length(edit growth: Growth, ticks: Int, rate: F64) -> F64 {
  var total = 0.0
  for _ in 0..ticks { total += length_after(edit growth, 1, rate) }
  total / F64(ticks)
}

fn expect_to_reach(edit growth: Growth, length: F64, rate: F64) {
  while length_after(edit growth, 50, rate) < length { expect growth.tick_count() < 8000 }
}

test "a circle fills a small dish, whether it begins near the wall or not" {
  set_time_limit(120s)
  (dish, start, rate, length) = each(
    (circle(180, 880.0), circle(180, 748.0), 0.5, 15_000.0),
    (circle(90, 770.0), circle(90, 693.0), 1.5, 11_000.0),
    (circle(90, 440.0), circle(12, 44.0), 0.5, 3300.0),
  )

  var growth = planted([start], Settings { ..usual, seed: u64(each(1..=5)) }, [dish])
  expect_to_reach(edit growth, length, rate)
}

test "a circle that all but touches a finely drawn dish comes away from it, and fills it" {
  set_time_limit(120s)
  dish = circle(3000, 20_000.0)
  var growth = planted([circle(260, 19_995.0)], Settings { ..usual, spacing: 5000 }, [dish])
  _ = length_after(edit growth, 20, 1.5)
  expect polygon_of(growth).all(spot => distance(spot, Spot { x: 0, y: 0 }) < 17_500.0)
  expect_to_reach(edit growth, 150_000.0, 1.5)
}

// The wall's push is larger than the circle, and can squash it flat.
test "a tiny circle beside the wall fills its dish" {
  set_time_limit(120s)
  (x, y) = (i32(each(340, 380, 420)), i32(each(0, 30, 60, 90)))
  speck = circle(8, each(1.0, 3.0)).map(spot => Spot { x: spot.x + x, y: spot.y + y })
  var growth = planted([speck], usual, [circle(90, 440.0)])
  expect_to_reach(edit growth, 3300.0, 1.5)
}

type Start = anywhere | centered | against_the_wall | speck_near_the_wall

// A circle of this kind that fits within a radius.
fn Start.circle_within(self, room: F64, spacing: F64, edit rng: random.Rng) -> List<Spot> {
  radius = match self {
    :anywhere | :centered => max(1.0, room * rng.float())
    :against_the_wall => room
    :speck_near_the_wall => 1.0 + spacing / 16.0 * rng.float()
  }

  offset = match self {
    :anywhere => (room - radius) * rng.float()
    :centered | :against_the_wall => 0.0
    :speck_near_the_wall => room - radius - spacing * rng.float()
  }

  shift = spot_near(offset, 0.0).x
  circle(count_between(4.0, 400.0, edit rng), radius)
    .map(spot => Spot { ..spot, x: spot.x + shift })
}

// Small counts are as likely as large ones.
fn count_between(low: F64, high: F64, edit rng: random.Rng) -> Size {
  (low * (high / low).pow(rng.float())).to_int() else panic("a count is finite")
}

// Most of the dishes are close to the smallest, and most of the rates are close to the slowest.
test "any circle fills a round dish of four spacings or more, and settles" (
  grain: Grain,
  start: Start,
  seed: u64,
) {
  set_time_limit(120s)
  var rng = random.new(seed)
  spacing = F64(grain.spacing)
  (radius, sides) =
    (spacing * (4.0 + 4.0 * rng.float().powi(4)), count_between(24.0, 4000.0, edit rng))
  rate = 0.5 + 2.5 * rng.float().powi(2)

  var growth = Growth(Settings { spacing: grain.spacing, seed })
  growth.add_boundary(circle(sides, radius), true)

  // Rounding to the grid can make a circle touch itself or the wall.
  var room = radius * (pi / F64(sides)).cos() - 1.0
  while growth.outlines().is_empty() {
    _ = growth.add_loop(start.circle_within(room, spacing, edit rng)) catch _ { 0 }
    room -= 0.1
  }

  // Lines that are a spacing apart, and half of one from the wall, would be this long.
  full = pi * (radius - spacing / 2.0).powi(2) / spacing
  expect_to_reach(edit growth, 0.8 * full, rate)
  _ = length_after(edit growth, 800, rate)
  settled = mean_length(edit growth, 200, rate)
  expect mean_length(edit growth, 200, rate) < 1.03 * settled
}

test "a full dish settles down, with room between its lines" {
  set_time_limit(120s)
  var growth = planted([square(0, 0, 40)], small, [square(-50, -50, 140)])
  for _ in 0..600 { growth.tick(_ => 3.0) }
  full = points_of(growth).size
  for _ in 0..600 { growth.tick(_ => 3.0) }
  expect full > 80 and points_of(growth).size < full * 11 / 10

  polygon = polygon_of(growth)
  for i, a in polygon {
    for j in i + 5..min(polygon.size, i + polygon.size - 4) {
      expect distance(a, polygon[j]) > 10.0
    }
  }
}

test "a full dish stays full when its rate drops to zero" {
  var growth = planted([square(0, 0, 40)], small)
  growth.add_boundary(square(-50, -50, 140), true)
  for _ in 0..600 { growth.tick(_ => 3.0) }
  full = length_of(growth)
  for _ in 0..200 { growth.tick(_ => 0.0) }
  expect 0.95 < length_of(growth) / full < 1.05
}

test "a full dish's lines keep a quarter of the spacing from its walls" {
  set_time_limit(120s)
  dish = square(-550, -550, 1100)
  var growth = planted([circle(20, 200.0)], Settings { ..usual, seed: each(u64(1), 2) })
  growth.add_boundary(dish, true)
  for _ in 0..800 { growth.tick(_ => 3.0) }

  points = growth.outlines()[0].points
  expect points.size > 200
  expect points.all(point => max(point.spot.x.abs(), point.spot.y.abs()) < 550 - 110 / 4)
}
