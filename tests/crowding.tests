// How lines that are too close push each other, whether they're drawn finely or by their corners.

import random
import ../growfold { Settings }
import ../core/figures { Grain, circle, furthest_from, traced }
import ../core/plain { spots, square }
import ./helpers/drawings { drift, grown, planted, polygon_of, polygons_of, small }

test "crowded loops push each other apart" {
  var growth = planted([square(0, 0, 30), square(31, 0, 30)], small)
  for _ in 0..200 { growth.tick(_ => 0.0) }

  polygons = polygons_of(growth)
  expect polygons[0].all(left => polygons[1].all(right => right.x - left.x >= 18))
}

test "a boundary pushes a loop away" {
  var growth = planted([square(1, 0, 30)], small)
  growth.add_boundary(spots([(0, -1000), (0, 1000)]), false)
  for _ in 0..200 { growth.tick(_ => 0.0) }
  expect polygon_of(growth).all(spot => spot.x >= 18)
}

test "the sides of a narrow slot push each other apart at a rate of zero" {
  slot = spots([(2000, 980), (500, 980), (500, 1020), (2000, 1020), (2000, 2000), (0, 2000)])
  corners = spots([(0, 0), (2000, 0)]) + slot
  opened = polygon_of(grown([traced(corners, () => 40.0)], 200, 0.0))
  expect opened.all(spot => spot.x < 1000 or (spot.y - 1000).abs() > 50)
}

test "a coral pushes away a square that's drawn by its corners" {
  var growth = planted([square(-4400, -2000, 4000), circle(20, 200.0)])
  for _ in 0..250 {
    growth.tick(spot => if spot.x > -300 and spot.y.abs() < 1000 { 1.5 } else { 0.0 })
  }

  expect growth.outlines()[0].points[1].spot.x < -510
}

test "a boundary's corner pushes away the long side that it points at" {
  var growth = planted([square(0, 0, 2000)])
  growth.add_boundary(spots([(1000, -5), (700, -600), (1300, -600)]), true)
  for _ in 0..500 { growth.tick(_ => 0.0) }
  expect furthest_from(polygon_of(growth), spots([(1000, -5)])) > 100.0
}

// The square's top is pressed by all the points of a bar that's wedged against it.
test "a long edge doesn't shake when hundreds of points push it" {
  bar = traced(spots([(20, -400), (3980, -400), (3980, -40), (20, -40)]), () => 15.0)
  var growth = planted([square(0, 0, 4000), bar])
  for y in [i32(-420), 4020] { growth.add_boundary(spots([(-1000, y), (5000, y)]), false) }
  for _ in 0..200 { growth.tick(_ => 0.0) }
  for _ in 0..10 { expect drift(edit growth, 1) < 3.0 }
}

type Crowder = boundary | open_boundary | other_loop

// A spike points at one side of a square, from inside or outside. The square is drawn with anything
// from a point every quarter of a spacing to just its corners.
test "whatever crowds a still loop ends up clear of it, however the loop is drawn" (
  grain: Grain,
  crowder: Crowder,
  is_inside: Bool,
  seed: u64,
) {
  set_time_limit(120s)
  var rng = random.new(seed)
  spacing = grain.spacing
  step = F64(spacing) * 2.0.pow(-2.0 + 7.0 * rng.float())
  var growth = planted([traced(square(0, 0, 8 * spacing), () => step)], Settings { spacing, seed })

  away: i32 = if is_inside { 1 } else { -1 }
  (x, y) = (i32(rng.between(2 * spacing, 6 * spacing)), i32(rng.between(1, spacing / 2)))
  base = away * (y + 3 * spacing)
  spike = spots([(x, away * y), (x - spacing, base), (x + spacing, base)])
  match crowder {
    :boundary => growth.add_boundary(spike, true)
    :open_boundary =>
      growth.add_boundary(if rng.chance(0.5) { spike } else { spike.reversed() }, false)
    :other_loop => _ = growth.add_loop(spike)
  }

  for _ in 0..200 { growth.tick(_ => 0.0) }
  polygons = polygons_of(growth)
  tip = (polygons.get(1) else spike)[0]
  expect furthest_from(polygons[0], [tip]) > 0.7 * F64(spacing)
}
