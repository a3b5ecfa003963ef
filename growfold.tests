// Starting a drawing, and the limit on a point's step, whose tests need a Growth's private fields.
// Every other subject has a file in tests/.

import math { tau }
import ./core/figures { Grain, Shape, Shapes, distance, shape_spots }
import ./core/plain { spots, square }
import ./tests/helpers/drawings { planted, points_of, polygons_of, small, usual }

test "loops come back as they were given, with ids in order" {
  var growth = Growth(small)
  expect growth.outlines() == []
  expect growth.add_loop(square(0, 0, 100)) == 0
  expect growth.add_loop(square(10, 10, 5).reversed()) == 1
  expect polygons_of(growth) == [square(0, 0, 100), square(10, 10, 5).reversed()]
  expect growth.outlines()[1].points.map(point => Int(point.id)) == [4, 5, 6, 7]
}

test "a loop's repeated spots are left out" {
  start = spots([(0, 0), (0, 0), (9, 0), (9, 9), (9, 9), (0, 9), (0, 0), (0, 0)])
  growth = planted([start], small)
  expect polygons_of(growth) == [square(0, 0, 9)]
}

test "a bad loop or boundary is refused with its reason, and changes nothing" {
  var growth = planted([square(0, 0, 10)], small)
  growth.add_boundary(spots([(50, -50), (50, 50)]), false)
  before = copy growth

  expect growth.add_loop([]) fails :too_few_points
  expect growth.add_loop(spots([(20, 0), (30, 0), (20, 0)])) fails :too_few_points
  expect growth.add_loop(spots([(20, 0), (25, 0), (30, 0)])) fails :meets_itself
  expect growth.add_loop(spots([(20, 0), (30, 9), (30, 0), (20, 9)])) fails :meets_itself
  expect growth.add_loop(square(10, 10, 10)) fails :meets_outline
  expect growth.add_loop(square(40, 0, 10)) fails :meets_boundary
  expect growth.add_boundary(spots([(20, 20)]), true) fails :too_few_points
  expect growth.add_boundary(
    spots([(-5, 5), (-5, 20), (5, 20), (5, 10)]),
    false,
  ) fails :meets_outline
  expect growth.outlines() == before.outlines()

  // The walls before the one that was refused aren't left behind, and no ids were used up.
  expect growth.add_loop(square(-7, 15, 4)) == 1
  expect growth.outlines()[1].points[0].id == 4
}

fn heart(count: Size) -> List<Spot> {
  List.filled_by(count, j => {
    t = tau * F64(j) / F64(count)
    height = 13.0 * t.cos() - 5.0 * (2.0 * t).cos() - 2.0 * (3.0 * t).cos() - (4.0 * t).cos()
    figures.spot_near(3200.0 * t.sin().powi(3), 200.0 * height)
  })
}

test "a heart is refused if it's so finely drawn that its cusp rounds to a line" {
  var growth = Growth(usual)
  fine = heart(120)
  expect [fine[119], fine[0], fine[1]] == spots([(0, 1011), (0, 1000), (0, 1011)])
  expect growth.add_loop(fine) fails :meets_itself

  expect growth.add_loop(heart(40)) == 0
  expect growth.outlines()[0].points.map(point => Int(point.id))
    == List.filled_by(40, id => Int(id))
}

test "only a closed boundary has a wall from its last spot to its first" {
  var growth = planted([square(0, 0, 10)], small)
  around_a_corner = spots([(-20, 5), (20, 40), (20, 5)])
  expect growth.add_boundary(around_a_corner, true) fails :meets_outline
  expect growth.add_boundary(around_a_corner, false) succeeds
}

test "a loop is accepted exactly when it meets nothing" (fence: Shape, shapes: List<Shape>) {
  var growth = Growth(small), drawn = List<List<Spot>>()
  if fence.size >= 2 {
    growth.add_boundary(shape_spots(fence), true)
    drawn.push(shape_spots(fence))
  }

  for shape in shapes {
    given = shape_spots(shape)
    corners = plain.sides(given).filter(side => side.from != side.to).map(side => side.from)
    if plain.is_simple(corners) and drawn.all(other => plain.are_apart(corners, other)) {
      expect growth.add_loop(given) succeeds
      drawn.push(corners)
    } else {
      expect growth.add_loop(given) fails _
    }
  }
}

test "a spacing that the grid can't draw is refused" {
  expect Growth(Settings { spacing: each(i32.min_value(), 0, 3) }) fails :spacing_too_small
  expect Growth(Settings { spacing: each(4, i32.max_value()) }) succeeds
}

// Runs one tick, and returns the furthest that a point has moved, before rounding and after it.
fn longest_moves(edit growth: Growth, rate_at: fn(Spot) -> F64) -> (F64, F64) {
  before = copy growth
  growth.tick(rate_at)
  var exact = 0.0, on_grid = 0.0
  for point in points_of(growth) {
    position = growth.bodies[point.id].position

    // Or a point that's been stopped could build up a long step without being seen to move.
    expect position.nearest_spot() == point.spot
    if point.age == 0 { continue }
    was = before.bodies[point.id].position
    exact = max(exact, (position.x - was.x).hypot(position.y - was.y))
    on_grid = max(on_grid, distance(before.loops.nodes[point.id].spot, point.spot))
  }

  (exact, on_grid)
}

test "no point moves more than an eighth of the spacing in a tick" (
  grain: Grain,
  shapes: Shapes,
  rates: [F64; 3],
  seed: u64,
) {
  (step, unit) = (F64(grain.spacing) / 8.0, max(1, grain.spacing / 8))
  var growth = Growth(Settings { spacing: grain.spacing, seed })
  growth.add_boundary(square(-1, -1, 15 * unit + 2), true)
  for at, shape in shapes {
    (dx, dy) = (i32(at % 2 * 8), i32(at / 2 % 2 * 8))
    start = shape.map(((x, y)) => Spot { x: (x + dx) * unit, y: (y + dy) * unit })
    _ = growth.add_loop(start) catch _ { continue }
  }

  for _ in 0..20 {
    (exact, on_grid) = longest_moves(edit growth, spot => rates[Int(spot.x).floor_mod(3)])
    expect exact <= step + 1e-9 and on_grid <= step + 1.42
  }
}

test "a point that's pushed hard moves just an eighth of the spacing" {
  grain = each(Grain.all)
  var growth = planted([square(0, 0, 10 * grain.spacing)], Settings { spacing: grain.spacing })
  for _ in 0..30 {
    growth.add_boundary(spots([(-1, -100_000), (-1, 100_000)]), false)
  }

  (exact, _) = longest_moves(edit growth, _ => 0.0)
  expect (exact - F64(grain.spacing) / 8.0).abs() < 1e-9
}
