import ./core/plain { spots, square }

const small = Settings { spacing: 20 }

fn Growth.polygons(self) -> List<List<Spot>> {
  @outlines().map(outline => outline.points.map(point => point.spot))
}

test "loops come back as they were given, with ids in order" {
  var growth = Growth(small)
  expect growth.outlines() == []
  expect growth.add_loop(square(0, 0, 100)) == 0
  expect growth.add_loop(square(10, 10, 5).reversed()) == 1
  expect growth.polygons() == [square(0, 0, 100), square(10, 10, 5).reversed()]
  expect growth.outlines()[1].points.map(point => Int(point.id)) == [4, 5, 6, 7]
}

test "a loop's repeated spots are left out" {
  var growth = Growth(small)
  _ = growth.add_loop(spots([(0, 0), (0, 0), (9, 0), (9, 9), (9, 9), (0, 9), (0, 0), (0, 0)]))
  expect growth.polygons() == [square(0, 0, 9)]
}

test "a bad loop or boundary is refused with its reason, and changes nothing" {
  var growth = Growth(small)
  _ = growth.add_loop(square(0, 0, 10))
  growth.add_boundary(spots([(50, -50), (50, 50)]), false)
  before = copy growth

  expect growth.add_loop([]) fails :too_few_points
  expect growth.add_loop(spots([(20, 0), (30, 0), (20, 0)])) fails :too_few_points
  expect growth.add_loop(spots([(20, 0), (25, 0), (30, 0)])) fails :meets_itself
  expect growth.add_loop(spots([(20, 0), (30, 9), (30, 0), (20, 9)])) fails :meets_itself
  expect growth.add_loop(square(10, 10, 10)) fails :meets_outline
  expect growth.add_loop(square(40, 0, 10)) fails :meets_boundary
  expect growth.add_boundary(spots([(20, 20)]), true) fails :too_few_points
  expect growth.add_boundary(
    spots([(-5, 5), (-5, 20), (5, 20), (5, 10)]),
    false,
  ) fails :meets_outline
  expect growth.outlines() == before.outlines()

  // The walls before the one that was refused aren't left behind, and no ids were used up.
  expect growth.add_loop(square(-7, 15, 4)) == 1
  expect growth.outlines()[1].points[0].id == 4
}

test "only a closed boundary has a wall from its last spot to its first" {
  var growth = Growth(small)
  _ = growth.add_loop(square(0, 0, 10))
  around_a_corner = spots([(-20, 5), (20, 40), (20, 5)])
  expect growth.add_boundary(around_a_corner, true) fails :meets_outline
  expect growth.add_boundary(around_a_corner, false) succeeds
}

// With so few spots, generated shapes often touch.
type Near = i32 where 0 <= it <= 7
type Shape = List<(Near, Near)> where it.size <= 6

fn shape_spots(shape: Shape) -> List<Spot> { shape.map(((x, y)) => Spot { x, y }) }

test "a loop is accepted exactly when it meets nothing" (fence: Shape, shapes: List<Shape>) {
  var growth = Growth(small), drawn = List<List<Spot>>()
  if fence.size >= 2 {
    growth.add_boundary(shape_spots(fence), true)
    drawn.push(shape_spots(fence))
  }

  for shape in shapes {
    given = shape_spots(shape)
    corners = plain.sides(given).filter(side => side.from != side.to).map(side => side.from)
    if plain.is_simple(corners) and drawn.all(other => plain.are_apart(corners, other)) {
      expect growth.add_loop(given) succeeds
      drawn.push(corners)
    } else {
      expect growth.add_loop(given) fails _
    }
  }
}

test "a spacing that the grid can't draw is refused" {
  expect Growth(Settings { spacing: each(i32.min_value(), 0, 3) }) fails :spacing_too_small
  expect Growth(Settings { spacing: each(4, i32.max_value()) }) succeeds
}

test "crowded loops push each other apart" {
  var growth = Growth(small)
  _ = growth.add_loop(square(0, 0, 30))
  _ = growth.add_loop(square(31, 0, 30))
  for _ in 0..200 { growth.tick() }

  polygons = growth.polygons()
  expect polygons[0].all(left => polygons[1].all(right => right.x - left.x >= 18))
}

test "a boundary pushes a loop away" {
  var growth = Growth(small)
  _ = growth.add_loop(square(1, 0, 30))
  growth.add_boundary(spots([(0, -1000), (0, 1000)]), false)
  for _ in 0..200 { growth.tick() }
  expect growth.polygons()[0].all(spot => spot.x >= 18)
}

test "a loop that's left alone keeps its size" {
  var growth = Growth(small)
  _ = growth.add_loop(square(0, 0, 1000))
  for _ in 0..200 { growth.tick() }
  for at, corner in square(0, 0, 1000) {
    expect Vector.at(growth.polygons()[0][at]).minus(Vector.at(corner)).length() < 10.0
  }
}
