// When points are added and removed, and what is recorded about them.

import ../growfold { Ancestry, Growth, Parents, Settings }
import ../core/figures { circle, perimeter }
import ../core/plain { spots, square }
import ./helpers/checked_tick { tick_and_check }
import ./helpers/drawings { length_of, planted, points_of, small }

test "nothing grows at a rate that isn't above zero" {
  rate = each(0.0, -0.0, -1.0, -F64.infinity(), 0.0 / 0.0)
  var growth = planted([square(0, 0, 500)], small)
  for _ in 0..50 { growth.tick(_ => rate) }
  expect points_of(growth).size == 4
}

test "a starting edge splits at any rate if it's over half the spacing, and over 4" {
  (spacing, limit) = each((i32(400), i32(200)), (4, 4))
  side = each(limit - 1, limit + 1)
  var growth = planted([square(0, 0, side)], Settings { spacing })
  growth.tick(_ => 1e-9)
  expect points_of(growth).size == if side > limit { 8 } else { 4 }
}

test "a circle has gained points by the time it has doubled, however finely it's drawn" {
  start = circle(each(24, 100, 150, 250, 360, 450, 700, 2000))
  var growth = planted([start])
  while length_of(growth) < 2.0 * perimeter(start) { growth.tick(_ => 1.0) }
  expect growth.outlines()[0].points.count(point => point.id >= start.size) > 100
}

test "of two points that are squeezed together, the younger is removed" {
  start = spots([(0, 0), (1000, 0), (1001, 0), (2000, 0), (1000, 2000), (0, 1)])
  var growth = planted([start], Settings { spacing: 400 })
  tick_and_check(edit growth, [], _ => 0.0)
  expect growth.outlines()[0].points.map(point => Int(point.id)) == [0, 1, 3, 4]
}

test "a starting point is removed if it's under an eighth of the spacing, or 2, from an older one" {
  (spacing, limit) = each((i32(400), i32(50)), (8, 2))
  gap = each(limit - 1, limit)
  var growth = planted([spots([(0, 0), (gap, 0), (4000, 0), (0, 4000)])], Settings { spacing })
  growth.tick(_ => 0.0)
  expect points_of(growth).size == if gap < limit { 3 } else { 4 }
}

test "a point's ancestry leads back to a starting edge" {
  var growth = planted([square(0, 0, 1000)], small)

  // The first tick only splits the bottom edge, and the second splits both of its halves.
  for _ in 0..2 {
    growth.tick(spot => if spot.y > 990 and 5 < spot.x < 995 { 1.0 } else { 0.0 })
  }

  expect growth.outlines()[0].points.map(point => (Int(point.id), Int(point.age)))
    == [(0, 2), (1, 2), (2, 2), (5, 0), (4, 1), (6, 0), (3, 2)]
  expect growth.ancestry(3) == Ancestry { born: 0, parents: none, generation: 0, founder: 3 }
  expect growth.ancestry(6)
    == Ancestry { born: 2, parents: Parents { before: 4, after: 3 }, generation: 2, founder: 2 }
  expect growth.ancestry(each(-1, 7, Int.max_value())) is none
}

test "a loop that's added later starts at age 0, and a removed point keeps its ancestry" {
  var growth = Growth(Settings { spacing: 400 })
  for _ in 0..3 { growth.tick(_ => 1.0) }
  _ = growth.add_loop(spots([(0, 0), (1, 0), (2000, 0), (1000, 2000)]))
  expect growth.outlines()[0].points.all(point => point.age == 0)

  growth.tick(_ => 0.0)
  expect points_of(growth).size == 3
  expect growth.ancestry(1) == Ancestry { born: 3, parents: none, generation: 0, founder: 1 }
}
