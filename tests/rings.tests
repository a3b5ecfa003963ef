// Growth rings are true copies of their ticks.

import ../growfold { Growth, Ring, Settings }
import ../core/plain { spots, square }
import ./helpers/drawings { grown, polygons_of, small, spots_of, usual }

test "rings show the outlines just as they were" {
  ticks_per_ring = each(u32(1), 7, 41)
  var growth = Growth(Settings { ..small, ticks_per_ring }), expected = List<Ring>()
  _ = growth.add_loop(square(0, 0, 40))
  for tick in 1..=40 {
    if tick == 20 { _ = growth.add_loop(square(500, 0, 40)) }
    growth.tick(_ => 2.0)
    if tick % ticks_per_ring == 0 { expected.push(Ring { tick, outlines: growth.outlines() }) }
    expect growth.rings() == expected
  }
}

test "a later boundary may cross a ring and another boundary, and the rings stay as they were" {
  var growth = Growth(Settings { ..usual, ticks_per_ring: 1 })
  growth.add_boundary(spots([(-1, -5000), (-1, 5000)]), false)
  _ = growth.add_loop(square(0, 0, 1000))
  for _ in 0..200 { growth.tick(_ => 0.0) }
  rings = copy growth.rings()
  expect spots_of(rings[0].outlines[0]) == spots([(10, 0), (1000, 0), (1000, 1000), (10, 1000)])
  expect polygons_of(growth) == [square(137, 0, 1000)]

  expect growth.add_boundary(spots([(-50, 500), (50, 500)]), false) succeeds
  expect growth.rings() == rings
}

test "keeping rings doesn't change the drawing, and none are kept unless they're asked for" {
  without = grown([square(0, 0, 40)], 30, 2.0, small)
  with_rings = grown([square(0, 0, 40)], 30, 2.0, Settings { ..small, ticks_per_ring: 4 })
  expect without.rings().is_empty()
  expect with_rings.outlines() == without.outlines()
}
