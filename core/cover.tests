import ./plain { sides, spots, square }

fn cover_of(layers: [List<List<Spot>>], gap: Int) -> Cover {
  var cover = Cover(gap)
  for polygons in layers {
    cover.add_layer(polygons.flat_map(polygon => sides(polygon)))
  }

  cover
}

// What's visible of the line from (-100, y) to (200, y), as ranges of x.
fn seen_along(y: i32, take cover: Cover) -> List<(i32, i32)> {
  outline = sides(spots([(-100, y), (200, y), (50, 9000)]))
  cover.visible_parts(outline)
    .filter(part => part.edge == outline[0])
    .map(part => (part.spot_at(part.span.from).x, part.spot_at(part.span.to).x))
}

test "a layer hides its inside and a gap around it, with round corners" {
  cover = cover_of([[square(0, 0, 100)]], 10)
  expect seen_along(50, cover) == [(-100, -10), (110, 200)]
  expect seen_along(106, cover) == [(-100, -8), (108, 200)]
}

test "a line that's just the gap away isn't hidden" {
  expect seen_along(110, cover_of([[square(0, 0, 100)]], 10)) == [(-100, 200)]
}

test "a loop within a loop is a hole, but only in its own layer" {
  (outer, inner) = (square(0, 0, 100), square(20, 20, 60))
  expect seen_along(50, cover_of([[outer, inner]], 10)) == [(-100, -10), (30, 70), (110, 200)]
  expect seen_along(50, cover_of([[outer], [], [inner]], 10)) == [(-100, -10), (110, 200)]
}

test "a line is hidden by a layer that surrounds it from afar, or by a vast gap" {
  expect seen_along(0, cover_of([[square(-20_000, -20_000, 40_000)]], 1)) == []
  expect seen_along(0, cover_of([[square(-2_000_000_000, 0, 1)]], Int.max_value())) == []
}

test "of two edges that are just the gap from a layer's edge, only the outer one is visible" {
  outline = sides(square(40, -10, 20))
  var cover = cover_of([[square(0, 0, 100)]], 10)
  expect cover.visible_parts(outline) == [Part { edge: outline[0], span: spans.whole }]
}
