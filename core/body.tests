fn body_at(x: F64, rest_length: F64) -> Body {
  Body.drawn_at(Vector { x }, Vector { x: x + rest_length }, Scale(110.0))
}

// A crowded edge can split, and any edge can be joined, before its withheld growth is released.
test "splitting an edge shares out its withheld growth, and joining it adds that up again" {
  var body = Body { ..body_at(0.0, 100.0), withheld_length: 20.0 }
  next = body_at(100.0, 100.0)
  added = body.split(Vector { x: 25.0 }, next)
  expect (body.rest_length, body.withheld_length) == (25.0, 5.0)
  expect (added.rest_length, added.withheld_length) == (75.0, 15.0)

  body.join(added, next)
  expect (body.rest_length, body.withheld_length) == (100.0, 20.0)
}

test "a drawn hairpin is hardly bent when its sides slip past each other" {
  side = each(-1.0, 1.0)
  next = Body { ..body_at(0.0, 100.0), position: Vector { y: side }, drawn: Vector { y: -side } }
  expect body_at(100.0, 100.0).bend(body_at(0.0, 100.0), next).abs() < 0.03
}
