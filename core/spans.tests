import random
import ./figures { distance_to_side_from }
import ./geometry { Spot }

fn span(from: F64, to: F64) -> Span { Span { from, to } }

test "taking spans out leaves the stretches between them, in order" {
  expect whole.without([]) == [whole]
  expect whole.without([span(-2.0, 0.0), span(1.0, 2.0)]) == [whole]
  expect whole.without([span(0.5, 3.0), span(-1.0, 0.5)]) == []
  expect whole.without([span(0.7, 0.8), span(0.1, 0.5), span(0.2, 0.3)])
    == [span(0.0, 0.1), span(0.5, 0.7), span(0.8, 1.0)]
}

// A spot on a coarse lattice, or just off it, so that lines are often parallel or nearly so.
fn lattice_spot(edit rng: random.Rng, unit: Int) -> Spot {
  Spot {
    x: i32(unit * rng.between(-3, 3) + rng.below(2)),
    y: i32(unit * rng.between(-3, 3) + rng.below(2)),
  }
}

test "a span has just the points that are near the other segment, at any scale" (seed: u64) {
  var rng = random.new(seed)
  unit = 1 << rng.below(30)
  for _ in 0..100 {
    edge = Segment { from: lattice_spot(edit rng, unit), to: lattice_spot(edit rng, unit) }
    other = Segment { from: lattice_spot(edit rng, unit), to: lattice_spot(edit rng, unit) }
    if edge.from == edge.to or other.from == other.to { continue }

    radius = F64(unit * rng.below(3) + 1)
    found = near(edge, other, radius)
    ends = if found is some(zone) { [zone.from, zone.to] } else { [0.0, 1.0] }
    for share in List.filled_by(21, i => F64(i) / 20.0) + ends.map(end => end.clamp(0.0, 1.0)) {
      place = Vector.at(edge.from).toward(Vector.at(edge.to), share)
      distance = distance_to_side_from(place.x, place.y, other)
      if found is some(zone) and zone.from < share < zone.to {
        expect distance < radius + 0.002
      } else {
        expect distance > radius
      }
    }
  }
}
