import random
import ./plain { spots, squared_distance }

// Looks at every remaining stroke each time.
fn slow_route(take left: List<Stroke>) -> List<Stroke> {
  var route = List<Stroke>(), here = Spot { x: 0, y: 0 }
  while left.find_min_by(
    stroke => (
      stroke.pen,
      min(
        squared_distance(here, stroke.spots[0]),
        squared_distance(here, stroke.spots.reversed()[0]),
      ),
    )
  ) is some(at) {
    var next = left.remove(at)
    if squared_distance(here, next.spots.reversed()[0]) < squared_distance(here, next.spots[0]) {
      next.spots.reverse()
    }

    here = next.spots.reversed()[0]
    route.push(next)
  }

  route
}

// From a grid so small that most choices are ties, to the whole of it.
test "the route is the one that a look at every stroke finds" (seed: u64) {
  var rng = random.new(seed)
  radius = 1 << rng.between(1, 31)
  var given = List.filled_by(rng.below(60), loop_number => {
    var line = List.filled_by(3, _ => Spot {
      x: i32(rng.between(-radius, radius - 1)),
      y: i32(rng.between(-radius, radius - 1)),
    })

    if rng.chance(0.2) { line.push(line[0]) }
    Stroke { spots: line, pen: 2 * rng.below(3), tick: 0, loop_number }
  })

  given.sort_by(stroke => stroke.pen)
  expect nearest_first(given) == slow_route(given)
}

test "the pen finds a stroke in the opposite corner of the grid" {
  (low, high) = (i32.min_value(), i32.max_value())
  first = Stroke { spots: spots([(0, 0), (low, low)]), pen: 0, tick: 0, loop_number: 0 }
  second = Stroke { ..first, spots: spots([(high, high), (high, high - 1)]) }
  expect nearest_first([second, first])
    == [first, Stroke { ..second, spots: second.spots.reversed() }]
}
