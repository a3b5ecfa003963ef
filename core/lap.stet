// Measures a loop along its line, so that any stretch of it can then be measured at once.

import ./body { Body }
import ./stretch { DrawnShape, Stretch }
import ./vector { Vector }

// A place on the line. The totals are counted from the loop's first point.
data Mark {
  length: F64 = 0.0,
  rest_length: F64 = 0.0,
  // The area that the drawn line has swept out around that first point.
  drawn_area: F64 = 0.0,
  // This is relative to the first point too, so that areas stay exact far out on the grid.
  drawn: Vector = Vector {},
  memory: F64,
}

fn Mark.toward(self, next: Mark, fraction: F64) -> Mark {
  Mark {
    length: @length + (next.length - @length) * fraction,
    rest_length: @rest_length + (next.rest_length - @rest_length) * fraction,
    drawn_area: @drawn_area + (next.drawn_area - @drawn_area) * fraction,
    drawn: @drawn.toward(next.drawn, fraction),
    memory: @memory,
  }
}

// A mark for each point of a loop, in order, and one more for the return to the first.
pub type Lap { marks: List<Mark> }

// Measures the loop through these points, and gives each its place.
pub fn Lap.measure(ids: [Size], edit bodies: [Body]) -> Lap {
  origin = bodies[ids[0]].drawn
  var marks: List<Mark> = [Mark { memory: bodies[ids[0]].memory }]
  marks.reserve(ids.size)
  for place, id in ids {
    bodies[id].place = place
    (mark, next) = (marks[place], bodies[ids[(place + 1) % ids.size]])
    drawn = next.drawn.minus(origin)
    marks.push(Mark {
      length: mark.length + bodies[id].position.distance_to(next.position),
      rest_length: mark.rest_length + bodies[id].rest_length,
      drawn_area: mark.drawn_area + mark.drawn.cross(drawn) / 2.0,
      drawn,
      memory: next.memory,
    })
  }

  Lap { marks }
}

// The line from a point to `fraction` of the way along an edge, by the shorter way round. Both are
// given by their places.
pub fn Lap.stretch_between(self, point: Size, edge: Size, fraction: F64) -> Stretch {
  here = @marks[point]
  there = @marks[edge].toward(@marks[edge + 1], fraction)
  whole = @marks[@marks.size - 1]

  // The shorter way may pass the first point, where the totals start again.
  laps = ((there.length - here.length) / whole.length).round()
  Stretch {
    length: (there.length - here.length - laps * whole.length).abs(),
    rest_length: (there.rest_length - here.rest_length - laps * whole.rest_length).abs(),
    edge_count: (F64(edge - point) + fraction - laps * F64(@marks.size - 1)).abs(),
    drawn: drawn_between(here, there, laps * whole.drawn_area),
  }
}

// `lapped_area` is the correction for a stretch that passes the first point, and is otherwise zero.
fn drawn_between(here: Mark, there: Mark, lapped_area: F64) -> DrawnShape? {
  memory = max(here.memory, there.memory)
  if memory == 0.0 { return none }

  swept = there.drawn_area - here.drawn_area - lapped_area
  pocket = (swept + there.drawn.cross(here.drawn) / 2.0).abs()
  DrawnShape { memory, gap: here.drawn.distance_to(there.drawn), pocket }
}
