// Measures a loop along its line, to tell when it's crowding itself. A line is always close to its
// own next few edges, and if those pushed as other lines do, they would stretch it without growth.

import ./body { Body }

// A fold is too tight if the way across it is less than this share of the way around.
const tightest_fold = 0.8

// A place on the line. The totals are counted from the loop's first point.
data Mark { length: F64 = 0.0, rest_length: F64 = 0.0 }

fn Mark.toward(self, next: Mark, fraction: F64) -> Mark {
  Mark {
    length: @length + (next.length - @length) * fraction,
    rest_length: @rest_length + (next.rest_length - @rest_length) * fraction,
  }
}

// A mark for each point of a loop, in order, and one more for the return to the first.
pub type Lap { marks: List<Mark> }

// Measures the loop through these points, and gives each its place.
pub fn Lap.measure(ids: [Size], edit bodies: [Body]) -> Lap {
  var marks: List<Mark> = [Mark {}]
  for place, id in ids {
    bodies[id].place = place
    (mark, next) = (marks[place], bodies[ids[(place + 1) % ids.size]])
    marks.push(Mark {
      length: mark.length + bodies[id].position.distance_to(next.position),
      rest_length: mark.rest_length + bodies[id].rest_length,
    })
  }

  Lap { marks }
}

// How far apart a point would like to be from a place that's `fraction` of the way along an edge of
// its own loop. They're now `gap` apart, and nothing pushes beyond `reach`.
pub fn Lap.wanted_gap(self, point: Body, edge: Body, fraction: F64, gap: F64, reach: F64) -> F64 {
  here = @marks[point.place]
  there = @marks[edge.place].toward(@marks[edge.place + 1], fraction)
  whole = @marks[@marks.size - 1]

  // The shorter way between them may pass the first point.
  laps = ((there.length - here.length) / whole.length).round()
  length = (there.length - here.length - laps * whole.length).abs()
  rest_length = (there.rest_length - here.rest_length - laps * whole.rest_length).abs()

  // A squeezed line spreads out until it has its rest length, which is what makes it fold.
  spread_gap = min(reach, gap * rest_length / length)
  fold_gap = min(reach, tightest_fold * rest_length)
  max(spread_gap, fold_gap)
}
