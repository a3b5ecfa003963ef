// Measures a loop along its line, to tell when it's crowding itself. A line is always close to its
// own next few edges, and if those pushed as other lines do, they would stretch it without growth.

import ./body { Body }
import ./vector { Vector }

// A fold is too tight if the way across it is less than this share of the way around.
const tightest_fold = 0.8

// A line whose edges are this many reaches long can push a fold open without being stretched.
const sturdy_edge = 0.25

// A drawn detour that's no longer than this many reaches is just a corner, whatever its shape.
const longest_corner = 3.0

// Rounding two points to the grid can bring them nearly this much closer.
const rounding = 1.5

// A place on the line. The totals are counted from the loop's first point.
data Mark {
  length: F64 = 0.0,
  rest_length: F64 = 0.0,
  // The area that the drawn line has swept out around that first point.
  drawn_area: F64 = 0.0,
  // This is relative to the first point too, so that areas stay exact far out on the grid.
  drawn: Vector = Vector {},
  memory: F64,
}

fn Mark.toward(self, next: Mark, fraction: F64) -> Mark {
  Mark {
    length: @length + (next.length - @length) * fraction,
    rest_length: @rest_length + (next.rest_length - @rest_length) * fraction,
    drawn_area: @drawn_area + (next.drawn_area - @drawn_area) * fraction,
    drawn: @drawn.toward(next.drawn, fraction),
    memory: @memory,
  }
}

// A mark for each point of a loop, in order, and one more for the return to the first.
pub type Lap { marks: List<Mark> }

// Measures the loop through these points, and gives each its place.
pub fn Lap.measure(ids: [Size], edit bodies: [Body]) -> Lap {
  origin = bodies[ids[0]].drawn
  var marks: List<Mark> = [Mark { memory: bodies[ids[0]].memory }]
  for place, id in ids {
    bodies[id].place = place
    (mark, next) = (marks[place], bodies[ids[(place + 1) % ids.size]])
    drawn = next.drawn.minus(origin)
    marks.push(Mark {
      length: mark.length + bodies[id].position.distance_to(next.position),
      rest_length: mark.rest_length + bodies[id].rest_length,
      drawn_area: mark.drawn_area + mark.drawn.cross(drawn) / 2.0,
      drawn,
      memory: next.memory,
    })
  }

  Lap { marks }
}

// How far apart a point would like to be from a place that's `fraction` of the way along an edge of
// its own loop. They're now `gap` apart, and nothing pushes beyond `reach`.
pub fn Lap.wanted_gap(self, point: Body, edge: Body, fraction: F64, gap: F64, reach: F64) -> F64 {
  here = @marks[point.place]
  there = @marks[edge.place].toward(@marks[edge.place + 1], fraction)
  whole = @marks[@marks.size - 1]

  // The shorter way between them may pass the first point.
  laps = ((there.length - here.length) / whole.length).round()
  length = (there.length - here.length - laps * whole.length).abs()
  rest_length = (there.rest_length - here.rest_length - laps * whole.rest_length).abs()
  edge_count = (F64(edge.place - point.place) + fraction - laps * F64(@marks.size - 1)).abs()

  // A squeezed line spreads out until it has its rest length, which is what makes it fold.
  spread_gap = min(reach, gap * rest_length / length)
  open_gap = min(reach, tightest_fold * rest_length)
  fold_gap = min(open_gap, gap + sturdiness(rest_length / edge_count, reach) * (open_gap - gap))
  memory = max(here.memory, there.memory)
  if memory == 0.0 { return max(spread_gap, fold_gap) }

  drawn_gap = here.drawn.distance_to(there.drawn)
  swept = there.drawn_area - here.drawn_area - laps * whole.drawn_area
  pocket = (swept + there.drawn.cross(here.drawn) / 2.0).abs()
  if not runs_on(rest_length, drawn_gap, pocket, reach) { return reach }

  max(spread_gap, fold_gap + memory * (min(reach, drawn_gap - rounding) - fold_gap))
}

// How much of the push that opens a fold a line can bear, from 0 to 1. With edges of half the
// length, it has twice as many points to be pushed and twice as many springs to give, so it would
// stretch four times as far. Its joints are limper too.
fn sturdiness(edge_length: F64, reach: F64) -> F64 {
  min(1.0, edge_length / (sturdy_edge * reach)).powi(3)
}

// Whether a stretch of line just runs on, straight or round a corner, given the gap between its
// ends and the area of the pocket behind that gap. However sharp a corner is, that area is at most
// a quarter of the gap times the length. A deep slot's is nearly a half, and a neck's is more.
fn runs_on(length: F64, gap: F64, pocket: F64, reach: F64) -> Bool {
  length <= longest_corner * reach or pocket <= 0.375 * (gap + rounding) * length
}
