// Decides when a loop is crowding itself. A line is always close to its own next few edges, and if
// those pushed as other lines do, they would lengthen it without growth.

// A fold is too tight if the way across it is less than this share of the way around.
const tightest_fold = 0.8

// A line whose edges are this many reaches long can push a fold open without being stretched.
const sturdy_edge = 0.25

// A drawn detour that's no longer than this many reaches is just a corner, whatever its shape.
const longest_corner = 3.0

// A pocket's area, as a share of its gap times its length, is at most a quarter for a corner,
// however sharp. A deep slot's is nearly a half, and a neck's is more. This lies between them.
const fullest_corner = 0.375

// Rounding two points to the grid can bring them nearly this much closer.
const rounding = 1.5

// The part of a loop between two places on it, which are its ends.
pub data Stretch {
  length: F64,
  rest_length: F64,
  edge_count: F64,
  // This is none once both ends have forgotten how they were drawn.
  drawn: DrawnShape?,
}

// A stretch as it was drawn.
pub data DrawnShape {
  // How much of it is remembered, at the end that remembers more.
  memory: F64,
  // How far apart the ends were drawn.
  gap: F64,
  // The area between the drawn line and the straight way across that gap.
  pocket: F64,
}

// How far apart the ends would like to be. They're now `gap` apart, and nothing pushes beyond
// `reach`.
pub fn Stretch.wanted_gap(self, gap: F64, reach: F64) -> F64 {
  // The sides of a drawn slot or neck push each other just as two loops would.
  if @drawn is some(drawn) and not drawn.runs_on(@rest_length, reach) { return reach }
  max(@spread_gap(gap, reach), @shape_gap(gap, reach))
}

// A squeezed line spreads out until it has its rest length, which is what makes it fold.
fn Stretch.spread_gap(self, gap: F64, reach: F64) -> F64 {
  min(reach, gap * @rest_length / @length)
}

// A line wants its drawn corners at first, and round folds as growth makes it forget them.
fn Stretch.shape_gap(self, gap: F64, reach: F64) -> F64 {
  fold_gap = @fold_gap(gap, reach)
  drawn = @drawn else return fold_gap
  fold_gap + drawn.memory * (drawn.corner_gap(reach) - fold_gap)
}

// A fold that's too tight pushes itself open, but only as hard as its line can bear.
fn Stretch.fold_gap(self, gap: F64, reach: F64) -> F64 {
  open_gap = min(reach, tightest_fold * @rest_length)
  min(open_gap, gap + @sturdiness(reach) * (open_gap - gap))
}

// How much of the push that opens a fold the line can bear, from 0 to 1. It goes by the cube of the
// edges' length. With edges half as long, a line has twice as many points to be pushed and twice as
// many springs to give, which makes a square. The third power allows for its limper joints.
fn Stretch.sturdiness(self, reach: F64) -> F64 {
  edge_length = @rest_length / @edge_count
  min(1.0, edge_length / (sturdy_edge * reach)).powi(3)
}

// The sides of a drawn corner only push if they're closer than they were drawn, so it stays sharp.
fn DrawnShape.corner_gap(self, reach: F64) -> F64 { min(reach, @gap - rounding) }

// Whether a line of this length just runs on, straight or round a corner.
fn DrawnShape.runs_on(self, length: F64, reach: F64) -> Bool {
  length <= longest_corner * reach or @pocket <= fullest_corner * (@gap + rounding) * length
}
