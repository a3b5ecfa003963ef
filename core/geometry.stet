// Exact geometry on the integer drawing grid. No answer here is rounded, and nothing overflows.

part proofs/rays, proofs/reach

// A place on the drawing grid.
pub data Spot { x: i32, y: i32 }

// A straight line that includes both of its ends.
pub data Segment { from: Spot, to: Spot }

// An upright rectangle that includes its border.
pub data Bounds { min_x: i32, min_y: i32, max_x: i32, max_y: i32 }

pub fn Spot.squared_distance_to(self, other: Spot) -> i128 {
  (dx, dy) = (i128(Int(other.x) - @x), i128(Int(other.y) - @y))
  dx * dx + dy * dy
}

pub fn Segment.dot(spot: Spot) -> Segment { Segment { from: spot, to: spot } }

// The segments of a closed line. The last one joins its last spot to its first.
pub fn sides_of(spots: [Spot]) -> List<Segment> {
  List.filled_by(spots.size, at => Segment {
    from: spots[at],
    to: spots[following(at, spots.size)],
  })
}

// The position after `at`, on a closed line of `count` spots.
pub fn following(at: Size, count: Size) -> Size {
  if at + 1 == count { 0 } else { at + 1 }
}

pub fn Segment.bounds(self) -> Bounds {
  Bounds {
    min_x: min(@from.x, @to.x),
    min_y: min(@from.y, @to.y),
    max_x: max(@from.x, @to.x),
    max_y: max(@from.y, @to.y),
  }
}

pub fn Bounds.overlaps(self, other: Bounds) -> Bool {
  // A search can't predict these, so `&` saves it three branches.
  (@min_x <= other.max_x)
    & (other.min_x <= @max_x)
    & (@min_y <= other.max_y)
    & (other.min_y <= @max_y)
}

pub fn Bounds.covers(self, other: Bounds) -> Bool {
  @min_x <= other.min_x
    and other.max_x <= @max_x
    and @min_y <= other.min_y
    and other.max_y <= @max_y
}

pub fn Bounds.union(self, other: Bounds) -> Bounds {
  Bounds {
    min_x: min(@min_x, other.min_x),
    min_y: min(@min_y, other.min_y),
    max_x: max(@max_x, other.max_x),
    max_y: max(@max_y, other.max_y),
  }
}

// Adds a margin on every side, as far as the grid goes.
pub fn Bounds.widened(self, margin: Int) -> Bounds {
  require margin >= 0

  Bounds {
    min_x: i32(max(i128(@min_x) - margin, i32.min_value())),
    min_y: i32(max(i128(@min_y) - margin, i32.min_value())),
    max_x: i32(min(i128(@max_x) + margin, i32.max_value())),
    max_y: i32(min(i128(@max_y) + margin, i32.max_value())),
  }
}

// Positive on one side of the segment's line, negative on the other, and zero on the line.
fn Segment.side_of(self, spot: Spot) -> i128 {
  i128(Int(@to.x) - @from.x) * i128(Int(spot.y) - @from.y)
    - i128(Int(@to.y) - @from.y) * i128(Int(spot.x) - @from.x)
}

fn Segment.is_to_one_side_of(self, line: Segment) -> Bool {
  (first, second) = (line.side_of(@from), line.side_of(@to))
  (first > 0 and second > 0) or (first < 0 and second < 0)
}

// Whether two segments cross or touch.
pub fn meet(a: Segment, b: Segment) -> Bool {
  a.bounds().overlaps(b.bounds()) and not a.is_to_one_side_of(b) and not b.is_to_one_side_of(a)
}

// Whether some point of one segment is less than `gap` from some point of the other.
pub fn are_closer_than(a: Segment, b: Segment, gap: Int) -> Bool {
  require gap >= 1

  a.passes_closer_than(b.from, gap)
    or a.passes_closer_than(b.to, gap)
    or b.passes_closer_than(a.from, gap)
    or b.passes_closer_than(a.to, gap)
    or meet(a, b)
}

fn Segment.passes_closer_than(self, spot: Spot, gap: Int) -> Bool {
  @squared_distance_to(spot, :floor) < i128(gap) * gap
}

// Whether some point of the segment is at most `reach` from the spot.
pub fn Segment.passes_within(self, spot: Spot, reach: Int) -> Bool {
  claim if result { is_within(spot, self, reach) } by {
    the_nearest_point_is_within(spot, self, reach, @squared_distance_to(spot, :ceiling))
  }

  @squared_distance_to(spot, :ceiling) <= i128(reach) * reach
}

// Rounding down changes no `<` with a whole number, and rounding up changes no `<=`.
fn Segment.squared_distance_to(self, spot: Spot, rounding: Round) -> i128 {
  (to_start, to_end) = (spot.squared_distance_to(@from), spot.squared_distance_to(@to))
  squared_length = @from.squared_distance_to(@to)
  is_beside = (to_start - to_end).abs() < squared_length
  if not is_beside { return min(to_start, to_end) }

  side = @side_of(spot)
  side.mul_div(side, squared_length, rounding) else panic("a squared distance fits")
}

// Whether `second`, which starts where `first` ends, runs back along it.
pub fn doubles_back(first: Segment, second: Segment) -> Bool {
  first.side_of(second.to) == 0
    and (is_reversed(first.from.x, first.to.x, second.to.x)
      or is_reversed(first.from.y, first.to.y, second.to.y))
}

fn is_reversed(start: i32, turn: i32, end: i32) -> Bool {
  (start < turn and end < turn) or (start > turn and end > turn)
}

// Whether two edges of outlines can't both be drawn. They may only meet where one ends and the
// other starts. Two loops that share a point still clash, since two edges start there.
pub fn clash(a: Segment, b: Segment) -> Bool {
  if a.to == b.from { return doubles_back(a, b) }
  if b.to == a.from { return doubles_back(b, a) }
  meet(a, b)
}

// Whether a ray from the middle of `probe`, along the x axis, passes through this segment. A closed
// line surrounds that middle if an odd number of its segments are hit.
pub fn Segment.is_hit_from(self, probe: Segment) -> Bool {
  doubled_y = Int(probe.from.y) + probe.to.y
  is_rising = 2 * Int(@to.y) > doubled_y
  is_rising != (2 * Int(@from.y) > doubled_y)
    and is_rising == (@side_of(probe.from) + @side_of(probe.to) > 0)
}

// Whether a ray from `spot`, along the x axis, passes through this segment. An end that's level
// with the ray counts as being at a lower y, so a ray through a joint passes through just one edge.
pub spec fn Segment.is_in_ray_from(self, spot: Spot) -> Bool {
  opaque
  is_in_ray(place(@from), place(@to), place(spot))
}

// Whether a closed line surrounds a spot that isn't on it. A ray from there crosses it an odd
// number of times.
pub spec fn surrounds(line: [Segment], spot: Spot) -> Bool {
  opaque
  line.count(side => side.is_in_ray_from(spot)) % 2 == 1
}

pub spec fn is_closed(line: [Segment]) -> Bool {
  line.size > 0
    and line[line.size - 1].to == line[0].from
    and every at in 1..line.size { line[at - 1].to == line[at].from }
}

// A spot whose coordinates have no limit.
spec data Place { x: Int, y: Int }

spec fn place(spot: Spot) -> Place { Place { x: spot.x, y: spot.y } }

spec fn turn(a: Place, b: Place, c: Place) -> Int {
  (b.x - a.x) * (c.y - a.y) - (b.y - a.y) * (c.x - a.x)
}

spec fn is_in_ray(a: Place, b: Place, start: Place) -> Bool {
  (a.y > start.y) != (b.y > start.y) and (b.y > start.y) == (turn(a, b, start) > 0)
}

// A coordinate that's `part / whole` of the way from `from` to `to`, multiplied by `whole`.
spec fn scaled(from: Int, to: Int, part: Int, whole: Int) -> Int {
  from * (whole - part) + to * part
}

// The point that's `s / whole` of the way along one segment, and `t / whole` along another.
spec data Meeting { s: Int, t: Int, whole: Int }

spec fn is_shared(a: Segment, b: Segment, at: Meeting) -> Bool {
  at.whole > 0
    and 0 <= at.s <= at.whole
    and 0 <= at.t <= at.whole
    and scaled(a.from.x, a.to.x, at.s, at.whole) == scaled(b.from.x, b.to.x, at.t, at.whole)
    and scaled(a.from.y, a.to.y, at.s, at.whole) == scaled(b.from.y, b.to.y, at.t, at.whole)
}

// These two say what "not crossing" means. They call none of the code, so they share no slip in it.
pub spec fn share_nothing(a: Segment, b: Segment) -> Bool {
  opaque
  every at: Meeting { not is_shared(a, b, at) }
}

pub spec fn share_just_their_joint(first: Segment, second: Segment) -> Bool {
  opaque
  every at: Meeting {
    if is_shared(first, second, at) { at.s == at.whole and at.t == 0 }
  }
}

// The point that's `part / whole` of the way along a segment.
spec data Share { part: Int, whole: Int }

// Some point of the segment is at most `reach` from the spot. This calls none of the code either.
pub spec fn is_within(spot: Spot, segment: Segment, reach: Int) -> Bool {
  opaque
  any at: Share { is_within_at(spot, segment, reach, at) }
}

spec fn is_within_at(spot: Spot, segment: Segment, reach: Int, at: Share) -> Bool {
  dx = scaled(segment.from.x, segment.to.x, at.part, at.whole) - spot.x * at.whole
  dy = scaled(segment.from.y, segment.to.y, at.part, at.whole) - spot.y * at.whole
  at.whole > 0
    and 0 <= at.part <= at.whole
    and dx * dx + dy * dy <= reach * reach * at.whole * at.whole
}

pub proof fn meet_misses_nothing(a: Segment, b: Segment) {
  claim meet(a, b) or share_nothing(a, b)

  prove every at: Meeting {
    if is_shared(a, b, at) { meet(a, b) }
  } by {
    a_shared_point_is_found(a, b, at.s, at.t, at.whole)
  }
}

pub proof fn doubles_back_misses_nothing(first: Segment, second: Segment) {
  require first.to == second.from, first.from != first.to, second.from != second.to

  claim doubles_back(first, second) or share_just_their_joint(first, second)

  prove every at: Meeting {
    if is_shared(first, second, at) {
      doubles_back(first, second) or (at.s == at.whole and at.t == 0)
    }
  } by {
    an_overlap_is_found(first, second, at.whole - at.s, at.t)
  }
}

// Going `back` along the first edge from the joint reaches the same point as going `on` along the
// second.
proof fn an_overlap_is_found(first: Segment, second: Segment, back: Int, on: Int) {
  require first.to == second.from, first.from != first.to, second.from != second.to
  require back >= 0, on >= 0
  require (first.from.x - first.to.x) * back == (second.to.x - first.to.x) * on
  require (first.from.y - first.to.y) * back == (second.to.y - first.to.y) * on

  claim doubles_back(first, second) or (back == 0 and on == 0)

  // Unless that point is the joint, the two edges are in line.
  prove first.side_of(second.to) * on == 0
}

// `meet` misses nothing: it's true of any two segments that share a point, even between the grid's
// spots. That point is `s / whole` of the way along a, and `t / whole` of the way along b.
pub proof fn a_shared_point_is_found(a: Segment, b: Segment, s: Int, t: Int, whole: Int) {
  require whole > 0, 0 <= s <= whole, 0 <= t <= whole
  require scaled(a.from.x, a.to.x, s, whole) == scaled(b.from.x, b.to.x, t, whole)
  require scaled(a.from.y, a.to.y, s, whole) == scaled(b.from.y, b.to.y, t, whole)

  claim meet(a, b)

  // The point is within both segments' bounds, so those overlap.
  stays_between(a.from.x, a.to.x, s, whole)
  stays_between(a.from.y, a.to.y, s, whole)
  stays_between(b.from.x, b.to.x, t, whole)
  stays_between(b.from.y, b.to.y, t, whole)

  // It's also on both lines, so neither segment is wholly to one side of the other.
  reaches_the_line(a, b, s, t, whole)
  reaches_the_line(b, a, t, s, whole)
}

proof fn stays_between(from: Int, to: Int, part: Int, whole: Int) {
  require whole > 0, 0 <= part <= whole

  claim min(from, to) * whole <= scaled(from, to, part, whole) <= max(from, to) * whole
}

proof fn reaches_the_line(a: Segment, line: Segment, s: Int, t: Int, whole: Int) {
  require whole > 0, 0 <= s <= whole
  require scaled(a.from.x, a.to.x, s, whole) == scaled(line.from.x, line.to.x, t, whole)
  require scaled(a.from.y, a.to.y, s, whole) == scaled(line.from.y, line.to.y, t, whole)

  claim not a.is_to_one_side_of(line)

  prove scaled(line.side_of(a.from), line.side_of(a.to), s, whole) == 0

  stays_between(line.side_of(a.from), line.side_of(a.to), s, whole)
}
