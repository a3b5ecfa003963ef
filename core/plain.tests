// Slow, plain geometry for the tests. It calls none of the library's code.

import big
import ./geometry { Segment, Spot }

data Step { x: i128, y: i128 }

fn step(from: Spot, to: Spot) -> Step {
  Step { x: i128(to.x) - i128(from.x), y: i128(to.y) - i128(from.y) }
}

fn cross(a: Step, b: Step) -> i128 { a.x * b.y - a.y * b.x }

pub fn squared_distance(a: Spot, b: Spot) -> i128 {
  between = step(a, b)
  between.x * between.x + between.y * between.y
}

fn lies_on(spot: Spot, segment: Segment) -> Bool {
  (a, b) = (step(spot, segment.from), step(spot, segment.to))
  cross(a, b) == 0 and a.x * b.x + a.y * b.y <= 0
}

fn is_from_zero_to_one(numerator: i128, denominator: i128) -> Bool {
  0 <= numerator <= denominator or denominator <= numerator <= 0
}

// Solves for how far along each segment their lines cross.
pub fn share_a_point(a: Segment, b: Segment) -> Bool {
  (along_a, along_b, gap) = (step(a.from, a.to), step(b.from, b.to), step(a.from, b.from))
  denominator = cross(along_a, along_b)
  if denominator == 0 {
    return lies_on(a.from, b) or lies_on(a.to, b) or lies_on(b.from, a) or lies_on(b.to, a)
  }

  is_from_zero_to_one(cross(gap, along_b), denominator)
    and is_from_zero_to_one(cross(gap, along_a), denominator)
}

// Whether two edges share more than the point where `first` ends and `second` starts.
pub fn overlap_at_joint(first: Segment, second: Segment) -> Bool {
  lies_on(first.from, second) or lies_on(second.to, first)
}

// Whether the segments come closer than `gap`. They cross, or one's end is near the other.
pub fn come_closer_than(a: Segment, b: Segment, gap: Int) -> Bool {
  share_a_point(a, b)
    or [a.from, a.to].any(spot => compare_distance(spot, b, gap) < 0)
    or [b.from, b.to].any(spot => compare_distance(spot, a, gap) < 0)
}

pub fn is_within(spot: Spot, segment: Segment, reach: Int) -> Bool {
  compare_distance(spot, segment, reach) <= 0
}

// Finds the segment's nearest point, which is `part / whole` of the way along it.
fn compare_distance(spot: Spot, segment: Segment, limit: Int) -> Int {
  (along, out) = (step(segment.from, segment.to), step(segment.from, spot))
  whole = max(1, along.x * along.x + along.y * along.y)
  part = (along.x * out.x + along.y * out.y).clamp(0, whole)
  squared(out.x * whole - along.x * part)
    .add(squared(out.y * whole - along.y * part))
    .compare(squared(whole).mul(squared(limit)))
}

fn squared(n: i128) -> big.Nat {
  big.Nat.from_limbs([u64.wrap(n.abs()), u64(n.abs() >> 64)]).pow(2)
}

pub fn spots(pairs: [(i32, i32)]) -> List<Spot> { pairs.map(((x, y)) => Spot { x, y }) }

pub fn square(left: i32, top: i32, size: i32) -> List<Spot> {
  spots([(left, top), (left + size, top), (left + size, top + size), (left, top + size)])
}

pub fn sides(polygon: [Spot]) -> List<Segment> {
  List.filled_by(polygon.size, i => Segment {
    from: polygon[i],
    to: polygon[(i + 1) % polygon.size],
  })
}

// Whether a closed line has at least three corners, and never crosses or touches itself.
pub fn is_simple(polygon: [Spot]) -> Bool {
  edges = sides(polygon)
  for i, edge in edges {
    if overlap_at_joint(edge, edges[(i + 1) % edges.size]) { return false }
    for j in i + 2..edges.size {
      if (j + 1) % edges.size != i and share_a_point(edge, edges[j]) { return false }
    }
  }

  edges.size >= 3
}

// Whether two closed lines never cross or touch each other.
pub fn are_apart(first: [Spot], second: [Spot]) -> Bool {
  others = sides(second)
  sides(first).all(a => others.all(b => not share_a_point(a, b)))
}

// Whether a closed line surrounds a spot that isn't on it, by its winding number.
pub fn surrounds(polygon: [Spot], spot: Spot) -> Bool {
  var winding = 0
  for side in sides(polygon) {
    turn = cross(step(spot, side.from), step(spot, side.to))
    if side.from.x <= spot.x < side.to.x and turn < 0 { winding += 1 }
    if side.to.x <= spot.x < side.from.x and turn > 0 { winding -= 1 }
  }

  winding != 0
}

pub fn has_positive_area(polygon: [Spot]) -> Bool {
  sides(polygon).sum(side => cross(step(polygon[0], side.from), step(polygon[0], side.to))) > 0
}
