// Shows that counting a ray's crossings tells the two sides of a closed line apart: nothing gets
// from one side to the other without meeting the line.
//
// As a ray's start slides from p to q, the ray sweeps a strip, which is called their shadow here.
// It only begins or stops crossing a segment when it passes one of its ends. Each end in a closed
// line belongs to two segments, so those changes cancel out.

part of geometry

spec fn is_in_shadow(p: Place, q: Place, end: Place) -> Bool {
  (end.y > p.y) != (end.y > q.y) and (q.y > p.y) == (turn(p, q, end) < 0)
}

spec fn have_one_sign(a: Int, b: Int) -> Bool { (a > 0 and b > 0) or (a < 0 and b < 0) }

spec fn are_disjoint(a: Int, b: Int, p: Int, q: Int) -> Bool {
  max(a, b) < min(p, q) or max(p, q) < min(a, b)
}

// The segment from a to b doesn't meet the one from p to q.
spec fn are_clear(a: Place, b: Place, p: Place, q: Place) -> Bool {
  are_disjoint(a.x, b.x, p.x, q.x)
    or are_disjoint(a.y, b.y, p.y, q.y)
    or have_one_sign(turn(a, b, p), turn(a, b, q))
    or have_one_sign(turn(p, q, a), turn(p, q, b))
}

proof fn a_ray_only_changes_at_an_end(a: Place, b: Place, p: Place, q: Place) {
  require are_clear(a, b, p, q)

  claim (is_in_ray(a, b, p) != is_in_ray(a, b, q))
    == (is_in_shadow(p, q, a) != is_in_shadow(p, q, b))

  turn_from_beside(a, b, p)
  turn_from_beside(a, b, q)
  turn_from_beside(p, q, a)
  turn_from_beside(p, q, b)
  turns_agree(a, b, p, q)
  turns_agree(a, b, q, p)
  turns_agree(p, q, a, b)
  turns_agree(p, q, b, a)

  // Going the other way along a segment reverses its turns.
  prove turn(q, p, a) == -turn(p, q, a) and turn(q, p, b) == -turn(p, q, b)
  prove turn(b, a, p) == -turn(a, b, p) and turn(b, a, q) == -turn(a, b, q)
}

// The turn to a place that's level with a segment, and beyond both of its ends.
proof fn turn_from_beside(a: Place, b: Place, c: Place) {
  claim if min(a.y, b.y) <= c.y <= max(a.y, b.y) and a.y != b.y and c.x < min(a.x, b.x) {
    have_one_sign(turn(a, b, c), b.y - a.y)
  }

  claim if min(a.y, b.y) <= c.y <= max(a.y, b.y) and a.y != b.y and c.x > max(a.x, b.x) {
    have_one_sign(turn(a, b, c), a.y - b.y)
  }

  // Both terms have the same sign, or one is zero.
  prove turn(a, b, c) == (b.x - c.x) * (c.y - a.y) + (a.x - c.x) * (b.y - c.y)
}

// Where p is level with the segment from a to b, its turn is a blend of the turns of a and b.
proof fn turns_agree(a: Place, b: Place, p: Place, q: Place) {
  claim can_add_up(
    turn(p, q, b).sign() * (a.y - p.y).sign(),
    turn(p, q, a).sign() * (p.y - b.y).sign(),
    turn(a, b, p).sign() * (q.y - p.y).sign(),
  )

  prove turn(p, q, b) * (a.y - p.y) + turn(p, q, a) * (p.y - b.y) == turn(a, b, p) * (q.y - p.y)
}

spec fn can_add_up(first: Int, second: Int, sum: Int) -> Bool {
  (first + second == 0 and first != 0) or sum == (first + second).sign()
}

// A segment that doesn't meet a closed line has both of its ends on the same side of it.
pub proof fn a_segment_is_on_one_side(line: [Segment], probe: Segment) {
  require is_closed(line), every side in line { not meet(side, probe) }

  claim surrounds(line, probe.from) == surrounds(line, probe.to)

  changes_cancel_out(line, probe, line.size)
}

proof fn changes_cancel_out(line: [Segment], probe: Segment, count: Int) {
  require is_closed(line), every side in line { not meet(side, probe) }
  require 0 < count <= line.size

  claim ((
    line[..count].count(side => side.is_in_ray_from(probe.from))
      + line[..count].count(side => side.is_in_ray_from(probe.to))
  ) % 2 == 1) == (probe.shades(line[0].from) != probe.shades(line[count - 1].to))

  if count > 1 { changes_cancel_out(line, probe, count - 1) }
  a_ray_from_either_end(line[count - 1], probe)
}

spec fn Segment.shades(self, end: Spot) -> Bool {
  opaque
  is_in_shadow(place(@from), place(@to), place(end))
}

proof fn a_ray_from_either_end(side: Segment, probe: Segment) {
  require not meet(side, probe)

  claim (side.is_in_ray_from(probe.from) != side.is_in_ray_from(probe.to))
    == (probe.shades(side.from) != probe.shades(side.to))

  a_ray_only_changes_at_an_end(place(side.from), place(side.to), place(probe.from), place(probe.to))
}

// Of two closed lines that don't meet, each is wholly on one side of the other.
pub proof fn a_line_is_on_one_side(line: [Segment], other: [Segment], at: Int) {
  require is_closed(line), is_closed(other), 0 <= at < other.size
  require every side in line {
    every probe in other { not meet(side, probe) }
  }

  claim surrounds(line, other[at].from) == surrounds(line, other[0].from)

  if at > 0 {
    a_line_is_on_one_side(line, other, at - 1)
    a_segment_is_on_one_side(line, other[at - 1])
  }
}

// The middle of a segment is only on the grid if everything is drawn twice as large.
spec fn halfway(a: Spot, b: Spot) -> Place { Place { x: a.x + b.x, y: a.y + b.y } }

pub spec fn Segment.first_half_shades(self, end: Spot) -> Bool {
  opaque
  is_in_shadow(halfway(@from, @from), halfway(@from, @to), halfway(end, end))
}

// Relates the code's ray, from the middle of a probe, to the ray from its start.
pub proof fn a_ray_from_the_middle(side: Segment, probe: Segment) {
  claim if not meet(side, probe) {
    (side.is_in_ray_from(probe.from) != side.is_hit_from(probe))
      == (probe.first_half_shades(side.from) != probe.first_half_shades(side.to))
  }

  (a, b) = (halfway(side.from, side.from), halfway(side.to, side.to))
  (start, middle) = (halfway(probe.from, probe.from), halfway(probe.from, probe.to))

  // Doubling changes the size of each turn, but not its sign.
  prove turn(a, b, start) == 4 * side.side_of(probe.from)
  prove turn(a, b, middle) == 2 * (side.side_of(probe.from) + side.side_of(probe.to))
  prove turn(start, middle, a) == 2 * probe.side_of(side.from)
  prove turn(start, middle, b) == 2 * probe.side_of(side.to)
  if not meet(side, probe) { a_ray_only_changes_at_an_end(a, b, start, middle) }
}

// A ray from outside a box goes right through it or misses it, so only the heights matter.
pub proof fn a_ray_from_outside(side: Segment, box: Bounds, probe: Segment) {
  claim if box.covers(side.bounds()) and not probe.bounds().overlaps(box) {
    side.is_in_ray_from(probe.from)
      == (probe.from.x < box.min_x and (side.from.y > probe.from.y) != (side.to.y > probe.from.y))
  }

  turn_from_beside(place(side.from), place(side.to), place(probe.from))
}

// The rules about sides would say nothing if `surrounds` were never true, or always.
pub proof fn a_rectangle_surrounds_just_its_inside(low: Spot, high: Spot, spot: Spot) {
  require low.x < high.x, low.y < high.y
  require spot.x != low.x, spot.x != high.x, spot.y != low.y, spot.y != high.y

  claim surrounds(rectangle(low, high), spot)
    == (low.x < spot.x < high.x and low.y < spot.y < high.y)

  sides = rectangle(low, high)
  is_level = low.y < spot.y < high.y
  prove sides[1].is_in_ray_from(spot) == (is_level and spot.x < high.x)
  prove sides[3].is_in_ray_from(spot) == (is_level and spot.x < low.x)
}

spec fn rectangle(low: Spot, high: Spot) -> [Segment] {
  (right, left) = (Spot { x: high.x, y: low.y }, Spot { x: low.x, y: high.y })
  [
    Segment { from: low, to: right },
    Segment { from: right, to: high },
    Segment { from: high, to: left },
    Segment { from: left, to: low },
  ]
}
