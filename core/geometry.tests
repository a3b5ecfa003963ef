import ./plain

fn segment(x0: i32, y0: i32, x1: i32, y1: i32) -> Segment {
  Segment { from: Spot { x: x0, y: y0 }, to: Spot { x: x1, y: y1 } }
}

// Every segment on a grid of 4 by 4 spots, including those that are just a dot.
fn small_segments() -> List<Segment> {
  List.filled_by(256, n => segment(i32(n % 4), i32(n / 4 % 4), i32(n / 16 % 4), i32(n / 64)))
}

test "small segments meet when the plain version finds a shared point" {
  segments = small_segments()
  for a in segments {
    for b in segments { expect meet(a, b) == plain.share_a_point(a, b) }
  }
}

test "any segments meet when the plain version finds a shared point" (a: Segment, b: Segment) {
  expect meet(a, b) == plain.share_a_point(a, b)
}

test "edges that follow each other clash only if they overlap" {
  edges = small_segments().filter(edge => edge.from != edge.to)
  for a in edges {
    for b in edges.filter(edge => edge.from == a.to) {
      expect clash(a, b) == plain.overlap_at_joint(a, b) and clash(b, a) == clash(a, b)
    }
  }
}

test "edges that start or end together clash" {
  expect clash(segment(0, 0, 5, 0), segment(0, 0, 0, 5))
  expect clash(segment(5, 0, 0, 0), segment(0, 5, 0, 0))
}

test "a miss by a hair is seen across the whole grid" {
  (low, high) = (i32.min_value(), i32.max_value())
  diagonal = segment(low, low, high, high - 1)
  expect not meet(diagonal, segment(high - 1, high - 1, low, high))
  expect meet(diagonal, segment(high - 1, high - 2, low, high))
}

test "small segments are closer than a gap when the plain version says so" {
  (segments, gap) = (small_segments(), each(1, 2, 3))
  for a in segments.filter(a => a.from.x == 0) {
    for b in segments {
      expect are_closer_than(a, b, gap) == plain.come_closer_than(a, b, gap)
    }
  }
}

test "any segments become too close at the same gap as in the plain version" (
  a: Segment,
  b: Segment,
) {
  var low = 0, high = Int.max_value()
  while high - low > 1 {
    gap = low + (high - low) / 2
    expect are_closer_than(a, b, gap) == plain.come_closer_than(a, b, gap)
    if are_closer_than(a, b, gap) { high = gap } else { low = gap }
  }
}

test "a spot that's just the gap from a slope isn't closer, however long that is" {
  slope = segment(-2_000_000_000, -1_500_000_000, 2_000_000_000, 1_500_000_000)
  spot = segment(-1_200_000_000, 1_600_000_000, -1_200_000_000, 1_600_000_000)
  expect not are_closer_than(slope, spot, 2_000_000_000)
  expect are_closer_than(slope, spot, 2_000_000_001)
}

test "a small segment passes within reach of a spot when the plain version says so" {
  (spot, reach) = (Spot { x: i32(each(-1..3)), y: i32(each(-1..3)) }, each(0..4))
  for line in small_segments() {
    expect line.passes_within(spot, reach) == plain.is_within(spot, line, reach)
  }
}

test "a spot that's just the reach from a long slope is within it, and a hair further isn't" {
  slope = segment(-2_000_000_000, -1_500_000_000, 2_000_000_000, 1_500_000_000)
  expect slope.passes_within(Spot { x: -1_200_000_000, y: 1_600_000_000 }, 2_000_000_000)
  expect not slope.passes_within(Spot { x: -1_199_999_999, y: 1_600_000_001 }, 2_000_000_000)
  expect slope.passes_within(Spot { x: i32.min_value(), y: i32.max_value() }, Int.max_value())
}
