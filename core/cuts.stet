// Puts the cut ends of a visible part on the grid.
//
// That tilts the part a little, which can move any of it under a layer in front, or onto another
// line of its own layer. So each end is tried on both sides of its edge, and each choice is checked
// exactly. If none is clear, the stretches that pass too close to what's in the way are left out,
// and the rest is tried again.

import ./cover { Cover, Part }
import ./geometry { Segment, Spot, clash, meet }
import ./segment_index { Search, SegmentIndex }
import ./spans { Span }

// An end may be this far outside its span, in grid steps, so that it can be at the very cut.
const overshoot = 0.01

// No choice strays this far from its span. So nothing is in the way twice, and the tries end.
const leeway = 1.02

// How many times to look further back for a spot that's nearer to the edge. Each goes twice as far.
const retreat_count = 12

// Fits the parts of one layer.
pub type Cutter {
  // A piece keeps off all of these, drawn or not, which leaves room for the pieces that come later.
  edges: SegmentIndex,
  // The pieces of cut edges so far.
  pieces: SegmentIndex = SegmentIndex.new(),
  piece_count: Size = 0,
  search: Search = Search.new(),
}

// What's left of a span, once it keeps away from everything that one choice ran into.
data Detour {
  rest: List<Span>,
  // The share of the edge that's lost to its own layer. What's lost to the layers in front was
  // nearly hidden anyway.
  loss: F64,
}

pub fn Cutter.new(edges: [Segment]) -> Cutter { Cutter { edges: SegmentIndex.of(edges) } }

// Returns the segments to draw for a part, in order.
pub fn Cutter.fit(edit self, part: Part, edit cover: Cover) -> List<Segment> {
  if part.span == spans.whole { return [part.edge] }

  var fitted = List<Segment>(), pending: List<Span> = [part.span]
  while pending.pop() is some(span) {
    match @try_choices(part.edge, span, edit cover) {
      :clear(piece) => {
        fitted.push(piece)
        @pieces.put(@piece_count, piece)
        @piece_count += 1
      }
      :blocked(rest) => pending.append(rest.reversed())
    }
  }

  fitted
}

type Outcome = clear(Segment) | blocked(List<Span>)

fn Cutter.try_choices(edit self, edge: Segment, span: Span, edit cover: Cover) -> Outcome {
  (first, last) = steps_in(edge, span)
  var detours = List<Detour>()
  for choice in choices(edge, first, last) {
    (hiders, touched) = (cover.edges_too_close_to(choice), @lines_touched_by(choice, edge))
    if hiders.is_empty() and touched.is_empty() { return :clear(choice) }

    crowded = spans_near(edge, touched, leeway)
    detours.push(Detour {
      rest: span.without(crowded + spans_near(edge, hiders, F64(cover.gap) + leeway)),
      loss: span.share() - span.without(crowded).sum(left => left.share()),
    })
  }

  // Counting the cuts favors a stroke that's a little shorter over one that's broken.
  best = detours.min_by(detour => (detour.loss, cut_count(detour.rest))) else return :blocked([])
  if best.loss > 0.0 and @straighter_piece(edge, span, best.rest, edit cover) is some(piece) {
    return :clear(piece)
  }

  :blocked(best.rest)
}

// Between two close lines, any tilt may cost a long stretch. But a little further back, the edge
// usually passes much nearer to a spot. The ends only go back into what would be lost anyway.
fn Cutter.straighter_piece(
  edit self,
  edge: Segment,
  span: Span,
  rest: [Span],
  edit cover: Cover,
) -> Segment? {
  (first, last) = steps_in(edge, span)
  kept = Span { from: rest.first()?.from else span.to, to: rest.last()?.to else span.from }
  (kept_first, kept_last) = steps_in(edge, kept)

  // An end that's a point of the outline stays there.
  latest = if first == 0 { first } else { min(kept_first, last) }
  earliest = if last == step_count(edge) { last } else { max(kept_last, first) }
  for doubling in 0..retreat_count {
    back = 1 << doubling
    from = straightest_step(edge, min(first + back, latest), min(first + 2 * back - 1, latest))
    to = straightest_step(edge, max(last - 2 * back + 1, earliest), max(last - back, earliest))
    for choice in choices(edge, from, to) {
      if @lines_touched_by(choice, edge).is_empty()
          and cover.edges_too_close_to(choice).is_empty() {
        return choice
      }
    }
  }

  none
}

// The step from `low` to `high` at which the edge is nearest to a spot.
fn straightest_step(edge: Segment, low: Int, high: Int) -> Int {
  steps = step_count(edge)
  rise = min((Int(edge.to.x) - edge.from.x).abs(), (Int(edge.to.y) - edge.from.y).abs())
  List.filled_by(high - low + 1, i => low + i).min_by(step => {
    above = i128(rise) * step % steps
    min(above, steps - above)
  }) else panic("the range isn't empty")
}

fn Cutter.lines_touched_by(edit self, piece: Segment, edge: Segment) -> List<Segment> {
  @edges.find(piece.bounds(), edit @search)
  var lines = @search.found.map(entry => entry.segment).filter(line => line != edge)
  @pieces.find(piece.bounds(), edit @search)
  lines.extend(@search.found.map(entry => entry.segment))
  lines.filter(line => touches(piece, edge, line))
}

// A piece may only be joined to another line at one of its edge's own ends.
fn touches(piece: Segment, edge: Segment, line: Segment) -> Bool {
  is_joined = (piece.from == edge.from and piece.from == line.to)
    or (piece.to == edge.to and piece.to == line.from)
  if is_joined { clash(piece, line) } else { meet(piece, line) }
}

fn spans_near(edge: Segment, others: [Segment], radius: F64) -> List<Span> {
  others.filter_map(other => spans.near(edge, other, radius))
}

fn cut_count(rest: [Span]) -> Int { rest.sum(span => Int(span.from > 0.0) + Int(span.to < 1.0)) }

// The first and last whole steps in a span.
fn steps_in(edge: Segment, span: Span) -> (Int, Int) {
  steps = F64(step_count(edge))
  first = (span.from * steps - overshoot).ceil().to_int() else panic("a span is finite")
  last = (span.to * steps + overshoot).floor().to_int() else panic("a span is finite")
  (first, last)
}

// The segments that could stand for the edge between two steps, nearest first.
fn choices(edge: Segment, first: Int, last: Int) -> List<Segment> {
  if first >= last { return [] }

  ends = spots_beside(edge, last)
  spots_beside(edge, first).flat_map(from => ends.map(to => Segment { from, to }))
}

// A step is one grid unit along the axis that the edge runs furthest in.
fn step_count(edge: Segment) -> Int {
  max((Int(edge.to.x) - edge.from.x).abs(), (Int(edge.to.y) - edge.from.y).abs())
}

// The one or two spots that are less than a unit from where the edge is after this many steps.
fn spots_beside(edge: Segment, step: Int) -> List<Spot> {
  var spots = List<Spot>()
  for rounding in [Round.half_even, :floor, :ceiling] {
    spots.push_unique(Spot {
      x: between(edge.from.x, edge.to.x, step, step_count(edge), rounding),
      y: between(edge.from.y, edge.to.y, step, step_count(edge), rounding),
    })
  }

  spots
}

fn between(from: i32, to: i32, step: Int, steps: Int, rounding: Round) -> i32 {
  i32(from + ((Int(to) - from).mul_div(step, steps, rounding) else panic("an edge has a length")))
}
