// Puts the cut ends of a visible part on the grid.
//
// That tilts the part a little, which can move any of it under a layer in front. So each end is
// tried on both sides of its edge, and each choice is checked exactly. If none is clear, the
// stretches that pass too close to what's in the way are left out, and the rest is tried again.

import ./cover { Cover, Part }
import ./geometry { Segment, Spot }
import ./spans { Span }

// An end may be this far outside its span, in grid steps, so that it can be at the very cut.
const overshoot = 0.01

// No choice strays this far from its span. So nothing is in the way twice, and the tries end.
const leeway = 1.02

// Returns the segments to draw for a part, in order.
pub fn fit(part: Part, edit cover: Cover) -> List<Segment> {
  if part.span == spans.whole { return [part.edge] }

  var pieces = List<Segment>(), pending: List<Span> = [part.span]
  while pending.pop() is some(span) {
    var detours = List<List<Span>>()
    for choice in choices(part.edge, span) {
      hiders = cover.edges_too_close_to(choice)
      if hiders.is_empty() {
        pieces.push(choice)
        detours.clear()
        break
      }

      detours.push(span.without(spans_near(part.edge, hiders, F64(cover.gap) + leeway)))
    }

    if detours.min_by(rest => cut_count(rest)) is some(rest) { pending.append(rest.reversed()) }
  }

  pieces
}

fn spans_near(edge: Segment, others: [Segment], radius: F64) -> List<Span> {
  others.filter_map(other => spans.near(edge, other, radius))
}

fn cut_count(rest: [Span]) -> Int { rest.sum(span => Int(span.from > 0.0) + Int(span.to < 1.0)) }

// The segments that could stand for a span, nearest first. There are none if it's too short.
fn choices(edge: Segment, span: Span) -> List<Segment> {
  steps = F64(step_count(edge))
  first = (span.from * steps - overshoot).ceil().to_int() else panic("a span is finite")
  last = (span.to * steps + overshoot).floor().to_int() else panic("a span is finite")
  if first >= last { return [] }

  ends = spots_beside(edge, last)
  spots_beside(edge, first).flat_map(from => ends.map(to => Segment { from, to }))
}

// A step is one grid unit along the axis that the edge runs furthest in.
fn step_count(edge: Segment) -> Int {
  max((Int(edge.to.x) - edge.from.x).abs(), (Int(edge.to.y) - edge.from.y).abs())
}

// The one or two spots that are less than a unit from where the edge is after this many steps.
fn spots_beside(edge: Segment, step: Int) -> List<Spot> {
  var spots = List<Spot>()
  for rounding in [Round.half_even, :floor, :ceiling] {
    spots.push_unique(Spot {
      x: between(edge.from.x, edge.to.x, step, step_count(edge), rounding),
      y: between(edge.from.y, edge.to.y, step, step_count(edge), rounding),
    })
  }

  spots
}

fn between(from: i32, to: i32, step: Int, steps: Int, rounding: Round) -> i32 {
  i32(from + ((Int(to) - from).mul_div(step, steps, rounding) else panic("an edge has a length")))
}
