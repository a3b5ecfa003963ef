// The layers in front, and what they leave visible of a line behind them.

import ./geometry { Bounds, Segment, Spot, are_closer_than }
import ./segment_index { Search, SegmentIndex }
import ./spans { Span }
import ./vector { Vector }

// A stretch of one edge.
pub data Part { edge: Segment, span: Span }

type Layer { edges: SegmentIndex, bounds: Bounds }

pub type Cover {
  pub readonly gap: Int,
  // From the front, without the empty ones.
  layers: List<Layer> = [],
  search: Search = Search.new(),
} where gap >= 1

pub fn Cover.new(gap: Int) -> Cover { Cover { gap } }

// Adds a layer behind the others. These are the edges of all its outlines.
pub fn Cover.add_layer(edit self, edges: [Segment]) {
  if edges.is_empty() { return }
  @layers.push(Layer { edges: SegmentIndex.of(edges), bounds: bounds_of(edges) })
}

// The parts of an outline that no layer hides, in order. An edge comes back whole just when none of
// it is hidden. That's exact, though the places where the others are cut aren't.
pub fn Cover.visible_parts(edit self, outline: [Segment]) -> List<Part> {
  area = bounds_of(outline).widened(@gap)
  var parts = outline.map(edge => Part { edge, span: spans.whole })

  // The layer just in front is the most like this one, so it's likely to hide the most.
  for layer in reverse @layers {
    if not layer.bounds.overlaps(area) { continue }
    parts = layer.parts_clear_of_edges(parts, @gap, edit @search)
    parts = layer.parts_outside(parts, edit @search)
    if parts.is_empty() { break }
  }

  parts
}

// The edges in front that are closer than the gap to some of a segment.
pub fn Cover.edges_too_close_to(edit self, segment: Segment) -> List<Segment> {
  area = segment.bounds().widened(@gap)
  var close = List<Segment>()
  for layer in @layers {
    if not layer.bounds.overlaps(area) { continue }
    layer.edges.find(area, edit @search)
    for entry in @search.found {
      if are_closer_than(segment, entry.segment, @gap) { close.push(entry.segment) }
    }
  }

  close
}

fn Layer.parts_clear_of_edges(self, parts: [Part], gap: Int, edit search: Search) -> List<Part> {
  // A wide gap takes in thousands of edges, but the nearest usually hides a long run of parts
  // alone.
  var clear = List<Part>(), nearest: Segment? = none
  for part in parts {
    if part.is_all_hidden_by(nearest, gap) { continue }
    @edges.find(part.bounds().widened(gap), edit search)
    start = part.spot_at(part.span.from)
    nearest = search.found.min_by(entry => start.squared_distance_to(entry.segment.from))?.segment
    if part.is_all_hidden_by(nearest, gap) { continue }

    hidden = search.found.filter_map(entry => hidden_span(part.edge, entry.segment, gap))
    for span in part.span.without(hidden) { clear.push(Part { edge: part.edge, span }) }
  }

  clear
}

fn Part.is_all_hidden_by(self, front_edge: Segment?, gap: Int) -> Bool {
  front_edge is some(edge)
    and hidden_span(@edge, edge, gap) is some(hidden)
    and hidden.from <= @span.from
    and @span.to <= hidden.to
}

fn hidden_span(edge: Segment, front_edge: Segment, gap: Int) -> Span? {
  span = try spans.near(edge, front_edge, F64(gap))
  if are_closer_than(edge, front_edge, gap) { span } else { none }
}

// The parts have to be at least a unit from this layer's edges. Then the spot nearest to any point
// of one is on the same side of them as all of that part, and as the parts that it's joined to.
fn Layer.parts_outside(self, parts: [Part], edit search: Search) -> List<Part> {
  var outside = List<Part>(), is_inside = false
  for at, part in parts {
    if at == 0 or not parts[at - 1].leads_to(part) {
      is_inside = @surrounds(part.spot_at(part.span.from), edit search)
    }

    if not is_inside { outside.push(part) }
  }

  outside
}

// Whether an odd number of the outlines surround a spot that isn't on one.
fn Layer.surrounds(self, spot: Spot, edit search: Search) -> Bool {
  ray = Segment { from: spot, to: Spot { x: i32.max_value(), y: spot.y } }
  @edges.find(ray.bounds(), edit search)
  search.found.count(entry => entry.segment.is_hit_from(Segment.dot(spot))) % 2 == 1
}

fn Part.leads_to(self, next: Part) -> Bool {
  @span.to == 1.0 and next.span.from == 0.0 and @edge.to == next.edge.from
}

fn Part.spot_at(self, share: F64) -> Spot {
  Vector.at(@edge.from).toward(Vector.at(@edge.to), share).nearest_spot()
    else panic("an edge lies within the grid")
}

// Rounding its ends loses nothing that's closer than the gap, which is a whole number.
fn Part.bounds(self) -> Bounds {
  Segment { from: @spot_at(@span.from), to: @spot_at(@span.to) }.bounds()
}

fn bounds_of(edges: [Segment]) -> Bounds {
  var bounds = edges[0].bounds()
  for edge in edges { bounds = bounds.union(edge.bounds()) }
  bounds
}
