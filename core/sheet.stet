// The lines on the paper. Every change goes through here, and is refused if lines would meet.

import ./geometry { Bounds, Segment, clash, meet }
import ./segment_index { Search, SegmentIndex }

// Why a loop or a boundary wasn't added.
pub type Refusal = too_few_points | meets_itself | meets_outline | meets_boundary

// A short stretch of outline, of one edge or two.
pub data Path { first: Segment, second: Segment? = none }

pub type Sheet {
  // The edges of the outlines.
  pub readonly edges: SegmentIndex = SegmentIndex.new(),
  // The pieces of the boundaries. They never move, and may cross each other.
  pub readonly walls: SegmentIndex = SegmentIndex.new(),
  wall_count: Size = 0,
  search: Search = Search.new(),
}

pub fn Sheet.new() -> Sheet { Sheet {} }

// Adds all of the edges or none. Their ids count up from `first_id`.
pub fn Sheet.add_edges(edit self, first_id: Size, edges: [Segment]) fails Refusal {
  var earlier = SegmentIndex.new()
  for at, edge in edges {
    if clashes_with_any(earlier, edge, edit @search) { fail :meets_itself }
    if clashes_with_any(@edges, edge, edit @search) { fail :meets_outline }
    if meets_any(@walls, edge, edit @search) { fail :meets_boundary }
    earlier.put(at, edge)
  }

  for at, edge in edges { @edges.put(first_id + at, edge) }
}

// Adds all of the walls or none.
pub fn Sheet.add_walls(edit self, walls: [Segment]) fails Refusal {
  for wall in walls {
    if meets_any(@edges, wall, edit @search) { fail :meets_outline }
  }

  for wall in walls {
    @walls.put(@wall_count, wall)
    @wall_count += 1
  }
}

// Replaces the edges with these two ids by a path between the same ends. Either path may lack its
// second edge. Returns false, and changes nothing, if the new path would meet a line or jump one.
pub fn Sheet.reroute(edit self, first_id: Size, second_id: Size, path: Path) -> Bool {
  first = @edges.get(first_id) else panic("only an edge that's drawn is rerouted")
  was = Path { first, second: @edges.get(second_id) }
  if not path.is_drawable() { return false }

  area = path.bounds().union(was.bounds())
  @walls.find(area, edit @search)
  for wall in @search.found {
    if path.meets(wall.segment) or is_between(was, path, wall.segment) { return false }
  }

  @edges.find(area, edit @search)
  for edge in @search.found {
    if edge.id == first_id or edge.id == second_id { continue }
    if path.clashes_with(edge.segment) or is_between(was, path, edge.segment) { return false }
  }

  @edges.put(first_id, path.first)
  if path.second is some(second) { @edges.put(second_id, second) } else { @edges.remove(second_id) }
  true
}

fn Path.is_drawable(self) -> Bool {
  second = @second else return @first.from != @first.to
  @first.from != @first.to and second.from != second.to and not clash(@first, second)
}

fn Path.bounds(self) -> Bounds { @first.bounds().union((@second else @first).bounds()) }

fn Path.meets(self, wall: Segment) -> Bool {
  meet(@first, wall) or (@second is some(second) and meet(second, wall))
}

fn Path.clashes_with(self, edge: Segment) -> Bool {
  clash(@first, edge) or (@second is some(second) and clash(second, edge))
}

// Whether a segment that crosses neither path lies in the space between them. Changing from one
// path to the other would then put it on the other side of the outline.
fn is_between(a: Path, b: Path, segment: Segment) -> Bool {
  a.is_hit_once_from(segment) != b.is_hit_once_from(segment)
}

fn Path.is_hit_once_from(self, probe: Segment) -> Bool {
  @first.is_hit_from(probe) != (@second is some(second) and second.is_hit_from(probe))
}

fn meets_any(index: SegmentIndex, segment: Segment, edit search: Search) -> Bool {
  index.find(segment.bounds(), edit search)
  search.found.any(entry => meet(segment, entry.segment))
}

fn clashes_with_any(index: SegmentIndex, edge: Segment, edit search: Search) -> Bool {
  index.find(edge.bounds(), edit search)
  search.found.any(entry => clash(edge, entry.segment))
}
