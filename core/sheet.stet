// The lines on the paper. Every change goes through here, and is refused if lines would meet.

import ./geometry { Segment, Spot, clash, meet }
import ./segment_index { Search, SegmentIndex }

// Why a loop or a boundary wasn't added.
pub type Refusal = too_few_points | meets_itself | meets_outline | meets_boundary

pub type Sheet {
  // The edges of the outlines.
  pub readonly edges: SegmentIndex = SegmentIndex.new(),
  // The pieces of the boundaries. They never move, and may cross each other.
  pub readonly walls: SegmentIndex = SegmentIndex.new(),
  wall_count: Size = 0,
  search: Search = Search.new(),
}

pub fn Sheet.new() -> Sheet { Sheet {} }

// Adds all of the edges or none. Their ids count up from `first_id`.
pub fn Sheet.add_edges(edit self, first_id: Size, edges: [Segment]) fails Refusal {
  var earlier = SegmentIndex.new()
  for at, edge in edges {
    if clashes_with_any(earlier, edge, edit @search) { fail :meets_itself }
    if clashes_with_any(@edges, edge, edit @search) { fail :meets_outline }
    if meets_any(@walls, edge, edit @search) { fail :meets_boundary }
    earlier.put(at, edge)
  }

  for at, edge in edges { @edges.put(first_id + at, edge) }
}

// Adds all of the walls or none.
pub fn Sheet.add_walls(edit self, walls: [Segment]) fails Refusal {
  for wall in walls {
    if meets_any(@edges, wall, edit @search) { fail :meets_outline }
  }

  for wall in walls {
    @walls.put(@wall_count, wall)
    @wall_count += 1
  }
}

fn meets_any(index: SegmentIndex, segment: Segment, edit search: Search) -> Bool {
  index.find(segment.bounds(), edit search)
  search.found.any(entry => meet(segment, entry.segment))
}

fn clashes_with_any(index: SegmentIndex, edge: Segment, edit search: Search) -> Bool {
  index.find(edge.bounds(), edit search)
  search.found.any(entry => clash(edge, entry.segment))
}
