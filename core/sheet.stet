// The lines on the paper. Every change goes through here, and is refused if lines would meet.

part proofs/sweeps, proofs/tangles

import ./geometry { Bounds, Segment, Spot, clash, meet }
import ./segment_index { Search, SegmentIndex }

// Why a loop or a boundary wasn't added.
pub type Refusal = too_few_points | meets_itself | meets_outline | meets_boundary

// A short stretch of outline, of one edge or two.
pub data Path { first: Segment, second: Segment? = none }

pub type Sheet {
  // The edges of the outlines.
  pub readonly edges: SegmentIndex = SegmentIndex.new(),
  // The pieces of the boundaries. They never move, and may cross each other.
  pub readonly walls: SegmentIndex = SegmentIndex.new(),
  pub readonly wall_count: Size = 0,
  search: Search = Search.new(),
}
  claim is_untangled(@edges)
  claim every id: Size {
    if @edges.get(id) is some(edge) { misses_all(@walls, edge) }
  }
  claim every id: Size { (@walls.get(id) is not none) == (id < @wall_count) }

// No edge is just a dot, and no two edges clash.
pub spec fn is_untangled(edges: SegmentIndex) -> Bool {
  every id: Size {
    if edges.get(id) is some(edge) {
      edge.from != edge.to and every other_id: Size {
        if other_id != id and edges.get(other_id) is some(other) { not clash(edge, other) }
      }
    }
  }
}

pub spec fn misses_all(index: SegmentIndex, segment: Segment) -> Bool {
  every id: Size {
    if index.get(id) is some(other) { not meet(segment, other) }
  }
}

spec fn clashes_with_none(index: SegmentIndex, edge: Segment) -> Bool {
  every id: Size {
    if index.get(id) is some(other) { not clash(edge, other) }
  }
}

// Changing the edges with these two ids leaves the start of every other line on the side of them
// where it was. That leaves out the edges which they join, since those are on neither side.
pub spec fn sweeps_nothing(sheet: Sheet, first_id: Size, second_id: Size, path: Path) -> Bool {
  opaque
  was = sheet.path_at(first_id, second_id) else return false
  every id: Size {
    not (sheet.walls.get(id) is some(wall) and is_swept(was, path, wall))
      and not (id != first_id
        and id != second_id
        and sheet.edges.get(id) is some(edge)
        and is_swept(was, path, edge))
  }
}

// The segment meets neither path, and starts in the space between them.
pub spec fn is_swept(was: Path, path: Path, segment: Segment) -> Bool {
  opaque
  have_the_same_ends(was, path)
    and not was.meets(segment)
    and not path.meets(segment)
    and (was.crossings(segment.from) + path.crossings(segment.from)) % 2 == 1
}

pub spec fn Sheet.path_at(self, first_id: Size, second_id: Size) -> Path? {
  Path { first: try @edges.get(first_id), second: @edges.get(second_id) }
}

pub spec fn have_the_same_ends(a: Path, b: Path) -> Bool {
  a.is_joined()
    and b.is_joined()
    and a.first.from == b.first.from
    and (a.second else a.first).to == (b.second else b.first).to
}

spec fn Path.is_joined(self) -> Bool { @second is not some(second) or second.from == @first.to }

// How many of its edges a ray from the spot passes through.
pub spec fn Path.crossings(self, spot: Spot) -> Int {
  Int(@first.is_in_ray_from(spot)) + Int(@second is some(second) and second.is_in_ray_from(spot))
}

pub fn Sheet.new() -> Sheet {
  claim result.wall_count == 0
  claim every id: Size { result.edges.get(id) is none }

  Sheet {}
}

// Adds all of the edges or none. Their ids count up from `first_id`.
pub fn Sheet.add_edges(edit self, first_id: Size, edges: [Segment]) fails Refusal {
  claim identical(@walls, old @walls) and @wall_count == old @wall_count
  claim if fails { identical(@edges, old @edges) }
  claim if succeeds {
    every id: Size {
      @edges.get(id)
        == if first_id <= id < first_id + edges.size {
          some(edges[id - first_id])
        } else {
          (old @edges).get(id)
        }
    }
  }

  var earlier = SegmentIndex.new()
  for at, edge in edges {
    invariant every i in 0..at { earlier.get(i) == edges[i] }
    invariant every i in 0..at {
      edges[i].from != edges[i].to
        and clashes_with_none(@edges, edges[i])
        and misses_all(@walls, edges[i])
    }

    invariant every i in 0..at {
      every j in 0..i { not clash(edges[i], edges[j]) }
    }

    if edge.from == edge.to or clashes_with_any(earlier, edge, edit @search) { fail :meets_itself }
    if clashes_with_any(@edges, edge, edit @search) { fail :meets_outline }
    if meets_any(@walls, edge, edit @search) { fail :meets_boundary }
    earlier.put(at, edge)
  }

  for at, edge in edges {
    invariant every id: Size {
      @edges.get(id)
        == if first_id <= id < first_id + at {
          some(edges[id - first_id])
        } else {
          (old @edges).get(id)
        }
    }

    @edges.put(first_id + at, edge)
  }
}

// Adds all of the walls or none.
pub fn Sheet.add_walls(edit self, walls: [Segment]) fails Refusal {
  claim identical(@edges, old @edges)
  claim if fails {
    identical(@walls, old @walls) and @wall_count == old @wall_count
  }

  claim if succeeds {
    every at, wall in walls { @walls.get(old @wall_count + at) == wall }
  }

  claim every id in 0..old @wall_count { @walls.get(id) == (old @walls).get(id) }

  for at, wall in walls {
    invariant every i in 0..at { misses_all(@edges, walls[i]) }

    if meets_any(@edges, wall, edit @search) { fail :meets_outline }
  }

  for at, wall in walls {
    invariant @wall_count == old @wall_count + at
    invariant every id: Size {
      @walls.get(id)
        == if old @wall_count <= id < @wall_count {
          some(walls[id - old @wall_count])
        } else {
          (old @walls).get(id)
        }
    }

    @walls.put(@wall_count, wall)
    @wall_count += 1
  }
}

// Replaces the edges with these two ids by a path between the same ends. Either path may lack its
// second edge. Returns false, and changes nothing, if the new path would meet a line or jump one.
pub fn Sheet.reroute(edit self, first_id: Size, second_id: Size, path: Path) -> Bool {
  require first_id != second_id
  claim identical(@walls, old @walls) and @wall_count == old @wall_count
  claim if not result { identical(@edges, old @edges) }
  claim if result {
    @edges.get(first_id) == path.first and @edges.get(second_id) == path.second
  }

  claim every id: Size {
    id == first_id or id == second_id or @edges.get(id) == (old @edges).get(id)
  }

  claim if result { sweeps_nothing(old self, first_id, second_id, path) }

  first = @edges.get(first_id) else panic("only an edge that's drawn is rerouted")
  was = Path { first, second: @edges.get(second_id) }
  if not path.is_drawable() { return false }

  area = path.bounds().union(was.bounds())
  @walls.find(area, edit @search)
  for wall in @search.found {
    if path.meets(wall.segment) or is_between(was, path, wall.segment) { return false }
  }

  prove every id: Size {
    if @walls.get(id) is some(wall) { not path.meets(wall) }
  }

  @edges.find(area, edit @search)
  for edge in @search.found {
    if edge.id == first_id or edge.id == second_id { continue }
    if path.clashes_with(edge.segment) or is_between(was, path, edge.segment) { return false }
  }

  @edges.put(first_id, path.first)
  if path.second is some(second) { @edges.put(second_id, second) } else { @edges.remove(second_id) }
  proof a_clear_path_adds_no_tangle(old @edges, @edges, first_id, second_id, path)
  true
}

fn Path.is_drawable(self) -> Bool {
  second = @second else return @first.from != @first.to
  @first.from != @first.to and second.from != second.to and not clash(@first, second)
}

fn Path.bounds(self) -> Bounds { @first.bounds().union((@second else @first).bounds()) }

fn Path.meets(self, wall: Segment) -> Bool {
  meet(@first, wall) or (@second is some(second) and meet(second, wall))
}

fn Path.clashes_with(self, edge: Segment) -> Bool {
  clash(@first, edge) or (@second is some(second) and clash(second, edge))
}

// Whether a segment that crosses neither path lies in the space between them. Changing from one
// path to the other would then put it on the other side of the outline.
fn is_between(a: Path, b: Path, segment: Segment) -> Bool {
  a.is_hit_once_from(segment) != b.is_hit_once_from(segment)
}

fn Path.is_hit_once_from(self, probe: Segment) -> Bool {
  @first.is_hit_from(probe) != (@second is some(second) and second.is_hit_from(probe))
}

fn meets_any(index: SegmentIndex, segment: Segment, edit search: Search) -> Bool {
  claim result or misses_all(index, segment)

  index.find(segment.bounds(), edit search)
  search.found.any(entry => meet(segment, entry.segment))
}

fn clashes_with_any(index: SegmentIndex, edge: Segment, edit search: Search) -> Bool {
  claim result or clashes_with_none(index, edge)

  index.find(edge.bounds(), edit search)
  search.found.any(entry => clash(edge, entry.segment))
}
