// Links the sheet's edges into closed loops. An edge has the id of the point where it starts.

part proofs/order, proofs/sides

import ./geometry { Segment, Spot, following, meet, sides_of, surrounds }
import ./segment_index { SegmentIndex }
import ./sheet { Path, Refusal, Sheet }

pub data Node { spot: Spot, previous: Size, next: Size, loop_number: Size }

pub type Loops {
  pub readonly sheet: Sheet = Sheet.new(),
  // Every point that there has ever been, by id.
  pub readonly nodes: List<Node> = [],
  // The point where each loop's outline begins.
  pub readonly starts: List<Size> = [],
  // Each loop's points, in order from its start. This is only for proofs.
  pub readonly laps: ProofOnly<List<List<Size>>> = proof_only([]),
}
  claim every id: Size {
    if @sheet.edges.get(id) is not none { is_linked(@sheet.edges, @nodes, id) }
  }
  claim every number, start in @starts {
    @sheet.edges.get(start) is not none
      and start < @nodes.size
      and @nodes[start].loop_number == number
  }
  claim @laps.size == @starts.size
  claim every number, lap in @laps {
    is_lap(@sheet.edges, @nodes, lap, number) and lap[0] == @starts[number]
  }
  // No point is cut off from its loop.
  claim every id, node in @nodes {
    if @sheet.edges.get(id) is not none { @laps.get(node.loop_number) is some(lap) and lap.has(id) }
  }
  claim every method { keeps_order(old self, self) }
  claim every method { keeps_sides(old self, self) }

// A point's neighbors are drawn too, and lead back to it, and its edge ends at the next one.
spec fn is_linked(edges: SegmentIndex, nodes: [Node], id: Size) -> Bool {
  node = nodes.get(id) else return false
  previous = nodes.get(node.previous) else return false
  next = nodes.get(node.next) else return false
  edges.get(id) == Segment { from: node.spot, to: next.spot }
    and edges.get(node.previous) is not none
    and edges.get(node.next) is not none
    and previous.next == id
    and next.previous == id
    and next.loop_number == node.loop_number
}

// The ids are different points of this loop, which go once around it and end where they began.
spec fn is_lap(edges: SegmentIndex, nodes: [Node], ids: [Size], loop_number: Int) -> Bool {
  ids.size > 0 and every at, id in ids {
    id < nodes.size
      and edges.get(id) is not none
      and nodes[id].loop_number == loop_number
      and nodes[id].next == ids[if at + 1 == ids.size { 0 } else { at + 1 }]
      and every earlier in 0..at { ids[earlier] != id }
  }
}

// Each point of an older loop is either new, or was in that loop already. Those are still in order.
pub spec fn keeps_order(was: Loops, now: Loops) -> Bool {
  opaque
  was.nodes.size <= now.nodes.size
    and was.laps.size <= now.laps.size
    and every number, lap in was.laps {
      agree_on_order(lap, now.laps[number])
        and every id in now.laps[number] { id >= was.nodes.size or lap.has(id) }
    }
}

// Any two ids that are in both lists are the same way round in each.
pub spec fn agree_on_order(was: [Size], now: [Size]) -> Bool {
  every i, first in was {
    every j, second in was {
      every k in 0..now.size {
        every l in 0..now.size {
          if now[k] == first and now[l] == second { (i < j) == (k < l) }
        }
      }
    }
  }
}

// Of the loops and walls that there were, none has got into or out of a loop, and no loop has got
// into or out of a fence. Each is wholly on one side, so one of its spots can stand for it.
pub spec fn keeps_sides(was: Loops, now: Loops) -> Bool {
  opaque
  was.laps.size <= now.laps.size
    and every id: Size {
      if was.sheet.walls.get(id) is some(wall) { now.sheet.walls.get(id) == wall }
    }
    and every number in 0..was.laps.size {
      every other in 0..was.laps.size {
        other == number
          or surrounds(now.line(number), now.start(other))
            == surrounds(was.line(number), was.start(other))
      }
        and every id: Size {
          if was.sheet.walls.get(id) is some(wall) {
            surrounds(now.line(number), wall.from) == surrounds(was.line(number), wall.from)
          }
        }
        and every fence: List<Segment> {
          if is_fence(fence, was.sheet.walls) {
            surrounds(fence, now.start(number)) == surrounds(fence, was.start(number))
          }
        }
    }
}

// A closed line that's made of walls, as a closed boundary is.
pub spec fn is_fence(line: [Segment], walls: SegmentIndex) -> Bool {
  geometry.is_closed(line) and every side in line {
    any id: Size { walls.get(id) == side }
  }
}

// A loop's edges, in order.
pub spec fn Loops.line(self, number: Int) -> [Segment] {
  (@laps.get(number) else []).map(id => edge_or_dot(@sheet.edges, id))
}

pub spec fn Loops.start(self, number: Int) -> Spot {
  edge_or_dot(@sheet.edges, @starts.get(number) else 0).from
}

// Each point of a loop has an edge, but a spec function needs a value for every id.
spec fn edge_or_dot(edges: SegmentIndex, id: Size) -> Segment {
  edges.get(id) else Segment { from: Spot { x: 0, y: 0 }, to: Spot { x: 0, y: 0 } }
}

// Everything is the same, but for the working space of the sheet's searches.
pub spec fn Loops.is_the_same_as(self, other: Loops) -> Bool {
  @nodes == other.nodes
    and @starts == other.starts
    and @laps == other.laps
    and identical(@sheet.edges, other.sheet.edges)
    and identical(@sheet.walls, other.sheet.walls)
    and @sheet.wall_count == other.sheet.wall_count
}

pub fn Loops.new() -> Loops { Loops {} }

// Adds a loop through the spots, whose points get the next ids.
pub fn Loops.add_loop(edit self, spots: [Spot]) fails Refusal {
  claim identical(@sheet.walls, old @sheet.walls)
  claim if fails { @is_the_same_as(old self) }

  if spots.size < 3 { fail :too_few_points }

  first = @nodes.size
  @sheet.add_edges(first, sides_of(spots))
  @nodes.append(List.filled_by(spots.size, at => Node {
    spot: spots[at],
    previous: first + if at == 0 { spots.size - 1 } else { at - 1 },
    next: first + following(at, spots.size),
    loop_number: @starts.size,
  }))

  @starts.push(first)
  @laps = proof_only(@laps + [range_list(first, @nodes.size).map(id => Size(id))])
  prove every id in first..@nodes.size { @laps[@laps.size - 1][id - first] == id }
}

// Adds a boundary through the spots. If it's closed, the last is joined to the first.
pub fn Loops.add_boundary(edit self, spots: [Spot], is_closed: Bool) fails Refusal {
  claim every id in 0..old @sheet.wall_count { @sheet.walls.get(id) == (old @sheet).walls.get(id) }
  claim if fails { @is_the_same_as(old self) }

  if spots.size < 2 { fail :too_few_points }

  walls = sides_of(spots)
  @sheet.add_walls(if is_closed { walls[..] } else { walls[..spots.size - 1] })
}

// Whether a point is on an outline now.
pub fn Loops.has(self, id: Size) -> Bool { @sheet.edges.get(id) is not none }

// Moves a point, unless that would cross something. Returns whether it moved.
pub fn Loops.move(edit self, id: Size, spot: Spot) -> Bool {
  require @has(id)
  claim identical(@sheet.walls, old @sheet.walls) and @starts.size == old @starts.size
  claim @nodes.size == old @nodes.size
  claim every other: Size { @has(other) == (old self).has(other) }

  node = @nodes[id]
  path = path_via(@nodes[node.previous].spot, spot, @nodes[node.next].spot)
  if not @sheet.reroute(node.previous, id, path) { return false }

  @nodes[id].spot = spot
  proof a_reroute_keeps_sides(old self, self, node.previous, id, path)
  true
}

// Adds a point just after another, unless that would cross something. It gets the next id.
pub fn Loops.insert_after(edit self, id: Size, spot: Spot) -> Bool {
  require @has(id)
  claim identical(@sheet.walls, old @sheet.walls) and @starts.size == old @starts.size
  claim @nodes.size == old @nodes.size + Int(result)
  claim if result { @nodes[old @nodes.size].spot == spot }
  claim every other in 0..old @nodes.size { @has(other) == (old self).has(other) }

  node = @nodes[id]
  new_id = @nodes.size
  path = path_via(node.spot, spot, @nodes[node.next].spot)
  if not @sheet.reroute(id, new_id, path) { return false }

  @nodes.push(Node { spot, previous: id, next: node.next, loop_number: node.loop_number })
  @nodes[id].next = new_id
  @nodes[node.next].previous = new_id
  spec lap = @laps[node.loop_number]
  spec at = lap.find(id) else 0
  @laps = proof_only(@laps.with_item_at(node.loop_number, lap[..at + 1] + [new_id] + lap[at + 1..]))
  proof a_reroute_keeps_sides(old self, self, id, new_id, path)
  true
}

// Takes a point out and joins its neighbors, unless that would cross something. A loop keeps at
// least three points, since the edges of a loop of two would lie on each other.
pub fn Loops.remove(edit self, id: Size) -> Bool {
  require @has(id)
  claim identical(@sheet.walls, old @sheet.walls) and @starts.size == old @starts.size
  claim @nodes.size == old @nodes.size

  node = @nodes[id]
  shortcut = Segment { from: @nodes[node.previous].spot, to: @nodes[node.next].spot }
  if not @sheet.reroute(node.previous, id, Path { first: shortcut }) { return false }

  @nodes[node.previous].next = node.next
  @nodes[node.next].previous = node.previous
  if @starts[node.loop_number] == id { @starts[node.loop_number] = node.next }
  spec lap = @laps[node.loop_number]
  spec at = lap.find(id) else 0
  @laps = proof_only(@laps.with_item_at(node.loop_number, lap.without(at)))
  proof a_reroute_keeps_sides(old self, self, node.previous, id, Path { first: shortcut })
  true
}

// Returns the ids of a loop's points, in order.
pub fn Loops.walk(self, loop_number: Size) -> List<Size> {
  claim result == @laps[loop_number]
  claim terminates

  start = @starts[loop_number]
  var ids: List<Size> = [start], id = @nodes[start].next
  while id != start {
    invariant ids.size > 0 and ids.is_prefix_of(@laps[loop_number])
    invariant id == @nodes[ids[ids.size - 1]].next
    decreases @laps[loop_number].size - ids.size

    ids.push(id)
    id = @nodes[id].next
  }

  ids
}

// Returns the ids of the points of every loop.
pub fn Loops.all_points(self) -> List<Size> {
  claim every id: Size { result.count_of(id) == Int(@has(id)) }

  var ids = List<Size>()
  for loop_number in 0..@starts.size {
    invariant every id: Size {
      ids.count_of(id) == Int(@has(id) and @nodes[id].loop_number < loop_number)
    }

    ids.append(@walk(loop_number))
  }

  ids
}

fn path_via(from: Spot, via: Spot, to: Spot) -> Path {
  Path { first: Segment { from, to: via }, second: Segment { from: via, to } }
}

// The sheet lets two edges meet if one ends where the other starts. Only one edge starts at any
// spot, so those two are neighbors in a loop.
pub proof fn Loops.only_neighbors_meet(self, a: Size, b: Size) {
  claim if @sheet.edges.get(a) is some(first)
      and @sheet.edges.get(b) is some(second)
      and meet(first, second) {
    a == b or @nodes[a].next == b or @nodes[b].next == a
  }

  if @has(a) and @has(b) {
    @one_edge_starts_at_a_spot(@nodes[a].next, b)
    @one_edge_starts_at_a_spot(@nodes[b].next, a)
  }
}

proof fn Loops.one_edge_starts_at_a_spot(self, a: Size, b: Size) {
  claim if @sheet.edges.get(a) is some(first) and @sheet.edges.get(b) is some(second) {
    first.from != second.from or a == b
  }
}
