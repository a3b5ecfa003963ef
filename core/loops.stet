// Links the sheet's edges into closed loops. An edge has the id of the point where it starts.

import ./geometry { Segment, Spot }
import ./sheet { Path, Refusal, Sheet }

pub data Node { spot: Spot, previous: Size, next: Size, loop_number: Size }

pub type Loops {
  pub readonly sheet: Sheet = Sheet.new(),
  // Every point that there has ever been, by id.
  pub readonly nodes: List<Node> = [],
  // The point where each loop's outline begins.
  pub readonly starts: List<Size> = [],
}

pub fn Loops.new() -> Loops { Loops {} }

// Adds a loop through the spots, whose points get the next ids.
pub fn Loops.add_loop(edit self, spots: [Spot]) fails Refusal {
  if spots.size < 3 { fail :too_few_points }

  first = @nodes.size
  @sheet.add_edges(first, sides(spots))
  for at, spot in spots {
    @nodes.push(Node {
      spot,
      previous: first + if at == 0 { spots.size - 1 } else { at - 1 },
      next: first + following(at, spots.size),
      loop_number: @starts.size,
    })
  }

  @starts.push(first)
}

// Adds a boundary through the spots. If it's closed, the last is joined to the first.
pub fn Loops.add_boundary(edit self, spots: [Spot], is_closed: Bool) fails Refusal {
  if spots.size < 2 { fail :too_few_points }

  walls = sides(spots)
  @sheet.add_walls(if is_closed { walls[..] } else { walls[..spots.size - 1] })
}

// Whether a point is on an outline now.
pub fn Loops.has(self, id: Size) -> Bool { @sheet.edges.get(id) is not none }

// Moves a point, unless that would cross something. Returns whether it moved.
pub fn Loops.move(edit self, id: Size, spot: Spot) -> Bool {
  node = @nodes[id]
  path = path_via(@nodes[node.previous].spot, spot, @nodes[node.next].spot)
  if not @sheet.reroute(node.previous, id, path) { return false }

  @nodes[id].spot = spot
  true
}

// Adds a point just after another, unless that would cross something. It gets the next id.
pub fn Loops.insert_after(edit self, id: Size, spot: Spot) -> Bool {
  node = @nodes[id]
  new_id = @nodes.size
  if not @sheet.reroute(id, new_id, path_via(node.spot, spot, @nodes[node.next].spot)) {
    return false
  }

  @nodes.push(Node { spot, previous: id, next: node.next, loop_number: node.loop_number })
  @nodes[id].next = new_id
  @nodes[node.next].previous = new_id
  true
}

// Takes a point out and joins its neighbors, unless that would cross something. A loop keeps at
// least three points, since the edges of a loop of two would lie on each other.
pub fn Loops.remove(edit self, id: Size) -> Bool {
  node = @nodes[id]
  shortcut = Segment { from: @nodes[node.previous].spot, to: @nodes[node.next].spot }
  if not @sheet.reroute(node.previous, id, Path { first: shortcut }) { return false }

  @nodes[node.previous].next = node.next
  @nodes[node.next].previous = node.previous
  if @starts[node.loop_number] == id { @starts[node.loop_number] = node.next }
  true
}

// Returns the ids of a loop's points, in order.
pub fn Loops.walk(self, loop_number: Size) -> List<Size> {
  start = @starts[loop_number]
  var ids: List<Size> = [start], id = @nodes[start].next
  while id != start {
    ids.push(id)
    id = @nodes[id].next
  }

  ids
}

// Returns the ids of the points of every loop.
pub fn Loops.all_points(self) -> List<Size> {
  var ids = List<Size>()
  for loop_number in 0..@starts.size { ids.append(@walk(loop_number)) }
  ids
}

fn path_via(from: Spot, via: Spot, to: Spot) -> Path {
  Path { first: Segment { from, to: via }, second: Segment { from: via, to } }
}

fn following(at: Size, count: Size) -> Size {
  if at + 1 == count { 0 } else { at + 1 }
}

fn sides(spots: [Spot]) -> List<Segment> {
  List.filled_by(spots.size, at => Segment {
    from: spots[at],
    to: spots[following(at, spots.size)],
  })
}
