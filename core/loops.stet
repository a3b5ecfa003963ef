// Links the sheet's edges into closed loops. An edge has the id of the point where it starts.

import ./geometry { Segment, Spot }
import ./sheet { Refusal, Sheet }

pub data Node { spot: Spot, previous: Size, next: Size, loop_number: Size }

pub type Loops {
  pub readonly sheet: Sheet = Sheet.new(),
  // Every point that there has ever been, by id.
  pub readonly nodes: List<Node> = [],
  // The point where each loop's outline begins.
  pub readonly starts: List<Size> = [],
}

pub fn Loops.new() -> Loops { Loops {} }

// Adds a loop through the spots, whose points get the next ids.
pub fn Loops.add_loop(edit self, spots: [Spot]) fails Refusal {
  if spots.size < 3 { fail :too_few_points }

  first = @nodes.size
  @sheet.add_edges(first, sides(spots))
  for at, spot in spots {
    @nodes.push(Node {
      spot,
      previous: first + if at == 0 { spots.size - 1 } else { at - 1 },
      next: first + following(at, spots.size),
      loop_number: @starts.size,
    })
  }

  @starts.push(first)
}

// Adds a boundary through the spots. If it's closed, the last is joined to the first.
pub fn Loops.add_boundary(edit self, spots: [Spot], is_closed: Bool) fails Refusal {
  if spots.size < 2 { fail :too_few_points }

  walls = sides(spots)
  @sheet.add_walls(if is_closed { walls[..] } else { walls[..spots.size - 1] })
}

// Returns the ids of a loop's points, in order.
pub fn Loops.walk(self, loop_number: Size) -> List<Size> {
  start = @starts[loop_number]
  var ids: List<Size> = [start], id = @nodes[start].next
  while id != start {
    ids.push(id)
    id = @nodes[id].next
  }

  ids
}

fn following(at: Size, count: Size) -> Size {
  if at + 1 == count { 0 } else { at + 1 }
}

fn sides(spots: [Spot]) -> List<Segment> {
  List.filled_by(spots.size, at => Segment {
    from: spots[at],
    to: spots[following(at, spots.size)],
  })
}
