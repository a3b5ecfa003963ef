// Grows closed curves into coral-like folds, without ever letting them cross.

import ./core/geometry
import ./core/loops { Loops }
import ./core/sheet

pub type Spot = geometry.Spot
pub type Refusal = sheet.Refusal

// A point of an outline.
pub data Point {
  // Ids count up from 0 in the order of birth, and are never used again.
  id: Size,
  spot: Spot,
}

// A closed line. Its last point is joined to its first, and isn't a repeat of it.
pub data Outline { points: List<Point> }

// Some loops that grow together, and the boundaries that hold them back.
pub type Growth { loops: Loops }

export fn Growth.new() -> Growth { Growth { loops: Loops.new() } }

// Adds a starting loop of at least three spots, in either direction, and returns its position
// among the outlines. A spot that repeats the one before it is left out, and so is a last spot
// that repeats the first.
export fn Growth.add_loop(edit self, spots: [Spot]) -> Size fails Refusal {
  var corners = copy spots
  corners.dedup()
  if corners.size > 1 and corners.last() == corners.first() { _ = corners.pop() }

  @loops.add_loop(corners)
  @loops.starts.size - 1
}

// Adds a fixed line of at least two spots, which no outline will touch. If it's closed, its last
// spot is joined to its first. Boundaries may cross each other.
export fn Growth.add_boundary(edit self, spots: [Spot], is_closed: Bool) fails Refusal {
  @loops.add_boundary(spots, is_closed)
}

// Returns an outline for each loop, in the order that the loops were added.
export fn Growth.outlines(self) -> List<Outline> {
  List.filled_by(@loops.starts.size, loop_number => @outline(loop_number))
}

fn Growth.outline(self, loop_number: Size) -> Outline {
  Outline { points: @loops.walk(loop_number).map(id => Point { id, spot: @loops.nodes[id].spot }) }
}
