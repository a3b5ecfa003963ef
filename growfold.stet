// Grows closed curves into coral-like folds, without ever letting them cross.

import ./core/forces { Body, Scale }
import ./core/geometry
import ./core/loops { Loops }
import ./core/sheet
import ./core/vector { Vector }

pub type Spot = geometry.Spot
pub type Refusal = sheet.Refusal

// With less room than this, the grid is too coarse for an edge to split.
export const min_spacing = 4

pub data Settings {
  // Lines that are closer than this push each other away, so folds are about this wide. It's in
  // grid units, and has to be at least `min_spacing`.
  spacing: i32,
}

pub type BadSettings = spacing_too_small

// A point of an outline.
pub data Point {
  // Ids count up from 0 in the order of birth, and are never used again.
  id: Size,
  spot: Spot,
}

// A closed line. Its last point is joined to its first, and isn't a repeat of it.
pub data Outline { points: List<Point> }

// Some loops that grow together, and the boundaries that hold them back.
pub type Growth {
  scale: Scale,
  loops: Loops = Loops.new(),
  // One for each point that there has ever been, by id.
  bodies: List<Body> = [],
}

export fn Growth.new(settings: Settings) -> Growth fails BadSettings {
  if settings.spacing < min_spacing { fail :spacing_too_small }
  Growth { scale: Scale(F64(settings.spacing)) }
}

// Adds a starting loop of at least three spots, in either direction, and returns its position
// among the outlines. A spot that repeats the one before it is left out, and so is a last spot
// that repeats the first.
export fn Growth.add_loop(edit self, spots: [Spot]) -> Size fails Refusal {
  var corners = copy spots
  corners.dedup()
  if corners.size > 1 and corners.last() == corners.first() { _ = corners.pop() }

  @loops.add_loop(corners)
  for at, corner in corners {
    (position, next) = (Vector.at(corner), Vector.at(corners[(at + 1) % corners.size]))
    @bodies.push(Body { position, rest_length: next.minus(position).length() })
  }

  @loops.starts.size - 1
}

// Adds a fixed line of at least two spots, which no outline will touch. If it's closed, its last
// spot is joined to its first. Boundaries may cross each other.
export fn Growth.add_boundary(edit self, spots: [Spot], is_closed: Bool) fails Refusal {
  @loops.add_boundary(spots, is_closed)
}

// Advances by one tick.
export fn Growth.tick(edit self) {
  // All the forces are found before anything moves, or points would drift along their loops.
  walks = List.filled_by(@loops.starts.size, loop_number => @loops.walk(loop_number))
  for ids in walks { forces.accelerate(@loops, ids, @scale, edit @bodies) }
  for ids in walks {
    for id in ids { @advance(id) }
  }
}

// Moves a point by its velocity, or stops it if something is in the way.
fn Growth.advance(edit self, id: Size) {
  edit body = @bodies[id]
  target = body.position.plus(body.velocity)
  if target.nearest_spot() is some(spot)
      and (spot == @loops.nodes[id].spot or @loops.move(id, spot)) {
    body.position = target
  } else {
    body.velocity = Vector {}
  }
}

// Returns an outline for each loop, in the order that the loops were added.
export fn Growth.outlines(self) -> List<Outline> {
  List.filled_by(@loops.starts.size, loop_number => @outline(loop_number))
}

fn Growth.outline(self, loop_number: Size) -> Outline {
  Outline { points: @loops.walk(loop_number).map(id => Point { id, spot: @loops.nodes[id].spot }) }
}
