// Works out where each point would like to go. An outline acts like a springy wire that dislikes
// being close to other lines, so it has to fold as it gets longer.
//
// Every force between outlines has an equal and opposite one, or a loop could push itself along.

import ./body { Body }
import ./geometry { Bounds, Segment, Spot }
import ./huddles { Huddles }
import ./lap { Lap }
import ./loops { Loops }
import ./scale { Scale }
import ./segment_index { Search }
import ./vector { Vector }

// These were chosen by eye. Much more spring or stiffness makes a line shake.
const springiness = 0.4
const stiffness = 0.16
const repulsion = 0.15

// A wall doesn't give way, so it has to push harder to keep lines off it.
const wall_repulsion = 0.18

// How much a segment of this length counts for in a push. A short one counts for less, so that a
// line doesn't push many times harder for being finely divided.
fn weight_of(length: F64, scale: Scale) -> F64 { min(length, scale.full_push_length) / scale.reach }

// Adds this tick's forces to each point, and sets its crowding. Returns which loops pushed which.
pub fn apply(loops: Loops, scale: Scale, edit bodies: [Body]) -> Huddles {
  var search = Search.new(), huddles = Huddles.new()
  for loop_number in 0..loops.starts.size {
    add_forces(loops, loop_number, scale, edit bodies, edit search, edit huddles)
  }

  huddles
}

// Adds the forces along a loop's wire, and those between its points and the lines around them.
fn add_forces(
  loops: Loops,
  loop_number: Size,
  scale: Scale,
  edit bodies: [Body],
  edit search: Search,
  edit huddles: Huddles,
) {
  ids = loops.walk(loop_number)
  lap = Lap.measure(ids, edit bodies)
  moments = ids.map(id => bending_moment(loops, bodies, id, scale))
  for at, id in ids {
    next = (at + 1) % ids.size
    pull = edge_pull(bodies[id], bodies[ids[next]], moments[at] - moments[next], scale)
    bodies[id].feel(pull)
    bodies[ids[next]].feel(pull.times(-1.0))
    meet_crowd(loops, edit bodies, lap, id, scale, edit search, edit huddles)
    meet_wall_ends(loops, edit bodies, id, scale, edit search)
  }
}

// How hard the wire resists its bend at a point.
fn bending_moment(loops: Loops, bodies: [Body], id: Size, scale: Scale) -> F64 {
  node = loops.nodes[id]
  (previous, body, next) = (bodies[node.previous], bodies[id], bodies[node.next])
  before = previous.position.distance_to(body.position)
  after = body.position.distance_to(next.position)

  // A joint has to be limp if either edge is short, or it would shake. Others are all equally
  // stiff, so that folds bend evenly, but a drawn corner also has to hold up its long edges.
  span = 2.0 * before * after / (before + after)
  lever = min(span, scale.longest_lever)
  stiffness * lever * (lever + body.memory * (span - lever)) * body.bend(previous, next)
}

// The force of an edge on its first point. Its second point feels the opposite. The edge springs
// toward its rest length, and is turned by the moments at its ends. These are the forces of a real
// wire, which only loses energy. With any others, some unevenly drawn shapes crawl away.
fn edge_pull(from: Body, to: Body, moment: F64, scale: Scale) -> Vector {
  // Neighbors are drawn at different spots, so the length is never zero.
  offset = to.position.minus(from.position)
  length = offset.length()
  direction = offset.times(1.0 / length)
  spring = direction.times(tension(length, from.rest_length, scale))
  spring.plus(direction.perpendicular().times(moment / length))
}

// A long edge gives a little, as the same line would if it had more points. Otherwise a curved
// stroke could only thicken by uncurling. Past a reach it's as firm as any, so it can hold a coral.
fn tension(length: F64, rest_length: F64, scale: Scale) -> F64 {
  stretch = length - rest_length
  give = stretch.clamp(-scale.reach, scale.reach) * max(0.0, 1.0 - scale.reach / rest_length)
  springiness * (stretch - give)
}

// Pushes a point and the lines within its reach apart, and sets its crowding. That leaves out its
// own two edges.
fn meet_crowd(
  loops: Loops,
  edit bodies: [Body],
  lap: Lap,
  id: Size,
  scale: Scale,
  edit search: Search,
  edit huddles: Huddles,
) {
  node = loops.nodes[id]
  area = around(node.spot, scale.reach)
  here = Vector.at(node.spot)
  ahead = bodies[node.next].position.minus(bodies[id].position)
  heading = ahead.times(1.0 / ahead.length())

  // Only a push from the side is pressure, or a line would feel crowded by its own next few edges.
  var pressure = 0.0
  loops.sheet.edges.find(area, edit search)
  for edge in search.found {
    if edge.id == id or edge.id == node.previous { continue }
    near = approach(edge.segment, here, scale) else continue
    other = loops.nodes[edge.id]
    wanted_gap = if other.loop_number == node.loop_number {
      lap.wanted_gap(bodies[id], bodies[edge.id], near.fraction, near.gap, scale.reach)
    } else {
      huddles.join(node.loop_number, other.loop_number)
      scale.reach
    }

    if near.gap >= wanted_gap { continue }
    (overlap, weight) = (near.overlap(wanted_gap), weight_of(near.segment_length, scale))
    pressure += weight * overlap.cross(heading).abs()

    // Two finely drawn lines meet twice, once from each side, so each time counts for half. A long
    // edge has no points nearby to meet this line with, so it counts in full.
    firmness = repulsion * weight * (near.segment_length / scale.reach).clamp(0.5, 1.0)
    bodies[id].feel(overlap.times(firmness))
    bodies[edge.id].recoil(overlap, firmness * (1.0 - near.fraction))
    bodies[other.next].recoil(overlap, firmness * near.fraction)
  }

  loops.sheet.walls.find(area, edit search)
  for wall in search.found {
    near = approach(wall.segment, here, scale) else continue

    // Along a curved wall, the further pieces push a point toward the nearest. So a piece that's
    // very close counts for more, or a finely drawn wall would hold on to a line.
    closeness = max(1.0, scale.close_wall_gap / near.gap)
    (overlap, weight) =
      (near.overlap(scale.reach), weight_of(near.segment_length * closeness, scale))
    pressure += weight * overlap.cross(heading).abs()
    bodies[id].feel(overlap.times(wall_repulsion * weight))
  }

  bodies[id].crowding = pressure / scale.reach
}

// Pushes the edge after a point away from the ends of the walls within its reach. Only a long edge
// needs that, since a short one's own points feel any wall that's close to it.
fn meet_wall_ends(loops: Loops, edit bodies: [Body], id: Size, scale: Scale, edit search: Search) {
  node = loops.nodes[id]
  edge = Segment { from: node.spot, to: loops.nodes[node.next].spot }
  if length_of(edge) <= scale.reach { return }

  area = around(edge.from, scale.reach).union(around(edge.to, scale.reach))
  loops.sheet.walls.find(area, edit search)
  for wall in search.found {
    firmness = wall_repulsion * weight_of(length_of(wall.segment), scale) / 2.0
    for end in [wall.segment.from, wall.segment.to] {
      near = approach(edge, Vector.at(end), scale) else continue
      overlap = near.overlap(scale.reach)
      bodies[id].recoil(overlap, firmness * (1.0 - near.fraction))
      bodies[node.next].recoil(overlap, firmness * near.fraction)
    }
  }
}

fn length_of(segment: Segment) -> F64 { Vector.at(segment.from).distance_to(Vector.at(segment.to)) }

// The part of the grid that's within reach of a spot.
fn around(spot: Spot, reach: F64) -> Bounds {
  (x, y) = (F64(spot.x), F64(spot.y))
  Bounds {
    min_x: onto_grid(x - reach),
    min_y: onto_grid(y - reach),
    max_x: onto_grid(x + reach),
    max_y: onto_grid(y + reach),
  }
}

fn onto_grid(coordinate: F64) -> i32 {
  i32(coordinate.to_int_clamped(i32.min_value(), i32.max_value()))
}

// Where a segment comes closest to a point. That's `fraction` of the way along it.
data Approach { fraction: F64, away: Vector, gap: F64, segment_length: F64 }

// Returns none if the segment is out of reach.
fn approach(segment: Segment, here: Vector, scale: Scale) -> Approach? {
  along = Vector.at(segment.to).minus(Vector.at(segment.from))
  offset = here.minus(Vector.at(segment.from))
  fraction = (offset.dot(along) / along.dot(along)).clamp(0.0, 1.0)
  away = offset.minus(along.times(fraction))
  gap = away.length()

  // A wall may be just a dot, and a near miss by a very long line may round to no distance.
  if not 0.0 < gap < scale.reach { return none }
  Approach { fraction, away, gap, segment_length: along.length() }
}

// The move that would take the point out to the wanted gap.
fn Approach.overlap(self, wanted_gap: F64) -> Vector { @away.times((wanted_gap - @gap) / @gap) }
