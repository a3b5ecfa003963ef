// Works out where each point would like to go. An outline acts like a springy wire that dislikes
// being close to other lines, so it has to fold as it gets longer.

import ./body { Body }
import ./geometry { Bounds, Segment, Spot }
import ./lap { Lap }
import ./loops { Loops }
import ./segment_index { Search }
import ./vector { Vector }

// These were chosen by eye. Much more spring or stiffness makes a line shake.
const springiness = 0.4
const stiffness = 0.16
const repulsion = 0.15
const momentum = 0.6

// The lengths that set the size of the folds, in grid units.
pub data Scale {
  // Lines that are closer than this push each other away.
  reach: F64,
  // A growing edge of a starting loop splits when it's longer than this.
  longest_edge: F64,
  // Any other growing edge splits when it's longer than this.
  longest_new_edge: F64,
  // A starting point is removed when it's closer than this to an older neighbor.
  shortest_edge: F64,
  // Any other point is removed when it's this close.
  shortest_new_edge: F64,
  // The furthest that a point moves in one tick.
  longest_step: F64,
  // A joint gets stiffer with the length of its edges, up to this.
  longest_lever: F64,
}

pub fn Scale.new(spacing: F64) -> Scale {
  // Edges of less than two grid units would be a staircase, which is longer than the line itself.
  Scale {
    reach: spacing * 1.25,
    longest_edge: max(spacing / 2.0, 4.0),
    longest_new_edge: max(spacing * 0.6, 4.0),
    shortest_edge: max(spacing / 8.0, 2.0),
    shortest_new_edge: spacing / 16.0,
    longest_step: spacing / 8.0,
    longest_lever: spacing / 3.0,
  }
}

// Sets the velocity and the crowding of each point of a loop.
pub fn accelerate(
  loops: Loops,
  loop_number: Size,
  scale: Scale,
  edit bodies: [Body],
  edit search: Search,
) {
  ids = loops.walk(loop_number)
  lap = Lap.measure(ids, edit bodies)
  moments = ids.map(id => bending_moment(loops, bodies, id, scale))
  pulls = List.filled_by(ids.size, at => {
    next = (at + 1) % ids.size
    edge_pull(bodies[ids[at]], bodies[ids[next]], moments[at] - moments[next])
  })

  for at, id in ids {
    wire_force = pulls[at].minus(pulls[(at + ids.size - 1) % ids.size])
    crowd = feel_crowd(loops, bodies, lap, id, scale, edit search)
    force = wire_force.plus(crowd.push.times(repulsion))

    edit body = bodies[id]
    velocity = body.velocity.times(momentum).plus(force)
    body.velocity = velocity.times(min(1.0, scale.longest_step / velocity.length()))
    body.crowding = crowd.pressure / scale.reach
  }
}

// How hard the wire resists its bend at a point.
fn bending_moment(loops: Loops, bodies: [Body], id: Size, scale: Scale) -> F64 {
  node = loops.nodes[id]
  (previous, body, next) = (bodies[node.previous], bodies[id], bodies[node.next])
  before = previous.position.distance_to(body.position)
  after = body.position.distance_to(next.position)

  // A joint has to be limp if either edge is short, or it would shake. Others are all equally
  // stiff, so that folds bend evenly, but a drawn corner also has to hold up its long edges.
  span = 2.0 * before * after / (before + after)
  lever = min(span, scale.longest_lever)
  stiffness * lever * (lever + body.memory * (span - lever)) * body.bend(previous, next)
}

// The force of an edge on its first point. Its second point feels the opposite. The edge springs
// toward its rest length, and is turned by the moments at its ends. These are the forces of a real
// wire, which only loses energy. With any others, some unevenly drawn shapes crawl away.
fn edge_pull(from: Body, to: Body, moment: F64) -> Vector {
  // Neighbors are drawn at different spots, so the length is never zero.
  offset = to.position.minus(from.position)
  length = offset.length()
  direction = offset.times(1.0 / length)
  spring = direction.times(springiness * (length - from.rest_length))
  spring.plus(direction.perpendicular().times(moment / length))
}

// What a point feels from the lines around it.
data Crowd { push: Vector = Vector {}, pressure: F64 = 0.0 }

// Adds up all the lines within reach of a point, apart from its own two edges.
fn feel_crowd(
  loops: Loops,
  bodies: [Body],
  lap: Lap,
  id: Size,
  scale: Scale,
  edit search: Search,
) -> Crowd {
  node = loops.nodes[id]
  area = around(node.spot, scale.reach)
  here = Vector.at(node.spot)
  ahead = bodies[node.next].position.minus(bodies[id].position)
  heading = ahead.times(1.0 / ahead.length())
  var crowd = Crowd {}
  loops.sheet.edges.find(area, edit search)
  for edge in search.found {
    if edge.id == id or edge.id == node.previous { continue }
    near = approach(edge.segment, here, scale) else continue
    wanted_gap = if loops.nodes[edge.id].loop_number == node.loop_number {
      lap.wanted_gap(bodies[id], bodies[edge.id], near.fraction, near.gap, scale.reach)
    } else {
      scale.reach
    }

    crowd.add(near.push(wanted_gap, scale), heading)
  }

  loops.sheet.walls.find(area, edit search)
  for wall in search.found {
    near = approach(wall.segment, here, scale) else continue
    crowd.add(near.push(scale.reach, scale), heading)
  }

  crowd
}

// Only a push from the side is pressure, or a line would feel crowded by its own next few edges.
fn Crowd.add(edit self, push: Vector, heading: Vector) {
  @push = @push.plus(push)
  @pressure += push.cross(heading).abs()
}

// The part of the grid that's within reach of a spot.
fn around(spot: Spot, reach: F64) -> Bounds {
  (x, y) = (F64(spot.x), F64(spot.y))
  Bounds {
    min_x: onto_grid(x - reach),
    min_y: onto_grid(y - reach),
    max_x: onto_grid(x + reach),
    max_y: onto_grid(y + reach),
  }
}

fn onto_grid(coordinate: F64) -> i32 {
  i32(coordinate.to_int_clamped(i32.min_value(), i32.max_value()))
}

// Where a segment comes closest to a point. That's `fraction` of the way along it.
data Approach { fraction: F64, away: Vector, gap: F64, segment_length: F64 }

// Returns none if the segment is out of reach.
fn approach(segment: Segment, here: Vector, scale: Scale) -> Approach? {
  along = Vector.at(segment.to).minus(Vector.at(segment.from))
  offset = here.minus(Vector.at(segment.from))
  fraction = (offset.dot(along) / along.dot(along)).clamp(0.0, 1.0)
  away = offset.minus(along.times(fraction))
  gap = away.length()

  // A wall may be just a dot, and a near miss by a very long line may round to no distance.
  if not 0.0 < gap < scale.reach { return none }
  Approach { fraction, away, gap, segment_length: along.length() }
}

fn Approach.push(self, wanted_gap: F64, scale: Scale) -> Vector {
  // Short segments count for less, so that a line pushes as hard however finely it's divided.
  weight = min(@segment_length, scale.longest_edge)
  @away.times(weight * max(0.0, wanted_gap - @gap) / (@gap * scale.reach))
}
