// Works out where each point would like to go. An outline acts like a springy wire that dislikes
// being close to other lines, so it has to fold as it gets longer.

import math { tau }
import ./geometry { Bounds, Segment, Spot }
import ./loops { Loops }
import ./segment_index { Search }
import ./vector { Vector }

// These were chosen by eye. Much more spring or stiffness makes a line shake.
const springiness = 0.4
const stiffness = 0.25
const repulsion = 0.15
const momentum = 0.6
const most_squeeze = 1.1
const most_crowding = 0.45

// The lengths that set the size of the folds, in grid units.
pub data Scale {
  // Lines that are closer than this push each other away.
  reach: F64,
  // A growing edge splits when it's longer than this.
  longest_edge: F64,
  // An edge that's squeezed below this loses a point.
  shortest_edge: F64,
  // The furthest that a point moves in one tick.
  longest_step: F64,
}

pub fn Scale.new(spacing: F64) -> Scale {
  Scale {
    reach: spacing * 1.25,
    longest_edge: spacing / 2.0,
    shortest_edge: spacing / 8.0,
    longest_step: spacing / 8.0,
  }
}

// How a point is moving.
pub data Body {
  // The point is drawn at the nearest spot. Keeping the fraction lets slow movement add up.
  position: Vector,
  velocity: Vector = Vector {},
  // The length that the edge from this point would have if nothing pushed or pulled it.
  rest_length: F64,
  // How hard other lines press on it from the sides.
  crowding: F64 = 0.0,
}

// The rest length of a point's edge after a tick of growth. Crowding slows growth and then stops
// it, so a full boundary settles down. However high the rate, an edge can't outgrow its real length
// by much, since it would crumple before it had time to move.
pub fn Body.lengthened(self, length: F64, rate: F64) -> F64 {
  room = 1.0 - @crowding / most_crowding
  if room <= 0.0 { return @rest_length }
  max(@rest_length, min(@rest_length * (1.0 + 0.01 * rate * room), length * most_squeeze))
}

// The edge from one point to the next.
data Link { direction: Vector, length: F64, stretch: F64 }

// A loop with fewer points than this isn't crowded by itself, or a tiny one would never get going.
const seedling_size = 12

// Sets the velocity and the crowding of each point of a loop.
pub fn accelerate(
  loops: Loops,
  loop_number: Size,
  scale: Scale,
  edit bodies: [Body],
  edit search: Search,
) {
  ids = loops.walk(loop_number)
  even_cosine = (tau / F64(ids.size)).cos()
  for id in ids {
    links = links_around(loops, bodies, id)
    crowd = feel_crowd(loops, id, links[2].direction, ids.size < seedling_size, scale, edit search)
    force = wire_force(links, even_cosine, scale).plus(crowd.push.times(repulsion))

    edit body = bodies[id]
    velocity = body.velocity.times(momentum).plus(force)
    body.velocity = velocity.times(min(1.0, scale.longest_step / velocity.length()))
    body.crowding = crowd.pressure / scale.reach
  }
}

// The two edges before a point, and the two after it.
fn links_around(loops: Loops, bodies: [Body], id: Size) -> [Link; 4] {
  node = loops.nodes[id]
  [
    link(loops, bodies, loops.nodes[node.previous].previous),
    link(loops, bodies, node.previous),
    link(loops, bodies, id),
    link(loops, bodies, node.next),
  ]
}

fn link(loops: Loops, bodies: [Body], id: Size) -> Link {
  (from, to) = (bodies[id], bodies[loops.nodes[id].next])

  // Neighbors are drawn at different spots, so the length is never zero.
  offset = to.position.minus(from.position)
  length = offset.length()
  Link { direction: offset.times(1.0 / length), length, stretch: length - from.rest_length }
}

// The pull of a point's two edges, and the wire's resistance to bending there. `even_cosine` is
// the cosine of the turn at each corner of a regular polygon with as many points as this loop.
fn wire_force(links: [Link; 4], even_cosine: F64, scale: Scale) -> Vector {
  [before, incoming, outgoing, after] = links
  pull =
    outgoing.direction.times(outgoing.stretch).minus(incoming.direction.times(incoming.stretch))

  // Each turn is evened out with its neighbors'. That comes to nothing on a regular polygon, or a
  // loop with few points would shrink faster than it could grow.
  turn = outgoing.direction.minus(incoming.direction)
  kink =
    turn.times(1.0 + 2.0 * even_cosine).minus(after.direction.minus(before.direction)).times(0.5)
  lever = min(scale.longest_edge, min(incoming.length, outgoing.length))
  pull.times(springiness).plus(kink.times(stiffness * lever))
}

// What a point feels from the lines around it.
data Crowd { push: Vector = Vector {}, pressure: F64 = 0.0 }

// Adds up all the lines within reach of a point, apart from its own two edges.
fn feel_crowd(
  loops: Loops,
  id: Size,
  heading: Vector,
  is_seedling: Bool,
  scale: Scale,
  edit search: Search,
) -> Crowd {
  node = loops.nodes[id]
  area = around(node.spot, scale.reach)
  here = Vector.at(node.spot)
  var crowd = Crowd {}
  loops.sheet.edges.find(area, edit search)
  for edge in search.found {
    if edge.id == id or edge.id == node.previous { continue }
    push = push_from(edge.segment, here, scale)
    if is_seedling and loops.nodes[edge.id].loop_number == node.loop_number {
      crowd.push = crowd.push.plus(push)
    } else {
      crowd.add(push, heading)
    }
  }

  loops.sheet.walls.find(area, edit search)
  for wall in search.found { crowd.add(push_from(wall.segment, here, scale), heading) }
  crowd
}

// Only a push from the side is pressure, or a line would feel crowded by its own next few edges.
fn Crowd.add(edit self, push: Vector, heading: Vector) {
  @push = @push.plus(push)
  @pressure += (push.x * heading.y - push.y * heading.x).abs()
}

// The part of the grid that's within reach of a spot.
fn around(spot: Spot, reach: F64) -> Bounds {
  (x, y) = (F64(spot.x), F64(spot.y))
  Bounds {
    min_x: onto_grid(x - reach),
    min_y: onto_grid(y - reach),
    max_x: onto_grid(x + reach),
    max_y: onto_grid(y + reach),
  }
}

fn onto_grid(coordinate: F64) -> i32 {
  i32(coordinate.to_int_clamped(i32.min_value(), i32.max_value()))
}

fn push_from(segment: Segment, here: Vector, scale: Scale) -> Vector {
  along = Vector.at(segment.to).minus(Vector.at(segment.from))
  offset = here.minus(Vector.at(segment.from))
  length_squared = along.dot(along)
  away = offset.minus(along.times((offset.dot(along) / length_squared).clamp(0.0, 1.0)))
  distance = away.length()

  // A wall may be just a dot, and a near miss by a very long line may round to no distance.
  if not 0.0 < distance < scale.reach { return Vector {} }

  // Short segments count for less, so that a line pushes as hard however finely it's divided.
  weight = min(length_squared.sqrt(), scale.longest_edge)
  away.times(weight * (1.0 / distance - 1.0 / scale.reach))
}
