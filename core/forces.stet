// Works out where each point would like to go. An outline acts like a springy wire that dislikes
// being close to other lines, so it has to fold as it gets longer.
//
// Every force between outlines has an equal and opposite one, or a loop could push itself along.

import ./body { Body }
import ./crowd { Crowd }
import ./huddles { Huddles }
import ./lap { Lap }
import ./loops { Loops }
import ./scale { Scale }
import ./vector { Vector }

// These were chosen by eye. Much more spring or stiffness makes a line shake.
const springiness = 0.4
const stiffness = 0.16

// Adds this tick's forces to each point, and sets its crowding. Returns which loops pushed which.
pub fn apply(loops: Loops, scale: Scale, edit bodies: [Body]) -> Huddles {
  var crowd = Crowd(loops, scale)
  for loop_number in 0..loops.starts.size {
    ids = loops.walk(loop_number)
    lap = Lap.measure(ids, edit bodies)
    moments = ids.map(id => bending_moment(loops, bodies, id, scale))

    // Sums of floats depend on their order, so separate passes would change every drawing.
    for at, id in ids {
      next = (at + 1) % ids.size
      pull = edge_pull(bodies[id], bodies[ids[next]], moments[at] - moments[next], scale)
      bodies[id].feel(pull)
      bodies[ids[next]].feel(pull.times(-1.0))
      crowd.push(id, lap, edit bodies)
    }
  }

  crowd.huddles
}

// How hard the wire resists its bend at a point.
fn bending_moment(loops: Loops, bodies: [Body], id: Size, scale: Scale) -> F64 {
  node = loops.nodes[id]
  (previous, body, next) = (bodies[node.previous], bodies[id], bodies[node.next])
  before = previous.position.distance_to(body.position)
  after = body.position.distance_to(next.position)

  // A joint has to be limp if either edge is short, or it would shake. Others are all equally
  // stiff, so that folds bend evenly, but a drawn corner also has to hold up its long edges.
  span = 2.0 * before * after / (before + after)
  lever = min(span, scale.longest_lever)
  stiffness * lever * (lever + body.memory * (span - lever)) * body.bend(previous, next)
}

// The force of an edge on its first point. Its second point feels the opposite. The edge springs
// toward its rest length, and is turned by the moments at its ends. These are the forces of a real
// wire, which only loses energy. With any others, some unevenly drawn shapes crawl away.
fn edge_pull(from: Body, to: Body, moment: F64, scale: Scale) -> Vector {
  // Neighbors are drawn at different spots, so the length is never zero.
  offset = to.position.minus(from.position)
  length = offset.length()
  direction = offset.times(1.0 / length)
  spring = direction.times(tension(length, from.rest_length, scale))
  spring.plus(direction.perpendicular().times(moment / length))
}

// A long edge gives a little, as the same line would if it had more points. Otherwise a curved
// stroke could only thicken by uncurling. Past a reach it's as firm as any, so it can hold a coral.
fn tension(length: F64, rest_length: F64, scale: Scale) -> F64 {
  stretch = length - rest_length
  give = stretch.clamp(-scale.reach, scale.reach) * max(0.0, 1.0 - scale.reach / rest_length)
  springiness * (stretch - give)
}
