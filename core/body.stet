// What the forces need to know about a point, and about the edge that starts there.

import math { pi, tau }
import ./scale { Scale }
import ./tether { Tether }
import ./vector { Vector }

// These were chosen by eye. With much less squeeze, a smooth line is slow to start folding.
const most_squeeze = 1.3
const most_crowding = 0.3

// A line that lies along a curved wall is an arch, which the usual squeeze can't buckle. So an edge
// with little crowding is squeezed further, at a rate that's too slow to crumple a free line.
const arch_squeeze = 2.0
const arch_crowding = 0.2
const arch_rate = 0.1

// The drawn shape is forgotten by the time that an edge has been asked to grow by this much.
const growth_to_forget = 0.1

// How hard a point is shaken while it forgets, as a share of its edge's length.
const wobble = 0.2

// The share of its velocity that a point keeps for the next tick. It was chosen by eye.
const momentum = 0.6

// A point is heavier if its load is more than this. With much more, a long edge shakes.
const most_load = 0.5

pub data Body {
  // The point is drawn at the nearest spot. Keeping the fraction lets slow movement add up.
  position: Vector,
  velocity: Vector = Vector {},
  // The sum of the forces that have been found so far in this tick.
  force: Vector = Vector {},
  // The total firmness of the pushes that it has recoiled from in this tick.
  load: F64 = 0.0,
  // The length that the edge from this point would have if nothing pushed or pulled it.
  rest_length: F64,
  // Whether the edge grew in the last tick.
  is_growing: Bool = false,
  // Growth that it had no time to take up before its rate dropped to zero.
  withheld_length: F64 = 0.0,
  // How hard other lines press on it from the sides.
  crowding: F64 = 0.0,
  // Where it belongs on the starting line.
  drawn: Vector,
  // How much it still holds to the starting line's shape. Growth takes this from 1 down to 0.
  memory: F64 = 1.0,
  // How far it may stray from where it was drawn, or from where growth last left it.
  tether: Tether,
  // Its position in its loop's latest Lap.
  place: Size = 0,
}

// A point of a starting loop, at rest, whose edge runs to `next`.
pub fn Body.drawn_at(position: Vector, next: Vector, scale: Scale) -> Body {
  rest_length = position.distance_to(next)
  Body { position, rest_length, drawn: position, tether: Tether(position, scale) }
}

pub fn Body.feel(edit self, force: Vector) { @force = @force.plus(force) }

// Feels the opposite of a push that one of its edges gives to a point that's too close.
pub fn Body.recoil(edit self, overlap: Vector, firmness: F64) {
  @feel(overlap.times(-firmness))
  @load += firmness
}

// Turns this tick's forces into the step that the point will try to take, which is its velocity.
pub fn Body.accelerate(edit self, scale: Scale) {
  velocity = @velocity.times(momentum).plus(@take_acceleration())
  step = velocity.times(min(1.0, scale.longest_step / velocity.length()))
  @velocity = @tether.rein_in(@position, step)
}

// Uses up this tick's forces. The end of a long edge may recoil from hundreds of pushes, and would
// overshoot and shake if it weren't heavier for them.
fn Body.take_acceleration(edit self) -> Vector {
  mass = max(1.0, replace(edit @load, 0.0) / most_load)
  replace(edit @force, Vector {}).times(1.0 / mass)
}

// Gives the edge a tick of growth. Crowding slows growth and then stops it, so a full boundary
// settles down. However high the rate, growth at that rate stops at `most_squeeze` times the edge's
// real length, or it would crumple before it had time to move. An edge with little crowding may be
// part of an arch, so it goes on slowly from there, up to `arch_squeeze` times.
pub fn Body.lengthen(edit self, length: F64, rate: F64) {
  room = 1.0 - @crowding / most_crowding
  @is_growing = room > 0.0
  if not @is_growing { return }

  @rest_length += replace(edit @withheld_length, 0.0)
  as_usual = @grown(rate * room, length * most_squeeze)
  slow_rate = min(rate, arch_rate) * (1.0 - @crowding / arch_crowding)
  as_an_arch = @grown(slow_rate, length * arch_squeeze)
  @rest_length = max(as_usual, as_an_arch)
}

// The rest length after a tick at this rate. Growth stops at the limit, and is never taken back.
fn Body.grown(self, rate: F64, limit: F64) -> F64 {
  max(@rest_length, min(@rest_length * (1.0 + 0.01 * rate), limit))
}

// Stops the edge at the length that it has reached. The rest of its growth is kept for later, so
// that a rate which comes and goes still adds up.
pub fn Body.pause(edit self, length: F64) {
  if @is_growing and length < @rest_length {
    @withheld_length += @rest_length - length
    @rest_length = length
    @velocity = Vector {}
  }

  @is_growing = false
}

// Lets go of some of the drawn shape, so that a coral isn't left with its starting corners. The
// point also wobbles, by `chance` from 0 to 1, since a dead straight line would never fold.
pub fn Body.forget(edit self, rate: F64, next: Body, chance: F64) {
  lost = min(@memory, 0.01 * rate / growth_to_forget)
  @memory -= lost
  sideways = next.position.minus(@position).perpendicular()
  @velocity = @velocity.plus(sideways.times(wobble * lost * (chance - 0.5)))
}

// Divides the edge to `next` at a new point, and returns that point's body.
pub fn Body.split(edit self, position: Vector, next: Body) -> Body {
  before = @position.distance_to(position)
  share = before / (before + position.distance_to(next.position))
  var added = Body { ..self, position, drawn: @drawn.toward(next.drawn, share) }
  added.tether = @tether.for_new_point(position)
  added.scale_edge(1.0 - share)
  @scale_edge(share)
  added
}

// Takes over the edge of the following point, which has been removed. The joined edge cuts a
// corner, and would swell if it kept the length of the way around.
pub fn Body.join(edit self, removed: Body, next: Body) {
  way_around = @position.distance_to(removed.position) + removed.position.distance_to(next.position)
  @rest_length += removed.rest_length
  @withheld_length += removed.withheld_length
  @scale_edge(@position.distance_to(next.position) / way_around)
}

fn Body.scale_edge(edit self, factor: F64) {
  @rest_length *= factor
  @withheld_length *= factor
}

// The angle by which the line turns here, beyond what it remembers of the turn that was drawn.
pub fn Body.bend(self, previous: Body, next: Body) -> F64 {
  var angle = turn(previous.position, @position, next.position)

  // A flat corner can be inside out between the grid's spots. It could never open that way.
  if angle.abs() > pi / 2.0 {
    on_grid = turn(previous.position.rounded(), @position.rounded(), next.position.rounded())
    angle = same_way_as(on_grid, angle)
  }

  if @memory == 0.0 { return angle }
  angle - @memory * same_way_as(angle, turn(previous.drawn, @drawn, next.drawn))
}

// A hairpin's sides only have to slip past each other for its turn to jump from 179° left to 179°
// right. This counts such a turn the same way round as the reference, so here as 181° left.
fn same_way_as(reference: F64, angle: F64) -> F64 {
  if angle - reference > 1.5 * pi {
    angle - tau
  } else if reference - angle > 1.5 * pi {
    angle + tau
  } else {
    angle
  }
}

fn turn(from: Vector, via: Vector, to: Vector) -> F64 {
  (incoming, outgoing) = (via.minus(from), to.minus(via))
  incoming.cross(outgoing).atan2(incoming.dot(outgoing))
}
