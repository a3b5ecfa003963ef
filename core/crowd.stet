// The pushes between lines that are too close together.

import ./body { Body }
import ./geometry { Bounds, Segment, Spot }
import ./huddles { Huddles }
import ./lap { Lap }
import ./loops { Loops }
import ./scale { Scale }
import ./segment_index { Search }
import ./vector { Vector }

// These were chosen by eye. A wall doesn't give way, so it has to push harder to keep lines off it.
const repulsion = 0.15
const wall_repulsion = 0.18

// The lines that may push a point in one tick.
pub type Crowd {
  loops: read Loops,
  scale: Scale,
  search: Search = Search.new(),
  // The loops that have pushed each other so far.
  pub readonly huddles: Huddles = Huddles.new(),
}

pub fn Crowd.new(loops: Loops, scale: Scale) -> Crowd { Crowd { loops, scale } }

// Adds the pushes between a point and everything within its reach, and sets its crowding. The lap
// is that of the point's own loop. This and the next function are inline, since a tick would
// otherwise take up to a tenth more instructions.
pub inline fn Crowd.push(edit self, id: Size, lap: Lap, edit bodies: [Body]) {
  var probe = Probe(@loops, bodies, id, @scale)
  @push_off_outlines(edit probe, lap, edit bodies)
  @push_off_walls(edit probe, edit bodies)
  @push_off_wall_ends(id, edit bodies)
  bodies[id].crowding = probe.pressure / @scale.reach
}

// Pushes a point and the edges around it apart, leaving out its own two. Any other loop that it
// meets joins its loop's huddle.
inline fn Crowd.push_off_outlines(edit self, edit probe: Probe, lap: Lap, edit bodies: [Body]) {
  (id, node, place) = (probe.id, @loops.nodes[probe.id], bodies[probe.id].place)
  @loops.sheet.edges.find(probe.area, edit @search)
  for edge in @search.found {
    if edge.id == id or edge.id == node.previous { continue }
    near = approach(edge.segment, probe.here, @scale) else continue
    other = @loops.nodes[edge.id]
    wanted_gap = if other.loop_number == node.loop_number {
      stretch = lap.stretch_between(place, bodies[edge.id].place, near.fraction)
      stretch.wanted_gap(near.gap, @scale.reach)
    } else {
      @huddles.join(node.loop_number, other.loop_number)
      @scale.reach
    }

    if near.gap >= wanted_gap { continue }
    (overlap, weight) = (near.overlap(wanted_gap), weight_of(near.segment_length, @scale))
    probe.press(overlap, weight)

    // Two finely drawn lines meet twice, once from each side, so each time counts for half. A long
    // edge has no points nearby to meet this line with, so it counts in full.
    firmness = repulsion * weight * (near.segment_length / @scale.reach).clamp(0.5, 1.0)
    bodies[id].feel(overlap.times(firmness))
    bodies[edge.id].recoil(overlap, firmness * (1.0 - near.fraction))
    bodies[other.next].recoil(overlap, firmness * near.fraction)
  }
}

// Pushes a point away from the walls around it.
fn Crowd.push_off_walls(edit self, edit probe: Probe, edit bodies: [Body]) {
  @loops.sheet.walls.find(probe.area, edit @search)
  for wall in @search.found {
    near = approach(wall.segment, probe.here, @scale) else continue

    // Along a curved wall, the further pieces push a point toward the nearest. So a piece that's
    // very close counts for more, or a finely drawn wall would hold on to a line.
    closeness = max(1.0, @scale.close_wall_gap / near.gap)
    overlap = near.overlap(@scale.reach)
    weight = weight_of(near.segment_length * closeness, @scale)
    probe.press(overlap, weight)
    bodies[probe.id].feel(overlap.times(wall_repulsion * weight))
  }
}

// Pushes the edge after a point away from the ends of the walls within its reach. Only a long edge
// needs that, since a short one's own points feel any wall that's close to it.
fn Crowd.push_off_wall_ends(edit self, id: Size, edit bodies: [Body]) {
  node = @loops.nodes[id]
  edge = Segment { from: node.spot, to: @loops.nodes[node.next].spot }
  if length_of(edge) <= @scale.reach { return }

  area = around(edge.from, @scale.reach).union(around(edge.to, @scale.reach))
  @loops.sheet.walls.find(area, edit @search)
  for wall in @search.found {
    firmness = wall_repulsion * weight_of(length_of(wall.segment), @scale) / 2.0
    for end in [wall.segment.from, wall.segment.to] {
      near = approach(edge, Vector.at(end), @scale) else continue
      overlap = near.overlap(@scale.reach)
      bodies[id].recoil(overlap, firmness * (1.0 - near.fraction))
      bodies[node.next].recoil(overlap, firmness * near.fraction)
    }
  }
}

// A point that's being pushed. `area` is what's within its reach, and `heading` is the direction of
// its edge.
type Probe { id: Size, here: Vector, area: Bounds, heading: Vector, pressure: F64 = 0.0 }

fn Probe.new(loops: Loops, bodies: [Body], id: Size, scale: Scale) -> Probe {
  node = loops.nodes[id]
  ahead = bodies[node.next].position.minus(bodies[id].position)
  heading = ahead.times(1.0 / ahead.length())
  Probe { id, here: Vector.at(node.spot), area: around(node.spot, scale.reach), heading }
}

// Only a push from the side is pressure, or a line would feel crowded by its own next few edges.
fn Probe.press(edit self, overlap: Vector, weight: F64) {
  @pressure += weight * overlap.cross(@heading).abs()
}

// How much a segment of this length counts for in a push. A short one counts for less, so that a
// line doesn't push many times harder for being finely divided.
fn weight_of(length: F64, scale: Scale) -> F64 { min(length, scale.full_push_length) / scale.reach }

fn length_of(segment: Segment) -> F64 { Vector.at(segment.from).distance_to(Vector.at(segment.to)) }

// The part of the grid that's within reach of a spot.
fn around(spot: Spot, reach: F64) -> Bounds {
  (x, y) = (F64(spot.x), F64(spot.y))
  Bounds {
    min_x: onto_grid(x - reach),
    min_y: onto_grid(y - reach),
    max_x: onto_grid(x + reach),
    max_y: onto_grid(y + reach),
  }
}

fn onto_grid(coordinate: F64) -> i32 {
  i32(coordinate.to_int_clamped(i32.min_value(), i32.max_value()))
}

// Where a segment comes closest to a point. That's `fraction` of the way along it.
data Approach { fraction: F64, away: Vector, gap: F64, segment_length: F64 }

// Returns none if the segment is out of reach.
fn approach(segment: Segment, here: Vector, scale: Scale) -> Approach? {
  along = Vector.at(segment.to).minus(Vector.at(segment.from))
  offset = here.minus(Vector.at(segment.from))
  fraction = (offset.dot(along) / along.dot(along)).clamp(0.0, 1.0)
  away = offset.minus(along.times(fraction))
  gap = away.length()

  // A wall may be just a dot, and a near miss by a very long line may round to no distance.
  if not 0.0 < gap < scale.reach { return none }
  Approach { fraction, away, gap, segment_length: along.length() }
}

// The move that would take the point out to the wanted gap.
fn Approach.overlap(self, wanted_gap: F64) -> Vector { @away.times((wanted_gap - @gap) / @gap) }
