// Grows closed curves into coral-like folds, without ever letting them cross.

part proofs/outlines, proofs/ticks

import random
import ./core/body { Body }
import ./core/forces
import ./core/geometry { Segment, share_just_their_joint, share_nothing, surrounds }
import ./core/loops { Loops, agree_on_order, is_fence, keeps_order, keeps_sides }
import ./core/plot_check { are_untangled }
import ./core/scale { Scale }
import ./core/segment_index { SegmentIndex }
import ./core/sheet
import ./core/stack { Cutout }
import ./core/strokes
import ./core/thinning { are_thinned }
import ./core/vector { Vector }

pub type Spot = geometry.Spot
pub type Refusal = sheet.Refusal
pub type Front = stack.Front
pub type PlotSettings = stack.PlotSettings
pub type BadPlot = stack.BadPlot
pub type Stroke = strokes.Stroke

// With less room than this, the grid is too coarse for an edge to split.
export const min_spacing = 4

// A short starting edge gains its first point once it has grown by this factor.
const first_split_growth = 1.6

pub data Settings {
  // Lines that are closer than this push each other away, so folds are about this wide. It's in
  // grid units, and has to be at least `min_spacing`.
  spacing: i32,
  // The same seed and the same calls give the same drawing.
  seed: u64 = 0,
  // A growth ring is kept after every this many ticks. With 0, none are.
  ticks_per_ring: u32 = 0,
}

pub type BadSettings = spacing_too_small

// A point of an outline.
pub data Point {
  // Ids count up from 0 in the order of birth, and are never used again.
  id: Size,
  spot: Spot,
  // The number of ticks since it was added.
  age: Size,
}

// The two points between which a point was born, in the outline's order.
pub data Parents { before: Size, after: Size }

// Where a point came from. It never changes.
pub data Ancestry {
  // The number of ticks that had been run when the point first appeared.
  born: Size,
  // A point of a starting loop has none.
  parents: Parents?,
  // 0 for a point of a starting loop, and otherwise one more than the higher of its parents'.
  generation: Size,
  // The id of the starting point whose edge this point grew from. A starting point is its own
  // founder.
  founder: Size,
}

// A closed line. Its last point is joined to its first, and isn't a repeat of it.
pub data Outline { points: List<Point> }

// The outlines as they were after an earlier tick, with the ages that their points had then.
pub data Ring { tick: Size, outlines: List<Outline> }

// Some loops that grow together, and the boundaries that hold them back.
pub type Growth {
  scale: Scale,
  ticks_per_ring: u32,
  rng: random.Rng,
  loops: Loops = Loops.new(),
  ticks: Size = 0,
  kept_rings: List<Ring> = [],
  // How many walls there were at each ring's tick. This is only for proofs.
  ring_wall_counts: ProofOnly<List<Size>> = proof_only([]),
  // These have an item for each point that there has ever been, by id.
  bodies: List<Body> = [],
  ancestries: List<Ancestry> = [],
}
  claim @ancestries.size == @loops.nodes.size
  claim every ancestry in @ancestries { ancestry.born <= @ticks }
  claim every ring in @kept_rings { are_uncrossed(ring.outlines) }
  claim @ring_wall_counts.size == @kept_rings.size and every at, count in @ring_wall_counts {
    count <= @loops.sheet.wall_count
      and miss_walls(@kept_rings[at].outlines, @loops.sheet.walls, count)
  }
  // The past doesn't change.
  claim every method {
    (old @kept_rings).is_prefix_of(@kept_rings)
      and (old @ancestries).is_prefix_of(@ancestries)
      and (old @ring_wall_counts).is_prefix_of(@ring_wall_counts)
  }
  // Rings come as often as the settings said, and only a tick moves the clock or keeps one.
  claim every method { @ticks_per_ring == old @ticks_per_ring }
  claim every pub method except [tick] { @ticks == old @ticks and @kept_rings == old @kept_rings }
  claim every method { keeps_order(old @loops, @loops) }
  claim every method { keeps_sides(old @loops, @loops) }
  // A boundary, once it's added, stays where it is.
  claim every method {
    every id: Size {
      if (old @loops).sheet.walls.get(id) is some(wall) { @loops.sheet.walls.get(id) == wall }
    }
  }

export fn Growth.new(settings: Settings) -> Growth fails BadSettings {
  claim if succeeds {
    result.ticks_per_ring == settings.ticks_per_ring
      and result.tick_count() == 0
      and result.kept_rings.is_empty()
  }

  if settings.spacing < min_spacing { fail :spacing_too_small }
  Growth {
    scale: Scale(F64(settings.spacing)),
    ticks_per_ring: settings.ticks_per_ring,
    rng: random.new(settings.seed),
  }
}

// Adds a starting loop of at least three spots, in either direction, and returns its position
// among the outlines. A spot that repeats the one before it is left out, and so is a last spot
// that repeats the first.
export fn Growth.add_loop(edit self, spots: [Spot]) -> Size fails Refusal {
  claim if fails { @is_the_same_as(old self) }

  var corners = copy spots
  corners.dedup()
  if corners.size > 1 and corners.last() == corners.first() { _ = corners.pop() }

  @loops.add_loop(corners)
  for at, corner in corners {
    next = corners[(at + 1) % corners.size]
    @bodies.push(Body.drawn_at(Vector.at(corner), Vector.at(next), @scale))
    @ancestries.push(Ancestry {
      born: @ticks,
      parents: none,
      generation: 0,
      founder: @ancestries.size,
    })
  }

  @loops.starts.size - 1
}

// Adds a fixed line of at least two spots, which no outline will touch. If it's closed, its last
// spot is joined to its first. Boundaries may cross each other.
export fn Growth.add_boundary(edit self, spots: [Spot], is_closed: Bool) fails Refusal {
  claim if fails { @is_the_same_as(old self) }
  claim if succeeds {
    every at in 0..(if is_closed { spots.size } else { spots.size - 1 }) {
      @loops.sheet.walls.get(old @loops.sheet.wall_count + at)
        == Segment { from: spots[at], to: spots[following(at, spots.size)] }
    }
  }

  // So the rule that nothing gets into or out of a fence covers it.
  claim if succeeds and is_closed { is_fence(sides(spots), @loops.sheet.walls) }

  @loops.add_boundary(spots, is_closed)
}

// Advances by one tick. `rate_at` is asked once for each edge, about a spot on it where a new point
// could go. A rate of 1 gives that edge up to 1% more length, which it takes up in later ticks
// while its rate is above zero. Zero, less than zero and NaN mean that it doesn't grow there.
// `rate_at` mustn't use this Growth.
export fn Growth.tick(edit self, rate_at: fn(Spot) -> F64) {
  // A point is only added at a spot whose rate was just found to be above zero.
  claim before Loops.insert_after(_, _, spot) {
    last ask_rate(spot: spot) returned rate and rate > 0.0
  }

  claim Loops.add_loop never called

  // The rate is asked just once for the edge of each surviving point, about the spot chosen for it.
  claim last Loops.all_points returned edges
    and ask_rate.calls.size == edges.size
    and every id: Size {
      edges.count_of(id) == Int(@loops.has(id) and id < old @loops.nodes.size)
    }

  claim before ask_rate(spot, _) {
    last Loops.all_points returned edges
      and last Growth.bud(_, id) returned chosen
      and chosen == spot
      and edges.get(ask_rate.calls.size) == id
  }

  // What the caller sees after the tick, set beside what it saw before.
  claim stay_in_order((old self).outlines(), @outlines(), old @loops.nodes.size)

  claim stay_on_their_sides((old self).outlines(), @outlines(), old @loops.sheet.walls) by {
    shown_outlines_stay_on_their_sides(old @loops, @loops, (old self).outlines(), @outlines())
  }

  // A ring is kept just when it's due, and is a true copy of its tick.
  claim @ticks == old @ticks + 1
  claim if old @ticks_per_ring > 0 and @ticks % old @ticks_per_ring == 0 {
    @kept_rings.size == old @kept_rings.size + 1
      and @kept_rings.last() is some(ring)
      and ring.tick == @ticks
      and @is_shown_by(ring.outlines)
      and @ring_wall_counts == old @ring_wall_counts + [@loops.sheet.wall_count]
  } else {
    @kept_rings == old @kept_rings
  }

  @ticks += 1

  // Pruning comes first, since the forces take far longer on a finely drawn starting loop.
  @prune_all()
  ids = @loops.all_points()
  @move_all(ids)

  // Growth comes last, so that the caller finds each new point at the spot that it was asked about.
  @grow_all(ids, rate_at)

  if @ticks_per_ring > 0 and @ticks % @ticks_per_ring == 0 {
    @kept_rings.push(Ring { tick: @ticks, outlines: @outlines() })
    @ring_wall_counts = proof_only(@ring_wall_counts + [@loops.sheet.wall_count])
  }
}

fn Growth.prune_all(edit self) {
  claim @follows(old self) and @loops.nodes.size == old @loops.nodes.size

  for id in @loops.all_points() { @prune(id) }
}

fn Growth.move_all(edit self, ids: [Size]) {
  claim @follows(old self) and @keeps_the_points_of(old self)

  // All the forces are found before anything moves, or points would drift along their loops.
  huddles = forces.apply(@loops, @scale, edit @bodies)
  stirred = huddles.stirred_by_growth(@loops, ids, @bodies)
  for id in ids {
    edit body = @bodies[id]
    is_stirred = stirred[@loops.nodes[id].loop_number]
    body.tether.follow_growth(body.position, is_stirred, body.memory, @scale)
    body.accelerate(@scale)
    @advance(id)
  }
}

fn Growth.grow_all(edit self, ids: [Size], rate_at: fn(Spot) -> F64) {
  claim @follows(old self) and @keeps_the_points_of(old self)
  claim ask_rate.calls.size == ids.size

  for done, id in ids {
    invariant ask_rate.calls.size == done

    spot = @bud(id)
    rate = ask_rate(spot, rate_at)
    if rate > 0.0 { @grow(id, spot, rate) } else { @bodies[id].pause(@length_after(id)) }
  }
}

// Claims can't name a callback's calls, but they can name this function's.
fn ask_rate(spot: Spot, rate_at: fn(Spot) -> F64) -> F64 { rate_at(spot) }

// Moves a point by its velocity, or stops it if something is in the way.
fn Growth.advance(edit self, id: Size) {
  edit body = @bodies[id]
  target = body.position.plus(body.velocity)
  if target.nearest_spot() is some(spot)
      and (spot == @loops.nodes[id].spot or @loops.move(id, spot)) {
    body.position = target
  } else {
    body.velocity = Vector {}
  }
}

// Removes a point that has been squeezed against a neighbor. Of the two, the younger one goes.
fn Growth.prune(edit self, id: Size) {
  node = @loops.nodes[id]
  gap = if @is_starting_point(id) { @scale.starting_prune_gap } else { @scale.grown_prune_gap }
  older = if node.previous < id and @length_after(node.previous) < gap {
    node.previous
  } else if node.next < id and @length_after(id) < gap {
    node.next
  } else {
    return
  }

  // It stays if the older one is too far from where it belongs to stand in for it.
  tether =
    @bodies[older].tether.within_both(@bodies[id].tether, @bodies[older].position) else return
  if @loops.remove(id) {
    @bodies[older].tether = tether
    @bodies[node.previous].join(@bodies[id], @bodies[node.next])
  }
}

fn Growth.is_starting_point(self, id: Size) -> Bool { @ancestries[id].parents is none }

// Chooses where an edge would gain a point. That's near the middle of a short edge, and almost
// anywhere on a long one, so that it finds a small patch of growth that it passes through.
fn Growth.bud(edit self, id: Size) -> Spot {
  node = @loops.nodes[id]
  from = Vector.at(node.spot)
  along = Vector.at(@loops.nodes[node.next].spot).minus(from)
  margin = 0.4 * min(1.0, @scale.middle_bud_length / along.length())
  fraction = margin + (1.0 - 2.0 * margin) * @rng.float()
  from.plus(along.times(fraction)).nearest_spot() else panic("an edge lies within the grid")
}

// Lengthens the edge after a point, and splits it at `spot` once it's long enough.
fn Growth.grow(edit self, id: Size, spot: Spot, rate: F64) {
  (next, length) = (@loops.nodes[id].next, @length_after(id))
  @bodies[id].lengthen(length, rate)

  // A long edge forgets nothing, since its corner may be far from where it's growing.
  if length <= @scale.grown_split_length { @bodies[id].forget(rate, @bodies[next], @rng.float()) }
  if not @is_ready_to_split(id) or not @loops.insert_after(id, spot) { return }

  added = @bodies[id].split(Vector.at(spot), @bodies[next])
  @bodies.push(added)
  @ancestries.push(child_of(Parents { before: id, after: next }, @ancestries, @ticks))
}

fn Growth.is_ready_to_split(self, id: Size) -> Bool {
  (body, next) = (@bodies[id], @loops.nodes[id].next)
  length = min(@length_after(id), body.rest_length)
  if not (@is_starting_point(id) and @is_starting_point(next)) {
    return length > @scale.grown_split_length
  }

  // A finely drawn line would have to grow several times over before any of its edges was long.
  drawn_length = max(body.drawn.distance_to(@bodies[next].drawn), @scale.starting_prune_gap)
  length > @scale.starting_split_length or body.rest_length > first_split_growth * drawn_length
}

fn child_of(parents: Parents, ancestries: [Ancestry], born: Size) -> Ancestry {
  (before, after) = (ancestries[parents.before], ancestries[parents.after])
  generation = max(before.generation, after.generation) + 1
  Ancestry { born, parents, generation, founder: before.founder }
}

fn Growth.length_after(self, id: Size) -> F64 {
  @bodies[id].position.distance_to(@bodies[@loops.nodes[id].next].position)
}

// Returns an outline for each loop, in the order that the loops were added.
export fn Growth.outlines(self) -> List<Outline> {
  claim @is_shown_by(result)
  claim are_uncrossed(result)
  claim miss_walls(result, @loops.sheet.walls, @loops.sheet.wall_count)

  // No point that's on the sheet is left out.
  claim every id, node in @loops.nodes {
    if @loops.has(id) {
      any point in result[node.loop_number].points { point.id == id }
    }
  }

  outlines = List.filled_by(@loops.starts.size, loop_number => @outline(loop_number))
  proof drawn_outlines_are_uncrossed(@loops, outlines)
  proof drawn_outlines_miss_the_walls(@loops, outlines)
  outlines
}

fn Growth.outline(self, loop_number: Size) -> Outline {
  claim result.shows(@loops, loop_number) and @has_ages_of(result)
  claim is_drawn(@loops, result, loop_number)

  Outline { points: @loops.walk(loop_number).map(id => @point(id)) }
}

fn Growth.point(self, id: Size) -> Point {
  Point { id, spot: @loops.nodes[id].spot, age: @ticks - @ancestries[id].born }
}

// Returns the growth rings, oldest first. They're only lent, so don't free them, and ask again
// after any call that changes this Growth.
export fn Growth.rings(self) -> [Ring] {
  claim result == @kept_rings
  claim every ring in result { are_uncrossed(ring.outlines) }

  // A ring misses the boundaries of its tick. One that was added later may cross it.
  claim every at, ring in result {
    miss_walls(ring.outlines, @loops.sheet.walls, @ring_wall_counts[at])
  }

  @kept_rings
}

// Returns the rings and the present outlines as a stack of layers, in strokes that are ready for
// the pen. The present outlines replace a ring of the present tick.
export fn Growth.plot(self, settings: PlotSettings) -> List<Stroke> fails BadPlot uses nothing {
  claim if succeeds { are_untangled(result) }

  // This passes the claims of `stack.plot` on to the proof below.
  claim if succeeds { result == stack.plot(@cutouts(), settings) }

  stack.plot(@cutouts(), settings)
}

// Whatever the tolerance, a plot has the full plot's strokes, and passes near all of their spots.
pub proof fn a_tolerance_only_thins(growth: Growth, settings: PlotSettings) {
  require settings.tolerance > 0

  claim if growth.plot(PlotSettings { ..settings, tolerance: 0 }) returns full
      and growth.plot(settings) returns drawn {
    are_thinned(drawn, full, settings.tolerance)
  }
}

fn Growth.cutouts(self) -> List<Cutout> {
  var cutouts = List<Cutout>()
  for ring in @kept_rings {
    if ring.tick != @ticks { cutouts.push(cutout_of(ring.tick, ring.outlines)) }
  }

  cutouts.push(cutout_of(@ticks, @outlines()))
  cutouts
}

fn cutout_of(tick: Size, outlines: [Outline]) -> Cutout {
  Cutout { tick, polygons: outlines.map(outline => outline.points.map(point => point.spot)) }
}

// Returns where a point came from, even if it has since been removed, or none if no point has ever
// had this id.
export fn Growth.ancestry(self, id: Int) -> Ancestry? { @ancestries.get(id) }

// Returns the number of ticks that have been run.
export fn Growth.tick_count(self) -> Size { @ticks }

spec fn following(at: Int, count: Int) -> Int {
  if at + 1 == count { 0 } else { at + 1 }
}

spec fn sides(spots: [Spot]) -> [Segment] {
  range_list(0, spots.size)
    .map(at => Segment { from: spots[at], to: spots[following(at, spots.size)] })
}

// Everything is the same, but for the working space of the sheet's searches.
spec fn Growth.is_the_same_as(self, other: Growth) -> Bool {
  @loops.is_the_same_as(other.loops)
    and identical(@scale, other.scale)
    and @ticks_per_ring == other.ticks_per_ring
    and identical(@rng, other.rng)
    and @ticks == other.ticks
    and @kept_rings == other.kept_rings
    and identical(@bodies, other.bodies)
    and @ancestries == other.ancestries
}

spec fn Outline.ids(self) -> [Size] { @points.map(point => point.id) }

spec fn Outline.edge(self, at: Int) -> Segment {
  Segment { from: @points[at].spot, to: @points[following(at, @points.size)].spot }
}

spec fn Outline.edges(self) -> [Segment] { range_list(0, @points.size).map(at => @edge(at)) }

// This leaves just one list of outlines that a Growth can have.
spec fn Growth.is_shown_by(self, outlines: [Outline]) -> Bool {
  show(outlines, @loops) and every outline in outlines { @has_ages_of(outline) }
}

spec fn Growth.has_ages_of(self, outline: Outline) -> Bool {
  every point in outline.points {
    @ancestry(point.id) is some(ancestry) and point.age == @tick_count() - ancestry.born
  }
}

spec fn show(outlines: [Outline], loops: Loops) -> Bool {
  outlines.size == loops.laps.size
    and every number, outline in outlines { outline.shows(loops, number) }
}

// The outline has just the points of this loop, in order, each at its spot.
spec fn Outline.shows(self, loops: Loops, loop_number: Int) -> Bool {
  loops.laps.get(loop_number) is some(lap)
    and @ids() == lap
    and every point in @points { point.spot == loops.nodes[point.id].spot }
}

// Each outline keeps its surviving points in order, and its other points have never been seen
// before.
spec fn stay_in_order(was: [Outline], now: [Outline], first_new_id: Size) -> Bool {
  opaque
  now.size == was.size and every number, outline in was {
    agree_on_order(outline.ids(), now[number].ids())
      and every id in now[number].ids() { outline.ids().has(id) or id >= first_new_id }
  }
}

// Nothing has got into or out of an outline, and no outline has got into or out of a closed
// boundary.
spec fn stay_on_their_sides(was: [Outline], now: [Outline], walls: SegmentIndex) -> Bool {
  opaque
  now.size == was.size and every number, outline in was {
    (before, after) = (outline.edges(), now[number].edges())
    every other in 0..was.size {
      other == number or is_on_the_same_side(was[other], before, now[other], after)
    }
      and every id: Size {
        if walls.get(id) is some(wall) {
          surrounds(before, wall.from) == surrounds(after, wall.from)
        }
      }
      and every fence: List<Segment> {
        if is_fence(fence, walls) { is_on_the_same_side(outline, fence, now[number], fence) }
      }
  }
}

// All of an outline's points are on the side of a closed line where all of its points were.
spec fn is_on_the_same_side(
  was: Outline,
  old_line: [Segment],
  now: Outline,
  line: [Segment],
) -> Bool {
  every old_point in was.points {
    every point in now.points {
      surrounds(line, point.spot) == surrounds(old_line, old_point.spot)
    }
  }
}

// Each outline is a closed line of three or more points that never meets itself or another.
spec fn are_uncrossed(outlines: [Outline]) -> Bool {
  opaque
  every number, outline in outlines {
    outline.is_simple() and every earlier in 0..number { outline.is_apart_from(outlines[earlier]) }
  }
}

// Edges that follow each other share just their joint, and other edges share nothing.
spec fn Outline.is_simple(self) -> Bool {
  count = @points.size
  count >= 3 and every i in 0..count {
    @edge(i).from != @edge(i).to
      and share_just_their_joint(@edge(i), @edge(following(i, count)))
      and every j in 0..count {
        i == j
          or j == following(i, count)
          or i == following(j, count)
          or share_nothing(@edge(i), @edge(j))
      }
  }
}

spec fn Outline.is_apart_from(self, other: Outline) -> Bool {
  every i in 0..@points.size {
    every j in 0..other.points.size { share_nothing(@edge(i), other.edge(j)) }
  }
}

// No outline shares a point with any of the first `count` walls.
spec fn miss_walls(outlines: [Outline], walls: SegmentIndex, count: Size) -> Bool {
  opaque
  every outline in outlines {
    every at in 0..outline.points.size {
      every id in 0..count {
        walls.get(id) is some(wall) and share_nothing(outline.edge(at), wall)
      }
    }
  }
}
