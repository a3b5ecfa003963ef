// Grows closed curves into coral-like folds, without ever letting them cross.
//
// These are the calls that a sketch makes, in the order that it usually makes them. How a tick
// works is in core/stages.stet, and the terms that the claims use are in proofs/terms.stet.

part core/stages, proofs/outlines, proofs/plots, proofs/terms, proofs/ticks

import random
import ./core/body { Body }
import ./core/forces
import ./core/geometry { Segment, share_just_their_joint, share_nothing, surrounds }
import ./core/loops { Loops, agree_on_order, is_fence, keeps_order, keeps_sides }
import ./core/plot_check { are_untangled }
import ./core/scale { Scale }
import ./core/segment_index { SegmentIndex }
import ./core/sheet
import ./core/stack { Cutout }
import ./core/strokes
import ./core/thinning { are_thinned }
import ./core/vector { Vector }

pub type Spot = geometry.Spot
pub type Refusal = sheet.Refusal
pub type Front = stack.Front
pub type PlotSettings = stack.PlotSettings
pub type BadPlot = stack.BadPlot
pub type Stroke = strokes.Stroke

// With less room than this, the grid is too coarse for an edge to split.
export const min_spacing = 4

pub data Settings {
  // Lines that are closer than this push each other away, so folds are about this wide. It's in
  // grid units, and has to be at least `min_spacing`.
  spacing: i32,
  // The same seed and the same calls give the same drawing.
  seed: u64 = 0,
  // A growth ring is kept after every this many ticks. With 0, none are.
  ticks_per_ring: u32 = 0,
}

pub type BadSettings = spacing_too_small

// A point of an outline.
pub data Point {
  // Ids count up from 0 in the order of birth, and are never used again.
  id: Size,
  spot: Spot,
  // The number of ticks since it was added.
  age: Size,
}

// The two points between which a point was born, in the outline's order.
pub data Parents { before: Size, after: Size }

// Where a point came from. It never changes.
pub data Ancestry {
  // The number of ticks that had been run when the point first appeared.
  born: Size,
  // A point of a starting loop has none.
  parents: Parents?,
  // 0 for a point of a starting loop, and otherwise one more than the higher of its parents'.
  generation: Size,
  // The id of the starting point whose edge this point grew from. A starting point is its own
  // founder.
  founder: Size,
}

// A closed line. Its last point is joined to its first, and isn't a repeat of it.
pub data Outline { points: List<Point> }

// The outlines as they were after an earlier tick, with the ages that their points had then.
pub data Ring { tick: Size, outlines: List<Outline> }

// Some loops that grow together, and the boundaries that hold them back.
pub type Growth {
  scale: Scale,
  ticks_per_ring: u32,
  rng: random.Rng,
  loops: Loops = Loops.new(),
  ticks: Size = 0,
  kept_rings: List<Ring> = [],
  // How many walls there were at each ring's tick. This is only for proofs.
  ring_wall_counts: ProofOnly<List<Size>> = proof_only([]),
  // These have an item for each point that there has ever been, by id.
  bodies: List<Body> = [],
  ancestries: List<Ancestry> = [],
}
  claim @ancestries.size == @loops.nodes.size
  claim every ancestry in @ancestries { ancestry.born <= @ticks }
  claim every ring in @kept_rings { are_uncrossed(ring.outlines) }
  claim @ring_wall_counts.size == @kept_rings.size and every at, count in @ring_wall_counts {
    count <= @loops.sheet.wall_count
      and miss_walls(@kept_rings[at].outlines, @loops.sheet.walls, count)
  }
  // The past doesn't change.
  claim every method {
    (old @kept_rings).is_prefix_of(@kept_rings)
      and (old @ancestries).is_prefix_of(@ancestries)
      and (old @ring_wall_counts).is_prefix_of(@ring_wall_counts)
  }
  // Rings come as often as the settings said, and only a tick moves the clock or keeps one.
  claim every method { @ticks_per_ring == old @ticks_per_ring }
  claim every pub method except [tick] { @ticks == old @ticks and @kept_rings == old @kept_rings }
  claim every method { keeps_order(old @loops, @loops) }
  claim every method { keeps_sides(old @loops, @loops) }
  // A boundary, once it's added, stays where it is.
  claim every method {
    every id: Size {
      if (old @loops).sheet.walls.get(id) is some(wall) { @loops.sheet.walls.get(id) == wall }
    }
  }

export fn Growth.new(settings: Settings) -> Growth fails BadSettings {
  claim if succeeds {
    result.ticks_per_ring == settings.ticks_per_ring
      and result.tick_count() == 0
      and result.kept_rings.is_empty()
  }

  if settings.spacing < min_spacing { fail :spacing_too_small }
  Growth {
    scale: Scale(F64(settings.spacing)),
    ticks_per_ring: settings.ticks_per_ring,
    rng: random.new(settings.seed),
  }
}

// Adds a starting loop of at least three spots, in either direction, and returns its position
// among the outlines. A spot that repeats the one before it is left out, and so is a last spot
// that repeats the first.
export fn Growth.add_loop(edit self, spots: [Spot]) -> Size fails Refusal {
  claim if fails { @is_the_same_as(old self) }

  var corners = copy spots
  corners.dedup()
  if corners.size > 1 and corners.last() == corners.first() { _ = corners.pop() }

  @loops.add_loop(corners)
  for at, corner in corners {
    next = corners[(at + 1) % corners.size]
    @bodies.push(Body.drawn_at(Vector.at(corner), Vector.at(next), @scale))
    @ancestries.push(Ancestry {
      born: @ticks,
      parents: none,
      generation: 0,
      founder: @ancestries.size,
    })
  }

  @loops.starts.size - 1
}

// Adds a fixed line of at least two spots, which no outline will touch. If it's closed, its last
// spot is joined to its first. Boundaries may cross each other.
export fn Growth.add_boundary(edit self, spots: [Spot], is_closed: Bool) fails Refusal {
  claim if fails { @is_the_same_as(old self) }
  claim if succeeds {
    every at in 0..(if is_closed { spots.size } else { spots.size - 1 }) {
      @loops.sheet.walls.get(old @loops.sheet.wall_count + at)
        == Segment { from: spots[at], to: spots[following(at, spots.size)] }
    }
  }

  // So the rule that nothing gets into or out of a fence covers it.
  claim if succeeds and is_closed { is_fence(sides(spots), @loops.sheet.walls) }

  @loops.add_boundary(spots, is_closed)
}

// Advances by one tick. `rate_at` is asked once for each edge, about a spot on it where a new point
// could go. A rate of 1 gives that edge up to 1% more length, which it takes up in later ticks
// while its rate is above zero. Zero, less than zero and NaN mean that it doesn't grow there.
// `rate_at` mustn't use this Growth.
export fn Growth.tick(edit self, rate_at: fn(Spot) -> F64) {
  // A point is only added at a spot whose rate was just found to be above zero.
  claim before Loops.insert_after(_, _, spot) {
    last ask_rate(spot: spot) returned rate and rate > 0.0
  }

  claim Loops.add_loop never called

  // The rate is asked just once for the edge of each surviving point, about the spot chosen for it.
  claim last Loops.all_points returned edges
    and ask_rate.calls.size == edges.size
    and every id: Size {
      edges.count_of(id) == Int(@loops.has(id) and id < old @loops.nodes.size)
    }

  claim before ask_rate(spot, _) {
    last Loops.all_points returned edges
      and last Growth.bud(_, id) returned chosen
      and chosen == spot
      and edges.get(ask_rate.calls.size) == id
  }

  // What the caller sees after the tick, set beside what it saw before.
  claim stay_in_order((old self).outlines(), @outlines(), old @loops.nodes.size)

  claim stay_on_their_sides((old self).outlines(), @outlines(), old @loops.sheet.walls) by {
    shown_outlines_stay_on_their_sides(old @loops, @loops, (old self).outlines(), @outlines())
  }

  // A ring is kept just when it's due, and is a true copy of its tick.
  claim @ticks == old @ticks + 1
  claim if old @ticks_per_ring > 0 and @ticks % old @ticks_per_ring == 0 {
    @kept_rings.size == old @kept_rings.size + 1
      and @kept_rings.last() is some(ring)
      and ring.tick == @ticks
      and @is_shown_by(ring.outlines)
      and @ring_wall_counts == old @ring_wall_counts + [@loops.sheet.wall_count]
  } else {
    @kept_rings == old @kept_rings
  }

  @ticks += 1

  // Pruning comes first, since the forces take far longer on a finely drawn starting loop.
  @prune_all()
  ids = @loops.all_points()
  @move_all(ids)

  // Growth comes last, so that the caller finds each new point at the spot that it was asked about.
  @grow_all(ids, rate_at)

  if @ticks_per_ring > 0 and @ticks % @ticks_per_ring == 0 {
    @kept_rings.push(Ring { tick: @ticks, outlines: @outlines() })
    @ring_wall_counts = proof_only(@ring_wall_counts + [@loops.sheet.wall_count])
  }
}

// Returns the rings and the present outlines as a stack of layers, in strokes that are ready for
// the pen. The present outlines replace a ring of the present tick.
export fn Growth.plot(self, settings: PlotSettings) -> List<Stroke> fails BadPlot uses nothing {
  claim if succeeds { are_untangled(result) }

  // This passes the claims of `stack.plot` on to `a_tolerance_only_thins`.
  claim if succeeds { result == stack.plot(@cutouts(), settings) }

  stack.plot(@cutouts(), settings)
}

// Returns an outline for each loop, in the order that the loops were added.
export fn Growth.outlines(self) -> List<Outline> {
  claim @is_shown_by(result)
  claim are_uncrossed(result)
  claim miss_walls(result, @loops.sheet.walls, @loops.sheet.wall_count)

  // No point that's on the sheet is left out.
  claim every id, node in @loops.nodes {
    if @loops.has(id) {
      any point in result[node.loop_number].points { point.id == id }
    }
  }

  outlines = List.filled_by(@loops.starts.size, loop_number => @outline(loop_number))
  proof drawn_outlines_are_uncrossed(@loops, outlines)
  proof drawn_outlines_miss_the_walls(@loops, outlines)
  outlines
}

// Returns the growth rings, oldest first. They're only lent, so don't free them, and ask again
// after any call that changes this Growth.
export fn Growth.rings(self) -> [Ring] {
  claim result == @kept_rings
  claim every ring in result { are_uncrossed(ring.outlines) }

  // A ring misses the boundaries of its tick. One that was added later may cross it.
  claim every at, ring in result {
    miss_walls(ring.outlines, @loops.sheet.walls, @ring_wall_counts[at])
  }

  @kept_rings
}

// Returns where a point came from, even if it has since been removed, or none if no point has ever
// had this id.
export fn Growth.ancestry(self, id: Int) -> Ancestry? { @ancestries.get(id) }

// Returns the number of ticks that have been run.
export fn Growth.tick_count(self) -> Size { @ticks }

fn Growth.outline(self, loop_number: Size) -> Outline {
  claim result.shows(@loops, loop_number) and @has_ages_of(result)
  claim is_drawn(@loops, result, loop_number)

  Outline { points: @loops.walk(loop_number).map(id => @point(id)) }
}

fn Growth.point(self, id: Size) -> Point {
  Point { id, spot: @loops.nodes[id].spot, age: @ticks - @ancestries[id].born }
}

fn Growth.cutouts(self) -> List<Cutout> {
  var cutouts = List<Cutout>()
  for ring in @kept_rings {
    if ring.tick != @ticks { cutouts.push(cutout_of(ring.tick, ring.outlines)) }
  }

  cutouts.push(cutout_of(@ticks, @outlines()))
  cutouts
}

fn cutout_of(tick: Size, outlines: [Outline]) -> Cutout {
  Cutout { tick, polygons: outlines.map(outline => outline.points.map(point => point.spot)) }
}
