// The terms that the claims in growfold.stet are stated in. Some look like copies of the code, as
// `following` and `sides` do. Keep them apart from it, or one slip would change both.

part of growfold

spec fn following(at: Int, count: Int) -> Int {
  if at + 1 == count { 0 } else { at + 1 }
}

spec fn sides(spots: [Spot]) -> [Segment] {
  range_list(0, spots.size)
    .map(at => Segment { from: spots[at], to: spots[following(at, spots.size)] })
}

// Everything is the same, but for the working space of the sheet's searches.
spec fn Growth.is_the_same_as(self, other: Growth) -> Bool {
  @loops.is_the_same_as(other.loops)
    and identical(@scale, other.scale)
    and @ticks_per_ring == other.ticks_per_ring
    and identical(@rng, other.rng)
    and @ticks == other.ticks
    and @kept_rings == other.kept_rings
    and identical(@bodies, other.bodies)
    and @ancestries == other.ancestries
}

spec fn Outline.ids(self) -> [Size] { @points.map(point => point.id) }

spec fn Outline.edge(self, at: Int) -> Segment {
  Segment { from: @points[at].spot, to: @points[following(at, @points.size)].spot }
}

spec fn Outline.edges(self) -> [Segment] { range_list(0, @points.size).map(at => @edge(at)) }

// This leaves just one list of outlines that a Growth can have.
spec fn Growth.is_shown_by(self, outlines: [Outline]) -> Bool {
  show(outlines, @loops) and every outline in outlines { @has_ages_of(outline) }
}

spec fn Growth.has_ages_of(self, outline: Outline) -> Bool {
  every point in outline.points {
    @ancestry(point.id) is some(ancestry) and point.age == @tick_count() - ancestry.born
  }
}

spec fn show(outlines: [Outline], loops: Loops) -> Bool {
  outlines.size == loops.laps.size
    and every number, outline in outlines { outline.shows(loops, number) }
}

// The outline has just the points of this loop, in order, each at its spot.
spec fn Outline.shows(self, loops: Loops, loop_number: Int) -> Bool {
  loops.laps.get(loop_number) is some(lap)
    and @ids() == lap
    and every point in @points { point.spot == loops.nodes[point.id].spot }
}

// Each outline keeps its surviving points in order, and its other points have never been seen
// before.
spec fn stay_in_order(was: [Outline], now: [Outline], first_new_id: Size) -> Bool {
  opaque
  now.size == was.size and every number, outline in was {
    agree_on_order(outline.ids(), now[number].ids())
      and every id in now[number].ids() { outline.ids().has(id) or id >= first_new_id }
  }
}

// Nothing has got into or out of an outline, and no outline has got into or out of a closed
// boundary.
spec fn stay_on_their_sides(was: [Outline], now: [Outline], walls: SegmentIndex) -> Bool {
  opaque
  now.size == was.size and every number, outline in was {
    (before, after) = (outline.edges(), now[number].edges())
    every other in 0..was.size {
      other == number or is_on_the_same_side(was[other], before, now[other], after)
    }
      and every id: Size {
        if walls.get(id) is some(wall) {
          surrounds(before, wall.from) == surrounds(after, wall.from)
        }
      }
      and every fence: List<Segment> {
        if is_fence(fence, walls) { is_on_the_same_side(outline, fence, now[number], fence) }
      }
  }
}

// All of an outline's points are on the side of a closed line where all of its points were.
spec fn is_on_the_same_side(
  was: Outline,
  old_line: [Segment],
  now: Outline,
  line: [Segment],
) -> Bool {
  every old_point in was.points {
    every point in now.points {
      surrounds(line, point.spot) == surrounds(old_line, old_point.spot)
    }
  }
}

// Each outline is a closed line of three or more points that never meets itself or another.
spec fn are_uncrossed(outlines: [Outline]) -> Bool {
  opaque
  every number, outline in outlines {
    outline.is_simple() and every earlier in 0..number { outline.is_apart_from(outlines[earlier]) }
  }
}

// Edges that follow each other share just their joint, and other edges share nothing.
spec fn Outline.is_simple(self) -> Bool {
  count = @points.size
  count >= 3 and every i in 0..count {
    @edge(i).from != @edge(i).to
      and share_just_their_joint(@edge(i), @edge(following(i, count)))
      and every j in 0..count {
        i == j
          or j == following(i, count)
          or i == following(j, count)
          or share_nothing(@edge(i), @edge(j))
      }
  }
}

spec fn Outline.is_apart_from(self, other: Outline) -> Bool {
  every i in 0..@points.size {
    every j in 0..other.points.size { share_nothing(@edge(i), other.edge(j)) }
  }
}

// No outline shares a point with any of the first `count` walls.
spec fn miss_walls(outlines: [Outline], walls: SegmentIndex, count: Size) -> Bool {
  opaque
  every outline in outlines {
    every at in 0..outline.points.size {
      every id in 0..count {
        walls.get(id) is some(wall) and share_nothing(outline.edge(at), wall)
      }
    }
  }
}
