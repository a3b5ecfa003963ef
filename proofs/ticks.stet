// What each stage of a tick passes on to the next.

part of growfold

// The loops have only changed as the rules allow, and the walls, the clock and the rings haven't.
spec fn Growth.follows(self, was: Growth) -> Bool {
  keeps_order(was.loops, @loops)
    and keeps_sides(was.loops, @loops)
    and @loops.starts.size == was.loops.starts.size
    and @loops.nodes.size >= was.loops.nodes.size
    and identical(@loops.sheet.walls, was.loops.sheet.walls)
    and @ticks == was.ticks
    and @ticks_per_ring == was.ticks_per_ring
    and identical(@kept_rings, was.kept_rings)
    and @ring_wall_counts == was.ring_wall_counts
}

// No point has been removed or brought back.
spec fn Growth.keeps_the_points_of(self, was: Growth) -> Bool {
  every id in 0..was.loops.nodes.size { @loops.has(id) == was.loops.has(id) }
}
