// Finds the loops that growth is stirring. A huddle is some loops that push each other, directly or
// through others, and one growing edge stirs them all.

import graph { UnionFind }
import ./body { Body }
import ./loops { Loops }

pub type Huddles { groups: UnionFind }

// Each loop begins in a huddle of its own.
pub fn Huddles.new() -> Huddles { Huddles { groups: UnionFind.new() } }

pub fn Huddles.join(edit self, loop_number: Size, other: Size) {
  _ = @groups.union(loop_number, other)
}

// For each loop, whether any edge in its huddle is growing. `ids` are the points of every loop.
pub fn Huddles.stirred_by_growth(self, loops: Loops, ids: [Size], bodies: [Body]) -> List<Bool> {
  huddle_of = @groups.labels(loops.starts.size)
  var has_growth = List.filled(loops.starts.size, false)
  for id in ids {
    if bodies[id].is_growing { has_growth[huddle_of[loops.nodes[id].loop_number]] = true }
  }

  huddle_of.map(huddle => has_growth[huddle])
}
