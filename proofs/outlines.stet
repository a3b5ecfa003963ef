// Carries the sheet's rule over to the outlines that the caller gets.

part of growfold

// The outline's edges are different edges of this loop on the sheet.
spec fn is_drawn(loops: Loops, outline: Outline, loop_number: Int) -> Bool {
  outline.points.size > 0 and every at, point in outline.points {
    loops.sheet.edges.get(point.id) == outline.edge(at)
      and loops.nodes.get(point.id) is some(node)
      and node.loop_number == loop_number
      and node.next == outline.points[following(at, outline.points.size)].id
      and every earlier in 0..at { outline.points[earlier].id != point.id }
  }
}

proof fn drawn_outlines_are_uncrossed(loops: Loops, outlines: [Outline]) {
  require every number, outline in outlines { is_drawn(loops, outline, number) }

  claim are_uncrossed(outlines)

  prove every number, outline in outlines { outline.is_simple() } by {
    drawn_outline_is_simple(loops, outline, number)
  }

  prove every number, outline in outlines {
    every earlier in 0..number { outline.is_apart_from(outlines[earlier]) }
  } by {
    drawn_outlines_are_apart(loops, outline, number, outlines[earlier], earlier)
  }
}

proof fn drawn_outline_is_simple(loops: Loops, outline: Outline, number: Int) {
  require is_drawn(loops, outline, number)

  claim outline.is_simple()

  points = outline.points
  count = points.size
  prove every i in 0..count {
    outline.edge(i).from != outline.edge(i).to
      and not geometry.doubles_back(outline.edge(i), outline.edge(following(i, count)))
  }

  prove every i in 0..count {
    share_just_their_joint(outline.edge(i), outline.edge(following(i, count)))
  } by {
    geometry.doubles_back_misses_nothing(outline.edge(i), outline.edge(following(i, count)))
  }

  // The edge of a loop of one would be a dot, and a loop of two would double back.
  prove count >= 3

  prove every i in 0..count {
    every j in 0..count {
      i == j
        or j == following(i, count)
        or i == following(j, count)
        or share_nothing(outline.edge(i), outline.edge(j))
    }
  } by {
    loops.only_neighbors_meet(points[i].id, points[j].id)
    geometry.meet_misses_nothing(outline.edge(i), outline.edge(j))
  }
}

proof fn drawn_outlines_are_apart(
  loops: Loops,
  a: Outline,
  a_number: Int,
  b: Outline,
  b_number: Int,
) {
  require is_drawn(loops, a, a_number), is_drawn(loops, b, b_number), a_number != b_number

  claim a.is_apart_from(b)

  prove every i in 0..a.points.size {
    every j in 0..b.points.size { share_nothing(a.edge(i), b.edge(j)) }
  } by {
    loops.only_neighbors_meet(a.points[i].id, b.points[j].id)
    geometry.meet_misses_nothing(a.edge(i), b.edge(j))
  }
}

proof fn drawn_outlines_miss_the_walls(loops: Loops, outlines: [Outline]) {
  require every number, outline in outlines { is_drawn(loops, outline, number) }

  claim miss_walls(outlines, loops.sheet.walls, loops.sheet.wall_count)

  prove every outline in outlines {
    every at in 0..outline.points.size {
      every id in 0..loops.sheet.wall_count {
        if loops.sheet.walls.get(id) is some(wall) { share_nothing(outline.edge(at), wall) }
      }
    }
  } by {
    if loops.sheet.walls.get(id) is some(wall) {
      geometry.meet_misses_nothing(outline.edge(at), wall)
    }
  }
}

proof fn shown_outlines_stay_on_their_sides(
  was: Loops,
  now: Loops,
  before: [Outline],
  after: [Outline],
) {
  require show(before, was), show(after, now), before.size == after.size, keeps_sides(was, now)

  claim stay_on_their_sides(before, after, was.sheet.walls)

  prove every number, outline in before {
    outline.edges() == was.line(number) and after[number].edges() == now.line(number)
  } by {
    // That holds both before and after.
    an_outline_has_its_loops_edges(was, outline, number)
    an_outline_has_its_loops_edges(now, after[number], number)
  }

  prove every number in 0..before.size {
    every other in 0..before.size {
      if other != number {
        is_on_the_same_side(before[other], was.line(number), after[other], now.line(number))
      }
    }
  } by {
    an_outline_is_on_one_side_of_a_loop(was, before[other], other, number)
    an_outline_is_on_one_side_of_a_loop(now, after[other], other, number)
  }

  prove every number, outline in before {
    every fence: List<Segment> {
      if is_fence(fence, was.sheet.walls) {
        is_on_the_same_side(outline, fence, after[number], fence)
      }
    }
  } by {
    an_outline_is_on_one_side_of_a_fence(was, outline, number, fence)
    an_outline_is_on_one_side_of_a_fence(now, after[number], number, fence)
  }
}

proof fn an_outline_has_its_loops_edges(drawing: Loops, outline: Outline, number: Int) {
  require outline.shows(drawing, number)

  claim outline.edges() == drawing.line(number)
}

proof fn an_outline_is_on_one_side_of_a_loop(
  drawing: Loops,
  outline: Outline,
  number: Int,
  other: Int,
) {
  require outline.shows(drawing, number), 0 <= other < drawing.laps.size, other != number

  claim every point in outline.points {
    surrounds(drawing.line(other), point.spot)
      == surrounds(drawing.line(other), drawing.start(number))
  } by {
    loops.a_loop_is_on_one_side_of_another(drawing, other, point.id)
  }
}

proof fn an_outline_is_on_one_side_of_a_fence(
  drawing: Loops,
  outline: Outline,
  number: Int,
  fence: [Segment],
) {
  require outline.shows(drawing, number), is_fence(fence, drawing.sheet.walls)

  claim every point in outline.points {
    surrounds(fence, point.spot) == surrounds(fence, drawing.start(number))
  } by {
    loops.a_loop_is_on_one_side_of_a_fence(drawing, fence, point.id)
  }
}
