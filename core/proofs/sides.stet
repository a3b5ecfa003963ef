// Shows that no change to a loop takes anything from one side of a closed line to the other.

part of loops

// What a move, an insertion and a removal have in common: one or two edges of a loop are replaced
// by a path between the same ends.
spec fn is_reroute(was: Loops, now: Loops, first_id: Size, second_id: Size, path: Path) -> Bool {
  first_id != second_id
    and was.laps.size == now.laps.size
    and identical(was.sheet.walls, now.sheet.walls)
    and was.sheet.path_at(first_id, second_id) is some(old_path)
    and sheet.have_the_same_ends(old_path, path)
    and sheet.sweeps_nothing(was.sheet, first_id, second_id, path)
    and now.sheet.path_at(first_id, second_id) == path
    and (not was.has(second_id) or was.loop_of(second_id) == was.loop_of(first_id))
    and (not now.has(second_id) or now.loop_of(second_id) == was.loop_of(first_id))
    and every id: Size {
      (id == first_id or id == second_id or now.sheet.edges.get(id) == was.sheet.edges.get(id))
        and (id == second_id or now.loop_of(id) == was.loop_of(id))
    }
}

spec fn Loops.loop_of(self, id: Size) -> Int {
  if @nodes.get(id) is some(node) { node.loop_number } else { -1 }
}

spec fn Loops.edge(self, id: Size) -> Segment { edge_or_dot(@sheet.edges, id) }

proof fn a_reroute_keeps_sides(
  was: Loops,
  now: Loops,
  first_id: Size,
  second_id: Size,
  path: Path,
) {
  require is_reroute(was, now, first_id, second_id, path)

  claim keeps_sides(was, now)

  prove every number in 0..was.laps.size {
    every other in 0..was.laps.size {
      if other != number {
        surrounds(now.line(number), now.start(other))
          == surrounds(was.line(number), was.start(other))
      }
    }
  } by {
    a_loop_stays_on_its_side(was, now, first_id, second_id, path, number, other)
  }

  prove every number in 0..was.laps.size {
    every id: Size {
      if was.sheet.walls.get(id) is some(wall) {
        surrounds(now.line(number), wall.from) == surrounds(was.line(number), wall.from)
      }
    }
  } by {
    a_wall_stays_on_its_side(was, now, first_id, second_id, path, number, id)
  }

  prove every number in 0..was.laps.size {
    every fence: List<Segment> {
      if is_fence(fence, was.sheet.walls) {
        surrounds(fence, now.start(number)) == surrounds(fence, was.start(number))
      }
    }
  } by {
    a_loop_is_on_one_side_of_a_fence(was, fence, anchor(was, first_id, number))
    a_loop_is_on_one_side_of_a_fence(now, fence, anchor(was, first_id, number))
  }
}

// A point of this loop that the change leaves where it is.
spec fn anchor(was: Loops, first_id: Size, number: Int) -> Size {
  if number == was.loop_of(first_id) { first_id } else { was.starts.get(number) else 0 }
}

proof fn a_loop_stays_on_its_side(
  was: Loops,
  now: Loops,
  first_id: Size,
  second_id: Size,
  path: Path,
  number: Int,
  other: Int,
) {
  require is_reroute(was, now, first_id, second_id, path)
  require 0 <= number < was.laps.size, 0 <= other < was.laps.size, number != other

  claim surrounds(now.line(number), now.start(other))
    == surrounds(was.line(number), was.start(other))

  id = anchor(was, first_id, other)
  prove was.has(id) and now.has(id) and was.loop_of(id) == other and now.loop_of(id) == other
  a_loop_is_on_one_side_of_another(was, number, id)
  a_loop_is_on_one_side_of_another(now, number, id)
  was.only_neighbors_meet(first_id, id)
  was.only_neighbors_meet(second_id, id)
  now.only_neighbors_meet(first_id, id)
  now.only_neighbors_meet(second_id, id)
  edge = was.edge(id)
  if number == was.loop_of(first_id) and was.sheet.path_at(first_id, second_id) is some(old_path) {
    prove not sheet.is_swept(old_path, path, edge)
    prove not meet(old_path.first, edge) and not meet(old_path.second else old_path.first, edge)
    prove not meet(path.first, edge) and not meet(path.second else path.first, edge)
    sheet.crossings_keep_their_parity(old_path, path, edge)
  }

  what_is_not_swept_stays(was, now, first_id, second_id, path, number, edge)
}

proof fn a_wall_stays_on_its_side(
  was: Loops,
  now: Loops,
  first_id: Size,
  second_id: Size,
  path: Path,
  number: Int,
  id: Size,
) {
  require is_reroute(was, now, first_id, second_id, path), 0 <= number < was.laps.size

  claim if was.sheet.walls.get(id) is some(wall) {
    surrounds(now.line(number), wall.from) == surrounds(was.line(number), wall.from)
  }

  if was.sheet.walls.get(id) is some(wall)
      and was.sheet.path_at(first_id, second_id) is some(old_path) {
    prove not sheet.is_swept(old_path, path, wall)

    // The wall meets the loop neither before the change nor after it.
    prove not meet(old_path.first, wall) and not meet(old_path.second else old_path.first, wall)
    prove not meet(path.first, wall) and not meet(path.second else path.first, wall)
    sheet.crossings_keep_their_parity(old_path, path, wall)
    what_is_not_swept_stays(was, now, first_id, second_id, path, number, wall)
  }
}

proof fn what_is_not_swept_stays(
  was: Loops,
  now: Loops,
  first_id: Size,
  second_id: Size,
  path: Path,
  number: Int,
  probe: Segment,
) {
  require is_reroute(was, now, first_id, second_id, path), 0 <= number < was.laps.size
  require number != was.loop_of(first_id)
    or (was.sheet.path_at(first_id, second_id) is some(old_path)
      and (old_path.crossings(probe.from) + path.crossings(probe.from)) % 2 == 0)

  claim surrounds(now.line(number), probe.from) == surrounds(was.line(number), probe.from)

  // Apart from the two that change, the loop has the same edges as before.
  a_lap_has_each_point_once(was, Size(number))
  a_lap_has_each_point_once(now, Size(number))
  old_rest = apart_from(was.laps[number], first_id, second_id)
  rest = apart_from(now.laps[number], first_id, second_id)
  prove is_permutation(old_rest, rest)
  permutation_sum(old_rest, rest, id => was.crossing(id, probe.from))
  sum_same(rest, id => was.crossing(id, probe.from), id => now.crossing(id, probe.from))
  crossings_add_up(was, was.laps[number], first_id, second_id, probe.from)
  crossings_add_up(now, now.laps[number], first_id, second_id, probe.from)
}

spec fn apart_from(ids: [Size], a: Size, b: Size) -> [Size] {
  ids.filter(id => id != a and id != b)
}

spec fn Loops.crossing(self, id: Size, spot: Spot) -> Int { Int(@edge(id).is_in_ray_from(spot)) }

proof fn crossings_add_up(loops: Loops, ids: [Size], a: Size, b: Size, spot: Spot) {
  require a != b

  claim ids.map(id => edge_or_dot(loops.sheet.edges, id)).count(side => side.is_in_ray_from(spot))
    == apart_from(ids, a, b).sum(id => loops.crossing(id, spot))
      + (if loops.crossing(a, spot) == 1 { ids.count_of(a) } else { 0 })
      + (if loops.crossing(b, spot) == 1 { ids.count_of(b) } else { 0 })
}

proof fn a_line_is_closed(loops: Loops, number: Int) {
  require 0 <= number < loops.laps.size

  claim geometry.is_closed(loops.line(number)) and loops.line(number)[0].from == loops.start(number)
}

pub proof fn a_loop_is_on_one_side_of_another(loops: Loops, number: Int, id: Size) {
  require 0 <= number < loops.laps.size, loops.has(id), loops.loop_of(id) != number

  claim surrounds(loops.line(number), loops.edge(id).from)
    == surrounds(loops.line(number), loops.start(loops.loop_of(id)))

  other = loops.loop_of(id)
  a_line_is_closed(loops, number)
  a_line_is_closed(loops, other)
  prove every a in loops.laps[number] {
    every b in loops.laps[other] { not meet(loops.edge(a), loops.edge(b)) }
  } by {
    loops.only_neighbors_meet(a, b)
  }

  geometry.a_line_is_on_one_side(
    loops.line(number),
    loops.line(other),
    loops.laps[other].find(id) else 0,
  )
}

pub proof fn a_loop_is_on_one_side_of_a_fence(loops: Loops, fence: [Segment], id: Size) {
  require is_fence(fence, loops.sheet.walls), loops.has(id)

  claim surrounds(fence, loops.edge(id).from) == surrounds(fence, loops.start(loops.loop_of(id)))

  number = loops.loop_of(id)
  a_line_is_closed(loops, number)
  geometry.a_line_is_on_one_side(fence, loops.line(number), loops.laps[number].find(id) else 0)
}

// A call that's refused, or that only adds lines, moves nothing.
proof fn still_lines_keep_sides(was: Loops, now: Loops) {
  about keeps_sides(was, now)

  claim if was.laps.is_prefix_of(now.laps) and every id: Size {
    (not was.has(id) or now.sheet.edges.get(id) == was.sheet.edges.get(id))
      and (was.sheet.walls.get(id) is none or now.sheet.walls.get(id) == was.sheet.walls.get(id))
  } {
    keeps_sides(was, now)
  }
}

pub proof fn sides_carry_over(first: Loops, second: Loops, third: Loops) {
  about keeps_sides(first, second), keeps_sides(second, third)

  require keeps_sides(first, second), keeps_sides(second, third)

  claim keeps_sides(first, third)

  prove every fence: List<Segment> {
    if is_fence(fence, first.sheet.walls) { is_fence(fence, second.sheet.walls) }
  }
}
