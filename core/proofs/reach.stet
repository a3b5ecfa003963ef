// Why a spot that `passes_within` accepts really is near some point of the segment.

part of geometry

// That point is an end, or else the foot of the perpendicular from the spot.
proof fn the_nearest_point_is_within(spot: Spot, segment: Segment, reach: Int, rounded_up: i128) {
  spec to_start = spot.squared_distance_to(segment.from)
  spec to_end = spot.squared_distance_to(segment.to)
  spec whole = segment.from.squared_distance_to(segment.to)
  spec side = segment.side_of(spot)

  claim if min(to_start, to_end) <= reach * reach { is_within(spot, segment, reach) }
  claim if -whole < to_start - to_end < whole
      and side * side <= rounded_up * whole
      and rounded_up <= reach * reach {
    is_within(spot, segment, reach)
  }

  if to_start <= reach * reach {
    one_point_is_enough(spot, segment, reach, Share { part: 0, whole: 1 })
  }

  if to_end <= reach * reach {
    one_point_is_enough(spot, segment, reach, Share { part: 1, whole: 1 })
  }

  if -whole < to_start - to_end < whole
      and side * side <= rounded_up * whole
      and rounded_up <= reach * reach {
    (from, to) = (place(segment.from), place(segment.to))
    along = (to.x - from.x) * (spot.x - from.x) + (to.y - from.y) * (spot.y - from.y)
    prove to_start - to_end == 2 * along - whole
    dx = scaled(from.x, to.x, along, whole) - spot.x * whole
    dy = scaled(from.y, to.y, along, whole) - spot.y * whole
    prove dx * dx + dy * dy == side * side * whole
    prove side * side <= reach * reach * whole
    prove side * side * whole <= reach * reach * whole * whole
    one_point_is_enough(spot, segment, reach, Share { part: along, whole })
  }
}

proof fn one_point_is_enough(spot: Spot, segment: Segment, reach: Int, at: Share) {
  require is_within_at(spot, segment, reach, at)

  claim is_within(spot, segment, reach)
}
