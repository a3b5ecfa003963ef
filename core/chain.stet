// One line, from which spots are dropped one at a time, as far as a tolerance allows.

import ./geometry { Segment, Spot, is_within }

pub type Chain {
  // All of them, including those that have been dropped.
  pub readonly spots: List<Spot>,
  pub readonly tolerance: Int,
  // For each spot that's kept, the positions of the kept spots on either side of it.
  previous: List<Int>,
  next: List<Int>,
}
  claim @next.size == @spots.size and every from, to in @next {
    if from == @spots.size - 1 { to == @spots.size } else { can_join(@spots, from, to, @tolerance) }
  }

// The line has the full one's first and last spots, and some of the others, in order. Each of the
// rest is within the tolerance of the segment that joins the kept spots on either side of it.
pub spec fn is_thinned(line: [Spot], full: [Spot], tolerance: Int) -> Bool {
  opaque
  any places: List<Int> { is_thinned_to(places, line, full, tolerance) }
}

spec fn is_thinned_to(places: [Int], line: [Spot], full: [Spot], tolerance: Int) -> Bool {
  places.size == line.size
    and (full.size == 0 or (places.first() == 0 and places.last() == full.size - 1))
    and every at, place in places { full.get(place) == line[at] }
    and every at in 1..places.size { can_join(full, places[at - 1], places[at], tolerance) }
}

spec fn can_join(spots: [Spot], from: Int, to: Int, tolerance: Int) -> Bool {
  0 <= from < to < spots.size and every at in from + 1..to {
    is_within(spots[at], Segment { from: spots[from], to: spots[to] }, tolerance)
  }
}

// The positions of two spots, to be joined without those between them.
pub data Shortcut { from: Size, to: Size }

pub fn Chain.new(spots: [Spot], tolerance: Int) -> Chain {
  Chain {
    spots,
    tolerance,
    previous: List.filled_by(spots.size, at => at - 1),
    next: List.filled_by(spots.size, at => at + 1),
  }
}

// Returns none if the spot is an end, is already dropped, or is needed for the tolerance.
pub fn Chain.shortcut_past(self, at: Size) -> Shortcut? {
  claim if result is some(found) { can_join(@spots, found.from, found.to, @tolerance) }

  if at == 0 or at == @spots.size - 1 or @next[@previous[at]] != at { return none }

  // The spots that were dropped earlier have to be near the new segment too.
  shortcut = Shortcut { from: @previous[at], to: @next[at] }
  (segment, skipped) = (@segment(shortcut), @spots[shortcut.from + 1..shortcut.to])
  if skipped.all(spot => segment.passes_within(spot, @tolerance)) { shortcut } else { none }
}

pub fn Chain.segment(self, shortcut: Shortcut) -> Segment {
  Segment { from: @spots[shortcut.from], to: @spots[shortcut.to] }
}

pub fn Chain.join(edit self, shortcut: Shortcut) {
  proved require can_join(@spots, shortcut.from, shortcut.to, @tolerance)

  @next[shortcut.from] = shortcut.to
  @previous[shortcut.to] = shortcut.from
}

pub fn Chain.kept_spots(self) -> List<Spot> {
  claim is_thinned(result, @spots, @tolerance)

  var places = List<Int>(), at = 0
  while at < @spots.size {
    invariant if places.is_empty() {
      at == 0
    } else {
      places[0] == 0 and at == @next[places[places.size - 1]]
    }

    invariant every i in 1..places.size { can_join(@spots, places[i - 1], places[i], @tolerance) }

    places.push(at)
    at = @next[at]
  }

  places.map(place => @spots[place])
}
