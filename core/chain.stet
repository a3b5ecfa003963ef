// One line, from which spots are dropped one at a time, as far as a tolerance allows.

import ./geometry { Segment, Spot }

pub type Chain {
  // All of them, including those that have been dropped.
  pub readonly spots: List<Spot>,
  pub readonly tolerance: Int,
  // For each spot that's kept, the positions of the kept spots on either side of it.
  previous: List<Int>,
  next: List<Int>,
}

// The positions of two spots, to be joined without those between them.
pub data Shortcut { from: Size, to: Size }

pub fn Chain.new(spots: [Spot], tolerance: Int) -> Chain {
  Chain {
    spots,
    tolerance,
    previous: List.filled_by(spots.size, at => at - 1),
    next: List.filled_by(spots.size, at => at + 1),
  }
}

// Returns none if the spot is an end, is already dropped, or is needed for the tolerance.
pub fn Chain.shortcut_past(self, at: Size) -> Shortcut? {
  if at == 0 or at == @spots.size - 1 or @next[@previous[at]] != at { return none }

  // The spots that were dropped earlier have to be near the new segment too.
  shortcut = Shortcut { from: @previous[at], to: @next[at] }
  (segment, skipped) = (@segment(shortcut), @spots[shortcut.from + 1..shortcut.to])
  if skipped.all(spot => segment.passes_within(spot, @tolerance)) { shortcut } else { none }
}

pub fn Chain.segment(self, shortcut: Shortcut) -> Segment {
  Segment { from: @spots[shortcut.from], to: @spots[shortcut.to] }
}

pub fn Chain.join(edit self, shortcut: Shortcut) {
  @next[shortcut.from] = shortcut.to
  @previous[shortcut.to] = shortcut.from
}

pub fn Chain.kept_spots(self) -> List<Spot> {
  var places = List<Int>(), at = 0
  while at < @spots.size {
    places.push(at)
    at = @next[at]
  }

  places.map(place => @spots[place])
}
