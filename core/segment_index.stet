// Keeps segments under ids, and quickly finds those that are near a place.
//
// It's a tree of bounding boxes and not a grid of cells, since an edge that doesn't grow is never
// split, so one segment may be a million times as long as the next.

import ./geometry { Bounds, Segment, Spot }

const fan_out = 8
const level_count = 6

pub data Entry { id: Size, segment: Segment }

pub type SegmentIndex {
  // A segment that's removed leaves a gap here until the next repack.
  entries: List<Entry?> = [],
  // Where each id is in `entries`.
  places: List<Size?> = [],
  // Level 0 has a box for each entry. Each box above that covers `fan_out` of the level below.
  levels: List<List<Bounds>> = List.filled(level_count, List<Bounds>()),
  // How far the boxes have drifted from a tight fit. It only affects speed.
  wear: Size = 0,
}

// The result of a search, and its working space. Reusing one saves allocating.
pub type Search {
  pub readonly found: List<Entry> = [],
  hits: List<Size> = [],
  groups: List<Size> = [],
}

pub fn Search.new() -> Search { Search {} }
pub fn SegmentIndex.new() -> SegmentIndex { SegmentIndex {} }

pub fn SegmentIndex.get(self, id: Size) -> Segment? {
  place = try try @places.get(id)
  @entries[place]?.segment
}

// Adds a segment, or replaces the one that has this id.
pub fn SegmentIndex.put(edit self, id: Size, segment: Segment) {
  // A new entry goes at the end, far from its neighbors, so it costs searches more than a move.
  @wear += if @get(id) is none { 16 } else { 1 }
  @store(id, segment)
  if @wear > 2 * @entries.size + 64 { @repack() }
}

pub fn SegmentIndex.remove(edit self, id: Size) {
  if @places.get(id) is some(some(place)) {
    @entries[place] = none
    @places[id] = none
  }
}

// Finds the segments whose bounds overlap `area`.
pub fn SegmentIndex.find(self, area: Bounds, edit search: Search) {
  search.hits.clear()
  for at, box in @levels[level_count - 1] {
    if box.overlaps(area) { search.hits.push(at) }
  }

  for level in reverse 0..level_count - 1 {
    swap(edit search.groups, edit search.hits)
    find_in_groups(@levels[level], search.groups, area, edit search.hits)
  }

  search.found.clear()
  for place in search.hits {
    if @entries[place] is some(entry) { search.found.push(entry) }
  }
}

fn find_in_groups(boxes: [Bounds], groups: [Size], area: Bounds, edit hits: List<Size>) {
  hits.clear()
  for group in groups {
    for at in group * fan_out..min((group + 1) * fan_out, boxes.size) {
      if boxes[at].overlaps(area) { hits.push(at) }
    }
  }
}

fn SegmentIndex.store(edit self, id: Size, segment: Segment) {
  if id >= @places.size { @places.grow_to(id + 1, none) }
  place = @places[id] else @entries.size
  @places[id] = place
  if place == @entries.size { @entries.push(none) }
  @entries[place] = Entry { id, segment }
  cover(edit @levels, place, segment.bounds())
}

// Sets an entry's box, and widens the boxes above it to match.
fn cover(edit levels: List<List<Bounds>>, place: Size, bounds: Bounds) {
  var at = place, box = bounds
  for level in 0..level_count {
    edit boxes = levels[level]
    if at == boxes.size { boxes.push(box) }
    if level > 0 { box = box.union(boxes[at]) }
    boxes[at] = box
    at /= fan_out
  }
}

// Builds the tree again, so that segments which are close together share a box.
fn SegmentIndex.repack(edit self) {
  var kept = @entries.filter_map(entry => entry)
  kept.sort_by_int(entry => z_order(entry.segment.from))

  var packed = SegmentIndex {}
  for entry in kept { packed.store(entry.id, entry.segment) }
  self = packed
}

// Interleaves a spot's bits, which gives spots that are close together similar numbers.
fn z_order(spot: Spot) -> Int {
  Int.wrap(spread_bits(u32.wrap(spot.x)) | (spread_bits(u32.wrap(spot.y)) <<% 1))
}

fn spread_bits(number: u32) -> u64 {
  var bits = u64(number)
  bits = (bits | (bits <<% 16)) & 0x0000_ffff_0000_ffff
  bits = (bits | (bits <<% 8)) & 0x00ff_00ff_00ff_00ff
  bits = (bits | (bits <<% 4)) & 0x0f0f_0f0f_0f0f_0f0f
  bits = (bits | (bits <<% 2)) & 0x3333_3333_3333_3333
  (bits | (bits <<% 1)) & 0x5555_5555_5555_5555
}
