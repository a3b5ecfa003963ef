// Keeps segments under ids, and quickly finds those that are near a place.
//
// It's a tree of bounding boxes and not a grid of cells, since an edge that doesn't grow is never
// split, so one segment may be a million times as long as the next.

import ./geometry { Bounds, Segment, Spot }

const fan_out = 8
const level_count = 6

pub data Entry { id: Size, segment: Segment }

pub type SegmentIndex {
  // A segment that's removed leaves a gap here until the next repack.
  entries: List<Entry?> = [],
  // Where each id is in `entries`.
  places: List<Size?> = [],
  // Level 0 has a box for each entry. Each box above that covers `fan_out` of the level below.
  levels: List<List<Bounds>> = List.filled(level_count, List<Bounds>()),
  // How far the boxes have drifted from a tight fit. It only affects speed.
  wear: Size = 0,
}
  claim is_tree(@levels) and @levels[0].size == @entries.size
  claim every id, held in @places {
    if held is some(place) { @entries.get(place) is some(some(entry)) and entry.id == id }
  }
  claim every place, slot in @entries {
    if slot is some(entry) {
      @places.get(entry.id) == some(some(place)) and @levels[0][place] == entry.segment.bounds()
    }
  }

spec fn is_tree(levels: [List<Bounds>]) -> Bool {
  levels.size == level_count
    and every level in 1..level_count { is_level_above(levels[level], levels[level - 1]) }
}

spec fn is_level_above(upper: [Bounds], lower: [Bounds]) -> Bool {
  upper.size == (lower.size + fan_out - 1) / fan_out
    and every at, box in lower { upper[at / fan_out].covers(box) }
}

// The result of a search, and its working space. Reusing one saves allocating.
pub type Search {
  pub readonly found: List<Entry> = [],
  hits: List<Size> = [],
  groups: List<Size> = [],
}

pub fn Search.new() -> Search { Search {} }

pub fn SegmentIndex.new() -> SegmentIndex {
  claim every id: Size { result.get(id) is none }

  SegmentIndex {}
}

// Each segment's id is its position. This is quicker than a `put` for each, as it only packs once.
pub fn SegmentIndex.of(segments: [Segment]) -> SegmentIndex {
  claim every id: Size { result.get(id) == segments.get(id) }

  var index = SegmentIndex.new()
  for at, segment in segments { index.store(at, segment) }

  index.repack()
  index
}

pub fn SegmentIndex.get(self, id: Size) -> Segment? {
  place = try try @places.get(id)
  @entries[place]?.segment
}

// Adds a segment, or replaces the one that has this id.
pub fn SegmentIndex.put(edit self, id: Size, segment: Segment) {
  claim @get(id) == segment
  claim every other: Size { other == id or @get(other) == (old self).get(other) }

  // A new entry goes at the end, far from its neighbors, so it costs searches more than a move.
  @wear += if @get(id) is none { 64 } else { 1 }
  @store(id, segment)
  if @wear > 4 * @entries.size + 64 { @repack() }
}

pub fn SegmentIndex.remove(edit self, id: Size) {
  claim @get(id) is none
  claim every other: Size { other == id or @get(other) == (old self).get(other) }

  if @places.get(id) is some(some(place)) {
    @entries[place] = none
    @places[id] = none
  }
}

// Finds the segments whose bounds overlap `area`.
pub fn SegmentIndex.find(self, area: Bounds, edit search: Search) {
  claim every id: Size {
    if @get(id) is some(segment) and segment.bounds().overlaps(area) {
      search.found.has(Entry { id, segment })
    }
  }

  search.hits.clear()
  for at, box in @levels[level_count - 1] {
    invariant has_every_hit(search.hits, @levels[level_count - 1][..at], area)

    if box.overlaps(area) { search.hits.push(at) }
  }

  for level in reverse 0..level_count - 1 {
    invariant has_every_hit(search.hits, @levels[level], area)

    swap(edit search.groups, edit search.hits)
    find_in_groups(@levels[level], search.groups, area, edit search.hits)
  }

  search.found.clear()
  for done, place in search.hits {
    invariant every i in 0..done {
      if @entries.get(search.hits[i]) is some(some(entry)) { search.found.has(entry) }
    }

    if @entries[place] is some(entry) { search.found.push(entry) }
  }
}

spec fn has_every_hit(hits: [Size], boxes: [Bounds], area: Bounds) -> Bool {
  every at, box in boxes {
    if box.overlaps(area) { hits.has(at) }
  }
}

fn find_in_groups(boxes: [Bounds], groups: [Size], area: Bounds, edit hits: List<Size>) {
  claim every at, box in boxes {
    if box.overlaps(area) and groups.has(at / fan_out) { hits.has(at) }
  }

  // Storing every position and counting only the hits saves a branch that can't be predicted.
  hits.clear()
  hits.grow_to(groups.size * fan_out, 0)
  var count = 0
  for group in groups {
    // There's room for every position of every group.
    invariant 0 <= count <= hits.size

    for at in group * fan_out..min((group + 1) * fan_out, boxes.size) {
      hits[count] = at
      count += Int(boxes[at].overlaps(area))
    }
  }

  hits.truncate(count)
}

fn SegmentIndex.store(edit self, id: Size, segment: Segment) {
  claim @get(id) == segment
  claim every other: Size { other == id or @get(other) == (old self).get(other) }

  if id >= @places.size { @places.grow_to(id + 1, none) }
  place = @places[id] else @entries.size
  @places[id] = place
  if place == @entries.size { @entries.push(none) }
  @entries[place] = Entry { id, segment }
  cover(edit @levels, place, segment.bounds())
}

// Sets an entry's box, and widens the boxes above it to match.
fn cover(edit levels: List<List<Bounds>>, place: Size, bounds: Bounds) {
  proved require is_tree(levels) and place <= levels[0].size
  claim is_tree(levels)
  claim levels[0]
    == if place == old levels[0].size {
      old levels[0] + [bounds]
    } else {
      (old levels[0]).with_item_at(place, bounds)
    }

  var at = place, box = bounds
  for level in 0..level_count {
    edit boxes = levels[level]
    if at == boxes.size { boxes.push(box) }
    if level > 0 { box = box.union(boxes[at]) }
    boxes[at] = box
    at /= fan_out
  }
}

// Builds the tree again, so that segments which are close together share a box.
fn SegmentIndex.repack(edit self) {
  claim every id: Size { @get(id) == (old self).get(id) }

  var kept =
    @entries.filter_map(slot => slot.map(entry => (hilbert_order(entry.segment.from), entry)))
  kept.sort_by_int(((order, _)) => order)

  var packed = SegmentIndex {}
  prove every item in kept { @get(item.1.id) == item.1.segment }
  prove every slot in @entries {
    if slot is some(entry) {
      any item in kept { item.1 == entry }
    }
  }

  for done, (_, entry) in kept {
    invariant every id: Size { packed.get(id) is none or packed.get(id) == @get(id) }
    invariant every i in 0..done { packed.get(kept[i].1.id) is not none }

    packed.store(entry.id, entry.segment)
  }

  self = packed
}

// How far along a Hilbert curve a spot is. Spots with similar numbers are close together.
fn hilbert_order(spot: Spot) -> Int {
  var x = u32.wrap(spot.x), y = u32.wrap(spot.y), order = u64(0)
  for bit in reverse 0..32 {
    (right, up) = ((x >> bit) & 1, (y >> bit) & 1)
    order = (order <<% 2) | u64((3 * right) ^ up)
    if up == 0 {
      (x, y) = if right == 1 { (~y, ~x) } else { (y, x) }
    }
  }

  Int.wrap(order)
}
