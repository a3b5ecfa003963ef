// The last check of a plot, which is that no stroke crosses or touches itself or another.

import ./geometry { Segment, doubles_back, meet, share_just_their_joint, share_nothing }
import ./segment_index { Search, SegmentIndex }
import ./strokes { Stroke }

// Each stroke is a line of two or more spots. Its segments that follow each other share just their
// joint, as do its last and its first if it's closed. No other segments share anything.
pub spec fn are_untangled(strokes: [Stroke]) -> Bool {
  opaque
  every n, stroke in strokes {
    stroke.spots.size >= 2 and every i in 0..stroke.spots.size - 1 {
      stroke.spots[i] != stroke.spots[i + 1] and every m, other in strokes {
        every j in 0..other.spots.size - 1 { keep_apart(strokes, n, i, m, j) }
      }
    }
  }
}

// Segment i of stroke n, and segment j of stroke m.
spec fn keep_apart(strokes: [Stroke], n: Int, i: Int, m: Int, j: Int) -> Bool {
  (a, b) = (strokes[n].spots, strokes[m].spots)
  (first, second) = (Segment { from: a[i], to: a[i + 1] }, Segment { from: b[j], to: b[j + 1] })
  is_closed = a[0] == a[a.size - 1]
  if n == m and i == j {
    true
  } else if n == m and (j == i + 1 or (is_closed and j == 0 and i == a.size - 2)) {
    share_just_their_joint(first, second)
  } else if n == m and (i == j + 1 or (is_closed and i == 0 and j == a.size - 2)) {
    share_just_their_joint(second, first)
  } else {
    share_nothing(first, second)
  }
}

// One segment of a stroke.
data Link { stroke: Size, at: Size, is_last: Bool, segment: Segment }

pub fn check_untangled(strokes: [Stroke]) -> Bool {
  claim if result { are_untangled(strokes) }

  if strokes.any(stroke => stroke.spots.size < 2) { return false }
  links = links_of(strokes)
  if not are_clear(links) { return false }
  proof clear_links_are_untangled(strokes, links)
  true
}

fn link_at(strokes: [Stroke], stroke: Size, at: Size) -> Link {
  require stroke < strokes.size, at + 1 < strokes[stroke].spots.size

  spots = strokes[stroke].spots
  segment = Segment { from: spots[at], to: spots[at + 1] }
  Link { stroke, at, is_last: at + 2 == spots.size, segment }
}

fn links_of(strokes: [Stroke]) -> List<Link> {
  claim has_links_of(result, strokes, strokes.size)

  var links = List<Link>()
  for n, stroke in strokes {
    for i in 0..stroke.spots.size - 1 { links.push(link_at(strokes, n, i)) }
  }

  links
}

spec fn has_links_of(links: [Link], strokes: [Stroke], count: Int) -> Bool {
  count <= strokes.size and every n in 0..count {
    every i in 0..strokes[n].spots.size - 1 { links.has(link_at(strokes, n, i)) }
  }
}

fn are_clear(links: [Link]) -> Bool {
  claim if result {
    every link in links { is_clear(link, links) }
  }

  index = SegmentIndex.of(links.map(link => link.segment))
  var search = Search.new()
  for done, link in links {
    invariant every i in 0..done { is_clear(links[i], links) }

    if link.segment.from == link.segment.to { return false }
    index.find(link.segment.bounds(), edit search)
    if search.found.any(entry => link.tangles_with(links[entry.id])) { return false }
  }

  true
}

spec fn is_clear(link: Link, links: [Link]) -> Bool {
  link.segment.from != link.segment.to and every other in links { not link.tangles_with(other) }
}

fn Link.tangles_with(self, other: Link) -> Bool {
  if @stroke == other.stroke and @at == other.at { return false }
  if @leads_to(other) { return doubles_back(@segment, other.segment) }
  if other.leads_to(self) { return doubles_back(other.segment, @segment) }
  meet(@segment, other.segment)
}

fn Link.leads_to(self, next: Link) -> Bool {
  @stroke == next.stroke
    and @segment.to == next.segment.from
    and next.at == if @is_last { 0 } else { @at + 1 }
}

proof fn clear_links_are_untangled(strokes: [Stroke], links: [Link]) {
  require every stroke in strokes { stroke.spots.size >= 2 }
  require has_links_of(links, strokes, strokes.size)
  require every link in links { is_clear(link, links) }

  claim are_untangled(strokes)

  prove every n, stroke in strokes {
    every i in 0..stroke.spots.size - 1 {
      every m, other in strokes {
        every j in 0..other.spots.size - 1 { keep_apart(strokes, n, i, m, j) }
      }
    }
  } by {
    clear_links_keep_apart(strokes, n, i, m, j)
  }
}

proof fn clear_links_keep_apart(strokes: [Stroke], n: Size, i: Size, m: Size, j: Size) {
  require n < strokes.size, i + 1 < strokes[n].spots.size
  require m < strokes.size, j + 1 < strokes[m].spots.size
  require strokes[n].spots[i] != strokes[n].spots[i + 1]
  require strokes[m].spots[j] != strokes[m].spots[j + 1]
  require not link_at(strokes, n, i).tangles_with(link_at(strokes, m, j))

  claim keep_apart(strokes, n, i, m, j)

  (a, b) = (link_at(strokes, n, i).segment, link_at(strokes, m, j).segment)
  geometry.meet_misses_nothing(a, b)
  if a.to == b.from { geometry.doubles_back_misses_nothing(a, b) }
  if b.to == a.from { geometry.doubles_back_misses_nothing(b, a) }
}
