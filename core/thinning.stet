// Drops the spots of a plot that make no bend worth drawing, without letting its strokes touch.

import ./chain { Chain, is_thinned }
import ./geometry { Segment, clash }
import ./segment_index { Search, SegmentIndex }
import ./strokes { Stroke }

// The same strokes in the same order, each of which has only been thinned.
pub spec fn are_thinned(strokes: [Stroke], full: [Stroke], tolerance: Int) -> Bool {
  strokes.size == full.size and every n, stroke in strokes {
    stroke.pen == full[n].pen
      and stroke.tick == full[n].tick
      and stroke.loop_number == full[n].loop_number
      and is_thinned(stroke.spots, full[n].spots, tolerance)
  }
}

// The strokes mustn't touch themselves or each other.
pub fn thin(strokes: [Stroke], tolerance: Int) -> List<Stroke> {
  claim are_thinned(result, strokes, tolerance)

  var chains = strokes.map(stroke => Chain(stroke.spots, tolerance))
  var thinner = Thinner(strokes)
  while not thinner.due.is_empty() {
    // A spot whose neighbor has just gone waits for the next round. So a long straight run is
    // halved in each, and isn't measured again for every spot that it loses.
    for id in replace(edit thinner.due, Set()) {
      if thinner.due.has(id) { continue }
      thinner.try_to_drop(id, edit chains[thinner.places[id].stroke])
    }
  }

  List.filled_by(strokes.size, n => Stroke { ..strokes[n], spots: chains[n].kept_spots() })
}

data Place { stroke: Size, at: Size }

// Each spot but a stroke's last has an id, which it shares with the segment that starts there.
type Thinner {
  places: List<Place>,
  // The plot as it is so far.
  segments: SegmentIndex,
  // The spots to try in the next round.
  due: Set<Size>,
  // For each segment that's in the way of some spots' shortcuts, those spots.
  held_up_by: Map<Size, List<Size>> = Map(),
  search: Search = Search.new(),
}

fn Thinner.new(strokes: [Stroke]) -> Thinner {
  var places = List<Place>(), segments = List<Segment>(), due = Set<Size>()
  for n, stroke in strokes {
    for at in 0..stroke.spots.size - 1 {
      due.add(places.size)
      places.push(Place { stroke: n, at })
      segments.push(Segment { from: stroke.spots[at], to: stroke.spots[at + 1] })
    }
  }

  Thinner { places, segments: SegmentIndex.of(segments), due }
}

// The chain is that of the spot's stroke.
fn Thinner.try_to_drop(edit self, id: Size, edit chain: Chain) {
  at = @places[id].at
  shortcut = chain.shortcut_past(at) else return
  (previous, next) = (id - at + shortcut.from, id - at + shortcut.to)
  segment = chain.segment(shortcut)
  if @obstacle_to(segment, [previous, id]) is some(obstacle) {
    @held_up_by.get_or_insert(obstacle, []).push(id)
    return
  }

  chain.join(shortcut)
  @segments.put(previous, segment)
  @segments.remove(id)

  // These are the only spots for which the answer can have changed.
  @due.add(previous)
  if shortcut.to < chain.spots.size - 1 { @due.add(next) }
  for replaced in [previous, id] {
    if @held_up_by.swap_remove(replaced) is some(freed) { @due.extend(freed) }
  }
}

// A segment that the new one would touch. Only neighbors on a stroke share a spot, so `clash` lets
// no others meet.
fn Thinner.obstacle_to(edit self, segment: Segment, replaced: [Int]) -> Size? {
  @segments.find(segment.bounds(), edit @search)
  @search.found.first_where(
    entry => not replaced.has(entry.id) and clash(segment, entry.segment)
  )?.id
}
