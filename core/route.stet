// Orders strokes so that the pen doesn't travel far between them.

import ./geometry { Segment, Spot }
import ./segment_index { Search, SegmentIndex }
import ./strokes { Stroke }

// Goes on to the nearest stroke each time, and finishes each pen's before the next's. The strokes
// have to be given pen by pen.
pub fn nearest_first(strokes: [Stroke]) -> List<Stroke> {
  var route = List<Stroke>(), search = Search.new(), here = Spot { x: 0, y: 0 }
  for batch in strokes.chunks_by(stroke => stroke.pen) {
    // Stroke n starts at the dot with id 2n, and ends at the one with id 2n + 1.
    var ends = SegmentIndex.of(batch.flat_map(stroke => dots_at_ends(stroke)))
    for _ in batch {
      id = nearest_dot(ends, here, edit search)
      number = id / 2
      ends.remove(2 * number)
      ends.remove(2 * number + 1)

      var stroke = copy batch[number]
      if id % 2 == 1 { stroke.spots.reverse() }
      here = stroke.end()
      route.push(stroke)
    }
  }

  route
}

fn dots_at_ends(stroke: Stroke) -> List<Segment> {
  [Segment.dot(stroke.start()), Segment.dot(stroke.end())]
}

// Searches wider and wider squares, so there has to be a dot. A tie goes to the lowest id, which is
// why a whole outline is never reversed.
fn nearest_dot(dots: SegmentIndex, here: Spot, edit search: Search) -> Size {
  var reach = 16
  loop {
    dots.find(Segment.dot(here).bounds().widened(reach), edit search)
    nearest = search.found.min_by(dot => (here.squared_distance_to(dot.segment.from), dot.id))

    // One in a corner of the square may be further than one that's outside it.
    if nearest is some(dot) and here.squared_distance_to(dot.segment.from) <= i128(reach) * reach {
      return dot.id
    }

    reach *= 2
  }
}
