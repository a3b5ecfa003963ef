// Checks a plot against each of its rules, by slow and plain means.

import ./figures { distance, distance_to_side, distance_to_side_from }
import ./geometry { Segment, Spot }
import ./plain { sides }
import ./stack { Cutout, PlotSettings }
import ./strokes { Stroke }

// The cutouts are given oldest first. The plot has to have kept its crumbs.
pub fn expect_every_rule(cutouts: [Cutout], settings: PlotSettings, plot: [Stroke]) {
  expect is_untangled(plot)
  expect_nearest_first(plot)

  var in_front = List<Cutout>(), seen = 0
  for k, cutout in if settings.front is :oldest { copy cutouts } else { cutouts.reversed() } {
    layer = moved(cutout, k * settings.shift_x, k * settings.shift_y)
    edges = layer.polygons.flat_map(polygon => sides(polygon))
    obstacles = Obstacles { in_front, edges, gap: settings.gap }
    for number, polygon in layer.polygons {
      own = plot.filter(stroke => stroke.tick == layer.tick and stroke.loop_number == number)
      seen += own.size
      expect own.all(stroke => stroke.pen == k * settings.pens / cutouts.size)
      expect own.all(stroke => follows(stroke.spots, polygon))
      obstacles.expect_just_the_visible(polygon, own)
    }

    in_front.push(layer)
  }

  expect seen == plot.size
}

fn moved(cutout: Cutout, dx: Int, dy: Int) -> Cutout {
  polygons = cutout.polygons.map(polygon => {
    polygon.map(spot => Spot { x: i32(spot.x + dx), y: i32(spot.y + dy) })
  })

  Cutout { ..cutout, polygons }
}

fn segments_of(line: [Spot]) -> List<Segment> { copy sides(line)[..line.size - 1] }

fn is_closed(line: [Spot]) -> Bool { line.first() == line.last() }

pub fn is_untangled(plot: [Stroke]) -> Bool {
  var earlier = List<Segment>()
  for stroke in plot {
    segments = segments_of(stroke.spots)
    if segments.is_empty() or segments.any(segment => segment.from == segment.to) { return false }
    if is_closed(stroke.spots) {
      if not plain.is_simple(stroke.spots[1..]) { return false }
    } else {
      for at in 1..segments.size {
        if plain.overlap_at_joint(segments[at - 1], segments[at]) { return false }
        if segments[..at - 1].any(other => plain.share_a_point(other, segments[at])) {
          return false
        }
      }
    }

    if segments.any(a => earlier.any(b => plain.share_a_point(a, b))) { return false }
    earlier.extend(segments)
  }

  true
}

pub fn expect_thinned(full: [Stroke], tolerance: Int, plot: [Stroke]) {
  expect plot.size == full.size and is_untangled(plot)
  for n, stroke in plot {
    expect stroke == Stroke { ..full[n], spots: stroke.spots }
    expect stands_for(stroke.spots, full[n].spots, tolerance)

    // No spot is left to spare.
    for at in 1..stroke.spots.size - 1 {
      var thinner = copy plot
      _ = thinner[n].spots.remove(at)
      expect not (stands_for(thinner[n].spots, full[n].spots, tolerance) and is_untangled(thinner))
    }
  }
}

// The line has the full one's ends and some of its other spots, in order, and passes near the rest.
fn stands_for(line: [Spot], full: [Spot], tolerance: Int) -> Bool {
  var reached = 1
  for spot in full[1..] {
    to = line.get(reached) else return false
    if spot == to {
      reached += 1
    } else if not plain.is_within(spot, Segment { from: line[reached - 1], to }, tolerance) {
      return false
    }
  }

  line[0] == full[0] and reached == line.size
}

pub fn expect_nearest_first(plot: [Stroke]) {
  var here = Spot { x: 0, y: 0 }
  for at, stroke in plot {
    for later in plot[at..] {
      expect later.pen >= stroke.pen
      if later.pen > stroke.pen { continue }
      for end in [later.spots[0], later.spots[later.spots.size - 1]] {
        expect plain.squared_distance(here, stroke.spots[0]) <= plain.squared_distance(here, end)
      }
    }

    here = stroke.spots[stroke.spots.size - 1]
  }
}

// The line is the whole polygon, or a run of its points between two ends that are near their edges.
fn follows(line: [Spot], polygon: [Spot]) -> Bool {
  if is_closed(line) { return line == polygon + [polygon[0]] }

  count = polygon.size
  for edges in [sides(polygon), sides(polygon.reversed())] {
    for start in 0..count {
      if distance_to_side(line[0], edges[start]) <= 1.0
          and distance_to_side(line[line.size - 1], edges[(start + line.size - 2) % count]) <= 1.0
          and range_of(1, line.size - 1).all(at => line[at] == edges[(start + at) % count].from) {
        return true
      }
    }
  }

  false
}

fn range_of(from: Int, to: Int) -> List<Int> { List.filled_by(to - from, i => from + i) }

// What one layer's lines have to keep off. `edges` are its own.
type Obstacles { in_front: List<Cutout>, edges: List<Segment>, gap: Int }

fn Obstacles.expect_just_the_visible(self, polygon: [Spot], own: [Stroke]) {
  drawn = own.flat_map(stroke => segments_of(stroke.spots))
  expect not drawn.any(segment => @hides_some_of(segment))

  for edge in sides(polygon) {
    if not @hides_some_of(edge) {
      expect drawn.has(edge) or drawn.has(Segment { from: edge.to, to: edge.from })
      continue
    }

    for share in range_of(0, 25).map(i => F64(i) / 24.0) {
      x = F64(edge.from.x) + share * (F64(edge.to.x) - F64(edge.from.x))
      y = F64(edge.from.y) + share * (F64(edge.to.y) - F64(edge.from.y))
      if not @may_leave_out(x, y) {
        expect drawn.any(segment => distance_to_side_from(x, y, segment) <= 1.0)
      }
    }
  }

  // A stroke only ends where something is left out, so no visible stretch is needlessly broken.
  for line in own.map(stroke => stroke.spots).filter(line => not is_closed(line)) {
    for end in [line[0], line[line.size - 1]] {
      expect @may_leave_out(F64(end.x), F64(end.y))
      expect sides(polygon).any(edge => distance_to_side(end, edge) <= 1.0 and @hides_some_of(edge))
    }
  }
}

// This is exact. The floats only skip the edges that are plainly far away.
fn Obstacles.hides_some_of(self, segment: Segment) -> Bool {
  reach = F64(@gap) + distance(segment.from, segment.to) + 1.0
  @is_inside(segment.from) or @in_front.any(layer => layer.polygons.any(polygon => {
    sides(polygon).any(edge => {
      distance_to_side(segment.from, edge) < reach and plain.come_closer_than(segment, edge, @gap)
    })
  }))
}

fn Obstacles.is_inside(self, spot: Spot) -> Bool {
  @in_front.any(layer => layer.polygons.count(polygon => plain.surrounds(polygon, spot)) % 2 == 1)
}

// A place is under three units from being hidden, or from two lines of its own layer.
fn Obstacles.may_leave_out(self, x: F64, y: F64) -> Bool {
  @in_front.any(layer => layer.polygons.any(polygon => {
    sides(polygon).any(edge => distance_to_side_from(x, y, edge) < F64(@gap) + 3.0)
  }))
    or @is_inside(figures.spot_near(x, y))
    or @edges.count(edge => distance_to_side_from(x, y, edge) < 3.0) >= 2
}
