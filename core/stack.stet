// Plots the outlines of several ticks as a stack of paper cutouts.

import ./cover { Cover }
import ./cuts { Cutter }
import ./geometry { Spot, sides_of }
import ./plot_check { are_untangled, check_untangled }
import ./route
import ./strokes { Stroke }
import ./thinning { are_thinned, thin }

// Which layer is in front of all the others.
pub type Front = newest | oldest

pub data PlotSettings {
  front: Front = :newest,
  // Layers count from 0 at the front, and layer k is moved by k times this shift.
  shift_x: Int = 0,
  shift_y: Int = 0,
  // A line is hidden where it's closer than this to an outline in front. It has to be at least 1.
  gap: Int,
  // Shorter strokes are left out. It can't be negative.
  shortest_stroke: Int = 0,
  // The layers are shared out among this many pens, from the front. It has to be at least 1.
  pens: Int = 1,
  // Above 0, spots are dropped from each stroke, so long as it passes at most this far from them
  // and touches nothing. It can't be negative.
  tolerance: Int = 0,
}

pub type BadPlot =
  | gap_too_small
  | too_few_pens
  | negative_shortest_stroke
  | shift_leaves_grid
  | negative_tolerance

// The closed lines of one tick.
pub data Cutout { tick: Size, polygons: List<List<Spot>> }

// The cutouts are given oldest first.
pub fn plot(take cutouts: List<Cutout>, settings: PlotSettings) -> List<Stroke> fails BadPlot {
  claim if succeeds { are_untangled(result) }
  claim if succeeds {
    stacked(old cutouts, settings.unthinned()) returns moved
      and if settings.tolerance == 0 {
        result == full_plot(moved, settings.unthinned())
      } else {
        are_thinned(result, full_plot(moved, settings.unthinned()), settings.tolerance)
      }
  }

  layers = stacked(cutouts, settings.unthinned())
  if settings.tolerance < 0 { fail :negative_tolerance }
  full = full_plot(layers, settings.unthinned())

  drawn = if settings.tolerance == 0 { full } else { thin(full, settings.tolerance) }
  if not check_untangled(drawn) {
    panic("the gap, the cutter and the thinner keep strokes apart")
  }

  drawn
}

// The steps before thinning get these, so the tolerance can't affect hiding, crumbs, pens or order.
fn PlotSettings.unthinned(self) -> PlotSettings { PlotSettings { ..self, tolerance: 0 } }

// Puts the cutouts in order from the front, and moves them.
fn stacked(take cutouts: List<Cutout>, settings: PlotSettings) -> List<Cutout> fails BadPlot {
  if settings.gap < 1 { fail :gap_too_small }
  if settings.pens < 1 { fail :too_few_pens }
  if settings.shortest_stroke < 0 { fail :negative_shortest_stroke }

  if settings.front is :newest { cutouts.reverse() }
  for depth in 0..cutouts.size { cutouts[depth].shift(depth, settings) }
  cutouts
}

fn full_plot(layers: [Cutout], settings: PlotSettings) -> List<Stroke> {
  route.nearest_first(visible_strokes(layers, settings))
}

// The layers are given from the front, and have been moved.
fn visible_strokes(layers: [Cutout], settings: PlotSettings) -> List<Stroke> {
  var drawn = List<Stroke>(), in_front = Cover(settings.gap)
  for depth, cutout in layers {
    pen = pen_for(depth, layers.size, settings.pens)
    outlines = cutout.polygons.map(polygon => sides_of(polygon))
    edges = outlines.flat_map(outline => outline)
    var cutter = Cutter(edges)
    for loop_number, outline in outlines {
      pieces = in_front.visible_parts(outline).flat_map(part => cutter.fit(part, edit in_front))
      for spots in strokes.join(pieces) {
        if strokes.length_of(spots) < F64(settings.shortest_stroke) { continue }
        drawn.push(Stroke { spots, pen, tick: cutout.tick, loop_number })
      }
    }

    in_front.add_layer(edges)
  }

  drawn
}

fn Cutout.shift(edit self, depth: Size, settings: PlotSettings) fails BadPlot {
  (dx, dy) = (i128(depth) * settings.shift_x, i128(depth) * settings.shift_y)
  for edit polygon in @polygons {
    for edit spot in polygon {
      spot.x = i32.of(dx + spot.x) else fail :shift_leaves_grid
      spot.y = i32.of(dy + spot.y) else fail :shift_leaves_grid
    }
  }
}

fn pen_for(depth: Size, layer_count: Size, pens: Int) -> Int {
  require depth < layer_count, pens >= 1

  Int(i128(depth) * pens / layer_count)
}
