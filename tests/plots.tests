// Plots of simple shapes, whose strokes can be worked out by hand.

import ../growfold { Growth, PlotSettings, Settings, Spot, Stroke }
import ../core/plain { spots, square }

const usual = PlotSettings { gap: 20, pens: 2 }
const the_square: List<Spot> = square(0, 0, 2000)

// These loops after some ticks at a rate of zero, with a ring for each tick.
fn still(starts: [List<Spot>], ticks: Int) -> Growth {
  var growth = Growth(Settings { spacing: 110, seed: 1, ticks_per_ring: 1 })
  for start in starts { _ = growth.add_loop(start) }
  for _ in 0..ticks { growth.tick(_ => 0.0) }
  growth
}

fn shifted(shift_x: Int, shift_y: Int) -> PlotSettings {
  PlotSettings { ..usual, shift_x, shift_y }
}

fn whole(polygon: [Spot], pen: Int, tick: Size, loop_number: Size = 0) -> Stroke {
  Stroke { spots: polygon + [polygon[0]], pen, tick, loop_number }
}

test "with no loop, a plot has no strokes" { expect still([], each(0, 3)).plot(usual) == [] }

test "before any tick, a plot is the loop as it was given" {
  expect still([the_square], 0).plot(usual) == [whole(the_square, 0, 0)]
}

test "layers are moved by the shift, and shared out among the pens" {
  (count, pens) = each((3, [0, 0, 1, 1, 2]), (8, [0, 1, 3, 4, 6]))
  shift = each(3000, 536870411)
  expect still([the_square], 5).plot(PlotSettings { ..shifted(shift, 0), pens: count })
    == List.filled_by(5, k => whole(square(i32(k * shift), 0, 2000), pens[k], 5 - k))
}

test "there can be any number of pens" {
  plot = still([the_square], 3).plot(PlotSettings { ..shifted(0, 3000), pens: Int.max_value() })
  expect plot.map(stroke => stroke.pen) == [0, 3074457345618258602, 6148914691236517204]
}

test "an empty ring is a layer, and so are the present outlines between two rings" {
  var growth = Growth(Settings { spacing: 110, ticks_per_ring: 2 })
  for _ in 0..2 { growth.tick(_ => 0.0) }
  _ = growth.add_loop(the_square)
  for _ in 0..3 { growth.tick(_ => 0.0) }

  expect growth.plot(PlotSettings { ..shifted(0, 3000), front: :oldest, pens: 3 })
    == [whole(square(0, 3000, 2000), 1, 4), whole(square(0, 6000, 2000), 2, 5)]
}

test "bad choices are refused with their reason" {
  growth = still([the_square], 5)
  expect growth.plot(PlotSettings { ..usual, gap: each(0, Int.min_value()) }) fails :gap_too_small
  expect growth.plot(PlotSettings { ..usual, pens: each(0, -1) }) fails :too_few_pens
  expect growth.plot(PlotSettings { ..usual, shortest_stroke: -1 }) fails :negative_shortest_stroke
}

test "a shift is refused just when it moves a point off the grid" {
  growth = still([the_square], 5)
  shift = each(536870412, -536870913, Int.max_value(), Int.min_value())
  expect growth.plot(shifted(shift, 0)) fails :shift_leaves_grid
  expect growth.plot(shifted(0, shift)) fails :shift_leaves_grid
  expect growth.plot(shifted(-536870912, 536870411)) succeeds

  // Neither the front layer nor an empty one has a point that moves.
  expect still([the_square], 1).plot(shifted(shift, shift)) succeeds
  expect still([], 5).plot(shifted(shift, shift)) succeeds
}

test "a pen starts with the stroke that's nearest to where the last pen stopped" {
  growth = still([the_square, square(9000, 0, 2000)], 2)
  expect growth.plot(shifted(-4000, 3000)).map(stroke => (stroke.pen, stroke.loop_number))
    == [(0, 0), (0, 1), (1, 1), (1, 0)]
}
