// Plots of simple shapes, whose strokes can be worked out by hand.

import ../growfold { Front, Growth, PlotSettings, Settings, Spot, Stroke }
import ../core/figures { circle, furthest_from }
import ../core/plain { spots, square }
import ./helpers/drawings { grown, polygon_of }

const usual = PlotSettings { gap: 20, pens: 2 }
const the_square: List<Spot> = square(0, 0, 2000)

// These loops after some ticks at a rate of zero, with a ring for each tick.
fn still(starts: [List<Spot>], ticks: Int) -> Growth {
  grown(starts, ticks, 0.0, Settings { ..drawings.usual, ticks_per_ring: 1 })
}

fn shifted(shift_x: Int, shift_y: Int) -> PlotSettings {
  PlotSettings { ..usual, shift_x, shift_y }
}

fn whole(polygon: [Spot], pen: Int, tick: Size, loop_number: Size = 0) -> Stroke {
  Stroke { spots: polygon + [polygon[0]], pen, tick, loop_number }
}

test "with no loop, a plot has no strokes" { expect still([], each(0, 3)).plot(usual) == [] }

test "before any tick, a plot is the loop as it was given" {
  expect still([the_square], 0).plot(usual) == [whole(the_square, 0, 0)]
}

test "layers are moved by the shift, and shared out among the pens" {
  (count, pens) = each((3, [0, 0, 1, 1, 2]), (8, [0, 1, 3, 4, 6]))
  shift = each(3000, 536870411)
  expect still([the_square], 5).plot(PlotSettings { ..shifted(shift, 0), pens: count })
    == List.filled_by(5, k => whole(square(i32(k * shift), 0, 2000), pens[k], 5 - k))
}

test "there can be any number of pens" {
  plot = still([the_square], 3).plot(PlotSettings { ..shifted(0, 3000), pens: Int.max_value() })
  expect plot.map(stroke => stroke.pen) == [0, 3074457345618258602, 6148914691236517204]
}

test "an empty ring is a layer, and so are the present outlines between two rings" {
  var growth = Growth(Settings { spacing: 110, ticks_per_ring: 2 })
  for _ in 0..2 { growth.tick(_ => 0.0) }
  _ = growth.add_loop(the_square)
  for _ in 0..3 { growth.tick(_ => 0.0) }

  expect growth.plot(PlotSettings { ..shifted(0, 3000), front: :oldest, pens: 3 })
    == [whole(square(0, 3000, 2000), 1, 4), whole(square(0, 6000, 2000), 2, 5)]
}

test "bad choices are refused with their reason" {
  growth = still([the_square], 5)
  expect growth.plot(PlotSettings { ..usual, gap: each(0, Int.min_value()) }) fails :gap_too_small
  expect growth.plot(PlotSettings { ..usual, pens: each(0, -1) }) fails :too_few_pens
  expect growth.plot(PlotSettings { ..usual, shortest_stroke: -1 }) fails :negative_shortest_stroke
}

test "a plot with several bad choices is refused for the first of them" {
  growth = still([square(3000, 4000, 1000)], 2)
  var choices = PlotSettings {
    gap: 0,
    pens: 0,
    shortest_stroke: -1,
    shift_x: 1 << 31,
    tolerance: -1,
  }

  expect growth.plot(choices) fails :gap_too_small
  choices.gap = 20
  expect growth.plot(choices) fails :too_few_pens
  choices.pens = 1
  expect growth.plot(choices) fails :negative_shortest_stroke
  choices.shortest_stroke = 0
  expect growth.plot(choices) fails :shift_leaves_grid
  choices.shift_x = 0
  expect growth.plot(choices) fails :negative_tolerance
  choices.tolerance = 0
  expect growth.plot(choices) == [whole(square(3000, 4000, 1000), 0, 2)]
}

test "a shift is refused just when it moves a point off the grid" {
  growth = still([the_square], 5)
  shift = each(536870412, -536870913, Int.max_value(), Int.min_value())
  expect growth.plot(shifted(shift, 0)) fails :shift_leaves_grid
  expect growth.plot(shifted(0, shift)) fails :shift_leaves_grid
  expect growth.plot(shifted(-536870912, 536870411)) succeeds

  // Neither the front layer nor an empty one has a point that moves.
  expect still([the_square], 1).plot(shifted(shift, shift)) succeeds
  expect still([], 5).plot(shifted(shift, shift)) succeeds
}

test "a pen starts with the stroke that's nearest to where the last pen stopped" {
  growth = still([the_square, square(9000, 0, 2000)], 2)
  expect growth.plot(shifted(-4000, 3000)).map(stroke => (stroke.pen, stroke.loop_number))
    == [(0, 0), (0, 1), (1, 1), (1, 0)]
}

test "of two strokes that are equally near the pen, the lower loop's comes first" {
  (a, b) = (square(3000, 4000, 1000), square(-5000, 0, 1000))
  (first, second) = each((a, b), (b, a))
  expect still([first, second], 0).plot(PlotSettings { gap: 20 })
    == [whole(first, 0, 0, 0), whole(second, 0, 0, 1)]
}

test "a tie goes to the front layer, though its loop's number is higher" {
  (front, in_front, behind) = each((Front.newest, 2, 1), (Front.oldest, 1, 2))
  growth = still([square(9000, 9000, 1000), square(3000, 4000, 1000)], 2)
  expect growth.plot(PlotSettings { front, shift_x: -14_000, shift_y: -9000, gap: 20 }) == [
    whole(square(3000, 4000, 1000), 0, in_front, 1),
    whole(square(9000, 9000, 1000), 0, in_front, 0),
    whole(square(-5000, 0, 1000), 0, behind, 0),
    whole(square(-11_000, -5000, 1000), 0, behind, 1),
  ]
}

fn line(pairs: [(i32, i32)], pen: Int, tick: Size, loop_number: Size = 0) -> Stroke {
  Stroke { spots: spots(pairs), pen, tick, loop_number }
}

test "a line that has settled is only drawn once" {
  expect still([the_square], 2).plot(usual) == [whole(the_square, 0, 2)]
}

const peeking_out: List<(i32, i32)> = [
  (2020, 300),
  (2500, 300),
  (2500, 2300),
  (500, 2300),
  (500, 2020),
]

test "a layer is cut a gap away from the one in front" {
  expect still([the_square], 2).plot(shifted(500, 300))
    == [whole(the_square, 0, 2), line(peeking_out, 1, 1)]
}

test "a stroke carries on past its outline's first point, and may be reversed" {
  expect still([the_square], 2).plot(shifted(-500, -300)) == [
    whole(the_square, 0, 2),
    line([(1500, -20), (1500, -300), (-500, -300), (-500, 1700), (-20, 1700)], 1, 1),
  ]
}

test "the layer behind shows through a hole" {
  hole = square(500, 500, 1000)
  expect still([the_square, hole], 2).plot(shifted(800, 700)) == [
    whole(the_square, 0, 2),
    whole(hole, 0, 2, 1),
    line([(1480, 700), (800, 700), (800, 1480)], 1, 1, 0),
    line([(1300, 1480), (1300, 1200), (1480, 1200)], 1, 1, 1),
    line([(2020, 1200), (2300, 1200), (2300, 2200), (1300, 2200), (1300, 2020)], 1, 1, 1),
    line([(800, 2020), (800, 2700), (2800, 2700), (2800, 700), (2020, 700)], 1, 1, 0),
  ]
}

test "the present outlines replace the ring of the present tick, which stays as it was" {
  var growth = still([the_square], 2)
  _ = growth.add_loop(square(5000, 0, 2000))
  expect growth.plot(PlotSettings { ..shifted(500, 300), front: :oldest })
    == [whole(the_square, 0, 1), line(peeking_out, 1, 2), whole(square(5500, 300, 2000), 1, 2, 1)]
  expect growth.rings()[1].outlines.size == 1
}

test "an outline that's just the gap away is drawn whole, and one unit nearer it's cut" {
  growth = still([the_square], 2)
  expect growth.plot(shifted(2020, 0))[1] == whole(square(2020, 0, 2000), 1, 1)
  expect growth.plot(shifted(2019, 0))[1]
    == line([(2020, 0), (4019, 0), (4019, 2000), (2020, 2000)], 1, 1)
}

test "a line that's hidden still hides what's behind it" {
  expect still([the_square], 5).plot(shifted(15, 0)) == [whole(the_square, 0, 5)]
}

test "a boundary isn't drawn, and hides nothing" {
  var growth = still([the_square], 2)
  growth.add_boundary(square(2200, 200, 1000), true)
  expect growth.plot(shifted(500, 300)) == [whole(the_square, 0, 2), line(peeking_out, 1, 1)]
}

test "a stroke that's shorter than the shortest is left out" {
  (shortest_stroke, count) =
    each((4700, 2), (4760, 2), (4761, 1), (4800, 1), (8000, 1), (8001, 0), (Int.max_value(), 0))
  expect still([the_square], 2).plot(PlotSettings { ..shifted(500, 300), shortest_stroke })
    == [whole(the_square, 0, 2), line(peeking_out, 1, 1)][..count]
}

test "an outline that's too short to draw still hides what's behind it" {
  growth = still([square(0, 0, 600), square(2000, 0, 2000)], 2)
  expect growth.plot(PlotSettings { ..shifted(-1700, 300), shortest_stroke: 2401 }) == [
    whole(square(2000, 0, 2000), 0, 2, 1),
    line([(300, 620), (300, 2300), (2300, 2300), (2300, 2020)], 1, 1, 1),
  ]
}

test "a corner that's only visible at a single spot is left out" {
  expect still([the_square], 2).plot(shifted(12, 16)) == [whole(the_square, 0, 2)]
}

test "a sliver's sides are both drawn, though they come out less than a unit apart" {
  var growth = still([the_square], 2)
  _ = growth.add_loop(spots([(3000, 500), (6000, 1500), (6000, 1501)]))
  plot = growth.plot(PlotSettings { ..shifted(-1100, 0), front: :oldest })
  expect plot.filter(stroke => stroke.loop_number == 1)
    == [line([(2020, 541), (4900, 1501), (4900, 1500), (2020, 540)], 1, 2, 1)]
}

// The first loop's first edge passes through (6000, 1001), between the tips of two triangles. So it
// hits one of them if its cut end is rounded up, and the other if that's rounded down.
test "an edge that's pinched by its own layer only loses the stretch at the pinch" {
  var growth = still([the_square], 2)
  _ = growth.add_loop(spots([(3000, 1000), (12000, 1003), (12000, 5000), (3000, 1900)]))
  _ = growth.add_loop(spots([(6001, 1001), (5900, 500), (6100, 500)]))
  _ = growth.add_loop(spots([(5999, 1001), (5900, 1500), (6100, 1500)]))
  plot = growth.plot(PlotSettings { ..shifted(-1100, 0), front: :oldest })
  expect plot.filter(stroke => stroke.loop_number == 1) == [
    line([(2020, 1941), (10900, 5000), (10900, 1003), (4903, 1001)], 1, 2, 1),
    line([(4899, 1000), (2020, 1000)], 1, 2, 1),
  ]
}

// Their four long sides come out within a unit of each other, so the inner two have no room to
// tilt.
test "an edge between two close lines is cut a little further back, and not left out" {
  var growth = still([the_square], 2)
  _ = growth.add_loop(spots([(3001, 500), (6001, 1500), (6001, 1499)]))
  _ = growth.add_loop(spots([(3000, 500), (6002, 1501), (6002, 1502)]))
  plot = growth.plot(PlotSettings { ..shifted(-1100, 0), front: :oldest })
  slivers = plot.filter(stroke => stroke.loop_number > 0)
  expect slivers.map(stroke => stroke.spots.size) == [4, 4]
  expect slivers.all(stroke => stroke.spots[0].x <= 2023 and stroke.spots[3].x <= 2023)
}

test "a long edge is cut by every tooth of a comb" {
  var comb = spots([(100_000, -500), (0, -500)])
  for tooth in 0..100 {
    x = i32(1000 * tooth)
    comb.extend(spots([(x, 0), (x, 5000), (x + 500, 5000), (x + 500, 0)]))
  }

  var growth = Growth(Settings { spacing: 110, ticks_per_ring: 1 })
  _ = growth.add_loop(comb)
  growth.tick(_ => 0.0)
  _ = growth.add_loop(spots([(0, 12_000), (100_000, 12_000), (50_000, 900_000)]))
  growth.tick(_ => 0.0)

  plot = growth.plot(PlotSettings { ..shifted(0, -10_000), front: :oldest })
  for tooth in 0..99 {
    x = i32(1000 * tooth)
    expect plot.has(line([(x + 520, 2000), (x + 980, 2000)], 1, 2, 1))
      or plot.has(line([(x + 980, 2000), (x + 520, 2000)], 1, 2, 1))
  }
}

fn thinned(tolerance: Int) -> PlotSettings { PlotSettings { ..usual, tolerance } }

const square_with_middles: List<Spot> = spots([
  (0, 0),
  (1000, 0),
  (2000, 0),
  (2000, 1000),
  (2000, 2000),
  (1000, 2000),
  (0, 2000),
  (0, 1000),
])

test "spots along a straight side are dropped at any tolerance but 0, and stay in the outline" {
  growth = still([square_with_middles], 0)
  expect growth.plot(thinned(0)) == [whole(square_with_middles, 0, 0)]
  expect growth.plot(thinned(1)) == [whole(the_square, 0, 0)]
  expect polygon_of(growth) == square_with_middles
}

test "a whole outline keeps its first spot, even in the middle of a side" {
  expect still([square_with_middles[1..] + square_with_middles[..1]], 0).plot(thinned(1))
    == [line([(1000, 0), (2000, 0), (2000, 2000), (0, 2000), (0, 0), (1000, 0)], 0, 0)]
}

const bulging_square: List<Spot> = spots([(0, 0), (1000, -100), (2000, 0), (2000, 2000), (0, 2000)])

test "a spot that's just the tolerance away is dropped" {
  growth = still([bulging_square], 0)
  expect growth.plot(thinned(99)) == [whole(bulging_square, 0, 0)]
  expect growth.plot(thinned(100)) == [whole(the_square, 0, 0)]
}

test "a stroke is measured against the shortest before it's thinned" {
  growth = still([bulging_square], 0)
  expect growth.plot(PlotSettings { ..thinned(100), shortest_stroke: 8005 })
    == [whole(the_square, 0, 0)]
  expect growth.plot(PlotSettings { ..thinned(100), shortest_stroke: 8010 }) == []
}

test "a spike keeps its tip" {
  spiked = spots([(0, 0), (3000, 0), (2000, 4), (2000, 2000), (0, 2000)])
  expect still([spiked], 0).plot(thinned(10)) == [whole(spiked, 0, 0)]
}

test "a circle loses most of its spots, and stays near them all" {
  round = circle(360, 3000.0)
  plot = still([round], 0).plot(thinned(10))
  expect plot.size == 1 and 41 <= plot[0].spots.size <= 73
  expect furthest_from(plot[0].spots[1..], round) <= 10.0
}

test "a stroke that's cut keeps its cut ends" {
  expect still([square_with_middles], 2).plot(PlotSettings { ..shifted(-500, -300), tolerance: 5 })
    == [
      whole(the_square, 0, 2),
      line([(1500, -20), (1500, -300), (-500, -300), (-500, 1700), (-20, 1700)], 1, 1),
    ]
}

test "a negative tolerance is refused, even with no loop" {
  expect still([], 0).plot(thinned(each(-1, Int.min_value()))) fails :negative_tolerance
  expect still([], 0).plot(thinned(10)) == []
}

test "any other reason for a refusal comes before the tolerance" {
  (growth, bad) = (still([the_square], 2), thinned(-1))
  expect growth.plot(bad) fails :negative_tolerance
  expect growth.plot(PlotSettings { ..bad, gap: 0 }) fails :gap_too_small
  expect growth.plot(PlotSettings { ..bad, pens: 0 }) fails :too_few_pens
  expect growth.plot(PlotSettings { ..bad, shortest_stroke: -1 }) fails :negative_shortest_stroke
  expect growth.plot(PlotSettings { ..bad, shift_x: 1 << 31 }) fails :shift_leaves_grid
}

test "a whole outline is still a triangle at the largest tolerance, and isn't drawn over itself" {
  expect still([the_square], 0).plot(thinned(each(3000, Int.max_value())))
    == [line([(0, 0), (2000, 2000), (0, 2000), (0, 0)], 0, 0)]
}

test "a spot stays just if dropping it would cross or touch another stroke" {
  (tip, outer) = each((-50, bulging_square), (0, bulging_square), (1, the_square))
  hole = spots([(1000, i32(tip)), (1500, 1000), (500, 1000)])
  expect still([bulging_square, hole], 0).plot(thinned(100))
    == [whole(outer, 0, 0), whole(hole, 0, 0, 1)]
}

test "a spot stays if dropping it would cross its own stroke" {
  notched = spots([(0, 0), (1000, -100), (2000, 0), (2000, 2000), (1000, -50), (0, 2000)])
  expect still([notched], 0).plot(thinned(100)) == [whole(notched, 0, 0)]
}

test "a spot is dropped after all, once the stroke that was in the way has been thinned" {
  hole = spots([(500, 40), (1000, -50), (1500, 40), (1500, 1040), (500, 1040)])
  expect still([bulging_square, hole], 0).plot(thinned(100))
    == [whole(the_square, 0, 0), whole(square(500, 40, 1000), 0, 0, 1)]
}

test "a thinned stroke may cross a boundary that's within the tolerance" {
  var growth = still([bulging_square], 0)
  growth.add_boundary(spots([(1000, -50), (1000, 500)]), false)
  expect growth.plot(thinned(100)) == [whole(the_square, 0, 0)]
}

test "a hole that's within the tolerance may end up outside its thinned outline" {
  hole = spots([(980, -60), (1020, -60), (1000, -30)])
  expect still([bulging_square, hole], 0).plot(thinned(100))
    == [whole(the_square, 0, 0), whole(hole, 0, 0, 1)]
}
