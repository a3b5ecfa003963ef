// Plots of corals that have really grown.

import ../growfold { Growth, Outline, PlotSettings, Settings, Spot }
import ../core/figures { circle }
import ../core/plain { square }
import ../core/plot_rules { expect_every_rule, expect_thinned }
import ../core/stack { Cutout }
import ./helpers/drawings { planted, spots_of }

fn seedlings(spacing: i32, seed: u64) -> Growth {
  starts = [circle(12, 2.0 * F64(spacing)), square(-spacing / 2, -spacing / 2, spacing)]
  planted(starts, Settings { spacing, seed, ticks_per_ring: 12 })
}

// The library has one like this. Keep them apart, or one slip would change both.
fn cutout_of(tick: Size, outlines: [Outline]) -> Cutout {
  Cutout { tick, polygons: outlines.map(outline => spots_of(outline)) }
}

test "the stack of a coral with a hole keeps every rule" {
  set_time_limit(120s)
  spacing = each(i32(4), 30)
  var growth = seedlings(spacing, 1)
  for _ in 0..40 { growth.tick(_ => 3.0) }
  cutouts = growth.rings().map(ring => cutout_of(ring.tick, ring.outlines))
    + [cutout_of(40, growth.outlines())]

  shift = each(0, 3)
  settings = PlotSettings {
    front: each(:oldest, :newest),
    shift_x: shift,
    shift_y: -2 * shift,
    gap: 1 + spacing / 10,
    pens: 3,
  }

  expect_every_rule(cutouts, settings, growth.plot(settings))
}

test "the stack of a coral is thinned by the rules, even by more than the gap" {
  set_time_limit(120s)
  var growth = seedlings(30, 1)
  for _ in 0..40 { growth.tick(_ => 3.0) }

  settings = PlotSettings { front: :oldest, shift_x: 3, shift_y: -6, gap: 2, pens: 3 }
  full = growth.plot(settings)
  for tolerance in [1, 5, 30, Int.max_value()] {
    expect_thinned(full, tolerance, growth.plot(PlotSettings { ..settings, tolerance }))
  }
}

test "asking for a plot changes nothing, and the same choices give the same plot" {
  settings = PlotSettings { front: :oldest, shift_x: 5, gap: 3, pens: 2, tolerance: each(0, 4) }
  var asked = seedlings(30, 7), unasked = seedlings(30, 7)
  for tick in 0..50 {
    if tick % 5 == 0 { expect asked.plot(settings) == asked.plot(settings) }
    asked.tick(_ => 3.0)
    unasked.tick(_ => 3.0)
  }

  expect asked.outlines() == unasked.outlines() and asked.rings() == unasked.rings()
  expect asked.plot(settings) == unasked.plot(settings)
}
