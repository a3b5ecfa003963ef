import random
import ./figures
import ./plain
import ./plot_rules { expect_every_rule, expect_nearest_first, expect_thinned }

// Loops that don't meet each other. Their corners are on or just off a lattice of this unit, so
// they have slivers, and lines that graze those of other layers.
fn random_polygons(edit rng: random.Rng, unit: Int, size: Int) -> List<List<Spot>> {
  var polygons = List<List<Spot>>()
  blur = rng.below(3)
  for _ in 0..rng.below(16) {
    polygon = List.filled_by(rng.between(3, 5), _ => Spot {
      x: i32(unit * rng.between(-size, size) + rng.between(0, blur)),
      y: i32(unit * rng.between(-size, size) + rng.between(0, blur)),
    })

    if plain.is_simple(polygon) and polygons.all(other => plain.are_apart(polygon, other)) {
      polygons.push(polygon)
    }
  }

  polygons
}

// From shapes that are a few units wide, to ones that span the grid.
table Reach | unit: Int  | size: Int {
  tiny      | 1          | 6
  small     | 1          | 40
  slivers   | 30         | 2
  long      | 5000       | 2
  vast      | 1073741800 | 2
}

fn random_stack(reach: Reach, seed: u64) -> (List<Cutout>, PlotSettings) {
  var rng = random.new(seed)
  cutouts = List.filled_by(rng.between(1, 4), tick => Cutout {
    tick,
    polygons: random_polygons(edit rng, reach.unit, reach.size),
  })

  settings = PlotSettings {
    front: if rng.chance(0.5) { :oldest } else { :newest },
    shift_x: rng.between(-3, 3),
    shift_y: rng.between(-3, 3),
    gap: if rng.chance(0.8) { rng.between(1, 3) } else { reach.unit + rng.below(3) },
    pens: rng.between(1, 5),
  }

  (cutouts, settings)
}

test "a plot of any layers keeps every rule" (reach: Reach, seed: u64) {
  set_time_limit(120s)
  (cutouts, settings) = random_stack(reach, seed)
  expect_every_rule(cutouts, settings, plot(cutouts, settings))
}

test "a plot of any layers is thinned by the rules" (reach: Reach, seed: u64) {
  set_time_limit(120s)
  (cutouts, settings) = random_stack(reach, seed)
  full = plot(cutouts, settings)
  for tolerance in [1, reach.unit * reach.size / 2, Int.max_value()] {
    expect_thinned(full, tolerance, plot(cutouts, PlotSettings { ..settings, tolerance }))
  }
}

fn length(stroke: Stroke) -> F64 {
  List
    .filled_by(
      stroke.spots.size - 1,
      at => figures.distance(stroke.spots[at], stroke.spots[at + 1]),
    )
    .sum()
}

test "a shortest stroke removes just the shorter ones, and the rest are ordered again" (seed: u64) {
  (cutouts, settings) = random_stack(:small, seed)
  shortest_stroke = Int(seed % 100)
  expected = plot(cutouts, settings).filter(stroke => length(stroke) >= F64(shortest_stroke))
  kept = plot(cutouts, PlotSettings { ..settings, shortest_stroke })

  expect kept.size == expected.size
  expect expected.all(stroke => {
    kept.has(stroke) or kept.has(Stroke { ..stroke, spots: stroke.spots.reversed() })
  })

  expect_nearest_first(kept)
}
