// How far a cramped loop may move when it's never asked to grow.

import ../growfold { Growth, Settings, Spot }
import ../core/figures { distance_to_side, furthest_from, spot_near }
import ../core/plain { sides, spots }

// Some loops, and the lines that they began on.
type Scene { growth: Growth, spacing: F64, starts: List<List<Spot>> = [] }

fn Scene.new(spacing: i32 = 110, seed: u64 = 1) -> Scene {
  Scene { growth: Growth(Settings { spacing, seed }), spacing: F64(spacing) }
}

fn Scene.add(edit self, start: [Spot]) {
  number = @growth.add_loop(start)
  @starts.push(@polygon(number))
}

fn Scene.polygon(self, number: Size) -> List<Spot> {
  @growth.outlines()[number].points.map(point => point.spot)
}

// How many spacings a loop is from its starting line, or its starting points from the loop.
fn Scene.moved(self, number: Size) -> F64 {
  (start, now) = (@starts[number], @polygon(number))
  max(furthest_from(start, now), furthest_from(now, start)) / @spacing
}

// Runs some ticks at a rate of zero, and checks every loop after each `stride` of them.
fn Scene.expect_to_stay(edit self, ticks: Int, stride: Int = 1) {
  for _ in 0..ticks by stride {
    for _ in 0..stride { @growth.tick(_ => 0.0) }
    for number in 0..@starts.size { expect @moved(number) <= 5.0 }
  }
}

fn gap_between(a: [Spot], b: [Spot]) -> F64 {
  gaps = [(a, b), (b, a)].flat_map(((line, others)) => {
    sides(line).flat_map(side => others.map(spot => distance_to_side(spot, side)))
  })

  gaps.min() else panic("a line has spots")
}

test "a thin loop doesn't travel by itself" {
  set_time_limit(120s)
  var scene = Scene(seed: u64(each(1..=5)))
  scene.add(
    each(
      spots([(-690, 0), (-400, 20), (190, 50), (600, 40), (-20, 70), (-650, 30), (80, 60)]),
      spots([(-180, 40), (240, 40), (-560, -50), (-80, 20), (-480, -10)]),
    )
  )

  scene.expect_to_stay(8000)
}

test "two thin loops get clear of each other, and don't travel" {
  set_time_limit(120s)
  var scene = Scene(seed: u64(each(1..=5)))
  scene.add(spots([(1100, 10), (-1450, 60), (-1410, 30)]))
  scene.add(spots([(-1440, 90), (-820, 70), (-1030, 80), (620, 90)]))
  scene.expect_to_stay(8000)
  expect gap_between(scene.polygon(0), scene.polygon(1)) > 110.0
}

test "a loop gets clear of a boundary that's beside it or inside it, and doesn't travel" {
  set_time_limit(120s)
  (wall, start) = each(
    (
      spots([(-1320, 110), (-590, 120)]),
      spots([(480, -70), (-1090, 10), (520, -70), (-570, 100), (-1250, 0)]),
    ),
    (spots([(-370, -450), (-50, 70)]), spots([(240, 30), (-360, -490), (-1350, 470)])),
  )

  var scene = Scene(seed: u64(each(1..=5)))
  scene.growth.add_boundary(wall, false)
  scene.add(start)
  scene.expect_to_stay(8000)
  expect gap_between(scene.polygon(0), wall) > 55.0
}

// An arc of a circle, out along one radius and back along a smaller one.
fn letter_c(radius: F64, thickness: F64, degrees: F64, edges: Size) -> List<Spot> {
  angles = List.filled_by(edges + 1, at => (degrees * F64(at) / F64(edges)).to_radians())
  inner = radius - thickness
  angles.map(a => spot_near(radius * a.cos(), radius * a.sin()))
    + angles.reversed().map(a => spot_near(inner * a.cos(), inner * a.sin()))
}

test "a thin letter C thickens, and doesn't uncurl" {
  set_time_limit(120s)
  var scene = Scene(seed: u64(each(1..=5)))
  scene.add(letter_c(1200.0, 20.0, 300.0, 15))
  scene.expect_to_stay(8000)

  letter = scene.polygon(0)
  expect gap_between(letter[6..10], letter[22..26]) > 80.0
}
