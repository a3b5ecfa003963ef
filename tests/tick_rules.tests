// The rules that must always hold, in drawings that are cramped, wild or at the edge of the grid.

import ../growfold { Growth, Settings, Spot }
import ../core/figures { Shape, Shapes }
import ../core/plain { spots, square }
import ./helpers/checked_tick { tick_and_check }
import ./helpers/drawings { planted, points_of, small }

test "nested loops fill a dish around an island and a post, and keep every rule" {
  set_time_limit(120s)
  fences = [square(0, 0, 150), square(100, 100, 10), spots([(60, 100), (60, 100)])]
  starts = [square(10, 10, 60), square(30, 30, 15), square(90, 20, 20).reversed()]
  var growth = planted(starts, small, fences)
  for _ in 0..200 { tick_and_check(edit growth, fences, _ => 4.0) }
  expect points_of(growth).size > 100
}

type Spacing = i32 where 4 <= it <= 12

test "cramped shapes and wild rates keep every rule" (
  shapes: Shapes,
  spacing: Spacing,
  rates: [F64; 3],
  seed: u64,
) {
  var growth = Growth(Settings { spacing, seed })
  growth.add_boundary(square(-1, -1, 18), true)
  for at, shape in shapes {
    (dx, dy) = (i32(at % 2 * 8), i32(at / 2 % 2 * 8))
    _ = growth.add_loop(shape.map(((x, y)) => Spot { x: x + dx, y: y + dy })) catch _ { continue }
  }

  for _ in 0..20 {
    tick_and_check(edit growth, [square(-1, -1, 18)], spot => rates[Int(spot.x).floor_mod(3)])
  }
}

type Shift = i32 where 0 <= it <= 12
type Call = draw(Shape, Shift, Shift) | fence(Shape, Shift, Shift) | run
type Calls = List<Call> where it.size <= 24

fn shifted(shape: Shape, dx: Shift, dy: Shift) -> List<Spot> {
  shape.map(((x, y)) => Spot { x: x + 2 * dx, y: y + 2 * dy })
}

// The twin is only given the calls that were accepted.
test "calls in any order keep every rule, and refused ones leave no trace" (
  calls: Calls,
  seed: u64,
) {
  settings = Settings { spacing: 6, seed, ticks_per_ring: 2 }
  var growth = planted([square(10, 10, 12)], settings)
  var twin = planted([square(10, 10, 12)], settings), fences = List<List<Spot>>()
  for call in calls + [Call.run] {
    match call {
      :draw(shape, dx, dy) => {
        number = growth.add_loop(shifted(shape, dx, dy)) catch _ { continue }
        expect twin.add_loop(shifted(shape, dx, dy)) == number
      }
      :fence(shape, dx, dy) => {
        growth.add_boundary(shifted(shape, dx, dy), true) catch _ { continue }
        twin.add_boundary(shifted(shape, dx, dy), true)
        fences.push(shifted(shape, dx, dy))
      }
      :run => for _ in 0..5 {
        tick_and_check(edit growth, fences, _ => 5.0)
        twin.tick(_ => 5.0)
      }
    }
  }

  expect growth.outlines() == twin.outlines() and growth.rings() == twin.rings()
}

test "loops at the corners of the grid keep every rule, at any spacing" {
  (low, high) = (i32.min_value(), i32.max_value())
  var growth = Growth(Settings { spacing: each(4, 20, high) })
  _ = growth.add_loop(spots([(low, low), (high, low), (high, high), (low, high)]))
  _ = growth.add_loop(square(low + 1, low + 1, 9))
  _ = growth.add_loop(square(high - 10, high - 10, 9))
  for _ in 0..5 { tick_and_check(edit growth, [], _ => F64.infinity()) }
}
