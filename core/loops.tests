import random
import ./plain { spots, square }

fn Loops.polygon(self, loop_number: Size) -> List<Spot> {
  @walk(loop_number).map(id => @nodes[id].spot)
}

fn loops_of(polygons: [List<Spot>]) -> Loops {
  var loops = Loops.new()
  for polygon in polygons { loops.add_loop(polygon) }
  loops
}

test "a point may come right up to another loop, but not touch it" {
  var loops = loops_of([square(0, 0, 10), square(20, 0, 20)])
  expect not loops.move(2, Spot { x: 25, y: 10 })
  expect not loops.move(2, Spot { x: 20, y: 10 })
  expect loops.polygon(0) == square(0, 0, 10)
  expect loops.move(2, Spot { x: 19, y: 10 })
}

test "no change swallows a small loop or a boundary" {
  var loops = loops_of([square(0, 0, 100), square(110, 48, 4), square(80, 10, 4)])
  loops.add_boundary(spots([(48, 110), (52, 110)]), false)
  expect not loops.move(2, Spot { x: 200, y: 100 })
  expect not loops.insert_after(2, Spot { x: 50, y: 200 })
  expect not loops.remove(1)
  expect loops.remove(3)
}

test "a triangle keeps its points, and can't turn inside out" {
  var loops = loops_of([spots([(0, 0), (10, 0), (5, 1)])])
  expect not loops.remove(each(0..3))
  expect not loops.move(2, Spot { x: 5, y: -1 })
}

// The model is a list of spots for each loop. It allows a change if the whole drawing is still
// untangled afterward, and everything is on the same side of the loop as before.
fn is_allowed(polygons: [List<Spot>], fence: [Spot], number: Size, changed: [Spot]) -> Bool {
  was = polygons[number]
  others = polygons[..number] + polygons[number + 1..] + [copy fence]
  plain.is_simple(changed)
    and plain.has_positive_area(changed) == plain.has_positive_area(was)
    and others.all(other => plain.are_apart(changed, other))
    and others.all(other => plain.surrounds(changed, other[0]) == plain.surrounds(was, other[0]))
}

test "wild changes are refused exactly when the model refuses them" (seed: u64) {
  fence = spots([(9, 9), (10, 11)])
  var polygons: List<List<Spot>> = [square(0, 0, 7), square(2, 2, 1), square(12, 3, 2).reversed()]
  var loops = loops_of(polygons), rng = random.new(seed)
  loops.add_boundary(fence, true)
  for _ in 0..300 {
    number = rng.below(polygons.size)
    at = rng.below(polygons[number].size)
    id = loops.walk(number)[at]
    spot = Spot { x: i32(rng.below(16)), y: i32(rng.below(16)) }
    var changed = copy polygons[number]
    is_done = match rng.below(3) {
      0 => {
        changed[at] = spot
        loops.move(id, spot)
      }
      1 => {
        changed.insert(at + 1, spot)
        loops.insert_after(id, spot)
      }
      else => {
        _ = changed.remove(at)
        loops.remove(id)
      }
    }

    expect is_done == is_allowed(polygons, fence, number, changed)
    if is_done { polygons[number] = changed }
    expect List.filled_by(polygons.size, n => loops.polygon(n)) == polygons
  }
}
