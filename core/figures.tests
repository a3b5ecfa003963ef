// Starting shapes for the tests, and plain ways to measure them.

import math { tau }
import ./geometry { Spot }
import ./plain { sides }

fn spot_near(x: F64, y: F64) -> Spot {
  (near_x, near_y) = (x.round().to_int(), y.round().to_int())
  Spot { x: i32(near_x else panic("x is finite")), y: i32(near_y else panic("y is finite")) }
}

fn spot_toward(turns: F64, radius: F64) -> Spot {
  spot_near(radius * (tau * turns).cos(), radius * (tau * turns).sin())
}

pub fn circle(count: Size, radius: F64 = 1000.0) -> List<Spot> {
  List.filled_by(count, i => spot_toward(F64(i) / F64(count), radius))
}

// The same polygon, with points along its sides. `step` gives the distance to each from the last.
pub fn traced(corners: [Spot], step: fn() -> F64) -> List<Spot> {
  var points = List<Spot>()
  for side in sides(corners) {
    (x, y, length) = (F64(side.from.x), F64(side.from.y), distance(side.from, side.to))
    (dx, dy) = ((F64(side.to.x) - x) / length, (F64(side.to.y) - y) / length)
    var done = 0.0
    while done < length - 0.5 {
      points.push(spot_near(x + dx * done, y + dy * done))
      done += step()
    }
  }

  points.dedup()
  points
}

pub fn distance(a: Spot, b: Spot) -> F64 { (F64(a.x) - F64(b.x)).hypot(F64(a.y) - F64(b.y)) }

pub fn perimeter(polygon: [Spot]) -> F64 {
  sides(polygon).sum(side => distance(side.from, side.to))
}
