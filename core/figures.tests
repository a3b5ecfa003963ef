// Starting shapes for the tests, and plain ways to measure them.

import math { tau }
import random
import ./geometry { Segment, Spot }
import ./plain { sides }

// Spacings from the least that's allowed to one at which the grid hardly shows.
pub table Grain | spacing: i32 {
  least         | 4
  jagged        | 9
  pixels        | 30
  plotter       | 110
  fine          | 5000
}

// With so few spots, generated shapes often touch.
pub type Near = i32 where 0 <= it <= 7
pub type Shape = List<(Near, Near)> where it.size <= 6
pub type Shapes = List<Shape> where it.size <= 8

pub fn shape_spots(shape: Shape) -> List<Spot> { shape.map(((x, y)) => Spot { x, y }) }

pub fn spot_near(x: F64, y: F64) -> Spot {
  (near_x, near_y) = (x.round().to_int(), y.round().to_int())
  Spot { x: i32(near_x else panic("x is finite")), y: i32(near_y else panic("y is finite")) }
}

fn spot_toward(turns: F64, radius: F64) -> Spot {
  spot_near(radius * (tau * turns).cos(), radius * (tau * turns).sin())
}

pub fn circle(count: Size, radius: F64 = 1000.0) -> List<Spot> {
  round_shape(count, (_, _) => radius)
}

// The points are at even angles. `radius_at` is given each one's number and angle.
pub fn round_shape(count: Size, radius_at: fn(Int, F64) -> F64) -> List<Spot> {
  List.filled_by(count, i => {
    turns = F64(i) / F64(count)
    spot_toward(turns, radius_at(i, tau * turns))
  })
}

pub const star: List<Spot> = plain.spots([
  (0, 1500),
  (353, 485),
  (1427, 464),
  (571, -185),
  (882, -1214),
  (0, -600),
  (-882, -1214),
  (-571, -185),
  (-1427, 464),
  (-353, 485),
])

pub const letter_f: List<Spot> = plain.spots([
  (0, 0),
  (2400, 0),
  (2400, 600),
  (700, 600),
  (700, 1300),
  (1900, 1300),
  (1900, 1900),
  (700, 1900),
  (700, 3200),
  (0, 3200),
])

// The same polygon, with points along its sides. `step` gives the distance to each from the last.
pub fn traced(corners: [Spot], step: fn() -> F64) -> List<Spot> {
  var points = List<Spot>()
  for side in sides(corners) {
    (x, y, length) = (F64(side.from.x), F64(side.from.y), distance(side.from, side.to))
    (dx, dy) = ((F64(side.to.x) - x) / length, (F64(side.to.y) - y) / length)
    var done = 0.0
    while done < length - 0.5 {
      points.push(spot_near(x + dx * done, y + dy * done))
      done += step()
    }
  }

  points.dedup()
  points
}

// A loop that has room at this spacing. It's round or has corners of any sharpness, and its points
// are spread evenly or not, from a sixteenth of a spacing apart to one for each corner.
pub fn roomy_loop(spacing: F64, seed: u64) -> List<Spot> {
  var rng = random.new(seed)
  loop {
    corners = if rng.chance(0.25) {
      circle(rng.between(8, 40), spacing * (2.7 + 3.0 * rng.float()))
    } else {
      roomy_corners(spacing, edit rng)
    }

    finest = spacing * 2.0.pow(-4.0 + 7.0 * rng.float() * rng.float())
    variety = if rng.chance(0.5) { 1.0 } else { 64.0 }
    points = traced(corners, () => finest * variety.pow(rng.float()))

    // Rounding to the grid can make the two sides of a corner touch.
    if plain.is_simple(points) {
      return if rng.chance(0.5) { points } else { points.reversed() }
    }
  }
}

// Each corner is more than two spacings from every side but its own two.
fn roomy_corners(spacing: F64, edit rng: random.Rng) -> List<Spot> {
  loop {
    (count, start) = (rng.between(3, 10), rng.float())
    corners = List.filled_by(
      count,
      i => spot_toward(
        start + (F64(i) + 0.4 * rng.float()) / F64(count),
        spacing * (3.5 + 10.0 * rng.float().powi(3)),
      ),
    )

    if sides(corners).all(side => corners.all(corner => {
      corner == side.from or corner == side.to or distance_to_side(corner, side) > 2.0 * spacing
    })) {
      return corners
    }
  }
}

pub fn distance(a: Spot, b: Spot) -> F64 { (F64(a.x) - F64(b.x)).hypot(F64(a.y) - F64(b.y)) }

pub fn distance_to_side(spot: Spot, side: Segment) -> F64 {
  distance_to_side_from(F64(spot.x), F64(spot.y), side)
}

pub fn distance_to_side_from(place_x: F64, place_y: F64, side: Segment) -> F64 {
  (x, y) = (place_x - F64(side.from.x), place_y - F64(side.from.y))
  (dx, dy) = (F64(side.to.x) - F64(side.from.x), F64(side.to.y) - F64(side.from.y))
  share = ((x * dx + y * dy) / (dx * dx + dy * dy)).clamp(0.0, 1.0)
  (x - share * dx).hypot(y - share * dy)
}

// How far from a closed line the furthest of the spots is.
pub fn furthest_from(polygon: [Spot], spots: [Spot]) -> F64 {
  edges = sides(polygon)
  var furthest = 0.0
  for spot in spots {
    var nearest = F64.infinity()
    for edge in edges { nearest = min(nearest, distance_to_side(spot, edge)) }
    furthest = max(furthest, nearest)
  }

  furthest
}

pub fn expect_same_shape(start: [Spot], now: [Spot], spacing: i32) {
  expect furthest_from(start, now) <= F64(spacing)
  expect furthest_from(now, start) <= F64(spacing)
  expect perimeter(now) <= 1.05 * perimeter(start)
}

pub fn perimeter(polygon: [Spot]) -> F64 {
  sides(polygon).sum(side => distance(side.from, side.to))
}

// How sharply a closed line turns at each point, in degrees.
pub fn turns(polygon: [Spot]) -> List<F64> {
  headings = sides(polygon).map(side => {
    (F64(side.to.y) - F64(side.from.y)).atan2(F64(side.to.x) - F64(side.from.x))
  })

  List.filled_by(headings.size, i => {
    (headings[(i + 1) % headings.size] - headings[i]).cos().acos().to_degrees()
  })
}
