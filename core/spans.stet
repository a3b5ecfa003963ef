// Stretches of an edge, in floats. They only propose where to cut it.

import ./geometry { Segment }
import ./vector { Vector }

// Shares of the way along an edge, which starts at 0 and ends at 1.
pub data Span { from: F64, to: F64 }

pub const whole = Span { from: 0.0, to: 1.0 }

// This many grid units is far more than rounding can lose, anywhere on the grid.
const slack = 0.001

// The stretch of the edge's line that's within `radius` of `other`, and a hair more. It may reach
// past the edge's ends. Neither segment can be a dot.
pub fn near(edge: Segment, other: Segment, radius: F64) -> Span? {
  // From here on, x runs along the edge and y runs across it.
  start = Vector.at(edge.from)
  along = Vector.at(edge.to).minus(start)
  heading = along.times(1.0 / along.length())
  first = turned(Vector.at(other.from).minus(start), heading)
  second = turned(Vector.at(other.to).minus(start), heading)

  // What's near a segment is bordered by a circle at each end, and two straight sides.
  reach = radius + slack
  var low = F64.infinity(), high = -F64.infinity()
  for center in [first, second] {
    if center.y.abs() <= reach {
      half_chord = ((reach - center.y) * (reach + center.y)).sqrt()
      (low, high) = (min(low, center.x - half_chord), max(high, center.x + half_chord))
    }
  }

  // Dividing keeps each part within 1, so a line can't slip between a side's end and its circle.
  (across, length) = (second.minus(first).perpendicular(), first.distance_to(second))
  normal = Vector { x: across.x / length, y: across.y / length }
  for offset in [normal.times(reach), normal.times(-reach)] {
    (from, to) = (first.plus(offset), second.plus(offset))
    if (from.y > 0.0) != (to.y > 0.0) {
      x = from.toward(to, from.y / (from.y - to.y)).x
      (low, high) = (min(low, x), max(high, x))
    }
  }

  if low > high { return none }
  Span { from: low / along.length(), to: high / along.length() }
}

fn turned(vector: Vector, heading: Vector) -> Vector {
  Vector { x: heading.dot(vector), y: heading.cross(vector) }
}

pub fn Span.share(self) -> F64 { @to - @from }

// What's left of this span, in order, when the others are taken out.
pub fn Span.without(self, take others: List<Span>) -> List<Span> {
  others.sort_by(other => other.from)
  var left = List<Span>(), from = @from
  for other in others {
    if other.from >= @to { break }
    if from < other.from { left.push(Span { from, to: other.from }) }
    from = max(from, other.to)
  }

  if from < @to { left.push(Span { from, to: @to }) }
  left
}
