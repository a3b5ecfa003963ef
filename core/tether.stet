// Keeps a point near a place. The forces alone can't promise that, since a cramped shape may go on
// pushing itself along, or only find room far away.

import ./vector { Vector }

pub data Tether { post: Vector, length: F64 }

// Cuts a step short where it would go out of reach of the post.
pub fn Tether.rein_in(self, position: Vector, step: Vector) -> Vector {
  reached = position.plus(step).minus(@post)
  if reached.length() <= @length { return step }
  @post.plus(reached.times(@length / reached.length())).minus(position)
}

// A tether from this position that stays within both, or none if it's already outside either.
pub fn Tether.within_both(self, other: Tether, position: Vector) -> Tether? {
  length = min(@slack_at(position), other.slack_at(position))
  if length < 0.0 { none } else { Tether { post: position, length } }
}

fn Tether.slack_at(self, position: Vector) -> F64 { @length - @post.distance_to(position) }
