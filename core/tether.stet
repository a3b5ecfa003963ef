// Keeps a point near a place. The forces alone can't promise that, since a cramped shape may go on
// pushing itself along, or only find room far away.
//
// A point's post begins where it was drawn. Only these put one anywhere else:
// - `follow_growth`, in each tick in which growth is free to move the point
// - `for_new_point`, when an edge splits
// - `within_both`, when the point takes the place of a neighbor that's removed

import ./scale { Scale }
import ./vector { Vector }

pub type Tether { post: Vector, length: F64 }

pub fn Tether.new(post: Vector, scale: Scale) -> Tether {
  Tether { post, length: scale.longest_drift }
}

// Starts again from the point's position, at full length, if growth is stirring its loop. It also
// does once the point has no memory of its drawn shape, since a grown line may relax any distance.
pub fn Tether.follow_growth(
  edit self,
  position: Vector,
  is_stirred: Bool,
  memory: F64,
  scale: Scale,
) {
  if is_stirred or memory == 0.0 { self = Tether(position, scale) }
}

// The tether of a point that's born on this one's edge.
pub fn Tether.for_new_point(self, position: Vector) -> Tether { Tether { ..self, post: position } }

// A point that takes a neighbor's place stands for both, so it has to stay near where each belongs.
// Returns a tether from its position that stays within both, or none if it's already outside
// either.
pub fn Tether.within_both(self, other: Tether, position: Vector) -> Tether? {
  length = min(@slack_at(position), other.slack_at(position))
  if length < 0.0 { none } else { Tether { post: position, length } }
}

// Cuts a step short where it would go out of reach of the post.
pub fn Tether.rein_in(self, position: Vector, step: Vector) -> Vector {
  reached = position.plus(step).minus(@post)
  if reached.length() <= @length { return step }
  @post.plus(reached.times(@length / reached.length())).minus(position)
}

fn Tether.slack_at(self, position: Vector) -> F64 { @length - @post.distance_to(position) }
