// Lengths are in tenths, so that a step is often short beside the tether.
fn tenths(x: i8, y: i8) -> Vector { Vector { x: F64(x) / 10.0, y: F64(y) / 10.0 } }

const usual = Tether { post: Vector { x: 2.0, y: -1.0 }, length: 9.0 }

test "a step that's reined in ends within reach, and is no longer than it was" (at: [i8; 4]) {
  (position, step) = (tenths(at[0], at[1]), tenths(at[2], at[3]))
  if usual.slack_at(position) < 0.0 { return }

  allowed = usual.rein_in(position, step)
  expect usual.slack_at(position.plus(allowed)) > -1e-9
  expect allowed.length() < step.length() + 1e-9
  expect allowed == step or usual.slack_at(position.plus(step)) < 0.0
}

test "a point that takes over a tether stays within reach of both posts" (at: [i8; 6]) {
  (position, other) = (tenths(at[0], at[1]), Tether { post: tenths(at[2], at[3]), length: 7.0 })
  both = usual.within_both(other, position) else {
    expect usual.slack_at(position) < 0.0 or other.slack_at(position) < 0.0
    return
  }

  reached = position.plus(both.rein_in(position, tenths(at[4], at[5])))
  expect usual.slack_at(reached) > -1e-9 and other.slack_at(reached) > -1e-9
}
