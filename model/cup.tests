import vectors { vec2, vec3 }

// The cup is at (0, 0), on level ground, and the ball is heading along x.
fn drops_from(x: F64, y: F64, forward: F64, down: F64, reach: F64) -> Bool {
  motion = Motion { ..Motion.still_at(vec3(x, y, 0.0)), velocity: vec3(forward, 0.0, -down) }
  drops(vec2(0.0, 0.0), 0.02135, motion, vec3(0.0, 0.0, 1.0), reach)
}

test "a putt at the middle drops at up to 1.63 m/s" {
  expect drops_from(-0.06, 0.0, 1.63, 0.0, 0.02) and not drops_from(-0.06, 0.0, 1.65, 0.0, 0.02)
}

test "a putt at the edge has to be slower, and one that's wide never drops" {
  expect drops_from(-0.03, 0.05, 0.5, 0.0, 0.02) and not drops_from(-0.03, 0.05, 0.7, 0.0, 0.02)
  expect not drops_from(-0.01, 0.055, 0.01, 0.0, 0.02)
}

test "a ball that's short of the cup, or past it, doesn't drop" {
  expect not drops_from(-0.08, 0.0, 0.5, 0.0, 0.02) and not drops_from(0.06, 0.0, 0.5, 0.0, 0.02)
}

test "a ball can't rest over the cup" {
  expect drops_from(0.05, 0.0, 0.0, 0.0, 0.0) and not drops_from(0.06, 0.0, 0.0, 0.0, 0.0)
}

test "a steep landing drops, and a skimming one doesn't" {
  expect drops_from(0.0, 0.0, 15.0, 18.0, 0.0) and not drops_from(0.0, 0.0, 15.0, 2.0, 0.0)
}

test "a ball that's wider than the cup doesn't fit" {
  expect not drops(vec2(0.0, 0.0), 0.06, Motion.still_at(Vector.zero()), vec3(0.0, 0.0, 1.0), 0.0)
}
