// What the other modules share: vectors, tests for the numbers that come in, and interpolation.

import vectors { Vec2, Vec3 }

// x and y are on the map, and z is up. Seen from above, y is to the left of x.
pub type Vector = Vec3<F64>

// A place on the map, or a vector that has no upward part.
pub type Flat = Vec2<F64>

pub fn is_positive(x: F64) -> Bool {
  claim result == (0.0 < x < F64.infinity())

  x.is_finite() and x > 0.0
}

pub fn is_zero_or_more(x: F64) -> Bool {
  claim result == (0.0 <= x < F64.infinity())

  x.is_finite() and x >= 0.0
}

// Says whether the numbers are finite, start at 0 or more, and rise with no repeats.
pub spec fn rises(axis: [F64]) -> Bool {
  (every mark in axis { mark.is_finite() and mark >= 0.0 }) and every i in 0..axis.size {
    every j in 0..i { axis[j] < axis[i] }
  }
}

pub fn is_rising(axis: [F64]) -> Bool {
  claim result == rises(axis)

  for i in 1..axis.size {
    if axis[i] <= axis[i - 1] { return false }
  }

  axis.all(is_zero_or_more)
}

// A place that's `fraction` of the way from one item of an axis to the next.
pub data Bracket { below: Size, above: Size, fraction: F64 }

// Finds x on a rising axis. Beyond either end, it gives that end.
pub fn bracket(axis: [F64], x: F64) -> Bracket {
  require axis.size > 0
  claim result.below < axis.size and result.above < axis.size
  claim if rises(axis) and axis[0] <= x < axis[axis.size - 1] {
    result.above == result.below + 1 and axis[result.below] <= x < axis[result.above]
  }

  above = axis.partition_point(mark => mark <= x)
  if above == 0 { return Bracket { below: 0, above: 0, fraction: 0.0 } }
  below = above - 1
  if above == axis.size { return Bracket { below, above: below, fraction: 0.0 } }
  Bracket { below, above, fraction: (x - axis[below]) / (axis[above] - axis[below]) }
}

pub fn mix(from: F64, to: F64, fraction: F64) -> F64 { from + (to - from) * fraction }

// Returns the part of a vector that's at right angles to a unit `normal`.
pub fn along_plane(vector: Vector, normal: Vector) -> Vector {
  vector - normal * vector.dot(normal)
}

// Shortens a vector to `length`, if it's longer.
pub fn at_most(vector: Vector, length: F64) -> Vector {
  if vector.length() <= length { vector } else { vector * (length / vector.length()) }
}
