// The state of a moving ball, which flight, bounce and roll pass on to each other.

import ./numbers { Vector, along_plane }

// In m/s^2.
pub const gravity = 9.80665

// `position` is the bottom of the ball, so it's on the ground when the ball is. `spin` is in
// radians a second, about the axis that it points along.
pub data Motion { position: Vector, velocity: Vector, spin: Vector }

pub Motion is vector

pub fn Motion.still_at(position: Vector) -> Motion {
  Motion { position, velocity: Vector.zero(), spin: Vector.zero() }
}

pub fn Motion.is_finite(self) -> Bool {
  @position.is_finite() and @velocity.is_finite() and @spin.is_finite()
}

// Takes away any speed into or out of the ground.
pub fn Motion.along_ground(self, normal: Vector) -> Motion {
  Motion { ..self, velocity: along_plane(@velocity, normal) }
}

// Takes away any speed into the ground.
pub fn Motion.without_sinking(self, normal: Vector) -> Motion {
  if @velocity.dot(normal) < 0.0 { @along_ground(normal) } else { self }
}

// Takes away any speed out of the ground that's over `speed`.
pub fn Motion.rising_at_most(self, normal: Vector, speed: F64) -> Motion {
  excess = @velocity.dot(normal) - speed
  if excess > 0.0 { Motion { ..self, velocity: @velocity - normal * excess } } else { self }
}
