// Steps a ball along the ground, where it skids, rolls and at last stops.

import vectors { vec3 }
import ./ball { Ball }
import ./ground { Ground, Surface }
import ./motion { Motion, gravity }
import ./numbers { Vector, along_plane, at_most }

pub type Progress = rolling | at_rest | lifted_off | at_edge

pub data RollStep { motion: Motion, seconds: F64, progress: Progress }

// This bounds a step's work, and lets it shrink to a millionth of its length.
const max_halvings = 20

// Rolls for up to `max_seconds`. Where the ground bends sharply the step is shorter, so that it
// can't carry the ball around a lip that it would have flown off.
pub fn roll(ball: Ball, ground: Ground, from: Motion, max_seconds: F64) -> RollStep {
  var stride = advance(ball, ground, from, max_seconds)
  for _ in 0..max_halvings {
    if not stride.is_too_long { break }
    stride = advance(ball, ground, from, stride.seconds / 2.0)
  }

  Stride { motion, seconds, .. } = stride
  if stride.is_off_map { return RollStep { motion, seconds, progress: :at_edge } }

  // A ball also has no speed as it turns around on a slope, so having none isn't enough.
  if stride.is_spent {
    here = ground.surface_at(motion.position.xy())
    if here.can_hold() {
      return RollStep { motion: Motion.still_at(motion.position), seconds, progress: :at_rest }
    }

    // Nothing else slows a ball that spins like a top. On curved ground that spin can brake it, so
    // that it creeps toward a slope that would hold it and never gets there.
    spin = along_plane(motion.spin, here.normal())
    return RollStep { motion: Motion { ..motion, spin }, seconds, progress: :rolling }
  }

  is_airborne = is_lifting(ground, motion, seconds)
  RollStep { motion, seconds, progress: if is_airborne { :lifted_off } else { :rolling } }
}

// One try at a step.
data Stride {
  motion: Motion,
  seconds: F64,
  is_too_long: Bool,
  is_off_map: Bool,
  // Whether friction has taken all of the ball's speed, and the spin that could give it more.
  is_spent: Bool,
}

// Moves for half of the time, applies all of the forces there, and moves for the other half.
fn advance(ball: Ball, ground: Ground, from: Motion, seconds: F64) -> Stride {
  middle = from.position.xy() + from.velocity.xy() * (seconds / 2.0)
  surface = ground.surface_at(middle)
  pushed = apply_forces(ball, surface, from, seconds)
  end = middle + pushed.velocity.xy() * (seconds / 2.0)

  (middle_normal, end_normal) = (surface.normal(), ground.surface_at(end).normal())
  position = ground.point_at(ground.nearest(end))
  Stride {
    motion: without_gain(ball, from, Motion { ..pushed, position }.along_ground(end_normal)),
    seconds,
    is_too_long: is_sharp_bend(from.velocity, middle_normal, seconds / 2.0)
      or is_sharp_bend(pushed.velocity, end_normal, seconds / 2.0),
    is_off_map: not ground.has(end),
    is_spent: is_slower(ball, pushed, middle_normal, speed_rounding),
  }
}

// In m/s. Half of a step may turn a ball down by this much more than gravity would.
const max_pull = 0.005

// In radians, and also beyond gravity's share. A ball that's turned up all at once loses speed.
const max_turn = 0.01

// Returns whether the ground bends too much in `seconds` for a ball to be turned along it at once.
// `normal` is the ground's at the end of that time.
fn is_sharp_bend(velocity: Vector, normal: Vector, seconds: F64) -> Bool {
  rising = velocity.dot(normal)
  fall = gravity * normal.z * seconds
  rising > fall + max_pull or -rising > fall + max_turn * velocity.length()
}

// In m/s. Where friction exactly matches the slope, rounding leaves a ball less speed than this.
const speed_rounding = 1e-12

// A ball with no speed may still have the backspin to pull it away, so its spin has to be slow too.
// Spin about the normal, like a top's, doesn't count.
fn is_slower(ball: Ball, motion: Motion, normal: Vector, speed: F64) -> Bool {
  rim = motion.spin.cross(normal) * ball.radius
  motion.velocity.length() < speed and rim.length() < speed
}

// Returns whether a ball on the ground is creeping, at a place where friction can hold it. On a
// steeper slope it may be as slow, as it sets off or turns around, but it's going to roll on.
pub fn comes_to_rest(ball: Ball, ground: Ground, motion: Motion, rest_speed: F64) -> Bool {
  // Most steps are too fast, and needn't look up the ground.
  if not motion.velocity.length() < rest_speed { return false }
  here = ground.surface_at(motion.position.xy())
  is_slower(ball, motion, here.normal(), rest_speed) and here.can_hold()
}

// In J/kg. Without this, rounding could keep a ball from starting down a slope.
const energy_rounding = 1e-10

// Takes back any energy that a step's own error has added. That happens when the ball stops or
// turns around partway through a step, and where the slope changes sharply within one.
fn without_gain(ball: Ball, from: Motion, to: Motion) -> Motion {
  fall = from.position.z - to.position.z
  available = kinetic_energy(ball, from) + gravity * fall + energy_rounding
  if available < 0.0 { return Motion.still_at(from.position) }
  if kinetic_energy(ball, to) <= available { return to }

  share = (available / kinetic_energy(ball, to)).sqrt()
  Motion { position: to.position, velocity: to.velocity * share, spin: to.spin * share }
}

// In J/kg.
fn kinetic_energy(ball: Ball, motion: Motion) -> F64 {
  rim = motion.spin * ball.radius
  (motion.velocity.length_squared() + ball.inertia * rim.length_squared()) / 2.0
}

// Returns whether the ground ahead falls away faster than the ball can follow it.
fn is_lifting(ground: Ground, motion: Motion, seconds: F64) -> Bool {
  ahead = motion.position + motion.velocity * seconds
  fallen = gravity * seconds * seconds / 2.0
  ground.has(ahead.xy()) and ahead.z - fallen > ground.surface_at(ahead.xy()).height
}

// Applies gravity, drag and friction for some time, and leaves the position as it is.
//
// Each kind of friction is an impulse that stops what it opposes if it can, and otherwise is as
// large as it can be. So a ball comes exactly to rest, where a plain force would make it jitter.
fn apply_forces(ball: Ball, surface: Surface, from: Motion, seconds: F64) -> Motion {
  normal = surface.normal()
  weight = gravity * normal.z * seconds
  max_grip = surface.turf.grip * weight
  max_resistance = surface.turf.rolling_resistance * weight

  coasting = along_plane(from.velocity, normal)
  slowed = coasting / (1.0 + surface.turf.drag * coasting.length() * seconds)
  velocity = slowed + along_plane(vec3(0.0, 0.0, -gravity * seconds), normal)

  // This is the velocity at which the ball would roll without slipping, given its spin.
  rim = from.spin.cross(normal) * ball.radius
  momentum = velocity + rim * ball.inertia
  rolling = shortened(momentum, max_resistance) / (1.0 + ball.inertia)

  (new_velocity, new_rim) = if (rolling - velocity).length() <= max_grip {
    (rolling, rolling)
  } else {
    friction = at_most(rolling - velocity, max_grip)
    (velocity + friction, shortened(rim - friction / ball.inertia, max_resistance / ball.inertia))
  }

  spin = from.spin + normal.cross(new_rim - rim) / ball.radius
  Motion { position: from.position, velocity: new_velocity, spin }
}

// Takes some length off a vector, and gives exactly zero if it has no more than that.
fn shortened(vector: Vector, by: F64) -> Vector { vector - at_most(vector, by) }
