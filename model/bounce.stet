// What the turf does to a ball that lands on it.
//
// The ball makes a dent, and bounces off that dent's front wall, which is tilted back against it.
// So soft turf takes forward speed and gives height. The idea is from A. R. Penner, "The run of a
// golf ball" (2002). Here the tilt and the restitution both follow from the depth of the dent.

import math { pi }
import ./ball { Ball }
import ./ground { Surface, Turf }
import ./motion { Motion }
import ./numbers { Vector, along_plane, at_most }

// The mark that a landing leaves. Lengths are in meters.
pub data Dent {
  position: Vector,
  // How far the ball sank, straight into the turf, and how wide it was at the surface then.
  depth: F64,
  width: F64,
  // How fast the ball came in, in m/s, and at what angle to the turf.
  speed: F64,
  angle_degrees: F64,
}

pub data Bounce {
  motion: Motion,
  dent: Dent,
  // Whether the turf keeps the ball on the ground, whatever its lift.
  is_grounded: Bool,
}

// How fast restitution falls as the dent deepens, which is fitted to Penner's curve.
const softening = 5.0

// The most times that a ball lands in a row, with no roll in between.
pub const max_landings = 23

// In m/s. The first landing in a row has no limit on its rebound, and the second has this one.
const second_max_rebound = 20.0

// The share of that limit that each later landing takes off.
const rebound_fade = 1.0 / 6.0

// A dent's wall turns forward speed into height, and a slope or a tailwind can give that speed back
// forever. So each landing in a row has a lower limit on how fast the ball leaves the turf. An
// ordinary shot's hops die away before they meet it.
fn max_rebound(earlier_landings: Int) -> F64 {
  if earlier_landings <= 0 { return F64.infinity() }
  second_max_rebound * (1.0 - rebound_fade).powi(earlier_landings - 1)
}

// `earlier_landings` counts those since the ball was struck, or since it last rolled.
pub fn bounce(ball: Ball, surface: Surface, from: Motion, earlier_landings: Int) -> Bounce {
  normal = surface.normal()
  sinking = max(-from.velocity.dot(normal), 0.0)
  sliding = along_plane(from.velocity, normal)
  speed = from.velocity.length()

  // The turf pushes back with its firmness over the dent's area, until the ball stops sinking.
  depth = sinking * (ball.mass / (2.0 * pi * ball.radius * surface.turf.firmness)).sqrt()
  rim_angle = max(1.0 - depth / ball.radius, 0.0).acos()
  dent = Dent {
    position: from.position,
    depth,
    width: 2.0 * ball.radius * rim_angle.sin(),
    speed,
    angle_degrees: sinking.atan2(sliding.length()).to_degrees(),
  }

  // A ball that has sunk past its middle is plugged, and has no wall to bounce off.
  if depth > ball.radius {
    return Bounce { motion: Motion.still_at(from.position), dent, is_grounded: true }
  }

  // The wall is steeper in a deeper dent. The steeper the landing, the more the back of the dent
  // pushes too, and evens that out. Tilt has to fade in step with depth, as Penner's does, or
  // shallow dents would keep a slow ball skipping.
  tilt = if speed > 0.0 { (depth / ball.radius).atan() * sliding.length() / speed } else { 0.0 }
  wall = normal * tilt.cos() - sliding.normalize_or_zero() * tilt.sin()
  turf = Turf {
    ..surface.turf,
    restitution: surface.turf.restitution / (1.0 + softening * depth / ball.radius),
  }

  rebound = collide(ball, turf, wall, from).without_sinking(normal)
  is_last = earlier_landings >= max_landings - 1
  limit = if is_last { 0.0 } else { max_rebound(earlier_landings) }
  Bounce { motion: rebound.rising_at_most(normal, limit), dent, is_grounded: is_last }
}

// Bounces a rigid ball off a plane. Friction acts until the ball stops slipping, or for all of the
// contact if there's too little grip for that.
fn collide(ball: Ball, turf: Turf, normal: Vector, from: Motion) -> Motion {
  push = (1.0 + turf.restitution) * max(-from.velocity.dot(normal), 0.0)
  slip = along_plane(from.velocity, normal) - from.spin.cross(normal) * ball.radius
  friction = -at_most(slip * (ball.inertia / (1.0 + ball.inertia)), turf.grip * push)
  Motion {
    position: from.position,
    velocity: from.velocity + normal * push + friction,
    spin: from.spin + friction.cross(normal) / (ball.inertia * ball.radius),
  }
}
