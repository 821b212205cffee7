// A shot's launch, in the terms that a launch monitor uses.

import math { tau }
import vectors { vec2, vec3 }
import ./ground { Ground }
import ./motion { Motion }
import ./numbers { Flat, Vector, is_zero_or_more }
import ./problem { Problem }

// Angles are in degrees, and a positive one is up or to the left.
pub data Launch {
  // Where the ball is on the map, and how far it's teed above the ground, in meters.
  tee: Flat,
  tee_height: F64,
  // The line that distances are measured along. 0 is along x, and 90 is along y.
  aim_degrees: F64,
  // In m/s.
  speed: F64,
  // The way that the ball sets off, above the horizontal and left of the aim.
  elevation_degrees: F64,
  side_degrees: F64,
  // Backspin is positive, and topspin is negative.
  spin_rpm: F64,
  // How far the spin's axis is tilted. With backspin, a positive tilt curves the ball to the left.
  axis_degrees: F64,
}

pub spec fn Launch.is_valid(self, ground: Ground) -> Bool {
  ground.has(@tee)
    and is_zero_or_more(@tee_height)
    and is_zero_or_more(@speed)
    and @aim_degrees.is_finite()
    and @elevation_degrees.is_finite()
    and @side_degrees.is_finite()
    and @spin_rpm.is_finite()
    and @axis_degrees.is_finite()
}

// Returns the ball's motion as it leaves the club.
pub fn Launch.motion(self, ground: Ground) -> Motion fails Problem {
  claim succeeds == @is_valid(ground)

  angles = [@aim_degrees, @elevation_degrees, @side_degrees, @axis_degrees]
  if not angles.all(angle => angle.is_finite()) or not @spin_rpm.is_finite() { fail :bad_launch }
  if not is_zero_or_more(@speed) or not is_zero_or_more(@tee_height) { fail :bad_launch }
  if not ground.has(@tee) { fail :tee_off_map }

  bearing = direction(@aim_degrees).rotate(direction(@side_degrees))
  elevation = direction(@elevation_degrees)
  tilt = direction(@axis_degrees)
  forward = Vector.of(bearing * elevation.x, elevation.y)
  right = vec3(bearing.y, -bearing.x, 0.0)
  Motion {
    position: ground.point_at(@tee) + vec3(0.0, 0.0, @tee_height),
    velocity: forward * @speed,
    spin: (right * tilt.x + right.cross(forward) * tilt.y) * (@spin_rpm * (tau / 60.0)),
  }
}

// Returns the unit vector at an angle from the first axis.
pub fn direction(degrees: F64) -> Flat {
  radians = degrees.floor_mod(360.0).to_radians()
  vec2(radians.cos(), radians.sin())
}
