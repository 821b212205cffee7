// Plain checks that the tests of more than one rule use.

import vectors { vec3 }
import /rollout { Shot }
import /model/ball { Ball }
import /model/course { Course }
import /model/flight { fly }
import /model/motion { Motion }

// Flies a ball in steps of a millisecond, to see if it would rise to `height` before it touches
// the ground.
pub fn would_rise(ball: Ball, course: Course, from: Motion, height: F64) -> Bool {
  var motion = from
  loop {
    step = fly(ball, course, motion, 0.001)
    if step.arrival != :in_air { return false }
    if course.clearance(step.motion.position) >= height { return true }
    motion = step.motion
  }
}

// Takes the slope from the heights around the ball, and not from what the ground says it is.
pub fn check_resting_place(course: Course, shot: Shot) {
  end = shot.path[shot.path.size - 1].motion
  rise_x = course.clearance(end.position + vec3(1e-7, 0.0, 0.0))
  rise_y = course.clearance(end.position + vec3(0.0, 1e-7, 0.0))
  turf = course.ground.surface_at(end.position.xy()).turf
  expect rise_x.hypot(rise_y) / 1e-7 <= min(turf.grip, turf.rolling_resistance) + 1e-4
  expect end.velocity.length() == 0.0 and course.clearance(end.position) == 0.0
}
