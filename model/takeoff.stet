// Decides whether a ball is in the air or on the ground, as it's struck or as it leaves the turf.

import ./ball { Ball }
import ./course { Course }
import ./flight { fly, load_on }
import ./launch { Launch }
import ./motion { Motion, gravity }
import ./points { Point, Stage, State, in_air, on_ground }
import ./problem { Problem }
import ./ranges { is_marked_by }
import ./settings { step_seconds }

// In meters. A ball that would rise less than this stays in the grass.
const min_hop_height = 0.005

// With no lift, a ball that leaves level turf more slowly than this, in m/s, would rise under 5 mm.
const min_hop_speed = 0.313

// A ball that's struck along the ground, as in a putt, has no flight unless its lift gives it one,
// or the ground falls away. One that's struck into the turf as fast as if it had dropped 5 mm has
// none, and starts on the ground.
pub fn start(ball: Ball, course: Course, launch: Launch, time_step: F64) -> State fails Problem {
  claim if launch.is_valid(course.ground) { succeeds or fails :overflow } else { fails }
  claim if succeeds { is_marked_by(ball, result.point, none) }

  motion = launch.motion(course.ground)
  normal = course.ground.surface_at(launch.tee).normal()
  rising = motion.velocity.dot(normal)
  is_on_turf = launch.tee_height == 0.0
  if is_on_turf and rising <= -min_hop_speed {
    State { point: on_ground(0.0, motion), is_struck_down: true }
  } else if is_on_turf and rising < min_hop_speed {
    along = motion.without_sinking(normal)
    State { point: hop_or_roll(ball, course, 0.0, :flight, along, time_step) }
  } else {
    State { point: in_air(ball, course, 0.0, :flight, motion) }
  }
}

// Puts a ball that's leaving the turf in the air as `stage`. If it would rise under 5 mm, it stays
// in the grass and rolls.
pub fn hop_or_roll(
  ball: Ball,
  course: Course,
  seconds: F64,
  stage: Stage,
  motion: Motion,
  time_step: F64,
) -> Point fails Problem {
  claim succeeds or fails :overflow
  claim if succeeds {
    identical(result, in_air(ball, course, seconds, stage, motion))
      or (identical(result, on_ground(seconds, result.motion))
        and is_roll_of(course, motion, result))
  }

  normal = course.ground.surface_at(motion.position.xy()).normal()
  rising = motion.velocity.dot(normal)
  if rising >= min_hop_speed { return in_air(ball, course, seconds, stage, motion) }

  // Lift bears a share of the ball's weight, and may bear all of it. If it's enough for a hop as
  // the ball sets off, the ball needs only to stay up for a step, though its lift may then fade.
  borne = load_on(ball, course, motion).acceleration.dot(normal) / gravity
  is_lifted = rising * rising >= min_hop_speed * min_hop_speed * (1.0 - borne)
  long_enough = if is_lifted { step_seconds(course, motion, time_step) } else { F64.infinity() }
  if gets_clear(ball, course, motion, time_step, long_enough) {
    return in_air(ball, course, seconds, stage, motion)
  }

  on_ground(seconds, motion.along_ground(normal))
}

// Says whether a ball was too slow to hop by itself, and has lost only its speed off the turf.
pub spec fn is_roll_of(course: Course, leaving: Motion, point: Point) -> Bool {
  normal = course.ground.surface_at(leaving.position.xy()).normal()
  identical(point.motion, leaving.along_ground(normal))
    and not leaving.velocity.dot(normal) >= min_hop_speed
}

// This bounds the work of looking ahead. A ball that's in the air for so many steps is flying.
const max_steps_ahead = 10_000

// Returns whether a ball that's leaving the ground would rise out of the grass, or stay off the
// ground for `seconds`, before it touches again. The air may press it down, or the ground may rise
// before it falls away, so this takes the very steps that the ball would.
pub fn gets_clear(ball: Ball, course: Course, from: Motion, time_step: F64, seconds: F64) -> Bool
    fails Problem {
  claim succeeds or fails :overflow

  var motion = from, left = seconds
  for _ in 0..max_steps_ahead {
    longest = min(step_seconds(course, motion, time_step), left)
    flown = fly(ball, course, motion, longest, ceiling: min_hop_height)
    if flown.arrival != :in_air { return false }
    motion = flown.motion
    left -= flown.seconds
    if left <= 0.0 or course.clearance(motion.position) >= min_hop_height { break }
  }

  true
}
