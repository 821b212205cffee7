// Decides whether a ball is in the air or on the ground, as it's struck or as it leaves the turf.

import ./ball { Ball }
import ./course { Course }
import ./flight { fly, load_on }
import ./launch { Launch }
import ./motion { Motion, gravity }
import ./numbers { Vector }
import ./points { Point, Stage, State, in_air, on_ground }
import ./problem { Problem }
import ./ranges { is_marked_by }
import ./rules { is_struck_down }
import ./settings { step_seconds }

// In meters. A ball that's lower than this is still in the grass.
const min_hop_height = 0.005

// With no lift, a ball that leaves level turf more slowly than this, in m/s, would rise under 5 mm.
const min_hop_speed = 0.313

// A ball that's struck along the ground, as in a putt, has no flight unless its lift gives it one,
// or the ground falls away. One that's struck into the turf as fast as if it had dropped 5 mm has
// none, and starts on the ground.
pub fn start(ball: Ball, course: Course, launch: Launch, time_step: F64) -> State fails Problem {
  claim if launch.is_valid(course.ground) { succeeds or fails :overflow } else { fails }
  claim if succeeds { is_marked_by(ball, result.point, none) }
  claim if succeeds { result.is_struck_down == is_struck_down(course, launch) }
  claim if succeeds and result.is_struck_down { result.point.stage == :roll }

  motion = launch.motion(course.ground)
  normal = course.ground.surface_at(launch.tee).normal()
  rising = motion.velocity.dot(normal)
  is_on_turf = launch.tee_height == 0.0
  if is_on_turf and rising <= -min_hop_speed {
    State { point: on_ground(0.0, motion), is_struck_down: true }
  } else if is_on_turf and rising < min_hop_speed {
    along = motion.without_sinking(normal)
    State { point: hop_or_roll(ball, course, 0.0, :flight, along, time_step) }
  } else {
    State { point: in_air(ball, course, 0.0, :flight, motion) }
  }
}

// Puts a ball that's leaving the turf in the air as `stage` if it hops. Otherwise it rolls.
pub fn hop_or_roll(
  ball: Ball,
  course: Course,
  seconds: F64,
  stage: Stage,
  motion: Motion,
  time_step: F64,
) -> Point fails Problem {
  claim succeeds or fails :overflow
  claim if succeeds {
    identical(result, in_air(ball, course, seconds, stage, motion))
      or (identical(result, on_ground(seconds, result.motion))
        and is_roll_of(course, motion, result))
  }

  normal = course.ground.surface_at(motion.position.xy()).normal()
  if hops(ball, course, motion, normal, time_step) {
    in_air(ball, course, seconds, stage, motion)
  } else {
    on_ground(seconds, motion.along_ground(normal))
  }
}

// Returns whether a ball that's leaving the turf gets into the air. There are three ways that it
// can.
fn hops(ball: Ball, course: Course, motion: Motion, normal: Vector, time_step: F64) -> Bool
    fails Problem {
  // It's fast enough to rise 5 mm from a plane, with no lift.
  rising = motion.velocity.dot(normal)
  if rising >= min_hop_speed { return true }

  // It's fast enough with the share of its weight that its lift bears as it sets off. That lift may
  // then fade and leave it lower, so it needs only to stay up for a step.
  borne = load_on(ball, course, motion).acceleration.dot(normal) / gravity
  is_lifted = rising * rising >= min_hop_speed * min_hop_speed * (1.0 - borne)
  if is_lifted {
    return stays_up_for(ball, course, motion, step_seconds(course, motion, time_step), time_step)
  }

  // It's slower, but gets 5 mm up all the same, as it may where the ground falls away.
  rises_out_of_grass(ball, course, motion, time_step)
}

// Says whether a ball was too slow to hop by itself, and has lost only its speed off the turf.
pub spec fn is_roll_of(course: Course, leaving: Motion, point: Point) -> Bool {
  normal = course.ground.surface_at(leaving.position.xy()).normal()
  identical(point.motion, leaving.along_ground(normal))
    and not leaving.velocity.dot(normal) >= min_hop_speed
}

// This bounds the work of looking ahead. A ball that's in the air for so many steps is flying.
const max_steps_ahead = 10_000

// Returns whether a ball would rise out of the grass before it touches the ground again. The air
// may press it down, or the ground may rise before it falls away, so this takes the very steps that
// the ball would.
fn rises_out_of_grass(ball: Ball, course: Course, from: Motion, time_step: F64) -> Bool
    fails Problem {
  claim succeeds or fails :overflow

  var motion = from
  for _ in 0..max_steps_ahead {
    flown =
      fly(ball, course, motion, step_seconds(course, motion, time_step), ceiling: min_hop_height)
    if flown.arrival != :in_air { return false }
    motion = flown.motion
    if is_out_of_grass(course, motion) { break }
  }

  true
}

// Returns whether a ball would stay off the ground for `seconds`, however low. One that's out of
// the grass sooner is flying already, so this looks no further.
pub fn stays_up_for(ball: Ball, course: Course, from: Motion, seconds: F64, time_step: F64) -> Bool
    fails Problem {
  claim succeeds or fails :overflow

  var motion = from, left = seconds
  for _ in 0..max_steps_ahead {
    longest = min(step_seconds(course, motion, time_step), left)
    flown = fly(ball, course, motion, longest, ceiling: min_hop_height)
    if flown.arrival != :in_air { return false }
    motion = flown.motion
    left -= flown.seconds
    if left <= 0.0 or is_out_of_grass(course, motion) { break }
  }

  true
}

fn is_out_of_grass(course: Course, motion: Motion) -> Bool {
  course.clearance(motion.position) >= min_hop_height
}
