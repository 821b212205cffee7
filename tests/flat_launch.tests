// Strikes balls nearly along a slope, and checks that only those that would stay in the grass roll.

import random
import /rollout { play }
import /model/course { Course }
import /model/flight { fly }
import /model/launch { Launch }
import /model/motion { Motion }
import /model/path { Settings }
import /model/samples { between, course_on, drive, fairway, plane, tour_ball }

// Returns how high a ball would get in the next second, before it first lands.
fn highest(course: Course, from: Motion) -> F64 {
  ball = tour_ball()
  var motion = from, height = 0.0
  for _ in 0..200 {
    step = fly(ball, course, motion, 0.005)
    if step.arrival != :in_air { break }
    motion = step.motion
    height = max(height, course.clearance(motion.position))
  }

  height
}

test "a ball doesn't start to roll if it would have risen out of the grass" (seed: u32) {
  var rng = random.new(seed)
  slope = between(edit rng, -0.05, 0.05)
  course = course_on(plane(fairway, slope))
  speed = between(edit rng, 2.0, 82.0)
  launch = Launch {
    ..drive,
    tee_height: max(between(edit rng, -2e-4, 1e-4), 0.0),
    speed,
    elevation_degrees: (slope.atan() + between(edit rng, -0.15, 0.4) / speed).to_degrees(),
    spin_rpm: between(edit rng, -1000.0, 6000.0),
  }

  path = play(tour_ball(), course, launch, Settings { ..Settings.standard(), max_steps: 50 }).path
  if path.first_where(point => point.stage == :roll) is some(rolling) {
    expect highest(course, rolling.motion) < 0.006
  }

  // A fast ball's lift soon fades, so it may fly and yet stay low.
  rise = highest(course, launch.motion(course.ground))
  if rise > 0.006 { expect path[0].stage == :flight }
  if rise < 0.004 and speed < 30.0 and launch.tee_height == 0.0 { expect path[0].stage == :roll }
}
