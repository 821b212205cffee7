// Plays random shots over random hills, and checks each path against the rules in NOTES.md.

import random { Rng }
import vectors { vec2, vec3 }
import /rollout { Shot, play }
import /model/course { Course }
import /model/ground { Survey, Turf }
import /model/launch { Launch }
import /model/path { Settings }
import /model/samples { course_on, energy, tour_ball, tour_design }

fn between(edit rng: Rng, low: F64, high: F64) -> F64 { low + (high - low) * rng.float() }

// The ground ranges from nearly level to jagged, and each cell has one of three turfs.
fn random_course(edit rng: Rng) -> Course {
  spacing = between(edit rng, 0.5, 2.5).powi(3)
  relief = spacing * rng.float().powi(3)
  turfs = List.filled_by(3, _ => Turf {
    firmness: 10.0.pow(between(edit rng, 4.0, 8.0)),
    restitution: rng.float(),
    grip: between(edit rng, 0.02, 1.0),
    rolling_resistance: between(edit rng, 0.03, 0.5),
    drag: between(edit rng, 0.0, 0.1),
  })

  course_on(Survey {
    origin: vec2(-20.0, -20.0) * spacing,
    spacing,
    columns: 41,
    heights: List.filled_by(41 * 41, _ => relief * rng.float()),
    turfs,
    turf_map: List.filled_by(40 * 40, _ => u8(rng.below(3))),
  })
}

fn random_launch(edit rng: Rng, course: Course) -> Launch {
  is_putt = rng.below(3) == 0
  Launch {
    tee: vec2(rng.float(), rng.float()),
    tee_height: if is_putt { 0.0 } else { 0.03 },
    aim_degrees: between(edit rng, -180.0, 180.0),
    speed: (200.0 * course.ground.spacing).sqrt() * rng.float(),
    elevation_degrees: if is_putt { 0.0 } else { between(edit rng, -20.0, 90.0) },
    side_degrees: between(edit rng, -10.0, 10.0),
    spin_rpm: between(edit rng, -3000.0, 10_000.0),
    axis_degrees: between(edit rng, -90.0, 90.0),
  }
}

// Takes the slope from the heights around the ball, and not from what the ground says it is.
fn check_resting_place(course: Course, shot: Shot) {
  end = shot.path[shot.path.size - 1].motion
  rise_x = course.clearance(end.position + vec3(1e-7, 0.0, 0.0))
  rise_y = course.clearance(end.position + vec3(0.0, 1e-7, 0.0))
  turf = course.ground.surface_at(end.position.xy()).turf
  expect rise_x.hypot(rise_y) / 1e-7 <= min(turf.grip, turf.rolling_resistance) + 1e-4
  expect end.velocity.length() == 0.0 and course.clearance(end.position) == 0.0
}

test "a ball stays above the ground, gains no energy from it, and stops where it can" (seed: u32) {
  var rng = random.new(seed)
  course = random_course(edit rng)
  shot = play(tour_ball(), course, random_launch(edit rng, course), Settings.standard())
  expect shot.ending == :stopped or shot.ending == :left_map
  if shot.ending == :stopped { check_resting_place(course, shot) }

  for i in 1..shot.path.size {
    (before, point) = (shot.path[i - 1], shot.path[i])
    expect point.seconds >= before.seconds
    expect course.clearance(point.motion.position) >= 0.0
    expect energy(tour_design(), point.motion) <= energy(tour_design(), before.motion) + 1e-6
    if point.stage == :roll { expect course.clearance(point.motion.position) == 0.0 }
  }
}
