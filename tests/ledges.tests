// Sends balls over ledges, walls and hills, where the ground's slope changes sharply within a step.

import random
import vectors { vec2 }
import /rollout { play }
import /model/ball { Ball }
import /model/course { Course }
import /model/flight { load_on }
import /model/ground { Survey }
import /model/launch { Launch }
import /model/points { Point }
import /model/samples { between, callers_green, course_on, from_ground, ledge, putt, tour_ball }
import /model/settings { Settings }
import ./random_shots { random_conditions, random_design, random_launch, skimming_launch }

// Checks that the standard settings give within 5% of what steps a hundredth as long do.
fn check_against_short_steps(course: Course, launch: Launch, x: F64, about: Int) {
  moved = Launch { ..launch, tee: vec2(x, 0.0) }
  short_steps = Settings { time_step: 0.0001, max_steps: 200_000 }
  exact = play(tour_ball(), course, moved, short_steps).forward.total
  total = play(tour_ball(), course, moved, Settings.standard()).forward.total
  expect (total - exact).abs() * 20 <= exact and (exact - about).abs() * 20 <= about
}

test "a ball that rolls off a ledge flies, wherever its steps fall" {
  check_against_short_steps(course_on(ledge(0.1, 0.3)), putt(8.0), each(-1.97, -1.96, -1.95), 1290)
}

test "a chip that lands on a lip flies off it" {
  check_against_short_steps(
    course_on(ledge(1.0, 1.0)),
    from_ground(16.0, 10.0, 1500.0),
    -9.29,
    4006,
  )
}

test "a ball that runs up a wall goes as far, wherever its steps fall" {
  wall = course_on(Survey { ..ledge(0.25, -1.0), turfs: [callers_green] })
  check_against_short_steps(wall, putt(9.0), each(-2.48, -2.47), 240)
}

// Only gravity and the air can turn a ball toward the ground. This allows 2 cm/s more in a step.
fn check_never_pulled_down(ball: Ball, course: Course, path: [Point]) {
  for i in 1..path.size {
    (from, to) = (path[i - 1], path[i])
    if from.stage != :roll or to.stage != :roll { continue }
    upright =
      course.ground.surface_at(from.motion.position.mix(to.motion.position, 0.5).xy()).normal()
    air = load_on(ball, course, from.motion).acceleration
    pressing = 9.80665 * upright.z + max(-air.dot(upright), 0.0)
    turn = (from.motion.velocity - to.motion.velocity).dot(upright)
    expect turn <= pressing * (to.seconds - from.seconds) + 0.02
  }
}

test "the ground never pulls a ball down, whatever its shape and the time step" (seed: u32) {
  var rng = random.new(seed)
  (ball, course) = (Ball.new(random_design(edit rng)), Course.new(random_conditions(edit rng)))
  for launch in [random_launch(edit rng, course), skimming_launch(edit rng, course)] {
    settings = Settings { time_step: between(edit rng, 0.005, 0.05), max_steps: 2000 }
    check_never_pulled_down(ball, course, play(ball, course, launch, settings).path)
  }
}
