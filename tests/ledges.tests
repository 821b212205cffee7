// Sends balls over ledges and up walls, where the ground's slope changes sharply within a step.

import vectors { vec2 }
import /rollout { play }
import /model/course { Course }
import /model/ground { Survey }
import /model/launch { Launch }
import /model/path { Settings }
import /model/samples { callers_green, course_on, from_ground, ledge, putt, tour_ball }

// Checks that the standard settings give within 5% of what steps a hundredth as long do.
fn check_against_short_steps(course: Course, launch: Launch, x: F64, about: Int) {
  moved = Launch { ..launch, tee: vec2(x, 0.0) }
  short_steps = Settings { time_step: 0.0001, max_steps: 200_000 }
  exact = play(tour_ball(), course, moved, short_steps).forward.total
  total = play(tour_ball(), course, moved, Settings.standard()).forward.total
  expect (total - exact).abs() * 20 <= exact and (exact - about).abs() * 20 <= about
}

test "a ball that rolls off a ledge flies, wherever its steps fall" {
  check_against_short_steps(course_on(ledge(0.1, 0.3)), putt(8.0), each(-1.97, -1.96, -1.95), 1290)
}

test "a chip that lands on a lip flies off it" {
  check_against_short_steps(
    course_on(ledge(1.0, 1.0)),
    from_ground(16.0, 10.0, 1500.0),
    -9.29,
    4006,
  )
}

test "a ball that runs up a wall goes as far, wherever its steps fall" {
  wall = course_on(Survey { ..ledge(0.25, -1.0), turfs: [callers_green] })
  check_against_short_steps(wall, putt(9.0), each(-2.48, -2.47), 240)
}
