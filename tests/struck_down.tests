// Strikes balls from the ground down into the turf.

import vectors { vec2 }
import /model/course { Conditions, Course }
import /model/ground { Turf }
import /model/path { Ranges, Settings }
import /model/samples {
  callers_green, calm, cm, course_on, driving_range, fairway, from_ground, putt,
}
import ./playing { shot_of, trial_of }

fn uphill_green() -> Course { course_on(driving_range(callers_green, 0.06)) }

fn level_fairway() -> Course { course_on(driving_range(fairway)) }

test "a level putt up a slope makes its dent, and isn't marked" {
  shot = shot_of(putt(6.0), uphill_green())
  expect shot.forward == cm(0, 0, 895, 895) and shot.dents.size == 1
  expect shot.ending == :stopped and shot.coverage == :measured
}

test "a trial counts that putt, and has nothing to measure for it" {
  result = trial_of([putt(6.0)], :measured, uphill_green())
  expect result.counted == 1
  expect result.baseline_ranges == Ranges {} and result.design_ranges == Ranges {}
}

test "a ball that's struck down marks only its hops, and one that's struck up marks its flight" {
  down = shot_of(from_ground(10.0, -10.0), level_fairway())
  up = shot_of(from_ground(10.0, 10.0), level_fairway())
  expect down.forward.flight == 0 and down.forward.bounce > 0 and down.coverage == :left_in_bounce
  expect up.forward.flight == 343 and up.coverage == :left_in_flight
}

test "a ball that's struck down can plug at its tee, or drop into the cup there" {
  soaked = course_on(driving_range(Turf { ..fairway, firmness: 2e4 }))
  plugged = shot_of(from_ground(30.0, -45.0), soaked)
  expect plugged.forward == cm(0, 0, 0, 0)
    and plugged.ending == :stopped
    and plugged.dents.size == 1

  with_cup = Course.new(Conditions { ..calm(driving_range(fairway)), cup: vec2(0.0, 0.0) })
  holed = shot_of(from_ground(30.0, -45.0), with_cup)
  expect holed.ending == :holed and holed.coverage == :measured and holed.dents.is_empty()
}

test "a ball that's struck down may come to rest at its dent, but not if it hops from there" {
  // Each leaves its dent more slowly than the rest speed.
  (speed, dents, points) = each((0.4, 1, 2), (0.8, 2, 12))
  settings = Settings { ..Settings.standard(), rest_speed: 0.5 }
  shot = shot_of(from_ground(speed, -90.0), level_fairway(), settings)
  expect shot.ending == :stopped and shot.dents.size == dents and shot.path.size == points
}

test "a drive that's too nearly level to make a dent is struck along the ground, and flies" {
  shot = shot_of(from_ground(70.0, -0.2, 2700.0), level_fairway())
  expect shot.forward.flight == 14404 and shot.dents[0].position.x > 144.0
}
