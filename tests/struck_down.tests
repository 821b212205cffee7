// Strikes balls from the ground down into the turf.

import random
import vectors { vec2 }
import /rollout { Coverage, Verdict }
import /model/ball { Ball }
import /model/course { Conditions, Course }
import /model/ground { Turf }
import /model/launch { Launch }
import /model/path { follow }
import /model/points { Point, Stage }
import /model/ranges { Ranges }
import /model/samples {
  between, callers_green, calm, cm, course_on, driving_range, fairway, from_ground, plane, putt,
  tour_ball,
}
import /model/settings { Settings }
import ./playing { shot_of, trial_of }
import ./random_shots { random_conditions, random_design, random_launch, skimming_launch }

fn uphill_green() -> Course { course_on(driving_range(callers_green, 0.06)) }

fn level_fairway() -> Course { course_on(driving_range(fairway)) }

const topped = from_ground(10.0, -10.0)

test "a level putt up a slope makes its dent, and isn't marked" {
  shot = shot_of(putt(6.0), uphill_green())
  expect shot.forward == cm(0, 0, 895, 895) and shot.dents.size == 1
  expect shot.ending == :stopped and shot.coverage == :measured
}

test "a trial counts that putt, and has nothing to measure for it" {
  result = trial_of([putt(6.0)], :measured, uphill_green())
  expect result.counted == 1
  expect result.baseline_ranges == Ranges {} and result.design_ranges == Ranges {}
}

test "a ball that's struck down marks only its hops, and one that's struck up marks its flight" {
  down = shot_of(topped, level_fairway())
  up = shot_of(from_ground(10.0, 10.0), level_fairway())
  expect down.forward.flight == 0 and down.forward.bounce > 0 and down.coverage == :left_in_bounce
  expect up.forward.flight == 343 and up.coverage == :left_in_flight
}

test "a ball that's struck down can plug at its tee, or drop into the cup there" {
  soaked = course_on(driving_range(Turf { ..fairway, firmness: 2e4 }))
  plugged = shot_of(from_ground(30.0, -45.0), soaked)
  expect plugged.forward == cm(0, 0, 0, 0)
    and plugged.ending == :stopped
    and plugged.dents.size == 1

  with_cup = Course.new(Conditions { ..calm(driving_range(fairway)), cup: vec2(0.0, 0.0) })
  holed = shot_of(from_ground(30.0, -45.0), with_cup)
  expect holed.ending == :holed and holed.coverage == :measured and holed.dents.is_empty()
}

test "a ball that's struck down may come to rest at its dent, but not if it hops from there" {
  // Each leaves its dent more slowly than the rest speed.
  (speed, dents, points) = each((0.4, 1, 2), (0.8, 2, 12))
  settings = Settings { ..Settings.standard(), rest_speed: 0.5 }
  shot = shot_of(from_ground(speed, -90.0), level_fairway(), settings)
  expect shot.ending == :stopped and shot.dents.size == dents and shot.path.size == points
}

test "a drive that's too nearly level to make a dent is struck along the ground, and flies" {
  shot = shot_of(from_ground(70.0, -0.2, 2700.0), level_fairway())
  expect shot.forward.flight == 14404 and shot.dents[0].position.x > 144.0
}

test "a ball is struck down if it goes into the turf at 0.32 m/s, and not at 0.31" {
  (speed, dents, points) = each((0.31, 0, 2), (0.32, 1, 3))
  shot = shot_of(from_ground(speed, -90.0), level_fairway())
  expect shot.dents.size == dents and shot.path.size == points
  expect shot.forward == cm(0, 0, 0, 0) and shot.ending == :stopped and shot.coverage == :measured
}

test "a drive has a flight at -0.25 degrees, and none at -0.26" {
  (degrees, forward) =
    each((-0.25, cm(14404, 9213, 1921, 25538)), (-0.26, cm(0, 22992, 1938, 24930)))
  expect shot_of(from_ground(70.0, degrees, 2700.0), level_fairway()).forward == forward
}

test "a ball isn't struck down from a tee" {
  (tee_height, forward, coverage) = each(
    (0.03, cm(16, 553, 1090, 1659), Coverage.left_in_flight),
    (0.0, cm(0, 533, 1102, 1635), Coverage.left_in_bounce),
  )

  shot = shot_of(Launch { ..topped, tee_height }, level_fairway())
  expect shot.forward == forward and shot.coverage == coverage
  expect shot.ending == :stopped and shot.dents.size == 6
}

test "making the dent at the tee is one step, and takes no time" {
  one = shot_of(topped, level_fairway(), Settings { ..Settings.standard(), max_steps: 1 })
  expect one.forward == cm(0, 0, 0, 0) and one.dents.size == 1
  expect one.ending == :out_of_steps and one.coverage == :left_in_bounce
  expect one.path.map(point => (point.stage, point.is_unmeasured, point.seconds))
    == [(Stage.roll, false, 0.0), (:bounce, true, 0.0)]

  two = shot_of(topped, level_fairway(), Settings { ..Settings.standard(), max_steps: 2 })
  expect two.path.size == 3 and two.forward == cm(0, 8, 0, 8)
}

test "a trial judges a struck-down ball by its hops, and gives it no flight range" {
  strict = trial_of([topped, putt(3.0)], :measured, level_fairway())
  expect strict.rows.map(row => row.verdict) == [Verdict.marked, :counted]

  lenient = trial_of([topped, putt(3.0)], :left_in_bounce, level_fairway())
  expect lenient.counted == 2 and lenient.rows.map(row => row.extra_forward.total) == [-3, 0]
  expect lenient.summary is some(summary)
    and summary.tied == 1
    and summary.lost == 1
    and summary.forward.extra.total == -2

  for result in [strict, lenient] {
    for ranges in [result.baseline_ranges, result.design_ranges] {
      expect ranges.hops is not none and ranges.flight is none
    }
  }
}

test "a ball that's struck into the ground bounces at the tee" {
  shot = shot_of(from_ground(30.0, -10.0))
  expect shot.dents[0].position.length() < 1e-9 and shot.ending == :stopped
}

test "a ball that's struck into the turf starts with its launch, and has no flight range" {
  course = course_on(plane(fairway, 0.06))
  path = follow(tour_ball(), course, putt(6.0), Settings.standard())
  motion = putt(6.0).motion(course.ground)
  expect path.points[0]
    == Point { seconds: 0.0, stage: :roll, motion, flow: none, is_unmeasured: false }
  expect path.ranges.flight is none
}

test "a ball that's struck from the ground only has a flight if it gets into the air" (seed: u32) {
  var rng = random.new(seed)
  (ball, course) = (Ball.new(random_design(edit rng)), Course.new(random_conditions(edit rng)))
  for launch in [random_launch(edit rng, course), skimming_launch(edit rng, course)] {
    settings = Settings { time_step: between(edit rng, 0.005, 0.05), max_steps: 10 }
    path = follow(ball, course, Launch { ..launch, tee_height: 0.0 }, settings)
    flight = path.points.filter(point => point.stage == :flight)
    expect (path.ranges.flight is not none) == flight.any(point => point.seconds > 0.0)

    // One that's struck down still makes its dent, at the tee.
    sinking =
      -launch.motion(course.ground).velocity.dot(course.ground.surface_at(launch.tee).normal())
    if sinking >= 0.313 {
      expect flight.is_empty() and path.dents[0].position.xy() == launch.tee
      expect path.dents[0].speed.is_near(launch.speed, 1e-9)
    }
  }
}
