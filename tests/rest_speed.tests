// Plays shots with a rest speed: the small caller's balls on its turfs, and random ones on hills.

import random
import vectors { vec2, vec3 }
import /rollout { Refusal, Shot, compare, play }
import /model/ball { Ball, Design }
import /model/course { Conditions, Course }
import /model/distances { Distances }
import /model/ground { Surface, Turf }
import /model/launch { Launch }
import /model/motion { Motion }
import /model/points { Ending, Point }
import /model/problem { Problem }
import /model/roll { comes_to_rest }
import /model/samples {
  between, callers_green, calm, cm, course_on, drive, driving_range, fairway, green, new_ball, putt,
  slower_drive, survey_of, tour_ball,
}
import /model/settings { Settings }
import ./checks { check_resting_place }
import ./playing { shot_of, trial_of }
import ./random_shots { random_conditions, random_design, random_launch }

fn sloping_green(x_slope: F64) -> Course { course_on(driving_range(callers_green, x_slope)) }

fn level_green() -> Course { sloping_green(0.0) }

fn green_with_cup(x: F64) -> Course {
  Course.new(Conditions { ..calm(driving_range(callers_green)), cup: vec2(x, 0.0) })
}

fn resting_at(rest_speed: F64) -> Settings { Settings { ..Settings.standard(), rest_speed } }

fn end_of(shot: Shot) -> Point { shot.path[shot.path.size - 1] }

fn stops_at(shot: Shot, forward: Distances) -> Bool {
  end = end_of(shot).motion
  shot.ending == :stopped and shot.forward == forward and end == Motion.still_at(end.position)
}

expect Settings.standard().rest_speed == 0.0

test "a putt stops sooner with a higher rest speed" {
  (rest_speed, roll, points) = each((0.0, 408, 376), (0.1, 407, 358), (0.5, 386, 287))
  shot = shot_of(putt(3.0), level_green(), resting_at(rest_speed))
  expect stops_at(shot, cm(0, 0, roll, roll)) and shot.path.size == points
}

test "spin about the upright doesn't keep a putt going" {
  shot = shot_of(
    Launch { ..putt(3.0), spin_rpm: each(0.0, 1000.0), axis_degrees: 90.0 },
    level_green(),
    resting_at(0.1),
  )
  expect stops_at(shot, cm(0, 0, 407, 407)) and shot.path.size == 358
  expect end_of(shot).seconds.is_near(3.57, 1e-9)
}

test "on a slope, the upright is straight out of the ground" {
  // About the vertical, this spin would give the ball's surface 0.16 m/s.
  plain = Launch { ..putt(3.0), elevation_degrees: 0.07.atan().to_degrees() }
  top = shot_of(
    Launch { ..plain, spin_rpm: 1000.0, axis_degrees: 90.0 },
    sloping_green(0.07),
    resting_at(0.1),
  )
  expect top.path.size == shot_of(plain, sloping_green(0.07), resting_at(0.1)).path.size
}

test "a putt down a fast green loses its long creep" {
  (rest_speed, roll, points) = each((0.0, 2916, 8837), (0.1, 2845, 7410))
  shot = shot_of(putt(1.0), sloping_green(-0.079), resting_at(rest_speed))
  expect stops_at(shot, cm(0, 0, roll, roll)) and shot.path.size == points
}

test "a trial counts a launch that would have crept until it ran out of steps" {
  (settings, course) = (Settings { ..Settings.standard(), max_steps: 8000 }, sloping_green(-0.079))
  expect trial_of([putt(1.0)], :measured, course, settings).rows[0].verdict == :unfinished

  result = trial_of([putt(1.0)], :measured, course, Settings { ..settings, rest_speed: 0.1 })
  expect result.rows[0].verdict == :counted
  expect result.summary?.forward.baseline == cm(0, 0, 2845, 2845)
  expect result.summary?.forward.design == cm(0, 0, 2845, 2845)
}

test "a ball with no speed still pulls itself back by its spin" {
  spinning = Launch { ..putt(0.0), spin_rpm: 3000.0 }
  shot = shot_of(spinning, level_green(), resting_at(0.1))
  expect stops_at(shot, cm(0, 0, -281, -281)) and shot.path.size == 322
  expect shot_of(spinning, level_green()).path.size == 339
}

test "a ball that would have crept into the cup stays short" {
  whole = shot_of(putt(1.0), green_with_cup(0.516))
  expect whole.ending == :holed and whole.forward.total == 52
  expect stops_at(shot_of(putt(1.0), green_with_cup(0.516), resting_at(0.1)), cm(0, 0, 46, 46))
}

test "a ball that gets to the cup before it creeps is holed" {
  shot = shot_of(putt(1.0), green_with_cup(0.4), resting_at(each(0.0, 0.1)))
  expect shot.ending == :holed and shot.forward.total == 40 and shot.path.size == 63
}

test "both balls of a comparison get the rest speed" {
  course = course_on(driving_range(fairway))
  both = compare(tour_ball(), new_ball(), course, slower_drive, resting_at(0.5))
  expect stops_at(both.baseline, cm(22652, 1955, 1032, 25639))
  expect stops_at(both.design, cm(23255, 1961, 1025, 26241))
  expect both.extra_forward == cm(603, 6, -7, 602)
  expect both.baseline.coverage == :left_in_bounce and both.design.coverage == :left_in_bounce
}

test "a ball in the air isn't at rest, however slow" {
  toss = Launch { ..putt(3.0), elevation_degrees: 85.0 }
  shot = shot_of(toss, level_green(), resting_at(0.5))
  expect stops_at(shot, cm(16, 4, 0, 20)) and shot.path.size == 95 and shot.dents.size == 3
  expect stops_at(shot_of(toss, level_green()), cm(16, 4, 2, 22))
}

test "a ball doesn't come to rest as it turns around on a slope that can't hold it" {
  // The first slope is too steep for the turf's rolling resistance, and the second for its grip.
  turf = each(callers_green, Turf { ..green, grip: 0.05, rolling_resistance: 0.5 })
  course = course_on(driving_range(turf, 0.1))
  shot = shot_of(putt(1.0), course, resting_at(0.5))
  expect shot.ending == :left_map and shot == shot_of(putt(1.0), course)
}

test "a step that holes a creeping ball, or takes it off the map, doesn't stop it" {
  (x, ending) = each((0.0, Ending.holed), (2999.999, :left_map))
  launch = Launch { ..putt(0.3), tee: vec2(x, 0.0) }
  shot = shot_of(launch, green_with_cup(0.055), resting_at(0.5))
  expect shot.ending == ending and shot.path.size == 2
  expect shot == shot_of(launch, green_with_cup(0.055))
}

test "a step that lifts a creeping ball off the ground doesn't stop it" {
  // The crest's radius is 5 mm, and the map ends before the ball is high enough to have a flight.
  // The first step ends on a slope that could hold the ball.
  crest = course_on(survey_of(16, 0.001, fairway, at => -at.x * at.x / 0.01))
  shot = shot_of(putt(0.3), crest, resting_at(0.5))
  expect shot.path[2].stage == :bounce and shot == shot_of(putt(0.3), crest)
  expect comes_to_rest(tour_ball(), crest.ground, shot.path[1].motion, 0.5)
}

test "a ball that's grazing the cup may come to rest inside its rim" {
  shot =
    shot_of(Launch { ..putt(0.45), tee: vec2(0.0, 0.053) }, green_with_cup(0.004), resting_at(0.5))
  expect shot.ending == :stopped
  expect (end_of(shot).motion.position.xy() - vec2(0.004, 0.0)).length() < 0.054
}

test "a ball at just the rest speed isn't creeping yet" {
  speed = shot_of(putt(3.0), level_green()).path[300].motion.velocity.length()
  expect shot_of(putt(3.0), level_green(), resting_at(speed)).path.size == 302
  expect shot_of(putt(3.0), level_green(), resting_at(speed + 1e-9)).path.size == 301
}

test "a rest speed that isn't from 0 to 0.5 is refused" {
  rest_speed = each(-0.01, 0.51, F64.infinity(), F64.nan())
  (settings, course) = (resting_at(rest_speed), level_green())
  expect shot_of(drive, course, settings) fails :bad_settings
  expect compare(tour_ball(), new_ball(), course, drive, settings) fails :bad_settings
  expect trial_of([drive], :measured, course, settings) fails Refusal {
    problem: :bad_settings,
    place: none,
  }
}

expect Problem.bad_settings.message().contains("rest_speed from 0 to 0.5")

// Trims a shot as the lab would by hand. Returns the place of the point where it comes to rest.
fn resting_point(design: Design, course: Course, whole: Shot, rest_speed: F64) -> Int? {
  for i in 1..whole.path.size {
    is_roll_step = whole.path[i - 1].stage == :roll and whole.path[i].stage == :roll
    stays_on_turf = if whole.path.get(i + 1) is some(next) {
      next.stage == :roll
    } else {
      whole.ending is :stopped | :out_of_steps
    }

    Motion { position, velocity, spin } = whole.path[i].motion
    Surface { slope, turf, .. } = course.ground.surface_at(position.xy())
    upright = vec3(-slope.x, -slope.y, 1.0) / slope.length().hypot(1.0)
    surface_speed = (spin - upright * spin.dot(upright)).length() * design.diameter / 2.0
    is_creeping = max(velocity.length(), surface_speed) < rest_speed
    is_held = slope.length() <= min(turf.grip, turf.rolling_resistance)
    if is_roll_step and stays_on_turf and is_creeping and is_held { return i }
  }

  none
}

test "a rest speed gives the shot that the lab would get by trimming its path" (seed: u32) {
  var rng = random.new(seed)
  (design, conditions) = (random_design(edit rng), random_conditions(edit rng))
  (ball, cupless) = (Ball.new(design), Course.new(conditions))
  (launch, rest_speed) = (random_launch(edit rng, cupless), between(edit rng, 0.0, 0.5))
  settings = Settings { time_step: between(edit rng, 0.005, 0.05), max_steps: 1000 }

  // Half of the courses have a cup, somewhere on the ball's way.
  way = play(ball, cupless, launch, settings).path
  cup = cupless.ground.nearest(way[rng.below(way.size)].motion.position.xy())
  course = if rng.below(2) == 0 { cupless } else { Course.new(Conditions { ..conditions, cup }) }

  whole = play(ball, course, launch, settings)
  shot = play(ball, course, launch, Settings { ..settings, rest_speed })
  at = resting_point(design, course, whole, rest_speed) else {
    expect shot == whole
    return
  }

  rest = Point { ..whole.path[at], motion: Motion.still_at(whole.path[at].motion.position) }
  expect shot.ending == :stopped and shot.path == whole.path[..at] + [rest]
  expect shot.dents == whole.dents[..shot.dents.size]
  check_resting_place(course, shot)
}
