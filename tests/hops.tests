// Plays shots down slopes and with the wind, where a ball could skip on for as long as they last.

import random
import vectors { vec3 }
import /rollout { Shot, play }
import /model/ball { Ball }
import /model/course { WindLayer }
import /model/ground { Turf }
import /model/launch { Launch, direction }
import /model/numbers { Vector }
import /model/samples {
  between, callers_green, cm, course_on, driving_range, eight_iron, fairway, from_ground,
  odd_design, putt, slower_drive, survey_of, tour_design,
}
import /model/settings { Settings }
import ./playing { shot_of }

fn soft_chip(speed: F64) -> Shot {
  soft_slope = course_on(driving_range(Turf { ..fairway, firmness: 1e5 }, -0.1))
  shot_of(from_ground(speed, 8.0, 1000.0), soft_slope)
}

test "a chip down a soft slope stops" {
  shot = soft_chip(12.0)
  expect shot.ending == :stopped and shot.forward.flight == 704
  expect 2500 <= shot.forward.total <= 6000
}

test "a slightly harder chip down a soft slope goes only slightly further" {
  expect (soft_chip(7.5).forward.total - soft_chip(7.0).forward.total).abs() <= 600
}

test "a drive stops, downhill and downwind" {
  (slope, tailwind, flight) = each((-0.1, 9.0, 29169), (-0.05, 12.0, 27388), (0.0, 18.0, 24644))
  wind = [WindLayer { height: 0.0, velocity: vec3(tailwind, 0.0, 0.0) }]
  shot = shot_of(slower_drive, course_on(driving_range(fairway, slope), wind))
  expect shot.ending == :stopped and shot.forward.flight == flight and shot.forward.total < 50_000
}

test "hops that die away by themselves aren't cut short" {
  // The flat drives land 19 and 21 times.
  (turf, launch, forward) = each(
    (fairway, slower_drive, cm(22652, 1955, 1041, 25648)),
    (callers_green, eight_iron, cm(14544, 77, 77, 14698)),
    (fairway, from_ground(70.0, 0.0, 2700.0), cm(14404, 9214, 1921, 25539)),
    (fairway, from_ground(70.0, -0.3, 2700.0), cm(0, 22821, 1937, 24758)),
  )

  expect shot_of(launch, course_on(driving_range(turf))).forward == forward
}

test "a drive that would skip 26 times loses under 1% of its distance" {
  total = shot_of(from_ground(55.0, 0.0, 2700.0), course_on(driving_range(fairway))).forward.total
  expect 20_226 - 202 < total < 20_226
}

test "a ball that has rolled bounces as if it had never hopped" {
  // It skips until its hops run out, and then rolls off a cliff at x = 20.
  lively = Turf { firmness: 1e30, restitution: 1.0, grip: 0.4, rolling_resistance: 0.0, drag: 0.0 }
  cliff = survey_of(80, 1.0, lively, at => if at.x <= 20.0 { 5.0 } else { 0.0 })
  shot = shot_of(from_ground(6.0, 8.0), course_on(cliff))
  expect shot.dents.count(dent => dent.position.x < 19.0) == 23

  below = shot.dents.filter(dent => dent.position.x > 21.0)
  expect below[1].speed > 0.8 * below[0].speed > 7.0
}

test "a ball that's dropped on perfectly lively ground lands 23 times, and stops" {
  lively = course_on(driving_range(Turf { ..fairway, firmness: 1e30, restitution: 1.0 }))
  shot = shot_of(Launch { ..putt(0.0), tee_height: 1.0 }, lively)
  expect shot.dents.size == 23 and shot.ending == :stopped and shot.forward == cm(0, 0, 0, 0)

  // Only the air slows it, until the limit on its rebounds falls below them.
  for (landing, speed) in [(1, 4.41), (11, 4.11), (12, 3.85), (13, 3.22), (23, 0.52)] {
    expect shot.dents[landing - 1].speed.is_near(speed, 0.01)
  }
}

fn check_hops_die_away(seed: u32) {
  var rng = random.new(seed)
  turf = Turf {
    firmness: 10.0.pow(between(edit rng, 4.0, [7.0, 30.0][rng.below(2)])),
    restitution: between(edit rng, -0.1, 1.2).clamp(0.0, 1.0),
    grip: between(edit rng, 0.05, 1.0),
    rolling_resistance: between(edit rng, 0.05, 0.5),
    drag: between(edit rng, 0.01, 0.1),
  }

  steepness = min(turf.grip, turf.rolling_resistance) * rng.float()
  slope = direction(between(edit rng, 0.0, 360.0)) * steepness
  gale = direction(between(edit rng, 0.0, 360.0)) * between(edit rng, 0.0, 80.0)
  wind = [WindLayer { height: 0.0, velocity: Vector.of(gale, between(edit rng, -3.0, 3.0)) }]
  course = course_on(survey_of(2, 1e6, turf, place => place.dot(slope)), wind)
  launch = from_ground(
    between(edit rng, 1.0, 80.0),
    between(edit rng, -10.0, 45.0),
    between(edit rng, -3000.0, 10_000.0),
  )

  ball = Ball.new([tour_design(), odd_design()][rng.below(2)])
  shot = play(ball, course, launch, Settings { time_step: 0.05, max_steps: 100_000 })
  expect shot.dents.size <= 23

  // Air that leaves the slope at 19 m/s can bear the lighter ball's weight, so it needn't land.
  if wind[0].velocity.dot(course.ground.surface_at(launch.tee).normal()) > 19.0 { return }
  expect shot.path[shot.path.size - 1].stage == :roll

  // A roll down a slope that can barely hold the ball may outlast the steps.
  if steepness < 0.9 * min(turf.grip, turf.rolling_resistance) { expect shot.ending == :stopped }
}

test "hops die away on any even slope that the turf can hold, in any steady wind" (seed: u32) {
  check_hops_die_away(seed)
}

// The wind nearly bears this one's weight, so each of its hops is 3 km long.
test "a ball that glides between its landings still gets to roll" { check_hops_die_away(10_495) }
