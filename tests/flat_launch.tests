// Strikes balls nearly along a slope, and checks that only those that would stay in the grass roll.

import random
import vectors { vec2, vec3 }
import /rollout { play }
import /model/ball { Ball }
import /model/bounce { bounce }
import /model/course { Course, WindLayer }
import /model/ground { Survey }
import /model/launch { Launch, direction }
import /model/samples {
  between, cm, course_on, drive, fairway, from_ground, ledge, plane, putt, survey_of, tour_ball,
}
import /model/settings { Settings }
import ./checks { would_rise }
import ./playing { shot_of }
import ./random_shots { random_conditions, random_design, skimming_launch }

test "a ball doesn't start to roll if it would have risen out of the grass" (seed: u32) {
  var rng = random.new(seed)
  slope = between(edit rng, -0.05, 0.05)
  course = course_on(plane(fairway, slope))
  speed = between(edit rng, 2.0, 82.0)
  launch = Launch {
    ..drive,
    tee_height: max(between(edit rng, -2e-4, 1e-4), 0.0),
    speed,
    elevation_degrees: (slope.atan() + between(edit rng, -0.15, 0.4) / speed).to_degrees(),
    spin_rpm: between(edit rng, -1000.0, 6000.0),
  }

  ball = tour_ball()
  path = play(ball, course, launch, Settings { ..Settings.standard(), max_steps: 50 }).path
  if path.first_where(point => point.stage == :roll) is some(rolling) {
    expect not would_rise(ball, course, rolling.motion, 0.006)
  }

  struck = launch.motion(course.ground)
  if would_rise(ball, course, struck, 0.006) { expect path[0].stage == :flight }

  // A fast ball's lift soon fades, so it may fly and yet stay low.
  if speed < 30.0 and launch.tee_height == 0.0 and not would_rise(ball, course, struck, 0.0041) {
    expect path[0].stage == :roll
  }
}

// Checks a flight to 5 cm, and the total to 1% of that from a tee a thousandth of a millimeter
// high.
fn check_flies(course: Course, launch: Launch, flight: Int) {
  forward = shot_of(launch, course).forward
  teed = shot_of(Launch { ..launch, tee_height: 1e-6 }, course).forward
  expect (forward.flight - flight).abs() <= 5
  expect (forward.total - teed.total).abs() * 100 <= teed.total
}

// The small caller's heights.
fn gentle_hills() -> Survey {
  heights = List.filled_by(91 * 25, i => {
    (x, y) = (F64(i % 91 * 5 - 10), F64(i / 91 * 5 - 60))
    -0.01 * x + 0.3 * (x / 25.0).sin() + 0.005 * y
  })

  Survey { ..plane(fairway), origin: vec2(-10.0, -60.0), spacing: 5.0, columns: 91, heights }
}

fn along_crest(speed: F64) -> Launch {
  Launch { ..from_ground(speed, -0.59, 2700.0), tee: vec2(40.0, 0.0) }
}

test "a flat shot from a gentle crest flies, as it does from the lowest tee" {
  (speed, flight) = each((53.0, 3562), (52.0, 2734))
  check_flies(course_on(gentle_hills()), along_crest(speed), flight)
}

test "a flat shot that would rise under a millimeter from that crest rolls" {
  expect shot_of(along_crest(50.0), course_on(gentle_hills())).forward == cm(0, 0, 4979, 4979)
}

test "a ball that's struck on a lip has a flight" {
  check_flies(course_on(ledge(1.0, 1.0)), Launch { ..putt(40.0), tee: vec2(-0.33, 0.0) }, 1825)
}

test "a flat drive whose lift bears it at first still flies, though it stays low" {
  shot = shot_of(from_ground(54.5, 0.0, 2700.0))
  expect shot.forward == cm(1068, 0, 4921, 5989)
}

test "layers of wind that are all calm don't give a ball a flight" {
  // Its lift would bear it, but the ground curves up to meet it within a step.
  bowl = survey_of(40, 10.0, fairway, at => at.x * at.x / 60.0)
  layers = [0.0, 1e-4].map(height => WindLayer { height, velocity: vec3(0.0, 0.0, 0.0) })
  launch = from_ground(70.0, 0.2, 2700.0)
  expect shot_of(launch, course_on(bowl, layers)) == shot_of(launch, course_on(bowl))
}

test "a drive that's struck flat from the ground is carried up by its lift" {
  thin = Launch { ..drive, tee_height: 0.0, elevation_degrees: each(0.0, 0.2) }
  expect shot_of(thin).forward.flight > 16_000
  expect shot_of(thin).forward == shot_of(Launch { ..thin, tee_height: 1e-9 }).forward
}

test "a drive that just brushes the grass is carried up again" {
  forward = shot_of(Launch { ..drive, tee_height: 1e-4, elevation_degrees: -0.05 }).forward
  expect forward.flight < 100 and forward.bounce > 16_000
}

test "a flat drive rolls if the ground curves up faster than its lift can take it" {
  bowl = survey_of(40, 10.0, fairway, at => at.x * at.x / 500.0)
  shot = shot_of(Launch { ..drive, tee_height: 0.0, elevation_degrees: 0.0 }, course_on(bowl))
  expect shot.path.all(point => point.stage == :roll) and shot.ending == :stopped
}

test "a ball that's struck along any ground, or lands on it, flies if it would rise 6 mm" (
  seed: u32,
) {
  var rng = random.new(seed)
  (ball, course) = (Ball.new(random_design(edit rng)), Course.new(random_conditions(edit rng)))
  for _ in 0..20 {
    skimming = skimming_launch(edit rng, course)
    surface = course.ground.surface_at(skimming.tee)
    slope = surface.slope.dot(direction(skimming.aim_degrees))
    elevation = slope.atan() + between(edit rng, 0.0, 0.4) / skimming.speed
    launch = Launch { ..skimming, tee_height: 0.0, elevation_degrees: elevation.to_degrees() }
    settings = Settings { time_step: between(edit rng, 0.005, 0.05), max_steps: 10 }
    path = play(ball, course, launch, settings).path
    if would_rise(ball, course, launch.motion(course.ground), 0.006) {
      expect path[0].stage == :flight
    }

    // The same goes for the hop after a landing, if the ball isn't plugged.
    at = path.find_where(point => point.stage != :flight) else continue
    if at == 0 { continue }
    landing = path[at - 1].motion
    after = bounce(ball, course.ground.surface_at(landing.position.xy()), landing, 0)
    if not after.is_grounded and would_rise(ball, course, after.motion, 0.006) {
      expect path[at].stage == :bounce
    }
  }
}
