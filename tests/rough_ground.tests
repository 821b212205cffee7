// Plays random shots over random hills, and checks each path against the rules in NOTES.md.

import math { pi }
import random
import vectors { vec3 }
import /rollout { Shot, play }
import /model/ball { Air, Ball, Design }
import /model/bounce { Dent }
import /model/course { Course }
import /model/flight { load_on }
import /model/ground { Survey }
import /model/motion { Motion }
import /model/numbers { Vector }
import /model/path { Point, Settings, Stage, follow }
import /model/samples { between, constant, course_on, energy, tour_ball, tour_design }
import /model/tables { Measurements }
import ./checks { check_resting_place }
import ./random_shots {
  random_conditions, random_design, random_launch, random_survey, skimming_launch,
}

// A ball that doesn't stop has to get to the edge of the map, which is 20 cells from its middle.
fn check_ending(course: Course, shot: Shot) {
  if shot.ending == :stopped {
    check_resting_place(course, shot)
  } else {
    end = shot.path[shot.path.size - 1].motion.position.xy()
    expect shot.ending == :left_map
    expect end.max_abs_component().is_near(20.0 * course.ground.spacing, 1e-6)
  }
}

// Joins two points in the air by a cubic, and returns its heights above the ground between them.
fn heights_between(course: Course, from: Point, to: Point) -> List<F64> {
  chord = to.motion.position - from.motion.position
  seconds = to.seconds - from.seconds
  (early, late) = (from.motion.velocity * seconds - chord, chord - to.motion.velocity * seconds)
  List.filled_by(15, i => {
    t = F64(i + 1) / 16.0
    course.clearance(from.motion.position + chord * t + early.mix(late, t) * (t * (1.0 - t)))
  })
}

fn check_way_between(course: Course, from: Point, to: Point) {
  for height in heights_between(course, from, to) { expect height > -1e-4 }
}

// A ball that goes from a roll to a hop is above the ground at its next point, or on the way there
// if the hop is shorter than a step.
fn check_lift_offs(course: Course, path: [Point]) {
  for i in 2..path.size {
    if path[i - 2].stage == :roll and path[i - 1].stage != :roll {
      expect path[i].seconds > path[i - 1].seconds
      expect course.clearance(path[i].motion.position) > 0.0
        or heights_between(course, path[i - 1], path[i]).any(height => height > 0.0)
    }
  }
}

fn check_calm_shot(seed: u32) {
  var rng = random.new(seed)
  course = course_on(random_survey(edit rng))
  shot = play(tour_ball(), course, random_launch(edit rng, course), Settings.standard())
  check_ending(course, shot)
  check_lift_offs(course, shot.path)

  for i in 1..shot.path.size {
    (before, point) = (shot.path[i - 1], shot.path[i])
    expect point.seconds >= before.seconds
    expect course.clearance(point.motion.position) >= 0.0
    expect energy(tour_design(), point.motion) <= energy(tour_design(), before.motion) + 1e-6
    if point.stage == :roll {
      expect course.clearance(point.motion.position) == 0.0
    } else {
      check_way_between(course, before, point)
    }
  }
}

test "a ball stays above the ground, gains no energy from it, and stops where it can" (seed: u32) {
  check_calm_shot(seed)
}

// These two once crept toward a slope that could hold them, until they ran out of steps.
test "a ball that's spinning like a top comes to rest" { check_calm_shot(each(12_705, 270_063)) }

test "a ball that skims the hills doesn't cut into them, whatever the time step" (seed: u32) {
  var rng = random.new(seed)
  course = course_on(random_survey(edit rng))
  for _ in 0..40 {
    settings = Settings { time_step: between(edit rng, 0.005, 0.05), max_steps: 4 }
    path = play(tour_ball(), course, skimming_launch(edit rng, course), settings).path
    check_lift_offs(course, path)
    for i in 1..path.size {
      if path[i].stage != :roll { check_way_between(course, path[i - 1], path[i]) }
    }
  }
}

// Only gravity and the air can turn a ball toward the ground. This allows 2 cm/s more in a step.
fn check_never_pulled_down(ball: Ball, course: Course, path: [Point]) {
  for i in 1..path.size {
    (from, to) = (path[i - 1], path[i])
    if from.stage != :roll or to.stage != :roll { continue }
    upright =
      course.ground.surface_at(from.motion.position.mix(to.motion.position, 0.5).xy()).normal()
    air = load_on(ball, course, from.motion).acceleration
    pressing = 9.80665 * upright.z + max(-air.dot(upright), 0.0)
    turn = (from.motion.velocity - to.motion.velocity).dot(upright)
    expect turn <= pressing * (to.seconds - from.seconds) + 0.02
  }
}

test "the ground never pulls a ball down, whatever its shape and the time step" (seed: u32) {
  var rng = random.new(seed)
  (ball, course) = (Ball.new(random_design(edit rng)), Course.new(random_conditions(edit rng)))
  for launch in [random_launch(edit rng, course), skimming_launch(edit rng, course)] {
    settings = Settings { time_step: between(edit rng, 0.005, 0.05), max_steps: 2000 }
    check_never_pulled_down(ball, course, play(ball, course, launch, settings).path)
  }
}

// Works out a point's flow from the lab's own numbers, and checks its mark against that.
fn check_flow(design: Design, air: Air, course: Course, point: Point) {
  flow = point.flow else {
    expect point.stage == :roll and not point.is_unmeasured
    return
  }

  Motion { position, velocity, spin } = point.motion
  through_air = velocity - course.wind_at(position)
  reynolds = through_air.length() * design.diameter / (air.viscosity / air.density)
  spin_ratio =
    spin.cross(through_air).length() * design.diameter / 2.0 / through_air.length_squared()
  expect point.stage != :roll
  expect flow.reynolds.is_near(reynolds, 1e-6)
    and flow.spin_ratio.is_near(spin_ratio, 1e-9 * (1.0 + spin_ratio))
  if not (40e3 <= reynolds <= 240e3 and 0.02 <= spin_ratio <= 1.0) { expect point.is_unmeasured }
}

// Takes the turf straight from the survey, and the slope from the heights around the landing.
fn check_dent(design: Design, survey: Survey, course: Course, dent: Dent, velocity: Vector) {
  cell = (dent.position.xy() - survey.origin) / survey.spacing
  (column, row) = (cell.x.floor().to_int_clamped(0, 39), cell.y.floor().to_int_clamped(0, 39))
  turf = survey.turfs[survey.turf_map[row * 40 + column]]

  normal = vec3(
    course.clearance(dent.position + vec3(1e-7, 0.0, 0.0)),
    course.clearance(dent.position + vec3(0.0, 1e-7, 0.0)),
    1e-7,
  ).normalize_or_zero()

  sinking = dent.depth * (pi * design.diameter * turf.firmness / design.mass).sqrt()
  expect sinking.is_near(max(-velocity.dot(normal), 0.0), 1e-3)
}

test "with any ball, air and wind, flows and dents are right, and turf gives no energy" (
  seed: u32,
) {
  var rng = random.new(seed)
  (design, conditions) = (random_design(edit rng), random_conditions(edit rng))
  course = Course.new(conditions)
  shot = play(Ball.new(design), course, random_launch(edit rng, course), Settings.standard())
  check_ending(course, shot)
  check_lift_offs(course, shot.path)

  for point in shot.path {
    check_flow(design, conditions.air, course, point)
    expect course.clearance(point.motion.position) >= 0.0
  }

  var landings = 0
  for i in 1..shot.path.size {
    (before, point) = (shot.path[i - 1], shot.path[i])
    is_on_turf = point.stage == :roll or point.seconds == before.seconds
    if is_on_turf {
      expect energy(design, point.motion) <= energy(design, before.motion) + 1e-9
    }

    // A ball makes a dent as it lands, or as it's struck down.
    if shot.dents.get(landings) is some(dent)
        and dent.position == before.motion.position
        and (before.stage != :roll or i == 1) {
      check_dent(design, conditions.ground, course, dent, before.motion.velocity)
      landings += 1
    }
  }

  expect landings == shot.dents.size
}

// The drag is the same everywhere, so the table's edges change a shot's marks but not its path.
fn ball_measured_over(edges: [F64; 4]) -> Ball {
  drag = Measurements { ..constant(0.3), reynolds: edges[..2], spin_ratios: edges[2..] }
  Ball.new(Design { ..tour_design(), lift: constant(0.2), drag })
}

test "a stage's range is the very smallest table that leaves it unmarked" (seed: u32) {
  var rng = random.new(seed)
  course = Course.new(random_conditions(edit rng))
  launch = random_launch(edit rng, course)
  settings = Settings { time_step: between(edit rng, 0.005, 0.05), max_steps: 200 }
  wide = follow(ball_measured_over([0.0, 1e9, 0.0, 1e9]), course, launch, settings)

  for (stage, range) in [(Stage.flight, wide.ranges.flight), (Stage.bounce, wide.ranges.hops)] {
    flows = range else {
      expect wide.points.all(point => point.stage != stage)
      continue
    }

    (least, greatest) = (flows.least, flows.greatest)
    exact = [least.reynolds, greatest.reynolds, least.spin_ratio, greatest.spin_ratio]

    // The first four tables each have one edge moved in by the least that it can be.
    for moved in 0..5 {
      var edges = copy exact
      if moved < 4 {
        edges[moved] = edges[moved].nextafter([1e99, -1.0][moved % 2])
      }

      // An axis has to rise, so a range that has no width gets room on its other side.
      for low in [0, 2] {
        if edges[low] >= edges[low + 1] {
          if moved == low + 1 { edges[low] = 0.0 } else { edges[low + 1] = 1e99 }
        }
      }

      points = follow(ball_measured_over(edges), course, launch, settings).points
      expect points.any(point => point.stage == stage and point.is_unmeasured) == (moved < 4)
    }
  }
}
