// Plays random shots over random hills, and checks what holds of any path: where it is, how it
// ends, its energy, its flows and its dents. A rule that has a file of its own is tested there.

import math { pi }
import random
import vectors { vec3 }
import /rollout { Shot, play }
import /model/ball { Air, Ball, Design }
import /model/bounce { Dent }
import /model/course { Course }
import /model/ground { Survey }
import /model/motion { Motion }
import /model/numbers { Vector }
import /model/points { Point }
import /model/samples { between, course_on, energy, tour_ball, tour_design }
import /model/settings { Settings }
import ./checks { check_resting_place }
import ./random_shots {
  random_conditions, random_design, random_launch, random_survey, skimming_launch,
}

// A ball that doesn't stop has to get to the edge of the map, which is 20 cells from its middle.
fn check_ending(course: Course, shot: Shot) {
  if shot.ending == :stopped {
    check_resting_place(course, shot)
  } else {
    end = shot.path[shot.path.size - 1].motion.position.xy()
    expect shot.ending == :left_map
    expect end.max_abs_component().is_near(20.0 * course.ground.spacing, 1e-6)
  }
}

// Joins two points in the air by a cubic, and returns its heights above the ground between them.
fn heights_between(course: Course, from: Point, to: Point) -> List<F64> {
  chord = to.motion.position - from.motion.position
  seconds = to.seconds - from.seconds
  (early, late) = (from.motion.velocity * seconds - chord, chord - to.motion.velocity * seconds)
  List.filled_by(15, i => {
    t = F64(i + 1) / 16.0
    course.clearance(from.motion.position + chord * t + early.mix(late, t) * (t * (1.0 - t)))
  })
}

fn check_way_between(course: Course, from: Point, to: Point) {
  for height in heights_between(course, from, to) { expect height > -1e-4 }
}

// A ball that goes from a roll to a hop is above the ground at its next point, or on the way there
// if the hop is shorter than a step.
fn check_lift_offs(course: Course, path: [Point]) {
  for i in 2..path.size {
    if path[i - 2].stage == :roll and path[i - 1].stage != :roll {
      expect path[i].seconds > path[i - 1].seconds
      expect course.clearance(path[i].motion.position) > 0.0
        or heights_between(course, path[i - 1], path[i]).any(height => height > 0.0)
    }
  }
}

fn check_calm_shot(seed: u32) {
  var rng = random.new(seed)
  course = course_on(random_survey(edit rng))
  shot = play(tour_ball(), course, random_launch(edit rng, course), Settings.standard())
  check_ending(course, shot)
  check_lift_offs(course, shot.path)

  for i in 1..shot.path.size {
    (before, point) = (shot.path[i - 1], shot.path[i])
    expect point.seconds >= before.seconds
    expect course.clearance(point.motion.position) >= 0.0
    expect energy(tour_design(), point.motion) <= energy(tour_design(), before.motion) + 1e-6
    if point.stage == :roll {
      expect course.clearance(point.motion.position) == 0.0
    } else {
      check_way_between(course, before, point)
    }
  }
}

test "a ball stays above the ground, gains no energy from it, and stops where it can" (seed: u32) {
  check_calm_shot(seed)
}

// These two once crept toward a slope that could hold them, until they ran out of steps.
test "a ball that's spinning like a top comes to rest" { check_calm_shot(each(12_705, 270_063)) }

test "a ball that skims the hills doesn't cut into them, whatever the time step" (seed: u32) {
  var rng = random.new(seed)
  course = course_on(random_survey(edit rng))
  for _ in 0..40 {
    settings = Settings { time_step: between(edit rng, 0.005, 0.05), max_steps: 4 }
    path = play(tour_ball(), course, skimming_launch(edit rng, course), settings).path
    check_lift_offs(course, path)
    for i in 1..path.size {
      if path[i].stage != :roll { check_way_between(course, path[i - 1], path[i]) }
    }
  }
}

// Works out a point's flow from the lab's own numbers, and checks its mark against that.
fn check_flow(design: Design, air: Air, course: Course, point: Point) {
  flow = point.flow else {
    expect point.stage == :roll and not point.is_unmeasured
    return
  }

  Motion { position, velocity, spin } = point.motion
  through_air = velocity - course.wind_at(position)
  reynolds = through_air.length() * design.diameter / (air.viscosity / air.density)
  spin_ratio =
    spin.cross(through_air).length() * design.diameter / 2.0 / through_air.length_squared()
  expect point.stage != :roll
  expect flow.reynolds.is_near(reynolds, 1e-6)
    and flow.spin_ratio.is_near(spin_ratio, 1e-9 * (1.0 + spin_ratio))
  if not (40e3 <= reynolds <= 240e3 and 0.02 <= spin_ratio <= 1.0) { expect point.is_unmeasured }
}

// Takes the turf straight from the survey, and the slope from the heights around the landing.
fn check_dent(design: Design, survey: Survey, course: Course, dent: Dent, velocity: Vector) {
  cell = (dent.position.xy() - survey.origin) / survey.spacing
  (column, row) = (cell.x.floor().to_int_clamped(0, 39), cell.y.floor().to_int_clamped(0, 39))
  turf = survey.turfs[survey.turf_map[row * 40 + column]]

  normal = vec3(
    course.clearance(dent.position + vec3(1e-7, 0.0, 0.0)),
    course.clearance(dent.position + vec3(0.0, 1e-7, 0.0)),
    1e-7,
  ).normalize_or_zero()

  sinking = dent.depth * (pi * design.diameter * turf.firmness / design.mass).sqrt()
  expect sinking.is_near(max(-velocity.dot(normal), 0.0), 1e-3)
}

test "with any ball, air and wind, flows and dents are right, and turf gives no energy" (
  seed: u32,
) {
  var rng = random.new(seed)
  (design, conditions) = (random_design(edit rng), random_conditions(edit rng))
  course = Course.new(conditions)
  shot = play(Ball.new(design), course, random_launch(edit rng, course), Settings.standard())
  check_ending(course, shot)
  check_lift_offs(course, shot.path)

  for point in shot.path {
    check_flow(design, conditions.air, course, point)
    expect course.clearance(point.motion.position) >= 0.0
  }

  var landings = 0
  for i in 1..shot.path.size {
    (before, point) = (shot.path[i - 1], shot.path[i])
    is_on_turf = point.stage == :roll or point.seconds == before.seconds
    if is_on_turf {
      expect energy(design, point.motion) <= energy(design, before.motion) + 1e-9
    }

    // A ball makes a dent as it lands, or as it's struck down.
    if shot.dents.get(landings) is some(dent)
        and dent.position == before.motion.position
        and (before.stage != :roll or i == 1) {
      check_dent(design, conditions.ground, course, dent, before.motion.velocity)
      landings += 1
    }
  }

  expect landings == shot.dents.size
}
