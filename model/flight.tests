import math { pi }
import random
import ./ball { Design }
import ./course { WindLayer }
import ./numbers { Vector }
import ./samples {
  between, constant, constant_ball, course_on, either_design, fairway, is_close, plane, survey_of,
  tour_ball, tour_design,
}

const backspin: Vector = vec3(0.0, -300.0, 0.0)

fn thrown(velocity: Vector, height: F64 = 0.0) -> Motion {
  Motion { position: vec3(0.0, 0.0, height), velocity, spin: backspin }
}

// Flies until the ball comes down or `steps` have been taken, and returns it all as one step.
fn fly_on(ball: Ball, course: Course, from: Motion, steps: Int = 9999) -> AirStep {
  flows = FlowRange.at(load_on(ball, course, from).flow)
  var whole = AirStep { motion: from, seconds: 0.0, flows }
  for _ in 0..steps {
    step = fly(ball, course, whole.motion, 0.01)
    whole = AirStep { ..step, seconds: whole.seconds + step.seconds }
    if step.arrival != :in_air { break }
  }

  whole
}

test "with no lift or drag, a ball follows a parabola to a sloping plane" {
  slope = each(-0.2, 0.0, 0.3)
  course = course_on(plane(fairway, slope))
  end = fly_on(constant_ball(0.0, 0.0), course, thrown(vec3(30.0, 5.0, 20.0)))

  seconds = 2.0 * (20.0 - 30.0 * slope) / gravity
  expect end.arrival == :landed and end.seconds.is_near(seconds, 1e-9)
  expect is_close(end.motion.position, vec3(30.0, 5.0, 30.0 * slope) * seconds, 1e-8)
}

test "a dropped ball nears its terminal speed as theory says" {
  mass = each(0.0459, 1e-6, 1e-8)  // A plain step would be unstable for the lightest.
  ball = Ball.new(Design { ..tour_design(), mass, lift: constant(0.0), drag: constant(0.5) })
  end = fly_on(ball, course_on(plane(fairway)), thrown(vec3(0.0, 0.0, -1e-9), 2000.0), 3000)

  terminal = (mass * gravity / (0.5 * 1.225 * 0.5 * pi * 0.02135 * 0.02135)).sqrt()
  expected = terminal * (gravity * end.seconds / terminal).tanh()
  expect end.motion.velocity.z.is_near(-expected, 1e-7)
}

test "a very light ball that's let go falls, and isn't flung upward" {
  ball = Ball.new(Design { ..tour_design(), mass: 1e-8 })
  step = fly(ball, course_on(plane(fairway)), Motion.still_at(vec3(0.0, 0.0, 1.0)), 0.01)
  expect -0.1 < step.motion.velocity.z < 0.0
}

test "drag never speeds a ball up, however light it is and however it starts" (seed: u32) {
  var rng = random.new(seed)
  mass = 10.0.pow(between(edit rng, -12.0, -1.0))
  ball = Ball.new(Design { ..tour_design(), mass, lift: constant(0.0) })
  velocity = vec3(between(edit rng, -1.0, 1.0), 0.0, between(edit rng, -1.0, 1.0))
  (course, max_seconds) = (course_on(plane(fairway)), between(edit rng, 0.001, 0.05))

  var from = thrown(velocity * 10.0.pow(between(edit rng, -6.0, 2.0)), 500.0)
  for _ in 0..20 {
    step = fly(ball, course, from, max_seconds)
    expect step.motion.velocity.length() <= from.velocity.length() + gravity * step.seconds
    from = step.motion
  }
}

test "spin fades by the same share for each meter flown" {
  design = either_design()
  end = fly_on(Ball.new(design), course_on(plane(fairway)), Motion {
    ..thrown(vec3(0.0, 0.0, -40.0), 200.0),
    spin: vec3(0.0, 0.0, 300.0),
  })

  radii = 200.0 / (design.diameter / 2.0)
  expect end.motion.spin.z.is_near(300.0 * (-design.spin_decay * radii).exp(), 1e-6)
}

test "a spin that fades within a step doesn't turn around or grow" {
  ball = Ball.new(Design { ..tour_design(), spin_decay: 1.0 })
  step = fly(ball, course_on(plane(fairway)), thrown(vec3(60.0, 0.0, 15.0)), 0.01)
  expect -300.0 < step.motion.spin.y < 0.0
}

test "a very light ball is carried off at the wind's speed" {
  ball = Ball.new(Design { ..tour_design(), mass: 1e-7, lift: constant(0.0), drag: constant(0.5) })
  course = course_on(plane(fairway), [WindLayer { height: 0.0, velocity: vec3(9.0, 0.0, 0.0) }])
  end = fly_on(ball, course, thrown(vec3(-9.0, 0.0, 0.0), 50.0), 3000)
  expect end.motion.velocity.x.is_near(9.0, 1e-3)
}

test "a flight in a steady wind is a calm one that's carried along" {
  wind = vec3(-6.0, 4.0, 0.0)
  launch = vec3(60.0, 0.0, 15.0)
  windy_course = course_on(plane(fairway), [WindLayer { height: 0.0, velocity: wind }])
  windy = fly_on(tour_ball(), windy_course, thrown(launch))
  still = fly_on(tour_ball(), course_on(plane(fairway)), thrown(launch - wind))
  expect is_close(windy.motion.position, still.motion.position + wind * still.seconds, 1e-7)
}

test "a hop that's shorter than a step still lands where it should" {
  course = course_on(plane(fairway))
  end = fly(constant_ball(0.0, 0.0), course, thrown(vec3(1.0, 0.0, 0.01)), 0.01)
  expect end.arrival == :landed and end.seconds.is_near(0.02 / gravity, 1e-12)
}

test "a flight stops at the edge of the map" {
  course = course_on(survey_of(2, 50.0, fairway, _ => 0.0))
  end = fly_on(tour_ball(), course, thrown(vec3(60.0, 0.0, 15.0)))
  expect end.arrival == :at_edge and end.motion.position.x.is_near(50.0, 1e-9)
  expect end.motion.position.z > 5.0
}

test "a step says if any part of it was outside the tables" {
  // The tables begin at 13.76 m/s, and this ball slows by about 0.11 m/s in a step.
  (speed, is_measured) = each((13.9, true), (13.8, false), (13.7, false))
  step = fly(tour_ball(), course_on(plane(fairway)), thrown(vec3(0.0, 0.0, speed)), 0.01)
  expect tour_ball().is_measured_over(step.flows) == is_measured
}

test "a speed that overflows is reported" {
  expect fly(
    tour_ball(),
    course_on(plane(fairway)),
    thrown(vec3(1e200, 0.0, 1.0)),
    0.01,
  ) fails :overflow
}
