import vectors { vec2 }
import ./ball { Design }
import ./ground { Survey, Turf }
import ./samples {
  either_design, energy, green, is_close, odd_design, plane, survey_of, tour_ball, tour_design,
}

// Starts a ball at (0, 0), along x. It's either rolling already, or has no spin. Returns the step
// that ends its roll, or the one after `seconds`.
fn roll_on(
  survey: Survey,
  speed: F64,
  is_rolling: Bool = true,
  seconds: Int = 60,
  design: Design = tour_design(),
) -> RollStep {
  (ball, ground) = (Ball.new(design), Ground.new(survey))
  surface = ground.surface_at(vec2(0.0, 0.0))
  velocity = vec3(1.0, 0.0, surface.slope.x).normalize_or_zero() * speed
  spin = if is_rolling { surface.normal().cross(velocity) / ball.radius } else { Vector.zero() }

  var motion = Motion { position: vec3(0.0, 0.0, surface.height), velocity, spin }
  for _ in 0..seconds * 100 {
    step = roll(ball, ground, motion, 0.01)
    expect energy(design, step.motion) <= energy(design, motion) + 1e-9
    if step.progress != :rolling { return step }
    motion = step.motion
  }

  RollStep { motion, seconds: 0.01, progress: :rolling }
}

test "a putt up or down a plane goes as far as its energy lasts" {
  (design, slope) = (either_design(), each(-0.05, 0.0, 0.05))
  end = roll_on(plane(green, slope), 1.83, design: design)
  expected = (1.0 + design.inertia) * 1.83 * 1.83 / (2.0 * gravity * (0.08 + slope))
  expect end.progress == :at_rest and end.motion.position.x.is_near(expected, 1e-4)
}

test "a ball with no spin skids until it rolls at 5/7 of its speed" {
  end = roll_on(plane(Turf { ..green, rolling_resistance: 0.0 }), 7.0, false, 1).motion
  expect is_close(end.velocity, vec3(5.0, 0.0, 0.0), 1e-9)
  expect end.spin.y.is_near(5.0 / 0.02135, 1e-6)

  skid_seconds = 2.0 / (0.4 * gravity)
  expect end.position.x.is_near(5.0 + skid_seconds, 1e-4)
}

test "a ball with more inertia skids for longer, and rolls at 5/8 of its speed" {
  end = roll_on(
    plane(Turf { ..green, rolling_resistance: 0.0 }),
    8.0,
    false,
    1,
    odd_design(),
  ).motion
  expect is_close(end.velocity, vec3(5.0, 0.0, 0.0), 1e-9)
  expect end.spin.y.is_near(5.0 / 0.025, 1e-6)

  skid_seconds = 3.0 / (0.4 * gravity)
  expect end.position.x.is_near(5.0 + 1.5 * skid_seconds, 1e-4)
}

test "a skid spins a ball up by its grip, less its rolling resistance, over its inertia" {
  design = either_design()
  end = roll_on(plane(green), 20.0, false, 1, design).motion
  expect end.velocity.x.is_near(20.0 - 0.4 * gravity, 1e-9)

  rim_speed = end.spin.y * design.diameter / 2.0
  expect rim_speed.is_near((0.4 - 0.08) * gravity / design.inertia, 1e-9)
}

test "friction never changes a ball's speed by more than its grip allows" {
  (speed, backspin) = (each(0.0, 0.5, 1.0, 3.0), F64(each(-4..=12)) * 70.0)
  from = Motion {
    position: Vector.zero(),
    velocity: vec3(speed, 0.0, 0.0),
    spin: vec3(0.0, -backspin, 0.0),
  }

  to = roll(
    tour_ball(),
    Ground.new(plane(Turf { ..green, rolling_resistance: 0.0 })),
    from,
    0.01,
  ).motion
  expect is_close(to.velocity, from.velocity, 0.4 * gravity * 0.01 + 1e-12)
}

test "a step that would add energy is cut back to just what the ball had" {
  design = either_design()
  from = Motion {
    position: Vector.zero(),
    velocity: vec3(2.0, 0.0, 0.0),
    spin: vec3(0.0, 30.0, 0.0),
  }

  to = Motion {
    position: vec3(0.1, 0.0, 0.05),
    velocity: vec3(1.9, 0.0, 0.0),
    spin: vec3(0.0, 80.0, 0.0),
  }

  kept = without_gain(Ball.new(design), from, to)
  expect kept.position == to.position and energy(design, kept).is_near(energy(design, from), 1e-9)
}

test "with no rolling resistance, a ball keeps its energy as it rocks in a bowl" {
  design = either_design()
  bowl = survey_of(20, 1.0, Turf { ..green, rolling_resistance: 0.0 }, at => at.x * at.x / 20.0)
  end = roll_on(bowl, 1.0, true, 20, design).motion
  expect energy(design, end).is_near((1.0 + design.inertia) / 2.0, 0.002)
}

test "drag shortens a fast roll as theory says" {
  end = roll_on(plane(Turf { ..green, drag: 0.04 }), 8.0)
  expected = 1.4 * (1.0 + 0.04 * 64.0 / (0.08 * gravity)).ln() / 0.08
  expect end.motion.position.x.is_near(expected, 0.02)
}

test "a step feels the turf that most of it is on" {
  // The rough begins at x = 0, and a step is 2 cm long.
  (x, resistance) = each((-0.015, 0.08), (-0.005, 0.3))
  rough = Turf { ..green, rolling_resistance: 0.3 }
  ground = Ground.new(Survey { ..plane(green), turfs: [green, rough], turf_map: [0, 1, 0, 1] })
  from = Motion {
    position: vec3(x, 0.0, 0.0),
    velocity: vec3(2.0, 0.0, 0.0),
    spin: vec3(0.0, 2.0 / 0.02135, 0.0),
  }

  to = roll(tour_ball(), ground, from, 0.01).motion
  expect to.velocity.x.is_near(2.0 - resistance * gravity * 0.01 / 1.4, 1e-12)
}

test "a putt breaks downhill" {
  expect roll_on(plane(green, 0.0, 0.03), 2.0).motion.position.y < -0.3
}

test "a ball stays on a slope just under its resistance, and leaves one just over" {
  expect roll_on(plane(green, 0.0799), 0.0).progress == :at_rest
  expect roll_on(plane(green, 0.0801), 0.0).progress == :rolling
  expect roll_on(plane(green, 0.06, 0.06), 0.0).progress == :rolling
}

test "a ball stays on a slope that exactly matches its friction" {
  slope = F64(each(1..=24)) / 64.0
  turf = each(
    Turf { ..green, rolling_resistance: slope },
    Turf { ..green, grip: slope, rolling_resistance: 1.0 },
  )
  expect roll_on(plane(turf, slope), 0.0, true, 1).progress == :at_rest
}

test "a ball whose backspin has just used up its speed hasn't stopped" {
  velocity = vec3(0.4 * (gravity * 0.01), 0.0, 0.0)
  skidding = Motion { position: Vector.zero(), velocity, spin: vec3(0.0, -500.0, 0.0) }
  expect roll(tour_ball(), Ground.new(plane(green)), skidding, 0.01).progress == :rolling
}

test "a ball that runs out of speed on a steep slope comes back down" {
  // This speed is gone after exactly 100 steps.
  speed = gravity * (0.2 + 0.08) / 1.04.sqrt() / 1.4
  end = roll_on(plane(green, 0.2), speed, true, 5)
  expect end.progress == :rolling and end.motion.position.x < -1.0
}

test "a ball slides down a slope that's too slippery, however hard it is to roll" {
  ice = Turf { ..green, grip: 0.05, rolling_resistance: 0.5 }
  end = roll_on(plane(ice, -0.1), 0.0, false, 2).motion
  expect end.velocity.length().is_near(2.0 * gravity * (0.1 - 0.05) / 1.01.sqrt(), 1e-9)
  expect end.spin == Vector.zero()
}

test "a ball settles at the bottom of a steep valley" {
  end = roll_on(survey_of(20, 1.0, green, at => 0.6 * (at.x - 1.0).abs()), 0.0)
  expect end.progress == :at_rest and end.motion.position.x.is_near(1.0, 0.04)
}

test "a fast ball leaves a crest, and a slow one follows it" {
  // The crest's radius is 5 m, so a ball can follow it at up to 7 m/s.
  crest = survey_of(20, 1.0, green, at => -at.x * at.x / 10.0)
  expect roll_on(crest, 7.3).progress == :lifted_off
  expect roll_on(crest, 6.7, true, 1).progress == :rolling
}

test "it's the ground ahead that decides whether a ball lifts off" {
  ground = Ground.new(survey_of(20, 1.0, green, at => -at.x.powi(3)))
  speed = each(10.0, -10.0)
  motion = Motion { ..Motion.still_at(Vector.zero()), velocity: vec3(speed, 0.0, 0.0) }
  expect is_lifting(ground, motion, 0.1) == (speed > 0.0)
}

test "a step is only shortened where the ground turns the ball faster than gravity could" {
  // The radius is 5 m, so that's from 7 m/s.
  (bend, speed) = (each(-0.1, 0.1), each(6.9, 30.0))
  ground = Ground.new(survey_of(20, 1.0, green, at => bend * at.x * at.x))
  from = Motion { ..Motion.still_at(Vector.zero()), velocity: vec3(speed, 0.0, 0.0) }
  expect (roll(tour_ball(), ground, from, 0.01).seconds == 0.01) == (speed < 7.0)
}

test "a roll ends at the edge of the map" {
  end = roll_on(survey_of(2, 1.0, green, _ => 0.0), 3.0)
  expect end.progress == :at_edge and end.motion.position.x == 1.0
}
