import vectors { vec3 }
import ./samples {
  constant, constant_ball, is_close, odd_design, sea_level, thin_air, tour_ball, tour_design,
}

const forward: Vector = vec3(50.0, 0.0, 0.0)
const backspin: Vector = vec3(0.0, -300.0, 0.0)

test "drag opposes the motion, and backspin lifts" {
  load = constant_ball(0.2, 0.25).air_load(sea_level, forward, backspin)

  // By hand, the dynamic pressure on the ball's cross section is 47.773 N for each kilogram.
  expect is_close(load.acceleration, vec3(-0.25, 0.0, 0.2) * 47.773, 0.001)
  expect load.flow.reynolds.is_near(145_298.6, 0.1) and load.flow.spin_ratio.is_near(0.1281, 1e-9)
  expect load.fade_rate.is_near(0.04684, 1e-5)
}

test "the load follows the design's own mass, size and spin decay" {
  ball = Ball.new(Design { ..odd_design(), lift: constant(0.2), drag: constant(0.25) })
  load = ball.air_load(sea_level, forward, backspin)

  // By hand, 1531.25 Pa on 19.635 square centimeters is 100.220 N for each kilogram.
  expect is_close(load.acceleration, vec3(-0.25, 0.0, 0.2) * 100.220, 0.001)
  expect load.flow.reynolds.is_near(170_138.9, 0.1) and load.flow.spin_ratio.is_near(0.15, 1e-9)
  expect load.fade_rate.is_near(0.1, 1e-9)
}

test "the load follows the air's own density and viscosity" {
  load = constant_ball(0.2, 0.25).air_load(thin_air, forward, backspin)

  // By hand, 1125 Pa on 14.320 square centimeters is 35.098 N for each kilogram.
  expect is_close(load.acceleration, vec3(-0.25, 0.0, 0.2) * 35.098, 0.001)
  expect load.flow.reynolds.is_near(101_131.6, 0.1) and load.flow.spin_ratio.is_near(0.1281, 1e-9)
  expect load.fade_rate.is_near(0.03441, 1e-5)
}

test "spin about the line of flight gives no lift" {
  load = tour_ball().air_load(sea_level, forward, vec3(300.0, 0.0, 0.0))
  expect load.acceleration.y == 0.0 and load.acceleration.z == 0.0 and load.flow.spin_ratio == 0.0
}

test "a trace of spin gives a trace of lift" {
  expect 0.0 < tour_ball().air_load(sea_level, forward, backspin / 1e4).acceleration.z < 0.01
}

test "a ball that moves with the air feels nothing" {
  load = tour_ball().air_load(sea_level, Vector.zero(), backspin)
  expect load.acceleration == Vector.zero() and load.fade_rate == 0.0
}

test "a flow is measured only if both tables have it" {
  flow = Flow { reynolds: 300e3, spin_ratio: 0.1 }
  expect not Ball.new(Design { ..tour_design(), lift: constant(0.2) }).is_measured_at(flow)
  expect not Ball.new(Design { ..tour_design(), drag: constant(0.2) }).is_measured_at(flow)
  expect constant_ball(0.2, 0.2).is_measured_at(flow)
}

test "an impossible ball is refused" {
  bad = each(-1.0, F64.nan(), F64.infinity())
  expect Ball.new(Design { ..tour_design(), mass: bad }) fails :bad_ball
  expect Ball.new(Design { ..tour_design(), diameter: bad }) fails :bad_ball
  expect Ball.new(Design { ..tour_design(), inertia: bad }) fails :bad_inertia
  expect Ball.new(Design { ..tour_design(), spin_decay: bad }) fails :bad_spin_decay
  expect Ball.new(Design { ..tour_design(), drag: constant(bad) }) fails :bad_table_value
}

test "lift may be negative, as it is for some balls at low speed" {
  expect constant_ball(-0.1, 0.3).air_load(sea_level, forward, backspin).acceleration.z < 0.0
}
