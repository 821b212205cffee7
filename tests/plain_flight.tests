// Checks the library's flight against a slow, plain one that shares none of its code.

import math { pi }
import vectors { vec3 }
import /rollout { play }
import /model/ball { Air, Ball, Design }
import /model/course { Conditions, Course, WindLayer }
import /model/launch { Launch }
import /model/samples { drive, fairway, odd_design, plane, sea_level, thin_air, tour_design }
import /model/settings { Settings }
import /model/tables { Measurements }

// Both versions use these. They're linear, so a table gives them exactly.
fn lift(reynolds: F64, spin_ratio: F64) -> F64 { 0.05 + 0.6 * spin_ratio + 2e-7 * reynolds }
fn drag(reynolds: F64, spin_ratio: F64) -> F64 { 0.3 + 0.3 * spin_ratio - 4e-7 * reynolds }
fn headwind(height: F64) -> F64 { 1.0 + height / 20.0 }

data Landing { x: F64, seconds: F64, spin: F64, least_reynolds: F64 }

// Flies in one upright plane, over level ground, by Euler's method.
fn plain_landing(design: Design, air: Air, speed: F64, degrees: F64, rpm: F64) -> Landing {
  (mass, radius, step) = (design.mass, design.diameter / 2.0, 5e-5)
  var x = 0.0, z = 0.03, seconds = 0.0, spin = rpm * pi / 30.0, least_reynolds = 1e9
  var x_speed = speed * degrees.to_radians().cos(), z_speed = speed * degrees.to_radians().sin()
  while z > 0.0 {
    through_air = x_speed + headwind(z)
    airspeed = (through_air * through_air + z_speed * z_speed).sqrt()
    reynolds = air.density * airspeed * design.diameter / air.viscosity
    ratio = spin * radius / airspeed
    scale = 0.5 * air.density * pi * radius * radius * airspeed / mass
    (up, back) = (scale * lift(reynolds, ratio), scale * drag(reynolds, ratio))

    x += x_speed * step
    z += z_speed * step
    x_speed += (-back * through_air - up * z_speed) * step
    z_speed += (up * through_air - back * z_speed - 9.80665) * step
    spin -= design.spin_decay * air.density / 1.225 * spin * airspeed / radius * step
    seconds += step
    least_reynolds = min(least_reynolds, reynolds)
  }

  Landing { x, seconds, spin, least_reynolds }
}

const lowest_measured = 60e3

fn measured(coefficient: fn(F64, F64) -> F64) -> Measurements {
  reynolds: List<F64> = [lowest_measured, 110e3, 300e3]
  spin_ratios: List<F64> = [0.0, 0.2, 0.5, 2.0]
  values = reynolds.flat_map(row => spin_ratios.map(column => coefficient(row, column)))
  Measurements { reynolds, spin_ratios, values }
}

test "a flight lands where the plain one does, and is marked when that one leaves the tables" {
  (speed, degrees, rpm) = (each(28.0, 55.0, 80.0), each(8.0, 25.0), each(1500.0, 6000.0))
  (design, air) = each((tour_design(), sea_level), (odd_design(), thin_air))
  ball = Ball.new(Design { ..design, lift: measured(lift), drag: measured(drag) })
  wind =
    [0.0, 200.0].map(height => WindLayer { height, velocity: vec3(-headwind(height), 0.0, 0.0) })
  launch = Launch { ..drive, speed, elevation_degrees: degrees, spin_rpm: rpm }
  course = Course.new(Conditions { ground: plane(fairway), air, wind, cup: none })
  shot = play(ball, course, launch, Settings.standard())

  plain = plain_landing(design, air, speed, degrees, rpm)
  expect (shot.coverage == :left_in_flight) == (plain.least_reynolds < lowest_measured)
  if shot.coverage == :left_in_flight { return }

  landing = shot.path.last_where(point => point.stage == :flight) else panic("a drive flies")
  expect F64(shot.forward.flight).is_near(plain.x * 100.0, 1.0)
  expect landing.seconds.is_near(plain.seconds, 0.001)
  expect landing.motion.spin.length().is_near(plain.spin, 0.01)
}
