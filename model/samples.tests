// Balls and conditions that several modules' tests use.

import random { Rng }
import vectors { vec2 }
import ./ball { Air, Ball, Design }
import ./course { Conditions, Course, WindLayer }
import ./distances { Distances }
import ./ground { Survey, Turf }
import ./launch { Launch }
import ./motion { Motion }
import ./numbers { Flat, Vector }
import ./tables { Measurements }

pub const sea_level = Air { density: 1.225, viscosity: 1.8e-5 }

// A hot day, high in the mountains.
pub const thin_air = Air { density: 0.9, viscosity: 1.9e-5 }

// A table that has one value everywhere, and that no shot can leave.
pub fn constant(value: F64) -> Measurements {
  Measurements { reynolds: [0.0, 1e9], spin_ratios: [0.0, 1e9], values: List.filled(4, value) }
}

// Made-up numbers, close to those that are published for dimpled balls.
pub fn tour_design() -> Design {
  reynolds: List<F64> = [40e3, 80e3, 240e3]
  spin_ratios: List<F64> = [0.02, 0.1, 0.3, 1.0]
  Design {
    mass: 0.0459,
    diameter: 0.0427,
    inertia: 0.4,
    spin_decay: 2e-5,
    lift: Measurements {
      reynolds,
      spin_ratios,
      values: [0.04, 0.12, 0.28, 0.45, 0.07, 0.17, 0.31, 0.47, 0.07, 0.17, 0.31, 0.47],
    },
    drag: Measurements {
      reynolds,
      spin_ratios,
      values: [0.40, 0.40, 0.42, 0.52, 0.22, 0.24, 0.31, 0.48, 0.21, 0.23, 0.30, 0.47],
    },
  }
}

pub fn tour_ball() -> Ball { Ball.new(tour_design()) }

// The small caller's new ball. Its old one is the tour ball.
pub fn new_ball() -> Ball {
  values: List<F64> = [0.42, 0.42, 0.44, 0.54, 0.21, 0.23, 0.31, 0.49, 0.20, 0.22, 0.29, 0.47]
  Ball.new(Design { ..tour_design(), drag: Measurements { ..tour_design().drag, values } })
}

// It shares no number with the tour ball but its tables, so a test with it notices a usual value
// that's used in place of the design's own.
pub fn odd_design() -> Design {
  Design { ..tour_design(), mass: 0.03, diameter: 0.05, inertia: 0.6, spin_decay: 5e-5 }
}

pub fn either_design() -> Design { each(tour_design(), odd_design()) }

pub fn constant_ball(lift: F64, drag: F64) -> Ball {
  Ball.new(Design { ..tour_design(), lift: constant(lift), drag: constant(drag) })
}

// The tour ball's Reynolds number at an airspeed, at sea level.
pub fn reynolds_at(airspeed: F64) -> F64 { 1.225 * airspeed * 0.0427 / 1.8e-5 }

// A ball with no lift or drag, whose flight is a parabola. Its tables run from one Reynolds number
// to another, with no spin.
pub fn coasting_ball(least_reynolds: F64, greatest_reynolds: F64) -> Ball {
  reynolds: List<F64> = [least_reynolds, greatest_reynolds]
  nothing = Measurements { reynolds, spin_ratios: [0.0], values: [0.0, 0.0] }
  Ball.new(Design { ..tour_design(), lift: nothing, drag: nothing })
}

pub const fairway = Turf {
  firmness: 1e6,
  restitution: 0.5,
  grip: 0.4,
  rolling_resistance: 0.2,
  drag: 0.04,
}

// It has no drag, so a putt on it follows a formula that a test can work out by hand.
pub const green = Turf {
  firmness: 6e5,
  restitution: 0.5,
  grip: 0.4,
  rolling_resistance: 0.08,
  drag: 0.0,
}

// The small caller's own green, for the cases whose distances were taken with that caller.
pub const callers_green = Turf { ..green, drag: 0.01 }

// Surveys a square of `cells` by `cells`, whose middle is at (0, 0).
pub fn survey_of(cells: Int, spacing: F64, turf: Turf, height: fn(Flat) -> F64) -> Survey {
  origin = vec2(-0.5, -0.5) * F64(cells) * spacing
  columns = cells + 1
  heights = List.filled_by(columns * columns, i => {
    height(origin + vec2(F64(i % columns), F64(i / columns)) * spacing)
  })

  Survey { origin, spacing, columns, heights, turfs: [turf], turf_map: [] }
}

// A plane through (0, 0, 0) that reaches a kilometer each way.
pub fn plane(turf: Turf, x_slope: F64 = 0.0, y_slope: F64 = 0.0) -> Survey {
  survey_of(2, 1000.0, turf, place => place.dot(vec2(x_slope, y_slope)))
}

// A plane through (0, 0, 0), on a 10 m grid from x = -100 to `far_edge` and from y = -50 to 50.
pub fn driving_range(turf: Turf, x_slope: F64 = 0.0, far_edge: Int = 3000) -> Survey {
  columns = (far_edge + 100) / 10 + 1
  heights = List.filled_by(columns * 11, i => x_slope * F64(i % columns * 10 - 100))
  origin = vec2(-100.0, -50.0)
  Survey { origin, spacing: 10.0, columns, heights, turfs: [turf], turf_map: [] }
}

// A strip of fairway from x = -20 to 200 that's `drop` high as far as x = 0, and at 0 after that.
pub fn ledge(spacing: F64, drop: F64) -> Survey {
  cells = (20.0 / spacing).round().to_int() else panic("a spacing is positive")
  columns = 11 * cells + 1
  heights = List.filled_by(columns * 5, i => if i % columns <= cells { drop } else { 0.0 })
  origin = vec2(-20.0, -2.0 * spacing)
  Survey { origin, spacing, columns, heights, turfs: [fairway], turf_map: [] }
}

pub fn calm(ground: Survey) -> Conditions {
  Conditions { ground, air: sea_level, wind: [], cup: none }
}

pub fn course_on(ground: Survey, wind: [WindLayer] = []) -> Course {
  Course.new(Conditions { ..calm(ground), wind })
}

pub const drive = Launch {
  tee: vec2(0.0, 0.0),
  tee_height: 0.03,
  aim_degrees: 0.0,
  speed: 74.0,
  elevation_degrees: 11.0,
  side_degrees: 0.0,
  spin_rpm: 2700.0,
  axis_degrees: 0.0,
}

pub const slower_drive = Launch { ..drive, speed: 70.0 }

pub fn putt(speed: F64) -> Launch {
  Launch { ..drive, tee_height: 0.0, speed, elevation_degrees: 0.0, spin_rpm: 0.0 }
}

pub fn from_ground(speed: F64, elevation_degrees: F64, spin_rpm: F64 = 0.0) -> Launch {
  Launch { ..putt(speed), elevation_degrees, spin_rpm }
}

pub const eight_iron = from_ground(51.0, 18.0, 7500.0)

pub fn cm(flight: Int, bounce: Int, roll: Int, total: Int) -> Distances {
  Distances { flight, bounce, roll, total }
}

// The energy that a ball has from its speed, its spin and its height, for each kilogram.
pub fn energy(design: Design, motion: Motion) -> F64 {
  turning = design.inertia * (design.diameter / 2.0).powi(2) * motion.spin.length_squared()
  (motion.velocity.length_squared() + turning) / 2.0 + 9.80665 * motion.position.z
}

pub fn is_close(a: Vector, b: Vector, tolerance: F64) -> Bool { (a - b).length() <= tolerance }

pub fn between(edit rng: Rng, low: F64, high: F64) -> F64 { low + (high - low) * rng.float() }
