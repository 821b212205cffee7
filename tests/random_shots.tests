// Draws random balls, hills and launches. Some tests pin a seed, so a change to what's drawn here,
// or to its order, would quietly give them another shot.

import random { Rng }
import vectors { vec2, vec3 }
import /model/ball { Air, Design }
import /model/course { Conditions, Course, WindLayer }
import /model/ground { Survey, Turf }
import /model/launch { Launch, direction }
import /model/samples { between, drive, putt, tour_design }

pub fn random_design(edit rng: Rng) -> Design {
  Design {
    ..tour_design(),
    mass: between(edit rng, 0.02, 0.1),
    diameter: between(edit rng, 0.03, 0.06),
    inertia: between(edit rng, 0.1, 0.66),
    spin_decay: between(edit rng, 0.0, 1e-4),
  }
}

// The ground ranges from nearly level to jagged, and each cell has one of three turfs.
pub fn random_survey(edit rng: Rng) -> Survey {
  spacing = between(edit rng, 0.5, 2.5).powi(3)
  relief = spacing * rng.float().powi(3)
  turfs = List.filled_by(3, _ => Turf {
    firmness: 10.0.pow(between(edit rng, 4.0, 8.0)),
    restitution: rng.float(),
    grip: between(edit rng, 0.02, 1.0),
    rolling_resistance: between(edit rng, 0.03, 0.5),
    drag: between(edit rng, 0.0, 0.1),
  })

  Survey {
    origin: vec2(-20.0, -20.0) * spacing,
    spacing,
    columns: 41,
    heights: List.filled_by(41 * 41, _ => relief * rng.float()),
    turfs,
    turf_map: List.filled_by(40 * 40, _ => u8(rng.below(3))),
  }
}

pub fn random_conditions(edit rng: Rng) -> Conditions {
  Conditions {
    ground: random_survey(edit rng),
    air: Air { density: between(edit rng, 0.8, 1.4), viscosity: between(edit rng, 1.5e-5, 2e-5) },
    wind: [0.0, 1.0, 10.0].map(height => {
      velocity = vec3(between(edit rng, -6.0, 6.0), between(edit rng, -6.0, 6.0), 0.0)
      WindLayer { height, velocity }
    }),
    cup: none,
  }
}

pub fn random_launch(edit rng: Rng, course: Course) -> Launch {
  is_putt = rng.below(3) == 0
  Launch {
    tee: vec2(rng.float(), rng.float()),
    tee_height: if is_putt { 0.0 } else { 0.03 },
    aim_degrees: between(edit rng, -180.0, 180.0),
    speed: (200.0 * course.ground.spacing).sqrt() * rng.float(),
    elevation_degrees: if is_putt { 0.0 } else { between(edit rng, -20.0, 90.0) },
    side_degrees: between(edit rng, -10.0, 10.0),
    spin_rpm: between(edit rng, -3000.0, 10_000.0),
    axis_degrees: between(edit rng, -90.0, 90.0),
  }
}

// Starts on the ground or just above it, and sets off nearly along it.
pub fn skimming_launch(edit rng: Rng, course: Course) -> Launch {
  launch = random_launch(edit rng, course)
  tee = (launch.tee - vec2(0.5, 0.5)) * (20.0 * course.ground.spacing)
  slope = course.ground.surface_at(tee).slope.dot(direction(launch.aim_degrees))
  Launch {
    ..launch,
    tee,
    tee_height: max(between(edit rng, -0.01, 0.03), 0.0),
    speed: between(edit rng, 5.0, 80.0),
    elevation_degrees: slope.atan().to_degrees() + between(edit rng, -1.0, 2.0),
    side_degrees: 0.0,
  }
}

pub fn random_drive_or_putt(edit rng: Rng) -> Launch {
  if rng.below(4) == 0 { return putt(between(edit rng, 1.0, 5.0)) }
  Launch {
    ..drive,
    speed: between(edit rng, 40.0, 80.0),
    spin_rpm: between(edit rng, 1000.0, 9000.0),
    axis_degrees: between(edit rng, -20.0, 20.0),
  }
}
