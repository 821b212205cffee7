import vectors { vec2, vec3 }
import ./ball { Design }
import ./samples { either_design, energy, fairway, green, is_close, odd_design, tour_design }

const concrete = Turf { ..fairway, firmness: 1e30, restitution: 0.8 }

fn land(
  turf: Turf,
  forward: F64,
  down: F64,
  backspin: F64 = 0.0,
  design: Design = tour_design(),
) -> Bounce {
  velocity = vec3(forward, 0.0, -down)
  motion = Motion { position: Vector.zero(), velocity, spin: vec3(0.0, -backspin, 0.0) }
  bounce(Ball.new(design), Surface { height: 0.0, slope: vec2(0.0, 0.0), turf }, motion, 0)
}

test "on a hard surface, a ball that grips leaves rolling, at 5/7 of its speed" {
  after = land(concrete, 7.0, 10.0).motion
  expect is_close(after.velocity, vec3(5.0, 0.0, 8.0), 1e-4)
  expect is_close(after.spin, vec3(0.0, 5.0 / 0.02135, 0.0), 1e-2)
}

test "a ball with more inertia leaves more slowly, and carries more of its backspin into the turf" {
  // Angular momentum about the point of contact is kept: (8 - 0.6 * 0.025 * backspin) / 1.6.
  (backspin, speed) = each((0.0, 5.0), (320.0, 2.0))
  after = land(concrete, 8.0, 10.0, backspin, odd_design()).motion
  expect is_close(after.velocity, vec3(speed, 0.0, 8.0), 1e-4)
  expect is_close(after.spin, vec3(0.0, speed / 0.025, 0.0), 1e-2)
}

test "a glancing ball skids, and loses only what friction can take" {
  grip = each(0.1, 0.4)
  after = land(Turf { ..concrete, grip }, 30.0, 2.0).motion
  expect is_close(after.velocity, vec3(30.0 - grip * 3.6, 0.0, 1.6), 1e-4)
}

test "the work of making the dent is the energy that the ball came down with" {
  (design, turf) = (either_design(), each(fairway, green))
  dent = land(turf, 20.0, 15.0, design: design).dent
  work = turf.firmness * pi * design.diameter / 2.0 * dent.depth * dent.depth
  expect work.is_near(design.mass * 15.0 * 15.0 / 2.0, 1e-9)
  expect dent.speed == 25.0 and dent.angle_degrees.is_near(36.87, 0.01)
  expect dent.width.is_near(2.0 * (dent.depth * (design.diameter - dent.depth)).sqrt(), 1e-12)
}

test "a ball that buries itself makes a dent as wide as it is" {
  dent = land(Turf { ..fairway, firmness: 1e4 }, 0.0, 20.0).dent
  expect dent.depth > 0.0427 and dent.width.is_near(0.0427, 1e-12)
}

test "with no grip, a ball is pushed straight out of the dent's front wall" {
  // The dent is one radius deep, so the wall's tilt is 45 degrees times the sliding share, 4/5.
  firmness = 0.0459 * 15.0 * 15.0 / (2.0 * pi * 0.02135.powi(3))
  after = land(Turf { ..fairway, firmness, grip: 0.0 }, 20.0, 15.0).motion
  push = after.velocity - vec3(20.0, 0.0, -15.0)
  expect (-push.x).atan2(push.z).to_degrees().is_near(36.0, 1e-9)
}

test "a ball that's dropped on a fairway bounces as Penner's curve says" {
  speed = each(2.0, 5.0, 10.0, 15.0, 20.0)
  after = land(fairway, 0.0, speed).motion.velocity
  expect after.x == 0.0
  expect (after.z / speed).is_near(0.510 - 0.0375 * speed + 0.000903 * speed * speed, 0.06)
}

test "a ball twice as wide and eight times as heavy makes twice the dent, and bounces the same" {
  large = Design { ..tour_design(), mass: 8.0 * 0.0459, diameter: 2.0 * 0.0427 }
  (usual, scaled) = (land(fairway, 22.0, 17.0, 200.0), land(fairway, 22.0, 17.0, 100.0, large))
  expect scaled.dent.depth.is_near(2.0 * usual.dent.depth, 1e-12)
  expect is_close(scaled.motion.velocity, usual.motion.velocity, 1e-9)
  expect is_close(scaled.motion.spin, usual.motion.spin / 2.0, 1e-9)
}

test "softer turf is dented more, and takes more forward speed" {
  (firm, soft) = (land(fairway, 22.0, 17.0, 200.0), land(green, 22.0, 17.0, 200.0))
  expect soft.dent.depth > firm.dent.depth and soft.motion.velocity.x < firm.motion.velocity.x
}

test "enough backspin brings a ball back" {
  expect land(green, 12.0, 19.0, 1000.0).motion.velocity.x < 0.0
  expect land(green, 12.0, 19.0, 100.0).motion.velocity.x > 0.0
}

test "each landing in a row has a lower limit on its rebound, and keeps its other speed and spin" {
  (earlier, rebound) = each((0, 32.0), (1, 20.0), (2, 16.667), (21, 0.522), (22, 0.0))
  from = Motion { ..Motion.still_at(Vector.zero()), velocity: vec3(7.0, 0.0, -40.0) }
  level = Surface { height: 0.0, slope: vec2(0.0, 0.0), turf: concrete }
  after = bounce(Ball.new(tour_design()), level, from, earlier)
  expect is_close(after.motion.velocity, vec3(5.0, 0.0, rebound), 1e-3)
  expect after.motion.spin == land(concrete, 7.0, 40.0).motion.spin
  expect after.is_grounded == (earlier == 22)
}

data Triple { x: i8, y: i8, z: i8 }

fn Triple.vector(self) -> Vector { vec3(F64(@x), F64(@y), F64(@z)) }

test "no bounce adds energy, or sends the ball into the ground" (
  velocity: Triple,
  spin: Triple,
  slope: Triple,
  softness: u8,
  restitution: u8,
  grip: u8,
  earlier_landings: u8,
) {
  turf = Turf {
    ..fairway,
    firmness: 1e9 / (1.0 + F64(softness)).powi(2),
    restitution: F64(restitution) / 255.0,
    grip: F64(grip) / 100.0,
  }

  surface = Surface { height: 0.0, slope: slope.vector().xy() / 64.0, turf }
  before = Motion {
    position: Vector.zero(),
    velocity: velocity.vector(),
    spin: spin.vector() * 10.0,
  }

  design = either_design()
  after = bounce(Ball.new(design), surface, before, earlier_landings % 32).motion
  expect energy(design, after) <= energy(design, before) + 1e-9
  expect after.velocity.dot(surface.normal()) >= -1e-12
}
