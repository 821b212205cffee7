// A golf ball, and what the air does to it.

import math { pi }
import ./numbers { Vector, is_positive, is_zero_or_more }
import ./problem { Problem }
import ./tables { Flow, FlowRange, Measurements, Table }

// All that the lab knows about a ball.
pub data Design {
  // In kilograms.
  mass: F64,
  // In meters.
  diameter: F64,
  // The moment of inertia, over mass times radius squared. A uniform ball has 0.4.
  inertia: F64,
  // The share of its spin that the ball loses as it flies one radius, at sea level. About 2e-5.
  spin_decay: F64,
  lift: Measurements,
  drag: Measurements,
}

spec fn Design.is_valid(self) -> Bool {
  is_positive(@mass)
    and is_positive(@diameter)
    and 0.0 < @inertia <= 2.0 / 3.0
    and is_zero_or_more(@spin_decay)
    and @lift.is_valid()
    and @drag.is_valid()
    and every value in @drag.values { value >= 0.0 }
}

// A design that has been checked. It has its own copy of the tables.
pub type Ball {
  pub readonly mass: F64,
  pub readonly radius: F64,
  pub readonly inertia: F64,
  pub readonly spin_decay: F64,
  pub readonly lift: Table,
  pub readonly drag: Table,
}

// The air that a ball is in. Density is in kg/m^3, and viscosity is the dynamic one, in Pa s.
pub data Air { density: F64, viscosity: F64 }

// How the air is changing a ball's motion at one instant.
pub data AirLoad {
  acceleration: Vector,
  // The share of its spin that the ball loses each second.
  fade_rate: F64,
  flow: Flow,
}

const sea_level_density = 1.225

// No ball has more inertia than a hollow shell.
const max_inertia = 2.0 / 3.0

export fn Ball.new(design: Design) -> Ball fails Problem {
  claim succeeds == design.is_valid()

  // **The lab's own ball.** No number of the design is lost or replaced.
  claim if succeeds {
    result.mass == design.mass
      and result.radius == design.diameter / 2.0
      and result.inertia == design.inertia
      and result.spin_decay == design.spin_decay
      and result.lift.holds(design.lift)
      and result.drag.holds(design.drag)
  }

  if not is_positive(design.mass) or not is_positive(design.diameter) { fail :bad_ball }
  if not 0.0 < design.inertia <= max_inertia { fail :bad_inertia }
  if not is_zero_or_more(design.spin_decay) { fail :bad_spin_decay }
  if design.drag.values.any(value => value < 0.0) { fail :bad_table_value }

  Ball {
    mass: design.mass,
    radius: design.diameter / 2.0,
    inertia: design.inertia,
    spin_decay: design.spin_decay,
    lift: Table.new(design.lift),
    drag: Table.new(design.drag),
  }
}

// Returns whether both lift and drag were measured for this flow.
pub fn Ball.is_measured_at(self, flow: Flow) -> Bool { @lift.covers(flow) and @drag.covers(flow) }

pub fn Ball.is_measured_over(self, range: FlowRange) -> Bool {
  @lift.spans(range) and @drag.spans(range)
}

pub proof fn measured_union(ball: Ball, a: FlowRange, b: FlowRange) {
  claim ball.is_measured_over(a.union(b)) == (ball.is_measured_over(a) and ball.is_measured_over(b))
}

// `velocity` is relative to the air, and `spin` is in radians a second.
pub fn Ball.air_load(self, air: Air, velocity: Vector, spin: Vector) -> AirLoad {
  speed = velocity.length()
  heading = velocity.normalize_or_zero()

  // Spin about the line of flight gives no lift, so only the rest of it counts.
  across = spin.cross(heading)
  flow = Flow {
    reynolds: air.density * speed * 2.0 * @radius / air.viscosity,
    spin_ratio: if speed > 0.0 { @radius * across.length() / speed } else { 0.0 },
  }

  coefficients = across.normalize_or_zero() * @lift_at(flow) - heading * @drag.value_at(flow)
  AirLoad {
    acceleration: coefficients
      * (0.5 * air.density * speed * speed * pi * @radius * @radius / @mass),
    fade_rate: @spin_decay * (air.density / sea_level_density) * speed / @radius,
    flow,
  }
}

// A ball with no spin has no lift, so below the least spin that was measured, lift falls to zero.
fn Ball.lift_at(self, flow: Flow) -> F64 {
  least = @lift.spin_ratios[0]
  @lift.value_at(flow) * if flow.spin_ratio < least { flow.spin_ratio / least } else { 1.0 }
}
