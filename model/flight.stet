// Steps a ball through the air, by the classic fourth-order Runge-Kutta method.

import vectors { vec3 }
import ./ball { AirLoad, Ball, measured_union }
import ./course { Band, Course }
import ./motion { Motion, gravity }
import ./problem { Problem }
import ./tables { FlowRange }

pub type Arrival = in_air | landed | at_edge

pub data AirStep {
  motion: Motion,
  seconds: F64,
  // The flows at which the step looked up its lift and drag.
  flows: FlowRange,
  arrival: Arrival = :in_air,
}

// A step is shortened so that the air changes at most this share of the ball's airspeed or spin,
// since a longer one would be unstable. Only a ball far lighter than a golf ball needs that.
const max_change = 0.1

// This finds the moment of a landing, or of leaving a band of wind, to a trillionth of a step.
const halvings = 40

// Says whether a ball in the air has a flow that one of its tables doesn't reach.
pub spec fn is_outside_tables(ball: Ball, course: Course, motion: Motion) -> Bool {
  flow = load_on(ball, course, motion).flow
  ball.lift.misses(flow) or ball.drag.misses(flow)
}

// Says whether a step is outside the tables at any of the four places where it looks them up: its
// start, two estimates of its middle, and one of its end.
pub spec fn strays(ball: Ball, course: Course, from: Motion, seconds: F64) -> Bool {
  middle = from + trend_of(ball, course, from).change * (seconds / 2.0)
  better_middle = from + trend_of(ball, course, middle).change * (seconds / 2.0)
  end = from + trend_of(ball, course, better_middle).change * seconds
  is_outside_tables(ball, course, from)
    or is_outside_tables(ball, course, middle)
    or is_outside_tables(ball, course, better_middle)
    or is_outside_tables(ball, course, end)
}

// Flies for up to `max_seconds`, and stops early at the ground or at the edge of the map. It also
// stops where it leaves its band of wind, so that every layer is felt and can mark a shot, and
// where it rises to `ceiling` above the ground.
pub fn fly(
  ball: Ball,
  course: Course,
  from: Motion,
  max_seconds: F64,
  ceiling: F64 = F64.infinity(),
) -> AirStep fails Problem {
  claim succeeds or fails :overflow

  // Only the part that was flown counts, and not a longer step that was tried and cut short.
  claim if succeeds {
    ball.is_measured_over(result.flows) == not strays(ball, course, from, result.seconds)
  }

  rate = rate_of_change(ball, course, from)
  seconds = if rate * max_seconds > max_change { max_change / rate } else { max_seconds }
  whole = advance(ball, course, from, seconds)
  if not whole.motion.is_finite() { fail :overflow }
  bounds = Bounds { wind: course.wind_band(course.clearance(from.position)), ceiling }
  obstructed = obstruction(ball, course, bounds, from, whole) else return whole

  var clear = advance(ball, course, from, 0.0), blocked = obstructed
  for _ in 0..halvings {
    middle = advance(ball, course, from, (clear.seconds + blocked.seconds) / 2.0)
    if is_clear(course, bounds, middle.motion) { clear = middle } else { blocked = middle }
  }

  if not course.ground.has(blocked.motion.position.xy()) {
    return AirStep { ..clear, arrival: :at_edge }
  }

  if course.clearance(blocked.motion.position) > 0.0 { return blocked }

  position = course.ground.point_at(clear.motion.position.xy())
  AirStep { ..clear, motion: Motion { ..clear.motion, position }, arrival: :landed }
}

pub fn load_on(ball: Ball, course: Course, motion: Motion) -> AirLoad {
  ball.air_load(course.air, motion.velocity - course.wind_at(motion.position), motion.spin)
}

// In m/s. Gravity and a change of wind can each add half of this to the airspeed within a step.
const max_gain = 1.0

// Returns the share of its airspeed or its spin, whichever is more, that may change each second. A
// ball at rest feels nothing yet, so this goes by the airspeed that it could get to in a step.
fn rate_of_change(ball: Ball, course: Course, motion: Motion) -> F64 {
  through_air = motion.velocity - course.wind_at(motion.position)
  heading = through_air.normalize() else vec3(0.0, 0.0, -1.0)
  airspeed = through_air.length() + max_gain
  load = ball.air_load(course.air, heading * airspeed, motion.spin)
  max(load.acceleration.length() / airspeed, load.fade_rate)
}

// In meters. Between two looks, a ball may brush the ground or a layer of wind by this much unseen.
const max_cut = 1e-4

// This bounds a step's work. It's enough for `max_cut` beside a cliff of 15 m.
const max_looks = 256

// The heights above the ground that a step has to keep to.
data Bounds { wind: Band, ceiling: F64 }

// Returns a step, or the first part of it, that doesn't end in the clear, if there is one. A step
// that does may still have cut through a crest, or left its bounds, on its way.
fn obstruction(
  ball: Ball,
  course: Course,
  bounds: Bounds,
  from: Motion,
  whole: AirStep,
) -> AirStep? {
  claim if result is some(part) {
    ball.is_measured_over(part.flows) == not strays(ball, course, from, part.seconds)
  }

  (start, end) = (course.clearance(from.position), course.clearance(whole.motion.position))
  wander = max_wander(course, from, whole)
  if min(start, end) - wander > max(bounds.wind.low, 0.0)
      and max(start, end) + wander < min(bounds.wind.high, bounds.ceiling)
      and course.ground.has(whole.motion.position.xy()) {
    return none
  }

  // A part of a step that's half as long can wander a quarter as far.
  looks = (wander / max_cut).sqrt().ceil().to_int_clamped(1, max_looks)
  for look in 1..=looks {
    part = advance(ball, course, from, whole.seconds * (F64(look) / F64(looks)))
    if not is_clear(course, bounds, part.motion) { return part }
  }

  none
}

// Returns how far a ball's height above the ground can be, during a step, from one that changes
// evenly between the step's ends. Both the ball's own curve and the ground's add to that.
fn max_wander(course: Course, from: Motion, step: AirStep) -> F64 {
  to = step.motion
  most = course.ground.unevenness_near(from.position.xy().mix(to.position.xy(), 0.5))
  swerve = (to.velocity - from.velocity).length() * step.seconds
  run = max(from.velocity.xy().length(), to.velocity.xy().length()) * step.seconds
  (swerve * (1.0 + most.slope) + most.curvature * run * run) / 8.0
}

// Returns whether a ball is on the map, above the ground, in its band of wind and under its
// ceiling.
fn is_clear(course: Course, bounds: Bounds, motion: Motion) -> Bool {
  height = course.clearance(motion.position)
  course.ground.has(motion.position.xy())
    and height > 0.0
    and bounds.wind.low <= height < bounds.wind.high
    and height < bounds.ceiling
}

// How fast each part of a motion is changing.
data Trend { change: Motion, flows: FlowRange }

fn trend_of(ball: Ball, course: Course, motion: Motion) -> Trend {
  claim ball.is_measured_over(result.flows) == not is_outside_tables(ball, course, motion)

  load = load_on(ball, course, motion)
  change = Motion {
    position: motion.velocity,
    velocity: load.acceleration - vec3(0.0, 0.0, gravity),
    spin: motion.spin * -load.fade_rate,
  }

  Trend { change, flows: FlowRange.at(load.flow) }
}

// Takes one step, whatever is in the way.
fn advance(ball: Ball, course: Course, from: Motion, seconds: F64) -> AirStep {
  claim ball.is_measured_over(result.flows) == not strays(ball, course, from, seconds)

  a = trend_of(ball, course, from)
  b = trend_of(ball, course, from + a.change * (seconds / 2.0))
  c = trend_of(ball, course, from + b.change * (seconds / 2.0))
  d = trend_of(ball, course, from + c.change * seconds)
  proof measured_union(ball, a.flows, b.flows)
  proof measured_union(ball, c.flows, d.flows)
  proof measured_union(ball, a.flows.union(b.flows), c.flows.union(d.flows))
  AirStep {
    motion: from + (a.change + (b.change + c.change) * 2.0 + d.change) * (seconds / 6.0),
    seconds,
    flows: a.flows.union(b.flows).union(c.flows.union(d.flows)),
  }
}
