// Each kind of step that a ball takes, from one point of its path to the next.

import ./ball { Ball }
import ./bounce { Dent, bounce }
import ./course { Course }
import ./cup { drops }
import ./flight { fly }
import ./motion { Motion }
import ./points { Ending, Point, State, in_air, on_ground }
import ./problem { Problem }
import ./ranges { is_marked_by }
import ./roll { comes_to_rest, roll }
import ./rules {
  at_rest, is_creeping, is_held, is_in_cup, is_marked_after_flying, is_marked_at_takeoff,
  is_marked_on_ground,
}
import ./settings { Settings, step_seconds }
import ./tables { FlowRange }
import ./takeoff { hop_or_roll, is_roll_of, stays_up_for }

// Where one step led. `next` is there if the ball then bounced, or changed its stage.
pub data Step {
  reached: Point,
  // What a step in the air looked up on its way.
  flows: FlowRange? = none,
  next: Point? = none,
  dent: Dent? = none,
  ending: Ending? = none,
}

pub fn next_step(ball: Ball, course: Course, from: State, settings: Settings) -> Step
    fails Problem {
  Settings { time_step, rest_speed, .. } = settings
  if from.is_struck_down {
    // It may come to rest at its dent, as it would after a step of a roll, unless it hops.
    step = step_into_turf(ball, course, from.point, time_step)
    if step.reached.stage == :roll { with_rest(ball, course, step, rest_speed) } else { step }
  } else if from.point.stage == :roll {
    with_rest(ball, course, step_on_ground(ball, course, from.point, time_step), rest_speed)
  } else {
    step_in_air(ball, course, from.point, from.landings_in_a_row, time_step)
  }
}

// Returns the state that a step leaves a ball in.
pub fn state_after(step: Step, earlier_landings: Int) -> State {
  proved require 0 <= earlier_landings < Int.max_value()

  landings = if step.dent is none { earlier_landings } else { earlier_landings + 1 }
  State {
    point: step.next else step.reached,
    landings_in_a_row: if step.reached.stage == :roll { 0 } else { landings },
  }
}

spec fn is_next_marked(ball: Ball, course: Course, step: Step) -> Bool {
  next = step.next else return true
  is_marked_on_ground(next) or is_marked_at_takeoff(ball, course, step.reached, next)
}

spec fn is_marked_by_its_flows(ball: Ball, step: Step) -> Bool {
  is_marked_by(ball, step.reached, step.flows)
    and if step.next is some(next) { is_marked_by(ball, next, none) }
}

fn step_in_air(
  ball: Ball,
  course: Course,
  from: Point,
  earlier_landings: Int,
  time_step: F64,
) -> Step fails Problem {
  claim if succeeds and from.stage != :roll { is_marked_by_its_flows(ball, result) }
  claim if succeeds {
    is_marked_after_flying(ball, course, time_step, from, result.reached)
      and is_next_marked(ball, course, result)
  }

  claim succeeds or fails :overflow
  claim if succeeds { result.ending != :stopped and result.ending != :out_of_steps }
  claim if succeeds and result.ending == :holed {
    result.next is some(next) and is_in_cup(course, next.motion)
  }

  // A ball bounces off the turf and the slope of the very place where it lands.
  claim if succeeds and result.dent is some(dent) {
    result.next is some(next)
      and is_bounce(ball, course, result.reached, earlier_landings, dent, next)
  }

  flown = fly(ball, course, from.motion, step_seconds(course, from.motion, time_step))
  seconds = from.seconds + flown.seconds
  flows = flown.flows
  reached =
    in_air(ball, course, seconds, from.stage, flown.motion, not ball.is_measured_over(flows))
  match flown.arrival {
    :in_air => Step { reached, flows }
    :at_edge => Step { reached, flows, ending: :left_map }
    :landed => {
      Landing { next, dent, ending } = land(ball, course, reached, earlier_landings, time_step)
      Step { reached, flows, next, dent, ending }
    }
  }
}

// The first step of a ball that's struck down. It lands where it is, with no way there to fly.
fn step_into_turf(ball: Ball, course: Course, from: Point, time_step: F64) -> Step fails Problem {
  claim succeeds or fails :overflow
  claim if succeeds { result.next is none and is_marked_by_its_flows(ball, result) }
  claim if succeeds {
    is_marked_on_ground(result.reached) or is_marked_at_takeoff(ball, course, from, result.reached)
  }

  claim if succeeds and result.ending is some(ending) {
    ending == :holed and is_in_cup(course, result.reached.motion)
  }

  claim if succeeds and result.dent is some(dent) {
    is_bounce(ball, course, from, 0, dent, result.reached)
  }

  landing = land(ball, course, from, 0, time_step)
  Step { reached: landing.next, dent: landing.dent, ending: landing.ending }
}

// What meeting the turf did to a ball. `next` is the ball just after that.
data Landing { next: Point, dent: Dent? = none, ending: Ending? = none }

// Holes or bounces a ball that's meeting the turf, which takes no time.
fn land(ball: Ball, course: Course, from: Point, earlier_landings: Int, time_step: F64) -> Landing
    fails Problem {
  Point { seconds, motion, .. } = from
  if holed(ball, course, motion, 0.0) is some(in_cup) {
    return Landing { next: on_ground(seconds, in_cup), ending: :holed }
  }

  after = bounce(ball, course.ground.surface_at(motion.position.xy()), motion, earlier_landings)
  if not after.dent.depth.is_finite() or not after.dent.speed.is_finite() { fail :overflow }
  next = if after.is_grounded {
    on_ground(seconds, after.motion)
  } else {
    hop_or_roll(ball, course, seconds, :bounce, after.motion, time_step)
  }

  Landing { next, dent: after.dent }
}

// Says whether a ball that sank deeper than its radius is in its dent, with no speed or spin.
spec fn is_plugged_if_deep(ball: Ball, dent: Dent, next: Point) -> Bool {
  if dent.depth > ball.radius {
    next.stage == :roll and identical(next.motion, Motion.still_at(dent.position))
  }
}

spec fn is_bounce(
  ball: Ball,
  course: Course,
  landing: Point,
  earlier_landings: Int,
  dent: Dent,
  next: Point,
) -> Bool {
  surface = course.ground.surface_at(dent.position.xy())
  after = bounce(ball, surface, landing.motion, earlier_landings)
  identical(dent.position, landing.motion.position)
    and identical(dent, after.dent)
    and is_plugged_if_deep(ball, dent, next)
    and if after.is_grounded {
      next.stage == :roll and identical(next.motion, after.motion)
    } else if next.stage == :roll {
      is_roll_of(course, after.motion, next)
    } else {
      next.stage == :bounce and identical(next.motion, after.motion)
    }
}

fn step_on_ground(ball: Ball, course: Course, from: Point, time_step: F64) -> Step fails Problem {
  claim succeeds or fails :overflow
  claim if succeeds { is_marked_by_its_flows(ball, result) }
  claim if succeeds {
    is_marked_on_ground(result.reached) and is_next_marked(ball, course, result)
  }

  claim if succeeds and result.ending == :stopped {
    result.next is none and is_held(course, result.reached.motion)
  }

  claim if succeeds and result.ending == :holed {
    result.next is none and is_in_cup(course, result.reached.motion)
  }

  claim if succeeds { result.dent is none }

  rolled = roll(ball, course.ground, from.motion, step_seconds(course, from.motion, time_step))
  reached = on_ground(from.seconds + rolled.seconds, rolled.motion)
  reach = (rolled.motion.position.xy() - from.motion.position.xy()).length()
  if (holed(ball, course, from.motion, reach) else holed(ball, course, rolled.motion, 0.0))
      is some(in_cup) {
    return Step { reached: on_ground(reached.seconds, in_cup), ending: :holed }
  }

  match rolled.progress {
    :at_rest => Step { reached, ending: :stopped }
    :at_edge => Step { reached, ending: :left_map }
    :lifted_off if stays_up_for(ball, course, rolled.motion, rolled.seconds, time_step) => Step {
      reached,
      next: in_air(ball, course, reached.seconds, :bounce, rolled.motion),
    }
    :lifted_off | :rolling => Step { reached }
  }
}

// Ends a step of a roll in rest, if the ball would only have crept on where friction can hold it.
fn with_rest(ball: Ball, course: Course, step: Step, rest_speed: F64) -> Step {
  proved require step.reached.stage == :roll

  spec rolls_on = step.ending is none and step.next is none
  spec rest = at_rest(step.reached)

  claim if rolls_on
      and is_creeping(ball, course, step.reached.motion, rest_speed)
      and is_held(course, rest.motion) {
    identical(result, Step { ..step, reached: rest, ending: :stopped })
  } else {
    identical(result, step)
  }

  if step.ending is not none or step.next is not none { return step }
  motion = step.reached.motion
  if not comes_to_rest(ball, course.ground, motion, rest_speed) { return step }
  reached = Point { ..step.reached, motion: Motion.still_at(motion.position) }
  Step { ..step, reached, ending: :stopped }
}

// Returns the ball at rest in the cup, if it drops there within `reach` meters.
fn holed(ball: Ball, course: Course, motion: Motion, reach: F64) -> Motion? {
  cup = try course.cup
  normal = course.ground.surface_at(cup).normal()
  if not drops(cup, ball.radius, motion, normal, reach) { return none }
  Motion.still_at(course.ground.point_at(cup))
}

// So a rest speed of 0 leaves every step as it is.
pub proof fn nothing_creeps_below_zero(ball: Ball, course: Course, motion: Motion) {
  claim not is_creeping(ball, course, motion, 0.0)
}

// A rest speed either leaves a step as it is, or stops a ball that the step left creeping.
pub proof fn rest_only_ends_a_roll(ball: Ball, course: Course, from: State, settings: Settings) {
  claim if next_step(ball, course, from, settings) returns cut
      and next_step(ball, course, from, settings.without_rest()) returns whole {
    identical(cut, whole)
      or ((from.is_struck_down or from.point.stage == :roll)
        and whole.reached.stage == :roll
        and whole.next is none
        and whole.ending is none
        and is_creeping(ball, course, whole.reached.motion, settings.rest_speed)
        and identical(cut, Step { ..whole, reached: at_rest(whole.reached), ending: :stopped }))
  }
}
