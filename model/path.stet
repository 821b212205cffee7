// Follows a ball from its launch to its end, through flight, bounces and roll.

part path_lemmas

import ./ball { Ball }
import ./bounce { Dent, bounce, max_landings }
import ./course { Course }
import ./cup { drops }
import ./flight { fly, load_on }
import ./launch { Launch }
import ./motion { Motion, gravity }
import ./numbers { Vector }
import ./points { Ending, Point, Stage, in_air, on_ground }
import ./problem { Problem }
import ./ranges { Ranges, are_ranges_of, is_marked_by, one_more_point }
import ./roll { comes_to_rest, roll }
import ./rules {
  at_rest, could_rest, gets_to_roll, has_finite_motion, is_creeping, is_cut_from, is_held,
  is_in_air_outside_tables, is_in_cup, is_marked_after_flying, is_marked_at_takeoff,
  is_marked_exactly, is_marked_on_ground, is_struck_down, never_creeps_on,
}
import ./settings { Settings, step_seconds }
import ./tables { FlowRange }

pub data Path { points: List<Point>, dents: List<Dent>, ending: Ending, ranges: Ranges }

pub fn follow(ball: Ball, course: Course, launch: Launch, settings: Settings) -> Path
    fails Problem {
  claim if succeeds {
    is_marked_exactly(ball, course, settings.time_step, result.points)
  }

  claim if succeeds {
    every point in result.points {
      point.is_unmeasured or not is_in_air_outside_tables(ball, course, point)
    }
  }

  claim if succeeds { are_ranges_of(ball, result.ranges, result.points) }
  claim if succeeds {
    never_creeps_on(ball, course, settings.rest_speed, result.points)
  }

  claim if succeeds {
    result.points.last() is some(end) and (result.ending != :stopped or is_held(course, end.motion))
  }

  claim if succeeds and result.ending == :stopped {
    result.points.last() is some(end) and end.stage == :roll
  }

  claim if succeeds and result.ending == :holed {
    result.points.last() is some(end) and is_in_cup(course, end.motion)
  }

  claim if settings.is_valid() and launch.is_valid(course.ground) {
    succeeds or fails :overflow
  } else {
    fails
  }

  claim if succeeds {
    every point in result.points { has_finite_motion(point) }
  }

  claim if succeeds {
    result.dents.size < max_landings or gets_to_roll(result.points)
  }

  claim if succeeds and is_struck_down(course, launch) {
    result.ranges.flight is none and every point in result.points { point.stage != :flight }
  }

  claim if succeeds { result.points.size <= 1 + 2 * settings.max_steps }
  claim if succeeds and result.ending == :out_of_steps { result.points.size > settings.max_steps }

  settings.check()

  var path = Path { points: [], dents: [], ending: :out_of_steps, ranges: Ranges {} }
  var now = start(ball, course, launch, settings.time_step)
  if not now.motion.is_finite() { fail :overflow }
  proof one_more_point(ball, path.ranges, path.points, now, none)
  path.points.push(now)
  path.ranges = path.ranges.including(now)
  var landings_in_a_row = 0
  for steps in 0..settings.max_steps {
    invariant path.dents.size == landings_in_a_row < max_landings or gets_to_roll(path.points)
    invariant steps < path.points.size <= 1 + 2 * steps
    invariant identical(path.points.last(), now)

    // The rules for marks, ranges and rest hold of the path so far.
    invariant is_marked_exactly(ball, course, settings.time_step, path.points)
    invariant are_ranges_of(ball, path.ranges, path.points)
    invariant never_creeps_on(ball, course, settings.rest_speed, path.points)
    invariant path.points.size < 2
      or now.stage != :roll
      or not could_rest(ball, course, settings.rest_speed, path.points[path.points.size - 2], now)
    invariant every point in path.points {
      point.is_unmeasured or not is_in_air_outside_tables(ball, course, point)
    }

    step = if now.stage == :roll {
      rolled = step_on_ground(ball, course, now, settings.time_step)
      with_rest(ball, course, rolled, settings.rest_speed)
    } else {
      step_in_air(ball, course, now, landings_in_a_row, settings.time_step)
    }

    if not step.reached.motion.is_finite() { fail :overflow }

    // The flows on the way mark this point, and go into its stage's range, so the two still agree.
    proof one_more_point(ball, path.ranges, path.points, step.reached, step.flows)
    path.points.push(step.reached)
    path.ranges = path.ranges.including(step.reached, step.flows)
    now = step.reached
    if step.dent is some(dent) {
      path.dents.push(dent)
      landings_in_a_row += 1
    }

    if now.stage == :roll { landings_in_a_row = 0 }
    if step.next is some(next) {
      if not next.motion.is_finite() { fail :overflow }
      proof one_more_point(ball, path.ranges, path.points, next, none)
      path.points.push(next)
      path.ranges = path.ranges.including(next)
      now = next
    }

    if step.ending is some(ending) {
      path.ending = ending
      break
    }
  }

  path
}

// In meters. A ball that would rise less than this stays in the grass.
const min_hop_height = 0.005

// With no lift, a ball that leaves level turf more slowly than this, in m/s, would rise under 5 mm.
const min_hop_speed = 0.313

// A ball that's struck along the ground, as in a putt, has no flight unless its lift gives it one,
// or the ground falls away. One that's struck down into the turf has none, and starts on the
// ground.
fn start(ball: Ball, course: Course, launch: Launch, time_step: F64) -> Point fails Problem {
  claim if launch.is_valid(course.ground) { succeeds or fails :overflow } else { fails }
  claim if succeeds { is_marked_by(ball, result, none) }

  motion = launch.motion(course.ground)
  normal = course.ground.surface_at(launch.tee).normal()
  if launch.tee_height == 0.0 and is_sinking(motion, normal) { return on_ground(0.0, motion) }
  if launch.tee_height == 0.0 and motion.velocity.dot(normal) < min_hop_speed {
    return hop_or_roll(ball, course, 0.0, :flight, motion.without_sinking(normal), time_step)
  }

  in_air(ball, course, 0.0, :flight, motion)
}

// Returns whether a ball is going into the turf as fast as one that has dropped 5 mm.
fn is_sinking(motion: Motion, normal: Vector) -> Bool {
  motion.velocity.dot(normal) <= -min_hop_speed
}

// Puts a ball that's leaving the turf in the air as `stage`. If it would rise under 5 mm, it stays
// in the grass and rolls.
fn hop_or_roll(
  ball: Ball,
  course: Course,
  seconds: F64,
  stage: Stage,
  motion: Motion,
  time_step: F64,
) -> Point fails Problem {
  claim succeeds or fails :overflow
  claim if succeeds {
    identical(result, in_air(ball, course, seconds, stage, motion))
      or (identical(result, on_ground(seconds, result.motion))
        and is_roll_of(course, motion, result))
  }

  normal = course.ground.surface_at(motion.position.xy()).normal()
  rising = motion.velocity.dot(normal)
  if rising >= min_hop_speed { return in_air(ball, course, seconds, stage, motion) }

  // Lift bears a share of the ball's weight, and may bear all of it. If it's enough for a hop as
  // the ball sets off, the ball needs only to stay up for a step, though its lift may then fade.
  borne = load_on(ball, course, motion).acceleration.dot(normal) / gravity
  is_lifted = rising * rising >= min_hop_speed * min_hop_speed * (1.0 - borne)
  long_enough = if is_lifted { step_seconds(course, motion, time_step) } else { F64.infinity() }
  if gets_clear(ball, course, motion, time_step, long_enough) {
    return in_air(ball, course, seconds, stage, motion)
  }

  on_ground(seconds, motion.along_ground(normal))
}

// Says whether a ball was too slow to hop by itself, and has lost only its speed off the turf.
spec fn is_roll_of(course: Course, leaving: Motion, point: Point) -> Bool {
  normal = course.ground.surface_at(leaving.position.xy()).normal()
  identical(point.motion, leaving.along_ground(normal))
    and not leaving.velocity.dot(normal) >= min_hop_speed
}

// Where one step led. `next` is there if the ball then bounced, or changed its stage.
data Step {
  reached: Point,
  // What a step in the air looked up on its way.
  flows: FlowRange? = none,
  next: Point? = none,
  dent: Dent? = none,
  ending: Ending? = none,
}

spec fn is_next_marked(ball: Ball, course: Course, step: Step) -> Bool {
  next = step.next else return true
  is_marked_on_ground(next) or is_marked_at_takeoff(ball, course, step.reached, next)
}

spec fn is_marked_by_its_flows(ball: Ball, step: Step) -> Bool {
  is_marked_by(ball, step.reached, step.flows)
    and if step.next is some(next) { is_marked_by(ball, next, none) }
}

fn step_in_air(
  ball: Ball,
  course: Course,
  from: Point,
  earlier_landings: Int,
  time_step: F64,
) -> Step fails Problem {
  claim if succeeds and from.stage != :roll { is_marked_by_its_flows(ball, result) }
  claim if succeeds {
    is_marked_after_flying(ball, course, time_step, from, result.reached)
      and is_next_marked(ball, course, result)
  }

  claim succeeds or fails :overflow
  claim if succeeds { result.ending != :stopped and result.ending != :out_of_steps }
  claim if succeeds and result.ending == :holed {
    result.next is some(next) and is_in_cup(course, next.motion)
  }

  // A ball bounces off the turf and the slope of the very place where it lands.
  claim if succeeds and result.dent is some(dent) {
    result.next is some(next)
      and is_bounce(ball, course, result.reached, earlier_landings, dent, next)
  }

  flown = fly(ball, course, from.motion, step_seconds(course, from.motion, time_step))
  seconds = from.seconds + flown.seconds
  flows = flown.flows
  reached =
    in_air(ball, course, seconds, from.stage, flown.motion, not ball.is_measured_over(flows))
  match flown.arrival {
    :in_air => Step { reached, flows }
    :at_edge => Step { reached, flows, ending: :left_map }
    :landed => {
      after = land(ball, course, reached, earlier_landings, time_step)
      Step { ..after, reached, flows, next: after.reached }
    }
  }
}

// Holes or bounces a ball that's meeting the turf, which takes no time.
fn land(ball: Ball, course: Course, from: Point, earlier_landings: Int, time_step: F64) -> Step
    fails Problem {
  Point { seconds, motion, .. } = from
  if holed(ball, course, motion, 0.0) is some(in_cup) {
    return Step { reached: on_ground(seconds, in_cup), ending: :holed }
  }

  after = bounce(ball, course.ground.surface_at(motion.position.xy()), motion, earlier_landings)
  if not after.dent.depth.is_finite() or not after.dent.speed.is_finite() { fail :overflow }
  reached = if after.is_grounded {
    on_ground(seconds, after.motion)
  } else {
    hop_or_roll(ball, course, seconds, :bounce, after.motion, time_step)
  }

  Step { reached, dent: after.dent }
}

// Says whether a ball that sank deeper than its radius is in its dent, with no speed or spin.
spec fn is_plugged_if_deep(ball: Ball, dent: Dent, next: Point) -> Bool {
  if dent.depth > ball.radius {
    next.stage == :roll and identical(next.motion, Motion.still_at(dent.position))
  }
}

spec fn is_bounce(
  ball: Ball,
  course: Course,
  landing: Point,
  earlier_landings: Int,
  dent: Dent,
  next: Point,
) -> Bool {
  surface = course.ground.surface_at(dent.position.xy())
  after = bounce(ball, surface, landing.motion, earlier_landings)
  identical(dent.position, landing.motion.position)
    and identical(dent, after.dent)
    and is_plugged_if_deep(ball, dent, next)
    and if after.is_grounded {
      next.stage == :roll and identical(next.motion, after.motion)
    } else if next.stage == :roll {
      is_roll_of(course, after.motion, next)
    } else {
      next.stage == :bounce and identical(next.motion, after.motion)
    }
}

fn step_on_ground(ball: Ball, course: Course, from: Point, time_step: F64) -> Step fails Problem {
  claim succeeds or fails :overflow
  claim if succeeds { is_marked_by_its_flows(ball, result) }
  claim if succeeds {
    (is_marked_on_ground(result.reached)
        or is_marked_at_takeoff(ball, course, from, result.reached))
      and is_next_marked(ball, course, result)
  }

  claim if succeeds and result.ending == :stopped {
    result.next is none and is_held(course, result.reached.motion)
  }

  claim if succeeds and result.ending == :holed {
    result.next is none and is_in_cup(course, result.reached.motion)
  }

  claim if succeeds and result.dent is some(dent) {
    is_bounce(ball, course, from, 0, dent, result.reached)
  }

  // A ball that was struck down into the turf lands at its tee.
  if from.seconds == 0.0
      and is_sinking(from.motion, course.ground.surface_at(from.motion.position.xy()).normal()) {
    return land(ball, course, from, 0, time_step)
  }

  rolled = roll(ball, course.ground, from.motion, step_seconds(course, from.motion, time_step))
  reached = on_ground(from.seconds + rolled.seconds, rolled.motion)
  reach = (rolled.motion.position.xy() - from.motion.position.xy()).length()
  if (holed(ball, course, from.motion, reach) else holed(ball, course, rolled.motion, 0.0))
      is some(in_cup) {
    return Step { reached: on_ground(reached.seconds, in_cup), ending: :holed }
  }

  match rolled.progress {
    :at_rest => Step { reached, ending: :stopped }
    :at_edge => Step { reached, ending: :left_map }
    :lifted_off if gets_clear(ball, course, rolled.motion, time_step, rolled.seconds) => Step {
      reached,
      next: in_air(ball, course, reached.seconds, :bounce, rolled.motion),
    }
    :lifted_off | :rolling => Step { reached }
  }
}

// Ends a step of a roll in rest, if the ball would only have crept on where friction can hold it.
fn with_rest(ball: Ball, course: Course, step: Step, rest_speed: F64) -> Step {
  spec rolls_on = step.reached.stage == :roll and step.ending is none and step.next is none
  spec rest = at_rest(step.reached)

  claim if rolls_on
      and is_creeping(ball, course, step.reached.motion, rest_speed)
      and is_held(course, rest.motion) {
    identical(result, Step { ..step, reached: rest, ending: :stopped })
  } else {
    identical(result, step)
  }

  if step.reached.stage != :roll or step.ending is not none or step.next is not none { return step }
  motion = step.reached.motion
  if not comes_to_rest(ball, course.ground, motion, rest_speed) { return step }
  reached = Point { ..step.reached, motion: Motion.still_at(motion.position) }
  Step { ..step, reached, ending: :stopped }
}

// This bounds the work of looking ahead. A ball that's in the air for so many steps is flying.
const max_steps_ahead = 10_000

// Returns whether a ball that's leaving the ground would rise out of the grass, or stay off the
// ground for `seconds`, before it touches again. The air may press it down, or the ground may rise
// before it falls away, so this takes the very steps that the ball would.
fn gets_clear(ball: Ball, course: Course, from: Motion, time_step: F64, seconds: F64) -> Bool
    fails Problem {
  claim succeeds or fails :overflow

  var motion = from, left = seconds
  for _ in 0..max_steps_ahead {
    longest = min(step_seconds(course, motion, time_step), left)
    flown = fly(ball, course, motion, longest, ceiling: min_hop_height)
    if flown.arrival != :in_air { return false }
    motion = flown.motion
    left -= flown.seconds
    if left <= 0.0 or course.clearance(motion.position) >= min_hop_height { break }
  }

  true
}

// Returns the ball at rest in the cup, if it drops there within `reach` meters.
fn holed(ball: Ball, course: Course, motion: Motion, reach: F64) -> Motion? {
  cup = try course.cup
  normal = course.ground.surface_at(cup).normal()
  if not drops(cup, ball.radius, motion, normal, reach) { return none }
  Motion.still_at(course.ground.point_at(cup))
}
