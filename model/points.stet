// What a path is made of: its points, their stages, and its ending.

import ./ball { Ball }
import ./course { Course }
import ./flight { load_on }
import ./motion { Motion }
import ./tables { Flow }

pub type Stage =
  // In the air, before the first landing.
  | flight
  // In the air, after the ball has been on the ground.
  | bounce
  // On the ground, whether it's skidding or rolling, or has just been struck down into the turf.
  | roll

pub type Ending =
  // The ball is at rest, where friction holds it.
  | stopped
  // It dropped into the cup. Its last point is the middle of the cup, which it gets to by a roll.
  | holed
  // It reached the edge of the surveyed ground, so its distances are only those up to there.
  | left_map
  // It hadn't stopped after `max_steps`, so its distances are only those up to then.
  | out_of_steps

// The ball at one moment. A landing has two of these, for just before it and just after.
pub data Point {
  seconds: F64,
  // The stage that the ball was in on its way here from the point before.
  stage: Stage,
  motion: Motion,
  // Where the ball is in the tables. It's none during a roll, which doesn't use them.
  flow: Flow?,
  // Whether the ball was outside the tables' measured range, here or on its way here.
  is_unmeasured: Bool,
}

// All that a ball's next step depends on.
pub data State {
  point: Point,
  // Whether it has just been struck down into the turf, and has yet to make its dent.
  is_struck_down: Bool = false,
  // How many times it has landed since it was struck, or since it last rolled.
  landings_in_a_row: Int = 0,
}

pub fn in_air(
  ball: Ball,
  course: Course,
  seconds: F64,
  stage: Stage,
  motion: Motion,
  was_unmeasured: Bool = false,
) -> Point {
  flow = load_on(ball, course, motion).flow
  is_unmeasured = was_unmeasured or not ball.is_measured_at(flow)
  Point { seconds, stage, motion, flow, is_unmeasured }
}

pub fn on_ground(seconds: F64, motion: Motion) -> Point {
  Point { seconds, stage: :roll, motion, flow: none, is_unmeasured: false }
}
