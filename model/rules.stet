// The terms that the claims about a path are stated in. They're kept apart from the code that they
// judge, so that one slip can't change both.

import ./ball { Ball }
import ./course { Course }
import ./flight { fly, is_outside_tables, strays }
import ./launch { Launch }
import ./motion { Motion }
import ./numbers { Vector }
import ./points { Point }
import ./settings { step_seconds }

// Says whether every point of a path has the mark that it should, with none missing and none false.
pub spec fn is_marked_exactly(ball: Ball, course: Course, time_step: F64, points: [Point]) -> Bool {
  points.first() is some(first)
    and first.is_unmeasured == is_in_air_outside_tables(ball, course, first)
    and every i in 1..points.size {
      has_its_mark(ball, course, time_step, points[i - 1], points[i])
    }
}

pub spec fn is_in_air_outside_tables(ball: Ball, course: Course, point: Point) -> Bool {
  point.stage != :roll and is_outside_tables(ball, course, point.motion)
}

spec fn has_its_mark(
  ball: Ball,
  course: Course,
  time_step: F64,
  before: Point,
  point: Point,
) -> Bool {
  is_marked_on_ground(point)
    or is_marked_at_takeoff(ball, course, before, point)
    or is_marked_after_flying(ball, course, time_step, before, point)
}

pub spec fn is_marked_on_ground(point: Point) -> Bool {
  point.stage == :roll and not point.is_unmeasured
}

// The ball has just left the ground, so there's no way here to account for.
pub spec fn is_marked_at_takeoff(ball: Ball, course: Course, before: Point, point: Point) -> Bool {
  point.stage == :bounce
    and identical(point.seconds, before.seconds)
    and identical(point.motion.position, before.motion.position)
    and point.is_unmeasured == is_outside_tables(ball, course, point.motion)
}

pub spec fn is_marked_after_flying(
  ball: Ball,
  course: Course,
  time_step: F64,
  before: Point,
  point: Point,
) -> Bool {
  opaque

  fly(ball, course, before.motion, step_seconds(course, before.motion, time_step)) returns flown
    and identical(point.motion, flown.motion)
    and point.stage == before.stage
    and point.is_unmeasured
      == (is_outside_tables(ball, course, point.motion)
        or strays(ball, course, before.motion, flown.seconds))
}

// Says whether a ball is still, on a slope that it can neither roll nor slide down.
pub spec fn is_held(course: Course, motion: Motion) -> Bool {
  surface = course.ground.surface_at(motion.position.xy())
  motion.velocity == Vector.zero()
    and motion.spin == Vector.zero()
    and surface.slope.length() <= surface.turf.rolling_resistance
    and surface.slope.length() <= surface.turf.grip
}

pub spec fn is_creeping(ball: Ball, course: Course, motion: Motion, rest_speed: F64) -> Bool {
  Motion { position, velocity, spin } = motion
  upright = course.ground.surface_at(position.xy()).normal()
  velocity.length() < rest_speed and (spin.cross(upright) * ball.radius).length() < rest_speed
}

// The same moment and place on the ground, with no speed or spin.
pub spec fn at_rest(point: Point) -> Point {
  Point { ..point, motion: Motion.still_at(point.motion.position) }
}

// Says whether a path is a whole one as far as a point where the ball is creeping, and rests there.
pub spec fn is_cut_from(
  ball: Ball,
  course: Course,
  rest_speed: F64,
  cut: [Point],
  whole: [Point],
) -> Bool {
  last = cut.size - 1
  0 < last < whole.size
    and (every i in 0..last { identical(cut[i], whole[i]) })
    and whole[last - 1].stage == :roll
    and whole[last].stage == :roll
    and is_creeping(ball, course, whole[last].motion, rest_speed)
    and identical(cut[last], at_rest(whole[last]))
}

// Says whether a step of a roll left the ball creeping where friction could hold it.
pub spec fn could_rest(
  ball: Ball,
  course: Course,
  rest_speed: F64,
  before: Point,
  point: Point,
) -> Bool {
  before.stage == :roll
    and is_creeping(ball, course, point.motion, rest_speed)
    and is_held(course, at_rest(point).motion)
}

// Says whether a ball never rolls on from a point where it could rest.
pub spec fn never_creeps_on(ball: Ball, course: Course, rest_speed: F64, points: [Point]) -> Bool {
  every i in 2..points.size {
    points[i].stage != :roll
      or not could_rest(ball, course, rest_speed, points[i - 2], points[i - 1])
  }
}

// Says whether a ball is struck from the ground, and into it fast enough to make a dent.
pub spec fn is_struck_down(course: Course, launch: Launch) -> Bool {
  launch.tee_height == 0.0
    and launch.motion(course.ground) returns motion
    and motion.velocity.dot(course.ground.surface_at(launch.tee).normal()) <= -0.313
}

// Says whether a ball is on the ground at any point after its launch.
pub spec fn gets_to_roll(points: [Point]) -> Bool {
  any i in 1..points.size { points[i].stage == :roll }
}

pub spec fn is_in_cup(course: Course, motion: Motion) -> Bool {
  identical(course.cup, motion.position.xy()) and motion.velocity == Vector.zero()
}

pub spec fn has_finite_motion(point: Point) -> Bool {
  Motion { position, velocity, spin } = point.motion
  position.is_finite() and velocity.is_finite() and spin.is_finite()
}
