// Flies a spinning golf ball through layered wind and onto yielding turf, for a program in C.

// A panic would end the lab's whole program.
must not panic

part trial, summary

import ./model/averages { SideBySide, average, is_average_of, standard_error }
import ./model/ball { Ball }
import ./model/bounce { Dent }
import ./model/course { Course }
import ./model/distances {
  Distances, adds_up, centimeters, is_difference, is_shared_by_stage, measure,
}
import ./model/launch { Launch, direction }
import ./model/path { Path, follow, path_is_cut }
import ./model/points { Ending, Point }
import ./model/problem { Problem }
import ./model/ranges { Ranges, is_within_tables, within_widened }
import ./model/rules {
  gets_to_roll, has_finite_motion, is_cut_from, is_held, is_in_air_outside_tables, is_in_cup,
  is_marked_exactly, is_struck_down, never_creeps_on,
}
import ./model/settings { Settings }

// Whether a shot kept to the range that its lift and drag were measured over. Where it didn't, the
// nearest measurements stood in.
pub type Coverage =
  | measured
  // The flight was all measured, but a later hop wasn't, so the bounce and the roll are estimates.
  | left_in_bounce
  // The flight left the range, so every distance is an estimate.
  | left_in_flight

pub data Shot {
  coverage: Coverage,
  ending: Ending,
  // Along the line of aim, and to the left of it.
  forward: Distances,
  left: Distances,
  // The first point is the launch, and the last is where the shot ended.
  path: List<Point>,
  // One for each landing, in order.
  dents: List<Dent>,
}

// Plays one shot to its end. The same arguments always give the same shot.
export fn play(ball: Ball, course: Course, launch: Launch, settings: Settings) -> Shot
    fails Problem {
  claim terminates

  // **Refused** if its numbers are bad, and otherwise only if they grow too large.
  claim if settings.is_valid() and launch.is_valid(course.ground) {
    succeeds or fails :overflow
  } else {
    fails
  }

  claim if succeeds {
    every point in result.path { has_finite_motion(point) }
  }

  // **Bounded** by `max_steps`, and not cut short before it.
  claim if succeeds { result.path.size <= 1 + 2 * settings.max_steps }
  claim if succeeds and result.ending == :out_of_steps { result.path.size > settings.max_steps }

  // **Marked.** A point outside the tables is marked, and a shot is marked just if a point is.
  claim if succeeds {
    every point in result.path {
      if is_in_air_outside_tables(ball, course, point) {
        point.is_unmeasured
          and result.coverage != :measured
          and (point.stage != :flight or result.coverage == :left_in_flight)
      }
    }
  }

  claim if succeeds {
    (result.coverage != :measured) == result.path.any(point => point.is_unmeasured)
  }

  // **No mark is missing or false,** at a point or on the way to it, and only a mark in the flight
  // puts the carry in doubt.
  claim if succeeds {
    is_marked_exactly(ball, course, settings.time_step, result.path)
  }

  claim if succeeds {
    (result.coverage == :left_in_flight)
      == result.path.any(point => point.stage == :flight and point.is_unmeasured)
  }

  // **No flight** for a ball that's struck down into the turf.
  claim if succeeds and is_struck_down(course, launch) {
    result.coverage != :left_in_flight and every point in result.path { point.stage != :flight }
  }

  // **Hops die away,** so a ball that goes on landing gets to roll.
  claim if succeeds { result.dents.size < 23 or gets_to_roll(result.path) }

  // **Held.**
  claim if succeeds and result.ending == :stopped {
    result.path.last() is some(end) and is_held(course, end.motion)
  }

  // **At rest** only on the ground, and as soon as it's creeping where it can be held.
  claim if succeeds and result.ending == :stopped {
    result.path.last() is some(end) and end.stage == :roll
  }

  claim if succeeds {
    never_creeps_on(ball, course, settings.rest_speed, result.path)
  }

  // The only other way to finish is in the lab's own cup.
  claim if succeeds and result.ending == :holed {
    result.path.last() is some(end) and is_in_cup(course, end.motion)
  }

  // **Adds up.**
  claim if succeeds { adds_up(result.forward) and adds_up(result.left) }

  spec ahead = direction(launch.aim_degrees)

  // The totals are where the ball ended, and each stage has its own part of them.
  claim if succeeds {
    result.path.last() is some(end)
      and centimeters(end, launch.tee, ahead) == result.forward.total
      and centimeters(end, launch.tee, ahead.perpendicular()) == result.left.total
  }

  claim if succeeds {
    is_shared_by_stage(result.forward, result.path, launch.tee, ahead)
      and is_shared_by_stage(result.left, result.path, launch.tee, ahead.perpendicular())
  }

  Played { shot, .. } = play_with_ranges(ball, course, launch, settings)
  shot
}

// A shot, and the ranges of its flows, which only a trial reports.
data Played { shot: Shot, ranges: Ranges }

fn play_with_ranges(ball: Ball, course: Course, launch: Launch, settings: Settings) -> Played
    fails Problem {
  claim if succeeds { explains_marks(ball, result.ranges, [result.shot.coverage]) }

  Path { points, dents, ending, ranges } = follow(ball, course, launch, settings)
  aim = direction(launch.aim_degrees)
  shot = Shot {
    coverage: coverage_of(points),
    ending,
    forward: measure(points, launch.tee, aim),
    left: measure(points, launch.tee, aim.perpendicular()),
    path: points,
    dents,
  }

  Played { shot, ranges }
}

// **Only cut short.** A rest speed either leaves a shot as it is, or stops it at one of its points.
pub proof fn rest_speed_only_cuts_short(
  ball: Ball,
  course: Course,
  launch: Launch,
  settings: Settings,
) {
  claim if play(ball, course, launch, settings) returns shot
      and play(ball, course, launch, settings.without_rest()) returns whole {
    identical(shot, whole)
      or (shot.ending == :stopped
        and is_cut_from(ball, course, settings.rest_speed, shot.path, whole.path))
  }

  if follow(ball, course, launch, settings) succeeds
      and follow(ball, course, launch, settings.without_rest()) succeeds {
    path_is_cut(ball, course, launch, settings)
  }
}

pub data Comparison {
  baseline: Shot,
  design: Shot,
  // The design's distances, less the baseline's.
  extra_forward: Distances,
  extra_left: Distances,
  // The worse of the two shots' marks.
  coverage: Coverage,
  // Whether both balls stopped or were holed. If not, the extras only cover part of a shot.
  is_complete: Bool,
}

// Gives two balls the same shot, and says in which stages the design gained or lost its distance.
export fn compare(
  baseline: Ball,
  design: Ball,
  course: Course,
  launch: Launch,
  settings: Settings,
) -> Comparison fails Problem {
  claim terminates

  // **Refused** just as a shot is.
  claim if settings.is_valid() and launch.is_valid(course.ground) {
    succeeds or fails :overflow
  } else {
    fails
  }

  // **Same shot.**
  claim if succeeds {
    identical(result.baseline, play(baseline, course, launch, settings))
  }

  claim if succeeds {
    identical(result.design, play(design, course, launch, settings))
  }

  // **Adds up.**
  claim if succeeds { adds_up(result.extra_forward) and adds_up(result.extra_left) }
  claim if succeeds {
    is_difference(result.extra_forward, result.design.forward, result.baseline.forward)
      and is_difference(result.extra_left, result.design.left, result.baseline.left)
  }

  // **Marked.**
  claim if succeeds {
    (result.coverage == :measured)
      == (result.baseline.coverage == :measured and result.design.coverage == :measured)
  }

  claim if succeeds {
    (result.coverage == :left_in_flight)
      == (result.baseline.coverage == :left_in_flight or result.design.coverage == :left_in_flight)
  }

  // **Complete** just if neither shot was cut short.
  claim if succeeds {
    result.is_complete == not (is_cut_short(result.baseline) or is_cut_short(result.design))
  }

  Compared { comparison, .. } = compare_with_ranges(baseline, design, course, launch, settings)
  comparison
}

data Compared { comparison: Comparison, baseline_ranges: Ranges, design_ranges: Ranges }

fn compare_with_ranges(
  baseline: Ball,
  design: Ball,
  course: Course,
  launch: Launch,
  settings: Settings,
) -> Compared fails Problem {
  before = play_with_ranges(baseline, course, launch, settings)
  after = play_with_ranges(design, course, launch, settings)
  Compared {
    baseline_ranges: before.ranges,
    design_ranges: after.ranges,
    comparison: comparison_of(take before.shot, take after.shot),
  }
}

fn comparison_of(take before: Shot, take after: Shot) -> Comparison fails Problem {
  Comparison {
    extra_forward: after.forward.beyond(before.forward),
    extra_left: after.left.beyond(before.left),
    coverage: worse(before.coverage, after.coverage),
    is_complete: before.ending is :stopped | :holed and after.ending is :stopped | :holed,
    baseline: before,
    design: after,
  }
}

spec fn is_cut_short(shot: Shot) -> Bool {
  shot.ending == :left_map or shot.ending == :out_of_steps
}

table worse(a: Coverage, b: Coverage) -> Coverage {
  :left_in_flight | _               => :left_in_flight
  _               | :left_in_flight => :left_in_flight
  :measured       | :measured       => :measured
  _               | _               => :left_in_bounce
}

fn coverage_of(points: [Point]) -> Coverage {
  if points.any(point => point.is_unmeasured and point.stage == :flight) { return :left_in_flight }
  if points.any(point => point.is_unmeasured) { :left_in_bounce } else { :measured }
}
