// Flies a spinning golf ball through layered wind and onto yielding turf, for a program in C.

import ./model/ball { Ball }
import ./model/bounce { Dent }
import ./model/course { Course }
import ./model/distances { Distances, measure }
import ./model/launch { Launch, direction }
import ./model/path { Ending, Point, Settings, Stage, follow }
import ./model/problem { Problem }

// Whether a shot kept to the range that its lift and drag were measured over. Where it didn't, the
// nearest measurements stood in.
pub type Coverage =
  | measured
  // The flight was all measured, but a later hop wasn't, so the bounce and the roll are estimates.
  | left_in_bounce
  // The flight left the range, so every distance is an estimate.
  | left_in_flight

pub data Shot {
  coverage: Coverage,
  ending: Ending,
  // Along the line of aim, and to the left of it.
  forward: Distances,
  left: Distances,
  // The first point is the launch, and the last is where the shot ended.
  path: List<Point>,
  // One for each landing, in order.
  dents: List<Dent>,
}

// Plays one shot to its end. The same arguments always give the same shot.
export fn play(ball: Ball, course: Course, launch: Launch, settings: Settings) -> Shot
    fails Problem {
  path = follow(ball, course, launch, settings)
  aim = direction(launch.aim_degrees)
  Shot {
    coverage: coverage_of(path.points),
    ending: path.ending,
    forward: measure(path.points, launch.tee, aim),
    left: measure(path.points, launch.tee, aim.perpendicular()),
    path: take path.points,
    dents: take path.dents,
  }
}

pub data Comparison {
  baseline: Shot,
  design: Shot,
  // The design's distances, less the baseline's.
  extra_forward: Distances,
  extra_left: Distances,
  // The worse of the two shots' marks.
  coverage: Coverage,
  // Whether both balls stopped or were holed. If not, the extras only cover part of a shot.
  is_complete: Bool,
}

// Gives two balls the same shot, and says in which stages the design gained or lost its distance.
export fn compare(
  baseline: Ball,
  design: Ball,
  course: Course,
  launch: Launch,
  settings: Settings,
) -> Comparison fails Problem {
  before = play(baseline, course, launch, settings)
  after = play(design, course, launch, settings)
  Comparison {
    extra_forward: after.forward.beyond(before.forward),
    extra_left: after.left.beyond(before.left),
    coverage: worse(before.coverage, after.coverage),
    is_complete: before.ending is :stopped | :holed and after.ending is :stopped | :holed,
    baseline: before,
    design: after,
  }
}

table worse(a: Coverage, b: Coverage) -> Coverage {
  :left_in_flight | _               => :left_in_flight
  _               | :left_in_flight => :left_in_flight
  :measured       | :measured       => :measured
  _               | _               => :left_in_bounce
}

fn coverage_of(points: [Point]) -> Coverage {
  if points.any(point => point.is_unmeasured and point.stage == :flight) { return :left_in_flight }
  if points.any(point => point.is_unmeasured) { :left_in_bounce } else { :measured }
}
