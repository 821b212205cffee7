// Shares out a shot's distance among its stages, in whole centimeters.

import ./numbers { Flat }
import ./points { Point, Stage }
import ./problem { Problem }

// In centimeters. The three stages add up exactly to the total, and any of them may be negative.
pub data Distances { flight: Int, bounce: Int, roll: Int, total: Int }

pub spec fn adds_up(distances: Distances) -> Bool {
  distances.flight + distances.bounce + distances.roll == distances.total
}

pub spec fn is_difference(extra: Distances, design: Distances, baseline: Distances) -> Bool {
  baseline.flight + extra.flight == design.flight
    and baseline.bounce + extra.bounce == design.bounce
    and baseline.roll + extra.roll == design.roll
    and baseline.total + extra.total == design.total
}

// Says whether each stage has just the centimeters that the ball passed during it.
pub spec fn is_shared_by_stage(
  distances: Distances,
  points: [Point],
  tee: Flat,
  axis: Flat,
) -> Bool {
  distances.flight == passed_during(:flight, points, tee, axis)
    and distances.bounce == passed_during(:bounce, points, tee, axis)
    and distances.roll == passed_during(:roll, points, tee, axis)
}

spec fn passed_during(stage: Stage, points: [Point], tee: Flat, axis: Flat) -> Int {
  last = points.last() else return 0
  earlier = points[..points.size - 1]
  gain = end_of(points, tee, axis) - end_of(earlier, tee, axis)
  passed_during(stage, earlier, tee, axis) + if last.stage == stage { gain } else { 0 }
}

// A path that has no points yet is at the tee.
spec fn end_of(points: [Point], tee: Flat, axis: Flat) -> Int {
  last = points.last() else return 0
  centimeters(last, tee, axis) else 0
}

// Measures a path along the unit vector `axis`, starting from `tee`.
//
// Rounding each stage by itself could leave their sum a centimeter off. So it's the ball's
// positions that are rounded, and each stage gets the whole centimeters that the ball passes during
// it.
pub fn measure(points: [Point], tee: Flat, axis: Flat) -> Distances fails Problem {
  claim succeeds or fails :overflow
  claim if succeeds { adds_up(result) }
  claim if succeeds { is_shared_by_stage(result, points, tee, axis) }
  claim if succeeds and points.last() is some(end) { centimeters(end, tee, axis) == result.total }

  var distances = Distances { flight: 0, bounce: 0, roll: 0, total: 0 }
  for at, point in points {
    // The points so far are shared out rightly, and the next gain is counted from the last of them.
    invariant is_shared_by_stage(distances, points[..at], tee, axis)
    invariant distances.total == end_of(points[..at], tee, axis)

    reached = centimeters(point, tee, axis) else fail :overflow
    distances = distances.extended(point.stage, reached) else fail :overflow
  }

  distances
}

// Returns how far along the axis a point is, to the nearest centimeter.
pub fn centimeters(point: Point, tee: Flat, axis: Flat) -> Int? {
  ((point.motion.position.xy() - tee).dot(axis) * 100.0).round().to_int()
}

// Returns how much further than `baseline` this went, stage by stage.
pub fn Distances.beyond(self, baseline: Distances) -> Distances fails Problem {
  Distances {
    flight: @flight.checked_sub(baseline.flight) else fail :overflow,
    bounce: @bounce.checked_sub(baseline.bounce) else fail :overflow,
    roll: @roll.checked_sub(baseline.roll) else fail :overflow,
    total: @total.checked_sub(baseline.total) else fail :overflow,
  }
}

// Moves the end of a shot to `total`, and credits the move to one stage.
fn Distances.extended(self, stage: Stage, total: Int) -> Distances? {
  gain = try total.checked_sub(@total)
  match stage {
    :flight => Distances { ..self, flight: try @flight.checked_add(gain), total }
    :bounce => Distances { ..self, bounce: try @bounce.checked_add(gain), total }
    :roll => Distances { ..self, roll: try @roll.checked_add(gain), total }
  }
}
