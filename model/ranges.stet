// The flows that a ball met in its flight and in its hops, which say what to measure next.

import ./ball { Ball }
import ./points { Point, Stage }
import ./rules { is_marked_on_ground }
import ./tables { FlowRange }

// Every flow that could have marked a ball, between points too. A range is none if the ball was
// never in that stage.
pub data Ranges { flight: FlowRange? = none, hops: FlowRange? = none }

// Takes in a point. If the ball flew there, `on_the_way` has the flows that its step looked up.
pub fn Ranges.including(self, point: Point, on_the_way: FlowRange?) -> Ranges {
  flow = point.flow else return self
  flows = widened(FlowRange.at(flow), on_the_way)
  if point.stage == :flight {
    Ranges { ..self, flight: widened(@flight, flows) }
  } else {
    Ranges { ..self, hops: widened(@hops, flows) }
  }
}

pub fn Ranges.union(self, other: Ranges) -> Ranges {
  Ranges { flight: widened(@flight, other.flight), hops: widened(@hops, other.hops) }
}

fn widened(range: FlowRange?, by: FlowRange?) -> FlowRange? {
  first = range else return by
  second = by else return range
  first.union(second)
}

// Says whether a range lies within both of a ball's tables, as one that's none does.
pub spec fn is_within_tables(ball: Ball, range: FlowRange?) -> Bool {
  flows = range else return true
  ball.is_measured_over(flows)
}

// Says whether each stage in the air has a range just if it has a point, and whether that range
// leaves the tables just if one of those points is marked.
pub spec fn are_ranges_of(ball: Ball, ranges: Ranges, points: [Point]) -> Bool {
  opaque

  is_range_of(ball, ranges.flight, :flight, points)
    and is_range_of(ball, ranges.hops, :bounce, points)
    and not points.any(point => point.stage == :roll and point.is_unmeasured)
}

spec fn is_range_of(ball: Ball, range: FlowRange?, stage: Stage, points: [Point]) -> Bool {
  (range is not none) == points.any(point => point.stage == stage)
    and is_within_tables(ball, range)
      == not points.any(point => point.stage == stage and point.is_unmeasured)
}

// Says whether a point's mark comes from just its own flow and those on the way to it.
pub spec fn is_marked_by(ball: Ball, point: Point, on_the_way: FlowRange?) -> Bool {
  flow = point.flow else return is_marked_on_ground(point)
  point.stage != :roll
    and point.is_unmeasured
      == not (ball.is_measured_at(flow) and is_within_tables(ball, on_the_way))
}

pub proof fn within_widened(ball: Ball, a: FlowRange?, b: FlowRange?) {
  claim is_within_tables(ball, widened(a, b))
    == (is_within_tables(ball, a) and is_within_tables(ball, b))
}

pub proof fn one_more_point(
  ball: Ball,
  ranges: Ranges,
  points: [Point],
  point: Point,
  on_the_way: FlowRange?,
) {
  require are_ranges_of(ball, ranges, points), is_marked_by(ball, point, on_the_way)
  claim are_ranges_of(ball, ranges.including(point, on_the_way), points + [point])

  // Whichever range takes the point in stays within the tables just if the new flows are too.
  if point.flow is some(flow) {
    within_widened(ball, FlowRange.at(flow), on_the_way)
    within_widened(ball, ranges.flight, widened(FlowRange.at(flow), on_the_way))
    within_widened(ball, ranges.hops, widened(FlowRange.at(flow), on_the_way))
  }
}
