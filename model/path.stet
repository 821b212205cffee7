// Follows a ball from its launch to its end, through flight, bounces and roll.

part path_lemmas

import ./ball { Ball }
import ./bounce { Dent, max_landings }
import ./course { Course }
import ./launch { Launch }
import ./points { Ending, Point }
import ./problem { Problem }
import ./ranges { Ranges, are_ranges_of, is_marked_by, one_more_point }
import ./rules {
  at_rest, could_rest, gets_to_roll, has_finite_motion, is_cut_from, is_held,
  is_in_air_outside_tables, is_in_cup, is_marked_exactly, is_struck_down, never_creeps_on,
}
import ./settings { Settings }
import ./steps { Step, next_step, rest_only_ends_a_roll, state_after }
import ./tables { FlowRange }
import ./takeoff { start }

pub data Path { points: List<Point>, dents: List<Dent>, ending: Ending, ranges: Ranges }

pub fn follow(ball: Ball, course: Course, launch: Launch, settings: Settings) -> Path
    fails Problem {
  claim if succeeds {
    is_marked_exactly(ball, course, settings.time_step, result.points)
  }

  claim if succeeds {
    every point in result.points {
      point.is_unmeasured or not is_in_air_outside_tables(ball, course, point)
    }
  }

  claim if succeeds { are_ranges_of(ball, result.ranges, result.points) }
  claim if succeeds {
    never_creeps_on(ball, course, settings.rest_speed, result.points)
  }

  claim if succeeds {
    result.points.last() is some(end) and (result.ending != :stopped or is_held(course, end.motion))
  }

  claim if succeeds and result.ending == :stopped {
    result.points.last() is some(end) and end.stage == :roll
  }

  claim if succeeds and result.ending == :holed {
    result.points.last() is some(end) and is_in_cup(course, end.motion)
  }

  claim if settings.is_valid() and launch.is_valid(course.ground) {
    succeeds or fails :overflow
  } else {
    fails
  }

  claim if succeeds {
    every point in result.points { has_finite_motion(point) }
  }

  claim if succeeds {
    result.dents.size < max_landings or gets_to_roll(result.points)
  }

  claim if succeeds and is_struck_down(course, launch) {
    result.ranges.flight is none and every point in result.points { point.stage != :flight }
  }

  claim if succeeds { result.points.size <= 1 + 2 * settings.max_steps }
  claim if succeeds and result.ending == :out_of_steps { result.points.size > settings.max_steps }

  settings.check()

  var path = Path { points: [], dents: [], ending: :out_of_steps, ranges: Ranges {} }
  var now = start(ball, course, launch, settings.time_step)
  path.add(ball, now.point)
  for steps in 0..settings.max_steps {
    invariant path.dents.size == now.landings_in_a_row < max_landings or gets_to_roll(path.points)
    invariant 0 <= now.landings_in_a_row <= steps < path.points.size <= 1 + 2 * steps
    invariant identical(path.points.last(), now.point)
    invariant not now.is_struck_down or (now.point.stage == :roll and now.landings_in_a_row == 0)

    // The rules for marks, ranges and rest hold of the path so far.
    invariant is_marked_exactly(ball, course, settings.time_step, path.points)
    invariant are_ranges_of(ball, path.ranges, path.points)
    invariant never_creeps_on(ball, course, settings.rest_speed, path.points)
    invariant path.points.size < 2
      or now.point.stage != :roll
      or not could_rest(
        ball,
        course,
        settings.rest_speed,
        path.points[path.points.size - 2],
        now.point,
      )
    invariant every point in path.points {
      point.is_unmeasured or not is_in_air_outside_tables(ball, course, point)
    }

    invariant if is_struck_down(course, launch) {
      path.ranges.flight is none and every point in path.points { point.stage != :flight }
    }

    step = next_step(ball, course, now, settings)
    path.add(ball, step.reached, step.flows)
    if step.next is some(next) { path.add(ball, next) }
    if step.dent is some(dent) { path.dents.push(dent) }
    now = state_after(step, now.landings_in_a_row)
    if step.ending is some(ending) {
      path.ending = ending
      break
    }
  }

  path
}

// Adds a point. If the ball flew there, `on_the_way` has the flows that its step looked up.
fn Path.add(edit self, ball: Ball, point: Point, on_the_way: FlowRange? = none) fails Problem {
  // The flows that mark the point also go into its stage's range, so the two still agree.
  proved require are_ranges_of(ball, @ranges, @points), is_marked_by(ball, point, on_the_way)
  claim are_ranges_of(ball, @ranges, @points)

  if not point.motion.is_finite() { fail :overflow }
  proof one_more_point(ball, @ranges, @points, point, on_the_way)
  @points.push(point)
  @ranges = @ranges.including(point, on_the_way)
}
