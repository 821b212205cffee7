// Strikes balls from the ground down into the turf.

import /rollout { Coverage, Shot, play, trial }
import /model/course { Course }
import /model/launch { Launch }
import /model/path { Ranges, Settings }
import /model/samples {
  callers_green, cm, course_on, fairway, from_ground, long_range, new_ball, putt, tour_ball,
}

fn uphill_green() -> Course { course_on(long_range(callers_green, 0.06)) }

fn shot_of(launch: Launch, course: Course = course_on(long_range(fairway))) -> Shot {
  play(tour_ball(), course, launch, Settings.standard())
}

test "a level putt up a slope makes its dent, and isn't marked" {
  shot = shot_of(putt(6.0), uphill_green())
  expect shot.forward == cm(0, 0, 895, 895) and shot.dents.size == 1
  expect shot.ending == :stopped and shot.coverage == :measured
}

test "a trial counts that putt, and has nothing to measure for it" {
  measured = u8(Int(Coverage.measured))
  result =
    trial(tour_ball(), new_ball(), uphill_green(), [putt(6.0)], Settings.standard(), measured)
  expect result.counted == 1
  expect result.baseline_ranges == Ranges {} and result.design_ranges == Ranges {}
}

test "a ball that's struck down marks only its hops, and one that's struck up marks its flight" {
  (down, up) = (shot_of(from_ground(10.0, -10.0)), shot_of(from_ground(10.0, 10.0)))
  expect down.forward.flight == 0 and down.forward.bounce > 0 and down.coverage == :left_in_bounce
  expect up.forward.flight == 343 and up.coverage == :left_in_flight
}
