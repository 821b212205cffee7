// Lands balls on ground that's soft enough to bury them.

import /rollout { Shot, play }
import /model/ground { Turf }
import /model/launch { Launch }
import /model/path { Settings }
import /model/samples {
  callers_green, cm, course_on, driving_range, eight_iron, fairway, from_ground, tour_ball,
}

fn shot_on(turf: Turf, launch: Launch, x_slope: F64 = 0.0) -> Shot {
  play(tour_ball(), course_on(driving_range(turf, x_slope)), launch, Settings.standard())
}

fn soaked(firmness: F64) -> Turf { Turf { ..callers_green, firmness } }

test "a ball that buries itself stays at its dent" {
  shot = shot_on(Turf { ..fairway, firmness: 2e4, restitution: 0.0 }, from_ground(30.0, 45.0))
  expect shot.forward == cm(6750, 0, 0, 6750) and shot.ending == :stopped
  expect shot.dents.size == 1 and shot.dents[0].depth.is_near(0.075, 0.0005)
}

test "an iron that plugs in a soaked green doesn't spin back" {
  shot = shot_on(soaked(each(1e5, 5e4, 2e4)), eight_iron)
  expect shot.forward == cm(14544, 0, 0, 14544)
  expect shot.ending == :stopped and shot.coverage == :measured
}

test "an iron whose dent is shallower than its radius still spins back" {
  shot = shot_on(soaked(3e5), eight_iron)
  expect shot.dents[0].depth.is_near(0.018, 0.0005) and shot.forward.total < shot.forward.flight
}

test "a plugged ball stays on a slope that can hold it, and rolls down one that can't" {
  (gentle, steep) = (shot_on(soaked(2e4), eight_iron, 0.05), shot_on(soaked(2e4), eight_iron, 0.1))
  expect gentle.forward == cm(13884, 0, 0, 13884) and gentle.ending == :stopped
  expect steep.forward == cm(13201, 0, -23201, -10000) and steep.ending == :left_map
}
