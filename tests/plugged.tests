// Lands balls on ground that's soft enough to bury them.

import /model/course { Course }
import /model/ground { Turf }
import /model/samples {
  callers_green, cm, course_on, driving_range, eight_iron, fairway, from_ground,
}
import ./playing { shot_of }

fn soaked_green(firmness: F64, x_slope: F64 = 0.0) -> Course {
  course_on(driving_range(Turf { ..callers_green, firmness }, x_slope))
}

test "a ball that buries itself stays at its dent" {
  mud = course_on(driving_range(Turf { ..fairway, firmness: 2e4, restitution: 0.0 }))
  shot = shot_of(from_ground(30.0, 45.0), mud)
  expect shot.forward == cm(6750, 0, 0, 6750) and shot.ending == :stopped
  expect shot.dents.size == 1 and shot.dents[0].depth.is_near(0.075, 0.0005)
}

test "an iron that plugs in a soaked green doesn't spin back" {
  shot = shot_of(eight_iron, soaked_green(each(1e5, 5e4, 2e4)))
  expect shot.forward == cm(14544, 0, 0, 14544)
  expect shot.ending == :stopped and shot.coverage == :measured
}

test "an iron whose dent is shallower than its radius still spins back" {
  shot = shot_of(eight_iron, soaked_green(3e5))
  expect shot.dents[0].depth.is_near(0.018, 0.0005) and shot.forward.total < shot.forward.flight
}

test "a plugged ball stays on a slope that can hold it, and rolls down one that can't" {
  gentle = shot_of(eight_iron, soaked_green(2e4, 0.05))
  steep = shot_of(eight_iron, soaked_green(2e4, 0.1))
  expect gentle.forward == cm(13884, 0, 0, 13884) and gentle.ending == :stopped
  expect steep.forward == cm(13201, 0, -23201, -10000) and steep.ending == :left_map
}
