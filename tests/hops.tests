// Plays shots down slopes and with the wind, where a ball could skip on for as long as they last.

import vectors { vec3 }
import /rollout { Shot, play }
import /model/course { WindLayer }
import /model/ground { Survey, Turf }
import /model/launch { Launch }
import /model/path { Settings }
import /model/samples {
  callers_green, cm, course_on, drive, eight_iron, fairway, from_ground, long_range, tour_ball,
}

const slower_drive = Launch { ..drive, speed: 70.0 }

fn shot_on(ground: Survey, launch: Launch, tailwind: F64 = 0.0) -> Shot {
  wind = [WindLayer { height: 0.0, velocity: vec3(tailwind, 0.0, 0.0) }]
  play(tour_ball(), course_on(ground, wind), launch, Settings.standard())
}

fn soft_chip(speed: F64) -> Shot {
  shot_on(long_range(Turf { ..fairway, firmness: 1e5 }, -0.1), from_ground(speed, 8.0, 1000.0))
}

test "a chip down a soft slope stops" {
  shot = soft_chip(12.0)
  expect shot.ending == :stopped and shot.forward.flight == 704
  expect 2500 <= shot.forward.total <= 6000
}

test "a slightly harder chip down a soft slope goes only slightly further" {
  expect (soft_chip(7.5).forward.total - soft_chip(7.0).forward.total).abs() <= 600
}

test "a drive stops, downhill and downwind" {
  (slope, tailwind, flight) = each((-0.1, 9.0, 29169), (-0.05, 12.0, 27388), (0.0, 18.0, 24644))
  shot = shot_on(long_range(fairway, slope), slower_drive, tailwind)
  expect shot.ending == :stopped and shot.forward.flight == flight and shot.forward.total < 50_000
}

test "hops that die away by themselves aren't cut short" {
  // The flat drives land 19, 21 and 26 times.
  (turf, launch, forward) = each(
    (fairway, slower_drive, cm(22652, 1955, 1041, 25648)),
    (callers_green, eight_iron, cm(14544, 77, 77, 14698)),
    (fairway, from_ground(70.0, 0.0, 2700.0), cm(14404, 9214, 1921, 25539)),
    (fairway, from_ground(70.0, -0.3, 2700.0), cm(0, 22821, 1937, 24758)),
    (fairway, from_ground(55.0, 0.0, 2700.0), cm(1623, 16616, 1987, 20226)),
  )

  expect shot_on(long_range(turf), launch).forward == forward
}
