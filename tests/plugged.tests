// Lands balls on ground that's soft enough to bury them.

import math { pi }
import random
import vectors { vec2, vec3 }
import /rollout { compare, play }
import /model/ball { Ball }
import /model/bounce { bounce }
import /model/course { Conditions, Course }
import /model/ground { Surface, Survey, Turf }
import /model/launch { Launch }
import /model/motion { Motion }
import /model/numbers { Vector }
import /model/samples {
  callers_green, calm, cm, course_on, driving_range, eight_iron, either_design, fairway,
  from_ground, new_ball, putt, slower_drive, tour_ball,
}
import /model/settings { Settings }
import ./playing { shot_of }
import ./random_shots { random_conditions, random_design, random_launch }

fn soaked_green(firmness: F64, x_slope: F64 = 0.0) -> Course {
  course_on(driving_range(Turf { ..callers_green, firmness }, x_slope))
}

test "a ball that buries itself stays at its dent" {
  mud = course_on(driving_range(Turf { ..fairway, firmness: 2e4, restitution: 0.0 }))
  shot = shot_of(from_ground(30.0, 45.0), mud)
  expect shot.forward == cm(6750, 0, 0, 6750) and shot.ending == :stopped
  expect shot.dents.size == 1 and shot.dents[0].depth.is_near(0.075, 0.0005)
}

test "an iron that plugs in a soaked green doesn't spin back" {
  shot = shot_of(eight_iron, soaked_green(each(1e5, 5e4, 2e4)))
  expect shot.forward == cm(14544, 0, 0, 14544)
  expect shot.ending == :stopped and shot.coverage == :measured
}

test "an iron whose dent is shallower than its radius still spins back" {
  shot = shot_of(eight_iron, soaked_green(3e5))
  expect shot.dents[0].depth.is_near(0.018, 0.0005) and shot.forward.total < shot.forward.flight
}

test "a plugged ball stays on a slope that can hold it, and rolls down one that can't" {
  gentle = shot_of(eight_iron, soaked_green(2e4, 0.05))
  steep = shot_of(eight_iron, soaked_green(2e4, 0.1))
  expect gentle.forward == cm(13884, 0, 0, 13884) and gentle.ending == :stopped
  expect steep.forward == cm(13201, 0, -23201, -10000) and steep.ending == :left_map
}

test "one ball can plug at its second dent, and the other at its first" {
  // The cells from x = 230 on are sand.
  bunker = course_on(Survey {
    ..driving_range(fairway),
    turfs: [fairway, Turf { ..fairway, firmness: 5000.0 }],
    turf_map: List.filled_by(310 * 10, i => if i % 310 < 33 { u8(0) } else { 1 }),
  })

  both = compare(tour_ball(), new_ball(), bunker, slower_drive, Settings.standard())
  for (shot, dents) in [(both.baseline, 2), (both.design, 1)] {
    expect shot.dents.size == dents and shot.dents[dents - 1].depth > tour_ball().radius
  }

  expect both.baseline.forward == cm(22652, 997, 0, 23649)
    and both.baseline.coverage == :left_in_bounce
  expect both.design.forward == cm(23255, 0, 0, 23255) and both.design.coverage == :measured
  expect both.extra_forward == cm(603, -997, 0, -394) and both.is_complete
}

test "a plugged ball can roll back into the cup" {
  slope = driving_range(Turf { ..callers_green, firmness: 2e4 }, 0.1)
  shot = shot_of(eight_iron, Course.new(Conditions { ..calm(slope), cup: vec2(131.5, 0.0) }))
  expect shot.forward == cm(13201, 0, -51, 13150) and shot.dents.size == 1
  expect shot.ending == :holed and shot.coverage == :measured
}

test "a ball is plugged just if its dent is deeper than its own radius" {
  (design, share) = (either_design(), each(0.999, 1.001))
  radius = design.diameter / 2.0
  firmness = design.mass * 15.0 * 15.0 / (2.0 * pi * radius * (share * radius).powi(2))
  level = Surface { height: 0.0, slope: vec2(0.0, 0.0), turf: Turf { ..fairway, firmness } }
  (velocity, spin) = (vec3(20.0, 0.0, -15.0), vec3(0.0, -300.0, 0.0))
  after = bounce(Ball.new(design), level, Motion { position: Vector.zero(), velocity, spin }, 0)
  expect (after.motion == Motion.still_at(Vector.zero())) == (share > 1.0)
}

test "from a dent that's deeper than its radius, a ball is like one that's set down" (seed: u32) {
  var rng = random.new(seed)
  (design, conditions) = (random_design(edit rng), random_conditions(edit rng))
  turfs =
    conditions.ground.turfs.map(turf => Turf { ..turf, firmness: turf.firmness.sqrt() * 20.0 })
  course = Course.new(Conditions { ..conditions, ground: Survey { ..conditions.ground, turfs } })
  ball = Ball.new(design)
  shot = play(ball, course, random_launch(edit rng, course), Settings.standard())
  dent = shot.dents.first_where(dent => dent.depth > design.diameter / 2.0) else return

  set_down =
    play(ball, course, Launch { ..putt(0.0), tee: dent.position.xy() }, Settings.standard())
  from_dent = shot.path.last_items(set_down.path.size)
  expect from_dent.map(point => point.motion) == set_down.path.map(point => point.motion)
  expect shot.ending == set_down.ending
}
