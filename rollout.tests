import vectors { vec2, vec3 }
import ./model/ball { Air, Design }
import ./model/course { Conditions, WindLayer }
import ./model/samples {
  calm, coasting_ball, constant_ball, course_on, drive, fairway, green, plane, putt, reynolds_at,
  survey_of, tour_ball, tour_design,
}
import ./tests/playing { shot_of }

fn steady(x: F64, y: F64) -> WindLayer { WindLayer { height: 0.0, velocity: vec3(x, y, 0.0) } }

fn fairway_in(wind: [WindLayer]) -> Course { course_on(plane(fairway), wind) }

test "a drive's stages end at its first dent, its last dent and its resting place" {
  Shot { forward, left, dents, path, .. } = shot_of(drive)
  expect F64(forward.flight).is_near(dents[0].position.x * 100.0, 0.5)
  expect F64(forward.flight + forward.bounce).is_near(dents[dents.size - 1].position.x * 100.0, 0.5)
  expect F64(forward.total).is_near(path[path.size - 1].motion.position.x * 100.0, 0.5)
  expect left == Distances { flight: 0, bounce: 0, roll: 0, total: 0 }
}

test "distances are measured from the tee and along the aim" {
  hook = Launch { ..drive, axis_degrees: 10.0 }
  (plain, turned) =
    (shot_of(hook), shot_of(Launch { ..hook, tee: vec2(50.0, -9.0), aim_degrees: 130.0 }))
  expect plain.forward == turned.forward and plain.left == turned.left and plain.left.flight > 1000
}

test "a slice is the mirror image of a hook" {
  hook = shot_of(Launch { ..drive, axis_degrees: 10.0, side_degrees: -2.0 })
  slice = shot_of(Launch { ..drive, axis_degrees: -10.0, side_degrees: 2.0 })
  expect hook.forward == slice.forward and hook.left.total == -slice.left.total
}

test "a headwind costs more than a tailwind gives, and a crosswind pushes the ball aside" {
  still = shot_of(drive).forward.flight
  gain = shot_of(drive, fairway_in([steady(5.0, 0.0)])).forward.flight - still
  loss = still - shot_of(drive, fairway_in([steady(-5.0, 0.0)])).forward.flight
  expect 0 < gain < loss and shot_of(drive, fairway_in([steady(0.0, 5.0)])).left.flight > 1000
}

test "a layer of wind only moves a shot that rises into it" {
  wind = [
    WindLayer { ..steady(0.0, 0.0), height: 15.0 },
    WindLayer { ..steady(0.0, 9.0), height: 16.0 },
  ]

  expect shot_of(Launch { ..drive, elevation_degrees: 3.0 }, fairway_in(wind)).left.total == 0
  expect shot_of(drive, fairway_in(wind)).left.total > 1000
}

test "a shot that stays in the tables isn't marked" {
  expect shot_of(drive, ball: constant_ball(0.2, 0.25)).coverage == :measured
  expect shot_of(putt(3.0)).coverage == :measured
}

test "a putt that never leaves a crest has no mark and no dent" {
  // In a vacuum it would lift off at over 7 m/s, but the air presses a rolling ball down.
  crest = course_on(survey_of(20, 1.0, green, at => -at.x * at.x / 10.0))
  rolling = Launch { ..putt(7.08), spin_rpm: -3167.0 }

  // This ends before the map's last cell, which is curved more sharply.
  shot = play(tour_ball(), crest, rolling, Settings { ..Settings.standard(), max_steps: 120 })
  expect shot.coverage == :measured and shot.dents.is_empty()
  expect shot.path.all(point => point.stage == :roll)
}

test "hops that are slower than the tables mark only the bounce" {
  expect shot_of(drive).coverage == :left_in_bounce
}

test "a flight is marked if it's too fast or too slow, or has too much spin or too little" {
  launch = each(
    Launch { ..drive, speed: 83.0 },
    Launch { ..drive, speed: 13.0, spin_rpm: 1000.0 },
    Launch { ..drive, speed: 30.0, spin_rpm: 14_000.0 },
    Launch { ..drive, spin_rpm: 500.0 },
  )

  expect shot_of(launch).coverage == :left_in_flight
}

test "a lob that's too slow only at its top is marked" {
  shot = shot_of(Launch { ..drive, speed: 30.0, elevation_degrees: 65.0, spin_rpm: 1500.0 })
  flight = shot.path.filter(point => point.stage == :flight)
  expect not flight[0].is_unmeasured and not flight[flight.size - 1].is_unmeasured
  expect shot.coverage == :left_in_flight
}

test "it's airspeed that counts, so a headwind can take a drive out of the tables" {
  expect shot_of(drive, fairway_in([steady(-10.0, 0.0)])).coverage == :left_in_flight
}

// A headwind that peaks at one height, and is gone `depth` above and below it.
fn gust(headwind: F64, height: F64, depth: F64) -> List<WindLayer> {
  [
    WindLayer { ..steady(0.0, 0.0), height: height - depth },
    WindLayer { ..steady(-headwind, 0.0), height },
    WindLayer { ..steady(0.0, 0.0), height: height + depth },
  ]
}

test "a gust marks just the steps on which it takes a drive out of the tables" {
  // The tables end at 82.6 m/s, which takes a headwind of 8.8 m/s.
  (headwind, coverage) = each((15.0, Coverage.left_in_flight), (5.0, :left_in_bounce))
  shot = shot_of(drive, fairway_in(gust(headwind, 0.1, 0.04)))
  expect shot.coverage == coverage

  flight = shot.path.filter(point => point.stage == :flight)
  for i in 1..flight.size {
    is_inside = flight[i - 1..=i].all(point => {
      point.flow is some(flow) and tour_ball().is_measured_at(flow)
    })

    expect flight[i].is_unmeasured == not is_inside
    expect is_inside or flight[i].motion.position.z.is_near(0.1, 0.02)
  }
}

test "a flight is marked if it's only outside the tables between two of its points" {
  // With no drag, the ball has 14 m/s halfway through its 11th step, and 14.002 at its ends.
  (least_speed, coverage) = each((14.001, Coverage.left_in_flight), (13.999, :left_in_bounce))
  ball = coasting_ball(reynolds_at(least_speed), 1e9)
  up = 9.80665 * 0.525
  lob = Launch { ..putt(up.hypot(14.0)), elevation_degrees: up.atan2(14.0).to_degrees() }
  shot = play(ball, course_on(plane(fairway)), lob, Settings { time_step: 0.05, max_steps: 100 })
  expect shot.coverage == coverage

  for i, point in shot.path.filter(point => point.stage == :flight) {
    expect point.flow is some(flow) and ball.is_measured_at(flow)
    expect point.is_unmeasured == (i == 11 and coverage == :left_in_flight)
  }
}

test "a drive is marked by a gust that's thinner than a step, or by the very peak of a deep one" {
  // The drive rises 14 cm in a step.
  wind = each(gust(15.0, 0.13, 0.02), gust(10.8, 1.0, 1.0))
  expect shot_of(drive, fairway_in(wind)).coverage == :left_in_flight
}

test "a gust that's thinner than a step slows a drive as it does with short steps" {
  course = fairway_in(gust(15.0, 0.13, 0.02))
  fine = play(tour_ball(), course, drive, Settings { time_step: 0.0005, max_steps: 20_000 })
  expect play(tour_ball(), course, drive, Settings.standard()).forward.flight == fine.forward.flight
}

test "a flight isn't marked if it lands just before it would leave the tables" {
  // With no drag, a ball falls 1 m to land at 4.429 m/s. Its last step would have ended at 4.511.
  (top_speed, coverage) = each((4.44, Coverage.measured), (4.42, :left_in_flight))
  ball = coasting_ball(0.0, reynolds_at(top_speed))
  expect shot_of(Launch { ..putt(0.0), tee_height: 1.0 }, ball: ball).coverage == coverage
}

test "the lab's own air decides whether a drive is in the tables" {
  // The tables end at a Reynolds number of 240,000. These start at 238,900, 240,400 and 240,500.
  (density, viscosity, coverage) = each(
    (1.225, 1.62e-5, Coverage.left_in_bounce),
    (1.225, 1.61e-5, :left_in_flight),
    (1.233, 1.62e-5, :left_in_flight),
  )

  course = Course.new(Conditions { ..calm(plane(fairway)), air: Air { density, viscosity } })
  expect play(tour_ball(), course, drive, Settings.standard()).coverage == coverage
}

fn compared(baseline: Ball, design: Ball, launch: Launch = drive) -> Comparison {
  compare(baseline, design, course_on(plane(fairway)), launch, Settings.standard())
}

test "a ball gains nothing on itself" {
  same = compared(tour_ball(), tour_ball())
  expect same.baseline == same.design and same.is_complete
  expect same.extra_forward == Distances { flight: 0, bounce: 0, roll: 0, total: 0 }
}

test "less drag gains in every stage, and each ball's shot is the one that it gets alone" {
  (baseline, design) = (constant_ball(0.16, 0.26), constant_ball(0.16, 0.24))
  hook = Launch { ..drive, axis_degrees: 5.0 }
  both = compared(baseline, design, hook)
  expect both.baseline == shot_of(hook, ball: baseline)
    and both.design == shot_of(hook, ball: design)

  Distances { flight, bounce, roll, total } = both.extra_forward
  expect flight > 500 and bounce > 0 and roll > 0 and flight + bounce + roll == total
  expect both.extra_left.total == both.design.left.total - both.baseline.left.total
}

test "more lift gains in flight, and gives some back on the ground" {
  extra = compared(constant_ball(0.12, 0.25), constant_ball(0.16, 0.25)).extra_forward
  expect extra.flight > extra.total > 0 and extra.bounce < 0
}

test "a comparison is marked if either shot is" {
  (inside, outside) = (constant_ball(0.2, 0.25), tour_ball())
  (launch, mark) = each(
    (drive, Coverage.left_in_bounce),
    (Launch { ..drive, speed: 90.0 }, Coverage.left_in_flight),
  )

  expect compared(inside, outside, launch).coverage == mark
  expect compared(outside, inside, launch).coverage == mark
  expect compared(inside, inside, launch).coverage == :measured
}

test "a comparison isn't complete if either ball leaves the map" {
  range = course_on(survey_of(2, 200.0, fairway, _ => 0.0))
  (short, long) = (constant_ball(0.2, 0.6), tour_ball())
  expect compare(short, short, range, drive, Settings.standard()).is_complete
  expect not compare(short, long, range, drive, Settings.standard()).is_complete
  expect not compare(long, short, range, drive, Settings.standard()).is_complete
}

test "a comparison is complete if one ball is holed, or both are" {
  // By hand, this putt would take the tour ball 3.2 m, and the hollow one 2.8 m.
  course = Course.new(Conditions { ..calm(plane(green)), cup: vec2(3.0, 0.0) })
  hollow = Ball.new(Design { ..tour_design(), inertia: 0.66 })
  (baseline, baseline_ending) = each((tour_ball(), Ending.holed), (hollow, Ending.stopped))
  (design, design_ending) = each((tour_ball(), Ending.holed), (hollow, Ending.stopped))

  both = compare(baseline, design, course, putt(2.62), Settings.standard())
  expect both.baseline.ending == baseline_ending and both.design.ending == design_ending
  expect both.is_complete
}

test "a comparison isn't complete if the balls run out of steps" {
  settings = Settings { ..Settings.standard(), max_steps: 100 }
  both = compare(tour_ball(), tour_ball(), course_on(plane(fairway)), drive, settings)
  expect both.design.ending == :out_of_steps and not both.is_complete
}
