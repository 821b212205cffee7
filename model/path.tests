import vectors { vec2 }
import ./ball { Design }
import ./course { Conditions }
import ./ground { Survey, Turf }
import ./motion { Motion }
import ./points { Stage }
import ./samples {
  calm, course_on, drive, fairway, green, plane, putt, survey_of, tour_ball, tour_design,
}

fn path_on(ground: Survey, launch: Launch, settings: Settings = Settings.standard()) -> Path {
  follow(tour_ball(), course_on(ground), launch, settings)
}

fn Path.end(self) -> Motion { @points[@points.size - 1].motion }

fn Path.stages(self) -> List<Stage> {
  var stages = @points.map(point => point.stage)
  stages.dedup()
  stages
}

test "a drive flies, bounces, rolls and stops, about as a tour player's does" {
  path = path_on(plane(fairway), drive)
  expect path.stages() == [:flight, :bounce, :roll] and path.ending == :stopped

  carry = path.dents[0].position.x
  expect 235.0 < carry < 265.0 and 33.0 < path.dents[0].angle_degrees < 45.0
  expect 12.0 < path.end().position.x - carry < 35.0
}

test "each landing leaves a dent, and each is shallower than the last" {
  dents = path_on(plane(fairway), drive).dents
  expect dents.size >= 3 and 0.005 < dents[0].depth < 0.015
  for i in 1..dents.size { expect dents[i].depth < dents[i - 1].depth }
}

test "a drive settles into a real roll after a few bounces, and doesn't skip on" {
  path = path_on(plane(fairway), drive)
  expect path.dents.size <= 8
  expect path.end().position.x - path.dents[path.dents.size - 1].position.x > 4.0
}

test "a ball that lands a millimeter onto the green bounces as it would in the middle of it" {
  // The two turfs meet along a line that's just short of the landing, or just past it.
  carry = path_on(plane(fairway), drive).dents[0].position.x
  (border, turf) = each((carry - 0.001, green), (carry + 0.001, fairway))
  split = Survey {
    ..plane(fairway),
    origin: vec2(border - 1000.0, -1000.0),
    turfs: [fairway, green],
    turf_map: [0, 1, 0, 1],
  }

  (path, uniform) = (path_on(split, drive), path_on(plane(turf), drive))
  expect path.dents[0] == uniform.dents[0]
  expect path.points.first_where(point => point.stage == :bounce)
    == uniform.points.first_where(point => point.stage == :bounce)
}

test "a ball meets a curved hill at the slope of the place where it lands" {
  bowl = survey_of(40, 1.0, fairway, at => at.x * at.x / 50.0)
  path = path_on(bowl, Launch { ..drive, speed: 20.0 })
  landing = path.points.last_where(point => point.stage == :flight) else panic("a drive flies")

  Motion { position, velocity, .. } = landing.motion
  angle = (position.x / 25.0).atan() - velocity.z.atan2(velocity.x)
  expect path.dents[0].angle_degrees.is_near(angle.to_degrees(), 1e-9)
}

test "steps a tenth as long move the end of a drive by under a centimeter" {
  ground = plane(fairway, -0.02, 0.03)
  fine = path_on(ground, drive, Settings { ..Settings.standard(), time_step: 0.001 })
  expect (path_on(ground, drive).end().position - fine.end().position).length() < 0.01
}

test "a putt only rolls, uphill or down" {
  path = path_on(plane(green, each(-0.03, 0.0, 0.03)), putt(2.0))
  expect path.stages() == [:roll] and path.dents.is_empty() and path.ending == :stopped
}

test "a putt starts at time 0, and along the slope" {
  first = path_on(plane(green, 0.05), putt(2.0)).points[0]
  expect first.seconds == 0.0
    and first.motion.velocity.z.is_near(0.05 * first.motion.velocity.x, 1e-12)
}

test "a ball that barely rebounds stays on the ground" {
  path = path_on(plane(green), Launch { ..putt(2.0), tee_height: 0.0045 })
  expect path.stages() == [:flight, :roll] and path.dents.size == 1
  expect path.points.all(point => point.stage == :flight or point.motion.velocity.z == 0.0)
}

test "a ball that's let go above the ground falls straight down, and stays there" {
  path = path_on(plane(green), Launch { ..putt(0.0), tee_height: 1.0 })
  expect path.stages() == [:flight, :bounce, :roll] and path.ending == :stopped
  expect path.dents[0].speed.is_near(4.4, 0.05) and path.end().position.length() == 0.0
}

test "a putt whose speed overflows is reported" {
  expect path_on(plane(green), putt(1e308)) fails :overflow
}

test "a tee that's too high for a number is reported" {
  plateau = survey_of(2, 1.0, green, _ => 1e307)
  expect path_on(plateau, Launch { ..drive, tee_height: F64.max_value() }) fails :overflow
}

test "a ball that rolls off a ledge drops, and rolls on below" {
  ledge = survey_of(100, 0.2, fairway, at => if at.x < 1.1 { 1.0 } else { 0.0 })
  path = path_on(ledge, putt(4.0))
  expect path.stages()[..3] == [:roll, :bounce, :roll] and path.ending == :stopped
  expect path.end().position.z == 0.0
}

test "a ball that lifts off a crest doesn't dent it as it leaves" {
  // It starts on the level, and is fast enough to clear the swell before the top.
  crest = survey_of(20, 1.0, green, at => -max(at.x, 0.0).powi(2) / 10.0)
  path = path_on(crest, Launch { ..putt(11.0 + F64(each(0..20)) / 10.0), tee: vec2(-2.0, 0.0) })
  expect path.stages()[..2] == [:roll, :bounce]
  expect path.dents.all(dent => dent.position.x > 1.0)
}

test "a fast ball can't pass through a thin wall" {
  wall = survey_of(100, 0.2, fairway, at => if at.x.is_near(5.0, 0.01) { 3.0 } else { 0.0 })
  path = path_on(wall, drive, Settings { ..Settings.standard(), time_step: 0.05 })
  expect 4.8 < path.dents[0].position.x < 5.0
}

test "a ball can't cut through the top of a wall between two of its points" {
  // The drive gets there 1 m up. Moving the tee moves its points, which are 10 cm apart.
  (height, is_hit) = each((1.1, true), (1.02, true), (0.98, false))
  wall = survey_of(60, 0.2, fairway, at => if at.x.is_near(5.0, 0.01) { height } else { 0.0 })
  path = path_on(wall, Launch { ..drive, tee: vec2(F64(each(0..10)) / 100.0, 0.0) })
  expect path.dents.any(dent => 4.9 < dent.position.x < 5.0) == is_hit
}

test "a ball that sets off up the face of a wall can't cut through where the face is steeper" {
  // The face rises at 81.2 degrees at the tee, and at 81.8 a little higher. Then it levels out.
  wall = survey_of(60, 0.2, fairway, at => if at.x.is_near(5.0, 0.01) { 1.0 } else { 0.0 })
  launch = Launch { ..drive, tee: vec2(4.86, 0.0), tee_height: 0.001, elevation_degrees: 81.3 }
  expect path_on(wall, launch).dents.any(dent => 4.86 < dent.position.x < 4.92)
}

test "a ball on a slope that can't hold it runs off the map" {
  expect path_on(survey_of(2, 10.0, green, at => 0.1 * at.x), putt(1.0)).ending == :left_map
}

test "a ball that never stops runs out of steps" {
  bowl = survey_of(10, 1.0, Turf { ..green, rolling_resistance: 0.0 }, at => at.dot(at) / 20.0)
  path = path_on(bowl, putt(1.0), Settings { time_step: 0.01, max_steps: 2000 })
  expect path.ending == :out_of_steps and path.points.size == 2001
}

fn path_to_cup(x: F64, launch: Launch, time_step: F64 = 0.01) -> Path {
  course = Course.new(Conditions { ..calm(plane(green)), cup: vec2(x, 0.0) })
  follow(tour_ball(), course, launch, Settings { ..Settings.standard(), time_step })
}

test "a putt drops unless it's too weak or too strong" {
  (speed, ending) = each((2.0, Ending.stopped), (2.8, :holed), (3.2, :holed), (3.6, :stopped))
  path = path_to_cup(3.0, putt(speed), each(0.001, 0.05))
  expect path.ending == ending and (path.end().position.x == 3.0) == (ending == :holed)
}

test "a ball that would stop over the cup drops" {
  rest = path_on(plane(green), putt(2.0)).end().position.x
  expect path_to_cup(rest + 0.05399, putt(2.0)).ending == :holed
  expect path_to_cup(rest + 0.05401, putt(2.0)).ending == :stopped
}

test "a putt that the usual ball holes is too fast for a larger one" {
  // It gets to the cup at 1.57 m/s. A ball of 5 cm has further to fall, and drops at up to 1.51.
  (diameter, is_holed) = each((0.0427, true), (0.05, false))
  course = Course.new(Conditions {
    ..calm(plane(Turf { ..green, rolling_resistance: 0.0 })),
    cup: vec2(3.0, 0.0),
  })

  ball = Ball.new(Design { ..tour_design(), diameter })
  path = follow(ball, course, putt(1.57 * 1.4), Settings { time_step: 0.01, max_steps: 300 })
  expect (path.ending == :holed) == is_holed
}

test "a ball that lands just short of the cup bounces" {
  carry = path_on(plane(green), drive).dents[0].position.x
  expect not path_to_cup(carry + 0.06, drive).dents.is_empty()
}

test "a ball can land in the cup, but doesn't drop as it flies over" {
  carry = path_on(plane(green), drive).dents[0].position.x
  dunk = path_to_cup(carry, drive)
  expect dunk.ending == :holed and dunk.dents.is_empty()
  expect path_to_cup(carry - 1.0, drive).ending == :stopped
}

test "a dent that's too deep for a number is reported" {
  expect path_on(plane(Turf { ..fairway, firmness: 5e-324 }), drive) fails :overflow
}

test "impossible settings are refused" {
  (time_step, max_steps) = each((0.0, 9), (0.051, 9), (F64.nan(), 9), (0.01, 0))
  expect path_on(plane(green), drive, Settings { time_step, max_steps }) fails :bad_settings
}
