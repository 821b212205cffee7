import vectors { vec2, vec3 }
import ./samples { calm, course_on, fairway, is_close, plane, sea_level }

const low = WindLayer { height: 2.0, velocity: vec3(4.0, 0.0, 0.0) }
const high = WindLayer { height: 22.0, velocity: vec3(8.0, -2.0, 1.0) }

test "the wind changes evenly between layers, and not beyond them" {
  course = course_on(plane(fairway), [low, high])
  expect is_close(course.wind_at(vec3(0.0, 0.0, 7.0)), vec3(5.0, -0.5, 0.25), 1e-12)
  expect course.wind_at(vec3(0.0, 0.0, 0.5)) == low.velocity
  expect course.wind_at(vec3(0.0, 0.0, 90.0)) == high.velocity
}

test "the layers follow the ground up a hill" {
  course = course_on(plane(fairway, 0.1), [low, high])
  expect is_close(course.wind_at(vec3(200.0, 0.0, 22.0)), low.velocity, 1e-12)
}

test "with no layers, it's calm" {
  expect course_on(plane(fairway)).wind_at(vec3(0.0, 0.0, 7.0)) == Vector.zero()
}

test "impossible wind is refused" {
  wind: List<WindLayer> = each(
    [high, low],
    [low, low],
    [WindLayer { ..low, height: -1.0 }],
    [WindLayer { ..low, velocity: vec3(0.0, F64.nan(), 0.0) }],
  )

  expect course_on(plane(fairway), wind) fails :bad_wind
}

test "the cup has to be on the map" {
  expect Course.new(Conditions {
    ..calm(plane(fairway)),
    cup: vec2(0.0, 1001.0),
  }) fails :cup_off_map
}

test "impossible air is refused" {
  bad = each(0.0, F64.nan())
  air = each(Air { ..sea_level, density: bad }, Air { ..sea_level, viscosity: bad })
  expect Course.new(Conditions { ..calm(plane(fairway)), air }) fails :bad_air
}
