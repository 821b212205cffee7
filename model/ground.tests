import ./samples { fairway, green, is_close, plane, survey_of }

fn hill(place: Flat) -> F64 {
  (place.x * 0.7).sin() + (place.y * 0.4 + place.x * 0.2).cos() * 2.0
}

fn hills() -> Ground { Ground.new(survey_of(6, 2.0, fairway, hill)) }

type Tenths = Int where -59 <= it <= 59

test "the surface passes through every surveyed height" {
  place = vec2(F64(each(-3..4)), F64(each(-3..4))) * 2.0
  expect hills().surface_at(place).height.is_near(hill(place), 1e-12)
}

test "a plane stays a plane, right to its edges" (x: Tenths, y: Tenths) {
  ground = Ground.new(survey_of(each(1, 2, 5), 12.0, green, at => 0.3 * at.x - 0.1 * at.y))
  place = vec2(F64(x), F64(y)) / 10.0
  surface = ground.surface_at(place)
  expect surface.height.is_near(0.3 * place.x - 0.1 * place.y, 1e-12)
  expect is_close(surface.normal(), vec3(-0.3, 0.1, 1.0) / 1.1.sqrt(), 1e-12)
}

test "the slope is how fast the height changes, even across a cell's edge" (x: Tenths, y: Tenths) {
  ground = hills()
  place = vec2(F64(x), F64(y)) / 10.0
  nudge = each(vec2(1e-6, 0.0), vec2(0.0, 1e-6))
  rise = ground.surface_at(place + nudge).height - ground.surface_at(place - nudge).height
  expect (rise / 2.0).is_near(ground.surface_at(place).slope.dot(nudge), 1e-11)
}

test "no slope or curvature is beyond the bounds for half a cell around" (
  is_raised: [Bool; 49],
  x: Tenths,
  y: Tenths,
) {
  heights = is_raised.map(raised => if raised { 1.0 } else { 0.0 })
  ground = Ground.new(Survey { ..survey_of(6, 2.0, fairway, hill), heights })
  most = ground.unevenness_near(vec2(F64(x), F64(y)) / 10.0)
  for i in 0..25 {
    place = vec2(F64(x), F64(y)) / 10.0 + vec2(F64(i % 5 - 2), F64(i / 5 - 2)) * 0.49
    slope = ground.surface_at(place).slope
    expect slope.length() <= most.slope
    for nudge in [vec2(1e-4, 0.0), vec2(0.0, 1e-4), vec2(7e-5, 7e-5), vec2(7e-5, -7e-5)] {
      expect (ground.surface_at(place + nudge).slope - slope).length() <= most.curvature * 1e-4
    }
  }
}

test "each cell has its own turf" {
  ground = Ground.new(Survey {
    origin: vec2(10.0, 20.0),
    spacing: 5.0,
    columns: 4,
    heights: List.filled(12, 0.0),
    turfs: [fairway, green],
    turf_map: [0, 0, 0, 1, 0, 0],
  })

  (column, row) = (each(0..3), each(0..2))
  turf = ground.surface_at(vec2(14.9 + 5.0 * F64(column), 20.1 + 5.0 * F64(row))).turf
  expect turf == if (column, row) == (0, 1) { green } else { fairway }
  expect ground.has(vec2(25.0, 30.0)) and not ground.has(vec2(25.0, 30.1))
}

test "the map includes its edges, and nothing beyond them" {
  ground = hills()
  expect ground.has(vec2(-6.0, 6.0))
  expect not ground.has(each(vec2(6.01, 0.0), vec2(0.0, -6.01), vec2(F64.nan(), 0.0)))
  expect ground.surface_at(vec2(50.0, 0.0)) == ground.surface_at(vec2(6.0, 0.0))
}

test "a grid that isn't whole is refused" {
  expect Ground.new(Survey { ..plane(green), columns: each(-3, 0, 1, 2, 9) }) fails :bad_grid
  expect Ground.new(Survey { ..plane(green), heights: [] }) fails :bad_grid
}

test "impossible numbers in a survey are refused" {
  bad = each(F64.nan(), F64.infinity())
  level = plane(green)
  expect Ground.new(Survey { ..level, spacing: each(0.0, bad) }) fails :bad_grid
  expect Ground.new(Survey { ..level, origin: vec2(0.0, bad) }) fails :bad_grid
  expect Ground.new(Survey { ..level, heights: List.filled(9, bad) }) fails :bad_height
}

test "an impossible turf is refused" {
  turf = each(
    Turf { ..green, firmness: 0.0 },
    Turf { ..green, restitution: 1.01 },
    Turf { ..green, grip: -0.1 },
    Turf { ..green, drag: -0.1 },
    Turf { ..green, rolling_resistance: F64.nan() },
  )

  expect Ground.new(plane(turf)) fails :bad_turf
}

test "a cell with no turf is refused" {
  level = plane(green)
  expect Ground.new(Survey { ..level, turfs: [] }) fails :bad_turf_map
  expect Ground.new(Survey { ..level, turfs: [green, fairway] }) fails :bad_turf_map
  expect Ground.new(Survey { ..level, turf_map: [0, 0, 0] }) fails :bad_turf_map
  expect Ground.new(Survey { ..level, turf_map: [0, 0, 1, 0] }) fails :bad_turf_map
}
