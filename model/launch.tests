import ./samples { drive, fairway, is_close, plane }

fn motion_of(launch: Launch) -> Motion { launch.motion(Ground.new(plane(fairway, 0.1))) }

test "a ball leaves from its tee, at the angles given" {
  motion = motion_of(Launch {
    ..drive,
    tee: vec2(20.0, 5.0),
    aim_degrees: 60.0,
    side_degrees: 30.0,
    elevation_degrees: 30.0,
    speed: 10.0,
    spin_rpm: 60.0,
  })

  expect is_close(motion.position, vec3(20.0, 5.0, 2.03), 1e-12)
  expect is_close(motion.velocity, vec3(0.0, 75.0.sqrt(), 5.0), 1e-12)
  expect is_close(motion.spin, vec3(tau, 0.0, 0.0), 1e-12)
}

test "a tilted axis leans the lift to the left" {
  motion = motion_of(Launch { ..drive, elevation_degrees: 0.0, axis_degrees: 30.0 })
  lift = motion.spin.cross(motion.velocity).normalize_or_zero()
  expect is_close(lift, vec3(0.0, 0.5, 0.75.sqrt()), 1e-12)
}

test "an impossible launch is refused" {
  bad = each(F64.nan(), F64.infinity())
  launch = each(
    Launch { ..drive, speed: -1.0 },
    Launch { ..drive, tee_height: -0.01 },
    Launch { ..drive, speed: bad },
    Launch { ..drive, tee_height: bad },
    Launch { ..drive, aim_degrees: bad },
    Launch { ..drive, elevation_degrees: bad },
    Launch { ..drive, side_degrees: bad },
    Launch { ..drive, spin_rpm: bad },
    Launch { ..drive, axis_degrees: bad },
  )

  expect motion_of(launch) fails :bad_launch
}

test "the tee has to be on the map" {
  expect motion_of(Launch { ..drive, tee: vec2(each(1000.1, F64.nan()), 0.0) }) fails :tee_off_map
}
