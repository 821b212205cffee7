import vectors { vec2, vec3 }
import ./motion { Motion }

fn along_x(places: [(Stage, F64)]) -> Distances {
  points = places.map(((stage, x)) => {
    motion = Motion.still_at(vec3(x, 7.0, 3.0))
    Point { seconds: 0.0, stage, motion, flow: none, is_unmeasured: false }
  })

  measure(points, vec2(0.0, 0.0), vec2(1.0, 0.0))
}

test "stages that would each round down still add up to the rounded total" {
  expect along_x([(:flight, 1.004), (:bounce, 2.008), (:roll, 3.012)])
    == Distances { flight: 100, bounce: 101, roll: 100, total: 301 }
}

test "a ball that comes back has a negative roll" {
  expect along_x([(:flight, 90.0), (:bounce, 91.0), (:roll, 88.5)])
    == Distances { flight: 9000, bounce: 100, roll: -250, total: 8850 }
}

test "a stage that happens twice gets both of its parts" {
  expect along_x([(:roll, 1.0), (:bounce, 3.0), (:roll, 7.0)])
    == Distances { flight: 0, bounce: 200, roll: 500, total: 700 }
}

test "many tiny steps aren't rounded away" {
  expect along_x(List.filled_by(1001, i => (Stage.roll, F64(i) / 1000.0))).roll == 100
}

test "a distance that's too large to count is reported" {
  expect along_x([(:flight, 1e18)]) fails :overflow
  expect along_x([(:flight, 9e16), (:roll, -9e16)]) fails :overflow
}

test "a point is rounded to the nearest centimeter, ahead of the tee or behind it" {
  (x, total) = each((0.014, 1), (0.016, 2), (-0.014, -1), (-0.016, -2))
  expect along_x([(:flight, x)]).total == total
}

test "an extra that's too large to count is reported" {
  zero = Distances { flight: 0, bounce: 0, roll: 0, total: 0 }
  least = Int.min_value()
  baseline = each(
    Distances { ..zero, flight: least },
    Distances { ..zero, bounce: least },
    Distances { ..zero, roll: least },
    Distances { ..zero, total: least },
  )

  expect zero.beyond(baseline) fails :overflow
}
