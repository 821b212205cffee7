// Throws a ball with no lift or drag through random layers of wind. Its path is a known parabola,
// so its least and greatest airspeeds can be worked out with none of the library's steps.

import random { Rng }
import vectors { vec3 }
import /rollout { play }
import /model/course { WindLayer }
import /model/ground { Turf }
import /model/launch { Launch }
import /model/samples { between, coasting_ball, course_on, drive, fairway, plane, reynolds_at }
import /model/settings { Settings }

const gravity = 9.80665

// The layers are from a tenth of a millimeter to a meter apart, and the highest is 100 m up.
fn random_wind(edit rng: Rng) -> List<WindLayer> {
  var wind = List<WindLayer>(), height = 0.0
  for _ in 0..8 {
    velocity = vec3(between(edit rng, -8.0, 8.0), between(edit rng, -8.0, 8.0), rng.float())
    wind.push(WindLayer { height, velocity })
    height += 10.0.pow(between(edit rng, -4.0, 0.0))
  }

  wind + [WindLayer { height: 100.0, velocity: vec3(0.0, 0.0, 0.0) }]
}

data Throw { forward: F64, up: F64 }

fn Throw.top(self) -> F64 { @up * @up / (2.0 * gravity) }

// Lists the airspeeds at many heights as far as `top`, on the way up and on the way down.
fn Throw.airspeeds(self, wind: [WindLayer], top: F64) -> List<F64> {
  var airspeeds = List<F64>()
  for i in 1..wind.size {
    (below, above) = (wind[i - 1], wind[i])
    if below.height > top { break }
    for part in 0..=400 {
      height = below.height + (min(above.height, top) - below.height) * F64(part) / 400.0
      air = below.velocity.mix(
        above.velocity,
        (height - below.height) / (above.height - below.height),
      )
      rising = (2.0 * gravity * max(@top() - height, 0.0)).sqrt()
      for up in [rising, -rising] { airspeeds.push((vec3(@forward, 0.0, up) - air).length()) }
    }
  }

  airspeeds
}

// Says whether the flight is marked, if the tables go from one airspeed to another.
fn Throw.is_marked(self, wind: [WindLayer], time_step: F64, slowest: F64, fastest: F64) -> Bool {
  ball = coasting_ball(reynolds_at(slowest), reynolds_at(fastest))
  launch = Launch {
    ..drive,
    tee_height: 0.0,
    speed: @forward.hypot(@up),
    elevation_degrees: @up.atan2(@forward).to_degrees(),
    spin_rpm: 0.0,
  }

  // This turf gives no hop to speak of, which keeps the test quick.
  course = course_on(plane(Turf { ..fairway, firmness: 1e12, restitution: 0.0, drag: 1.0 }), wind)
  play(ball, course, launch, Settings { time_step, max_steps: 2000 }).coverage == :left_in_flight
}

// In meters. A step of any length may miss this much of the top of a throw.
const least_unseen = 1e-4

// Returns how much of the top of a throw may be missed. That's 0.1 mm, or up to 3 mm with a long
// step, as NOTES.md says, if the ball turns back that close under a layer.
fn Throw.unseen_top(self, wind: [WindLayer], time_step: F64) -> F64 {
  reach = max(gravity * time_step * time_step / 8.0, least_unseen)
  if wind.any(layer => 0.0 < layer.height - @top() < reach) { reach } else { least_unseen }
}

fn Throw.check_marks(self, wind: [WindLayer], time_step: F64, unseen: F64) {
  surely = @airspeeds(wind, @top() - unseen).sorted()
  expect @is_marked(wind, time_step, surely[0] + 0.01, 99.0)
  expect @is_marked(wind, time_step, 0.0, surely[surely.size - 1] - 0.01)

  // A step's first estimate of its middle is on a parabola that's a little higher.
  higher = Throw { ..self, up: @up.hypot(gravity * time_step / 2.0) }
  perhaps =
    (@airspeeds(wind, @top() - least_unseen) + higher.airspeeds(wind, higher.top())).sorted()
  expect not @is_marked(wind, time_step, perhaps[0] - 0.01, perhaps[perhaps.size - 1] + 0.01)
}

fn check_random_throw(seed: u32) {
  var rng = random.new(seed)
  wind = random_wind(edit rng)
  throw = Throw { forward: between(edit rng, 15.0, 40.0), up: between(edit rng, 1.0, 6.0) }
  time_step = between(edit rng, 0.005, 0.05)
  unseen = throw.unseen_top(wind, time_step)
  throw.check_marks(wind, time_step, unseen)

  // What a long step may miss, one of 5 ms has to see.
  if unseen > least_unseen { throw.check_marks(wind, 0.005, least_unseen) }
}

test "a flight is marked just if it's 1 cm/s outside the tables, at whatever height" (seed: u32) {
  check_random_throw(seed)
}

test "a ball that turns back 0.6 mm under a gust is marked as far as steps of 40 and 5 ms can tell" {
  check_random_throw(3_943_277_428)
}
