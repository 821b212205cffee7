// How the lab wants a shot stepped, and when it wants one ended.

import ./course { Course }
import ./motion { Motion }
import ./problem { Problem }

pub data Settings {
  // The longest step, in seconds. A path has a point for each step.
  time_step: F64,
  // This bounds a shot's time and memory, since some balls would never stop.
  max_steps: Int,
  // From 0 to 0.5, in m/s. A rolling ball stops once it and its spinning surface are both slower
  // than this, if friction can hold it there. With 0, it rolls until it has no speed at all.
  rest_speed: F64 = 0.0,
}

pub spec fn Settings.is_valid(self) -> Bool {
  0.0 < @time_step <= 0.05 and @max_steps >= 1 and 0.0 <= @rest_speed <= 0.5
}

pub spec fn Settings.without_rest(self) -> Settings { Settings { ..self, rest_speed: 0.0 } }

// Gives steps of 10 ms, enough of them for about 15 minutes, and a rest speed of 0.
export fn Settings.standard() -> Settings { Settings { time_step: 0.01, max_steps: 100_000 } }

// A longer step than this would give a roll that looks right and is far off.
const max_time_step = 0.05

const max_rest_speed = 0.5

pub fn Settings.check(self) fails Problem {
  if not 0.0 < @time_step <= max_time_step or @max_steps < 1 { fail :bad_settings }
  if not 0.0 <= @rest_speed <= max_rest_speed { fail :bad_settings }
}

// A step crosses at most half of a cell, so that it can't jump a ridge or a strip of turf.
pub fn step_seconds(course: Course, motion: Motion, time_step: F64) -> F64 {
  reach = course.ground.spacing / 2.0
  speed = motion.velocity.xy().length()
  if speed * time_step > reach { reach / speed } else { time_step }
}
