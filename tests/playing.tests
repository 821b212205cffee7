// Plays shots and trials for the tests, with the small caller's balls unless they ask for others.

import /rollout { Coverage, Shot, Trial, play, trial }
import /model/ball { Ball }
import /model/course { Course }
import /model/launch { Launch }
import /model/samples {
  course_on, drive, driving_range, fairway, new_ball, plane, putt, slower_drive, tour_ball,
}
import /model/settings { Settings }

pub fn shot_of(
  launch: Launch,
  course: Course = course_on(plane(fairway)),
  settings: Settings = Settings.standard(),
  ball: Ball = tour_ball(),
) -> Shot {
  play(ball, course, launch, settings)
}

// The new ball runs off its end on the faster drive.
pub fn short_fairway() -> Course { course_on(driving_range(fairway, far_edge: 270)) }

// The second is unfinished on the short fairway, and the third leaves the tables in flight.
pub fn five_launches() -> List<Launch> {
  wedge = Launch { ..putt(45.6), elevation_degrees: 24.2, spin_rpm: 9304.0 }
  [slower_drive, drive, wedge, putt(3.0), slower_drive]
}

pub fn trial_of(
  launches: [Launch],
  accepted: Coverage = :left_in_bounce,
  course: Course = short_fairway(),
  settings: Settings = Settings.standard(),
  baseline: Ball = tour_ball(),
  design: Ball = new_ball(),
) -> Trial {
  trial(baseline, design, course, launches, settings, u8(Int(accepted)))
}
