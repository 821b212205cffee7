// Plays shots and trials for the tests, with the small caller's balls unless they ask for others.

import /rollout { Coverage, Shot, Trial, play, trial }
import /model/ball { Ball }
import /model/course { Course }
import /model/launch { Launch }
import /model/path { Settings }
import /model/samples { course_on, driving_range, fairway, new_ball, plane, tour_ball }

pub fn shot_of(
  launch: Launch,
  course: Course = course_on(plane(fairway)),
  settings: Settings = Settings.standard(),
  ball: Ball = tour_ball(),
) -> Shot {
  play(ball, course, launch, settings)
}

// The new ball runs off its end on the faster drive, which leaves that launch unfinished.
pub fn short_fairway() -> Course { course_on(driving_range(fairway, far_edge: 270)) }

pub fn trial_of(
  launches: [Launch],
  accepted: Coverage = :left_in_bounce,
  course: Course = short_fairway(),
  settings: Settings = Settings.standard(),
  baseline: Ball = tour_ball(),
  design: Ball = new_ball(),
) -> Trial {
  trial(baseline, design, course, launches, settings, u8(Int(accepted)))
}
