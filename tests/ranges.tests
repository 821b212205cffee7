// Checks the ranges of flows that say what to measure next, for one path and for a trial.

import random
import /rollout { Coverage, Trial, Verdict, play }
import /model/ball { Ball, Design }
import /model/course { Course }
import /model/launch { Launch }
import /model/path { follow }
import /model/points { Stage }
import /model/ranges { Ranges }
import /model/samples {
  between, coasting_ball, constant, course_on, drive, fairway, green, new_ball, plane, putt,
  survey_of, tour_ball, tour_design,
}
import /model/settings { Settings }
import /model/tables { FlowRange, Measurements }
import ./playing { five_launches, short_fairway, trial_of }
import ./random_shots { random_conditions, random_drive_or_putt, random_launch }

test "a path has a range for just the stages that it was in the air for" {
  ledge = survey_of(40, 0.25, green, at => if at.x < 1.0 { 0.0 } else { -1.0 })
  (ground, launch, max_steps, has_flight, has_hops) = each(
    (plane(fairway), drive, 100_000, true, true),
    (plane(fairway), drive, 10, true, false),
    (ledge, putt(4.0), 100_000, false, true),
    (plane(fairway), putt(3.0), 100_000, false, false),
  )

  path =
    follow(tour_ball(), course_on(ground), launch, Settings { ..Settings.standard(), max_steps })
  expect (path.ranges.flight is not none) == has_flight
  expect (path.ranges.hops is not none) == has_hops
}

// The drag is the same everywhere, so the table's edges change a shot's marks but not its path.
fn ball_measured_over(edges: [F64; 4]) -> Ball {
  drag = Measurements { ..constant(0.3), reynolds: edges[..2], spin_ratios: edges[2..] }
  Ball.new(Design { ..tour_design(), lift: constant(0.2), drag })
}

test "a stage's range is the very smallest table that leaves it unmarked" (seed: u32) {
  var rng = random.new(seed)
  course = Course.new(random_conditions(edit rng))
  launch = random_launch(edit rng, course)
  settings = Settings { time_step: between(edit rng, 0.005, 0.05), max_steps: 200 }
  wide = follow(ball_measured_over([0.0, 1e9, 0.0, 1e9]), course, launch, settings)

  for (stage, range) in [(Stage.flight, wide.ranges.flight), (Stage.bounce, wide.ranges.hops)] {
    flows = range else {
      expect wide.points.all(point => point.stage != stage)
      continue
    }

    (least, greatest) = (flows.least, flows.greatest)
    exact = [least.reynolds, greatest.reynolds, least.spin_ratio, greatest.spin_ratio]

    // The first four tables each have one edge moved in by the least that it can be.
    for moved in 0..5 {
      var edges = copy exact
      if moved < 4 {
        edges[moved] = edges[moved].nextafter([1e99, -1.0][moved % 2])
      }

      // An axis has to rise, so a range that has no width gets room on its other side.
      for low in [0, 2] {
        if edges[low] >= edges[low + 1] {
          if moved == low + 1 { edges[low] = 0.0 } else { edges[low + 1] = 1e99 }
        }
      }

      points = follow(ball_measured_over(edges), course, launch, settings).points
      expect points.any(point => point.stage == stage and point.is_unmeasured) == (moved < 4)
    }
  }
}

fn all_ranges(result: Trial) -> List<FlowRange?> {
  [result.baseline_ranges, result.design_ranges].flat_map(ranges => [ranges.flight, ranges.hops])
}

fn flight_range(ranges: Ranges) -> FlowRange { ranges.flight else panic("the ball didn't fly") }

test "the ranges cover every launch, whichever of them count" {
  result = trial_of(five_launches(), each(Coverage.all))
  FlowRange { least, greatest } = flight_range(result.baseline_ranges)
  expect least.reynolds.is_near(47_440.0, 5.0) and greatest.reynolds.is_near(215_042.0, 0.5)
  expect least.spin_ratio.is_near(0.0816, 5e-5) and greatest.spin_ratio.is_near(1.17, 0.005)

  usual = trial_of(five_launches())
  expect result.baseline_ranges == usual.baseline_ranges
  expect result.design_ranges == usual.design_ranges
}

test "a range runs from the least of any launch to the greatest of any" (seed: u32) {
  var rng = random.new(seed)
  launches = List.filled_by(3, _ => random_drive_or_putt(edit rng))
  settings = Settings { time_step: 0.05, max_steps: 200 }
  whole = all_ranges(trial_of(launches, settings: settings))
  alone = launches.map(launch => all_ranges(trial_of([launch], settings: settings)))
  for i, range in whole {
    parts = alone.filter_map(ranges => ranges[i])
    expect range?.least.reynolds == parts.map(part => part.least.reynolds).min()
    expect range?.least.spin_ratio == parts.map(part => part.least.spin_ratio).min()
    expect range?.greatest.reynolds == parts.map(part => part.greatest.reynolds).max()
    expect range?.greatest.spin_ratio == parts.map(part => part.greatest.spin_ratio).max()
  }
}

test "each ball has its own ranges, even if no launch counts" {
  result = trial_of(five_launches()[1..3])
  expect result.rows.map(row => row.verdict) == [Verdict.unfinished, :marked]
    and result.summary is none
  for ranges in [result.baseline_ranges, result.design_ranges] {
    expect ranges.hops is some(hops) and hops.least.reynolds < flight_range(ranges).least.reynolds
  }

  swapped = trial_of(five_launches()[1..3], baseline: new_ball(), design: tour_ball())
  expect swapped.baseline_ranges == result.design_ranges
  expect swapped.design_ranges == result.baseline_ranges
  expect result.baseline_ranges != result.design_ranges
}

test "a putt counts, and gives no range for flights or for hops" {
  result = trial_of([putt(3.0)])
  expect result.rows.map(row => row.verdict) == [Verdict.counted]
  expect result.baseline_ranges == Ranges {} and result.design_ranges == Ranges {}
}

test "a range takes in a flow that's only met between two points" {
  (start, coverage) = each((2950.0, Coverage.left_in_flight), (2900.0, :left_in_bounce))
  ball = coasting_ball(start, 240e3)
  up = 10.0518
  lob = Launch { ..putt(up.hypot(1.0)), elevation_degrees: up.atan2(1.0).to_degrees() }
  settings = Settings { ..Settings.standard(), time_step: 0.05 }
  for point in play(ball, short_fairway(), lob, settings).path {
    expect point.stage != :flight or (point.flow is some(flow) and flow.reynolds >= 2990.0)
  }

  result = trial_of([lob], :left_in_bounce, short_fairway(), settings, ball, ball)
  FlowRange { least, greatest } = flight_range(result.design_ranges)
  expect least.reynolds.is_near(2906.0, 0.5) and greatest.reynolds.is_near(29_354.0, 0.5)
  expect result.rows[0].coverage == coverage
}
