// Puts the small caller's two balls on trial, on a level fairway.

import vectors { vec2 }
import /rollout { Coverage, Outcome, Refusal, Trial, Verdict, compare, play, trial }
import /model/ball { Ball, Design }
import /model/course { Conditions, Course }
import /model/distances { Distances }
import /model/ground { Survey }
import /model/launch { Launch }
import /model/path { Ending, Ranges, Settings }
import /model/samples { calm, constant_ball, drive, fairway, putt, tour_ball, tour_design }
import /model/tables { FlowRange, Measurements }

fn new_ball() -> Ball {
  values: List<F64> = [0.42, 0.42, 0.44, 0.54, 0.21, 0.23, 0.31, 0.49, 0.20, 0.22, 0.29, 0.47]
  Ball.new(Design { ..tour_design(), drag: Measurements { ..tour_design().drag, values } })
}

// It runs from x = -10 to 270, and from y = -50 to 50.
fn level_fairway() -> Conditions {
  calm(Survey {
    origin: vec2(-10.0, -50.0),
    spacing: 10.0,
    columns: 29,
    heights: List.filled(29 * 11, 0.0),
    turfs: [fairway],
    turf_map: [],
  })
}

fn five_launches() -> List<Launch> {
  slower = Launch { ..drive, speed: 70.0 }
  wedge = Launch { ..putt(45.6), elevation_degrees: 24.2, spin_rpm: 9304.0 }
  [slower, drive, wedge, putt(3.0), slower]
}

fn tried(
  launches: [Launch],
  accepted: Coverage = :left_in_bounce,
  settings: Settings = Settings.standard(),
  baseline: Ball = tour_ball(),
  design: Ball = new_ball(),
) -> Trial {
  trial(baseline, design, Course.new(level_fairway()), launches, settings, accepted)
}

fn cm(flight: Int, bounce: Int, roll: Int, total: Int) -> Distances {
  Distances { flight, bounce, roll, total }
}

fn verdicts(result: Trial) -> List<Verdict> { result.rows.map(row => row.verdict) }

test "each launch gets a row, in order" {
  rows = tried(five_launches()).rows
  expect rows.map(row => (row.baseline.forward, row.design.forward, row.coverage)) == [
    (cm(22652, 1955, 1041, 25648), cm(23255, 1961, 1034, 26250), :left_in_bounce),
    (cm(24253, 1735, 946, 26934), cm(24923, 1738, 339, 27000), :left_in_bounce),
    (cm(12053, 19, 4, 12076), cm(11946, 10, 2, 11958), :left_in_flight),
    (cm(0, 0, 168, 168), cm(0, 0, 168, 168), :measured),
    (cm(22652, 1955, 1041, 25648), cm(23255, 1961, 1034, 26250), :left_in_bounce),
  ]

  expect rows[1].baseline.ending == :stopped and rows[1].design.ending == :left_map
}

test "a row has what comparing the balls on its launch gives" {
  hook = Launch { ..drive, speed: 60.0, axis_degrees: 8.0 }
  (baseline, design) = (constant_ball(0.2, 0.3), new_ball())
  alone = compare(baseline, design, Course.new(level_fairway()), hook, Settings.standard())
  row = tried([drive, hook], baseline: baseline).rows[1]
  for (outcome, shot) in [(row.baseline, alone.baseline), (row.design, alone.design)] {
    expect outcome.coverage == shot.coverage and outcome.ending == shot.ending
    expect outcome.forward == shot.forward and outcome.left == shot.left
  }

  expect row.extra_forward == alone.extra_forward and row.coverage == alone.coverage
  expect row.extra_left == alone.extra_left and row.extra_left.total != 0
}

test "a launch counts if both balls finish, with no worse a mark than the lab accepts" {
  (accepted, drives, wedge, counted, marked) = each(
    (Coverage.left_in_flight, Verdict.counted, Verdict.counted, 4, 0),
    (:left_in_bounce, :counted, :marked, 3, 1),
    (:measured, :marked, :marked, 1, 3),
  )

  result = tried(five_launches(), accepted)
  expect verdicts(result) == [drives, :unfinished, wedge, :counted, drives]
  expect result.counted == counted and result.marked == marked and result.unfinished == 1
}

test "one ball's mark or ending keeps a launch from counting for either" {
  (inside, outside) = (constant_ball(0.2, 0.4), new_ball())
  (baseline, design) = each((inside, outside), (outside, inside))
  result = tried(five_launches()[..2], :measured, baseline: baseline, design: design)
  expect verdicts(result) == [:marked, :unfinished]
}

test "a launch that's holed counts, and one that runs out of steps doesn't" {
  course = Course.new(Conditions { ..level_fairway(), cup: vec2(1.6, 0.0) })
  settings = Settings { ..Settings.standard(), max_steps: 300 }
  result = trial(tour_ball(), new_ball(), course, [putt(3.0), drive], settings, :left_in_flight)
  expect result.rows.map(row => row.design.ending) == [Ending.holed, :out_of_steps]
  expect verdicts(result) == [:counted, :unfinished]
}

fn flight_range(ranges: Ranges) -> FlowRange { ranges.flight else panic("the ball didn't fly") }

test "the ranges cover every launch, whichever of them count" {
  result = tried(five_launches(), each(Coverage.all))
  FlowRange { least, greatest } = flight_range(result.baseline_ranges)
  expect least.reynolds.is_near(47_440.0, 5.0) and greatest.reynolds.is_near(215_042.0, 0.5)
  expect least.spin_ratio.is_near(0.0816, 5e-5) and greatest.spin_ratio.is_near(1.17, 0.005)

  usual = tried(five_launches())
  expect result.baseline_ranges == usual.baseline_ranges
  expect result.design_ranges == usual.design_ranges
}

test "each ball has its own ranges, even if no launch counts" {
  result = tried(five_launches()[1..3])
  expect verdicts(result) == [:unfinished, :marked]
  for ranges in [result.baseline_ranges, result.design_ranges] {
    expect ranges.hops is some(hops) and hops.least.reynolds < flight_range(ranges).least.reynolds
  }

  swapped = tried(five_launches()[1..3], baseline: new_ball(), design: tour_ball())
  expect swapped.baseline_ranges == result.design_ranges
  expect swapped.design_ranges == result.baseline_ranges
  expect result.baseline_ranges != result.design_ranges
}

test "a putt counts, and gives no range for flights or for hops" {
  result = tried([putt(3.0)])
  expect verdicts(result) == [:counted]
  expect result.baseline_ranges == Ranges {} and result.design_ranges == Ranges {}
}

test "a range takes in a flow that's only met between two points" {
  (start, coverage) = each((2950.0, Coverage.left_in_flight), (2900.0, :left_in_bounce))
  nothing = Measurements {
    reynolds: [start, 240e3],
    spin_ratios: [0.0, 1.0],
    values: List.filled(4, 0.0),
  }

  ball = Ball.new(Design { ..tour_design(), lift: nothing, drag: nothing })
  up = 10.0518
  lob = Launch { ..putt(up.hypot(1.0)), elevation_degrees: up.atan2(1.0).to_degrees() }
  settings = Settings { ..Settings.standard(), time_step: 0.05 }
  for point in play(ball, Course.new(level_fairway()), lob, settings).path {
    expect point.stage != :flight or (point.flow is some(flow) and flow.reynolds >= 2990.0)
  }

  result = tried([lob], :left_in_bounce, settings, ball, ball)
  FlowRange { least, greatest } = flight_range(result.design_ranges)
  expect least.reynolds.is_near(2906.0, 0.5) and greatest.reynolds.is_near(29_354.0, 0.5)
  expect result.rows[0].coverage == coverage
}

const off_map = Launch { ..drive, tee: vec2(300.0, 0.0) }

test "a trial is refused with the reason and the place of its first bad launch" {
  launches = [five_launches()[0], off_map, putt(-1.0)]
  expect tried(launches) fails Refusal { problem: :tee_off_map, place: some(1) }
  expect tried(launches.reversed()) fails Refusal { problem: :bad_launch, place: some(0) }
}

test "a launch that overflows as it's played is refused before a later one that's invalid" {
  expect tried([drive, Launch { ..drive, speed: 1e200 }, off_map]) fails Refusal {
    problem: :overflow,
    place: some(1),
  }
}

test "bad settings are refused first, and then an empty list, with no place" {
  launches: List<Launch> = each([five_launches()[0], off_map, putt(-1.0)], [])
  settings =
    each(Settings { time_step: 0.0, max_steps: 9 }, Settings { time_step: 0.01, max_steps: 0 })
  expect tried(launches, settings: settings) fails Refusal { problem: :bad_settings, place: none }
  expect tried([]) fails Refusal { problem: :no_launches, place: none }
}
