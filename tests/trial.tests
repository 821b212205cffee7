// Puts the small caller's two balls on trial, on a level fairway.

import random
import vectors { vec2 }
import /rollout { Coverage, Extreme, Refusal, Summary, Trial, Verdict, compare, trial }
import /model/averages { SideBySide }
import /model/course { Conditions, Course }
import /model/launch { Launch }
import /model/points { Ending }
import /model/samples {
  calm, cm, constant_ball, drive, driving_range, fairway, new_ball, putt, tour_ball,
}
import /model/settings { Settings }
import ./playing { five_launches, short_fairway, trial_of }
import ./random_shots { random_drive_or_putt }

fn verdicts(result: Trial) -> List<Verdict> { result.rows.map(row => row.verdict) }

test "each launch gets a row, in order" {
  rows = trial_of(five_launches()).rows
  expect rows.map(row => (row.baseline.forward, row.design.forward, row.coverage)) == [
    (cm(22652, 1955, 1041, 25648), cm(23255, 1961, 1034, 26250), :left_in_bounce),
    (cm(24253, 1735, 946, 26934), cm(24923, 1738, 339, 27000), :left_in_bounce),
    (cm(12053, 19, 4, 12076), cm(11946, 10, 2, 11958), :left_in_flight),
    (cm(0, 0, 168, 168), cm(0, 0, 168, 168), :measured),
    (cm(22652, 1955, 1041, 25648), cm(23255, 1961, 1034, 26250), :left_in_bounce),
  ]

  expect rows[1].baseline.ending == :stopped and rows[1].design.ending == :left_map
}

test "a row has what comparing the balls on its launch gives" {
  hook = Launch { ..drive, speed: 60.0, axis_degrees: 8.0 }
  (baseline, design) = (constant_ball(0.2, 0.3), new_ball())
  alone = compare(baseline, design, short_fairway(), hook, Settings.standard())
  row = trial_of([drive, hook], baseline: baseline).rows[1]
  for (outcome, shot) in [(row.baseline, alone.baseline), (row.design, alone.design)] {
    expect outcome.coverage == shot.coverage and outcome.ending == shot.ending
    expect outcome.forward == shot.forward and outcome.left == shot.left
  }

  expect row.extra_forward == alone.extra_forward and row.coverage == alone.coverage
  expect row.extra_left == alone.extra_left and row.extra_left.total != 0
}

test "a launch counts if both balls finish, with no worse a mark than the lab accepts" {
  (accepted, drives, wedge, counted, marked) = each(
    (Coverage.left_in_flight, Verdict.counted, Verdict.counted, 4, 0),
    (:left_in_bounce, :counted, :marked, 3, 1),
    (:measured, :marked, :marked, 1, 3),
  )

  result = trial_of(five_launches(), accepted)
  expect verdicts(result) == [drives, :unfinished, wedge, :counted, drives]
  expect result.counted == counted and result.marked == marked and result.unfinished == 1
}

test "one ball's mark or ending keeps a launch from counting for either" {
  (inside, outside) = (constant_ball(0.2, 0.4), new_ball())
  (baseline, design) = each((inside, outside), (outside, inside))
  result = trial_of(five_launches()[..2], :measured, baseline: baseline, design: design)
  expect verdicts(result) == [:marked, :unfinished]
}

test "a launch that's holed counts, and one that runs out of steps doesn't" {
  course = Course.new(Conditions { ..calm(driving_range(fairway)), cup: vec2(1.6, 0.0) })
  settings = Settings { ..Settings.standard(), max_steps: 300 }
  result = trial_of([putt(3.0), drive], :left_in_flight, course, settings)
  expect result.rows.map(row => row.design.ending) == [Ending.holed, :out_of_steps]
  expect verdicts(result) == [:counted, :unfinished]
}

fn summary_of(result: Trial) -> Summary { result.summary else panic("no launch was counted") }

const zero = cm(0, 0, 0, 0)

test "the summary is of the counted launches, and its averages add up" {
  summary = summary_of(trial_of(five_launches()))
  expect summary.coverage == :left_in_bounce and summary.forward.extra == cm(402, 4, -5, 401)
  expect [
    (cm(15101, 1304, 750, 17155), cm(15503, 1308, 745, 17556)),
    (cm(15102, 1303, 750, 17155), cm(15504, 1307, 745, 17556)),
  ].has((summary.forward.baseline, summary.forward.design))
  expect summary.left == SideBySide { baseline: zero, design: zero, extra: zero }
  expect summary_of(trial_of(five_launches().reversed())).forward == summary.forward

  expect summary.gained == 2 and summary.tied == 1 and summary.lost == 0
  expect summary.least == Extreme { extra: 0, place: 3 }
  expect summary.greatest == Extreme { extra: 602, place: 0 }
  expect summary.standard_error is some(error) and error.is_near(200.67, 0.005)
}

test "accepting any mark leaves out only the launch that left the map" {
  summary = summary_of(trial_of(five_launches(), :left_in_flight))
  expect summary.forward == SideBySide {
    baseline: cm(14339, 982, 564, 15885),
    design: cm(14614, 983, 560, 16157),
    extra: cm(275, 1, -4, 272),
  }

  expect summary.coverage == :left_in_flight and summary.lost == 1
  expect summary.least == Extreme { extra: -118, place: 2 }
  expect summary.standard_error is some(error) and error.is_near(192.33, 0.005)
}

test "with the balls swapped, half a centimeter still goes away from zero" {
  result = trial_of(five_launches(), :left_in_flight, baseline: new_ball(), design: tour_ball())
  expect summary_of(result).forward.extra.total == -272
  expect summary_of(result).least == Extreme { extra: -602, place: 0 }
}

test "one counted launch is its own average, with its own mark and no standard error" {
  summary = summary_of(trial_of(five_launches(), :measured))
  rolled = cm(0, 0, 168, 168)
  expect summary.forward == SideBySide { baseline: rolled, design: rolled, extra: zero }
  expect summary.coverage == :measured and summary.standard_error is none
  expect summary_of(trial_of([putt(3.0)], :left_in_flight)).coverage == :measured
}

test "the sideways averages are of the sideways distances" {
  result = trial_of([Launch { ..drive, speed: 60.0, axis_degrees: 8.0 }])
  row = result.rows[0]
  expect summary_of(result).left
    == SideBySide { baseline: row.baseline.left, design: row.design.left, extra: row.extra_left }
}

test "only the places change if the counted launches are shuffled and tried alone" (seed: u32) {
  var rng = random.new(seed)
  launches = List.filled_by(5, _ => random_drive_or_putt(edit rng))
  (accepted, settings) = (Coverage.all[rng.below(3)], Settings { time_step: 0.05, max_steps: 500 })
  whole = trial_of(launches, accepted, settings: settings)
  var places = List.filled_by(5, i => i).filter(i => whole.rows[i].verdict == :counted)
  expect (whole.summary is none) == places.is_empty()
  if places.is_empty() { return }

  rng.shuffle(edit places)
  var alone = summary_of(trial_of(places.map(i => launches[i]), accepted, settings: settings))
  (least, greatest) = (summary_of(whole).least, summary_of(whole).greatest)
  alone.least.place = least.place
  alone.greatest.place = greatest.place
  expect whole.summary == alone
  expect whole.rows[least.place].extra_forward.total == least.extra
  expect whole.rows[greatest.place].extra_forward.total == greatest.extra
}

const off_map = Launch { ..drive, tee: vec2(300.0, 0.0) }

test "a trial is refused with the reason and the place of its first bad launch" {
  launches = [five_launches()[0], off_map, putt(-1.0)]
  expect trial_of(launches) fails Refusal { problem: :tee_off_map, place: some(1) }
  expect trial_of(launches.reversed()) fails Refusal { problem: :bad_launch, place: some(0) }
}

test "a launch that overflows as it's played is refused before a later one that's invalid" {
  expect trial_of([drive, Launch { ..drive, speed: 1e200 }, off_map]) fails Refusal {
    problem: :overflow,
    place: some(1),
  }
}

test "bad settings are refused first, and then an empty list, with no place" {
  launches: List<Launch> = each([five_launches()[0], off_map, putt(-1.0)], [])
  settings =
    each(Settings { time_step: 0.0, max_steps: 9 }, Settings { time_step: 0.01, max_steps: 0 })
  expect trial_of(launches, settings: settings) fails Refusal {
    problem: :bad_settings,
    place: none,
  }

  expect trial_of([]) fails Refusal { problem: :no_launches, place: none }
}

test "a byte that isn't a mark is refused" {
  course = short_fairway()
  expect trial(
    tour_ball(),
    new_ball(),
    course,
    [drive],
    Settings.standard(),
    each(3, 255),
  ) fails Refusal { problem: :bad_mark, place: none }
}
