// Compares two balls over many launches.

part of rollout

// A shot without its path or its dents.
pub data Outcome {
  coverage: Coverage,
  ending: Ending,
  // Along the line of aim, and to the left of it.
  forward: Distances,
  left: Distances,
}

// Whether a launch counts in a trial. It counts for both balls or for neither.
pub type Verdict =
  | counted
  // Both balls finished, but one's mark is worse than the lab accepts.
  | marked
  // One ball neither stopped nor was holed.
  | unfinished

// What comparing the balls on one launch gives, without the paths or the dents.
pub data Row {
  baseline: Outcome,
  design: Outcome,
  // The design's distances, less the baseline's.
  extra_forward: Distances,
  extra_left: Distances,
  // The worse of the two shots' marks.
  coverage: Coverage,
  verdict: Verdict,
}

pub data Trial {
  // One for each launch, in order.
  rows: List<Row>,
  // How many rows have each verdict.
  counted: Int,
  marked: Int,
  unfinished: Int,
  // It's none if no launch is counted.
  summary: Summary?,
  // What each ball's tables would have to cover, over all of the launches, counted or not.
  baseline_ranges: Ranges,
  design_ranges: Ranges,
}

// Why a trial was refused. It has nothing to free.
pub data Refusal {
  problem: Problem,
  // The first launch that was refused, counting from 0. It's none for bad settings, an empty list
  // or a bad mark.
  place: Int?,
}

// Compares two balls on each of the launches. `worst_mark` is the worst Coverage that a launch may
// have and still count. It's taken as a byte so that any other value is refused, where a Coverage
// that C got wrong would end the program.
export fn trial(
  baseline: Ball,
  design: Ball,
  course: Course,
  launches: [Launch],
  settings: Settings,
  worst_mark: u8,
) -> Trial fails Refusal {
  claim terminates

  // **Refused** for its settings, an empty list or its mark, and then as its first bad launch is.
  claim if not settings.is_valid() { fails Refusal { problem: :bad_settings, place: none } }
  claim if settings.is_valid() and launches.is_empty() {
    fails Refusal { problem: :no_launches, place: none }
  }

  claim if settings.is_valid() and not launches.is_empty() and worst_mark > 2 {
    fails Refusal { problem: :bad_mark, place: none }
  }

  claim if settings.is_valid() and not launches.is_empty() and worst_mark <= 2 and fails refusal {
    refusal.place is some(place)
      and 0 <= place < launches.size
      and compare(baseline, design, course, launches[place], settings) fails problem
      and problem == refusal.problem
      and every i in 0..place {
        compare(baseline, design, course, launches[i], settings) succeeds
      }
  }

  // **Same as alone.**
  claim if succeeds {
    result.rows.size == launches.size and every i in 0..launches.size {
      compare(baseline, design, course, launches[i], settings) returns alone
        and is_row_of(result.rows[i], alone)
    }
  }

  // **Counted, marked or unfinished.**
  claim if succeeds {
    every row in result.rows { has_its_verdict(row, worst_mark) }
  }

  claim if succeeds {
    result.counted == result.rows.count(row => row.verdict == :counted)
      and result.marked == result.rows.count(row => row.verdict == :marked)
      and result.unfinished == result.rows.count(row => row.verdict == :unfinished)
      and result.counted + result.marked + result.unfinished == launches.size
  }

  // **Summed up** from the counted launches alone, with averages that add up.
  claim if succeeds { is_summary_of(result.summary, result.rows) }

  // **Ranges** leave a ball's tables just if its shots are marked.
  claim if succeeds {
    explains_marks(baseline, result.baseline_ranges, result.rows.map(row => row.baseline.coverage))
      and explains_marks(design, result.design_ranges, result.rows.map(row => row.design.coverage))
  }

  settings.check() catch problem { fail Refusal { problem, place: none } }
  if launches.is_empty() { fail Refusal { problem: :no_launches, place: none } }
  accepted = Coverage.all.get(worst_mark) else fail Refusal { problem: :bad_mark, place: none }

  var rows = List<Row>(), baseline_ranges = Ranges {}, design_ranges = Ranges {}
  rows.reserve(launches.size)
  for place, launch in launches {
    spec baseline_marks = rows.map(row => row.baseline.coverage)
    spec design_marks = rows.map(row => row.design.coverage)

    invariant rows.size == place and every i in 0..place {
      compare(baseline, design, course, launches[i], settings) returns alone
        and is_row_of(rows[i], alone)
    }

    invariant explains_marks(baseline, baseline_ranges, baseline_marks)
    invariant explains_marks(design, design_ranges, design_marks)

    compared = compare_with_ranges(baseline, design, course, launch, settings) catch problem {
      fail Refusal { problem, place }
    }

    row = row_of(compared.comparison, accepted)
    proof one_more_shot(
      baseline, baseline_ranges, baseline_marks, compared.baseline_ranges, row.baseline.coverage,
    )
    proof one_more_shot(
      design, design_ranges, design_marks, compared.design_ranges, row.design.coverage,
    )
    rows.push(row)
    baseline_ranges = baseline_ranges.union(compared.baseline_ranges)
    design_ranges = design_ranges.union(compared.design_ranges)
  }

  Trial {
    counted: rows.count(row => row.verdict == :counted),
    marked: rows.count(row => row.verdict == :marked),
    unfinished: rows.count(row => row.verdict == :unfinished),
    summary: summarize(rows),
    baseline_ranges,
    design_ranges,
    rows,
  }
}

spec fn explains_marks(ball: Ball, ranges: Ranges, marks: [Coverage]) -> Bool {
  is_within_tables(ball, ranges.flight) == marks.all(mark => mark != :left_in_flight)
    and (is_within_tables(ball, ranges.flight) and is_within_tables(ball, ranges.hops))
      == marks.all(mark => mark == :measured)
}

proof fn one_more_shot(
  ball: Ball,
  ranges: Ranges,
  marks: [Coverage],
  more: Ranges,
  mark: Coverage,
) {
  require explains_marks(ball, ranges, marks), explains_marks(ball, more, [mark])
  claim explains_marks(ball, ranges.union(more), marks + [mark])

  // The joined flight range is within the tables just if both of its parts are.
  within_widened(ball, ranges.flight, more.flight)

  // The same goes for the hops.
  within_widened(ball, ranges.hops, more.hops)
}

spec fn is_row_of(row: Row, both: Comparison) -> Bool {
  is_outcome_of(row.baseline, both.baseline)
    and is_outcome_of(row.design, both.design)
    and row.extra_forward == both.extra_forward
    and row.extra_left == both.extra_left
    and row.coverage == both.coverage
}

spec fn is_outcome_of(outcome: Outcome, shot: Shot) -> Bool {
  outcome.coverage == shot.coverage
    and outcome.ending == shot.ending
    and outcome.forward == shot.forward
    and outcome.left == shot.left
}

spec fn has_its_verdict(row: Row, worst_mark: Int) -> Bool {
  row.verdict
    == if not has_finished(row.baseline) or not has_finished(row.design) {
      :unfinished
    } else if severity(row.baseline.coverage) > worst_mark
        or severity(row.design.coverage) > worst_mark {
          :marked
        } else {
          :counted
        }
}

spec fn has_finished(outcome: Outcome) -> Bool {
  outcome.ending == :stopped or outcome.ending == :holed
}

spec fn severity(coverage: Coverage) -> Int {
  match coverage {
    :measured => 0
    :left_in_bounce => 1
    :left_in_flight => 2
  }
}

fn row_of(both: Comparison, accepted: Coverage) -> Row {
  Row {
    baseline: outcome_of(both.baseline),
    design: outcome_of(both.design),
    extra_forward: both.extra_forward,
    extra_left: both.extra_left,
    coverage: both.coverage,
    verdict: verdict_on(both, accepted),
  }
}

fn outcome_of(shot: Shot) -> Outcome {
  Outcome { coverage: shot.coverage, ending: shot.ending, forward: shot.forward, left: shot.left }
}

fn verdict_on(both: Comparison, accepted: Coverage) -> Verdict {
  if not both.is_complete { return :unfinished }
  if worse(both.coverage, accepted) == accepted { :counted } else { :marked }
}
