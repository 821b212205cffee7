// Sums up the launches that count in a trial.

part of rollout

// One launch's extra forward total, in centimeters, and its place in the whole list, from 0.
pub data Extreme { extra: Int, place: Int }

// What a trial's counted launches show. No other launch has any part in it.
pub data Summary {
  // Their worst mark.
  coverage: Coverage,
  // Their averages, along the line of aim and to the left of it. Each is the exact mean, rounded up
  // or down so that all of the sums hold. The extra total is the nearest, with halves away from 0.
  forward: SideBySide,
  left: SideBySide,
  // How many have an extra forward total that's above, at or below 0.
  gained: Int,
  tied: Int,
  lost: Int,
  // If several launches are tied for one of these, it's the first of them.
  least: Extreme,
  greatest: Extreme,
  // The standard error of the mean extra forward total, in centimeters. It's none for one launch.
  standard_error: F64?,
}

// Says whether there's a summary just if a row is counted, and whether it's that of those rows.
spec fn is_summary_of(summary: Summary?, rows: [Row]) -> Bool {
  counted = rows.filter(row => row.verdict == :counted)
  found = summary else return counted.is_empty()
  not counted.is_empty()
    and (every row in counted { severity(row.coverage) <= severity(found.coverage) })
    and (any row in counted { row.coverage == found.coverage })
    and is_average_of(found.forward, counted.map(row => row.forward()))
    and is_average_of(found.left, counted.map(row => row.left()))
    and found.gained == counted.count(row => row.extra_forward.total > 0)
    and found.tied == counted.count(row => row.extra_forward.total == 0)
    and found.lost == counted.count(row => row.extra_forward.total < 0)
    and is_first_extreme(found.least, rows, -1)
    and is_first_extreme(found.greatest, rows, 1)
    and (found.standard_error is none) == (counted.size == 1)
}

// `sign` is 1 for the greatest, and -1 for the least.
spec fn is_first_extreme(extreme: Extreme, rows: [Row], sign: Int) -> Bool {
  0 <= extreme.place < rows.size
    and rows[extreme.place].verdict == :counted
    and rows[extreme.place].extra_forward.total == extreme.extra
    and every place, row in rows {
      if row.verdict == :counted {
        if row.extra_forward.total == extreme.extra {
          place >= extreme.place
        } else {
          (row.extra_forward.total < extreme.extra) == (sign > 0)
        }
      }
    }
}

fn Row.forward(self) -> SideBySide {
  SideBySide { baseline: @baseline.forward, design: @design.forward, extra: @extra_forward }
}

fn Row.left(self) -> SideBySide {
  SideBySide { baseline: @baseline.left, design: @design.left, extra: @extra_left }
}

fn summarize(rows: [Row]) -> Summary? {
  proved require every row in rows { row.forward().adds_up() and row.left().adds_up() }
  claim is_summary_of(result, rows)

  (least, greatest) = try extremes(rows)
  counted = rows.filter(row => row.verdict == :counted)
  Summary {
    coverage: worst_coverage(counted),
    forward: average(counted.map(row => row.forward())),
    left: average(counted.map(row => row.left())),
    gained: counted.count(row => row.extra_forward.total > 0),
    tied: counted.count(row => row.extra_forward.total == 0),
    lost: counted.count(row => row.extra_forward.total < 0),
    least,
    greatest,
    standard_error: standard_error(counted.map(row => row.extra_forward.total)),
  }
}

fn worst_coverage(rows: [Row]) -> Coverage {
  claim every row in rows { severity(row.coverage) <= severity(result) }
  claim rows.is_empty() or any row in rows { row.coverage == result }

  var worst = Coverage.measured
  for at, row in rows {
    invariant worst == :measured or any done in rows[..at] { done.coverage == worst }

    worst = worse(worst, row.coverage)
  }

  worst
}

// Returns the least and the greatest of the counted rows, if there are any.
fn extremes(rows: [Row]) -> (Extreme, Extreme)? {
  claim are_extremes_of(result, rows)

  var found: (Extreme, Extreme)? = none
  for place, row in rows {
    if row.verdict != :counted { continue }
    here = Extreme { extra: row.extra_forward.total, place }
    (least, greatest) = found else (here, here)
    found = (
      if here.extra < least.extra { here } else { least },
      if here.extra > greatest.extra { here } else { greatest },
    )
  }

  found
}

spec fn are_extremes_of(found: (Extreme, Extreme)?, rows: [Row]) -> Bool {
  (least, greatest) = found else return rows.all(row => row.verdict != :counted)
  is_first_extreme(least, rows, -1) and is_first_extreme(greatest, rows, 1)
}
