// Averages two balls' distances in whole centimeters, so that all of their sums still hold.
//
// Rounding each mean by itself would break those sums. So the totals are rounded first, and then
// split: into the flight and the rest, and the rest into the bounce and the roll.

part averages_lemmas

import ./distances { Distances, adds_up, is_difference }

// In centimeters. The baseline plus the extra is exactly the design, in each stage and in total.
pub data SideBySide { baseline: Distances, design: Distances, extra: Distances }

pub spec fn SideBySide.adds_up(self) -> Bool {
  adds_up(@baseline)
    and adds_up(@design)
    and adds_up(@extra)
    and is_difference(@extra, @design, @baseline)
}

// Says whether the averages add up and are each under a centimeter from the true mean, and whether
// the extra total is the nearest to its own.
pub spec fn is_average_of(average: SideBySide, rows: [SideBySide]) -> Bool {
  n = rows.size
  average.adds_up()
    and is_near_mean(average.baseline.flight, rows.sum(row => row.baseline.flight), n)
    and is_near_mean(average.baseline.bounce, rows.sum(row => row.baseline.bounce), n)
    and is_near_mean(average.baseline.roll, rows.sum(row => row.baseline.roll), n)
    and is_near_mean(average.baseline.total, rows.sum(row => row.baseline.total), n)
    and is_near_mean(average.design.flight, rows.sum(row => row.design.flight), n)
    and is_near_mean(average.design.bounce, rows.sum(row => row.design.bounce), n)
    and is_near_mean(average.design.roll, rows.sum(row => row.design.roll), n)
    and is_near_mean(average.design.total, rows.sum(row => row.design.total), n)
    and is_near_mean(average.extra.flight, rows.sum(row => row.extra.flight), n)
    and is_near_mean(average.extra.bounce, rows.sum(row => row.extra.bounce), n)
    and is_near_mean(average.extra.roll, rows.sum(row => row.extra.roll), n)
    and is_nearest_mean(average.extra.total, rows.sum(row => row.extra.total), n)
}

spec fn is_near_mean(average: Int, sum: Int, count: Int) -> Bool {
  -count < average * count - sum < count
}

// A half goes away from zero.
spec fn is_nearest_mean(average: Int, sum: Int, count: Int) -> Bool {
  twice_error = 2 * (average * count - sum)
  if sum >= 0 { -count < twice_error <= count } else { -count <= twice_error < count }
}

// The result only depends on the rows' sums and their count, so their order doesn't matter.
pub fn average(rows: [SideBySide]) -> SideBySide {
  proved require rows.size > 0, every row in rows { row.adds_up() }
  claim is_average_of(result, rows)

  flight_sums = Pair {
    baseline: exact_sum(rows, row => row.baseline.flight),
    extra: exact_sum(rows, row => row.extra.flight),
  }

  bounce_sums = Pair {
    baseline: exact_sum(rows, row => row.baseline.bounce),
    extra: exact_sum(rows, row => row.extra.bounce),
  }

  roll_sums = Pair {
    baseline: exact_sum(rows, row => row.baseline.roll),
    extra: exact_sum(rows, row => row.extra.roll),
  }

  // The design's sums and the totals aren't needed, since every row adds up.
  proof sums_add_up(rows)
  ground_sums = bounce_sums.plus(roll_sums)
  total = round_total(flight_sums.plus(ground_sums), rows.size)
  (flight, ground) = split(total, flight_sums, ground_sums, rows.size)
  (bounce, roll) = split(ground, bounce_sums, roll_sums, rows.size)
  proof averages_fit(rows, cm => cm.flight, flight)
  proof averages_fit(rows, cm => cm.bounce, bounce)
  proof averages_fit(rows, cm => cm.roll, roll)
  proof averages_fit(rows, cm => cm.total, total)
  SideBySide {
    baseline: distances(flight.baseline, bounce.baseline, roll.baseline, total.baseline),
    design: distances(flight.design(), bounce.design(), roll.design(), total.design()),
    extra: distances(flight.extra, bounce.extra, roll.extra, total.extra),
  }
}

inline fn distances(flight: i128, bounce: i128, roll: i128, total: i128) -> Distances {
  Distances { flight: Int(flight), bounce: Int(bounce), roll: Int(roll), total: Int(total) }
}

// Returns the sample standard deviation over the root of the count, if there are two values or
// more.
pub fn standard_error(values: [Int]) -> F64? {
  claim (result is none) == (values.size < 2)

  if values.size < 2 { return none }
  (count, sum) = (values.size, exact_sum(values, value => value))

  // Each deviation is scaled by the count, which makes it exact however large the mean is. They're
  // added in a fixed order, so that the order of the values can't change the last digit.
  squares = values.sorted().sum(value => F64(i128(value) * count - sum).powi(2))
  (squares / F64(count - 1) / F64(count)).sqrt() / F64(count)
}

// A mean fits in an Int even where the sum doesn't.
fn exact_sum<T>(items: [T], value: pure fn(T) -> Int) -> i128 {
  claim result == items.sum(value)
  claim Int.min_value() * items.size <= result <= Int.max_value() * items.size

  var sum = i128(0)
  for item in items { sum += value(item) }

  sum
}

// One distance's sums or averages. The design's follows from the other two.
data Pair { baseline: i128, extra: i128 }

inline fn Pair.design(self) -> i128 { @baseline + @extra }

inline fn Pair.plus(self, other: Pair) -> Pair {
  Pair { baseline: @baseline + other.baseline, extra: @extra + other.extra }
}

inline fn Pair.minus(self, other: Pair) -> Pair {
  Pair { baseline: @baseline - other.baseline, extra: @extra - other.extra }
}

// Any list's sums are this small, which leaves room to add a few together.
spec fn Pair.is_small(self) -> Bool {
  -(1 << 122) <= @baseline <= 1 << 122 and -(1 << 122) <= @extra <= 1 << 122
}

spec fn are_near_means(averages: Pair, sums: Pair, count: Int) -> Bool {
  is_near_mean(averages.baseline, sums.baseline, count)
    and is_near_mean(averages.extra, sums.extra, count)
    and is_near_mean(averages.baseline + averages.extra, sums.baseline + sums.extra, count)
}

fn round_total(sums: Pair, count: Size) -> Pair {
  proved require count > 0, sums.is_small()
  claim are_near_means(result, sums, count) and is_nearest_mean(result.extra, sums.extra, count)

  // If the baseline and the extra are both halves, they have to go opposite ways, since the
  // design's mean is then whole.
  (halves_up, halves_down) = (count / 2, (count - 1) / 2)
  (for_baseline, for_extra) = if sums.extra >= 0 {
    (halves_down, halves_up)
  } else {
    (halves_up, halves_down)
  }

  Pair {
    baseline: (sums.baseline + for_baseline).floor_div(count),
    extra: (sums.extra + for_extra).floor_div(count),
  }
}

// Splits a rounded distance in two, so that each part is rounded from its own mean. Of the four
// ways to round the first part, there's always one that leaves the right amount for the second.
fn split(whole: Pair, first: Pair, second: Pair, count: Size) -> (Pair, Pair) {
  proved require count > 0, first.is_small(), second.is_small()
  proved require are_near_means(whole, first.plus(second), count)
  claim are_near_means(result.0, first, count) and are_near_means(result.1, second, count)
  claim result.0.baseline + result.1.baseline == whole.baseline
  claim result.0.extra + result.1.extra == whole.extra

  (baseline, extra) = (first.baseline.floor_div(count), first.extra.floor_div(count))
  var part = Pair { baseline, extra }
  if not fits(part, whole, first, second, count) { part = Pair { baseline: baseline + 1, extra } }
  if not fits(part, whole, first, second, count) { part = Pair { baseline, extra: extra + 1 } }
  if not fits(part, whole, first, second, count) { part.baseline += 1 }
  (part, whole.minus(part))
}

inline fn fits(part: Pair, whole: Pair, first: Pair, second: Pair, count: Size) -> Bool {
  is_rounded(part, first, count) and is_rounded(whole.minus(part), second, count)
}

// Returns whether the baseline, the extra and the design are each their mean, rounded up or down.
inline fn is_rounded(averages: Pair, sums: Pair, count: Size) -> Bool {
  error = Pair { baseline: averages.baseline * count, extra: averages.extra * count }.minus(sums)
  -count < error.baseline < count
    and -count < error.extra < count
    and -count < error.design() < count
}
