import random

fn stages(flight: Int, bounce: Int, roll: Int) -> Distances {
  Distances { flight, bounce, roll, total: Int(i128(flight) + bounce + roll) }
}

fn side_by_side(baseline: Distances, design: Distances) -> SideBySide {
  SideBySide { baseline, design, extra: design.beyond(baseline) }
}

fn SideBySide.numbers(self) -> List<Int> {
  [@baseline, @design, @extra].flat_map(cm => [cm.flight, cm.bounce, cm.roll, cm.total])
}

fn check_average(rows: [SideBySide]) {
  result = average(rows)
  Distances { flight, bounce, roll, .. } = result.baseline
  design = stages(result.design.flight, result.design.bounce, result.design.roll)
  expect result == side_by_side(stages(flight, bounce, roll), design)

  means = List.filled_by(12, i => F64(rows.sum(row => row.numbers()[i])) / F64(rows.size))
  for i, rounded in result.numbers() { expect (F64(rounded) - means[i]).abs() < 1.0 }
  expect F64(result.extra.total) == means[11].round()
}

test "thirds that would each round down still add up to their whole total" {
  zero = stages(0, 0, 0)
  rows = [stages(1, 0, 0), stages(0, 1, 0), stages(0, 0, 1)].map(cm => side_by_side(zero, cm))
  expect average(rows).baseline == zero and average(rows).extra.total == 1
  check_average(rows)
}

test "half a centimeter of extra goes away from zero, and the baseline makes room for it" {
  (gain, baseline, extra) = each((1, 10, 1), (-1, 11, -1))
  result = average([
    side_by_side(stages(10, 0, 0), stages(10, 0, 0)),
    side_by_side(stages(11, 0, 0), stages(11 + gain, 0, 0)),
  ])

  expect result.baseline.total == baseline and result.extra.total == extra
}

test "every mix of remainders can be rounded, ahead of the tee or behind it" {
  count = each(1..=5)
  for mix in 0..count.pow(6) {
    sums = List.filled_by(6, i => mix / count.pow(i) % count - count * (mix % 2))
    baseline = stages(sums[0], sums[1], sums[2])
    var rows = List.filled(count, side_by_side(stages(0, 0, 0), stages(0, 0, 0)))
    rows[0] = side_by_side(baseline, stages(sums[3], sums[4], sums[5]))
    check_average(rows)
  }
}

test "averages add up and are near their means, whatever the order of the rows" (seed: u32) {
  var rng = random.new(seed)
  var rows = List.filled_by(1 + rng.below(40), _ => {
    cm = List.filled_by(6, _ => rng.below(2000) - 1000)
    side_by_side(stages(cm[0], cm[1], cm[2]), stages(cm[3], cm[4], cm[5]))
  })

  check_average(rows)
  before = average(rows)
  rng.shuffle(edit rows)
  expect average(rows) == before
}

test "distances whose sums don't fit in an Int are averaged exactly" {
  most = Int.max_value()
  far = each(stages(most, 0, 0), stages(-most, most, most), stages(0, -most, 0))
  row = side_by_side(stages(0, 0, 0), far)
  expect average([row, row, row]) == row
}

test "the standard error divides by n - 1, and loses nothing to a large mean" {
  // The squares of the deviations add up to 32.
  offset = each(0, -5, Int.max_value() - 9)
  error = standard_error([2, 4, 4, 4, 5, 5, 7, 9].map(value => value + offset))
  expect error is some(cm) and cm.is_near((32.0 / 7.0 / 8.0).sqrt(), 1e-15)
}

test "the standard error is none for one value, and 0 for several that are the same" {
  expect standard_error([602]) is none and standard_error([602, 602, 602]) == 0.0
}

test "the widest spread has a standard error" {
  expect standard_error([Int.min_value(), Int.max_value()]) == F64(Int.max_value())
}
