// Facts about sums, for the proofs in averages.stet.

part of averages

proof fn sums_add_up(rows: [SideBySide]) {
  require every row in rows { row.adds_up() }
  claim rows.sum(row => row.baseline.total)
    == rows.sum(row => row.baseline.flight)
      + rows.sum(row => row.baseline.bounce)
      + rows.sum(row => row.baseline.roll)
  claim rows.sum(row => row.extra.total)
    == rows.sum(row => row.extra.flight)
      + rows.sum(row => row.extra.bounce)
      + rows.sum(row => row.extra.roll)
  claim rows.sum(row => row.design.flight)
    == rows.sum(row => row.baseline.flight) + rows.sum(row => row.extra.flight)
  claim rows.sum(row => row.design.bounce)
    == rows.sum(row => row.baseline.bounce) + rows.sum(row => row.extra.bounce)
  claim rows.sum(row => row.design.roll)
    == rows.sum(row => row.baseline.roll) + rows.sum(row => row.extra.roll)
  claim rows.sum(row => row.design.total)
    == rows.sum(row => row.baseline.total) + rows.sum(row => row.extra.total)
}

// An average that's rounded from the mean of some Ints is an Int too.
proof fn averages_fit(rows: [SideBySide], value: pure fn(Distances) -> Int, pair: Pair) {
  require is_near_mean(pair.baseline, rows.sum(row => value(row.baseline)), rows.size)
  require is_near_mean(pair.extra, rows.sum(row => value(row.extra)), rows.size)
  require is_near_mean(pair.baseline + pair.extra, rows.sum(row => value(row.design)), rows.size)
  require every row in rows {
    is_int(value(row.baseline)) and is_int(value(row.extra)) and is_int(value(row.design))
  }

  claim is_int(pair.baseline) and is_int(pair.extra) and is_int(pair.baseline + pair.extra)

  sum_bounds(rows, row => value(row.baseline), Int.min_value(), Int.max_value())
  sum_bounds(rows, row => value(row.extra), Int.min_value(), Int.max_value())
  sum_bounds(rows, row => value(row.design), Int.min_value(), Int.max_value())
}

spec fn is_int(n: Int) -> Bool { Int.min_value() <= n <= Int.max_value() }
