const measured = Measurements {
  reynolds: [100.0, 200.0, 400.0],
  spin_ratios: [0.25, 0.75],
  values: [1.0, 2.0, 3.0, 5.0, 7.0, 11.0],
}

fn value(reynolds: F64, spin_ratio: F64) -> F64 {
  Table.new(measured).value_at(Flow { reynolds, spin_ratio })
}

fn is_covered(reynolds: F64, spin_ratio: F64) -> Bool {
  Table.new(measured).covers(Flow { reynolds, spin_ratio })
}

test "a measurement is given back as it was" {
  expect value(100.0, 0.25) == 1.0 and value(200.0, 0.75) == 5.0 and value(400.0, 0.75) == 11.0
}

test "values between measurements are interpolated along both axes" {
  expect value(100.0, 0.5) == 1.5 and value(250.0, 0.25) == 4.0 and value(300.0, 0.5) == 6.5
}

test "outside the range, the nearest edge is used" {
  expect value(0.0, 0.0) == 1.0 and value(900.0, 0.5) == 9.0 and value(150.0, 2.0) == 3.5
}

test is_covered {
  100.0, 0.25    => true
  400.0, 0.75    => true
  99.999, 0.5    => false
  400.001, 0.5   => false
  200.0, 0.249   => false
  200.0, 0.751   => false
  F64.nan(), 0.5 => false
}

test "an axis has to rise" {
  axis: List<F64> = each([], [1.0, 1.0], [2.0, 1.0], [-1.0, 1.0], [1.0, F64.nan()])
  expect Table.new(Measurements { ..measured, spin_ratios: axis }) fails :bad_table_axis
  expect Table.new(Measurements { ..measured, reynolds: axis }) fails :bad_table_axis
}

test "a table with a gap in it is refused" {
  expect Table.new(Measurements { ..measured, values: [1.0] }) fails :bad_table_size

  var gapped = measured
  gapped.values[4] = each(F64.nan(), F64.infinity())
  expect Table.new(gapped) fails :bad_table_value
}

test "a range takes each of its four numbers from whichever flow has it" {
  slow = FlowRange.at(Flow { reynolds: 100.0, spin_ratio: 0.75 })
  fast = FlowRange.at(Flow { reynolds: 400.0, spin_ratio: 0.25 })
  expect each(slow.union(fast), fast.union(slow)) == FlowRange {
    least: Flow { reynolds: 100.0, spin_ratio: 0.25 },
    greatest: Flow { reynolds: 400.0, spin_ratio: 0.75 },
  }
}

test "a flow that isn't a number is in no table, and nor is a range that takes it in" {
  usual = FlowRange.at(Flow { reynolds: 200.0, spin_ratio: 0.5 })
  odd = FlowRange.at(Flow { reynolds: 200.0, spin_ratio: F64.nan() })
  expect not Table.new(measured).spans(each(usual.union(odd), odd.union(usual)))
}
