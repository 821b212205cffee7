// A wind tunnel's table of lift or drag, and the range that it was measured over.

import ./numbers { bracket, is_rising, mix, rises }
import ./problem { Problem }

// A coefficient that was measured at each pair of a Reynolds number and a spin ratio.
pub data Measurements {
  // Airspeed times diameter, over the air's kinematic viscosity. These have to rise.
  reynolds: List<F64>,
  // The speed of the ball's surface, over its airspeed. These have to rise.
  spin_ratios: List<F64>,
  // One row for each Reynolds number, with a value for each spin ratio.
  values: List<F64>,
}

pub spec fn Measurements.is_valid(self) -> Bool {
  @values.size == @reynolds.size * @spin_ratios.size
    and @values.size > 0
    and rises(@reynolds)
    and rises(@spin_ratios)
    and every value in @values { value.is_finite() }
}

// How the air meets the ball, in the terms that the tables use.
pub data Flow { reynolds: F64, spin_ratio: F64 }

// The least and the greatest of some flows. Each of the four numbers may be from a different one.
pub data FlowRange { least: Flow, greatest: Flow }

pub fn FlowRange.at(flow: Flow) -> FlowRange { FlowRange { least: flow, greatest: flow } }

// Returns the smallest range that takes in both. A NaN is kept, since it would mark a shot.
pub fn FlowRange.union(self, other: FlowRange) -> FlowRange {
  FlowRange {
    least: Flow {
      reynolds: min(@least.reynolds, other.least.reynolds),
      spin_ratio: min(@least.spin_ratio, other.least.spin_ratio),
    },
    greatest: Flow {
      reynolds: max(@greatest.reynolds, other.greatest.reynolds),
      spin_ratio: max(@greatest.spin_ratio, other.greatest.spin_ratio),
    },
  }
}

// Measurements that have been checked.
pub type Table {
  pub readonly reynolds: List<F64>,
  pub readonly spin_ratios: List<F64>,
  pub readonly values: List<F64>,
}
  claim @reynolds.size > 0 and @spin_ratios.size > 0
  claim rises(@reynolds) and rises(@spin_ratios)
  claim @values.size == @reynolds.size * @spin_ratios.size

pub spec fn Table.holds(self, measured: Measurements) -> Bool {
  identical(@reynolds, measured.reynolds)
    and identical(@spin_ratios, measured.spin_ratios)
    and identical(@values, measured.values)
}

pub fn Table.new(measured: Measurements) -> Table fails Problem {
  claim succeeds == measured.is_valid()
  claim if succeeds { result.holds(measured) }

  Measurements { reynolds, spin_ratios, values } = measured
  if reynolds.is_empty() or not is_rising(reynolds) { fail :bad_table_axis }
  if spin_ratios.is_empty() or not is_rising(spin_ratios) { fail :bad_table_axis }
  if reynolds.size.checked_mul(spin_ratios.size) != values.size { fail :bad_table_size }
  if not values.all(value => value.is_finite()) { fail :bad_table_value }
  Table { reynolds, spin_ratios, values }
}

// Says whether a flow has no measurement on one side of it, along either axis.
pub spec fn Table.misses(self, flow: Flow) -> Bool {
  is_off_axis(@reynolds, flow.reynolds) or is_off_axis(@spin_ratios, flow.spin_ratio)
}

spec fn is_off_axis(axis: [F64], x: F64) -> Bool {
  not (any mark in axis { mark <= x }) or not (any mark in axis { mark >= x })
}

// Returns whether the flow is in the measured range, whose edges count as inside.
pub fn Table.covers(self, flow: Flow) -> Bool {
  claim result == not @misses(flow)

  @reynolds[0] <= flow.reynolds <= @reynolds[@reynolds.size - 1]
    and @spin_ratios[0] <= flow.spin_ratio <= @spin_ratios[@spin_ratios.size - 1]
}

// Returns whether all of a range is in the measured one.
pub fn Table.spans(self, range: FlowRange) -> Bool {
  claim if range.least.reynolds <= range.greatest.reynolds
      and range.least.spin_ratio <= range.greatest.spin_ratio {
    result == not (@misses(range.least) or @misses(range.greatest))
  }

  @reynolds[0] <= range.least.reynolds
    and range.greatest.reynolds <= @reynolds[@reynolds.size - 1]
    and @spin_ratios[0] <= range.least.spin_ratio
    and range.greatest.spin_ratio <= @spin_ratios[@spin_ratios.size - 1]
}

// Interpolates between the four nearest measurements. Outside the measured range it gives the value
// at the nearest edge, since a trend that's carried on can soon make drag negative.
pub fn Table.value_at(self, flow: Flow) -> F64 {
  rows = bracket(@reynolds, flow.reynolds)
  columns = bracket(@spin_ratios, flow.spin_ratio)
  mix(
    mix(@cell(rows.below, columns.below), @cell(rows.below, columns.above), columns.fraction),
    mix(@cell(rows.above, columns.below), @cell(rows.above, columns.above), columns.fraction),
    rows.fraction,
  )
}

fn Table.cell(self, row: Size, column: Size) -> F64 {
  require row < @reynolds.size, column < @spin_ratios.size

  @values[row * @spin_ratios.size + column]
}
