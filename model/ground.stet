// The shape of the ground, and the turf that covers it.

import vectors { vec2, vec3 }
import ./numbers { Flat, Vector, is_positive, is_zero_or_more }
import ./problem { Problem }

// A kind of surface, such as a fairway or a green.
pub data Turf {
  // The pressure at which it yields, in pascals. A fairway has about 1e6.
  firmness: F64,
  // The share of its speed that a gently dropped ball gets back. About 0.5.
  restitution: F64,
  // The coefficient of sliding friction. About 0.4.
  grip: F64,
  // The force that slows a rolling ball, over the ball's weight on the turf. A green has about
  // 0.08.
  rolling_resistance: F64,
  // How the grass and the air slow a fast ball on the ground: their force, over its mass times its
  // speed squared, in 1/m. The air alone gives about 0.01, and a fairway about 0.04.
  // This force and the last have to slow a rolling ball's spin too. So to fit either one to a roll
  // test, take the force as mass times deceleration times (1 + the design's `inertia`).
  drag: F64,
}

// The ground as a square grid of heights. All lengths are in meters.
pub data Survey {
  // Where the first height was taken.
  origin: Flat,
  spacing: F64,
  // How many heights are in each row.
  columns: Int,
  // A row runs along x, and each row is further along y than the one before.
  heights: List<F64>,
  turfs: List<Turf>,
  // An index into `turfs` for each cell between four heights, in the same order as the heights.
  // If there's only one turf, this may be empty.
  turf_map: List<u8>,
}

pub spec fn Survey.is_valid(self) -> Bool {
  if @columns < 2 { return false }
  rows = @heights.size / @columns
  is_mapped = @turf_map.size == (rows - 1) * (@columns - 1)
    and every index in @turf_map { index < @turfs.size }

  rows >= 2
    and rows * @columns == @heights.size
    and is_positive(@spacing)
    and (@origin + vec2(F64(@columns), F64(rows)) * @spacing).is_finite()
    and (every height in @heights { height.is_finite() })
    and (every turf in @turfs { turf.is_valid() })
    and (is_mapped or (@turfs.size == 1 and @turf_map.is_empty()))
}

spec fn Turf.is_valid(self) -> Bool {
  is_positive(@firmness)
    and 0.0 <= @restitution <= 1.0
    and [@grip, @rolling_resistance, @drag].all(x => is_zero_or_more(x))
}

// A survey that has been checked.
pub type Ground {
  origin: Flat,
  pub readonly spacing: F64,
  columns: Size,
  rows: Size,
  heights: List<F64>,
  turfs: List<Turf>,
  turf_map: List<u8>,
}
  claim @columns >= 2 and @rows >= 2 and @heights.size == @rows * @columns
  claim @turf_map.size == (@rows - 1) * (@columns - 1)
  claim every index in @turf_map { index < @turfs.size }

// The ground at one place. `slope` points uphill, and its length is the rise over the run.
pub data Surface { height: F64, slope: Flat, turf: Turf }

pub spec fn Ground.holds(self, survey: Survey) -> Bool {
  identical(@origin, survey.origin)
    and @spacing == survey.spacing
    and @columns == survey.columns
    and identical(@heights, survey.heights)
    and identical(@turfs, survey.turfs)
    and (survey.turf_map.is_empty() or @turf_map == survey.turf_map)
}

pub fn Ground.new(survey: Survey) -> Ground fails Problem {
  claim succeeds == survey.is_valid()
  claim if succeeds { result.holds(survey) }

  Survey { origin, spacing, columns, heights, turfs, .. } = survey
  if columns < 2 or heights.size % columns != 0 { fail :bad_grid }
  rows = heights.size / columns
  if rows < 2 or not is_positive(spacing) { fail :bad_grid }
  if not (origin + vec2(F64(columns), F64(rows)) * spacing).is_finite() { fail :bad_grid }
  if not heights.all(height => height.is_finite()) { fail :bad_height }
  if not turfs.all(turf => turf.is_possible()) { fail :bad_turf }

  cells = (rows - 1) * (columns - 1)
  is_uniform = turfs.size == 1 and survey.turf_map.is_empty()
  turf_map = if is_uniform { List.filled(cells, u8(0)) } else { survey.turf_map }
  if turf_map.size != cells or turf_map.any(index => index >= turfs.size) { fail :bad_turf_map }
  Ground { origin, spacing, columns, rows, heights, turfs, turf_map }
}

fn Turf.is_possible(self) -> Bool {
  is_positive(@firmness)
    and 0.0 <= @restitution <= 1.0
    and is_zero_or_more(@grip)
    and is_zero_or_more(@rolling_resistance)
    and is_zero_or_more(@drag)
}

// Returns the place on the map that's nearest to the one given.
pub fn Ground.nearest(self, place: Flat) -> Flat {
  far_corner = @origin + vec2(F64(@columns - 1), F64(@rows - 1)) * @spacing
  place.max(@origin).min(far_corner)
}

pub fn Ground.has(self, place: Flat) -> Bool { place.is_finite() and @nearest(place) == place }

// Returns the ground at a place, or at the nearest edge if the place is off the map.
//
// The surface is a Catmull-Rom spline through the heights, so its slope has no jumps. With flat
// facets, a ball in a steep valley would find no level place to stop, and would rock forever.
pub fn Ground.surface_at(self, place: Flat) -> Surface {
  grid = (@nearest(place) - @origin) / @spacing
  column = grid.x.floor().to_int_clamped(0, @columns - 2)
  row = grid.y.floor().to_int_clamped(0, @rows - 2)
  within = grid - vec2(F64(column), F64(row))

  // At an edge of the map, the row or column that's missing is stood in for by its neighbor here,
  // and `spline` doesn't use it.
  before = @along_row(max(row - 1, 0), column, within.x)
  from = @along_row(row, column, within.x)
  to = @along_row(row + 1, column, within.x)
  after = @along_row(min(row + 2, @rows - 1), column, within.x)
  (is_first, is_last) = (row == 0, row == @rows - 2)
  height = spline([before.value, from.value, to.value, after.value], within.y, is_first, is_last)
  x_rise = spline([before.rise, from.rise, to.rise, after.rise], within.y, is_first, is_last)

  Surface {
    height: height.value,
    slope: vec2(x_rise.value, height.rise) / @spacing,
    turf: @turfs[@turf_map[row * (@columns - 1) + column]],
  }
}

pub fn Ground.point_at(self, place: Flat) -> Vector { Vector.of(place, @surface_at(place).height) }

// Upper bounds on the ground's slope, and on how much that changes in a meter, in any direction.
pub data Unevenness { slope: F64, curvature: F64 }

// The bounds hold within half a cell of a place, where the surface depends on 5 by 5 heights. Their
// factors come from adding up the sizes of the weights that `spline` gives to those heights.
pub fn Ground.unevenness_near(self, place: Flat) -> Unevenness {
  grid = (@nearest(place) - @origin) / @spacing
  column = grid.x.round().to_int_clamped(0, @columns - 1)
  row = grid.y.round().to_int_clamped(0, @rows - 1)

  var lowest = F64.infinity(), highest = -F64.infinity()
  for near_row in max(row - 2, 0)..min(row + 3, @rows) {
    for height in @line(near_row)[max(column - 2, 0)..min(column + 3, @columns)] {
      lowest = min(lowest, height)
      highest = max(highest, height)
    }
  }

  steepness = (highest - lowest) / @spacing
  Unevenness { slope: 3.0 * steepness, curvature: 12.0 * steepness / @spacing }
}

// Returns the unit vector that points straight out of the ground.
pub fn Surface.normal(self) -> Vector { vec3(-@slope.x, -@slope.y, 1.0).normalize_or_zero() }

// Returns whether a ball at rest here would stay. It has to neither roll away nor slide away.
pub fn Surface.can_hold(self) -> Bool {
  steepness = @slope.length()
  steepness <= @turf.rolling_resistance and steepness <= @turf.grip
}

// A curve's value at one place, and how fast it's rising there for each cell.
data Curve { value: F64, rise: F64 }

fn Ground.line(self, row: Size) -> [F64] {
  require row < @rows
  claim result.size == @columns

  @heights[row * @columns..(row + 1) * @columns]
}

fn Ground.along_row(self, row: Size, column: Size, within: F64) -> Curve {
  require row < @rows, column < @columns - 1

  line = @line(row)
  values = [
    line[max(column - 1, 0)],
    line[column],
    line[column + 1],
    line[min(column + 2, @columns - 1)],
  ]
  spline(values, within, column == 0, column == @columns - 2)
}

// Interpolates between the middle two values. In the first or last cell of a line, the curve meets
// the edge at that cell's own slope, which keeps a plane flat all the way across.
fn spline(values: [F64; 4], t: F64, is_first: Bool, is_last: Bool) -> Curve {
  [before, from, to, after] = values
  rise = to - from
  start_rise = if is_first { rise } else { (to - before) / 2.0 }
  end_rise = if is_last { rise } else { (after - from) / 2.0 }

  square = 3.0 * rise - 2.0 * start_rise - end_rise
  cube = start_rise + end_rise - 2.0 * rise
  Curve {
    value: from + t * (start_rise + t * (square + t * cube)),
    rise: start_rise + t * (2.0 * square + t * 3.0 * cube),
  }
}
