// Bounds how far an estimate in 32-bit floats can be from the same formula in 64-bit ones.
part of depth_map

// Rounding to an F32 changes a number by at most this share of it.
const rounding = 1.0 / F64(1 << 24)

// This is well beyond the pen's radius, so a larger distance only has to stay large.
const far = 9e6

// The estimate of one ramp is off by at most this, where it isn't far.
spec fn ramp_error(tolerance: u16) -> F64 { F64(tolerance) / 2.0 - 2.0 }

spec fn is_close(estimate: F32, value: F64, error: F64) -> Bool {
  estimate.abs() <= 1e15
    and value.abs() <= 1e15
    and (if value.abs() <= far { (F64(estimate) - value).abs() <= error } else { true })
    and (if value >= far { F64(estimate) >= far - 1e3 } else { true })
    and (if value <= -far { F64(estimate) <= 1e3 - far } else { true })
}

proof fn product_is_close(count: Int, change: F64, most: F64) {
  require 0 <= count < tile_width, change.abs() <= most <= 1e7
  claim (F64(F32(count) * F32(change)) - F64(count) * change).abs()
      <= 31.0 * rounding * most + 1e-5 by {
    cases count
  }

  claim (F64(count) * change).abs() <= 15.0 * most + 1e-5 by { cases count }
}

proof fn adding_is_close(a: F32, b: F32) {
  require a.abs() <= 1e15, b.abs() <= 1e15
  claim (F64(a + b) - (F64(a) + F64(b))).abs()
    <= 1.01 * rounding * (F64(a).abs() + F64(b).abs()) + 1e-6
}

proof fn sum_is_close(
  first: F64,
  x: F64,
  y: F64,
  rough_x: F32,
  rough_y: F32,
  most: F64,
  error: F64,
) {
  require first.abs() <= 1e14, 0.0 <= most <= 1e7
  require x.abs() <= 15.0 * most + 1e-5, (F64(rough_x) - x).abs() <= 31.0 * rounding * most + 1e-5
  require y.abs() <= 15.0 * most + 1e-5, (F64(rough_y) - y).abs() <= 31.0 * rounding * most + 1e-5
  require 2.0 + 220.0 * rounding * most <= error <= 500.0
  claim is_close(F32(first) + rough_x + rough_y, first + x + y, error)

  spec estimate = F32(first) + rough_x + rough_y
  spec value = first + x + y
  spec partial = F32(first) + rough_x
  prove (F64(F32(first)) - first).abs() <= 1.01 * rounding * first.abs() + 1e-6
  prove F64(F32(first)).abs() <= 1.001 * first.abs() + 1e-5
  prove F64(rough_x).abs() <= 15.01 * most + 1e-4, F64(rough_y).abs() <= 15.01 * most + 1e-4
  adding_is_close(F32(first), rough_x)
  prove (F64(partial) - (first + x)).abs() <= rounding * (2.05 * first.abs() + 47.0 * most) + 1e-4
  prove F64(partial).abs() <= 1.002 * first.abs() + 15.1 * most + 1e-3
  adding_is_close(partial, rough_y)
  prove (F64(estimate) - value).abs() <= rounding * (3.1 * first.abs() + 120.0 * most) + 1e-3
  prove first.abs() <= 1.001 * value.abs() + 30.1 * most + 1e-3
  small_share_is_close(estimate, value, first.abs(), most, error)
}

proof fn small_share_is_close(estimate: F32, value: F64, size: F64, most: F64, error: F64) {
  require estimate.abs() <= 1e15, value.abs() <= 1e15, 0.0 <= most <= 1e7
  require 0.0 <= size <= 1e14, size <= 1.001 * value.abs() + 30.1 * most + 1e-3
  require (F64(estimate) - value).abs() <= rounding * (3.1 * size + 120.0 * most) + 1e-3
  require 2.0 + 220.0 * rounding * most <= error <= 500.0
  claim is_close(estimate, value, error)
}

proof fn ramp_is_close(ramp: Ramp, x: F64, y: F64, k: Int, row: Int, tolerance: u16) {
  require ramp.is_within(tolerance), 0.0 <= x <= 2e6, 0.0 <= y <= 2e6
  require 0 <= k < tile_width, 0 <= row < band_height
  claim is_close(
    ramp.estimate(x, y, 1.0, k) + F32(row) * F32(ramp.per_row),
    ramp.value(x, y, k, row),
    ramp_error(tolerance),
  )

  spec most = max(ramp.per_column.abs(), ramp.per_row.abs())
  spec first = ramp.start + x * ramp.per_column + y * ramp.per_row
  prove first.abs() <= 1e14
  product_is_close(k, ramp.per_column, most)
  product_is_close(row, ramp.per_row, most)
  sum_is_close(
    first,
    F64(k) * ramp.per_column,
    F64(row) * ramp.per_row,
    F32(k) * F32(ramp.per_column),
    F32(row) * F32(ramp.per_row),
    most,
    ramp_error(tolerance),
  )
}

spec fn length_of(a: F64, b: F64) -> F64 { (a * a + b * b).sqrt() }

// This is the triangle inequality, with room for rounding.
proof fn length_grows_slowly(a: F64, b: F64, c: F64, d: F64, error: F64) {
  require a.abs() <= 1e7, b.abs() <= 1e7, c.abs() <= 1e7, d.abs() <= 1e7, 1.0 <= error <= 1e3
  require a.abs() <= c.abs() + error, b.abs() <= d.abs() + error
  claim length_of(a, b) <= length_of(c, d) + 2.0 * error + 0.01

  spec shorter = length_of(c, d)
  prove c.abs() <= shorter + 1e-6, d.abs() <= shorter + 1e-6
}

proof fn length_has_bounds(a: F64, b: F64) {
  require a.abs() <= 1e15, b.abs() <= 1e15
  claim 0.0 <= length_of(a, b) <= 2e15
  claim length_of(a, b) >= 0.9999 * a.abs() - 1.0, length_of(a, b) >= 0.9999 * b.abs() - 1.0
  claim if a.abs() <= far + 1e3 and b.abs() <= far + 1e3 { length_of(a, b) <= 1.28e7 }
}

proof fn rough_length_is_close(a: F32, b: F32) {
  require a.abs() <= 1e15, b.abs() <= 1e15

  spec length = length_of(F64(a), F64(b))
  claim (F64((a * a + b * b).sqrt()) - length).abs() <= 3.0 * rounding * length + 1e-3
}

// Two distances agree to within `error`, or else both are beyond the pen's edge.
spec fn is_close_distance(estimate: F32, distance: F64, error: F64) -> Bool {
  0.0 <= estimate <= 1e16
    and 0.0 <= distance <= 1e16
    and ((F64(estimate) - distance).abs() <= error or (estimate >= 8.9e6 and distance >= 8.9e6))
}

proof fn length_is_close(rough_a: F32, rough_b: F32, a: F64, b: F64, error: F64) {
  require is_close(rough_a, a, error), is_close(rough_b, b, error), 1.0 <= error <= 500.0
  claim is_close_distance(
    (rough_a * rough_a + rough_b * rough_b).sqrt(),
    length_of(a, b),
    2.0 * error + 2.5,
  )

  length_has_bounds(a, b)
  length_has_bounds(F64(rough_a), F64(rough_b))
  rough_length_is_close(rough_a, rough_b)
  spec estimate = (rough_a * rough_a + rough_b * rough_b).sqrt()
  spec between = length_of(F64(rough_a), F64(rough_b))
  prove 0.0 <= estimate <= 1e16
  if a.abs() <= far and b.abs() <= far {
    length_grows_slowly(a, b, F64(rough_a), F64(rough_b), error + 0.01)
    length_grows_slowly(F64(rough_a), F64(rough_b), a, b, error + 0.01)
    prove between <= 1.28e7
    errors_add_up(estimate, between, length_of(a, b), error)
  } else {
    prove between >= 8.95e6 and length_of(a, b) >= 8.9e6
    prove estimate >= 8.9e6
  }
}

proof fn errors_add_up(estimate: F32, between: F64, length: F64, error: F64) {
  require 0.0 <= estimate <= 1e16,
    0.0 <= between <= 1.28e7,
    0.0 <= length <= 1.28e7,
    1.0 <= error <= 500.0
  require (F64(estimate) - between).abs() <= 3.0 * rounding * between + 1e-3
  require length <= between + 2.0 * (error + 0.01) + 0.01,
    between <= length + 2.0 * (error + 0.01) + 0.01
  claim is_close_distance(estimate, length, 2.0 * error + 2.5)
}

spec fn distance_for(kind: Bevel, aside: F64, along: F64, after: F64) -> F64 {
  if kind == :curved { length_of(max(max(-along, after), 0.0), aside) } else { aside.abs() }
}

// An estimated height is too low, by less than twice the tolerance and the fraction that's cut off.
// Both limits have a tenth of a unit to spare.
spec fn is_just_below(height: Int, distance: F64, tolerance: u16) -> Bool {
  0 <= height <= letter_relief * step
    and (height == 0 or F64(height) + 0.1 <= radius_in_units - distance)
    and (height == letter_relief * step
      or radius_in_units - distance + 0.1 <= F64(height + 1 + 2 * tolerance))
}

proof fn distance_gives_height(estimate: F32, distance: F64, tolerance: u16) {
  require 9 <= tolerance <= 1000, is_close_distance(estimate, distance, F64(tolerance) - 1.4)
  claim is_just_below(height_at(estimate, tolerance), distance, tolerance)
}

proof fn past_is_close(rough_along: F32, rough_after: F32, along: F64, after: F64, error: F64) {
  require is_close(rough_along, along, error),
    is_close(rough_after, after, error),
    1.0 <= error <= 500.0
  claim is_close(
    larger(larger(-rough_along, rough_after), 0.0),
    max(max(-along, after), 0.0),
    error + 0.01,
  )
}

proof fn distance_is_close(
  kind: Bevel,
  rough_aside: F32,
  rough_along: F32,
  rough_after: F32,
  aside: F64,
  along: F64,
  after: F64,
  tolerance: u16,
) {
  spec error = ramp_error(tolerance)

  require 9 <= tolerance <= 1000, is_close(rough_aside, aside, error)
  require is_close(rough_along, along, error), is_close(rough_after, after, error)

  claim is_close_distance(
    estimate_distance(kind, rough_aside, rough_along, rough_after),
    distance_for(kind, aside, along, after),
    F64(tolerance) - 1.4,
  )

  if kind == :curved {
    spec rough_past = larger(larger(-rough_along, rough_after), 0.0)
    spec past = max(max(-along, after), 0.0)
    past_is_close(rough_along, rough_after, along, after, error)
    prove error <= error + 0.01, 2.0 * (error + 0.01) + 2.5 <= F64(tolerance) - 1.4
    length_is_close(rough_past, rough_aside, past, aside, error + 0.01)
  } else {
    straight_is_close(rough_aside, aside, error, F64(tolerance) - 1.4)
  }
}

proof fn straight_is_close(estimate: F32, aside: F64, error: F64, allowed: F64) {
  require is_close(estimate, aside, error), 1.0 <= error <= 500.0, error + 1.0 <= allowed <= 1e3
  claim is_close_distance(estimate.abs(), aside.abs(), allowed)
}

// What `estimate_tile` works out for one pixel.
spec fn estimated_height(
  shape: Shape,
  kind: Bevel,
  x: F64,
  y: F64,
  k: Int,
  row: Int,
  tolerance: u16,
) -> Int {
  opaque

  require 0 <= k < tile_width, 0 <= row < band_height

  aside = shape.across.estimate(x, y, 1.0, k) + F32(row) * F32(shape.across.per_row)
  along = shape.along.estimate(x, y, 1.0, k) + F32(row) * F32(shape.along.per_row)
  after = shape.past_end().estimate(x, y, 1.0, k) + F32(row) * F32(shape.along.per_row)
  height_at(estimate_distance(kind, aside, along, after), tolerance)
}

proof fn estimate_is_just_below(
  shape: Shape,
  kind: Bevel,
  x: F64,
  y: F64,
  k: Int,
  row: Int,
  tolerance: u16,
) {
  require shape.is_within(tolerance), 0.0 <= x <= 2e6, 0.0 <= y <= 2e6
  require 0 <= k < tile_width, 0 <= row < band_height
  claim is_just_below(
    estimated_height(shape, kind, x, y, k, row, tolerance),
    shape.distance(kind, x, y, k, row),
    tolerance,
  )

  spec rough_aside = shape.across.estimate(x, y, 1.0, k) + F32(row) * F32(shape.across.per_row)
  spec rough_along = shape.along.estimate(x, y, 1.0, k) + F32(row) * F32(shape.along.per_row)
  spec rough_after = shape.past_end().estimate(x, y, 1.0, k) + F32(row) * F32(shape.along.per_row)
  spec aside = shape.across.value(x, y, k, row)
  spec along = shape.along.value(x, y, k, row)
  spec after = shape.past_end().value(x, y, k, row)
  ramp_is_close(shape.across, x, y, k, row, tolerance)
  ramp_is_close(shape.along, x, y, k, row, tolerance)
  ramp_is_close(shape.past_end(), x, y, k, row, tolerance)
  distance_is_close(kind, rough_aside, rough_along, rough_after, aside, along, after, tolerance)
  distance_gives_height(
    estimate_distance(kind, rough_aside, rough_along, rough_after),
    distance_for(kind, aside, along, after),
    tolerance,
  )
}

spec fn row_estimated(kind: Bevel, row: Int) -> Int {
  if kind == :upright { 0 } else { row }
}

proof fn height_gives_relief(
  height: Int,
  distance: F64,
  tolerance: u16,
  before: Relief,
  is_sure: Bool,
) {
  require is_just_below(height, distance, tolerance), tolerance <= 1000
  require if is_sure { height % step < step - 1 - 2 * tolerance }
  claim is_raised(before, max(Int(before), height / step), distance, is_sure)
}

proof fn upright_rows_are_alike(shape: Shape, x: F64, y: F64, k: Int, row: Int, tolerance: u16) {
  require shape.is_within(tolerance), 0.0 <= x <= 2e6, 0.0 <= y <= 2e6
  require shape.across.per_row == 0.0, 0 <= k < tile_width, 0 <= row < band_height
  claim identical(shape.distance(:upright, x, y, k, row), shape.distance(:upright, x, y, k, 0))

  spec ramp = shape.across
  spec first_row = ramp.start + x * ramp.per_column + y * ramp.per_row + F64(k) * ramp.per_column
  adding_zero(first_row, row, ramp.per_row)
  adding_zero(first_row, 0, ramp.per_row)
}

proof fn adding_zero(value: F64, count: Int, zero: F64) {
  require value.abs() <= 1e15, 0 <= count < band_height, zero == 0.0
  claim identical((value + F64(count) * zero).abs(), value.abs())
}

proof fn tile_is_raised(
  shape: Shape,
  kind: Bevel,
  left: Size,
  top: Size,
  tolerance: u16,
  width: Size,
  before: [Relief],
  after: [Relief],
  unsure: u16,
) {
  require shape.is_within(tolerance), is_tile_for(shape, kind, left, top, width)
  require before.size == after.size

  spec x = F64(left)
  spec y = F64(top)

  require every row in 0..band_height {
    every k in 0..tile_width {
      at = row * width + left + k
      height = estimated_height(shape, kind, x, y, k, row_estimated(kind, row), tolerance)
      at < after.size
        and after[at] == max(Int(before[at]), height / step)
        and (has_bit(unsure, k) or height % step < step - 1 - 2 * tolerance)
    }
  }

  claim every row in 0..band_height {
    every k in 0..tile_width {
      at = row * width + left + k
      is_raised(before[at], after[at], shape.distance(kind, x, y, k, row), not has_bit(unsure, k))
    }
  } by {
    spec used = row_estimated(kind, row)
    estimate_is_just_below(shape, kind, x, y, k, used, tolerance)
    if kind == :upright { upright_rows_are_alike(shape, x, y, k, row, tolerance) }
    height_gives_relief(
      estimated_height(shape, kind, x, y, k, used, tolerance),
      shape.distance(kind, x, y, k, row),
      tolerance,
      before[row * width + left + k],
      not has_bit(unsure, k),
    )
  }
}
