part of estimates

spec fn is_near(exact: Int, estimate: Int, error: Int, unit: Int) -> Bool {
  (exact - estimate * unit).abs() <= error * unit
}

spec fn is_rounded(exact: Int, rounded: Int, unit: Int) -> Bool {
  opaque
  is_near(128 * exact, rounded, if rounded % 2 == 0 { 0 } else { 1 }, unit)
}

spec fn odd_count(entries: [Rounded], count: Int) -> Int {
  decreases max(count, 0)

  if count <= 0 { return 0 }
  odd_count(entries, count - 1) + if (entries.get(count - 1) else 0) % 2 != 0 { 1 } else { 0 }
}

spec fn Summary.is_of(self, entries: [Rounded]) -> Bool {
  @odd == odd_count(entries, entries.size)
    and every entry in entries { entry.abs() < @ceiling * (1 << low_bits) }
}

spec fn RoundedLine.is_valid(self) -> Bool {
  @entries.size == @doubles.size
    and @summaries.size == @entries.size.ceil_div(block_size)
    and (every step, x in @doubles { is_rounded(exactly(x), @entries[step], pow2(@doublings)) })
    and every at, summary in @summaries { summary.is_of(@entries.chunk_up_to(at, block_size)) }
}

pub spec fn RoundedLine.is_of(self, matrix: Matrix, side: Side, line: Int) -> Bool {
  @doubles.size == matrix.depth(side)
    and every step, x in @doubles { identical(x, matrix.term(side, line, step)) }
}

// The exact sum of the lines' first products, in units of 2^-2148.
pub spec fn exact_sum(row: RoundedLine, column: RoundedLine, count: Int) -> Int {
  decreases max(count, 0)

  if count <= 0 { return 0 }
  exact_sum(row, column, count - 1)
    + exactly(row.doubles.get(count - 1) else 0.0) * exactly(column.doubles.get(count - 1) else 0.0)
}

type Dropped = Int where 0 <= it <= low_bits

// The sum of the first products, with some low bits dropped from each factor.
spec fn products(row: [Rounded], column: [Rounded], dropped: Dropped, count: Int) -> Int {
  decreases max(count, 0)

  if count <= 0 { return 0 }
  products(row, column, dropped, count - 1)
    + ((row.get(count - 1) else 0) >> dropped) * ((column.get(count - 1) else 0) >> dropped)
}

proof fn rounds_to_odd(significand: Int, own: Int, doublings: Int, rounded: Int) {
  spec (size, drop) = (64 * significand, min(doublings - own, 59))

  require 0 <= significand < 1 << 53, 0 <= own <= doublings
  require rounded == 2 * (size >> drop) + if (size >> drop) << drop == size { 0 } else { 1 }

  claim is_rounded(significand * pow2(own), rounded, pow2(doublings))
  claim is_rounded(-significand * pow2(own), -rounded, pow2(doublings))

  gap = doublings - own
  pow2_is_shift(drop)
  pow2_grows(drop, gap)
  pow2_of_sum(gap, own)
  slip = if rounded % 2 == 0 { 0 } else { 1 }
  prove (2 * size - rounded * pow2(gap)).abs() <= slip * pow2(gap)
}

proof fn shift_rounds_down(size: Int, doublings: Int, place: Int, whole: Int) {
  spec shift = doublings + place

  require 0 <= size < 1 << 53, doublings >= 0
  require whole == if shift >= 0 { size << min(shift, 70) } else { size >> min(-shift, 63) }

  claim whole * pow2(-place) <= size * pow2(doublings) * pow2(place)

  cap = if shift >= 0 { min(shift, 70) } else { min(-shift, 63) }
  pow2_is_shift(cap)
  pow2_grows(cap, shift.abs())
  prove whole * pow2(-shift) <= size * pow2(shift)
  if place >= 0 {
    pow2_of_sum(doublings, place)
  } else if shift >= 0 {
    pow2_of_sum(shift, -place)
  } else {
    pow2_of_sum(-shift, doublings)
  }
}

// Each factor is near an estimate. `x_most` limits the first estimate, and `y_most` the second
// factor.
proof fn product_is_near(
  exact_x: Int,
  exact_y: Int,
  x: Int,
  y: Int,
  x_error: Int,
  y_error: Int,
  x_most: Int,
  y_most: Int,
  u: Int,
  v: Int,
) {
  require u > 0, v > 0, is_near(exact_x, x, x_error, u), is_near(exact_y, y, y_error, v)
  require x.abs() <= x_most, exact_y.abs() <= y_most * v
  claim is_near(exact_x * exact_y, x * y, x_error * y_most + y_error * x_most, u * v)

  product_is_small(exact_x - x * u, exact_y, x_error * u, y_most * v)
  product_is_small(x * u, exact_y - y * v, x_most * u, y_error * v)
}

// What a rounded entry shows of its exact value.
proof fn entry_is_near(exact: Int, x: Int, ceiling: Int, unit: Int) {
  spec high = 1 << low_bits

  require unit > 0, is_rounded(exact, x, unit), x.abs() < ceiling * high

  claim is_near(128 * exact, x, if x % 2 == 0 { 0 } else { 1 }, unit)
  claim is_near(128 * exact, (x >> low_bits) * high, high, unit)
  claim (128 * exact).abs() <= ceiling * high * unit
  claim ((x >> low_bits) * high).abs() <= ceiling * high
}

// Says that each of the three ways to read some terms is as near to `exact` as it's taken to be.
spec fn are_near(
  exact: Int,
  xs: [Rounded],
  ys: [Rounded],
  a: Summary,
  b: Summary,
  count: Int,
  unit: Int,
) -> Bool {
  high = 1 << low_bits
  is_near(exact, 0, count * (a.ceiling * b.ceiling) * high * high, unit)
    and is_near(
      exact,
      products(xs, ys, low_bits, count) * high * high,
      count * (a.ceiling + b.ceiling) * high * high,
      unit,
    )
    and is_near(
      exact,
      products(xs, ys, 0, count),
      (odd_count(xs, count) * b.ceiling + odd_count(ys, count) * a.ceiling) * high,
      unit,
    )
}

proof fn terms_are_near(
  row: RoundedLine,
  column: RoundedLine,
  xs: [Rounded],
  ys: [Rounded],
  a: Summary,
  b: Summary,
  from: Int,
  count: Int,
) {
  spec (u, v) = (pow2(row.doublings), pow2(column.doublings))

  require from >= 0, 0 <= count <= xs.size, xs.size == ys.size, a.is_of(xs), b.is_of(ys)
  require every step, x in xs {
    is_rounded(exactly(row.doubles.get(from + step) else 0.0), x, u)
  }

  require every step, y in ys {
    is_rounded(exactly(column.doubles.get(from + step) else 0.0), y, v)
  }

  decreases count

  claim are_near(
    (exact_sum(row, column, from + count) - exact_sum(row, column, from)) * (1 << 14),
    xs,
    ys,
    a,
    b,
    count,
    u * v,
  )

  if count == 0 { return }
  step = count - 1
  terms_are_near(row, column, xs, ys, a, b, from, step)
  (x, y, high) = (xs[step], ys[step], 1 << low_bits)
  exact_x = exactly(row.doubles.get(from + step) else 0.0)
  exact_y = exactly(column.doubles.get(from + step) else 0.0)
  entry_is_near(exact_x, x, a.ceiling, u)
  entry_is_near(exact_y, y, b.ceiling, v)
  (x_most, y_most) = (a.ceiling * high, b.ceiling * high)
  product_is_small(128 * exact_x, 128 * exact_y, x_most * u, y_most * v)
  product_is_near(
    128 * exact_x,
    128 * exact_y,
    (x >> low_bits) * high,
    (y >> low_bits) * high,
    high,
    high,
    x_most,
    y_most,
    u,
    v,
  )
  product_is_near(
    128 * exact_x,
    128 * exact_y,
    x,
    y,
    if x % 2 == 0 { 0 } else { 1 },
    if y % 2 == 0 { 0 } else { 1 },
    x_most,
    y_most,
    u,
    v,
  )
}

proof fn block_is_near(row: RoundedLine, column: RoundedLine, at: Int) {
  spec (from, to) = (at * block_size, min((at + 1) * block_size, row.doubles.size))
  spec exact = (exact_sum(row, column, to) - exact_sum(row, column, from)) * (1 << 14)
  spec (unit, high) = (pow2(row.doublings) * pow2(column.doublings), 1 << low_bits)

  require row.doubles.size == column.doubles.size, 0 <= at < row.summaries.size

  spec (a, b) = (row.summaries[at], column.summaries[at])
  spec (xs, ys) =
    (row.entries.chunk_up_to(at, block_size), column.entries.chunk_up_to(at, block_size))
  claim is_near(exact, 0, block_size * (a.ceiling * b.ceiling) * high * high, unit)
  claim is_near(
    exact,
    products(xs, ys, low_bits, xs.size) * high * high,
    block_size * (a.ceiling + b.ceiling) * high * high,
    unit,
  )
  claim is_near(
    exact,
    (products(xs, ys, 0, xs.size) >> low_bits) * high,
    (a.odd * b.ceiling + b.odd * a.ceiling + 1) * high,
    unit,
  )

  terms_are_near(row, column, xs, ys, a, b, from, xs.size)
  full = products(xs, ys, 0, xs.size)
  product_is_small(full - (full >> low_bits) * high, unit, high, unit)
  product_is_small(xs.size, a.ceiling * b.ceiling * unit, block_size, a.ceiling * b.ceiling * unit)
  product_is_small(
    xs.size,
    (a.ceiling + b.ceiling) * unit,
    block_size,
    (a.ceiling + b.ceiling) * unit,
  )
}

proof fn sum_fits(exact: Int, most: Int, limit: Int, m: Int, n: Int) {
  spec place = 1074 + 14 - low_bits - m - n

  require m >= 0, n >= 0, exact.abs() * (1 << 14) <= most * (1 << low_bits) * (pow2(m) * pow2(n))
  require most * pow2(-place) <= limit * pow2(place)

  claim exact.abs() <= limit * pow2(1074)

  pow2_of_sum(m, n)
  pow2_step(m + n, low_bits - 14)
  prove exact.abs() <= most * pow2(1074 - place)
  if place >= 0 { pow2_of_sum(place, 1074 - place) } else { pow2_of_sum(1074, -place) }
}
