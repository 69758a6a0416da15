part of ozaki

// The two lines whose digits make the product's entry at this index.
spec fn factors(left: Slices, right: Slices, shape: Shape, at: Int) -> (Factor, Factor) {
  Shape { rows, columns, depth } = shape
  (
    Factor { slices: left, side: :left, depth, lines: rows, line: at / max(columns, 1) },
    Factor { slices: right, side: :right, depth, lines: columns, line: at % max(columns, 1) },
  )
}

// The total of an entry's first levels, in units of level `last`'s weight.
spec fn weighed(left: Slices, right: Slices, shape: Shape, at: Int, count: Int, last: Int) -> Int {
  opaque
  (a, b) = factors(left, right, shape, at)
  kept(a, b, count, shape.depth) * pow2(8 * (last + 1 - count))
}

// Says that total / unit is the total of an entry's levels, in units of level 1's weight.
spec fn has_levels(
  left: Slices,
  right: Slices,
  shape: Shape,
  slices: Int,
  at: Int,
  total: Int,
  unit: Int,
) -> Bool {
  opaque
  (a, b) = factors(left, right, shape, at)
  total * pow2(8 * slices) == kept(a, b, slices, shape.depth) * 65_536 * unit
}

spec fn are_totaled(
  left: Slices,
  right: Slices,
  shape: Shape,
  slices: Int,
  totals: Totals,
  pair: Pair,
) -> Bool {
  unit = pow2(16 * totals.pairs())
  every at in 0..shape.rows * shape.columns {
    has_levels(left, right, shape, slices, at, totals.total(at) + pair.worth(at) * unit, unit)
  }
}

// What's in a pair that the totals don't have, when the levels from `level` on are done.
spec fn pending(pair: Pair, level: Int, at: Int) -> Int {
  if level == 0 {
    pair.worth(at)
  } else if level % 2 == 1 {
    Int(pair.low.get(at) else 0)
  } else {
    0
  }
}

spec fn Shape.sum_at(self, left: [i8], right: [i8], at: Int, count: Int) -> Int {
  @sum(left, right, at / max(@columns, 1), at % max(@columns, 1), count)
}

// A stretch of a long sum is a plain slice of each operand.
proof fn sums_stretch(
  whole: Shape,
  part: Shape,
  left: [i8],
  right: [i8],
  i: Int,
  j: Int,
  start: Int,
  count: Int,
) {
  spec end = start + part.depth

  require part.rows == whole.rows,
    part.columns == whole.columns,
    0 <= i < whole.rows,
    0 <= j < whole.columns
  require start >= 0,
    0 <= count <= part.depth,
    end * whole.rows <= left.size,
    end * whole.columns <= right.size
  decreases count

  claim whole.sum(left, right, i, j, start + count)
    == whole.sum(left, right, i, j, start) + part.sum(
      left[start * whole.rows..end * whole.rows],
      right[start * whole.columns..end * whole.columns],
      i,
      j,
      count,
    )

  if count == 0 { return }
  t = count - 1
  sums_stretch(whole, part, left, right, i, j, start, t)
}

proof fn stretch_is_summed(
  whole: Shape,
  part: Shape,
  left: [i8],
  right: [i8],
  sums: [i32],
  start: Int,
) {
  spec end = start + part.depth

  require part.rows == whole.rows,
    part.columns == whole.columns,
    sums.size == whole.rows * whole.columns
  require start >= 0, end * whole.rows <= left.size, end * whole.columns <= right.size
  require part.are_exact(
    left[start * whole.rows..end * whole.rows],
    right[start * whole.columns..end * whole.columns],
    sums,
  )

  claim every at, sum in sums {
    whole.sum_at(left, right, at, end) == whole.sum_at(left, right, at, start) + sum
  } by {
    sums_stretch(
      whole,
      part,
      left,
      right,
      at / whole.columns,
      at % whole.columns,
      start,
      part.depth,
    )
  }
}

// A level's pairs line up as one long sum.
proof fn pairs_line_up(
  left: Slices,
  right: Slices,
  shape: Shape,
  at: Int,
  level: Int,
  first: Int,
  pairs: Int,
  steps: Int,
) {
  spec a = factors(left, right, shape, at).0
  spec b = factors(left, right, shape, at).1
  spec left_start = first * shape.depth * shape.rows
  spec right_start = (right.count - 1 - (level - first)) * shape.depth * shape.columns

  require at >= 0, first >= 0, level - first < right.count, pairs >= 0, 0 <= steps <= shape.depth
  require first + pairs + min(steps, 1) <= min(level + 1, left.count)
  require 0 <= left_start <= left.bytes.size, 0 <= right_start <= right.bytes.size
  decreases (pairs, steps)

  claim shape.sum_at(
    left.bytes[left_start..],
    right.bytes[right_start..],
    at,
    pairs * shape.depth + steps,
  )
    == level_sum(a, b, level, first + pairs, shape.depth)
      - level_sum(a, b, level, first, shape.depth)
      + pair_sum(a, b, first + pairs, level - (first + pairs), steps)

  if steps > 0 {
    pairs_line_up(left, right, shape, at, level, first, pairs, steps - 1)
  } else if pairs > 0 {
    pairs_line_up(left, right, shape, at, level, first, pairs - 1, shape.depth)
  }
}

proof fn level_is_summed(
  left: Slices,
  right: Slices,
  shape: Shape,
  at: Int,
  level: Int,
  lowest: Int,
) {
  spec first = max(0, level - (right.count - 1))
  spec last = min(level, left.count - 1)
  spec left_start = first * shape.depth * shape.rows
  spec right_start = (right.count - 1 - (level - first)) * shape.depth * shape.columns

  require at >= 0, 0 <= level <= lowest, first <= last
  require 0 <= left_start <= left.bytes.size, 0 <= right_start <= right.bytes.size

  claim weighed(left, right, shape, at, level + 1, lowest)
    == weighed(left, right, shape, at, level, lowest)
      + shape.sum_at(
        left.bytes[left_start..],
        right.bytes[right_start..],
        at,
        (last - first + 1) * shape.depth,
      ) * pow2(8 * (lowest - level))

  (a, b) = factors(left, right, shape, at)
  pairs_line_up(left, right, shape, at, level, first, last - first + 1, 0)
  levels.pairs_are_zero(a, b, left.count, right.count, level, 0, first, shape.depth)
  levels.pairs_are_zero(a, b, left.count, right.count, level, last + 1, level + 1, shape.depth)
  pow2_step(8 * (lowest - level), 8)
}

// The levels that have no pairs add nothing.
proof fn levels_are_all(
  left: Slices,
  right: Slices,
  shape: Shape,
  slices: Int,
  count: Int,
  pairs: Int,
) {
  require 0 <= count <= slices, pairs >= 0, count <= 2 * pairs + 2
  require left.count == 0 or right.count == 0 or count == min(slices, left.count + right.count - 1)
  claim every at in 0..shape.rows * shape.columns {
    weighed(left, right, shape, at, 0, 2 * pairs + 1) == 0
      and has_levels(
        left,
        right,
        shape,
        slices,
        at,
        weighed(left, right, shape, at, count, 2 * pairs + 1),
        pow2(16 * pairs),
      )
  } by {
    (a, b) = factors(left, right, shape, at)
    levels.levels_are_zero(a, b, left.count, right.count, count, slices, shape.depth)
    pow2_of_sum(8 * (2 * pairs + 2 - count), 8 * slices)
    pow2_of_sum(8 * (slices - count), 16 * pairs + 16)
    pow2_step(16 * pairs, 16)
  }
}

proof fn finds_power_above(n: Int, exponent: Int) {
  require exponent >= 0, 0 <= n < pow2(exponent), exponent == 0 or pow2(exponent) <= 2 * n
  decreases exponent
  claim power_above(n) == pow2(exponent)

  if exponent == 0 { return }
  finds_power_above(n / 2, exponent - 1)
}

proof fn finds_scale(matrix: Matrix, side: Side, line: Int, exponent: Int?) {
  require matrix.has_scale(side, line, exponent)
  claim matrix.scale(side, line) == if exponent is some(top) { pow2(top + 1074) } else { 0 }

  if exponent is some(top) {
    finds_power_above(matrix.largest(side, line, matrix.depth(side)), top + 1074)
  }
}

proof fn zeros_give_zero(left: Matrix, right: Matrix, row: Int, column: Int, terms: Int) {
  require left.has_scale(:left, row, none) or right.has_scale(:right, column, none)
  require terms <= left.columns, terms <= right.rows
  decreases max(terms, 0)
  claim exact_entry(left, right, row, column, terms) == 0

  if terms > 0 { zeros_give_zero(left, right, row, column, terms - 1) }
}

// Each term adds its share of the bound's first part.
proof fn terms_are_near(
  a: Factor,
  b: Factor,
  left: Matrix,
  right: Matrix,
  slices: Int,
  r: Int,
  c: Int,
  terms: Int,
) {
  require slices >= 1, terms >= 0
  require every step in 0..terms {
    a.is_near(step, exactly(left.term(:left, a.line, step)), r, slices)
  }

  require every step in 0..terms {
    b.is_near(step, exactly(right.term(:right, b.line, step)), c, slices)
  }

  decreases terms

  spec exact = exact_entry(left, right, a.line, b.line, terms)
  claim (r * c * kept(a, b, slices, terms) - 16 * pow2(8 * slices) * exact).abs()
    <= 4 * tight_quarters * slices * terms * (r * c)
  claim if exact_size(left, right, a.line, b.line, terms) == 0 {
    exact == 0 and kept(a, b, slices, terms) == 0
  }

  if terms == 0 {
    levels.levels_are_zero(a, b, 0, 0, 0, slices, 0)
    return
  }

  step = terms - 1
  (x, y) = (exactly(left.term(:left, a.line, step)), exactly(right.term(:right, b.line, step)))
  terms_are_near(a, b, left, right, slices, r, c, step)
  levels.term_is_near(a, b, step, slices, x, y, r, c)
}

// What `multiply` knows of one of its matrices, once it's sliced.
spec data Sliced { matrix: Matrix, scales: scales.Scales, slices: Slices }

spec fn Sliced.is_valid(self, side: Side, wanted: Int) -> Bool {
  @scales.describe(@matrix, side) and @slices.are_of(@matrix, side, @scales, wanted)
}

proof fn entry_is_within_bound(
  entry: F64,
  left: Sliced,
  right: Sliced,
  shape: Shape,
  slices: Int,
  at: Int,
  total: Int,
  unit: Int,
) {
  spec (row, column) = (at / max(shape.columns, 1), at % max(shape.columns, 1))
  spec (r, c) =
    (left.scales.exponents.get(row) else none, right.scales.exponents.get(column) else none)

  require left.is_valid(:left, slices), right.is_valid(:right, slices), slices >= 1, unit > 0
  require shape.rows == left.matrix.rows, shape.columns == right.matrix.columns
  require shape.depth == left.matrix.columns,
    shape.depth == right.matrix.rows,
    0 <= at < shape.rows * shape.columns
  require has_levels(left.slices, right.slices, shape, slices, at, total, unit)
  require is_nearest(entry, total, unit, (r else 0) + (c else 0) - 20)

  claim is_within_bound(entry, left.matrix, right.matrix, slices, row, column)
  claim if entry.is_finite() {
    is_within_tight_bound(entry, left.matrix, right.matrix, slices, row, column)
  }

  claim if not entry.is_finite() {
    is_within_bound(F64.infinity(), left.matrix, right.matrix, slices, row, column)
  }

  (a, b) = factors(left.slices, right.slices, shape, at)
  prove 0 <= row < shape.rows and 0 <= column < shape.columns
  finds_scale(left.matrix, :left, row, r)
  finds_scale(right.matrix, :right, column, c)
  levels.slices_are_near(left.slices, left.matrix, :left, left.scales, slices, row)
  levels.slices_are_near(right.slices, right.matrix, :right, right.scales, slices, column)
  if (r, c) is (some(row_top), some(column_top)) {
    (row_scale, column_scale) = (pow2(row_top + 1074), pow2(column_top + 1074))
    terms_are_near(a, b, left.matrix, right.matrix, slices, row_scale, column_scale, shape.depth)
    if exact_size(left.matrix, right.matrix, row, column, shape.depth) == 0 {
      prove total == 0
      rounding.zero_stays(entry, unit, row_top + column_top - 20)
      return
    }

    pow2_of_sum(row_top + 1074, column_top + 1074)
    exact = exact_entry(left.matrix, right.matrix, row, column, shape.depth)
    rounds_within_bound(
      entry,
      total,
      unit,
      kept(a, b, slices, shape.depth),
      pow2(8 * slices),
      row_top + column_top + 2148,
      exact,
      slices * shape.depth * (row_scale * column_scale),
    )
  } else {
    zeros_give_zero(left.matrix, right.matrix, row, column, shape.depth)
    (m, n) = (
      if r is none { 0 } else { Int(left.slices.count) },
      if c is none { 0 } else { Int(right.slices.count) },
    )
    levels.levels_are_zero(a, b, m, n, 0, slices, shape.depth)
    prove total == 0
    rounding.zero_stays(entry, unit, (r else 0) + (c else 0) - 20)
  }
}

// The levels' total is worth sum * 2^scales / (16 * weight), and the double is nearest to that.
proof fn rounds_within_bound(
  entry: F64,
  total: Int,
  unit: Int,
  sum: Int,
  weight: Int,
  scales: Int,
  exact: Int,
  spread: Int,
) {
  require unit > 0, weight > 0, scales >= 0, total * weight == sum * 65_536 * unit
  require is_nearest(entry, total, unit, scales - 2168)
  require (pow2(scales) * sum - 16 * weight * exact).abs() <= 4 * tight_quarters * spread
  claim if entry.is_finite() {
    4 * (exactly(entry) * pow2(1074) - exact).abs() * weight
      <= tight_quarters * spread + 4 * rounding_of(entry) * weight
  } else {
    exact.abs() * weight + 5 * spread > exactly(F64.max_value()) * pow2(1074) * weight
  }

  (up, down) = (max(scales - 1094, 0), max(1094 - scales, 0))
  prove pow2(scales - 1094) == pow2(up) and pow2(1094 - scales) == pow2(down)
  pow2_of_sum(up, 1074)
  pow2_step(up + 1074, 20)
  pow2_of_sum(scales, down)
  (n, d) = (pow2(scales) * sum, 16 * weight * pow2(1074))
  rounding.is_close(entry, total, unit, scales - 2168, n, d)
  pow2_step(1074 - 53, 53)
  if entry.is_finite() {
    prove (exactly(entry) * pow2(1074) - exact).abs() * weight * 16
      == (exactly(entry) * d - 16 * weight * exact).abs()
  }
}

spec fn are_within_bound(product: Matrix, left: Matrix, right: Matrix, slices: Int) -> Bool {
  every row in 0..left.rows {
    every column in 0..right.columns {
      entry = product.term(:left, row, column)
      is_within_bound(entry, left, right, slices, row, column)
        and if entry.is_finite() {
          is_within_tight_bound(entry, left, right, slices, row, column)
        } else {
          is_within_bound(F64.infinity(), left, right, slices, row, column)
        }
    }
  }
}

proof fn entries_are_within_bound(
  product: Matrix,
  left: Sliced,
  right: Sliced,
  shape: Shape,
  slices: Int,
  totals: Totals,
  pair: Pair,
  rows: [i32],
  columns: [i32],
) {
  spec unit = pow2(16 * totals.pairs())

  require left.is_valid(:left, slices), right.is_valid(:right, slices), slices >= 1
  require shape.rows == left.matrix.rows == product.rows,
    shape.columns == right.matrix.columns == product.columns
  require shape.depth == left.matrix.columns == right.matrix.rows
  require are_totaled(left.slices, right.slices, shape, slices, totals, pair)
  require rows.size == shape.rows, columns.size == shape.columns
  require every row, exponent in left.scales.exponents { rows[row] == (exponent else 0) - 14 }
  require every column, exponent in right.scales.exponents {
    columns[column] == (exponent else 0) - 6
  }

  require every at, entry in product.entries {
    is_nearest(
      entry,
      totals.total(at) + pair.worth(at) * unit,
      unit,
      exponent_at(rows, columns, at),
    )
  }

  claim are_within_bound(product, left.matrix, right.matrix, slices)

  prove every row in 0..shape.rows {
    every column in 0..shape.columns {
      entry = product.term(:left, row, column)
      is_within_bound(entry, left.matrix, right.matrix, slices, row, column)
        and if entry.is_finite() {
          is_within_tight_bound(entry, left.matrix, right.matrix, slices, row, column)
        } else {
          is_within_bound(F64.infinity(), left.matrix, right.matrix, slices, row, column)
        }
    }
  } by {
    at = row * shape.columns + column
    prove 0 <= at < product.entries.size
      and at / shape.columns == row
      and at % shape.columns == column
    entry_is_within_bound(
      product.entries[at],
      left,
      right,
      shape,
      slices,
      at,
      totals.total(at) + pair.worth(at) * unit,
      unit,
    )
  }
}

proof fn finds_too_large(
  product: Matrix,
  left: Matrix,
  right: Matrix,
  slices: Int,
  row: Int,
  column: Int,
) {
  require product.rows == left.rows, product.columns == right.columns
  require are_within_bound(product, left, right, slices), product.is_first_not_finite(row, column)
  claim is_first_too_large(left, right, slices, row, column)

  prove every i in 0..row + 1 {
    every j in 0..if i < row { right.columns } else { column } {
      any entry: F64 {
        entry.is_finite() and is_within_bound(entry, left, right, slices, i, j)
      }
    }
  }
}
