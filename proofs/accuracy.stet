// Carries what the search for a count shows about exponents over to the entries themselves.

part of ozaki

// What `quote` knows, once it has a batch's outlines. Those begin at row `top` and column `first`.
spec data Outlined {
  left: Matrix,
  right: Matrix,
  accuracy: Accuracy,
  rows: List<Outline>,
  columns: List<Outline>,
  top: Int,
  first: Int,
}

spec fn Outlined.is_valid(self) -> Bool {
  @left.columns == @right.rows
    and @left.is_finite()
    and @right.is_finite()
    and 0 <= @top <= @left.rows - @rows.size
    and 0 <= @first <= @right.columns - @columns.size
    and outlines.describe(@rows, @left, :left, @top)
    and outlines.describe(@columns, @right, :right, @first)
}

spec fn Outlined.goal(self) -> Goal { Goal.new(@accuracy, @left.columns) }

// Says that `counted` units are no more than `worth`, and that they're within a factor of `loss` of
// it, with `dropped` more.
spec fn is_counted(worth: Int, counted: Int, unit: Int, loss: Int, dropped: Int) -> Bool {
  counted * unit <= worth <= loss * (counted + dropped) * unit
}

proof fn power_is_counted(worth: Int, exponent: Int, bits: Int, unit: Int, loss: Int) {
  require exponent >= 0, bits >= 0, unit >= 0, loss == 2 or loss == 8
  require pow2(exponent) <= worth <= loss * pow2(exponent)
  claim is_counted(worth * pow2(bits), choosing.whole(exponent + bits - unit), pow2(unit), loss, 1)

  pow2_of_sum(exponent, bits)
  prove pow2(exponent + bits) <= worth * pow2(bits) <= loss * pow2(exponent + bits)
  if exponent + bits >= unit {
    pow2_of_sum(exponent + bits - unit, unit)
  } else {
    pow2_grows(exponent + bits, unit)
  }
}

proof fn product_is_bracketed(x: Int, y: Int, m: Int, n: Int, loss: Int) {
  require m >= 0, n >= 0, loss == 2 or loss == 4
  require pow2(m) <= x <= 2 * pow2(m), pow2(n) <= y <= loss * pow2(n)
  claim pow2(m + n) <= x * y <= 2 * loss * pow2(m + n)

  pow2_of_sum(m, n)
}

// Rounding a term's factors and the relative part down loses a factor of 8 at most.
proof fn term_is_counted(x: F64, y: F64, relative: F64, r: Int, c: Int, bits: Int) {
  require x.is_finite(), y.is_finite(), relative.is_finite(), 0 <= bits <= 8008
  require r > -1074, c > -1074, exponent_of(x) <= r, exponent_of(y) <= c

  spec size = exactly(x).abs() * exactly(y).abs()
  spec (a, b, e) = (Int(exponent_of(x)), Int(exponent_of(y)), Int(exponent_of(relative)))
  claim (size > 0) == (a != zero_exponent and b != zero_exponent)
  claim is_counted(
    exactly(relative).abs() * size * pow2(bits),
    choosing.whole(a + b + e - 3 - r - c + bits),
    pow2(r + c + 3222),
    8,
    1,
  )

  outlines.brackets(x)
  outlines.brackets(y)
  outlines.brackets(relative)
  if a != zero_exponent and b != zero_exponent and e != zero_exponent {
    product_is_bracketed(exactly(x).abs(), exactly(y).abs(), a + 1073, b + 1073, 2)
    product_is_bracketed(exactly(relative).abs(), size, e + 1073, a + b + 2146, 4)
    power_is_counted(exactly(relative).abs() * size, a + b + e + 3219, bits, r + c + 3222, 8)
  }
}

// What `quote` knows of one entry.
spec fn Outlined.has_entry(self, i: Int, j: Int, row: Outline, column: Outline) -> Bool {
  @left.columns == @right.rows
    and @left.is_finite()
    and @right.is_finite()
    and row.is_of(@left, :left, i)
    and column.is_of(@right, :right, j)
}

proof fn finds_a_term(job: Outlined, i: Int, j: Int, row: Outline, column: Outline, count: Int) {
  require job.has_entry(i, j, row, column), 0 <= count <= job.left.columns
  decreases count
  claim has_a_term(row, column, count) == (exact_size(job.left, job.right, i, j, count) > 0)

  if count == 0 { return }
  finds_a_term(job, i, j, row, column, count - 1)
  (x, y) = (job.left.term(:left, i, count - 1), job.right.term(:right, j, count - 1))
  term_is_counted(x, y, 0.0, 1025, 1025, 0)
}

proof fn terms_are_counted(
  job: Outlined,
  i: Int,
  j: Int,
  row: Outline,
  column: Outline,
  slices: Int,
  count: Int,
) {
  require job.has_entry(i, j, row, column), 0 <= count <= job.left.columns, 1 <= slices <= 1000
  require row.top > -1074, column.top > -1074
  decreases count

  claim is_counted(
    exactly(job.accuracy.relative).abs() * exact_size(job.left, job.right, i, j, count)
      * pow2(8 * slices + 8),
    choosing.weight(row, column, job.goal().relative - 3 - unit_of(slices, row, column), count),
    pow2(row.top + column.top + 3222),
    8,
    count,
  )

  if count == 0 { return }
  terms_are_counted(job, i, j, row, column, slices, count - 1)
  (x, y) = (job.left.term(:left, i, count - 1), job.right.term(:right, j, count - 1))
  prove row.at(count - 1) == exponent_of(x) and column.at(count - 1) == exponent_of(y)
  term_is_counted(x, y, job.accuracy.relative, row.top, column.top, 8 * slices + 8)
}

// The bound's first part shrinks with each slice.
proof fn more_slices_suffice(each_slice: Int, allowed: Int, fewer: Int, more: Int) {
  require each_slice >= 0, 1 <= fewer <= more, fewer * each_slice <= allowed * pow2(8 * fewer)
  decreases more
  claim more * each_slice <= allowed * pow2(8 * more)
  claim if fewer < more { 128 * (more * each_slice) <= allowed * pow2(8 * more) }

  if more == fewer { return }
  more_slices_suffice(each_slice, allowed, fewer, more - 1)
  pow2_step(8 * (more - 1), 8)
}

// The allowance has at least the units that are counted, and not many more than 8 times as many.
proof fn parts_add_up(
  relative: Int,
  absolute: Int,
  counted: Int,
  alone: Int,
  unit: Int,
  needed: Int,
  depth: Int,
) {
  require unit > 0, counted >= 0, alone >= 0, 0 <= 5 * depth <= needed
  require is_counted(256 * relative, counted, unit, 8, depth),
    is_counted(absolute, alone, unit, 2, 1)
  claim if alone >= needed or counted >= 256 * needed { needed * unit <= max(relative, absolute) }
  claim if alone < needed and counted <= 12 * 256 * needed + 128 * depth {
    relative + absolute < 128 * (needed * unit)
  }
}

proof fn entry_is_judged(
  job: Outlined,
  i: Int,
  j: Int,
  row: Outline,
  column: Outline,
  slices: Int,
  other: Int,
) {
  require job.has_entry(i, j, row, column), 1 <= slices <= 1000, other >= 1

  spec does_suffice = suffices_at(job.left, job.right, job.accuracy, other, i, j)
  claim if is_covered(slices, row, column, job.goal()) and other >= slices {
    does_suffice and larger_part_suffices_at(job.left, job.right, job.accuracy, other, i, j)
  }

  claim if is_scarce(slices, row, column, job.goal()) and other < slices { not does_suffice }

  Outlined { left, right, accuracy, .. } = job
  depth = left.columns
  finds_a_term(job, i, j, row, column, depth)
  if not has_a_term(row, column, depth) { return }

  // Each line's top gives its scale, so this entry's unit is a power of two.
  outlines.top_is_scale(row, left, :left, i)
  outlines.top_is_scale(column, right, :right, j)
  finds_scale(left, :left, i, Int(row.top))
  finds_scale(right, :right, j, Int(column.top))  // The same goes for the column.
  pow2_of_sum(row.top + 1074, column.top + 1074)
  pow2_of_sum(row.top + column.top + 2148, 1074)
  unit = pow2(row.top + column.top + 3222)
  prove unit == left.scale(:left, i) * right.scale(:right, j) * pow2(1074)

  relative =
    exactly(accuracy.relative).abs() * exact_size(left, right, i, j, depth) * pow2(8 * slices)
  counted =
    choosing.weight(row, column, job.goal().relative - 3 - unit_of(slices, row, column), depth)
  prove is_counted(256 * relative, counted, unit, 8, depth) by {
    terms_are_counted(job, i, j, row, column, slices, depth)
    pow2_step(8 * slices, 8)
  }

  absolute = exactly(accuracy.absolute).abs() * pow2(2148 + 8 * slices)
  alone = choosing.whole(job.goal().absolute - 1 - unit_of(slices, row, column))
  prove is_counted(absolute, alone, unit, 2, 1) by {
    outlines.brackets(accuracy.absolute)
    if exactly(accuracy.absolute) != 0 {
      power_is_counted(
        exactly(accuracy.absolute).abs(),
        job.goal().absolute + 1073,
        2148 + 8 * slices,
        row.top + column.top + 3222,
        2,
      )
    }
  }

  allowed = allowance(left, right, accuracy, i, j)
  prove relative + absolute == allowed * pow2(8 * slices) by { pow2_of_sum(2148, 8 * slices) }
  parts_add_up(relative, absolute, counted, alone, unit, 5 * slices * depth, depth)
  each_slice = 5 * depth * unit
  if other < slices {
    if does_suffice { more_slices_suffice(each_slice, allowed, other, slices) }
  } else if is_covered(slices, row, column, job.goal()) {
    larger = larger_part(left, right, accuracy, i, j)
    prove max(relative, absolute) == larger * pow2(8 * slices)
    more_slices_suffice(each_slice, larger, slices, other)
    more_slices_suffice(each_slice, allowed, slices, other)
  }
}

// Says that this count is enough for an entry, and so is every larger one that could be chosen.
spec fn is_ample(
  slices: Int,
  left: Matrix,
  right: Matrix,
  accuracy: Accuracy,
  row: Int,
  column: Int,
) -> Bool {
  every more in slices..1001 {
    suffices_at(left, right, accuracy, more, row, column)
      and larger_part_suffices_at(left, right, accuracy, more, row, column)
  }
}

// Says that a count is ample for some rows' first entries, and that the product can't do with two
// fewer. That means nothing if there's a bad entry.
spec fn is_fair(
  slices: Int,
  left: Matrix,
  right: Matrix,
  accuracy: Accuracy,
  top: Int,
  bottom: Int,
  columns: Int,
) -> Bool {
  if left.is_finite() and right.is_finite() {
    (every fewer in 1..slices - 1 { not suffices(left, right, accuracy, fewer) })
      and every row in top..bottom {
        every column in 0..columns { is_ample(slices, left, right, accuracy, row, column) }
      }
  }
}

proof fn batch_is_fair(job: Outlined, slices: Int) {
  spec (left, right, accuracy) = (job.left, job.right, job.accuracy)
  spec (rows, columns, top, first) = (job.rows, job.columns, job.top, job.first)

  require job.is_valid(), 1 <= slices <= 1000
  require choosing.are_covered_by(slices, rows, columns, job.goal())
  require slices == 1 or choosing.is_any_scarce(slices - 1, rows, columns, job.goal())

  claim every fewer in 1..slices - 1 { not suffices(left, right, accuracy, fewer) } by {
    prove every i, row in rows {
      every j, column in columns {
        if is_scarce(slices - 1, row, column, job.goal()) {
          not suffices_at(left, right, accuracy, fewer, top + i, first + j)
        }
      }
    } by {
      entry_is_judged(job, top + i, first + j, row, column, slices - 1, fewer)
    }
  }

  claim every i in top..top + rows.size {
    every j in first..first + columns.size { is_ample(slices, left, right, accuracy, i, j) }
  } by {
    (row, column) = (rows[i - top], columns[j - first])
    prove every fewer in 1..slices + 1 {
      every more in slices..1001 {
        if is_covered(fewer, row, column, job.goal()) {
          suffices_at(left, right, accuracy, more, i, j)
            and larger_part_suffices_at(left, right, accuracy, more, i, j)
        }
      }
    } by {
      entry_is_judged(job, i, j, row, column, fewer, more)
    }
  }
}

proof fn error_is_allowed(error: Int, truncation: Int, allowed: Int, weight: Int, unit: Int) {
  require weight > 0, unit > 0, error * weight <= truncation, truncation * unit <= allowed * weight
  claim error * unit <= allowed
}

proof fn entry_is_accurate(
  entry: F64,
  left: Matrix,
  right: Matrix,
  accuracy: Accuracy,
  slices: Int,
  row: Int,
  column: Int,
) {
  require entry.is_finite(), is_within_bound(entry, left, right, slices, row, column)
  require suffices_at(left, right, accuracy, slices, row, column)
  claim is_accurate(entry, left, right, accuracy, row, column)

  scales = left.scale(:left, row) * right.scale(:right, column)
  if scales == 0 or exact_size(left, right, row, column, left.columns) == 0 { return }
  error_is_allowed(
    error_of(entry, left, right, row, column) - rounding_of(entry),
    5 * slices * left.columns * scales,
    allowance(left, right, accuracy, row, column),
    pow2(8 * slices),
    pow2(1074),
  )
}

proof fn entries_are_accurate(
  product: Matrix,
  left: Matrix,
  right: Matrix,
  accuracy: Accuracy,
  slices: Int,
) {
  require product.rows == left.rows, product.columns == right.columns, product.is_finite()
  require suffices(left, right, accuracy, slices)
  require every row in 0..left.rows {
    every column in 0..right.columns {
      is_within_bound(product.at(row, column), left, right, slices, row, column)
    }
  }

  claim every row in 0..left.rows {
    every column in 0..right.columns {
      is_accurate(product.at(row, column), left, right, accuracy, row, column)
    }
  } by {
    entry_is_accurate(product.at(row, column), left, right, accuracy, slices, row, column)
  }
}
