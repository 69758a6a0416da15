// Shows that an entry that's cleared without an exact sum still meets the accuracy.

part of ozaki

// What `multiply` says of its answer, on any device.
spec fn Product.is_of(self, left: Matrix, right: Matrix) -> Bool {
  left.columns == right.rows
    and left.is_finite()
    and right.is_finite()
    and @matrix.rows == left.rows
    and @matrix.columns == right.columns
    and @matrix.is_finite()
    and @depth == left.columns
    and left.has_scales(:left, @row_exponents)
    and right.has_scales(:right, @column_exponents)
}

// Says that 0 meets the accuracy for an entry, unless the device got that entry wrong.
spec fn Product.is_clearable(
  self,
  left: Matrix,
  right: Matrix,
  accuracy: Accuracy,
  row: Int,
  column: Int,
) -> Bool {
  is_accurate(0.0, left, right, accuracy, row, column)
    or not is_within_tight_bound(
      @matrix.term(:left, row, column),
      left,
      right,
      @slices,
      row,
      column,
    )
}

// Says that only such entries are marked, in the rows from `top` on.
spec fn Product.are_marks_right(
  self,
  marks: [Bool],
  top: Int,
  left: Matrix,
  right: Matrix,
  accuracy: Accuracy,
) -> Bool {
  width = max(right.columns, 1)
  every at, is_marked in marks {
    if is_marked {
      @is_clearable(left, right, accuracy, top + at / width, at % width)
    }
  }
}

spec fn is_line_of(rounded: RoundedLine?, matrix: Matrix, side: Side, line: Int) -> Bool {
  if rounded is some(found) { found.is_of(matrix, side, line) }
}

spec fn are_lines_of(lines: [RoundedLine?], matrix: Matrix, side: Side, first: Int) -> Bool {
  every at, rounded in lines { is_line_of(rounded, matrix, side, first + at) }
}

spec fn is_exact_under(left: Matrix, right: Matrix, limit: F64, row: Int, column: Int) -> Bool {
  exact_entry(left, right, row, column, left.columns).abs() <= exactly(limit).abs() * pow2(1074)
}

proof fn lines_give_entry(
  a: RoundedLine,
  b: RoundedLine,
  left: Matrix,
  right: Matrix,
  row: Int,
  column: Int,
  terms: Int,
) {
  require a.is_of(left, :left, row),
    b.is_of(right, :right, column),
    terms <= left.columns == right.rows
  decreases max(terms, 0)
  claim estimates.exact_sum(a, b, terms) == exact_entry(left, right, row, column, terms)

  if terms > 0 { lines_give_entry(a, b, left, right, row, column, terms - 1) }
}

// Says that clearing lost no accuracy in giving `entry`, and only left it small if it had to.
spec fn Product.is_well_cleared(
  self,
  entry: F64,
  left: Matrix,
  right: Matrix,
  accuracy: Accuracy,
  row: Int,
  column: Int,
) -> Bool {
  require 0 <= row < @matrix.rows, 0 <= column < @matrix.columns

  if identical(entry, @matrix.at(row, column)) {
    not (is_small(entry, accuracy) and is_accurate(0.0, left, right, accuracy, row, column))
  } else {
    @is_clearable(left, right, accuracy, row, column)
  }
}

// Says that size + size / 2^53 + count * 2^(exponent + 1074) is at most `limit`.
spec fn fits(limit: Int, size: Int, count: Int, exponent: Int) -> Bool {
  // pow2 is 1 for a negative power.
  (1 << 53) * count * pow2(exponent + 1074)
    <= ((1 << 53) * (limit - size) - size) * pow2(-exponent - 1074)
}

// Says that an entry's size, its rounding and the tight bound's first part add up to `limit` at
// most.
spec fn Product.is_bound_under(self, limit: F64, row: Int, column: Int) -> Bool {
  require 0 <= row < @matrix.rows, 0 <= column < @matrix.columns

  some(some(r)) = @row_exponents.get(row) else return true
  some(some(c)) = @column_exponents.get(column) else return true
  fits(
    exactly(limit).abs(),
    exactly(@matrix.at(row, column)).abs(),
    tight_quarters * @slices * @depth,
    r + c - 8 * @slices - 2,
  )
}

// Says that the first part of an entry's bound is over `limit`.
spec fn Product.is_bound_over(self, limit: F64, row: Int, column: Int) -> Bool {
  some(some(r)) = @row_exponents.get(row) else return false
  some(some(c)) = @column_exponents.get(column) else return false
  parts = parts_of(limit)
  place = r + c - 8 * @slices + 1074 - parts.doublings
  place >= 0 and 5 * @slices * @depth * pow2(place) > parts.significand.abs()
}

proof fn bits_show_small(entry: F64, accuracy: Accuracy) {
  require entry.is_finite()
  claim is_small(entry, accuracy) == (0 < size_bits(entry) < size_bits(accuracy.absolute))

  (size, limit) = (size_bits(entry), size_bits(accuracy.absolute))
  if size < limit { doubles.worth_grows(size + 1, limit) } else { doubles.worth_grows(limit, size) }
}

proof fn room_is_left(limit: Parts, entry: Parts, room: Int) {
  spec gap = limit.doublings - entry.doublings
  spec size = entry.significand.abs() * pow2(entry.doublings)
  spec unit = pow2(limit.doublings)

  require gap >= 0, room == limit.significand.abs() - (entry.significand.abs() >> min(gap, 63)) - 2

  claim (1 << 53) * room * unit <= (1 << 53) * (limit.significand.abs() * unit - size) - size

  units = (entry.significand.abs() >> min(gap, 63)) + 1
  pow2_is_shift(min(gap, 63))
  pow2_grows(min(gap, 63), gap)
  pow2_of_sum(gap, entry.doublings)
  prove entry.significand.abs() <= units * pow2(gap)
  prove size <= (1 << 53) * unit
}

proof fn count_fits(count: Int, place: Int, room: Int, doublings: Int) {
  require count >= 0, doublings >= 0, room < 1 << 53

  spec passes = if place >= 0 {
    count <= room >> min(place, 63)
  } else {
    count >> min(-place, 63) < room
  }

  claim if passes {
    count * pow2(place + doublings) <= room * pow2(doublings) * pow2(-place - doublings)
  }

  if not passes { return }
  pow2_is_shift(min(place.abs(), 63))
  pow2_grows(min(place.abs(), 63), place.abs())
  prove count * pow2(place) <= room * pow2(-place)
  if place >= 0 {
    pow2_of_sum(place, doublings)
  } else if place + doublings >= 0 {
    pow2_of_sum(place + doublings, -place)
  } else {
    pow2_of_sum(doublings, -place - doublings)
  }
}

// The same, in the units of `is_within_bound`.
proof fn truncation_fits(spare: Int, count: Int, r: Int, c: Int, bits: Int) {
  spec place = r + c - bits + 1074

  require r > -1074, c > -1074, bits >= 0
  require (1 << 53) * count * pow2(place) <= spare * pow2(-place)

  claim count * (pow2(r + 1074) * pow2(c + 1074)) <= spare * pow2(1074 - 53) * pow2(bits)

  common = 1074 + bits + min(place, 0)
  pow2_of_sum(r + 1074, c + 1074)
  pow2_of_sum(common, place.abs())
  pow2_of_sum(1074 - 53, bits)
  pow2_step(1074 - 53 + bits, 53)
}

proof fn sizes_cover_sum(left: Matrix, right: Matrix, row: Int, column: Int, terms: Int) {
  decreases max(terms, 0)
  claim exact_entry(left, right, row, column, terms).abs()
    <= exact_size(left, right, row, column, terms)

  if terms > 0 { sizes_cover_sum(left, right, row, column, terms - 1) }
}

// What `is_accurate` comes to for 0.
proof fn judges_zero(left: Matrix, right: Matrix, accuracy: Accuracy, row: Int, column: Int) {
  claim is_accurate(0.0, left, right, accuracy, row, column)
    == (exact_entry(left, right, row, column, left.columns).abs() * pow2(1074)
      <= exactly(accuracy.relative).abs() * exact_size(left, right, row, column, left.columns)
        + (exactly(accuracy.absolute).abs() + 1) * pow2(2148))

  sizes_cover_sum(left, right, row, column, left.columns)
  pow2_of_sum(1074, 1074)
}

proof fn exact_fits(
  exact: Int,
  entry: Int,
  limit: Int,
  truncation: Int,
  weight: Int,
  fine: Int,
  unit: Int,
) {
  require weight > 0, fine > 0, unit == fine * (1 << 53)
  require (entry * unit - exact).abs() * weight <= truncation + (entry.abs() * fine + unit) * weight
  require truncation <= ((1 << 53) * (limit - entry.abs()) - entry.abs()) * fine * weight
  claim exact.abs() * unit <= (limit + 1) * (unit * unit)
}

// The next double up from an entry is more than its rounding away.
proof fn rounding_fits(entry: F64, limit: F64) {
  require size_bits(entry) < size_bits(limit)
  claim ((1 << 53) + 1) * exactly(entry).abs() <= (1 << 53) * exactly(limit).abs()

  size = size_bits(entry)
  prove ((1 << 53) + 1) * doubles.worth(size) <= (1 << 53) * doubles.worth(size + 1)
  doubles.worth_grows(size + 1, size_bits(limit))
}

// `is_bound_over`, in the units of `larger_part_suffices_at`.
proof fn truncation_is_over(count: Int, limit: Parts, r: Int, c: Int, bits: Int) {
  spec place = r + c - bits + 1074 - limit.doublings

  require r > -1074, c > -1074, bits >= 0, place >= 0, count * pow2(place) > limit.significand.abs()

  claim count * (pow2(r + 1074) * pow2(c + 1074) * pow2(1074))
    > limit.significand.abs() * pow2(limit.doublings) * pow2(2148) * pow2(bits)

  pow2_of_sum(r + 1074, c + 1074)
  pow2_of_sum(r + c + 2148, 1074)
  pow2_of_sum(limit.doublings, 2148)
  pow2_of_sum(limit.doublings + 2148, bits)
  pow2_of_sum(place, limit.doublings + 2148 + bits)
  unit = pow2(limit.doublings + 2148 + bits)
  prove count * pow2(place) * unit > limit.significand.abs() * unit
}

// The relative part pays for the truncation, and the absolute part for the entry and its rounding.
proof fn parts_pay(
  exact: Int,
  entry: Int,
  limit: Int,
  spread: Int,
  relative: Int,
  weight: Int,
  fine: Int,
  unit: Int,
) {
  require weight > 0, fine > 0, unit == fine * (1 << 53), spread >= 0
  require 4 * (entry * unit - exact).abs() * weight
    <= tight_quarters * spread + 4 * (entry.abs() * fine + unit) * weight
  require 5 * spread * unit <= relative * weight, ((1 << 53) + 1) * entry.abs() <= (1 << 53) * limit
  claim exact.abs() * unit <= relative + (limit + 1) * (unit * unit)

  error = (entry * unit - exact).abs() - (entry.abs() * fine + unit)
  error_is_allowed(error, 5 * spread, relative, weight, unit)
  prove entry.abs() * unit + entry.abs() * fine <= limit * unit
}

proof fn zero_is_accurate(
  product: Product,
  left: Matrix,
  right: Matrix,
  accuracy: Accuracy,
  row: Int,
  column: Int,
) {
  require product.is_of(left, right), 0 <= row < left.rows, 0 <= column < right.columns
  require larger_part_suffices_at(left, right, accuracy, product.slices, row, column)

  spec entry = product.matrix.at(row, column)

  require size_bits(entry) < size_bits(accuracy.absolute)

  spec is_under = product.is_bound_under(accuracy.absolute, row, column)
  spec is_over = product.is_bound_over(accuracy.absolute, row, column)
  claim if is_under or is_over or is_exact_under(left, right, accuracy.absolute, row, column) {
    product.is_clearable(left, right, accuracy, row, column)
  }

  judges_zero(left, right, accuracy, row, column)
  pow2_of_sum(1074, 1074)
  if not is_within_tight_bound(entry, left, right, product.slices, row, column) { return }
  if is_exact_under(left, right, accuracy.absolute, row, column) { return }
  (r, c) = (product.row_exponents[row], product.column_exponents[column])
  if r is none or c is none { zeros_give_zero(left, right, row, column, left.columns) }
  finds_scale(left, :left, row, r)
  finds_scale(right, :right, column, c)  // The same goes for the column.
  (some(row_top), some(column_top)) = (r, c) else return
  (limit, size) = (exactly(accuracy.absolute).abs(), exactly(entry).abs())
  exact = exact_entry(left, right, row, column, left.columns)
  (count, bits) = (product.slices * left.columns, 8 * product.slices)
  spread = count * (left.scale(:left, row) * right.scale(:right, column))
  if is_under {
    truncation_fits(
      (1 << 53) * (limit - size) - size,
      tight_quarters * count,
      row_top,
      column_top,
      bits + 2,
    )
    exact_fits(
      exact,
      exactly(entry),
      limit,
      tight_quarters * spread,
      4 * pow2(bits),
      pow2(1074 - 53),
      pow2(1074),
    )
  } else if is_over {
    sizes_cover_sum(left, right, row, column, left.columns)
    rounding_fits(entry, accuracy.absolute)
    truncation_is_over(5 * count, parts_of(accuracy.absolute), row_top, column_top, bits)
    relative = exactly(accuracy.relative).abs() * exact_size(left, right, row, column, left.columns)
    scales = left.scale(:left, row) * right.scale(:right, column) * pow2(1074)
    prove exact_size(left, right, row, column, left.columns) > 0
    prove 5 * count * scales <= max(relative, limit * pow2(2148)) * pow2(bits)
    parts_pay(
      exact,
      exactly(entry),
      limit,
      spread,
      relative,
      pow2(bits),
      pow2(1074 - 53),
      pow2(1074),
    )
  }
}
