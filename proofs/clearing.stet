// Shows that an entry that's cleared without reading its terms still meets the accuracy.

part of ozaki

// What `multiply` says of its answer, on any device.
spec fn Product.is_of(self, left: Matrix, right: Matrix) -> Bool {
  left.columns == right.rows
    and left.is_finite()
    and right.is_finite()
    and @matrix.rows == left.rows
    and @matrix.columns == right.columns
    and @matrix.is_finite()
    and @depth == left.columns
    and left.has_scales(:left, @row_exponents)
    and right.has_scales(:right, @column_exponents)
}

// Says that clearing lost no accuracy in giving `entry`, and only left it small if it had to.
spec fn Product.is_well_cleared(
  self,
  entry: F64,
  left: Matrix,
  right: Matrix,
  accuracy: Accuracy,
  row: Int,
  column: Int,
) -> Bool {
  require 0 <= row < @matrix.rows, 0 <= column < @matrix.columns

  computed = @matrix.at(row, column)
  can_be_zero = is_accurate(0.0, left, right, accuracy, row, column)
  if identical(entry, computed) {
    not (is_small(entry, accuracy) and can_be_zero)
  } else {
    can_be_zero or not is_within_bound(computed, left, right, @slices, row, column)
  }
}

// Says that size + size / 2^53 + count * 2^(exponent + 1074) is at most `limit`.
spec fn fits(limit: Int, size: Int, count: Int, exponent: Int) -> Bool {
  // pow2 is 1 for a negative power.
  (1 << 53) * count * pow2(exponent + 1074)
    <= ((1 << 53) * (limit - size) - size) * pow2(-exponent - 1074)
}

// Says that an entry's size and the first two parts of its bound add up to `limit` at most.
spec fn Product.is_bound_under(self, limit: F64, row: Int, column: Int) -> Bool {
  require 0 <= row < @matrix.rows, 0 <= column < @matrix.columns

  some(some(r)) = @row_exponents.get(row) else return true
  some(some(c)) = @column_exponents.get(column) else return true
  fits(
    exactly(limit).abs(),
    exactly(@matrix.at(row, column)).abs(),
    5 * @slices * @depth,
    r + c - 8 * @slices,
  )
}

proof fn bits_show_small(entry: F64, accuracy: Accuracy) {
  require entry.is_finite()
  claim is_small(entry, accuracy) == (0 < size_bits(entry) < size_bits(accuracy.absolute))

  (size, limit) = (size_bits(entry), size_bits(accuracy.absolute))
  if size < limit {
    prove doubles.worth(size) < doubles.worth(size + 1)
    doubles.worth_grows(size + 1, limit)
  } else {
    doubles.worth_grows(limit, size)
  }
}

proof fn room_is_left(limit: Parts, entry: Parts, room: Int) {
  spec gap = limit.doublings - entry.doublings
  spec size = entry.significand.abs() * pow2(entry.doublings)
  spec unit = pow2(limit.doublings)

  require gap >= 0, room == limit.significand.abs() - (entry.significand.abs() >> min(gap, 63)) - 2

  claim (1 << 53) * room * unit <= (1 << 53) * (limit.significand.abs() * unit - size) - size

  units = (entry.significand.abs() >> min(gap, 63)) + 1
  pow2_is_shift(min(gap, 63))
  pow2_grows(min(gap, 63), gap)
  pow2_of_sum(gap, entry.doublings)
  prove entry.significand.abs() <= units * pow2(gap)
  prove size <= (1 << 53) * unit
}

proof fn count_fits(count: Int, place: Int, room: Int, doublings: Int) {
  require count >= 0, doublings >= 0, room < 1 << 53

  spec passes = if place >= 0 {
    count <= room >> min(place, 63)
  } else {
    count >> min(-place, 63) < room
  }

  claim if passes {
    count * pow2(place + doublings) <= room * pow2(doublings) * pow2(-place - doublings)
  }

  if not passes { return }
  pow2_is_shift(min(place.abs(), 63))
  pow2_grows(min(place.abs(), 63), place.abs())
  prove count * pow2(place) <= room * pow2(-place)
  if place >= 0 {
    pow2_of_sum(place, doublings)
  } else if place + doublings >= 0 {
    pow2_of_sum(place + doublings, -place)
  } else {
    pow2_of_sum(doublings, -place - doublings)
  }
}

// The same, in the units of `is_within_bound`.
proof fn truncation_fits(spare: Int, count: Int, r: Int, c: Int, bits: Int) {
  spec place = r + c - bits + 1074

  require r > -1074, c > -1074, bits >= 0
  require (1 << 53) * count * pow2(place) <= spare * pow2(-place)

  claim count * (pow2(r + 1074) * pow2(c + 1074)) <= spare * pow2(1074 - 53) * pow2(bits)

  common = 1074 + bits + min(place, 0)
  pow2_of_sum(r + 1074, c + 1074)
  pow2_of_sum(common, place.abs())
  pow2_of_sum(1074 - 53, bits)
  pow2_step(1074 - 53 + bits, 53)
}

proof fn sizes_cover_sum(left: Matrix, right: Matrix, row: Int, column: Int, terms: Int) {
  decreases max(terms, 0)
  claim exact_entry(left, right, row, column, terms).abs()
    <= exact_size(left, right, row, column, terms)

  if terms > 0 { sizes_cover_sum(left, right, row, column, terms - 1) }
}

// What `is_accurate` comes to for 0.
proof fn judges_zero(left: Matrix, right: Matrix, accuracy: Accuracy, row: Int, column: Int) {
  claim is_accurate(0.0, left, right, accuracy, row, column)
    == (exact_entry(left, right, row, column, left.columns).abs() * pow2(1074)
      <= exactly(accuracy.relative).abs() * exact_size(left, right, row, column, left.columns)
        + (exactly(accuracy.absolute).abs() + 1) * pow2(2148))

  sizes_cover_sum(left, right, row, column, left.columns)
  pow2_of_sum(1074, 1074)
}

proof fn exact_fits(
  exact: Int,
  entry: Int,
  limit: Int,
  truncation: Int,
  weight: Int,
  fine: Int,
  unit: Int,
) {
  require weight > 0, fine > 0, unit == fine * (1 << 53)
  require (entry * unit - exact).abs() * weight <= truncation + (entry.abs() * fine + unit) * weight
  require truncation <= ((1 << 53) * (limit - entry.abs()) - entry.abs()) * fine * weight
  claim exact.abs() * unit <= (limit + 1) * (unit * unit)
}

proof fn zero_is_accurate(
  product: Product,
  left: Matrix,
  right: Matrix,
  accuracy: Accuracy,
  row: Int,
  column: Int,
) {
  require product.is_of(left, right), 0 <= row < left.rows, 0 <= column < right.columns

  spec entry = product.matrix.at(row, column)
  spec is_sure = is_within_bound(entry, left, right, product.slices, row, column)
    and product.is_bound_under(accuracy.absolute, row, column)
  claim if is_sure { is_accurate(0.0, left, right, accuracy, row, column) }

  if not is_sure { return }
  finds_scale(left, :left, row, product.row_exponents[row])
  finds_scale(right, :right, column, product.column_exponents[column])
  judges_zero(left, right, accuracy, row, column)
  (limit, size) = (exactly(accuracy.absolute).abs(), exactly(entry).abs())
  exact = exact_entry(left, right, row, column, left.columns)
  if exact == 0 { return }
  r = product.row_exponents[row] else return
  c = product.column_exponents[column] else return
  count = 5 * product.slices * left.columns
  truncation_fits((1 << 53) * (limit - size) - size, count, r, c, 8 * product.slices)
  truncation = count * (left.scale(:left, row) * right.scale(:right, column))
  exact_fits(
    exact,
    exactly(entry),
    limit,
    truncation,
    pow2(8 * product.slices),
    pow2(1074 - 53),
    pow2(1074),
  )
  pow2_of_sum(1074, 1074)
}
