// Clearing the entries that are smaller than an accuracy's absolute part.
//
// An entry may have used some of its allowance already, so one that came out small can still be too
// far from 0. That one stays, since every entry has to meet the accuracy.

part of ozaki

import big { Integer }
import parallel
import ./internal/tally { Tally, shifted }

// `self` is the product of `left` and `right`, as `multiply` gave it.
fn Product.cleared(take self, left: Matrix, right: Matrix, accuracy: Accuracy) -> Product {
  proved require @is_of(left, right)

  claim result.is_cleared_from(old self, accuracy)
  claim every row in 0..left.rows {
    every column in 0..right.columns {
      (old self).is_well_cleared(result.matrix.at(row, column), left, right, accuracy, row, column)
    }
  }

  (rows, columns) = (@matrix.rows, @matrix.columns)
  entries = parallel.filled_by(rows * columns, at => {
    @cleared_entry(left, right, accuracy, at / columns, at % columns)
  })

  Product { ..self, matrix: Matrix { rows, columns, entries }, uncleared: @matrix }
}

inline fn Product.cleared_entry(
  self,
  left: Matrix,
  right: Matrix,
  accuracy: Accuracy,
  row: Int,
  column: Int,
) -> F64 {
  proved require @is_of(left, right), 0 <= row < left.rows, 0 <= column < right.columns

  claim is_kept_or_cleared(result, @matrix.at(row, column), accuracy)
  claim @is_well_cleared(result, left, right, accuracy, row, column)

  entry = @matrix.at(row, column)
  proof bits_show_small(entry, accuracy)
  proof zero_is_accurate(self, left, right, accuracy, row, column)
  is_cleared = 0 < size_bits(entry) < size_bits(accuracy.absolute)
    and (@is_well_under(accuracy.absolute, row, column)
      or is_zero_accurate(left, right, accuracy, row, column))
  if is_cleared { 0.0 } else { entry }
}

// Says whether an entry that's under `limit` is still so with its error bound added. Most are, and
// then their terms needn't be read.
fn Product.is_well_under(self, limit: F64, row: Int, column: Int) -> Bool {
  require 0 <= row < @matrix.rows, 0 <= column < @matrix.columns
  require size_bits(@matrix.at(row, column)) < size_bits(limit)

  claim if result { @is_bound_under(limit, row, column) }

  row_exponent = @row_exponents[row] else return true
  column_exponent = @column_exponents[column] else return true
  exponent = row_exponent + column_exponent - 8 * @slices
  has_room(parts_of(limit), parts_of(@matrix.at(row, column)), 5 * @slices * @depth, exponent)
}

// Says whether an entry, its rounding and count * 2^exponent are sure to fit in `limit`.
inline fn has_room(limit: Parts, entry: Parts, count: Int, exponent: Int) -> Bool {
  require entry.doublings <= limit.doublings, count >= 0

  claim if result {
    fits(
      limit.significand.abs() * pow2(limit.doublings),
      entry.significand.abs() * pow2(entry.doublings),
      count,
      exponent,
    )
  }

  // This is in units of the limit's last bit. One is for what the shift drops, and one for
  // rounding.
  room = limit.significand.abs()
    - (entry.significand.abs() >> min(limit.doublings - entry.doublings, 63))
    - 2
  place = exponent + 1074 - limit.doublings
  proof room_is_left(limit, entry, room)
  proof count_fits(count, place, room, limit.doublings)
  if place >= 0 { count <= room >> min(place, 63) } else { count >> min(-place, 63) < room }
}

// Says whether 0 meets the accuracy for an entry, by adding up its terms exactly.
fn is_zero_accurate(
  left: Matrix,
  right: Matrix,
  accuracy: Accuracy,
  row: Int,
  column: Int,
) -> Bool {
  proved require left.columns == right.rows, left.is_finite(), right.is_finite()
  proved require 0 <= row < left.rows, 0 <= column < right.columns

  claim result == is_accurate(0.0, left, right, accuracy, row, column)

  var sum = Tally.new(), sizes = Tally.new()
  for step in 0..left.columns {
    invariant sum.value() == exact_entry(left, right, row, column, step)
    invariant sizes.value() == exact_size(left, right, row, column, step)

    (x, y) = (left.at(row, step), right.at(step, column))
    sum.add_product(x, y)
    sizes.add_product(x.abs(), y.abs())
  }

  // These are in units of 2^-3222. The 2^-1074 that's allowed for rounding joins the absolute part.
  relative = whole_size(accuracy.relative).mul(sizes.total())
  absolute = shifted(whole_size(accuracy.absolute).add_int(1), 2148)
  proof judges_zero(left, right, accuracy, row, column)
  shifted(sum.total().abs(), 1074).compare(relative.add(absolute)) <= 0
}

// Returns a double's size, in units of 2^-1074.
fn whole_size(x: F64) -> Integer {
  claim result.value() == exactly(x).abs()

  parts = parts_of(x)
  shifted(Integer.from_int(parts.significand.abs()), parts.doublings)
}
