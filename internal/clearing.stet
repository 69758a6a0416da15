// Clearing the entries that are smaller than an accuracy's absolute part.
//
// An entry may have used some of its allowance already, so one that came out small can still be too
// far from 0. That one stays, since every entry has to meet the accuracy.
//
// There are three ways to tell, each far slower than the one before: by the entry's error bound, by
// an estimate of its terms' sum, and by their exact sum. Only the last ever keeps an entry.

part of ozaki

import big { Integer }
import parallel
import ./bands
import ./estimates { RoundedLine }
import ./grid
import ./tally { Tally, shifted }

// This many rounded columns of a few thousand entries stay in a core's own cache.
const strip_width = 32

// `self` is the product of `left` and `right`, as `multiply` gave it.
fn Product.cleared(take self, left: Matrix, right: Matrix, accuracy: Accuracy) -> Product {
  proved require @is_of(left, right), has_slack_on_count(left, right, accuracy, @slices)

  claim result.is_cleared_from(old self, accuracy)
  claim every row in 0..left.rows {
    every column in 0..right.columns {
      (old self).is_well_cleared(result.matrix.at(row, column), left, right, accuracy, row, column)
    }
  }

  (rows, columns) = (@matrix.rows, @matrix.columns)
  height = bands.height(rows)
  size = height * columns
  var are_sure = List.filled(rows * columns, false)
  count = if columns == 0 { 0 } else { rows.ceil_div(height) }
  parallel.each_index(count, band => {
    invariant every at in 0..min(band * size, rows * columns) {
      if are_sure[at] {
        @is_clearable(left, right, accuracy, at / columns, at % columns)
      }
    }

    proof grid.band_rows(rows, columns, band, height)
    (top, bottom) = (band * height, min((band + 1) * height, rows))
    @mark_band(left, right, accuracy, top, bottom, edit are_sure.chunk_up_to(band, size))
  })

  entries = parallel.filled_by(rows * columns, at => {
    @cleared_entry(left, right, accuracy, at / columns, at % columns, are_sure[at])
  })

  Product { ..self, matrix: Matrix { rows, columns, entries }, uncleared: @matrix }
}

// Marks the small entries in some rows that can be shown to be clearable without an exact sum.
fn Product.mark_band(
  self,
  left: Matrix,
  right: Matrix,
  accuracy: Accuracy,
  top: Size,
  bottom: Size,
  edit are_sure: [Bool],
) {
  proved require @is_of(left, right), has_slack_on_count(left, right, accuracy, @slices)
  proved require top <= bottom <= left.rows

  claim @are_marks_right(are_sure, top, left, right, accuracy)

  (limit, columns) = (accuracy.absolute, @matrix.columns)
  are_sure.fill(false)

  // Most lines have no entry in doubt, so each is only rounded when it's first needed.
  var band = List<RoundedLine?>.filled(bottom - top, none)
  for first in 0..columns by strip_width {
    var strip = List<RoundedLine?>.filled(min(strip_width, columns - first), none)
    for i in 0..band.size {
      for j in 0..strip.size {
        invariant are_lines_of(band, left, :left, top) and are_lines_of(strip, right, :right, first)
        invariant @are_marks_right(are_sure, top, left, right, accuracy)

        (row, column) = (top + i, first + j)
        entry = @matrix.at(row, column)
        if not 0 < size_bits(entry) < size_bits(limit) { continue }
        spare = limit - entry.abs()
        is_sure = @is_settled_by_bound(limit, row, column)
          or is_estimate_under(left, right, row, column, edit band[i], edit strip[j], limit, spare)
        proof zero_is_accurate(self, left, right, accuracy, row, column)
        proof grid.is_row(i, columns)
        are_sure[i * columns + column] = is_sure
      }
    }
  }
}

// Says whether an entry's exact value is sure to be at most `limit` in size. This rounds its row
// and its column, unless they've been rounded already.
inline fn is_estimate_under(
  left: Matrix,
  right: Matrix,
  row: Int,
  column: Int,
  edit rounded_row: RoundedLine?,
  edit rounded_column: RoundedLine?,
  limit: F64,
  spare: F64,
) -> Bool {
  proved require left.columns == right.rows
  proved require is_line_of(rounded_row, left, :left, row),
    is_line_of(rounded_column, right, :right, column)

  claim is_line_of(rounded_row, left, :left, row)
    and is_line_of(rounded_column, right, :right, column)
  claim if result { is_exact_under(left, right, limit, row, column) }

  if rounded_row is none { rounded_row = RoundedLine.of(left, :left, row) }
  if rounded_column is none { rounded_column = RoundedLine.of(right, :right, column) }
  some(a) = rounded_row else panic("the row was just rounded")
  some(b) = rounded_column else panic("the column was just rounded")
  proof lines_give_entry(a, b, left, right, row, column, left.columns)
  estimates.is_sum_under(a, b, limit, spare)
}

inline fn Product.cleared_entry(
  self,
  left: Matrix,
  right: Matrix,
  accuracy: Accuracy,
  row: Int,
  column: Int,
  is_sure: Bool,
) -> F64 {
  proved require @is_of(left, right), 0 <= row < left.rows, 0 <= column < right.columns
  proved require if is_sure { @is_clearable(left, right, accuracy, row, column) }

  claim is_kept_or_cleared(result, @matrix.at(row, column), accuracy)
  claim @is_well_cleared(result, left, right, accuracy, row, column)

  entry = @matrix.at(row, column)
  proof bits_show_small(entry, accuracy)
  is_cleared = 0 < size_bits(entry) < size_bits(accuracy.absolute)
    and (is_sure or is_zero_accurate(left, right, accuracy, row, column))
  if is_cleared { 0.0 } else { entry }
}

// Says whether the error bound shows that an entry that's under the absolute part can be 0. It does
// if the entry is still under that with its error added. It also does if the bound's first part is
// over that, since the relative part alone then covers the error.
inline fn Product.is_settled_by_bound(self, absolute: F64, row: Int, column: Int) -> Bool {
  require 0 <= row < @matrix.rows, 0 <= column < @matrix.columns
  require size_bits(@matrix.at(row, column)) < size_bits(absolute)

  claim if result {
    @is_bound_under(absolute, row, column) or @is_bound_over(absolute, row, column)
  }

  row_exponent = @row_exponents[row] else return true
  column_exponent = @column_exponents[column] else return true
  exponent = row_exponent + column_exponent - 8 * @slices
  (entry, limit) = (parts_of(@matrix.at(row, column)), parts_of(absolute))
  place = exponent + 1074 - limit.doublings

  // The stated bound could leave no room for even the smallest entry, so this takes the tight one.
  has_room(limit, entry, tight_quarters * (@slices * @depth), exponent - 2)
    or choosing.reaches(truncation.units(@slices, @depth), place, limit.significand.abs() + 1)
}

// Says whether an entry, its rounding and count * 2^exponent are sure to fit in `limit`.
inline fn has_room(limit: Parts, entry: Parts, count: Int, exponent: Int) -> Bool {
  require entry.doublings <= limit.doublings, count >= 0

  claim if result {
    fits(
      limit.significand.abs() * pow2(limit.doublings),
      entry.significand.abs() * pow2(entry.doublings),
      count,
      exponent,
    )
  }

  // This is in units of the limit's last bit. One is for what the shift drops, and one for
  // rounding.
  room = limit.significand.abs()
    - (entry.significand.abs() >> min(limit.doublings - entry.doublings, 63))
    - 2
  place = exponent + 1074 - limit.doublings
  proof room_is_left(limit, entry, room)
  proof count_fits(count, place, room, limit.doublings)
  if place >= 0 { count <= room >> min(place, 63) } else { count >> min(-place, 63) < room }
}

// Says whether 0 meets the accuracy for an entry, by adding up its terms exactly.
fn is_zero_accurate(
  left: Matrix,
  right: Matrix,
  accuracy: Accuracy,
  row: Int,
  column: Int,
) -> Bool {
  proved require left.columns == right.rows, left.is_finite(), right.is_finite()
  proved require 0 <= row < left.rows, 0 <= column < right.columns

  claim result == is_accurate(0.0, left, right, accuracy, row, column)

  var sum = Tally.new(), sizes = Tally.new()
  for step in 0..left.columns {
    invariant sum.value() == exact_entry(left, right, row, column, step)
    invariant sizes.value() == exact_size(left, right, row, column, step)

    (x, y) = (left.at(row, step), right.at(step, column))
    sum.add_product(x, y)
    sizes.add_product(x.abs(), y.abs())
  }

  // These are in units of 2^-3222. The 2^-1074 that's allowed for rounding joins the absolute part.
  relative = whole_size(accuracy.relative).mul(sizes.total())
  absolute = shifted(whole_size(accuracy.absolute).add_int(1), 2148)
  proof judges_zero(left, right, accuracy, row, column)
  shifted(sum.total().abs(), 1074).compare(relative.add(absolute)) <= 0
}

// Returns a double's size, in units of 2^-1074.
fn whole_size(x: F64) -> Integer {
  claim result.value() == exactly(x).abs()

  parts = parts_of(x)
  shifted(Integer.from_int(parts.significand.abs()), parts.doublings)
}
