// Clearing the entries that are smaller than an accuracy's absolute part.
//
// An entry may have used some of its allowance already, so one that came out small can still be too
// far from 0. That one stays, since every entry has to meet the accuracy.

part of ozaki

import big { Integer }
import parallel
import ./internal/tally { Tally }

// `self` is the product of `left` and `right`, as `multiply` gave it.
fn Product.cleared(take self, left: Matrix, right: Matrix, accuracy: Accuracy) -> Product {
  (rows, columns) = (@matrix.rows, @matrix.columns)
  entries = parallel.filled_by(rows * columns, at => {
    entry = @matrix.entries[at]
    is_cleared = 0 < size_bits(entry) < size_bits(accuracy.absolute)
      and is_zero_accurate(left, right, accuracy, at / columns, at % columns)
    if is_cleared { 0.0 } else { entry }
  })

  Product { ..self, matrix: Matrix { rows, columns, entries }, uncleared: @matrix }
}

// Says whether 0 meets the accuracy for an entry, by adding up its terms exactly.
fn is_zero_accurate(
  left: Matrix,
  right: Matrix,
  accuracy: Accuracy,
  row: Int,
  column: Int,
) -> Bool {
  var sum = Tally.new(), sizes = Tally.new()
  for step in 0..left.columns {
    (x, y) = (left.at(row, step), right.at(step, column))
    sum.add_product(x, y)
    sizes.add_product(x.abs(), y.abs())
  }

  // These are in units of 2^-3222. The 2^-1074 that's allowed for rounding joins the absolute part.
  relative = whole_size(accuracy.relative).mul(sizes.total())
  absolute = whole_size(accuracy.absolute).add_int(1).shl(2148)
  sum.total().abs().shl(1074).compare(relative.add(absolute)) <= 0
}

// Returns a double's size, in units of 2^-1074.
fn whole_size(x: F64) -> Integer {
  parts = parts_of(x)
  Integer.from_int(parts.significand.abs()).shl(parts.doublings)
}
