// The least count for an accuracy, straight from its definition and in big integers, and accuracies
// to try. This calls nothing of the package's.

import big { Integer }
import ozaki { Accuracy, Matrix }
import random { Rng }
import ./exact

// Returns an entry's allowance times 2^3222, or none if its terms are all zero.
pub fn allowance(row: [F64], column: [F64], accuracy: Accuracy) -> Integer? {
  var sizes = Integer.from_int(0)
  for at, entry in row {
    sizes = sizes.add(exact.whole(entry).mul(exact.whole(column[at])).abs())
  }

  if sizes.is_zero() { return none }
  exact.whole(accuracy.relative).mul(sizes).add(exact.whole(accuracy.absolute).shl(2148))
}

// Says whether `entry` meets the accuracy, as entry (i, j) of the product.
pub fn is_met(entry: F64, left: Matrix, right: Matrix, accuracy: Accuracy, i: Int, j: Int) -> Bool {
  allowed = allowance(exact.row_of(left, i), exact.column_of(right, j), accuracy)
    else return entry.bits() == 0
  error = exact.whole(entry).shl(1074).sub(exact.product_entry(left, right, i, j)).abs()
  rounding = exact.whole(entry).abs().shl(1074 - 53).add(Integer.from_int(1).shl(1074))
  error.sub(rounding).shl(1074).compare(allowed) <= 0
}

pub fn count(left: Matrix, right: Matrix, accuracy: Accuracy) -> Int {
  var slices = 1
  for i in 0..left.rows {
    for j in 0..right.columns {
      (row, column) = (exact.row_of(left, i), exact.column_of(right, j))
      allowed = allowance(row, column, accuracy) else continue
      r = exact.scale_exponent(row) else panic("a row of zeros has no nonzero term")
      c = exact.scale_exponent(column) else panic("a column of zeros has no nonzero term")
      while Integer.from_int(5 * slices * row.size)
            .shl(r + c + 3222)
            .compare(allowed.shl(8 * slices))
          > 0 {
        slices += 1
      }
    }
  }

  slices
}

pub fn any_accuracy(edit rng: Rng) -> Accuracy {
  (relative, absolute) = (any_part(edit rng), any_part(edit rng))
  match rng.below(4) {
    0 => Accuracy {}
    1 => Accuracy { relative }
    2 => Accuracy { relative: 0.0, absolute }
    else => Accuracy { relative, absolute }
  }
}

fn any_part(edit rng: Rng) -> F64 {
  match rng.below(6) {
    0 => 5e-324
    1 => F64.max_value()
    2 => (1.0 + rng.float()).ldexp(rng.below(2097) - 1074)
    else => (1.0 + rng.float()).ldexp(-rng.below(100))
  }
}
