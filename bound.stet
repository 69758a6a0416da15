// The promises that `multiply`, `quote` and `multiply_within` make in their claims:
//
// - `is_within_bound` is the stated bound, and `is_first_too_large` is when a product is refused.
// - `is_accurate` is meeting an accuracy, and the least count is the first that `suffices`.
// - `is_cleared_from` is all that clearing may change.
//
// None of this runs, and its arithmetic is exact. A double is a whole number of units of 2^-1074,
// so a product of two is a whole number of units of 2^-2148.

part of ozaki

// Says that every call of the device so far gave the right sums. The simulator's always do.
spec fn is_device_exact() -> Bool {
  every Accelerator.multiply(shape, left, right, sums) returned _ {
    shape.are_exact(left, right, sums)
  }
}

// The device's work so far, as the number of terms that it has added up for each entry.
spec fn depth_so_far() -> Int {
  Accelerator.multiply.calls.sum(call => call.args.shape.depth)
}

// An entry of the exact product, from its first `terms` terms.
spec fn exact_entry(left: Matrix, right: Matrix, row: Int, column: Int, terms: Int) -> Int {
  decreases max(terms, 0)

  if terms <= 0 { return 0 }
  exact_entry(left, right, row, column, terms - 1)
    + exactly(left.term(:left, row, terms - 1)) * exactly(right.term(:right, column, terms - 1))
}

// The sum of those terms' sizes.
spec fn exact_size(left: Matrix, right: Matrix, row: Int, column: Int, terms: Int) -> Int {
  decreases max(terms, 0)
  claim result >= 0

  if terms <= 0 { return 0 }
  exact_size(left, right, row, column, terms - 1)
    + exactly(left.term(:left, row, terms - 1)).abs()
      * exactly(right.term(:right, column, terms - 1)).abs()
}

// The largest size among a line's first entries.
spec fn Matrix.largest(self, side: Side, line: Int, count: Int) -> Int {
  decreases max(count, 0)
  claim result >= 0 and every step in 0..count { exactly(@term(side, line, step)).abs() <= result }
  claim result == 0 or any step in 0..count { exactly(@term(side, line, step)).abs() == result }

  if count <= 0 { return 0 }
  max(@largest(side, line, count - 1), exactly(@term(side, line, count - 1)).abs())
}

// The least power of two that's above n.
spec fn power_above(n: Int) -> Int {
  decreases max(n, 0)

  if n <= 0 { 1 } else { 2 * power_above(n / 2) }
}

// A line's scale, or 0 for a line of zeros.
spec fn Matrix.scale(self, side: Side, line: Int) -> Int {
  largest = @largest(side, line, @depth(side))
  if largest == 0 { 0 } else { power_above(largest) }
}

// How far `entry` is from the exact product's.
spec fn error_of(entry: F64, left: Matrix, right: Matrix, row: Int, column: Int) -> Int {
  (exactly(entry) * pow2(1074) - exact_entry(left, right, row, column, left.columns)).abs()
}

// What's allowed for rounding an entry to a double, which is |entry| / 2^53 + 2^-1074.
spec fn rounding_of(entry: F64) -> Int { exactly(entry).abs() * pow2(1074 - 53) + pow2(1074) }

// Says that `entry` is within the stated bound of the exact product's. If it's infinite, that says
// instead that the exact one is too large for a double, or is within the bound's first part of
// that.
spec fn is_within_bound(
  entry: F64,
  left: Matrix,
  right: Matrix,
  slices: Int,
  row: Int,
  column: Int,
) -> Bool {
  opaque
  exact = exact_entry(left, right, row, column, left.columns)
  scales = left.scale(:left, row) * right.scale(:right, column)
  if scales == 0 or exact_size(left, right, row, column, left.columns) == 0 {
    return exact == 0 and exactly(entry) == 0
  }

  // This is 5 s k R C. It isn't divided by 256^s, so all the rest is multiplied by that.
  truncation = 5 * slices * left.columns * scales
  if not entry.is_finite() {
    return exact.abs() * pow2(8 * slices) + truncation
      > exactly(F64.max_value()) * pow2(1074) * pow2(8 * slices)
  }

  error_of(entry, left, right, row, column) * pow2(8 * slices)
    <= truncation + rounding_of(entry) * pow2(8 * slices)
}

// Says that the product has an entry here that may be too large, and none before it that must be.
spec fn is_first_too_large(
  left: Matrix,
  right: Matrix,
  slices: Int,
  row: Int,
  column: Int,
) -> Bool {
  0 <= row < left.rows
    and 0 <= column < right.columns
    and is_within_bound(F64.infinity(), left, right, slices, row, column)
    and every i in 0..row + 1 {
      every j in 0..if i < row { right.columns } else { column } {
        any entry: F64 {
          entry.is_finite() and is_within_bound(entry, left, right, slices, i, j)
        }
      }
    }
}

// An entry's allowance. It has three doubles as factors, so it's in units of 2^-3222.
spec fn allowance(left: Matrix, right: Matrix, accuracy: Accuracy, row: Int, column: Int) -> Int {
  exactly(accuracy.relative).abs() * exact_size(left, right, row, column, left.columns)
    + exactly(accuracy.absolute).abs() * pow2(2148)
}

// Says that the bound's first part is within an entry's allowance, or it has no nonzero term.
spec fn suffices_at(
  left: Matrix,
  right: Matrix,
  accuracy: Accuracy,
  slices: Int,
  row: Int,
  column: Int,
) -> Bool {
  opaque
  scales = left.scale(:left, row) * right.scale(:right, column) * pow2(1074)
  exact_size(left, right, row, column, left.columns) == 0
    or 5 * slices * left.columns * scales
      <= allowance(left, right, accuracy, row, column) * pow2(8 * slices)
}

// The least count is the first one that suffices.
spec fn suffices(left: Matrix, right: Matrix, accuracy: Accuracy, slices: Int) -> Bool {
  every row in 0..left.rows {
    every column in 0..right.columns { suffices_at(left, right, accuracy, slices, row, column) }
  }
}

// Says that `entry` is within its allowance of the exact product's, apart from its rounding.
spec fn is_accurate(
  entry: F64,
  left: Matrix,
  right: Matrix,
  accuracy: Accuracy,
  row: Int,
  column: Int,
) -> Bool {
  opaque
  if exact_size(left, right, row, column, left.columns) == 0 { return exactly(entry) == 0 }

  error = error_of(entry, left, right, row, column)
  entry.is_finite()
    and (error - rounding_of(entry)) * pow2(1074) <= allowance(left, right, accuracy, row, column)
}

// Says that an entry isn't 0, but is smaller in size than the absolute part.
spec fn is_small(entry: F64, accuracy: Accuracy) -> Bool {
  0 < exactly(entry).abs() < exactly(accuracy.absolute).abs()
}

// Says that an entry has the bits that it came out with, or was small and is now 0, and not -0.
spec fn is_kept_or_cleared(entry: F64, computed: F64, accuracy: Accuracy) -> Bool {
  identical(entry, computed) or (identical(entry, 0.0) and is_small(computed, accuracy))
}

// Says that only small entries have changed, and that `error_bound` still has what they were.
spec fn Product.is_cleared_from(self, computed: Product, accuracy: Accuracy) -> Bool {
  identical(self, Product { ..computed, matrix: @matrix, uncleared: computed.matrix })
    and @matrix.rows == computed.matrix.rows
    and @matrix.columns == computed.matrix.columns
    and every row in 0..@matrix.rows {
      every column in 0..@matrix.columns {
        is_kept_or_cleared(@matrix.at(row, column), computed.matrix.at(row, column), accuracy)
      }
    }
}

// With the simulator as the device, the claims on an answer's entries have no condition.
fn multiply_simulated(left: Matrix, right: Matrix, slices: SliceCount) -> Product fails Refusal {
  claim if succeeds {
    every row in 0..left.rows {
      every column in 0..right.columns {
        is_within_bound(result.matrix.at(row, column), left, right, slices, row, column)
      }
    }
  }

  claim if fails :too_large(row, column) { is_first_too_large(left, right, slices, row, column) }

  with Accelerator = Simulator.new() { multiply(left, right, slices) }
}
