// Two ways in which `multiply` and `quote` beat their promises in bound.stet. Neither is
// promised to callers. Clearing's proof needs them, to settle most small entries without reading
// their terms.

part of ozaki

// The first is that a finite entry's error is within a *tight* bound, which has 4.25 in
// place of the stated bound's 5. So even where the stated bound uses up the whole absolute part,
// there's room left to clear a small enough entry.
spec fn is_within_tight_bound(
  entry: F64,
  left: Matrix,
  right: Matrix,
  slices: Int,
  row: Int,
  column: Int,
) -> Bool {
  opaque
  scales = left.scale(:left, row) * right.scale(:right, column)
  4 * error_of(entry, left, right, row, column) * pow2(8 * slices)
    <= tight_quarters * slices * left.columns * scales + 4 * rounding_of(entry) * pow2(8 * slices)
}

spec fn has_slack_on_bound(product: Matrix, left: Matrix, right: Matrix, slices: Int) -> Bool {
  every row in 0..left.rows {
    every column in 0..right.columns {
      is_within_tight_bound(product.term(:left, row, column), left, right, slices, row, column)
    }
  }
}

// The second is that a quoted count would suffice even with just the larger of an allowance's two
// parts. So where the bound's first part is over the absolute part, the relative part covers it
// alone, and all of the absolute part is left for clearing.
spec fn larger_part_suffices_at(
  left: Matrix,
  right: Matrix,
  accuracy: Accuracy,
  slices: Int,
  row: Int,
  column: Int,
) -> Bool {
  opaque
  scales = left.scale(:left, row) * right.scale(:right, column) * pow2(1074)
  exact_size(left, right, row, column, left.columns) == 0
    or 5 * slices * left.columns * scales
      <= larger_part(left, right, accuracy, row, column) * pow2(8 * slices)
}

spec fn larger_part(left: Matrix, right: Matrix, accuracy: Accuracy, row: Int, column: Int) -> Int {
  max(
    exactly(accuracy.relative).abs() * exact_size(left, right, row, column, left.columns),
    exactly(accuracy.absolute).abs() * pow2(2148),
  )
}

spec fn has_slack_on_count(left: Matrix, right: Matrix, accuracy: Accuracy, slices: Int) -> Bool {
  every row in 0..left.rows {
    every column in 0..right.columns {
      larger_part_suffices_at(left, right, accuracy, slices, row, column)
    }
  }
}
