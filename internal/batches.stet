// Chooses a product's slice count from a *batch* of its rows and columns at a time. This is only to
// save memory: a short line's outline takes far more than the line, so a long, thin matrix can't be
// outlined all at once.

part of ozaki

import ./choosing { Count, Goal, has_a_term, is_covered, is_scarce, unit_of }
import ./outlines { Outline, exponent_of, zero_exponent }

// The most rows, and the most columns, in a batch.
const batch_size = 4096

// Returns the count that the neediest entry takes, or none if either matrix has a bad entry.
fn count_for_product(left: Matrix, right: Matrix, accuracy: Accuracy) -> Count? {
  proved require left.columns == right.rows

  claim (result is not none) == (left.is_finite() and right.is_finite())
  claim if result is some(slices) {
    is_fair(slices, left, right, accuracy, 0, left.rows, right.columns)
  }

  proof outlines.lines_are_all(left, :left)

  // Even with no rows, the right matrix has to be looked at.
  var slices: Count = 1
  for batch in 0..max(left.rows.ceil_div(batch_size), 1) {
    invariant outlines.are_finite(left, :left, 0, min(batch * batch_size, left.rows))
    invariant batch == 0 or right.is_finite()
    invariant is_fair(
      slices,
      left,
      right,
      accuracy,
      0,
      min(batch * batch_size, left.rows),
      right.columns,
    )

    top = batch * batch_size
    rows = try outlines.of(left, :left, top, min(top + batch_size, left.rows))
    slices = max(slices, try count_for_rows(left, right, accuracy, rows, top))
  }

  slices
}

// The same, for the rows from `top` on that have these outlines. It only looks for bad entries on
// the right.
fn count_for_rows(
  left: Matrix,
  right: Matrix,
  accuracy: Accuracy,
  rows: [Outline],
  top: Size,
) -> Count? {
  proved require left.columns == right.rows,
    top + rows.size <= left.rows,
    outlines.describe(rows, left, :left, top)

  claim (result is not none) == right.is_finite()
  claim if result is some(slices) {
    is_fair(slices, left, right, accuracy, top, top + rows.size, right.columns)
  }

  proof outlines.lines_are_all(right, :right)
  var slices: Count = 1
  for batch in 0..right.columns.ceil_div(batch_size) {
    invariant outlines.are_finite(right, :right, 0, min(batch * batch_size, right.columns))
    invariant is_fair(
      slices,
      left,
      right,
      accuracy,
      top,
      top + rows.size,
      min(batch * batch_size, right.columns),
    )

    first = batch * batch_size
    columns = try outlines.of(right, :right, first, min(first + batch_size, right.columns))
    count = choosing.slice_count(rows, columns, Goal.new(accuracy, left.columns))
    proof if left.is_finite() and right.is_finite() {
      batch_is_fair(Outlined { left, right, accuracy, rows, columns, top, first }, count)
    }

    slices = max(slices, count)
  }

  slices
}
