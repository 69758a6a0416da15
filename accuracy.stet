// Multiplying to an accuracy, and not by a slice count.

part of ozaki

import ./internal/choosing
import ./internal/outlines

// An entry's *allowance* is `relative` times the exact sum of its terms' sizes, plus `absolute`.
pub data Accuracy { relative: F64 = 1.0 / F64(1 << 53), absolute: F64 = 0.0 }
  where relative.is_finite()
    and absolute.is_finite()
    and relative >= 0.0
    and absolute >= 0.0
    and (relative > 0.0 or absolute > 0.0)

// Multiplies two matrices with the slice count that `quote` gives, unless that's over `limit`. Each
// entry is within its allowance of the exact product's, apart from its rounding to a double.
pub fn multiply_within(
  left: Matrix,
  right: Matrix,
  accuracy: Accuracy = Accuracy {},
  limit: SliceCount = 32,
) -> Product fails Refusal uses Accelerator {
  // The product is one call of `multiply`, for the quoted count, and that's within the limit.
  claim multiply.calls.size <= 1
  claim before multiply(_, _, count) {
    count <= limit and quote(left, right, accuracy) returned count
  }

  claim if succeeds { result.slices <= limit }
  claim if fails :over_limit(count, most) {
    most == limit and count > limit and quote(left, right, accuracy) returned count
  }

  // However it ends, the device does no more than the limit pays for, and nothing for most
  // refusals.
  claim 2 * depth_so_far() <= limit * (limit + 1) * left.columns
  claim succeeds or fails :too_large(_, _) or Accelerator.multiply never called

  slices = quote(left, right, accuracy)
  if slices > limit { fail :over_limit(slices, limit) }
  multiply(left, right, slices)
}

// Returns the slice count that an accuracy takes. The *least count* is the first at which the
// bound's first part is within the allowance of every entry that has a nonzero term. This is that
// count, or one more.
pub fn quote(left: Matrix, right: Matrix, accuracy: Accuracy = Accuracy {}) -> SliceCount
    fails Refusal uses nothing {
  if left.columns != right.rows { fail :mismatched(left.columns, right.rows) }
  rows = outlines.of(left, :left) else fail not_finite(left, :left)
  columns = outlines.of(right, :right) else fail not_finite(right, :right)
  choosing.slice_count(rows, columns, left.columns, accuracy)
}
