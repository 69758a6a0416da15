// Multiplying to an accuracy, and not by a slice count.

part of ozaki

// An entry's *allowance* is `relative` times the exact sum of its terms' sizes, plus `absolute`.
pub data Accuracy { relative: F64 = 1.0 / F64(1 << 53), absolute: F64 = 0.0 }
  where relative.is_finite()
    and absolute.is_finite()
    and relative >= 0.0
    and absolute >= 0.0
    and (relative > 0.0 or absolute > 0.0)

// Multiplies two matrices with the slice count that `quote` gives, unless that's over `limit`. Each
// entry is within its allowance of the exact product's, apart from its rounding to a double.
//
// With `clear_small`, an entry that comes out smaller in size than the absolute part is returned as
// 0, unless 0 would miss the accuracy.
pub fn multiply_within(
  left: Matrix,
  right: Matrix,
  accuracy: Accuracy = Accuracy {},
  limit: SliceCount = 32,
  clear_small: Bool = false,
) -> Product fails Refusal uses Accelerator {
  // Bad matrices are refused, whatever the limit is, and good ones only for the limit or for size.
  spec is_valid = left.columns == right.rows and left.is_finite() and right.is_finite()
  claim is_valid == (succeeds or fails :over_limit(_, _) or fails :too_large(_, _))

  // If the device's sums are right, every entry meets the accuracy.
  claim if succeeds {
    result.matrix.rows == left.rows and result.matrix.columns == right.columns
  }

  claim if succeeds and is_device_exact() {
    every row in 0..left.rows {
      every column in 0..right.columns {
        is_accurate(result.matrix.at(row, column), left, right, accuracy, row, column)
      }
    }
  }

  // The product is one call of `multiply`, for the quoted count, and that's within the limit.
  claim multiply.calls.size <= 1
  claim before multiply(_, _, count) {
    count <= limit and quote(left, right, accuracy) returned count
  }

  claim if succeeds { result.slices <= limit }
  claim if fails :over_limit(count, most) {
    most == limit and count > limit and quote(left, right, accuracy) returned count
  }

  // Clearing only changes small entries to 0, and only leaves one where 0 would miss the accuracy.
  claim if succeeds {
    last multiply returned computed
      and if clear_small {
        result.is_cleared_from(computed, accuracy)
      } else {
        identical(result, computed)
      }
  }

  claim if succeeds and clear_small {
    every row in 0..left.rows {
      every column in 0..right.columns {
        if is_small(result.matrix.at(row, column), accuracy) {
          not is_accurate(0.0, left, right, accuracy, row, column)
        }
      }
    }
  }

  // All of the device's work is in that call of `multiply`, with clearing on or off.
  claim never uses Accelerator except [multiply]

  // However it ends, the device does no more than the limit pays for, and nothing for most
  // refusals.
  claim 2 * depth_so_far() <= limit * (limit + 1) * left.columns
  claim succeeds or fails :too_large(_, _) or Accelerator.multiply never called

  slices = quote(left, right, accuracy)
  if slices > limit { fail :over_limit(slices, limit) }
  product = multiply(left, right, slices)
  proof if is_device_exact() {
    entries_are_accurate(product.matrix, left, right, accuracy, slices)
  }

  if clear_small { product.cleared(left, right, accuracy) } else { product }
}

// Returns the slice count that an accuracy takes. The *least count* is the first at which the
// bound's first part is within the allowance of every entry that has a nonzero term. This is that
// count, or one more.
pub fn quote(left: Matrix, right: Matrix, accuracy: Accuracy = Accuracy {}) -> SliceCount
    fails Refusal uses nothing {
  // It refuses just the matrices that `multiply` does, and in the same words.
  claim succeeds == (left.columns == right.rows and left.is_finite() and right.is_finite())
  claim succeeds or fails :mismatched(_, _) or fails :not_finite(_, _, _)
  claim (left.columns != right.rows) == fails :mismatched(_, _)
  claim if fails :mismatched(columns, rows) { columns == left.columns and rows == right.rows }
  claim if fails :not_finite(:left, row, column) { left.is_first_not_finite(row, column) }
  claim if fails :not_finite(:right, row, column) {
    left.is_finite() and right.is_first_not_finite(row, column)
  }

  // The count is enough, and none that's two or more under it is.
  claim if succeeds { suffices(left, right, accuracy, result) }
  claim if succeeds {
    every fewer in 1..result - 1 { not suffices(left, right, accuracy, fewer) }
  }

  // This last one isn't a promise to callers. It's for clearing's proof (proofs/slack.stet).
  claim if succeeds { has_slack_on_count(left, right, accuracy, result) }

  if left.columns != right.rows { fail :mismatched(left.columns, right.rows) }
  if count_for_product(left, right, accuracy) is some(slices) { return slices }
  fail if left.find_not_finite() is none {
    not_finite(right, :right)
  } else {
    not_finite(left, :left)
  }
}
