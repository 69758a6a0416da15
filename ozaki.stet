// Multiplies matrices of doubles on an accelerator that can only multiply bytes.
//
//     with Accelerator = Simulator.new() {
//       product = ozaki.multiply(left, right, slices: 8)
//       Console.print("{product.matrix.at(0, 0)} +/- {product.error_bound(0, 0)}")
//     }
//
// `multiply_within` takes the accuracy that's wanted, and chooses the slice count itself.

pub module

part matrix
part accelerator
part accuracy
part bound
part internal/batches
part internal/clearing
part internal/device_work
part proofs/accuracy
part proofs/clearing
part proofs/product
part proofs/slack

import ./internal/arithmetic { pow2_step }
import ./internal/doubles { Parts, exactly, parts_of, size_bits }
import ./internal/levels { Factor, kept, level_sum, pair_sum }
import ./internal/rounding { is_nearest }
import ./internal/scales
import ./internal/setup { Setup }
import ./internal/slicing { Slices, first_slice_bits }
import ./internal/totals { Pair, Totals, exponent_at }
import ./internal/truncation { tight_quarters }

// Each slice adds eight bits of accuracy.
pub type SliceCount = Int where it >= 1

pub type Side = left | right

pub type Refusal =
  | mismatched(left_columns: Size, right_rows: Size)
  | not_finite(side: Side, row: Int, column: Int)
  | too_large(row: Int, column: Int)
  | over_limit(slices: SliceCount, limit: SliceCount)

pub Refusal is Shown {
  fn text(self) -> Text {
    match self {
      :mismatched(columns, rows) =>
        "the left matrix has {columns} columns, but the right has {rows} rows"
      :not_finite(side, row, column) =>
        "entry ({row}, {column}) of the {side.name} matrix is infinite or undefined"
      :too_large(row, column) => "entry ({row}, {column}) of the product is too large for a double"
      :over_limit(slices, limit) => "that accuracy takes {slices} slices, but the limit is {limit}"
    }
  }
}

// A row's or a column's scale is 2^exponent, the least power of two that's above all of its entries
// in size. One that has only zeros has no exponent.
pub type Product {
  pub readonly matrix: Matrix,
  pub readonly row_exponents: List<Int?>,
  pub readonly column_exponents: List<Int?>,
  depth: Size,
  pub readonly slices: SliceCount,

  // The matrix as it came out, if its small entries were then cleared.
  uncleared: Matrix? = none,
}

// Returns how far an entry can be from the exact product's. With s slices, sums of k terms, and
// scales R and C, that's
//
//     5 s k R C / 256^s  +  |entry| / 2^53  +  2^-1074
//
// The first part is for slicing, as internal/truncation.stet explains. The last two are for
// rounding the entry to a double.
//
// A cleared entry has the bound that it came out with, plus the size of what was cleared.
pub fn Product.error_bound(self, row: Int, column: Int) -> F64 {
  require 0 <= row < @matrix.rows, 0 <= column < @matrix.columns

  row_exponent = @row_exponents[row] else return 0.0
  column_exponent = @column_exponents[column] else return 0.0

  // By 1,000 slices the first part is far too small for a double, whatever the scales are.
  slices = min(@slices, 1000)
  truncation = (5.0 * F64(slices) * F64(@depth)).ldexp(row_exponent + column_exponent - 8 * slices)
  entry = @matrix.at(row, column)
  computed = if @uncleared is some(matrix) { matrix.at(row, column) } else { entry }
  rounding = computed.abs().ldexp(-53)

  // One step up covers any rounding down of the sum, and of a part that's subnormal. The second
  // stands for 2^-1074, which an addition could round away.
  bound = (truncation + rounding).nextafter(F64.infinity()).nextafter(F64.infinity())
  if entry == computed { bound } else { (bound + computed.abs()).nextafter(F64.infinity()) }
}

// Multiplies two matrices, using at most slices * (slices + 1) / 2 products of slices.
pub fn multiply(left: Matrix, right: Matrix, slices: SliceCount = 8) -> Product fails Refusal
    uses Accelerator {
  // Bad input is refused before the device does any work, and nothing else is, unless it overflows.
  spec is_valid = left.columns == right.rows and left.is_finite() and right.is_finite()
  claim is_valid == (succeeds or fails :too_large(_, _))
  claim if not is_valid { Accelerator.multiply never called }
  claim (left.columns != right.rows) == fails :mismatched(_, _)
  claim never (fails :over_limit(_, _))

  // A refusal names the sizes, or else the first bad entry of the first matrix that has one.
  claim if fails :mismatched(columns, rows) { columns == left.columns and rows == right.rows }
  claim if fails :not_finite(:left, row, column) { left.is_first_not_finite(row, column) }
  claim if fails :not_finite(:right, row, column) {
    left.is_finite() and right.is_first_not_finite(row, column)
  }

  // `error_bound` is given the input's own scales, depth and slice count, and nothing's cleared.
  claim if succeeds { result.uncleared is none }
  claim if succeeds { result.depth == left.columns and result.slices == slices }
  claim if succeeds {
    left.has_scales(:left, result.row_exponents)
      and right.has_scales(:right, result.column_exponents)
  }

  claim if succeeds {
    result.matrix.rows == left.rows and result.matrix.columns == right.columns
  }

  claim if succeeds { result.matrix.is_finite() }

  // If the device's sums are right, each entry is within the bound that's stated above
  // `error_bound`, and a product is only refused as too large for an entry that may be.
  claim if succeeds and is_device_exact() {
    every row in 0..left.rows {
      every column in 0..right.columns {
        is_within_bound(result.matrix.at(row, column), left, right, slices, row, column)
      }
    }
  }

  claim if fails :too_large(row, column) and is_device_exact() {
    is_first_too_large(left, right, slices, row, column)
  }

  // No sum is long enough to overflow, whatever its bytes are.
  claim before Accelerator.multiply(shape, _, _, _) { shape.depth * 128 * 128 < 1 << 31 }

  // The device does no more than the caller chose to pay for.
  claim before Accelerator.multiply(shape, _, _, _) {
    shape.rows == left.rows and shape.columns == right.columns
  }

  claim 2 * depth_so_far() <= slices * (slices + 1) * left.columns
  claim if slices * left.columns <= 65_536 { Accelerator.multiply.calls.size <= slices }

  // This last one isn't a promise to callers. It's for clearing's proof (proofs/slack.stet).
  claim if succeeds and is_device_exact() { has_slack_on_bound(result.matrix, left, right, slices) }

  if left.columns != right.rows { fail :mismatched(left.columns, right.rows) }
  rows = scales.of_rows(left) else fail not_finite(left, :left)
  columns = scales.of_columns(right) else fail not_finite(right, :right)

  var lists = Setup.new(left, rows, right, columns, slices)
  spec left_side = Sliced { matrix: left, scales: rows, slices: lists.left }
  spec right_side = Sliced { matrix: right, scales: columns, slices: lists.right }
  var pair = take lists.pair, totals = Totals.new(take lists.entries, left.rows, right.columns)
  shape = Shape { rows: left.rows, columns: right.columns, depth: left.columns }
  multiply_slices(lists.left, lists.right, shape, slices, edit pair, edit totals)

  // The last pair's low sums are those of level 1, whose weight is 2^-8.
  spec sums = totals
  row_exponents = rows.lowered_by(first_slice_bits + 8)
  column_exponents = columns.lowered_by(first_slice_bits)
  (entries, are_finite) = totals.round(pair, row_exponents, column_exponents)
  matrix = Matrix { rows: left.rows, columns: right.columns, entries }
  proof if is_device_exact() {
    entries_are_within_bound(
      matrix, left_side, right_side, shape, slices, sums, pair, row_exponents, column_exponents,
    )
  }

  if not are_finite and matrix.find_not_finite() is some((row, column)) {
    proof if is_device_exact() { finds_too_large(matrix, left, right, slices, row, column) }
    fail :too_large(row, column)
  }

  Product {
    matrix,
    row_exponents: rows.exponents,
    column_exponents: columns.exponents,
    depth: left.columns,
    slices,
  }
}

fn not_finite(matrix: Matrix, side: Side) -> Refusal {
  claim result is :not_finite(named, row, column)
    and named == side
    and matrix.is_first_not_finite(row, column)

  (row, column) = matrix.find_not_finite() else panic("every entry is finite")
  :not_finite(side, row, column)
}
