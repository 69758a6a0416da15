import big { Integer }
import ozaki { Accelerator, Matrix, Product, Simulator, multiply }
import random
import ./exact { Spread }

with Accelerator = Simulator.new()

// The README's formula, times 2^(2148 + 8 * slices) so that it's a whole number.
fn stated_bound(
  left: Matrix,
  right: Matrix,
  slices: Int,
  row: Int,
  column: Int,
  entry: F64,
) -> Integer {
  r = exact.scale_exponent(exact.row_of(left, row)) else return Integer.from_int(0)
  c = exact.scale_exponent(exact.column_of(right, column)) else return Integer.from_int(0)
  rounding = exact.whole(entry).abs().shl(1074 - 53).add(Integer.from_int(1).shl(1074))
  Integer.from_int(5 * slices * left.columns).shl(r + c + 2148).add(rounding.shl(8 * slices))
}

// Checks each entry against the stated bound, and that `error_bound` reports that bound, rounded
// up.
fn expect_within_bound(left: Matrix, right: Matrix, slices: Int, product: Product) {
  expect product.matrix.rows == left.rows and product.matrix.columns == right.columns
  for row in 0..left.rows {
    for column in 0..right.columns {
      entry = product.matrix.at(row, column)
      error = exact.whole(entry).shl(1074).sub(exact.product_entry(left, right, row, column)).abs()
      stated = stated_bound(left, right, slices, row, column, entry)
      expect error.shl(8 * slices).compare(stated) <= 0

      reported = product.error_bound(row, column)
      if stated.divide_to_float(Integer.from_int(1).shl(2148 + 8 * slices)) is some(nearest) {
        expect (reported - nearest).abs() <= nearest * 1e-15 + 1e-323
        expect stated.compare(exact.whole(reported).shl(1074 + 8 * slices)) <= 0
      } else {
        expect reported == F64.infinity()
      }
    }
  }
}

type Side = Int where 1 <= it <= 4
type Few = Int where 1 <= it <= 12

test "every entry is within its bound" (
  rows: Side,
  depth: Side,
  columns: Side,
  few: Few,
  seed: Int,
) {
  set_time_limit(120s)

  // None of these pairs can overflow.
  spreads: (Spread, Spread) = each(
    (:even, :even),
    (:mixed, :mixed),
    (:wide, :wide),
    (:even, :subnormal),
    (:huge, :subnormal),
    (:near_underflow, :near_underflow),
    (:near_underflow, :anything),
  )

  var rng = random.new(seed)
  left = exact.awkward_matrix(edit rng, rows, depth, spreads.0)
  right = exact.awkward_matrix(edit rng, depth, columns, spreads.1)
  for slices in [few, 3 * few] {
    expect_within_bound(left, right, slices, multiply(left, right, slices))
  }
}

type Depth = Int where 5 <= it <= 600

test "every entry that's a long sum is within its bound" (depth: Depth, few: Few, seed: Int) {
  set_time_limit(120s)
  spreads: (Spread, Spread) = each((:even, :even), (:mixed, :even), (:near_underflow, :anything))
  var rng = random.new(seed)
  left = exact.awkward_matrix(edit rng, 2, depth, spreads.0)
  right = exact.awkward_matrix(edit rng, depth, 2, spreads.1)
  expect_within_bound(left, right, few, multiply(left, right, few))
}

test "every entry of a product that spans several of the kernel's tiles is within its bound" {
  set_time_limit(120s)
  var rng = random.new(1)
  left = exact.awkward_matrix(edit rng, 35, 7, :mixed)
  right = exact.awkward_matrix(edit rng, 7, 18, :mixed)
  expect_within_bound(left, right, 8, multiply(left, right))
}

test "the worst digits come close to the bound, and stay within it" {
  // The digits are 64, -128, -128, ..., so all that's left out has the same sign.
  entry = F64(0x40_0000_0000_0000 - 0x8080_8080_8080).ldexp(-54)
  slices = each(1..=6)
  matrix = Matrix { rows: 1, columns: 1, entries: [entry] }
  product = multiply(matrix, matrix, slices)
  expect_within_bound(matrix, matrix, slices, product)
  expect (product.matrix.at(0, 0) - entry * entry).abs() > product.error_bound(0, 0) / 2.0
}

test "a long sum of the worst digits comes close to the bound, and stays within it" {
  set_time_limit(120s)
  entry = F64(0x40_0000_0000_0000 - 0x8080_8080_8080).ldexp(-54)
  (depth, slices) = each((1000, 1), (1000, 3), (14_000, 5))  // The last is broken up.
  left = Matrix.filled_by(1, depth, (_, _) => entry)
  product = multiply(left, left.transposed(), slices)
  expect_within_bound(left, left.transposed(), slices, product)
  error = product.matrix.at(0, 0) - F64(depth) * entry * entry
  expect error.abs() > product.error_bound(0, 0) / 2.0
}

test "the bound is infinite if the scales make it too large for a double" {
  left = Matrix { rows: 1, columns: 2, entries: [1e300, 0.0] }
  right = Matrix { rows: 2, columns: 1, entries: [0.0, 1e300] }
  expect_within_bound(left, right, 8, multiply(left, right))
  expect multiply(left, right).error_bound(0, 0) == F64.infinity()
  expect multiply(left, right, Int.max_value()).error_bound(0, 0) == 1e-323
}

test "the bound is rounded up wherever its parts are near the smallest double" (
  depth: Side,
  seed: Int,
) {
  set_time_limit(120s)

  // Each row's entries are twice the size of the last's, and the bound's second part goes from
  // under the smallest double to well over the smallest normal one.
  var rng = random.new(seed)
  left = Matrix.filled_by(64, depth, (row, _) => rng.float().ldexp(row - 1024))
  right = Matrix.filled_by(depth, 2, (_, _) => rng.float())
  for slices in [6, 7, 8, 13, 14, 15] {
    expect_within_bound(left, right, slices, multiply(left, right, slices))
  }
}

test "the bound is rounded up even if each of its parts rounds down" {
  // In units of 2^-1074 the parts are 13.125, 2^53 and 1, and doubles of that size are 2 apart.
  left = Matrix { rows: 1, columns: 3, entries: [1.0.ldexp(-484), 0.0, 0.0] }
  bound = multiply(left, left.transposed(), 14).error_bound(0, 0)
  expect bound >= F64((1 << 53) + 16).ldexp(-1074)
}

test "transposing a product changes no bit of it" (few: Few, seed: Int) {
  var rng = random.new(seed)
  left = exact.awkward_matrix(edit rng, 2, 3, :mixed)
  right = exact.awkward_matrix(edit rng, 3, 4, :even)
  expect multiply(left, right, few).matrix.transposed()
    == multiply(right.transposed(), left.transposed(), few).matrix
}
