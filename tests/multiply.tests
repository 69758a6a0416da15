import ozaki { Accelerator, Matrix, Refusal, Simulator, max_depth, multiply }
import random
import ./exact { Spread }
import ./matrices { column, row }

with Accelerator = Simulator.new()

fn zeros(rows: Size, columns: Size) -> Matrix { Matrix.filled_by(rows, columns, (_, _) => 0.0) }

test "small whole numbers are multiplied exactly, in one call" {
  left = Matrix { rows: 2, columns: 3, entries: [1.0, 2.0, 3.0, 0.0, 0.0, 0.0] }
  right = Matrix { rows: 3, columns: 2, entries: [7.0, -8.0, 9.0, 1.0, 31.0, 2.0] }
  product = multiply(left, right)
  expect product.matrix == Matrix { rows: 2, columns: 2, entries: [118.0, 0.0, 0.0, 0.0] }
  expect product.row_exponents == [2, none] and product.column_exponents == [5, 4]
  expect Accelerator.calls == 1
}

test "a product tells its slice count, even if it needed fewer" {
  slices = each(1, 8, 33, Int.max_value())
  expect multiply(row([3.0]), column([5.0]), slices).slices == slices
  expect multiply(row([3.0]), column([5.0])).slices == 8
}

test "more slices find what cancellation would lose" {
  (left, right) = (row([1e30, 0.1, -1e30]), column([1.0, 1.0, 1.0]))
  expect multiply(left, right).matrix.entries == [0.0]
  expect multiply(left, right, slices: each(20, Int.max_value())).matrix.entries == [0.1]
}

type Side = Int where 0 <= it <= 3

test "with enough slices, the product is the exact one, rounded once" (
  rows: Side,
  depth: Side,
  columns: Side,
  spreads: (Spread, Spread),
  seed: Int,
) {
  set_time_limit(120s)
  var rng = random.new(seed)
  left = exact.awkward_matrix(edit rng, rows, depth, spreads.0)
  right = exact.awkward_matrix(edit rng, depth, columns, spreads.1)
  if exact.rounded_product(left, right) is some(expected) {
    expect multiply(left, right, slices: 525).matrix == expected
  } else {
    expect multiply(left, right, slices: 525) fails :too_large(_, _)
  }
}

test "a product of zeros, or of nothing, needs no device" {
  (rows, depth, columns) = (each(0, 2), each(0, 3), each(0, 1))
  right = Matrix.filled_by(depth, columns, (_, _) => 0.1)
  expect multiply(zeros(rows, depth), right).matrix == zeros(rows, columns)
  expect Accelerator.calls == 0
}

test "each slice costs one call, and half of the pairs are left out" {
  slices = each(1..=7)
  _ = multiply(row([0.1, 0.2, 0.3]), column([0.1, 0.7, 0.9]), slices)
  expect Accelerator.calls == slices
  expect Accelerator.byte_products == 3 * slices * (slices + 1) / 2
}

test "a sum that would overflow the device is broken up" {
  set_time_limit(120s)

  // The digits are 49 and -128, so the last level's sum is over 2^31.
  (entry, depth) = (0.7578125, 2 * max_depth + 1)
  entries = List.filled(depth, entry)
  expect multiply(row(entries), column(entries)).matrix.entries == [F64(depth) * entry * entry]
  expect Accelerator.calls == 3 + 5 + 3
}

test "with enough slices, a sum that's broken up is still the exact one, in every band" {
  set_time_limit(120s)
  var rng = random.new(1)
  left = exact.awkward_matrix(edit rng, 18, 4001, :mixed)
  right = exact.awkward_matrix(edit rng, 4001, 2, :mixed)
  expect multiply(left, right, slices: 99).matrix == exact.rounded_product(left, right)
  expect Accelerator.calls > 2 * 17 - 1  // Each side takes 17 slices.
}

test "an infinite or undefined entry is refused before the device is called" {
  bad = each(F64.infinity(), -F64.infinity(), F64.nan())
  matrix = Matrix { rows: 2, columns: 3, entries: [1.0, 2.0, 3.0, 4.0, 5.0, bad] }
  expect multiply(matrix, zeros(3, each(0, 1))) fails :not_finite(:left, 1, 2)
  expect multiply(row([1.0, 1.0]), matrix) fails :not_finite(:right, 1, 2)
  expect Accelerator.calls == 0
}

type Place = Int where 0 <= it < 37 * 37

test "the first bad entry is found anywhere in a larger matrix" (places: (Place, Place)) {
  good = Matrix.filled_by(37, 37, (_, _) => F64.max_value())
  var bad = copy good
  bad.entries[places.0] = F64.nan()
  bad.entries[places.1] = -F64.infinity()
  first = min(places.0, places.1)
  (i, j) = (first / 37, first % 37)
  expect multiply(bad, each(good, bad)) fails :not_finite(:left, i, j)
  expect multiply(good, bad) fails :not_finite(:right, i, j)
  expect Accelerator.calls == 0
}

test "an entry that's too large is found anywhere in a larger product" (place: Place) {
  (i, j) = (place / 37, place % 37)
  left = Matrix.filled_by(37, 1, (at, _) => if at == i { 1e200 } else { 1.0 })
  right = Matrix.filled_by(1, 37, (_, at) => if at == j { 1e200 } else { 1.0 })
  expect multiply(left, right, slices: 2) fails :too_large(i, j)
}

test "sizes that don't match are refused" {
  expect multiply(zeros(2, 3), zeros(2, 3)) fails :mismatched(3, 2)
}

test "a product that's too large is refused, but its terms may be" {
  expect multiply(row([1e200]), row([1.0, 1e200])) fails :too_large(0, 1)
  expect multiply(row([1e200, 1e200]), column([1e200, -1e200]), 14).matrix.entries == [0.0]
}

test "the largest double times 1 is too large with six slices, and is itself with seven" {
  (left, right) = (row([F64.max_value()]), column([1.0]))
  expect multiply(left, right, slices: 6) fails :too_large(0, 0)
  expect multiply(left, right, slices: 7).matrix.entries == [F64.max_value()]
}

test "an entry that's too large isn't refused if it comes out as 0, but its bound is infinite" {
  product = multiply(row([1e300, 1e200]), column([0.0, 1e200]), slices: 8)
  expect product.matrix.entries == [0.0] and product.error_bound(0, 0) == F64.infinity()
}

test "a negative entry that rounds to zero is 0, and not -0" {
  product = multiply(row([-1e-200]), column([1e-200]), slices: 8)
  expect product.matrix.at(0, 0).bits() == 0 and product.error_bound(0, 0) == 1e-323
}

test "a refusal says where the trouble is" {
  expect "{Refusal.mismatched(3, 2)}" == "the left matrix has 3 columns, but the right has 2 rows"
  expect "{Refusal.not_finite(:left, 1, 2)}"
    == "entry (1, 2) of the left matrix is infinite or undefined"
  expect "{Refusal.too_large(0, 1)}" == "entry (0, 1) of the product is too large for a double"
}
