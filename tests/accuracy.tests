import ozaki {
  Accelerator, Accuracy, Matrix, Product, Refusal, Simulator, multiply, multiply_within, quote,
}
import random
import ./exact { Spread }
import ./least
import ./matrices { column, row }

with Accelerator = Simulator.new()

fn expect_accurate(left: Matrix, right: Matrix, accuracy: Accuracy, product: Product) {
  for i in 0..left.rows {
    for j in 0..right.columns {
      expect least.is_met(product.matrix.at(i, j), left, right, accuracy, i, j)
    }
  }
}

type Side = Int where 0 <= it <= 4

test "every entry meets the accuracy, and all is as if the quoted count were asked for" (
  rows: Side,
  depth: Side,
  columns: Side,
  spreads: (Spread, Spread),
  seed: Int,
) {
  set_time_limit(120s)
  var rng = random.new(seed)
  terms = depth * each(1, 40)
  left = exact.awkward_matrix(edit rng, rows, terms, spreads.0)
  right = exact.awkward_matrix(edit rng, terms, columns, spreads.1)
  accuracy = least.any_accuracy(edit rng)
  slices = quote(left, right, accuracy)
  if slices > 1 {
    limit = slices - 1
    expect multiply_within(left, right, accuracy, limit) fails :over_limit(slices, limit)
    expect Accelerator.calls == 0
  }

  expected = multiply(left, right, slices) catch :too_large(i, j) {
    expect multiply_within(left, right, accuracy, slices) fails :too_large(i, j)
    return
  }

  (calls, byte_products) = (Accelerator.calls, Accelerator.byte_products)
  product = multiply_within(left, right, accuracy, slices)
  expect Accelerator.calls == 2 * calls and Accelerator.byte_products == 2 * byte_products
  expect product.slices == slices and product.matrix == expected.matrix
  for i in 0..rows {
    for j in 0..columns {
      expect product.error_bound(i, j) == expected.error_bound(i, j)
    }
  }

  expect_accurate(left, right, accuracy, product)
}

test "an accuracy finds what eight slices lose, if the limit allows" {
  (left, right) = (row([1e10, 1e-10]), column([1e-10, 1e10]))
  slices = quote(left, right)
  expect slices is 16 | 17
  expect multiply_within(left, right, limit: 15) fails :over_limit(slices, 15)
  expect Accelerator.calls == 0
  product = multiply_within(left, right)
  expect product.matrix.entries == [2.0] and product.slices == slices
  expect multiply_within(left, right, limit: slices).matrix.entries == [2.0]
  expect multiply(left, right, 8).matrix.entries == [0.0]
}

test "a looser accuracy takes fewer calls" {
  left = Matrix { rows: 2, columns: 2, entries: [0.1, 0.2, 0.3, 0.4] }
  right = Matrix.filled_by(2, 3, (i, j) => 1.0 / F64(1 + i + j))
  product = multiply_within(left, right, Accuracy { relative: 1e-6 })
  expect [(4, 0.20000000033178367), (5, 0.2000000000017792)].has(
    (product.slices, product.matrix.at(1, 2))
  )
  expect Accelerator.calls == product.slices
}

test "a decaying matrix keeps its far corner, unless an absolute part lets it go" {
  set_time_limit(300s)
  matrix = Matrix.filled_by(100, 100, (i, j) => 1.0.ldexp(-(i - j).abs()))
  fine = multiply_within(matrix, matrix)
  expect fine.slices is 21 | 22 and fine.matrix.at(0, 99) == 100.0.ldexp(-99)
  coarse = multiply_within(matrix, matrix, Accuracy { absolute: 1e-10 })
  expect coarse.slices is 6 | 7 and coarse.matrix.at(0, 99) == 0.0
}

test "a ring's entries that have no terms need no slices" {
  ring = Matrix.filled_by(6, 6, (i, j) => if (i - j).abs() is 1 | 5 { -2.7 } else { 0.0 })
  product = multiply_within(ring, ring)
  expect product.slices is 8 | 9
  expect product.matrix.entries[..4] == [14.580000000000002, 0.0, 7.290000000000001, 0.0]
}

test "a fast decay takes more than the default limit" {
  set_time_limit(120s)
  matrix = Matrix.filled_by(30, 30, (i, j) => 1.0.ldexp(-(i - j) * (i - j)))
  slices = quote(matrix, matrix)
  expect slices is 62 | 63
  expect multiply_within(matrix, matrix) fails :over_limit(slices, 32)
  expect Accelerator.calls == 0
  expect multiply_within(matrix, matrix, limit: 63).matrix.at(0, 29) == 3.924917790761804e-127
  expect "{Refusal.over_limit(62, 32)}" == "that accuracy takes 62 slices, but the limit is 32"
}

test "a term that's too large for a double is quoted for, and then refused" {
  (left, right) = (row([1e300, 1e200]), column([0.0, 1e200]))
  slices = quote(left, right)
  expect slices is 50 | 51
  expect multiply_within(left, right) fails :over_limit(slices, 32)
  expect multiply_within(left, right, limit: 100) fails :too_large(0, 0)
}

test "a product with no nonzero term is exactly 0" {
  product = multiply_within(row([1e300, 0.0]), column([0.0, 1e300]))
  expect product.matrix.entries == [0.0] and product.slices is 1 | 2
  empty = multiply_within(
    Matrix { rows: 2, columns: 0, entries: [] },
    Matrix { rows: 0, columns: 3, entries: [] },
  )
  expect empty.matrix.entries == List.filled(6, 0.0) and empty.slices is 1 | 2
}

test "bad matrices are refused before the limit is looked at" {
  (left, right) = (row([1e10, 1e-10]), column([1e-10, F64.infinity()]))
  expect multiply_within(left, right, limit: 1) fails :not_finite(:right, 1, 0)
  expect quote(left, right) fails :not_finite(:right, 1, 0)
  expect multiply_within(left, left, limit: 1) fails :mismatched(2, 1)
  expect Accelerator.calls == 0
}
