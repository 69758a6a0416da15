// Compares quotes with the least count. Nothing here has a device.

import ozaki { Accuracy, Matrix, quote }
import random
import ./exact { Spread }
import ./least
import ./matrices { column, row }

fn expect_fair(left: Matrix, right: Matrix, accuracy: Accuracy) {
  (quoted, fewest) = (quote(left, right, accuracy), least.count(left, right, accuracy))
  expect fewest <= quoted <= fewest + 1
  expect quote(right.transposed(), left.transposed(), accuracy) == quoted
}

// A slice is eight bits, so one of these accuracies is near each edge of the least count's range.
// Rounding down to a power of two costs half of them nothing, and the rest all that it can.
fn expect_fair_at_every_bit(left: Matrix, right: Matrix) {
  for bits in 50..58 {
    for fraction in [1.0, 1.999] {
      expect_fair(left, right, Accuracy { relative: fraction.ldexp(-bits) })
    }
  }
}

type Side = Int where 0 <= it <= 4
type Depth = Int where 1 <= it <= 700

test "a quote is the least count or one more, and is the same for the transposes" (
  rows: Side,
  depth: Side,
  columns: Side,
  spreads: (Spread, Spread),
  seed: Int,
) {
  set_time_limit(120s)
  var rng = random.new(seed)
  left = exact.awkward_matrix(edit rng, rows, depth, spreads.0)
  right = exact.awkward_matrix(edit rng, depth, columns, spreads.1)
  expect_fair(left, right, least.any_accuracy(edit rng))
}

test "a quote for long sums, dense or mostly zero, is the least count or one more" (
  depth: Depth,
  spreads: (Spread, Spread),
  seed: Int,
) {
  set_time_limit(120s)
  var rng = random.new(seed)
  var left = exact.awkward_matrix(edit rng, 2, depth, spreads.0)
  right = exact.awkward_matrix(edit rng, depth, 2, spreads.1)
  zeros = each(0.0, 0.99)
  for edit entry in left.entries {
    if rng.chance(zeros) { entry = -0.0 }
  }

  expect_fair(left, right, least.any_accuracy(edit rng))
}

test "a quote for any doubles is the least count or one more, unless they're refused" (
  entries: [F64; 12],
  parts: (F64, F64),
) {
  set_time_limit(120s)
  left = Matrix { rows: 2, columns: 3, entries: entries[..6] }
  right = Matrix { rows: 3, columns: 2, entries: entries[6..] }
  (relative, absolute) = (parts.0.abs(), parts.1.abs())
  if not entries.all(entry => entry.is_finite()) {
    expect quote(left, right) fails :not_finite(_, _, _)
  } else if relative.is_finite() and absolute.is_finite() and relative + absolute > 0.0 {
    expect_fair(left, right, Accuracy { relative, absolute })
  }
}

test "a quote counts many small terms, wherever they are and whatever is beside them" {
  set_time_limit(120s)

  // The first two steps set the scales and add nothing. Then one term in 128 is larger.
  (size, first, drop) = (each(1.0, 1.999), each(2, 384), each(0, 5, 9))
  left = Matrix.filled_by(1, 640, (_, t) => {
    if t == 0 {
      1e6
    } else if t < first {
      0.0
    } else if t % 128 == 5 {
      size
    } else {
      size.ldexp(-drop)
    }
  })

  right =
    Matrix.filled_by(640, 1, (t, _) => if t == 0 { 0.0 } else if t == 1 { 1e6 } else { -size })
  expect_fair_at_every_bit(left, right)
}

type Place = Int where 0 <= it < 37

test "one entry that needs more slices is found anywhere in a dense product" (i: Place, j: Place) {
  left = Matrix.filled_by(37, 2, (at, t) => if at == i and t == 0 { 1e-20 } else { 1.0 })
  right = Matrix.filled_by(2, 37, (t, at) => if at == j and t == 1 { 1e-20 } else { 1.0 })
  expect quote(left, right) is 17 | 18
}

test "settling a row at a time gives the count of its neediest entry" (seed: Int) {
  set_time_limit(120s)
  var rng = random.new(seed)
  left = Matrix.filled_by(18, 9, (_, _) => rng.normal())
  right = Matrix.filled_by(9, 3, (_, _) => rng.normal())
  accuracy = Accuracy { relative: 1.0.ldexp(-rng.below(60)) }
  alone = List.filled_by(18 * 3, at => {
    quote(row(exact.row_of(left, at / 3)), column(exact.column_of(right, at % 3)), accuracy)
  })

  expect alone.max() == quote(left, right, accuracy)
}

test "a quote has no limit, even for the smallest term under the largest scales" {
  left = row([F64.max_value(), 0.0, 5e-324])
  right = column([0.0, F64.max_value(), 5e-324])
  expect quote(left, right, Accuracy { relative: 5e-324 }) is 661 | 662
  part = each(5e-324, F64.max_value())
  expect_fair(left, right, Accuracy { relative: part })
  expect_fair(left, right, Accuracy { relative: -0.0, absolute: part })
}

test "a quote refuses bad matrices as a product does" {
  good = Matrix.filled_by(3, 3, (_, _) => 0.0)
  entry = each(F64.infinity(), -F64.infinity(), F64.nan())
  bad = Matrix.filled_by(3, 3, (i, j) => if i + j == 3 { entry } else { F64.max_value() })
  expect quote(bad, Matrix.filled_by(2, 3, (_, _) => entry)) fails :mismatched(3, 2)
  expect quote(bad, each(good, bad, Matrix { rows: 3, columns: 0, entries: [] })) fails :not_finite(
    :left,
    1,
    2,
  )
  expect quote(good, bad) fails :not_finite(:right, 1, 2)
}

// Only 4,096 rows and columns are outlined at a time.
test "a long, thin product's neediest entry is found wherever it is" {
  set_time_limit(120s)
  at = each(0, 4095, 4096, 8192)
  long = Matrix.filled_by(8193, 2, (i, t) => if i == at and t == 0 { 1e-20 } else { 1.0 })
  short = column([1.0, 1e-20])
  expect quote(long, short) is 17 | 18
  expect quote(short.transposed(), long.transposed()) == quote(long, short)
}

test "a quote finds the neediest entry when it's past the first 4,096 rows and columns" {
  set_time_limit(120s)
  var left = Matrix.filled_by(4097, 2, (_, _) => 1.0), right = left.transposed()
  expect quote(left, right) == 8

  left.entries[4096 * left.columns] = 1e-20
  right.entries[right.columns + 4096] = 1e-20
  expect quote(left, right) == 17
}

test "a quote names a long, thin product's first bad entry, in the left matrix before the right" {
  set_time_limit(120s)
  long = Matrix.filled_by(4097, 1, (i, _) => if i == 4096 { F64.nan() } else { 1.0 })
  short = Matrix.filled_by(1, each(0, 1), (_, _) => F64.nan())
  expect quote(long, short) fails :not_finite(:left, 4096, 0)
  good = Matrix.filled_by(each(0, 1), 1, (_, _) => 1.0)
  expect quote(good, long.transposed()) fails :not_finite(:right, 0, 4096)
}

test "a wide, graded product has the count of its neediest entry" (depth: Depth, seed: Int) {
  set_time_limit(120s)
  var rng = random.new(seed)
  (bits, columns) = (rng.below(20), 60 + rng.below(10))
  left = Matrix.filled_by(3, depth, (_, t) => rng.normal().ldexp(bits * t / depth))
  right = Matrix.filled_by(depth, columns, (_, _) => 1.0.ldexp(rng.below(6)))
  accuracy = Accuracy { relative: 1.0.ldexp(-rng.below(60)) }
  alone = List.filled_by(columns, j => quote(left, column(exact.column_of(right, j)), accuracy))
  expect alone.max() == quote(left, right, accuracy)
  expect alone.max() == quote(right.transposed(), left.transposed(), accuracy)
}
