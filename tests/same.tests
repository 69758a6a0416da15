// Compares the package with the plain version, bit for bit.

import ozaki { Accelerator, Matrix, Simulator, multiply }
import random
import ../demo/molecule { flake }
import ./exact { Spread }
import ./plain

fn expect_same(left: Matrix, right: Matrix, slices: Int) {
  expected = plain.multiply(left, right, slices)
  var device = Simulator.new()
  with Accelerator = edit device {
    if expected.matrix.entries.find_where(entry => not entry.is_finite()) is some(at) {
      (row, column) = (at / right.columns, at % right.columns)
      expect multiply(left, right, slices) fails :too_large(row, column)
    } else {
      product = multiply(left, right, slices)
      expect product.matrix.entries.map(x => x.bits()) == expected.matrix.entries.map(x => x.bits())
      expect product.row_exponents == expected.row_exponents
      expect product.column_exponents == expected.column_exponents
    }
  }

  expect device.calls == expected.calls and device.byte_products == expected.byte_products
}

type Side = Int where 0 <= it <= 10
type Count = Int where 1 <= it <= 26

test "small products match the plain version" (
  rows: Side,
  depth: Side,
  columns: Side,
  slices: Count,
  spreads: (Spread, Spread),
  seed: Int,
) {
  set_time_limit(120s)
  var rng = random.new(seed)
  left = exact.awkward_matrix(edit rng, rows, depth, spreads.0)
  right = exact.awkward_matrix(edit rng, depth, columns, spreads.1)
  expect_same(left, right, slices)
}

type Few = Int where 0 <= it <= 3

// The claims say nothing of a call that panics, so this looks for one among any doubles at all.
test "products of any doubles match the plain version, unless they're refused" (
  rows: Few,
  depth: Few,
  columns: Few,
  entries: [F64; 18],
  slices: Count,
) {
  set_time_limit(120s)
  left = Matrix { rows, columns: depth, entries: entries[..rows * depth] }
  right = Matrix { rows: depth, columns, entries: entries[9..][..depth * columns] }
  if (left.entries + right.entries).all(entry => entry.is_finite()) {
    expect_same(left, right, slices)
  } else {
    with Accelerator = Simulator.new() {
      expect multiply(left, right, slices) fails :not_finite(_, _, _)
    }
  }
}

test "products that are long in any direction match the plain version" {
  set_time_limit(120s)
  (rows, depth, columns) = each((70, 37, 75), (531, 9, 5), (3, 1100, 9), (2, 10, 1100))
  var rng = random.new(rows)
  left = exact.awkward_matrix(edit rng, rows, depth, :mixed)
  right = exact.awkward_matrix(edit rng, depth, columns, :even)
  expect_same(left, right, each(3, 8, 12))
}

test "sums of mixed digits that have to be broken up match the plain version" {
  set_time_limit(300s)

  // The longest level has 65,536 terms, one more, and enough for three calls. In the last case,
  // levels of both weights are broken up, in the middle of a slice and after others are carried.
  (depth, slices) = each((8192, 8), (65_537, 1), (44_000, 3), (7001, 13))
  var rng = random.new(depth)
  left = exact.awkward_matrix(edit rng, 2, depth, :mixed)
  right = exact.awkward_matrix(edit rng, depth, if depth < 10_000 { 3 } else { 1 }, :mixed)
  expect_same(left, right, slices)
}

test "a high power of the demo's Hamiltonian matches the plain version" {
  set_time_limit(300s)
  var power = flake.hamiltonian()
  for _ in 0..4 {
    power = with Accelerator = Simulator.new() { multiply(power, power).matrix }
  }

  expect_same(flake.hamiltonian(), power, 8)
}
