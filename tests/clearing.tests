import ozaki { Accelerator, Accuracy, Matrix, Product, Refusal, Simulator, multiply_within }
import random
import ./exact { Spread }
import ./least
import ./matrices { column, row }

with Accelerator = Simulator.new()

fn decaying() -> Matrix { Matrix.filled_by(100, 100, (i, j) => two_to(-(i - j).abs())) }
fn two_to(exponent: Int) -> F64 { 1.0.ldexp(exponent) }
fn is_about(x: F64, expected: F64) -> Bool { (x - expected).abs() <= 2e-4 * expected }

fn cleared(left: Matrix, right: Matrix, absolute: F64) -> Product {
  multiply_within(left, right, Accuracy { absolute }, clear_small: true)
}

// This tells 0 from -0.
fn expect_entries(product: Product, entries: [F64]) {
  expect product.matrix.entries.map(x => x.bits()) == entries.map(x => x.bits())
}

test "small entries of either sign become 0, but only if that's asked for" {
  left = Matrix { rows: 2, columns: 2, entries: [1.0, two_to(-24), -two_to(-24), 1.0] }
  identity = Matrix { rows: 2, columns: 2, entries: [1.0, 0.0, 0.0, 1.0] }
  on = cleared(left, identity, 1e-6)
  expect_entries(on, identity.entries)
  expect on.slices == 4 and Accelerator.calls == 4

  off = multiply_within(left, identity, Accuracy { absolute: 1e-6 })
  expect_entries(off, left.entries)
  (i, j) = (each(0, 1), each(0, 1))
  expect is_about(on.error_bound(i, j), if i == j { 3.725e-8 } else { 9.686e-8 })
  expect is_about(off.error_bound(i, j), 3.725e-8)
}

test "an entry that's exactly the absolute part stays" {
  product = cleared(row([1.0]), row([two_to(-20), -two_to(-20), two_to(-22), 0.0]), two_to(-20))
  expect_entries(product, [two_to(-20), -two_to(-20), 0.0, 0.0])
  expect product.slices == 1
  expect is_about(product.error_bound(0, 2), 2.570e-7) and product.error_bound(0, 3) == 0.0
}

test "large terms that cancel are cleared" {
  (left, right) = (row([1.0, 1.0]), column([1.0, -1.0 + two_to(-24)]))
  product = cleared(left, right, 1e-6)
  expect_entries(product, [0.0])
  expect is_about(product.error_bound(0, 0), 9.686e-8)
  expect_entries(multiply_within(left, right, Accuracy { absolute: 1e-6 }), [two_to(-24)])
}

test "small terms that add up are kept" {
  product = cleared(row(List.filled(4, 1.0)), column(List.filled(4, two_to(-21))), 1e-6)
  expect_entries(product, [two_to(-19)])
}

test "a decaying product is left with a band" {
  set_time_limit(120s)
  product = cleared(decaying(), decaying(), 1e-9)
  expect product.slices == 6 and Accelerator.calls == 6
  expect product.matrix.entries.count(x => x != 0.0) == 5840
  for i in 0..100 {
    for j in 0..100 {
      expect (product.matrix.at(i, j) != 0.0) == ((i - j).abs() <= 35)
    }
  }

  expect product.matrix.at(0, 35) == 1.0574439102128963e-9
  expect is_about(product.error_bound(0, 36), 5.859e-10)
  off = multiply_within(decaying(), decaying(), Accuracy { absolute: 1e-9 })
  expect off.matrix.entries.count(x => x != 0.0) == 7744
}

test "an absolute part of 0 clears nothing" {
  set_time_limit(300s)
  (on, off) = (cleared(decaying(), decaying(), 0.0), multiply_within(decaying(), decaying()))
  expect on.slices == 21 and on.matrix.entries.count(x => x != 0.0) == 10_000
  expect_entries(on, off.matrix.entries)
  for i in 0..100 {
    for j in 0..100 { expect on.error_bound(i, j) == off.error_bound(i, j) }
  }

  expect_entries(cleared(row([1.0]), row([5e-324, 1.0]), -0.0), [5e-324, 1.0])
}

test "clearing changes no refusal" {
  expect multiply_within(
    decaying(),
    decaying(),
    Accuracy { absolute: 1e-9 },
    5,
    clear_small: true,
  ) fails :over_limit(6, 5)
  expect "{Refusal.over_limit(6, 5)}" == "that accuracy takes 6 slices, but the limit is 5"
  expect cleared(row([1.0]), row([F64.nan()]), 1e-9) fails :not_finite(:right, 0, 0)
  expect cleared(row([1.0, 1.0]), row([1.0]), 1e-9) fails :mismatched(2, 1)
  expect Accelerator.calls == 0
}

test "an entry that came out small stays if 0 would miss the accuracy" {
  // All four come out the same. The allowance is under the first double that's over 1e-9.
  left = row([each(1.0, -1.0)])
  right = row([0.99e-9, 1e-9, 1e-9.nextafter(1.0), 1.002e-9])
  computed = left.at(0, 0) * 9.89530235528946e-10
  expect_entries(multiply_within(left, right, Accuracy { absolute: 1e-9 }), [computed; 4])
  expect_entries(cleared(left, right, 1e-9), [0.0, 0.0, computed, computed])
}

test "0 may use all of the allowance and the rounding, and no more" {
  // The sum comes out as 1, and its first term is exactly the allowance for that term alone.
  term = 1.0 + two_to(-10)
  accuracy = Accuracy { relative: two_to(-12), absolute: term - term * two_to(-12) }
  for (extra, entry) in [(0.0, 0.0), (5e-324, 0.0), (1e-323, 1.0)] {
    product = multiply_within(row([1.0, 1.0]), column([term, extra]), accuracy, clear_small: true)
    expect_entries(product, [entry])
  }
}

// Checks a cleared product against the same one with clearing off, in exact arithmetic.
fn expect_cleared(left: Matrix, right: Matrix, accuracy: Accuracy, on: Product, off: Product) {
  for i in 0..left.rows {
    for j in 0..right.columns {
      (entry, computed) = (on.matrix.at(i, j), off.matrix.at(i, j))
      expect least.is_met(entry, left, right, accuracy, i, j)
      if 0.0 < computed.abs() < accuracy.absolute
          and least.is_met(0.0, left, right, accuracy, i, j) {
        expect entry.bits() == 0
        expect_rounded_up(on.error_bound(i, j), off.error_bound(i, j), computed.abs())
      } else {
        expect entry.bits() == computed.bits() and on.error_bound(i, j) == off.error_bound(i, j)
      }
    }
  }
}

fn expect_rounded_up(sum: F64, a: F64, b: F64) {
  expect sum <= (a + b).nextafter(F64.infinity())
  if sum != F64.infinity() {
    expect exact.whole(sum).compare(exact.whole(a).add(exact.whole(b))) >= 0
  }
}

type Side = Int where 0 <= it <= 4

test "just the small entries that can be 0 are cleared, and nothing else changes" (
  rows: Side,
  depth: Side,
  columns: Side,
  spreads: (Spread, Spread),
  seed: Int,
) {
  set_time_limit(120s)
  var rng = random.new(seed)
  left = exact.awkward_matrix(edit rng, rows, depth, spreads.0)
  right = exact.awkward_matrix(edit rng, depth, columns, spreads.1)
  var accuracy = least.any_accuracy(edit rng)

  // The hard cases have an absolute part that's close to an entry.
  if each(false, true) {
    rounded = exact.rounded_product(left, right) else return
    entry = rng.choice(rounded.entries) else return
    absolute = entry.abs() * (1.0 + (2.0 * rng.float() - 1.0).ldexp(-rng.below(60)))
    if absolute == 0.0 or not absolute.is_finite() { return }
    accuracy = Accuracy { ..accuracy, absolute }
  }

  off = multiply_within(left, right, accuracy, 1000) catch :too_large(i, j) {
    expect multiply_within(left, right, accuracy, 1000, clear_small: true) fails :too_large(i, j)
    return
  }

  (calls, byte_products) = (Accelerator.calls, Accelerator.byte_products)
  on = multiply_within(left, right, accuracy, 1000, clear_small: true)
  expect Accelerator.calls == 2 * calls and Accelerator.byte_products == 2 * byte_products
  expect on.slices == off.slices
  expect_cleared(left, right, accuracy, on, off)
}

test "just the entries that can be 0 are cleared, at every distance from the absolute part" {
  set_time_limit(120s)

  // The second term is 0, but raises the scales. That varies the count, and the bound's size.
  absolute = each(1e-315, 1e-9, 1e300)
  left = row([1.0, 0.0])
  raised = absolute.ldexp(each(0..12))
  right = Matrix.filled_by(2, 200, (i, j) => if i == 0 {
    absolute * (0.25 + F64(j) / 256.0)
  } else {
    raised
  })

  accuracy = Accuracy { absolute }
  (on, off) = (cleared(left, right, absolute), multiply_within(left, right, accuracy))
  expect_cleared(left, right, accuracy, on, off)
}

test "just the entries that can be 0 are cleared, in long sums of large and tiny terms" (
  seed: Int,
) {
  set_time_limit(300s)
  var rng = random.new(seed)
  (depth, tiny) = (1 + rng.below(200), two_to(-rng.below(40)))
  size_at = List.filled_by(8, _ => if rng.chance(0.3) { 1.0 } else { tiny })
  left = Matrix.filled_by(2, depth, (_, t) => rng.normal() * size_at[t / 64])
  right = Matrix.filled_by(depth, 2, (t, _) => rng.normal() * size_at[4 + t / 64])
  rounded = exact.rounded_product(left, right) else panic("nothing here is large")
  absolute = rounded.at(0, 0).abs() * (1.0 + (rng.float() - 0.5).ldexp(-rng.below(40)))
  accuracy = Accuracy { absolute }
  on = multiply_within(left, right, accuracy, clear_small: true)
  expect_cleared(left, right, accuracy, on, multiply_within(left, right, accuracy))
}

test "each entry of a wide and tall product is cleared or kept by its own row and column" {
  set_time_limit(120s)

  // All of these come out small and in doubt, and about half have to stay.
  var rng = random.new(1)
  left = Matrix.filled_by(37, 1, (_, _) => 1.0 + rng.float() / 256.0)
  right = Matrix.filled_by(1, 70, (_, _) => 1e-9 * (1.0 - rng.float() / 256.0))
  accuracy = Accuracy { absolute: 1e-9 }
  (on, off) = (cleared(left, right, 1e-9), multiply_within(left, right, accuracy))
  expect off.matrix.entries.all(entry => 0.0 < entry < 1e-9)
  expect 1000 < on.matrix.entries.count(entry => entry == 0.0) < 1600
  expect_cleared(left, right, accuracy, on, off)
}

test "a product with no rows, no terms or no columns can be cleared, however long its other sides" {
  (rows, depth, columns) = (each(0, 1, 17, 40), each(0, 2), each(0, 1, 40))
  left = Matrix.filled_by(rows, depth, (_, _) => 1e-6)
  right = Matrix.filled_by(depth, columns, (_, _) => 1e-6)
  expect cleared(left, right, 1e-9).matrix == Matrix.filled_by(rows, columns, (_, _) => 0.0)
}
