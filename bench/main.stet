// Times one product of random matrices, and checks it against exact dot products.
//
//     bench ROWS DEPTH COLUMNS SLICES

import math { ExactSum }
import ozaki { Accelerator, Matrix, Product, SliceCount, Simulator }
import random

// Exact sums are slow, so a large product has only about this many of its terms checked.
const terms_to_check = 50_000_000

fn main() -> u8 {
  numbers = Env.args().map(arg => arg.to_int())
  [some(rows), some(depth), some(columns), some(slices)] = numbers else return usage()
  if not [rows, depth, columns, slices].all(n => 1 <= n < 1 << 28) { return usage() }

  // The entries' sizes vary by a factor of a million or so.
  var rng = random.new(1)
  left = Matrix.filled_by(rows, depth, (_, _) => rng.normal().ldexp(rng.below(20)))
  right = Matrix.filled_by(depth, columns, (_, _) => rng.normal().ldexp(rng.below(20)))

  var device = Simulator.new()
  start = Clock.monotonic()
  product = with Accelerator = edit device { ozaki.multiply(left, right, slices) }
  Console.print("{Clock.monotonic() - start}, {device.calls} device calls")

  worst = worst_error(left, right, product)
  Console.print("the worst error found is {(100.0 * worst).to_fixed(1)}% of its bound")
  if worst <= 1.0 { 0 } else { 1 }
}

fn usage() -> u8 {
  Log.line("usage: bench ROWS DEPTH COLUMNS SLICES")
  2
}

// Returns the largest error among the entries checked, as a fraction of that entry's bound.
fn worst_error(left: Matrix, right: Matrix, product: Product) -> F64 {
  columns = right.transposed()
  size = product.matrix.entries.size
  var worst = 0.0
  for at in 0..size by (size * left.columns).ceil_div(terms_to_check) | 1 {
    (row, column) = (at / right.columns, at % right.columns)
    var error = ExactSum.new()
    error.add_dot(left.entries.chunk(row, left.columns), columns.entries.chunk(column, right.rows))
    error.add(-product.matrix.at(row, column))
    worst = max(worst, error.value().abs() / product.error_bound(row, column))
  }

  worst
}
