// Times a chemist's run of many products: 100 densities, and then 80 products of each of three
// shapes. The times go to standard error, and a digest of the answers to standard output.

import ozaki { Accelerator, Matrix, Simulator }
import random { Rng }
import ../demo/density
import ../demo/molecule { flake }
import ./digest { digest }

fn main() {
  var device = Simulator.new()
  with Accelerator = edit device {
    find_densities()
    multiply_many(300, 300, 300)
    multiply_many(500, 500, 500)
    multiply_many(437, 437, 150)
  }

  Console.print("{device.calls} device calls, {device.byte_products} byte products")
}

fn find_densities() {
  start = Clock.monotonic()
  hamiltonian = flake.hamiltonian()
  for run in 0..100 {
    found = density.ground_state(hamiltonian, flake.electrons() / 2, 8)
    if run == 0 { Console.print("density: {digest(found.matrix)}") }
  }

  Log.line("densities: {(Clock.monotonic() - start).ms()} ms")
}

fn multiply_many(rows: Size, depth: Size, columns: Size) {
  var rng = random.new(1)
  left = Matrix.filled_by(rows, depth, (_, _) => any_entry(edit rng))
  right = Matrix.filled_by(depth, columns, (_, _) => any_entry(edit rng))

  start = Clock.monotonic()
  for run in 0..20 {
    for slices in [8, 4, 8, 12] {
      product = ozaki.multiply(left, right, slices)
      if run == 0 { Console.print("{slices} slices: {digest(product.matrix)}") }
    }
  }

  Log.line("{rows} x {depth} x {columns}: {(Clock.monotonic() - start).ms()} ms")
}

// Returns a number of either sign, with 53 random bits, from 1 to 2^20 in size.
fn any_entry(edit rng: Rng) -> F64 {
  bits = rng.next()
  F64.from_bits((bits & 0x800f_ffff_ffff_ffff) | (u64(1023 + rng.below(20)) << 52))
}
