// Times a product with clearing on and off. The best times go to standard error, and what was
// cleared and a digest of the answer to standard output.
//
//     clearing_table SIDE RUNS

import ozaki { Accelerator, Accuracy, Matrix, Simulator, multiply_within }
import random
import ./digest { digest }
import ./timing

fn main() -> u8 {
  [some(side), some(runs)] = Env.args().map(arg => arg.to_int()) else return usage()
  if not [side, runs].all(n => 1 <= n < 1 << 28) { return usage() }

  var rng = random.new(1)
  decaying =
    Matrix.filled_by(side, side, (i, j) => (1.0 + rng.float()).ldexp(-100 * (i - j).abs() / side))
  dense = Matrix.filled_by(side, side, (_, _) => 2.0 * rng.float() - 1.0)

  with Accelerator = Simulator.new() {
    compare("decaying", decaying, Accuracy { absolute: 1e-10 }, runs)
    compare("none small", dense, Accuracy { absolute: 1e-10 }, runs)
    compare("most small", dense, Accuracy { absolute: 10.0 }, runs)

    // Every error bound is over the absolute part.
    compare("all in doubt", dense, Accuracy { relative: 1000.0, absolute: F64(side) / 52.0 }, runs)

    // This is the dearest case. Every entry comes out small but isn't, which takes its exact sum.
    level = Matrix.filled_by(side, side, (_, _) => 1.0001)
    compare("all kept", level, Accuracy { absolute: 1.0001 * F64(side) }, runs)
  }

  0
}

fn usage() -> u8 {
  Log.line("usage: clearing_table SIDE RUNS")
  2
}

fn compare(name: Str, matrix: Matrix, accuracy: Accuracy, runs: Int) {
  on = multiply_within(matrix, matrix, accuracy, clear_small: true)
  off = multiply_within(matrix, matrix, accuracy)
  (small, kept) = (count_small(off.matrix, accuracy), count_small(on.matrix, accuracy))
  Console.print("{name}: {on.slices} slices, {small - kept} of {small}, {digest(on.matrix)}")

  best = timing.best_of(
    runs,
    () => {
      _ = multiply_within(matrix, matrix, accuracy, clear_small: true)
    },
    () => { _ = multiply_within(matrix, matrix, accuracy) },
  )
  Log.line("{name}: {best.first.micros()} us on, {best.second.micros()} us off")
}

fn count_small(matrix: Matrix, accuracy: Accuracy) -> Int {
  matrix.entries.count(entry => 0.0 < entry.abs() < accuracy.absolute)
}
