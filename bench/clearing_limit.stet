// Squares a matrix to each of some accuracies, and fails if clearing makes that take more than ten
// times as long. The best times go to standard error, and what was cleared to standard output.
//
//     clearing_limit KIND SIDE RUNS [RELATIVE ABSOLUTE]...

import math { pi }
import ozaki { Accelerator, Accuracy, Matrix, Simulator, multiply_within }
import ./timing

type Kind = orthonormal | overlap | decaying

fn main() -> u8 {
  args = Env.args()
  [name, side_text, runs_text, ..] = args else return usage()
  kind = Kind.from_name(name) else return usage()
  (some(side), some(runs)) = (side_text.to_int(), runs_text.to_int()) else return usage()
  if not [side, runs].all(n => 1 <= n < 1 << 28) { return usage() }

  matrix = Matrix.filled_by(side, side, (i, j) => entry_of(kind, side, i, j))
  for parts in args[3..].chunks(2) {
    [some(relative), some(absolute)] = parts.map(part => part.to_float()) else return usage()
    with Accelerator = Simulator.new() {
      if not compare(matrix, Accuracy { relative, absolute }, runs) { return 1 }
    }
  }

  0
}

fn usage() -> u8 {
  Log.line("usage: clearing_limit KIND SIDE RUNS [RELATIVE ABSOLUTE]...")
  2
}

fn entry_of(kind: Kind, side: Int, i: Int, j: Int) -> F64 {
  match kind {
    :orthonormal =>
      (2.0 / F64(side + 1)).sqrt() * (pi * F64(i + 1) * F64(j + 1) / F64(side + 1)).sin()
    :overlap => if i == j { 1.0 } else { 3e-10 * F64(i + j).sin() }
    :decaying => (-F64((i - j).abs()) / 10.0).exp()
  }
}

fn compare(matrix: Matrix, accuracy: Accuracy, runs: Int) -> Bool {
  on = multiply_within(matrix, matrix, accuracy, clear_small: true)
  off = multiply_within(matrix, matrix, accuracy)
  nonzero = on.matrix.entries.count(entry => entry != 0.0)
  cleared = off.matrix.entries.count(entry => entry != 0.0) - nonzero
  kept = on.matrix.entries.count(entry => 0.0 < entry.abs() < accuracy.absolute)
  Console.print("{on.slices} slices, {nonzero} nonzero, {cleared} cleared, {kept} kept")

  timing.is_within(
    "{matrix.rows} on a side, to {accuracy.relative} and {accuracy.absolute}",
    10,
    runs,
    () => {
      _ = multiply_within(matrix, matrix, accuracy, clear_small: true)
    },
    () => { _ = multiply_within(matrix, matrix, accuracy) },
  )
}
