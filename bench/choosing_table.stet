// Times asking for an accuracy against asking for the count that's chosen. The best times go to
// standard error, and the counts and a digest of the answers to standard output.
//
//     choosing_table SIDE RUNS

import ozaki { Accelerator, Matrix, Simulator }
import random { Rng }
import ./digest { digest }
import ./timing

type Kind =
  | dense
  | dense_and_mixed
  | whole_numbers
  | powers_of_two
  | decaying
  | ring
  | scattered
  | zeros_and_ones

fn main() -> u8 {
  [some(side), some(runs)] = Env.args().map(arg => arg.to_int()) else return usage()
  if not [side, runs].all(n => 1 <= n < 1 << 28) { return usage() }

  for kind in Kind.all {
    with Accelerator = Simulator.new() { compare(kind, side, runs) }
  }

  0
}

fn usage() -> u8 {
  Log.line("usage: choosing_table SIDE RUNS")
  2
}

fn any_entry(edit rng: Rng, kind: Kind, distance: Int, side: Int) -> F64 {
  match kind {
    :dense => 2.0 * rng.float() - 1.0
    :dense_and_mixed => (2.0 * rng.float() - 1.0).ldexp(rng.below(20))
    :whole_numbers => F64(rng.below(19) - 9)
    :powers_of_two => 1.0.ldexp(rng.below(14))
    :decaying => (1.0 + rng.float()).ldexp(-100 * distance / side)
    :ring => if distance == 1 or distance == side - 1 { -2.7 } else { 0.0 }
    :scattered => if rng.chance(0.02) { 2.0 * rng.float() - 1.0 } else { 0.0 }
    :zeros_and_ones => F64(rng.below(2))
  }
}

fn compare(kind: Kind, side: Size, runs: Int) {
  var rng = random.new(1)
  left = Matrix.filled_by(side, side, (i, j) => any_entry(edit rng, kind, (i - j).abs(), side))
  right = Matrix.filled_by(side, side, (i, j) => any_entry(edit rng, kind, (i - j).abs(), side))
  slices = ozaki.quote(right.transposed(), left.transposed())

  chosen = ozaki.multiply_within(left, right)
  given = ozaki.multiply(left, right, slices)
  if chosen.slices != slices or chosen.matrix != given.matrix { panic("the two ways differ") }
  Console.print("{kind.name}: {slices} slices, {digest(chosen.matrix)}")

  best = timing.best_of(
    runs,
    () => { _ = ozaki.multiply_within(left, right) },
    () => { _ = ozaki.multiply(left, right, slices) },
  )
  Log.line("{kind.name}: {best.first.micros()} us by accuracy, {best.second.micros()} us by count")
}
