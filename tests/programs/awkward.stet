// Prints how each of many awkward products comes out, so that builds and machines can be compared.
// They're large enough to be shared among cores, and have ragged edges.

import ozaki { Accelerator, Matrix, Refusal, Simulator }
import random { Rng }
import ../../bench/digest { digest }

// Rows, depth and columns. The last one's sums are broken up.
const shapes = [(67, 45, 131), (531, 37, 29), (9, 1100, 70), (1030, 3, 530), (35, 9001, 19)]

// The range of each side's binary exponents. The last pair overflows.
const ranges = [
  ((0, 0), (0, 0)),
  ((-40, 40), (-9, 9)),
  ((-560, -500), (-560, -500)),
  ((1000, 1024), (-1080, -1000)),
  ((-1080, 1024), (-1080, -20)),
  ((400, 513), (400, 513)),
]

fn main() {
  var rng = random.new(1)
  for (rows, depth, columns) in shapes {
    for (left_range, right_range) in ranges {
      var left = Matrix.filled_by(rows, depth, (_, _) => any_entry(edit rng, left_range))
      var right = Matrix.filled_by(depth, columns, (_, _) => any_entry(edit rng, right_range))
      for slices in [1, 2, 5, 8, 9, 19] { report(left, right, slices) }

      // Whichever core meets a bad entry first, the refusal has to name the same one.
      for _ in 0..5 { right.entries[rng.below(depth * columns)] = F64.infinity() }
      report(left, right, 8)
      for _ in 0..5 { left.entries[rng.below(rows * depth)] = F64.nan() }
      report(left, right, 8)
    }
  }
}

fn report(left: Matrix, right: Matrix, slices: Int) {
  var device = Simulator.new()
  outcome: Text = with Accelerator = edit device {
    digest(ozaki.multiply(left, right, slices).matrix) catch Refusal(reason) { "{reason}" }
  }

  sizes = "{left.rows} x {left.columns} x {right.columns}"
  Console.print("{sizes}, {slices} slices, {device.calls} calls: {outcome}")
}

// Zeros and short numbers come up often, so that some sums cancel or tie.
fn any_entry(edit rng: Rng, range: (Int, Int)) -> F64 {
  significand = match rng.below(4) {
    0 => 0
    1 => rng.below(8) << 50
    else => rng.below(1 << 53)
  }

  sign = if rng.chance(0.5) { 1.0 } else { -1.0 }
  (sign * F64(significand)).ldexp(range.0 + rng.below(range.1 - range.0 + 1) - 53)
}
