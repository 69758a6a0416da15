// Fails if asking for the default accuracy takes more than twice as long as asking for its count,
// on dense matrices of 500 on a side whose product takes a device call for each slice. The best
// times go to standard error, and the counts to standard output.
//
//     choosing_limit RUNS DRAWS

import ozaki { Accelerator, Matrix, Simulator }
import random { Rng }
import ./timing

const side = 500

fn main() -> u8 {
  [some(runs), some(draws)] = Env.args().map(arg => arg.to_int()) else return usage()
  if not [runs, draws].all(n => 1 <= n < 1 << 28) { return usage() }

  powers = Matrix.filled_by(side, side, (i, j) => 1.0.ldexp((i * i + 7 * i * j + j) % 1009 % 6))
  growing = Matrix.filled_by(side, side, (i, j) => (F64(i + j) / 50.0).exp())
  waves = Matrix.filled_by(side, side, (i, j) => F64(1 + i + j).sin() * (F64(j) / 35.0).exp())
  if not compare("growing", growing, powers, runs) { return 1 }
  if not compare("waves", waves, powers, runs) { return 1 }

  // Choosing weighs most when one side has full doubles and the other takes a single slice.
  var rng = random.new(1)
  for draw in 0..draws {
    (full, short) = (any_full(edit rng), any_short(edit rng))
    (left, right) = if draw % 2 == 0 {
      (full, short)
    } else {
      (short.transposed(), full.transposed())
    }

    if not compare("draw {draw}", left, right, runs) { return 1 }
  }

  0
}

fn usage() -> u8 {
  Log.line("usage: choosing_limit RUNS DRAWS")
  2
}

// The sizes in each row vary by up to 2^24, with the largest at its end, in one place or anywhere.
fn any_full(edit rng: Rng) -> Matrix {
  (bits, shape, noise) = (24.0 * rng.float(), rng.below(4), rng.float())
  Matrix.filled_by(side, side, (i, j) => {
    distance = match shape {
      0 => side - j
      1 => (i - j).abs()
      2 => 2 * max(side / 2 - j, 0)
      else => rng.below(side)
    }

    (1.0 - noise * rng.float()) * (-bits * F64(distance) / F64(side)).exp2()
  })
}

// Whole numbers under 64, which may have a larger one in each column.
fn any_short(edit rng: Rng) -> Matrix {
  (bits, are_powers, has_peaks) = (1 + rng.below(6), rng.chance(0.5), rng.chance(0.5))
  Matrix.filled_by(side, side, (i, j) => {
    if has_peaks and i == j { return 63.0 }
    F64(if are_powers { 1 << rng.below(bits) } else { 1 + rng.below((1 << bits) - 1) })
  })
}

fn compare(name: Str, left: Matrix, right: Matrix, runs: Int) -> Bool {
  var device = Simulator.new()
  slices = with Accelerator = edit device { ozaki.multiply_within(left, right).slices }
  Console.print("{name}: {slices} slices, {device.calls} calls")
  if device.calls < slices { return true }

  with Accelerator = Simulator.new() {
    timing.is_within(
      name,
      2,
      runs,
      () => { _ = ozaki.multiply_within(left, right) },
      () => { _ = ozaki.multiply(left, right, slices) },
    )
  }
}
