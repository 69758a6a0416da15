// Fails if asking for the default accuracy takes more than twice as long as asking for its count,
// on dense matrices of 500 on a side whose product takes a device call for each slice. The best
// times go to standard error, and the counts to standard output.
//
//     choosing RUNS

import ozaki { Accelerator, Matrix, Simulator }
import ./timing

const side = 500

fn main() -> u8 {
  [some(runs)] = Env.args().map(arg => arg.to_int()) else return usage()
  if not 1 <= runs < 1 << 28 { return usage() }

  powers = Matrix.filled_by(side, side, (i, j) => 1.0.ldexp((i * i + 7 * i * j + j) % 1009 % 6))
  growing = Matrix.filled_by(side, side, (i, j) => (F64(i + j) / 50.0).exp())
  waves = Matrix.filled_by(side, side, (i, j) => F64(1 + i + j).sin() * (F64(j) / 35.0).exp())
  outcomes = [compare("growing", growing, powers, runs), compare("waves", waves, powers, runs)]
  if outcomes.has(false) { 1 } else { 0 }
}

fn usage() -> u8 {
  Log.line("usage: choosing RUNS")
  2
}

fn compare(name: Str, left: Matrix, right: Matrix, runs: Int) -> Bool {
  var device = Simulator.new()
  slices = with Accelerator = edit device { ozaki.multiply_within(left, right).slices }
  Console.print("{name}: {slices} slices, {device.calls} calls")
  if device.calls < slices { return true }

  with Accelerator = Simulator.new() {
    timing.is_within(
      name,
      2,
      runs,
      () => { _ = ozaki.multiply_within(left, right) },
      () => { _ = ozaki.multiply(left, right, slices) },
    )
  }
}
