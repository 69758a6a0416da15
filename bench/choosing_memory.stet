// Transforms some points once, so that a script can measure the memory that it takes. It asks for
// the default accuracy unless it's given a slice count.
//
//     choosing_memory rows|columns POINTS FROM TO [SLICES]
//
// Each point goes from FROM coordinates to TO. With `columns`, this is the product of the
// transposes.

import ozaki { Accelerator, Matrix, Simulator }

type Layout = rows | columns

fn main() -> u8 {
  args = Env.args()
  layout = Layout.from_name(args.first() else return usage()) else return usage()
  numbers = args[1..].map(arg => arg.to_int() else 0)
  [points, from, to, ..] = numbers else return usage()
  if not numbers.all(n => 1 <= n < 1 << 28) { return usage() }

  (left, right) = match layout {
    :rows => (Matrix.filled_by(points, from, coordinate), Matrix.filled_by(from, to, weight))
    :columns => (
      Matrix.filled_by(to, from, (i, j) => weight(j, i)),
      Matrix.filled_by(from, points, (i, j) => coordinate(j, i)),
    )
  }

  var device = Simulator.new()
  product = with Accelerator = edit device {
    if numbers.get(3) is some(slices) {
      ozaki.multiply(left, right, slices)
    } else {
      ozaki.multiply_within(left, right)
    }
  }

  Console.print("{product.slices} slices, {device.calls} calls")
  0
}

fn usage() -> u8 {
  Log.line("usage: choosing_memory rows|columns POINTS FROM TO [SLICES]")
  2
}

fn coordinate(point: Int, axis: Int) -> F64 { F64(1 + 3 * point + axis).sin_full_range() }
fn weight(from: Int, to: Int) -> F64 { F64(1 + 3 * from + to).cos() }
