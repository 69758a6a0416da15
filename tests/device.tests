// Tests the simulator, and products on a caller's own device.

import ozaki { Accelerator, Matrix, Product, Shape, Simulator, max_depth }
import random

// The port's definition, with sums that are too wide to overflow.
fn plain_sums(shape: Shape, left: [i8], right: [i8]) -> List<Int> {
  var sums = List<Int>()
  for i in 0..shape.rows {
    for j in 0..shape.columns {
      var sum = 0
      for t in 0..shape.depth {
        sum += Int(left[t * shape.rows + i]) * right[t * shape.columns + j]
      }

      sums.push(sum)
    }
  }

  sums
}

fn simulated_sums(shape: Shape, left: [i8], right: [i8]) -> List<Int> {
  var sums = List.filled(shape.rows * shape.columns, i32(-7))  // These have to be overwritten.
  with Accelerator = Simulator.new() { Accelerator.multiply(shape, left, right, edit sums) }
  sums.map(sum => Int(sum))
}

fn expect_exact(shape: Shape, seed: Int) {
  var rng = random.new(seed)
  left = List.filled_by(shape.depth * shape.rows, _ => i8.wrap(rng.next()))
  right = List.filled_by(shape.depth * shape.columns, _ => i8.wrap(rng.next()))
  expect simulated_sums(shape, left, right) == plain_sums(shape, left, right)
}

type Side = Int where 0 <= it <= 40

test "the simulator's sums are exact" (rows: Side, columns: Side, depth: Side, seed: Int) {
  expect_exact(Shape { rows, columns, depth }, seed)
}

test "the simulator's sums are exact on each side of a tile's edges" {
  expect_exact(
    Shape { rows: each(1, 16, 17, 33), columns: each(15, 16, 17), depth: each(3, 4, 9) },
    1,
  )
}

test "the simulator's sums are exact across several bands, strips and blocks" {
  set_time_limit(120s)
  (rows, columns, depth) = each((53, 113, 9), (77, 49, 6), (530, 3, 5), (5, 65, 513), (18, 2, 1030))
  expect_exact(Shape { rows, columns, depth }, 1)
}

test "the longest sums of the largest bytes don't overflow" {
  (a, b) = each((-128, -128), (127, -128), (127, 127))
  left = List.filled(max_depth, i8(a))
  right = List.filled(max_depth, i8(b))
  expect simulated_sums(Shape { rows: 1, columns: 1, depth: max_depth }, left, right)
    == [a * b * max_depth]
}

test "the simulator counts its work" {
  var device = Simulator.new(), sums = [i32(0); 2]
  with Accelerator = edit device {
    Accelerator.multiply(Shape { rows: 1, columns: 2, depth: 2 }, [1, 2], [3, 4, 5, 6], edit sums)
    expect sums == [13, 16]
    Accelerator.multiply(Shape { rows: 2, columns: 1, depth: 1 }, [1, 2], [3], edit sums)
  }

  expect device.calls == 2 and device.byte_products == 6
}

// A caller's own device, which does just what the port's comment says.
type PlainDevice { calls: Int = 0 }

PlainDevice is Accelerator {
  fn multiply(edit self, shape: Shape, left: [i8], right: [i8], edit sums: [i32]) {
    @calls += 1
    for at, sum in plain_sums(shape, left, right) { sums[at] = i32(sum) }
  }
}

type BrokenDevice { calls: Int = 0 }

BrokenDevice is Accelerator {
  fn multiply(edit self, _shape: Shape, _left: [i8], _right: [i8], edit sums: [i32]) {
    @calls += 1
    sums.fill(0)
  }
}

// README.md's first example.
fn example_product() -> Product {
  left = Matrix { rows: 2, columns: 2, entries: [0.1, 0.2, 0.3, 0.4] }
  right = Matrix.filled_by(2, 3, (row, column) => 1.0 / F64(1 + row + column))
  ozaki.multiply(left, right, slices: 4)
}

test "a caller's own device gives the simulator's bits" with Accelerator = PlainDevice {} {
  product = example_product().matrix
  expect Accelerator.calls == 4
  expect product.at(1, 2) == 0.20000000033178367

  simulated = with Accelerator = Simulator.new() { example_product().matrix }
  expect product.entries.map(x => x.bits()) == simulated.entries.map(x => x.bits())
}

test "a device that writes 0 for every sum is trusted" with Accelerator = BrokenDevice {} {
  expect example_product().matrix.entries == List.filled(6, 0.0)
  expect Accelerator.calls == 4
}
