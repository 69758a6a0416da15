// The device's interface, and a simulation of the device.

part of ozaki

import ./internal/kernel

// The most products that the device adds into one sum. Each is at most 2^14 in size, so a sum stays
// within 2^30.
pub const max_depth = 65_536

// The sizes in one call: there are `rows` by `columns` sums, each of `depth` products.
pub data Shape { rows: Size, columns: Size, depth: Size }

// The first `count` terms of one of a call's sums, with no limit on its size.
pub spec fn Shape.sum(self, left: [i8], right: [i8], i: Int, j: Int, count: Int) -> Int {
  decreases max(count, 0)
  claim result.abs() <= max(count, 0) * 128 * 128

  if count <= 0 { return 0 }
  t = count - 1
  @sum(left, right, i, j, t)
    + Int(left.get(t * @rows + i) else 0) * Int(right.get(t * @columns + j) else 0)
}

// Says that a call's sums are what the port asks for.
pub spec fn Shape.are_exact(self, left: [i8], right: [i8], sums: [i32]) -> Bool {
  width = max(@columns, 1)
  every at, sum in sums { sum == @sum(left, right, at / width, at % width, @depth) }
}

pub port Accelerator {
  // Multiplies the transpose of `left` by `right`, and overwrites `sums` with the answer:
  //
  //     sums[i * columns + j] = the sum over t of left[t * rows + i] * right[t * columns + j]
  //
  // Both operands are stored by depth, so that any stretch of a long sum is a plain slice of each.
  multiply(shape: Shape, left: [i8], right: [i8], edit sums: [i32])
    require shape.depth <= max_depth
    require left.size == shape.depth * shape.rows, right.size == shape.depth * shape.columns
    require sums.size == shape.rows * shape.columns
}

// An accelerator that runs on this processor, and counts the work that it's given.
pub type Simulator { pub readonly calls: Int, pub readonly byte_products: Int }

pub fn Simulator.new() -> Simulator { Simulator { calls: 0, byte_products: 0 } }

pub Simulator is Accelerator {
  fn multiply(edit self, shape: Shape, left: [i8], right: [i8], edit sums: [i32]) {
    claim shape.are_exact(left, right, sums)

    @calls += 1
    @byte_products += sums.size * shape.depth
    kernel.multiply(shape, left, right, edit sums)
  }
}

// The longest sum that the device is given fits in an i32, and so does each of its partial sums.
pub proof fn sums_fit(pairs: [(i8, i8)]) {
  claim if pairs.size <= max_depth {
    i32.min_value() <= pairs.sum(((a, b)) => a * b) <= i32.max_value()
  }
}
