import ozaki { Accelerator, Shape, Simulator, max_depth }
import random

// The port's definition, with sums that are too wide to overflow.
fn plain_sums(shape: Shape, left: [i8], right: [i8]) -> List<Int> {
  var sums = List<Int>()
  for i in 0..shape.rows {
    for j in 0..shape.columns {
      var sum = 0
      for t in 0..shape.depth {
        sum += Int(left[t * shape.rows + i]) * right[t * shape.columns + j]
      }

      sums.push(sum)
    }
  }

  sums
}

fn simulated_sums(shape: Shape, left: [i8], right: [i8]) -> List<Int> {
  var sums = List.filled(shape.rows * shape.columns, i32(-7))  // These have to be overwritten.
  with Accelerator = Simulator.new() { Accelerator.multiply(shape, left, right, edit sums) }
  sums.map(sum => Int(sum))
}

fn expect_exact(shape: Shape, seed: Int) {
  var rng = random.new(seed)
  left = List.filled_by(shape.depth * shape.rows, _ => i8.wrap(rng.next()))
  right = List.filled_by(shape.depth * shape.columns, _ => i8.wrap(rng.next()))
  expect simulated_sums(shape, left, right) == plain_sums(shape, left, right)
}

type Side = Int where 0 <= it <= 40

test "the simulator's sums are exact" (rows: Side, columns: Side, depth: Side, seed: Int) {
  expect_exact(Shape { rows, columns, depth }, seed)
}

test "the simulator's sums are exact on each side of a tile's edges" {
  expect_exact(
    Shape { rows: each(1, 16, 17, 33), columns: each(15, 16, 17), depth: each(3, 4, 9) },
    1,
  )
}

test "the simulator's sums are exact across several bands, strips and blocks" {
  set_time_limit(120s)
  (rows, columns, depth) = each((53, 113, 9), (77, 49, 6), (530, 3, 5), (5, 65, 513), (18, 2, 1030))
  expect_exact(Shape { rows, columns, depth }, 1)
}

test "the longest sums of the largest bytes don't overflow" {
  (a, b) = each((-128, -128), (127, -128), (127, 127))
  left = List.filled(max_depth, i8(a))
  right = List.filled(max_depth, i8(b))
  expect simulated_sums(Shape { rows: 1, columns: 1, depth: max_depth }, left, right)
    == [a * b * max_depth]
}

test "the simulator counts its work" {
  var device = Simulator.new(), sums = [i32(0); 2]
  with Accelerator = edit device {
    Accelerator.multiply(Shape { rows: 1, columns: 2, depth: 2 }, [1, 2], [3, 4, 5, 6], edit sums)
    expect sums == [13, 16]
    Accelerator.multiply(Shape { rows: 2, columns: 1, depth: 1 }, [1, 2], [3], edit sums)
  }

  expect device.calls == 2 and device.byte_products == 6
}
