// Has the device multiply the slices, a level at a time. This is the only code that calls it.
//
// The product of the left's slice i and the right's slice j has a weight of 256^-(i + j), so the
// pairs with the same i + j, a *level*, can share a sum. Levels from `slices` on are left out,
// being no larger than what slicing has already rounded off.

part of ozaki

// The two sides' slices are stored in opposite orders, so a level's pairs line up as one long sum,
// which is one call unless it's longer than the device allows. The last two levels' sums are left
// in `pair`, and the rest are added to `totals`.
fn multiply_slices(
  left: Slices,
  right: Slices,
  shape: Shape,
  slices: SliceCount,
  edit pair: Pair,
  edit totals: Totals,
) {
  spec size = shape.rows * shape.columns
  proved require pair.is_zeros(size), totals.size() == size, totals.pairs() == 0
  proved require every at in 0..size { totals.total(at) == 0 }
  proved require left.count == 0 or shape.depth > 0

  claim 2 * depth_so_far() <= slices * (slices + 1) * shape.depth
  claim if slices * shape.depth <= max_depth { Accelerator.multiply.calls.size <= slices }
  claim if is_device_exact() { are_totaled(left, right, shape, slices, totals, pair) }

  Shape { rows, columns, depth } = shape
  if left.count == 0 or right.count == 0 {
    proof levels_are_all(left, right, shape, slices, 0, 0)
    return
  }

  count = min(slices, left.count + right.count - 1)
  spec pairs = (count - 1) / 2
  spec lowest = 2 * pairs + 1
  for level in reverse 0..count {
    invariant 2 * depth_so_far() <= (count * (count + 1) - level * (level + 1)) * depth
    invariant if slices * depth <= max_depth { Accelerator.multiply.calls.size <= count - level }
    invariant totals.size() == size and pair.low.size == size and pair.high.size == size
    invariant size == 0 or totals.pairs() == pairs - (max(level, 1) - 1) / 2
    invariant if is_device_exact() {
      every at in 0..size {
        totals.total(at) + pending(pair, level, at) * pow2(16 * totals.pairs())
          == weighed(left, right, shape, at, count, lowest)
            - weighed(left, right, shape, at, level, lowest)
      }
    }

    first = max(0, level - (right.count - 1))
    last = min(level, left.count - 1)
    left_bytes = left.bytes[first * depth * rows..]
    right_bytes = right.bytes[(right.count - 1 - (level - first)) * depth * columns..]
    length = (last - first + 1) * depth
    is_high = level % 2 == 0
    spec weight = if is_high { 256 } else { 1 }
    proof pow2_step(16 * (pairs - level / 2), 8)
    prove every at in 0..size {
      weighed(left, right, shape, at, level + 1, lowest)
        == weighed(left, right, shape, at, level, lowest)
          + weight * shape.sum_at(left_bytes, right_bytes, at, length) * pow2(16 * totals.pairs())
    } by {
      level_is_summed(left, right, shape, at, level, lowest)
    }

    if is_high {
      sum_level(shape, left_bytes, right_bytes, length, 256, edit pair.high, edit totals)
      if level > 0 { totals.carry(pair) }
    } else {
      sum_level(shape, left_bytes, right_bytes, length, 1, edit pair.low, edit totals)
    }
  }

  proof levels_are_all(left, right, shape, slices, count, pairs)
}

// Has the device work out sums of `length` terms. If they're broken up, the last stretch is left in
// `sums`, and the others are added to the totals at `weight` times their current weight.
fn sum_level(
  shape: Shape,
  left: [i8],
  right: [i8],
  length: Size,
  weight: Int,
  edit sums: [i32],
  edit totals: Totals,
) {
  spec before = old totals
  spec unit = pow2(16 * before.pairs())
  proved require length > 0, sums.size == shape.rows * shape.columns

  claim depth_so_far() == length
  claim if length <= max_depth { Accelerator.multiply.calls.size <= 1 }
  claim totals.size() == before.size() and totals.pairs() == before.pairs()
  claim if is_device_exact() {
    every at, sum in sums {
      totals.total(at) + weight * sum * unit
        == before.total(at) + weight * shape.sum_at(left, right, at, length) * unit
    }
  }

  Shape { rows, columns, .. } = shape
  var start = 0
  while start < length {
    invariant 0 <= start <= length and depth_so_far() == start
    invariant if length <= max_depth {
      (start == 0 or start == length) and Accelerator.multiply.calls.size == min(start, 1)
    }

    invariant totals.size() == before.size() and totals.pairs() == before.pairs()
    invariant if is_device_exact() {
      every at, sum in sums {
        totals.total(at) + (if start < length { 0 } else { weight * sum * unit })
          == before.total(at) + weight * shape.sum_at(left, right, at, start) * unit
      }
    }

    end = min(start + max_depth, length)
    stretch = Shape { rows, columns, depth: end - start }
    Accelerator.multiply(
      stretch,
      left[start * rows..end * rows],
      right[start * columns..end * columns],
      edit sums,
    )
    prove if is_device_exact() {
      every at, sum in sums {
        shape.sum_at(left, right, at, end) == shape.sum_at(left, right, at, start) + sum
      }
    } by {
      stretch_is_summed(shape, stretch, left, right, sums, start)
    }

    if end < length { totals.add(sums, weight) }
    start = end
  }
}
