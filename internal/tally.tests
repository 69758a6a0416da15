import random
import ../tests/exact { Spread }

type Depth = Int where 0 <= it <= 40

test "a tally is the exact sum of its products" (
  depth: Depth,
  spreads: (Spread, Spread),
  seed: Int,
) {
  var rng = random.new(seed), tally = Tally.new()
  left = exact.awkward_matrix(edit rng, 1, depth, spreads.0)
  right = exact.awkward_matrix(edit rng, depth, 1, spreads.1)
  for at, entry in left.entries { tally.add_product(entry, right.entries[at]) }
  expect tally.total() == exact.product_entry(left, right, 0, 0)
}

test "the smallest product outlasts a long sum of the largest" {
  var tally = Tally.new()
  tally.add_product(-5e-324, 5e-324)
  for sign in [1.0, -1.0] {
    for _ in 0..70_000 {
      tally.add_product(sign * F64.max_value(), F64.max_value() / 8.0)
    }

    tally.add_product(F64.max_value(), sign * F64.max_value())
  }

  expect tally.total() == Integer.from_int(-1)
}
