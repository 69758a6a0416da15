import random
import ../tests/matrices

type Depth = Int where 1 <= it <= 700

fn outline_of(entries: [F64]) -> Outline {
  (outlines.of(matrices.row(entries), :left, 0, 1) else panic("these are finite"))[0]
}

test "shares only settle an entry that its terms would, so they never change a count" (
  depth: Depth,
  seed: Int,
) {
  set_time_limit(120s)

  // The light terms are about as far under the heavy ones as a block's may be and still count.
  var rng = random.new(seed)
  (light, drop, from) = (rng.float().sqrt().sqrt(), 3 + rng.below(3), rng.below(depth))
  drops = List.filled_by(depth, t => if t < from or rng.chance(light) { drop } else { 0 })
  row = outline_of(drops.map(bits => 1.0.ldexp(-bits)))
  column = outline_of(drops.map(bits => 1.0.ldexp(-bits - rng.below(2))))
  (row_shares, column_shares) = (shares_of(row), shares_of(column))

  // Each count moves the threshold by a fraction of a bit, and the relative part by whole ones.
  var settled = 0
  for slices in 1..=16 {
    for base in 5..30 {
      goal = Goal { relative: i16(base + 3 - 8 * slices), absolute: zero_exponent, depth }
      quota = Quota.of(slices, goal) else continue
      if quota.is_met(row_shares, column_shares) {
        shift = base - row.top - column.top
        expect are_terms_enough(row, column, depth, shift, 5 * slices * depth)
        settled += 1
      }
    }
  }

  expect settled > 0 or dot(row_shares, column_shares, depth) == 0
}
