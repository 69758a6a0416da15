import random
import ../tests/exact { Spread }

type Depth = Int where 0 <= it <= 200

fn is_under(left: Matrix, right: Matrix, limit: F64, spare: F64) -> Bool {
  is_sum_under(RoundedLine.of(left, :left, 0), RoundedLine.of(right, :right, 0), limit, spare)
}

test "a sum is never said to be under a limit that it's over" (
  depth: Depth,
  spreads: (Spread, Spread),
  seed: Int,
) {
  set_time_limit(120s)
  var rng = random.new(seed)
  left = exact.awkward_matrix(edit rng, 1, depth, spreads.0)
  right = exact.awkward_matrix(edit rng, depth, 1, spreads.1)
  size = (exact.rounded_product(left, right) else return).at(0, 0).abs()
  if size == 0.0 { return }
  for bits in 0..80 by 8 {
    expect not is_under(left, right, size.nextafter(0.0), size.ldexp(8 - bits))
  }
}

test "a sum is shown to be under a limit that it's close to, however closely its terms are read" {
  // The second block of 64 terms is small, and the third is tiny.
  var rng = random.new(each(0..5))
  sizes = [1.0, 1e-3, 1e-7]
  left = Matrix.filled_by(1, 150, (_, t) => rng.normal() * sizes[t / 64])
  right = Matrix.filled_by(150, 1, (t, _) => rng.normal() * sizes[t / 64])
  size = (exact.rounded_product(left, right) else panic("nothing here is large")).at(0, 0).abs()
  for spare in [1.0, 1e-3, 1e-6, 1e-9, 1e-12, 1e-14] {
    expect is_under(left, right, size + spare, spare)
  }
}
