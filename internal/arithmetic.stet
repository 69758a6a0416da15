// General lemmas about whole numbers.

pub proof fn product_is_small(x: Int, y: Int, x_limit: Int, y_limit: Int) {
  require x.abs() <= x_limit, y.abs() <= y_limit
  claim (x * y).abs() <= x_limit * y_limit
}

// Gives the prover a power of two as a number, so that it can multiply by it.
pub proof fn pow2_step(n: Int, step: Int) {
  require n >= 0, 0 <= step <= 64
  claim pow2(n + step) == pow2(n) * (1 << step)
}
