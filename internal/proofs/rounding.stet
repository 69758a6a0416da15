part of rounding

// `to_double` is right for any number that its argument stands for.
pub proof fn rounds_to_nearest(top: Int, shift: Int, n: Int, d: Int, exponent: Int) {
  require Int.min_value() < top <= Int.max_value(), -(1 << 62) <= exponent - shift <= 1 << 62
  require shift >= 0, d > 0, stands_for(top, n * pow2(shift), d)
  claim is_nearest(to_double(top, exponent - shift), n, d, exponent)

  x = to_double(top, exponent - shift)
  keeps_sign(top, n, pow2(shift), d)
  if top == 0 {
    prove size_bits(x) == 0
    return
  }

  width = u64(top.abs()).bit_width()
  doublings = exponent - shift + width - 53 + 1074
  raised = u64(top.abs()) <<% (63 - width)
  kept = Int(round_off(raised, (10 - doublings).clamp(10, 64)))
  is_raised(u64(top.abs()), n.abs() * pow2(shift), d)
  rounds_size(size_bits(x), Int(raised), kept, width, n.abs(), d, exponent + 1074, shift)
}

// Says that `kept` is the whole number that's nearest to n / (2 * half), and is even in a tie.
spec fn is_rounded(kept: Int, n: Int, half: Int) -> Bool {
  (low, high) = ((2 * kept - 1) * half, (2 * kept + 1) * half)
  low <= n <= high and (kept % 2 == 0 or low < n < high)
}

// Says that `raised` and n / d are on the same side of every multiple of 512.
spec fn is_like(raised: Int, n: Int, d: Int) -> Bool {
  floor = raised / 512 * 512
  if raised == floor { n == floor * d } else { floor * d < n < (floor + 512) * d }
}

// Says that these bits are the nearest to size / unit, if the exponents had no upper limit.
spec fn is_between(bits: Int, size: Int, unit: Int) -> Bool {
  (bits == 0 or rounds_over(size, unit, bits - 1)) and not rounds_over(size, unit, bits)
}

proof fn assembles_normal(n: Int, doublings: Int, kept: u64) {
  require Int.min_value() < n <= Int.max_value(), 0 <= doublings <= 2044, 0 < kept <= 1 << 53

  spec bits = (u64.wrap(doublings) <<% 52) +% kept
  claim identical(assemble(n < 0, doublings, kept), F64.from_bits(bits | (u64.wrap(n) & (1 << 63))))
  claim assemble(n < 0, doublings, kept).is_finite()
}

proof fn keeps_sign(top: Int, n: Int, scale: Int, d: Int) {
  require scale > 0, d > 0, stands_for(top, n * scale, d)
  claim (top < 0) == (n < 0) and (top == 0) == (n == 0)
  claim stands_for(top.abs(), n.abs() * scale, d)
}

proof fn is_raised(size: u64, n: Int, d: Int) {
  require 0 < size < 1 << 63, d > 0, stands_for(Int(size), n, d)

  spec width = size.bit_width()
  claim 1 << 62 <= size <<% (63 - width) < 1 << 63
  claim is_like(Int(size <<% (63 - width)), n * pow2(63 - width), d)

  pow2_is_shift(63 - width)
  raised = Int(size <<% (63 - width))
  step = pow2(63 - width)
  prove raised == Int(size) * step
  if n != Int(size) * d {
    prove 55 <= width <= 63
    floor = raised / 512 * 512
    prove floor <= raised - step and raised + step <= floor + 512
  }
}

proof fn compares_alike(raised: Int, n: Int, d: Int, multiple: Int) {
  require raised >= 0, d > 0, is_like(raised, n, d)
  claim (raised < 512 * multiple) == (n < 512 * multiple * d)
  claim (raised > 512 * multiple) == (n > 512 * multiple * d)
}

// Rounding `raised` rounds what it stands for, and losing more than 64 bits is like losing 64.
proof fn rounds_alike(raised: Int, kept: Int, places: Int, n: Int, d: Int) {
  require 1 << 62 <= raised < 1 << 63, places >= 10, d > 0, is_like(raised, n, d)
  require is_rounded(kept, raised, 1 << (min(places, 64) - 1))
  claim is_rounded(kept, n, pow2(places - 1) * d)
  claim n >= (1 << 62) * d

  pow2_is_shift(min(places, 64) - 1)
  pow2_grows(min(places, 64) - 1, places - 1)
  pow2_of_sum(9, places - 10)
  compares_alike(raised, n, d, (2 * kept - 1) * pow2(places - 10))
  compares_alike(raised, n, d, (2 * kept + 1) * pow2(places - 10))
  compares_alike(raised, n, d, 1 << 53)
}

proof fn neighbors(doublings: Int, kept: Int) {
  require doublings >= 0, 0 <= kept <= 1 << 53, doublings == 0 or kept >= 1 << 52

  spec bits = doublings * (1 << 52) + kept
  claim worth(bits) == kept * pow2(doublings)
  claim worth(bits + 1) >= (kept + 1) * pow2(doublings)
  claim if doublings == 0 or kept > 1 << 52 { worth(bits - 1) == (kept - 1) * pow2(doublings) }
  claim worth(bits - 1) < worth(bits)

  prove doublings == 0 or pow2(doublings) == 2 * pow2(doublings - 1)
}

proof fn lies_between(doublings: Int, kept: Int, size: Int, unit: Int) {
  require doublings >= 0, 0 <= kept <= 1 << 53, unit > 0
  require doublings == 0 or (kept >= 1 << 52 and size >= (1 << 52) * pow2(doublings) * unit)
  require is_rounded(kept, 2 * size, pow2(doublings) * unit)
  claim is_between(doublings * (1 << 52) + kept, size, unit)

  neighbors(doublings, kept)
}

// `is_rounded` only depends on the ratio of its last two arguments.
proof fn rounds_by_ratio(kept: Int, n: Int, half: Int, other_n: Int, other_half: Int) {
  require half > 0, other_half > 0, n * other_half == other_n * half, is_rounded(kept, n, half)
  claim is_rounded(kept, other_n, other_half)
}

proof fn compares_by_ratio(k: Int, n: Int, d: Int, other_n: Int, other_d: Int) {
  require d > 0, other_d > 0, n * other_d == other_n * d
  claim (n < k * d) == (other_n < k * other_d), (n > k * d) == (other_n > k * other_d)
}

proof fn rounds_size(
  bits: Int,
  raised: Int,
  kept: Int,
  width: Int,
  n: Int,
  d: Int,
  exponent: Int,
  shift: Int,
) {
  spec doublings = exponent - shift + width - 53
  spec size = n * pow2(exponent)
  spec unit = d * pow2(-exponent)

  require 1 <= width <= 63, shift >= 0, d > 0, 1 << 62 <= raised < 1 << 63
  require is_like(raised, n * pow2(shift) * pow2(63 - width), d)
  require is_rounded(kept, raised, 1 << ((10 - doublings).clamp(10, 64) - 1))
  require 0 <= kept <= 1 << 53, doublings < 0 or kept >= 1 << 52
  require bits == min(doublings.clamp(0, 2046) * (1 << 52) + kept, infinity_bits)

  claim bits == 0 or rounds_over(size, unit, bits - 1)
  claim bits == infinity_bits or not rounds_over(size, unit, bits)

  (places, steps) = (max(10 - doublings, 10), max(doublings, 0))
  scaled = n * pow2(shift) * pow2(63 - width)
  rounds_alike(raised, kept, places, scaled, d)

  // Both sides are the same power of two.
  prove pow2(shift) * pow2(63 - width) * pow2(steps) * pow2(-exponent)
      == 2 * pow2(exponent) * pow2(places - 1) by {
    (up, down) = (max(exponent, 0), max(-exponent, 0))
    prove pow2(exponent) == pow2(up) and pow2(-exponent) == pow2(down)
    pow2_of_sum(shift, 63 - width)
    pow2_of_sum(shift + 63 - width, steps)
    pow2_of_sum(shift + 63 - width + steps, down)
    pow2_of_sum(up, places)
  }

  (half, step) = (pow2(places - 1) * d, pow2(steps) * unit)
  rounds_by_ratio(kept, scaled, half, 2 * size, step)
  if steps > 0 { compares_by_ratio(1 << 53, scaled, half, 2 * size, step) }

  lies_between(steps, kept, size, unit)
  if bits == infinity_bits {
    stays_over(size, unit, infinity_bits - 1, steps * (1 << 52) + kept - 1)
  }
}

proof fn stays_over(size: Int, unit: Int, low: Int, high: Int) {
  require unit > 0, 0 <= low <= high, low % 2 == 1, rounds_over(size, unit, high)
  claim rounds_over(size, unit, low)

  doubles.worth_grows(low, high)
  doubles.worth_grows(low + 1, high + 1)
}

pub proof fn zero_stays(x: F64, d: Int, exponent: Int) {
  require d > 0, is_nearest(x, 0, d, exponent)
  claim x.is_finite() and exactly(x) == 0

  bits = size_bits(x)
  if bits > 0 {
    prove (worth(bits - 1) + worth(bits)) * (d * pow2(-exponent - 1074)) > 0
  }
}

// Neighboring doubles differ by at most a 2^52th, or by the smallest double.
proof fn are_close(bits: Int) {
  require bits >= 0
  claim 0 < worth(bits + 1) - worth(bits)
  claim (worth(bits + 1) - worth(bits)) * (1 << 52) <= max(worth(bits), 1 << 52)

  doublings = max(bits / (1 << 52) - 1, 0)
  kept = bits - doublings * (1 << 52)
  neighbors(doublings, kept + 1)
}

// The nearest double is off by at most a 2^53th of itself, or by the smallest double. Here
// size / unit is the same number as n / d * 2^exponent, in units of that smallest one.
pub proof fn is_close(x: F64, n: Int, d: Int, exponent: Int, size: Int, unit: Int) {
  require d > 0, unit > 0, is_nearest(x, n, d, exponent)
  require n * pow2(exponent + 1074) * unit == size * (d * pow2(-exponent - 1074))
  claim if x.is_finite() {
    (exactly(x) * unit - size).abs() * (1 << 53) <= (exactly(x).abs() + (1 << 53)) * unit
  } else {
    size.abs() > exactly(F64.max_value()) * unit
  }

  unfold is_nearest(x, n, d, exponent)
  bits = size_bits(x)
  (top, bottom) = (n.abs() * pow2(exponent + 1074), d * pow2(-exponent - 1074))
  prove (n < 0) == (size < 0) and 2 * top * unit == 2 * size.abs() * bottom
  compares_by_ratio(worth(bits - 1) + worth(bits), 2 * top, bottom, 2 * size.abs(), unit)
  compares_by_ratio(worth(bits) + worth(bits + 1), 2 * top, bottom, 2 * size.abs(), unit)
  are_close(bits)
  if bits > 0 { are_close(bits - 1) }

  if bits == infinity_bits {
    prove size_bits(F64.max_value()) == bits - 1 and exactly(F64.max_value()) == worth(bits - 1)
    return
  }

  limit = worth(bits) + (1 << 53)
  prove (worth(bits + 1) - worth(bits)) * (1 << 52) * unit <= limit * unit
  prove bits == 0 or (worth(bits) - worth(bits - 1)) * (1 << 52) * unit <= limit * unit
}
