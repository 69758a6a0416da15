// What a double's bits mean. A proof can't follow floating-point arithmetic exactly, so the package
// works on the bits, and its claims are about whole numbers.

// Without their signs, doubles are in the same order as their bits, and the undefined ones are
// last.
pub const infinity_bits = 0x7ff << 52

// The smallest double above 0 is 2^this.
pub const least_exponent = -1074

// This is above the exponent of any bit of a double.
pub const no_bit = 1024

// Returns the bits of a double's size.
pub inline fn size_bits(x: F64) -> Int {
  claim result == x.bits() % (1 << 63)
  claim x.is_finite() == (result < infinity_bits)

  Int(x.bits() & ~(u64(1) << 63))
}

// Returns the least e such that the double with these bits is under 2^e, unless it's 0.
pub inline fn exponent_above(bits: Int) -> Int {
  require bits >= 0

  if bits < 1 << 52 { u64(bits).bit_width() + least_exponent } else { (bits >> 52) - 1022 }
}

// Returns the exponent of the lowest bit that's set in the double with these bits.
pub inline fn lowest_bit(bits: Int) -> Int {
  if bits == 0 {
    no_bit
  } else {
    max(bits >> 52, 1) - 1075 + u64.wrap(bits | (1 << 52)).trailing_zeros()
  }
}

// A finite double's exact value, times 2^1074. That's always a whole number.
pub spec fn exactly(x: F64) -> Int {
  if x.bits() >= 1 << 63 { -worth(size_bits(x)) } else { worth(size_bits(x)) }
}

// The same, for the double with these bits and no sign. The bits of infinity give 2^1024's.
pub spec fn worth(bits: Int) -> Int {
  doublings = max(bits / (1 << 52) - 1, 0)
  (bits - doublings * (1 << 52)) * pow2(doublings)
}

// A double is its significand times 2^doublings, in units of 2^-1074.
pub data Parts { significand: Significand, doublings: Doublings }

type Significand = Int where -(1 << 53) < it < 1 << 53
type Doublings = Int where 0 <= it <= 2046

pub inline fn parts_of(x: F64) -> Parts {
  claim result.doublings == max(size_bits(x) / (1 << 52) - 1, 0)
  claim result.significand.abs() == size_bits(x) - result.doublings * (1 << 52)
  claim if x.bits() >= 1 << 63 { result.significand <= 0 } else { result.significand >= 0 }
  claim exactly(x) == result.significand * pow2(result.doublings)
  claim exactly(x).abs() == result.significand.abs() * pow2(result.doublings)

  // Slicing calls this for every entry, in a loop that's only vectorized if this keeps no guard.
  // That's why it reads the bits itself, and not by `size_bits`.
  bits = x.bits()
  size = Int(bits & ~(u64(1) << 63))
  high_bits = max(size - (1 << 52), 0) & (0x7ff << 52)
  significand = if Int.wrap(bits) < 0 { -(size - high_bits) } else { size - high_bits }
  Parts { significand, doublings: high_bits >> 52 }
}

// The double is also its significand times 2^this.
pub inline fn Parts.exponent(self) -> Int { @doublings + least_exponent }

// A few values that show that `exactly` reads the bits as IEEE 754 does.
pub proof fn reads_bits() {
  claim exactly(0.0) == 0 and exactly(-0.0) == 0 and exactly(5e-324) == 1
  claim exactly(F64.smallest_normal()) == 1 << 52
  claim exactly(1.0) == pow2(1074) and exactly(-0.75) == -3 * pow2(1072)
  claim exactly(F64.max_value()) == ((1 << 53) - 1) * pow2(971 + 1074)
}

// `exponent_above` is what it says.
pub proof fn is_just_above(bits: Int) {
  require 0 <= bits < infinity_bits
  claim (worth(bits) == 0) == (bits == 0)
  claim 0 <= worth(bits) < pow2(exponent_above(bits) + 1074)
  claim if bits > 0 { pow2(exponent_above(bits) + 1074) <= 2 * worth(bits) }

  if bits < 1 << 52 {
    pow2_is_shift(u64(bits).bit_width())
  } else {
    pow2_of_sum(53, bits / (1 << 52) - 1)
    pow2_is_shift(53)
  }
}

pub proof fn worth_grows(low: Int, high: Int) {
  require 0 <= low <= high
  claim 0 <= worth(low) <= worth(high)

  (lower, higher) = (max(low / (1 << 52) - 1, 0), max(high / (1 << 52) - 1, 0))
  pow2_grows(lower, higher)
  if lower < higher { prove worth(low) <= (1 << 53) * pow2(lower) }
}
