// Rounds an exact number to the nearest double.

part proofs/rounding

import ./doubles { exactly, infinity_bits, least_exponent, size_bits, worth }

// A number this large has a double's 53 bits, one more to round by, and one to spare.
pub const enough_bits = 1 << 55

// Says that x is the double that's nearest to n / d * 2^exponent, as IEEE 754 rounds. That's an
// infinity if the number is too large. But it's never -0.
pub spec fn is_nearest(x: F64, n: Int, d: Int, exponent: Int) -> Bool {
  opaque
  bits = size_bits(x)

  // pow2 is 1 for a negative power.
  (size, unit) = (n.abs() * pow2(exponent + 1074), d * pow2(-exponent - 1074))
  bits <= infinity_bits
    and (x.bits() >= 1 << 63) == (n < 0 and bits > 0)
    and (bits == 0 or rounds_over(size, unit, bits - 1))
    and (bits == infinity_bits or not rounds_over(size, unit, bits))
}

// Says that size / unit is past the halfway point from the double with these bits to the next. A
// tie goes to the one whose bits are even.
spec fn rounds_over(size: Int, unit: Int, bits: Int) -> Bool {
  halfway = (worth(bits) + worth(bits + 1)) * unit
  2 * size > halfway or (2 * size == halfway and bits % 2 == 1)
}

// Says that `top` rounds as n / d does. It either is that number, or is long enough that an odd
// last bit can stand for all the rest.
pub spec fn stands_for(top: Int, n: Int, d: Int) -> Bool {
  n == top * d or (top % 2 != 0 and top.abs() >= 1 << 54 and (top - 1) * d < n < (top + 1) * d)
}

// Returns the double that's nearest to n * 2^exponent.
internal inline fn to_double(n: Int, exponent: Int) -> F64 {
  require -(1 << 62) <= exponent <= 1 << 62
  proved require n > Int.min_value()

  size = u64.wrap(max(n, 0 -% n))
  width = min(size.bit_width(), 63)

  // With its top bit in place 62, a number loses ten bits, or more if the double is subnormal.
  doublings = exponent + width - 53 - least_exponent
  kept = round_off(size <<% (63 - width), (10 - doublings).clamp(10, 64))
  assemble(n < 0, if n == 0 { 0 } else { doublings.clamp(0, 2046) }, kept)
}

// The same in fewer steps, for an answer that can't be subnormal or too large. This suits vectors.
internal inline fn to_normal_double(n: Int, exponent: Int) -> F64 {
  proved require n > Int.min_value(), is_normal(exponent)

  claim identical(result, to_double(n, exponent)) and result.is_finite()

  size = u64.wrap(max(n, 0 -% n))
  width = size.bit_width()
  doublings = exponent + width - 53 - least_exponent
  raised = size <<% ((63 - width) & 63)
  kept = (raised +% 511 +% ((raised >> 10) & 1)) >> 10
  bits = if n == 0 { 0 } else { (u64.wrap(doublings) <<% 52) +% kept }
  prove width <= 63 and raised < 1 << 63 and raised == size <<% (63 - width)
  prove kept == round_off(raised, 10) by bits
  proof if n != 0 { assembles_normal(n, doublings, kept) }
  F64.from_bits(bits | (u64.wrap(n) & (1 << 63)))
}

// Says that 2^exponent times any Int but 0 is a normal double's size.
pub inline fn is_normal(exponent: Int) -> Bool { -1022 <= exponent <= 1023 - 63 }

// Returns n / 2^places to the nearest whole number. A tie goes to the even one.
inline fn round_off(n: u64, places: Int) -> u64 {
  require 10 <= places <= 64
  proved require n < 1 << 63

  claim is_rounded(Int(result), Int(n), 1 << (places - 1))
  claim result <= 1 << 53 and (places > 10 or n < 1 << 62 or result >= 1 << 52)

  halves = n >> (places - 1)
  is_inexact = halves <<% (places - 1) != n
  (halves +% (((halves >> 1) & 1) | if is_inexact { 1 } else { 0 })) >> 1
}

// A significand's leading bit adds one to the exponent's field, as does a carry out of it.
inline fn assemble(is_negative: Bool, doublings: Int, significand: u64) -> F64 {
  require 0 <= doublings <= 2046
  proved require significand <= 1 << 53

  claim size_bits(result) == min(doublings * (1 << 52) + Int(significand), infinity_bits)
  claim (result.bits() >= 1 << 63) == (is_negative and size_bits(result) > 0)

  bits = min((u64(doublings) << 52) +% significand, infinity_bits)
  F64.from_bits(if is_negative and bits > 0 { bits | (1 << 63) } else { bits })
}
