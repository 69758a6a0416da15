// Rounds a double to a whole number of units, and writes that in base 256 with digits from -128 to
// 127. Eight digits are worked out together, as the bytes of a word.

part proofs/digits

import ./arithmetic { pow2_step }
import ./doubles { exactly, lowest_bit, parts_of, size_bits }

const digit_offsets: u64 = 0x8080_8080_8080_8080

// What's added to a number before its fraction is dropped, in units of 2^-63.
pub type Rounding = Int where half <= it <= half_and_offsets

pub const half = 1 << 62

// Above the last eight digits, the fraction is more digits. Each has an offset of 128, or half of
// the place above it. This stands for all of those, since it's longer than a double's bits.
pub const half_and_offsets = Int(digit_offsets >> 1)

// What's left of n without its lowest `places` digits.
pub spec fn above(n: Int, places: Int) -> Int {
  decreases max(places, 0)

  if places <= 0 { n } else { (above(n, places - 1) + 128).floor_div(256) }
}

pub spec fn digit(n: Int, place: Int) -> Int { above(n, place) - 256 * above(n, place + 1) }

// x / 2^unit, plus `rounding`, without its fraction.
pub spec fn in_units(x: F64, unit: Int, rounding: Int) -> Int {
  opaque
  parts = parts_of(x)
  shifted(parts.significand, parts.exponent() - unit, rounding)
}

// Returns a double's eight digits from 2^unit up. The bits that are shifted out at the top belong
// to higher digits.
pub inline fn word_of(x: F64, unit: i32, rounding: Rounding) -> u64 {
  claim has_digits(result, in_units(x, unit, rounding))

  parts = parts_of(x)
  (significand, exponent) = (parts.significand, parts.exponent())
  shift = exponent - unit
  n = shift_rounded(significand, max(min(unit - exponent, 62), 0), rounding)
  low_bits = if shift < 64 { n <<% max(shift, 0) } else { 0 }
  word = signed_digits(low_bits)
  proof {
    keeps_low_bits(n, max(shift, 0))
    prove in_units(x, unit, rounding) == n * pow2(max(shift, 0))
    reads_digits(word, in_units(x, unit, rounding))
  }

  word
}

// Says that a word's bytes are the lowest eight digits of n.
pub spec fn has_digits(word: u64, n: Int) -> Bool {
  opaque
  every place in 0..8 { byte_of(word, place) == digit(n, place) }
}

pub spec fn byte_of(word: u64, place: Int) -> Int {
  if 0 <= place < 8 { i8.wrap(word >> (8 * place)) } else { 0 }
}

// Returns significand / 2^shift, plus `rounding`, without its fraction.
inline fn shift_rounded(significand: Int, shift: Int, rounding: Rounding) -> Int {
  require -(1 << 53) < significand < 1 << 53, shift >= 0

  claim if rounding == half {
    2 * (result * (1 << shift) - significand).abs() <= 1 << shift
  }

  // By 62 places the answer is 0, as it is for any more.
  places = min(shift, 62)
  (significand + (rounding >> (63 - places))) >> places
}

// Returns the lowest eight digits of `n` as the bytes of a word. Adding 128 to each digit makes it
// an ordinary unsigned one, so one addition does all of the carrying.
inline fn signed_digits(n: Int) -> u64 {
  claim (n - worth(result)) % (1 << 64) == 0
  claim if -(1 << 62) <= n <= 1 << 62 { n == worth(result) }

  (u64.wrap(n) +% digit_offsets) ^ digit_offsets
}

spec fn worth(word: u64) -> Int {
  byte_of(word, 0)
    + byte_of(word, 1) * (1 << 8)
    + byte_of(word, 2) * (1 << 16)
    + byte_of(word, 3) * (1 << 24)
    + byte_of(word, 4) * (1 << 32)
    + byte_of(word, 5) * (1 << 40)
    + byte_of(word, 6) * (1 << 48)
    + byte_of(word, 7) * (1 << 56)
}
