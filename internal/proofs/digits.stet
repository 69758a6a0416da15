part of digits

// With the usual rounding, `in_units` is the nearest whole number.
pub proof fn is_within_half(x: F64, unit: Int) {
  // pow2 is 1 for a negative power.
  spec error = in_units(x, unit, half) * pow2(unit + 1074) - exactly(x) * pow2(-unit - 1074)
  claim 2 * error.abs() <= pow2(unit + 1074)
  claim if size_bits(x) == 0 { in_units(x, unit, half) == 0 }
  claim if size_bits(x) == 0 or unit <= lowest_bit(size_bits(x)) { error == 0 }

  (significand, exponent) = (parts_of(x).significand, parts_of(x).exponent())
  n = in_units(x, unit, half)
  (up, down) = (max(unit + 1074, 0), max(-unit - 1074, 0))
  prove pow2(unit + 1074) == pow2(up) and pow2(-unit - 1074) == pow2(down)
  prove exactly(x) == significand * pow2(exponent + 1074)
  if exponent >= unit {
    pow2_of_sum(exponent - unit, up)
    pow2_of_sum(exponent + 1074, down)
  } else {
    shift = unit - exponent
    pow2_is_shift(shift)
    pow2_of_sum(shift, exponent + 1074)
    prove 2 * (n * pow2(shift) - significand).abs() <= pow2(shift)
    prove error == (n * pow2(shift) - significand) * pow2(exponent + 1074)
    if size_bits(x) != 0 and unit <= lowest_bit(size_bits(x)) {
      drops_zeros(size_bits(x), significand, exponent, shift)
    }
  }
}

proof fn drops_zeros(bits: Int, significand: Int, exponent: Int, shift: Int) {
  require 0 < bits <= Int.max_value(), exponent == max(bits / (1 << 52), 1) - 1075
  require significand.abs() == bits - (exponent + 1074) * (1 << 52)
  require 0 < shift <= lowest_bit(bits) - exponent
  claim shift_rounded(significand, shift, half) * (1 << shift) == significand

  prove shift <= 52
  prove u64.wrap(bits | (1 << 52)).trailing_zeros() >= shift
  prove bits & ((1 << shift) - 1) == 0 by bits
  prove significand % (1 << shift) == 0
}

// A higher word can be worked out by itself, with the right rounding.
pub proof fn skips_words(x: F64, unit: Int, words: Int) {
  require words >= 0
  decreases words
  claim above(in_units(x, unit, half), 8 * words)
    == in_units(x, unit + 64 * words, if words == 0 { half } else { half_and_offsets })

  if words == 0 { return }
  skips_words(x, unit, words - 1)
  above_adds(in_units(x, unit, half), 8 * (words - 1), 8)
  (significand, exponent) = (parts_of(x).significand, parts_of(x).exponent())
  rounding = if words == 1 { half } else { half_and_offsets }
  skips_word(significand, exponent - unit - 64 * (words - 1), rounding)
}

pub proof fn above_adds(n: Int, first: Int, more: Int) {
  require first >= 0, more >= 0
  decreases more
  claim above(n, first + more) == above(above(n, first), more)

  if more > 0 { above_adds(n, first, more - 1) }
}

spec fn shifted(significand: Int, shift: Int, rounding: Int) -> Int {
  if shift >= 0 { return significand * pow2(shift) }
  if significand.abs() >= 1 << 53 or not (half <= rounding <= half_and_offsets) { return 0 }
  shift_rounded(significand, min(-shift, 62), rounding)
}

proof fn above_eight(n: Int) {
  claim above(n, 8) == (n + Int(0x4040_4040_4040_4040) * 2).floor_div(1 << 64)
}

proof fn skips_word(significand: Int, shift: Int, rounding: Int) {
  require significand.abs() < 1 << 53, half <= rounding <= half_and_offsets
  claim above(shifted(significand, shift, rounding), 8)
    == shifted(significand, shift - 64, half_and_offsets)

  above_eight(shifted(significand, shift, rounding))
  if shift >= 64 {
    pow2_step(shift - 64, 64)
  } else if shift >= 0 {
    pow2_is_shift(shift)
    prove (significand * (1 << shift) + 2 * half_and_offsets).floor_div(1 << 64)
      == shift_rounded(significand, min(64 - shift, 62), half_and_offsets)
  }
}

proof fn keeps_low_bits(n: Int, shift: Int) {
  require Int.min_value() <= n <= Int.max_value(), shift >= 0
  claim (n * pow2(shift) - if shift < 64 { n <<% shift } else { 0 }) % (1 << 64) == 0

  if shift >= 64 { pow2_step(shift - 64, 64) } else { pow2_is_shift(shift) }
}

proof fn reads_digits(word: u64, n: Int) {
  require (n - worth(word)) % (1 << 64) == 0
  claim has_digits(word, n)

  a8 = (n - worth(word)) / (1 << 64)
  a7 = 256 * a8 + byte_of(word, 7)
  a6 = 256 * a7 + byte_of(word, 6)
  a5 = 256 * a6 + byte_of(word, 5)
  a4 = 256 * a5 + byte_of(word, 4)
  prove above(n, 4) == a4
  prove above(n, 6) == a6
  prove above(n, 7) == a7
}
