part of totals

spec fn place_at(finished: [List<u16>], at: Int, index: Int) -> Int {
  claim 0 <= result < 65_536

  if finished.get(index) is some(places) { places.get(at) else 0 } else { 0 }
}

// What a total's `count` smallest places are worth, in units of the smallest.
spec fn fraction(finished: [List<u16>], at: Int, count: Int) -> Int {
  decreases max(count, 0)
  claim 0 <= result < pow2(16 * count)

  if count <= 0 { return 0 }
  proof pow2_step(16 * (count - 1), 16)
  fraction(finished, at, count - 1) + place_at(finished, at, count - 1) * pow2(16 * (count - 1))
}

proof fn finishes_place(carry: Int, finished: [List<u16>], places: List<u16>, at: Int) {
  require 0 <= at < places.size
  claim total_of(carry, finished + [places], at)
    == total_of(carry * 65_536 + places[at], finished, at)

  pow2_step(16 * finished.size, 16)
}

spec fn is_carried_up_to(
  end: Int,
  low: [i32],
  high: [i32],
  carries: [F64],
  entries: [F64],
  places: [u16],
) -> Bool {
  low.size == entries.size
    and high.size == entries.size
    and carries.size == entries.size
    and places.size == entries.size
    and every at, entry in entries {
      if at < end {
        held_in(entry) * 65_536 + places[at] == with_pair(carries[at], low[at], high[at])
      } else {
        identical(entry, carries[at])
      }
    }
}

proof fn is_in_band(at: Int, size: Int, count: Int) {
  require 0 <= at < count * size, count >= 0, size >= 0
  claim size > 0 and 0 <= at / size < count
}

proof fn band_exponents(rows: [i32], columns: [i32], first: Int, height: Int) {
  require first >= 0, height >= 0

  spec start = first * columns.size
  claim if first <= rows.size {
    every at in start..min(start + height * columns.size, rows.size * columns.size) {
      exponent_at(rows, columns, at)
        == exponent_at(rows[first..min(first + height, rows.size)], columns, at - start)
    }
  }

  if first > rows.size or columns.size == 0 { return }
}

spec fn byte_at(finished: [List<u16>], at: Int, index: Int) -> Int {
  claim 0 <= result < 256

  place = place_at(finished, at, index / 2)
  if index % 2 == 0 { place % 256 } else { place / 256 }
}

// The same as `fraction`, by bytes.
spec fn low_bytes(finished: [List<u16>], at: Int, count: Int) -> Int {
  decreases max(count, 0)
  claim 0 <= result < pow2(8 * count)

  if count <= 0 { return 0 }
  proof pow2_step(8 * (count - 1), 8)
  low_bytes(finished, at, count - 1) + byte_at(finished, at, count - 1) * pow2(8 * (count - 1))
}

proof fn bytes_are_places(finished: [List<u16>], at: Int, count: Int) {
  require count >= 0
  decreases count
  claim low_bytes(finished, at, 2 * count) == fraction(finished, at, count)

  if count == 0 { return }
  bytes_are_places(finished, at, count - 1)
  pow2_step(16 * (count - 1), 8)
}

// Says that `top` is n / d, or is the odd one of the whole numbers on each side of it.
spec fn is_odd_rounded(top: Int, n: Int, d: Int) -> Bool {
  n == top * d or (top % 2 != 0 and (top - 1) * d < n < (top + 1) * d)
}

spec fn are_top_places(places: Int, finished: [List<u16>], at: Int) -> Bool {
  opaque
  0 <= places < 1 << quick_places
    and is_odd_rounded(
      places,
      fraction(finished, at, finished.size) * (1 << quick_places),
      pow2(16 * finished.size),
    )
}

spec fn Row.has_places(self, column: Int) -> Bool {
  @first.get(column) is some(first)
    and @second.get(column) is some(second)
    and @third.get(column) is some(third)
    and @rest.get(column) is some(rest)
    and are_top_places(top_places(first, second, third, rest), @finished, @start + column)
}

spec fn Row.is_rounded(self, column: Int, carry: F64, entry: F64) -> Bool {
  whole = with_pair(carry, @low.get(column) else 0, @high.get(column) else 0)
  exponent = Int(@row_exponent) + (@column_exponents.get(column) else 0)
  is_total(entry, whole, @finished, @start + column, exponent)
}

spec fn Row.is_rounded_up_to(self, end: Int, carries: [F64], entries: [F64]) -> Bool {
  carries.size == entries.size and every column, entry in entries {
    if column < end {
      @is_rounded(column, carries[column], entry)
    } else {
      identical(entry, carries[column])
    }
  }
}

proof fn reads_places(
  finished: [List<u16>],
  at: Int,
  first: u16,
  second: u16,
  third: u16,
  rest: u16,
) {
  spec count = finished.size

  require first == place_at(finished, at, count - 1), second == place_at(finished, at, count - 2)
  require third == place_at(finished, at, count - 3)
  require (rest == 0) == (fraction(finished, at, count - 3) == 0)

  claim are_top_places(top_places(first, second, third, rest), finished, at)

  unfold are_top_places(top_places(first, second, third, rest), finished, at)
  unfold fraction(finished, at, count) 4
  if count < 3 { return }

  pow2_step(16 * (count - 3), 16)
  pow2_step(16 * (count - 3), 32)
  pow2_step(16 * (count - 3), 48)
}

// Rounding to odd twice is like doing it once.
proof fn odd_rounds_again(top: Int, middle: Int, step: Int, n: Int, d: Int) {
  require d > 0, step > 0, is_odd_rounded(top, middle, step), is_odd_rounded(middle, n, d)
  require step == 1 or step % 2 == 0
  claim is_odd_rounded(top, n, step * d)

  if step == 1 { return }
}

proof fn appends_places(whole: Whole, places: Int) {
  require 0 <= places < 1 << quick_places

  spec shift = room_for_places(whole)
  spec top = with_places(whole, places, shift)
  claim 0 <= shift <= quick_places and top > Int.min_value()
  claim is_odd_rounded(top, whole * (1 << quick_places) + places, 1 << (quick_places - shift))

  claim if shift < quick_places or whole.abs() >= 256 { top.abs() >= 1 << 54 } by bits
}

proof fn rounds_quickly(
  whole: Whole,
  places: Int,
  exponent: Exponent,
  finished: [List<u16>],
  at: Int,
) {
  require are_top_places(places, finished, at)
  require 0 <= places < 1 << quick_places, can_round_quickly(whole, places, exponent)
  claim is_total(round_quickly(whole, places, exponent), whole, finished, at, exponent)

  appends_places(whole, places)
  shift = room_for_places(whole)
  top = with_places(whole, places, shift)
  (total, d, step) =
    (total_of(whole, finished, at), pow2(16 * finished.size), pow2(quick_places - shift))
  middle = whole * (1 << quick_places) + places
  pow2_is_shift(quick_places - shift)
  pow2_is_shift(quick_places)
  pow2_of_sum(shift, quick_places - shift)
  odd_rounds_again(top, middle, step, total * (1 << quick_places), d)
  prove total * (1 << quick_places) == total * pow2(shift) * step
  odd_rounds_by_ratio(top, total * pow2(shift), d, step)
  prove stands_for(top, total * pow2(shift), d)

  rounding.rounds_to_nearest(top, shift, total, d, exponent)
}

proof fn odd_rounds_by_ratio(top: Int, n: Int, d: Int, factor: Int) {
  require factor > 0
  claim is_odd_rounded(top, n, d) == is_odd_rounded(top, n * factor, d * factor)
  claim (n == top * d) == (n * factor == top * (d * factor))
}

proof fn rounds_by_bytes(
  top: Int,
  has_more: Bool,
  total: Int,
  rest: Int,
  unread: Int,
  shift: Int,
  exponent: Int,
) {
  require Int.min_value() < top <= Int.max_value(), -(1 << 62) <= exponent - shift <= 1 << 62
  require unread >= 0, shift >= 0, total == top * pow2(unread) + rest, 0 <= rest < pow2(unread)
  require has_more == (rest != 0), not has_more or top.abs() >= enough_bits
  claim is_nearest(
    to_double(top | Int(has_more), exponent - shift),
    total,
    pow2(unread + shift),
    exponent,
  )

  odd = top | Int(has_more)
  prove odd == if has_more and top % 2 == 0 { top + 1 } else { top }
  pow2_of_sum(unread, shift)
  rounding.rounds_to_nearest(odd, shift, total, pow2(unread + shift), exponent)
}
