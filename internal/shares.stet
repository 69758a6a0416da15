// Weighs just the heaviest terms of an entry, as a sum of products of bytes. On dense matrices that
// settles nearly every entry, several times as fast as `are_terms_enough`.
//
// This mustn't change a count, so it only settles entries that `are_terms_enough` would. It asks
// for the same margins, and for as much more as that could overlook of these terms.

part of choosing

// A factor's *share* is 2^this if it has its line's top exponent, and half as much for each under.
const share_bits = 5

type Share = i8 where 0 <= it <= 1 << share_bits

// The products of an entry's shares are enough if the first `quarter` add up to more than `early`,
// or all of them to more than `late`.
data Quota { quarter: Size, early: Int, late: Int }

// Returns none if shares are worth too little to be any use with this count.
inline fn Quota.of(slices: Count, goal: Goal) -> Quota? {
  claim if result is some(quota) { quota.is_for(slices, goal) }

  // Shares whose product is 1 are worth 2^place half units.
  place = goal.term_place(slices, 2 * share_bits) + 1
  if place < 0 { return none }
  needed = goal.needed(slices)

  // What's overlooked is half a unit, or a 512th of a term that isn't plenty. That's 2 at most.
  overlooked = if place > max(u64(needed).bit_width() - 9, 0) { 0 } else { 2 }
  quarter = goal.depth.ceil_div(4 * block_size) * block_size
  early = ((2 * needed - 1) >> min(place, 63)) + overlooked * quarter
  late = ((2 * late_margin * needed - 1) >> min(place, 63)) + overlooked * goal.depth
  proof pow2_is_shift(min(place, 63))
  proof pow2_grows(min(place, 63), place)
  Quota { quarter, early, late }
}

inline fn Quota.is_met(self, row: [Share], column: [Share]) -> Bool {
  require row.size == column.size, @quarter <= row.size

  claim if result {
    shares_sum(row, column, row.size) > @late or shares_sum(row, column, @quarter) > @early
  }

  // A short sum costs little more than its first quarter, and is likelier to be enough.
  if @quarter <= block_size {
    dot(row, column, row.size) > @late or dot(row, column, @quarter) > @early
  } else {
    dot(row, column, @quarter) > @early or dot(row, column, row.size) > @late
  }
}

// A sum of millions of terms may wrap, which only makes it less.
inline fn dot(row: [Share], column: [Share], count: Size) -> Int {
  require count <= row.size, count <= column.size

  claim result <= shares_sum(row, column, count)

  var sum = i32(0)
  for step in 0..count { sum +%= i32(u8(row[step])) * i32(column[step]) }

  sum
}

simd fn shares_of(line: Outline) -> List<Share> {
  proved require line.is_valid(line.depth)

  claim are_shares_of(result, line)

  simd512.enable()
  var shares = List<Share>.filled(line.exponents.size, 0)
  for step, exponent in line.exponents {
    shares[step] = i8(u16(1 << share_bits) >> min(u16.wrap(line.top -% exponent), 15))
  }

  shares
}
