// Weighs just the heaviest terms of an entry, as a sum of products of bytes. On dense matrices that
// settles nearly every entry, several times as fast as `are_terms_enough`.
//
// This mustn't change a count, so it only settles entries that `are_terms_enough` would. It asks
// for the same margins, and for as much more as that could overlook of these terms.

part of choosing

// A factor's *share* is 2^this if it has its line's top exponent, and half as much for each under.
const share_bits = 5

// Making a row's shares only pays if it has at least this many entries to settle.
const fewest_columns = 8

// Shares are given up for the rest of a row once they've failed this many more times than they've
// succeeded.
const starting_credit = 3

type Share = i8 where 0 <= it <= 1 << share_bits

// The products of an entry's shares are enough if the first `quarter` add up to more than `early`,
// or all of them to more than `late`.
data Quota { quarter: Size, early: Int, late: Int }

// Returns the quota for a row's entries, or none if shares wouldn't pay. They do if the row and its
// columns are dense enough for their bulks to overlap, and some entry needs its terms read.
inline fn quota_for_row(
  slices: Count,
  row: Outline,
  columns: [Outline],
  weakest: Bulk,
  goal: Goal,
) -> Quota? {
  proved require row.is_valid(goal.depth), are_valid(columns, goal.depth)

  claim if result is some(quota) { quota.is_for(slices, goal) }

  if columns.size < fewest_columns or row.bulk.count + weakest.count <= goal.depth { return none }
  if columns.all(column => is_plainly_enough(slices, row, column, goal)) { return none }
  Quota.of(slices, goal)
}

// Gives the same count as `raised_for_row`, but passes over the entries that meet the quota. Most
// products never need the columns' shares, so those are empty until the first call makes them.
inline fn raised_by_shares(
  least: Count,
  row: Outline,
  columns: [Outline],
  edit column_shares: List<List<Share>>,
  quota: Quota,
  goal: Goal,
) -> Count {
  proved require row.is_valid(goal.depth), are_valid(columns, goal.depth)
  proved require are_unmade_or_shares_of(column_shares, columns), quota.is_for(least, goal)

  claim is_raised(least, result, row, columns, goal)
  claim are_unmade_or_shares_of(column_shares, columns)

  row_shares = shares_of(row)
  if column_shares.is_empty() { column_shares = columns.map(shares_of) }

  var slices = least, credit = starting_credit
  for j, column in columns {
    invariant is_raised(least, slices, row, columns[..j], goal)

    if credit > 0 and quota.is_met(row_shares, column_shares[j]) {
      proof quota_covers(least, row, column, row_shares, column_shares[j], quota, goal)
      credit += 1
    } else {
      credit -= 1
      slices = raised_for_entry(slices, row, column, goal)
    }
  }

  slices
}

// Returns none if shares are worth too little to be any use with this count.
inline fn Quota.of(slices: Count, goal: Goal) -> Quota? {
  claim if result is some(quota) { quota.is_for(slices, goal) }

  // Shares whose product is 1 are worth 2^place half units.
  place = goal.term_place(slices, 2 * share_bits) + 1
  if place < 0 { return none }
  needed = goal.needed(slices)

  // What's overlooked is half a unit, or a 512th of a term that isn't plenty. That's 2 at most.
  overlooked = if place > max(u64(needed).bit_width() - 9, 0) { 0 } else { 2 }
  quarter = goal.depth.ceil_div(4 * block_size) * block_size
  early = ((2 * needed - 1) >> min(place, 63)) + overlooked * quarter
  late = ((2 * late_margin * needed - 1) >> min(place, 63)) + overlooked * goal.depth
  proof pow2_is_shift(min(place, 63))
  proof pow2_grows(min(place, 63), place)
  Quota { quarter, early, late }
}

inline fn Quota.is_met(self, row: [Share], column: [Share]) -> Bool {
  require row.size == column.size, @quarter <= row.size

  claim if result {
    shares_sum(row, column, row.size) > @late or shares_sum(row, column, @quarter) > @early
  }

  // A short sum costs little more than its first quarter, and is likelier to be enough.
  if @quarter <= block_size {
    dot(row, column, row.size) > @late or dot(row, column, @quarter) > @early
  } else {
    dot(row, column, @quarter) > @early or dot(row, column, row.size) > @late
  }
}

// A sum of millions of terms may wrap, which only makes it less.
inline fn dot(row: [Share], column: [Share], count: Size) -> Int {
  require count <= row.size, count <= column.size

  claim result <= shares_sum(row, column, count)

  var sum = i32(0)
  for step in 0..count { sum +%= i32(u8(row[step])) * i32(column[step]) }

  sum
}

simd fn shares_of(line: Outline) -> List<Share> {
  proved require line.is_valid(line.depth)

  claim are_shares_of(result, line)

  simd512.enable()
  var shares = List<Share>.filled(line.exponents.size, 0)
  for step, exponent in line.exponents {
    shares[step] = i8(u16(1 << share_bits) >> min(u16.wrap(line.top -% exponent), 15))
  }

  shares
}
