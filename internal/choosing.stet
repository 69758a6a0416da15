// Chooses a slice count for an accuracy, from the entries' exponents alone.
//
// With s slices, an entry's *unit* is R C / 256^s, so the bound's first part is 5 s k units. A
// count is enough if that many can be found in the allowance, with each number rounded down to a
// power of two. The search may overlook most of them, since one more slice needs at most twice as
// many and has 256 times as many. So the choice is never more than one over the least count.

import parallel
import cpu/simd512
import ../ozaki { Accuracy }
import ./bands
import ./outlines { Bulk, Exponent, Outline, block_size, exponent_of, zero_exponent }

// The smallest term, under the largest scales and with the smallest relative part, takes under 700.
pub type Count = Int where 1 <= it <= 1000

// An entry that doesn't have its units in the first quarter of its terms has to have this many
// times as many. That may take the spare slice, but then entries like it needn't have all their
// terms read.
const late_margin = 8

// The exponents of an accuracy's parts, and the number of terms in each entry.
data Goal { relative: Exponent, absolute: Exponent, depth: Size }

// Returns the least count that's enough for the accuracy, or one more.
pub fn slice_count(rows: [Outline], columns: [Outline], depth: Size, accuracy: Accuracy) -> Count {
  goal = Goal {
    relative: exponent_of(accuracy.relative),
    absolute: exponent_of(accuracy.absolute),
    depth,
  }

  // `is_enough` treats a row and a column alike, and stays true with more slices. So neither
  // transposing nor the order of the entries can change the count.
  height = bands.height(rows.size)
  counts = parallel.filled_by(rows.size.ceil_div(height), band => {
    count_for_band(rows.chunk_up_to(band, height), columns, goal)
  })

  counts.max() else 1
}

simd fn count_for_band(rows: [Outline], columns: [Outline], goal: Goal) -> Count {
  simd512.enable()

  // Every column's bulk is as good as this. With dense matrices, that settles a row at a time.
  var weakest = Bulk { count: goal.depth, drop: 0 }
  for column in columns {
    weakest = Bulk {
      count: min(weakest.count, column.bulk.count),
      drop: max(weakest.drop, column.bulk.drop),
    }
  }

  var slices: Count = 1
  for row in rows {
    if are_bulks_enough(slices, row.bulk, weakest, goal) { continue }
    for column in columns {
      while not is_enough(slices, row, column, goal) { slices += 1 }
    }
  }

  slices
}

// Says whether an entry's units can be found, or it has no nonzero term. The quick ways come first.
inline fn is_enough(slices: Count, row: Outline, column: Outline, goal: Goal) -> Bool {
  if row.top == zero_exponent or column.top == zero_exponent { return true }
  needed = 5 * slices * goal.depth
  unit = Int(row.top) + column.top - 8 * slices

  // A term whose factors' exponents add up to e is worth 2^(e + shift) units or more, since each
  // factor and the relative part is at least half of the power above it.
  shift = goal.relative - 3 - unit
  are_bulks_enough(slices, row.bulk, column.bulk, goal)
    or reaches(1, goal.absolute - 1 - unit, needed)
    or are_terms_enough(row, column, shift, needed)
}

// Counts only the terms that are in both lines' bulks, however those are placed.
inline fn are_bulks_enough(slices: Count, row: Bulk, column: Bulk, goal: Goal) -> Bool {
  place = goal.relative - 3 + 8 * slices - row.drop - column.drop
  reaches(row.count + column.count - goal.depth, place, 5 * slices * goal.depth)
}

// Says whether `count` terms of 2^place units make `needed`. Those under one unit don't count.
inline fn reaches(count: Int, place: Int, needed: Int) -> Bool {
  place >= 0 and count > (needed - 1) >> min(place, 63)
}

inline fn are_terms_enough(row: Outline, column: Outline, shift: Int, needed: Int) -> Bool {
  blocks = row.exponents.size / block_size
  plenty = u64(needed).bit_width() - shift  // A term with this exponent is enough alone.
  var found = 0, has_term = false           // `found` is in 256ths of a unit.
  for block in 0..blocks {
    terms = add(row.exponents.chunk(block, block_size), column.exponents.chunk(block, block_size))
    highest = highest_of(terms)
    if highest >= plenty { return true }
    if highest >= zero_exponent / 2 { has_term = true }
    if highest + shift >= 0 {
      found += weigh(terms, highest) << (highest + shift)
      margin = if 4 * block < blocks { 1 } else { late_margin }
      if found >= 256 * margin * needed { return true }
    }

    // Where entries decay, a line's largest one often gives enough, and it may be a long way on.
    if block == 0
        and max(row.top + column.exponents[row.peak], column.top + row.exponents[column.peak])
          >= plenty {
      return true
    }
  }

  not has_term
}

type Block = [i16; block_size]

inline fn add(row: [i16], column: [i16]) -> Block {
  var terms: Block = [0; block_size]
  for at in 0..block_size { terms[at] = row[at] +% column[at] }
  terms
}

inline fn highest_of(terms: Block) -> i16 {
  var highest = i16.min_value()
  for at in 0..block_size { highest = max(highest, terms[at]) }
  highest
}

// Returns the terms' sum, in 256ths of the highest. Terms under a 256th are left out.
inline fn weigh(terms: Block, highest: i16) -> Int {
  var sum = u16(0)
  for at in 0..block_size { sum +%= u16(256) >> min(u16.wrap(highest -% terms[at]), 15) }
  sum
}
