// Chooses a slice count for an accuracy, from the entries' exponents alone.
//
// With s slices, an entry's *unit* is R C / 256^s, so the bound's first part is 5 s k units. A
// count is enough if that many can be found in the allowance, with each number rounded down to a
// power of two. The search may overlook most of them, since one more slice needs at most twice as
// many and has 256 times as many. So the choice is never more than one over the least count.
//
// There are three ways to find an entry's units, each slower than the one before: from its lines'
// bulks, which reads no terms; from its heaviest terms, as shares (shares.stet); and by weighing
// its terms a block at a time. Only the last ever raises the count.

part shares
part proofs/choosing

import parallel
import cpu/simd512
import ../ozaki { Accuracy }
import ./arithmetic { pow2_step }
import ./bands
import ./outlines { Bulk, Exponent, Outline, block_size, exponent_of, reaching, zero_exponent }
import ./truncation

// The smallest term, under the largest scales and with the smallest relative part, takes under 700.
pub type Count = Int where 1 <= it <= 1000

// An entry that doesn't have its units in the first quarter of its terms has to have this many
// times as many. That may take the spare slice, but then entries like it needn't have all their
// terms read.
const late_margin = 8

// A number is at least half of the power of two that's above it, so going by its exponent costs a
// bit. A term's worth has this many such numbers: its two factors, and the relative part.
const rounded_numbers = 3

// This many columns' shares stay in a core's own cache, while each row of a band is read.
const strip_width = 64

// The exponents of an accuracy's parts, and the number of terms in each entry.
pub data Goal { relative: Exponent, absolute: Exponent, depth: Size }

pub fn Goal.new(accuracy: Accuracy, depth: Size) -> Goal {
  Goal { relative: exponent_of(accuracy.relative), absolute: exponent_of(accuracy.absolute), depth }
}

// Returns the units that each entry needs.
inline fn Goal.needed(self, slices: Count) -> Int { truncation.units(slices, @depth) }

// A term adds at least 2^this units to its entry's allowance, if its two factors' exponents are
// `drop` under their lines' tops in all.
inline fn Goal.term_place(self, slices: Count, drop: Int) -> Int {
  @relative - rounded_numbers + 8 * slices - drop
}

// Returns the least count that's enough for the accuracy, or one more.
pub fn slice_count(rows: [Outline], columns: [Outline], goal: Goal) -> Count {
  require rows.all(row => row.depth == goal.depth)
  require columns.all(column => column.depth == goal.depth)

  claim are_covered_by(result, rows, columns, goal)
  claim result == 1 or is_any_scarce(result - 1, rows, columns, goal)

  // `is_enough` treats a row and a column alike, and stays true with more slices. So neither
  // transposing nor the order of the entries can change the count.
  (height, across) = (bands.height(rows.size), columns.size.ceil_div(strip_width))
  counts = parallel.filled_by(rows.size.ceil_div(height) * across, at => {
    count_for_part(
      rows.chunk_up_to(at / across, height),
      columns.chunk_up_to(at % across, strip_width),
      goal,
    )
  })

  slices = counts.max() else 1
  prove every i, row in rows {
    every j, column in columns { is_covered_by(slices, row, column, goal) }
  } by {
    (band, strip) = (i / height, j / strip_width)
    at = band * across + strip
    prove at < counts.size and at / across == band and at % across == strip
    prove identical(column, columns.chunk_up_to(strip, strip_width)[j % strip_width])
    prove are_covered_by(
      counts[at],
      rows.chunk_up_to(band, height),
      columns.chunk_up_to(strip, strip_width),
      goal,
    )
  }

  slices
}

// Does the same for one core's part of the product, a row at a time.
simd fn count_for_part(rows: [Outline], columns: [Outline], goal: Goal) -> Count {
  proved require are_valid(rows, goal.depth), are_valid(columns, goal.depth)

  claim are_covered_by(result, rows, columns, goal)
  claim result == 1 or is_any_scarce(result - 1, rows, columns, goal)

  simd512.enable()
  weakest = weakest_bulk(columns, goal.depth)
  var slices: Count = 1, column_shares = List<List<Share>>()
  for i, row in rows {
    invariant are_covered_by(slices, rows[..i], columns, goal)
    invariant are_unmade_or_shares_of(column_shares, columns)

    if is_row_plainly_enough(slices, row, columns, weakest, goal) { continue }

    // The first row goes without shares, since it has yet to set a count for them to meet.
    if i > 0 and quota_for_row(slices, row, columns, weakest, goal) is some(quota) {
      slices = raised_by_shares(slices, row, columns, edit column_shares, quota, goal)
    } else {
      slices = raised_for_row(slices, row, columns, goal)
    }
  }

  slices
}

// Returns a bulk that every column's is as good as.
inline fn weakest_bulk(columns: [Outline], depth: Size) -> Bulk {
  claim is_weakest(result, columns)

  var weakest = Bulk { count: depth, drop: 0 }
  for column in columns {
    weakest = Bulk {
      count: min(weakest.count, column.bulk.count),
      drop: max(weakest.drop, column.bulk.drop),
    }
  }

  weakest
}

// Tries to settle a whole row at once, as is usually possible with dense matrices.
inline fn is_row_plainly_enough(
  slices: Count,
  row: Outline,
  columns: [Outline],
  weakest: Bulk,
  goal: Goal,
) -> Bool {
  proved require row.is_valid(goal.depth), are_valid(columns, goal.depth)
  proved require is_weakest(weakest, columns)

  claim if result { is_row_covered_by(slices, row, columns, goal) }

  if not are_bulks_enough(slices, row.bulk, weakest, goal) { return false }
  prove every column in columns { is_covered_by(slices, row, column, goal) } by {
    bulks_cover(slices, row, column, weakest, goal)
  }

  true
}

// Returns the first count from `least` on that's enough for all of a row's entries.
inline fn raised_for_row(least: Count, row: Outline, columns: [Outline], goal: Goal) -> Count {
  proved require row.is_valid(goal.depth), are_valid(columns, goal.depth)

  claim is_raised(least, result, row, columns, goal)

  var slices = least
  for column in columns { slices = raised_for_entry(slices, row, column, goal) }

  slices
}

inline fn raised_for_entry(least: Count, row: Outline, column: Outline, goal: Goal) -> Count {
  proved require row.is_valid(goal.depth), column.is_valid(goal.depth)

  claim result >= least and is_covered(result, row, column, goal)
  claim result == least or is_scarce(result - 1, row, column, goal)

  // Nearly every entry stops here, and that's faster outside the loop.
  if is_enough(least, row, column, goal) { return least }

  var slices: Count = least + 1
  while not is_enough(slices, row, column, goal) { slices += 1 }
  slices
}

// Says whether an entry's units can be found, or it has no nonzero term.
inline fn is_enough(slices: Count, row: Outline, column: Outline, goal: Goal) -> Bool {
  proved require row.is_valid(goal.depth), column.is_valid(goal.depth)

  claim if result {
    is_covered(slices, row, column, goal)
  } else {
    is_scarce(slices, row, column, goal)
  }

  if is_plainly_enough(slices, row, column, goal) { return true }

  // A term whose factors' exponents add up to e is worth 2^(e + shift) units or more.
  shift = goal.term_place(slices, Int(row.top) + column.top)
  are_terms_enough(row, column, goal.depth, shift, goal.needed(slices))
}

// Tries the ways that read no terms.
inline fn is_plainly_enough(slices: Count, row: Outline, column: Outline, goal: Goal) -> Bool {
  proved require row.is_valid(goal.depth), column.is_valid(goal.depth)

  claim if result { is_covered(slices, row, column, goal) }

  proof if bulks_reach(slices, row.bulk, column.bulk, goal) {
    bulks_cover(slices, row, column, column.bulk, goal)
  }

  if row.top == zero_exponent or column.top == zero_exponent { return true }
  unit = Int(row.top) + column.top - 8 * slices
  are_bulks_enough(slices, row.bulk, column.bulk, goal)
    or reaches(1, goal.absolute - 1 - unit, goal.needed(slices))
}

// Counts only the terms that are in both lines' bulks, however those are placed.
inline fn are_bulks_enough(slices: Count, row: Bulk, column: Bulk, goal: Goal) -> Bool {
  claim result == bulks_reach(slices, row, column, goal)

  place = goal.term_place(slices, Int(row.drop) + column.drop)
  reaches(row.count + column.count - goal.depth, place, goal.needed(slices))
}

// Says whether `count` terms of 2^place units make `needed`. Those under one unit don't count.
pub inline fn reaches(count: Int, place: Int, needed: Int) -> Bool {
  proved require needed >= 0

  claim result == (place >= 0 and count * pow2(place) >= needed)

  proof if place >= 0 {
    pow2_is_shift(min(place, 63))
    pow2_grows(min(place, 63), place)
  }

  place >= 0 and count > (needed - 1) >> min(place, 63)
}

inline fn are_terms_enough(
  row: Outline,
  column: Outline,
  depth: Size,
  shift: Int,
  needed: Int,
) -> Bool {
  proved require row.is_valid(depth), column.is_valid(depth), shift < 24_000

  spec total = weight(row, column, shift, depth)
  claim if result { not has_a_term(row, column, depth) or total >= 256 * needed }
  claim if not result {
    has_a_term(row, column, depth) and total <= 12 * 256 * needed + 128 * depth
  }

  proof weight_has_terms(row, column, shift, depth, row.exponents.size)
  proof if needed >= 0 { one_term_is_plenty(row, column, shift, depth, u64(needed)) }
  blocks = row.exponents.size / block_size
  plenty = u64(needed).bit_width() - shift  // A term with this exponent is enough alone.
  var found = 0, has_term = false           // `found` is in 256ths of a unit.
  for block in 0..blocks {
    invariant has_term == has_a_term(row, column, block * block_size)
    invariant 0 <= found <= 256 * late_margin * needed
    invariant found <= weight(row, column, shift, block * block_size)
    invariant 2 * weight(row, column, shift, block * block_size)
      <= 3 * found + 256 * min(block * block_size, depth)

    spec from = block * block_size
    terms = add(row.exponents.chunk(block, block_size), column.exponents.chunk(block, block_size))
    highest = highest_of(terms)

    proof if highest + shift >= 0 {
      block_is_weighed(row, column, shift, terms, highest, from, block_size)
      pow2_is_shift(highest + shift)
    } else {
      small_terms_weigh(row, column, shift, depth, from, from + block_size)
    }

    if highest >= plenty { return true }
    if highest >= zero_exponent / 2 { has_term = true }
    if highest + shift >= 0 {
      found += weigh(terms, highest) << (highest + shift)
      margin = if 4 * block < blocks { 1 } else { late_margin }
      if found >= 256 * margin * needed { return true }
    }

    // Where entries decay, a line's largest one often gives enough, and it may be a long way on.
    if block == 0
        and max(row.top + column.exponents[row.peak], column.top + row.exponents[column.peak])
          >= plenty {
      return true
    }
  }

  not has_term
}

type Terms = [i16; block_size]

inline fn add(row: [i16], column: [i16]) -> Terms {
  claim every at in 0..block_size { result[at] == row[at] +% column[at] }

  var terms: Terms = [0; block_size]
  for at in 0..block_size { terms[at] = row[at] +% column[at] }
  terms
}

inline fn highest_of(terms: Terms) -> i16 {
  claim terms.has(result) and every term in terms { term <= result }

  var highest = i16.min_value()
  for at in 0..block_size {
    invariant highest == i16.min_value() or terms.has(highest)

    highest = max(highest, terms[at])
  }

  highest
}

// Returns the terms' sum, in 256ths of the highest. Terms under a 256th are left out.
inline fn weigh(terms: Terms, highest: i16) -> Int {
  proved require every term in terms { term <= highest }

  claim result == block_weight(terms, highest, block_size)

  var sum = u16(0)
  for at in 0..block_size {
    invariant sum == block_weight(terms, highest, at) and sum <= 256 * at

    sum +%= u16(256) >> min(u16.wrap(highest -% terms[at]), 15)
  }

  sum
}
