// What the search shows about the exponents. proofs/accuracy.stet says what that means for entries.
//
// These work out an entry's units for themselves, and not by `Goal`'s methods, which they check.

part of choosing

// 2^place, without its fraction.
pub spec fn whole(place: Int) -> Int {
  if place < 0 { 0 } else { pow2(place) }
}

// The first terms, rounded down, in 256ths of a unit.
pub spec fn weight(row: Outline, column: Outline, shift: Int, count: Int) -> Int {
  decreases max(count, 0)
  claim result >= 0

  if count <= 0 { return 0 }
  weight(row, column, shift, count - 1)
    + whole(row.at(count - 1) + column.at(count - 1) + shift + 8)
}

pub spec fn has_a_term(row: Outline, column: Outline, count: Int) -> Bool {
  any step in 0..count {
    row.at(step) != zero_exponent and column.at(step) != zero_exponent
  }
}

pub spec fn unit_of(slices: Int, row: Outline, column: Outline) -> Int {
  row.top + column.top - 8 * slices
}

// Says that an entry's units are there to be found, or it has no nonzero term.
pub spec fn is_covered(slices: Int, row: Outline, column: Outline, goal: Goal) -> Bool {
  opaque
  (needed, unit) = (5 * slices * goal.depth, unit_of(slices, row, column))
  not has_a_term(row, column, goal.depth)
    or whole(goal.absolute - 1 - unit) >= needed
    or weight(row, column, goal.relative - 3 - unit, goal.depth) >= 256 * needed
}

// Says that an entry has a nonzero term, and not much more than twelve times its units.
pub spec fn is_scarce(slices: Int, row: Outline, column: Outline, goal: Goal) -> Bool {
  opaque
  (needed, unit) = (5 * slices * goal.depth, unit_of(slices, row, column))
  has_a_term(row, column, goal.depth)
    and whole(goal.absolute - 1 - unit) < needed
    and weight(row, column, goal.relative - 3 - unit, goal.depth)
      <= 12 * 256 * needed + 128 * goal.depth
}

pub spec fn is_covered_by(slices: Int, row: Outline, column: Outline, goal: Goal) -> Bool {
  any fewer in 1..slices + 1 { is_covered(fewer, row, column, goal) }
}

pub spec fn are_covered_by(slices: Int, rows: [Outline], columns: [Outline], goal: Goal) -> Bool {
  every row in rows {
    every column in columns { is_covered_by(slices, row, column, goal) }
  }
}

pub spec fn is_any_scarce(slices: Int, rows: [Outline], columns: [Outline], goal: Goal) -> Bool {
  any row in rows {
    any column in columns { is_scarce(slices, row, column, goal) }
  }
}

spec fn is_row_covered_by(slices: Int, row: Outline, columns: [Outline], goal: Goal) -> Bool {
  every column in columns { is_covered_by(slices, row, column, goal) }
}

// Says that a count has been raised from `least` to cover a row, and only for an entry that was
// scarce.
spec fn is_raised(least: Int, slices: Int, row: Outline, columns: [Outline], goal: Goal) -> Bool {
  slices >= least
    and is_row_covered_by(slices, row, columns, goal)
    and (slices == least or any column in columns { is_scarce(slices - 1, row, column, goal) })
}

spec fn is_weakest(bulk: Bulk, columns: [Outline]) -> Bool {
  every column in columns {
    bulk.count <= column.bulk.count and bulk.drop >= column.bulk.drop
  }
}

pub spec fn are_valid(lines: [Outline], depth: Int) -> Bool {
  every line in lines { line.is_valid(depth) }
}

// Each step that's in both bulks has a term that's at least this large.
proof fn bulks_overlap(row: Outline, column: Outline, shift: Int, place: Int, count: Int) {
  spec (a, b) = (row.top - row.bulk.drop, column.top - column.bulk.drop)

  require count >= 0, 0 <= place <= a + b + shift
  decreases count

  claim weight(row, column, shift, count)
    >= (reaching(row.exponents, a, count) + reaching(column.exponents, b, count) - count)
      * pow2(place + 8)

  if count == 0 { return }
  bulks_overlap(row, column, shift, place, count - 1)
}

spec fn bulks_reach(slices: Int, row: Bulk, column: Bulk, goal: Goal) -> Bool {
  place = goal.relative - 3 + 8 * slices - row.drop - column.drop
  place >= 0 and (row.count + column.count - goal.depth) * pow2(place) >= 5 * slices * goal.depth
}

proof fn bulks_cover(slices: Int, row: Outline, column: Outline, weaker: Bulk, goal: Goal) {
  require slices >= 1, row.is_valid(goal.depth), column.is_valid(goal.depth)
  require weaker.count <= column.bulk.count, weaker.drop >= column.bulk.drop
  require bulks_reach(slices, row.bulk, weaker, goal)
  claim is_covered(slices, row, column, goal)

  place = goal.relative - 3 + 8 * slices - row.bulk.drop - weaker.drop
  bulks_overlap(row, column, goal.relative - 3 - unit_of(slices, row, column), place, goal.depth)
  pow2_step(place, 8)
}

// The terms' weight is at least any one's, and the padding adds nothing.
proof fn weight_has_terms(row: Outline, column: Outline, shift: Int, depth: Int, count: Int) {
  require count >= 0, shift < 24_000, row.is_valid(depth), column.is_valid(depth)
  decreases count
  claim every step in 0..count {
    whole(row.at(step) + column.at(step) + shift + 8) <= weight(row, column, shift, count)
  }

  claim every fewer in 0..count + 1 {
    weight(row, column, shift, fewer) <= weight(row, column, shift, count)
  }

  claim if count >= depth {
    weight(row, column, shift, count) == weight(row, column, shift, depth)
  }

  if count > 0 { weight_has_terms(row, column, shift, depth, count - 1) }
}

proof fn one_term_is_plenty(row: Outline, column: Outline, shift: Int, depth: Int, needed: u64) {
  require shift < 24_000, row.is_valid(depth), column.is_valid(depth)
  claim every step in 0..row.exponents.size {
    if row.at(step) + column.at(step) + shift >= needed.bit_width() {
      weight(row, column, shift, depth) >= 256 * needed
    }
  } by {
    place = row.at(step) + column.at(step) + shift
    pow2_is_shift(needed.bit_width())
    pow2_step(needed.bit_width(), 8)
    if place >= needed.bit_width() { pow2_grows(needed.bit_width() + 8, place + 8) }
  }
}

// Terms that are under a unit weigh half of one at most.
proof fn small_terms_weigh(
  row: Outline,
  column: Outline,
  shift: Int,
  depth: Int,
  from: Int,
  to: Int,
) {
  require 0 <= from <= to, shift < 24_000, row.is_valid(depth), column.is_valid(depth)
  require every step in from..to { row.at(step) + column.at(step) + shift < 0 }
  decreases to
  claim 0
    <= weight(row, column, shift, to) - weight(row, column, shift, from)
    <= 128 * (min(to, depth) - min(from, depth))

  if to > from { small_terms_weigh(row, column, shift, depth, from, to - 1) }
}

// What `weigh` makes of a block's first terms.
spec fn block_weight(terms: [i16], highest: Int, count: Int) -> Int {
  decreases max(count, 0)
  claim result >= 0

  if count <= 0 { return 0 }
  block_weight(terms, highest, count - 1) + whole((terms.get(count - 1) else 0) - highest + 8)
}

spec fn is_block(terms: [i16], row: Outline, column: Outline, from: Int) -> Bool {
  terms.size == block_size and every step in from..from + block_size {
    terms[step - from] == row.at(step) + column.at(step)
  }
}

// Each term that `weigh` leaves out is under a 256th of the highest.
proof fn block_is_weighed(
  row: Outline,
  column: Outline,
  shift: Int,
  terms: [i16],
  highest: Int,
  from: Int,
  count: Int,
) {
  require from >= 0, 0 <= count <= block_size, highest + shift >= 0
  require is_block(terms, row, column, from), every term in terms { term <= highest }
  decreases count

  spec added = weight(row, column, shift, from + count) - weight(row, column, shift, from)
  spec power = pow2(highest + shift)
  claim 0 <= added - block_weight(terms, highest, count) * power <= count * power
  claim if any at in 0..count { terms[at] == highest } {
    block_weight(terms, highest, count) >= 256
  }

  if count == 0 { return }
  block_is_weighed(row, column, shift, terms, highest, from, count - 1)
  term = row.at(from + count - 1) + column.at(from + count - 1)
  prove terms[count - 1] == term
  pow2_step(0, 8)
  if term - highest + 8 >= 0 {
    pow2_of_sum(term - highest + 8, highest + shift)
  } else {
    pow2_grows(term + shift + 8, highest + shift)
  }
}

spec fn are_shares_of(shares: [Share], line: Outline) -> Bool {
  shares.size == line.exponents.size
    and every step, share in shares { share == whole(share_bits - (line.top - line.at(step))) }
}

spec fn are_unmade_or_shares_of(lists: [List<Share>], lines: [Outline]) -> Bool {
  (lists.size == 0 or lists.size == lines.size)
    and every at, shares in lists { are_shares_of(shares, lines[at]) }
}

spec fn shares_sum(row: [Share], column: [Share], count: Int) -> Int {
  decreases max(count, 0)

  if count <= 0 { return 0 }
  shares_sum(row, column, count - 1)
    + Int(row.get(count - 1) else 0) * Int(column.get(count - 1) else 0)
}

// Says that shares that beat either part of a quota are worth the units that are needed.
spec fn Quota.is_for(self, slices: Int, goal: Goal) -> Bool {
  place = goal.relative - 3 + 8 * slices - 2 * share_bits + 1
  place >= 0 and (min(@early, @late) + 1) * pow2(place) >= 2 * 5 * slices * goal.depth
}

proof fn shares_are_weighed(
  row: Outline,
  column: Outline,
  xs: [Share],
  ys: [Share],
  shift: Int,
  count: Int,
) {
  spec place = row.top + column.top + shift - 2 * share_bits + 1

  require are_shares_of(xs, row),
    are_shares_of(ys, column),
    0 <= count <= xs.size == ys.size,
    place >= 0
  decreases count

  claim 128 * shares_sum(xs, ys, count) * pow2(place) <= weight(row, column, shift, count)

  if count == 0 { return }
  shares_are_weighed(row, column, xs, ys, shift, count - 1)
  m = share_bits - (row.top - row.at(count - 1))
  n = share_bits - (column.top - column.at(count - 1))
  if m >= 0 and n >= 0 {
    pow2_of_sum(m, n)
    pow2_of_sum(m + n, place)
    pow2_step(m + n + place, 7)
  }
}

proof fn quota_covers(
  slices: Int,
  row: Outline,
  column: Outline,
  xs: [Share],
  ys: [Share],
  quota: Quota,
  goal: Goal,
) {
  require 1 <= slices <= 1000,
    row.is_valid(goal.depth),
    column.is_valid(goal.depth),
    quota.is_for(slices, goal)
  require are_shares_of(xs, row), are_shares_of(ys, column), quota.quarter <= xs.size == ys.size
  require shares_sum(xs, ys, xs.size) > quota.late
    or shares_sum(xs, ys, quota.quarter) > quota.early

  claim is_covered(slices, row, column, goal)

  if row.top == zero_exponent or column.top == zero_exponent { return }
  shift = goal.relative - 3 - unit_of(slices, row, column)
  count = if shares_sum(xs, ys, xs.size) > quota.late { xs.size } else { quota.quarter }
  shares_are_weighed(row, column, xs, ys, shift, count)
  weight_has_terms(row, column, shift, goal.depth, xs.size)
}
