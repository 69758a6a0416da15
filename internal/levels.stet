// What the slices' products add up to, and how far that can be from the exact product. This is all
// for proofs. device_work.stet says what a level is.

import ../ozaki { Matrix, Side }
import ./arithmetic { pow2_step, product_is_small }
import ./digits { above, digit, half, in_units }
import ./doubles { exactly, lowest_bit, size_bits }
import ./scales { Scales, is_spanned }
import ./slicing { Slices, rounded }
import ./truncation { tight_quarters }

// The digits of one line of a sliced matrix.
pub spec data Factor { slices: Slices, side: Side, depth: Int, lines: Int, line: Int }

// The digit that slice `index` has for this step, or 0 past the last slice.
pub spec fn Factor.digit(self, index: Int, step: Int) -> Int {
  claim -128 <= result <= 127

  if not (0 <= index < @slices.count) { return 0 }
  position = if @side is :left { index } else { @slices.count - 1 - index }
  @slices.bytes.get((position * @depth + step) * @lines + @line) else 0
}

// The number that an entry's first `count` digits spell.
pub spec fn Factor.head(self, step: Int, count: Int) -> Int {
  decreases max(count, 0)

  if count <= 0 { 0 } else { 256 * @head(step, count - 1) + @digit(count - 1, step) }
}

pub spec fn Factor.is_blank_from(self, first: Int, depth: Int) -> Bool {
  every index in first..@slices.count {
    every step in 0..depth { @digit(index, step) == 0 }
  }
}

// The product of a's slice i and b's slice j, for the first `depth` steps.
pub spec fn pair_sum(a: Factor, b: Factor, i: Int, j: Int, depth: Int) -> Int {
  decreases max(depth, 0)

  if depth <= 0 { return 0 }
  pair_sum(a, b, i, j, depth - 1) + a.digit(i, depth - 1) * b.digit(j, depth - 1)
}

// The sum of a level's first `pairs` pairs. It has one more of those than its number.
pub spec fn level_sum(a: Factor, b: Factor, level: Int, pairs: Int, depth: Int) -> Int {
  decreases max(pairs, 0)

  if pairs <= 0 { return 0 }
  level_sum(a, b, level, pairs - 1, depth) + pair_sum(a, b, pairs - 1, level - (pairs - 1), depth)
}

// The total of the first levels, in units of the last one's weight.
pub spec fn kept(a: Factor, b: Factor, levels: Int, depth: Int) -> Int {
  decreases max(levels, 0)

  if levels <= 0 { return 0 }
  256 * kept(a, b, levels - 1, depth) + level_sum(a, b, levels - 1, levels, depth)
}

// Says that `slices` digits put this step's entry within half a unit of the last of them.
pub spec fn Factor.is_near(self, step: Int, entry: Int, scale: Int, slices: Int) -> Bool {
  entry.abs() < scale
    and (4 * @head(step, slices) * scale - entry * pow2(8 * slices)).abs() <= 2 * scale
}

// One term of a sum adds at most 4.25 s R C / 256^s to its error. Both sides are times 16 * 256^s
// here.
pub proof fn term_is_near(
  a: Factor,
  b: Factor,
  step: Int,
  slices: Int,
  x: Int,
  y: Int,
  r: Int,
  c: Int,
) {
  require step >= 0, slices >= 1, a.is_near(step, x, r, slices), b.is_near(step, y, c, slices)

  spec term = kept(a, b, slices, step + 1) - kept(a, b, slices, step)
  claim (r * c * term - 16 * pow2(8 * slices) * (x * y)).abs()
    <= 4 * tight_quarters * slices * (r * c)
  claim if x == 0 or y == 0 { term == 0 }

  if x == 0 { zero_has_no_digits(a, step, slices) }
  if y == 0 { zero_has_no_digits(b, step, slices) }
  if x == 0 or y == 0 { nothing_is_kept(a, b, step, slices, slices) }
  kept_adds_term(a, b, step, slices)
  leaves_out(a, b, step, slices, slices)
  pow2_step(8 * (slices - 1), 8)
  errors_add_up(
    a.head(step, slices),
    b.head(step, slices),
    term,
    slices,
    pow2(8 * (slices - 1)),
    x,
    y,
    r,
    c,
  )
}

// What's kept of one term, from a's first `count` digits.
spec fn cross(a: Factor, b: Factor, step: Int, levels: Int, count: Int) -> Int {
  decreases max(count, 0)

  if count <= 0 { return 0 }
  cross(a, b, step, levels, count - 1)
    + a.digit(count - 1, step) * b.head(step, levels - (count - 1))
}

spec fn Factor.is_zero(self, step: Int, slices: Int) -> Bool {
  every count in 0..slices + 1 { @head(step, count) == 0 }
}

proof fn zero_has_no_digits(a: Factor, step: Int, slices: Int) {
  require slices >= 0, a.head(step, slices) == 0
  decreases slices
  claim a.is_zero(step, slices)

  if slices > 0 { zero_has_no_digits(a, step, slices - 1) }
}

proof fn nothing_is_kept(a: Factor, b: Factor, step: Int, slices: Int, count: Int) {
  require 0 <= count <= slices, a.is_zero(step, slices) or b.is_zero(step, slices)
  decreases count
  claim cross(a, b, step, slices, count) == 0

  if count == 0 { return }
  nothing_is_kept(a, b, step, slices, count - 1)
  prove a.digit(count - 1, step) == a.head(step, count) - 256 * a.head(step, count - 1)
}

proof fn level_adds_term(a: Factor, b: Factor, step: Int, level: Int, pairs: Int) {
  require step >= 0, 0 <= pairs <= level + 1
  decreases pairs
  claim level_sum(a, b, level, pairs, step + 1) - level_sum(a, b, level, pairs, step)
    == cross(a, b, step, level + 1, pairs) - 256 * cross(a, b, step, level, pairs)

  if pairs == 0 { return }
  level_adds_term(a, b, step, level, pairs - 1)
}

proof fn kept_adds_term(a: Factor, b: Factor, step: Int, levels: Int) {
  require step >= 0, levels >= 0
  decreases levels
  claim kept(a, b, levels, step + 1) - kept(a, b, levels, step) == cross(a, b, step, levels, levels)

  if levels == 0 { return }
  kept_adds_term(a, b, step, levels - 1)
  level_adds_term(a, b, step, levels - 1, levels)
}

// An entry's last digits are worth little more than half of the place above them.
proof fn tail_is_small(a: Factor, step: Int, count: Int, dropped: Int) {
  require 0 <= dropped <= count
  decreases dropped

  spec tail = a.head(step, count) - a.head(step, count - dropped) * pow2(8 * dropped)
  claim 255 * tail.abs() <= 128 * (pow2(8 * dropped) - 1)

  if dropped == 0 { return }
  tail_is_small(a, step, count - 1, dropped - 1)
}

// Each of a's digits but the first misses a tail of b's. That costs at most 65 of the last level's
// units, which is a little over 4 of the bound's.
proof fn leaves_out(a: Factor, b: Factor, step: Int, slices: Int, count: Int) {
  require 0 <= count <= slices, slices >= 1
  decreases count

  spec unit = pow2(8 * (slices - 1))
  spec whole = a.head(step, count) * pow2(8 * (slices - count)) * b.head(step, slices)
  claim (whole - unit * cross(a, b, step, slices, count)).abs() <= 65 * max(count - 1, 0) * unit

  if count == 0 { return }
  index = count - 1
  leaves_out(a, b, step, slices, index)
  tail_is_small(b, step, slices, index)
  pow2_step(8 * (slices - count), 8)
  pow2_of_sum(8 * (slices - count), 8 * index)
  (weight, next) = (pow2(8 * (slices - count)), a.digit(index, step))
  tail = b.head(step, slices) - b.head(step, slices - index) * pow2(8 * index)
  prove whole - unit * cross(a, b, step, slices, count)
    == a.head(step, index) * pow2(8 * (slices - index)) * b.head(step, slices)
      - unit * cross(a, b, step, slices, index)
      + weight * (next * tail)
  product_is_small(weight, next * tail, weight, if index == 0 { 0 } else { 65 * pow2(8 * index) })
}

// Slicing moves each factor, and then some of their product is left out.
proof fn errors_add_up(
  a: Int,
  b: Int,
  term: Int,
  slices: Int,
  unit: Int,
  x: Int,
  y: Int,
  r: Int,
  c: Int,
) {
  spec w = 256 * unit

  require unit > 0, slices >= 1, x.abs() < r, y.abs() < c
  require (4 * a * r - x * w).abs() <= 2 * r, (4 * b * c - y * w).abs() <= 2 * c
  require (a * b - unit * term).abs() <= 65 * (slices - 1) * unit

  claim (r * c * term - 16 * w * (x * y)).abs() <= 4 * tight_quarters * slices * (r * c)

  (dx, dy, left_out) = (4 * a * r - x * w, 4 * b * c - y * w, a * b - unit * term)

  // The error has a part for each factor's slicing, one for both, and one for what's left out.
  prove w * (r * c * term - 16 * w * (x * y))
    == 16 * (w * (dx * y) + w * (x * dy) + dx * dy) - 256 * (r * c * left_out)
  product_is_small(dx, y, 2 * r, c)
  product_is_small(x, dy, r, 2 * c)
  product_is_small(dx, dy, 2 * r, 2 * c)
  product_is_small(w, dx * y, w, 2 * r * c)
  product_is_small(w, x * dy, w, 2 * r * c)
  product_is_small(r * c, left_out, r * c, 65 * (slices - 1) * unit)
  prove 4 * (r * c) <= w * (r * c) and w * (r * c) <= slices * (w * (r * c))
}

// A level's pairs from `from` to `to` add nothing if each has a blank slice.
pub proof fn pairs_are_zero(
  a: Factor,
  b: Factor,
  m: Int,
  n: Int,
  level: Int,
  from: Int,
  to: Int,
  depth: Int,
) {
  require a.is_blank_from(m, depth), b.is_blank_from(n, depth), 0 <= from <= to
  require m <= 0 or n <= 0 or every i in from..to { i >= m or level - i >= n }
  decreases to
  claim level_sum(a, b, level, to, depth) == level_sum(a, b, level, from, depth)

  if to == from { return }
  pairs_are_zero(a, b, m, n, level, from, to - 1, depth)
}

pub proof fn levels_are_zero(a: Factor, b: Factor, m: Int, n: Int, from: Int, to: Int, depth: Int) {
  require a.is_blank_from(m, depth), b.is_blank_from(n, depth), 0 <= from <= to
  require m <= 0 or n <= 0 or from == to or from >= m + n - 1
  decreases to
  claim kept(a, b, to, depth) == kept(a, b, from, depth) * pow2(8 * (to - from))

  if to == from { return }
  levels_are_zero(a, b, m, n, from, to - 1, depth)
  pairs_are_zero(a, b, m, n, to - 1, 0, to, depth)
  pow2_step(8 * (to - 1 - from), 8)
}

pub spec fn factor(slices: Slices, matrix: Matrix, side: Side, line: Int) -> Factor {
  Factor { slices, side, depth: matrix.depth(side), lines: matrix.lines(side), line }
}

// Slicing leaves each entry within half a unit of the last slice that was wanted.
pub proof fn slices_are_near(
  slices: Slices,
  matrix: Matrix,
  side: Side,
  scales: Scales,
  wanted: Int,
  line: Int,
) {
  require scales.describe(matrix, side), slices.are_of(matrix, side, scales, wanted)
  require 0 <= line < matrix.lines(side)

  spec a = factor(slices, matrix, side, line)
  claim if scales.exponents[line] is none { a.is_blank_from(0, a.depth) }
  claim if scales.exponents[line] is some(top) {
    every step in 0..a.depth {
      a.is_near(step, exactly(matrix.term(side, line, step)), pow2(top + 1074), wanted)
    }
  }

  (exponent, count) = (scales.exponents[line], slices.count)
  prove every step in 0..a.depth {
    spells(a, step, rounded(matrix.term(side, line, step), exponent, count))
  } by {
    prove every index in 0..count {
      a.digit(index, step) == slices.byte(matrix, side, index, line, step)
    }
  }

  if exponent is some(top) {
    prove every step in 0..a.depth {
      a.is_near(step, exactly(matrix.term(side, line, step)), pow2(top + 1074), wanted)
    } by {
      entry_is_near(a, step, matrix.term(side, line, step), top, wanted)
    }
  } else {
    prove every index in 0..count {
      every step in 0..a.depth { a.digit(index, step) == 0 }
    } by {
      entry = matrix.term(side, line, step)
      digits.is_within_half(entry, 2 - 8 * count)
      shrinks(0, count - 1 - index, 0)
    }
  }
}

spec fn spells(a: Factor, step: Int, n: Int) -> Bool {
  every index in 0..a.slices.count { a.digit(index, step) == digit(n, a.slices.count - 1 - index) }
}

proof fn shrinks(n: Int, places: Int, limit: Int) {
  require places >= 0, limit >= 0, n.abs() <= limit * pow2(8 * places)
  decreases places
  claim above(n, places).abs() <= limit

  if places == 0 { return }
  shrinks(n, places - 1, 256 * limit)
}

proof fn head_is_above(a: Factor, step: Int, n: Int, count: Int) {
  spec all = a.slices.count

  require spells(a, step, n), above(n, all) == 0, count >= 0
  decreases count

  claim a.head(step, count)
    == if count <= all { above(n, all - count) } else { n * pow2(8 * (count - all)) }

  if count == 0 { return }
  head_is_above(a, step, n, count - 1)
  if count > all { pow2_step(8 * (count - 1 - all), 8) }
}

proof fn entry_is_near(a: Factor, step: Int, entry: F64, top: Int, wanted: Int) {
  spec count = a.slices.count
  spec unit = top + 2 - 8 * count
  spec scale = pow2(top + 1074)

  require 0 < count <= wanted, top > -1074, exactly(entry).abs() < scale
  require spells(a, step, in_units(entry, unit, half))
  require count == wanted or unit <= lowest_bit(size_bits(entry))

  claim a.is_near(step, exactly(entry), scale, wanted)

  n = in_units(entry, unit, half)
  digits.is_within_half(entry, unit)
  (up, down) = (max(unit + 1074, 0), max(-unit - 1074, 0))
  prove pow2(unit + 1074) == pow2(up) and pow2(-unit - 1074) == pow2(down)
  pow2_of_sum(up, 8 * count)
  pow2_of_sum(top + 1074, down)
  pow2_step(top + 1074 + down, 2)
  prove pow2(up) * pow2(8 * count) == 4 * scale * pow2(down)
  (error, off) =
    (4 * n * scale - exactly(entry) * pow2(8 * count), n * pow2(up) - exactly(entry) * pow2(down))
  prove error * pow2(up) == 4 * scale * off
  product_is_small(2 * scale, 2 * off, 2 * scale, pow2(up))
  prove error.abs() <= 2 * scale and (count == wanted or error == 0)

  // So the first digit is at most 64 in size, and there's nothing above it.
  pow2_step(8 * (count - 1), 8)
  product_is_small(exactly(entry), pow2(8 * count), scale, pow2(8 * count))
  prove (4 * n * scale).abs() <= (pow2(8 * count) + 2) * scale
  prove 4 * n.abs() <= pow2(8 * count) + 2
  shrinks(n, count - 1, 64)
  head_is_above(a, step, n, wanted)
  pow2_of_sum(8 * count, 8 * (wanted - count))
  prove 4 * a.head(step, wanted) * scale - exactly(entry) * pow2(8 * wanted)
    == error * pow2(8 * (wanted - count))
}
