// Reduces each row or column of a matrix to its entries' exponents, for choosing a slice count.

part proofs/outlines

import parallel
import cpu/simd512
import ../ozaki { Matrix, Side }
import ./doubles { exactly, exponent_above, size_bits }
import ./scales

// Terms are weighed this many at a time.
pub const block_size = 128

// This stands for the exponent of 0. With any other added, it's still under half of this, and the
// sum of two others never is.
pub const zero_exponent = -16_000

// This is the exponent of a double that's infinite or undefined.
const bad_exponent = 1025

pub type Exponent = i16 where zero_exponent <= it <= bad_exponent

// A row of the left matrix, or a column of the right.
pub type Outline {
  pub readonly depth: Size,

  // One for each entry, padded with zeros' to a whole number of blocks.
  pub readonly exponents: List<i16>,

  // The highest exponent, which is that of the line's scale, and the first step that has it.
  pub readonly top: Exponent,
  pub readonly peak: Size,
  pub readonly bulk: Bulk,
}
  claim @is_valid(@depth)

// At least `count` of a line's entries have an exponent that's at most `drop` under its top.
pub data Bulk { count: Size, drop: i16 }

// Returns the least e such that x is under 2^e in size, unless it's 0.
pub inline fn exponent_of(x: F64) -> Exponent {
  claim result == zero_exponent or result > -1074

  if size_bits(x) == 0 { zero_exponent } else { i16(exponent_above(size_bits(x))) }
}

// Outlines the lines from `first` up to `end`. Returns none if one has an entry that's infinite or
// undefined.
pub fn of(matrix: Matrix, side: Side, first: Size, end: Size) -> List<Outline>? {
  require first <= end <= if side is :left { matrix.rows } else { matrix.columns }

  claim (result is not none) == are_finite(matrix, side, first, end)
  claim if result is some(found) {
    found.size == end - first and describe(found, matrix, side, first)
  }

  lines = if side is :left {
    parallel.filled_by(end - first, at => Outline.of(matrix.row(first + at)))
  } else {
    parallel.filled_by(end - first, at => Outline.of(matrix.column(first + at)))
  }

  proof tops_show_bad_entries(lines, matrix, side, first)
  if lines.any(line => line.top == bad_exponent) { none } else { lines }
}

simd fn Outline.of(entries: [F64]) -> Outline {
  claim result.is_valid(entries.size)
  claim every step, entry in entries { result.at(step) == exponent_of(entry) }

  simd512.enable()
  var exponents = List.filled(entries.size.round_up(block_size), i16(zero_exponent))
  for step, entry in entries { exponents[step] = exponent_of(entry) }

  var top = i16(zero_exponent)
  for exponent in exponents {
    invariant top == zero_exponent or exponents.has(top)

    top = max(top, exponent)
  }

  // The bulk goes down to the highest exponent that five eighths of the entries reach. Two such
  // share a quarter of their steps, and going lower would only count each term as a quarter. Zeros
  // would count for nothing, so it stops short of those.
  nonzero = count_reaching(exponents, zero_exponent + 1, exponents.size)
  wanted = min((5 * entries.size).ceil_div(8), nonzero)
  var least = i16(zero_exponent)
  for bit in reverse 0..15 {
    higher = least + (1 << bit)
    if higher <= top and count_reaching(exponents, higher, exponents.size) >= wanted {
      least = higher
    }
  }

  bulk = Bulk { count: count_reaching(exponents, least, entries.size), drop: top - least }
  peak = exponents.find(top) else 0  // An empty line has none.
  Outline { depth: entries.size, exponents, top, peak, bulk }
}

inline fn count_reaching(exponents: [i16], least: i16, depth: Size) -> Size {
  require depth <= exponents.size
  claim result == reaching(exponents, least, depth)

  exponents[..depth].count(exponent => exponent >= least)
}
