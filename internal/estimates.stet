// Shows that a sum of products of doubles is small, without the device and far faster than a tally.
//
// Each line is rounded to 60 bits under its largest entry, so that a term is one multiplication of
// whole numbers. Each block of terms is then read only as closely as its size calls for.

part proofs/estimates

import cpu/simd512
import ../ozaki { Matrix, Side }
import ./arithmetic { pow2_step, product_is_small }
import ./doubles { Parts, exactly, parts_of }

// The sum of this many terms fits in an i128, and that of their factors' high halves in an Int.
const block_size = 64

// A rounded entry's low half has this many bits.
const low_bits = 32

// An entry that had to be rounded is odd, and is off by less than 1. So an even one is exact.
type Rounded = Int where -(1 << 60) < it < 1 << 60

// A block's entries are under `ceiling * 2^low_bits` in size, and `odd` of them are odd.
data Summary { ceiling: Int where 0 < it <= 1 << 28, odd: Int where 0 <= it <= block_size }

// A row of the left matrix, or a column of the right, in units of 2^(doublings - 7 - 1074).
pub type RoundedLine {
  doublings: Size,
  entries: List<Rounded>,
  summaries: List<Summary>,
  pub readonly doubles: ProofOnly<List<F64>>,
}
  claim @is_valid()

pub fn RoundedLine.of(matrix: Matrix, side: Side, line: Int) -> RoundedLine {
  require 0 <= line < if side is :left { matrix.rows } else { matrix.columns }

  claim result.is_of(matrix, side, line)

  if side is :left { round_line(matrix.row(line)) } else { round_line(matrix.column(line)) }
}

simd fn round_line(doubles: [F64]) -> RoundedLine {
  claim identical(result.doubles[..], doubles)

  simd512.enable()
  var doublings = 0
  for x in doubles { doublings = max(doublings, parts_of(x).doublings) }

  var entries = List<Rounded>.filled(doubles.size, 0)
  for step, x in doubles { entries[step] = round(parts_of(x), doublings) }

  summaries = List.filled_by(
    entries.size.ceil_div(block_size),
    at => Summary.of(entries.chunk_up_to(at, block_size)),
  )
  RoundedLine { doublings, entries, summaries, doubles: proof_only(doubles) }
}

inline fn round(x: Parts, doublings: Int) -> Rounded {
  proved require x.doublings <= doublings

  claim is_rounded(x.significand * pow2(x.doublings), result, pow2(doublings))

  size = x.significand.abs() << 6
  drop = min(doublings - x.doublings, 59)
  halves = size >> drop
  rounded = 2 * halves + if halves << drop == size { 0 } else { 1 }
  proof rounds_to_odd(x.significand.abs(), x.doublings, doublings, rounded)
  if x.significand < 0 { -rounded } else { rounded }
}

inline fn Summary.of(entries: [Rounded]) -> Summary {
  require entries.size <= block_size

  claim result.is_of(entries)

  var largest = 0
  for entry in entries { largest = max(largest, entry.abs()) }
  Summary { ceiling: (largest >> low_bits) + 1, odd: entries.count(entry => entry % 2 != 0) }
}

// Says whether the sum of the lines' products is sure to be at most `limit` in size. It's expected
// to be under that by about `spare`, which only decides how closely the terms are read.
pub simd fn is_sum_under(row: RoundedLine, column: RoundedLine, limit: F64, spare: F64) -> Bool {
  proved require row.doubles.size == column.doubles.size

  claim if result {
    exact_sum(row, column, row.doubles.size).abs() <= exactly(limit).abs() * pow2(1074)
  }

  simd512.enable()

  // `sum` and `error` are in units of a term's lowest bit times 2^low_bits. `unread` is for what's
  // passed over, and each of its units is a whole block of products of high halves.
  place = 1074 + 14 - low_bits - row.doublings - column.doublings
  var sum = i128(0), error = i128(0), unread = i128(0)

  // Up to half of what's to spare goes to what's passed over.
  negligible_size = spare / F64(2 * max(row.summaries.size, 1) * (block_size << low_bits))
  negligible = Int(min(whole_part(parts_of(negligible_size), place), 1 << 62))
  spec unit = pow2(row.doublings) * pow2(column.doublings)
  for at, a in row.summaries {
    invariant is_near(
      exact_sum(row, column, min(at * block_size, row.doubles.size)) * (1 << 14),
      sum * (1 << low_bits),
      (error + unread * (block_size << low_bits)) * (1 << low_bits),
      unit,
    )

    b = column.summaries[at]
    proof block_is_near(row, column, at)
    if a.ceiling * b.ceiling <= negligible {
      unread += a.ceiling * b.ceiling
    } else if a.ceiling + b.ceiling <= negligible {
      sum += i128(high_sum(row.block(at), column.block(at))) * (1 << low_bits)
      unread += a.ceiling + b.ceiling
    } else {
      sum += full_sum(row.block(at), column.block(at)) >> low_bits
      error += a.odd * b.ceiling + b.odd * a.ceiling + 1
    }
  }

  most = sum.abs() + error + unread * (block_size << low_bits)
  allowed = whole_part(parts_of(limit), place)
  proof if most <= allowed {
    sum_fits(
      exact_sum(row, column, row.doubles.size),
      most,
      exactly(limit).abs(),
      row.doublings,
      column.doublings,
    )
  }

  most <= allowed
}

inline fn RoundedLine.block(self, at: Int) -> [Rounded] {
  require 0 <= at * block_size < @entries.size

  @entries.chunk_up_to(at, block_size)
}

inline fn high_sum(row: [Rounded], column: [Rounded]) -> Int {
  require row.size == column.size, row.size <= block_size

  claim result == products(row, column, low_bits, row.size)

  var sum = 0
  for step, x in row { sum += (x >> low_bits) * (column[step] >> low_bits) }

  sum
}

inline fn full_sum(row: [Rounded], column: [Rounded]) -> i128 {
  require row.size == column.size, row.size <= block_size

  claim result == products(row, column, 0, row.size)

  var sum = i128(0)
  for step, x in row { sum += i128(x) * column[step] }

  sum
}

// Returns the size of x times 2^(1074 + place), rounded down. A huge one may be less still.
inline fn whole_part(x: Parts, place: Int) -> i128 {
  claim result >= 0
  claim result * pow2(-place) <= x.significand.abs() * pow2(x.doublings) * pow2(place)

  (size, shift) = (x.significand.abs(), x.doublings + place)
  whole = if shift >= 0 { i128(size) << min(shift, 70) } else { i128(size >> min(-shift, 63)) }
  proof shift_rounds_down(size, x.doublings, place, whole)
  whole
}
