// Adds up the device's sums exactly, and rounds each total to a double once, at the end.
//
// The sums arrive from the smallest weight to the largest, as in long multiplication. They're taken
// two levels at a time, since each visit to the totals costs more than its arithmetic. A visit
// finishes 16 bits of every total, and the rest is carried.

import parallel
import ./bands

// The device's latest sums for two levels. Those in `high` weigh 256 times as much.
pub data Pair { low: List<i32> = [], high: List<i32> = [] }

// Total i is the carry that's kept in entries[i], with its finished bits as the places after the
// point. Rounding turns the entries into the product's, so the carries take no memory of their own.
pub type Totals { entries: List<F64>, columns: Size, height: Size, finished: List<Places> }

// A band's 16 bits of each total, for each pair that has been passed, the smallest first. These are
// made and freed by the core that works on the band, which is much faster.
type Places = List<List<u16>>

// To leave this range, a sum would need 2^36 terms, from a terabyte of entries.
type Carry = Int where -(1 << 61) <= it < 1 << 61

const lanes = 8

// The smallest double above 0 is 2^this.
const least_exponent = -1074

// A number this large has a double's 53 bits, one more to round by, and one to spare, even if it's
// negative and a fraction makes it a bit shorter. A smaller one has room for another byte.
const enough_bits = 1 << 55

// The quick way to round reads 48 places after the point, and one more stands for all the rest.
const quick_places = 49

pub fn Pair.zeros(size: Size) -> Pair {
  Pair { low: List.filled(size, 0), high: List.filled(size, 0) }
}

pub fn Totals.new(take zeros: List<F64>, columns: Size) -> Totals {
  rows = if zeros.is_empty() { 0 } else { zeros.size / columns }
  height = bands.height(rows)
  Totals { entries: zeros, columns, height, finished: List.filled(rows.ceil_div(height), []) }
}

// Adds sums to the totals right away, at `weight` times the current weight.
pub fn Totals.add(edit self, sums: [i32], weight: Int) {
  @entries.parallel_chunks(@height * @columns, (start, edit band) => {
    for at, edit entry in band { entry = holding(held_in(entry) + weight * sums[start + at]) }
  })
}

// Adds a pair, whose low sums have the current weight, and makes that weight 2^16 times as large.
pub fn Totals.carry(edit self, pair: Pair) {
  size = @height * @columns
  edit entries = @entries[..]
  edit finished = @finished[..]
  parallel.each_index(finished.size, band => {
    finished[band].push(
      carry_band(
        pair.low.chunk_up_to(band, size),
        pair.high.chunk_up_to(band, size),
        edit entries.chunk_up_to(band, size),
      )
    )
  })
}

// Adds the last pair, and returns the doubles that are nearest to the totals, and whether they're
// all finite. An entry's current weight is 2 to the sum of its row's and its column's exponents.
pub fn Totals.round(
  take self,
  pair: Pair,
  row_exponents: [i32],
  column_exponents: [i32],
) -> (List<F64>, Bool) {
  (height, size) = (@height, @height * @columns)
  var entries = take @entries, finished = take @finished
  var finite = List.filled(finished.size, true)
  parallel.each_index(finished.size, band => {
    finite[band] = round_band(
      finished[band].take(),
      pair.low.chunk_up_to(band, size),
      pair.high.chunk_up_to(band, size),
      row_exponents[band * height..].first_items(height),
      column_exponents,
      edit entries.chunk_up_to(band, size),
    )
  })

  (entries, not finite.has(false))
}

// Returns a double whose low 62 bits are a carry's. With the next bit clear it's never undefined,
// which would lose them.
inline fn holding(n: Carry) -> F64 {
  claim held_in(result) == n

  F64.from_bits(u64.wrap(n) & ((1 << 62) - 1))
}

inline fn held_in(entry: F64) -> Carry { (Int.wrap(entry.bits()) <<% 2) >> 2 }

inline fn with_pair(entry: F64, low: i32, high: i32) -> Int {
  held_in(entry) + (Int(low) + (Int(high) << 8))
}

// Returns the places that are finished.
simd fn carry_band(low: [i32], high: [i32], edit entries: [F64]) -> List<u16> {
  require low.size == entries.size, high.size == entries.size

  var places = List.filled(entries.size, u16(0))
  for at in 0..entries.size / lanes {
    edit part = entries.chunk(at, lanes)
    totals = with_pairs(part, low.chunk(at, lanes), high.chunk(at, lanes))
    edit finished = places.chunk(at, lanes)
    for k in 0..lanes { finished[k] = u16(totals[k] & 0xffff) }
    for k in 0..lanes { part[k] = holding(totals[k] >> 16) }
  }

  for at in entries.size / lanes * lanes..entries.size {
    total = with_pair(entries[at], low[at], high[at])
    (places[at], entries[at]) = (u16(total & 0xffff), holding(total >> 16))
  }

  places
}

inline fn with_pairs(entries: [F64], low: [i32], high: [i32]) -> [Int; lanes] {
  var totals = [0; lanes], lows = [0; lanes], highs = [0; lanes]
  for k in 0..lanes { lows[k] = low[k] }
  for k in 0..lanes { highs[k] = high[k] }
  for k in 0..lanes { totals[k] = held_in(entries[k]) + lows[k] + (highs[k] << 8) }
  totals
}

// Returns whether the entries are all finite.
simd fn round_band(
  take finished: Places,
  low: [i32],
  high: [i32],
  row_exponents: [i32],
  column_exponents: [i32],
  edit entries: [F64],
) -> Bool {
  (columns, count) = (column_exponents.size, finished.size)
  zeros = List.filled(columns, u16(0))
  var rest = List.filled(columns, u16(0)), is_finite = true
  for row, row_exponent in row_exponents {
    first = if count >= 1 { finished[count - 1].chunk(row, columns) } else { zeros[..] }
    second = if count >= 2 { finished[count - 2].chunk(row, columns) } else { zeros[..] }
    third = if count >= 3 { finished[count - 3].chunk(row, columns) } else { zeros[..] }
    if count > 3 {
      rest.fill(0)
      for places in finished[..count - 3] {
        for at, place in places.chunk(row, columns) { rest[at] |= place }
      }
    }

    (lows, highs) = (low.chunk(row, columns), high.chunk(row, columns))
    edit line = entries.chunk(row, columns)
    var at: Size = 0
    while at < columns {
      // This stops at the row's last few entries, or at a vector that has a hard one.
      while at + lanes <= columns {
        wholes = with_pairs(line[at..][..lanes], lows[at..][..lanes], highs[at..][..lanes])
        var places = [0; lanes], exponents = [0; lanes], doubts = 0
        for k in 0..lanes {
          places[k] = top_places(first[at + k], second[at + k], third[at + k], rest[at + k])
        }

        for k in 0..lanes { exponents[k] = Int(row_exponent) + column_exponents[at + k] }
        for k in 0..lanes {
          doubts |= if can_round_quickly(wholes[k], places[k], exponents[k]) { 0 } else { 1 << k }
        }

        if doubts != 0 { break }
        for k in 0..lanes {
          line[at + k] = round_quickly(wholes[k], places[k], exponents[k])
        }

        at += lanes
      }

      end = min(at + lanes, columns)
      for column in at..end {
        whole = with_pair(line[column], lows[column], highs[column])
        places = top_places(first[column], second[column], third[column], rest[column])
        exponent = Int(row_exponent) + column_exponents[column]
        line[column] = if can_round_quickly(whole, places, exponent) {
          round_quickly(whole, places, exponent)
        } else {
          nearest(whole, finished, row * columns + column, exponent)
        }

        is_finite = is_finite and line[column].is_finite()
      }

      at = end
    }
  }

  is_finite
}

// Returns the places after the point in units of 2^-49, with the last set if any of `rest` are.
inline fn top_places(first: u16, second: u16, third: u16, rest: u16) -> Int {
  (Int(first) << 33) | (Int(second) << 17) | (Int(third) << 1) | Int(min(rest, 1))
}

// `whole` has to be exact as a double, the answer can't be subnormal or too large, and a last place
// that stands for others has to be well below the bit that's rounded by.
inline fn can_round_quickly(whole: Int, places: Int, exponent: Int) -> Bool {
  whole.abs() < 1 << 53
    and quick_places - 1022 <= exponent <= 1023 - 54
    and whole.abs() >= (places & 1) << 8
}

// Returns the double that's nearest to (whole + places / 2^49) * 2^exponent. Only the sum rounds.
inline fn round_quickly(whole: Int, places: Int, exponent: Int) -> F64 {
  scale = F64.from_bits(u64.wrap(exponent + 1023) <<% 52)
  (F64(whole) + F64(places) / F64(1 << quick_places)) * scale
}

// Returns the double that's nearest to any total, if the current weight is 2^exponent. That's an
// infinity if the total is too large.
fn nearest(whole: Int, finished: [List<u16>], at: Size, exponent: Int) -> F64 {
  var top = whole, unread = 2 * finished.size
  while unread > 0 and -enough_bits < top < enough_bits {
    unread -= 1
    top = top * 256 + byte(finished, unread, at)
  }

  // The bytes that are left can only break a tie, and an odd last bit does the same.
  for index in 0..unread { top |= Int(byte(finished, index, at) != 0) }
  to_double(top, exponent - 8 * (2 * finished.size - unread))
}

inline fn byte(finished: [List<u16>], index: Size, at: Size) -> u8 {
  u8.wrap(finished[index / 2][at] >> (8 * (index % 2)))
}

// Returns the double that's nearest to n * 2^exponent.
inline fn to_double(n: Int, exponent: Int) -> F64 {
  // A subnormal has fewer than 53 bits, so going by way of F64(n) could round twice.
  lost_bits = least_exponent - exponent
  if lost_bits > 0 and lost_bits > u64(n.abs()).bit_width() - 53 {
    // Losing 64 bits leaves 0, as does losing any more.
    units = i128(n).div_round(i128(1) << min(lost_bits, 64), :half_even) else panic("divided by 0")
    return F64(Int(units)).ldexp(least_exponent)
  }

  F64(n).ldexp(exponent)
}
