// Adds up the device's sums exactly, and rounds each total to a double once, at the end.
//
// The sums arrive from the smallest weight to the largest, as in long multiplication. They're taken
// two levels at a time, since each visit to the totals costs more than its arithmetic. A visit
// finishes 16 bits of every total, and the rest is carried.

import parallel
import cpu/simd512
import ./bands

// The device's latest sums for two levels. Those in `high` weigh 256 times as much.
pub data Pair { low: List<i32>, high: List<i32> }

// Total i is the carry that's kept in entries[i], with its finished bits as the places after the
// point. Rounding turns the entries into the product's, so the carries take no memory of their own.
pub type Totals { entries: List<F64>, columns: Size, height: Size, finished: List<Places> }

// A band's 16 bits of each total, for each pair that has been passed, the smallest first. These are
// made and freed by the core that works on the band, which is much faster.
type Places = List<List<u16>>

// The smallest double above 0 is 2^this.
const least_exponent = -1074

// A number this large has a double's 53 bits, one more to round by, and one to spare, even if it's
// negative and a fraction makes it a bit shorter. A smaller one has room for another byte.
const enough_bits = 1 << 55

// The quick way to round reads 48 places after the point, and one more stands for all the rest.
const quick_places = 49

pub fn Pair.zeros(size: Size) -> Pair {
  Pair { low: List.filled(size, 0), high: List.filled(size, 0) }
}

pub fn Totals.new(take zeros: List<F64>, columns: Size) -> Totals {
  rows = if zeros.is_empty() { 0 } else { zeros.size / columns }
  height = bands.height(rows)
  Totals { entries: zeros, columns, height, finished: List.filled(rows.ceil_div(height), []) }
}

// Adds sums to the totals right away, at `weight` times the current weight.
pub fn Totals.add(edit self, sums: [i32], weight: Int) {
  @entries.parallel_chunks(@height * @columns, (start, edit band) => {
    for at, edit entry in band { entry = holding(held_in(entry) + weight * sums[start + at]) }
  })
}

// Adds a pair, whose low sums have the current weight, and makes that weight 2^16 times as large.
pub fn Totals.carry(edit self, pair: Pair) {
  size = @height * @columns
  edit entries = @entries[..]
  edit finished = @finished[..]
  parallel.each_index(finished.size, band => {
    finished[band].push(
      carry_band(
        pair.low.chunk_up_to(band, size),
        pair.high.chunk_up_to(band, size),
        edit entries.chunk_up_to(band, size),
      )
    )
  })
}

// Adds the last pair, and returns the doubles that are nearest to the totals, and whether they're
// all finite. An entry's current weight is 2 to the sum of its row's and its column's exponents.
pub fn Totals.round(
  take self,
  pair: Pair,
  row_exponents: [i32],
  column_exponents: [i32],
) -> (List<F64>, Bool) {
  (height, size) = (@height, @height * @columns)
  var entries = take @entries, finished = take @finished
  var finite = List.filled(finished.size, true)
  parallel.each_index(finished.size, band => {
    finite[band] = round_band(
      finished[band].take(),
      pair.low.chunk_up_to(band, size),
      pair.high.chunk_up_to(band, size),
      row_exponents[band * height..].first_items(height),
      column_exponents,
      edit entries.chunk_up_to(band, size),
    )
  })

  (entries, not finite.has(false))
}

// Returns the double that's n places after 0 in order, which holds n exactly. No carry comes near
// the infinities, which are almost 2^63 places away.
inline fn holding(n: Int) -> F64 { F64.from_ordered_bits(u64.wrap(n) ^ (1 << 63)) }

inline fn held_in(entry: F64) -> Int { Int.wrap(entry.ordered_bits() ^ (1 << 63)) }

inline fn with_pair(entry: F64, low: i32, high: i32) -> Int {
  held_in(entry) + (Int(low) + 256 * Int(high))
}

// Returns the places that are finished.
simd fn carry_band(low: [i32], high: [i32], edit entries: [F64]) -> List<u16> {
  require low.size == entries.size, high.size == entries.size

  simd512.enable()
  var places = List.filled(entries.size, u16(0))
  for at, edit entry in entries {
    total = with_pair(entry, low[at], high[at])
    places[at] = u16(total & 0xffff)
    entry = holding(total >> 16)
  }

  places
}

// Returns whether the entries are all finite.
simd fn round_band(
  take finished: Places,
  low: [i32],
  high: [i32],
  row_exponents: [i32],
  column_exponents: [i32],
  edit entries: [F64],
) -> Bool {
  simd512.enable()
  (columns, count) = (column_exponents.size, finished.size)
  zeros = List.filled(columns, u16(0))
  var rest = List.filled(columns, u16(0)), wholes = List.filled(columns, 0), is_finite = true
  for row, row_exponent in row_exponents {
    first = if count >= 1 { finished[count - 1].chunk(row, columns) } else { zeros[..] }
    second = if count >= 2 { finished[count - 2].chunk(row, columns) } else { zeros[..] }
    third = if count >= 3 { finished[count - 3].chunk(row, columns) } else { zeros[..] }
    if count > 3 {
      rest.fill(0)
      for places in finished[..count - 3] {
        for at, place in places.chunk(row, columns) { rest[at] |= place }
      }
    }

    // An entry that can't be rounded quickly is marked as undefined, for the second loop.
    (lows, highs) = (low.chunk(row, columns), high.chunk(row, columns))
    edit line = entries.chunk(row, columns)
    var marks = 0
    for at, edit entry in line {
      whole = with_pair(entry, lows[at], highs[at])
      exponent = Int(row_exponent) + column_exponents[at]
      places = (Int(first[at]) << 33)
        | (Int(second[at]) << 17)
        | (Int(third[at]) << 1)
        | Int(rest[at] != 0)
      is_quick = can_round_quickly(whole, places, exponent)
      entry = if is_quick { round_quickly(whole, places, exponent) } else { F64.nan() }
      wholes[at] = whole
      marks |= Int(not is_quick)
    }

    if marks == 0 { continue }
    for at, edit entry in line {
      if not entry.is_nan() { continue }
      exponent = Int(row_exponent) + column_exponents[at]
      entry = nearest(wholes[at], finished, row * columns + at, exponent)
      is_finite = is_finite and entry.is_finite()
    }
  }

  is_finite
}

// `whole` has to be exact as a double, the answer can't be subnormal or too large, and a last place
// that stands for others has to be well below the bit that's rounded by.
inline fn can_round_quickly(whole: Int, places: Int, exponent: Int) -> Bool {
  (-(1 << 53) < whole)
    & (whole < 1 << 53)
    & (exponent >= quick_places - 1022)
    & (exponent <= 1023 - 54)
    & (((places & 1) == 0) | (whole >= 128) | (whole < -128))
}

// Returns the double that's nearest to (whole + places / 2^49) * 2^exponent. Only the sum rounds.
inline fn round_quickly(whole: Int, places: Int, exponent: Int) -> F64 {
  scale = F64.from_bits(u64.wrap(exponent + 1023) <<% 52)
  (F64(whole) + F64(places) / F64(1 << quick_places)) * scale
}

// Returns the double that's nearest to any total, if the current weight is 2^exponent. That's an
// infinity if the total is too large.
fn nearest(whole: Int, finished: [List<u16>], at: Size, exponent: Int) -> F64 {
  var top = whole, unread = 2 * finished.size
  while unread > 0 and -enough_bits < top < enough_bits {
    unread -= 1
    top = top * 256 + byte(finished, unread, at)
  }

  // The bytes that are left can only break a tie, and an odd last bit does the same.
  for index in 0..unread { top |= Int(byte(finished, index, at) != 0) }
  to_double(top, exponent - 8 * (2 * finished.size - unread))
}

inline fn byte(finished: [List<u16>], index: Size, at: Size) -> u8 {
  u8.wrap(finished[index / 2][at] >> (8 * (index % 2)))
}

// Returns the double that's nearest to n * 2^exponent.
inline fn to_double(n: Int, exponent: Int) -> F64 {
  // A subnormal has fewer than 53 bits, so going by way of F64(n) could round twice.
  lost_bits = least_exponent - exponent
  if lost_bits > 0 and lost_bits > u64(n.abs()).bit_width() - 53 {
    // Losing 64 bits leaves 0, as does losing any more.
    units = i128(n).div_round(i128(1) << min(lost_bits, 64), :half_even) else panic("divided by 0")
    return F64(Int(units)).ldexp(least_exponent)
  }

  F64(n).ldexp(exponent)
}
