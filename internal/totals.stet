// Adds up the device's sums exactly, and rounds each total to a double once, at the end.
//
// The sums arrive from the smallest weight to the largest, as in long multiplication. They're taken
// two levels at a time, since each visit to the totals costs more than its arithmetic. A visit
// finishes 16 bits of every total, and the rest is carried.

import parallel
import cpu/simd512
import ./bands

// The device's latest sums for two levels. Those in `high` weigh 256 times as much.
pub data Pair { low: List<i32>, high: List<i32> }

// A band's lists are made and freed by the core that works on it, which is much faster.
pub type Totals { columns: Size, height: Size, bands: List<Band> }

// `finished` has 16 bits of every total for each pair that has been passed, the smallest first.
// Total i is carries[i], with its finished bits as the places after the point.
type Band { carries: List<Int> = [], finished: List<List<u16>> = [] }

// The smallest double above 0 is 2^this.
const least_exponent = -1074

// A number this large has a double's 53 bits, one more to round by, and one to spare, even if it's
// negative and a fraction makes it a bit shorter. A smaller one has room for another byte.
const enough_bits = 1 << 55

// The quick way to round reads 48 places after the point, and one more stands for all the rest.
const quick_places = 49

pub fn Pair.zeros(size: Size) -> Pair {
  Pair { low: List.filled(size, 0), high: List.filled(size, 0) }
}

pub fn Totals.new(rows: Size, columns: Size) -> Totals {
  height = bands.height(rows)
  count = if columns == 0 { 0 } else { rows.ceil_div(height) }
  Totals { columns, height, bands: List.filled(count, Band {}) }
}

// Adds sums to the totals right away, at `weight` times the current weight.
pub fn Totals.add(edit self, sums: [i32], weight: Int) {
  size = @height * @columns
  @bands.parallel_each((index, edit band) => band.add(sums.chunk_up_to(index, size), weight))
}

// Adds a pair, whose low sums have the current weight, and makes that weight 2^16 times as large.
pub fn Totals.carry(edit self, pair: Pair) {
  size = @height * @columns
  @bands.parallel_each((index, edit band) => {
    band.carry(pair.low.chunk_up_to(index, size), pair.high.chunk_up_to(index, size))
  })
}

// Adds the last pair, and returns the doubles that are nearest to the totals, and whether they're
// all finite. An entry's current weight is 2 to the sum of its row's and its column's exponents.
pub fn Totals.round(
  take self,
  pair: Pair,
  row_exponents: [Int],
  column_exponents: [Int],
) -> (List<F64>, Bool) {
  (height, size) = (@height, @height * @columns)
  var all = take @bands
  var entries = List.filled(pair.low.size, 0.0), finite = List.filled(all.size, true)
  parallel.each_index(all.size, index => {
    finite[index] = replace(edit all[index], Band {}).round(
      pair.low.chunk_up_to(index, size),
      pair.high.chunk_up_to(index, size),
      row_exponents[index * height..].first_items(height),
      column_exponents,
      edit entries.chunk_up_to(index, size),
    )
  })

  (entries, not finite.has(false))
}

fn Band.add(edit self, sums: [i32], weight: Int) {
  @carries.grow_to(sums.size, 0)
  for at, edit carry in @carries { carry += weight * sums[at] }
}

simd fn Band.carry(edit self, low: [i32], high: [i32]) {
  require high.size == low.size

  simd512.enable()
  @carries.grow_to(low.size, 0)
  edit carries = @carries[..low.size]
  var places = List.filled(low.size, u16(0))
  for at, edit carry in carries {
    total = carry + (Int(low[at]) + 256 * Int(high[at]))
    places[at] = u16(total & 0xffff)
    carry = total >> 16
  }

  @finished.push(places)
}

simd fn Band.round(
  take self,
  low: [i32],
  high: [i32],
  row_exponents: [Int],
  column_exponents: [Int],
  edit entries: [F64],
) -> Bool {
  simd512.enable()
  columns = column_exponents.size
  var carries = take @carries
  carries.grow_to(low.size, 0)
  count = @finished.size
  zeros = List.filled(columns, u16(0))
  var rest = List.filled(columns, u16(0)), is_finite = true
  for row, row_exponent in row_exponents {
    edit line = entries.chunk(row, columns)
    if count > 3 { rest.fill(0) }
    for places in @finished[..max(count - 3, 0)] {
      for at, place in places.chunk(row, columns) { rest[at] |= place }
    }

    first = if count >= 1 { @finished[count - 1].chunk(row, columns) } else { zeros[..] }
    second = if count >= 2 { @finished[count - 2].chunk(row, columns) } else { zeros[..] }
    third = if count >= 3 { @finished[count - 3].chunk(row, columns) } else { zeros[..] }
    (lows, highs, tops) =
      (low.chunk(row, columns), high.chunk(row, columns), carries.chunk(row, columns))
    var doubts = 0
    for at, edit entry in line {
      whole = tops[at] + (Int(lows[at]) + 256 * Int(highs[at]))
      exponent = row_exponent + column_exponents[at]
      places = (Int(first[at]) << 33)
        | (Int(second[at]) << 17)
        | (Int(third[at]) << 1)
        | Int(rest[at] != 0)
      is_quick = can_round_quickly(whole, places, exponent)
      entry = if is_quick { round_quickly(whole, places, exponent) } else { F64.nan() }
      doubts |= Int(not is_quick)
    }

    if doubts == 0 { continue }
    for at, edit entry in line {
      if not entry.is_nan() { continue }
      whole = tops[at] + (Int(lows[at]) + 256 * Int(highs[at]))
      entry = nearest(whole, @finished, row * columns + at, row_exponent + column_exponents[at])
      is_finite = is_finite and entry.is_finite()
    }
  }

  is_finite
}

// `whole` has to be exact as a double, the answer can't be subnormal or too large, and a last place
// that stands for others has to be well below the bit that's rounded by.
inline fn can_round_quickly(whole: Int, places: Int, exponent: Int) -> Bool {
  (-(1 << 53) < whole)
    & (whole < 1 << 53)
    & (exponent >= quick_places - 1022)
    & (exponent <= 1023 - 54)
    & (((places & 1) == 0) | (whole >= 128) | (whole < -128))
}

// Returns the double that's nearest to (whole + places / 2^49) * 2^exponent. Only the sum rounds.
inline fn round_quickly(whole: Int, places: Int, exponent: Int) -> F64 {
  scale = F64.from_bits(u64.wrap(exponent +% 1023) <<% 52)
  (F64(whole) + F64(places) / F64(1 << quick_places)) * scale
}

// Returns the double that's nearest to any total, if the current weight is 2^exponent. That's an
// infinity if the total is too large.
fn nearest(whole: Int, finished: [List<u16>], at: Size, exponent: Int) -> F64 {
  var top = whole, unread = 2 * finished.size
  while unread > 0 and -enough_bits < top < enough_bits {
    unread -= 1
    top = top * 256 + byte(finished, unread, at)
  }

  // The bytes that are left can only break a tie, and an odd last bit does the same.
  for index in 0..unread { top |= Int(byte(finished, index, at) != 0) }
  to_double(top, exponent - 8 * (2 * finished.size - unread))
}

inline fn byte(finished: [List<u16>], index: Size, at: Size) -> u8 {
  u8.wrap(finished[index / 2][at] >> (8 * (index % 2)))
}

// Returns the double that's nearest to n * 2^exponent.
inline fn to_double(n: Int, exponent: Int) -> F64 {
  // A subnormal has fewer than 53 bits, so going by way of F64(n) could round twice.
  lost_bits = least_exponent - exponent
  if lost_bits > 0 and lost_bits > u64(n.abs()).bit_width() - 53 {
    // Losing 64 bits leaves 0, as does losing any more.
    units = i128(n).div_round(i128(1) << min(lost_bits, 64), :half_even) else panic("divided by 0")
    return F64(Int(units)).ldexp(least_exponent)
  }

  F64(n).ldexp(exponent)
}
