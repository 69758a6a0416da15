// Adds up the device's sums exactly, and rounds each total to a double once, at the end.
//
// The sums arrive from the smallest weight to the largest, as in long multiplication. They're taken
// two levels at a time, since each visit to the totals costs more than its arithmetic. A visit
// finishes 16 bits of every total, and the rest is carried.

part proofs/totals

import parallel
import ./arithmetic { pow2_step }
import ./bands
import ./grid
import ./rounding { enough_bits, is_nearest, is_normal, stands_for, to_double, to_normal_double }

// The device's latest sums for two levels. Those in `high` weigh 256 times as much.
pub data Pair { low: List<i32> = [], high: List<i32> = [] }

// Total i is the carry that's kept in entries[i], with its finished bits as the places after the
// point. Rounding turns the entries into the product's, so the carries take no memory of their own.
pub type Totals { entries: List<F64>, columns: Size, height: Size, finished: List<Places> }
  claim @entries.size <= @finished.size * (@height * @columns)
  claim @finished.is_empty() or @height * @columns > 0
  claim every places in @finished { places.size == @finished[0].size }

// A band's 16 bits of each total, for each pair that has been passed, the smallest first. These are
// made and freed by the core that works on the band, which is much faster.
type Places = List<List<u16>>

// To leave this range, a sum would need 2^36 terms, from a terabyte of entries.
type Carry = Int where -(1 << 61) <= it < 1 << 61

// A carry with a pair added to it.
type Whole = Int where -(1 << 62) < it < 1 << 62

// The sum of a row's and a column's.
type Exponent = Int where -(1 << 32) <= it <= 1 << 32

const lanes = 8

// The quick way to round reads 48 places after the point, and one more stands for all the rest.
const quick_places = 49

pub fn Pair.zeros(size: Size) -> Pair {
  claim result.is_zeros(size)

  Pair { low: List.filled(size, 0), high: List.filled(size, 0) }
}

pub spec fn Pair.is_zeros(self, size: Int) -> Bool {
  @low.size == size
    and @high.size == size
    and every at in 0..size { @low[at] == 0 and @high[at] == 0 }
}

// What a pair adds to a total, at the current weight.
pub spec fn Pair.worth(self, at: Int) -> Int {
  Int(@low.get(at) else 0) + 256 * Int(@high.get(at) else 0)
}

pub spec fn Totals.size(self) -> Int { @entries.size }

// The number of pairs that have been carried.
pub spec fn Totals.pairs(self) -> Int {
  if @finished.first() is some(places) { places.size } else { 0 }
}

// A total, in units of the first weight.
pub spec fn Totals.total(self, at: Int) -> Int {
  total_at(@entries, @finished, @height * @columns, at)
}

pub fn Totals.new(take zeros: List<F64>, rows: Size, columns: Size) -> Totals {
  require zeros.size == rows * columns

  claim result.size() == rows * columns and result.pairs() == 0
  claim if every zero in zeros { identical(zero, 0.0) } {
    every at in 0..result.size() { result.total(at) == 0 }
  }

  height = bands.height(rows)
  count = if zeros.is_empty() { 0 } else { rows.ceil_div(height) }
  Totals { entries: zeros, columns, height, finished: List.filled(count, []) }
}

// Adds sums to the totals right away, at `weight` times the current weight.
pub fn Totals.add(edit self, sums: [i32], weight: Int) {
  require sums.size == @entries.size

  spec pairs = (old self).pairs()
  claim @size() == (old self).size() and @pairs() == pairs
  claim every at, sum in sums {
    @total(at) == (old self).total(at) + weight * sum * pow2(16 * pairs)
  }

  spec before = self
  edit entries = @entries[..]
  entries.parallel_chunks(@height * @columns, (start, edit band) => {
    invariant every at, entry in entries {
      held_in(entry) == held_in(before.entries[at]) + if at < start { weight * sums[at] } else { 0 }
    }

    add_band(sums[start..][..band.size], weight, edit band)
  })

  prove every at, sum in sums {
    @total(at) == before.total(at) + weight * sum * pow2(16 * pairs)
  } by {
    is_in_band(at, @height * @columns, @finished.size)
  }
}

fn add_band(sums: [i32], weight: Int, edit entries: [F64]) {
  require sums.size == entries.size

  claim every at, entry in entries {
    held_in(entry) == held_in((old entries)[at]) + weight * sums[at]
  }

  for at, edit entry in entries { entry = holding(held_in(entry) + weight * sums[at]) }
}

// Adds a pair, whose low sums have the current weight, and makes that weight 2^16 times as large.
pub fn Totals.carry(edit self, pair: Pair) {
  require pair.low.size == @entries.size, pair.high.size == @entries.size

  spec pairs = (old self).pairs()
  claim @size() == (old self).size() and (@size() == 0 or @pairs() == pairs + 1)
  claim every at in 0..@size() {
    @total(at) == (old self).total(at) + pair.worth(at) * pow2(16 * pairs)
  }

  spec before = self
  size = @height * @columns
  edit entries = @entries[..]
  edit finished = @finished[..]
  parallel.each_index(finished.size, band => {
    invariant every index, places in finished {
      if index < band {
        places.size == pairs + 1
      } else {
        identical(places, before.finished[index])
      }
    }

    invariant every at in band * size..entries.size { identical(entries[at], before.entries[at]) }
    invariant every at in 0..min(band * size, entries.size) {
      total_at(entries, finished, size, at) == before.total(at) + pair.worth(at) * pow2(16 * pairs)
    }

    proof grid.is_row(band, size)
    carry_band(
      pair.low.chunk_up_to(band, size),
      pair.high.chunk_up_to(band, size),
      edit entries.chunk_up_to(band, size),
      edit finished[band],
    )
  })
}

// Adds the last pair, and returns the doubles that are nearest to the totals, and whether they're
// all finite. An entry's current weight is 2 to the sum of its row's and its column's exponents.
pub fn Totals.round(
  take self,
  pair: Pair,
  row_exponents: [i32],
  column_exponents: [i32],
) -> (List<F64>, Bool) {
  require pair.low.size == @entries.size, pair.high.size == @entries.size
  require column_exponents.size == @columns, @entries.size == row_exponents.size * @columns

  spec pairs = (old self).pairs()
  claim result.0.size == @size()
  claim result.1 == every entry in result.0 { entry.is_finite() }
  claim every at, entry in result.0 {
    is_nearest(
      entry,
      @total(at) + pair.worth(at) * pow2(16 * pairs),
      pow2(16 * pairs),
      exponent_at(row_exponents, column_exponents, at),
    )
  }

  spec before = self
  (height, size) = (@height, @height * @columns)
  var entries = take @entries, finished = take @finished
  var finite = List.filled(finished.size, true)
  parallel.each_index(finished.size, band => {
    invariant every index in band..finished.size {
      identical(finished[index], before.finished[index])
    }

    invariant every at in band * size..entries.size { identical(entries[at], before.entries[at]) }
    invariant every at in 0..min(band * size, entries.size) {
      entries[at].is_finite() or not finite[at / size]
    }

    invariant every index in 0..band {
      finite[index] or any at in 0..min(band * size, entries.size) { not entries[at].is_finite() }
    }

    invariant every at in 0..min(band * size, entries.size) {
      is_nearest(
        entries[at],
        before.total(at) + pair.worth(at) * pow2(16 * pairs),
        pow2(16 * pairs),
        exponent_at(row_exponents, column_exponents, at),
      )
    }

    proof grid.is_row(band, size)
    proof band_exponents(row_exponents, column_exponents, band * height, height)
    finite[band] = round_band(
      finished[band].take(),
      pair.low.chunk_up_to(band, size),
      pair.high.chunk_up_to(band, size),
      row_exponents[band * height..].first_items(height),
      column_exponents,
      edit entries.chunk_up_to(band, size),
    )
  })

  (entries, not finite.has(false))
}

spec fn total_at(entries: [F64], finished: [Places], size: Int, at: Int) -> Int {
  total_of(
    held_in(entries.get(at) else 0.0),
    finished.get(at / max(size, 1)) else [],
    at % max(size, 1),
  )
}

// A total, in units of its smallest place.
spec fn total_of(whole: Int, finished: [List<u16>], at: Int) -> Int {
  whole * pow2(16 * finished.size) + fraction(finished, at, finished.size)
}

// Says that x is the double that's nearest to a total, if the current weight is 2^exponent.
spec fn is_total(x: F64, whole: Int, finished: [List<u16>], at: Int, exponent: Int) -> Bool {
  is_nearest(x, total_of(whole, finished, at), pow2(16 * finished.size), exponent)
}

pub spec fn exponent_at(row_exponents: [i32], column_exponents: [i32], at: Int) -> Int {
  columns = max(column_exponents.size, 1)
  Int(row_exponents.get(at / columns) else 0) + (column_exponents.get(at % columns) else 0)
}

// Returns a double whose low 62 bits are a carry's. With the next bit clear it's never undefined,
// which would lose them.
inline fn holding(n: Carry) -> F64 {
  claim held_in(result) == n

  F64.from_bits(u64.wrap(n) & ((1 << 62) - 1))
}

inline fn held_in(entry: F64) -> Carry { (Int.wrap(entry.bits()) <<% 2) >> 2 }

inline fn with_pair(entry: F64, low: i32, high: i32) -> Whole {
  held_in(entry) + (Int(low) + (Int(high) << 8))
}

// Adds a pair to a band's totals, and finishes their next places.
simd fn carry_band(low: [i32], high: [i32], edit entries: [F64], edit finished: Places) {
  require low.size == entries.size, high.size == entries.size

  claim finished.size == old finished.size + 1
  claim every at, entry in entries {
    total_of(held_in(entry), finished, at)
      == total_of(with_pair((old entries)[at], low[at], high[at]), old finished, at)
  }

  var places = List.filled(entries.size, u16(0))
  for at in 0..entries.size / lanes {
    carry_lanes(
      low.chunk(at, lanes),
      high.chunk(at, lanes),
      edit entries.chunk(at, lanes),
      edit places.chunk(at, lanes),
    )
  }

  for at in entries.size / lanes * lanes..entries.size {
    invariant is_carried_up_to(at, low, high, old entries, entries, places)

    total = with_pair(entries[at], low[at], high[at])
    (places[at], entries[at]) = (u16(total & 0xffff), holding(total >> 16))
  }

  prove every at, entry in entries {
    total_of(held_in(entry), finished + [places], at)
      == total_of(with_pair((old entries)[at], low[at], high[at]), finished, at)
  } by {
    finishes_place(held_in(entry), finished, places, at)
  }

  finished.push(places)
}

inline fn carry_lanes(low: [i32], high: [i32], edit entries: [F64], edit places: [u16]) {
  require low.size == lanes, high.size == lanes, entries.size == lanes, places.size == lanes

  claim is_carried_up_to(lanes, low, high, old entries, entries, places)

  totals = with_pairs(entries, low, high)
  for k in 0..lanes { places[k] = u16(totals[k] & 0xffff) }
  for k in 0..lanes { entries[k] = holding(totals[k] >> 16) }
}

inline fn with_pairs(entries: [F64], low: [i32], high: [i32]) -> [Whole; lanes] {
  require entries.size == lanes, low.size == lanes, high.size == lanes

  claim every k in 0..lanes { result[k] == with_pair(entries[k], low[k], high[k]) }

  var totals = [Whole(0); lanes], lows = [0; lanes], highs = [0; lanes]
  for k in 0..lanes { lows[k] = low[k] }
  for k in 0..lanes { highs[k] = high[k] }
  for k in 0..lanes { totals[k] = held_in(entries[k]) + lows[k] + (highs[k] << 8) }
  totals
}

// Returns whether the entries are all finite.
simd fn round_band(
  take finished: Places,
  low: [i32],
  high: [i32],
  row_exponents: [i32],
  column_exponents: [i32],
  edit entries: [F64],
) -> Bool {
  require entries.size == row_exponents.size * column_exponents.size
  require low.size == entries.size, high.size == entries.size

  claim result == every entry in entries { entry.is_finite() }
  claim every at, entry in entries {
    is_total(
      entry,
      with_pair((old entries)[at], low[at], high[at]),
      finished,
      at,
      exponent_at(row_exponents, column_exponents, at),
    )
  }

  (columns, count) = (column_exponents.size, finished.size)
  zeros = List.filled(columns, u16(0))
  var rest = List.filled(columns, u16(0)), is_finite = true
  for row, row_exponent in row_exponents {
    invariant rest.size == columns and (count > 3 or every place in rest { place == 0 })
    invariant is_finite == every at in 0..row * columns { entries[at].is_finite() }
    invariant every at in row * columns..entries.size { identical(entries[at], (old entries)[at]) }

    if count > 3 { merge_places(finished, count - 3, row * columns, edit rest) }
    totals = Row {
      finished,
      start: row * columns,
      first: if count >= 1 { finished[count - 1].chunk(row, columns) } else { zeros[..] },
      second: if count >= 2 { finished[count - 2].chunk(row, columns) } else { zeros[..] },
      third: if count >= 3 { finished[count - 3].chunk(row, columns) } else { zeros[..] },
      rest,
      low: low.chunk(row, columns),
      high: high.chunk(row, columns),
      row_exponent,
      column_exponents,
    }

    prove every column in 0..columns { totals.has_places(column) } by {
      reads_places(
        finished,
        row * columns + column,
        totals.first[column],
        totals.second[column],
        totals.third[column],
        rest[column],
      )
    }

    is_finite = totals.round(edit entries.chunk(row, columns)) and is_finite
  }

  is_finite
}

// Makes an item of `rest` 0 only if its total has nothing in its `count` smallest places.
inline fn merge_places(finished: [List<u16>], count: Size, start: Size, edit rest: [u16]) {
  require count <= finished.size

  claim every k, merged in rest { (merged == 0) == (fraction(finished, start + k, count) == 0) }

  rest.fill(0)
  for index in 0..count {
    for at, place in finished[index][start..][..rest.size] { rest[at] |= place }
  }
}

// A row of a band's totals, which begins at `start`. `first` has their largest finished places.
data Row {
  finished: [List<u16>],
  start: Size,
  first: [u16],
  second: [u16],
  third: [u16],
  rest: [u16],
  low: [i32],
  high: [i32],
  row_exponent: i32,
  column_exponents: [i32],
}

// Returns whether the entries are all finite.
inline fn Row.round(self, edit entries: [F64]) -> Bool {
  proved require every column in 0..entries.size { @has_places(column) }

  claim result == every entry in entries { entry.is_finite() }
  claim every column, entry in entries { @is_rounded(column, (old entries)[column], entry) }

  var at: Size = 0, is_finite = true
  while at < entries.size {
    invariant is_finite == every k in 0..at { entries[k].is_finite() }

    // This stops at the row's last few entries, or at a vector that has a hard one.
    while at + lanes <= entries.size {
      invariant at <= entries.size and @is_rounded_up_to(at, old entries, entries)

      if not @round_lanes(at, edit entries[at..][..lanes]) { break }
      at += lanes
    }

    end = min(at + lanes, entries.size)
    for column in at..end {
      invariant @is_rounded_up_to(column, old entries, entries)
      invariant is_finite == every k in 0..column { entries[k].is_finite() }

      entries[column] = @round_one(column, entries[column])
      is_finite = is_finite and entries[column].is_finite()
    }

    at = end
  }

  is_finite
}

// Rounds the entries from column `at` on, unless one of them is hard.
inline fn Row.round_lanes(self, at: Size, edit entries: [F64]) -> Bool {
  require entries.size == lanes
  proved require every column in at..at + lanes { @has_places(column) }

  claim if not result { identical(entries, old entries) }
  claim if result {
    every column in at..at + lanes {
      entries[column - at].is_finite()
        and @is_rounded(column, (old entries)[column - at], entries[column - at])
    }
  }

  wholes = with_pairs(entries, @low[at..][..lanes], @high[at..][..lanes])
  var places = [0; lanes], exponents = [Exponent(0); lanes], rounded = [0.0; lanes], doubts = 0
  for k in 0..lanes { places[k] = @places(at + k) }
  for k in 0..lanes { exponents[k] = @exponent(at + k) }

  for k in 0..lanes {
    invariant if doubts == 0 {
      every j in 0..k { can_round_quickly(wholes[j], places[j], exponents[j]) }
    }

    doubts |= if can_round_quickly(wholes[k], places[k], exponents[k]) { 0 } else { 1 << k }
  }

  if doubts != 0 { return false }
  for k in 0..lanes {
    rounded[k] = round_quickly(wholes[k], places[k], exponents[k])
    proof rounds_quickly(wholes[k], places[k], exponents[k], @finished, @start + at + k)
  }

  for k in 0..lanes { entries[k] = rounded[k] }
  true
}

inline fn Row.round_one(self, column: Size, entry: F64) -> F64 {
  proved require @has_places(column)

  claim @is_rounded(column, entry, result)

  whole = with_pair(entry, @low[column], @high[column])
  (places, exponent) = (@places(column), @exponent(column))
  if not can_round_quickly(whole, places, exponent) {
    return nearest(whole, @finished, @start + column, exponent)
  }

  proof rounds_quickly(whole, places, exponent, @finished, @start + column)
  round_quickly(whole, places, exponent)
}

inline fn Row.places(self, column: Size) -> Int {
  top_places(@first[column], @second[column], @third[column], @rest[column])
}

inline fn Row.exponent(self, column: Size) -> Exponent {
  Int(@row_exponent) + @column_exponents[column]
}

// Returns the places after the point in units of 2^-49, with the last set if any of `rest` are.
inline fn top_places(first: u16, second: u16, third: u16, rest: u16) -> Int {
  claim result == Int(first) * (1 << 33) + Int(second) * (1 << 17) + Int(third) * 2 + min(rest, 1)

  (Int(first) << 33) | (Int(second) << 17) | (Int(third) << 1) | Int(min(rest, 1))
}

// The answer can't be subnormal or too large, and a last place that stands for others has to be
// well below the bit that's rounded by.
inline fn can_round_quickly(whole: Whole, places: Int, exponent: Exponent) -> Bool {
  is_normal(exponent) and is_normal(exponent - quick_places) and whole.abs() >= (places & 1) << 8
}

// Returns the double that's nearest to (whole + places / 2^49) * 2^exponent.
inline fn round_quickly(whole: Whole, places: Int, exponent: Exponent) -> F64 {
  proved require 0 <= places < 1 << quick_places, can_round_quickly(whole, places, exponent)

  spec room = room_for_places(whole)
  claim result.is_finite()
  claim identical(result, to_double(with_places(whole, places, room), exponent - room))

  shift = room_for_places(whole)
  to_normal_double(with_places(whole, places, shift), exponent - shift)
}

inline fn room_for_places(whole: Whole) -> Int {
  min(quick_places, 62 - u64(whole.abs()).bit_width())
}

// Appends the first `count` places. Those that are left can only break a tie, and an odd last bit
// does the same.
inline fn with_places(whole: Int, places: Int, count: Int) -> Int {
  require 0 <= count <= quick_places

  kept = places >> (quick_places - count)
  (whole <<% count) | kept | Int(kept <<% (quick_places - count) != places)
}

// Returns the double that's nearest to any total, if the current weight is 2^exponent. That's an
// infinity if the total is too large.
fn nearest(whole: Whole, finished: [List<u16>], at: Size, exponent: Exponent) -> F64 {
  claim is_total(result, whole, finished, at, exponent)

  spec total = total_of(whole, finished, at)
  var top: Int = whole, unread = 2 * finished.size
  proof bytes_are_places(finished, at, finished.size)
  while unread > 0 and -enough_bits < top < enough_bits {
    // `top` is the total without its unread bytes.
    invariant total == top * pow2(8 * unread) + low_bytes(finished, at, unread)

    unread -= 1
    proof pow2_step(8 * unread, 8)
    top = top * 256 + byte(finished, unread, at)
  }

  // The bytes that are left can only break a tie, and an odd last bit does the same.
  var has_more = false
  for index in 0..unread {
    invariant has_more == (low_bytes(finished, at, index) != 0)

    has_more = has_more or byte(finished, index, at) != 0
  }

  shift = 8 * (2 * finished.size - unread)
  proof rounds_by_bytes(
    top,
    has_more,
    total,
    low_bytes(finished, at, unread),
    8 * unread,
    shift,
    exponent,
  )
  to_double(top | Int(has_more), exponent - shift)
}

inline fn byte(finished: [List<u16>], index: Size, at: Size) -> u8 {
  claim result == byte_at(finished, at, index)

  u8.wrap(finished[index / 2][at] >> (8 * (index % 2)))
}
