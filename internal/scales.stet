// Finds the scale of each row or column of a matrix, and how far below it the entries' bits reach.

import parallel
import cpu/simd512
import ../ozaki { Matrix }
import ./bands

// A scale is 2^exponent, and a line of zeros has none. `span` is the most bits from a line's scale
// down to the lowest bit of any of its entries, or none if the matrix is all zeros.
pub data Scales { exponents: List<Int?>, span: Int? }

// Without their signs, doubles are in the same order as their bits, and the undefined ones are
// last.
const infinity_bits = 0x7ff << 52

// This is above the exponent of any bit of a double.
const no_bit = 1024

// Returns each line's exponent less `bits`. Any exponent will do for a line of zeros.
pub fn Scales.lowered_by(self, bits: Int) -> List<i32> {
  @exponents.map(exponent => i32((exponent else 0) - bits))
}

// Returns none if an entry is infinite or undefined.
pub fn of_rows(matrix: Matrix) -> Scales? {
  Matrix { rows, columns, entries } = matrix
  height = bands.height(rows)
  var largest = List.filled(rows, 0), lowest = List.filled(rows, no_bit)
  parallel.each_index(rows.ceil_div(height), band => {
    measure_rows(
      entries[band * height * columns..],
      columns,
      edit largest.chunk_up_to(band, height),
      edit lowest.chunk_up_to(band, height),
    )
  })

  summarize(largest, lowest)
}

pub fn of_columns(matrix: Matrix) -> Scales? {
  Matrix { rows, columns, entries } = matrix
  height = bands.height(rows)
  count = rows.ceil_div(height)
  var largest = List.filled(max(count, 1) * columns, 0), lowest = List.filled(largest.size, no_bit)
  parallel.each_index(count, band => {
    measure_columns(
      entries[band * height * columns..].first_items(height * columns),
      edit largest.chunk(band, columns),
      edit lowest.chunk(band, columns),
    )
  })

  for band in 1..count {
    for column in 0..columns {
      largest[column] = max(largest[column], largest[band * columns + column])
      lowest[column] = min(lowest[column], lowest[band * columns + column])
    }
  }

  summarize(largest[..columns], lowest[..columns])
}

// Takes the bits of each line's largest entry, and the exponent of its lowest bit.
fn summarize(largest: [Int], lowest: [Int]) -> Scales? {
  if largest.any(bits => bits >= infinity_bits) { return none }

  exponents: List<Int?> =
    largest.map(bits => if bits == 0 { none } else { some(F64.from_bits(u64(bits)).frexp().1) })
  var span: Int? = none
  for line, exponent in exponents {
    if exponent is some(top) { span = max(span else 0, top - lowest[line]) }
  }

  Scales { exponents, span }
}

simd fn measure_rows(entries: [F64], columns: Size, edit largest: [Int], edit lowest: [Int]) {
  simd512.enable()
  for row in 0..largest.size {
    var large = 0, low = no_bit
    for entry in entries.chunk(row, columns) {
      large = max(large, size_bits(entry))
      low = min(low, lowest_bit(size_bits(entry)))
    }

    (largest[row], lowest[row]) = (large, low)
  }
}

simd fn measure_columns(entries: [F64], edit largest: [Int], edit lowest: [Int]) {
  require lowest.size == largest.size

  simd512.enable()
  if largest.is_empty() { return }
  for row in 0..entries.size / largest.size {
    for column, entry in entries.chunk(row, largest.size) {
      largest[column] = max(largest[column], size_bits(entry))
      lowest[column] = min(lowest[column], lowest_bit(size_bits(entry)))
    }
  }
}

inline fn size_bits(x: F64) -> Int { Int(x.bits() & ~(u64(1) << 63)) }

// Returns the exponent of the lowest bit that's set in the double with these bits.
inline fn lowest_bit(bits: Int) -> Int {
  if bits == 0 {
    no_bit
  } else {
    max(bits >> 52, 1) - 1075 + u64.wrap(bits | (1 << 52)).trailing_zeros()
  }
}
