// Scales each column of a matrix by a power of two, and cuts its entries into signed bytes.
//
// A column's *scale* is 2^e, the least power of two that's above all of its entries in size. Each
// entry is rounded to a multiple of 2^(e + 2 - 8 * count), and written in base 256 with digits from
// -128 to 127:
//
//     entry ~ 2^(e - 6) * (d[0] + d[1] / 256 + d[2] / 256^2 + ...)
//
// Slice i holds every entry's d[i]. Digits with signs of their own mean that the parts of a product
// which are left out tend to cancel.

import parallel
import ../ozaki { Matrix, SliceCount }

// The first digit is at most 64 in size. One more bit could make it 128, which isn't a signed byte.
pub const first_slice_bits = 6

const digit_offsets: u64 = 0x8080_8080_8080_8080

// A double's 53 bits, at any offset within a byte.
type Window = Int where -(1 << 60) <= it <= 1 << 60

pub type Order = largest_first | smallest_first

// The slices are stored one after another, and each has the matrix's layout. An exponent is the e
// of a column's scale, or none for a column of zeros.
pub data Slices { exponents: List<Int?>, count: Size, bytes: List<i8> }

// Cuts a matrix of finite entries into `wanted` slices, or fewer if that many hold it exactly.
pub fn split_columns(matrix: Matrix, wanted: SliceCount, order: Order) -> Slices {
  (exponents, needed) = measure_columns(matrix)
  count = min(wanted, needed)
  if count == 0 { return Slices { exponents, count, bytes: [] } }

  // The last digit of each column counts in units of 2^unit. Any unit will do for zeros.
  units = exponents.map(exponent => (exponent else 0) - first_slice_bits - 8 * (count - 1))
  size = matrix.entries.size
  var digits = List.filled(size, u64(0)), places = List.filled(size, i16(0))
  parallel.each_index(matrix.rows, row => {
    cut_row(
      matrix.entries.chunk(row, matrix.columns),
      units,
      edit digits.chunk(row, matrix.columns),
      edit places.chunk(row, matrix.columns),
    )
  })

  var bytes = List.filled(count * size, i8(0))
  parallel.each_index(count, index => {
    place = match order {
      :largest_first => count - 1 - index
      :smallest_first => index
    }

    pick_digits(digits, places, i16(place), edit bytes.chunk(index, size))
  })

  Slices { exponents, count, bytes }
}

// Returns each column's exponent, and the number of slices that would hold every entry exactly.
simd fn measure_columns(matrix: Matrix) -> (List<Int?>, Size) {
  var largest = List.filled(matrix.columns, 0.0)
  var lowest_bits = List.filled(matrix.columns, Int.max_value())
  for row in 0..matrix.rows {
    for column, entry in matrix.entries.chunk(row, matrix.columns) {
      if entry == 0.0 { continue }
      (significand, exponent) = take_apart(entry)
      largest[column] = max(largest[column], entry.abs())
      lowest_bits[column] =
        min(lowest_bits[column], exponent + u64.wrap(significand).trailing_zeros())
    }
  }

  exponents: List<Int?> = largest.map(size => if size == 0.0 { none } else { some(size.frexp().1) })
  var needed = 0
  for column, exponent in exponents {
    top = exponent else continue
    needed = max(needed, 1 + (top - first_slice_bits - lowest_bits[column]).ceil_div(8))
  }

  (exponents, needed)
}

// Returns the whole number and the power of two whose product is a finite double.
inline fn take_apart(x: F64) -> (Int, Int) {
  bits = x.bits()
  field = Int((bits >> 52) & 0x7ff)
  size = Int(bits & ((1 << 52) - 1)) + if field == 0 { 0 } else { 1 << 52 }
  (if (bits >> 63) == 0 { size } else { -size }, max(field, 1) - 1075)
}

// However many slices there are, an entry has at most eight digits in a row that aren't 0. This
// finds those, and the place of the lowest, counting up from the last slice.
simd fn cut_row(entries: [F64], units: [Int], edit digits: [u64], edit places: [i16]) {
  require units.size == entries.size, digits.size == entries.size, places.size == entries.size

  for column, entry in entries {
    (significand, exponent) = take_apart(entry)
    shift = exponent - units[column]
    digits[column] = signed_digits(
      if shift >= 0 { significand << (shift & 7) } else { shift_rounded(significand, -shift) }
    )

    places[column] = i16(max(shift, 0) >> 3)
  }
}

// Returns the whole number nearest to significand / 2^shift.
inline fn shift_rounded(significand: Int, shift: Int) -> Int {
  require -(1 << 53) < significand < 1 << 53, shift >= 1

  claim 2 * (result * (1 << shift) - significand).abs() <= 1 << shift

  if shift > 53 { 0 } else { (significand + (1 << (shift - 1))) >> shift }
}

// Returns the eight digits of `n` as the bytes of a word. Adding 128 to each digit makes it an
// ordinary unsigned one, so one addition does all of the carrying.
inline fn signed_digits(n: Window) -> u64 {
  claim n
    == digit(result, 0)
      + digit(result, 1)
      + digit(result, 2)
      + digit(result, 3)
      + digit(result, 4)
      + digit(result, 5)
      + digit(result, 6)
      + digit(result, 7)

  (u64.wrap(n) +% digit_offsets) ^ digit_offsets
}

// What one of a word's bytes is worth, as a signed digit.
spec fn digit(word: u64, place: Int) -> Int {
  require 0 <= place < 8

  Int(i8.wrap(word >> (8 * place))) * (1 << (8 * place))
}

simd fn pick_digits(digits: [u64], places: [i16], place: i16, edit slice: [i8]) {
  require places.size == digits.size, slice.size == digits.size

  for at, word in digits {
    index = Int(place) - places[at]
    slice[at] = if 0 <= index < 8 { i8.wrap(word >> (8 * index)) } else { 0 }
  }
}
