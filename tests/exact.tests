// Slow, exact arithmetic on doubles, and awkward doubles to try. It calls nothing of the package's.

import big { Integer }
import ozaki { Matrix }
import random { Rng }

// Returns x * 2^1074, which is a whole number for every finite double.
pub fn whole(x: F64) -> Integer {
  (fraction, exponent) = x.frexp()
  significand = Integer.from_float(fraction.ldexp(53)) else panic("{x} isn't finite")
  significand.shl(exponent + 1074).shr(53)
}

// Returns the least e such that every entry is under 2^e in size, or none if they're all 0.
pub fn scale_exponent(entries: [F64]) -> Int? {
  length = try entries.map(x => whole(x).magnitude.bit_length()).max()
  if length == 0 { none } else { length - 1074 }
}

pub fn row_of(matrix: Matrix, row: Int) -> List<F64> {
  List.filled_by(matrix.columns, column => matrix.entries[row * matrix.columns + column])
}

pub fn column_of(matrix: Matrix, column: Int) -> List<F64> {
  List.filled_by(matrix.rows, row => matrix.entries[row * matrix.columns + column])
}

// The range of a matrix's binary exponents.
pub table Spread | low: Int | high: Int {
  even           | 0        | 0
  mixed          | -40      | 40
  wide           | -500     | 500
  subnormal      | -1080    | -1000
  near_underflow | -560     | -500
  huge           | 1000     | 1024
  anything       | -1080    | 1024
}

// Zeros, powers of two, and long runs of ones or of the extreme digits come up often.
pub fn awkward_matrix(edit rng: Rng, rows: Size, columns: Size, spread: Spread) -> Matrix {
  entries = List.filled_by(rows * columns, _ => {
    significand = match rng.below(8) {
      0 => 0
      1 => 1 << 52
      2 => (1 << 53) - 1
      3 => 0x1f_8080_8080_8080 >> rng.below(8)
      else => rng.below(1 << 53)
    }

    sign = if rng.chance(0.5) { 1.0 } else { -1.0 }
    (sign * F64(significand)).ldexp(spread.low + rng.below(spread.high - spread.low + 1) - 53)
  })

  Matrix { rows, columns, entries }
}

// Returns an entry of the exact product, times 2^2148.
pub fn product_entry(left: Matrix, right: Matrix, row: Int, column: Int) -> Integer {
  others = column_of(right, column)
  var sum = Integer.from_int(0)
  for at, entry in row_of(left, row) { sum = sum.add(whole(entry).mul(whole(others[at]))) }
  sum
}

// Returns the exact product with each entry rounded once, or none if one of them overflows.
pub fn rounded_product(left: Matrix, right: Matrix) -> Matrix? {
  var entries = List<F64>()
  for row in 0..left.rows {
    for column in 0..right.columns {
      entries.push(
        try product_entry(left, right, row, column).divide_to_float(Integer.from_int(1).shl(2148))
      )
    }
  }

  Matrix { rows: left.rows, columns: right.columns, entries }
}
