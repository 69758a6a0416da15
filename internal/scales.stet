// Finds the scale of each row or column of a matrix, and how far below it the entries' bits reach.

part proofs/scales

import parallel
import cpu/simd512
import ../ozaki { Matrix, Side }
import ./bands
import ./doubles { exactly, exponent_above, infinity_bits, lowest_bit, no_bit, size_bits }

// A scale is 2^exponent, and a line of zeros has none. `span` is the most bits from a line's scale
// down to the lowest bit of any of its entries, or none if the matrix is all zeros.
pub data Scales { exponents: List<Int?>, span: Size? }

// Says that these are the scales of a left matrix's rows, or of a right matrix's columns.
pub spec fn Scales.describe(self, matrix: Matrix, side: Side) -> Bool {
  matrix.has_scales(side, @exponents)
    and (@span is none or any exponent in @exponents { exponent is not none })
    and every line, exponent in @exponents { is_spanned(matrix, side, line, exponent, @span) }
}

// Says that a line has no bit that's more than `span` places below its scale.
pub spec fn is_spanned(matrix: Matrix, side: Side, line: Int, exponent: Int?, span: Int?) -> Bool {
  if exponent is some(top) {
    span is some(most) and every step in 0..matrix.depth(side) {
      lowest_bit(size_bits(matrix.term(side, line, step))) >= top - most
    }
  }
}

// Returns each line's exponent less `bits`. Any exponent will do for a line of zeros.
pub fn Scales.lowered_by(self, bits: Int) -> List<i32> {
  claim result.size == @exponents.size
  claim every line, exponent in @exponents { result[line] == (exponent else 0) - bits }

  @exponents.map(exponent => i32((exponent else 0) - bits))
}

// Returns none if an entry is infinite or undefined.
pub fn of_rows(matrix: Matrix) -> Scales? {
  claim (result is not none) == matrix.is_finite()
  claim if result is some(scales) { scales.describe(matrix, :left) }

  Matrix { rows, columns, .. } = matrix
  height = bands.height(rows)
  var largest = List.filled(rows, 0), lowest = List.filled(rows, no_bit)
  parallel.each_index(rows.ceil_div(height), band => {
    invariant every row in 0..min(band * height, rows) {
      is_measured(matrix, :left, row, 0, columns, largest[row], lowest[row])
    }

    measure_rows(
      matrix,
      band * height,
      edit largest.chunk_up_to(band, height),
      edit lowest.chunk_up_to(band, height),
    )
  })

  proof summary_describes(matrix, :left, largest, lowest)
  summarize(largest, lowest)
}

pub fn of_columns(matrix: Matrix) -> Scales? {
  claim (result is not none) == matrix.is_finite()
  claim if result is some(scales) { scales.describe(matrix, :right) }

  Matrix { rows, columns, .. } = matrix
  height = bands.height(rows)
  count = rows.ceil_div(height)
  var largest = List.filled(max(count, 1) * columns, 0), lowest = List.filled(largest.size, no_bit)
  parallel.each_index(count, band => {
    invariant are_bands_measured(matrix, height, 0, band, largest, lowest)
    invariant count > 0 or every bits in largest { bits == 0 }

    measure_columns(
      matrix,
      band * height,
      min((band + 1) * height, rows),
      edit largest.chunk(band, columns),
      edit lowest.chunk(band, columns),
    )
  })

  for band in 1..count {
    invariant are_bands_measured(matrix, height, band, count, largest, lowest)
    invariant every j in 0..columns {
      is_measured(matrix, :right, j, 0, min(band * height, rows), largest[j], lowest[j])
    }

    for column in 0..columns {
      largest[column] = max(largest[column], largest[band * columns + column])
      lowest[column] = min(lowest[column], lowest[band * columns + column])
    }
  }

  proof summary_describes(matrix, :right, largest[..columns], lowest[..columns])
  summarize(largest[..columns], lowest[..columns])
}

// Takes the bits of each line's largest entry, and the exponent of its lowest bit.
fn summarize(largest: [Int], lowest: [Int]) -> Scales? {
  claim (result is not none) == every bits in largest { bits < infinity_bits }
  claim if result is some(scales) { summarizes(scales, largest, lowest) }

  if largest.any(bits => bits >= infinity_bits) { return none }

  exponents: List<Int?> =
    largest.map(bits => if bits == 0 { none } else { some(exponent_above(bits)) })
  var span: Size? = none
  for line, exponent in exponents {
    if exponent is some(top) { span = max(span else 0, top - lowest[line]) }
  }

  Scales { exponents, span }
}

// Measures the rows from `first` on.
simd fn measure_rows(matrix: Matrix, first: Size, edit largest: [Int], edit lowest: [Int]) {
  require lowest.size == largest.size

  claim every row in first..first + largest.size {
    is_measured(matrix, :left, row, 0, matrix.columns, largest[row - first], lowest[row - first])
  }

  simd512.enable()
  for at in 0..largest.size {
    var large = 0, low = no_bit
    for column, entry in matrix.entries.chunk(first + at, matrix.columns) {
      invariant is_measured(matrix, :left, first + at, 0, column, large, low)

      large = max(large, size_bits(entry))
      low = min(low, lowest_bit(size_bits(entry)))
    }

    (largest[at], lowest[at]) = (large, low)
  }
}

// Measures the columns' entries in the rows from `first` to `end`.
simd fn measure_columns(
  matrix: Matrix,
  first: Size,
  end: Size,
  edit largest: [Int],
  edit lowest: [Int],
) {
  require largest.size == matrix.columns, lowest.size == matrix.columns, first <= end

  claim every j in 0..matrix.columns {
    is_measured(matrix, :right, j, first, end, largest[j], lowest[j])
  }

  simd512.enable()
  largest.fill(0)
  lowest.fill(no_bit)
  for row in first..end {
    for column, entry in matrix.entries.chunk(row, largest.size) {
      invariant every j in 0..matrix.columns {
        is_measured(
          matrix,
          :right,
          j,
          first,
          if j < column { row + 1 } else { row },
          largest[j],
          lowest[j],
        )
      }

      prove identical(entry, matrix.term(:right, column, row))
      largest[column] = max(largest[column], size_bits(entry))
      lowest[column] = min(lowest[column], lowest_bit(size_bits(entry)))
    }
  }
}
