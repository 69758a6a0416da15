part of scales

// Says that `large` is the bits of a line's largest entry in these steps, and that none of those
// has a bit under 2^low.
spec fn is_measured(
  matrix: Matrix,
  side: Side,
  line: Int,
  from: Int,
  to: Int,
  large: Int,
  low: Int,
) -> Bool {
  large >= 0
    and (large == 0 or any step in from..to { size_bits(matrix.term(side, line, step)) == large })
    and every step in from..to {
      size_bits(matrix.term(side, line, step)) <= large
        and lowest_bit(size_bits(matrix.term(side, line, step))) >= low
    }
}

// Each band of rows has its own measures of the columns, one band after another.
spec fn are_bands_measured(
  matrix: Matrix,
  height: Int,
  from: Int,
  to: Int,
  largest: [Int],
  lowest: [Int],
) -> Bool {
  every band in from..to {
    every column in 0..matrix.columns {
      is_measured(
        matrix,
        :right,
        column,
        band * height,
        min((band + 1) * height, matrix.rows),
        largest.get(band * matrix.columns + column) else 0,
        lowest.get(band * matrix.columns + column) else 0,
      )
    }
  }
}

spec fn summarizes(scales: Scales, largest: [Int], lowest: [Int]) -> Bool {
  scales.exponents.size == largest.size
    and (scales.span is none or any exponent in scales.exponents { exponent is not none })
    and every line, bits in largest {
      if scales.exponents[line] is some(top) {
        bits > 0
          and bits < infinity_bits
          and top == exponent_above(bits)
          and scales.span is some(span)
          and span >= top - (lowest.get(line) else 0)
      } else {
        bits == 0
      }
    }
}

proof fn summary_describes(matrix: Matrix, side: Side, largest: [Int], lowest: [Int]) {
  require largest.size == matrix.lines(side), lowest.size == largest.size
  require every line, large in largest {
    is_measured(matrix, side, line, 0, matrix.depth(side), large, lowest[line])
  }

  claim matrix.is_finite() == every bits in largest { bits < infinity_bits }
  claim every scales: Scales {
    if summarizes(scales, largest, lowest) { scales.describe(matrix, side) }
  }

  prove every at, entry in matrix.entries {
    size_bits(entry) <= (largest.get(line_of(matrix, side, at)) else -1)
  } by {
    is_a_term(matrix, side, at)
  }

  prove every scales: Scales {
    if summarizes(scales, largest, lowest) { scales.describe(matrix, side) }
  } by {
    prove every line, exponent in scales.exponents { matrix.has_scale(side, line, exponent) } by {
      largest_sets_scale(matrix, side, line, largest[line], lowest[line])
    }
  }
}

pub spec fn line_of(matrix: Matrix, side: Side, at: Int) -> Int {
  if side is :left { at / max(matrix.columns, 1) } else { at % max(matrix.columns, 1) }
}

pub proof fn is_a_term(matrix: Matrix, side: Side, at: Int) {
  require 0 <= at < matrix.entries.size
  claim 0 <= line_of(matrix, side, at) < matrix.lines(side)
  claim any step in 0..matrix.depth(side) {
    identical(matrix.term(side, line_of(matrix, side, at), step), matrix.entries[at])
  }

  step = if side is :left { at % matrix.columns } else { at / matrix.columns }
  prove identical(matrix.term(side, line_of(matrix, side, at), step), matrix.entries[at])
}

proof fn largest_sets_scale(matrix: Matrix, side: Side, line: Int, large: Int, low: Int) {
  require is_measured(matrix, side, line, 0, matrix.depth(side), large, low), large < infinity_bits
  claim if large == 0 { matrix.has_scale(side, line, none) }
  claim if large > 0 { matrix.has_scale(side, line, exponent_above(large)) }

  doubles.is_just_above(large)
  prove every step in 0..matrix.depth(side) {
    exactly(matrix.term(side, line, step)).abs() <= doubles.worth(large)
  } by {
    doubles.worth_grows(size_bits(matrix.term(side, line, step)), large)
  }
}
