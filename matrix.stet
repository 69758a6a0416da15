// A dense matrix of doubles.

part of ozaki

// The entries are stored one row after another.
pub data Matrix { rows: Size, columns: Size, entries: List<F64> }
  where entries.size == rows * columns

// Returns the matrix that has `entry(row, column)` in each place.
pub fn Matrix.filled_by(rows: Size, columns: Size, entry: fn(Int, Int) -> F64) -> Matrix {
  var entries = List<F64>()
  entries.reserve(rows * columns)
  for row in 0..rows {
    for column in 0..columns { entries.push(entry(row, column)) }
  }

  Matrix { rows, columns, entries }
}

pub fn Matrix.at(self, row: Int, column: Int) -> F64 {
  require 0 <= row < @rows, 0 <= column < @columns

  @entries[row * @columns + column]
}

pub fn Matrix.transposed(self) -> Matrix {
  Matrix.filled_by(@columns, @rows, (row, column) => @at(column, row))
}

internal inline fn Matrix.row(self, row: Int) -> [F64] {
  require 0 <= row < @rows

  @entries.chunk(row, @columns)
}

// Copies a column, so that its entries are side by side as a row's are.
internal inline fn Matrix.column(self, column: Int) -> List<F64> {
  require 0 <= column < @columns

  claim result.size == @rows
  claim every row, entry in result { identical(entry, @term(:right, column, row)) }

  List.filled_by(@rows, row => @entries[row * @columns + column])
}

// Returns the row and column of the first entry that's infinite or undefined.
fn Matrix.find_not_finite(self) -> (Int, Int)? {
  claim (result is none) == @is_finite()
  claim if result is some((row, column)) { @is_first_not_finite(row, column) }

  at = try @entries.find_where(entry => not entry.is_finite())
  (at / @columns, at % @columns)
}

internal spec fn Matrix.is_finite(self) -> Bool {
  every entry in @entries { entry.is_finite() }
}

spec fn Matrix.is_first_not_finite(self, row: Int, column: Int) -> Bool {
  at = row * @columns + column
  0 <= row < @rows
    and 0 <= column < @columns
    and @entries.get(at) is some(entry)
    and not entry.is_finite()
    and every earlier in @entries[..at] { earlier.is_finite() }
}

// A *line* is a row of the left matrix, or a column of the right. Its entries are steps of depth.
internal spec fn Matrix.lines(self, side: Side) -> Int {
  if side is :left { @rows } else { @columns }
}

internal spec fn Matrix.depth(self, side: Side) -> Int {
  if side is :left { @columns } else { @rows }
}

internal spec fn Matrix.term(self, side: Side, line: Int, step: Int) -> F64 {
  @entries.get(if side is :left { line * @columns + step } else { step * @columns + line }) else 0.0
}

// Says that 2^exponent is the least power of two that's above all of a line's entries in size, or
// that there's no exponent and they're all 0.
internal spec fn Matrix.has_scale(self, side: Side, line: Int, exponent: Int?) -> Bool {
  top = exponent else return every step in 0..@depth(side) { exactly(@term(side, line, step)) == 0 }

  -1074 < top <= 1024
    and (every step in 0..@depth(side) {
      exactly(@term(side, line, step)).abs() < pow2(top + 1074)
    })
    and (any step in 0..@depth(side) {
      2 * exactly(@term(side, line, step)).abs() >= pow2(top + 1074)
    })
}

internal spec fn Matrix.has_scales(self, side: Side, exponents: [Int?]) -> Bool {
  exponents.size == @lines(side)
    and every line, exponent in exponents { @has_scale(side, line, exponent) }
}
