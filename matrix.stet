// A dense matrix of doubles.

part of ozaki

// The entries are stored one row after another.
pub data Matrix { rows: Size, columns: Size, entries: List<F64> }
  where entries.size == rows * columns

// Returns the matrix that has `entry(row, column)` in each place.
pub fn Matrix.filled_by(rows: Size, columns: Size, entry: fn(Int, Int) -> F64) -> Matrix {
  var entries = List<F64>()
  entries.reserve(rows * columns)
  for row in 0..rows {
    for column in 0..columns { entries.push(entry(row, column)) }
  }

  Matrix { rows, columns, entries }
}

pub fn Matrix.at(self, row: Int, column: Int) -> F64 {
  require 0 <= row < @rows, 0 <= column < @columns

  @entries[row * @columns + column]
}

pub fn Matrix.transposed(self) -> Matrix {
  Matrix.filled_by(@columns, @rows, (row, column) => @at(column, row))
}

// Returns the row and column of the first entry that's infinite or undefined.
fn Matrix.find_not_finite(self) -> (Int, Int)? {
  at = try @entries.find_where(entry => not entry.is_finite())
  (at / @columns, at % @columns)
}
