// Small jobs on matrices, in plain doubles and without the device.

import math
import ozaki { Matrix }

pub fn trace_of(matrix: Matrix) -> F64 {
  math.exact_sum(List.filled_by(matrix.rows, i => matrix.at(i, i)))
}

// Returns the largest difference between two matrices' entries.
pub fn distance(a: Matrix, b: Matrix) -> F64 {
  require a.entries.size == b.entries.size

  var largest = 0.0
  for at, entry in a.entries { largest = max(largest, (entry - b.entries[at]).abs()) }
  largest
}

// Says whether a symmetric matrix's eigenvalues are all positive, as they are exactly if its pivots
// are. Only the upper triangle is read.
pub simd fn is_positive_definite(take matrix: Matrix) -> Bool {
  size = matrix.rows
  var entries = take matrix.entries
  for k in 0..size {
    pivot = entries[k * size + k]
    if not (pivot > 0.0) { return false }
    for i in k + 1..size {
      factor = entries[k * size + i] / pivot
      subtract(edit entries[i * size..][i..size], factor, entries[..i * size][k * size..][i..size])
    }
  }

  true
}

// Takes a multiple of another row from a row.
pub inline fn subtract(edit row: [F64], factor: F64, other: [F64]) {
  require row.size == other.size

  for at, edit entry in row { entry -= factor * other[at] }
}
