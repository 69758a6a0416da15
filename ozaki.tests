test "a matrix is stored by rows" {
  matrix = Matrix.filled_by(2, 3, (row, column) => F64(10 * row + column))
  expect matrix.entries == [0.0, 1.0, 2.0, 10.0, 11.0, 12.0]
  expect matrix.at(1, 2) == 12.0
}

test "transposing swaps rows and columns" {
  matrix = Matrix { rows: 2, columns: 3, entries: [1.0, 2.0, 3.0, 4.0, 5.0, 6.0] }
  expect matrix.transposed()
    == Matrix { rows: 3, columns: 2, entries: [1.0, 4.0, 2.0, 5.0, 3.0, 6.0] }
}
