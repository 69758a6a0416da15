test "a matrix is positive definite only if every pivot is positive" {
  (corner, expected) = each((5.0, true), (4.0, false), (-1.0, false), (F64.nan(), false))
  entries: List<F64> = [1.0, 0.0, 2.0, 0.0, 3.0, 0.0, 2.0, 0.0, corner]
  expect is_positive_definite(Matrix { rows: 3, columns: 3, entries }) == expected
}
