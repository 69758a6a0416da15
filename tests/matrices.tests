// Matrices of a single row or column, which many tests need.

import ozaki { Matrix }

pub fn row(entries: [F64]) -> Matrix { Matrix { rows: 1, columns: entries.size, entries } }
pub fn column(entries: [F64]) -> Matrix { Matrix { rows: entries.size, columns: 1, entries } }
