// Lemmas about a list that's read as rows of equal width.

pub proof fn differ(width: Int, row: Int, column: Int, other_row: Int, other_column: Int) {
  require 0 <= column < width, 0 <= other_column < width
  claim (row * width + column == other_row * width + other_column)
    == (row == other_row and column == other_column)
}

// Says which indexes are before a row, in it and after it.
pub proof fn is_row(row: Int, width: Int) {
  require row >= 0, width > 0
  claim every at in 0..row * width { at / width < row }
  claim every at in row * width..row * width + width {
    at / width == row and at % width == at - row * width
  }

  claim every at: Int {
    if at >= row * width + width { at / width > row }
  }
}

pub proof fn band_rows(rows: Int, columns: Int, band: Int, height: Int) {
  spec start = band * (height * columns)

  require columns > 0, band >= 0, height > 0

  claim every at in start..rows * columns {
    band * height + (at - start) / columns == at / columns
      and (at - start) % columns == at % columns
  }
}
