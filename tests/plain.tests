// Ozaki splitting, an entry at a time and in big integers. The package has to give the same bits
// for the same device work. This calls nothing of the package's.

import big { Integer }
import ozaki { Matrix }
import ./exact

// An entry that's too large is infinite.
pub data Answer {
  matrix: Matrix,
  row_exponents: List<Int?>,
  column_exponents: List<Int?>,
  calls: Int,
  byte_products: Int,
}

// A row of the left matrix, or a column of the right. Slice i is `digits[i]`.
data SlicedLine { exponent: Int?, digits: List<List<Int>> }

pub fn multiply(left: Matrix, right: Matrix, slices: Int) -> Answer {
  (rows, left_count) = split(List.filled_by(left.rows, i => exact.row_of(left, i)), slices)
  (columns, right_count) =
    split(List.filled_by(right.columns, j => exact.column_of(right, j)), slices)

  var calls = 0, byte_products = 0
  for level in 0..slices {
    terms = left.columns * max(0, min(level + 1, left_count) - max(0, level + 1 - right_count))
    calls += terms.ceil_div(65_536)
    byte_products += terms * rows.size * columns.size
  }

  Answer {
    matrix: Matrix.filled_by(rows.size, columns.size, (i, j) => dot(rows[i], columns[j], slices)),
    row_exponents: rows.map(row => row.exponent),
    column_exponents: columns.map(column => column.exponent),
    calls,
    byte_products,
  }
}

// Also returns the number of slices, which is `wanted` unless fewer hold every entry exactly.
fn split(lines: [List<F64>], wanted: Int) -> (List<SlicedLine>, Int) {
  var count = 0
  for entries in lines {
    exponent = exact.scale_exponent(entries) else continue
    count = max(count, 1)
    for entry in entries {
      while count < wanted and not is_whole(entry, exponent + 2 - 8 * count) { count += 1 }
    }
  }

  (lines.map(entries => cut(entries, count)), count)
}

// Says whether x is a multiple of 2^unit.
fn is_whole(x: F64, unit: Int) -> Bool {
  in_units(x, unit).shl(unit + 2148).compare(exact.whole(x).shl(1074)) == 0
}

// Returns x / 2^unit to the nearest whole number. A half is rounded up.
fn in_units(x: F64, unit: Int) -> Integer {
  // Adding a power of two first keeps the shift's operand positive.
  offset = Integer.from_int(1).shl(8000)
  half = Integer.from_int(1).shl(unit + 4073)
  exact.whole(x).shl(3000).add(half).add(offset).shr(unit + 4074).sub(offset.shr(unit + 4074))
}

fn cut(entries: [F64], count: Int) -> SlicedLine {
  exponent = exact.scale_exponent(entries)
  var digits = List.filled(count, List.filled(entries.size, 0))
  top = exponent else return SlicedLine { exponent, digits }
  for at, entry in entries {
    // With 128 added to each digit, they're ordinary bytes.
    var offsets = Integer.from_int(0)
    for _ in 0..count { offsets = offsets.shl(8).add_int(128) }
    var rest = in_units(entry, top + 2 - 8 * count).add(offsets)
    for slice in reverse 0..count {
      digits[slice][at] = (rest.sub(rest.shr(8).shl(8)).to_int() else panic("not a byte")) - 128
      rest = rest.shr(8)
    }
  }

  SlicedLine { exponent, digits }
}

fn dot(row: SlicedLine, column: SlicedLine, slices: Int) -> F64 {
  r = row.exponent else return 0.0
  c = column.exponent else return 0.0
  levels = min(slices, row.digits.size + column.digits.size)
  var total = Integer.from_int(0)
  for level in 0..levels {
    var sum = 0
    for i in max(0, level + 1 - column.digits.size)..min(level + 1, row.digits.size) {
      others = column.digits[level - i]
      for t, digit in row.digits[i] { sum += digit * others[t] }
    }

    total = total.shl(8).add_int(sum)
  }

  scaled = total.shl(max(r + c, 0))
  divisor = Integer.from_int(1).shl(12 + 8 * (levels - 1) + max(-(r + c), 0))
  nearest = scaled.divide_to_float(divisor) else F64(total.sign()) * F64.infinity()
  if nearest == 0.0 { 0.0 } else { nearest }  // The package never gives -0.
}
