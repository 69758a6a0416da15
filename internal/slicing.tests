import big { Integer }
import random
import ../tests/exact { Spread }
import ../tests/matrices { column }

fn split_columns(matrix: Matrix, wanted: SliceCount) -> Slices {
  split(matrix, :right, scales.of_columns(matrix) else panic("not finite"), wanted)
}

fn split_rows(matrix: Matrix, wanted: SliceCount) -> Slices {
  split(matrix, :left, scales.of_rows(matrix) else panic("not finite"), wanted)
}

test "an entry is written with signed digits" {
  // 0.75 + 2^-7 is 48.5 / 64, which is 49 - 128 / 256.
  matrix = column([0.7578125, -0.5])
  expect scales.of_columns(matrix) == Scales { exponents: [0], span: 7 }
  expect split_rows(matrix.transposed(), 8) == Slices { count: 2, bytes: [49, -32, -128, 0] }
  expect split_columns(matrix, 8).bytes == [-128, 0, 49, -32]
}

test "no more slices are made than hold the matrix" {
  expect split_columns(column([0.0, -0.0]), 8).count == 0
  expect split_columns(column([63.0, 1.0]), 8).count == 1
  expect split_columns(column([64.0, 1.0]), 8).count == 2
  expect split_columns(column([0.1]), 8).count == 7
  expect split_columns(column([F64.max_value(), 5e-324]), 999).count == 263
}

type Count = Int where 1 <= it <= 12

test "the slices add up to each entry, within half a unit of the last one wanted" (
  few: Count,
  spread: Spread,
  seed: Int,
) {
  var rng = random.new(seed)
  matrix = exact.awkward_matrix(edit rng, 3, 2, spread)
  wanted = each(few, 25 * few)
  slices = split_rows(matrix.transposed(), wanted)
  Scales { exponents, .. } = scales.of_rows(matrix.transposed()) else panic("not finite")
  expect slices.count <= wanted
  for at, entry in matrix.entries {
    expect exponents[at % 2] == exact.scale_exponent(exact.column_of(matrix, at % 2))
    var sum = Integer.from_int(0)
    for index in 0..wanted {
      sum = sum.shl(8).add_int(if index < slices.count { slices.bytes[6 * index + at] } else { 0 })
    }

    // Everything is multiplied by 2^(1074 + 8 * wanted), which makes the last unit 2^unit.
    unit = (exponents[at % 2] else 0) + 2 + 1074
    error = sum.shl(unit).sub(exact.whole(entry).shl(8 * wanted)).abs()
    expect error.compare(Integer.from_int(1).shl(unit - 1)) <= 0
  }
}
