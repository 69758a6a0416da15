part of slicing

// A matrix's entries in the order that a slice has them.
spec fn by_depth(matrix: Matrix, side: Side, at: Int) -> F64 {
  width = max(matrix.lines(side), 1)
  matrix.term(side, at % width, at / width)
}

spec fn position_of(side: Side, count: Int, place: Int) -> Int {
  if side is :left { count - 1 - place } else { place }
}

// Says that the slice in this position has every entry's digit for this place.
spec fn has_place(
  bytes: [i8],
  position: Int,
  matrix: Matrix,
  side: Side,
  exponents: [Int?],
  count: Int,
  place: Int,
) -> Bool {
  opaque
  every at in 0..matrix.entries.size {
    exponent = exponents.get(at % max(matrix.lines(side), 1)) else none
    (bytes.get(position * matrix.entries.size + at) else 0)
      == digit(rounded(by_depth(matrix, side, at), exponent, count), place)
  }
}

spec fn Group.is_valid(self) -> Bool { 1 <= @size <= 8 and @units.size == @matrix.lines(@side) }

spec fn Group.number(self, at: Int) -> Int {
  in_units(by_depth(@matrix, @side, at), @units.get(at % max(@units.size, 1)) else 0, @rounding)
}

spec fn Group.byte(self, index: Int, at: Int) -> Int {
  opaque
  digit(@number(at), position_of(@side, @size, index))
}

spec fn Group.has_slice(self, index: Int, bytes: [i8], start: Int, size: Int) -> Bool {
  every at in 0..size { (bytes.get(start + at) else 0) == @byte(index, at) }
}

spec fn Group.fills(self, index: Int, slice: [i8], end: Int) -> Bool {
  index >= @size or every at in 0..min(end, slice.size) { slice[at] == @byte(index, at) }
}

spec fn Scratch.is_valid(self) -> Bool { @digits.size == 8 * @words.size }

spec fn Scratch.byte(self, group: Group, index: Int, at: Int) -> Int {
  @digits.get(position_of(group.side, group.size, index) * @words.size + at) else 0
}

spec fn Scratch.holds(self, group: Group) -> Bool {
  start = @start
  every index in 0..group.size {
    every at in start..start + @used { @byte(group, index, at - start) == group.byte(index, at) }
  }
}

spec fn is_dealt(words: [u64], digits: [i8], place: Int, end: Int) -> Bool {
  every at in 0..min(end, words.size) {
    (digits.get(place * words.size + at) else 0) == byte_of(words[at], place)
  }
}

spec fn are_dealt(words: [u64], digits: [i8], end: Int) -> Bool {
  every place in 0..8 { is_dealt(words, digits, place, end) }
}

spec fn is_copied(matrix: Matrix, first: Int, out: [F64], row: Int, column: Int) -> Bool {
  identical(out.get(column * matrix.rows + row) else 0.0, matrix.term(:left, row, first + column))
}

spec fn are_copied(matrix: Matrix, first: Int, out: [F64], from: Int, to: Int, rows: Int) -> Bool {
  every column in from..to {
    every row in 0..rows { is_copied(matrix, first, out, row, column) }
  }
}

// Says that the first `count` rows of a square have been stored, and nothing else has changed.
spec fn is_stored(
  square: [[F64; 8]; 8],
  count: Int,
  before: [F64],
  after: [F64],
  corner: Int,
  stride: Int,
) -> Bool {
  before.size == after.size
    and (every i in 0..min(count, 8) {
      every k in 0..8 {
        identical(after.get(corner + i * stride + k), some(square[i][k]))
      }
    })
    and every at, entry in after {
      identical(entry, before[at]) or any i in 0..count { 0 <= at - corner - i * stride < 8 }
    }
}

proof fn copies_square(
  matrix: Matrix,
  first: Int,
  before: [F64],
  after: [F64],
  turned: [[F64; 8]; 8],
  row: Int,
  column: Int,
  rows: Int,
) {
  require 0 <= row, row + 8 <= rows <= matrix.rows, column >= 0
  require is_stored(turned, 8, before, after, column * matrix.rows + row, matrix.rows)
  require every i in 0..8 {
    every k in 0..8 {
      identical(turned[i][k], matrix.term(:left, row + k, first + column + i))
    }
  }

  require are_copied(matrix, first, before, 0, column, rows)
  require are_copied(matrix, first, before, column, column + 8, row)
  claim are_copied(matrix, first, after, 0, column, rows)
  claim are_copied(matrix, first, after, column, column + 8, row + 8)
}

proof fn digits_are_held(scratch: Scratch, group: Group) {
  spec start = scratch.start

  require group.is_valid(), scratch.used <= scratch.words.size
  require are_dealt(scratch.words, scratch.digits, scratch.words.size)
  require every at in 0..scratch.used { has_digits(scratch.words[at], group.number(start + at)) }

  claim scratch.holds(group)

  prove every index in 0..group.size {
    every at in start..start + scratch.used {
      scratch.byte(group, index, at - start) == group.byte(index, at)
    }
  } by {
    prove has_digits(scratch.words[at - start], group.number(at))
  }
}

proof fn keeps_place(
  before: [i8],
  after: [i8],
  first: Int,
  slices: Int,
  position: Int,
  matrix: Matrix,
  side: Side,
  exponents: [Int?],
  count: Int,
  place: Int,
) {
  spec size = matrix.entries.size

  require position < first or position >= first + slices, before.size == after.size
  require every at, byte in after {
    byte == before[at] or first * size <= at < (first + slices) * size
  }

  require has_place(before, position, matrix, side, exponents, count, place)

  claim has_place(after, position, matrix, side, exponents, count, place)
}

proof fn group_has_place(
  group: Group,
  bytes: [i8],
  first: Int,
  exponents: [Int?],
  count: Int,
  words: Int,
  place: Int,
) {
  spec size = group.matrix.entries.size
  spec index = position_of(group.side, group.size, place - 8 * words)

  require group.is_valid(), words >= 0, 0 <= place - 8 * words < group.size
  require first + index == position_of(group.side, count, place)
  require group.rounding == if words == 0 { half } else { half_and_offsets }
  require exponents.size == group.units.size
  require every line, exponent in exponents {
    group.units[line] == (exponent else 0) + 2 - 8 * count + 64 * words
  }

  require first >= 0, (first + group.size) * size <= bytes.size
  require group.has_slice(
    index,
    bytes[first * size..(first + group.size) * size],
    index * size,
    size,
  )

  claim has_place(bytes, first + index, group.matrix, group.side, exponents, count, place)

  if size == 0 { return }
  prove every at in 0..size {
    bytes[(first + index) * size + at] == digit(
      rounded(by_depth(group.matrix, group.side, at), exponents[at % exponents.size], count),
      place,
    )
  } by {
    entry = by_depth(group.matrix, group.side, at)
    unit = (exponents[at % exponents.size] else 0) + 2 - 8 * count
    prove bytes[(first + index) * size + at] == group.byte(index, at)
    digits.skips_words(entry, unit, words)
    digits.above_adds(in_units(entry, unit, half), 8 * words, place - 8 * words)
  }
}

proof fn places_are_slices(slices: Slices, matrix: Matrix, side: Side, scales: Scales) {
  spec count = slices.count

  require scales.exponents.size == matrix.lines(side)
  require every place in 0..count {
    has_place(
      slices.bytes,
      position_of(side, count, place),
      matrix,
      side,
      scales.exponents,
      count,
      place,
    )
  }

  claim every line, exponent in scales.exponents {
    every step in 0..matrix.depth(side) {
      every index in 0..count {
        slices.byte(matrix, side, index, line, step)
          == digit(rounded(matrix.term(side, line, step), exponent, count), count - 1 - index)
      }
    }
  } by {
    (width, place) = (matrix.lines(side), count - 1 - index)
    at = step * width + line
    prove 0 <= at < matrix.entries.size and at / width == step and at % width == line
    prove has_place(
      slices.bytes,
      position_of(side, count, place),
      matrix,
      side,
      scales.exponents,
      count,
      place,
    )
  }
}
