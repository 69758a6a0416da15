// Scales each row of the left matrix and each column of the right by a power of two, and cuts their
// entries into signed bytes.
//
// Such a row or column is a *line*, and its *scale* is 2^e, the least power of two that's above all
// of its entries in size. Each entry is rounded to a multiple of 2^(e + 2 - 8 * count), and written
// in base 256 with digits from -128 to 127:
//
//     entry ~ 2^(e - 6) * (d[0] + d[1] / 256 + d[2] / 256^2 + ...)
//
// Slice i holds every entry's d[i]. Digits with signs of their own mean that the parts of a product
// which are left out tend to cancel.

part proofs/slicing

import parallel
import ../ozaki { Matrix, Side, SliceCount }
import ./bands
import ./digits { Rounding, byte_of, digit, half, half_and_offsets, has_digits, in_units, word_of }
import ./scales { Scales }

// The first digit is at most 64 in size. One more bit could make it 128, which isn't a signed byte.
pub const first_slice_bits = 6

// About this many entries go through every stage together, while they're in the nearest cache.
const entries_at_once = 1024

// The slices are stored one after another, each by depth, as the device wants. The left matrix has
// its largest slice first, and the right has its smallest first.
pub data Slices { count: Size = 0, bytes: List<i8> = [] }

// The byte of slice `index` that's for this line and step of depth, or 0 past the last slice.
pub spec fn Slices.byte(self, matrix: Matrix, side: Side, index: Int, line: Int, step: Int) -> Int {
  if not (0 <= index < @count) { return 0 }
  position = if side is :left { index } else { @count - 1 - index }
  @bytes.get((position * matrix.depth(side) + step) * matrix.lines(side) + line) else 0
}

// The number of units that an entry is rounded to, if it's cut into `count` slices.
pub spec fn rounded(entry: F64, exponent: Int?, count: Int) -> Int {
  in_units(entry, (exponent else 0) + 2 - 8 * count, half)
}

// Says that the slices have the digits of every entry, and that if there are fewer than were
// wanted, no entry has a bit below the last.
pub spec fn Slices.are_of(self, matrix: Matrix, side: Side, scales: Scales, wanted: Int) -> Bool {
  @bytes.size == @count * matrix.entries.size
    and @count <= wanted
    and (if scales.span is some(span) {
      @count > 0 and (@count == wanted or 8 * @count - 2 >= span)
    } else {
      @count == 0
    })
    and every line, exponent in scales.exponents {
      every step in 0..matrix.depth(side) {
        every index in 0..@count {
          @byte(matrix, side, index, line, step)
            == digit(rounded(matrix.term(side, line, step), exponent, @count), @count - 1 - index)
        }
      }
    }
}

// Up to eight slices in a row, whose digits are worked out together as the bytes of a word.
// `units` has the exponent of the lowest one's unit for each line.
data Group { matrix: read Matrix, side: Side, units: [i32], rounding: Rounding, size: Size }

// Cuts a matrix into `wanted` slices, or fewer if that many hold it exactly.
pub fn split(matrix: Matrix, side: Side, scales: Scales, wanted: SliceCount) -> Slices {
  require scales.exponents.size == if side is :left { matrix.rows } else { matrix.columns }

  claim result.are_of(matrix, side, scales, wanted)

  span = scales.span else return Slices {}
  count = min(wanted, 1 + (span - first_slice_bits).ceil_div(8))
  size = matrix.entries.size
  var bytes = List.filled(count * size, i8(0))
  for words in 0..count.ceil_div(8) {
    invariant every place in 0..min(8 * words, count) {
      has_place(
        bytes,
        position_of(side, count, place),
        matrix,
        side,
        scales.exponents,
        count,
        place,
      )
    }

    below = 8 * words
    group_size = min(8, count - below)
    units = scales.lowered_by(first_slice_bits + 8 * (count - 1 - below))
    first = if side is :left { count - below - group_size } else { below }
    rounding = if below == 0 { half } else { half_and_offsets }
    group = Group { matrix, side, units, rounding, size: group_size }
    spec before = bytes
    group.cut_into(edit bytes[first * size..][..group_size * size])
    prove every place in 0..below {
      has_place(
        bytes,
        position_of(side, count, place),
        matrix,
        side,
        scales.exponents,
        count,
        place,
      )
    } by {
      keeps_place(
        before,
        bytes,
        first,
        group_size,
        position_of(side, count, place),
        matrix,
        side,
        scales.exponents,
        count,
        place,
      )
    }

    prove every place in below..below + group_size {
      has_place(
        bytes,
        position_of(side, count, place),
        matrix,
        side,
        scales.exponents,
        count,
        place,
      )
    } by {
      group_has_place(group, bytes, first, scales.exponents, count, words, place)
    }
  }

  proof places_are_slices(Slices { count, bytes }, matrix, side, scales)
  Slices { count, bytes }
}

// Fills `part` with the group's slices, one after another.
fn Group.cut_into(self, edit part: [i8]) {
  spec size = @matrix.entries.size
  proved require @is_valid() and part.size == @size * size

  claim every index in 0..@size { @has_slice(index, part, index * size, size) }

  length = @matrix.entries.size
  (a, b, c, d) = (length, min(2, @size) * length, min(3, @size) * length, min(4, @size) * length)
  (e, f, g) = (min(5, @size) * length, min(6, @size) * length, min(7, @size) * length)
  cut_group(
    self,
    edit part[..a],
    edit part[a..b],
    edit part[b..c],
    edit part[c..d],
    edit part[d..e],
    edit part[e..f],
    edit part[f..g],
    edit part[g..],
  )
}

// A parallel loop can edit only one stretch of each list, so it's given the slices one by one.
// Those past the group's size are empty.
fn cut_group(
  group: Group,
  edit a: [i8],
  edit b: [i8],
  edit c: [i8],
  edit d: [i8],
  edit e: [i8],
  edit f: [i8],
  edit g: [i8],
  edit h: [i8],
) {
  spec length = group.matrix.entries.size
  proved require group.is_valid()
  proved require a.size == length
  proved require group.size <= 1 or b.size == length
  proved require group.size <= 2 or c.size == length
  proved require group.size <= 3 or d.size == length
  proved require group.size <= 4 or e.size == length
  proved require group.size <= 5 or f.size == length
  proved require group.size <= 6 or g.size == length
  proved require group.size <= 7 or h.size == length

  claim group.fills(0, a, length)
  claim group.fills(1, b, length)
  claim group.fills(2, c, length)
  claim group.fills(3, d, length)
  claim group.fills(4, e, length)
  claim group.fills(5, f, length)
  claim group.fills(6, g, length)
  claim group.fills(7, h, length)

  width = group.units.size
  depth = a.size / width
  height = bands.height(depth).round_up(8)
  size = height * width
  prove depth == group.matrix.depth(group.side)
  prove length == depth * width and length <= depth.ceil_div(height) * size
  parallel.each_index(depth.ceil_div(height), band => {
    invariant group.fills(0, a, band * size)
    invariant group.fills(1, b, band * size)
    invariant group.fills(2, c, band * size)
    invariant group.fills(3, d, band * size)
    invariant group.fills(4, e, band * size)
    invariant group.fills(5, f, band * size)
    invariant group.fills(6, g, band * size)
    invariant group.fills(7, h, band * size)

    steps = min(height, depth - band * height)
    stride = min(steps, max(entries_at_once / width, 1).round_up(8))
    prove steps * width == min(size, length - band * size)
    var scratch = Scratch.new(group, stride), step = 0
    spec var done = band * size
    while step < steps {
      invariant 0 <= step <= steps and scratch.is_valid()
      invariant done == band * size + step * width
      invariant group.fills(0, a, done)
      invariant group.fills(1, b, done)
      invariant group.fills(2, c, done)
      invariant group.fills(3, d, done)
      invariant group.fills(4, e, done)
      invariant group.fills(5, f, done)
      invariant group.fills(6, g, done)
      invariant group.fills(7, h, done)

      at = step * width
      count = min(stride, steps - step)
      scratch.cut(group, band * height + step, count)
      prove scratch.start == done
      scratch.store(group, 0, edit a.chunk_up_to(band, size)[at..])
      if group.size > 1 {
        scratch.store(group, 1, edit b.chunk_up_to(band, size)[at..])
      }

      if group.size > 2 {
        scratch.store(group, 2, edit c.chunk_up_to(band, size)[at..])
      }

      if group.size > 3 {
        scratch.store(group, 3, edit d.chunk_up_to(band, size)[at..])
      }

      if group.size > 4 {
        scratch.store(group, 4, edit e.chunk_up_to(band, size)[at..])
      }

      if group.size > 5 {
        scratch.store(group, 5, edit f.chunk_up_to(band, size)[at..])
      }

      if group.size > 6 {
        scratch.store(group, 6, edit g.chunk_up_to(band, size)[at..])
      }

      if group.size > 7 {
        scratch.store(group, 7, edit h.chunk_up_to(band, size)[at..])
      }

      step += count
      spec done += count * width
    }
  })
}

// Room for a few steps of depth, of which `used` entries from `start` on have been cut. `digits`
// has eight parts, one for each byte of the words.
type Scratch {
  entries: List<F64>,
  words: List<u64>,
  digits: List<i8>,
  start: Size = 0,
  used: Size = 0,
}

fn Scratch.new(group: Group, steps: Size) -> Scratch {
  claim result.is_valid()

  size = (steps * group.units.size).round_up(64)
  Scratch {
    entries: List.filled(if group.side is :left { size } else { 0 }, 0.0),
    words: List.filled(size, 0),
    digits: List.filled(8 * size, 0),
  }
}

fn Scratch.cut(edit self, group: Group, first: Size, steps: Size) {
  proved require @is_valid(), group.is_valid(), first + steps <= group.matrix.depth(group.side)

  claim @is_valid() and @holds(group)
  claim @start == first * group.units.size and @used == steps * group.units.size

  width = group.units.size
  (@start, @used) = (first * width, steps * width)
  if group.side is :left { copy_columns(group.matrix, first, edit @entries[..@used]) }
  entries = if group.side is :left { @entries[..] } else { group.matrix.entries[@start..] }
  fill_words(entries[..@used], group.units, group.rounding, edit @words[..@used])
  deal_bytes(@words, edit @digits)
  prove every at in 0..@used { has_digits(@words[at], group.number(first * width + at)) }

  proof digits_are_held(self, group)
}

fn Scratch.store(self, group: Group, index: Size, edit slice: [i8]) {
  claim @used <= slice.size
  claim if @holds(group) and 0 <= index < group.size {
    every at in @start..@start + @used { slice[at - @start] == group.byte(index, at) }
  }

  slice[..@used].copy_from(@digits[group.place(index) * @words.size..][..@used])
}

// Returns which byte of the words a slice holds.
fn Group.place(self, index: Int) -> Int {
  if @side is :left { @size - 1 - index } else { index }
}

// Fills `out` with the columns from `first` on, one after another.
simd fn copy_columns(matrix: Matrix, first: Size, edit out: [F64]) {
  spec steps = out.size / max(matrix.rows, 1)
  claim every j in 0..steps {
    every i in 0..matrix.rows { is_copied(matrix, first, out, i, j) }
  }

  Matrix { rows, columns, entries } = matrix
  count = out.size / rows
  (whole_rows, whole_columns) = (rows / 8 * 8, count / 8 * 8)
  for across in 0..count / 8 {
    invariant are_copied(matrix, first, out, 0, 8 * across, whole_rows)

    for down in 0..rows / 8 {
      invariant are_copied(matrix, first, out, 0, 8 * across, whole_rows)
      invariant are_copied(matrix, first, out, 8 * across, 8 * across + 8, 8 * down)

      (row, column) = (8 * down, 8 * across)
      entries.prefetch((row + 32) * columns + first + column)
      spec before = out
      turned = transposed(load_square(entries, row * columns + first + column, columns))
      store_square(turned, edit out, column * rows + row, rows)
      proof copies_square(matrix, first, before, out, turned, row, column, whole_rows)
    }
  }

  for column in 0..count {
    invariant are_copied(matrix, first, out, 0, whole_columns, whole_rows)
    invariant are_copied(matrix, first, out, 0, column, rows)

    for row in (if column < whole_columns { whole_rows } else { 0 })..rows {
      invariant are_copied(matrix, first, out, column, column + 1, row)

      out[column * rows + row] = entries[row * columns + first + column]
    }
  }
}

inline fn load_square(entries: [F64], corner: Size, stride: Size) -> [[F64; 8]; 8] {
  claim every i in 0..8 {
    every k in 0..8 {
      identical(some(result[i][k]), entries.get(corner + i * stride + k))
    }
  }

  source = entries[corner..][..7 * stride + 8]
  var square = [[0.0; 8]; 8]
  for i in 0..8 {
    for k in 0..8 { square[i][k] = source[i * stride + k] }
  }

  square
}

inline fn store_square(square: [[F64; 8]; 8], edit out: [F64], corner: Size, stride: Size) {
  proved require stride >= 8

  claim is_stored(square, 8, old out, out, corner, stride)

  edit target = out[corner..][..7 * stride + 8]
  for i in 0..8 {
    for k in 0..8 { target[i * stride + k] = square[i][k] }
  }
}

// Makes a word of each entry's eight digits from its line's unit up.
simd fn fill_words(entries: [F64], units: [i32], rounding: Rounding, edit words: [u64]) {
  require words.size == entries.size, units.size > 0, entries.size % units.size == 0

  claim every at, word in words {
    has_digits(word, in_units(entries[at], units[at % units.size], rounding))
  }

  width = units.size
  for step in 0..entries.size / width {
    fill_step(entries.chunk(step, width), units, rounding, edit words.chunk(step, width))
  }
}

inline fn fill_step(entries: [F64], units: [i32], rounding: Rounding, edit words: [u64]) {
  require entries.size == units.size, words.size == units.size

  claim every at, word in words { has_digits(word, in_units(entries[at], units[at], rounding)) }

  for eight in 0..units.size / 8 {
    invariant every at in 0..8 * eight {
      has_digits(words[at], in_units(entries[at], units[at], rounding))
    }

    var row = [u64(0); 8]
    for k in 0..8 {
      invariant every at in 8 * eight..8 * eight + k {
        has_digits(row[at - 8 * eight], in_units(entries[at], units[at], rounding))
      }

      row[k] = word_of(entries[8 * eight + k], units[8 * eight + k], rounding)
    }

    for k in 0..8 { words[8 * eight + k] = row[k] }
  }

  for line in units.size / 8 * 8..units.size {
    words[line] = word_of(entries[line], units[line], rounding)
  }
}

// Copies byte k of every word to part k of `digits`.
simd fn deal_bytes(words: [u64], edit digits: [i8]) {
  require words.size % 64 == 0

  claim are_dealt(words, digits, words.size)

  stride = words.size
  for at in 0..words.size / 64 {
    source = words[64 * at..][..64]
    var square = [[u64(0); 8]; 8]
    for i in 0..8 {
      invariant every j in 0..i {
        every place in 0..8 {
          every k in 0..8 {
            byte_of(square[j][place], k) == byte_of(source[8 * j + k], place)
          }
        }
      }

      var row = [u64(0); 8]
      for k in 0..8 { row[k] = source[8 * i + k] }
      turned = transposed_bytes(row)
      for k in 0..8 { square[i][k] = turned[k] }
    }

    parts = transposed(square)
    edit target = digits[64 * at..][..7 * stride + 64]
    for i in 0..8 {
      invariant every place in 0..8 {
        is_dealt(words, digits, place, 64 * at + if place < i { 64 } else { 0 })
      }

      spec before = digits
      store_bytes(parts[i], edit target[i * stride..][..64])
    }
  }
}

inline fn transposed_bytes(row: [u64; 8]) -> [u64; 8] {
  claim every i in 0..8 {
    every k in 0..8 { byte_of(result[i], k) == byte_of(row[k], i) }
  }

  var bytes = [u8(0); 64], turned = [u8(0); 64], out = [u64(0); 8]
  for k in 0..64 { bytes[k] = u8.wrap(row[k / 8] >> (8 * (k % 8))) }
  for k in 0..64 { turned[k] = bytes[8 * (k % 8) + k / 8] }
  for k in 0..8 { out[k] = turned.load_le64(8 * k) }
  out
}

inline fn store_bytes(row: [u64; 8], edit out: [i8]) {
  require out.size == 64

  claim every k in 0..64 { out[k] == byte_of(row[k / 8], k % 8) }

  for k in 0..64 { out[k] = i8.wrap(row[k / 8] >> (8 * (k % 8))) }
}

inline fn transposed<T: Plain>(square: [[T; 8]; 8]) -> [[T; 8]; 8] {
  claim every i in 0..8 {
    every k in 0..8 { identical(result[i][k], square[k][i]) }
  }

  swap_corners(swap_corners(swap_corners(square, 1), 2), 4)
}

// In each block that's twice `size` on a side, swaps the top right quarter with the bottom left.
inline fn swap_corners<T: Plain>(square: [[T; 8]; 8], size: Int) -> [[T; 8]; 8] {
  var out = square
  for i in 0..8 {
    for k in 0..8 {
      out[i][k] = if (k & size) == (i & size) { square[i][k] } else { square[i ^ size][k ^ size] }
    }
  }

  out
}
