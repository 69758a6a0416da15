// Scales each row of the left matrix and each column of the right by a power of two, and cuts their
// entries into signed bytes.
//
// Such a row or column is a *line*, and its *scale* is 2^e, the least power of two that's above all
// of its entries in size. Each entry is rounded to a multiple of 2^(e + 2 - 8 * count), and written
// in base 256 with digits from -128 to 127:
//
//     entry ~ 2^(e - 6) * (d[0] + d[1] / 256 + d[2] / 256^2 + ...)
//
// Slice i holds every entry's d[i]. Digits with signs of their own mean that the parts of a product
// which are left out tend to cancel.

import parallel
import ../ozaki { Matrix, Side, SliceCount }
import ./bands
import ./digits { Rounding, half, half_and_offsets, has_digits, in_units, word_of }
import ./scales { Scales }

// The first digit is at most 64 in size. One more bit could make it 128, which isn't a signed byte.
pub const first_slice_bits = 6

// About this many entries go through every stage together, while they're in the nearest cache.
const entries_at_once = 1024

// The slices are stored one after another, each by depth, as the device wants. The left matrix has
// its largest slice first, and the right has its smallest first.
pub data Slices { count: Size = 0, bytes: List<i8> = [] }

// Up to eight slices in a row, whose digits are worked out together as the bytes of a word.
// `units` has the exponent of the lowest one's unit for each line.
data Group { matrix: read Matrix, side: Side, units: [i32], rounding: Rounding, size: Size }

// Cuts a matrix into `wanted` slices, or fewer if that many hold it exactly.
pub fn split(matrix: Matrix, side: Side, scales: Scales, wanted: SliceCount) -> Slices {
  span = scales.span else return Slices {}
  count = min(wanted, 1 + (span - first_slice_bits).ceil_div(8))
  size = matrix.entries.size
  var bytes = List.filled(count * size, i8(0))
  for below in 0..count by 8 {
    group_size = min(8, count - below)
    units = scales.lowered_by(first_slice_bits + 8 * (count - 1 - below))
    first = if side is :left { count - below - group_size } else { below }
    rounding = if below == 0 { half } else { half_and_offsets }
    group = Group { matrix, side, units, rounding, size: group_size }
    edit part = bytes[first * size..][..group_size * size]
    ends = List.filled_by(7, k => min(k + 1, group_size) * size)
    (a, b, c, d, e, f, g) = (ends[0], ends[1], ends[2], ends[3], ends[4], ends[5], ends[6])
    cut_group(
      group,
      edit part[..a],
      edit part[a..b],
      edit part[b..c],
      edit part[c..d],
      edit part[d..e],
      edit part[e..f],
      edit part[f..g],
      edit part[g..],
    )
  }

  Slices { count, bytes }
}

// A parallel loop can edit only one stretch of each list, so it's given the slices one by one.
// Those past the group's size are empty.
fn cut_group(
  group: Group,
  edit a: [i8],
  edit b: [i8],
  edit c: [i8],
  edit d: [i8],
  edit e: [i8],
  edit f: [i8],
  edit g: [i8],
  edit h: [i8],
) {
  width = group.units.size
  depth = a.size / width
  height = bands.height(depth).round_up(8)
  size = height * width
  parallel.each_index(depth.ceil_div(height), band => {
    steps = min(height, depth - band * height)
    stride = min(steps, max(entries_at_once / width, 1).round_up(8))
    var scratch = Scratch.new(group, stride)
    for step in 0..steps by stride {
      at = step * width
      scratch.cut(group, band * height + step, min(stride, steps - step))
      scratch.store(group, 0, edit a.chunk_up_to(band, size)[at..])
      if group.size > 1 {
        scratch.store(group, 1, edit b.chunk_up_to(band, size)[at..])
      }

      if group.size > 2 {
        scratch.store(group, 2, edit c.chunk_up_to(band, size)[at..])
      }

      if group.size > 3 {
        scratch.store(group, 3, edit d.chunk_up_to(band, size)[at..])
      }

      if group.size > 4 {
        scratch.store(group, 4, edit e.chunk_up_to(band, size)[at..])
      }

      if group.size > 5 {
        scratch.store(group, 5, edit f.chunk_up_to(band, size)[at..])
      }

      if group.size > 6 {
        scratch.store(group, 6, edit g.chunk_up_to(band, size)[at..])
      }

      if group.size > 7 {
        scratch.store(group, 7, edit h.chunk_up_to(band, size)[at..])
      }
    }
  })
}

// Room for a few steps of depth, of which `used` entries have been cut. `digits` has eight parts,
// one for each byte of the words.
type Scratch { entries: List<F64>, words: List<u64>, digits: List<i8>, used: Size = 0 }

fn Scratch.new(group: Group, steps: Size) -> Scratch {
  size = (steps * group.units.size).round_up(64)
  Scratch {
    entries: List.filled(if group.side is :left { size } else { 0 }, 0.0),
    words: List.filled(size, 0),
    digits: List.filled(8 * size, 0),
  }
}

fn Scratch.cut(edit self, group: Group, first: Size, steps: Size) {
  width = group.units.size
  @used = steps * width
  if group.side is :left { copy_columns(group.matrix, first, edit @entries[..@used]) }
  entries = if group.side is :left { @entries[..] } else { group.matrix.entries[first * width..] }
  fill_words(entries[..@used], group.units, group.rounding, edit @words[..@used])
  deal_bytes(@words, edit @digits)
}

fn Scratch.store(self, group: Group, index: Size, edit slice: [i8]) {
  byte = if group.side is :left { group.size - 1 - index } else { index }
  slice[..@used].copy_from(@digits[byte * @words.size..][..@used])
}

// Fills `out` with the columns from `first` on, one after another.
simd fn copy_columns(matrix: Matrix, first: Size, edit out: [F64]) {
  Matrix { rows, columns, entries } = matrix
  count = out.size / rows
  (whole_rows, whole_columns) = (rows / 8 * 8, count / 8 * 8)
  for column in 0..whole_columns by 8 {
    for row in 0..whole_rows by 8 {
      source = entries[row * columns + first + column..][..7 * columns + 8]
      entries.prefetch((row + 32) * columns + first + column)
      var square = [[0.0; 8]; 8]
      for i in 0..8 {
        for k in 0..8 { square[i][k] = source[i * columns + k] }
      }

      turned = transposed(square)
      edit target = out[column * rows + row..][..7 * rows + 8]
      for i in 0..8 {
        for k in 0..8 { target[i * rows + k] = turned[i][k] }
      }
    }
  }

  for column in 0..count {
    for row in (if column < whole_columns { whole_rows } else { 0 })..rows {
      out[column * rows + row] = entries[row * columns + first + column]
    }
  }
}

// Makes a word of each entry's eight digits from its line's unit up.
simd fn fill_words(entries: [F64], units: [i32], rounding: Rounding, edit words: [u64]) {
  require words.size == entries.size, units.size > 0, entries.size % units.size == 0

  claim every at, word in words {
    has_digits(word, in_units(entries[at], units[at % units.size], rounding))
  }

  width = units.size
  for step in 0..entries.size / width {
    invariant every at in 0..step * width {
      has_digits(words[at], in_units(entries[at], units[at % width], rounding))
    }

    prove every at in step * width..(step + 1) * width { at % width == at - step * width }
    fill_step(entries.chunk(step, width), units, rounding, edit words.chunk(step, width))
  }
}

inline fn fill_step(entries: [F64], units: [i32], rounding: Rounding, edit words: [u64]) {
  require entries.size == units.size, words.size == units.size

  claim every at, word in words { has_digits(word, in_units(entries[at], units[at], rounding)) }

  for eight in 0..units.size / 8 {
    invariant every at in 0..8 * eight {
      has_digits(words[at], in_units(entries[at], units[at], rounding))
    }

    var row = [u64(0); 8]
    for k in 0..8 {
      invariant every at in 8 * eight..8 * eight + k {
        has_digits(row[at - 8 * eight], in_units(entries[at], units[at], rounding))
      }

      row[k] = word_of(entries[8 * eight + k], units[8 * eight + k], rounding)
    }

    for k in 0..8 { words[8 * eight + k] = row[k] }
  }

  for line in units.size / 8 * 8..units.size {
    invariant every at in 0..line {
      has_digits(words[at], in_units(entries[at], units[at], rounding))
    }

    words[line] = word_of(entries[line], units[line], rounding)
  }
}

// Copies byte k of every word to part k of `digits`.
simd fn deal_bytes(words: [u64], edit digits: [i8]) {
  stride = words.size
  for at in 0..words.size / 64 {
    source = words[64 * at..][..64]
    var square = [[u64(0); 8]; 8]
    for i in 0..8 {
      var row = [u64(0); 8], bytes = [u8(0); 64], turned = [u8(0); 64]
      for k in 0..8 { row[k] = source[8 * i + k] }
      for k in 0..64 { bytes[k] = u8.wrap(row[k / 8] >> (8 * (k % 8))) }
      for k in 0..64 { turned[k] = bytes[8 * (k % 8) + k / 8] }
      for k in 0..8 { square[i][k] = turned.load_le64(8 * k) }
    }

    parts = transposed(square)
    edit target = digits[64 * at..][..7 * stride + 64]
    for i in 0..8 {
      for k in 0..64 {
        target[i * stride + k] = i8.wrap(parts[i][k / 8] >> (8 * (k % 8)))
      }
    }
  }
}

inline fn transposed<T: Plain>(square: [[T; 8]; 8]) -> [[T; 8]; 8] {
  swap_corners(swap_corners(swap_corners(square, 1), 2), 4)
}

// In each block that's twice `size` on a side, swaps the top right quarter with the bottom left.
inline fn swap_corners<T: Plain>(square: [[T; 8]; 8], size: Int) -> [[T; 8]; 8] {
  var out = square
  for i in 0..8 {
    for k in 0..8 {
      out[i][k] = if (k & size) == (i & size) { square[i][k] } else { square[i ^ size][k ^ size] }
    }
  }

  out
}
