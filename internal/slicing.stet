// Scales each row of the left matrix and each column of the right by a power of two, and cuts their
// entries into signed bytes.
//
// Such a row or column is a *line*, and its *scale* is 2^e, the least power of two that's above all
// of its entries in size. Each entry is rounded to a multiple of 2^(e + 2 - 8 * count), and written
// in base 256 with digits from -128 to 127:
//
//     entry ~ 2^(e - 6) * (d[0] + d[1] / 256 + d[2] / 256^2 + ...)
//
// Slice i holds every entry's d[i]. Digits with signs of their own mean that the parts of a product
// which are left out tend to cancel.

import parallel
import ../ozaki { Matrix, Side, SliceCount }
import ./bands
import ./scales { Scales }

// The first digit is at most 64 in size. One more bit could make it 128, which isn't a signed byte.
pub const first_slice_bits = 6

const digit_offsets: u64 = 0x8080_8080_8080_8080

// What's added to a number before its fraction is dropped, in units of 2^-63.
type Rounding = Int where half <= it <= half_and_offsets

const half = 1 << 62

// Above the last eight digits, the fraction is more digits. Each has an offset of 128, or half of
// the place above it. This stands for all of those, since it's longer than a double's bits.
const half_and_offsets = Int(digit_offsets >> 1)

// About this many entries go through every stage together, while they're in the nearest cache.
const entries_at_once = 1024

// The slices are stored one after another, each by depth, as the device wants. The left matrix has
// its largest slice first, and the right has its smallest first.
pub data Slices { count: Size = 0, bytes: List<i8> = [] }

// Up to eight slices in a row, whose digits are worked out together as the bytes of a word.
// `units` has the exponent of the lowest one's unit for each line. If one multiplication can put an
// entry in halves of that unit, `factors` has what to multiply by, and otherwise it's empty.
data Group {
  matrix: read Matrix,
  side: Side,
  units: [i32],
  factors: [F64],
  rounding: Rounding,
  size: Size,
}

// Cuts a matrix into `wanted` slices, or fewer if that many hold it exactly.
pub fn split(matrix: Matrix, side: Side, scales: Scales, wanted: SliceCount) -> Slices {
  span = scales.span else return Slices {}
  count = min(wanted, 1 + (span - first_slice_bits).ceil_div(8))
  size = matrix.entries.size
  var bytes = List.filled(count * size, i8(0))
  for below in 0..count by 8 {
    group_size = min(8, count - below)
    units = scales.lowered_by(first_slice_bits + 8 * (count - 1 - below))
    first = if side is :left { count - below - group_size } else { below }
    rounding = if below == 0 { half } else { half_and_offsets }
    has_factors = count <= 8 and units.all(unit => -1022 <= 1 - unit <= 1023)
    factors: List<F64> = if has_factors { units.map(unit => 1.0.ldexp(1 - unit)) } else { [] }
    group = Group { matrix, side, units, factors, rounding, size: group_size }
    edit part = bytes[first * size..][..group_size * size]
    ends = List.filled_by(7, k => min(k + 1, group_size) * size)
    (a, b, c, d, e, f, g) = (ends[0], ends[1], ends[2], ends[3], ends[4], ends[5], ends[6])
    cut_group(
      group,
      edit part[..a],
      edit part[a..b],
      edit part[b..c],
      edit part[c..d],
      edit part[d..e],
      edit part[e..f],
      edit part[f..g],
      edit part[g..],
    )
  }

  Slices { count, bytes }
}

// A parallel loop can edit only one stretch of each list, so it's given the slices one by one.
// Those past the group's size are empty.
fn cut_group(
  group: Group,
  edit a: [i8],
  edit b: [i8],
  edit c: [i8],
  edit d: [i8],
  edit e: [i8],
  edit f: [i8],
  edit g: [i8],
  edit h: [i8],
) {
  width = group.units.size
  depth = a.size / width
  height = bands.height(depth).round_up(8)
  size = height * width
  parallel.each_index(depth.ceil_div(height), band => {
    steps = min(height, depth - band * height)
    stride = min(steps, max(entries_at_once / width, 1).round_up(8))
    var scratch = Scratch.new(group, stride)
    for step in 0..steps by stride {
      at = step * width
      scratch.cut(group, band * height + step, min(stride, steps - step))
      scratch.store(group, 0, edit a.chunk_up_to(band, size)[at..])
      if group.size > 1 {
        scratch.store(group, 1, edit b.chunk_up_to(band, size)[at..])
      }

      if group.size > 2 {
        scratch.store(group, 2, edit c.chunk_up_to(band, size)[at..])
      }

      if group.size > 3 {
        scratch.store(group, 3, edit d.chunk_up_to(band, size)[at..])
      }

      if group.size > 4 {
        scratch.store(group, 4, edit e.chunk_up_to(band, size)[at..])
      }

      if group.size > 5 {
        scratch.store(group, 5, edit f.chunk_up_to(band, size)[at..])
      }

      if group.size > 6 {
        scratch.store(group, 6, edit g.chunk_up_to(band, size)[at..])
      }

      if group.size > 7 {
        scratch.store(group, 7, edit h.chunk_up_to(band, size)[at..])
      }
    }
  })
}

// Room for a few steps of depth, of which `used` entries have been cut. `digits` has eight parts,
// one for each byte of the words.
type Scratch { entries: List<F64>, words: List<u64>, digits: List<i8>, used: Size = 0 }

fn Scratch.new(group: Group, steps: Size) -> Scratch {
  size = (steps * group.units.size).round_up(64)
  Scratch {
    entries: List.filled(if group.side is :left { size } else { 0 }, 0.0),
    words: List.filled(size, 0),
    digits: List.filled(8 * size, 0),
  }
}

fn Scratch.cut(edit self, group: Group, first: Size, steps: Size) {
  width = group.units.size
  @used = steps * width
  if group.side is :left { copy_columns(group.matrix, first, edit @entries[..@used]) }
  entries = if group.side is :left { @entries[..] } else { group.matrix.entries[first * width..] }
  if group.factors.is_empty() {
    cut_by_shifting(entries[..@used], group.units, group.rounding, edit @words[..@used])
  } else {
    cut_by_multiplying(entries[..@used], group.factors, edit @words[..@used])
  }

  deal_bytes(@words, edit @digits)
}

fn Scratch.store(self, group: Group, index: Size, edit slice: [i8]) {
  byte = if group.side is :left { group.size - 1 - index } else { index }
  slice[..@used].copy_from(@digits[byte * @words.size..][..@used])
}

// Fills `out` with the columns from `first` on, one after another.
simd fn copy_columns(matrix: Matrix, first: Size, edit out: [F64]) {
  Matrix { rows, columns, entries } = matrix
  count = out.size / rows
  (whole_rows, whole_columns) = (rows / 8 * 8, count / 8 * 8)
  for column in 0..whole_columns by 8 {
    for row in 0..whole_rows by 8 {
      source = entries[row * columns + first + column..][..7 * columns + 8]
      entries.prefetch((row + 32) * columns + first + column)
      var square = [[0.0; 8]; 8]
      for i in 0..8 {
        for k in 0..8 { square[i][k] = source[i * columns + k] }
      }

      turned = transposed(square)
      edit target = out[column * rows + row..][..7 * rows + 8]
      for i in 0..8 {
        for k in 0..8 { target[i * rows + k] = turned[i][k] }
      }
    }
  }

  for column in 0..count {
    for row in (if column < whole_columns { whole_rows } else { 0 })..rows {
      out[column * rows + row] = entries[row * columns + first + column]
    }
  }
}

// The usual case, where all of an entry's digits fit in one word.
simd fn cut_by_multiplying(entries: [F64], factors: [F64], edit words: [u64]) {
  fill_words(entries, factors, edit words, (entry, factor) => {
    // An entry is under its scale, which is at most 2^63 halves, so nothing is ever clamped.
    halves = (entry * factor).floor().to_int_clamped(-Int.max_value(), Int.max_value() - 1023)
    signed_digits((halves + 1) >> 1)
  })
}

// Finds each entry's eight digits from its line's unit up. The bits that are shifted out at the top
// belong to higher digits.
simd fn cut_by_shifting(entries: [F64], units: [i32], rounding: Rounding, edit words: [u64]) {
  fill_words(entries, units, edit words, (entry, unit) => {
    (significand, exponent) = take_apart(entry)
    shift = exponent - unit
    n = shift_rounded(significand, max(-shift, 0), rounding)
    signed_digits(if shift < 64 { n <<% max(shift, 0) } else { 0 })
  })
}

// Makes a word of each entry and its line's item, eight at a time.
inline fn fill_words<T: Plain>(
  entries: [F64],
  lines: [T],
  edit words: [u64],
  word: fn(F64, T) -> u64,
) {
  width = lines.size
  for step in 0..entries.size / width {
    source = entries.chunk(step, width)
    edit target = words.chunk(step, width)
    for at in 0..width / 8 {
      var row = [u64(0); 8]
      for k in 0..8 { row[k] = word(source[8 * at + k], lines[8 * at + k]) }
      for k in 0..8 { target[8 * at + k] = row[k] }
    }

    for at in width / 8 * 8..width { target[at] = word(source[at], lines[at]) }
  }
}

// Returns the whole number and the power of two whose product is a finite double.
inline fn take_apart(x: F64) -> (Int, Int) {
  bits = x.bits()
  field = Int((bits >> 52) & 0x7ff)
  size = Int(bits & ((1 << 52) - 1)) | if field == 0 { 0 } else { 1 << 52 }
  (if Int.wrap(bits) < 0 { -size } else { size }, max(field, 1) - 1075)
}

// Returns significand / 2^shift, plus `rounding`, without its fraction.
inline fn shift_rounded(significand: Int, shift: Int, rounding: Rounding) -> Int {
  require -(1 << 53) < significand < 1 << 53, shift >= 0

  claim if rounding == half {
    2 * (result * (1 << shift) - significand).abs() <= 1 << shift
  }

  // By 62 places the answer is 0, as it is for any more.
  places = min(shift, 62)
  (significand + (rounding >> (63 - places))) >> places
}

// Returns the lowest eight digits of `n` as the bytes of a word. Adding 128 to each digit makes it
// an ordinary unsigned one, so one addition does all of the carrying.
inline fn signed_digits(n: Int) -> u64 {
  claim (n - worth(result)) % (1 << 64) == 0
  claim if -(1 << 62) <= n <= 1 << 62 { n == worth(result) }

  (u64.wrap(n) +% digit_offsets) ^ digit_offsets
}

spec fn worth(word: u64) -> Int {
  digit(word, 0)
    + digit(word, 1)
    + digit(word, 2)
    + digit(word, 3)
    + digit(word, 4)
    + digit(word, 5)
    + digit(word, 6)
    + digit(word, 7)
}

// What one of a word's bytes is worth, as a signed digit.
spec fn digit(word: u64, place: Int) -> Int {
  require 0 <= place < 8

  Int(i8.wrap(word >> (8 * place))) * (1 << (8 * place))
}

// Copies byte k of every word to part k of `digits`.
simd fn deal_bytes(words: [u64], edit digits: [i8]) {
  stride = words.size
  for at in 0..words.size / 64 {
    source = words[64 * at..][..64]
    var square = [[u64(0); 8]; 8]
    for i in 0..8 {
      var row = [u64(0); 8], bytes = [u8(0); 64], turned = [u8(0); 64]
      for k in 0..8 { row[k] = source[8 * i + k] }
      for k in 0..64 { bytes[k] = u8.wrap(row[k / 8] >> (8 * (k % 8))) }
      for k in 0..64 { turned[k] = bytes[8 * (k % 8) + k / 8] }
      for k in 0..8 { square[i][k] = turned.load_le64(8 * k) }
    }

    parts = transposed(square)
    edit target = digits[64 * at..][..7 * stride + 64]
    for i in 0..8 {
      for k in 0..64 {
        target[i * stride + k] = i8.wrap(parts[i][k / 8] >> (8 * (k % 8)))
      }
    }
  }
}

inline fn transposed<T: Plain>(square: [[T; 8]; 8]) -> [[T; 8]; 8] {
  swap_corners(swap_corners(swap_corners(square, 1), 2), 4)
}

// In each block that's twice `size` on a side, swaps the top right quarter with the bottom left.
inline fn swap_corners<T: Plain>(square: [[T; 8]; 8], size: Int) -> [[T; 8]; 8] {
  var out = square
  for i in 0..8 {
    for k in 0..8 {
      out[i][k] = if (k & size) == (i & size) { square[i][k] } else { square[i ^ size][k ^ size] }
    }
  }

  out
}
