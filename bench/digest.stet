// A short stand-in for all of a matrix's bits.

import ozaki { Matrix }

pub fn digest(matrix: Matrix) -> Text {
  var hash = u64(0)
  for entry in matrix.entries {
    hash = (hash.rotate_left(5) ^ entry.bits()) *% 0x517c_c1b7_2722_0a95
  }

  hash.hex(16)
}
