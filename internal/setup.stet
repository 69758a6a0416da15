// Makes a product's large lists. Filling one with zeros is slow, since its memory was last in other
// cores' caches, so they're all made at once. A core that's done helps with the slicing.

import parallel
import ../ozaki { Matrix, SliceCount }
import ./scales { Scales }
import ./slicing { Slices }
import ./totals { Pair }

// `entries` and `pair` are zeros, for each entry of the product.
pub data Setup {
  entries: List<F64> = [],
  left: Slices = Slices {},
  right: Slices = Slices {},
  pair: Pair = Pair {},
}

pub fn Setup.new(
  left: Matrix,
  rows: Scales,
  right: Matrix,
  columns: Scales,
  slices: SliceCount,
) -> Setup {
  claim result.left.are_of(left, :left, rows, slices)
  claim result.right.are_of(right, :right, columns, slices)
  claim result.pair.is_zeros(left.rows * right.columns)
  claim every entry in result.entries { identical(entry, 0.0) }

  size = left.rows * right.columns

  // The entries go to the caller, so they come first, to be made on the caller's own core.
  var parts = parallel.filled_by(4, index => match index {
    0 => Setup { entries: List.filled(size, 0.0) }
    1 => Setup { left: slicing.split(left, :left, rows, slices) }
    2 => Setup { right: slicing.split(right, :right, columns, slices) }
    else => Setup { pair: Pair.zeros(size) }
  })

  Setup {
    entries: parts[0].entries.take(),
    left: replace(edit parts[1].left, Slices {}),
    right: replace(edit parts[2].right, Slices {}),
    pair: replace(edit parts[3].pair, Pair {}),
  }
}
