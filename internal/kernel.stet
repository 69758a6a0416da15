// The simulated device's arithmetic: a product of byte matrices, in tiles of 16 by 16 sums.
//
// Processors have an instruction that adds four products of an unsigned byte and a signed one to
// each lane, and it's five times as fast as multiplying two signed bytes. So 128 is added to the
// left operand, and 128 times each of the right one's column sums is taken off afterward.

import parallel
import ../ozaki { Shape, max_depth }

const side = 16

// A job reuses each panel of the right operand for this many of the left's, while it's in cache.
const panels_per_job = 2

// Four steps of depth for 16 columns, with each column's four bytes together. A *panel* is a list
// of these that covers the whole depth.
type Quad = [i8; 4 * side]

// The left operand's quads are read a column at a time, which is much slower from a flat array.
type LeftQuad = [[u8; 4]; side]
type Tile = [[i32; side]; side]

// `excess` is what the left operand's extra 128 adds to each column's sums.
data RightPanel { quads: List<Quad>, excess: [i32; side] }

pub fn multiply(shape: Shape, left: [i8], right: [i8], edit sums: [i32]) {
  require shape.depth <= max_depth, sums.size == shape.rows * shape.columns
  require left.size == shape.depth * shape.rows, right.size == shape.depth * shape.columns

  if sums.is_empty() { return }
  Shape { rows, columns, depth } = shape
  right_panels = parallel.filled_by(columns.ceil_div(side), panel => {
    pack_right(right, depth, columns, panel * side)
  })

  sums.parallel_chunks(panels_per_job * side * columns, (start, edit band) => {
    left_panels = List.filled_by(band.size.ceil_div(side * columns), panel => {
      pack_left(left, depth, rows, start / columns + panel * side)
    })

    for across, right_panel in right_panels {
      for down, left_panel in left_panels {
        tile = multiply_panels(left_panel, right_panel)
        store(tile, edit band.chunk_up_to(down, side * columns), columns, across * side)
      }
    }
  })
}

// Copies a tile into `band` from column `first` on, leaving out what hangs over its edges.
fn store(tile: Tile, edit band: [i32], columns: Size, first: Size) {
  require first < columns

  width = min(side, columns - first)
  for row in 0..band.size / columns {
    band[row * columns + first..][..width].copy_from(tile[row][..width])
  }
}

simd fn pack_left(bytes: [i8], depth: Size, width: Size, first: Size) -> List<LeftQuad> {
  var quads = List.filled(depth.ceil_div(4), [[u8(0); 4]; side])
  for index, edit packed in quads {
    quad = gather(bytes, depth, width, 4 * index, first)
    for k in 0..side {
      for t in 0..4 { packed[k][t] = u8(Int(quad[4 * k + t]) + 128) }
    }
  }

  quads
}

simd fn pack_right(bytes: [i8], depth: Size, width: Size, first: Size) -> RightPanel {
  var quads = List.filled(depth.ceil_div(4), [i8(0); 4 * side]), excess = [i32(0); side]
  for index, edit packed in quads {
    quad = gather(bytes, depth, width, 4 * index, first)
    packed = quad
    add_products(edit excess, [128; 4], quad)
  }

  RightPanel { quads, excess }
}

// Returns the quad that starts at a step of depth and a column, with zeros past the edges.
inline fn gather(bytes: [i8], depth: Size, width: Size, step: Size, first: Size) -> Quad {
  var quad = [i8(0); 4 * side]
  if step + 4 <= depth and (step + 3) * width + first + side <= bytes.size {
    // Past the last column this reads on into the next row. Those lanes' sums are never stored.
    a = bytes[step * width + first..][..side]
    b = bytes[(step + 1) * width + first..][..side]
    c = bytes[(step + 2) * width + first..][..side]
    d = bytes[(step + 3) * width + first..][..side]
    for k in 0..side {
      (quad[4 * k], quad[4 * k + 1], quad[4 * k + 2], quad[4 * k + 3]) = (a[k], b[k], c[k], d[k])
    }
  } else {
    for t in 0..min(4, depth - step) {
      for k in 0..min(side, width - first) {
        quad[4 * k + t] = bytes[(step + t) * width + first + k]
      }
    }
  }

  quad
}

simd fn multiply_panels(left: [LeftQuad], right: RightPanel) -> Tile {
  require left.size == right.quads.size

  var sums = [[i32(0); side]; side]
  for index, quad in right.quads {
    for row in 0..side { add_products(edit sums[row], left[index][row], quad) }
  }

  var tile = [[i32(0); side]; side]
  for row in 0..side {
    for k in 0..side { tile[row][k] = sums[row][k] -% right.excess[k] }
  }

  tile
}

// This is one instruction, which a guard would break up. The sums never wrap, since
// 255 * 128 * max_depth is less than 2^31.
inline fn add_products(edit sums: [i32; side], four: [u8; 4], quad: Quad) {
  for k in 0..side {
    sums[k] = sums[k] +% (
      i32(four[0]) * i32(quad[4 * k]) + i32(four[1]) * i32(quad[4 * k + 1])
        + i32(four[2]) * i32(quad[4 * k + 2]) + i32(four[3]) * i32(quad[4 * k + 3])
    )
  }
}
