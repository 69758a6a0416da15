// The simulated device's arithmetic: a product of byte matrices.
//
// Processors have an instruction that adds four products of an unsigned byte and a signed one to
// each lane, and it's five times as fast as multiplying two signed bytes. So 128 is added to the
// right operand, and 128 times each of the left one's sums is taken off.
//
// Each core takes a band of rows, and rearranges both operands for itself, a block of depth at a
// time. That repeats a little work, but it all stays in the core's own cache, and the cores meet
// only once in a call. A band is divided into strips of columns, and a strip into tiles.

import ../ozaki { Shape, max_depth }
import ./bands

const lanes = 16

// A whole tile is three vectors wide, so its sums fill 24 of AVX-512's 32 registers.
const tile_rows = 8

// For this many steps of depth, a strip of the right operand fills half of the first-level cache.
const block_depth = 512

// How far ahead the left operand is fetched. The processor doesn't foresee its short runs.
const prefetch_quads = 6

// Four steps of depth for 16 rows or columns, with the four bytes of each one together.
type Quad = [i8; 4 * lanes]
type RaisedQuad = [u8; 4 * lanes]
type Sums = [i32; lanes]

// Some steps of an operand, from some row or column on. `bytes` goes on to the operand's end.
data Block { bytes: [i8], depth: Size, stride: Size }

// A block of the left operand, as a run of quads for each 16 rows. `excess` is what the right
// operand's extra 128 adds to each row's sums.
data Panels { quads: List<Quad>, excess: List<Sums> }

pub fn multiply(shape: Shape, left: [i8], right: [i8], edit sums: [i32]) {
  require shape.depth <= max_depth, sums.size == shape.rows * shape.columns
  require left.size == shape.depth * shape.rows, right.size == shape.depth * shape.columns

  if sums.is_empty() or shape.depth == 0 { return sums.fill(0) }
  sums.parallel_chunks(bands.height(shape.rows) * shape.columns, (start, edit band) => {
    multiply_band(shape, left[start / shape.columns..], right, edit band)
  })
}

fn multiply_band(shape: Shape, left: [i8], right: [i8], edit band: [i32]) {
  Shape { rows, columns, depth } = shape

  // The blocks are about equally deep, since a shallow one would cost more for each step.
  most_quads = depth.ceil_div(4 * depth.ceil_div(block_depth))
  panel_count = (band.size / columns).ceil_div(lanes)
  var packed = List.filled(3 * most_quads, [u8(0); 4 * lanes])
  var panels = Panels {
    quads: List.filled(panel_count * most_quads, [0; 4 * lanes]),
    excess: List.filled(panel_count, [0; lanes]),
  }

  for step in 0..depth by 4 * most_quads {
    steps = min(4 * most_quads, depth - step)
    panels.pack(Block { bytes: left[step * rows..], depth: steps, stride: rows })
    var first = 0
    while first < columns {
      strip = Block { bytes: right[step * columns + first..], depth: steps, stride: columns }

      // Two strips of two vectors are faster than one of three and one of one.
      first += match (columns - first).ceil_div(lanes) {
        1 => multiply_strip<1>(panels, strip, edit packed, edit band, first, step == 0)
        2 | 4 => multiply_strip<2>(panels, strip, edit packed, edit band, first, step == 0)
        else => multiply_strip<3>(panels, strip, edit packed, edit band, first, step == 0)
      }
    }
  }
}

simd fn Panels.pack(edit self, block: Block) {
  span = @excess.size * lanes
  (count, whole) = (block.depth.ceil_div(4), block.whole_quads(span))
  @excess.fill([0; lanes])
  for index in 0..whole {
    source = block.steps(index, 0, span)
    ahead = block.bytes[min(4 * (index + prefetch_quads) * block.stride, block.bytes.size)..]
    for t in 0..4 {
      for offset in [0, span / 2, span - 1] { ahead.prefetch(t * block.stride + offset) }
    }

    for panel, edit excess in @excess {
      quad = gather(source[panel * lanes..][..3 * block.stride + lanes], block.stride, 0)
      @quads[panel * count + index] = quad
      add_products(edit excess, [128; 4 * lanes], quad)
    }
  }

  for index in whole..count {
    for panel, edit excess in @excess {
      quad = block.gather_at_edge(index, panel * lanes)
      @quads[panel * count + index] = quad
      add_products(edit excess, [128; 4 * lanes], quad)
    }
  }
}

// Adds a block's products to a strip that's n vectors wide, from column `first`. Returns its width.
fn multiply_strip<n>(
  left: Panels,
  right: Block,
  edit scratch: [RaisedQuad],
  edit band: [i32],
  first: Size,
  is_first_block: Bool,
) -> Size {
  count = right.depth.ceil_div(4)
  columns = right.stride
  (height, width) = (band.size / columns, min(n * lanes, columns - first))

  // The first tile packs the right operand as it goes, apart from these last few quads.
  edit packed = scratch[..n * count]
  whole = right.whole_quads(n * lanes)
  for index in whole..count {
    for v in 0..n {
      packed[n * index + v] = raised(right.gather_at_edge(index, v * lanes))
    }
  }

  for row in 0..height by tile_rows {
    // In the first block, a tile with no overhang stores its sums, and any other adds to zeros.
    edit out = band[row * columns + first..]
    overwrites = is_first_block
      and width == n * lanes
      and (height - row >= tile_rows or height - row == tile_rows / 2)
    if is_first_block and not overwrites {
      for line in 0..min(tile_rows, height - row) { out[line * columns..][..width].fill(0) }
    }

    tile = Tile {
      left: left.quads.chunk(row / lanes, count),
      excess: left.excess[row / lanes],
      lane: row % lanes,
      right,
      to_pack: if row == 0 { whole } else { 0 },
      width,
      overwrites,
    }

    if height - row > tile_rows / 2 {
      multiply_tile<tile_rows, n>(tile, edit packed, edit out)
    } else {
      multiply_tile<tile_rows / 2, n>(tile, edit packed, edit out)
    }
  }

  width
}

// A tile's rows begin at `lane` of a left panel. It packs the first `to_pack` quads of `right`.
data Tile {
  left: [Quad],
  excess: read Sums,
  lane: Size,
  right: Block,
  to_pack: Size,
  width: Size,
  overwrites: Bool,
}

// Adds m rows of n vectors to `out`, which goes from the tile's corner to the end of the band.
simd fn multiply_tile<m, n>(tile: Tile, edit packed: [RaisedQuad], edit out: [i32]) {
  require packed.size == n * tile.left.size, tile.to_pack <= tile.left.size
  require tile.lane <= lanes - m, (n - 1) * lanes < tile.width <= n * lanes

  Tile { left, excess, lane, right, to_pack, width, overwrites } = tile
  var sums = [[[i32(0); lanes]; n]; m]
  for row in 0..m {
    for v in 0..n {
      for k in 0..lanes { sums[row][v][k] = 0 -% excess[lane + row] }
    }
  }

  // Packing mostly waits for memory, so it costs much less among the products than by itself.
  for index in 0..to_pack {
    source = right.steps(index, 0, n * lanes)
    var quads = [[u8(0); 4 * lanes]; n]
    for v in 0..n {
      quads[v] = raised(gather(source, right.stride, v * lanes))
      packed[n * index + v] = quads[v]
    }

    for row in 0..m {
      for v in 0..n {
        add_products(edit sums[row][v], quads[v], spread(left[index], lane + row))
      }
    }
  }

  for index in to_pack..left.size {
    for row in 0..m {
      for v in 0..n {
        add_products(edit sums[row][v], packed[n * index + v], spread(left[index], lane + row))
      }
    }
  }

  if overwrites {
    store_tile(sums, edit out, right.stride)
  } else {
    add_tile(sums, width, edit out, right.stride)
  }
}

inline fn store_tile<m, n>(sums: [[Sums; n]; m], edit out: [i32], columns: Size) {
  for row in 0..m {
    edit line = out[row * columns..][..n * lanes]
    for v in 0..n {
      for k in 0..lanes { line[lanes * v + k] = sums[row][v][k] }
    }
  }
}

inline fn add_tile<m, n>(take sums: [[Sums; n]; m], width: Size, edit out: [i32], columns: Size) {
  // Lanes that hang over the last column add 0 to the start of the next row.
  last_width = i32(width - (n - 1) * lanes)
  for row in 0..m {
    for k in 0..lanes {
      sums[row][n - 1][k] = if i32(k) < last_width { sums[row][n - 1][k] } else { 0 }
    }
  }

  if (m - 1) * columns + n * lanes <= out.size {
    for row in 0..m {
      edit line = out[row * columns..][..n * lanes]
      for v in 0..n {
        for k in 0..lanes { line[lanes * v + k] = line[lanes * v + k] +% sums[row][v][k] }
      }
    }
  } else {
    // This copy is indexed by variables, which would keep `sums` out of the registers.
    var lines = [[i32(0); n * lanes]; m]
    for row in 0..m {
      for v in 0..n {
        for k in 0..lanes { lines[row][lanes * v + k] = sums[row][v][k] }
      }
    }

    for row in 0..min(m, out.size.ceil_div(columns)) {
      for k, edit sum in out[row * columns..][..width] { sum = sum +% lines[row][k] }
    }
  }
}

// Returns how many quads have all four steps, and `span` bytes to read in each.
fn Block.whole_quads(self, span: Size) -> Size {
  if @bytes.size < span { 0 } else { min(@depth, (@bytes.size - span) / @stride + 1) / 4 }
}

// Returns the bytes that hold a whole quad's steps, for `span` rows or columns from `first`.
inline fn Block.steps(self, index: Size, first: Size, span: Size) -> [i8] {
  @bytes[4 * index * @stride + first..][..3 * @stride + span]
}

// Past the last row or column this reads on into the next step. Those lanes' sums aren't kept.
inline fn gather(steps: [i8], stride: Size, first: Size) -> Quad {
  var lines = [i8(0); 4 * lanes], quad = [i8(0); 4 * lanes]
  for t in 0..4 {
    for k in 0..lanes { lines[lanes * t + k] = steps[first + t * stride + k] }
  }

  for k in 0..4 * lanes { quad[k] = lines[lanes * (k % 4) + k / 4] }
  quad
}

// The same, with zeros past the block's depth and the operand's end.
fn Block.gather_at_edge(self, index: Size, first: Size) -> Quad {
  var quad = [i8(0); 4 * lanes]
  for t in 0..min(4, @depth - 4 * index) {
    for k, byte in @bytes[(4 * index + t) * @stride + first..].first_items(lanes) {
      quad[4 * k + t] = byte
    }
  }

  quad
}

// Adds 128 to each byte.
inline fn raised(quad: Quad) -> RaisedQuad {
  var out = [u8(0); 4 * lanes]
  for k in 0..4 * lanes { out[k] = u8.wrap(quad[k]) ^ 128 }
  out
}

// Copies one lane's four bytes to every lane.
inline fn spread(quad: Quad, lane: Size) -> Quad {
  var out = [i8(0); 4 * lanes]
  for k in 0..4 * lanes { out[k] = quad[4 * lane + k % 4] }
  out
}

// This is one instruction, which a guard would break up. No sum in this file really wraps: one
// block's are under 2^25 even with the excess, and the port's limit keeps their total within 2^30.
inline fn add_products(edit sums: Sums, a: RaisedQuad, b: Quad) {
  for k in 0..lanes {
    sums[k] = sums[k] +% (
      i32(a[4 * k]) * i32(b[4 * k]) + i32(a[4 * k + 1]) * i32(b[4 * k + 1])
        + i32(a[4 * k + 2]) * i32(b[4 * k + 2]) + i32(a[4 * k + 3]) * i32(b[4 * k + 3])
    )
  }
}
