// The simulated device's arithmetic: a product of byte matrices.
//
// Processors have an instruction that adds four products of an unsigned byte and a signed one to
// each lane, and it's five times as fast as multiplying two signed bytes. So 128 is added to the
// right operand, and 128 times each of the left one's sums is taken off.
//
// Each core takes a band of rows, and rearranges both operands for itself, a block of depth at a
// time. That repeats a little work, but it all stays in the core's own cache, and the cores meet
// only once in a call. A band is divided into strips of columns, and a strip into tiles.

part proofs/kernel

import parallel
import ../ozaki { Shape, max_depth }
import ./bands
import ./grid

const lanes = 16

// A whole tile is three vectors wide, so its sums fill 24 of AVX-512's 32 registers.
const tile_rows = 8

// For this many steps of depth, a strip of the right operand fills half of the first-level cache.
const block_depth = 512

// How far ahead the left operand is fetched. The processor doesn't foresee its short runs.
const prefetch_quads = 6

// Four steps of depth for 16 rows or columns, with the four bytes of each one together.
type Quad = [i8; 4 * lanes]
type RaisedQuad = [u8; 4 * lanes]
type Sums = [i32; lanes]

// Some steps of an operand, from some row or column on. `bytes` goes on to the operand's end.
data Block { bytes: [i8], depth: Size, stride: Size }

// A block of the left operand, as a run of quads for each 16 rows. `excess` is what the right
// operand's extra 128 adds to each row's sums.
data Panels { quads: List<Quad>, excess: List<Sums> }

pub fn multiply(shape: Shape, left: [i8], right: [i8], edit sums: [i32]) {
  require shape.depth <= max_depth, sums.size == shape.rows * shape.columns
  require left.size == shape.depth * shape.rows, right.size == shape.depth * shape.columns

  claim shape.are_exact(left, right, sums)

  if sums.is_empty() or shape.depth == 0 { return sums.fill(0) }
  height = bands.height(shape.rows)
  size = height * shape.columns
  prove sums.size <= shape.rows.ceil_div(height) * size
  parallel.each_index(shape.rows.ceil_div(height), band => {
    invariant every at in 0..min(band * size, sums.size) {
      sums[at] == shape.sum(left, right, at / shape.columns, at % shape.columns, shape.depth)
    }

    proof grid.band_rows(shape.rows, shape.columns, band, height)
    multiply_band(shape, left, right, band * height, edit sums.chunk_up_to(band, size))
  })
}

// Works out the sums of a band, which begins at row `top`.
fn multiply_band(shape: Shape, left: [i8], right: [i8], top: Size, edit band: [i32]) {
  require 0 < shape.depth <= max_depth, shape.columns > 0, band.size % shape.columns == 0

  claim every at, sum in band {
    sum == shape.sum(left, right, top + at / shape.columns, at % shape.columns, shape.depth)
  }

  Shape { rows, columns, depth } = shape

  // The blocks are about equally deep, since a shallow one would cost more for each step.
  most_quads = depth.ceil_div(4 * depth.ceil_div(block_depth))
  panel_count = (band.size / columns).ceil_div(lanes)
  var packed = List.filled(3 * most_quads, [u8(0); 4 * lanes])
  var panels = Panels {
    quads: List.filled(panel_count * most_quads, [0; 4 * lanes]),
    excess: List.filled(panel_count, [0; lanes]),
  }

  var step = 0
  while step < depth {
    // Every sum has its first `step` terms.
    invariant 0 <= step <= depth and has_sums(shape, left, right, top, band, 0, step, step)

    steps = min(4 * most_quads, depth - step)
    block = Block { bytes: left[step * rows + top..], depth: steps, stride: rows }
    panels.pack(block)
    var first = 0
    while first < columns {
      // The sums before column `first` have this block's terms too.
      invariant first >= 0 and has_sums(shape, left, right, top, band, first, step + steps, step)

      strip = Strip {
        left: block,
        right: Block { bytes: right[step * columns + first..], depth: steps, stride: columns },
        first,
        is_first_block: step == 0,
      }

      // Two strips of two vectors are faster than one of three and one of one.
      spec before = band
      width = match (columns - first).ceil_div(lanes) {
        1 => multiply_strip<1>(strip, panels, edit packed, edit band)
        2 | 4 => multiply_strip<2>(strip, panels, edit packed, edit band)
        else => multiply_strip<3>(strip, panels, edit packed, edit band)
      }

      proof strip_adds_block(shape, left, right, top, step, strip, width, before, band)
      first += width
    }

    step += steps
  }
}

simd fn Panels.pack(edit self, block: Block) {
  proved require block.depth <= block_depth

  claim @are_of(block)

  span = @excess.size * lanes
  (count, whole) = (block.depth.ceil_div(4), block.whole_quads(span))
  @excess.fill([0; lanes])
  for index in 0..whole {
    source = block.steps(index, 0, span)
    ahead = block.bytes[min(4 * (index + prefetch_quads) * block.stride, block.bytes.size)..]
    for t in 0..4 {
      for offset in [0, span / 2, span - 1] { ahead.prefetch(t * block.stride + offset) }
    }

    for panel in 0..@excess.size {
      quad = gather(source[panel * lanes..][..3 * block.stride + lanes], block.stride, 0)
      proof gathers_quad(
        block,
        index,
        panel * lanes,
        source[panel * lanes..][..3 * block.stride + lanes],
        0,
        quad,
      )
      @put(block, count, index, panel, quad)
    }
  }

  for index in whole..count {
    for panel in 0..@excess.size {
      @put(block, count, index, panel, block.gather_at_edge(index, panel * lanes))
    }
  }
}

inline fn Panels.put(edit self, block: Block, count: Size, index: Size, panel: Size, quad: Quad) {
  proved require count == block.quads(), index < count <= block_depth / 4
  proved require @are_packed(block, index, panel), block.has_quad(index, panel * lanes, quad)

  claim @excess.size == old @excess.size and @are_packed(block, index, panel + 1)

  spec before = self
  @quads[panel * count + index] = quad
  add_products(edit @excess[panel], [128; 4 * lanes], quad)
  proof packs_quad(block, index, panel, quad, before, self)
}

// A block of both operands, from column `first` of the right one.
data Strip { left: Block, right: Block, first: Size, is_first_block: Bool }

// Adds a block's products to a strip that's n vectors wide. Returns its width.
fn multiply_strip<n>(
  strip: Strip,
  panels: Panels,
  edit scratch: [RaisedQuad],
  edit band: [i32],
) -> Size {
  proved require panels.are_of(strip.left), strip.left.depth == strip.right.depth <= block_depth
  proved require strip.first < strip.right.stride, band.size % strip.right.stride == 0

  claim strip.first + result <= strip.right.stride
  claim strip.is_added(result, band.size / strip.right.stride, old band, band)

  Strip { left, right, first, is_first_block } = strip
  count = right.depth.ceil_div(4)
  columns = right.stride
  (height, width) = (band.size / columns, min(n * lanes, columns - first))

  // The first tile packs the right operand as it goes, apart from these last few quads.
  edit packed = scratch[..n * count]
  whole = right.whole_quads(n * lanes)
  for index in whole..count {
    var quads = [[u8(0); 4 * lanes]; n]
    for v in 0..n {
      invariant every u in 0..v { right.has_raised(index, u * lanes, quads[u]) }

      quads[v] = raised(right.gather_at_edge(index, v * lanes))
    }

    for v in 0..n { packed[n * index + v] = quads[v] }
  }

  for down in 0..height.ceil_div(tile_rows) {
    invariant right.is_packed(packed, n, if down == 0 { whole } else { 0 }, count)
    invariant strip.is_added(width, down * tile_rows, old band, band)

    // In the first block, a tile with no overhang stores its sums, and any other adds to zeros.
    row = down * tile_rows
    spec before = band
    edit out = band[row * columns + first..]
    overwrites = is_first_block
      and width == n * lanes
      and (height - row >= tile_rows or height - row == tile_rows / 2)
    spec uncleared = out
    if is_first_block and not overwrites {
      clear_tile(edit out, min(tile_rows, height - row), width, columns)
    }

    spec cleared = out

    tile = Tile {
      left,
      row,
      quads: panels.quads.chunk(row / lanes, count),
      excess: panels.excess[row / lanes],
      lane: row % lanes,
      right,
      to_pack: if row == 0 { whole } else { 0 },
      width,
      overwrites,
    }

    if height - row > tile_rows / 2 {
      multiply_tile<tile_rows, n>(tile, edit packed, edit out)
    } else {
      multiply_tile<tile_rows / 2, n>(tile, edit packed, edit out)
    }

    proof tile_adds_rows(strip, tile, height, old band, before, cleared, band)
  }

  width
}

// A tile's rows begin at `row` of the left block, which is `lane` of the panel that has these
// `quads`. It packs the first `to_pack` quads of `right`.
data Tile {
  left: Block,
  row: Size,
  quads: [Quad],
  excess: read Sums,
  lane: Size,
  right: Block,
  to_pack: Size,
  width: Size,
  overwrites: Bool,
}

// Adds m rows of n vectors to `out`, which goes from the tile's corner to the end of the band.
simd fn multiply_tile<m, n>(tile: Tile, edit packed: [RaisedQuad], edit out: [i32]) {
  require packed.size == n * tile.quads.size, tile.to_pack <= tile.quads.size
  require tile.lane <= lanes - m, (n - 1) * lanes < tile.width <= n * lanes
  proved require tile.has_panel(), 4 * tile.to_pack <= tile.right.depth
  proved require tile.width <= tile.right.stride, not tile.overwrites or tile.width == n * lanes
  proved require tile.right.is_packed(packed, n, tile.to_pack, tile.quads.size)

  claim tile.right.is_packed(packed, n, 0, tile.quads.size)
  claim tile.is_added(m, old out, out)

  Tile { excess, lane, right, to_pack, width, overwrites, .. } = tile
  var sums = [[[i32(0); lanes]; n]; m]
  for row in 0..m {
    invariant every r in 0..row {
      every v in 0..n { tile.has_sums(0, r, v, sums[r][v]) }
    }

    for v in 0..n {
      invariant every r in 0..row {
        every u in 0..n { tile.has_sums(0, r, u, sums[r][u]) }
      }

      invariant every u in 0..v { tile.has_sums(0, row, u, sums[row][u]) }

      for k in 0..lanes { sums[row][v][k] = 0 -% excess[lane + row] }
      proof starts_sums(tile, row, v, sums[row][v])
    }
  }

  // Packing mostly waits for memory, so it costs much less among the products than by itself.
  for index in 0..to_pack {
    invariant right.is_packed(packed, n, 0, index)
    invariant right.is_packed(packed, n, to_pack, tile.quads.size)
    invariant every r in 0..m {
      every v in 0..n { tile.has_sums(index, r, v, sums[r][v]) }
    }

    source = right.steps(index, 0, n * lanes)
    var quads = [[u8(0); 4 * lanes]; n]
    for v in 0..n {
      invariant every u in 0..v { right.has_raised(index, u * lanes, quads[u]) }

      quad = gather(source, right.stride, v * lanes)
      proof gathers_quad(right, index, v * lanes, source, v * lanes, quad)
      quads[v] = raised(quad)
    }

    for v in 0..n { packed[n * index + v] = quads[v] }
    add_step(tile, index, quads, edit sums)
  }

  for index in to_pack..tile.quads.size {
    invariant every r in 0..m {
      every v in 0..n { tile.has_sums(index, r, v, sums[r][v]) }
    }

    var quads = [[u8(0); 4 * lanes]; n]
    for v in 0..n { quads[v] = packed[n * index + v] }
    add_step(tile, index, quads, edit sums)
  }

  prove every r in 0..m {
    every c in 0..n * lanes { sums[r][c / lanes][c % lanes] == tile.sum(r, c) }
  } by {
    ends_sums(tile, r, c, sums[r][c / lanes])
  }

  if overwrites {
    store_tile(sums, edit out, right.stride)
  } else {
    add_tile(sums, width, edit out, right.stride)
  }
}

// Adds four steps of depth to every sum of a tile.
inline fn add_step<m, n>(
  tile: Tile,
  index: Size,
  quads: [RaisedQuad; n],
  edit sums: [[Sums; n]; m],
) {
  proved require tile.has_panel(), index < tile.quads.size, tile.lane <= lanes - m
  proved require every v in 0..n { tile.right.has_raised(index, v * lanes, quads[v]) }
  proved require every r in 0..m {
    every v in 0..n { tile.has_sums(index, r, v, sums[r][v]) }
  }

  claim every r in 0..m {
    every v in 0..n { tile.has_sums(index + 1, r, v, sums[r][v]) }
  }

  for row in 0..m {
    for v in 0..n {
      invariant every r in 0..m {
        every u in 0..n {
          tile.has_sums(
            if r < row or (r == row and u < v) { index + 1 } else { index },
            r,
            u,
            sums[r][u],
          )
        }
      }

      spec before = sums[row][v]
      left = spread(tile.quads[index], tile.lane + row)
      add_products(edit sums[row][v], quads[v], left)
      proof steps_sums(tile, index, row, v, quads[v], left, before, sums[row][v])
    }
  }
}

inline fn clear_tile(edit out: [i32], rows: Size, width: Size, columns: Size) {
  proved require 0 < width <= columns

  claim is_cleared(rows, width, columns, old out, out)

  for row in 0..rows { out[row * columns..][..width].fill(0) }
}

inline fn store_tile<m, n>(sums: [[Sums; n]; m], edit out: [i32], columns: Size) {
  proved require n * lanes <= columns

  claim is_written(sums, m, n * lanes, columns, true, old out, out)

  for row in 0..m {
    store_line(sums[row], edit out[row * columns..][..n * lanes])
  }
}

inline fn store_line<n>(sums: [Sums; n], edit line: [i32]) {
  require line.size == n * lanes

  claim every at, sum in line { sum == sums[at / lanes][at % lanes] }

  for v in 0..n {
    for k in 0..lanes { line[lanes * v + k] = sums[v][k] }
  }
}

inline fn add_tile<m, n>(sums: [[Sums; n]; m], width: Size, edit out: [i32], columns: Size) {
  require (n - 1) * lanes < width <= n * lanes
  proved require width <= columns

  claim is_written(sums, m, width, columns, false, old out, out)

  if (m - 1) * columns + n * lanes <= out.size {
    for row in 0..m {
      add_line(sums[row], width, edit out[row * columns..][..n * lanes])
    }
  } else {
    // This copy is indexed by variables, which would keep `sums` out of the registers.
    var lines = [[i32(0); n * lanes]; m]
    for row in 0..m {
      invariant every r in 0..row {
        every c in 0..n * lanes { lines[r][c] == sums[r][c / lanes][c % lanes] }
      }

      store_line(sums[row], edit lines[row])
    }

    rows = min(m, out.size.ceil_div(columns))
    for row in 0..rows {
      invariant is_written(sums, row, width, columns, false, old out, out)

      add_short_line(lines[row][..width], edit out[row * columns..][..width])
    }
  }
}

// Lanes that hang over the last column add 0 to the start of the next row.
inline fn add_line<n>(sums: [Sums; n], width: Size, edit line: [i32]) {
  require line.size == n * lanes, (n - 1) * lanes < width <= n * lanes

  claim every at, sum in line {
    sum
      == if at < width {
        wrapped(Int((old line)[at]) + sums[at / lanes][at % lanes])
      } else {
        Int((old line)[at])
      }
  }

  last_width = i32(width - (n - 1) * lanes)
  for v in 0..n {
    for k in 0..lanes {
      sum = if v < n - 1 or i32(k) < last_width { sums[v][k] } else { 0 }
      line[lanes * v + k] = line[lanes * v + k] +% sum
    }
  }
}

inline fn add_short_line(sums: [i32], edit line: [i32]) {
  require line.size == sums.size

  claim every at, sum in line { sum == wrapped(Int((old line)[at]) + sums[at]) }

  for k, edit sum in line { sum = sum +% sums[k] }
}

// Returns how many quads have all four steps, and `span` bytes to read in each.
fn Block.whole_quads(self, span: Size) -> Size {
  claim 4 * result <= @depth

  if @bytes.size < span { 0 } else { min(@depth, (@bytes.size - span) / @stride + 1) / 4 }
}

// Returns the bytes that hold a whole quad's steps, for `span` rows or columns from `first`.
inline fn Block.steps(self, index: Size, first: Size, span: Size) -> [i8] {
  @bytes[4 * index * @stride + first..][..3 * @stride + span]
}

// Past the last row or column this reads on into the next step. Those lanes' sums aren't kept.
inline fn gather(steps: [i8], stride: Size, first: Size) -> Quad {
  claim is_gathered(steps, stride, first, result)

  var lines = [i8(0); 4 * lanes], quad = [i8(0); 4 * lanes]
  for t in 0..4 {
    for k in 0..lanes { lines[lanes * t + k] = steps[first + t * stride + k] }
  }

  for k in 0..4 * lanes { quad[k] = lines[lanes * (k % 4) + k / 4] }
  quad
}

// The same, with zeros past the block's depth and the operand's end.
fn Block.gather_at_edge(self, index: Size, first: Size) -> Quad {
  claim @has_quad(index, first, result)

  var quad = [i8(0); 4 * lanes]
  for t in 0..min(4, @depth - 4 * index) {
    for k, byte in @bytes[(4 * index + t) * @stride + first..].first_items(lanes) {
      quad[4 * k + t] = byte
    }
  }

  quad
}

// Adds 128 to each byte.
inline fn raised(quad: Quad) -> RaisedQuad {
  claim every at in 0..4 * lanes { result[at] == Int(quad[at]) + 128 }

  var out = [u8(0); 4 * lanes]
  for k in 0..4 * lanes { out[k] = u8.wrap(quad[k]) ^ 128 }
  out
}

// Copies one lane's four bytes to every lane.
inline fn spread(quad: Quad, lane: Size) -> Quad {
  claim every at in 0..4 * lanes { quad.get(4 * lane + at % 4) == result[at] }

  var out = [i8(0); 4 * lanes]
  for k in 0..4 * lanes { out[k] = quad[4 * lane + k % 4] }
  out
}

// This is one instruction, which a guard would break up. No sum in this file really wraps, as
// `multiply` claims. One block's are under 2^25 even with the excess, and the port's limit keeps
// their total within 2^30.
inline fn add_products(edit sums: Sums, a: RaisedQuad, b: Quad) {
  claim are_products_added(a, b, old sums, sums)

  for k in 0..lanes {
    sums[k] = sums[k] +% (
      i32(a[4 * k]) * i32(b[4 * k]) + i32(a[4 * k + 1]) * i32(b[4 * k + 1])
        + i32(a[4 * k + 2]) * i32(b[4 * k + 2]) + i32(a[4 * k + 3]) * i32(b[4 * k + 3])
    )
  }
}
