part of kernel

spec fn wrapped(n: Int) -> Int { (n + (1 << 31)).floor_mod(1 << 32) - (1 << 31) }

// The byte for a step of one row or column, or 0 if there's none.
spec fn Block.byte(self, step: Int, line: Int) -> Int {
  claim -128 <= result <= 127

  if step < @depth { @bytes.get(step * @stride + line) else 0 } else { 0 }
}

spec fn Block.quads(self) -> Int { @depth.ceil_div(4) }

// The sum of a line's first `count` bytes.
spec fn Block.total(self, line: Int, count: Int) -> Int {
  decreases max(count, 0)
  claim result.abs() <= 128 * max(count, 0)

  if count <= 0 { 0 } else { @total(line, count - 1) + @byte(count - 1, line) }
}

// The sum of the products of two lines' first `count` bytes.
spec fn dot(left: Block, right: Block, i: Int, j: Int, count: Int) -> Int {
  decreases max(count, 0)
  claim result.abs() <= 128 * 128 * max(count, 0)

  if count <= 0 { return 0 }
  dot(left, right, i, j, count - 1) + left.byte(count - 1, i) * right.byte(count - 1, j)
}

// Packing

spec fn Block.has_quad(self, index: Int, first: Int, quad: Quad) -> Bool {
  every at in 0..4 * lanes { quad[at] == @byte(4 * index + at % 4, first + at / 4) }
}

spec fn Block.has_raised(self, index: Int, first: Int, quad: RaisedQuad) -> Bool {
  every at in 0..4 * lanes { quad[at] == @byte(4 * index + at % 4, first + at / 4) + 128 }
}

// Says that `packed` has these quads of the block, each n vectors wide.
spec fn Block.is_packed(self, packed: [RaisedQuad], n: Int, from: Int, to: Int) -> Bool {
  every index in from..to {
    every v in 0..n {
      packed.get(n * index + v) is some(quad) and @has_raised(index, v * lanes, quad)
    }
  }
}

spec fn is_gathered(steps: [i8], stride: Int, first: Int, quad: Quad) -> Bool {
  every k in 0..lanes {
    every t in 0..4 { steps.get(first + t * stride + k) == quad[4 * k + t] }
  }
}

proof fn gathers_quad(block: Block, index: Int, first: Int, steps: [i8], offset: Int, quad: Quad) {
  spec start = 4 * index * block.stride + first - offset

  require index >= 0, 4 * index + 4 <= block.depth, is_gathered(steps, block.stride, offset, quad)
  require 0 <= start,
    start + steps.size <= block.bytes.size,
    steps == block.bytes[start..start + steps.size]

  claim block.has_quad(index, first, quad)

  prove every at in 0..4 * lanes { quad[at] == block.byte(4 * index + at % 4, first + at / 4) } by {
    (k, t) = (at / 4, at % 4)
    prove steps.get(offset + t * block.stride + k) == quad[4 * k + t]
  }
}

spec fn has_excess(block: Block, first: Int, quads: Int, excess: Sums) -> Bool {
  every k in 0..lanes { excess[k] == 128 * block.total(first + k, 4 * quads) }
}

// Says that a panel has its first `count` quads.
spec fn Panels.has(self, block: Block, panel: Int, count: Int) -> Bool {
  @excess.get(panel) is some(excess)
    and has_excess(block, panel * lanes, count, excess)
    and every index in 0..count {
      @quads.get(panel * block.quads() + index) is some(quad)
        and block.has_quad(index, panel * lanes, quad)
    }
}

// Says that every panel has `count` quads, and those before `next` have one more.
spec fn Panels.are_packed(self, block: Block, count: Int, next: Int) -> Bool {
  every panel in 0..@excess.size {
    @has(block, panel, if panel < next { count + 1 } else { count })
  }
}

spec fn Panels.are_of(self, block: Block) -> Bool { @are_packed(block, block.quads(), 0) }

spec fn products(a: RaisedQuad, b: Quad, k: Int) -> Int {
  require 0 <= k < lanes

  Int(a[4 * k]) * b[4 * k]
    + Int(a[4 * k + 1]) * b[4 * k + 1]
    + Int(a[4 * k + 2]) * b[4 * k + 2]
    + Int(a[4 * k + 3]) * b[4 * k + 3]
}

spec fn are_products_added(a: RaisedQuad, b: Quad, before: Sums, after: Sums) -> Bool {
  every k in 0..lanes { after[k] == wrapped(before[k] + products(a, b, k)) }
}

proof fn packs_quad(
  block: Block,
  index: Int,
  panel: Int,
  quad: Quad,
  before: Panels,
  after: Panels,
) {
  spec at = panel * block.quads() + index

  require 0 <= index < block.quads() <= block_depth / 4,
    0 <= panel < before.excess.size,
    0 <= at < before.quads.size
  require before.are_packed(block, index, panel), block.has_quad(index, panel * lanes, quad)
  require after.quads == before.quads.with_item_at(at, quad),
    after.excess.size == before.excess.size
  require every other, excess in after.excess { other == panel or excess == before.excess[other] }
  require are_products_added([128; 4 * lanes], quad, before.excess[panel], after.excess[panel])

  claim after.are_packed(block, index, panel + 1)

  prove every k in 0..lanes {
    after.excess[panel][k] == 128 * block.total(panel * lanes + k, 4 * (index + 1))
  } by {
    reads_lane(block, index, panel * lanes, quad, k)
  }
}

proof fn reads_lane(block: Block, index: Int, first: Int, quad: Quad, k: Int) {
  require index >= 0, 0 <= k < lanes, block.has_quad(index, first, quad)
  claim quad[4 * k] == block.byte(4 * index, first + k)
    and quad[4 * k + 1] == block.byte(4 * index + 1, first + k)
    and quad[4 * k + 2] == block.byte(4 * index + 2, first + k)
    and quad[4 * k + 3] == block.byte(4 * index + 3, first + k)
  claim block.total(first + k, 4 * (index + 1))
    == block.total(first + k, 4 * index)
      + quad[4 * k]
      + quad[4 * k + 1]
      + quad[4 * k + 2]
      + quad[4 * k + 3]
}

// A tile

spec fn Tile.has_panel(self) -> Bool {
  opaque
  @quads.size == @left.quads()
    and @left.depth <= block_depth
    and has_excess(@left, @row - @lane, @quads.size, @excess)
    and every index, quad in @quads { @left.has_quad(index, @row - @lane, quad) }
}

spec fn Tile.sum(self, row: Int, column: Int) -> Int {
  dot(@left, @right, @row + row, column, 4 * @left.quads())
}

// Says what one vector of sums holds after `count` quads. The excess was taken off at the start,
// and it comes back as the steps go by.
spec fn Tile.has_sums(self, count: Int, row: Int, v: Int, sums: Sums) -> Bool {
  opaque
  to_come = @left.total(@row + row, 4 * @quads.size) - @left.total(@row + row, 4 * count)
  every k in 0..lanes {
    sums[k] == dot(@left, @right, @row + row, v * lanes + k, 4 * count) - 128 * to_come
  }
}

proof fn starts_sums(tile: Tile, row: Int, v: Int, sums: Sums) {
  require tile.has_panel(), 0 <= row < lanes - tile.lane
  require every k in 0..lanes { sums[k] == 0 -% tile.excess[tile.lane + row] }
  claim tile.has_sums(0, row, v, sums)
}

proof fn steps_sums(
  tile: Tile,
  index: Int,
  row: Int,
  v: Int,
  right: RaisedQuad,
  left: Quad,
  before: Sums,
  after: Sums,
) {
  spec lane = tile.lane + row

  require tile.has_panel(), 0 <= index < tile.quads.size, 0 <= row < lanes - tile.lane
  require tile.right.has_raised(index, v * lanes, right), tile.has_sums(index, row, v, before)
  require every at in 0..4 * lanes { tile.quads[index].get(4 * lane + at % 4) == left[at] }
  require are_products_added(right, left, before, after)

  claim tile.has_sums(index + 1, row, v, after)

  i = tile.row + row
  to_come = tile.left.total(i, 4 * tile.quads.size) - tile.left.total(i, 4 * (index + 1))
  prove every k in 0..lanes {
    after[k] == dot(tile.left, tile.right, i, v * lanes + k, 4 * (index + 1)) - 128 * to_come
  } by {
    prove every t in 0..4 { left[4 * k + t] == tile.left.byte(4 * index + t, i) }

    steps_dot(tile.left, tile.right, i, v * lanes + k, index, right, left, k)
  }
}

proof fn steps_dot(
  left: Block,
  right: Block,
  i: Int,
  j: Int,
  index: Int,
  a: RaisedQuad,
  b: Quad,
  k: Int,
) {
  require index >= 0, 0 <= k < lanes
  require every t in 0..4 {
    b[4 * k + t] == left.byte(4 * index + t, i)
      and a[4 * k + t] == right.byte(4 * index + t, j) + 128
  }

  claim dot(left, right, i, j, 4 * (index + 1)) + 128 * left.total(i, 4 * (index + 1))
    == dot(left, right, i, j, 4 * index) + 128 * left.total(i, 4 * index) + products(a, b, k)

  unfold dot(left, right, i, j, 4 * (index + 1)) 4
  unfold left.total(i, 4 * (index + 1)) 4
}

proof fn ends_sums(tile: Tile, row: Int, column: Int, sums: Sums) {
  require tile.has_panel(), column >= 0, tile.has_sums(tile.quads.size, row, column / lanes, sums)
  claim sums[column % lanes] == tile.sum(row, column)
}

// Writing the sums

spec fn is_in_tile(at: Int, rows: Int, width: Int, columns: Int) -> Bool {
  columns > 0 and at / columns < rows and at % columns < width
}

spec fn is_cleared(rows: Int, width: Int, columns: Int, before: [i32], after: [i32]) -> Bool {
  before.size == after.size and every at, sum in after {
    sum == if is_in_tile(at, rows, width, columns) { 0 } else { before[at] }
  }
}

spec fn sum_at<m, n>(sums: [[Sums; n]; m], row: Int, column: Int) -> Int {
  if 0 <= row < m and 0 <= column < n * lanes {
    sums[row][column / lanes][column % lanes]
  } else {
    0
  }
}

spec fn is_written<m, n>(
  sums: [[Sums; n]; m],
  rows: Int,
  width: Int,
  columns: Int,
  overwrites: Bool,
  before: [i32],
  after: [i32],
) -> Bool {
  before.size == after.size and every at, sum in after {
    if is_in_tile(at, rows, width, columns) {
      sum == added(before[at], overwrites, sum_at(sums, at / columns, at % columns))
    } else {
      sum == before[at]
    }
  }
}

spec fn added(before: Int, overwrites: Bool, more: Int) -> Int {
  wrapped(if overwrites { more } else { before + more })
}

spec fn Tile.is_added(self, rows: Int, before: [i32], after: [i32]) -> Bool {
  columns = @right.stride
  before.size == after.size and every at, sum in after {
    if is_in_tile(at, rows, @width, columns) {
      sum == added(before[at], @overwrites, @sum(at / columns, at % columns))
    } else {
      sum == before[at]
    }
  }
}

// Says that a block's products have been added to a strip's first rows, and nothing else has
// changed.
spec fn Strip.is_added(self, width: Int, rows: Int, before: [i32], after: [i32]) -> Bool {
  columns = max(@right.stride, 1)
  before.size == after.size and every at, sum in after {
    (i, j) = (at / columns, at % columns - @first)
    if i < rows and 0 <= j < width {
      sum == added(before[at], @is_first_block, dot(@left, @right, i, j, 4 * @left.quads()))
    } else {
      sum == before[at]
    }
  }
}

proof fn tile_adds_rows(
  strip: Strip,
  tile: Tile,
  height: Int,
  start: [i32],
  before: [i32],
  cleared: [i32],
  after: [i32],
) {
  spec columns = strip.right.stride
  spec corner = tile.row * columns + strip.first
  spec rows = if height - tile.row > tile_rows / 2 { tile_rows } else { tile_rows / 2 }

  require tile.left == strip.left,
    tile.right == strip.right,
    0 < tile.width <= columns - strip.first
  require before.size == height * columns, after.size == before.size, corner <= before.size
  require strip.is_added(tile.width, tile.row, start, before), after[..corner] == before[..corner]
  require strip.is_first_block or not tile.overwrites
  require if strip.is_first_block and not tile.overwrites {
    is_cleared(min(tile_rows, height - tile.row), tile.width, columns, before[corner..], cleared)
  } else {
    cleared == before[corner..]
  }

  require tile.is_added(rows, cleared, after[corner..])

  claim strip.is_added(tile.width, tile.row + tile_rows, start, after)

  prove every at, sum in after {
    (i, j) = (at / columns, at % columns - strip.first)
    if tile.row <= i < tile.row + tile_rows and 0 <= j < tile.width {
      sum == added(
        before[at],
        strip.is_first_block,
        dot(strip.left, strip.right, i, j, 4 * strip.left.quads()),
      )
    } else {
      sum == before[at]
    }
  }
}

// A band

// Says that the sums before column `first` have `ahead` terms, and the rest have `behind`. With
// none, a sum hasn't been written yet.
spec fn has_sums(
  shape: Shape,
  left: [i8],
  right: [i8],
  top: Int,
  band: [i32],
  first: Int,
  ahead: Int,
  behind: Int,
) -> Bool {
  columns = max(shape.columns, 1)
  every at, sum in band {
    count = if at % columns < first { ahead } else { behind }
    count == 0 or sum == shape.sum(left, right, top + at / columns, at % columns, count)
  }
}

spec fn is_cut_from(
  strip: Strip,
  shape: Shape,
  left: [i8],
  right: [i8],
  top: Int,
  step: Int,
) -> Bool {
  (left_start, right_start) = (step * shape.rows + top, step * shape.columns + strip.first)
  step >= 0
    and 0 <= left_start <= left.size
    and 0 <= right_start <= right.size
    and strip.left.bytes == left[left_start..]
    and strip.right.bytes == right[right_start..]
    and strip.left.stride == shape.rows
    and strip.right.stride == shape.columns
    and strip.left.depth == strip.right.depth
}

proof fn dot_adds_terms(
  shape: Shape,
  left: [i8],
  right: [i8],
  top: Int,
  step: Int,
  strip: Strip,
  i: Int,
  j: Int,
  count: Int,
) {
  require is_cut_from(strip, shape, left, right, top, step), i >= 0, j >= 0, count >= 0
  decreases count
  claim shape.sum(left, right, top + i, strip.first + j, step + min(count, strip.left.depth))
    == shape.sum(left, right, top + i, strip.first + j, step)
      + dot(strip.left, strip.right, i, j, count)

  if count == 0 { return }
  t = count - 1
  dot_adds_terms(shape, left, right, top, step, strip, i, j, t)
}

proof fn strip_adds_block(
  shape: Shape,
  left: [i8],
  right: [i8],
  top: Int,
  step: Int,
  strip: Strip,
  width: Int,
  before: [i32],
  after: [i32],
) {
  spec end = step + strip.left.depth

  require is_cut_from(strip, shape, left, right, top, step), strip.is_first_block == (step == 0)
  require end <= max_depth, shape.columns > 0, width >= 0, before.size % shape.columns == 0
  require has_sums(shape, left, right, top, before, strip.first, end, step)
  require strip.is_added(width, before.size / shape.columns, before, after)

  claim has_sums(shape, left, right, top, after, strip.first + width, end, step)

  prove every at, sum in after {
    if 0 <= at % shape.columns - strip.first < width {
      sum == shape.sum(left, right, top + at / shape.columns, at % shape.columns, end)
    }
  } by {
    (i, j) = (at / shape.columns, at % shape.columns - strip.first)
    prove i < before.size / shape.columns
    dot_adds_terms(shape, left, right, top, step, strip, i, j, 4 * strip.left.quads())
  }
}
