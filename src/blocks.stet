// Summarizes a square of terrain by its moments, so that it can be summed as one block. Every
// length here is in cells, heights included.
import ./tiling { Lane, lanes }

// One number for each part of a tile.
pub type Row = [F32; lanes]

pub const lane_columns: Row = [0, 1, 2, 3, 0, 1, 2, 3, 0, 1, 2, 3, 0, 1, 2, 3]
pub const lane_rows: Row = [0, 0, 0, 0, 1, 1, 1, 1, 2, 2, 2, 2, 3, 3, 3, 3]

// The moments are means over the block's known ground, of products of the distances from its
// center (x and y) and from its mean height (h). So `xhh` is the mean of x * h * h. Gaps, and what
// lies beyond the grid, have no part in them.
pub data Block<T> {
  area: T,
  x: T,  // the center, from the block's northwest corner
  y: T,
  height: T,
  radius: T,  // no ground is farther than this from the center
  relief: T,  // or from the mean height
  xx: T,
  xy: T,
  yy: T,
  xh: T,
  yh: T,
  hh: T,
  xhh: T,
  yhh: T,
  hhh: T,
  hhhh: T,
}

// The 16 parts of a tile, laid out so that each field loads as one vector.
pub type Blocks = Block<Row>

pub fn filled<T: Plain>(zero: T) -> Block<T> {
  Block {
    area: zero,
    x: zero,
    y: zero,
    height: zero,
    radius: zero,
    relief: zero,
    xx: zero,
    xy: zero,
    yy: zero,
    xh: zero,
    yh: zero,
    hh: zero,
    xhh: zero,
    yhh: zero,
    hhh: zero,
    hhhh: zero,
  }
}

pub inline fn part(tile: Blocks, k: Lane) -> Block<F32> {
  Block {
    area: tile.area[k],
    x: tile.x[k],
    y: tile.y[k],
    height: tile.height[k],
    radius: tile.radius[k],
    relief: tile.relief[k],
    xx: tile.xx[k],
    xy: tile.xy[k],
    yy: tile.yy[k],
    xh: tile.xh[k],
    yh: tile.yh[k],
    hh: tile.hh[k],
    xhh: tile.xhh[k],
    yhh: tile.yhh[k],
    hhh: tile.hhh[k],
    hhhh: tile.hhhh[k],
  }
}

pub fn set_part(edit tile: Blocks, k: Lane, block: Block<F32>) {
  (tile.area[k], tile.x[k], tile.y[k]) = (block.area, block.x, block.y)
  (tile.height[k], tile.radius[k], tile.relief[k]) = (block.height, block.radius, block.relief)
  (tile.xx[k], tile.xy[k], tile.yy[k]) = (block.xx, block.xy, block.yy)
  (tile.xh[k], tile.yh[k], tile.hh[k]) = (block.xh, block.yh, block.hh)
  (tile.xhh[k], tile.yhh[k]) = (block.xhh, block.yhh)
  (tile.hhh[k], tile.hhhh[k]) = (block.hhh, block.hhhh)
}

// Summarizes a tile of cells, in which a gap is a NaN.
pub fn merge_cells(heights: Row) -> Block<F32> {
  merge(1.0, k => {
    nothing = filled(F32(0))
    if heights[k].is_nan() { return nothing }
    Block {
      ..nothing,
      area: 1.0,
      x: 0.5,
      y: 0.5,
      height: heights[k],
      xx: 1.0 / 12.0,
      yy: 1.0 / 12.0,
    }
  })
}

// Summarizes a tile of blocks that are each `side` cells wide.
pub fn merge_blocks(tile: Blocks, side: F32) -> Block<F32> { merge(side, k => part(tile, k)) }

fn merge(side: F32, part_at: fn(Lane) -> Block<F32>) -> Block<F32> {
  var whole = centered(side, part_at)
  for k in 0..lanes {
    piece = part_at(k)
    if piece.area == 0.0 { continue }

    // Each moment moves from the part's center to the whole's, by the binomial theorem.
    x = lane_columns[k] * side + piece.x - whole.x
    y = lane_rows[k] * side + piece.y - whole.y
    h = piece.height - whole.height
    weight = piece.area / whole.area
    hh = piece.hh + h * h

    whole.relief = max(whole.relief, h.abs() + piece.relief)
    whole.xx += weight * (piece.xx + x * x)
    whole.xy += weight * (piece.xy + x * y)
    whole.yy += weight * (piece.yy + y * y)
    whole.xh += weight * (piece.xh + x * h)
    whole.yh += weight * (piece.yh + y * h)
    whole.hh += weight * hh
    whole.xhh += weight * (piece.xhh + 2.0 * h * piece.xh + x * hh)
    whole.yhh += weight * (piece.yhh + 2.0 * h * piece.yh + y * hh)
    whole.hhh += weight * (piece.hhh + h * (3.0 * piece.hh + h * h))
    whole.hhhh += weight * (piece.hhhh + h * (4.0 * piece.hhh + h * (6.0 * piece.hh + h * h)))
  }

  whole
}

// The whole's area, center and radius. The sums are in F64, so level ground keeps its exact height.
fn centered(side: F32, part_at: fn(Lane) -> Block<F32>) -> Block<F32> {
  var area = 0.0, x_sum = 0.0, y_sum = 0.0, height_sum = 0.0
  for k in 0..lanes {
    piece = part_at(k)
    area += F64(piece.area)
    x_sum += F64(piece.area) * F64(lane_columns[k] * side + piece.x)
    y_sum += F64(piece.area) * F64(lane_rows[k] * side + piece.y)
    height_sum += F64(piece.area) * F64(piece.height)
  }

  nothing = filled(F32(0))
  if area == 0.0 { return nothing }

  (x, y) = (F32(x_sum / area), F32(y_sum / area))
  (across, down) = (max(x, 4.0 * side - x), max(y, 4.0 * side - y))
  radius = (across * across + down * down).sqrt()
  Block { ..nothing, area: F32(area), x, y, height: F32(height_sum / area), radius }
}
