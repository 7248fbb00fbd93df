// Summarizes the terrain by its moments, so that many cells can be summed as one *block*.
// A *tile* is 4 x 4 blocks, one in each lane, and each quarter of it is a tile of blocks that are
// half as wide.
//
// Lengths are in the block's own side, and x and y are from its center. m is 1 on known ground, and
// 0 on a gap or beyond the grid. h is the ground's height above the block's mean, and g is h^2 less
// its mean. Both are 0 where m is.
import masks
import ./area { Area, area_side }
import ./rows { Lane, Row, lanes, larger, zeros }

// The centers of a tile's blocks, from its northwest corner. A quarter has four lanes in a row.
pub const block_columns: Row = [
  0.5, 1.5, 0.5, 1.5, 2.5, 3.5, 2.5, 3.5, 0.5, 1.5, 0.5, 1.5, 2.5, 3.5, 2.5, 3.5,
]

pub const block_rows: Row = [
  0.5, 0.5, 1.5, 1.5, 0.5, 0.5, 1.5, 1.5, 2.5, 2.5, 3.5, 3.5, 2.5, 2.5, 3.5, 3.5,
]

// How something is spread over a block: the means of its products with x, y, x^2 - 1/12, 2xy and
// y^2 - 1/12, which are orthogonal.
pub data Spread<T> { x: T, y: T, xx: T, xy: T, yy: T }

pub data Block<T> {
  known: T,        // the mean of m
  height: T,       // the mean over the known ground, in meters
  hh: T,           // the mean of h^2 over the known ground
  hg: T,           // the mean of h g
  gg: T,           // the mean of g^2
  relief: T,       // the largest |h|
  bulk: T,         // the square root of the mean of h^4
  h_roughness: T,  // see `roughness`
  g_roughness: T,
  h: Spread<T>,
  g: Spread<T>,
  m: Spread<T>,
}

pub type Tile = Block<Row>

const no_spread = Spread { x: zeros, y: zeros, xx: zeros, xy: zeros, yy: zeros }

pub const empty_tile: Tile = Block {
  known: zeros,
  height: zeros,
  hh: zeros,
  hg: zeros,
  gg: zeros,
  relief: zeros,
  bulk: zeros,
  h_roughness: zeros,
  g_roughness: zeros,
  h: no_spread,
  g: no_spread,
  m: no_spread,
}

pub inline fn column_of(k: Int) -> Int { k % 2 + k / 4 % 2 * 2 }
pub inline fn row_of(k: Int) -> Int { k / 2 % 2 + k / 8 * 2 }

// The lane of the block in a column and a row of its tile.
pub spec fn lane_at(column: Int, row: Int) -> Int {
  column % 2 + row % 2 * 2 + column / 2 * 4 + row / 2 * 8
}

// The walks pass over a block that has none.
pub spec fn has_ground(tile: Tile, k: Int) -> Bool { 0 <= k < lanes and tile.known[k] > 0.0 }

pub spec fn is_blank(tile: Tile) -> Bool {
  every k in 0..lanes { tile.known[k] == 0.0 }
}

pub spec fn has_shares(tile: Tile) -> Bool {
  every k in 0..lanes { tile.known[k] >= 0.0 }
}

pub inline fn block_at(tile: Tile, k: Lane) -> Block<F32> {
  Block {
    known: tile.known[k],
    height: tile.height[k],
    hh: tile.hh[k],
    hg: tile.hg[k],
    gg: tile.gg[k],
    relief: tile.relief[k],
    bulk: tile.bulk[k],
    h_roughness: tile.h_roughness[k],
    g_roughness: tile.g_roughness[k],
    h: spread_at(tile.h, k),
    g: spread_at(tile.g, k),
    m: spread_at(tile.m, k),
  }
}

inline fn spread_at(all: Spread<Row>, k: Lane) -> Spread<F32> {
  Spread { x: all.x[k], y: all.y[k], xx: all.xx[k], xy: all.xy[k], yy: all.yy[k] }
}

inline fn set_spread(edit all: Spread<Row>, k: Lane, one: Spread<F32>) {
  (all.x[k], all.y[k], all.xx[k], all.xy[k], all.yy[k]) = (one.x, one.y, one.xx, one.xy, one.yy)
}

// Fills in the fields that follow from the others.
simd fn finish(edit tile: Tile) {
  claim identical(tile.known, old tile.known)

  for k in 0..lanes {
    squares = tile.known[k] * tile.hh[k]
    tile.bulk[k] = squares.mul_add(tile.hh[k], tile.gg[k]).sqrt()
    tile.h_roughness[k] = roughness(squares, spread_at(tile.h, k))
    tile.g_roughness[k] = roughness(tile.gg[k], spread_at(tile.g, k))
  }
}

// How much of something the series in series.stet can miss, given its mean square. What its spread
// doesn't describe counts in full, and its quadratic and linear parts count for less.
inline fn roughness(mean_square: F32, spread: Spread<F32>) -> F32 {
  linear = 12.0 * spread.x.mul_add(spread.x, spread.y * spread.y)
  quadratic =
    spread.xx.mul_add(spread.xx, spread.yy * spread.yy).mul_add(180.0, 36.0 * spread.xy * spread.xy)
  rest = larger(mean_square - linear - quadratic, 0.0)
  quadratic.sqrt().mul_add(0.5, linear.sqrt().mul_add(0.16, rest.sqrt()))
}

// Summarizes the 16 x 16 cells that start at `left` and `top` in an area, as blocks of 4 x 4.
// Returns whether any of them is unknown.
pub simd fn of_cells(area: Area, left: Size, top: Size, cell_size: F32, edit tile: Tile) -> Bool {
  require left <= area_side - 16, top <= area_side - 16

  // No cell's ground is lost from its block.
  claim has_shares(tile)
  claim every x in 0..16 {
    every y in 0..16 {
      if not area.cells[(top + y) * area_side + left + x].is_nan() {
        has_ground(tile, lane_at(x / 4, y / 4))
      }
    }
  }

  claim result or every x in 0..16 {
    every y in 0..16 { not area.cells[(top + y) * area_side + left + x].is_nan() }
  }

  window = area.cells[top * area_side + left..(top + 15) * area_side + left + 16]
  var lines = [[F32(0); lanes]; 16], cells = [[F32(0); lanes]; 16], sums = [F32(0); lanes]
  for j in 0..16 {
    for k in 0..lanes { lines[j][k] = window[j * area_side + k] }
  }

  for j in 0..16 {
    for k in 0..lanes {
      cells[j][k] = lines[row_of(k) * 4 + j / 4][column_of(k) * 4 + j % 4]
    }
  }

  prove every x in 0..16 {
    every y in 0..16 {
      identical(
        cells[y % 4 * 4 + x % 4][lane_at(x / 4, y / 4)],
        area.cells[(top + y) * area_side + left + x],
      )
    }
  }

  // A sum by halves is exact on level ground.
  for k in 0..lanes { sums[k] = sum_of_cells(cells, k) }

  has_gaps = masks.bitmask_x16(k => sums[k].is_nan()) != 0
  if not has_gaps {
    for k in 0..lanes { (tile.known[k], tile.height[k]) = (1.0, sums[k] / 16.0) }
    tile.m = no_spread
    add_moments(cells, 0.25 / cell_size, false, edit tile)
  } else {
    for k in 0..lanes {
      invariant every i in 0..k {
        every j in 0..16 { cells[j][i].is_nan() or has_ground(tile, i) }
      }

      known = share_known(cells, k)
      highest = max16(j => if cells[j][k].is_nan() { F32.min_value() } else { cells[j][k] })
      below = sum16(j => if cells[j][k].is_nan() { 0.0 } else { cells[j][k] - highest })
      tile.known[k] = known
      tile.height[k] = if known > 0.0 { highest + below / (16.0 * known) } else { 0.0 }
      set_spread(edit tile.m, k, spread_of(j => is_known(cells[j][k])))
    }

    add_moments(cells, 0.25 / cell_size, true, edit tile)
  }

  finish(edit tile)
  has_gaps
}

inline fn sum_of_cells(cells: [Row; 16], k: Lane) -> F32 {
  claim every j in 0..16 { result.is_nan() or not cells[j][k].is_nan() }

  sum16(j => cells[j][k])
}

inline fn is_known(height: F32) -> F32 {
  if height.is_nan() { 0.0 } else { 1.0 }
}

inline fn share_known(cells: [Row; 16], k: Lane) -> F32 {
  claim result >= 0.0, every j in 0..16 { cells[j][k].is_nan() or result > 0.0 }

  (a, b, c, d) = (
    count_four(cells, 0, k),
    count_four(cells, 4, k),
    count_four(cells, 8, k),
    count_four(cells, 12, k),
  )
  proof share_is_positive(a, b, c, d)
  (a + b + (c + d)) / 16.0
}

proof fn share_is_positive(a: F32, b: F32, c: F32, d: F32) {
  require 0.0 <= a <= 4.1, 0.0 <= b <= 4.1, 0.0 <= c <= 4.1, 0.0 <= d <= 4.1

  spec share = (a + b + (c + d)) / 16.0
  claim share >= 0.0
  claim if a >= 0.9 { share >= 0.01 }, if b >= 0.9 { share >= 0.01 }
  claim if c >= 0.9 { share >= 0.01 }, if d >= 0.9 { share >= 0.01 }
}

inline fn count_four(cells: [Row; 16], first: Size, k: Lane) -> F32 {
  require first <= 12
  claim 0.0 <= result <= 4.1, every j in first..first + 4 { cells[j][k].is_nan() or result >= 0.9 }

  sum4(j => is_known(cells[first + j][k]))
}

inline fn add_moments(cells: [Row; 16], per_meter: F32, has_gaps: Bool, edit tile: Tile) {
  claim identical(tile.known, old tile.known)

  var h = [[F32(0); lanes]; 16], g = [[F32(0); lanes]; 16]
  for j in 0..16 {
    for k in 0..lanes {
      h[j][k] = if has_gaps & cells[j][k].is_nan() {
        0.0
      } else {
        (cells[j][k] - tile.height[k]) * per_meter
      }
    }
  }

  for k in 0..lanes {
    squares = dot16(j => (h[j][k], h[j][k])) / 16.0
    tile.hh[k] = if has_gaps { squares / larger(tile.known[k], 1.0 / 16.0) } else { squares }
    tile.relief[k] = max16(j => h[j][k].abs())
    set_spread(edit tile.h, k, spread_of(j => h[j][k]))
  }

  for j in 0..16 {
    for k in 0..lanes {
      g[j][k] = if has_gaps & cells[j][k].is_nan() {
        0.0
      } else {
        h[j][k].mul_add(h[j][k], -tile.hh[k])
      }
    }
  }

  for k in 0..lanes {
    tile.hg[k] = dot16(j => (h[j][k], g[j][k])) / 16.0
    tile.gg[k] = dot16(j => (g[j][k], g[j][k])) / 16.0
    set_spread(edit tile.g, k, spread_of(j => g[j][k]))
  }
}

// Of 4 x 4 cells, line by line. Over them x is -3/8, -1/8, 1/8 and 3/8, and x^2 - 1/12 is +-1/16.
inline fn spread_of(cell: fn(Int) -> F32) -> Spread<F32> {
  (a, b) = (line_sums(j => cell(j)), line_sums(j => cell(4 + j)))
  (c, d) = (line_sums(j => cell(8 + j)), line_sums(j => cell(12 + j)))
  Spread {
    x: (a.slope + b.slope + (c.slope + d.slope)) / 128.0,
    y: (d.sum - a.sum).mul_add(3.0, c.sum - b.sum) / 128.0,
    xx: (a.bend + b.bend + (c.bend + d.bend)) / 256.0,
    xy: (d.slope - a.slope).mul_add(3.0, c.slope - b.slope) / 512.0,
    yy: (a.sum + d.sum - (b.sum + c.sum)) / 256.0,
  }
}

data LineSums { sum: F32, slope: F32, bend: F32 }

inline fn line_sums(cell: fn(Int) -> F32) -> LineSums {
  (outer, inner) = (cell(0) + cell(3), cell(1) + cell(2))
  slope = (cell(3) - cell(0)).mul_add(3.0, cell(2) - cell(1))
  LineSums { sum: outer + inner, slope, bend: outer - inner }
}

// Summarizes four tiles as one. They're its northwest, northeast, southwest and southeast quarters,
// and `side` is the width of their blocks in meters.
pub simd fn of_quarters(quarters: [Tile], side: F32, edit tile: Tile) {
  require quarters.size == 4
  proved require every quarter in quarters { has_shares(quarter) }

  // No part's ground is lost from its block.
  claim has_shares(tile)
  claim every k in 0..lanes {
    every j in 0..4 {
      if has_ground(quarters[k / 4], k % 4 * 4 + j) { has_ground(tile, k) }
    }
  }

  // A block's four parts each get a tile, in which they're in the block's own lane.
  var parts = [empty_tile; 4]
  deal(quarters, edit parts)

  for k in 0..lanes {
    known = sum4(j => parts[j].known[k])
    per_known = if known > 0.0 { 1.0 / known } else { 0.0 }
    highest = max4(j => if parts[j].known[k] > 0.0 { parts[j].height[k] } else { F32.min_value() })
    below = sum4(j => if parts[j].known[k] > 0.0 {
      parts[j].known[k] * (parts[j].height[k] - highest)
    } else {
      0.0
    })

    tile.known[k] = if known > 0.0 { larger(known / 4.0, F32.smallest_normal()) } else { 0.0 }
    tile.height[k] = if known > 0.0 { below.mul_add(per_known, highest) } else { 0.0 }
    tile.hh[k] = per_known
  }

  // In a part, h is its own h plus `lift`, and g is its own g + 2 lift h + `excess`. Lengths are
  // still in the parts' side, so a moment is halved for each power of h.
  var lifts = [[F32(0); lanes]; 4], excesses = [[F32(0); lanes]; 4]
  for j in 0..4 {
    for k in 0..lanes {
      lifts[j][k] = if parts[j].known[k] > 0.0 {
        (parts[j].height[k] - tile.height[k]) * (1.0 / side)
      } else {
        0.0
      }

      excesses[j][k] = lifts[j][k].mul_add(lifts[j][k], parts[j].hh[k])
    }
  }

  var hh = [F32(0); lanes]
  for k in 0..lanes {
    hh[k] = sum4(j => parts[j].known[k] * excesses[j][k]) * tile.hh[k]
  }

  for j in 0..4 {
    for k in 0..lanes { excesses[j][k] -= hh[k] }
  }

  for k in 0..lanes {
    tile.hh[k] = hh[k] / 4.0
    tile.relief[k] = max4(j => parts[j].relief[k] + lifts[j][k].abs()) / 2.0
    tile.hg[k] = sum4(j => {
      lifted = lifts[j][k] * parts[j].known[k]
      lifted.mul_add(parts[j].hh[k].mul_add(2.0, excesses[j][k]), parts[j].hg[k])
    }) / 32.0

    tile.gg[k] = sum4(j => {
      (lift, excess, known) = (lifts[j][k], excesses[j][k], parts[j].known[k])
      crossed = (lift * known).mul_add(parts[j].hh[k], parts[j].hg[k])
      (4.0 * lift).mul_add(crossed, (excess * known).mul_add(excess, parts[j].gg[k]))
    }) / 64.0

    set_spread(edit tile.m, k, joined(1.0, j => (parts[j].known[k], spread_at(parts[j].m, k))))
    set_spread(edit tile.h, k, joined(0.5, j => {
      (
        lifts[j][k] * parts[j].known[k],
        plus(spread_at(parts[j].h, k), lifts[j][k], spread_at(parts[j].m, k)),
      )
    }))

    set_spread(edit tile.g, k, joined(0.25, j => {
      lifted = plus(spread_at(parts[j].g, k), 2.0 * lifts[j][k], spread_at(parts[j].h, k))
      (excesses[j][k] * parts[j].known[k], plus(lifted, excesses[j][k], spread_at(parts[j].m, k)))
    }))
  }

  finish(edit tile)
}

inline fn deal(quarters: [Tile], edit parts: [Tile; 4]) {
  require quarters.size == 4
  claim every k in 0..lanes {
    every j in 0..4 {
      identical(parts[j].known[k], quarters[k / 4].known[k % 4 * 4 + j])
    }
  }

  deal_row(q => quarters[q].known, (j, row) => { parts[j].known = row })
  deal_row(q => quarters[q].height, (j, row) => { parts[j].height = row })
  deal_row(q => quarters[q].hh, (j, row) => { parts[j].hh = row })
  deal_row(q => quarters[q].hg, (j, row) => { parts[j].hg = row })
  deal_row(q => quarters[q].gg, (j, row) => { parts[j].gg = row })
  deal_row(q => quarters[q].relief, (j, row) => { parts[j].relief = row })
  deal_spread(q => quarters[q].h, (j, spread) => { parts[j].h = spread })
  deal_spread(q => quarters[q].g, (j, spread) => { parts[j].g = spread })
  deal_spread(q => quarters[q].m, (j, spread) => { parts[j].m = spread })
}

inline fn deal_spread(get: fn(Int) -> Spread<Row>, set: fn(Int, Spread<Row>)) {
  var parts = [no_spread; 4]
  deal_row(q => get(q).x, (j, row) => { parts[j].x = row })
  deal_row(q => get(q).y, (j, row) => { parts[j].y = row })
  deal_row(q => get(q).xx, (j, row) => { parts[j].xx = row })
  deal_row(q => get(q).xy, (j, row) => { parts[j].xy = row })
  deal_row(q => get(q).yy, (j, row) => { parts[j].yy = row })
  for j in 0..4 { set(j, parts[j]) }
}

inline fn deal_row(get: fn(Int) -> Row, set: fn(Int, Row)) {
  quarters = [get(0), get(1), get(2), get(3)]
  for j in 0..4 {
    var row = [F32(0); lanes]
    for k in 0..lanes { row[k] = quarters[k / 4][k % 4 * 4 + j] }
    set(j, row)
  }
}

// The spread over a block, times `scale`, from the mean and the spread in each of its four parts.
inline fn joined(scale: F32, part: fn(Int) -> (F32, Spread<F32>)) -> Spread<F32> {
  ((nw_mean, nw), (ne_mean, ne), (sw_mean, sw), (se_mean, se)) =
    (part(0), part(1), part(2), part(3))
  (west_x, east_x, north_y, south_y) = (nw.x + sw.x, ne.x + se.x, nw.y + ne.y, sw.y + se.y)
  (falling, rising) = (se_mean - nw_mean, ne_mean - sw_mean)
  twist = (nw_mean + se_mean - (ne_mean + sw_mean)) / 2.0
  turn = (sw.x + se.x - (nw.x + ne.x)) + (ne.y + se.y - (nw.y + sw.y))
  Spread {
    x: (west_x + east_x).mul_add(2.0, falling + rising) * (scale / 16.0),
    y: (north_y + south_y).mul_add(2.0, falling - rising) * (scale / 16.0),
    xx: (east_x - west_x + (nw.xx + ne.xx + (sw.xx + se.xx))) * (scale / 16.0),
    xy: (twist + turn + (nw.xy + ne.xy + (sw.xy + se.xy))) * (scale / 16.0),
    yy: (south_y - north_y + (nw.yy + ne.yy + (sw.yy + se.yy))) * (scale / 16.0),
  }
}

// a + factor x b.
pub inline fn plus(a: Spread<F32>, factor: F32, b: Spread<F32>) -> Spread<F32> {
  Spread {
    x: b.x.mul_add(factor, a.x),
    y: b.y.mul_add(factor, a.y),
    xx: b.xx.mul_add(factor, a.xx),
    xy: b.xy.mul_add(factor, a.xy),
    yy: b.yy.mul_add(factor, a.yy),
  }
}

// These are written out, since a loop inside a lane would keep it from being vectorized.
inline fn sum4(f: fn(Int) -> F32) -> F32 { f(0) + f(1) + (f(2) + f(3)) }
inline fn max4(f: fn(Int) -> F32) -> F32 { larger(larger(f(0), f(1)), larger(f(2), f(3))) }
inline fn sum16(f: fn(Int) -> F32) -> F32 { sum4(i => sum4(j => f(4 * i + j))) }
inline fn max16(f: fn(Int) -> F32) -> F32 { max4(i => max4(j => f(4 * i + j))) }

inline fn dot16(f: fn(Int) -> (F32, F32)) -> F32 {
  sum4(i => {
    (a, b, c, d) = (f(4 * i), f(4 * i + 1), f(4 * i + 2), f(4 * i + 3))
    d.0.mul_add(d.1, c.0.mul_add(c.1, b.0.mul_add(b.1, a.0 * a.1)))
  })
}
