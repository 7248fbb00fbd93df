// Estimates the pulls of a tile's 16 parts side by side, one in each vector lane. Every length here
// is in cells.
//
// A point of ground at distance r pulls f = 1 / r - 1 / sqrt(r^2 + u), where u is its rise squared
// (see prism.stet). A part's estimate is the Taylor series of f in x, y and u, to the second order,
// about the part's center and its mean u. The series' remainder bounds the estimate's error.
import ./blocks { Block, Blocks, Row, lane_columns, lane_rows }
import ./tiling { Parts, Weighing, lanes }

// A block may be wrong by this share of its own pull. No pull is negative, so the total is then
// wrong by no more than the same share.
const relative_allowance: F32 = 0.0009

// A cell whose center is closer than this needs the exact formula. Farther out, the remainder is
// under 0.052% of the cell's pull, however high the cell is.
const exact_radius: F32 = 7.0

// The station, measured from the tile's northwest corner.
pub data Origin { x: F32, y: F32, height: F32 }

// `error` is a bound, which only holds if the station is outside the block's radius.
data Estimate { pull: F32, error: F32, distance: F32 }

// f at one point, with the reciprocals of its level and slant distances.
data Point { pull: F32, distance: F32, over_level: F32, over_slant: F32 }

// The two terms of f nearly cancel far away, so it's written without a subtraction.
inline fn point(distance_squared: F32, u: F32) -> Point {
  level = distance_squared.sqrt()
  slant = (distance_squared + u).sqrt()
  both = level + slant
  scale = 1.0 / (level * slant * both)
  Point {
    pull: u * scale,
    distance: level,
    over_level: slant * both * scale,
    over_slant: level * both * scale,
  }
}

// Sums a tile of cells. The cells that it leaves open are too close, and need the exact formula.
pub simd fn weigh_cells(heights: Row, station: Origin) -> Weighing {
  var pulls = [F32(0); lanes], opened: Parts = 0
  for k in 0..lanes {
    x = lane_columns[k] + 0.5 - station.x
    y = lane_rows[k] + 0.5 - station.y
    rise = heights[k] - station.height
    distance_squared = x * x + y * y
    center = point(distance_squared, rise * rise)

    // The second-order term, for a square of side 1.
    q = center.distance * center.over_slant
    bend = (1.0 + q + q * q) * (1.0 / 24.0) + q * q * q * (1.0 + q) * (1.0 / 8.0)
    pull = center.pull * (1.0 + bend * center.over_level * center.over_level)

    is_known = not rise.is_nan()
    is_close = distance_squared < exact_radius * exact_radius
    pulls[k] = if is_known & (not is_close) { pull } else { 0.0 }
    opened |= if is_known & is_close { u32(1) << k } else { 0 }
  }

  Weighing { pull: total(pulls), opened }
}

// Sums a tile of blocks that are each `side` cells wide, and opens those that might be too wrong.
// Besides its relative allowance, a block may be wrong by `slack` x area / distance^2.
pub simd fn weigh_blocks(tile: Blocks, side: F32, station: Origin, slack: F32) -> Weighing {
  var pulls = [F32(0); lanes], opened: Parts = 0
  for k in 0..lanes {
    block = blocks.part(tile, k)
    x = lane_columns[k] * side - station.x + block.x
    y = lane_rows[k] * side - station.y + block.y
    guess = estimate(block, x, y, block.height - station.height)

    // A NaN or an infinity, from a block that's right at the station, fails these tests too.
    farthest = guess.distance + block.radius
    excess = guess.error - relative_allowance * guess.pull
    is_good =
      (guess.distance - block.radius >= 1.0) & (excess * farthest * farthest <= slack * block.area)

    is_known = block.area > 0.0
    pulls[k] = if is_known & is_good { guess.pull } else { 0.0 }
    opened |= if is_known & (not is_good) { u32(1) << k } else { 0 }
  }

  Weighing { pull: total(pulls), opened }
}

// The block's center is at x, y from the station, and its mean height is `rise` above it.
inline fn estimate(block: Block<F32>, x: F32, y: F32, rise: F32) -> Estimate {
  // The mean of u, and its variance, which rounding can take a little below zero.
  u = rise * rise + block.hh
  rounded = block.hhhh - block.hh * block.hh + 4.0 * rise * (block.hhh + rise * block.hh)
  u_variance = if rounded > 0.0 { rounded } else { 0.0 }

  center = point(x * x + y * y, u)
  (a, b) = (center.over_level, center.over_slant)
  q = center.distance * b

  // The first-order terms are zero, since the series is about the means. The second-order ones come
  // from how the ground is spread out, how u changes toward the station, and how u varies.
  spread = block.xx + block.yy
  (east, south) = (x * a, y * a)
  radial_spread = east * east * block.xx + 2.0 * east * south * block.xy + south * south * block.yy
  three_powers = 1.0 + q + q * q
  five_powers = three_powers + q * q * q * (1.0 + q)
  bend = (1.5 * radial_spread * five_powers - 0.5 * spread * three_powers) * a * a
  tilt = x * (block.xhh + 2.0 * rise * block.xh) + y * (block.yhh + 2.0 * rise * block.yh)
  mean = center.pull * (1.0 + bend) - (1.5 * tilt + 0.375 * u_variance) * b * b * b * b * b

  // The remainder has a term for each third derivative, at its largest over the block. The nth
  // derivative of distance^-m is at most m (m + 1) ... (m + n - 1) distance^-(m + n), in any
  // direction.
  nearest = center.distance - block.radius
  clearance = if rise.abs() > block.relief { rise.abs() - block.relief } else { 0.0 }
  c = 1.0 / (nearest * nearest + clearance * clearance).sqrt()
  closeness = center.distance / (nearest * nearest)
  u_swing = block.relief * (block.relief + 2.0 * rise.abs())
  by_position = 10.0 * block.radius * spread * closeness * closeness * closeness * center.pull
  by_height = 3.0 * block.radius * (spread * u_variance).sqrt()
    + u_variance * c * (1.875 * block.radius + 0.3125 * u_swing * c)

  Estimate {
    pull: block.area * mean,
    error: block.area * (by_position + by_height * c * c * c * c * c),
    distance: center.distance,
  }
}

// Adds the lanes by halves, which takes four vector steps and not sixteen scalar ones.
inline fn total(row: Row) -> F64 {
  var eight = [F32(0); 8], four = [F32(0); 4]
  for k in 0..8 { eight[k] = row[k] + row[k + 8] }
  for k in 0..4 { four[k] = eight[k] + eight[k + 4] }
  F64((four[0] + four[2]) + (four[1] + four[3]))
}
