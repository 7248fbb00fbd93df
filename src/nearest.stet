// The exact pulls of the 4 x 4 cells around the corner that's nearest to a station, one in each
// lane. It's the formula of prism.stet, arranged so that little cancels and F32 is enough.
import math { pi }
import ./grid { CellSize, Viewpoint, whole_number }
import ./rows { Row, lane_columns, lane_rows, lanes, larger }

// A gap, or a cell that's outside the grid, has a NaN for its height and no pull. Both are in
// meters.
pub data Nearest { heights: Row, pulls: Row }

// Keeps a station that's right on a cell's edge from dividing by zero.
const tiny: F32 = 1e-24

// Along one axis, the edge of a cell that's nearest to a position.
pub inline fn corner_at(position: F64) -> F64 { (position + 0.5).floor() }

// Where four cells meet, in cells from the northwest corner of the grid or of an area.
pub data Corner { x: Int, y: Int }

pub inline fn corner_of(view: Viewpoint) -> Corner {
  Corner { x: whole_number(corner_at(view.x)), y: whole_number(corner_at(view.y)) }
}

pub spec fn Corner.is_nearest_to(self, view: Viewpoint) -> Bool {
  corner_at(view.x).to_int() == @x and corner_at(view.y).to_int() == @y
}

// The cell is one of the 16 around the corner.
pub spec fn Corner.is_near(self, column: Int, row: Int) -> Bool {
  @x - 2 <= column < @x + 2 and @y - 2 <= row < @y + 2
}

// The column and row of the first of the cells.
pub fn first_cell(view: Viewpoint) -> (Int, Int) {
  corner = corner_of(view)
  (corner.x - 2, corner.y - 2)
}

pub simd fn weigh(heights: Row, view: Viewpoint, cell_size: CellSize) -> Nearest {
  (east, south) = (F32(view.x - corner_at(view.x)), F32(view.y - corner_at(view.y)))

  // Two F32s hold the station's height.
  height = F32(view.height)
  rest = F32(view.height - F64(height))
  (size, per_meter) = (F32(cell_size), F32(1.0 / cell_size))

  var pulls = [F32(0); lanes]
  for k in 0..lanes {
    (x0, x1) = (lane_columns[k] - 2.0 - east, lane_columns[k] - 1.0 - east)
    (y0, y1) = (lane_rows[k] - 2.0 - south, lane_rows[k] - 1.0 - south)
    z = (heights[k] - height - rest).abs() * per_meter
    (nw, ne) = (distances_to(x0, y0, z), distances_to(x1, y0, z))
    (sw, se) = (distances_to(x0, y1, z), distances_to(x1, y1, z))

    edges = edge(x1, y0, y1, ne, se)
      - edge(x0, y0, y1, nw, sw)
      + (edge(y1, x0, x1, sw, se) - edge(y0, x0, x1, nw, ne))
    pull = z.mul_add(angle(x1, y0, y1, z, ne, se) - angle(x0, y0, y1, z, nw, sw), edges)

    // Rounding can leave less than zero, and a gap leaves a NaN.
    pulls[k] = if pull > 0.0 { pull * size } else { 0.0 }
  }

  Nearest { heights, pulls }
}

// A cell whose height rounds to the station's counts as level.
pub fn Nearest.total(self, view: Viewpoint) -> F64 {
  claim identical(result, @total_before(view, lanes))

  var total = 0.0
  for k in 0..lanes {
    total += if @heights[k] == F32(view.height) { 0.0 } else { F64(@pulls[k]) }
  }

  total
}

// Each of the first `count` cells once.
spec fn Nearest.total_before(self, view: Viewpoint, count: Int) -> F64 {
  if count <= 0 or count > lanes { return 0.0 }
  is_level = @heights[count - 1] == F32(view.height)
  @total_before(view, count - 1) + if is_level { 0.0 } else { F64(@pulls[count - 1]) }
}

// The distances to a corner, at the station's level and at the ground, and their difference.
data Distances { level: F32, slant: F32, excess: F32 }

inline fn distances_to(x: F32, y: F32, z: F32) -> Distances {
  squared = x.mul_add(x, y.mul_add(y, tiny))
  (level, slant) = (squared.sqrt(), z.mul_add(z, squared).sqrt())
  Distances { level, slant, excess: z * z / (level + slant) }
}

// x times the integral of 1 / level - 1 / slant, along an edge from y0 to y1. The integral of
// 1 / distance along a line of length 1 is ln((sum + 1) / (sum - 1)), for the sum of its ends'
// distances.
inline fn edge(x: F32, y0: F32, y1: F32, start: Distances, end: Distances) -> F32 {
  (first, second) = (start.level + y0.abs(), end.level + y1.abs())
  beyond = larger(larger(y0, -y1), 0.0)
  levels_less_one = x.mul_add(x, tiny) * ((first + second) / (first * second)) + 2.0 * beyond
  x * log1p(2.0 * (start.excess + end.excess) / (levels_less_one * (start.slant + end.slant + 1.0)))
}

// The solid angle of the ground from 0 to x, and from y0 to y1.
inline fn angle(x: F32, y0: F32, y1: F32, z: F32, start: Distances, end: Distances) -> F32 {
  atan2(
    x * z * (y1 * start.slant - y0 * end.slant),
    (z * z).mul_add(start.slant * end.slant, x * x * y0 * y1),
  )
}

// For t >= 0. It's the series of 2 atanh(w), once 1 + t is scaled to between sqrt(1/2) and sqrt(2).
inline fn log1p(t: F32) -> F32 {
  bits = (1.0 + t).bits()
  power = (bits -% 0x3f35_04f3) >> 23
  less_one = if power == 0 { t } else { F32.from_bits(bits -% (power <<% 23)) - 1.0 }
  w = less_one / (less_one + 2.0)
  v = w * w
  series =
    v.mul_add(2.0 / 9.0, 2.0 / 7.0).mul_add(v, 2.0 / 5.0).mul_add(v, 2.0 / 3.0).mul_add(v, 2.0)
  F32(i32(power)).mul_add(0.693_147_2, w * series)
}

// The angle is brought to within pi / 8 of zero, where a short polynomial fits.
inline fn atan2(y: F32, x: F32) -> F32 {
  is_steep = y.abs() > x.abs()
  (low, high) = if is_steep { (x.abs(), y.abs()) } else { (y.abs(), x.abs()) }
  is_turned = low > 0.414_213_56 * high
  t = (if is_turned { low - high } else { low })
    / larger(if is_turned { low + high } else { high }, F32.smallest_normal())
  v = t * t
  series = v.mul_add(0.080_537_44, -0.138_776_86).mul_add(v, 0.199_777_1).mul_add(v, -0.333_329_5)
  octant = (t * v).mul_add(series, t) + (if is_turned { F32(pi / 4.0) } else { 0.0 })
  quadrant = if is_steep { F32(pi / 2.0) - octant } else { octant }
  half = if x < 0.0 { F32(pi) - quadrant } else { quadrant }
  if y < 0.0 { -half } else { half }
}
