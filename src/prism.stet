// The exact pull of one flat-topped cell.
//
// The rock between a station's level and a hilltop pulls the station up, and the rock that's
// missing from a valley fails to pull it down. Both lower the reading, by G x density x the *pull*:
//
//     the integral over the ground of 1 / r - 1 / sqrt(r^2 + rise^2)
//
// where r is the horizontal distance, and rise is the ground's height above the station. A pull is
// a length, in the same unit as r and rise.

// A strip that's narrower than this adds less than rounding does, and dividing by its width could
// overflow.
const sliver = 1e-18

// The pull of a cell of side 1, whose corner with the lowest coordinates is at x, y from the
// station.
pub fn pull(x: F64, y: F64, rise: F64) -> F64 {
  z = rise.abs()
  if z < sliver { return 0.0 }

  total = from_station(x + 1.0, y + 1.0, z)
    - from_station(x, y + 1.0, z)
    - from_station(x + 1.0, y, z)
    + from_station(x, y, z)

  // The four terms nearly cancel on almost level ground, where rounding can leave less than zero.
  max(total, 0.0)
}

// The pull of the rectangle that has the station at one corner and x, y at the opposite one. It's
// negative if just one of x and y is.
fn from_station(x: F64, y: F64, z: F64) -> F64 {
  width = x.abs()
  depth = y.abs()
  if width < sliver or depth < sliver { return 0.0 }

  level = (x * x + y * y).sqrt()
  slant = (x * x + y * y + z * z).sqrt()
  size = width * ((depth + level) * (x * x + z * z).sqrt() / (width * (depth + slant))).ln()
    + depth * ((width + level) * (y * y + z * z).sqrt() / (depth * (width + slant))).ln()
    + z * (width * depth / (z * slant)).atan()

  if (x < 0.0) == (y < 0.0) { size } else { -size }
}
