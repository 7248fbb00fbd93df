// The plain summation that the fast code is tested against. It works in meters, by the textbook
// formula for a prism (Nagy, 1966), and shares no arithmetic with the program.
import ./grid { Place, Raster }

// a x ln(b + r), which tends to 0 with a. For a negative b, b + r would cancel, so it's rewritten.
fn log_term(a: F64, b: F64, z: F64, r: F64) -> F64 {
  if a.abs() < 1e-12 { return 0.0 }
  a * (if b >= 0.0 { b + r } else { (a * a + z * z) / (r - b) }).ln()
}

fn corner(x: F64, y: F64, z: F64) -> F64 {
  r = (x * x + y * y + z * z).sqrt()
  log_term(x, y, z, r) + log_term(y, x, z, r) - z * (x * y).atan2(z * r)
}

// The pull of a prism that reaches from the station's level to `rise` above or below it.
pub fn prism_pull(west: F64, south: F64, side: F64, rise: F64) -> F64 {
  var total = 0.0
  for (x, x_sign) in [(west, -1.0), (west + side, 1.0)] {
    for (y, y_sign) in [(south, -1.0), (south + side, 1.0)] {
      total += x_sign * y_sign * (corner(x, y, 0.0) - corner(x, y, rise.abs()))
    }
  }

  total
}

pub fn cell_pull(ground: Raster, place: Place, column: Int, row: Int) -> F64 {
  height = ground.heights[row * ground.grid.columns + column]
  if height.is_nan() { return 0.0 }

  west = ground.grid.west + F64(column) * ground.grid.cell_size - place.east
  south = ground.grid.south + F64(ground.grid.rows - 1 - row) * ground.grid.cell_size - place.north
  prism_pull(west, south, ground.grid.cell_size, F64(height) - place.height)
}

pub fn total_pull(ground: Raster, place: Place) -> F64 {
  var total = 0.0
  for row in 0..ground.grid.rows {
    for column in 0..ground.grid.columns { total += cell_pull(ground, place, column, row) }
  }

  total
}
