// A fine grid that's set into the main one. Each main cell is cut into `cuts` x `cuts` *squares*,
// and an inset's cells have to be those.
import ./grid { Grid, Place, Raster, Viewpoint, whole_number }
import ./input { Invalid }

pub type Cuts = Int where 2 <= it <= 200

// A side may be off by this share of a square.
const side_leeway = 0.001

// A place that's exactly on a line in the files' decimals may be a little off in floats, but never
// by this many meters.
const rounding = 1e-7

// An inset's mean may be 10 m above or below the main grid. The extra half millimeter is the most
// that an F32 rounds off a height.
const datum_leeway = 10.0005

// `left` and `top` count squares from the main grid's northwest corner. They say where the inset
// is, and its own header no longer does.
pub data Inset { left: Size, top: Size, fine: Raster }

// The first inset chooses for all.
pub fn choose_cuts(main: Grid, first: Grid) -> Cuts {
  Cuts.of(whole_number((main.cell_size / first.cell_size).round())) else fail Invalid(
    "its cell size is wrong: {first.cell_size} m isn't the main grid's {main.cell_size} m divided by a whole number from 2 to 200"
  )
}

pub fn fit(main: Grid, cuts: Cuts, take fine: Raster) -> Inset {
  claim if succeeds {
    result.is_inside(main, cuts) and identical(result.fine, old fine)
  }

  (own, side) = (fine.grid, main.cell_size / F64(cuts))
  across = span(own.west - main.west, own.columns, own.cell_size, side)
  up = span(own.south - main.south, own.rows, own.cell_size, side)
  leeway = side_leeway * side + rounding
  if max(across.miss, up.miss) > leeway {
    if F64(max(own.columns, own.rows)) * (own.cell_size - side).abs() > leeway {
      fail Invalid(
        "its cell size is wrong: it's {own.cell_size} m, and has to be {side} m, which is 1/{cuts} of the main grid's"
      )
    }

    fail Invalid(
      "it doesn't line up with the main grid: its sides have to be a whole number of its cells from the main grid's"
    )
  }

  (left, top) = (across.start, main.rows * cuts - up.start - own.rows)
  if left < 0 or top < 0 or left + own.columns > main.columns * cuts or up.start < 0 {
    fail Invalid("it reaches outside the main grid")
  }

  Inset { left, top, fine }
}

// Along one axis, the line between squares where an inset starts, and by how many meters the worse
// of its two sides misses its line.
data Span { start: Int, miss: F64 }

fn span(offset: F64, cells: Int, cell_size: F64, side: F64) -> Span {
  start = (offset / side).round()
  near = offset - start * side
  far = near + F64(cells) * (cell_size - side)
  Span { start: whole_number(start), miss: max(near.abs(), far.abs()) }
}

pub fn Inset.is_inside(self, main: Grid, cuts: Cuts) -> Bool {
  @left + @fine.grid.columns <= main.columns * cuts and @top + @fine.grid.rows <= main.rows * cuts
}

// A place in squares from the main grid's northwest corner. Rounding mustn't move it off a line,
// since that decides which square it's in.
pub fn among_squares(main: Grid, cuts: Cuts, place: Place) -> Viewpoint {
  side = main.cell_size / F64(cuts)
  Viewpoint {
    x: in_squares(place.east - main.west, side),
    y: in_squares(main.north() - place.north, side),
    height: place.height,
  }
}

fn in_squares(meters: F64, side: F64) -> F64 {
  line = (meters / side).round()
  if (meters - line * side).abs() <= rounding { line } else { meters / side }
}

// The inset's mean height above the main cells under it, if that's too much for one datum.
pub fn Inset.datum_error(self, main: Raster, cuts: Cuts) -> F64? {
  var total = 0.0, count = 0
  for row in 0..@fine.grid.rows {
    for column in 0..@fine.grid.columns {
      under = main.at((@left + column) / cuts, (@top + row) / cuts)
      rise = F64(@fine.at(column, row)) - F64(under)
      if not rise.is_nan() { (total, count) = (total + rise, count + 1) }
    }
  }

  if count == 0 { return none }
  mean = total / F64(count)
  if mean.abs() > datum_leeway { mean } else { none }
}
