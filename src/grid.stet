// An elevation grid, and where a place lies on it.

// These ranges hold every place on Earth in any map projection. They catch wrong units, and they
// keep the sums within what an F32 can hold.
pub type Height = F64 where -12_000.0 <= it <= 12_000.0
pub type Coordinate = F64 where -1e8 <= it <= 1e8

// A header has to give at least 0.01, but an inset's cells may be taken as a little less.
pub type CellSize = F64 where 0.009 <= it <= 100_000.0

// A number of rows or columns.
pub type Side = Int where 1 <= it <= 1 << 30

// Converts a count of cells or squares that's been rounded. It may be negative.
pub fn whole_number(count: F64) -> Int {
  count.to_int() else panic("the ranges of coordinates and cell sizes keep any count under 2^63")
}

// A place on the ground, in meters.
pub data Place { east: Coordinate, north: Coordinate, height: Height }

// A place as the sums see it. x and y count cells to the east and south of the grid's northwest
// corner, so the cell in column 2 reaches from x = 2 to x = 3. stances.stet has its other forms.
pub data Viewpoint { x: F64, y: F64, height: Height }

// A header may place the center of a cell, which leaves its edge a little beyond a Coordinate.
pub type Edge = F64 where -2e8 <= it <= 2e8

// Where a grid's square, flat-topped cells are.
pub data Grid { west: Edge, south: Edge, cell_size: CellSize, columns: Side, rows: Side }

pub fn Grid.east(self) -> F64 { @west + F64(@columns) * @cell_size }
pub fn Grid.north(self) -> F64 { @south + F64(@rows) * @cell_size }

// A whole grid in memory. The heights are row by row from the north, and a gap is a NaN.
pub data Raster { grid: Grid, heights: List<F32> } where heights.size == grid.columns * grid.rows

// Like a gap, all that's beyond the grid is a NaN.
pub inline fn Raster.at(self, column: Int, row: Int) -> F32 {
  claim identical(result, @grid.height_at(@heights, column, row))

  if 0 <= column < @grid.columns and 0 <= row < @grid.rows {
    @heights[row * @grid.columns + column]
  } else {
    F32.nan()
  }
}

// `heights` are the grid's, row by row from the north. Like a gap, all that's beyond it is a NaN.
pub spec fn Grid.height_at(self, heights: [F32], column: Int, row: Int) -> F32 {
  opaque
  if 0 <= column < @columns and 0 <= row < @rows {
    heights.get(row * @columns + column) else F32.nan()
  } else {
    F32.nan()
  }
}

pub fn Grid.viewpoint(self, place: Place) -> Viewpoint {
  Viewpoint {
    x: (place.east - @west) / @cell_size,
    y: (@north() - place.north) / @cell_size,
    height: place.height,
  }
}
