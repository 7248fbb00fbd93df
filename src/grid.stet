// An elevation grid, and where a place lies on it.

// These ranges hold every place on Earth in any map projection. They catch wrong units and
// undeclared gaps, and they keep the sums within what an F32 can hold.
pub type Height = F64 where -12_000.0 <= it <= 12_000.0
pub type Coordinate = F64 where -1e8 <= it <= 1e8
pub type CellSize = F64 where 0.01 <= it <= 100_000.0

// A number of rows or columns.
pub type Side = Int where 1 <= it <= 1 << 30

// A place on the ground, in meters.
pub data Place { east: Coordinate, north: Coordinate, height: Height }

// A place as the sums see it. x and y count cells to the east and south of the grid's northwest
// corner, so the cell in column 2 reaches from x = 2 to x = 3.
pub data Viewpoint { x: F64, y: F64, height: Height }

// Square cells with flat tops. The heights are in meters, row by row from the north, and a gap in
// the data is a NaN.
pub data Grid {
  west: F64,
  south: F64,
  cell_size: CellSize,
  columns: Side,
  rows: Side,
  heights: List<F32>,
} where heights.size == columns * rows

pub fn Grid.east(self) -> F64 { @west + F64(@columns) * @cell_size }
pub fn Grid.north(self) -> F64 { @south + F64(@rows) * @cell_size }

pub fn Grid.viewpoint(self, place: Place) -> Viewpoint {
  Viewpoint {
    x: (place.east - @west) / @cell_size,
    y: (@north() - place.north) / @cell_size,
    height: place.height,
  }
}

// Returns none for a gap, and for a cell that's outside the grid.
pub fn Grid.height_at(self, column: Int, row: Int) -> F32? {
  if not (0 <= column < @columns and 0 <= row < @rows) { return none }
  height = @heights[row * @columns + column]
  if height.is_nan() { none } else { height }
}
