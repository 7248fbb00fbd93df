// The main grid with its insets, shared out among *layers*, which are grids that can each be summed
// on their own. Each main cell belongs to just one layer, and the others leave it out.
//
// The first layer is the main grid, with the cells where no inset has a height. Any other cell goes
// to the layer of the first inset that has a height in it. That layer has all of the cell's
// squares, each at the height that counts, wherever that comes from.
import parallel
import ./area { Area, area_side }
import ./gaps { Gaps }
import ./grid { CellSize, Grid, Place, Raster, Viewpoint }
import ./inset { Cuts, Inset }
import ./nearest
import ./rows { Row, lanes, zeros }

// It's a rectangle of whole main cells, which are each cut into `cuts` x `cuts` of its own. `left`
// and `top` count its own cells from the main grid's northwest corner.
pub data Layer { grid: Grid, cuts: Int where it >= 1, left: Size, top: Size }

pub type Mosaic {
  pub readonly main: Raster,
  pub readonly cuts: Cuts,
  pub readonly layers: List<Layer>,
  insets: List<Frozen<Inset>>,
  owners: List<u32>,  // the layer of each main cell
}

pub fn Mosaic.new(take main: Raster, cuts: Cuts, take insets: List<Frozen<Inset>>) -> Mosaic {
  var layers = [Layer { grid: main.grid, cuts: 1, left: 0, top: 0 }].list()
  var owners = List.filled(main.heights.size, u32(0))
  for fitted in insets {
    if take_cells(fitted, main.grid, cuts, u32(layers.size), edit owners) {
      layers.push(layer_around(fitted, main.grid, cuts))
    }
  }

  Mosaic { main, cuts, layers, insets, owners }
}

// Gives a layer the first one's cells in which the inset has a height. Returns whether there are
// any.
fn take_cells(fitted: Inset, main: Grid, cuts: Cuts, number: u32, edit owners: [u32]) -> Bool {
  var has_cells = false
  for row in 0..fitted.fine.grid.rows {
    for column in 0..fitted.fine.grid.columns {
      cell = (fitted.top + row) / cuts * main.columns + (fitted.left + column) / cuts
      if owners[cell] == 0 and not fitted.fine.at(column, row).is_nan() {
        (owners[cell], has_cells) = (number, true)
      }
    }
  }

  has_cells
}

fn layer_around(fitted: Inset, main: Grid, cuts: Cuts) -> Layer {
  (west, east) = (fitted.left / cuts, (fitted.left + fitted.fine.grid.columns).ceil_div(cuts))
  (north, south) = (fitted.top / cuts, (fitted.top + fitted.fine.grid.rows).ceil_div(cuts))
  squares = Grid {
    west: main.west + F64(west) * main.cell_size,
    south: main.south + F64(main.rows - south) * main.cell_size,
    cell_size: main.cell_size / F64(cuts),
    columns: (east - west) * cuts,
    rows: (south - north) * cuts,
  }

  Layer { grid: squares, cuts, left: west * cuts, top: north * cuts }
}

// A square's height in the first inset that has one, or else a NaN.
inline fn first_height(insets: [Frozen<Inset>], x: Int, y: Int) -> F32 {
  for fitted in insets {
    height = fitted.fine.at(x - fitted.left, y - fitted.top)
    if not height.is_nan() { return height }
  }

  F32.nan()
}

// Fills one of a layer's areas. A cell that belongs to another layer gets the height `others`.
pub fn Mosaic.load(self, number: Size, column: Size, row: Size, others: F32, edit square: Area) {
  proved require square.is_padded()
  claim square.is_padded(),
    square.is_on(@layers[number].grid),
    square.column == column,
    square.row == row

  layer = @layers[number]
  square.move_to(layer.grid, column, row)
  (left, top) = (layer.left + column * area_side, layer.top + row * area_side)
  nearby = @insets.filter(fitted => number > 0 and reaches(fitted, left, top))
  for y in 0..square.depth {
    for x in 0..square.width {
      cell = (top + y) / layer.cuts * @main.grid.columns + (left + x) / layer.cuts
      square.cells[y * area_side + x] = if @owners[cell] == number {
        height = first_height(nearby, left + x, top + y)
        if height.is_nan() { @main.heights[cell] } else { height }
      } else {
        others
      }
    }
  }
}

// Some of the inset is in the area whose corner is at `left` and `top`.
fn reaches(fitted: Inset, left: Int, top: Int) -> Bool {
  left - fitted.fine.grid.columns < fitted.left < left + area_side
    and top - fitted.fine.grid.rows < fitted.top < top + area_side
}

// A layer's own gaps, which aren't the cells that it leaves to the others.
pub fn Mosaic.gaps_of(self, number: Size) -> Gaps {
  (across, down) = (area.areas_across(@layers[number].grid), area.areas_down(@layers[number].grid))
  areas = parallel.filled_by(across * down, i => {
    var square = Area {}
    @load(number, i % across, i / across, 0.0, edit square)
    gaps.runs_in(square)
  })

  Gaps { areas }
}

// The 16 cells nearest to a station, and its place among them. They're squares if it's on an inset,
// and otherwise the main grid's cells, as if there were no insets.
pub data Surroundings { is_on_inset: Bool, heights: Row, view: Viewpoint, cell_size: CellSize }

pub fn Mosaic.surroundings(self, place: Place) -> Surroundings {
  fine = inset.among_squares(@main.grid, @cuts, place)
  (own_x, own_y) = (nearest.whole(fine.x.floor()), nearest.whole(fine.y.floor()))
  is_on_inset = not first_height(@insets, own_x, own_y).is_nan()
  view = if is_on_inset { fine } else { @main.grid.viewpoint(place) }

  (left, top) = nearest.first_cell(view)
  var heights = zeros
  for k in 0..lanes {
    (x, y) = (left + k % 4, top + k / 4)
    heights[k] = if is_on_inset { @square_height(x, y) } else { @main.at(x, y) }
  }

  cell_size = @main.grid.cell_size / (if is_on_inset { F64(@cuts) } else { 1.0 })
  Surroundings { is_on_inset, heights, view, cell_size }
}

fn Mosaic.square_height(self, x: Int, y: Int) -> F32 {
  height = first_height(@insets, x, y)
  if height.is_nan() { @main.at(x.floor_div(@cuts), y.floor_div(@cuts)) } else { height }
}
