// The main grid with its insets, shared out among *layers*, which are grids that can each be summed
// on their own. Each main cell belongs to just one layer, and the others leave it out.
//
// The first layer is the main grid, with the cells where no inset has a height. Any other cell goes
// to the layer of the first inset that has a height in it. That layer has all of the cell's
// squares, each at the height that counts, wherever that comes from.
import ./area { Area, area_side }
import ./gaps { Gaps, Runs }
import ./grid { CellSize, Grid, Place, Raster, Viewpoint, whole_number }
import ./inset { Cuts, Inset }
import ./nearest
import ./rows { Row, lanes, zeros }

part proofs/mosaic

// It's a rectangle of whole main cells, which are each cut into `cuts` x `cuts` of its own. `left`
// and `top` count its own cells from the main grid's northwest corner.
pub data Layer { grid: Grid, cuts: Int where it >= 1, left: Size, top: Size }

pub type Mosaic {
  pub readonly main: Raster,
  pub readonly cuts: Cuts,
  pub readonly layers: List<Layer>,
  pub readonly insets: List<Frozen<Inset>>,
  owners: List<u32>,  // the layer of each main cell
}
  claim are_layers(@layers, @main.grid, @cuts)
  claim are_owners(@owners, @layers, @main.grid, @cuts),
    are_taken(@insets, @owners, @main.grid, @cuts)

pub fn Mosaic.new(take main: Raster, cuts: Cuts, take insets: List<Frozen<Inset>>) -> Mosaic {
  require insets.all(fitted => fitted.is_inside(main.grid, cuts))
  claim identical(result.main, old main), result.cuts == cuts, identical(result.insets, old insets)

  var layers = [Layer { grid: main.grid, cuts: 1, left: 0, top: 0 }].list()
  var owners = List.filled(main.heights.size, u32(0))
  for fitted in insets {
    // Each cell's layer has all of its squares.
    invariant are_layers(layers, main.grid, cuts), are_owners(owners, layers, main.grid, cuts)

    if take_cells(fitted, main.grid, cuts, u32(layers.size), edit owners) {
      layers.push(layer_around(fitted, main.grid, cuts))
    }
  }

  Mosaic { main, cuts, layers, insets, owners }
}

// Gives a layer the first one's cells in which the inset has a height. Returns whether there are
// any.
fn take_cells(fitted: Inset, main: Grid, cuts: Cuts, number: u32, edit owners: [u32]) -> Bool {
  proved require number > 0, fitted.is_inside(main, cuts)
  claim has_taken(fitted, owners, main, cuts, fitted.fine.grid.rows, 0)
  claim are_given(old owners, owners, number, fitted, main, cuts), result or owners == old owners

  var has_cells = false
  for row in 0..fitted.fine.grid.rows {
    for column in 0..fitted.fine.grid.columns {
      invariant has_taken(fitted, owners, main, cuts, row, column)

      cell = cell_under(main, cuts, fitted.left + column, fitted.top + row)
      proof cell_is_under_inset(fitted, main, cuts, fitted.left + column, fitted.top + row)
      if owners[cell] == 0 and not fitted.fine.at(column, row).is_nan() {
        (owners[cell], has_cells) = (number, true)
      }
    }
  }

  has_cells
}

// The index of the main cell that has a square.
inline fn cell_under(main: Grid, cuts: Size, x: Size, y: Size) -> Size {
  require cuts > 0
  claim result == cell_of(main, cuts, x, y)

  y / cuts * main.columns + x / cuts
}

fn layer_around(fitted: Inset, main: Grid, cuts: Cuts) -> Layer {
  proved require fitted.is_inside(main, cuts)
  claim result.is_cut_from(main, cuts)
  claim every x: Size, y: Size {
    if is_under(fitted, cuts, x, y) { result.has(x, y) }
  }

  (west, east) = (fitted.left / cuts, (fitted.left + fitted.fine.grid.columns).ceil_div(cuts))
  (north, south) = (fitted.top / cuts, (fitted.top + fitted.fine.grid.rows).ceil_div(cuts))
  squares = Grid {
    west: main.west + F64(west) * main.cell_size,
    south: main.south + F64(main.rows - south) * main.cell_size,
    cell_size: main.cell_size / F64(cuts),
    columns: (east - west) * cuts,
    rows: (south - north) * cuts,
  }

  Layer { grid: squares, cuts, left: west * cuts, top: north * cuts }
}

// A square's height in the first inset that has one, or else a NaN.
inline fn first_height(insets: [Frozen<Inset>], x: Int, y: Int) -> F32 {
  claim identical(result, inset_height(insets, x, y))

  for i, fitted in insets {
    invariant inset_height(insets[..i], x, y).is_nan()

    height = fitted.fine.at(x - fitted.left, y - fitted.top)
    if not height.is_nan() { return height }
  }

  F32.nan()
}

// Fills one of a layer's areas. A cell that belongs to another layer gets the height `others`.
pub fn Mosaic.load(self, number: Size, column: Size, row: Size, others: F32, edit area: Area) {
  proved require area.is_padded()
  claim area.is_padded(), area.is_on(@layers[number].grid), area.column == column, area.row == row
  claim @has_loaded(number, others, area, area_side, 0)

  layer = @layers[number]
  area.move_to(layer.grid, column, row)
  (left, top) = (layer.left + column * area_side, layer.top + row * area_side)
  nearby = @insets.filter(fitted => number > 0 and reaches(fitted, left, top))
  for y in 0..area.depth {
    invariant area.is_padded(), @has_loaded(number, others, area, y, 0)

    for x in 0..area.width {
      invariant area.is_padded(), @has_loaded(number, others, area, y, x)

      cell = cell_under(@main.grid, layer.cuts, left + x, top + y)
      area.cells[y * area_side + x] = if @owners[cell] == number {
        height = first_height(nearby, left + x, top + y)
        if height.is_nan() { @main.heights[cell] } else { height }
      } else {
        others
      }

      proof nearby_insets_suffice(@insets, number, left, top, left + x, top + y)
      prove identical(
        area.cells[y * area_side + x],
        @layer_height(number, column * area_side + x, row * area_side + y, others),
      )
    }
  }
}

// Some of the inset is in the area whose corner is at `left` and `top`.
fn reaches(fitted: Inset, left: Int, top: Int) -> Bool {
  left - fitted.fine.grid.columns < fitted.left < left + area_side
    and top - fitted.fine.grid.rows < fitted.top < top + area_side
}

// A layer's own gaps, which aren't the cells that it leaves to the others.
pub fn Mosaic.gaps_of(self, number: Size) -> Gaps {
  claim @has_gaps(number, result)

  (across, down) = (area.areas_across(@layers[number].grid), area.areas_down(@layers[number].grid))
  var areas = List.filled(across * down, List<Runs>())
  areas.parallel_each((i, edit runs) => { runs = @runs_in(number, i % across, i / across) })

  found = Gaps { areas }
  proof gaps_are_found(self, number, found)
  found
}

fn Mosaic.runs_in(self, number: Size, column: Size, row: Size) -> List<Runs> {
  claim @has_runs(number, column, row, result)

  var area = Area {}
  @load(number, column, row, 0.0, edit area)
  gaps.runs_in(area)
}

// The 16 cells nearest to a station, and its place among them. They're squares if it's on an inset,
// and otherwise the main grid's cells, as if there were no insets.
pub data Surroundings { is_on_inset: Bool, heights: Row, view: Viewpoint, cell_size: CellSize }

pub fn Mosaic.surroundings(self, place: Place) -> Surroundings {
  fine = inset.among_squares(@main.grid, @cuts, place)
  (own_x, own_y) = (whole_number(fine.x.floor()), whole_number(fine.y.floor()))
  is_on_inset = not first_height(@insets, own_x, own_y).is_nan()
  view = if is_on_inset { fine } else { @main.grid.viewpoint(place) }

  (left, top) = nearest.first_cell(view)
  var heights = zeros
  for k in 0..lanes {
    (x, y) = (left + k % 4, top + k / 4)
    heights[k] = if is_on_inset { @square_height(x, y) } else { @main.at(x, y) }
  }

  cell_size = @main.grid.cell_size / (if is_on_inset { F64(@cuts) } else { 1.0 })
  Surroundings { is_on_inset, heights, view, cell_size }
}

fn Mosaic.square_height(self, x: Int, y: Int) -> F32 {
  claim identical(result, @height_at(x, y))

  height = first_height(@insets, x, y)
  if height.is_nan() { @main.at(x.floor_div(@cuts), y.floor_div(@cuts)) } else { height }
}

// The rest says what's claimed of the layers. proofs/mosaic.stet has the reasons.

spec fn own_height(fitted: Inset, x: Int, y: Int) -> F32 {
  fitted.fine.grid.height_at(fitted.fine.heights, x - fitted.left, y - fitted.top)
}

// A later inset only counts where the earlier ones have no height.
spec fn inset_height(insets: [Frozen<Inset>], x: Int, y: Int) -> F32 {
  last = insets.last() else return F32.nan()
  earlier = inset_height(insets[..insets.size - 1], x, y)
  if earlier.is_nan() { own_height(last, x, y) } else { earlier }
}

spec fn Mosaic.main_height(self, x: Int, y: Int) -> F32 {
  @main.grid.height_at(@main.heights, x.floor_div(@cuts), y.floor_div(@cuts))
}

// The height that counts for a square.
spec fn Mosaic.height_at(self, x: Int, y: Int) -> F32 {
  height = inset_height(@insets, x, y)
  if height.is_nan() { @main_height(x, y) } else { height }
}

// What `load` gives one of a layer's own cells.
pub spec fn Mosaic.layer_height(self, number: Int, column: Int, row: Int, others: F32) -> F32 {
  opaque
  layer = @layers.get(number) else return F32.nan()
  (x, y) = (layer.left + column, layer.top + row)
  if not layer.has(x, y) { return F32.nan() }
  if @owners.get(cell_of(@main.grid, layer.cuts, x, y)) is not some(owner) or owner != number {
    return others
  }

  if number == 0 { @main.grid.height_at(@main.heights, x, y) } else { @height_at(x, y) }
}

// They're the heights that a layer's sum is of.
pub spec fn Mosaic.has_heights(self, number: Int, ground: Grid, heights: [F32]) -> Bool {
  opaque
  every column: Int, row: Int {
    identical(ground.height_at(heights, column, row), @layer_height(number, column, row, F32.nan()))
  }
}

// What `load` gives the layer's cell that has a square.
spec fn Mosaic.height_in(self, number: Int, x: Size, y: Size, others: F32) -> F32 {
  layer = @layers.get(number) else return F32.nan()
  (column, row) = if number == 0 { (x / @cuts, y / @cuts) } else { (x - layer.left, y - layer.top) }
  @layer_height(number, column, row, others)
}

// By `has_square_once`, each square that's a gap is one of these in its own layer.
pub spec fn Mosaic.is_gap(self, number: Int, column: Int, row: Int) -> Bool {
  @layers.get(number) is some(layer)
    and 0 <= column < layer.grid.columns
    and 0 <= row < layer.grid.rows
    and @layer_height(number, column, row, 0.0).is_nan()
}

pub spec fn Mosaic.has_gaps(self, number: Int, found: Gaps) -> Bool {
  opaque
  @layers.get(number) is some(layer)
    and every x: Size, y: Size { not @is_gap(number, x, y) or found.has(layer.grid, x, y) }
}

// One layer has the square, at the height that counts. To the sums of all the others it's a gap.
pub proof fn Mosaic.has_square_once(self, x: Size, y: Size) {
  require is_square(@main.grid, @cuts, x, y)
  claim any owner in 0..@layers.size {
    (every others: F32 { identical(@height_in(owner, x, y, others), @height_at(x, y)) })
      and every number in 0..@layers.size {
        number == owner or @height_in(number, x, y, F32.nan()).is_nan()
      }
  }

  square_is_owned(self, x, y)
}

// Insets that only repeat the main grid leave the height that counts as it was.
pub proof fn Mosaic.repeats_change_nothing(self, x: Int, y: Int) {
  require every fitted in @insets {
    own_height(fitted, x, y).is_nan() or identical(own_height(fitted, x, y), @main_height(x, y))
  }

  claim identical(@height_at(x, y), @main_height(x, y))

  height_is_an_insets(@insets, x, y)
}
