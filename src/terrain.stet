// Sums the pull of a whole grid at a station: exactly for the closest cells, by a series for the
// cells beyond them, and farther out in blocks that are as large as the tolerance allows.
import math { pi }
import parallel
import ./blocks { Blocks, Row }
import ./grid { CellSize, Grid, Side, Viewpoint }
import ./kernels { Origin }
import ./prism
import ./tiling { Share, Tile, Weighing, lanes }

// The blocks of one sum may together be wrong by this many meters of pull, on top of their relative
// allowance. The stated 0.001 mGal for each g/cm³ is 0.15 m, and the rest is left for rounding.
const absolute_allowance = 0.1

// The tiles of one level, row by row.
data Layer<T> { columns: Size, rows: Size, tiles: List<T> }

// A grid at every level of detail. Its heights are in cells, and `levels[0]` is level 1.
pub type Terrain {
  pub readonly columns: Side,
  pub readonly rows: Side,
  cell_size: CellSize,
  cells: Layer<Row>,
  levels: List<Layer<Blocks>>,
  slack: F32,
}

pub fn Terrain.new(ground: Grid) -> Terrain {
  cells = layer_over(
    ground.columns,
    ground.rows,
    [F32.nan(); lanes],
    (edit tile, k, column, row) => {
      tile[k] = F32(F64(ground.heights[row * ground.columns + column]) / ground.cell_size)
    },
  )

  var levels = List<Layer<Blocks>>()
  for level in 0..tiling.top_tile(ground.columns, ground.rows).level {
    side = F32(1 << (2 * level))
    next = if levels.last() is some(below) {
      summarize(below, tile => blocks.merge_blocks(tile, side))
    } else {
      summarize(cells, tile => blocks.merge_cells(tile))
    }

    levels.push(next)
  }

  // The allowance is shared out by area / distance^2, over ground that's at least a cell away.
  // That adds up to the most when the ground forms a disk around the station.
  most = pi * (F64(ground.heights.size) / pi).log1p()
  slack = F32(absolute_allowance / ground.cell_size / most)

  Terrain {
    columns: ground.columns,
    rows: ground.rows,
    cell_size: ground.cell_size,
    cells,
    levels,
    slack,
  }
}

fn summarize<T>(below: Layer<T>, merge: pure fn(T) -> blocks.Block<F32>) -> Layer<Blocks> {
  layer_over(
    below.columns,
    below.rows,
    blocks.filled([F32(0); lanes]),
    (edit tile, k, column, row) => { blocks.set_part(edit tile, k, merge(below.at(column, row))) },
  )
}

// Gathers `columns` x `rows` parts into tiles. The lanes beyond the edge stay as in `empty`.
fn layer_over<T: Plain>(
  columns: Size,
  rows: Size,
  empty: T,
  fill: pure fn(edit T, tiling.Lane, Size, Size),
) -> Layer<T> {
  (across, down) = (columns.ceil_div(4), rows.ceil_div(4))
  tiles = parallel.filled_by(across * down, index => {
    var tile = empty
    (left, top) = (index % across * 4, index / across * 4)
    for k in 0..lanes {
      (column, row) = (left + k % 4, top + k / 4)
      if column < columns and row < rows { fill(edit tile, k, column, row) }
    }

    tile
  })

  Layer { columns: across, rows: down, tiles }
}

fn Layer.at(self, column: Size, row: Size) -> read T { @tiles[row * @columns + column] }

// The pull of all the ground at a station, in meters.
pub fn Terrain.pull(self, view: Viewpoint) -> F64 {
  var total = 0.0
  for share in @shares(view) { total += share.weighing.pull }
  total * @cell_size
}

pub fn Terrain.shares(self, view: Viewpoint) -> List<Share> {
  // Every cell of the grid counts exactly once.
  claim every column in 0..@columns {
    every row in 0..@rows { tiling.times_counted(result, column, row) == 1 }
  }

  // It's rounded as the grid's heights are, so that ground at the station's height is level.
  height = F32(F64(F32(view.height)) / @cell_size)
  var shares = List<Share>()
  tiling.walk(tiling.top_tile(@columns, @rows), edit shares, tile => @weigh(tile, view, height))
  shares
}

fn Terrain.weigh(self, tile: Tile, view: Viewpoint, height: F32) -> Weighing {
  // The station is measured from the tile in F64, so that F32 is precise enough on any grid.
  side = F64(tile.part_side())
  x = view.x - F64(tile.column) * 4.0 * side
  y = view.y - F64(tile.row) * 4.0 * side
  station = Origin { x: F32(x), y: F32(y), height }
  if tile.level > 0 {
    parts = @levels[tile.level - 1].at(tile.column, tile.row)
    return kernels.weigh_blocks(parts, F32(side), station, @slack)
  }

  heights = @cells.at(tile.column, tile.row)
  Weighing { pull: far_pull, opened: close } = kernels.weigh_cells(heights, station)
  var pull = far_pull, left = close
  while left != 0 {
    k = left.trailing_zeros()
    pull += prism.pull(F64(k % 4) - x, F64(k / 4) - y, F64(heights[k]) - F64(height))
    left &= left - 1
  }

  Weighing { pull, opened: 0 }
}
