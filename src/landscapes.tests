// Grids for tests.
import random
import ./grid { CellSize, Grid, Place, Raster, Side }
import ./pass { Tally, Workspace }
import ./plan { Plan }
import ./area { area_side, areas_across, areas_down }
import ./survey { Station }
import ./terrain { Terrain }

// The plain way to take a pass over a grid, which is one area after another.
pub fn plain_pass(ground: Raster, plan: Plan) -> Tally {
  var tally = Tally(plan), workspace = Workspace()
  for row in 0..areas_down(ground.grid) {
    for column in 0..areas_across(ground.grid) {
      edit area = workspace.area
      area.move_to(ground.grid, column, row)
      for line in 0..area.depth {
        (from, to) = (area.start_of(ground.grid, line), line * area_side)
        area.cells[to..to + area.width].copy_from(ground.heights[from..from + area.width])
      }

      tally.add(workspace.visit(plan))
    }
  }

  tally
}

pub fn terrain_at(ground: Raster, places: [Place]) -> Terrain {
  terrain.sum(ground.grid, stations_at(places), plan => plain_pass(ground, plan))
}

pub fn stations_at(places: [Place]) -> List<Station> {
  places.map(place => Station { place, reading: 0.0 })
}

pub fn grid_of(
  columns: Side,
  rows: Side,
  cell_size: CellSize,
  height: fn(Int, Int) -> F64,
) -> Raster {
  heights = List.filled_by(columns * rows, i => F32(height(i % columns, i / columns)))
  Raster { grid: Grid { west: 500_000.0, south: 4_000_000.0, cell_size, columns, rows }, heights }
}

// The place at x, y cells from the grid's northwest corner.
pub fn place_at(ground: Raster, x: F64, y: F64, height: F64) -> Place {
  north = ground.grid.south + (F64(ground.grid.rows) - y) * ground.grid.cell_size
  Place { east: ground.grid.west + x * ground.grid.cell_size, north, height }
}

// Apart from the hills, these are the shapes that a block's mean height describes worst.
pub type Landscape = hills | noise | spikes | cliff | checkers | islands

// The heights stay within about `relief` of 2,000 m.
pub fn make(
  kind: Landscape,
  columns: Side,
  rows: Side,
  cell_size: CellSize,
  relief: F64,
  seed: u32,
) -> Raster {
  var rng = random.new(seed)
  phase = rng.float() * 6.0
  grid_of(columns, rows, cell_size, (column, row) => {
    (x, y) = (F64(column), F64(row))
    hills = (x / 23.0 + phase).sin() * (y / 17.0).cos() + (x / 3.1 + y / 4.3).sin() / 9.0
    2000.0
      + relief * match kind {
        :hills => hills
        :noise => rng.float() * 2.0 - 1.0
        :spikes => if rng.below(90) == 0 { 1.0 } else { 0.0 }
        :cliff => if x + y * phase > F64(columns) / 2.0 { 1.0 } else { -1.0 }
        :checkers => F64((column + row) % 2)
        :islands => if hills < 0.0 or rng.below(9) == 0 { F64.nan() } else { hills }
      }
  })
}
