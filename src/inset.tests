import random

// 4 x 3 cells of 100 m.
const region = Grid { west: 1000.0, south: 5000.0, cell_size: 100.0, columns: 4, rows: 3 }

fn level(ground: Grid) -> Raster {
  Raster { grid: ground, heights: List.filled(ground.columns * ground.rows, 0.0) }
}

// Where the inset goes, or how its refusal starts.
fn verdict(main: Grid, own: Grid, cuts: Cuts? = none) -> Text {
  {
    inset = fit(main, cuts else choose_cuts(main, own), level(own))
    "at {inset.left}, {inset.top}"
  } catch e {
    copy e.message.cut(':').0
  }
}

fn verdict_at(west: F64, south: F64, cell_size: grid.CellSize, columns: Int, rows: Int) -> Text {
  verdict(region, Grid { west: 1000.0 + west, south: 5000.0 + south, cell_size, columns, rows })
}

const wrong_size = "its cell size is wrong"
const out_of_line = "it doesn't line up with the main grid"
const outside = "it reaches outside the main grid"

test "an inset may cover part of a cell, or the whole grid" {
  expect verdict_at(125.0, 150.0, 25.0, 1, 1) == "at 5, 5"
  expect verdict_at(0.0, 0.0, 50.0, 8, 6) == "at 0, 0"
}

test "a cell is cut into 2 to 200 squares each way" {
  expect verdict_at(0.0, 0.0, 0.5, 3, 3) == "at 0, 597"
  expect verdict_at(0.0, 0.0, each(100.0, 300.0, 70.0, 40.0, 100.0 / 201.0, 0.01), 1, 1)
    == wrong_size
}

test "a later inset needs the first one's squares" {
  expect verdict(region, Grid { ..region, cell_size: each(25.0, 100.0) }, 2) == wrong_size
}

test "a rounded cell size is only wrong once it adds up" {
  expect verdict_at(0.0, 0.0, 33.33, 10, 1) == "at 0, 8"
  expect verdict_at(0.0, 0.0, 33.33, 11, 1) == wrong_size
  expect verdict_at(0.02, 0.0, 33.33, 11, 1) == "at 0, 8"
  expect verdict_at(-0.02, 0.0, 33.33, 9, 1) == out_of_line
}

test "one square beyond any edge is outside" {
  (west, south) = each((-50.0, 0.0), (350.0, 0.0), (0.0, -50.0), (0.0, 250.0), (9e7, -9e7))
  expect verdict_at(west, south, 50.0, 2, 2) == outside
}

// This works in whole micrometers, where nothing is rounded.
test "a micrometer decides whether each side lines up, wherever the grid is" (seed: u32) {
  var rng = random.new(seed)
  (cuts, thousandth) = (2 + rng.below(199), 11 + rng.below(10.pow(1 + rng.below(5))))
  (side, extent) = (1000 * thousandth, 9 * 10.pow(6 + rng.below(8)))
  (west, south) = (rng.below(2 * extent) - extent, rng.below(2 * extent) - extent)
  main = Grid {
    west: F64(west) / 1e6,
    south: F64(south) / 1e6,
    cell_size: F64(side * cuts) / 1e6,
    columns: 5,
    rows: 4,
  }

  (columns, rows, growth) = (1 + rng.below(3), 1 + rng.below(3), rng.below(3) - 1)
  (left, bottom) = (rng.below(5 * cuts - columns + 1), rng.below(4 * cuts - rows + 1))
  x = (rng.below(3) - 1) * thousandth + rng.below(3) - 1
  y = (rng.below(3) - 1) * thousandth + rng.below(3) - 1
  own = Grid {
    west: F64(west + left * side + x) / 1e6,
    south: F64(south + bottom * side + y) / 1e6,
    cell_size: F64(side + growth) / 1e6,
    columns,
    rows,
  }

  fits = [x, y, x + columns * growth, y + rows * growth].all(miss => miss.abs() <= thousandth)
  expect verdict(main, own)
    == if fits { "at {left}, {4 * cuts - bottom - rows}" } else { out_of_line }
}

// The main grid has a gap between two heights, and the inset starts halfway across the first.
fn datum_error_of(base: F64, heights: [F64]) -> F64? {
  main = Raster {
    grid: Grid { ..region, columns: 3, rows: 1 },
    heights: [F32(base), F32.nan(), F32(base + 100.0)],
  }

  own = Grid { ..region, columns: heights.size, rows: 1 }
  fine = Raster { grid: own, heights: heights.map(height => F32(base + height)) }
  Inset { left: 1, top: 1, fine }.datum_error(main, 2)
}

test "the datum goes by the squares where both grids have a height" {
  expect datum_error_of(0.0, [40.0, 900.0, 900.0, 120.0, F64.nan()]) == 30.0
  expect datum_error_of(0.0, [-50.0, 0.0, 0.0, 110.0, 107.0]) == -11.0
  expect datum_error_of(0.0, [50.0, 0.0, 0.0, 50.0]) is none
  expect datum_error_of(0.0, [F64.nan(), 900.0, 900.0]) is none
}

test "a mean of exactly 10 m is no error, at any height" {
  (base, sign) = (each(0.1, 506.3, 1020.7, 4090.9, 8187.3, -8187.3), each(1.0, -1.0))
  expect datum_error_of(base, [sign * 10.0]) is none
  expect datum_error_of(base, [sign * 10.002]) is not none
}
