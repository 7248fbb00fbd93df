import math { tau }
import random
import sim
import tasks
import ./ascii_grid
import ./grid { CellSize, Place, Raster }
import ./landscapes { Landscape, grid_of, place_at, plain_pass, stations_at, terrain_at }
import ./nearest
import ./plain

// The stated tolerance. 0.001 mGal for each g/cm³ is just under 0.15 m of pull.
fn is_within_tolerance(pull: F64, exact: F64) -> Bool {
  (pull - exact).abs() <= 0.001 * exact + 0.149
}

fn pull_of(terrain: Terrain, station: Size, ground: Raster, place: Place) -> F64 {
  view = ground.grid.viewpoint(place)
  near = nearest.weigh(terrain.nearest_cells(station), view, ground.grid.cell_size)
  near.total(view) + terrain.outer_pull(station)
}

fn pull_at(ground: Raster, place: Place) -> F64 {
  pull_of(terrain_at(ground, [place]), 0, ground, place)
}

table Scale | cell_size: CellSize | relief: F64 {
  tiny      | 0.01                | 9000.0
  lidar     | 1.0                 | 30.0
  lowland   | 30.0                | 8.0
  alpine    | 30.0                | 900.0
  huge      | 100_000.0           | 9000.0
}

test "a sum matches the plain one, on any grid and from anywhere" (
  kind: Landscape,
  scale: Scale,
  columns: u8,
  rows: u8,
  seed: u32,
) {
  ground =
    landscapes.make(kind, Int(columns) + 1, Int(rows) % 20 + 1, scale.cell_size, scale.relief, seed)
  var rng = random.new(seed)

  // Quarters of a cell put many stations on an edge or a corner, and some are outside the grid.
  x = F64(rng.below(ground.grid.columns * 4 + 200) - 100) / 4.0
  y = F64(rng.below(ground.grid.rows * 4 + 40) - 20) / 4.0
  place = place_at(ground, x, y, 2000.0 + scale.relief * F64(rng.below(5) - 2) / 2.0)

  pull = pull_at(ground, place)
  expect pull >= 0.0
  expect is_within_tolerance(pull, plain.total_pull(ground, place))
}

test "a sum matches the plain one on a grid that's long enough for large blocks" {
  ground = landscapes.make(each(Landscape.all), 1101, 19, 30.0, 400.0, 7)
  place = place_at(ground, 20.3, 9.9, 2100.0)
  expect is_within_tolerance(pull_at(ground, place), plain.total_pull(ground, place))
}

test "a sum matches the plain one on a grid of many areas" (
  kind: Landscape,
  scale: Scale,
  seed: u32,
) {
  var rng = random.new(seed)

  // A station has to be within 100,000 km, which is under 1,000 of the hugest cells.
  (long, short) = (300 + rng.below(if scale is :huge { 640 } else { 900 }), 1 + rng.below(3))
  (columns, rows) = if rng.below(2) == 0 { (long, short) } else { (short, long) }
  ground = landscapes.make(kind, columns, rows, scale.cell_size, scale.relief, seed)
  (x, y) = (F64(rng.below(columns * 2 + 40) - 20) / 2.0, F64(rng.below(rows * 2 + 40) - 20) / 2.0)
  place = place_at(ground, x, y, 2000.0 + scale.relief * F64(rng.below(5) - 2) / 2.0)
  expect is_within_tolerance(pull_at(ground, place), plain.total_pull(ground, place))
}

const example_grid: [u8] = embed "../example/terrain.asc"

test "a sum matches the plain one on the example's terrain" {
  file = ascii_grid.open(:memory(copy example_grid))
  var reader = file.reader(), heights = List<F32>()
  count = file.read_piece(0, edit reader, edit heights).heights
  ground = Raster { grid: file.ground, heights: copy heights[..count] }
  (column, row) = each((45, 45), (20, 61), (1, 88))
  place = place_at(
    ground,
    F64(column) + 0.3,
    F64(row) + 0.8,
    F64(heights[row * file.ground.columns + column]),
  )

  // On ordinary ground it's far closer than the tolerance asks.
  expect pull_at(ground, place).is_near(plain.total_pull(ground, place), 0.01)
}

// Counts the passes, too.
fn sum_at(ground: Raster, place: Place) -> (F64, Int) {
  var passes = 0
  terrain = sum(ground.grid, stations_at([place]), plan => {
    passes += 1
    plain_pass(ground, plan)
  })

  (pull_of(terrain, 0, ground, place), passes)
}

test "hills take one pass, and distant needles on fine cells take more" {
  hills = landscapes.make(:hills, 1101, 19, 30.0, 400.0, 7)
  expect sum_at(hills, place_at(hills, 20.3, 9.9, 2100.0)).1 == 1

  needles = grid_of(700, 32, 10.0, (column, row) => if column > 300 and (column + row) % 2 == 0 {
    12_000.0
  } else {
    0.0
  })

  place = place_at(needles, 20.3, 9.9, 0.0)
  (pull, passes) = sum_at(needles, place)
  expect passes > 1
  expect is_within_tolerance(pull, plain.total_pull(needles, place))
}

test "a station's sum doesn't depend on the other stations" {
  ground = landscapes.make(:islands, 600, 9, 10.0, 900.0, 3)
  places = List.filled_by(80, i => place_at(ground, F64(i * i % 301), 4.4, 1500.0 + F64(i) * 9.0))
  together = terrain_at(ground, places)
  for i in [0, 17, 79] {
    expect pull_of(together, i, ground, places[i]) == pull_at(ground, places[i])
  }
}

// The tolerance could hide one lost cell in a whole landscape, but not on its own among gaps.
test "a lone cell is counted once, wherever it is" {
  (columns, rows) = each((70, 5), (5, 70))
  for lone in 0..columns * rows {
    ground = grid_of(columns, rows, 1000.0, (column, row) => {
      if row * columns + column == lone { 900.0 } else { F64.nan() }
    })

    place = place_at(ground, 1.25, 2.5, 0.0)
    exact = plain.cell_pull(ground, place, lone % columns, lone / columns)
    expect (pull_at(ground, place) / exact).round() == 1.0

    // The usual allowance would let so small a pull be rougher than this.
    strict = sum(ground.grid, stations_at([place]), plan => plain_pass(ground, plan), certain)
    expect pull_of(strict, 0, ground, place).is_near(exact, exact * 0.01)
  }
}

test "a lone cell is counted once, in any area and from any station" (seed: u32) {
  var rng = random.new(seed)
  (long, short) = (129 + rng.below(900), 1 + rng.below(8))
  (columns, rows) = [(long, short), (short, long), (131, 131)][rng.below(9) / 4]
  (column, row) = (rng.below(columns), rng.below(rows))
  ground =
    grid_of(columns, rows, 10.0, (x, y) => if (x, y) == (column, row) { 9000.0 } else { F64.nan() })

  // Half of the stations are so close that it may be one of their nearest cells.
  places = List.filled_by(12, i => {
    reach = if i % 2 == 0 { 3.0 } else { F64(long) }
    (across, down) = (rng.float() * 2.0 - 1.0, rng.float() * 2.0 - 1.0)
    place_at(ground, F64(column) + across * reach, F64(row) + down * reach, 0.0)
  })

  terrain = terrain_at(ground, places)
  for i, place in places {
    expect (
      pull_of(terrain, i, ground, place) / plain.cell_pull(ground, place, column, row)
    ).round() == 1.0
  }
}

test "level ground has no pull at all" {
  ground = grid_of(90, 70, 7.3, (column, _) => if column == 50 { F64.nan() } else { 1234.567 })
  expect pull_at(ground, place_at(ground, 3.5, 8.0, 1234.567)) == 0.0
}

test "a mast over a wide plain feels almost the whole slab" {
  ground = grid_of(150, 150, 100.0, (_, _) => 0.0)
  expect pull_at(ground, place_at(ground, 75.2, 74.9, 10.0)).is_near(tau * 10.0, 0.05)
}

test "the farthest station and the steepest ground that the ranges allow give a finite sum" {
  ground = grid_of(40, 40, 0.01, (column, row) => if (column + row) % 3 == 0 {
    12_000.0
  } else {
    -12_000.0
  })

  far = Place { east: -1e8, north: 1e8, height: 12_000.0 }
  expect 0.0 <= pull_at(ground, far) < 1e-9

  near = place_at(ground, -200.0, 20.0, -12_000.0)
  expect is_within_tolerance(pull_at(ground, near), plain.total_pull(ground, near))
}

test "a sum is only settled if its bound is within the stated tolerance" (pull: u16, error: u16) {
  total = Sum { pull: F64(pull), error: F64(error) / 1000.0 }
  if is_settled(total, 1.0) {
    expect is_within_tolerance(total.pull, total.pull - total.error)
  }
}

test "a sum keeps within its portion of the absolute tolerance" {
  ground = landscapes.make(each(Landscape.all), 400, 30, 10.0, 12.0, 5)
  (place, portion) = (place_at(ground, 20.3, 9.9, 2000.0), each(0.5, 1e-5))
  terrain =
    sum(ground.grid, stations_at([place]), plan => plain_pass(ground, plan), portion: portion)
  exact = plain.total_pull(ground, place)
  expect pull_of(terrain, 0, ground, place).is_near(exact, 0.001 * exact + 0.149 * portion)
}

test "sums that are settled within their portions are within the tolerance together" (
  pulls: [u8; 4],
  errors: [u8; 4],
) {
  parts = List.filled_by(4, i => Sum { pull: F64(pulls[i]) / 9.0, error: F64(errors[i]) / 2000.0 })
  settled = parts.filter(part => is_settled(part, 0.25))
  (pull, error) = (settled.sum(part => part.pull), settled.sum(part => part.error))
  expect is_within_tolerance(pull, pull - error)
}

test "a sum from afar matches the plain one, or is left undone" (
  kind: Landscape,
  scale: Scale,
  seed: u32,
) {
  var rng = random.new(seed)
  ground =
    landscapes.make(kind, 1 + rng.below(140), 1 + rng.below(3), scale.cell_size, scale.relief, seed)
  places = List.filled_by(18, _ => {
    place_at(ground, rng.float() * 900.0 - 400.0, rng.float() * 400.0 - 200.0, 2000.0)
  })

  pulls = sum_from_afar(ground.grid, stations_at(places), plan => plain_pass(ground, plan), 0.01)
  for i in [0, 15, 17] {
    exact = plain.total_pull(ground, places[i])
    expect pulls[i].is_nan() or pulls[i].is_near(exact, 0.001 * exact + 0.00149)
  }
}

test "only a station that's far outside the grid, on any side, is summed from afar" {
  ground = landscapes.make(:hills, 40, 20, 10.0, 300.0, 1)
  spots = [(-900.0, 9.0), (940.0, 9.0), (9.0, -900.0), (9.0, 920.0), (9.0, 9.0), (-127.0, 147.0)]
  places = List.filled_by(2100, i => place_at(ground, spots[i % 6].0, spots[i % 6].1, 0.0))
  pulls = sum_from_afar(ground.grid, stations_at(places), plan => plain_pass(ground, plan), 1.0)
  exact = places[..4].map(place => plain.total_pull(ground, place))
  for i, pull in pulls {
    expect if i % 6 < 4 { pull.is_near(exact[i % 6], 0.001 * pull) } else { pull.is_nan() }
  }
}

// The grid is one area, so nothing is beyond the zone, and all of the error is the zone's.
test "a zone that's summed too roughly is noticed, and summed again" {
  ground = landscapes.make(each(Landscape.noise, :spikes, :checkers), 128, 40, 10.0, 900.0, 5)
  (place, careless) =
    (place_at(ground, 20.3, 9.9, 2000.0), Allowance { relative: 0.0, absolute: 1e9 })
  var passes = 0
  terrain = sum(ground.grid, stations_at([place]), plan => {
    passes += 1
    plain_pass(ground, plan)
  }, careless)

  expect passes > 1
  expect is_within_tolerance(pull_of(terrain, 0, ground, place), plain.total_pull(ground, place))
}

// No proof follows the areas through the cores' lock, so this is checked on every run.
test "a pass that misses an area, or adds one twice, gives no sum" {
  sim.allow_panics(1)
  ground = grid_of(130, 2, 10.0, (_, _) => 5.0)
  columns = each([0].list(), [1, 0], [0, 1, 1])
  is_summed = tasks.isolated(() => {
    plan = Plan(ground.grid, [], 1, quick)
    var tally = Tally(plan), workspace = pass.Workspace()
    for column in columns {
      workspace.area.move_to(ground.grid, column, 0)
      tally.add(workspace.visit(plan))
    }

    finish(plan, edit tally).is_empty()
  }) catch _ {
    false
  }

  expect is_summed == (columns == [1, 0])
}
