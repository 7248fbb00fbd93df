import math { tau }
import random
import ./grid { Place }
import ./landscapes { Landscape, grid_of, place_at }
import ./plain

// The stated tolerance. 0.001 mGal for each g/cm³ is just under 0.15 m of pull.
fn is_within_tolerance(pull: F64, exact: F64) -> Bool {
  (pull - exact).abs() <= 0.001 * exact + 0.149
}

fn pull_at(ground: Grid, place: Place) -> F64 { Terrain(ground).pull(ground.viewpoint(place)) }

table Scale | cell_size: CellSize | relief: F64 {
  tiny      | 0.01                | 9000.0
  lidar     | 1.0                 | 30.0
  lowland   | 30.0                | 8.0
  alpine    | 30.0                | 900.0
  huge      | 100_000.0           | 9000.0
}

test "a sum matches the plain one, on any grid and from anywhere" (
  kind: Landscape,
  scale: Scale,
  columns: u8,
  rows: u8,
  seed: u32,
) {
  ground =
    landscapes.make(kind, Int(columns) + 1, Int(rows) % 20 + 1, scale.cell_size, scale.relief, seed)
  var rng = random.new(seed)

  // Quarters of a cell put many stations on an edge or a corner, and some are outside the grid.
  x = F64(rng.below(ground.columns * 4 + 200) - 100) / 4.0
  y = F64(rng.below(ground.rows * 4 + 40) - 20) / 4.0
  place = place_at(ground, x, y, 2000.0 + scale.relief * F64(rng.below(5) - 2) / 2.0)

  pull = pull_at(ground, place)
  expect pull >= 0.0
  expect is_within_tolerance(pull, plain.total_pull(ground, place))
}

test "a sum matches the plain one on a grid that's long enough for large blocks" {
  ground = landscapes.make(each(Landscape.all), 1101, 19, 30.0, 400.0, 7)
  place = place_at(ground, 20.3, 9.9, 2100.0)
  expect is_within_tolerance(pull_at(ground, place), plain.total_pull(ground, place))

  shares = Terrain(ground).shares(ground.viewpoint(place))
  expect shares.any(share => share.tile.level == 2 and share.weighing.pull > 0.0)
  expect shares.size * lanes < ground.heights.size / 2
}

// The tolerance could hide one lost cell in a whole landscape, but not on its own among gaps.
test "a lone cell is counted once, wherever it is" {
  (columns, rows) = each((70, 5), (5, 70))
  for lone in 0..columns * rows {
    ground = grid_of(columns, rows, 1000.0, (column, row) => {
      if row * columns + column == lone { 900.0 } else { F64.nan() }
    })

    place = place_at(ground, 1.25, 2.5, 0.0)
    exact = plain.cell_pull(ground, place, lone % columns, lone / columns)
    expect pull_at(ground, place).is_near(exact, exact * 0.01)
  }
}

test "level ground has no pull at all" {
  ground = grid_of(90, 70, 7.3, (column, _) => if column == 50 { F64.nan() } else { 1234.567 })
  expect pull_at(ground, place_at(ground, 3.5, 8.0, 1234.567)) == 0.0
}

test "a mast over a wide plain feels almost the whole slab" {
  ground = grid_of(150, 150, 100.0, (_, _) => 0.0)
  expect pull_at(ground, place_at(ground, 75.2, 74.9, 10.0)).is_near(tau * 10.0, 0.05)
}

test "the farthest station and the steepest ground that the ranges allow give a finite sum" {
  ground = grid_of(40, 40, 0.01, (column, row) => if (column + row) % 3 == 0 {
    12_000.0
  } else {
    -12_000.0
  })

  far = Place { east: -1e8, north: 1e8, height: 12_000.0 }
  expect 0.0 <= pull_at(ground, far) < 1e-9

  near = place_at(ground, -200.0, 20.0, -12_000.0)
  expect is_within_tolerance(pull_at(ground, near), plain.total_pull(ground, near))
}

test "the blocks' shares of the absolute tolerance add up to less than it" {
  cell_size = each(0.5, 30.0)
  terrain = Terrain(grid_of(80, 80, cell_size, (_, _) => 0.0))

  // A station in the middle is the worst case. These are the ground's quarter cells around it.
  var allowed = 0.0
  for i in -80..80 {
    for j in -80..80 {
      distance = (F64(i) / 2.0 + 0.25).hypot(F64(j) / 2.0 + 0.25)
      if distance >= 1.0 { allowed += F64(terrain.slack) * 0.25 / (distance * distance) }
    }
  }

  expect allowed * cell_size < 0.149
}
