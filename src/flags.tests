import random
import ./grid { Raster }
import ./landscapes { Landscape, grid_of, place_at, terrain_at }
import ./patchworks { Patch, Patchwork }
import ./plain

fn flags_at(ground: Raster, x: F64, y: F64, height: F64, margin: Margin = 50.0) -> Flags {
  flags_of(ground, place_at(ground, x, y, height), margin)
}

fn flags_of(ground: Raster, place: Place, margin: Margin) -> Flags {
  terrain = terrain_at(ground, [place])
  near =
    nearest.weigh(terrain.nearest_cells(0), ground.grid.viewpoint(place), ground.grid.cell_size)
  assess(ground.grid, terrain.gaps, near, place, margin)
}

fn level_ground() -> Raster { grid_of(30, 20, 10.0, (_, _) => 100.0) }

test "a station that's exactly at the margin is clear" {
  (x, y) = each((5.0, 5.0), (25.0, 15.0), (12.3, 9.0))
  expect flags_at(level_ground(), x, y, 100.0).is_clear()
}

test "a station is clear if it's exactly at the margin by decimals that a float can't hold" {
  var ground = grid_of(3, 3, 1000.0, (_, _) => 100.0)
  ground.grid.west = 523_500.07
  place = Place { east: 524_500.07, north: 4_001_500.0, height: 100.0 }
  expect flags_of(ground, place, 1000.0).edge is none
}

test "a station that's exactly at the margin from a gap is clear" {
  ground = grid_of(110, 1, 30.0, (column, _) => if column == 100 { F64.nan() } else { 100.0 })
  place = Place { east: 502_000.0, north: 4_000_015.0, height: 100.0 }
  expect flags_of(ground, place, 1000.0).gap is none
}

test "a station that's exactly 2 m above the ground is clear" {
  expect flags_at(grid_of(3, 3, 10.0, (_, _) => 100.1), 1.5, 1.5, 102.1).height is none
}

// The next tests work out their answers in whole millimeters, where nothing is rounded. This is
// what the readers make of such a number.
fn meters(millimeters: Int) -> F64 { F64(millimeters) / 1000.0 }

test "a millimeter decides the edge and gap flags, wherever the grid is" (seed: u32) {
  var rng = random.new(seed)
  (size, extent) = (10 + rng.below(10.pow(2 + rng.below(6))), 10.pow(4 + rng.below(7)) * 9)
  (west, south) = (rng.below(2 * extent) - extent, rng.below(2 * extent) - extent)
  fifth = 1 + rng.below(size / 2)
  margin = 5 * fifth

  // The middle cell is a gap.
  ground = Raster {
    grid: Grid {
      west: meters(west),
      south: meters(south),
      cell_size: meters(size),
      columns: 7,
      rows: 7,
    },
    heights: List.filled_by(49, i => if i == 24 { F32.nan() } else { 0.0 }),
  }

  // At the margin from an edge, from the gap's side and from its corner, in any direction.
  gap = 3 * size
  spots = [(margin, gap), (gap - margin, gap), (gap - 3 * fifth, gap - 4 * fifth)]
  for _ in 0..20 {
    (first, second) = spots[rng.below(3)]
    var x = first + rng.below(3) - 1, y = second + rng.below(3) - 1
    for _ in 0..rng.below(4) { (x, y) = (7 * size - y, x) }
    place = Place { east: meters(west + x), north: meters(south + y), height: 0.0 }
    flags = flags_of(ground, place, meters(margin))

    (across, along) = (x - x.clamp(gap, gap + size), y - y.clamp(gap, gap + size))
    expect (flags.edge is not none) == ([x, y, 7 * size - x, 7 * size - y].any(to => to < margin))
    expect (flags.gap is not none) == (across * across + along * along < margin * margin)
  }
}

test "a station on the edge isn't outside the grid, and one a millimeter past it is" (seed: u32) {
  var rng = random.new(seed)
  (size, extent) = (10 + rng.below(100_000), 10.pow(4 + rng.below(7)) * 9)
  (west, south) = (rng.below(2 * extent) - extent, rng.below(2 * extent) - extent)
  var ground = grid_of(3, 3, meters(size), (_, _) => 0.0)
  (ground.grid.west, ground.grid.south) = (meters(west), meters(south))
  spots = [-1, 0, size, 3 * size, 3 * size + 1]
  for x in spots {
    for y in spots {
      place = Place { east: meters(west + x), north: meters(south + y), height: 0.0 }
      expect flags_of(ground, place, 1.0).is_outside()
        == not (0 <= x <= 3 * size and 0 <= y <= 3 * size)
    }
  }
}

test "a millimeter decides the height flag, at any height" (seed: u32) {
  var rng = random.new(seed)
  level = rng.below(23_990_000) - 11_995_000
  ground = grid_of(3, 3, 10.0, (_, _) => meters(level))
  for rise in [-2001, -2000, 2000, 2001] {
    expect (flags_at(ground, 1.5, 1.5, meters(level + rise)).height is not none)
      == (rise.abs() > 2000)
  }
}

test "a station near any of the four edges is flagged" {
  (x, y) = each((4.5, 10.0), (25.5, 10.0), (15.0, 4.5), (15.0, 15.5))
  flags = flags_at(level_ground(), x, y, 100.0)
  expect flags == Flags { edge: 45.0 }
  expect flags.lacks_terrain()
}

test "a station outside the grid is flagged, however small the margin" {
  expect flags_at(level_ground(), -40.0, 10.0, 7.0, margin: 0.001) == Flags { edge: -400.0 }
}

test "a station that's right on the edge or in a gap is flagged, however small the margin" {
  margin = each(5e-324, 1e-9, 1e-6, 0.001)
  expect flags_at(level_ground(), 0.0, 10.0, 100.0, margin).edge == 0.0
  holed = grid_of(3, 3, 10.0, (column, _) => if column == 1 { F64.nan() } else { 100.0 })
  expect flags_at(holed, 1.5, 1.5, 100.0, margin).gap == 0.0
}

test "the distance to the edge is to the nearest point of the grid's outline, from anywhere" (
  seed: u32,
) {
  var rng = random.new(seed), nearest = F64.infinity()
  (x, y) = (rng.below(90) - 30, rng.below(60) - 20)
  for column in 0..=30 {
    for row in 0..=20 {
      if column is 0 | 30 or row is 0 | 20 {
        nearest = min(nearest, F64((x - column).pow(2) + (y - row).pow(2)).sqrt() * 10.0)
      }
    }
  }

  expected = if 0 <= x <= 30 and 0 <= y <= 20 { nearest } else { -nearest }
  expect are_alike(flags_at(level_ground(), F64(x), F64(y), 100.0, 1000.0).edge, expected)
}

test "the nearest gap is the one that a search of every cell finds" (seed: u32, reach: u8) {
  var rng = random.new(seed)
  rarity = 2 + rng.below(200)
  ground = grid_of(23, 17, 10.0, (_, _) => if rng.below(rarity) == 0 { F64.nan() } else { 0.0 })
  (x, y) = (F64(rng.below(140) - 20) / 4.0, F64(rng.below(110) - 20) / 4.0)
  margin = F64(reach) + 0.1

  var nearest = F64.infinity()
  for index, height in ground.heights {
    if not height.is_nan() { continue }
    (left, top) = (F64(index % 23), F64(index / 23))
    nearest =
      min(nearest, (x - x.clamp(left, left + 1.0)).hypot(y - y.clamp(top, top + 1.0)) * 10.0)
  }

  flags = flags_at(ground, x, y, 0.0, margin)
  expect (flags.gap is not none) == (nearest < margin)
  if flags.gap is some(distance) {
    expect distance.is_near(nearest, 1e-9) and flags.lacks_terrain()
  }
}

test "a station that's well above or below the ground is flagged" {
  expect flags_at(level_ground(), 15.0, 10.0, 102.0).height is none
  expect flags_at(level_ground(), 15.0, 10.0, 102.5).height == 2.5
  expect flags_at(level_ground(), 15.0, 10.0, 70.0).height == -30.0
  expect not flags_at(level_ground(), 15.0, 10.0, 70.0).lacks_terrain()
}

test "a slope is flagged on a coarse grid, and not on a fine one" {
  cell_size = each(1.0, 90.0)
  ground = grid_of(9, 9, cell_size, (column, _) => F64(column - 4) * cell_size * 0.4)
  flags = flags_at(ground, 4.5, 4.5, 0.0, margin: 1.0)
  expect flags.height is none
  expect (flags.coarse is not none) == (cell_size == 90.0)
  expect flags.is_clear() == (cell_size == 1.0)
}

test "the coarse flag is that of the plain sum, however close it is to the limit" {
  ground = grid_of(9, 9, 10.0, (column, row) => F64(column * row) / 30.0)
  (x, y) = each((4.2, 4.7), (4.5, 4.0), (0.1, 8.9))

  // This homes in on the height at which the flag begins.
  var low = 0.0, high = -30.0
  for _ in 0..36 {
    middle = (low + high) / 2.0
    place = place_at(ground, x, y, middle)
    var pull = 0.0
    for row in max(whole_number(y.floor()) - 1, 0)..min(whole_number(y.floor()) + 2, 9) {
      for column in max(whole_number(x.floor()) - 1, 0)..whole_number(x.floor()) + 2 {
        pull += plain.cell_pull(ground, place, column, row)
      }
    }

    is_coarse = gravity.terrain(pull, 2.67) > 0.1
    coarse = flags_at(ground, x, y, middle).coarse
    expect (coarse is not none) == is_coarse
    if coarse is some(found) { expect found.is_near(pull, pull * 1e-5) }
    if is_coarse { high = middle } else { low = middle }
  }

  expect -30.0 < high and low < 0.0
}

fn flags_in(pieced: Mosaic, place: Place, margin: Margin) -> Flags {
  all_gaps = List.filled_by(pieced.layers.size, number => pieced.gaps_of(number))
  assess_in_mosaic(pieced, all_gaps, pieced.surroundings(place), place, margin)
}

fn are_alike(found: F64?, expected: F64?) -> Bool {
  if (found, expected) is (some(a), some(b)) { a.is_near(b, 1e-4) } else { found == expected }
}

// A square is 8 m wide, so a station that's on a line is exactly on it in each of the grids.
test "with insets, each flag is that of the main grid or of the grid of all squares" (
  kind: Landscape,
  seed: u32,
) {
  var rng = random.new(seed), work = patchworks.draw(kind, 30.0, 9.0, edit rng)
  work.main.grid.cell_size = 8.0 * F64(work.cuts)
  whole = work.squares()
  (x, y) = (rng.below(4 * whole.grid.columns + 9) - 4, rng.below(4 * whole.grid.rows + 9) - 4)
  place = place_at(whole, F64(x) / 4.0, F64(y) / 4.0, 1990.0 + F64(rng.below(20)))
  margin = F64(1 + rng.below(40))

  is_on_inset = work.patches.any(patch => {
    (column, row, own) = (x.floor_div(4) - patch.left, y.floor_div(4) - patch.top, patch.fine.grid)
    0 <= column < own.columns
      and 0 <= row < own.rows
      and not patch.fine.heights[row * own.columns + column].is_nan()
  })

  (by_cells, by_squares) = (flags_of(work.main, place, margin), flags_of(whole, place, margin))
  (found, close) =
    (flags_in(work.mosaic(), place, margin), if is_on_inset { by_squares } else { by_cells })
  expect work.mosaic().surroundings(place).is_on_inset == is_on_inset
  expect (found.edge, found.height, found.coarse) == (by_cells.edge, close.height, close.coarse)
  expect are_alike(found.gap, by_squares.gap)
}

test "insets that repeat the main grid change no edge or gap flag" (kind: Landscape, seed: u32) {
  var rng = random.new(seed), work = patchworks.draw(kind, 30.1, 9.0, edit rng)
  bare = Patchwork { ..work, patches: [] }.squares()
  for edit patch in work.patches {
    width = patch.fine.grid.columns
    for i, edit height in patch.fine.heights {
      if height.is_nan() { continue }
      height = bare.heights[(patch.top + i / width) * bare.grid.columns + patch.left + i % width]
    }
  }

  place = place_at(work.main, F64(rng.below(80)) / 10.0, F64(rng.below(60)) / 10.0, 2000.0)
  margin = 3.01 * F64(1 + rng.below(30))
  (found, before) = (flags_in(work.mosaic(), place, margin), flags_of(work.main, place, margin))
  expect (found.edge, found.gap) == (before.edge, before.gap)
}

test "a gap is found in any of a layer's areas, unless an inset fills it" {
  main = grid_of(3, 1, 200.0, (column, _) => if column == 1 { F64.nan() } else { 0.0 })
  (x, y) = each((3, 5), (150, 9), (130, 199))
  fine =
    grid_of(200, 200, 1.0, (column, row) => if (column, row) == (x, y) { F64.nan() } else { 0.0 })
  var work = Patchwork { main, cuts: 200, patches: [Patch { left: 200, top: 0, fine }] }
  place = place_at(main, 0.5, (F64(y) + 0.5) / 200.0, 0.0)
  expect flags_in(work.mosaic(), place, 1000.0).gap == F64(100 + x)

  work.patches.push(Patch { left: 200 + x, top: y, fine: grid_of(1, 1, 1.0, (_, _) => 0.0) })
  expect flags_in(work.mosaic(), place, 1000.0).gap is none
}

test "a station on a line is in the square to the east or south, wherever the grid is" (seed: u32) {
  var rng = random.new(seed)
  (cuts, side, extent) = (2 + rng.below(9), 10 + rng.below(9000), 10.pow(4 + rng.below(7)) * 9)
  (west, south) = (rng.below(2 * extent) - extent, rng.below(2 * extent) - extent)
  var main = grid_of(3, 3, meters(side * cuts), (_, _) => 0.0)
  (main.grid.west, main.grid.south) = (meters(west), meters(south))
  (left, top) = (rng.below(3 * cuts), rng.below(3 * cuts))
  patch = Patch { left, top, fine: grid_of(1, 1, meters(side), (_, _) => 0.0) }
  pieced = Patchwork { main, cuts, patches: [patch] }.mosaic()

  for x in [-1, 0, side - 1, side] {
    for y in [-1, 0, side - 1, side] {
      (east, north) = (west + left * side + x, south + (3 * cuts - top) * side - y)
      place = Place { east: meters(east), north: meters(north), height: 0.0 }
      expect pieced.surroundings(place).is_on_inset == (0 <= x < side and 0 <= y < side)
    }
  }
}
