import random

// Summarizes 32 x 32 cells of 2 m in two steps, as the program does.
fn summarize(heights: [F32]) -> Tile {
  var area = Area {}, quarters = [empty_tile; 4], tile = empty_tile
  for i, height in heights { area.cells[i / 32 * area_side + i % 32] = height }
  for q, edit quarter in quarters {
    _ = of_cells(area, q % 2 * 16, q / 2 * 16, 2.0, edit quarter)
  }

  of_quarters(quarters, 8.0, edit tile)
  tile
}

// The mean over a block of 8 x 8 cells of f(x, y, height), which is taken as 0 on a gap.
fn mean(heights: [F32], lane: Lane, f: fn(F64, F64, F64) -> F64) -> F64 {
  var total = 0.0
  for i in 0..64 {
    height = heights[(row_of(lane) * 8 + i / 8) * 32 + column_of(lane) * 8 + i % 8]
    if not height.is_nan() {
      total += f((F64(i % 8) - 3.5) / 8.0, (F64(i / 8) - 3.5) / 8.0, F64(height))
    }
  }

  total / 64.0
}

fn expect_spread(found: Spread<F32>, heights: [F32], lane: Lane, f: fn(F64) -> F64) {
  // Over a cell, the mean of x^2 is 1/768 more than at its center.
  expect F64(found.x).is_near(mean(heights, lane, (x, _, z) => x * f(z)), 1e-5)
  expect F64(found.y).is_near(mean(heights, lane, (_, y, z) => y * f(z)), 1e-5)
  expect F64(found.xy).is_near(mean(heights, lane, (x, y, z) => 2.0 * x * y * f(z)), 1e-5)
  expect F64(found.xx)
    .is_near(mean(heights, lane, (x, _, z) => (x * x - 63.0 / 768.0) * f(z)), 1e-5)
  expect F64(found.yy)
    .is_near(mean(heights, lane, (_, y, z) => (y * y - 63.0 / 768.0) * f(z)), 1e-5)
}

test "merged moments are those of the cells themselves" (seed: u32, gap_share: u8, lane: Lane) {
  var rng = random.new(seed)
  var heights = List.filled_by(1024, i => {
    height = F32(rng.float() * 16.0 + F64(i % 32 * (i / 32)) / 25.0)
    if rng.below(256) < gap_share { F32.nan() } else { height }
  })

  heights[(row_of(lane) * 8 + rng.below(8)) * 32 + column_of(lane) * 8 + rng.below(8)] = 48.0

  block = block_at(summarize(heights), lane)
  known = mean(heights, lane, (_, _, _) => 1.0)
  height = mean(heights, lane, (_, _, z) => z) / known
  hh = mean(heights, lane, (_, _, z) => ((z - height) / 16.0).powi(2)) / known
  expect F64(block.known) == known
  expect F64(block.height).is_near(height, 1e-5)
  expect F64(block.hh).is_near(hh, 1e-5)

  expect_spread(block.m, heights, lane, _ => 1.0)
  expect_spread(block.h, heights, lane, z => (z - height) / 16.0)
  expect_spread(block.g, heights, lane, z => ((z - height) / 16.0).powi(2) - hh)

  fourth = mean(heights, lane, (_, _, z) => ((z - height) / 16.0).powi(4))
  expect F64(block.hg)
    .is_near(mean(heights, lane, (_, _, z) => ((z - height) / 16.0).powi(3)), 1e-5)
  expect F64(block.gg).is_near(fourth - known * hh * hh, 1e-5)
  expect F64(block.bulk).is_near(fourth.sqrt(), 1e-5)
  expect mean(heights, lane, (_, _, z) => max((z - height).abs() / 16.0 - F64(block.relief), 0.0))
    < 1e-6
}

test "a tile of gaps is empty" { expect summarize(List.filled(1024, F32.nan())) == empty_tile }

test "level ground keeps its height, and has no relief" {
  every_nth = each(7, 9999)
  tile =
    summarize(List.filled_by(1024, i => if i % every_nth == 1 { F32.nan() } else { F32(1234.567) }))
  expect (tile.height, tile.relief, tile.hh) == ([1234.567; lanes], [0.0; lanes], [0.0; lanes])
}
