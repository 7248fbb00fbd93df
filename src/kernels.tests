import random
import ./plain

type Shape = level | slope | rough | spike | cliff

// A tile of cells around height 0, in which about `gaps` of 256 cells are missing.
fn cells(shape: Shape, relief: F64, gaps: u8, edit rng: random.Rng) -> Row {
  var heights = [F32(0); lanes]
  peak = rng.below(lanes)
  for k in 0..lanes {
    height = match shape {
      :level => 0.0
      :slope => F64(k % 4 + k / 4) / 6.0
      :rough => rng.float() - 0.5
      :spike => if k == peak { 1.0 } else { 0.0 }
      :cliff => if k % 4 < 2 { -1.0 } else { 1.0 }
    }

    heights[k] = if k != peak and rng.below(256) < gaps { F32.nan() } else { F32(height * relief) }
  }

  heights
}

fn plain_pull(heights: Row, station: Origin, left_out: Parts = 0) -> F64 {
  var sum = 0.0
  for k in 0..lanes {
    if heights[k].is_nan() or tiling.has_lane(left_out, k) { continue }
    (x, y) = (F64(k % 4) - F64(station.x), F64(k / 4) - F64(station.y))
    sum += plain.prism_pull(x, y, 1.0, F64(heights[k]) - F64(station.height))
  }

  sum
}

// A station at `distance` from the tile's middle, in any direction.
fn station_at(distance: F64, height: F64, edit rng: random.Rng) -> Origin {
  angle = rng.float() * 6.3
  Origin {
    x: F32(2.0 + distance * angle.cos()),
    y: F32(2.0 + distance * angle.sin()),
    height: F32(height),
  }
}

test "a block's estimate is within its own error bound" (seed: u32, shape: Shape, gaps: u8) {
  var rng = random.new(seed)
  for relief in [0.1, 3.0, 40.0] {
    heights = cells(shape, relief, gaps, edit rng)
    block = blocks.merge_cells(heights)
    for distance in [8.0, 20.0, 60.0, 200.0] {
      for height in [0.0, relief, -25.0, 900.0] {
        station = station_at(distance, height, edit rng)
        guess =
          estimate(block, block.x - station.x, block.y - station.y, block.height - station.height)
        exact = plain_pull(heights, station)

        // The last two terms allow for rounding, in the estimate and in the plain sum.
        expect (F64(guess.pull) - exact).abs() <= F64(guess.error) + exact * 2e-6 + 1e-11
      }
    }
  }
}

test "cells are summed to 0.052%, apart from the close ones" (seed: u32, shape: Shape, gaps: u8) {
  var rng = random.new(seed)
  for relief in [0.1, 3.0, 400.0] {
    heights = cells(shape, relief, gaps, edit rng)
    for distance in [0.0, 5.0, 7.0, 9.2, 50.0] {
      station = station_at(distance, relief / 3.0, edit rng)
      weighing = weigh_cells(heights, station)
      exact = plain_pull(heights, station, left_out: weighing.opened)
      expect (weighing.pull - exact).abs() <= exact * 0.00052 + 1e-11
      if distance > 9.0 { expect weighing.opened == 0 }
    }
  }
}

test "a block is opened when it's close, taken when it's far, and skipped when it's empty" {
  var tile = blocks.filled([F32(0); lanes])
  blocks.set_part(edit tile, 6, blocks.merge_cells([F32(5); lanes]))

  // Lane 6 reaches from x = 8 to 12, and from y = 4 to 8.
  expect weigh_blocks(tile, 4.0, Origin { x: 10.0, y: 6.0, height: 0.0 }, 0.0)
    == Weighing { pull: 0.0, opened: 1 << 6 }

  far = weigh_blocks(tile, 4.0, Origin { x: 90.0, y: -20.0, height: 0.0 }, 0.0)
  expect far.opened == 0
  expect far.pull.is_near(plain.prism_pull(-82.0, 24.0, 4.0, 5.0), 1e-8)
}

// Real errors are far below their bounds, so comparing sums wouldn't notice a careless threshold.
test "a block is only taken if its bound fits the tolerance" (seed: u32, shape: Shape, gaps: u8) {
  var rng = random.new(seed), tile = blocks.filled([F32(0); lanes])
  heights = cells(shape, 3.0, gaps, edit rng)
  block = blocks.merge_cells(heights)
  blocks.set_part(edit tile, 0, block)

  for slack in [0.0, 1e-4] {
    for step in 1..60 {
      station = station_at(F64(step * step) / 4.0, 2.0, edit rng)
      if weigh_blocks(tile, 4.0, station, F32(slack)).opened != 0 { continue }

      guess = estimate(block, block.x - station.x, block.y - station.y, block.height - 2.0)
      share = slack * F64(block.area) / F64(guess.distance + block.radius).powi(2)
      expect F64(guess.error) <= 0.001 * plain_pull(heights, station) + share * 1.001
    }
  }
}
