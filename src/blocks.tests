import random

// Summarizes 16 x 16 cells in two steps, as the program does.
fn merge_twice(heights: [F32]) -> Block<F32> {
  var tile = filled([F32(0); lanes])
  for k in 0..lanes {
    var cells = [F32(0); lanes]
    for j in 0..lanes {
      cells[j] = heights[(k / 4 * 4 + j / 4) * 16 + k % 4 * 4 + j % 4]
    }

    set_part(edit tile, k, merge_cells(cells))
  }

  merge_blocks(tile, 4.0)
}

// The mean of f(x, y, height) at the centers of the known cells.
fn mean(heights: [F32], f: fn(F64, F64, F64) -> F64) -> F64 {
  var total = 0.0
  for i, height in heights {
    if not height.is_nan() {
      total += f(F64(i % 16) + 0.5, F64(i / 16) + 0.5, F64(height))
    }
  }

  total / F64(heights.count(height => not height.is_nan()))
}

test "merged moments are those of the cells themselves" (seed: u32, gap_share: u8) {
  var rng = random.new(seed)
  var heights = List.filled_by(256, i => {
    if rng.below(256) < gap_share {
      F32.nan()
    } else {
      F32(rng.float() + F64(i % 16 * (i / 16)) / 99.0)
    }
  })

  heights[rng.below(256)] = 3.0

  block = merge_twice(heights)
  expect block.area == F32(heights.count(height => not height.is_nan()))
  expect F64(block.x).is_near(mean(heights, (x, _, _) => x), 1e-5)
  expect F64(block.y).is_near(mean(heights, (_, y, _) => y), 1e-5)
  expect F64(block.height).is_near(mean(heights, (_, _, h) => h), 1e-5)

  // A cell has a spread of 1/12 about its own center.
  moments = [
    (block.xx - 1.0 / 12.0, 2, 0, 0),
    (block.xy, 1, 1, 0),
    (block.yy - 1.0 / 12.0, 0, 2, 0),
    (block.xh, 1, 0, 1),
    (block.yh, 0, 1, 1),
    (block.hh, 0, 0, 2),
    (block.xhh, 1, 0, 2),
    (block.yhh, 0, 1, 2),
    (block.hhh, 0, 0, 3),
    (block.hhhh, 0, 0, 4),
  ]
  for (moment, a, b, c) in moments {
    expected = mean(heights, (x, y, h) => {
      (x - F64(block.x)).powi(a) * (y - F64(block.y)).powi(b) * (h - F64(block.height)).powi(c)
    })

    expect F64(moment).is_near(expected, 1e-4)
  }

  for i, height in heights {
    if height.is_nan() { continue }
    across = (F32(i % 16) + 0.5 - block.x).abs() + 0.5
    down = (F32(i / 16) + 0.5 - block.y).abs() + 0.5
    expect across.hypot(down) <= block.radius + 1e-5
    expect (height - block.height).abs() <= block.relief + 1e-5
  }
}

test "a block of gaps is empty" {
  expect merge_twice(List.filled(256, F32.nan())) == filled(F32(0))
}

test "level ground keeps its height, and has no relief" {
  block = merge_twice(List.filled_by(256, i => if i % 7 == 0 { F32.nan() } else { F32(1234.567) }))
  expect (block.height, block.relief, block.hh) == (1234.567, 0.0, 0.0)
}
