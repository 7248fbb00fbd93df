import random
import ./plain

test "a lone cell is counted once by each station, unless it's one of the 16 nearest" (seed: u32) {
  var rng = random.new(seed)
  var area = Area { width: area_side, depth: area_side }
  var detail = pyramid.for_an_area()
  var walker = Walker()
  (column, row) = (rng.below(area_side), rng.below(area_side))
  area.cells[row * area_side + column] = 900.0
  _ = detail.summarize(area, 10.0)

  viewers = List.filled_by(batch_size, i => {
    reach = [4, 20, 300][i % 3]
    (x, y) = (column + rng.below(2 * reach) - reach, row + rng.below(2 * reach) - reach)
    (x_rest, y_rest) = (F32(rng.below(8) - 4) / 8.0, F32(rng.below(8) - 4) / 8.0)
    Viewer(Corner { x, y }, x_rest, y_rest, 0.0)
  })

  // From opening only what's too close, to opening everything.
  var found = [Estimate { pull: 0.0, error: 0.0 }; batch_size]
  for absolute in [1e9, 1e-3, 0.0] {
    walker.sum(
      area,
      detail,
      10.0,
      Allowance { relative: 0.0, absolute: F32(absolute) },
      viewers,
      edit found,
    )
    for i, viewer in viewers {
      (x, y) = (F64(column) - F64(viewer.x), F64(row) - F64(viewer.y))
      pull = 10.0 * plain.prism_pull(x - F64(viewer.x_rest), y - F64(viewer.y_rest), 1.0, 90.0)
      expected = if -2.0 <= x < 2.0 and -2.0 <= y < 2.0 { 0.0 } else { pull }
      expect F64(found[i].pull)
        .is_near(expected, min(expected / 2.0, F64(found[i].error) + expected * 1e-5))
    }
  }
}

// The proof stops at making the 16 nearest cells level.
test "a level cell has no pull, wherever it is" (x: F32, y: F32) {
  expect rows.larger(series.of_cell(series.sight(x, y, 0.0, 0.0)), 0.0) == 0.0
}
