import random
import ./area { Area, area_at, area_side }
import ./plain

// One known cell in a whole pyramid would show up twice, or not at all, if any station's walk went
// wrong.
fn expect_lone_cell_once(seed: u32) {
  var rng = random.new(seed)
  (across, down) = (1 + rng.below(12), 1 + rng.below(12))
  (column, row) = (rng.below(across * area_side), rng.below(down * area_side))

  var area = Area { width: area_side, depth: area_side }
  var detail = pyramid.for_an_area()
  var whole = Pyramid(across, down, area_side / 4)
  (x, y) = (column % area_side, row % area_side)
  area.cells[y * area_side + x] = 900.0
  _ = detail.summarize(area, 10.0)
  whole.set_leaf(column / area_side, row / area_side, detail.tiles[detail.root()])
  whole.merge(10.0)

  var group = Group(), expected = List<F64>(), walker = Walker()
  for k in 0..lanes {
    (east, south) = (rng.float() * F64(across * area_side), rng.float() * F64(down * area_side))
    (own_column, own_row, reach) = (area_at(east, across), area_at(south, down), 1 + rng.below(2))
    zone = Zone {
      west: u32(max(own_column - reach, 0)),
      east: u32(min(own_column + reach, across - 1)),
      north: u32(max(own_row - reach, 0)),
      south: u32(min(own_row + reach, down - 1)),
    }

    // Each station opens different blocks.
    group.set(k, Observer(east, south, 0.0), F32(10.0.powi(-rng.below(9))), zone)
    is_in_zone = (column / area_side - own_column).abs() <= reach
      and (row / area_side - own_row).abs() <= reach
    pull = 10.0 * plain.prism_pull(F64(column) - east, F64(row) - south, 1.0, 90.0)
    expected.push(if is_in_zone { 0.0 } else { pull })
  }

  for k, found in walker.sum(whole, 10.0, 0.0, group) {
    expect found.pull.is_near(expected[k], found.error + expected[k] * 1e-5)

    // The bound can be wide enough to hide a miscount. At worst the cell is in the far corner of a
    // block that's two sides away, where the series gives 1.71 times its pull.
    expect 0.5 * expected[k] <= found.pull <= 1.75 * expected[k]
  }
}

test "a lone cell is counted once by each station, unless it's in the station's zone" (seed: u32) {
  expect_lone_cell_once(seed)
}

test "a lone cell is counted once in the far corner of a close block" {
  expect_lone_cell_once(720_960)
}
