// Why each gap is in a run, and why the search misses none that's within the margin.
part of gaps

// Listing the runs

proof fn run_is_cleared(bits: u64, k: Int) {
  require bits != 0, 0 <= k < 64

  spec carried = bits +% (bits & (0 -% bits))
  claim has_bit(bits, k)
    == (has_bit(bits & carried, k) or bits.trailing_zeros() <= k < carried.trailing_zeros()) by bits
}

// The cell is in one of the first `count` runs.
spec fn is_listed(groups: [Runs], count: Int, x: Int, y: Int) -> Bool {
  opaque
  any i in 0..count { is_in_run(groups, i, x, y) }
}

spec fn is_in_run(groups: [Runs], i: Int, x: Int, y: Int) -> Bool {
  0 <= i and i / lanes < groups.size and groups[i / lanes].has(i % lanes, x, y)
}

proof fn one_more_run(before: [Runs], after: [Runs], count: Int, x: Int, y: Int) {
  require count >= 0,
    every i in 0..count { is_in_run(after, i, x, y) == is_in_run(before, i, x, y) }
  claim if is_listed(before, count, x, y) or is_in_run(after, count, x, y) {
    is_listed(after, count + 1, x, y)
  }
}

// Those of the rows above `row`, and those of that row up to `left`.
spec fn has_gaps_before(area: Area, found: [Runs], count: Int, row: Int, left: Int) -> Bool {
  found.size == count.ceil_div(lanes) and every x in 0..area.width {
    every y in 0..area.depth {
      if area.cells[y * area_side + x].is_nan() and (y < row or (y == row and x < left)) {
        is_listed(found, count, x, y)
      }
    }
  }
}

// Searching them

// None of the area's gaps has a smaller squared distance.
spec fn Gaps.is_beyond(
  self,
  ground: Grid,
  view: Viewpoint,
  column: Int,
  row: Int,
  least: F64,
) -> Bool {
  area.has(ground, column, row) and every x in 0..area_side {
    every y in 0..area_side {
      not @area_has(ground, column, row, x, y)
        or least <= squared_to_cell(view, column * area_side + x, row * area_side + y)
    }
  }
}

spec fn Gaps.are_beyond(
  self,
  ground: Grid,
  view: Viewpoint,
  west: Int,
  east: Int,
  north: Int,
  south: Int,
  least: F64,
) -> Bool {
  every column in west..east {
    every row in north..south { @is_beyond(ground, view, column, row, least) }
  }
}

spec fn is_least(
  least: F64,
  groups: [Runs],
  k: Lane,
  left: Size,
  top: Size,
  view: Viewpoint,
) -> Bool {
  every i in 0..groups.size {
    least <= groups[i].squared_distance(k, F64(left), F64(top), view)
  }
}

proof fn span_is_in_range(position: F64, start: F64, end: F64) {
  require position.abs() <= 1e12, 0.0 <= start <= 3e9, 0.0 <= end <= 3e9
  claim 0.0 <= distance_to_span(position, start, end) <= 2e12
}

proof fn squares_keep_order(x: F64, y: F64, far_x: F64, far_y: F64) {
  require 0.0 <= x <= far_x <= 2e12, 0.0 <= y <= far_y <= 2e12
  claim 0.0 <= x * x + y * y <= far_x * far_x + far_y * far_y <= 1e27
}

proof fn offset_is_no_less(position: F64, start: Size, end: Size, cell: Size) {
  require position.abs() <= 1e12, start <= cell < end <= 1 << 31
  claim 0.0
    <= distance_to_span(position, F64(start), F64(end))
    <= offset_to_cell(position, cell)
    <= 2e12

  prove 0.0 <= F64(start) <= F64(cell) <= F64(cell + 1) <= F64(end) <= 3e9

  span_is_in_range(position, F64(start), F64(end))
  span_is_in_range(position, F64(cell), F64(cell + 1))
}

// A cell is no nearer than a rectangle that it's in.
proof fn cell_is_no_nearer(
  view: Viewpoint,
  west: Size,
  east: Size,
  north: Size,
  south: Size,
  x: Size,
  y: Size,
) {
  require is_in_range(view), west <= x < east <= 1 << 31, north <= y < south <= 1 << 31
  claim 0.0
    <= squared_to(view, F64(west), F64(east), F64(north), F64(south))
    <= squared_to_cell(view, x, y)
    <= 1e27

  offset_is_no_less(view.x, west, east, x)
  offset_is_no_less(view.y, north, south, y)
  squares_keep_order(
    distance_to_span(view.x, F64(west), F64(east)),
    distance_to_span(view.y, F64(north), F64(south)),
    offset_to_cell(view.x, x),
    offset_to_cell(view.y, y),
  )
}

proof fn sum_is_exact(start: Size, step: u8) {
  require start < 1 << 30
  claim identical(F64(start) + F64(i32(step)), F64(start + step))
  claim identical(F64(start + step) + 1.0, F64(start + step + 1))
}

proof fn run_is_a_rectangle(runs: Runs, k: Lane, left: Size, top: Size, view: Viewpoint) {
  require is_in_range(view), left < 1 << 30, top < 1 << 30

  spec (west, east, north) = (left + runs.starts[k], left + runs.ends[k], top + runs.rows[k])
  spec squared = runs.squared_distance(k, F64(left), F64(top), view)
  claim identical(squared, squared_to(view, F64(west), F64(east), F64(north), F64(north + 1)))
  claim squared >= 0.0

  sum_is_exact(top, runs.rows[k])
  (x, y) = (
    distance_to_span(view.x, F64(west), F64(east)),
    distance_to_span(view.y, F64(north), F64(north + 1)),
  )
  squares_keep_order(x, y, x, y)
}

proof fn runs_are_in_range(runs: Runs, left: Size, top: Size, view: Viewpoint) {
  require is_in_range(view), left < 1 << 30, top < 1 << 30
  claim every k in 0..lanes { runs.squared_distance(k, F64(left), F64(top), view) >= 0.0 } by {
    run_is_a_rectangle(runs, k, left, top, view)
  }
}

proof fn cell_is_in_a_run(
  groups: [Runs],
  left: Size,
  top: Size,
  view: Viewpoint,
  least: F64,
  x: Size,
  y: Size,
) {
  require is_in_range(view), left < 1 << 30, top < 1 << 30, x < area_side, y < area_side
  require every k in 0..lanes { is_least(least, groups, k, left, top, view) }
  claim if has_cell(groups, x, y) { least <= squared_to_cell(view, left + x, top + y) }

  prove every i in 0..groups.size {
    every k in 0..lanes {
      if groups[i].has(k, x, y) { least <= squared_to_cell(view, left + x, top + y) }
    }
  } by {
    runs = groups[i]
    run_is_a_rectangle(runs, k, left, top, view)
    cell_is_no_nearer(
      view,
      left + runs.starts[k],
      left + runs.ends[k],
      top + y,
      top + y + 1,
      left + x,
      top + y,
    )
  }
}

proof fn reach_is_in_range(margin: F64, cell_size: grid.CellSize) {
  require 0.0 < margin <= 1e8

  spec reach = margin / cell_size + 1.0
  claim 1.0 <= reach <= 2e10, 0.0 <= reach * reach <= 1e27
}

proof fn meters_keep_order(near: F64, far: F64, cell_size: grid.CellSize) {
  require 0.0 <= near <= far <= 1e27
  claim 0.0 <= near.sqrt() * cell_size <= far.sqrt() * cell_size

  roots_keep_order(near, far)
  products_keep_order(near.sqrt(), far.sqrt(), cell_size)
}

proof fn roots_keep_order(a: F64, b: F64) {
  require 0.0 <= a <= b
  claim a.sqrt() <= b.sqrt()
}

proof fn products_keep_order(a: F64, b: F64, cell_size: grid.CellSize) {
  require 0.0 <= a <= b <= 1e20
  claim 0.0 <= a * cell_size <= b * cell_size
}

proof fn farther_cell_is_clear(
  ground: Grid,
  view: Viewpoint,
  x: Size,
  y: Size,
  nearest: F64,
  margin: F64,
) {
  require is_in_range(view), x < 1 << 30, y < 1 << 30, 0.0 <= nearest <= squared_to_cell(view, x, y)
  require margin > 0.0, not (nearest.sqrt() * ground.cell_size < margin)
  claim meters_to(ground, view, x, y) >= margin

  meters_keep_order(nearest, squared_to_cell(view, x, y), ground.cell_size)
}

proof fn offset_is_out_of_reach(position: F64, reach: F64, count: Size, cell: Size) {
  require position.abs() <= 1e12,
    1.0 <= reach <= 2e10,
    1 <= count <= 1 << 23,
    cell < count * area_side
  claim if cell / area_side < area_at(position - reach, count) {
    position - F64(cell + 1) >= reach - 0.1
  }

  claim if cell / area_side > area_at(position + reach, count) {
    F64(cell) - position >= reach - 0.1
  }
}

proof fn offset_is_clear(offset: F64, margin: F64, cell_size: grid.CellSize) {
  require 0.0 < margin <= 1e8, margin / cell_size + 1.0 - 0.1 <= offset <= 2e12
  claim (offset * offset).sqrt() * cell_size >= margin
}

proof fn one_square_is_less(x: F64, y: F64) {
  require 0.0 <= x <= 2e12, 0.0 <= y <= 2e12
  claim 0.0 <= x * x <= x * x + y * y <= 1e27, 0.0 <= y * y <= x * x + y * y
}

proof fn cell_out_of_reach_is_clear(ground: Grid, view: Viewpoint, x: Size, y: Size, margin: F64) {
  require is_in_range(view), x < ground.columns, y < ground.rows, 0.0 < margin <= 1e8

  spec (across, down, reach) =
    (area.areas_across(ground), area.areas_down(ground), margin / ground.cell_size + 1.0)
  spec is_aside =
    not (area_at(view.x - reach, across) <= x / area_side <= area_at(view.x + reach, across))

  require is_aside
    or not (area_at(view.y - reach, down) <= y / area_side <= area_at(view.y + reach, down))

  claim meters_to(ground, view, x, y) >= margin

  reach_is_in_range(margin, ground.cell_size)
  offset_is_out_of_reach(view.x, reach, across, x)
  offset_is_out_of_reach(view.y, reach, down, y)
  offset_is_no_less(view.x, x, x + 1, x)
  offset_is_no_less(view.y, y, y + 1, y)
  offset = if is_aside { offset_to_cell(view.x, x) } else { offset_to_cell(view.y, y) }
  offset_is_clear(offset, margin, ground.cell_size)
  one_square_is_less(offset_to_cell(view.x, x), offset_to_cell(view.y, y))
  farther_cell_is_clear(ground, view, x, y, offset * offset, margin)
}
