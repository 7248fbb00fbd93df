// Keeps a grid's gaps as runs along its rows, and finds the nearest.
import masks
import ./area { Area, area_at, area_side }
import ./grid { Grid, Viewpoint }

part proofs/gaps

const lanes = 8

type Lane = Int where 0 <= it < lanes

// Each run is from `starts` up to `ends`, in cells from its area's corner.
pub type Runs { rows: [u8; lanes], starts: [u8; lanes], ends: [u8; lanes] }

// The runs of each area, row by row.
pub data Gaps { areas: List<List<Runs>> }

pub simd fn runs_in(area: Area) -> List<Runs> {
  claim every x in 0..area.width {
    every y in 0..area.depth {
      not area.cells[y * area_side + x].is_nan() or has_cell(result, x, y)
    }
  }

  var found = List<Runs>(), count: Size = 0
  for row in 0..area.depth {
    line = area.cells[row * area_side..(row + 1) * area_side]
    for left in 0..area.width by 64 {
      invariant has_gaps_before(area, found, count, row, left)

      cells = line[left..left + 64]
      var gaps = first_bits(masks.bitmask_x64(k => cells[k].is_nan()), area.width - left)
      while gaps != 0 {
        invariant has_gaps_before(area, found, count, row, left)
        invariant every x in left..min(left + 64, area.width) {
          not area.cells[row * area_side + x].is_nan()
            or has_bit(gaps, x - left)
            or is_listed(found, count, x, row)
        }

        (start, end) = take_run(edit gaps)
        add_run(u8(row), u8(left + start), u8(left + end), edit found, edit count)
      }
    }
  }

  found
}

inline fn first_bits(bits: u64, count: Size) -> u64 {
  claim every k in 0..64 { has_bit(result, k) == (k < count and has_bit(bits, k)) }

  if count < 64 { bits & ((u64(1) << count) - 1) } else { bits }
}

// Clears the lowest run of bits, and returns where it started and ended.
inline fn take_run(edit bits: u64) -> (Size, Size) {
  require bits != 0
  claim every k in 0..64 {
    has_bit(old bits, k) == (has_bit(bits, k) or result.0 <= k < result.1)
  }

  // Adding a run's first bit carries to just past its end.
  carried = bits +% (bits & (0 -% bits))
  run = (bits.trailing_zeros(), carried.trailing_zeros())
  prove every k in 0..64 {
    has_bit(bits, k) == (has_bit(bits & carried, k) or run.0 <= k < run.1)
  } by {
    run_is_cleared(bits, k)
  }

  bits &= carried
  run
}

inline fn add_run(row: u8, start: u8, end: u8, edit found: List<Runs>, edit count: Size) {
  proved require found.size == count.ceil_div(lanes)
  claim found.size == count.ceil_div(lanes)
  claim every x: Size, y: Size {
    if is_listed(old found, old count, x, y) or (y == row and start <= x < end) {
      is_listed(found, count, x, y)
    }
  }

  // A lane that's left over repeats the first.
  if count % lanes == 0 {
    found.push(Runs { rows: [row; lanes], starts: [start; lanes], ends: [end; lanes] })
  }

  edit runs = found[count / lanes]
  k = count % lanes
  (runs.rows[k], runs.starts[k], runs.ends[k]) = (row, start, end)
  count += 1
  prove every x: Size, y: Size {
    if is_listed(old found, old count, x, y) or (y == row and start <= x < end) {
      is_listed(found, count, x, y)
    }
  } by {
    one_more_run(old found, found, old count, x, y)
  }
}

// The distance to the nearest gap in meters, if that's less than `margin`.
pub fn Gaps.within(self, ground: Grid, view: Viewpoint, margin: F64) -> F64? {
  proved require is_in_range(view), 0.0 < margin <= 1e8

  // No gap that's within the margin is missed.
  claim every x in 0..ground.columns {
    every y in 0..ground.rows {
      if result is none and @has(ground, x, y) { meters_to(ground, view, x, y) >= margin }
    }
  }

  // A cell more than the margin keeps rounding from hiding a gap.
  reach = margin / ground.cell_size + 1.0
  (across, down) = (area.areas_across(ground), area.areas_down(ground))
  (own_column, own_row) = (area_at(view.x, across), area_at(view.y, down))
  (west, east) = (area_at(view.x - reach, across), area_at(view.x + reach, across) + 1)
  (north, south) = (area_at(view.y - reach, down), area_at(view.y + reach, down) + 1)
  proof reach_is_in_range(margin, ground.cell_size)

  // The station's own area goes first, since a gap there may rule out all the others.
  var nearest = smaller(@squared_distance(ground, own_column, own_row, view), reach * reach)
  for row in north..south {
    invariant 0.0 <= nearest <= 1e27, @is_beyond(ground, view, own_column, own_row, nearest)
    invariant @are_beyond(ground, view, west, east, north, row, nearest)

    for column in west..east {
      invariant 0.0 <= nearest <= 1e27, @is_beyond(ground, view, own_column, own_row, nearest)
      invariant @are_beyond(ground, view, west, east, north, row, nearest)
      invariant @are_beyond(ground, view, west, column, row, row + 1, nearest)

      if (column, row) != (own_column, own_row) {
        nearest = @nearer(ground, column, row, view, nearest)
      }
    }
  }

  meters = nearest.sqrt() * ground.cell_size
  prove every x in 0..ground.columns {
    every y in 0..ground.rows {
      if not (meters < margin) and @has(ground, x, y) { meters_to(ground, view, x, y) >= margin }
    }
  } by {
    if west <= x / area_side < east and north <= y / area_side < south {
      farther_cell_is_clear(ground, view, x, y, nearest, margin)
    } else {
      cell_out_of_reach_is_clear(ground, view, x, y, margin)
    }
  }

  if meters < margin { meters } else { none }
}

// The squared distance to an area's nearest gap, if that's less than `nearest`.
inline fn Gaps.nearer(
  self,
  ground: Grid,
  column: Size,
  row: Size,
  view: Viewpoint,
  nearest: F64,
) -> F64 {
  proved require is_in_range(view), area.has(ground, column, row), nearest >= 0.0
  claim 0.0 <= result <= nearest, @is_beyond(ground, view, column, row, result)

  if @areas[row * area.areas_across(ground) + column].is_empty() { return nearest }

  (left, top) = (column * area_side, row * area_side)
  least = squared_to(view, F64(left), F64(left + area_side), F64(top), F64(top + area_side))
  if least < nearest {
    return smaller(@squared_distance(ground, column, row, view), nearest)
  }

  prove every x in 0..area_side {
    every y in 0..area_side { nearest <= squared_to_cell(view, left + x, top + y) }
  } by {
    cell_is_no_nearer(view, left, left + area_side, top, top + area_side, left + x, top + y)
  }

  nearest
}

fn Gaps.squared_distance(self, ground: Grid, column: Size, row: Size, view: Viewpoint) -> F64 {
  proved require is_in_range(view), area.has(ground, column, row)
  claim result >= 0.0, @is_beyond(ground, view, column, row, result)

  runs = @areas[row * area.areas_across(ground) + column]
  if runs.is_empty() { return F64.infinity() }
  nearest_run(runs, column * area_side, row * area_side, view)
}

simd fn nearest_run(groups: [Runs], left: Size, top: Size, view: Viewpoint) -> F64 {
  proved require is_in_range(view), left < 1 << 30, top < 1 << 30
  claim result >= 0.0
  claim every x in 0..area_side {
    every y in 0..area_side {
      not has_cell(groups, x, y) or result <= squared_to_cell(view, left + x, top + y)
    }
  }

  var nearest = [F64.infinity(); lanes]
  for i, runs in groups {
    invariant every k in 0..lanes {
      nearest[k] >= 0.0 and is_least(nearest[k], groups[..i], k, left, top, view)
    }

    proof runs_are_in_range(runs, left, top, view)
    keep_nearer(runs, left, top, view, edit nearest)
  }

  var least = nearest[0]
  for k in 1..lanes {
    invariant least >= 0.0, every j in 0..k { least <= nearest[j] }

    least = smaller(nearest[k], least)
  }

  prove every x in 0..area_side {
    every y in 0..area_side {
      not has_cell(groups, x, y) or least <= squared_to_cell(view, left + x, top + y)
    }
  } by {
    cell_is_in_a_run(groups, left, top, view, least, x, y)
  }

  least
}

inline fn keep_nearer(
  runs: Runs,
  left: Size,
  top: Size,
  view: Viewpoint,
  edit nearest: [F64; lanes],
) {
  claim every k in 0..lanes {
    identical(
      nearest[k],
      smaller(runs.squared_distance(k, F64(left), F64(top), view), (old nearest)[k]),
    )
  }

  for k in 0..lanes {
    nearest[k] = smaller(runs.squared_distance(k, F64(left), F64(top), view), nearest[k])
  }
}

inline fn Runs.squared_distance(self, k: Lane, left: F64, top: F64, view: Viewpoint) -> F64 {
  north = top + F64(i32(@rows[k]))
  squared_to(view, left + F64(i32(@starts[k])), left + F64(i32(@ends[k])), north, north + 1.0)
}

// The squared distance to a rectangle.
inline fn squared_to(view: Viewpoint, west: F64, east: F64, north: F64, south: F64) -> F64 {
  (x, y) = (distance_to_span(view.x, west, east), distance_to_span(view.y, north, south))
  x * x + y * y
}

inline fn smaller(a: F64, b: F64) -> F64 {
  if a < b { a } else { b }
}

// Along one axis, to the span's nearer end.
inline fn distance_to_span(position: F64, start: F64, end: F64) -> F64 {
  if position < start { start - position } else if position > end { position - end } else { 0.0 }
}

// The rest says what's claimed of the gaps. proofs/gaps.stet has the reasons.

// No cell within the margin of the place is a gap.
pub spec fn is_clear_of_gaps(ground: Grid, heights: [F32], view: Viewpoint, margin: F64) -> Bool {
  every x in 0..ground.columns {
    every y in 0..ground.rows {
      not ground.height_at(heights, x, y).is_nan() or meters_to(ground, view, x, y) >= margin
    }
  }
}

// To the nearest point of a cell.
pub spec fn meters_to(ground: Grid, view: Viewpoint, x: Size, y: Size) -> F64 {
  opaque
  squared_to_cell(view, x, y).sqrt() * ground.cell_size
}

spec fn squared_to_cell(view: Viewpoint, x: Size, y: Size) -> F64 {
  opaque
  (across, down) = (offset_to_cell(view.x, x), offset_to_cell(view.y, y))
  across * across + down * down
}

spec fn offset_to_cell(position: F64, cell: Size) -> F64 {
  if position > F64(cell + 1) { return position - F64(cell + 1) }
  if position < F64(cell) { F64(cell) - position } else { 0.0 }
}

// Every place and grid that the readers accept gives such a view.
pub spec fn is_in_range(view: Viewpoint) -> Bool { view.x.abs() <= 1e12 and view.y.abs() <= 1e12 }

pub proof fn view_is_in_range(ground: Grid, place: grid.Place) {
  claim is_in_range(ground.viewpoint(place))
}

spec fn Runs.has(self, k: Lane, x: Int, y: Int) -> Bool {
  @rows[k] == y and @starts[k] <= x < @ends[k]
}

pub spec fn has_cell(groups: [Runs], x: Int, y: Int) -> Bool {
  any i in 0..groups.size {
    any k in 0..lanes { groups[i].has(k, x, y) }
  }
}

pub spec fn Gaps.area_has(self, ground: Grid, column: Int, row: Int, x: Int, y: Int) -> Bool {
  @areas.get(area.number_of(ground, column, row)) is some(runs) and has_cell(runs, x, y)
}

pub spec fn Gaps.has(self, ground: Grid, x: Int, y: Int) -> Bool {
  @area_has(ground, x / area_side, y / area_side, x % area_side, y % area_side)
}

pub spec fn Gaps.has_all(self, ground: Grid, heights: [F32]) -> Bool {
  every x in 0..ground.columns {
    every y in 0..ground.rows {
      not ground.height_at(heights, x, y).is_nan() or @has(ground, x, y)
    }
  }
}
