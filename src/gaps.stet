// Keeps a grid's gaps as runs along its rows, and finds the nearest.
import masks
import ./area { Area, area_at, area_side }
import ./grid { Grid, Viewpoint }

const lanes = 8

// Each run is from `starts` up to `ends`, in cells from its area's corner.
pub type Runs { rows: [u8; lanes], starts: [u8; lanes], ends: [u8; lanes] }

// The runs of each area, row by row.
pub data Gaps { areas: List<List<Runs>> }

pub simd fn runs_in(square: Area) -> List<Runs> {
  var found = List<Runs>(), count = 0
  for row in 0..square.depth {
    line = square.cells[row * area_side..(row + 1) * area_side]
    for left in 0..square.width by 64 {
      cells = line[left..left + 64]
      var gaps = masks.bitmask_x64(k => cells[k].is_nan())
      if square.width - left < 64 { gaps &= (u64(1) << (square.width - left)) - 1 }
      while gaps != 0 {
        // Adding a run's first bit carries to just past its end.
        carried = gaps +% (gaps & (0 -% gaps))
        (start, end) = (u8(left + gaps.trailing_zeros()), u8(left + carried.trailing_zeros()))
        gaps &= carried

        // A lane that's left over repeats the first.
        if count % lanes == 0 {
          found.push(Runs { rows: [u8(row); lanes], starts: [start; lanes], ends: [end; lanes] })
        }

        edit runs = found[count / lanes]
        k = count % lanes
        (runs.rows[k], runs.starts[k], runs.ends[k]) = (u8(row), start, end)
        count += 1
      }
    }
  }

  found
}

// The distance to the nearest gap in meters, if that's less than `margin`.
pub fn Gaps.within(self, ground: Grid, view: Viewpoint, margin: F64) -> F64? {
  // A cell more than the margin keeps rounding from hiding a gap.
  reach = margin / ground.cell_size + 1.0
  (across, down) = (area.areas_across(ground), area.areas_down(ground))
  (own_column, own_row) = (area_at(view.x, across), area_at(view.y, down))

  // The station's own area goes first, since a gap there may rule out all the others.
  var nearest = min(reach * reach, @squared_distance(across, own_column, own_row, view))
  for row in area_at(view.y - reach, down)..=area_at(view.y + reach, down) {
    for column in area_at(view.x - reach, across)..=area_at(view.x + reach, across) {
      if @areas[row * across + column].is_empty() or (column, row) == (own_column, own_row) {
        continue
      }

      x = distance_to_span(view.x, F64(column * area_side), F64((column + 1) * area_side))
      y = distance_to_span(view.y, F64(row * area_side), F64((row + 1) * area_side))
      if x * x + y * y < nearest {
        nearest = min(nearest, @squared_distance(across, column, row, view))
      }
    }
  }

  meters = nearest.sqrt() * ground.cell_size
  if meters < margin { meters } else { none }
}

fn Gaps.squared_distance(self, across: Size, column: Size, row: Size, view: Viewpoint) -> F64 {
  runs = @areas[row * across + column]
  if runs.is_empty() { return F64.infinity() }
  nearest_run(runs, F64(column * area_side), F64(row * area_side), view)
}

simd fn nearest_run(groups: [Runs], left: F64, top: F64, view: Viewpoint) -> F64 {
  var nearest = [F64.infinity(); lanes]
  for runs in groups {
    for k in 0..lanes {
      north = top + F64(i32(runs.rows[k]))
      x = distance_to_span(view.x, left + F64(i32(runs.starts[k])), left + F64(i32(runs.ends[k])))
      y = distance_to_span(view.y, north, north + 1.0)
      nearest[k] = if x * x + y * y < nearest[k] { x * x + y * y } else { nearest[k] }
    }
  }

  var least = nearest[0]
  for k in 1..lanes {
    least = if nearest[k] < least { nearest[k] } else { least }
  }

  least
}

// Along one axis, to the span's nearer end.
inline fn distance_to_span(position: F64, start: F64, end: F64) -> F64 {
  if position < start { start - position } else if position > end { position - end } else { 0.0 }
}
