// A grid is worked on in *areas* of 128 x 128 cells, which fit in a core's cache.
import ./grid { Grid }

pub const area_side = 128

// `column` and `row` count areas. The cells are row by row, and `width` x `depth` of them are in
// the grid. The others are NaNs, like its gaps.
pub data Area {
  column: Size = 0,
  row: Size = 0,
  width: Size = 0,
  depth: Size = 0,
  cells: List<F32> = List.filled(area_side * area_side, F32.nan()),
} where width <= area_side and depth <= area_side and cells.size == area_side * area_side

pub spec fn Area.is_padded(self) -> Bool {
  every x in 0..area_side {
    every y in 0..area_side {
      (x < @width and y < @depth) or @cells[y * area_side + x].is_nan()
    }
  }
}

// It has as much of the grid as fits in it.
pub spec fn Area.is_on(self, ground: Grid) -> Bool {
  @width == min(ground.columns - @column * area_side, area_side)
    and @depth == min(ground.rows - @row * area_side, area_side)
}

pub fn areas_across(ground: Grid) -> Size { ground.columns.ceil_div(area_side) }
pub fn areas_down(ground: Grid) -> Size { ground.rows.ceil_div(area_side) }

pub spec fn has(ground: Grid, column: Int, row: Int) -> Bool {
  0 <= column < areas_across(ground) and 0 <= row < areas_down(ground)
}

// Areas are numbered row by row.
pub spec fn number_of(ground: Grid, column: Int, row: Int) -> Int {
  opaque
  row * areas_across(ground) + column
}

pub proof fn numbers_differ(ground: Grid, column: Int, row: Int) {
  require has(ground, column, row)
  claim 0 <= number_of(ground, column, row) < areas_across(ground) * areas_down(ground)
  claim every other_column: Size, other_row: Size {
    if has(ground, other_column, other_row) and (other_column != column or other_row != row) {
      number_of(ground, other_column, other_row) != number_of(ground, column, row)
    }
  }
}

// Each of an area's cells has the height of its own place in the grid.
pub spec fn are_cells_of(
  cells: [F32],
  ground: Grid,
  heights: [F32],
  column: Int,
  row: Int,
) -> Bool {
  cells.size == area_side * area_side and every x in 0..area_side {
    every y in 0..area_side {
      identical(
        cells[y * area_side + x],
        ground.height_at(heights, column * area_side + x, row * area_side + y),
      )
    }
  }
}

// Along one axis, the one of `count` areas that's nearest to a position in cells.
pub fn area_at(position: F64, count: Size) -> Int {
  (position / F64(area_side)).to_int_clamped(0, count - 1)
}

// The same for a whole number of cells, and for `count` steps of any width.
pub inline fn step_at(position: Int, width: Size, count: Size) -> Size {
  require width > 0, count > 0

  (position / width).clamp(0, count - 1)
}

// Reuses this for another of the grid's areas, whose lines have yet to be filled.
pub inline fn Area.move_to(edit self, ground: Grid, column: Size, row: Size) {
  proved require @is_padded()
  claim @is_padded(), @is_on(ground), @column == column, @row == row

  (left, top) = (column * area_side, row * area_side)
  (width, depth) = (min(ground.columns - left, area_side), min(ground.rows - top, area_side))
  if width < @width or depth < @depth { @cells.fill(F32.nan()) }
  (@column, @row, @width, @depth) = (column, row, width, depth)
}

// Where one of its lines starts among the grid's heights.
pub inline fn Area.start_of(self, ground: Grid, line: Size) -> Size {
  (@row * area_side + line) * ground.columns + @column * area_side
}
