// Why each square is in just one layer, at the height that counts.
part of mosaic

spec fn is_square(main: Grid, cuts: Int, x: Int, y: Int) -> Bool {
  0 <= x < main.columns * cuts and 0 <= y < main.rows * cuts
}

spec fn cell_of(main: Grid, cuts: Int, x: Int, y: Int) -> Int {
  opaque
  if cuts > 0 { y / cuts * main.columns + x / cuts } else { 0 }
}

spec fn Layer.has(self, x: Int, y: Int) -> Bool {
  @left <= x < @left + @grid.columns and @top <= y < @top + @grid.rows
}

// It has nothing that's beyond the main grid.
spec fn Layer.is_cut_from(self, main: Grid, cuts: Int) -> Bool {
  @cuts == cuts
    and @left + @grid.columns <= main.columns * cuts
    and @top + @grid.rows <= main.rows * cuts
}

spec fn are_layers(layers: [Layer], main: Grid, cuts: Cuts) -> Bool {
  layers.size > 0
    and identical(layers[0], Layer { grid: main, cuts: 1, left: 0, top: 0 })
    and every number in 1..layers.size { layers[number].is_cut_from(main, cuts) }
}

// A cell's layer has all of its squares.
spec fn are_owners(owners: [u32], layers: [Layer], main: Grid, cuts: Cuts) -> Bool {
  owners.size == main.columns * main.rows
    and (every owner in owners { owner < layers.size })
    and every x: Size, y: Size {
      if is_square(main, cuts, x, y) and owners.get(cell_of(main, cuts, x, y)) is some(owner) {
        owner == 0 or (owner < layers.size and layers[owner].has(x, y))
      }
    }
}

spec fn is_taken(owners: [u32], cell: Int) -> Bool { 0 <= cell < owners.size and owners[cell] != 0 }

// No inset has a height in one of the first layer's cells.
spec fn are_taken(insets: [Frozen<Inset>], owners: [u32], main: Grid, cuts: Cuts) -> Bool {
  every fitted in insets {
    has_taken(fitted, owners, main, cuts, fitted.fine.grid.rows, 0)
  }
}

// The same for one inset, as far as a row and a column of its own.
spec fn has_taken(
  fitted: Inset,
  owners: [u32],
  main: Grid,
  cuts: Cuts,
  row: Int,
  column: Int,
) -> Bool {
  every x: Size, y: Size {
    if y - fitted.top < row or (y - fitted.top == row and x - fitted.left < column) {
      own_height(fitted, x, y).is_nan() or is_taken(owners, cell_of(main, cuts, x, y))
    }
  }
}

// The inset reaches into the square's main cell.
spec fn is_under(fitted: Inset, cuts: Cuts, x: Size, y: Size) -> Bool {
  fitted.left / cuts <= x / cuts <= (fitted.left + fitted.fine.grid.columns - 1) / cuts
    and fitted.top / cuts <= y / cuts <= (fitted.top + fitted.fine.grid.rows - 1) / cuts
}

spec fn is_cell_under(fitted: Inset, main: Grid, cuts: Cuts, cell: Int) -> Bool {
  opaque
  every x: Size, y: Size {
    if is_square(main, cuts, x, y) and cell_of(main, cuts, x, y) == cell {
      is_under(fitted, cuts, x, y)
    }
  }
}

// Only cells under the inset have changed hands, and they've gone to `number`.
spec fn are_given(
  before: [u32],
  after: [u32],
  number: u32,
  fitted: Inset,
  main: Grid,
  cuts: Cuts,
) -> Bool {
  after.size == before.size and every cell in 0..after.size {
    after[cell] == before[cell]
      or (after[cell] == number and is_cell_under(fitted, main, cuts, cell))
  }
}

proof fn cell_is_under_inset(fitted: Inset, main: Grid, cuts: Cuts, x: Size, y: Size) {
  require fitted.is_inside(main, cuts)
  require 0 <= x - fitted.left < fitted.fine.grid.columns,
    0 <= y - fitted.top < fitted.fine.grid.rows
  claim is_cell_under(fitted, main, cuts, cell_of(main, cuts, x, y))
}

proof fn height_is_an_insets(insets: [Frozen<Inset>], x: Int, y: Int) {
  claim inset_height(insets, x, y).is_nan() or any fitted in insets {
    identical(own_height(fitted, x, y), inset_height(insets, x, y))
  }

  if insets.size > 0 { height_is_an_insets(insets[..insets.size - 1], x, y) }
}

proof fn nearby_insets_suffice(
  insets: [Frozen<Inset>],
  number: Size,
  left: Size,
  top: Size,
  x: Int,
  y: Int,
) {
  require left <= x < left + area_side, top <= y < top + area_side
  claim identical(
    inset_height(insets.filter(fitted => number > 0 and reaches(fitted, left, top)), x, y),
    if number > 0 { inset_height(insets, x, y) } else { F32.nan() },
  )

  if insets.size > 0 {
    nearby_insets_suffice(insets[..insets.size - 1], number, left, top, x, y)
  }
}

// The area has the layer's heights, as far as a row and a column of its own.
pub spec fn Mosaic.has_loaded(
  self,
  number: Int,
  others: F32,
  area: Area,
  row: Int,
  column: Int,
) -> Bool {
  every x in 0..area.width {
    every y in 0..area.depth {
      if y < row or (y == row and x < column) {
        identical(
          area.cells[y * area_side + x],
          @layer_height(number, area.column * area_side + x, area.row * area_side + y, others),
        )
      }
    }
  }
}

proof fn square_is_owned(pieced: Mosaic, x: Size, y: Size) {
  require is_square(pieced.main.grid, pieced.cuts, x, y)

  spec cell = cell_of(pieced.main.grid, pieced.cuts, x, y)
  spec owner = pieced.owners.get(cell) else 0
  claim owner < pieced.layers.size
  claim every others: F32 {
    identical(pieced.height_in(owner, x, y, others), pieced.height_at(x, y))
  }

  claim every number in 0..pieced.layers.size {
    number == owner or pieced.height_in(number, x, y, F32.nan()).is_nan()
  }

  height_is_an_insets(pieced.insets, x, y)
}

spec fn Mosaic.has_runs(self, number: Int, column: Int, row: Int, runs: [Runs]) -> Bool {
  opaque
  every x in 0..area_side {
    every y in 0..area_side {
      not @is_gap(number, column * area_side + x, row * area_side + y) or gaps.has_cell(runs, x, y)
    }
  }
}

proof fn gaps_are_found(pieced: Mosaic, number: Size, found: Gaps) {
  require number < pieced.layers.size

  spec ground = pieced.layers[number].grid
  spec across = area.areas_across(ground)

  require found.areas.size == across * area.areas_down(ground)
  require every i, runs in found.areas { pieced.has_runs(number, i % across, i / across, runs) }

  claim pieced.has_gaps(number, found)
}
