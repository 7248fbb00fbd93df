// One pass over a grid's areas, in any order. An area's cells and fine blocks are summed at the
// stations that have it in their zone, and then dropped. Only its coarsest tile is kept, for the
// other stations.
import ./area { Area, area_side }
import ./fine { Viewer, Walker, batch_size }
import ./gaps { Runs }
import ./plan { Plan }
import ./pyramid { Pyramid }
import ./rows { Row, lanes }
import ./series { Estimate, Sum }
import ./tiles { Tile }

// What an area adds to a pass. The numbers are visitors'.
pub type Findings {
  column: Size,
  pub readonly row: Size,
  tile: Tile,
  gaps: List<Runs>,
  sums: List<(u32, Estimate)>,
  nearest: List<(u32, Row)>,  // those of a station's 16 nearest cells that are in the area
}
  claim tiles.has_shares(@tile)

// What one core needs to work on areas.
pub type Workspace {
  pub square: Area = Area {},
  detail: Pyramid = Pyramid(area_side / 16, area_side / 16, 4),
  walker: Walker = Walker(),
  viewers: List<Viewer> = [],
}
  claim @detail.has_shape(8, 8, 4)

pub fn Workspace.new() -> Workspace { Workspace {} }

// Works on the area that's been loaded into `square`.
pub fn Workspace.visit(edit self, plan: Plan) -> Findings {
  require @square.column < area.areas_across(plan.ground),
    @square.row < area.areas_down(plan.ground)
  proved require @square.is_padded()
  claim identical(@square, old @square)

  @detail.summarize(@square, plan.ground.cell_size)
  tile = @detail.tiles[@detail.root()]
  var found = Findings {
    column: @square.column,
    row: @square.row,
    tile,
    gaps: [],
    sums: [],
    nearest: [],
  }

  // The share that's known is exact here, as a block has only 1,024 cells.
  if Int(@square.width * @square.depth) != (tile.known.sum() * 1024.0).to_int() {
    found.gaps = gaps.runs_in(@square)
  }

  (first_row, end_row) = plan.rows_around(@square.row)
  for home in first_row..end_row {
    (from, to) = plan.visitors_from(home, @square.column, @square.row)
    found.sums.reserve(to - from)
    for first in from..to by batch_size {
      @sum_at(plan, first, min(first + batch_size, to), edit found)
    }
  }

  found
}

fn Workspace.sum_at(edit self, plan: Plan, from: Size, to: Size, edit found: Findings) {
  proved require @detail.summarizes(@square)

  (left, top) = (@square.column * area_side, @square.row * area_side)
  @viewers.clear()
  for rank in from..to {
    visitor = plan.visitors[rank]
    @viewers.push(visitor.viewer(left, top))
    (x, y) = (visitor.corner.x - left, visitor.corner.y - top)
    if (-2 < x) & (x < area_side + 2) & (-2 < y) & (y < area_side + 2) {
      found.nearest.push((u32(rank), nearest_cells(@square, x - 2, y - 2)))
    }
  }

  var sums = [Estimate { pull: 0.0, error: 0.0 }; batch_size]
  @walker.sum(
    @square,
    @detail,
    plan.ground.cell_size,
    plan.allowance,
    @viewers,
    edit sums[..to - from],
  )
  for rank in from..to { found.sums.push((u32(rank), sums[rank - from])) }
}

fn nearest_cells(square: Area, left: Int, top: Int) -> Row {
  var heights = [F32.nan(); lanes]
  for row in max(top, 0)..min(top + 4, area_side) {
    for column in max(left, 0)..min(left + 4, area_side) {
      heights[(row - top) * 4 + column - left] = square.cells[row * area_side + column]
    }
  }

  heights
}

// All that a pass has found. The sums, which are of the zones, and the cells are in the visitors'
// order.
pub data Tally {
  whole: Pyramid,
  gaps: gaps.Gaps,
  sums: List<Sum>,
  nearest: List<Row>,
  across: Size,
}

pub fn Tally.new(plan: Plan) -> Tally {
  (across, down) = (area.areas_across(plan.ground), area.areas_down(plan.ground))
  Tally {
    whole: Pyramid(across, down, area_side / 4),
    gaps: gaps.Gaps { areas: List.filled(across * down, []) },
    sums: List.filled(plan.visitors.size, Sum { pull: 0.0, error: 0.0 }),
    nearest: List.filled(plan.visitors.size, [F32.nan(); lanes]),
    across,
  }
}

pub simd fn Tally.add(edit self, take found: Findings) {
  @whole.set_leaf(found.column, found.row, found.tile)
  for (rank, sum) in found.sums {
    edit total = @sums[Int(rank)]
    total.pull += on_scale(sum.pull)
    total.error += on_scale(sum.error)
  }

  for (rank, heights) in found.nearest {
    edit known = @nearest[Int(rank)]
    for k in 0..lanes {
      known[k] = if heights[k].is_nan() { known[k] } else { heights[k] }
    }
  }

  @gaps.areas[found.row * @across + found.column] = take found.gaps
}

// Rounds to a multiple of 2^-32 m. No pull reaches 2^18 m, so these add up exactly, and the order
// of the areas can't change a sum.
inline fn on_scale(meters: F32) -> F64 { F64(meters) + 1_572_864.0 - 1_572_864.0 }
