// One pass over a grid's areas, in any order. An area's cells and fine blocks are summed at the
// stations that have it in their zone, and then dropped. Only its coarsest tile is kept, for the
// other stations.
import ./area { Area, area_side }
import ./fine { Walker, batch_size }
import ./gaps { Runs }
import ./grid { Grid }
import ./plan { Plan }
import ./pyramid { Pyramid, Spot }
import ./rows { Lane, Row, lanes }
import ./series { Estimate, Sum }
import ./stances { Viewer, Visitor }
import ./tiles { Tile }

part proofs/pass

// What an area adds to a pass. The numbers are visitors'.
pub type Findings {
  column: Size,
  pub readonly row: Size,
  tile: Tile,
  gaps: List<Runs>,
  sums: List<(u32, Estimate)>,
  nearest: List<(u32, Row)>,  // those of a station's 16 nearest cells that are in the area
  cells: ProofOnly<List<F32>>,
}
  claim tiles.has_shares(@tile)

// What one core needs to work on areas.
pub type Workspace {
  pub area: Area = Area {},
  detail: Pyramid = pyramid.for_an_area(),
  walker: Walker = Walker(),
  viewers: List<Viewer> = [],
}
  claim @detail.fits_an_area()

pub fn Workspace.new() -> Workspace { Workspace {} }

// Works on the area that's been loaded into `area`.
pub fn Workspace.visit(edit self, plan: Plan) -> Findings {
  require @area.column < area.areas_across(plan.ground), @area.row < area.areas_down(plan.ground)
  proved require @area.is_padded(), @area.is_on(plan.ground)
  claim identical(@area, old @area)
  claim result.is_of(plan, @area)

  may_have_gaps = @detail.summarize(@area, plan.ground.cell_size)
  tile = @detail.tiles[@detail.root()]
  var found = Findings {
    column: @area.column,
    row: @area.row,
    tile,
    gaps: if may_have_gaps { gaps.runs_in(@area) } else { [] },
    sums: [],
    nearest: [],
    cells: proof_only(@area.cells),
  }

  proof root_has_the_ground(@detail, @area)
  (first_row, end_row) = plan.rows_around(@area.row)
  for home in first_row..end_row {
    invariant found.has_visitors_before(plan, home, 0)

    (from, to) = plan.visitors_from(home, @area.column, @area.row)
    found.sums.reserve(to - from)
    for first in from..to by batch_size {
      invariant found.has_visitors_before(plan, home, first)

      @sum_at(plan, first, min(first + batch_size, to), edit found)
    }
  }

  found
}

fn Workspace.sum_at(edit self, plan: Plan, from: Size, to: Size, edit found: Findings) {
  require from <= to
  proved require @detail.summarizes(@area), to <= plan.visitors.size, found.has_right_entries(plan)
  proved require found.column == @area.column,
    found.row == @area.row,
    identical(found.cells, @area.cells)
  claim identical(@area, old @area),
    identical(@detail, old @detail),
    found.goes_on_from(old found, plan)
  claim every rank in 0..plan.visitors.size {
    times_listed(found.sums, rank) == times_listed((old found).sums, rank) + Int(from <= rank < to)
  }

  claim every rank in 0..plan.visitors.size {
    if from <= rank < to or (old found).has_nearest(plan, rank) { found.has_nearest(plan, rank) }
  }

  (left, top) = (@area.column * area_side, @area.row * area_side)
  @viewers.clear()
  for rank in from..to {
    invariant @viewers.size == rank - from
    invariant every i in 0..@viewers.size {
      plan.visitors[from + i].is_seen_as(@viewers[i], left, top)
    }

    invariant every other in 0..plan.visitors.size {
      if from <= other < rank or (old found).has_nearest(plan, other) {
        found.has_nearest(plan, other)
      }
    }

    visitor = plan.visitors[rank]
    @viewers.push(visitor.viewer(left, top))
    (x, y) = (visitor.corner.x - left, visitor.corner.y - top)
    if (-2 < x) & (x < area_side + 2) & (-2 < y) & (y < area_side + 2) {
      found.nearest.push((u32(rank), nearest_cells(@area, x - 2, y - 2)))
    }
  }

  var sums = [Estimate { pull: 0.0, error: 0.0 }; batch_size]
  @walker.sum(
    @area,
    @detail,
    plan.ground.cell_size,
    plan.allowance,
    @viewers,
    edit sums[..to - from],
  )
  for rank in from..to {
    invariant every other in 0..plan.visitors.size {
      times_listed(found.sums, other)
        == times_listed((old found).sums, other) + Int(from <= other < rank)
    }

    found.sums.push((u32(rank), sums[rank - from]))
  }
}

fn nearest_cells(area: Area, left: Int, top: Int) -> Row {
  claim every k in 0..lanes {
    identical(result[k], cell_at(area.cells, left + k % 4, top + k / 4))
  }

  var heights = [F32.nan(); lanes]
  for k in 0..lanes {
    (column, row) = (left + k % 4, top + k / 4)
    if 0 <= column < area_side and 0 <= row < area_side {
      heights[k] = area.cells[row * area_side + column]
    }
  }

  heights
}

// All that a pass has found. The sums, which are of the zones, and the cells are in the visitors'
// order.
pub data Tally {
  whole: Pyramid,
  gaps: gaps.Gaps,
  sums: List<Sum>,
  nearest: List<Row>,
  across: Size,
  is_added: List<Bool>,                  // for each area
  shares: ProofOnly<List<List<Share>>>,  // what each sum is made of
}

pub fn Tally.new(plan: Plan) -> Tally {
  claim every heights: List<F32> { result.is_right(plan, heights) }

  (across, down) = (area.areas_across(plan.ground), area.areas_down(plan.ground))
  tally = Tally {
    whole: Pyramid(across, down, area_side / 4),
    gaps: gaps.Gaps { areas: List.filled(across * down, []) },
    sums: List.filled(plan.visitors.size, Sum { pull: 0.0, error: 0.0 }),
    nearest: List.filled(plan.visitors.size, [F32.nan(); lanes]),
    across,
    is_added: List.filled(across * down, false),
    shares: proof_only(no_shares(plan.visitors.size)),
  }

  tally
}

// The areas come from several cores, through a lock that no proof can see into. So this checks that
// none comes twice, and `is_complete` that none is missing.
pub simd fn Tally.add(edit self, take found: Findings) {
  claim every plan: Plan, heights: List<F32> {
    if (old self).is_right(plan, heights) and found.is_right(plan, heights) {
      @is_right(plan, heights)
    }
  }

  spec given = found
  number = found.row * @across + found.column
  if @is_added[number] { panic("each area is handed out once") }
  @is_added[number] = true
  @whole.set_leaf(found.column, found.row, found.tile)
  add_sums(found, edit @sums, edit @shares)
  add_nearest(found.nearest, edit @nearest)
  @gaps.areas[number] = take found.gaps
  prove every plan: Plan, heights: List<F32> {
    if (old self).is_right(plan, heights) and given.is_right(plan, heights) {
      @is_right(plan, heights)
    }
  } by {
    one_more_area(old self, self, given, plan, heights)
  }
}

pub fn Tally.is_complete(self) -> Bool { @is_added.all(is_added => is_added) }

inline fn add_sums(found: Findings, edit sums: [Sum], edit shares: ProofOnly<List<List<Share>>>) {
  claim if are_totals(old sums, old shares) {
    are_shared(found, found.sums.size, old shares, shares, sums)
  }

  for i, (rank, sum) in found.sums {
    invariant if are_totals(old sums, old shares) { are_shared(found, i, old shares, shares, sums) }

    edit total = sums[Int(rank)]
    total.pull += on_scale(sum.pull)
    total.error += on_scale(sum.error)
    shares = proof_only(with_share(shares, rank, found.share_of(sum)))
  }
}

inline fn add_nearest(found: [(u32, Row)], edit nearest: [Row]) {
  claim are_filled_in(found, old nearest, nearest)

  for (rank, heights) in found { fill_in(heights, edit nearest[Int(rank)]) }
}

inline fn fill_in(heights: Row, edit known: Row) {
  claim every k in 0..lanes {
    identical(known[k], if heights[k].is_nan() { (old known)[k] } else { heights[k] })
  }

  for k in 0..lanes {
    known[k] = if heights[k].is_nan() { known[k] } else { heights[k] }
  }
}

// Rounds to a multiple of 2^-32 m. No pull reaches 2^18 m, so these add up exactly, and the order
// of the areas can't change a sum.
inline fn on_scale(meters: F32) -> F64 { F64(meters) + 1_572_864.0 - 1_572_864.0 }

// The rest says what's claimed of a pass. proofs/pass.stet has the reasons.

// What one area adds to a station's sum.
pub spec data Share { column: Int, row: Int, cells: List<F32>, estimate: Estimate }

// It has each of its cells once, apart from the station's 16 nearest.
spec fn Share.is_sum(self, ground: Grid, visitor: Visitor) -> Bool {
  opaque
  any viewer: Viewer {
    visitor.is_seen_as(viewer, @column * area_side, @row * area_side)
      and fine.is_area_sum(@estimate, @cells, ground.cell_size, viewer)
  }
}

// And those cells are the grid's.
pub spec fn Share.is_right(self, ground: Grid, heights: [F32], visitor: Visitor) -> Bool {
  opaque
  area.has(ground, @column, @row)
    and area.are_cells_of(@cells, ground, heights, @column, @row)
    and @is_sum(ground, visitor)
}

pub spec fn total_of(shares: [Share]) -> Sum {
  last = shares.last() else return Sum { pull: 0.0, error: 0.0 }
  before = total_of(shares[..shares.size - 1])
  Sum {
    pull: before.pull + on_scale(last.estimate.pull),
    error: before.error + on_scale(last.estimate.error),
  }
}

pub spec fn times_shared(shares: [Share], column: Int, row: Int) -> Int {
  shares.count(share => share.column == column and share.row == row)
}

pub spec fn Tally.has_added(self, ground: Grid, column: Int, row: Int) -> Bool {
  area.has(ground, column, row) and @is_added.get(area.number_of(ground, column, row)) == true
}

// The tally has just what the areas that were added give, of a grid that has these heights.
pub spec fn Tally.is_right(self, plan: Plan, heights: [F32]) -> Bool {
  @fits(plan)
    and @has_zone_sums(plan, heights)
    and @has_nearest_cells(plan, heights)
    and @has_leaves(plan.ground, heights)
    and @has_gaps(plan.ground, heights)
}

pub spec fn Tally.fits(self, plan: Plan) -> Bool {
  (across, down) = (area.areas_across(plan.ground), area.areas_down(plan.ground))
  @across == across
    and @is_added.size == across * down
    and @whole.has_shape(across, down, area_side / 4)
    and @nearest.size == plan.visitors.size
    and @sums.size == plan.visitors.size
    and are_totals(@sums, @shares)
}

pub spec fn are_totals(sums: [Sum], shares: [List<Share>]) -> Bool {
  shares.size == sums.size
    and every rank in 0..sums.size { identical(sums[rank], total_of(shares[rank])) }
}

// A station has one share of each area in its zone, and no other.
pub spec fn Tally.has_zone_sums(self, plan: Plan, heights: [F32]) -> Bool {
  @shares.size == plan.visitors.size and every rank in 0..plan.visitors.size {
    (every share in @shares[rank] { share.is_right(plan.ground, heights, plan.visitors[rank]) })
      and every column: Size, row: Size {
        times_shared(@shares[rank], column, row)
          == Int(@has_added(plan.ground, column, row) and plan.is_in_zone(rank, column, row))
      }
  }
}

pub spec fn Tally.height_at(self, ground: Grid, heights: [F32], x: Int, y: Int) -> F32 {
  is_known = x >= 0 and y >= 0 and @has_added(ground, x / area_side, y / area_side)
  if is_known { ground.height_at(heights, x, y) } else { F32.nan() }
}

pub spec fn Tally.has_nearest_cells(self, plan: Plan, heights: [F32]) -> Bool {
  @nearest.size == plan.visitors.size and every rank in 0..plan.visitors.size {
    corner = plan.visitors[rank].corner
    every k in 0..lanes {
      identical(
        @nearest[rank][k],
        @height_at(plan.ground, heights, corner.x - 2 + k % 4, corner.y - 2 + k / 4),
      )
    }
  }
}

// The leaf's block of the whole grid's pyramid that has a cell.
pub spec fn spot_at(x: Size, y: Size) -> Spot {
  Spot { column: x / (area_side / 4), row: y / (area_side / 4) }
}

pub spec fn Tally.has_leaves(self, ground: Grid, heights: [F32]) -> Bool {
  every x: Size, y: Size {
    @height_at(ground, heights, x, y).is_nan() or @whole.leaf_knows(spot_at(x, y))
  }
}

pub spec fn Tally.has_gaps(self, ground: Grid, heights: [F32]) -> Bool {
  every x in 0..ground.columns {
    every y in 0..ground.rows {
      if ground.height_at(heights, x, y).is_nan()
          and @has_added(ground, x / area_side, y / area_side) {
        @gaps.has(ground, x, y)
      }
    }
  }
}

// The findings are all that the plan asks of this area.
pub spec fn Findings.is_of(self, plan: Plan, area: Area) -> Bool {
  @column == area.column and @row == area.row and identical(@cells, area.cells) and @is_whole(plan)
}

pub spec fn Findings.is_right(self, plan: Plan, heights: [F32]) -> Bool {
  @is_whole(plan) and area.are_cells_of(@cells, plan.ground, heights, @column, @row)
}

spec fn Findings.is_whole(self, plan: Plan) -> Bool {
  area.has(plan.ground, @column, @row)
    and has_the_ground(@tile, @cells)
    and @has_the_gaps(plan.ground)
    and @has_right_entries(plan)
    and every rank in 0..plan.visitors.size {
      is_visitor = plan.is_in_zone(rank, @column, @row)
      times_listed(@sums, rank) == Int(is_visitor) and (not is_visitor or @has_nearest(plan, rank))
    }
}
