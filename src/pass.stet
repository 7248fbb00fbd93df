// One pass over a grid's areas, in any order. An area's cells and fine blocks are summed at the
// stations that have it in their zone, and then dropped. Only its coarsest tile is kept, for the
// other stations.
import ./area { Area, area_side, step_at }
import ./coarse { Zone }
import ./fine { Rest, Viewer, Walker, batch_size }
import ./gaps { Runs }
import ./grid { Grid, Viewpoint }
import ./nearest { Corner }
import ./pyramid { Pyramid }
import ./rows { Row, lanes }
import ./series { Allowance, Estimate, Sum }
import ./tiles { Tile }

// A station, as the corner of a cell that's nearest to it and the rest of the way from there.
pub data Visitor { corner: Corner, x_rest: Rest, y_rest: Rest, height: F32 }

// A station's zone is its own area and those within `reach` of it. One that's outside the grid
// takes the nearest area as its own. The visitors are the stations in the order of their own areas.
pub type Plan {
  pub readonly ground: Grid,
  pub readonly allowance: Allowance,
  reach: Size,
  pub readonly visitors: List<Visitor>,
  pub readonly ranks: List<u32>,  // each station's place among the visitors
  starts: List<u32>,              // the first visitor from each slice of each area
}

// Within an area, they go from west to east in this many steps, which keeps neighbors together.
const slices = 4

pub fn Plan.new(
  ground: Grid,
  count: Size,
  view_of: fn(Size) -> Viewpoint,
  reach: Size,
  allowance: Allowance,
) -> Plan {
  across = area.areas_across(ground)
  var starts = List.filled(slices * across * area.areas_down(ground) + 1, u32(0))
  var ranks = List.filled_by(count, station => {
    corner = nearest.corner_of(view_of(station))
    slice = step_at(corner.y, area_side, area.areas_down(ground)) * across * slices
      + step_at(corner.x, area_side / slices, across * slices)
    starts[slice] += 1
    u32(slice)
  })

  // Each count becomes an end, and then goes back to its start.
  for i in 1..starts.size { starts[i] += starts[i - 1] }
  var visitors = List.filled(count, Visitor {
    corner: Corner { x: 0, y: 0 },
    x_rest: 0.0,
    y_rest: 0.0,
    height: 0.0,
  })

  for station in reverse 0..count {
    edit start = starts[Int(ranks[station])]
    start -= 1
    ranks[station] = start
    visitors[Int(start)] = Visitor(view_of(station))
  }

  Plan { ground, allowance, reach, visitors, ranks, starts }
}

// The height is rounded as the grid's are, so that ground at the station's height is level.
inline fn Visitor.new(view: Viewpoint) -> Visitor {
  (x, y) = (nearest.corner_at(view.x), nearest.corner_at(view.y))
  Visitor {
    corner: nearest.corner_of(view),
    x_rest: F32(view.x - x),
    y_rest: F32(view.y - y),
    height: F32(view.height),
  }
}

// The station as it's seen from the area whose corner is at `left` and `top`.
inline fn Visitor.viewer(self, left: Size, top: Size) -> Viewer {
  Viewer(Corner { x: @corner.x - left, y: @corner.y - top }, @x_rest, @y_rest, @height)
}

pub fn Plan.zone_of(self, visitor: Visitor) -> Zone<u32> {
  @zone_around(
    step_at(visitor.corner.x, area_side, area.areas_across(@ground)),
    step_at(visitor.corner.y, area_side, area.areas_down(@ground)),
  )
}

fn Plan.zone_around(self, column: Int, row: Int) -> Zone<u32> {
  Zone {
    west: u32(max(column - @reach, 0)),
    east: u32(min(column + @reach, area.areas_across(@ground) - 1)),
    north: u32(max(row - @reach, 0)),
    south: u32(min(row + @reach, area.areas_down(@ground) - 1)),
  }
}

// What an area adds to a pass. The numbers are visitors'.
pub type Findings {
  column: Size,
  pub readonly row: Size,
  tile: Tile,
  gaps: List<Runs>,
  sums: List<(u32, Estimate)>,
  nearest: List<(u32, Row)>,  // those of a station's 16 nearest cells that are in the area
}
  claim tiles.has_shares(@tile)

// What one core needs to work on areas.
pub type Workspace {
  pub square: Area = Area {},
  detail: Pyramid = Pyramid(area_side / 16, area_side / 16, 4),
  walker: Walker = Walker(),
  viewers: List<Viewer> = [],
}
  claim @detail.has_shape(8, 8, 4)

pub fn Workspace.new() -> Workspace { Workspace {} }

// Works on the area that's been loaded into `square`.
pub fn Workspace.visit(edit self, plan: Plan) -> Findings {
  proved require @square.is_padded()
  claim identical(@square, old @square)

  @detail.summarize(@square, plan.ground.cell_size)
  tile = @detail.tiles[@detail.root()]
  var found = Findings {
    column: @square.column,
    row: @square.row,
    tile,
    gaps: [],
    sums: [],
    nearest: [],
  }

  // The share that's known is exact here, as a block has only 1,024 cells.
  if Int(@square.width * @square.depth) != (tile.known.sum() * 1024.0).to_int() {
    found.gaps = gaps.runs_in(@square)
  }

  // An area is in the zones of just the stations that are in its own.
  zone = plan.zone_around(@square.column, @square.row)
  across = area.areas_across(plan.ground)
  for row in Int(zone.north)..=Int(zone.south) {
    (from, to) = (
      plan.starts[slices * (row * across + Int(zone.west))],
      plan.starts[slices * (row * across + Int(zone.east) + 1)],
    )
    found.sums.reserve(Int(to - from))
    for first in Int(from)..Int(to) by batch_size {
      @sum_at(plan, first, min(first + batch_size, Int(to)), edit found)
    }
  }

  found
}

fn Workspace.sum_at(edit self, plan: Plan, from: Size, to: Size, edit found: Findings) {
  proved require @detail.summarizes(@square)

  (left, top) = (@square.column * area_side, @square.row * area_side)
  @viewers.clear()
  for rank in from..to {
    visitor = plan.visitors[rank]
    @viewers.push(visitor.viewer(left, top))
    (x, y) = (visitor.corner.x - left, visitor.corner.y - top)
    if (-2 < x) & (x < area_side + 2) & (-2 < y) & (y < area_side + 2) {
      found.nearest.push((u32(rank), nearest_cells(@square, x - 2, y - 2)))
    }
  }

  var sums = [Estimate { pull: 0.0, error: 0.0 }; batch_size]
  @walker.sum(
    @square,
    @detail,
    plan.ground.cell_size,
    plan.allowance,
    @viewers,
    edit sums[..to - from],
  )
  for rank in from..to { found.sums.push((u32(rank), sums[rank - from])) }
}

fn nearest_cells(square: Area, left: Int, top: Int) -> Row {
  var heights = [F32.nan(); lanes]
  for row in max(top, 0)..min(top + 4, area_side) {
    for column in max(left, 0)..min(left + 4, area_side) {
      heights[(row - top) * 4 + column - left] = square.cells[row * area_side + column]
    }
  }

  heights
}

// All that a pass has found. The sums, which are of the zones, and the cells are in the visitors'
// order.
pub data Tally {
  whole: Pyramid,
  gaps: gaps.Gaps,
  sums: List<Sum>,
  nearest: List<Row>,
  across: Size,
}

pub fn Tally.new(plan: Plan) -> Tally {
  (across, down) = (area.areas_across(plan.ground), area.areas_down(plan.ground))
  Tally {
    whole: Pyramid(across, down, area_side / 4),
    gaps: gaps.Gaps { areas: List.filled(across * down, []) },
    sums: List.filled(plan.visitors.size, Sum { pull: 0.0, error: 0.0 }),
    nearest: List.filled(plan.visitors.size, [F32.nan(); lanes]),
    across,
  }
}

pub simd fn Tally.add(edit self, take found: Findings) {
  @whole.set_leaf(found.column, found.row, found.tile)
  for (rank, sum) in found.sums {
    edit total = @sums[Int(rank)]
    total.pull += on_scale(sum.pull)
    total.error += on_scale(sum.error)
  }

  for (rank, heights) in found.nearest {
    edit known = @nearest[Int(rank)]
    for k in 0..lanes {
      known[k] = if heights[k].is_nan() { known[k] } else { heights[k] }
    }
  }

  @gaps.areas[found.row * @across + found.column] = take found.gaps
}

// Rounds to a multiple of 2^-32 m. No pull reaches 2^18 m, so these add up exactly, and the order
// of the areas can't change a sum.
inline fn on_scale(meters: F32) -> F64 { F64(meters) + 1_572_864.0 - 1_572_864.0 }
