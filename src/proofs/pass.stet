// Why a pass gives each station one share of each area in its zone, and its 16 nearest cells.
part of pass

// Visiting an area

spec fn cell_at(cells: [F32], x: Int, y: Int) -> F32 {
  if 0 <= x < area_side and 0 <= y < area_side {
    cells.get(y * area_side + x) else F32.nan()
  } else {
    F32.nan()
  }
}

spec fn has_the_ground(tile: Tile, cells: [F32]) -> Bool {
  opaque
  every x in 0..area_side {
    every y in 0..area_side {
      cell_at(cells, x, y).is_nan() or tiles.has_ground(tile, tiles.lane_at(x / 32, y / 32))
    }
  }
}

proof fn root_has_the_ground(detail: Pyramid, area: Area) {
  require detail.summarizes(area)

  spec root = detail.tiles[detail.root()]
  claim has_the_ground(root, area.cells)

  pyramid.is_a_tree(detail)
  pyramid.area_has_four_levels(detail)
  prove every x in 0..area_side {
    every y in 0..area_side {
      cell_at(area.cells, x, y).is_nan() or tiles.has_ground(root, tiles.lane_at(x / 32, y / 32))
    }
  } by {
    prove detail.knows(Spot { column: x / 4, row: y / 4 })
    prove pyramid.above(x / 4, 3) == x / 32
    prove pyramid.above(y / 4, 3) == y / 32
  }
}

spec fn Findings.has_the_gaps(self, ground: Grid) -> Bool {
  every x in 0..min(ground.columns - @column * area_side, area_side) {
    every y in 0..min(ground.rows - @row * area_side, area_side) {
      not cell_at(@cells, x, y).is_nan() or gaps.has_cell(@gaps, x, y)
    }
  }
}

spec fn times_listed(sums: [(u32, Estimate)], rank: Int) -> Int {
  sums.count(entry => entry.0 == rank)
}

spec fn Findings.share_of(self, estimate: Estimate) -> Share {
  Share { column: @column, row: @row, cells: @cells, estimate }
}

// Where the first of a visitor's nearest cells is, from the area's corner.
spec fn Findings.left_of(self, visitor: Visitor) -> Int {
  visitor.corner.x - 2 - @column * area_side
}

spec fn Findings.top_of(self, visitor: Visitor) -> Int { visitor.corner.y - 2 - @row * area_side }

spec fn Findings.has_right_entries(self, plan: Plan) -> Bool {
  (every entry in @sums {
    entry.0 < plan.visitors.size and @share_of(entry.1).is_sum(plan.ground, plan.visitors[entry.0])
  })
    and every entry in @nearest {
      entry.0 < plan.visitors.size and every k in 0..lanes {
        visitor = plan.visitors[entry.0]
        identical(entry.1[k], cell_at(@cells, @left_of(visitor) + k % 4, @top_of(visitor) + k / 4))
      }
    }
}

// The visitor has an entry, if any of its nearest cells is in the area.
spec fn Findings.has_nearest(self, plan: Plan, rank: Int) -> Bool {
  require 0 <= rank < plan.visitors.size

  visitor = plan.visitors[rank]
  not (-4 < @left_of(visitor) < area_side and -4 < @top_of(visitor) < area_side)
    or @nearest.count(entry => entry.0 == rank) > 0
}

spec fn Findings.goes_on_from(self, start: Findings, plan: Plan) -> Bool {
  @column == start.column
    and @row == start.row
    and identical(@tile, start.tile)
    and identical(@cells, start.cells)
    and identical(@gaps, start.gaps)
    and @has_right_entries(plan)
}

// Those from the rows above `home` are done, and so are those from it that rank below `first`.
spec fn Findings.has_visitors_before(self, plan: Plan, home: Int, first: Int) -> Bool {
  every rank in 0..plan.visitors.size {
    is_done = plan.is_in_zone(rank, @column, @row)
      and (plan.row_of(rank) < home or (plan.row_of(rank) == home and rank < first))
    times_listed(@sums, rank) == Int(is_done) and (not is_done or @has_nearest(plan, rank))
  }
}

// Adding it to the tally

spec fn no_shares(count: Int) -> [List<Share>] {
  claim result.size == max(count, 0), every shares in result { shares.size == 0 }

  if count <= 0 { [] } else { no_shares(count - 1) + [[]] }
}

spec fn with_share(shares: [List<Share>], rank: Int, share: Share) -> [List<Share>] {
  if 0 <= rank < shares.size { shares.with_item_at(rank, shares[rank] + [share]) } else { shares }
}

// The shares that the first `count` entries give a visitor.
spec fn Findings.shares_of(self, count: Int, rank: Int) -> [Share] {
  if count <= 0 or count > @sums.size { return [] }
  before = @shares_of(count - 1, rank)
  if @sums[count - 1].0 == rank { before + [@share_of(@sums[count - 1].1)] } else { before }
}

spec fn are_shared(
  found: Findings,
  count: Int,
  start: [List<Share>],
  shares: [List<Share>],
  sums: [Sum],
) -> Bool {
  are_totals(sums, shares) and shares.size == start.size and every rank in 0..shares.size {
    identical(shares[rank], start[rank] + found.shares_of(count, rank))
  }
}

proof fn shares_are_right(found: Findings, plan: Plan, heights: [F32], count: Int, rank: Int) {
  require found.is_right(plan, heights),
    0 <= count <= found.sums.size,
    0 <= rank < plan.visitors.size

  spec shares = found.shares_of(count, rank)
  claim shares.size == times_listed(found.sums[..count], rank)
  claim every share in shares {
    share.column == found.column
      and share.row == found.row
      and share.is_right(plan.ground, heights, plan.visitors[rank])
  }

  decreases count

  if count > 0 { shares_are_right(found, plan, heights, count - 1, rank) }
}

// The last height that the entries give to one of a visitor's cells.
spec fn latest(entries: [(u32, Row)], rank: Int, k: Lane, start: F32) -> F32 {
  last = entries.last() else return start
  if last.0 == rank and not last.1[k].is_nan() {
    last.1[k]
  } else {
    latest(entries[..entries.size - 1], rank, k, start)
  }
}

spec fn are_filled_in(entries: [(u32, Row)], start: [Row], nearest: [Row]) -> Bool {
  nearest.size == start.size and every rank in 0..start.size {
    every k in 0..lanes {
      identical(nearest[rank][k], latest(entries, rank, k, start[rank][k]))
    }
  }
}

proof fn latest_is_the_cell(entries: [(u32, Row)], rank: Int, k: Lane, start: F32, height: F32) {
  require every entry in entries { entry.0 != rank or identical(entry.1[k], height) }

  spec is_given = entries.count(entry => entry.0 == rank) > 0 and not height.is_nan()
  claim identical(latest(entries, rank, k, start), if is_given { height } else { start })

  decreases entries.size

  if entries.size > 0 {
    latest_is_the_cell(entries[..entries.size - 1], rank, k, start, height)
  }
}

spec fn is_one_more(before: Tally, after: Tally, found: Findings, ground: Grid) -> Bool {
  not before.has_added(ground, found.column, found.row) and every column: Size, row: Size {
    after.has_added(ground, column, row)
      == (before.has_added(ground, column, row) or (column == found.column and row == found.row))
  }
}

spec fn has_leaf(before: Pyramid, after: Pyramid, found: Findings) -> Bool {
  every spot: Spot {
    if spot.column / 4 == found.column and spot.row / 4 == found.row {
      after.leaf_knows(spot) == tiles.has_ground(found.tile, spot.lane(0))
    } else {
      after.leaf_knows(spot) == before.leaf_knows(spot)
    }
  }
}

proof fn one_more_area(before: Tally, after: Tally, found: Findings, plan: Plan, heights: [F32]) {
  require before.is_right(plan, heights), found.is_right(plan, heights)

  spec number = found.row * before.across + found.column

  require 0 <= number < before.is_added.size, not before.is_added[number]
  require after.is_added == before.is_added.with_item_at(number, true),
    after.across == before.across
  require after.whole.has_shape(before.whole.across(), before.whole.down(), before.whole.leaf_side)
  require has_leaf(before.whole, after.whole, found),
    are_filled_in(found.nearest, before.nearest, after.nearest)
  require are_shared(found, found.sums.size, before.shares, after.shares, after.sums)

  require number < before.gaps.areas.size,
    identical(after.gaps.areas, before.gaps.areas.with_item_at(number, found.gaps))

  claim after.is_right(plan, heights)

  zone_sums_go_on(before, after, found, plan, heights)
  nearest_cells_go_on(before, after, found, plan, heights)
  leaves_go_on(before, after, found, plan, heights)
  gaps_go_on(before, after, found, plan, heights)
}

proof fn zone_sums_go_on(before: Tally, after: Tally, found: Findings, plan: Plan, heights: [F32]) {
  require before.has_zone_sums(plan, heights),
    found.is_right(plan, heights),
    is_one_more(before, after, found, plan.ground)
  require are_shared(found, found.sums.size, before.shares, after.shares, after.sums)
  claim after.has_zone_sums(plan, heights)

  prove every rank in 0..plan.visitors.size {
    every share in after.shares[rank] { share.is_right(plan.ground, heights, plan.visitors[rank]) }
  } by {
    shares_are_right(found, plan, heights, found.sums.size, rank)
  }

  prove every rank in 0..plan.visitors.size {
    every column: Size, row: Size {
      times_shared(after.shares[rank], column, row)
        == Int(after.has_added(plan.ground, column, row) and plan.is_in_zone(rank, column, row))
    }
  } by {
    shares_are_right(found, plan, heights, found.sums.size, rank)
  }
}

// An added area's cells replace what was unknown.
proof fn heights_go_on(
  before: Tally,
  after: Tally,
  found: Findings,
  ground: Grid,
  heights: [F32],
  x: Int,
  y: Int,
) {
  require is_one_more(before, after, found, ground),
    area.are_cells_of(found.cells, ground, heights, found.column, found.row)

  spec (left, top) = (found.column * area_side, found.row * area_side)
  spec cell = cell_at(found.cells, x - left, y - top)
  claim identical(
    after.height_at(ground, heights, x, y),
    if cell.is_nan() { before.height_at(ground, heights, x, y) } else { cell },
  )
}

proof fn nearest_cells_go_on(
  before: Tally,
  after: Tally,
  found: Findings,
  plan: Plan,
  heights: [F32],
) {
  require before.has_nearest_cells(plan, heights),
    found.is_right(plan, heights),
    is_one_more(before, after, found, plan.ground)
  require are_filled_in(found.nearest, before.nearest, after.nearest)
  claim after.has_nearest_cells(plan, heights)

  prove every rank in 0..plan.visitors.size {
    every k in 0..lanes {
      corner = plan.visitors[rank].corner
      identical(
        after.nearest[rank][k],
        after.height_at(plan.ground, heights, corner.x - 2 + k % 4, corner.y - 2 + k / 4),
      )
    }
  } by {
    visitor = plan.visitors[rank]
    cell = cell_at(found.cells, found.left_of(visitor) + k % 4, found.top_of(visitor) + k / 4)
    latest_is_the_cell(found.nearest, rank, k, before.nearest[rank][k], cell)
  }
}

proof fn leaves_go_on(before: Tally, after: Tally, found: Findings, plan: Plan, heights: [F32]) {
  require before.has_leaves(plan.ground, heights),
    found.is_right(plan, heights),
    is_one_more(before, after, found, plan.ground)
  require has_leaf(before.whole, after.whole, found)
  claim after.has_leaves(plan.ground, heights)

  prove every x: Size, y: Size {
    after.height_at(plan.ground, heights, x, y).is_nan() or after.whole.leaf_knows(spot_at(x, y))
  } by {
    heights_go_on(before, after, found, plan.ground, heights, x, y)
  }
}

proof fn gaps_go_on(before: Tally, after: Tally, found: Findings, plan: Plan, heights: [F32]) {
  spec (ground, number) = (plan.ground, area.number_of(plan.ground, found.column, found.row))

  require before.has_gaps(ground, heights),
    found.is_right(plan, heights),
    is_one_more(before, after, found, ground)
  require 0 <= number < before.gaps.areas.size,
    identical(after.gaps.areas, before.gaps.areas.with_item_at(number, found.gaps))

  claim after.has_gaps(ground, heights)
}
