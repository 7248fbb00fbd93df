// Why the 16 nearest cells, the zone's shares and the distant sum have each cell once between them.
part of terrain

spec fn is_member(group: Group, k: Int, plan: Plan, rank: Int) -> Bool {
  0 <= k < lanes
    and 0 <= rank < plan.visitors.size
    and group.has(k, plan.visitors[rank].observer(), group.zone(k))
    and plan.is_zone(rank, group.zone(k))
}

// The pull is a NaN, or is the settled total of the visitor's zone and what's beyond it.
spec fn is_finished(pull: F64, plan: Plan, tally: Tally, rank: Int) -> Bool {
  pull.is_nan() or has_distant_sum(pull, plan, tally, rank)
}

spec fn has_distant_sum(pull: F64, plan: Plan, tally: Tally, rank: Int) -> Bool {
  opaque
  any distant: Sum, zone: Zone<u32> { is_finished_by(pull, plan, tally, rank, distant, zone) }
}

spec fn is_finished_by(
  pull: F64,
  plan: Plan,
  tally: Tally,
  rank: Int,
  distant: Sum,
  zone: Zone<u32>,
) -> Bool {
  0 <= rank < min(plan.visitors.size, tally.sums.size)
    and plan.is_zone(rank, zone)
    and coarse.is_distant_sum(
      distant,
      tally.whole,
      plan.ground.cell_size,
      plan.visitors[rank].observer(),
      zone,
    )
    and is_settled_total(pull, tally.sums[rank], distant, plan.portion)
}

proof fn visitor_is_finished(
  pull: F64,
  plan: Plan,
  tally: Tally,
  rank: Int,
  distant: Sum,
  zone: Zone<u32>,
) {
  require pull.is_nan() or is_finished_by(pull, plan, tally, rank, distant, zone)
  claim is_finished(pull, plan, tally, rank)
}

spec fn are_right(pulls: [F64], plan: Plan, heights: [F32]) -> Bool {
  pulls.size == plan.visitors.size and every rank in 0..pulls.size {
    pulls[rank].is_nan()
      or is_outer_pull(pulls[rank], plan.ground, heights, plan.visitors[rank], plan.portion)
  }
}

spec fn can_go_back(
  found: [F64],
  plan: Plan,
  stations: [Size],
  first: Plan,
  heights: [F32],
) -> Bool {
  identical(plan.ground, first.ground)
    and identical(plan.portion, first.portion)
    and stations.size == plan.ranks.size
    and are_right(found, plan, heights)
    and every i in 0..stations.size {
      stations[i] < first.ranks.size
        and identical(plan.visitors[plan.ranks[i]], first.visitors[first.ranks[stations[i]]])
    }
}

spec fn has_cells(tally: Tally, plan: Plan, heights: [F32]) -> Bool {
  are_all_nearest(tally.nearest, plan, heights) and tally.gaps.has_all(plan.ground, heights)
}

spec fn are_all_nearest(cells: [Row], plan: Plan, heights: [F32]) -> Bool {
  cells.size == plan.visitors.size and every rank in 0..cells.size {
    are_nearest(cells[rank], plan.ground, heights, plan.visitors[rank].corner)
  }
}

// If none is listed, every station has its pull.
spec fn are_unsettled(stations: [Size], plan: Plan, pulls: [F64]) -> Bool {
  pulls.size == plan.ranks.size
    and (every station in stations { station < plan.ranks.size })
    and (stations.size > 0
      or every station in 0..plan.ranks.size { not pulls[plan.ranks[station]].is_nan() })
}

proof fn cell_was_added(tally: Tally, plan: Plan, heights: [F32], x: Int, y: Int) {
  require tally.fits(plan), tally.is_complete()

  spec (ground, height) = (plan.ground, plan.ground.height_at(heights, x, y))
  claim identical(tally.height_at(ground, heights, x, y), height)
  claim height.is_nan()
    or (x >= 0 and y >= 0 and tally.has_added(ground, x / area.area_side, y / area.area_side))
}

spec fn is_merged(before: Tally, after: Tally) -> Bool {
  identical(after, Tally { ..before, whole: after.whole }) and every spot: pyramid.Spot {
    if before.whole.leaf_knows(spot) { after.whole.knows(spot) }
  }
}

proof fn parts_are_right(
  before: Tally,
  after: Tally,
  plan: Plan,
  heights: [F32],
  pull: F64,
  rank: Int,
  distant: Sum,
  zone: Zone<u32>,
) {
  require before.is_right(plan, heights), before.is_complete(), is_merged(before, after)
  require is_finished_by(pull, plan, after, rank, distant, zone)

  spec (ground, visitor) = (plan.ground, plan.visitors[rank])
  claim is_outer_pull(pull, ground, heights, visitor, plan.portion)

  parts = Parts { shares: before.shares[rank], zone, whole: after.whole, distant }
  prove every x: Size, y: Size {
    ground.height_at(heights, x, y).is_nan()
      or (parts.whole.knows(pass.spot_at(x, y)) and parts.times_counted(visitor, x, y) == 1)
  } by {
    cell_was_added(before, plan, heights, x, y)
    (column, row) = (x / area.area_side, y / area.area_side)
    prove has_area(zone, column, row) == plan.is_in_zone(rank, column, row)
  }
}

proof fn pull_is_right(
  before: Tally,
  after: Tally,
  plan: Plan,
  heights: [F32],
  pull: F64,
  rank: Int,
) {
  require before.is_right(plan, heights), before.is_complete(), is_merged(before, after)
  require 0 <= rank < plan.visitors.size, has_distant_sum(pull, plan, after, rank)
  claim is_outer_pull(pull, plan.ground, heights, plan.visitors[rank], plan.portion)

  prove every distant: Sum, zone: Zone<u32> {
    if is_finished_by(pull, plan, after, rank, distant, zone) {
      is_outer_pull(pull, plan.ground, heights, plan.visitors[rank], plan.portion)
    }
  } by {
    parts_are_right(before, after, plan, heights, pull, rank, distant, zone)
  }
}

proof fn pass_ends(before: Tally, after: Tally, plan: Plan, heights: [F32], pulls: [F64]) {
  require before.is_right(plan, heights), before.is_complete(), is_merged(before, after)
  require pulls.size == plan.visitors.size,
    every rank in 0..pulls.size { is_finished(pulls[rank], plan, after, rank) }
  claim are_right(pulls, plan, heights), has_cells(after, plan, heights)

  prove every x in 0..plan.ground.columns {
    every y in 0..plan.ground.rows {
      before.has_added(plan.ground, x / area.area_side, y / area.area_side)
    }
  }

  prove every rank in 0..pulls.size {
    pulls[rank].is_nan()
      or is_outer_pull(pulls[rank], plan.ground, heights, plan.visitors[rank], plan.portion)
  } by {
    pull_is_right(before, after, plan, heights, pulls[rank], rank)
  }

  prove every rank in 0..pulls.size {
    every k in 0..lanes {
      corner = plan.visitors[rank].corner
      identical(
        after.nearest[rank][k],
        plan.ground.height_at(heights, corner.x - 2 + k % 4, corner.y - 2 + k / 4),
      )
    }
  }
}

proof fn station_is_right(
  terrain: Terrain,
  plan: Plan,
  heights: [F32],
  station: Int,
  view: Viewpoint,
) {
  require terrain.ranks == plan.ranks, 0 <= station < plan.ranks.size

  spec rank = plan.ranks[station]

  require are_right(terrain.pulls, plan, heights), are_all_nearest(terrain.nearest, plan, heights)
  require not terrain.pulls[rank].is_nan(), plan.visitors[rank].is_at(view)

  claim terrain.is_right(station, plan.ground, heights, view, plan.portion)
}

proof fn whole_knows_all(before: Tally, after: Tally, plan: Plan, heights: [F32]) {
  require before.is_right(plan, heights), before.is_complete(), is_merged(before, after)
  claim knows_all(after.whole, plan.ground, heights)

  prove every x: Size, y: Size {
    plan.ground.height_at(heights, x, y).is_nan() or after.whole.knows(pass.spot_at(x, y))
  }
}
