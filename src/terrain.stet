// Sums the pull of a whole grid at every station, to within the tolerance.
//
// Each sum comes with a bound on its error. The first try allows each block more than its fair
// share, since few use all of it, and then the station's whole bound is checked. A station that
// fails has its distant blocks summed again more finely. If that isn't enough, it gets another pass
// over the grid.
import ./area
import ./coarse { Group, Walker, Zone, has_area }
import ./gaps { Gaps }
import ./grid { Grid, Viewpoint }
import ./nearest { Corner }
import ./pass { Share, Tally }
import ./plan { Plan }
import ./pyramid { Pyramid }
import ./rows { Row, lanes }
import ./series { Allowance, Sum }
import ./stances { Observer, Visitor }
import ./survey { Station }

part proofs/terrain

// The stated tolerance is 0.1%, plus 0.001 mGal for each g/cm³, which is 0.1498 m of pull. The rest
// is left for rounding.
const relative_tolerance = 0.00095
const absolute_tolerance = 0.13

// For the first pass, which nearly always settles every station, and for the second.
const quick = Allowance { relative: 0.001, absolute: 0.0018 }
const careful = Allowance { relative: 0.0006, absolute: 0.0002 }

// No pull is negative, so a sum whose blocks all meet this is within the tolerance.
const certain = Allowance { relative: 0.0009, absolute: 0.0 }

// A distant block's absolute allowance goes by how many meters of the tolerance its station has
// left. With less than the least, it's not worth another try.
const usual_spare = 0.1
const least_spare = 0.02

// Each try at the distant blocks allows this share of what the one before did.
const distant_tries = 4
const tightening: F32 = 0.4

const chunk_size = 16 * lanes

pub type Terrain { ranks: List<u32>, pulls: List<F64>, nearest: List<Row>, pub readonly gaps: Gaps }

// The heights of a station's 16 nearest cells.
pub fn Terrain.nearest_cells(self, station: Size) -> Row {
  claim identical(result, @nearest[@ranks[station]])

  @nearest[Int(@ranks[station])]
}

// The pull of all the other cells, in meters.
pub fn Terrain.outer_pull(self, station: Size) -> F64 {
  claim identical(result, @pulls[@ranks[station]])

  @pulls[Int(@ranks[station])]
}

// `scan` visits each of the grid's areas by a plan. Where the sums of several grids are added up,
// each gets a `portion` of the absolute tolerance. No pull is negative, so each can have all of the
// relative one.
pub fn sum<E>(
  ground: Grid,
  stations: [Station],
  scan: fn(Plan) -> Tally fails E,
  first_allowance: Allowance = quick,
  portion: F64 = 1.0,
) -> Terrain {
  // Each station's pull counts each cell once, and its error bound is within the tolerance.
  // - That's if each pass returns a right tally, which scan.stet claims of each step on the way.
  claim every heights: List<F32> {
    if succeeds and are_passes_right(heights) {
      every station in 0..stations.size {
        result.is_right(
          station,
          ground,
          heights,
          ground.viewpoint(stations[station].place),
          portion,
        )
      }
    }
  }

  claim every heights: List<F32> {
    if succeeds and are_passes_right(heights) { result.gaps.has_all(ground, heights) }
  }

  first = Plan(ground, stations, 1, first_allowance, portion)
  var tally = take_pass(first, scan)
  var pulls = finish(first, edit tally)
  var reach = 3
  var allowance = careful
  var unsettled = unsettled_in(first, pulls)
  while not unsettled.is_empty() {
    invariant are_unsettled(unsettled, first, pulls)
    invariant every heights: List<F32> {
      if are_passes_right(heights) {
        are_right(pulls, first, heights) and has_cells(tally, first, heights)
      }
    }

    plan = Plan(ground, unsettled.map(station => stations[station]), reach, allowance, portion)
    var again = take_pass(plan, scan)
    found = finish(plan, edit again)
    put_back(found, plan, unsettled, first, edit pulls)
    unsettled = unsettled_in(first, pulls)

    is_whole = reach >= max(area.areas_across(ground), area.areas_down(ground))
    if is_whole and allowance == certain and not unsettled.is_empty() {
      panic("a sum whose blocks are all within the tolerance is too")
    }

    (reach, allowance) = (4 * reach, certain)
  }

  spec first_plan = first
  terrain = Terrain {
    ranks: first.ranks,
    pulls,
    nearest: take tally.nearest,
    gaps: take tally.gaps,
  }

  prove every heights: List<F32> {
    every station in 0..stations.size {
      if are_passes_right(heights) {
        terrain.is_right(
          station,
          ground,
          heights,
          ground.viewpoint(stations[station].place),
          portion,
        )
      }
    }
  } by {
    station_is_right(
      terrain,
      first_plan,
      heights,
      station,
      ground.viewpoint(stations[station].place),
    )
  }

  terrain
}

// A claim can't name a parameter's calls, but it can name this function's.
fn take_pass<E>(plan: Plan, scan: fn(Plan) -> Tally fails E) -> Tally { scan(plan) }

fn unsettled_in(plan: Plan, pulls: [F64]) -> List<Size> {
  require pulls.size == plan.ranks.size
  claim are_unsettled(result, plan, pulls)

  var unsettled = List<Size>()
  for station, rank in plan.ranks {
    if pulls[Int(rank)].is_nan() { unsettled.push(station) }
  }

  unsettled
}

// Copies what a later pass found for some stations to their places in the first.
fn put_back(found: [F64], plan: Plan, stations: [Size], first: Plan, edit pulls: [F64]) {
  claim every heights: List<F32> {
    if can_go_back(found, plan, stations, first, heights) and are_right(old pulls, first, heights) {
      are_right(pulls, first, heights)
    }
  }

  for i, station in stations { pulls[Int(first.ranks[station])] = found[Int(plan.ranks[i])] }
}

// Adds what's beyond each visitor's zone. A pull is a NaN if its bound doesn't fit the tolerance.
fn finish(plan: Plan, edit tally: Tally) -> List<F64> {
  claim result.size == plan.visitors.size
  claim every heights: List<F32> {
    if (old tally).is_right(plan, heights) {
      are_right(result, plan, heights) and has_cells(tally, plan, heights)
    }
  }

  if not tally.is_complete() { panic("a pass visits every area") }
  tally.whole.merge(plan.ground.cell_size)
  var pulls = List.filled(plan.visitors.size, F64.nan())
  pulls.parallel_chunks(chunk_size, (first, edit chunk) => {
    finish_chunk(plan, tally, first, edit chunk)
  })

  prove every heights: List<F32> {
    if (old tally).is_right(plan, heights) {
      are_right(pulls, plan, heights) and has_cells(tally, plan, heights)
    }
  } by {
    pass_ends(old tally, tally, plan, heights, pulls)
  }

  pulls
}

fn finish_chunk(plan: Plan, tally: Tally, first: Size, edit pulls: [F64]) {
  claim every i in 0..pulls.size { is_finished(pulls[i], plan, tally, first + i) }

  zones = tally.sums[first..first + pulls.size]
  var walker = Walker(), share: F32 = 1.0, waiting = List.filled_by(pulls.size, i => i)
  pulls.fill(F64.nan())

  // What each station's zone leaves of its tolerance. The first try shows how much more there is.
  (usual, least) = (usual_spare * plan.portion, least_spare * plan.portion)
  var spares = zones.map(zone => max(spare(zone, plan.portion), least))
  for _ in 0..distant_tries {
    for batch in waiting.chunks(lanes) {
      var group = Group()
      for k, i in batch {
        invariant every j in 0..k { j < lanes and is_member(group, j, plan, first + batch[j]) }

        absolute = plan.allowance.absolute * share * F32(spares[i] / usual)
        group.set(k, plan.visitors[first + i].observer(), absolute, plan.zone_of(first + i))
      }

      distant =
        walker.sum(tally.whole, plan.ground.cell_size, plan.allowance.relative * share, group)
      for k, i in batch {
        total = Sum {
          pull: zones[i].pull + distant[k].pull,
          error: zones[i].error + distant[k].error,
        }

        pulls[i] = if is_settled(total, plan.portion) { max(total.pull, 0.0) } else { F64.nan() }
        spares[i] = spare(Sum { pull: total.pull, error: zones[i].error }, plan.portion)
        proof visitor_is_finished(pulls[i], plan, tally, first + i, distant[k], group.zone(k))
      }
    }

    waiting.retain(i => pulls[i].is_nan() and spares[i] >= least)
    share *= tightening
  }
}

// No grid has an area here, so a station with this zone takes all of the grid as distant blocks.
const no_zone = Zone<u32> { west: 1 << 24, east: 1 << 24, north: 1 << 24, south: 1 << 24 }

// A much quicker `sum` for the stations that are far outside the grid, as most are for an inset.
// Returns each one's whole pull. It's a NaN for a station that needs `sum`.
pub fn sum_from_afar<E>(
  ground: Grid,
  stations: [Station],
  scan: fn(Plan) -> Tally fails E,
  portion: F64,
) -> List<F64> {
  claim if succeeds { result.size == stations.size }
  claim every heights: List<F32> {
    if succeeds and are_passes_right(heights) {
      every i, pull in result {
        pull.is_nan()
          or is_distant_pull(pull, ground, heights, ground.viewpoint(stations[i].place), portion)
      }
    }
  }

  plan = Plan(ground, [], 1, certain)
  var tally = take_pass(plan, scan)
  spec passed = tally
  if not tally.is_complete() { panic("a pass visits every area") }
  tally.whole.merge(ground.cell_size)
  var pulls = List.filled(stations.size, F64.nan())
  pulls.parallel_chunks(4 * chunk_size, (first, edit chunk) => {
    walk_from_afar(ground, tally.whole, stations[first..first + chunk.size], portion, edit chunk)
  })

  prove every heights: List<F32> {
    if passed.is_right(plan, heights) { knows_all(tally.whole, ground, heights) }
  } by {
    whole_knows_all(passed, tally, plan, heights)
  }

  prove every i, pull in pulls {
    pull.is_nan()
      or is_walked(pull, ground, tally.whole, ground.viewpoint(stations[i].place), portion)
  }

  pulls
}

fn walk_from_afar(
  ground: Grid,
  whole: Pyramid,
  stations: [Station],
  portion: F64,
  edit pulls: [F64],
) {
  require pulls.size == stations.size
  claim every i, pull in pulls {
    pull.is_nan() or is_walked(pull, ground, whole, ground.viewpoint(stations[i].place), portion)
  }

  var walker = Walker()
  for first in 0..stations.size by lanes {
    var group = Group(), is_far = [false; lanes]
    count = min(lanes, stations.size - first)
    for k in 0..count {
      invariant every j in 0..k {
        not is_far[j]
          or group.has(j, observer_at(ground.viewpoint(stations[first + j].place)), no_zone)
      }

      view = ground.viewpoint(stations[first + k].place)
      is_far[k] = is_far_outside(ground, view)
      if is_far[k] { group.set(k, observer_at(view), certain.absolute, no_zone) }
    }

    distant = walker.sum(whole, ground.cell_size, certain.relative, group)
    for k in 0..count {
      is_done = is_far[k] and is_settled(distant[k], portion)
      pulls[first + k] = if is_done { max(distant[k].pull, 0.0) } else { F64.nan() }
    }
  }
}

inline fn observer_at(view: Viewpoint) -> Observer { Observer(view.x, view.y, F32(view.height)) }

// The distant blocks are then no nearer than they are beyond a zone.
inline fn is_far_outside(ground: Grid, view: Viewpoint) -> Bool {
  room = F64(area.area_side)
  view.x < -room
    or view.y < -room
    or view.x > F64(ground.columns) + room
    or view.y > F64(ground.rows) + room
}

fn spare(part: Sum, portion: F64) -> F64 {
  relative_tolerance * part.pull + absolute_tolerance * portion - part.error
}

fn is_settled(total: Sum, portion: F64) -> Bool { spare(total, portion) >= 0.0 }

// The rest says what `sum` claims. proofs/terrain.stet has the reasons.

pub spec fn are_passes_right(heights: [F32]) -> Bool {
  every take_pass(plan, _) returned tally { tally.is_right(plan, heights) }
}

// The pull is that of blocks which have each known cell once, and its bound fits the tolerance.
pub spec fn is_distant_pull(
  pull: F64,
  ground: Grid,
  heights: [F32],
  view: Viewpoint,
  portion: F64,
) -> Bool {
  any whole: Pyramid {
    knows_all(whole, ground, heights) and is_walked(pull, ground, whole, view, portion)
  }
}

spec fn is_walked(pull: F64, ground: Grid, whole: Pyramid, view: Viewpoint, portion: F64) -> Bool {
  opaque
  any distant: Sum {
    coarse.is_distant_sum(distant, whole, ground.cell_size, observer_at(view), no_zone)
      and identical(pull, max(distant.pull, 0.0))
      and 0.00095 * distant.pull + 0.13 * portion - distant.error >= 0.0
  }
}

spec fn knows_all(whole: Pyramid, ground: Grid, heights: [F32]) -> Bool {
  opaque
  every x: Size, y: Size {
    ground.height_at(heights, x, y).is_nan()
      or (whole.knows(pass.spot_at(x, y))
        and not has_area(no_zone, x / area.area_side, y / area.area_side))
  }
}

// The station has the heights of its 16 nearest cells, and the pull of all the others.
pub spec fn Terrain.is_right(
  self,
  station: Int,
  ground: Grid,
  heights: [F32],
  view: Viewpoint,
  portion: F64,
) -> Bool {
  opaque
  0 <= station < @ranks.size
    and @ranks[station] < min(@pulls.size, @nearest.size)
    and any visitor: Visitor {
      visitor.is_at(view)
        and are_nearest(@nearest[@ranks[station]], ground, heights, visitor.corner)
        and is_outer_pull(@pulls[@ranks[station]], ground, heights, visitor, portion)
    }
}

spec fn are_nearest(cells: Row, ground: Grid, heights: [F32], corner: Corner) -> Bool {
  every k in 0..lanes {
    identical(cells[k], ground.height_at(heights, corner.x - 2 + k % 4, corner.y - 2 + k / 4))
  }
}

spec fn is_outer_pull(
  pull: F64,
  ground: Grid,
  heights: [F32],
  visitor: Visitor,
  portion: F64,
) -> Bool {
  opaque
  any parts: Parts {
    is_settled_total(pull, pass.total_of(parts.shares), parts.distant, portion)
      and parts.count_each_cell_once(ground, heights, visitor)
  }
}

// The pull is that of both parts, and their bounds together fit the tolerance.
spec fn is_settled_total(pull: F64, zone: Sum, distant: Sum, portion: F64) -> Bool {
  (total, bound) = (zone.pull + distant.pull, zone.error + distant.error)
  identical(pull, max(total, 0.0)) and 0.00095 * total + 0.13 * portion - bound >= 0.0
}

// What an outer pull is made of: a share of each area in the zone, and one sum of all that's
// beyond.
spec data Parts { shares: List<Share>, zone: Zone<u32>, whole: Pyramid, distant: Sum }

// A share has each known cell of its area once, but for the 16 nearest (`fine.is_area_sum`). The
// distant sum has each cell that `whole` knows once, but for the zone's (`coarse.is_distant_sum`).
spec fn Parts.count_each_cell_once(self, ground: Grid, heights: [F32], visitor: Visitor) -> Bool {
  (every share in @shares { share.is_right(ground, heights, visitor) })
    and coarse.is_distant_sum(@distant, @whole, ground.cell_size, visitor.observer(), @zone)
    and every x: Size, y: Size {
      ground.height_at(heights, x, y).is_nan()
        or (@whole.knows(pass.spot_at(x, y)) and @times_counted(visitor, x, y) == 1)
    }
}

spec fn Parts.times_counted(self, visitor: Visitor, x: Int, y: Int) -> Int {
  (column, row) = (x / area.area_side, y / area.area_side)
  as_nearest = Int(visitor.corner.is_near(x, y))
  in_shares = if visitor.corner.is_near(x, y) { 0 } else { pass.times_shared(@shares, column, row) }
  as_nearest + in_shares + Int(not has_area(@zone, column, row))
}
