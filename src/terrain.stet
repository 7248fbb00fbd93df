// Sums the pull of a whole grid at every station, to within the tolerance.
//
// Each sum comes with a bound on its error. The first try allows each block more than its fair
// share, since few use all of it, and then the station's whole bound is checked. A station that
// fails has its distant blocks summed again more finely. If that isn't enough, it gets another pass
// over the grid.
import ./area
import ./coarse { Group, Walker }
import ./gaps { Gaps }
import ./grid { Grid, Viewpoint }
import ./pass { Tally }
import ./plan { Plan }
import ./rows { Row, lanes }
import ./series { Allowance, Sum }

// The stated tolerance is 0.1%, plus 0.001 mGal for each g/cm³, which is 0.1498 m of pull. The rest
// is left for rounding.
const relative_tolerance = 0.00095
const absolute_tolerance = 0.13

// For the first pass, which nearly always settles every station, and for the second.
const quick = Allowance { relative: 0.001, absolute: 0.0018 }
const careful = Allowance { relative: 0.0006, absolute: 0.0002 }

// No pull is negative, so a sum whose blocks all meet this is within the tolerance.
const certain = Allowance { relative: 0.0009, absolute: 0.0 }

// A distant block's absolute allowance goes by how many meters of the tolerance its station has
// left. With less than the least, it's not worth another try.
const usual_spare = 0.1
const least_spare = 0.02

// Each try at the distant blocks allows this share of what the one before did.
const distant_tries = 4
const tightening: F32 = 0.4

const chunk_size = 16 * lanes

pub type Terrain { ranks: List<u32>, pulls: List<F64>, nearest: List<Row>, pub readonly gaps: Gaps }

// The heights of a station's 16 nearest cells.
pub fn Terrain.nearest_cells(self, station: Size) -> Row { @nearest[Int(@ranks[station])] }

// The pull of all the other cells, in meters.
pub fn Terrain.outer_pull(self, station: Size) -> F64 { @pulls[Int(@ranks[station])] }

// `scan` visits each of the grid's areas by a plan.
pub fn sum<E>(
  ground: Grid,
  count: Size,
  view_of: fn(Size) -> Viewpoint,
  scan: fn(Plan) -> Tally fails E,
  first_allowance: Allowance = quick,
) -> Terrain {
  first = Plan(ground, count, view_of, 1, first_allowance)
  var tally = scan(first), pulls = finish(first, edit tally), reach = 3, allowance = careful
  var unsettled = List<Size>()
  for station, rank in first.ranks {
    if pulls[Int(rank)].is_nan() { unsettled.push(station) }
  }

  while not unsettled.is_empty() {
    plan = Plan(ground, unsettled.size, i => view_of(unsettled[i]), reach, allowance)
    var again = scan(plan)
    found = finish(plan, edit again)
    for i, station in unsettled { pulls[Int(first.ranks[station])] = found[Int(plan.ranks[i])] }
    unsettled.retain(station => pulls[Int(first.ranks[station])].is_nan())

    is_whole = reach >= max(area.areas_across(ground), area.areas_down(ground))
    if is_whole and allowance == certain and not unsettled.is_empty() {
      panic("a sum whose blocks are all within the tolerance is too")
    }

    (reach, allowance) = (4 * reach, certain)
  }

  Terrain { ranks: first.ranks, pulls, nearest: take tally.nearest, gaps: take tally.gaps }
}

// Adds what's beyond each visitor's zone. A pull is a NaN if its bound doesn't fit the tolerance.
fn finish(plan: Plan, edit tally: Tally) -> List<F64> {
  tally.whole.merge(plan.ground.cell_size)
  var pulls = List.filled(plan.visitors.size, 0.0)
  pulls.parallel_chunks(
    chunk_size,
    (first, edit chunk) => finish_chunk(plan, tally, first, edit chunk),
  )
  pulls
}

fn finish_chunk(plan: Plan, tally: Tally, first: Size, edit pulls: [F64]) {
  zones = tally.sums[first..first + pulls.size]
  var walker = Walker(), share: F32 = 1.0, waiting = List.filled_by(pulls.size, i => i)

  // What each station's zone leaves of its tolerance. The first try shows how much more there is.
  var spares = zones.map(zone => max(spare(zone), least_spare))
  for _ in 0..distant_tries {
    for batch in waiting.chunks(lanes) {
      var group = Group()
      for k, i in batch {
        absolute = plan.allowance.absolute * share * F32(spares[i] / usual_spare)
        group.set(k, plan.visitors[first + i].observer(), absolute, plan.zone_of(first + i))
      }

      distant =
        walker.sum(tally.whole, plan.ground.cell_size, plan.allowance.relative * share, group)
      for k, i in batch {
        total = Sum {
          pull: zones[i].pull + distant[k].pull,
          error: zones[i].error + distant[k].error,
        }

        pulls[i] = if is_settled(total) { max(total.pull, 0.0) } else { F64.nan() }
        spares[i] = spare(Sum { pull: total.pull, error: zones[i].error })
      }
    }

    waiting.retain(i => pulls[i].is_nan() and spares[i] >= least_spare)
    share *= tightening
  }
}

fn spare(part: Sum) -> F64 {
  relative_tolerance * part.pull + absolute_tolerance - part.error
}

fn is_settled(total: Sum) -> Bool { spare(total) >= 0.0 }
