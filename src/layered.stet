// Sums a mosaic's pull at every station, one layer after another.
import parallel
import ./area { Area }
import ./mosaic { Mosaic }
import ./nearest
import ./pass { Tally, Workspace }
import ./plan { Plan }
import ./survey { Station }
import ./terrain

// So many areas are worked on at a time, on all cores.
const batch_areas = 64

// Each station's whole pull, in meters.
pub fn pulls(pieced: Mosaic, stations: [Station]) -> List<F64> {
  var totals = List.filled(stations.size, 0.0)
  for number in 0..pieced.layers.size {
    found = layer_pulls(pieced, number, stations, portion_of(number, pieced.layers.size))
    for i, edit total in totals { total += found[i] }
  }

  totals
}

fn layer_pulls(pieced: Mosaic, number: Size, stations: [Station], portion: F64) -> List<F64> {
  ground = pieced.layers[number].grid
  var found =
    terrain.sum_from_afar(ground, stations, plan => all_areas(pieced, number, plan), portion)
  var rest = List<Size>()
  for i, pull in found {
    if pull.is_nan() { rest.push(i) }
  }

  if rest.is_empty() { return found }
  close = rest.map(i => stations[i])
  sums = terrain.sum(ground, close, plan => all_areas(pieced, number, plan), portion: portion)
  for j, i in rest {
    view = ground.viewpoint(close[j].place)
    near = nearest.weigh(sums.nearest_cells(j), view, ground.cell_size)
    found[i] = near.total(view) + sums.outer_pull(j)
  }

  found
}

// The main grid has half of the absolute tolerance, and the other layers share the rest.
fn portion_of(number: Size, count: Size) -> F64 {
  if number == 0 { 0.5 } else { 0.5 / F64(count - 1) }
}

// To a layer's sum, the other layers' cells are gaps.
fn all_areas(pieced: Mosaic, number: Size, plan: Plan) -> Tally {
  require plan.ground == pieced.layers[number].grid

  across = area.areas_across(plan.ground)
  count = across * area.areas_down(plan.ground)
  var tally = Tally(plan)
  for first in 0..count by batch_areas {
    batch = parallel.filled_by(min(batch_areas, count - first), i => {
      var workspace = Workspace()
      pieced.load(
        number,
        (first + i) % across,
        (first + i) / across,
        F32.nan(),
        edit workspace.square,
      )
      workspace.visit(plan)
    })

    for found in take batch { tally.add(found) }
  }

  tally
}
