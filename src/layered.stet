// Sums a mosaic's pull at every station, one layer after another.
import parallel
import ./area { Area }
import ./mosaic { Mosaic }
import ./nearest
import ./pass { Tally, Workspace }
import ./plan { Plan }
import ./survey { Station }
import ./terrain

// So many areas are worked on at a time, on all cores.
const batch_areas = 64

// Each station's whole pull, in meters.
pub fn pulls(pieced: Mosaic, stations: [Station]) -> List<F64> {
  var totals = List.filled(stations.size, 0.0)
  for number, layer in pieced.layers {
    ground = layer.grid
    portion = portion_of(number, pieced.layers.size)
    sums = terrain.sum(ground, stations, plan => all_areas(pieced, number, plan), portion: portion)
    totals.parallel_each((i, edit total) => {
      view = ground.viewpoint(stations[i].place)
      near = nearest.weigh(sums.nearest_cells(i), view, ground.cell_size)
      total += near.total(view) + sums.outer_pull(i)
    })
  }

  totals
}

// The main grid has half of the absolute tolerance, and the other layers share the rest.
fn portion_of(number: Size, count: Size) -> F64 {
  if number == 0 { 0.5 } else { 0.5 / F64(count - 1) }
}

// To a layer's sum, the other layers' cells are gaps.
fn all_areas(pieced: Mosaic, number: Size, plan: Plan) -> Tally {
  across = area.areas_across(plan.ground)
  count = across * area.areas_down(plan.ground)
  var tally = Tally(plan)
  for first in 0..count by batch_areas {
    batch = parallel.filled_by(min(batch_areas, count - first), i => {
      var workspace = Workspace()
      pieced.load(
        number,
        (first + i) % across,
        (first + i) / across,
        F32.nan(),
        edit workspace.square,
      )
      workspace.visit(plan)
    })

    for found in take batch { tally.add(found) }
  }

  tally
}
