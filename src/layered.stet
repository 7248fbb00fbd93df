// Sums a mosaic's pull at every station, one layer after another.
import ./area { Area }
import ./grid { Grid }
import ./mosaic { Mosaic }
import ./nearest
import ./pass { Findings, Tally, Workspace }
import ./plan { Plan }
import ./survey { Station }
import ./terrain { Terrain }

// So many areas are worked on at a time, on all cores.
const batch_areas = 64

// Each station's whole pull, in meters.
pub fn pulls(pieced: Mosaic, stations: [Station]) -> List<F64> {
  var totals = List.filled(stations.size, 0.0)
  for number in 0..pieced.layers.size {
    found = layer_pulls(pieced, number, stations, portion_of(number, pieced.layers.size))
    for i, edit total in totals { total += found[i] }
  }

  totals
}

// The main grid has half of the absolute tolerance, and the other layers share the rest.
fn portion_of(number: Size, count: Size) -> F64 {
  if number == 0 { 0.5 } else { 0.5 / F64(count - 1) }
}

fn layer_pulls(pieced: Mosaic, number: Size, stations: [Station], portion: F64) -> List<F64> {
  var found = sum_layer_from_afar(pieced, number, stations, portion), rest = List<Size>()
  for i, pull in found {
    if pull.is_nan() { rest.push(i) }
  }

  if rest.is_empty() { return found }
  (ground, close) = (pieced.layers[number].grid, rest.map(i => stations[i]))
  sums = sum_layer(pieced, number, close, portion)
  for j, i in rest {
    view = ground.viewpoint(close[j].place)
    near = nearest.weigh(sums.nearest_cells(j), view, ground.cell_size)
    found[i] = near.total(view) + sums.outer_pull(j)
  }

  found
}

fn sum_layer_from_afar(
  pieced: Mosaic,
  number: Size,
  stations: [Station],
  portion: F64,
) -> List<F64> {
  // A pull has each of the layer's cells once, and its bound fits the portion.
  claim every heights: List<F32> {
    ground = pieced.layers[number].grid
    if pieced.has_heights(number, ground, heights) {
      every i, pull in result {
        pull.is_nan()
          or terrain.is_distant_pull(
            pull,
            ground,
            heights,
            ground.viewpoint(stations[i].place),
            portion,
          )
      }
    }
  }

  ground = pieced.layers[number].grid
  terrain.sum_from_afar(ground, stations, plan => all_areas(pieced, number, plan), portion)
}

fn sum_layer(pieced: Mosaic, number: Size, stations: [Station], portion: F64) -> Terrain {
  // The same holds of these sums. No lock is in the way, so the passes are proved right too.
  claim every heights: List<F32> {
    ground = pieced.layers[number].grid
    if pieced.has_heights(number, ground, heights) {
      are_sums(result, ground, heights, stations, portion)
    }
  }

  ground = pieced.layers[number].grid
  sums = terrain.sum(ground, stations, plan => all_areas(pieced, number, plan), portion: portion)
  prove every heights: List<F32> {
    if terrain.are_passes_right(heights) { are_sums(sums, ground, heights, stations, portion) }
  }

  prove every heights: List<F32> {
    if pieced.has_heights(number, ground, heights) { terrain.are_passes_right(heights) }
  }

  sums
}

fn all_areas(pieced: Mosaic, number: Size, plan: Plan) -> Tally {
  require plan.ground == pieced.layers[number].grid
  claim every heights: List<F32> {
    if pieced.has_heights(number, plan.ground, heights) { result.is_right(plan, heights) }
  }

  across = area.areas_across(plan.ground)
  count = across * area.areas_down(plan.ground)
  var tally = Tally(plan)
  for first in 0..count by batch_areas {
    var batch: List<Findings?> = List.filled(min(batch_areas, count - first), none)
    batch.parallel_each((i, edit found) => {
      invariant every heights: List<F32> {
        if pieced.has_heights(number, plan.ground, heights) { are_right(batch, plan, heights) }
      }

      found = visit(pieced, number, (first + i) % across, (first + i) / across, plan)
    })

    add_all(batch, edit tally)
  }

  tally
}

fn add_all(batch: [Findings?], edit tally: Tally) {
  claim every plan: Plan, heights: List<F32> {
    if (old tally).is_right(plan, heights) and are_right(batch, plan, heights) {
      tally.is_right(plan, heights)
    }
  }

  for found in batch {
    tally.add(found else panic("each area of the batch was visited"))
  }
}

// To a layer's sum, the other layers' cells are gaps.
fn visit(pieced: Mosaic, number: Size, column: Size, row: Size, plan: Plan) -> Findings {
  require plan.ground == pieced.layers[number].grid
  claim every heights: List<F32> {
    if pieced.has_heights(number, plan.ground, heights) { result.is_right(plan, heights) }
  }

  var workspace = Workspace()
  pieced.load(number, column, row, F32.nan(), edit workspace.area)
  prove every heights: List<F32> {
    if pieced.has_heights(number, plan.ground, heights) {
      area.are_cells_of(workspace.area.cells, plan.ground, heights, column, row)
    }
  }

  workspace.visit(plan)
}

// The rest says what's claimed of a layer's sums.

spec fn are_right(batch: [Findings?], plan: Plan, heights: [F32]) -> Bool {
  every slot in batch {
    if slot is some(found) { found.is_right(plan, heights) }
  }
}

spec fn are_sums(
  sums: Terrain,
  ground: Grid,
  heights: [F32],
  stations: [Station],
  portion: F64,
) -> Bool {
  opaque
  every i, station in stations {
    sums.is_right(i, ground, heights, ground.viewpoint(station.place), portion)
  }
}
