// Finds the stations that need better terrain data.
import ./gaps { Gaps }
import ./gravity
import ./grid { Grid, Place, Viewpoint }
import ./prism

// How much known terrain a station needs on every side, in meters.
pub type Margin = F64 where 0.0 < it <= 1e8, "has to be above 0 and at most 100000000, in meters"

// A station may be this many meters above or below all of the nine cells around it.
const height_leeway = 2.0

// Flat-topped cells are a poor picture of the ground at a station's feet, so the nine cells around
// it shouldn't give more than this many mGal at the standard density.
const close_correction_limit = 0.1

// Each field is none unless the station is flagged for it.
pub data Flags {
  edge: F64? = none,    // meters to the grid's edge, which is negative outside it
  gap: F64? = none,     // meters to the nearest gap
  height: F64? = none,  // meters above the highest of the nine cells, or below the lowest
  coarse: F64? = none,  // the nine cells' pull, in meters
}

// Whether some of the ground that matters is unknown, so that the correction may be too small.
pub fn Flags.lacks_terrain(self) -> Bool { @edge is not none or @gap is not none }

pub fn Flags.is_clear(self) -> Bool { not @lacks_terrain() and @height is none and @coarse is none }

pub spec fn is_well_inside(ground: Grid, place: Place, margin: Margin) -> Bool {
  place.east - ground.west >= margin
    and ground.east() - place.east >= margin
    and place.north - ground.south >= margin
    and ground.north() - place.north >= margin
}

pub fn assess(ground: Grid, gaps: Gaps, place: Place, margin: Margin) -> Flags {
  // A station is flagged exactly when it's within the margin of an edge, or outside the grid.
  claim (result.edge is none) == is_well_inside(ground, place, margin)

  view = ground.viewpoint(place)
  close = close_cells(ground, view)
  Flags {
    edge: close_edge(ground, place, margin),
    gap: gaps.within(ground, view, margin),
    height: height_error(close),
    coarse: large_close_pull(close, ground.cell_size),
  }
}

fn close_edge(ground: Grid, place: Place, margin: Margin) -> F64? {
  across = min(place.east - ground.west, ground.east() - place.east)
  along = min(place.north - ground.south, ground.north() - place.north)
  distance = min(across, along)
  if distance >= margin { none } else { distance }
}

// A cell's corner, in cells from the station, and its rise in meters.
data CloseCell { x: F64, y: F64, rise: F64 }

// Those of the station's own cell and its eight neighbors that are known.
fn close_cells(ground: Grid, view: Viewpoint) -> List<CloseCell> {
  own_column = view.x.floor().to_int() else panic("a station is under 2^63 cells from the grid")
  own_row = view.y.floor().to_int() else panic("a station is under 2^63 cells from the grid")

  var cells = List<CloseCell>()
  for row in own_row - 1..=own_row + 1 {
    for column in own_column - 1..=own_column + 1 {
      height = ground.height_at(column, row) else continue
      rise = F64(height) - view.height
      cells.push(CloseCell { x: F64(column) - view.x, y: F64(row) - view.y, rise })
    }
  }

  cells
}

fn height_error(cells: [CloseCell]) -> F64? {
  lowest = (try cells.min_by(cell => cell.rise)).rise
  highest = (try cells.max_by(cell => cell.rise)).rise
  if highest < -height_leeway { -highest } else if lowest > height_leeway { -lowest } else { none }
}

fn large_close_pull(cells: [CloseCell], cell_size: F64) -> F64? {
  var pull = 0.0
  for cell in cells {
    pull += prism.pull(cell.x, cell.y, cell.rise / cell_size) * cell_size
  }

  correction = gravity.terrain(pull, gravity.standard_density)
  if correction > close_correction_limit { pull } else { none }
}
