// Finds the stations that need better terrain data.
import ./gaps { Gaps, is_clear_of_gaps, meters_to, view_is_in_range }
import ./gravity
import ./grid { Grid, Place, Viewpoint, whole_number }
import ./mosaic { Mosaic, Surroundings }
import ./nearest { Nearest }
import ./prism
import ./rows { Lane, larger }

// How much known terrain a station needs on every side, in meters.
pub type Margin = F64 where 0.0 < it <= 1e8, "has to be above 0 and at most 100000000, in meters"

// A distance that's exactly the margin in the files' decimals may come out a little less in floats,
// but never by this many meters.
const distance_rounding = 1e-6

// A station may be 2 m above or below all of the nine cells around it. The extra half millimeter is
// the most that an F32 rounds off a cell's height.
const height_leeway = 2.0005

// Flat-topped cells are a poor picture of the ground at a station's feet, so the nine cells around
// it shouldn't give more than this many mGal at the standard density.
const close_correction_limit = 0.1

// Each field is none unless the station is flagged for it.
pub data Flags {
  edge: F64? = none,    // meters to the nearest point of the grid's edge, negative outside it
  gap: F64? = none,     // meters to the nearest gap
  height: F64? = none,  // meters above the highest of the nine cells, or below the lowest
  coarse: F64? = none,  // the nine cells' pull, in meters
}

// Whether some of the ground that matters is unknown, so that the correction may be too small.
pub fn Flags.lacks_terrain(self) -> Bool { @edge is not none or @gap is not none }

// A station that's right on the edge is on the grid, however its distance was rounded.
pub fn Flags.is_outside(self) -> Bool { @edge is some(meters) and meters < -distance_rounding }

pub fn Flags.is_clear(self) -> Bool { not @lacks_terrain() and @height is none and @coarse is none }

// The margin, to within a micrometer. One that's no larger than that is taken as it is.
pub spec fn least_room(margin: Margin) -> F64 {
  if margin > 1e-6 { margin - 1e-6 } else { margin }
}

// It finds the far edges for itself, so that a slip in `Grid.east` or `Grid.north` can't hide.
pub spec fn is_well_inside(ground: Grid, place: Place, margin: Margin) -> Bool {
  east = ground.west + F64(ground.columns) * ground.cell_size
  north = ground.south + F64(ground.rows) * ground.cell_size
  place.east - ground.west >= least_room(margin)
    and east - place.east >= least_room(margin)
    and place.north - ground.south >= least_room(margin)
    and north - place.north >= least_room(margin)
}

pub spec fn are_gaps_of(pieced: Mosaic, gaps: [Gaps]) -> Bool {
  gaps.size == pieced.layers.size and every number, found in gaps { pieced.has_gaps(number, found) }
}

// No layer has a gap of its own within `room` of the place.
pub spec fn is_clear_in_mosaic(pieced: Mosaic, place: Place, room: F64) -> Bool {
  opaque
  every number in 0..pieced.layers.size { is_clear_in_layer(pieced, number, place, room) }
}

spec fn is_clear_in_layer(pieced: Mosaic, number: Int, place: Place, room: F64) -> Bool {
  pieced.layers.get(number) is some(layer) and every x: Size, y: Size {
    not pieced.is_gap(number, x, y)
      or meters_to(layer.grid, layer.grid.viewpoint(place), x, y) >= room
  }
}

pub fn assess(ground: Grid, gaps: Gaps, near: Nearest, place: Place, margin: Margin) -> Flags {
  // A station is flagged exactly when it's within the margin of an edge, or outside the grid.
  claim (result.edge is none) == is_well_inside(ground, place, margin)

  // And it's flagged if it's within the margin of a gap.
  claim every heights: List<F32> {
    if gaps.has_all(ground, heights) and result.gap is none {
      is_clear_of_gaps(ground, heights, ground.viewpoint(place), least_room(margin))
    }
  }

  proof view_is_in_range(ground, place)
  view = ground.viewpoint(place)
  needed = room_needed(margin)
  gap = gaps.within(ground, view, needed)
  with_other_flags(gap, ground, place, needed, near, view, ground.cell_size)
}

// The same with insets. `gaps` has those of each layer.
pub fn assess_in_mosaic(
  pieced: Mosaic,
  gaps: [Gaps],
  around: Surroundings,
  place: Place,
  margin: Margin,
) -> Flags {
  claim (result.edge is none) == is_well_inside(pieced.main.grid, place, margin)
  claim if are_gaps_of(pieced, gaps) and result.gap is none {
    is_clear_in_mosaic(pieced, place, least_room(margin))
  }

  near = nearest.weigh(around.heights, around.view, around.cell_size)
  needed = room_needed(margin)
  gap = close_gap(pieced, gaps, place, needed)
  with_other_flags(gap, pieced.main.grid, place, needed, near, around.view, around.cell_size)
}

// `view` and `cell_size` are those of the `near` cells, which on an inset aren't the main grid's.
inline fn with_other_flags(
  gap: F64?,
  main: Grid,
  place: Place,
  needed: Margin,
  near: Nearest,
  view: Viewpoint,
  cell_size: F64,
) -> Flags {
  Flags {
    edge: close_edge(main, place, needed),
    gap,
    height: height_error(near, view),
    coarse: large_close_pull(near, view, cell_size),
  }
}

fn room_needed(margin: Margin) -> Margin {
  claim identical(result, least_room(margin))

  if margin > distance_rounding { margin - distance_rounding } else { margin }
}

fn close_gap(pieced: Mosaic, gaps: [Gaps], place: Place, needed: Margin) -> F64? {
  claim if are_gaps_of(pieced, gaps) and result is none {
    is_clear_in_mosaic(pieced, place, needed)
  }

  var least: F64? = none
  for number, layer in pieced.layers {
    invariant if are_gaps_of(pieced, gaps) and least is none {
      every earlier in 0..number { is_clear_in_layer(pieced, earlier, place, needed) }
    }

    proof view_is_in_range(layer.grid, place)
    if gaps[number].within(layer.grid, layer.grid.viewpoint(place), needed) is some(meters) {
      least = min(meters, least else meters)
    }
  }

  least
}

fn close_edge(ground: Grid, place: Place, needed: F64) -> F64? {
  across = min(place.east - ground.west, ground.east() - place.east)
  along = min(place.north - ground.south, ground.north() - place.north)
  distance = min(across, along)
  if distance >= needed { return none }
  is_past_corner = across < 0.0 and along < 0.0
  if is_past_corner { -across.hypot(along) } else { distance }
}

// Calls `visit` with the lane of the station's own cell and each of its eight neighbors, if known.
inline fn each_close_cell(near: Nearest, view: Viewpoint, visit: fn(Lane)) {
  (left, top) = nearest.first_cell(view)
  (column, row) = (whole_number(view.x.floor()) - left, whole_number(view.y.floor()) - top)
  for down in 0..3 {
    for across in 0..3 {
      lane = (row - 1 + down) * 4 + column - 1 + across
      if not near.heights[lane].is_nan() { visit(lane) }
    }
  }
}

fn height_error(near: Nearest, view: Viewpoint) -> F64? {
  var low = F32.infinity(), high = -F32.infinity()
  each_close_cell(near, view, lane => {
    height = near.heights[lane]
    (low, high) = (if height < low { height } else { low }, larger(height, high))
  })

  if low > high { return none }
  (lowest, highest) = (F64(low) - view.height, F64(high) - view.height)
  if highest < -height_leeway { -highest } else if lowest > height_leeway { -lowest } else { none }
}

fn large_close_pull(near: Nearest, view: Viewpoint, cell_size: F64) -> F64? {
  var pull = 0.0
  each_close_cell(near, view, lane => { pull += F64(near.pulls[lane]) })

  // The vector code's rounding mustn't decide the flag.
  if gravity.terrain(pull, gravity.standard_density).is_near(close_correction_limit, 1e-4) {
    (left, top) = nearest.first_cell(view)
    pull = 0.0
    each_close_cell(near, view, lane => {
      (x, y) = (F64(left + lane % 4) - view.x, F64(top + lane / 4) - view.y)
      pull += prism.pull(x, y, (F64(near.heights[lane]) - view.height) / cell_size) * cell_size
    })
  }

  correction = gravity.terrain(pull, gravity.standard_density)
  if correction > close_correction_limit { pull } else { none }
}
