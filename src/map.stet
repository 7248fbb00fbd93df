// Draws two maps side by side, in text: the corrected gravity, and the stations.
import ./assessment { Outcome }
import ./flags { Flags }
import ./format { fixed }
import ./grid { Place }

// Two framed maps fit in 80 columns. A character is about twice as tall as it's wide.
const most_columns = 37
const most_rows = 19

// From the lowest value to the highest.
const shades = ".:-=+*#%@"

// Where stations share a character, the one that's lowest in this table is shown.
table Mark | symbol: Str {
  nothing  | " "
  clear    | "o"
  doubtful | "?"
  left_out | "X"
}

// The centers of the outer characters are on the outermost stations. `step` is a character's width
// in meters.
data Frame { west: F64, north: F64, step: F64, columns: Int, rows: Int }

// The mean corrected value of the trusted stations in one character.
data Spot { column: Int, row: Int, value: F64 }

pub fn draw(outcomes: [Outcome], density: F64) -> Text {
  require not outcomes.is_empty()

  frame = Frame.around(outcomes)
  (shown, spots) = plot(frame, outcomes, density)
  left = framed("Corrected gravity", frame, shading(frame, spots))
  right = framed("Stations", frame, shown.map(mark => mark.symbol).join(""))

  var map = "Map, north up. The top left is at {fixed(frame.west, 1)} E, {fixed(frame.north, 1)} N"
  map.add(", and a character is {fixed(frame.step, 1)} by {fixed(2.0 * frame.step, 1)} m\n")
  width = max(left[0].size, left[1].size)
  for i, line in left { map.add("{line.pad_end(width)}  {right[i]}\n") }
  if value_range(spots) is some((low, high)) {
    map.add(
      "{fixed(low, 3)} {shades} {fixed(high, 3)} mGal, from the stations that aren't marked X\n"
    )
  }

  map + "o station   ? flagged height or coarse   X flagged edge or gap\n"
}

// A station that's outside the grid may be far enough away to shrink the survey to nothing, so it's
// left off the maps, unless they all are.
inline fn each_drawn(outcomes: [Outcome], visit: fn(Outcome)) {
  are_all_outside = outcomes.all(outcome => outcome.flags.is_outside())
  for outcome in outcomes {
    if are_all_outside or not outcome.flags.is_outside() { visit(outcome) }
  }
}

fn Frame.around(outcomes: [Outcome]) -> Frame {
  var west = F64.infinity(), east = -west, south = west, north = east
  each_drawn(outcomes, outcome => {
    place = outcome.sample.station.place
    (west, east) = (min(west, place.east), max(east, place.east))
    (south, north) = (min(south, place.north), max(north, place.north))
  })

  // Stations that are all in one place still need a scale.
  fitting = max((east - west) / F64(most_columns - 1), (north - south) / F64(2 * (most_rows - 1)))
  step = max(fitting, 0.1)
  Frame {
    west,
    north,
    step,
    columns: nearest((east - west) / step) + 1,
    rows: nearest((north - south) / (2.0 * step)) + 1,
  }
}

fn nearest(position: F64) -> Int { position.round().to_int() else panic("it's on the map") }

// The index of a place's character, counting row by row.
fn Frame.index(self, place: Place) -> Int {
  nearest((@north - place.north) / (2.0 * @step)) * @columns + nearest((place.east - @west) / @step)
}

fn framed(title: Str, frame: Frame, picture: Str) -> List<Text> {
  border = "+{"-".repeat(frame.columns)}+"
  var lines: List<Text> = [title, border]
  for row in 0..frame.rows {
    lines.push("|{picture[row * frame.columns..(row + 1) * frame.columns]}|")
  }

  lines.push(border)
  lines
}

fn mark_for(flags: Flags) -> Mark {
  if flags.lacks_terrain() { :left_out } else if flags.is_clear() { :clear } else { :doubtful }
}

// Returns each character's mark, and the spots. A station that lacks terrain would show as a false
// anomaly, so it's in no spot.
fn plot(frame: Frame, outcomes: [Outcome], density: F64) -> (List<Mark>, List<Spot>) {
  size = frame.columns * frame.rows
  var shown = List.filled(size, Mark.nothing), filled = List<Int>()
  var totals = List.filled(size, 0.0), counts = List.filled(size, 0)
  each_drawn(outcomes, outcome => {
    index = frame.index(outcome.sample.station.place)
    mark = mark_for(outcome.flags)
    if Int(mark) > Int(shown[index]) { shown[index] = mark }
    if outcome.flags.lacks_terrain() { return }
    if counts[index] == 0 { filled.push(index) }
    totals[index] += outcome.sample.corrected(density)
    counts[index] += 1
  })

  spots = filled.map(index => {
    value = totals[index] / F64(counts[index])
    Spot { column: index % frame.columns, row: index / frame.columns, value }
  })

  (shown, spots)
}

fn value_range(spots: [Spot]) -> (F64, F64)? {
  ((try spots.min_by(spot => spot.value)).value, (try spots.max_by(spot => spot.value)).value)
}

fn shading(frame: Frame, spots: [Spot]) -> Text {
  (low, high) = value_range(spots) else return " ".repeat(frame.columns * frame.rows)

  // Differences that are too small to print aren't drawn.
  span = max(high - low, 0.001)
  var picture = "", values = List<F64?>.filled(frame.columns * frame.rows, none)
  for spot in spots { values[spot.row * frame.columns + spot.column] = spot.value }
  for row in 0..frame.rows {
    for column in 0..frame.columns {
      own = values[row * frame.columns + column]
      if own is not none or is_among(spots, column, row) {
        level = ((own else interpolate(spots, column, row)) - low) / span * F64(shades.size)
        shade = level.to_int_clamped(0, shades.size - 1)
        picture.add(shades[shade..shade + 1])
      } else {
        picture.add(" ")
      }
    }
  }

  picture
}

// Nothing is known outside the rectangle that holds the spots.
fn is_among(spots: [Spot], column: Int, row: Int) -> Bool {
  spots.any(spot => spot.column <= column)
    and spots.any(spot => spot.column >= column)
    and spots.any(spot => spot.row <= row)
    and spots.any(spot => spot.row >= row)
}

// Between the spots, their mean is weighted by the inverse fourth power of their distances.
fn interpolate(spots: [Spot], column: Int, row: Int) -> F64 {
  var total = 0.0, weights = 0.0
  for spot in spots {
    (across, down) = (spot.column - column, 2 * (spot.row - row))
    weight = 1.0 / F64(across * across + down * down).powi(2)
    total += weight * spot.value
    weights += weight
  }

  total / weights
}
