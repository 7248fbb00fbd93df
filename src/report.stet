// Writes a reduced survey as text.
import unicode
import ./flags { Flags }
import ./format { fixed }
import ./gravity
import ./map
import ./reduction { Outcome, Reduction }
import ./survey { Names }

pub fn text(reduced: Reduction, names: Names) -> Text {
  [
    summary(reduced),
    corrected_values(reduced, names),
    map.draw(reduced.outcomes, reduced.density),
    terrain_needs(reduced, names),
  ].join("\n")
}

fn summary(reduced: Reduction) -> Text {
  total = reduced.outcomes.size.with_noun("station", "stations")
  source = if reduced.is_density_given {
    "as given"
  } else {
    "chosen from {reduced.trusted_count} of {total}"
  }

  correlation = if reduced.correlation is some(r) { fixed(r, 3) } else { "undefined" }
  """
    Density: {fixed(reduced.density, 3)} g/cm3, {source}
    Correlation of corrected gravity with height: {correlation}
    Terrain corrections match a plain sum within 0.1% + {fixed(reduced.density / 1000.0, 4)} mGal

    """
}

fn corrected_values(reduced: Reduction, names: Names) -> Text {
  var rows: List<List<Text>> = [
    ["station", "height", "reading", "free air", "slab", "terrain", "corrected", "flags"],
  ]
  for i, outcome in reduced.outcomes {
    station = outcome.sample.station
    var row: List<Text> = [names.at(i), fixed(station.place.height, 2)]
    row.append(gravity_cells(outcome, reduced.density))
    if not outcome.flags.is_clear() { row.push(flag_names(outcome.flags, reduced.density)) }
    rows.push(row)
  }

  alignments = [unicode.Align.left, :right, :right, :right, :right, :right, :right, :left]
  "Corrected values, in m and mGal\n{unicode.format_table(rows, alignments)}"
}

// The reading, its three corrections and their sum.
fn gravity_cells(outcome: Outcome, density: F64) -> List<Text> {
  sample = outcome.sample
  height = sample.station.place.height
  values = [
    sample.station.reading,
    gravity.free_air(height),
    gravity.slab(height, density),
    gravity.terrain(sample.pull, density),
    sample.corrected(density),
  ]
  values.map(value => fixed(value, 3))
}

fn terrain_needs(reduced: Reduction, names: Names) -> Text {
  var rows = List<List<Text>>()
  for i, outcome in reduced.outcomes {
    for (name, reason) in reasons(outcome.flags, reduced.density) {
      rows.push([names.at(i), name, reason])
    }
  }

  if rows.is_empty() { return "No station needs better terrain data.\n" }
  "Stations that need better terrain data\n{unicode.format_table(rows, [])}"
}

fn flag_names(flags: Flags, density: F64) -> Text {
  reasons(flags, density).map(((name, _)) => name).join(" ")
}

// Each flag's name, and what it means for this station.
fn reasons(flags: Flags, density: F64) -> List<(Text, Text)> {
  var found = List<(Text, Text)>()
  if flags.edge is some(meters) {
    side = if meters < 0.0 { "outside the grid" } else { "from the grid's edge" }
    found.push(("edge", "{fixed(meters.abs(), 1)} m {side}, so it can't help choose the density"))
  }

  if flags.gap is some(meters) {
    found.push(
      ("gap", "{fixed(meters, 1)} m from a gap in the grid, so it can't help choose the density")
    )
  }

  if flags.height is some(meters) {
    side = if meters < 0.0 { "below the lowest" } else { "above the highest" }
    found.push(("height", "{fixed(meters.abs(), 1)} m {side} cell around it: check both heights"))
  }

  if flags.coarse is some(pull) {
    mgal = gravity.terrain(pull, density)
    found.push(("coarse", "the nine cells around it give {fixed(mgal, 3)} mGal: use a finer grid"))
  }

  found
}
