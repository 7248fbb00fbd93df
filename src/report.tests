import random
import ./assessment { Outcome }
import ./full_csv
import ./grid { Place }
import ./survey { Station }

// The plain version builds each table as a list of cells.
fn plain_text(reduced: Reduction, names: Names) -> Text {
  [
    summary(reduced),
    plain_corrected_values(reduced, names),
    map.draw(reduced.outcomes, reduced.density),
    plain_terrain_needs(reduced, names),
  ].join("\n")
}

fn plain_fixed(number: F64, places: Int) -> Text {
  digits = number.abs().to_fixed(places)
  if number < 0.0 and digits.bytes.any(digit => digit is '1'..='9') { "-{digits}" } else { digits }
}

fn plain_corrected_values(reduced: Reduction, names: Names) -> Text {
  var rows: List<List<Text>> = [
    ["station", "height", "reading", "free air", "slab", "terrain", "corrected", "flags"],
  ]
  for i, outcome in reduced.outcomes {
    station = outcome.sample.station
    var row: List<Text> = [names.at(i), plain_fixed(station.place.height, 2)]
    row.append(plain_gravity_cells(outcome, reduced.density))
    if not outcome.flags.is_clear() { row.push(plain_flag_names(outcome.flags, reduced.density)) }
    rows.push(row)
  }

  alignments = [unicode.Align.left, :right, :right, :right, :right, :right, :right, :left]
  "Corrected values, in m and mGal\n{unicode.format_table(rows, alignments)}"
}

// The reading, its three corrections and their sum.
fn plain_gravity_cells(outcome: Outcome, density: F64) -> List<Text> {
  sample = outcome.sample
  height = sample.station.place.height
  values = [
    sample.station.reading,
    gravity.free_air(height),
    gravity.slab(height, density),
    gravity.terrain(sample.pull, density),
    sample.corrected(density),
  ]
  values.map(value => plain_fixed(value, 3))
}

fn plain_terrain_needs(reduced: Reduction, names: Names) -> Text {
  var rows = List<List<Text>>()
  for i, outcome in reduced.outcomes {
    for (name, reason) in plain_reasons(outcome.flags, reduced.density) {
      rows.push([names.at(i), name, reason])
    }
  }

  if rows.is_empty() { return "No station needs better terrain data.\n" }
  "Stations that need better terrain data\n{unicode.format_table(rows, [])}"
}

fn plain_flag_names(flags: Flags, density: F64) -> Text {
  plain_reasons(flags, density).map(((name, _)) => name).join(" ")
}

// Each flag's name, and what it means for this station.
fn plain_reasons(flags: Flags, density: F64) -> List<(Text, Text)> {
  var found = List<(Text, Text)>()
  if flags.edge is some(meters) {
    side = if meters < 0.0 { "outside the grid" } else { "from the grid's edge" }
    found.push(
      ("edge", "{plain_fixed(meters.abs(), 1)} m {side}, so it can't help choose the density")
    )
  }

  if flags.gap is some(meters) {
    found.push(
      (
        "gap",
        "{plain_fixed(meters, 1)} m from a gap in the grid, so it can't help choose the density",
      )
    )
  }

  if flags.height is some(meters) {
    side = if meters < 0.0 { "below the lowest" } else { "above the highest" }
    found.push(
      ("height", "{plain_fixed(meters.abs(), 1)} m {side} cell around it: check both heights")
    )
  }

  if flags.coarse is some(pull) {
    mgal = gravity.terrain(pull, density)
    found.push(
      ("coarse", "the nine cells around it give {plain_fixed(mgal, 3)} mGal: use a finer grid")
    )
  }

  found
}

const some_names: List<Text> = [
  "A",
  "Mill east",
  "a rather long name",
  "é",
  "山頂",
  "a\tb",
  "\u{200e}",
  "x\u{a0}",
  "\u{7f}",
]

fn any_number(edit rng: random.Rng, most_digits: Int) -> F64 {
  (rng.float() - 0.5) * 10.0.powi(rng.below(most_digits + 4) - 3)
}

fn maybe(edit rng: random.Rng, rarity: Int) -> F64? {
  if rng.below(rarity) == 0 { any_number(edit rng, 8) } else { none }
}

test "the report is the plain one's, however it's cut into pieces" (seed: u32) {
  var rng = random.new(seed), stations = "station,easting,northing,height\n"
  var readings = "station,gravity\n", outcomes = List<Outcome>()
  rarity = 1 + rng.below(30)
  for i in 0..=rng.below(12) {
    name = (if i == 0 { "" } else { "{i}" }) + some_names[rng.below(some_names.size)]
    stations.add("{name},0,0,0\n")
    readings.add("{name},0\n")
    place = Place { east: F64(i), north: 0.0, height: any_number(edit rng, 4) }
    station = Station { place, reading: any_number(edit rng, 6) }
    flags = Flags {
      edge: maybe(edit rng, rarity),
      gap: maybe(edit rng, rarity),
      height: maybe(edit rng, rarity),
      coarse: maybe(edit rng, rarity),
    }

    outcomes.push(Outcome { sample: Sample { station, pull: any_number(edit rng, 6) }, flags })
  }

  names = full_csv.parse_readings(readings, full_csv.parse_stations(stations)).names
  reduced = Reduction {
    outcomes,
    on_insets: none,
    density: 2.5,
    origin: :given,
    trusted_count: 0,
    correlation: none,
  }

  var written = List<u8>()
  _ = write(reduced, names, bytes => written.extend(bytes), piece_rows: 1 + rng.below(4))
  expect written.utf8() == plain_text(reduced, names)
}

fn large_survey() -> Reduction {
  station = Station { place: Place { east: 0.0, north: 0.0, height: 0.0 }, reading: 0.0 }
  Reduction {
    outcomes: List.filled(50_000, Outcome {
      sample: Sample { station, pull: 0.0 },
      flags: Flags {},
    }),
    on_insets: none,
    density: 2.5,
    origin: :chosen(0.01),
    trusted_count: 46_063,
    correlation: none,
  }
}

test "both counts in the density's line have commas" {
  expect summary(large_survey()).lines()[0]
    == "Density: 2.500 g/cm3, chosen from 46,063 of 50,000 stations"
}

test "a fourth line counts the stations on insets, if there are insets" {
  expect summary(large_survey()).lines().size == 3
  (count, shown) = each((0, "0"), (1250, "1,250"))
  expect summary(Reduction { ..large_survey(), on_insets: count })
    == "{summary(large_survey())}Insets give the ground under {shown} of 50,000 stations\n"
}
