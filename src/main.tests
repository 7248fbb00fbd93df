// These tests run the real main on a simulated machine.
import random
import sim
import server/scenarios { CommandResult, run_command, start_command, write_file }

// What the command reads. Each inset is a file's name and its text.
data Inputs { stations: Text, readings: Text, grid: Text, insets: List<(Text, Text)> = [] }

// `places` and `values` are the rows of the two CSV files.
fn survey_of(places: Str, values: Str, grid: Str) -> Inputs {
  Inputs {
    stations: "station,easting,northing,height\n{places}\n",
    readings: "station,gravity\n{values}\n",
    grid,
  }
}

// A grid's text. Its first row sets `ncols`.
fn asc(
  rows: [Str],
  west: F64 = 0.0,
  south: F64 = 0.0,
  cell_size: F64 = 100.0,
  mark: Str? = "-9999",
) -> Text {
  size = "ncols {rows[0].words().count()}\nnrows {rows.size}\n"
  place = "xllcorner {west}\nyllcorner {south}\ncellsize {cell_size}\n"
  gaps = if mark is some(word) { "NODATA_value {word}\n" } else { "" }
  "{size}{place}{gaps}{rows.join("\n")}\n"
}

fn with_tool(scene: fn()) { scenarios.run(main, autostart: false, scene) }

// Writes the files, and returns the command line that names them.
fn set_up(inputs: Inputs) -> Text {
  write_file("stations.csv", inputs.stations)
  write_file("readings.csv", inputs.readings)
  write_file("grid.asc", inputs.grid)
  var command = "stations.csv readings.csv grid.asc"
  for (name, text) in inputs.insets {
    write_file(name, text)
    command.add(" --inset {name}")
  }

  command
}

// The grids here are too small for the usual margin.
fn run_on(inputs: Inputs, options: Str = "") -> CommandResult {
  run_command("{set_up(inputs)} --margin 100 {options}")
}

// For a survey with too few stations to choose from.
const given = "--density 2.67"

const hill = survey_of(
  "foot,150,150,101\nside,250,250,106\ntop,350,250,130\nfence,50,250,100\nmast,550,350,112",
  "foot,50\nside,48.9\ntop,43.5\nfence,51\nmast,47",
  asc(
    [
      "100 100 100 100 100 100 -9999",
      "100 101 102 104 102 101 100",
      "100 102 106 130 106 102 100",
      "100 101 102 104 102 101 100",
      "100 100 100 100 100 100 100",
    ],
    mark: none,
  ),
)

const slope_rows: List<Str> = ["500 510 520 530", "510 520 530 540", "520 530 540 550"]

// Two stations in the middle of a grid of 4 x 3 cells.
const slope =
  survey_of("A,150,150,520\nB,250,150,530", "A,4100.5\nB,4098.4", asc(slope_rows, mark: none))

fn refusal(exit_code: Int, message: Str) -> CommandResult {
  CommandResult { exit_code, stderr: "terrain-correct: {message}\n" }
}

fn uncertainty_warning(amount: Str) -> Text {
  "terrain-correct: warning: the density is uncertain by {amount} g/cm3. Check the heights and readings, or use stations with more relief\n"
}

// A separate script worked out the same density, terrain corrections and corrected values.
const hill_report: Str = embed "../test/golden/hill.txt"

test "a small survey's whole report" with scenarios {
  with_tool(() => { expect run_on(hill) == CommandResult { stdout: hill_report } })
}

test "a given density is used, even if no station could choose one" with scenarios {
  with_tool(() => {
    result = run_command("{set_up(hill)} --density 2")
    expect (result.exit_code, result.stderr) == (0, "")
    expect result.stdout.starts_with("Density: 2.000 g/cm3, as given\n")
    expect result.stdout.contains("with height: undefined\n")
  })
}

test "a density that can't be chosen is refused, and an unusual one gets a warning" with scenarios {
  with_tool(() => {
    expect run_command(set_up(hill)) == refusal(
      1,
      "can't choose a density: it takes 3 stations that are at least 1000 m (--margin) from the grid's edge and from gaps, and the survey has 0. Give one with --density",
    )

    impossible = run_on(Inputs { ..hill, readings: hill.readings.replace("43.5", "30") })
    expect (impossible.exit_code, impossible.stdout) == (1, "")
    expect impossible.stderr.contains("which no rock has")

    unusual = run_on(Inputs { ..hill, readings: hill.readings.replace("43.5", "46") })
    expect unusual.exit_code == 0
    expect unusual.stderr.contains("is unusual for rock")
  })
}

test "a bad file is named" with scenarios {
  with_tool(() => {
    command = set_up(hill)
    expect run_command("stations.csv readings.csv x") == refusal(2, "x: no such file or folder")
    expect run_command("readings.csv stations.csv grid.asc")
      == refusal(1, "readings.csv: the header has no column named easting")

    write_file("grid.asc", hill.grid.replace("130", "13O"))
    expect run_command(command) == refusal(
      1,
      `grid.asc: line 8: "13O" isn't a height within 12,000 m of sea level, or NODATA_value`,
    )

    write_file("readings.csv", [u8(0xff), 0xfe])
    expect run_command(command) == refusal(1, "readings.csv: it isn't UTF-8 text")
  })
}

fn run_on_grid(text: Str) -> CommandResult { run_on(Inputs { ..slope, grid: text }, given) }

fn run_on_readings(text: Str) -> CommandResult { run_on(Inputs { ..slope, readings: text }, given) }

test "a grid with its ncols and nrows swapped is refused" with scenarios {
  with_tool(() => {
    expect run_on_grid(slope.grid.replace("4\nnrows 3", "3\nnrows 4"))
      == refusal(1, "grid.asc: line 6: it has 4 heights, but needs 3 (ncols)")
  })
}

test "a grid with a short line and a long one is refused" with scenarios {
  with_tool(() => {
    text = asc(["500 510 520 530\n", "510 520 530", "540 520 530 540 550"], mark: none)
    expect run_on_grid(text.replace("\n", "\r\n"))
      == refusal(1, "grid.asc: line 8: it has 3 heights, but needs 4 (ncols)")
  })
}

const slope_report: Str = embed "../test/golden/slope.txt"

test "a wrapped grid gets the same report as one with a row on each line" with scenarios {
  with_tool(() => {
    two_lines = "500 510 520 530 510 520\n\n530 540 520 530 540 550"
    wrapped = slope.grid.replace("{slope_rows.join("\n")}\n", two_lines)
    expect wrapped.ends_with(two_lines)
    for text in [slope.grid, wrapped] {
      expect run_on_grid(text) == CommandResult { stdout: slope_report }
    }
  })
}

const stray_mark = "is at or below -9,999 m, so it may be a gap that NODATA_value doesn't declare"

test "a gap mark that the grid doesn't declare is refused" with scenarios {
  with_tool(() => {
    expect run_on_grid(asc(slope_rows, mark: "-32768").replace("550", "-9999"))
      == refusal(1, "grid.asc: line 9: \"-9999\" {stray_mark}")

    next_float = asc(slope_rows, mark: "-9999.9").replace("500", "-9999.9013671875")
    expect run_on_grid(next_float)
      == refusal(1, "grid.asc: line 7: \"-9999.9013671875\" {stray_mark}")
  })
}

const respelled_report: Str = embed "../test/golden/respelled.txt"

test "a number that's the mark as a 32-bit float is a gap, and the next such float is ground"
    with scenarios {
  with_tool(() => {
    text = asc(slope_rows, mark: "-999.9")
      .replace("500", "-999.9000244140625")
      .replace("550", "-999.9001")
    expect run_on_grid(text) == CommandResult { stdout: respelled_report }
  })
}

const respelled_deep_report: Str = embed "../test/golden/respelled_deep.txt"

test "a respelled mark is a gap below -9,999 m too" with scenarios {
  with_tool(() => {
    text = asc(slope_rows, mark: "-9999.9").replace("500", "-9999.900390625")
    expect run_on_grid(text) == CommandResult { stdout: respelled_deep_report }
  })
}

const trench_report: Str = embed "../test/golden/trench.txt"

test "a declared mark is a gap, and a height just above -9,999 m is ground" with scenarios {
  with_tool(() => {
    text = asc(slope_rows, mark: "-32768").replace("500", "-32768").replace("550", "-9998.9")
    expect run_on_grid(text) == CommandResult { stdout: trench_report }
  })
}

test "a station's readings that disagree are refused" with scenarios {
  with_tool(() => {
    expect run_on_readings("{slope.readings}A,4101.1\nA,4100.099\n") == refusal(
      1,
      `readings.csv: "A" has readings of 4100.099 and 4101.100, which are more than 1 mGal apart`,
    )
  })
}

const repeat_report: Str = embed "../test/golden/repeat.txt"

// As floats, these two differ by a little more than 1.
test "readings that are exactly 1 mGal apart are averaged" with scenarios {
  with_tool(() => {
    expect run_on_readings("station,gravity\nA,4095.1\nB,4094.4\nA,4096.1\n")
      == CommandResult { stdout: repeat_report }
  })
}

const joined_rows =
  "a cell has both a line end and a comma, so a stray quote or ditto mark may have joined rows"

test "ditto marks that swallow a row are refused, in either file" with scenarios {
  with_tool(() => {
    repeats = "station,gravity,notes\nB,4098.4,windy\nA,4100.5,\"\nA,4108.5,\"\n"
    expect run_on_readings(repeats) == refusal(1, "readings.csv: line 3: {joined_rows}")

    header = "station,easting,northing,height,gravity,notes"
    write_file("both.csv", "{header}\nA,150,150,520,4100.5,\"\nB,250,150,530,4098.4,\"\n")
    expect run_command("both.csv both.csv grid.asc --density 2.67")
      == refusal(1, "both.csv: line 2: {joined_rows}")
  })
}

const notes_report: Str = embed "../test/golden/notes.txt"

test "a note may have a comma, a line end or a quote" with scenarios {
  with_tool(() => {
    rows: List<Str> = [
      "station,gravity,notes",
      `A,4100.5,"wind, then rain"`,
      "B,4098.4,\"on the bridge\nbeside the rail\"",
      `A,4100.52,""""`,
    ]
    expect run_on_readings("{rows.join("\n")}\n") == CommandResult { stdout: notes_report }
  })
}

test "a wrong command line is refused" with scenarios {
  with_tool(() => {
    for options in [
      "--density 2670", "--density 0", "--density nan", "--margin 0", "--margin x", "more",
    ] {
      result = run_command("{set_up(hill)} {options}")
      expect (result.exit_code, result.stdout) == (2, "")
    }

    expect run_command("--help").stdout.contains("usage")
  })
}

test "a reader that goes away ends the tool with 141" with scenarios {
  with_tool(() => {
    process = start_command("{set_up(hill)} --margin 100")
    process.close_output()
    expect process.wait_for_exit(1m) == 141
  })
}

// Each pair differs in its header and in its heights, so a mix of the two gives a third report.
table Rewrite | before: Text                    | after: Text {
  same_size   | hill.grid                       | moved(hill.grid.replace("130", "131"))
  longer      | hill.grid                       | moved(hill.grid.replace("130", "131.25"))
  shorter     | hill.grid                       | moved(hill.grid.replace("-9999", "99"))
  mended      | hill.grid.replace("130", "13O") | moved(hill.grid)
  finished    | hill.grid.replace(" -9999", "") | moved(hill.grid)
  damaged     | hill.grid                       | moved(hill.grid.replace("130", "13O"))
}

fn moved(contents: Str) -> Text { contents.replace("xllcorner 0", "xllcorner -100") }

test "a grid that changes while it's being read is read again, whole" with scenarios {
  with_tool(() => {
    command = "{set_up(hill)} --margin 100 --density 2"
    expect_read_again(each(Rewrite.all), "grid.asc", command)
  })
}

test "and so is an inset" with scenarios {
  with_tool(() => {
    wide = asc(["100 100 100 100 100"; 3], west: -200.0, cell_size: 200.0)
    command = set_up(Inputs { ..hill, grid: wide, insets: [("hill.asc", hill.grid)] })
    expect_read_again(each(Rewrite.all), "hill.asc", "{command} --density 2")
  })
}

fn expect_read_again(rewrite: Rewrite, file: Str, command: Str) {
  write_file(file, rewrite.after)
  expected = run_command(command)

  for operation in 1..100 {
    write_file(file, rewrite.before)
    (result, rewritten) = sim.pause_at_file_operation(
      operation,
      1m,
      () => run_command(command),
      _ => write_file(file, rewrite.after),
    )

    if rewritten is none {
      expect operation > 10 and result != expected
      return
    }

    expect result == expected
  }

  panic("the command takes fewer file operations")
}

const region = asc(["500 520 540 560", "510 530 550 570", "520 540 560 580"])
const two_stations = survey_of("A,137,162,527.21\nB,262,162,550", "A,4100.458\nB,4098.4", region)

// Its south side is that of the main grid's middle row.
fn inset_at(west: F64, rows: [Str], cell_size: F64 = 50.0) -> Text {
  asc(rows, west, 100.0, cell_size)
}

fn run_with_insets(inputs: Inputs, insets: [(Text, Text)], options: Str = given) -> CommandResult {
  run_on(Inputs { ..inputs, insets }, options)
}

const inset_report: Str = embed "../test/golden/inset.txt"

test "an inset may cover parts of cells, and a station that's off it keeps its flags"
    with scenarios {
  with_tool(() => {
    rows: List<Str> = ["520 525 530 535 540", "522 527 532 537 542", "525 530 535 540 545"]
    fine = asc(rows, west: 100.0, south: 125.0, cell_size: 25.0)
    expect run_with_insets(two_stations, [("fine.asc", fine)])
      == CommandResult { stdout: inset_report }
  })
}

const filled_report: Str = embed "../test/golden/filled.txt"

test "an inset fills one gap and half of another, and its own gap flags nobody" with scenarios {
  with_tool(() => {
    holed = survey_of(
      "A,125,160,7.2\nB,280,160,14.88\nC,430,160,23.96\nD,520,160,27.92",
      "A,4103.26\nB,4101.924\nC,4099.708\nD,4099.116",
      asc(["0 5 10 15 20 25 30", "5 -9999 15 20 25 -9999 35", "10 15 20 25 30 35 40"]),
    )
    fine = inset_at(100.0, ["7 10 13 -9999 18 21 24 26 28", "9 12 15 17 20 23 25 28 31"])
    expect run_with_insets(holed, [("fine.asc", fine)], "")
      == CommandResult { stdout: filled_report, stderr: uncertainty_warning("0.49") }
  })
}

const respelled_inset_report: Str = embed "../test/golden/respelled_inset.txt"

test "an inset's own mark may be respelled" with scenarios {
  with_tool(() => {
    pair = survey_of("A,130,130,520\nB,270,150,530", "A,4100.5\nB,4098.4", slope.grid)
    fine = inset_at(100.0, ["518 -3.4028235e+38 528", "520 523 531"])
      .replace("-9999", "-3.4028234663852886e+38")
    expect run_with_insets(pair, [("fine.asc", fine)])
      == CommandResult { stdout: respelled_inset_report }
  })
}

const overlap_report: Str = embed "../test/golden/overlap.txt"

test "where insets overlap, the first that has a height counts" with scenarios {
  with_tool(() => {
    pair = survey_of("A,170,130,534.06\nB,230,130,548", "A,4100.488\nB,4098.4", region)
    west = inset_at(100.0, ["526 -9999", "528 534"])
    east = inset_at(150.0, ["532 544 552", "560 548 556"])
    expect run_with_insets(pair, [("west.asc", west), ("east.asc", east)])
      == CommandResult { stdout: overlap_report }
  })
}

const datum_report: Str = embed "../test/golden/datum.txt"

fn datum_warning(name: Str, mean: Str) -> Text {
  "terrain-correct: warning: {name}: its mean height above the main grid is {mean} m. Check that both have the same datum\n"
}

// One main cell as 3 x 3 squares, placed by a center that's rounded as a GIS would round it.
fn in_thirds(row: Str) -> Text {
  asc([row; 3], 116.6667, 116.6667, 33.3333, mark: none).replace("corner", "center")
}

test "an inset with another datum gets a warning, even if it's overridden" with scenarios {
  with_tool(() => {
    pair = survey_of("A,120,150,575.01\nB,150,150,569.98", "A,4100.498\nB,4098.404", region)
    drone = in_thirds("575 577 579")
    expect run_with_insets(pair, [("drone.asc", drone)])
      == CommandResult { stdout: datum_report, stderr: datum_warning("drone.asc", "47.0") }

    low = in_thirds("517.7 517.7 517.7")
    expect run_with_insets(pair, [("drone.asc", drone), ("low.asc", low)]) == CommandResult {
      stdout: datum_report,
      stderr: datum_warning("drone.asc", "47.0") + datum_warning("low.asc", "-12.3"),
    }

    no_density = run_with_insets(pair, [("low.asc", low)], "")
    expect no_density.exit_code == 1
    expect no_density.stderr.starts_with(datum_warning("low.asc", "-12.3"))
  })
}

fn four_squares(west: F64, cell_size: F64) -> Text {
  inset_at(west, ["526 532", "528 534"], cell_size)
}

test "an inset that doesn't fit is refused" with scenarios {
  with_tool(() => {
    expect run_with_insets(two_stations, [("shifted.asc", four_squares(110.0, 50.0))]) == refusal(
      1,
      "shifted.asc: it doesn't line up with the main grid: its sides have to be a whole number of its cells from the main grid's",
    )

    expect run_with_insets(two_stations, [("over.asc", four_squares(350.0, 50.0))])
      == refusal(1, "over.asc: it reaches outside the main grid")

    expect run_with_insets(two_stations, [
      ("first.asc", four_squares(100.0, 50.0)),
      ("second.asc", four_squares(200.0, 25.0)),
    ])
      == refusal(
        1,
        "second.asc: its cell size is wrong: it's 25 m, and has to be 50 m, which is 1/2 of the main grid's",
      )

    expect run_with_insets(two_stations, [("same.asc", region)]) == refusal(
      1,
      "same.asc: its cell size is wrong: 100 m isn't the main grid's 100 m divided by a whole number from 2 to 200",
    )
  })
}

test "a damaged inset is refused as any grid is, and so is a damaged grid under it" with scenarios {
  with_tool(() => {
    marked =
      inset_at(100.0, ["526 532 544", "528 -9999 548"]).replace("value -9999", "value -32768")
    expect run_with_insets(two_stations, [("fine.asc", marked)])
      == refusal(1, "fine.asc: line 8: \"-9999\" {stray_mark}")
    expect run_with_insets(two_stations, [("fine.asc", inset_at(100.0, ["-9999"]))])
      == refusal(1, "fine.asc: every cell is a gap")
    expect run_on(two_stations, "--inset x") == refusal(2, "x: no such file or folder")

    damaged = Inputs { ..two_stations, grid: region.replace(" 570", "") }
    expect run_with_insets(damaged, [("fine.asc", four_squares(100.0, 50.0))])
      == refusal(1, "grid.asc: line 8: it has 3 heights, but needs 4 (ncols)")
  })
}

const knoll_grid = asc([
  "0 0 0 0 0 0 0",
  "0 0 0 0 0 0 0",
  "0 0 2 4 2 0 0",
  "0 1 6 12 5 1 0",
  "0 0 2 4 2 0 0",
  "0 0 0 0 0 0 0",
  "0 0 0 0 0 0 0",
])

const knoll_places: List<Str> = [
  "P1,150,350,1", "P2,250,350,6", "P3,330,370,12", "P4,450,350,5", "P5,550,350,1",
  "ore 1,350,250,4", "ore 2,350,150,0", "road,50,550,0",
]

const knoll_readings = [99.783, 98.761, 97.463, 98.949, 99.765, 99.618, 100.587, 99.992]

// There's a reading for each of `knoll_places`.
fn knoll_with(values: [F64]) -> Inputs {
  rows = List.filled_by(values.size, i => "{knoll_places[i].cut(',').0},{values[i]}")
  survey_of(knoll_places.join("\n"), rows.join("\n"), knoll_grid)
}

const knoll = knoll_with(knoll_readings)

// An inset on the knoll's highest cell.
fn summit(rows: [Str]) -> Text { asc(rows, west: 300.0, south: 300.0, cell_size: 50.0) }

fn run_profile(inputs: Inputs, names: Str, options: Str = "") -> CommandResult {
  run_on(inputs, "--profile '{names}' {options}")
}

const profile_report: Str = embed "../test/golden/profile.txt"

test "the density comes from the profile, apart from a station by the edge" with scenarios {
  with_tool(() => {
    expect run_profile(knoll, "P1,P2,P3,P4,P5") == CommandResult { stdout: profile_report }
    expect run_profile(knoll, "road,P1,P2,P3,P4,P5") == CommandResult { stdout: profile_report }
  })
}

test "if --profile is repeated, the last one counts" with scenarios {
  with_tool(() => {
    expect run_profile(knoll, "ore 1", "--profile P1,P2,P3,P4,P5")
      == CommandResult { stdout: profile_report }
  })
}

const shuffled_report: Str = embed "../test/golden/profile_shuffled.txt"

test "a profile's names may be out of order, repeated and among spaces" with scenarios {
  with_tool(() => {
    inputs = knoll_with([99.775, 98.717, 97.390, 98.904, 99.790, 99.592, 100.595, 99.988])
    expect run_profile(inputs, "P4, ore 1 ,P1,P3,P4")
      == CommandResult { stdout: shuffled_report, stderr: uncertainty_warning("0.82") }
  })
}

const given_report: Str = embed "../test/golden/profile_given.txt"

test "with a given density, the correlation is still the profile's" with scenarios {
  with_tool(() => {
    inputs = knoll_with([99.797, 98.754, 97.506, 98.983, 99.789, 99.590, 100.586, 100.025])
    expect run_profile(inputs, "P1,P2,P3,P4,P5", "--density 2.69")
      == CommandResult { stdout: given_report }
    expect run_profile(inputs, "P1,P3,road", "--density 2.69")
      == CommandResult { stdout: given_report.replace("-0.924", "undefined") }
  })
}

const profile_inset_report: Str = embed "../test/golden/profile_inset.txt"

test "a profile works with insets" with scenarios {
  with_tool(() => {
    inputs = knoll_with([99.782, 98.720, 97.350, 98.937, 99.795, 99.570, 100.604, 100.015])
    insets: List<(Text, Text)> = [("inset.asc", summit(["12 11", "11 10"]))]
    expect run_profile(Inputs { ..inputs, insets }, "P1,P2,P3,P4,P5")
      == CommandResult { stdout: profile_inset_report }
  })
}

test "a profile's first unknown name is reported in full" with scenarios {
  with_tool(() => {
    options = each("", "--density 2")
    expect run_profile(knoll, "P1,P2,p3,P4", options)
      == refusal(1, `--profile: "p3" isn't one of the stations`)

    long = "the second benchmark on the north side of the old mill"
    expect run_profile(knoll, "P1,{long},p3", options)
      == refusal(1, "--profile: \"{long}\" isn't one of the stations")
  })
}

test "an empty name in a profile is a wrong command line" with scenarios {
  with_tool(() => {
    expect run_profile(knoll, each("P1,,P2,P3", "", "p3, ,P1"))
      == refusal(2, "--profile: has an empty name (see --help)")
  })
}

fn profile_refusal(reason: Str) -> CommandResult {
  refusal(1, "can't choose a density from the profile: {reason}. Give one with --density")
}

test "a profile that gives no density gets the blame, though the survey has one" with scenarios {
  with_tool(() => {
    expect run_on(knoll).exit_code == 0
    for names in ["P1,P3,P1", "P1,P3,road"] {
      expect run_profile(knoll, names) == profile_refusal(
        "it takes 3 stations that are at least 100 m (--margin) from the grid's edge and from gaps, and the profile has 2"
      )
    }

    inputs = knoll_with([99.783, 98.761, 90.0, 98.949, 99.765, 99.618, 100.587, 99.992])
    impossible = run_profile(inputs, "P1,P2,P3")
    expect (impossible.exit_code, impossible.stdout) == (1, "")
    expect impossible.stderr.contains("from the profile: the best fit is -")

    level = survey_of(
      "A,150,150,0\nB,250,150,0\nC,350,150,0\nD,350,350,12",
      "A,100\nB,100\nC,100\nD,97.5",
      knoll_grid,
    )
    expect run_profile(level, "A,B,C") == profile_refusal("the stations' heights don't vary enough")
  })
}

const low_relief_report: Str = embed "../test/golden/low_relief.txt"

test "a density from too little relief gets a warning, however well it fits" with scenarios {
  with_tool(() => {
    low = survey_of(
      "A,150,150,0\nB,250,150,0.5\nC,350,150,1",
      "A,100\nB,99.898\nC,99.792",
      asc(["0 0 0.5 1 1"; 3]),
    )
    expect run_on(low)
      == CommandResult { stdout: low_relief_report, stderr: uncertainty_warning("0.34") }
    expect run_on(low, "--density 2.4").stderr == ""
  })
}

const noisy_report: Str = embed "../test/golden/profile_noisy.txt"

test "so does one from a profile with a bad reading" with scenarios {
  with_tool(() => {
    inputs = knoll_with([99.783, 99.061, 97.463, 98.949, 99.765, 99.618, 100.587, 99.992])
    expect run_profile(inputs, "P1,P2,P3,P4,P5,road")
      == CommandResult { stdout: noisy_report, stderr: uncertainty_warning("0.43") }
  })
}

// Random numbers whose squares add up to 1, and which are uncorrelated with each of `others`.
fn unit_vector(others: [List<F64>], edit rng: random.Rng) -> List<F64> {
  var vector = others[0].map(_ => rng.float())
  for other in others {
    shared = List.filled_by(other.size, i => vector[i] * other[i]).sum() / other.sum(x => x * x)
    for i, edit x in vector { x -= shared * other[i] }
  }

  length = vector.sum(x => x * x).sqrt()
  vector.map(x => x / length)
}

// It starts from the uncertainty, and makes a profile with the scatter and relief for that. The
// stations are far above a speck of a grid, so they all have the same terrain correction.
test "a density gets the warning just if it's uncertain by over 0.1, by its own stations" (
  seed: u32,
) with scenarios {
  var rng = random.new(seed)
  uncertainty = [0.03, 0.0995, 0.1005, F64(11 + rng.below(200)) / 100.0][rng.below(4)]
  (count, scatter) = (3 + rng.below(9), [0.0, 0.004, 0.02, 0.9][rng.below(4)])
  relief = max(scatter, 0.01) / (0.04194 * uncertainty)
  rock = [2.4, 5.0][rng.below(2)]
  level = List.filled(count, 1.0)
  hills = unit_vector([level], edit rng)
  noise = unit_vector([level, hills], edit rng)

  // Neither of these helps: the first is flagged, and the second isn't in the profile.
  var places = "far,9,9,0\nother,0.005,0.005,0", values = "far,77\nother,-77", names = "far"
  for i in 0..count {
    height = 1000.0 + relief * hills[i]
    reading = (0.04193586 * rock - 0.3086) * height + scatter * F64(count - 2).sqrt() * noise[i]
    places.add("\nS{i},0.005,0.005,{height}")
    values.add("\nS{i},{reading}")
    names.add(",S{i}")
  }

  var inputs = survey_of(places, values, asc(["0"], cell_size: 0.02))
  if rng.below(2) == 1 {
    inputs.insets.push(("fine.asc", asc(["0"], cell_size: 0.01)))
  }

  with_tool(() => {
    result = run_profile(inputs, names, "--margin 0.001")
    unusual = "terrain-correct: warning: 5.000 g/cm3 is unusual for rock. A buried body or a regional trend may follow the hills\n"
    expect result.exit_code == 0
    expect result.stderr
      == (if rock == 5.0 { unusual } else { "" })
        + (if uncertainty > 0.1 { uncertainty_warning(uncertainty.to_fixed(2)) } else { "" })
  })
}

const all_outside_report: Str = embed "../test/golden/all_outside.txt"

test "a station past a corner is listed with its distance from that corner" with scenarios {
  with_tool(() => {
    pair = survey_of("A,460,380,520\nB,360,380,530", "A,4100.5\nB,4098.4", slope.grid)
    expect run_on(pair, given) == CommandResult { stdout: all_outside_report }
  })
}

const distant_report: Str = embed "../test/golden/distant.txt"

test "a station outside the grid is left off the map, and one by its edge isn't" with scenarios {
  with_tool(() => {
    with_base = survey_of(
      "A,150,150,520\nB,250,150,530\nC,380,150,540\nbase,-3000,-4000,520",
      "A,4100.5\nB,4098.4\nC,4096.3\nbase,4100.9",
      slope.grid,
    )
    expect run_on(with_base, given) == CommandResult { stdout: distant_report }
  })
}

fn map_in(result: CommandResult) -> Text {
  (_, some(rest)) = result.stdout.cut_text("\nMap, ") else panic("there's a report")
  rest.cut_text("\n\n").0
}

// The knoll's grid reaches from 0 to 700 m both ways.
test "while a station is on the grid, no stations outside it change the map" (seed: u32)
    with scenarios {
  var rng = random.new(seed), places = List<Text>(), values = List<Text>()

  // If it starts at the last, the only station on the grid is flagged `edge` too.
  first = [0, 0, 4, 7][rng.below(4)]
  for i in first..knoll_places.size {
    places.push(knoll_places[i])
    values.push("{knoll_places[i].cut(',').0},{knoll_readings[i]}")
  }

  options = if first == 0 { "" } else { "--density 2.5" }
  insets: List<(Text, Text)> = if rng.below(2) == 0 {
    []
  } else {
    [("fine.asc", summit(["12 11"]))]
  }

  with_tool(() => {
    on_grid = survey_of(places.join("\n"), values.join("\n"), knoll_grid)
    alone = map_in(run_on(Inputs { ..on_grid, insets }, options))
    for i in 0..=rng.below(3) {
      var east = -(10.0.powi(rng.below(11) - 3)), north = F64(rng.below(1500) - 400)
      for _ in 0..rng.below(4) { (east, north) = (700.0 - north, east) }
      places.insert(rng.below(places.size + 1), "base {i},{east},{north},{rng.below(900)}")
      values.push("base {i},{rng.below(5000)}")
    }

    with_bases = survey_of(places.join("\n"), values.join("\n"), knoll_grid)
    expect map_in(run_on(Inputs { ..with_bases, insets }, options)) == alone
  })
}
