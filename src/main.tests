// These tests run the real main on a simulated machine. This file has the helpers and the surveys
// that they share, and tests the command as a whole. command/ has a file for each other subject.
import server/scenarios { CommandResult, run_command, start_command, write_file }

// What the command reads. Each inset is a file's name and its text.
pub data Inputs { stations: Text, readings: Text, grid: Text, insets: List<(Text, Text)> = [] }

// `places` and `values` are the rows of the two CSV files.
pub fn survey_of(places: Str, values: Str, grid: Str) -> Inputs {
  Inputs {
    stations: "station,easting,northing,height\n{places}\n",
    readings: "station,gravity\n{values}\n",
    grid,
  }
}

// A grid's text. Its first row sets `ncols`.
pub fn asc(
  rows: [Str],
  west: F64 = 0.0,
  south: F64 = 0.0,
  cell_size: F64 = 100.0,
  mark: Str? = "-9999",
) -> Text {
  size = "ncols {rows[0].words().count()}\nnrows {rows.size}\n"
  place = "xllcorner {west}\nyllcorner {south}\ncellsize {cell_size}\n"
  gaps = if mark is some(word) { "NODATA_value {word}\n" } else { "" }
  "{size}{place}{gaps}{rows.join("\n")}\n"
}

pub fn with_tool(scene: fn()) { scenarios.run(main, autostart: false, scene) }

// Writes the files, and returns the command line that names them.
pub fn set_up(inputs: Inputs) -> Text {
  write_file("stations.csv", inputs.stations)
  write_file("readings.csv", inputs.readings)
  write_file("grid.asc", inputs.grid)
  var command = "stations.csv readings.csv grid.asc"
  for (name, text) in inputs.insets {
    write_file(name, text)
    command.add(" --inset {name}")
  }

  command
}

// The grids here are too small for the usual margin.
pub fn run_on(inputs: Inputs, options: Str = "") -> CommandResult {
  run_command("{set_up(inputs)} --margin 100 {options}")
}

// For a survey with too few stations to choose from.
pub const given = "--density 2.67"

pub fn refusal(exit_code: Int, message: Str) -> CommandResult {
  CommandResult { exit_code, stderr: "terrain-correct: {message}\n" }
}

pub fn uncertainty_warning(amount: Str) -> Text {
  "terrain-correct: warning: the density is uncertain by {amount} g/cm3. Check the heights and readings, or use stations with more relief\n"
}

// What these surveys get with the usual margin.
pub fn too_few_refusal() -> CommandResult {
  refusal(
    1,
    "can't choose a density: it takes 3 stations that are at least 1000 m (--margin) from the grid's edge and from gaps, and the survey has 0. Give one with --density",
  )
}

pub const stray_mark =
  "is at or below -9,999 m, so it may be a gap that NODATA_value doesn't declare"

pub const hill = survey_of(
  "foot,150,150,101\nside,250,250,106\ntop,350,250,130\nfence,50,250,100\nmast,550,350,112",
  "foot,50\nside,48.9\ntop,43.5\nfence,51\nmast,47",
  asc(
    [
      "100 100 100 100 100 100 -9999",
      "100 101 102 104 102 101 100",
      "100 102 106 130 106 102 100",
      "100 101 102 104 102 101 100",
      "100 100 100 100 100 100 100",
    ],
    mark: none,
  ),
)

pub const slope_rows: List<Str> = ["500 510 520 530", "510 520 530 540", "520 530 540 550"]

// Two stations in the middle of a grid of 4 x 3 cells.
pub const slope =
  survey_of("A,150,150,520\nB,250,150,530", "A,4100.5\nB,4098.4", asc(slope_rows, mark: none))

pub const knoll_grid = asc([
  "0 0 0 0 0 0 0",
  "0 0 0 0 0 0 0",
  "0 0 2 4 2 0 0",
  "0 1 6 12 5 1 0",
  "0 0 2 4 2 0 0",
  "0 0 0 0 0 0 0",
  "0 0 0 0 0 0 0",
])

pub const knoll_places: List<Str> = [
  "P1,150,350,1", "P2,250,350,6", "P3,330,370,12", "P4,450,350,5", "P5,550,350,1",
  "ore 1,350,250,4", "ore 2,350,150,0", "road,50,550,0",
]

pub const knoll_readings = [99.783, 98.761, 97.463, 98.949, 99.765, 99.618, 100.587, 99.992]

// It has as many of `knoll_places` as there are readings. The first five are a line over the top.
pub fn knoll_with(values: [F64]) -> Inputs {
  rows = List.filled_by(values.size, i => "{knoll_places[i].cut(',').0},{values[i]}")
  survey_of(knoll_places[..values.size].join("\n"), rows.join("\n"), knoll_grid)
}

pub const knoll = knoll_with(knoll_readings)

pub const knoll_line = knoll_with([99.793, 98.763, 97.471, 98.97, 99.796])

// An inset on the knoll's highest cell.
pub fn summit(rows: [Str]) -> Text { asc(rows, west: 300.0, south: 300.0, cell_size: 50.0) }

// A separate script worked out the same density, terrain corrections and corrected values.
const hill_report: Str = embed "../test/golden/hill.txt"

test "a small survey's whole report" with scenarios {
  with_tool(() => { expect run_on(hill) == CommandResult { stdout: hill_report } })
}

test "a wrong command line is refused" with scenarios {
  with_tool(() => {
    for options in [
      "--density 2670", "--density 0", "--density nan", "--margin 0", "--margin x", "more",
    ] {
      result = run_command("{set_up(hill)} {options}")
      expect (result.exit_code, result.stdout) == (2, "")
    }

    expect run_command("--help").stdout.contains("usage")
  })
}

test "a bad file is named" with scenarios {
  with_tool(() => {
    command = set_up(hill)
    expect run_command("stations.csv readings.csv x") == refusal(2, "x: no such file or folder")
    expect run_command("readings.csv stations.csv grid.asc")
      == refusal(1, "readings.csv: the header has no column named easting")

    write_file("grid.asc", hill.grid.replace("130", "13O"))
    expect run_command(command) == refusal(
      1,
      `grid.asc: line 8: "13O" isn't a height within 12,000 m of sea level, or NODATA_value`,
    )

    write_file("readings.csv", [u8(0xff), 0xfe])
    expect run_command(command) == refusal(1, "readings.csv: it isn't UTF-8 text")
  })
}

test "a fault in the stations is reported, even if the readings are missing" with scenarios {
  with_tool(() => {
    _ = set_up(Inputs { ..knoll_line, stations: "{knoll_line.stations}P2,350,250,4\n" })
    expect run_command("stations.csv missing.csv grid.asc --margin 100")
      == refusal(1, `stations.csv: line 7: "P2" is listed twice`)
  })
}

test "an inset that's missing is named" with scenarios {
  with_tool(() => {
    expect run_on(knoll_line, "--inset lidar.asc")
      == refusal(2, "lidar.asc: no such file or folder")
  })
}

test "a reader that goes away ends the tool with 141" with scenarios {
  with_tool(() => {
    process = start_command("{set_up(hill)} --margin 100")
    process.close_output()
    expect process.wait_for_exit(1m) == 141
  })
}
