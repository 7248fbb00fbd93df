// How the command sets insets into the main grid.
import server/scenarios { CommandResult, run_command }
import ../main {
  Inputs, asc, given, knoll_line, refusal, run_on, set_up, slope, stray_mark, summit, survey_of,
  too_few_refusal, uncertainty_warning, with_tool,
}

const region = asc(["500 520 540 560", "510 530 550 570", "520 540 560 580"])
const two_stations = survey_of("A,137,162,527.21\nB,262,162,550", "A,4100.458\nB,4098.4", region)

// Its south side is that of the main grid's middle row.
fn inset_at(west: F64, rows: [Str], cell_size: F64 = 50.0) -> Text {
  asc(rows, west, 100.0, cell_size)
}

fn run_with_insets(inputs: Inputs, insets: [(Text, Text)], options: Str = given) -> CommandResult {
  run_on(Inputs { ..inputs, insets }, options)
}

const inset_report: Str = embed "../../test/golden/inset.txt"

test "an inset may cover parts of cells, and a station that's off it keeps its flags"
    with scenarios {
  with_tool(() => {
    rows: List<Str> = ["520 525 530 535 540", "522 527 532 537 542", "525 530 535 540 545"]
    fine = asc(rows, west: 100.0, south: 125.0, cell_size: 25.0)
    expect run_with_insets(two_stations, [("fine.asc", fine)])
      == CommandResult { stdout: inset_report }
  })
}

const filled_report: Str = embed "../../test/golden/filled.txt"

test "an inset fills one gap and half of another, and its own gap flags nobody" with scenarios {
  with_tool(() => {
    holed = survey_of(
      "A,125,160,7.2\nB,280,160,14.88\nC,430,160,23.96\nD,520,160,27.92",
      "A,4103.26\nB,4101.924\nC,4099.708\nD,4099.116",
      asc(["0 5 10 15 20 25 30", "5 -9999 15 20 25 -9999 35", "10 15 20 25 30 35 40"]),
    )
    fine = inset_at(100.0, ["7 10 13 -9999 18 21 24 26 28", "9 12 15 17 20 23 25 28 31"])
    expect run_with_insets(holed, [("fine.asc", fine)], "")
      == CommandResult { stdout: filled_report, stderr: uncertainty_warning("0.49") }
  })
}

const overlap_report: Str = embed "../../test/golden/overlap.txt"

test "where insets overlap, the first that has a height counts" with scenarios {
  with_tool(() => {
    pair = survey_of("A,170,130,534.06\nB,230,130,548", "A,4100.488\nB,4098.4", region)
    west = inset_at(100.0, ["526 -9999", "528 534"])
    east = inset_at(150.0, ["532 544 552", "560 548 556"])
    expect run_with_insets(pair, [("west.asc", west), ("east.asc", east)])
      == CommandResult { stdout: overlap_report }
  })
}

const respelled_inset_report: Str = embed "../../test/golden/respelled_inset.txt"

test "an inset's own mark may be respelled" with scenarios {
  with_tool(() => {
    pair = survey_of("A,130,130,520\nB,270,150,530", "A,4100.5\nB,4098.4", slope.grid)
    fine = inset_at(100.0, ["518 -3.4028235e+38 528", "520 523 531"])
      .replace("-9999", "-3.4028234663852886e+38")
    expect run_with_insets(pair, [("fine.asc", fine)])
      == CommandResult { stdout: respelled_inset_report }
  })
}

const datum_report: Str = embed "../../test/golden/datum.txt"

fn datum_warning(name: Str, mean: Str) -> Text {
  "terrain-correct: warning: {name}: its mean height above the main grid is {mean} m. Check that both have the same datum\n"
}

// One main cell as 3 x 3 squares, placed by a center that's rounded as a GIS would round it.
fn in_thirds(row: Str) -> Text {
  asc([row; 3], 116.6667, 116.6667, 33.3333, mark: none).replace("corner", "center")
}

test "an inset with another datum gets a warning, even if it's overridden" with scenarios {
  with_tool(() => {
    pair = survey_of("A,120,150,575.01\nB,150,150,569.98", "A,4100.498\nB,4098.404", region)
    drone = in_thirds("575 577 579")
    expect run_with_insets(pair, [("drone.asc", drone)])
      == CommandResult { stdout: datum_report, stderr: datum_warning("drone.asc", "47.0") }

    low = in_thirds("517.7 517.7 517.7")
    expect run_with_insets(pair, [("drone.asc", drone), ("low.asc", low)]) == CommandResult {
      stdout: datum_report,
      stderr: datum_warning("drone.asc", "47.0") + datum_warning("low.asc", "-12.3"),
    }

    no_density = run_with_insets(pair, [("low.asc", low)], "")
    expect no_density.exit_code == 1
    expect no_density.stderr.starts_with(datum_warning("low.asc", "-12.3"))
  })
}

test "the warning about a datum comes before the refusal of a density" with scenarios {
  with_tool(() => {
    inputs = Inputs { ..knoll_line, insets: [("low.asc", summit(["-3 -4", "-4 -5"]))] }
    stderr = datum_warning("low.asc", "-16.0") + too_few_refusal().stderr
    expect run_command(set_up(inputs)) == CommandResult { exit_code: 1, stderr }
  })
}

fn four_squares(west: F64, cell_size: F64) -> Text {
  inset_at(west, ["526 532", "528 534"], cell_size)
}

test "an inset that doesn't fit is refused" with scenarios {
  with_tool(() => {
    expect run_with_insets(two_stations, [("shifted.asc", four_squares(110.0, 50.0))]) == refusal(
      1,
      "shifted.asc: it doesn't line up with the main grid: its sides have to be a whole number of its cells from the main grid's",
    )

    expect run_with_insets(two_stations, [("over.asc", four_squares(350.0, 50.0))])
      == refusal(1, "over.asc: it reaches outside the main grid")

    expect run_with_insets(two_stations, [
      ("first.asc", four_squares(100.0, 50.0)),
      ("second.asc", four_squares(200.0, 25.0)),
    ])
      == refusal(
        1,
        "second.asc: its cell size is wrong: it's 25 m, and has to be 50 m, which is 1/2 of the main grid's",
      )

    expect run_with_insets(two_stations, [("same.asc", region)]) == refusal(
      1,
      "same.asc: its cell size is wrong: 100 m isn't the main grid's 100 m divided by a whole number from 2 to 200",
    )
  })
}

test "a damaged inset is refused as any grid is, and so is a damaged grid under it" with scenarios {
  with_tool(() => {
    marked =
      inset_at(100.0, ["526 532 544", "528 -9999 548"]).replace("value -9999", "value -32768")
    expect run_with_insets(two_stations, [("fine.asc", marked)])
      == refusal(1, "fine.asc: line 8: \"-9999\" {stray_mark}")
    expect run_with_insets(two_stations, [("fine.asc", inset_at(100.0, ["-9999"]))])
      == refusal(1, "fine.asc: every cell is a gap")
    expect run_on(two_stations, "--inset x") == refusal(2, "x: no such file or folder")

    damaged = Inputs { ..two_stations, grid: region.replace(" 570", "") }
    expect run_with_insets(damaged, [("fine.asc", four_squares(100.0, 50.0))])
      == refusal(1, "grid.asc: line 8: it has 3 heights, but needs 4 (ncols)")
  })
}
