// These tests run the real main on a simulated machine.
import sim
import server/scenarios { CommandResult, run_command, start_command, write_file }

const hill = """
  ncols 7
  nrows 5
  xllcorner 0
  yllcorner 0
  cellsize 100
  100 100 100 100 100 100 -9999
  100 101 102 104 102 101 100
  100 102 106 130 106 102 100
  100 101 102 104 102 101 100
  100 100 100 100 100 100 100
  """

const stations = """
  station,easting,northing,height
  foot,150,150,101
  side,250,250,106
  top,350,250,130
  fence,50,250,100
  mast,550,350,112
  """

const readings = "station,gravity\nfoot,50\nside,48.9\ntop,43.5\nfence,51\nmast,47\n"

const files = "stations.csv readings.csv hill.asc"

fn with_tool(scene: fn()) {
  scenarios.run(
    main,
    autostart: false,
    files: [("stations.csv", stations), ("readings.csv", readings), ("hill.asc", hill)],
    scene,
  )
}

fn refusal(exit_code: Int, message: Str) -> CommandResult {
  CommandResult { exit_code, stderr: "terrain-correct: {message}\n" }
}

// A separate script worked out the same density, terrain corrections and corrected values.
const hill_report: Str = embed "../test/golden/hill.txt"

test "a small survey's whole report" with scenarios {
  with_tool(() => {
    expect run_command("{files} --margin 100") == CommandResult { stdout: hill_report }
  })
}

test "a given density is used, even if no station could choose one" with scenarios {
  with_tool(() => {
    result = run_command("{files} --density 2")
    expect (result.exit_code, result.stderr) == (0, "")
    expect result.stdout.starts_with("Density: 2.000 g/cm3, as given\n")
    expect result.stdout.contains("with height: undefined\n")
  })
}

test "a density that can't be chosen is refused, and an unusual one gets a warning" with scenarios {
  with_tool(() => {
    expect run_command(files) == refusal(
      1,
      "can't choose a density: it takes 3 stations that are at least 1000 m (--margin) from the grid's edge and from gaps, and the survey has 0. Give one with --density",
    )

    write_file("readings.csv", readings.replace("43.5", "30"))
    impossible = run_command("{files} --margin 100")
    expect (impossible.exit_code, impossible.stdout) == (1, "")
    expect impossible.stderr.contains("which no rock has")

    write_file("readings.csv", readings.replace("43.5", "46"))
    unusual = run_command("{files} --margin 100")
    expect unusual.exit_code == 0
    expect unusual.stderr.contains("is unusual for rock")
  })
}

test "a bad file is named" with scenarios {
  with_tool(() => {
    expect run_command("stations.csv readings.csv x") == refusal(2, "x: no such file or folder")
    expect run_command("readings.csv stations.csv hill.asc")
      == refusal(1, "readings.csv: the header has no column named easting")

    write_file("hill.asc", hill.replace("130", "13O"))
    expect run_command(files) == refusal(
      1,
      `hill.asc: line 8: "13O" isn't a height within 12,000 m of sea level, or NODATA_value`,
    )

    write_file("readings.csv", [u8(0xff), 0xfe])
    expect run_command(files) == refusal(1, "readings.csv: it isn't UTF-8 text")
  })
}

// Two stations in the middle of a grid of 4 x 3 cells, for which the density is given.
const pair = "station,easting,northing,height\nA,150,150,520\nB,250,150,530\n"
const pair_readings = "station,gravity\nA,4100.5\nB,4098.4\n"
const slope_header = "ncols 4\nnrows 3\nxllcorner 0\nyllcorner 0\ncellsize 100\n"
const slope_rows = "500 510 520 530\n510 520 530 540\n520 530 540 550\n"

fn run_pair(grid_text: Str, readings_text: Str = pair_readings) -> CommandResult {
  write_file("stations.csv", pair)
  write_file("readings.csv", readings_text)
  write_file("grid.asc", grid_text)
  run_command("stations.csv readings.csv grid.asc --density 2.67 --margin 100")
}

test "a grid with its ncols and nrows swapped is refused" with scenarios {
  with_tool(() => {
    expect run_pair(slope_header.replace("4\nnrows 3", "3\nnrows 4") + slope_rows)
      == refusal(1, "grid.asc: line 6: it has 4 heights, but needs 3 (ncols)")
  })
}

test "a grid with a short line and a long one is refused" with scenarios {
  with_tool(() => {
    text = "{slope_header}500 510 520 530\n\n510 520 530\n540 520 530 540 550\n"
    expect run_pair(text.replace("\n", "\r\n"))
      == refusal(1, "grid.asc: line 8: it has 3 heights, but needs 4 (ncols)")
  })
}

const slope_report: Str = embed "../test/golden/slope.txt"

test "a wrapped grid gets the same report as one with a row on each line" with scenarios {
  with_tool(() => {
    for rows in [slope_rows, "500 510 520 530 510 520\n\n530 540 520 530 540 550"] {
      expect run_pair(slope_header + rows) == CommandResult { stdout: slope_report }
    }
  })
}

const stray_mark = "is at or below -9,999 m, so it may be a gap that NODATA_value doesn't declare"

test "a gap mark that the grid doesn't declare is refused" with scenarios {
  with_tool(() => {
    expect run_pair("{slope_header}NODATA_value -32768\n{slope_rows.replace("550", "-9999")}")
      == refusal(1, "grid.asc: line 9: \"-9999\" {stray_mark}")

    rounded_mark = slope_rows.replace("500", "-9999.900390625")
    expect run_pair("{slope_header}NODATA_value -9999.9\n{rounded_mark}")
      == refusal(1, "grid.asc: line 7: \"-9999.900390625\" {stray_mark}")
  })
}

const trench_report: Str = embed "../test/golden/trench.txt"

test "a declared mark is a gap, and a height just above -9,999 m is ground" with scenarios {
  with_tool(() => {
    rows = slope_rows.replace("500", "-32768").replace("550", "-9998.9")
    expect run_pair("{slope_header}NODATA_value -32768\n{rows}")
      == CommandResult { stdout: trench_report }
  })
}

test "a station's readings that disagree are refused" with scenarios {
  with_tool(() => {
    expect run_pair(slope_header + slope_rows, "{pair_readings}A,4101.1\nA,4100.099\n") == refusal(
      1,
      `readings.csv: "A" has readings of 4100.099 and 4101.100, which are more than 1 mGal apart`,
    )
  })
}

const repeat_report: Str = embed "../test/golden/repeat.txt"

// As floats, these two differ by a little more than 1.
test "readings that are exactly 1 mGal apart are averaged" with scenarios {
  with_tool(() => {
    expect run_pair(slope_header + slope_rows, "station,gravity\nA,4095.1\nB,4094.4\nA,4096.1\n")
      == CommandResult { stdout: repeat_report }
  })
}

test "a wrong command line is refused" with scenarios {
  with_tool(() => {
    for options in [
      "--density 2670", "--density 0", "--density nan", "--margin 0", "--margin x", "more",
    ] {
      result = run_command("{files} {options}")
      expect (result.exit_code, result.stdout) == (2, "")
    }

    expect run_command("--help").stdout.contains("usage")
  })
}

test "a reader that goes away ends the tool with 141" with scenarios {
  with_tool(() => {
    process = start_command("{files} --margin 100")
    process.close_output()
    expect process.wait_for_exit(1m) == 141
  })
}

// Each pair differs in its header and in its heights, so a mix of the two gives a third report.
table Rewrite | before: Text               | after: Text {
  same_size   | hill                       | moved(hill.replace("130", "131"))
  longer      | hill                       | moved(hill.replace("130", "131.25"))
  shorter     | hill                       | moved(hill.replace("-9999", "99"))
  mended      | hill.replace("130", "13O") | moved(hill)
  finished    | hill.replace(" -9999", "") | moved(hill)
  damaged     | hill                       | moved(hill.replace("130", "13O"))
}

fn moved(contents: Str) -> Text { contents.replace("xllcorner 0", "xllcorner 9") }

test "a grid that changes while it's being read is read again, whole" with scenarios {
  with_tool(() => {
    (rewrite, command) = (each(Rewrite.all), "{files} --margin 100 --density 2")
    write_file("hill.asc", rewrite.after)
    expected = run_command(command)

    for operation in 1..100 {
      write_file("hill.asc", rewrite.before)
      (result, rewritten) = sim.pause_at_file_operation(
        operation,
        1m,
        () => run_command(command),
        _ => write_file("hill.asc", rewrite.after),
      )

      if rewritten is none {
        expect operation > 10 and result != expected
        return
      }

      expect result == expected
    }

    panic("the command takes fewer file operations")
  })
}
