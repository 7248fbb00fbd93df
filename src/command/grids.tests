// How the command reads a grid, and reads it again if it changes.
import sim
import server/scenarios { CommandResult, run_command, write_file }
import ../main {
  Inputs, asc, given, hill, refusal, run_on, set_up, slope, slope_rows, stray_mark, with_tool,
}

fn run_on_grid(text: Str) -> CommandResult { run_on(Inputs { ..slope, grid: text }, given) }

test "a grid with its ncols and nrows swapped is refused" with scenarios {
  with_tool(() => {
    expect run_on_grid(slope.grid.replace("4\nnrows 3", "3\nnrows 4"))
      == refusal(1, "grid.asc: line 6: it has 4 heights, but needs 3 (ncols)")
  })
}

test "a grid with a short line and a long one is refused" with scenarios {
  with_tool(() => {
    text = asc(["500 510 520 530\n", "510 520 530", "540 520 530 540 550"], mark: none)
    expect run_on_grid(text.replace("\n", "\r\n"))
      == refusal(1, "grid.asc: line 8: it has 3 heights, but needs 4 (ncols)")
  })
}

const slope_report: Str = embed "../../test/golden/slope.txt"

test "a wrapped grid gets the same report as one with a row on each line" with scenarios {
  with_tool(() => {
    two_lines = "500 510 520 530 510 520\n\n530 540 520 530 540 550"
    wrapped = slope.grid.replace("{slope_rows.join("\n")}\n", two_lines)
    expect wrapped.ends_with(two_lines)
    for text in [slope.grid, wrapped] {
      expect run_on_grid(text) == CommandResult { stdout: slope_report }
    }
  })
}

test "a gap mark that the grid doesn't declare is refused" with scenarios {
  with_tool(() => {
    expect run_on_grid(asc(slope_rows, mark: "-32768").replace("550", "-9999"))
      == refusal(1, "grid.asc: line 9: \"-9999\" {stray_mark}")

    next_float = asc(slope_rows, mark: "-9999.9").replace("500", "-9999.9013671875")
    expect run_on_grid(next_float)
      == refusal(1, "grid.asc: line 7: \"-9999.9013671875\" {stray_mark}")
  })
}

const respelled_report: Str = embed "../../test/golden/respelled.txt"

test "a number that's the mark as a 32-bit float is a gap, and the next such float is ground"
    with scenarios {
  with_tool(() => {
    text = asc(slope_rows, mark: "-999.9")
      .replace("500", "-999.9000244140625")
      .replace("550", "-999.9001")
    expect run_on_grid(text) == CommandResult { stdout: respelled_report }
  })
}

const respelled_deep_report: Str = embed "../../test/golden/respelled_deep.txt"

test "a respelled mark is a gap below -9,999 m too" with scenarios {
  with_tool(() => {
    text = asc(slope_rows, mark: "-9999.9").replace("500", "-9999.900390625")
    expect run_on_grid(text) == CommandResult { stdout: respelled_deep_report }
  })
}

const trench_report: Str = embed "../../test/golden/trench.txt"

test "a declared mark is a gap, and a height just above -9,999 m is ground" with scenarios {
  with_tool(() => {
    text = asc(slope_rows, mark: "-32768").replace("500", "-32768").replace("550", "-9998.9")
    expect run_on_grid(text) == CommandResult { stdout: trench_report }
  })
}

// Each pair differs in its header and in its heights, so a mix of the two gives a third report.
table Rewrite | before: Text                    | after: Text {
  same_size   | hill.grid                       | moved(hill.grid.replace("130", "131"))
  longer      | hill.grid                       | moved(hill.grid.replace("130", "131.25"))
  shorter     | hill.grid                       | moved(hill.grid.replace("-9999", "99"))
  mended      | hill.grid.replace("130", "13O") | moved(hill.grid)
  finished    | hill.grid.replace(" -9999", "") | moved(hill.grid)
  damaged     | hill.grid                       | moved(hill.grid.replace("130", "13O"))
}

fn moved(contents: Str) -> Text { contents.replace("xllcorner 0", "xllcorner -100") }

test "a grid that changes while it's being read is read again, whole" with scenarios {
  with_tool(() => {
    command = "{set_up(hill)} --margin 100 --density 2"
    expect_read_again(each(Rewrite.all), "grid.asc", command)
  })
}

test "an inset that changes while it's being read is read again, whole" with scenarios {
  with_tool(() => {
    wide = asc(["100 100 100 100 100"; 3], west: -200.0, cell_size: 200.0)
    command = set_up(Inputs { ..hill, grid: wide, insets: [("hill.asc", hill.grid)] })
    expect_read_again(each(Rewrite.all), "hill.asc", "{command} --density 2")
  })
}

fn expect_read_again(rewrite: Rewrite, file: Str, command: Str) {
  write_file(file, rewrite.after)
  expected = run_command(command)

  for operation in 1..100 {
    write_file(file, rewrite.before)
    (result, rewritten) = sim.pause_at_file_operation(
      operation,
      1m,
      () => run_command(command),
      _ => write_file(file, rewrite.after),
    )

    if rewritten is none {
      expect operation > 10 and result != expected
      return
    }

    expect result == expected
  }

  panic("the command takes fewer file operations")
}
