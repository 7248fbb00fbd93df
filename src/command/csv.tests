// How the command reads stations and readings.
import server/scenarios { CommandResult, run_command, write_file }
import ../main { Inputs, asc, given, refusal, run_on, slope, with_tool }

fn run_on_readings(text: Str) -> CommandResult { run_on(Inputs { ..slope, readings: text }, given) }

const spreadsheet_report: Str = embed "../../test/golden/spreadsheet.txt"

test "files are read as a spreadsheet and a GIS save them" with scenarios {
  with_tool(() => {
    header = "\u{feff}Height, Station ,Note,Northing,Easting\r\n"
    rows: List<Str> = ["500 510 520 nan", "510 520 530 540", "520 530 540 550"]
    saved = Inputs {
      stations: "{header}529.63,\"Mill, east\",windy,2160,1260\r\n,,,,\r\n546.85, mast ,,2130,1130\r\n",
      readings: "time,GRAVITY,station\n9:30,4095.1,mast\n9:50,4098.4,\"Mill, east\"\n10:20,4095.2,mast",
      grid: asc(rows, west: 1050.0, south: 2050.0, mark: "nan")
        .replace("corner", "center")
        .upper_ascii()
        .replace("NAN", "nan"),
    }

    expect run_on(saved, given) == CommandResult { stdout: spreadsheet_report }
  })
}

test "a station's readings that disagree are refused" with scenarios {
  with_tool(() => {
    expect run_on_readings("{slope.readings}A,4101.1\nA,4100.099\n") == refusal(
      1,
      `readings.csv: "A" has readings of 4100.099 and 4101.100, which are more than 1 mGal apart`,
    )
  })
}

const repeat_report: Str = embed "../../test/golden/repeat.txt"

// As floats, these two differ by a little more than 1.
test "readings that are exactly 1 mGal apart are averaged" with scenarios {
  with_tool(() => {
    expect run_on_readings("station,gravity\nA,4095.1\nB,4094.4\nA,4096.1\n")
      == CommandResult { stdout: repeat_report }
  })
}

const joined_rows =
  "a cell has both a line end and a comma, so a stray quote or ditto mark may have joined rows"

test "ditto marks that swallow a row are refused, in either file" with scenarios {
  with_tool(() => {
    repeats = "station,gravity,notes\nB,4098.4,windy\nA,4100.5,\"\nA,4108.5,\"\n"
    expect run_on_readings(repeats) == refusal(1, "readings.csv: line 3: {joined_rows}")

    header = "station,easting,northing,height,gravity,notes"
    write_file("both.csv", "{header}\nA,150,150,520,4100.5,\"\nB,250,150,530,4098.4,\"\n")
    expect run_command("both.csv both.csv grid.asc --density 2.67")
      == refusal(1, "both.csv: line 2: {joined_rows}")
  })
}

const notes_report: Str = embed "../../test/golden/notes.txt"

test "a note may have a comma, a line end or a quote" with scenarios {
  with_tool(() => {
    rows: List<Str> = [
      "station,gravity,notes",
      `A,4100.5,"wind, then rain"`,
      "B,4098.4,\"on the bridge\nbeside the rail\"",
      `A,4100.52,""""`,
    ]
    expect run_on_readings("{rows.join("\n")}\n") == CommandResult { stdout: notes_report }
  })
}
