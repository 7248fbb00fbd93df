// These tests read each survey with both CSV readers.
import random
import ./full_csv
import ./simple_csv

const header = "station,easting,northing,height\n"
const two = "{header}B,10,20,30\nA,1.5,-2,3e2\n"

// Whatever the simple reader accepts, the full one has to read in the same way.
fn parse(stations: Str, readings: Str) -> List<(Text, Station)> {
  simple = simple_csv.parse(stations, readings)
  full = full_csv.parse_readings(readings, full_csv.parse_stations(stations)) catch e {
    expect simple is none
    fail e
  }

  if simple is some(same) { expect same == full }
  List.filled_by(full.stations.size, i => (copy full.names.at(i), full.stations[i]))
}

fn refusal(stations: Str, readings: Str = "station,gravity\nA,1\nB,2") -> Text {
  _ = parse(stations, readings) catch e { return e.message }
  "accepted"
}

test "stations keep their order, and repeated readings are averaged" {
  expect parse(two, "station,gravity\nA,5\nB,979000.25\nA,6\n") == [
    ("B", Station { place: Place { east: 10.0, north: 20.0, height: 30.0 }, reading: 979000.25 }),
    ("A", Station { place: Place { east: 1.5, north: -2.0, height: 300.0 }, reading: 5.5 }),
  ]
}

test "a spreadsheet's file is read as it is" {
  stations =
    "\u{feff}Height, Station ,Note,Easting,Northing\r\n3,\"Mill, east\",windy, 1 ,2\r\n,,,,\r\n"
  expect parse(stations, "time,GRAVITY,station\n9:30,4,\"Mill, east\"") == [
    ("Mill, east", Station { place: Place { east: 1.0, north: 2.0, height: 3.0 }, reading: 4.0 }),
  ]
}

test "other columns are ignored, even if they share a name" {
  expect refusal(two, "station,gravity,note,Note\nA,1,,\nB,2,windy,wet") == "accepted"
}

test "an empty row is ignored, however many cells it has and wherever it is" {
  expect refusal(each("{two} \n", "{two},\n", ",,,\n{two}")) == "accepted"
}

// Puts other columns and empty rows anywhere in a file.
fn cluttered(text: Str, edit rng: random.Rng) -> Text {
  words: List<Str> = ["", " ", "note", "Note", "7", `"a,b"`, "\"a\nb\""]
  empty_rows: List<Str> = ["", " ", "\t", ",", " , ,", ",,,", ",,,,,,,,,", "\"\""]
  var rows = text.lines().map(line => line.split(',').list())
  for _ in 0..rng.below(4) {
    at = rng.below(rows[0].size + 1)
    for edit row in rows { row.insert(at, words[rng.below(words.size)]) }
  }

  for _ in 0..rng.below(3) {
    rows.insert(rng.below(rows.size + 1), [empty_rows[rng.below(empty_rows.size)]])
  }

  rows.map(row => row.join(",")).join(if rng.below(2) == 0 { "\n" } else { "\r\n" })
}

test "no other columns or empty rows change a survey" (seed: u32) {
  var rng = random.new(seed)
  readings = "station,gravity\nA,5\nB,979000.25\nA,6\n"
  expect parse(cluttered(two, edit rng), cluttered(readings, edit rng)) == parse(two, readings)
}

// It serves as both files.
const combined: List<Str> = [
  "station,easting,northing,height,gravity", "A,1,2,3,4", "B,5,6,7,8", "C,9,10,11,12",
  "D,13,14,15,16",
]

// Puts one or two columns of these notes anywhere in `combined`.
fn annotated(notes: [Str], edit rng: random.Rng) -> List<List<Text>> {
  var rows: List<List<Text>> = combined.map(line => line.split(',').map(word => copy word))
  for _ in 0..=rng.below(2) {
    at = rng.below(rows[0].size + 1)
    for edit row in rows { row.insert(at, notes[rng.below(notes.size)]) }
  }

  rows
}

test "no stray quotes lose a row from a file that's accepted" (seed: u32) {
  var rng = random.new(seed)
  clean = combined.join("\n")
  for _ in 0..20 {
    rows = annotated(["", "", "", "windy", `"`, `"`, `"nail`, `5"`], edit rng)
    text = rows.map(row => row.join(",")).join(["\n", "\r\n"][rng.below(2)])
    if refusal(text, text) == "accepted" { expect parse(text, text) == parse(clean, clean) }
  }
}

test "a file is refused just if one cell has a line end and a comma, at the line of its row" (
  seed: u32,
) {
  var rng = random.new(seed), rows = annotated(["", `"a,b"`, "\"a\nb\"", `""""`], edit rng)
  parts: List<Str> = ["x", ",", ",", "\n", "\r\n", "\r", `""`]
  added = List.filled_by(rng.below(5), _ => parts[rng.below(parts.size)]).join("")
  is_joined = added.contains(",") and added.contains("\n")

  // A cell that's refused may be in any column, even one beyond the header's.
  at = rng.below(rows.size)
  if is_joined {
    column = rng.below(rows[at].size + 1)
    rows[at].grow_to(column + 1, "")
    rows[at][column] = "\"{added}\""
  } else {
    for i, edit row in rows {
      row.push(if i == at { "\"{added}\"" } else { "" })
    }
  }

  lines = rows.map(row => row.join(",") + ["\n", "\r\n", "\n\n,,\n"][rng.below(3)])
  line = 1 + lines[..at].join("").count("\n")
  (text, clean) = (lines.join(""), combined.join("\n"))
  for found in [refusal(text, clean), refusal(clean, text)] {
    expect if is_joined {
      found.starts_with("line {line}: a cell has both a line end and a comma")
    } else {
      found == "accepted"
    }
  }
}

test "a column that's used can't be repeated, and a row that isn't empty has to fit the header" {
  expect refusal(two, "station,gravity,Gravity\nA,1,1\nB,2,2")
    == "line 1: two columns have the same name"
  expect refusal("{two}{each("C", "C,0,0", "C,0,0,0,", "C,0,0,1,5")}")
    == "line 4: a row has a different number of cells than the header"
}

test "damaged stations are refused" {
  expect refusal("") == "the header has no column named station"
  expect refusal("station,x,y,height\n") == "the header has no column named easting"
  expect refusal(header) == "there are no stations"
  expect refusal("{two}A,0,0,0") == `line 4: "A" is listed twice`
  expect refusal("{header} ,0,0,0") == "line 2: the station has no name"
  expect refusal("{header}A,0,nan,0") == `line 2: the northing "nan" isn't a number`
  expect refusal("{header}A,0,0,") == `line 2: the height "" isn't a number`
  expect refusal("{header}A,2e8,0,0") == "line 2: the easting is beyond 100,000 km"
  expect refusal("{header}A,0,-2e8,0") == "line 2: the northing is beyond 100,000 km"
  expect refusal("{header}A,0,0,12001") == "line 2: the height is more than 12,000 m from sea level"
  expect refusal("{header}B,0,0,0\nA,0,0,0\r") == "line 3: a CR isn't followed by an LF"
  expect refusal("{two}C,0,0").starts_with("line 4: ")
}

test "readings that don't fit the stations are refused" {
  expect refusal(two, "station,gravity\nA,1\nC,2") == `line 3: "C" isn't one of the stations`
  expect refusal(two, "station,gravity\nA,1") == `"B" has no reading`
  expect refusal(two, "station,gravity\nA,9.8e8") == "line 2: the gravity is beyond 2,000,000 mGal"
}

const billion = 1_000_000_000

// Writes a number of billionths, rounded to `places` decimals.
fn decimal(billionths: Int, places: Int) -> Text {
  (step, scale) = (10.pow(9 - places), 10.pow(places))
  units = (billionths.abs() + step / 2) / step
  sign = if billionths < 0 and units > 0 { "-" } else { "" }
  "{sign}{units / scale}.{(units % scale).zero_pad(places)}"
}

test "readings are averaged only if they're within 1 mGal, in any order and at any size" (
  seed: u32,
) {
  var rng = random.new(seed)
  for _ in 0..10 {
    size = [2_000, 5_000_000, 1_999_000_000][rng.below(3)]
    lowest = (rng.below(2 * size) - size) * 1_000_000 + rng.below(1000)
    spread = [0, 30_000_000, billion, billion + 1000, billion + 1001, 9 * billion][rng.below(6)]
    var values: List<Int> = [lowest, lowest + spread]
    for _ in 0..rng.below(4) { values.push(lowest + rng.below(spread + 1)) }

    // The other station's reading is far from these.
    var rows = values.map(value => "A,{decimal(value, 9)}")
    rows.push("B,{decimal(lowest - 50 * billion, 9)}")
    rng.shuffle(edit rows)
    readings = "station,gravity\n{rows.join("\n")}"

    if spread <= billion + 1000 {
      mean = F64(values.sum()) / F64(values.size * billion)
      expect (parse(two, readings)[1].1.reading - mean).abs() < 1e-8
    } else {
      (low, high) = (decimal(lowest, 3), decimal(lowest + spread, 3))
      expect refusal(two, readings)
        == "\"A\" has readings of {low} and {high}, which are more than 1 mGal apart"
    }
  }
}

test "the simple reader takes a file without quotes, however long" {
  var stations = "\u{feff}Height, Station ,Note,Easting,Northing\r\n"
  var readings = "gravity,station\n"
  for i in 0..700 {
    stations.add("{i}, é{i} ,{"x".repeat(100)},1,2\r\n\r\n")
    readings.add("{i},é{i}\n{699 - i}.1,é{699 - i}\n")
  }

  expect simple_csv.parse(stations, readings) is not none
  expect parse(stations, readings).size == 700
}

test "the two readers agree on files with a few changes" (seed: u32) {
  var rng = random.new(seed)
  changes: List<Str> = [
    "",
    ",",
    "\n",
    "\r",
    "\r\n",
    "\"",
    " ",
    "\t",
    "A",
    "B",
    "9",
    "e9",
    "\u{feff}",
    ",,,\n",
  ]
  for _ in 0..20 {
    var files: List<Text> = [two, "station,gravity\nA,5\nB,979000.25\nA,6\n"]
    for edit file in files {
      at = rng.below(file.size)
      if rng.below(2) == 0 {
        file.replace_range(at, at + rng.below(2), changes[rng.below(changes.size)])
      }
    }

    _ = refusal(files[0], files[1])
  }
}
