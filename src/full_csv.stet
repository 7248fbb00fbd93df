// Reads a survey from any CSV, or says what's wrong with it. simple_csv.stet is quicker, but this
// reader has the last word.
import csv
import ./format { fixed }
import ./grid { Coordinate, Height, Place }
import ./input { Invalid }
import ./readings { Gravity, Readings }
import ./survey { Names, Station, Survey, reading_columns, station_columns }

// Where each station is, and its number by its name.
pub type Places { numbers: Map<Text, Size>, places: List<Place> }

pub fn parse_stations(text: Str) -> Places {
  var numbers = Map<Text, Size>(), places = List<Place>()
  each_row(text, station_columns, row => {
    name = station_name(row)
    if numbers.has(name) {
      fail input.at_line(row.line, "{input.quote(name)} is listed twice")
    }

    east = Coordinate.of(number(row, "easting"))
      else fail input.at_line(row.line, "the easting is beyond 100,000 km")
    north = Coordinate.of(number(row, "northing"))
      else fail input.at_line(row.line, "the northing is beyond 100,000 km")
    height = Height.of(number(row, "height"))
      else fail input.at_line(row.line, "the height is more than 12,000 m from sea level")
    numbers[name] = places.size
    places.push(Place { east, north, height })
  })

  if places.is_empty() { fail Invalid("there are no stations") }
  Places { numbers, places }
}

// Every station needs readings that agree, and every reading a station.
pub fn parse_readings(text: Str, places: Places) -> Survey {
  var taken = List.filled(places.places.size, Readings())
  each_row(text, reading_columns, row => {
    name = station_name(row)
    index = places.numbers.get(name)
      else fail input.at_line(row.line, "{input.quote(name)} isn't one of the stations")
    gravity = Gravity.of(number(row, "gravity"))
      else fail input.at_line(row.line, "the gravity is beyond 2,000,000 mGal")
    taken[index].add(gravity)
  })

  var names = Names(), stations = List<Station>()
  for name, index in places.numbers {
    reading = taken[index].mean() else fail why_no_mean(name, taken[index])
    names.push(name)
    stations.push(Station { place: places.places[index], reading })
  }

  Survey { names, stations }
}

fn why_no_mean(name: Str, taken: Readings) -> Invalid {
  if taken.count == 0 { return Invalid("{input.quote(name)} has no reading") }
  extremes = "{fixed(taken.lowest, 3)} and {fixed(taken.highest, 3)}"
  Invalid("{input.quote(name)} has readings of {extremes}, which are more than 1 mGal apart")
}

// A row's cells, and the header's name for each.
data Row { line: Size, names: [Text], cells: [Text] }

// The header has to name each of `columns` once, in any order and any case. Other columns are
// ignored. `csv.named_reader` won't do, since it holds those and empty rows to its rules too.
fn each_row(text: Str, columns: [Str], handle: fn(Row) fails Invalid) {
  {
    var reader = csv.reader(text, ',')
    names: List<Text> = if next_row(edit reader) {
      reader.row.map(name => name.trim().lower_ascii())
    } else {
      []
    }

    for column in columns {
      count = names.count(name => name == column)
      if count == 0 { fail Invalid("the header has no column named {column}") }
      if count > 1 {
        fail csv.ParseError { line: reader.line, kind: :duplicate_column }
      }
    }

    while next_row(edit reader) {
      if reader.row.size != names.size {
        fail csv.ParseError { line: reader.line, kind: :wrong_cell_count }
      }

      handle(Row { line: reader.line, names, cells: reader.row })
    }
  } catch csv.ParseError(e) {
    fail input.at_line(e.line, "{e.kind.message()}")
  }
}

// Moves to the next row that isn't empty, and refuses any on the way that has swallowed others. A
// spreadsheet saves an empty row as a line of commas.
fn next_row(edit reader: csv.Reader) -> Bool {
  while reader.next() {
    refuse_joined_rows(reader.row, reader.line)
    if not reader.row.all(each_cell => each_cell.is_blank()) { return true }
  }

  false
}

// Two stray quotes, such as ditto marks, make one cell of all the rows between them. That's valid
// CSV, so the only sign of it is a cell with both a line end and a comma.
fn refuse_joined_rows(cells: [Text], line: Size) {
  if cells.any(each_cell => each_cell.has('\n') and each_cell.has(',')) {
    fail input.at_line(
      line,
      "a cell has both a line end and a comma, so a stray quote or ditto mark may have joined rows",
    )
  }
}

fn cell(row: Row, column: Str) -> Text {
  index = row.names.find_where(name => name == column) else panic("each_row has checked the header")
  row.cells[index].trim()
}

fn station_name(row: Row) -> Text {
  name = cell(row, "station")
  if name.is_empty() { fail input.at_line(row.line, "the station has no name") }
  name
}

fn number(row: Row, column: Str) -> F64 {
  text = cell(row, column)
  text.to_float()
    else fail input.at_line(row.line, "the {column} {input.quote(text)} isn't a number")
}
