// Reads a survey's stations and readings from CSV, and pairs them up.
import csv
import ./grid { Coordinate, Height, Place }
import ./input { Invalid }

// In mGal. The Earth's whole gravity is under 1,000,000, so absolute and relative readings both
// fit.
pub type Gravity = F64 where -2e6 <= it <= 2e6

// `reading` is the mean of the station's readings.
pub data Station { name: Text, place: Place, reading: F64 }

// Where each station is, in the order of the file.
pub type Places = Map<Text, Place>

pub fn parse_stations(text: Str) -> Places {
  var places = Places()
  each_row(text, ["station", "easting", "northing", "height"], row => {
    name = station_name(row)
    if places.has(name) {
      fail input.at_line(row.line, "{input.quote(name)} is listed twice")
    }

    east = Coordinate.of(number(row, "easting"))
      else fail input.at_line(row.line, "the easting is beyond 100,000 km")
    north = Coordinate.of(number(row, "northing"))
      else fail input.at_line(row.line, "the northing is beyond 100,000 km")
    height = Height.of(number(row, "height"))
      else fail input.at_line(row.line, "the height is more than 12,000 m from sea level")
    places[name] = Place { east, north, height }
  })

  if places.is_empty() { fail Invalid("there are no stations") }
  places
}

// Every station needs a reading, and every reading a station.
pub fn parse_readings(text: Str, places: Places) -> List<Station> {
  var readings = Map<Text, List<F64>>()
  each_row(text, ["station", "gravity"], row => {
    name = station_name(row)
    if not places.has(name) {
      fail input.at_line(row.line, "{input.quote(name)} isn't one of the stations")
    }

    gravity = Gravity.of(number(row, "gravity"))
      else fail input.at_line(row.line, "the gravity is beyond 2,000,000 mGal")
    readings.get_or_insert(name, []).push(gravity)
  })

  var stations = List<Station>()
  for name, place in places {
    own = readings.get(name) else fail Invalid("{input.quote(name)} has no reading")
    stations.push(Station { name, place, reading: own.sum() / F64(own.size) })
  }

  stations
}

// The header has to name `columns`, in any order and any case. Other columns are ignored.
fn each_row(text: Str, columns: [Str], handle: fn(csv.Reader) fails Invalid) {
  {
    var reader = csv.named_reader(text, ',')
    reader.rename_columns(name => name.trim().lower_ascii())
    for column in columns {
      if not reader.names.any(name => name == column) {
        fail Invalid("the header has no column named {column}")
      }
    }

    // A spreadsheet saves an empty row as a line of commas.
    while reader.next() {
      if not reader.row.all(each_cell => each_cell.is_blank()) { handle(reader) }
    }
  } catch csv.ParseError(e) {
    fail input.at_line(e.line, "{e.kind.message()}")
  }
}

fn cell(row: csv.Reader, column: Str) -> Text {
  (row.get(column) else panic("each_row has checked the header")).trim()
}

fn station_name(row: csv.Reader) -> Text {
  name = cell(row, "station")
  if name.is_empty() { fail input.at_line(row.line, "the station has no name") }
  name
}

fn number(row: csv.Reader, column: Str) -> F64 {
  text = cell(row, column)
  text.to_float()
    else fail input.at_line(row.line, "the {column} {input.quote(text)} isn't a number")
}
