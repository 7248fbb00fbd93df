// Reads a survey's stations and readings from CSV, and pairs them up.
import csv
import ./format { fixed }
import ./grid { Coordinate, Height, Place }
import ./input { Invalid }
import ./readings { Gravity, Readings }
import ./simple_csv { NotSimple }

// `reading` is the mean of the station's readings.
pub data Station { place: Place, reading: F64 }

// The stations' names, end to end.
pub type Names { letters: Text = "", ends: List<Size> = [] }

// The stations are in the order of their file.
pub data Survey { names: Names, stations: List<Station> }

// Where each station is, and its number by its name.
pub type Places { numbers: Map<Text, Size>, places: List<Place> }

const station_columns: List<Str> = ["station", "easting", "northing", "height"]
const reading_columns: List<Str> = ["station", "gravity"]

pub fn Names.at(self, index: Size) -> Str {
  @letters[(if index == 0 { 0 } else { @ends[index - 1] })..@ends[index]]
}

fn Names.push(edit self, name: Str) {
  @letters.add(name)
  @ends.push(@letters.size)
}

// Reads the two files on all cores. It's none if they have quotes or any fault, and then it's for
// `parse_stations` and `parse_readings` to read them, or to say what's wrong.
pub fn parse_simple(stations_text: Str, readings_text: Str) -> Survey? {
  {
    var whole = simple_stations(stations_text)
    add_simple_readings(edit whole, readings_text)
    whole
  } catch NotSimple(_) {
    none
  }
}

fn simple_stations(text: Str) -> Survey {
  empty = Survey { names: Names {}, stations: [] }
  pieces = simple_csv.fold_rows(text, station_columns, empty, (edit piece, cells) => {
    place = to_place(cells[1], cells[2], cells[3]) else fail NotSimple {}
    if cells[0].is_empty() { fail NotSimple {} }
    piece.names.push(cells[0])
    piece.stations.push(Station { place, reading: 0.0 })
  })

  count = pieces.sum(piece => piece.stations.size)
  var whole = empty
  whole.stations.reserve(count)
  whole.names.ends.reserve(count)
  for piece in take pieces {
    for end in piece.names.ends { whole.names.ends.push(whole.names.letters.size + end) }
    whole.names.letters.add(piece.names.letters)
    whole.stations.extend(piece.stations)
  }

  whole
}

fn to_place(east: Str, north: Str, height: Str) -> Place? {
  Place {
    east: try Coordinate.of(try east.to_float()),
    north: try Coordinate.of(try north.to_float()),
    height: try Height.of(try height.to_float()),
  }
}

fn add_simple_readings(edit whole: Survey, text: Str) {
  count = whole.stations.size
  if count == 0 { fail NotSimple {} }
  numbers = Numbers(whole.names)

  pieces = simple_csv.fold_rows(
    text,
    reading_columns,
    List<(u32, Gravity)>(),
    (edit piece, cells) => {
      index = numbers.find(whole.names, cells[0]) else fail NotSimple {}
      gravity = Gravity.of(cells[1].to_float() else fail NotSimple {}) else fail NotSimple {}
      piece.push((index, gravity))
    },
  )

  var taken = List.filled(count, Readings())
  for piece in pieces {
    for (index, gravity) in piece { taken[Int(index)].add(gravity) }
  }

  for i, edit station in whole.stations { station.reading = taken[i].mean() else fail NotSimple {} }
}

// A hash table of the stations' numbers, plus one. It's a fraction of the size of a Map, and
// several times as quick to fill. It gives up on names that collide too often.
type Numbers { slots: List<u32> }

const most_probes = 64

fn Numbers.new(names: Names) -> Numbers {
  var numbers = Numbers { slots: List.filled(2 << names.ends.size.bit_width(), 0) }
  for i in 0..names.ends.size {
    slot = numbers.slot_for(names, names.at(i)) else fail NotSimple {}
    if numbers.slots[slot] != 0 { fail NotSimple {} }
    numbers.slots[slot] = u32.of(i + 1) else fail NotSimple {}
  }

  numbers
}

fn Numbers.find(self, names: Names, name: Str) -> u32? {
  entry = @slots[try @slot_for(names, name)]
  if entry == 0 { none } else { entry - 1 }
}

// The slot that has the name, or else the empty one where it belongs.
inline fn Numbers.slot_for(self, names: Names, name: Str) -> Size? {
  var hash: u64 = 0
  for byte in name.bytes { hash = (hash ^ u64(byte)) *% 0x9e37_79b9_7f4a_7c15 }
  start = Int(hash.mul_high(u64(@slots.size)))
  for probe in 0..most_probes {
    slot = (start + probe) & (@slots.size - 1)
    if @slots[slot] == 0 or names.at(Int(@slots[slot]) - 1) == name { return slot }
  }

  none
}

pub fn parse_stations(text: Str) -> Places {
  var numbers = Map<Text, Size>(), places = List<Place>()
  each_row(text, station_columns, row => {
    name = station_name(row)
    if numbers.has(name) {
      fail input.at_line(row.line, "{input.quote(name)} is listed twice")
    }

    east = Coordinate.of(number(row, "easting"))
      else fail input.at_line(row.line, "the easting is beyond 100,000 km")
    north = Coordinate.of(number(row, "northing"))
      else fail input.at_line(row.line, "the northing is beyond 100,000 km")
    height = Height.of(number(row, "height"))
      else fail input.at_line(row.line, "the height is more than 12,000 m from sea level")
    numbers[name] = places.size
    places.push(Place { east, north, height })
  })

  if places.is_empty() { fail Invalid("there are no stations") }
  Places { numbers, places }
}

// Every station needs readings that agree, and every reading a station.
pub fn parse_readings(text: Str, places: Places) -> Survey {
  var taken = List.filled(places.places.size, Readings())
  each_row(text, reading_columns, row => {
    name = station_name(row)
    index = places.numbers.get(name)
      else fail input.at_line(row.line, "{input.quote(name)} isn't one of the stations")
    gravity = Gravity.of(number(row, "gravity"))
      else fail input.at_line(row.line, "the gravity is beyond 2,000,000 mGal")
    taken[index].add(gravity)
  })

  var names = Names {}, stations = List<Station>()
  for name, index in places.numbers {
    reading = taken[index].mean() else fail why_no_mean(name, taken[index])
    names.push(name)
    stations.push(Station { place: places.places[index], reading })
  }

  Survey { names, stations }
}

fn why_no_mean(name: Str, taken: Readings) -> Invalid {
  if taken.count == 0 { return Invalid("{input.quote(name)} has no reading") }
  extremes = "{fixed(taken.lowest, 3)} and {fixed(taken.highest, 3)}"
  Invalid("{input.quote(name)} has readings of {extremes}, which are more than 1 mGal apart")
}

// A row's cells, and the header's name for each.
data Row { line: Size, names: [Text], cells: [Text] }

// The header has to name each of `columns` once, in any order and any case. Other columns are
// ignored. `csv.named_reader` won't do, since it holds those and empty rows to its rules too.
fn each_row(text: Str, columns: [Str], handle: fn(Row) fails Invalid) {
  {
    var reader = csv.reader(text, ',')
    names: List<Text> = if next_row(edit reader) {
      reader.row.map(name => name.trim().lower_ascii())
    } else {
      []
    }

    for column in columns {
      count = names.count(name => name == column)
      if count == 0 { fail Invalid("the header has no column named {column}") }
      if count > 1 {
        fail csv.ParseError { line: reader.line, kind: :duplicate_column }
      }
    }

    while next_row(edit reader) {
      if reader.row.size != names.size {
        fail csv.ParseError { line: reader.line, kind: :wrong_cell_count }
      }

      handle(Row { line: reader.line, names, cells: reader.row })
    }
  } catch csv.ParseError(e) {
    fail input.at_line(e.line, "{e.kind.message()}")
  }
}

// Skips empty rows, which a spreadsheet saves as lines of commas.
fn next_row(edit reader: csv.Reader) -> Bool {
  while reader.next() {
    // Two stray quotes make one cell of all that's between them, and that's valid CSV.
    if reader.row.any(each_cell => each_cell.has('\n') and each_cell.has(',')) {
      fail input.at_line(
        reader.line,
        "a cell has both a line end and a comma, so a stray quote or ditto mark may have joined rows",
      )
    }

    if not reader.row.all(each_cell => each_cell.is_blank()) { return true }
  }

  false
}

fn cell(row: Row, column: Str) -> Text {
  index = row.names.find_where(name => name == column) else panic("each_row has checked the header")
  row.cells[index].trim()
}

fn station_name(row: Row) -> Text {
  name = cell(row, "station")
  if name.is_empty() { fail input.at_line(row.line, "the station has no name") }
  name
}

fn number(row: Row, column: Str) -> F64 {
  text = cell(row, column)
  text.to_float()
    else fail input.at_line(row.line, "the {column} {input.quote(text)} isn't a number")
}
