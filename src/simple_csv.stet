// Reads a survey on all cores, if its CSV has no quotes. It never says what's wrong with a file,
// and only gives up, so that full_csv.stet has the last word.
import csv
import parallel
import ./grid { Coordinate, Height, Place }
import ./name_table
import ./readings { Gravity, Readings }
import ./survey { Names, Station, Survey, reading_columns, station_columns }

const piece_bytes = 1 << 16
const most_columns = 4

data NotSimple {}

// It's none if the files have quotes or any fault.
pub fn parse(stations_text: Str, readings_text: Str) -> Survey? {
  {
    var whole = parse_stations(stations_text)
    add_readings(edit whole, readings_text)
    whole
  } catch NotSimple(_) {
    none
  }
}

fn parse_stations(text: Str) -> Survey {
  empty = Survey { names: Names(), stations: [] }
  pieces = fold_rows(text, station_columns, empty, (edit piece, cells) => {
    place = to_place(cells[1], cells[2], cells[3]) else fail NotSimple {}
    if cells[0].is_empty() { fail NotSimple {} }
    piece.names.push(cells[0])
    piece.stations.push(Station { place, reading: 0.0 })
  })

  survey.join(pieces)
}

fn to_place(east: Str, north: Str, height: Str) -> Place? {
  Place {
    east: try Coordinate.of(try east.to_float()),
    north: try Coordinate.of(try north.to_float()),
    height: try Height.of(try height.to_float()),
  }
}

fn add_readings(edit whole: Survey, text: Str) {
  count = whole.stations.size
  if count == 0 { fail NotSimple {} }
  numbers = name_table.build(whole.names) else fail NotSimple {}

  pieces = fold_rows(text, reading_columns, List<(u32, Gravity)>(), (edit piece, cells) => {
    index = numbers.find(whole.names, cells[0]) else fail NotSimple {}
    gravity = Gravity.of(cells[1].to_float() else fail NotSimple {}) else fail NotSimple {}
    piece.push((index, gravity))
  })

  var taken = List.filled(count, Readings())
  for piece in pieces {
    for (index, gravity) in piece { taken[Int(index)].add(gravity) }
  }

  for i, edit station in whole.stations { station.reading = taken[i].mean() else fail NotSimple {} }
}

// Passes `add` each row's cells in `columns`, without their spaces. Each piece of the text is added
// to its own copy of `empty`, and those are returned in order, unless `add` gives up on a row.
inline fn fold_rows<T: Owned + Copy>(
  text: Str,
  columns: [Str],
  empty: T,
  add: pure fn(edit T, [Str; most_columns]) fails NotSimple,
) -> List<T> {
  require columns.size <= most_columns

  // The last line's CR would be taken for half of a line's end.
  if text.ends_with("\r") { fail NotSimple {} }

  (header, some(body)) = text.cut('\n') else fail NotSimple {}
  slots = find_columns(header, columns) else fail NotSimple {}
  parallel.map(split(body), piece => {
    if piece.has('"') { fail NotSimple {} }
    var results = empty, cells: [Str; most_columns] = [""; most_columns]
    for line in piece.split('\n') {
      row = line.trim_suffix("\r")
      if row.is_empty() { continue }
      var count = 0
      for cell in row.split(',') {
        slot = slots.get(count) else fail NotSimple {}
        if slot is some(index) { cells[index] = cell.trim() }
        count += 1
      }

      if count != slots.size or row.has('\r') { fail NotSimple {} }
      add(edit results, cells)
    }

    results
  })
}

// For each of the header's names, its place among `columns`.
fn find_columns(header: Str, columns: [Str]) -> List<Int?>? {
  if header.has('"') or header.trim_suffix("\r").has('\r') { return none }
  var reader = csv.named_reader(header.trim_suffix("\r"), ',') catch _ { return none }
  reader.rename_columns(name => name.trim().lower_ascii()) catch _ { return none }
  if not columns.all(column => reader.names.any(name => name == column)) { return none }
  reader.names.map(name => columns.find_where(column => column == name))
}

// Cuts the text into pieces of whole lines.
fn split(text: Str) -> List<Str> {
  var pieces = List<Str>(), from: Size = 0
  while from < text.size {
    least = min(from + piece_bytes, text.size)
    to = least + text.bytes[least..].find_or_end('\n')
    pieces.push(text[from..to])
    from = to
  }

  pieces
}
