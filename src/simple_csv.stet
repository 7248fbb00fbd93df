// Reads CSV that has no quotes on all cores. It never says what's wrong with a file, and only gives
// up, so that the full reader has the last word.
import csv
import parallel

const piece_bytes = 1 << 16
const most_columns = 4

pub data NotSimple {}

// Passes `add` each row's cells in `columns`, without their spaces. Each piece of the text is added
// to its own copy of `empty`, and those are returned in order, unless `add` gives up on a row.
pub inline fn fold_rows<T: Owned + Copy>(
  text: Str,
  columns: [Str],
  empty: T,
  add: pure fn(edit T, [Str; most_columns]) fails NotSimple,
) -> List<T> {
  require columns.size <= most_columns

  // The last line's CR would be taken for half of a line's end.
  if text.ends_with("\r") { fail NotSimple {} }

  (header, some(body)) = text.cut('\n') else fail NotSimple {}
  slots = find_columns(header, columns) else fail NotSimple {}
  parallel.map(split(body), piece => {
    if piece.has('"') { fail NotSimple {} }
    var results = empty, cells: [Str; most_columns] = [""; most_columns]
    for line in piece.split('\n') {
      row = line.trim_suffix("\r")
      if row.is_empty() { continue }
      var count = 0
      for cell in row.split(',') {
        slot = slots.get(count) else fail NotSimple {}
        if slot is some(index) { cells[index] = cell.trim() }
        count += 1
      }

      if count != slots.size or row.has('\r') { fail NotSimple {} }
      add(edit results, cells)
    }

    results
  })
}

// For each of the header's names, its place among `columns`.
fn find_columns(header: Str, columns: [Str]) -> List<Int?>? {
  if header.has('"') or header.trim_suffix("\r").has('\r') { return none }
  var reader = csv.named_reader(header.trim_suffix("\r"), ',') catch _ { return none }
  reader.rename_columns(name => name.trim().lower_ascii()) catch _ { return none }
  if not columns.all(column => reader.names.any(name => name == column)) { return none }
  reader.names.map(name => columns.find_where(column => column == name))
}

// Cuts the text into pieces of whole lines.
fn split(text: Str) -> List<Str> {
  var pieces = List<Str>(), from: Size = 0
  while from < text.size {
    least = min(from + piece_bytes, text.size)
    to = least + text.bytes[least..].find_or_end('\n')
    pieces.push(text[from..to])
    from = to
  }

  pieces
}
