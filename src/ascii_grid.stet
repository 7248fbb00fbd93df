// Reads an elevation grid in the Esri ASCII format, which GIS programs export as .asc files.
import parallel
import ./grid { CellSize, Coordinate, Grid, Side }
import ./heights { next_word, to_number }
import ./input { Invalid }

const header_keys: List<Text> = [
  "ncols", "nrows", "xllcorner", "xllcenter", "yllcorner", "yllcenter", "cellsize", "nodata_value",
]

const standard_gap_mark = -9999.0

// The header's values by their keys, and the offset of the first height.
data Header { values: Map<Text, Text>, end: Size }

// The heights are read on all cores, in pieces of about `piece_bytes`.
pub fn parse(file: [u8], piece_bytes: Size = 1 << 20) -> (Grid, List<F32>) {
  text = file.strip_prefix("\u{feff}") else file
  header = read_header(text)
  columns = header.side("ncols")
  rows = header.side("nrows")
  cell_size = CellSize.of(header.number("cellsize"))
    else fail Invalid("cellsize has to be from 0.01 to 100000, in meters and not in degrees")
  west = header.edge("xllcorner", "xllcenter", cell_size)
  south = header.edge("yllcorner", "yllcenter", cell_size)
  gap_mark = header.gap_mark()

  pieces = parallel.map(split(text, header.end, piece_bytes), ((from, to)) => {
    read_heights(text, from, to, gap_mark)
  })

  count = pieces.sum(piece => piece.size)
  if count != columns * rows {
    fail Invalid("expected {columns} x {rows} = {columns * rows} heights, but found {count}")
  }

  var cells = List<F32>()
  cells.reserve(count)
  for piece in take pieces { cells.extend(piece) }
  if cells.all(height => height.is_nan()) { fail Invalid("every cell is a gap") }

  (Grid { west, south, cell_size, columns, rows }, cells)
}

fn read_header(text: [u8]) -> Header {
  var values = Map<Text, Text>(), end: Size = 0
  loop {
    (word, after_key) = next_word(text, end)
    if word.is_empty() or to_number(word) is not none { return Header { values, end } }

    key = word.utf8_lossy().lower_ascii()
    if not header_keys.has(key) {
      fail input.at_line(line_at(text, after_key), "{input.quote(word)} isn't a grid's header key")
    }

    if values.has(key) {
      fail input.at_line(line_at(text, after_key), "{key} is given twice")
    }

    (value, after_value) = next_word(text, after_key)
    values[key] = value.utf8_lossy()
    end = after_value
  }
}

fn Header.number(self, key: Str) -> F64 {
  value = @values.get(key) else fail Invalid("the header has no {key}")
  to_number(value) else fail Invalid("{key} isn't a number")
}

fn Header.side(self, key: Str) -> Side {
  value = @values.get(key) else fail Invalid("the header has no {key}")
  Side.of(value.to_int() else 0) else fail Invalid("{key} has to be a whole number from 1 to 2^30")
}

// The header places either the corner of the southwest cell or its center.
fn Header.edge(self, corner_key: Str, center_key: Str, cell_size: CellSize) -> F64 {
  is_centered = @values.has(center_key)
  if is_centered and @values.has(corner_key) {
    fail Invalid("the header has both {corner_key} and {center_key}")
  }

  key = if is_centered { center_key } else { corner_key }
  position = Coordinate.of(@number(key)) else fail Invalid("{key} is beyond 100,000 km")
  if is_centered { position - cell_size / 2.0 } else { position }
}

fn Header.gap_mark(self) -> F64 {
  if @values.has("nodata_value") { @number("nodata_value") } else { standard_gap_mark }
}

// Cuts the text from `start` on into ranges that end between words.
fn split(text: [u8], start: Size, piece_bytes: Size) -> List<(Size, Size)> {
  var ranges = List<(Size, Size)>(), from = start
  while from < text.size {
    (_, to) = next_word(text, min(from + piece_bytes, text.size))
    ranges.push((from, to))
    from = to
  }

  ranges
}

fn read_heights(text: [u8], from: Size, to: Size, gap_mark: F64) -> List<F32> {
  var reader = heights.Reader(gap_mark)
  reader.read(text, from, to) catch bad {
    problem = "{bad.quoted} isn't a height within 12,000 m of sea level, or NODATA_value"
    fail input.at_line(line_at(text, bad.end), problem)
  }
}

fn line_at(text: [u8], offset: Size) -> Int { 1 + text[..offset].count(byte => byte == '\n') }
