// Reads an elevation grid in the Esri ASCII format, which GIS programs export as .asc files. It's
// read in pieces, which don't depend on each other.
import cores
import io
import ./grid { CellSize, Coordinate, Grid, Raster, Side }
import ./heights { BadWord, GapMark, next_word, to_number, word_end }
import ./input { Invalid }
import ./lines { Lines, PieceLines }

part proofs/ascii_grid

const header_keys: List<Text> = [
  "ncols", "nrows", "xllcorner", "xllcenter", "yllcorner", "yllcenter", "cellsize", "nodata_value",
]

const standard_gap_mark = "-9999"

// A piece is read with this many bytes on each side, which nearly always finish its last word.
const overlap = 128

// What can't be read by its offsets, such as a pipe, is kept in memory.
pub type Source = file(io.File) | memory(List<u8>)

// The heights are from `start` up to `size`.
pub type GridFile {
  pub readonly ground: Grid,
  source: Source,
  gap_mark: GapMark,
  start: Size,
  size: Size,
  piece_bytes: Size,
}

// The header's values by their keys, and the offset of the first height.
data Header { values: Map<Text, Text>, end: Size }

// Reads the header. A piece should fit in a core's cache.
pub fn open(take source: Source, piece_bytes: Size = 1 << 18) -> GridFile {
  require piece_bytes > 0

  size = match source {
    :file(file) => file.size()
    :memory(bytes) => bytes.size
  }

  header = read_header(source, size)
  columns = header.side("ncols")
  rows = header.side("nrows")
  cell_size = header.number("cellsize")
  if not (0.01 <= cell_size <= 100_000.0) {
    fail Invalid("cellsize has to be from 0.01 to 100000, in meters and not in degrees")
  }

  west = header.edge("xllcorner", "xllcenter", cell_size)
  south = header.edge("yllcorner", "yllcenter", cell_size)
  ground = Grid { west, south, cell_size, columns, rows }
  opened = GridFile {
    ground,
    source,
    gap_mark: header.gap_mark(),
    start: header.end,
    size,
    piece_bytes,
  }

  // Nothing should be allocated for more heights than the file has room for.
  if columns * rows > size / 2 { opened.refuse() }
  opened
}

// Every read so far has agreed with `contents`.
spec fn Source.holds(self, contents: [u8]) -> Bool {
  match self {
    :file(file) => io.holds(file.name, contents)
    :memory(bytes) => bytes == contents
  }
}

// Reads the bytes from `from` up to `to` into the start of `buffer`.
fn Source.read(self, from: Size, to: Size, edit buffer: List<u8>) {
  require from <= to
  claim never uses files except [files.read]
  claim if succeeds { to - from <= buffer.size }
  claim every contents: List<u8> {
    if succeeds and @holds(contents) and to <= contents.size {
      buffer[..to - from] == contents[from..to]
    }
  }

  buffer.grow_to(to - from, 0)
  match self {
    :file(file) => if file.read_at(from, edit buffer[..to - from]) < to - from {
      fail file.error(:changed)
    }
    :memory(bytes) => buffer[..to - from].copy_from(bytes[from..to])
  }
}

fn read_header(source: Source, size: Size) -> Header {
  var buffer = List<u8>(), length = min(4096, size)
  loop {
    source.read(0, length, edit buffer)
    if parse_header(buffer, length == size) is some(header) { return header }
    length = min(2 * length, size)
  }
}

// It's none if the header may go on past `text`, which is only the file's start unless `is_whole`.
fn parse_header(text: [u8], is_whole: Bool) -> Header? {
  var values = Map<Text, Text>(), end: Size = if text.starts_with("\u{feff}") { 3 } else { 0 }
  loop {
    (word, after_key) = next_word(text, end)
    if after_key == text.size and not is_whole { return none }
    if word.is_empty() or to_number(word) is not none { return Header { values, end } }

    key = word.utf8_lossy().lower_ascii()
    if not header_keys.has(key) {
      fail input.at_line(line_at(text, after_key), "{input.quote(word)} isn't a grid's header key")
    }

    if values.has(key) {
      fail input.at_line(line_at(text, after_key), "{key} is given twice")
    }

    (value, after_value) = next_word(text, after_key)
    values[key] = value.utf8_lossy()
    end = after_value
  }
}

fn Header.number(self, key: Str) -> F64 {
  value = @values.get(key) else fail Invalid("the header has no {key}")
  to_number(value) else fail Invalid("{key} isn't a number")
}

fn Header.side(self, key: Str) -> Side {
  value = @values.get(key) else fail Invalid("the header has no {key}")
  Side.of(value.to_int() else 0) else fail Invalid("{key} has to be a whole number from 1 to 2^30")
}

// The header places either the corner of the southwest cell or its center.
fn Header.edge(self, corner_key: Str, center_key: Str, cell_size: CellSize) -> F64 {
  is_centered = @values.has(center_key)
  if is_centered and @values.has(corner_key) {
    fail Invalid("the header has both {corner_key} and {center_key}")
  }

  key = if is_centered { center_key } else { corner_key }
  position = Coordinate.of(@number(key)) else fail Invalid("{key} is beyond 100,000 km")
  if is_centered { position - cell_size / 2.0 } else { position }
}

fn Header.gap_mark(self) -> GapMark {
  word: Str = @values.get("nodata_value") else standard_gap_mark
  GapMark.parse(word) else fail Invalid("nodata_value isn't a number")
}

pub fn GridFile.piece_count(self) -> Size { (@size - @start).ceil_div(@piece_bytes) }

// What one core needs to read pieces.
pub type PieceReader { buffer: List<u8>, words: heights.Reader }

pub fn GridFile.reader(self) -> PieceReader {
  PieceReader { buffer: [], words: heights.Reader(@gap_mark) }
}

// How many heights a piece has, in all and by line.
pub data Counts { heights: Size, lines: PieceLines }

// The piece's heights are put at the start of `numbers`. A gap is a NaN.
pub fn GridFile.read_piece(
  self,
  number: Size,
  edit reader: PieceReader,
  edit numbers: List<F32>,
) -> Counts {
  claim before heights.Reader.read(_, text, from, to, _) {
    every contents: List<u8> {
      if @holds(contents) {
        from <= to <= text.size and text[from..to] == @piece_of(contents, number)
      }
    }
  }

  claim if succeeds {
    last heights.Reader.read returned count and count == result.heights
  }

  Loaded { first, size, start, end } = @load_piece(number, edit reader.buffer)
  found = reader.words.read(reader.buffer[..size], start, end, edit numbers) catch bad {
    fail BadWord { ..bad, end: first + bad.end }
  }

  Counts { heights: found, lines: lines.count(reader.buffer[start..end], @ground) }
}

// `size` bytes from the offset `first` on, among which the piece is from `start` up to `end`.
data Loaded { first: Size, size: Size, start: Size, end: Size }

fn GridFile.load_piece(self, number: Size, edit buffer: List<u8>) -> Loaded {
  require @start + number * @piece_bytes <= @size
  claim never uses files except [files.read]
  claim if succeeds { result.start <= result.end <= result.size <= buffer.size }
  claim every contents: List<u8> {
    if succeeds and @holds(contents) {
      buffer[result.start..result.end] == @piece_of(contents, number)
    }
  }

  from = @start + number * @piece_bytes
  (first, to) = (max(from - overlap, 0), min(from + @piece_bytes, @size))
  var last = min(to + overlap, @size)
  loop {
    @source.read(first, last, edit buffer)
    text = buffer[..last - first]
    (start, end) = (word_end(text, from - first), word_end(text, to - first))
    prove every contents: List<u8> {
      if @holds(contents) and (start >= to - first or end < text.size or last == @size) {
        start <= end and text[start..end] == @piece_of(contents, number)
      }
    } by {
      piece_is_found(self, contents, number, text, first, start, end)
    }

    // A long word may leave nothing to this piece.
    if start >= to - first or end < text.size or last == @size {
      return Loaded { first, size: text.size, start, end }
    }

    last = min(2 * last - to, @size)
  }
}

// So many pieces are read at a time, on all cores.
const batch_pieces = 32

// Keeps all of the heights, where a pass only keeps a strip.
pub fn GridFile.read_all(self) -> Raster {
  var all = List<F32>(), layout = Lines(@ground)
  total = @ground.columns * @ground.rows
  all.reserve_exact(total)
  for batch in List.filled_by(@piece_count(), number => number).chunks(batch_pieces) {
    pieces = cores.map(batch, number => {
      var reader = @reader(), numbers = List<F32>()
      counts = @read_piece(number, edit reader, edit numbers)
      (numbers, counts)
    }) catch BadWord(_) {
      @refuse()
    }

    for (numbers, counts) in pieces {
      all.extend(numbers[..counts.heights])
      layout.add(counts.lines)
    }
  }

  has_ground = all.any(height => not height.is_nan())
  if all.size != total or layout.fault(@ground) is not none or not has_ground { @refuse() }
  Raster { grid: @ground, heights: all }
}

// For a file that's known to be damaged. It reads the heights in order, to name the first fault.
pub fn GridFile.refuse(self) -> never {
  var reader = @reader(), numbers = List<F32>(), count = 0, has_ground = false
  var layout = Lines(@ground)
  for number in 0..@piece_count() {
    found = @read_piece(number, edit reader, edit numbers) catch BadWord(bad) {
      fail input.at_line(@line_of(bad.end), bad.problem)
    }

    count += found.heights
    layout.add(found.lines)
    has_ground = has_ground or numbers[..found.heights].any(height => not height.is_nan())
  }

  (columns, rows) = (@ground.columns, @ground.rows)
  if layout.fault(@ground) is some(misfit) {
    noun = if misfit.heights == 1 { "height" } else { "heights" }
    problem = "it has {misfit.heights} {noun}, but needs {columns} (ncols)"
    fail input.at_line(@line_of(@start) + misfit.lines_before, problem)
  }

  if count != columns * rows {
    fail Invalid("expected {columns} x {rows} = {columns * rows} heights, but found {count}")
  }

  if not has_ground { fail Invalid("every cell is a gap") }
  :file(file) = @source else panic("bytes in memory that were damaged still are")
  fail file.error(:changed)
}

fn GridFile.line_of(self, offset: Size) -> Int {
  var buffer = List<u8>(), line = 1
  for from in 0..offset by 1 << 16 {
    to = min(from + (1 << 16), offset)
    @source.read(from, to, edit buffer)
    line += line_at(buffer, to - from) - 1
  }

  line
}

fn line_at(text: [u8], offset: Size) -> Int { 1 + text[..offset].count(byte => byte == '\n') }

// The rest says what's claimed of the pieces. proofs/ascii_grid.stet has the reasons.

spec fn GridFile.holds(self, contents: [u8]) -> Bool {
  contents.size == @size and @source.holds(contents)
}

// The first blank from `at` on, or the end.
spec fn blank_from(contents: [u8], at: Int) -> Int {
  claim 0 <= result <= contents.size
  claim result == contents.size or (result >= at and heights.blanks.has(contents[result]))
  claim every i in max(at, 0)..result { not heights.blanks.has(contents[i]) }
  decreases contents.size - at

  if at >= contents.size { return contents.size }
  if at >= 0 and heights.blanks.has(contents[at]) { at } else { blank_from(contents, at + 1) }
}

// Where one piece ends and the next begins, which is never inside a word.
spec fn GridFile.cut(self, contents: [u8], number: Int) -> Int {
  blank_from(contents, @start + number * @piece_bytes)
}

spec fn GridFile.piece_of(self, contents: [u8], number: Int) -> [u8] {
  (start, end) = (@cut(contents, number), @cut(contents, number + 1))
  contents[start..max(start, end)]
}

// One after another, the pieces are all of the file from the header's last word on.
pub proof fn pieces_make_up_the_file(file: GridFile, contents: [u8]) {
  require contents.size == file.size, file.start <= file.size, file.piece_bytes > 0
  claim range_list(0, file.piece_count()).flat_map(number => file.piece_of(contents, number))
    == contents[blank_from(contents, file.start)..]

  pieces_join_up(file, contents, file.piece_count())
}
