import random
import ./grid { Place }
import ./scan
import ./terrain

const header = "ncols 3\nnrows 2\nxllcorner 100\nyllcorner 200\ncellsize 10\n"

data Parsed { grid: Grid, heights: List<F32> }

fn parsed(text: Str, piece_bytes: Size = 1 << 18) -> Parsed {
  file = open(:memory(copy text.bytes), piece_bytes)
  var reader = file.reader(), cells = List<F32>(), numbers = List<F32>()
  for number in 0..file.piece_count() {
    counts = file.read_piece(number, edit reader, edit numbers)
    cells.extend(numbers[..counts.heights])
  }

  Parsed { grid: file.ground, heights: cells }
}

fn Parsed.height_at(self, column: Int, row: Int) -> F32? {
  if column >= @grid.columns { return none }
  height = @heights[row * @grid.columns + column]
  if height.is_nan() { none } else { height }
}

// A grid that's read whole has to get the same answer as one that's read in a pass.
fn refusal(text: Str, piece_bytes: Size = 5) -> Text {
  in_pass = answer(text, piece_bytes, file => {
    _ = terrain.sum(file.ground, [], plan => scan.all_areas(file, plan))
  })

  expect answer(text, piece_bytes, file => { _ = file.read_all() }) == in_pass
  in_pass
}

fn answer(text: Str, piece_bytes: Size, use: fn(GridFile) fails Invalid | io.Error) -> Text {
  use(open(:memory(copy text.bytes), piece_bytes)) catch Invalid(e) { return e.message }
  "accepted"
}

test "the first row is the northernmost" {
  ground = parsed("{header}NODATA_value -1\n1 2 3\n4 -1 6.5\n")
  expect (ground.grid.west, ground.grid.east(), ground.grid.south, ground.grid.north())
    == (100.0, 130.0, 200.0, 220.0)
  expect ground.height_at(0, 0) == 1.0
  expect ground.height_at(2, 1) == 6.5
  expect ground.height_at(1, 1) is none
  expect ground.height_at(3, 0) is none

  view = ground.grid.viewpoint(Place { east: 125.0, north: 202.0, height: 7.0 })
  expect (view.x, view.y) == (2.5, 1.8)
}

test "a header may have capitals, centers, CR LF and a byte-order mark" {
  ground =
    parsed("\u{feff}NCOLS 1\r\nNROWS 1\r\nXLLCENTER 5\r\nYLLCENTER 25\r\nCELLSIZE 10\r\n7\r\n")
  expect (ground.grid.west, ground.grid.south) == (0.0, 20.0)
}

test "each usual mark for a gap is understood" {
  mark = each("-32768", "nan", "-inf", "-3.4028234663852886e+38", "-1.7976931348623157e+308", "0")
  ground = parsed("{header}nodata_value {mark}\n{mark} 2 3 4 5 6")
  expect ground.height_at(0, 0) is none
  expect ground.height_at(1, 0) == 2.0
  expect parsed("{header}-9999 2 3 4 5 6").height_at(0, 0) is none
}

test "the heights are the same wherever the pieces are cut" {
  ground = parsed("{header}1.25  -20\n300 \n\n 4e3\t5 6  ", each(1..30))
  expect ground.heights == [1.25, -20.0, 300.0, 4000.0, 5.0, 6.0]
}

test "a grid that's read whole has its heights in order, however many pieces it takes" {
  words = List.filled_by(60, i => if i == 7 { "-9999" } else { "{i}" })
  text = "ncols 12 nrows 5 xllcorner 0 yllcorner 0 cellsize 10 {words.join(" ")}"
  whole = open(:memory(copy text.bytes), each(1, 2, 5, 1000)).read_all()
  for i in 0..60 {
    expect if i == 7 { whole.at(7, 0).is_nan() } else { whole.at(i % 12, i / 12) == F32(i) }
  }

  expect [(-1, 1), (12, 1), (1, -1), (1, 5)].all(((column, row)) => whole.at(column, row).is_nan())
}

test "a header or a word may be longer than what's first read for it" {
  (blanks, zeros) = (" ".repeat(each(4030..4050)), "0".repeat(700))
  ground = parsed("{blanks}{header}1 {zeros}2.5 3 4 5 {zeros}6", 100)
  expect ground.heights == [1.0, 2.5, 3.0, 4.0, 5.0, 6.0]
}

test "damaged heights are refused" {
  expect refusal("{header}1 2 3 4 5") == "expected 3 x 2 = 6 heights, but found 5"
  expect refusal("{header}1 2 3 4 5 6 7") == "expected 3 x 2 = 6 heights, but found 7"
  expect refusal("{header}1 2 3\n4 5 6\n7 8 9") == "expected 3 x 2 = 6 heights, but found 9"
  expect refusal("{header}1 2 3\n4 5") == "line 7: it has 2 heights, but needs 3 (ncols)"
  expect refusal("{header}1 2 3\n4 5 6 7") == "line 7: it has 4 heights, but needs 3 (ncols)"
  expect refusal("{header}nodata_value 1\n1 1 1 1 1 1") == "every cell is a gap"

  word = each("x", "1,5", "32767", "nan", "inf")
  expect refusal("{header}1 2 3\n4 {word} 6")
    == "line 7: \"{word}\" isn't a height within 12,000 m of sea level, or NODATA_value"
}

test "a mark that isn't the grid's is refused, with or without a NODATA_value" {
  (declared, word) = each(
    ("", "-32768"),
    ("", "-9999.5"),
    ("", "-inf"),
    ("nodata_value nan", "-9999"),
    ("nodata_value -9999", "-3.4028234663852886e+38"),
  )
  expect refusal("{header}{declared}\n1 2 3\n4 {word} 6")
    == "line 8: \"{word}\" is at or below -9,999 m, so it may be a gap that NODATA_value doesn't declare"
}

// Writes one of the numbers that round to `float`.
fn spelling(float: F32, edit rng: random.Rng) -> Text {
  inward = F64(float.nextafter(if float == 0.0 { 1.0 } else { 0.0 })) - F64(float)
  match rng.below(5) {
    0 => "{F64(float)}"
    1 => "{F64(float) + inward * (rng.float() - 0.5) * 0.99}"
    // This is so close to a tie that a 64-bit float can't tell it from one.
    2 if float.abs() > 1e-9 => "{(F64(float) + inward / 2.0).to_fixed(60)}1"
    else => "{float}"
  }
}

const usual_marks: List<F32> = [-9999.0, -999.9, -9999.9, -32768.0, 0.0, 1e8, -3.4028235e38]

fn any_mark(edit rng: random.Rng) -> F32 {
  match rng.below(3) {
    0 => usual_marks[rng.below(usual_marks.size)]
    1 => F32(rng.below(3_000_000) - 1_500_000) / 100.0
    else => F32.from_bits(u32(rng.below(0x7f80_0000) + (rng.below(2) << 31)))
  }
}

test "a cell is a gap just if it's the mark as a 32-bit float, however either is spelled" (
  seed: u32,
) {
  var rng = random.new(seed)
  mark = any_mark(edit rng)
  is_implied = mark == -9999.0 and rng.below(2) == 0
  declared = if is_implied { "" } else { "nodata_value {spelling(mark, edit rng)}" }
  top = "ncols 200 nrows 1 xllcorner 0 yllcorner 0 cellsize 10 {declared}\n"
  ground = if mark == 7.0 { "8" } else { "7" }

  // The word is in a run of its own shape, or among shorter words, so that each reader meets it.
  for float in [mark, mark.nextafter(F32.max_value()), mark.nextafter(-F32.max_value())] {
    word = spelling(float, edit rng)
    is_run = rng.below(2) == 0
    words = List.filled_by(200, i => if i > 0 and (is_run or i % 9 == 0) { word } else { ground })
    text = top + words.join(" ")
    if float == mark or -9999.0 < (word.to_float() else panic("it's a number")) <= 12_000.0 {
      expect parsed(text).heights.map(height => height.is_nan())
        == words.map(one => one == word and float == mark)
    } else {
      expect refusal(text, 4096).starts_with("line 2: {input.quote(word)} is")
    }
  }
}

test "numbers that are too large for a 32-bit float aren't all one mark" {
  (mark, word) = each(("-1e39", "-2e39"), ("-1e39", "-inf"), ("-inf", "-1e39"), ("1e300", "1e39"))
  expect refusal("{header}nodata_value {mark}\n1 2 3\n4 {word} 6")
    .starts_with("line 8: \"{word}\" is")
}

// How many heights each line has. They're shared out evenly, and then a few may be moved.
fn line_lengths(total: Int, count: Int, edit rng: random.Rng) -> List<Int> {
  var lengths = List.filled_by(count, i => (i + 1) * total / count - i * total / count)
  for _ in 0..rng.below(3) {
    (from, to) = (rng.below(count), rng.below(count))
    if lengths[from] > 1 {
      lengths[from] -= 1
      lengths[to] += 1
    }
  }

  lengths
}

fn one_of(choices: [Str], edit rng: random.Rng) -> Text { choices[rng.below(choices.size)] }

test "a grid with nrows or ncols lines is read only if each is a row, however it's laid out" (
  seed: u32,
) {
  var rng = random.new(seed)
  (few, many) = (1 + rng.below(4), 1 + rng.below([4, 50][rng.below(2)]))
  (columns, rows) = if rng.below(2) == 0 { (few, many) } else { (many, few) }
  total = columns * rows
  count = [rows, rows, columns, rows - 1, rows + 1, 1 + rng.below(total)][rng.below(6)]
  lengths = line_lengths(total, count.clamp(1, total), edit rng)
  is_wrapped = lengths.size != rows and lengths.size != columns

  // The first height may share the header's last line.
  line_ends: List<Str> = ["\n", "\n", "\r\n", " \n ", "\n\n", "\r\n\t\r\n", "\n{" ".repeat(70)}\n"]
  var text = "ncols {columns}\nnrows {rows}\n\nxllcorner 0 yllcorner 0\ncellsize 10"
  var expected = "accepted"
  for i, length in lengths {
    text.add(if i == 0 and rng.below(4) == 0 { " " } else { one_of(line_ends, edit rng) })
    if not is_wrapped and length != columns and expected == "accepted" {
      found = if length == 1 { "1 height" } else { "{length} heights" }
      expected = "line {1 + text.count("\n")}: it has {found}, but needs {columns} (ncols)"
    }

    for k in 0..length {
      if k > 0 {
        text.add(one_of([" ", " ", " ", "\t", "   ", "\r"], edit rng))
      }

      text.add(if i + k == 0 { "1" } else { one_of(["7", "-12.5", "1234.56", "-9999"], edit rng) })
    }
  }

  if rng.below(2) == 0 { text.add(one_of(line_ends, edit rng)) }
  expect refusal(text, 1 + rng.below([9, 200, 2000][rng.below(3)])) == expected
}

test "a damaged header is refused" {
  expect refusal("") == "the header has no ncols"
  expect refusal("ncols 0") == "ncols has to be a whole number from 1 to 2^30"
  expect refusal("ncols 1\ndx 5") == "line 2: \"dx\" isn't a grid's header key"
  expect refusal("{header}ncols 3") == "line 6: ncols is given twice"
  expect refusal("{header}xllcenter 3") == "the header has both xllcorner and xllcenter"
  expect refusal("{header}nodata_value none") == "nodata_value isn't a number"
  expect refusal(header.replace("100", "east")) == "xllcorner isn't a number"
  expect refusal(header.replace("200", "1e9")) == "yllcorner is beyond 100,000 km"
  size = each("0.000833", "0.00999", "100001", "nan")
  expect refusal(header.replace("cellsize 10", "cellsize {size}"))
    == "cellsize has to be from 0.01 to 100000, in meters and not in degrees"
}

test "a header that promises a huge grid allocates nothing for it" {
  expect refusal("ncols 1000000000 nrows 1000000000 xllcorner 0 yllcorner 0 cellsize 1 5")
    == "expected 1000000000 x 1000000000 = 1000000000000000000 heights, but found 1"
}
