// Writes a reduced survey as text.
import parallel
import unicode
import ./density { Sample }
import ./flags { Flags }
import ./format { Places, add_fixed, fixed, has_only_numbers }
import ./gravity
import ./map
import ./reduction { Reduction }
import ./survey { Names }

// This many pieces of a table are made while the ones before them are printed.
const batch_pieces = 8

const headings: [Str; 6] = ["height", "reading", "free air", "slab", "terrain", "corrected"]
const places: [Places; 6] = [2, 3, 3, 3, 3, 3]

// The widths of the two tables' columns. The last two are zero if no station is flagged.
data Widths { name: Size = 0, numbers: [Size; 6] = [0; 6], flagged_name: Size = 0, flag: Size = 0 }

// The pieces of a table that were passed to `print`, in order. A claim can't ask about calls that
// are made beside a parallel loop, so the proof gets this receipt.
pub type Printed = ProofOnly<List<List<u8>>>

type Table = values | needs
type Kind = edge | gap | height | coarse

pub fn write(
  reduced: Reduction,
  names: Names,
  print: nonblocking fn([u8]),
  piece_rows: Size = 1024,
) -> Printed {
  require piece_rows > 0

  // Each station's row is printed, with just its own flags.
  claim every i in 0..reduced.outcomes.size { is_row_printed(result, reduced, names, i) }

  count = reduced.outcomes.size
  pieces: List<(Size, Size)> = List.filled_by(count.ceil_div(piece_rows), i => {
    (i * piece_rows, min((i + 1) * piece_rows, count))
  })

  (maps, widths) = parallel.both_complete(
    () => map.draw(reduced.outcomes, reduced.density),
    () => widest(parallel.map(pieces, ((from, to)) => measure(reduced, names, from, to))),
  )

  print("{summary(reduced)}\nCorrected values, in m and mGal\n{heading_line(widths)}")
  printed = print_table(:values, reduced, names, widths, pieces, print)
  prove every i in 0..count { is_row_printed(printed, reduced, names, i) } by {
    prove 0 <= i / piece_rows < pieces.size,
      pieces[i / piece_rows].0 <= i < pieces[i / piece_rows].1
  }

  print("\n{maps}\n")
  if widths.flag == 0 {
    print("No station needs better terrain data.\n")
  } else {
    print("Stations that need better terrain data\n")
    _ = print_table(:needs, reduced, names, widths, pieces, print)
  }

  printed
}

fn print_table(
  table: Table,
  reduced: Reduction,
  names: Names,
  widths: Widths,
  pieces: [(Size, Size)],
  print: nonblocking fn([u8]),
) -> Printed {
  claim table is :needs or are_pieces(result, reduced, names, pieces)

  var ready = List<List<u8>>(), printed: Printed = proof_only([])
  for first in 0..pieces.size by batch_pieces {
    // Each piece so far has been printed, or is ready to be.
    invariant table is :needs
      or are_pieces(printed + ready, reduced, names, pieces[..min(first, pieces.size)])

    batch = pieces[first..min(first + batch_pieces, pieces.size)]
    (more, next) = parallel.both_complete(
      () => print_all(ready, print),
      () => parallel.map(batch, ((from, to)) => match table {
        :values => corrected_values(reduced, names, widths, from, to)
        :needs => terrain_needs(reduced, names, widths, from, to)
      }),
    )

    (printed, ready) = (proof_only(printed + more), next)
  }

  rest = print_all(ready, print)
  proof_only(printed + rest)
}

fn print_all(texts: [List<u8>], print: nonblocking fn([u8])) -> Printed {
  claim result == texts, every text in texts { print_piece(text) called }

  for text in texts { print_piece(text, print) }
  proof_only(texts)
}

// A claim can't name a parameter's calls, but it can name this function's.
fn print_piece(text: [u8], print: nonblocking fn([u8])) { print(text) }

fn summary(reduced: Reduction) -> Text {
  total = reduced.outcomes.size.with_noun("station", "stations")
  source = if reduced.origin is :given {
    "as given"
  } else {
    "chosen from {reduced.trusted_count.with_commas()} of {total}"
  }

  correlation = if reduced.correlation is some(r) { fixed(r, 3) } else { "undefined" }
  insets = if reduced.on_insets is some(count) {
    "Insets give the ground under {count.with_commas()} of {total}\n"
  } else {
    ""
  }

  """
    Density: {fixed(reduced.density, 3)} g/cm3, {source}
    Correlation of corrected gravity with height: {correlation}
    Terrain corrections match a plain sum within 0.1% + {fixed(reduced.density / 1000.0, 4)} mGal
    {insets}
    """
}

// The height, the reading, its three corrections and their sum.
inline fn numbers(sample: Sample, density: F64) -> [F64; 6] {
  height = sample.station.place.height
  [
    height,
    sample.station.reading,
    gravity.free_air(height),
    gravity.slab(height, density),
    gravity.terrain(sample.pull, density),
    sample.corrected(density),
  ]
}

inline fn each_flag(flags: Flags, handle: fn(Kind, F64)) {
  if flags.edge is some(meters) { handle(:edge, meters) }
  if flags.gap is some(meters) { handle(:gap, meters) }
  if flags.height is some(meters) { handle(:height, meters) }
  if flags.coarse is some(pull) { handle(:coarse, pull) }
}

// A column's widest number is its lowest or its highest.
fn measure(reduced: Reduction, names: Names, from: Size, to: Size) -> Widths {
  var widths = Widths {}, lows = [0.0; 6], highs = [0.0; 6], scratch = List<u8>()
  for i in from..to {
    outcome = reduced.outcomes[i]
    scratch.clear()
    width = add_name(edit scratch, names.at(i))
    widths.name = max(widths.name, width)
    each_flag(outcome.flags, (kind, _) => {
      widths.flagged_name = max(widths.flagged_name, width)
      widths.flag = max(widths.flag, kind.name.size)
    })

    for k, number in numbers(outcome.sample, reduced.density) {
      (lows[k], highs[k]) = (min(lows[k], number), max(highs[k], number))
    }
  }

  for k in 0..6 {
    widths.numbers[k] = max(fixed(lows[k], places[k]).size, fixed(highs[k], places[k]).size)
  }

  widths
}

fn widest(pieces: [Widths]) -> Widths {
  var widths = Widths { name: "station".size }
  for k, heading in headings { widths.numbers[k] = heading.size }
  for piece in pieces {
    widths.name = max(widths.name, piece.name)
    widths.flagged_name = max(widths.flagged_name, piece.flagged_name)
    widths.flag = max(widths.flag, piece.flag)
    for k in 0..6 { widths.numbers[k] = max(widths.numbers[k], piece.numbers[k]) }
  }

  widths
}

// Returns the name's width on a terminal. A name can't break the table, whatever is in it.
fn add_name(edit line: List<u8>, name: Str) -> Size {
  claim (old line).is_prefix_of(line), not is_plain(name) or line == old line + name.bytes

  if name.bytes.all(byte => byte is ' '..='~') {
    line.extend(name)
    return name.size
  }

  table_of_one = unicode.format_table([[name]], [])
  shown = table_of_one.trim_suffix("\n")
  line.extend(shown)
  unicode.display_width(shown)
}

fn heading_line(widths: Widths) -> Text {
  var line = "station".pad_end(widths.name)
  for k, heading in headings { line.add(heading.pad_start(widths.numbers[k] + 2)) }
  line + "  flags\n"
}

fn corrected_values(
  reduced: Reduction,
  names: Names,
  widths: Widths,
  from: Size,
  to: Size,
) -> List<u8> {
  claim has_rows(result, reduced, names, from, to)

  numbers_width = widths.numbers.sum(width => width + 2)
  var lines = List<u8>()
  lines.reserve((to - from) * (widths.name + numbers_width + 10))
  for i in from..to {
    spec before = lines
    outcome = reduced.outcomes[i]
    padding = widths.name - add_name(edit lines, names.at(i))
    add_numbers(
      edit lines,
      padding,
      numbers_width,
      widths,
      numbers(outcome.sample, reduced.density),
    )
    add_flags(edit lines, outcome.flags)
    proof one_more_row(before, lines, reduced, names, from, i)
  }

  lines
}

inline fn add_numbers(
  edit line: List<u8>,
  padding: Size,
  width: Size,
  widths: Widths,
  values: [F64; 6],
) {
  claim (old line).is_prefix_of(line), has_only_numbers(line[(old line).size..])

  start = line.size + padding
  line.grow_by(padding + width, ' ')
  edit fields = line[start..]
  var end: Size = 0
  for k, number in values {
    end += widths.numbers[k] + 2
    _ = format.put_fixed(edit fields[..end], number, places[k])
  }
}

inline fn add_flags(edit line: List<u8>, flags: Flags) {
  claim line == old line + row_end(flags)

  if not flags.is_clear() { line.push(' ') }
  each_flag(flags, (kind, _) => {
    line.push(' ')
    line.extend(kind.name)
  })

  line.push('\n')
}

fn terrain_needs(
  reduced: Reduction,
  names: Names,
  widths: Widths,
  from: Size,
  to: Size,
) -> List<u8> {
  var lines = List<u8>()
  for i in from..to {
    each_flag(reduced.outcomes[i].flags, (kind, amount) => {
      padding = widths.flagged_name - add_name(edit lines, names.at(i))
      lines.grow_by(padding + 2, ' ')
      lines.extend(kind.name)
      lines.grow_by(widths.flag - kind.name.size + 2, ' ')
      add_reason(edit lines, kind, amount, reduced.density)
    })
  }

  lines
}

// What a flag means for its station.
fn add_reason(edit line: List<u8>, kind: Kind, amount: F64, density: F64) {
  match kind {
    :edge => {
      add_fixed(edit line, amount.abs(), 1)
      line.extend(if amount < 0.0 { " m outside the grid" } else { " m from the grid's edge" })
      line.extend(", so it can't help choose the density\n")
    }
    :gap => {
      add_fixed(edit line, amount, 1)
      line.extend(" m from a gap in the grid, so it can't help choose the density\n")
    }
    :height => {
      add_fixed(edit line, amount.abs(), 1)
      line.extend(if amount < 0.0 { " m below the lowest" } else { " m above the highest" })
      line.extend(" cell around it: check both heights\n")
    }
    :coarse => {
      line.extend("the nine cells around it give ")
      add_fixed(edit line, gravity.terrain(amount, density), 3)
      line.extend(" mGal: use a finer grid\n")
    }
  }
}

// The rest says what `write` claims.

spec fn is_row_printed(printed: [List<u8>], reduced: Reduction, names: Names, i: Int) -> Bool {
  any text in printed { has_row(text, reduced, names, i) }
}

spec fn are_pieces(
  texts: [List<u8>],
  reduced: Reduction,
  names: Names,
  pieces: [(Size, Size)],
) -> Bool {
  texts.size == pieces.size
    and every j in 0..pieces.size { has_rows(texts[j], reduced, names, pieces[j].0, pieces[j].1) }
}

spec fn has_rows(text: [u8], reduced: Reduction, names: Names, from: Int, to: Int) -> Bool {
  every i in from..to { has_row(text, reduced, names, i) }
}

spec fn has_row(text: [u8], reduced: Reduction, names: Names, i: Int) -> Bool {
  opaque
  any start: Size, end: Size { is_row(text, start, end, reduced, names, i) }
}

// It ends in the station's flags. Unless its name has to be escaped, the rest is that name and then
// only numbers, which leaves no place for another flag or a second line.
spec fn is_row(text: [u8], start: Int, end: Int, reduced: Reduction, names: Names, i: Int) -> Bool {
  if not (0 <= i < reduced.outcomes.size and 0 <= start <= end <= text.size) { return false }
  (row, ending) = (text[start..end], row_end(reduced.outcomes[i].flags))
  ending.size <= row.size
    and row[row.size - ending.size..] == ending
    and if names.at(i) returns name {
      not is_plain(name) or is_name_and_numbers(row[..row.size - ending.size], name)
    }
}

spec fn is_name_and_numbers(text: [u8], name: [u8]) -> Bool {
  name.is_prefix_of(text) and has_only_numbers(text[name.size..])
}

spec fn is_plain(name: [u8]) -> Bool {
  every byte in name { ' ' <= byte <= '~' }
}

spec fn row_end(flags: Flags) -> [u8] {
  words = word_for(flags.edge, " edge")
    + word_for(flags.gap, " gap")
    + word_for(flags.height, " height")
    + word_for(flags.coarse, " coarse")
  if words.size == 0 { "\n".bytes } else { " ".bytes + words + "\n".bytes }
}

spec fn word_for(flag: F64?, word: [u8]) -> [u8] {
  if flag is none { [] } else { word }
}

proof fn one_more_row(
  before: [u8],
  after: [u8],
  reduced: Reduction,
  names: Names,
  from: Int,
  i: Int,
) {
  require has_rows(before, reduced, names, from, i),
    before.is_prefix_of(after),
    after.size <= 1 << 48
  require is_row(after, before.size, after.size, reduced, names, i)
  claim has_rows(after, reduced, names, from, i + 1)
}
