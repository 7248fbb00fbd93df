// Writes a reduced survey as text.
import parallel
import unicode
import ./density { Sample }
import ./flags { Flags }
import ./format { Places, add_fixed, fixed }
import ./gravity
import ./map
import ./reduction { Outcome, Reduction }
import ./survey { Names }

// This many pieces of a table are made while the ones before them are printed.
const batch_pieces = 8

const headings: [Str; 6] = ["height", "reading", "free air", "slab", "terrain", "corrected"]
const places: [Places; 6] = [2, 3, 3, 3, 3, 3]

// The widths of the two tables' columns. The last two are zero if no station is flagged.
data Widths { name: Size = 0, numbers: [Size; 6] = [0; 6], flagged_name: Size = 0, flag: Size = 0 }

type Kind = edge | gap | height | coarse

pub fn write(
  reduced: Reduction,
  names: Names,
  print: nonblocking fn([u8]),
  piece_rows: Size = 1024,
) {
  count = reduced.outcomes.size
  pieces: List<(Size, Size)> = List.filled_by(count.ceil_div(piece_rows), i => {
    (i * piece_rows, min((i + 1) * piece_rows, count))
  })

  (maps, widths) = parallel.both_complete(
    () => map.draw(reduced.outcomes, reduced.density),
    () => widest(parallel.map(pieces, ((from, to)) => measure(reduced, names, from, to))),
  )

  print("{summary(reduced)}\nCorrected values, in m and mGal\n{heading_line(widths)}")
  print_pieces(pieces, print, (from, to) => corrected_values(reduced, names, widths, from, to))
  print("\n{maps}\n")
  if widths.flag == 0 {
    print("No station needs better terrain data.\n")
  } else {
    print("Stations that need better terrain data\n")
    print_pieces(pieces, print, (from, to) => terrain_needs(reduced, names, widths, from, to))
  }
}

inline fn print_pieces(
  pieces: [(Size, Size)],
  print: nonblocking fn([u8]),
  rows: pure fn(Size, Size) -> List<u8>,
) {
  var ready = List<List<u8>>()
  for batch in pieces.chunks(batch_pieces) {
    (_, next) = parallel.both_complete(
      () => for piece in ready { print(piece) },
      () => parallel.map(batch, ((from, to)) => rows(from, to)),
    )

    ready = next
  }

  for piece in ready { print(piece) }
}

fn summary(reduced: Reduction) -> Text {
  total = reduced.outcomes.size.with_noun("station", "stations")
  source = if reduced.is_density_given {
    "as given"
  } else {
    "chosen from {reduced.trusted_count} of {total}"
  }

  correlation = if reduced.correlation is some(r) { fixed(r, 3) } else { "undefined" }
  """
    Density: {fixed(reduced.density, 3)} g/cm3, {source}
    Correlation of corrected gravity with height: {correlation}
    Terrain corrections match a plain sum within 0.1% + {fixed(reduced.density / 1000.0, 4)} mGal

    """
}

// The height, the reading, its three corrections and their sum.
inline fn numbers(sample: Sample, density: F64) -> [F64; 6] {
  height = sample.station.place.height
  [
    height,
    sample.station.reading,
    gravity.free_air(height),
    gravity.slab(height, density),
    gravity.terrain(sample.pull, density),
    sample.corrected(density),
  ]
}

inline fn each_flag(flags: Flags, handle: fn(Kind, F64)) {
  if flags.edge is some(meters) { handle(:edge, meters) }
  if flags.gap is some(meters) { handle(:gap, meters) }
  if flags.height is some(meters) { handle(:height, meters) }
  if flags.coarse is some(pull) { handle(:coarse, pull) }
}

// A column's widest number is its lowest or its highest.
fn measure(reduced: Reduction, names: Names, from: Size, to: Size) -> Widths {
  var widths = Widths {}, lows = [0.0; 6], highs = [0.0; 6], scratch = List<u8>()
  for i in from..to {
    outcome = reduced.outcomes[i]
    scratch.clear()
    width = add_name(edit scratch, names.at(i))
    widths.name = max(widths.name, width)
    each_flag(outcome.flags, (kind, _) => {
      widths.flagged_name = max(widths.flagged_name, width)
      widths.flag = max(widths.flag, kind.name.size)
    })

    for k, number in numbers(outcome.sample, reduced.density) {
      (lows[k], highs[k]) = (min(lows[k], number), max(highs[k], number))
    }
  }

  for k in 0..6 {
    widths.numbers[k] = max(fixed(lows[k], places[k]).size, fixed(highs[k], places[k]).size)
  }

  widths
}

fn widest(pieces: [Widths]) -> Widths {
  var widths = Widths { name: "station".size }
  for k, heading in headings { widths.numbers[k] = heading.size }
  for piece in pieces {
    widths.name = max(widths.name, piece.name)
    widths.flagged_name = max(widths.flagged_name, piece.flagged_name)
    widths.flag = max(widths.flag, piece.flag)
    for k in 0..6 { widths.numbers[k] = max(widths.numbers[k], piece.numbers[k]) }
  }

  widths
}

// Returns the name's width on a terminal. A name can't break the table, whatever is in it.
fn add_name(edit line: List<u8>, name: Str) -> Size {
  if name.bytes.all(byte => byte is ' '..='~') {
    line.extend(name)
    return name.size
  }

  table_of_one = unicode.format_table([[name]], [])
  shown = table_of_one.trim_suffix("\n")
  line.extend(shown)
  unicode.display_width(shown)
}

fn heading_line(widths: Widths) -> Text {
  var line = "station".pad_end(widths.name)
  for k, heading in headings { line.add(heading.pad_start(widths.numbers[k] + 2)) }
  line + "  flags\n"
}

fn corrected_values(
  reduced: Reduction,
  names: Names,
  widths: Widths,
  from: Size,
  to: Size,
) -> List<u8> {
  numbers_width = widths.numbers.sum(width => width + 2)
  var lines = List<u8>()
  lines.reserve((to - from) * (widths.name + numbers_width + 10))
  for i in from..to {
    outcome = reduced.outcomes[i]
    padding = widths.name - add_name(edit lines, names.at(i))
    var end = lines.size + padding
    lines.grow_by(padding + numbers_width, ' ')
    for k, number in numbers(outcome.sample, reduced.density) {
      end += widths.numbers[k] + 2
      _ = format.put_fixed(edit lines[..end], number, places[k])
    }

    if not outcome.flags.is_clear() { lines.push(' ') }
    each_flag(outcome.flags, (kind, _) => {
      lines.push(' ')
      lines.extend(kind.name)
    })

    lines.push('\n')
  }

  lines
}

fn terrain_needs(
  reduced: Reduction,
  names: Names,
  widths: Widths,
  from: Size,
  to: Size,
) -> List<u8> {
  var lines = List<u8>()
  for i in from..to {
    each_flag(reduced.outcomes[i].flags, (kind, amount) => {
      padding = widths.flagged_name - add_name(edit lines, names.at(i))
      lines.grow_by(padding + 2, ' ')
      lines.extend(kind.name)
      lines.grow_by(widths.flag - kind.name.size + 2, ' ')
      add_reason(edit lines, kind, amount, reduced.density)
    })
  }

  lines
}

// What a flag means for its station.
fn add_reason(edit line: List<u8>, kind: Kind, amount: F64, density: F64) {
  match kind {
    :edge => {
      add_fixed(edit line, amount.abs(), 1)
      line.extend(if amount < 0.0 { " m outside the grid" } else { " m from the grid's edge" })
      line.extend(", so it can't help choose the density\n")
    }
    :gap => {
      add_fixed(edit line, amount, 1)
      line.extend(" m from a gap in the grid, so it can't help choose the density\n")
    }
    :height => {
      add_fixed(edit line, amount.abs(), 1)
      line.extend(if amount < 0.0 { " m below the lowest" } else { " m above the highest" })
      line.extend(" cell around it: check both heights\n")
    }
    :coarse => {
      line.extend("the nine cells around it give ")
      add_fixed(edit line, gravity.terrain(amount, density), 3)
      line.extend(" mGal: use a finer grid\n")
    }
  }
}
