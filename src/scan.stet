// Takes a pass over a grid's file on all cores, with little more than one strip of areas in memory.
//
// Each core asks for one job after another. It's to work on an area if its heights have been read,
// and otherwise to read the next piece.
import cores
import tasks
import ./area { Area, are_cells_of, area_side }
import ./ascii_grid { Counts, GridFile, PieceReader }
import ./grid { Grid }
import ./heights { BadWord }
import ./lines { Lines }
import ./pass { Findings, Tally, Workspace }
import ./plan { Plan }

part proofs/scan

// The grid's heights from index `first` up to `end` are at the start of the list.
data Piece { first: Size, end: Size, heights: Frozen<List<F32>> }

// The pieces that hold a row of areas.
data Strip { row: Size, pieces: List<Piece> }

// A piece is read into a list that an earlier one is done with.
type Job = read(Size, List<F32>) | visit(Frozen<Strip>, Size) | wait | stop
type Done = nothing | read(Size, List<F32>, Counts) | visited(Findings) | damaged

// No piece is started this far ahead of one that's still being read.
const most_ahead = 32

type Agenda {
  ground: Grid,
  piece_count: Size,
  tally: Tally?,
  lines: Lines,                                   // of the pieces that are placed
  started: Size = 0,                              // pieces
  placed: Size = 0,                               // the pieces whose first index is known
  early: Map<Size, (List<F32>, Counts)> = Map(),  // the others that have been read
  heights_placed: Size = 0,
  pieces: List<Piece> = [],      // those that are placed, until their lists are used again
  strip: Frozen<Strip>? = none,  // the one whose areas are being handed out
  next_row: Size = 0,
  next_column: Size = 0,
  busy_rows: List<Size> = [],  // of the areas that are being worked on
  is_damaged: Bool = false,
}
  claim if @strip is some(strip) { strip.row == @next_row }

locked port Jobs = Agenda { next, finish }

pub fn all_areas(file: GridFile, plan: Plan) -> Tally {
  // The agenda and all the cores have the same plan.
  // - The tally starts right, and each job and each call of `Agenda.next` keeps it so. But the
  //   prover can't follow values through the lock, so it isn't claimed here that the result is
  //   right.
  claim before Agenda.new(own, _) { identical(own, plan) }
  claim before work(_, own) { identical(own, plan) }

  areas = area.areas_across(file.ground) * area.areas_down(file.ground)
  workers = min(min(cores.count(), 256), max(file.piece_count(), areas))
  agenda = Agenda(plan, file.piece_count())
  tally = with Jobs = take agenda {
    cores.each(workers, _ => work(file, plan))
    Jobs.finish()
  }

  tally else file.refuse()
}

fn work(file: GridFile, plan: Plan) {
  // A core only hands in what's right for the jobs that it got, and for the pieces that it read.
  claim before Jobs.next(done) {
    every contents: Contents {
      if is_told_right(contents) { done.is_right(plan, contents) }
    }
  }

  var reader = file.reader(), workspace = Workspace(), done = Done.nothing
  loop {
    done = match take Jobs.next(done) {
      :read(number, list) => read(file, number, list, edit reader)
      :visit(strip, column) => :visited(visit(strip, column, plan, edit workspace))
      :wait => {
        // It's only for as long as another core takes to read a piece.
        if tasks.sleep(20us) is not :woke { return }
        :nothing
      }
      :stop => return
    }
  }
}

fn read(file: GridFile, number: Size, take heights: List<F32>, edit reader: PieceReader) -> Done {
  counts = file.read_piece(number, edit reader, edit heights) catch BadWord(_) { return :damaged }
  :read(number, heights, counts)
}

fn visit(strip: Strip, column: Size, plan: Plan, edit workspace: Workspace) -> Findings {
  proved require workspace.area.is_padded()
  claim workspace.area.is_padded()
  claim every heights: List<F32> {
    if are_from(strip.pieces, heights) { result.is_right(plan, heights) }
  }

  load(strip, plan.ground, column, edit workspace.area)
  workspace.visit(plan)
}

simd fn load(strip: Strip, ground: Grid, column: Size, edit area: Area) {
  proved require area.is_padded()
  claim area.is_padded(), area.is_on(ground), area.column == column, area.row == strip.row

  // Each cell gets the height of its own place in the grid.
  claim every heights: List<F32> {
    if are_from(strip.pieces, heights) {
      are_cells_of(area.cells, ground, heights, column, strip.row)
    }
  }

  area.move_to(ground, column, strip.row)
  var at: Size = 0
  for line in 0..area.depth {
    invariant every heights: List<F32> {
      if are_from(strip.pieces, heights) { has_lines(area, ground, heights, line) }
    }

    spec before = area
    (from, to) = (area.start_of(ground, line), line * area_side)
    load_line(strip.pieces, from, edit at, edit area.cells[to..to + area.width])
    prove every heights: List<F32> {
      if are_from(strip.pieces, heights) { has_lines(area, ground, heights, line + 1) }
    } by {
      one_more_line(before, area, ground, heights, line)
    }
  }
}

// Copies the grid's heights from index `from` on. They're in the piece `at`, or in later ones.
inline fn load_line(pieces: [Piece], from: Size, edit at: Size, edit line: [F32]) {
  claim every heights: List<F32> {
    if are_from(pieces, heights) { is_part(line, heights, from) }
  }

  var filled: Size = 0
  while filled < line.size {
    piece = pieces[at]
    start = from + filled - piece.first
    if from + filled >= piece.end {
      at += 1
      continue
    }

    count = min(line.size - filled, piece.end - from - filled)
    source = piece.heights.value[start..start + count]
    if count == area_side {
      // Another core read the piece, so this is a wait for memory, which a call would hold up.
      for k in 0..area_side { line[filled + k] = source[k] }
    } else {
      line[filled..filled + count].copy_from(source)
    }

    filled += count
  }
}

fn Agenda.new(plan: Plan, piece_count: Size) -> Agenda {
  claim every contents: Contents { result.is_right(plan, contents) }
  claim result.piece_count == piece_count, result.next_row == 0, result.next_column == 0

  Agenda { ground: plan.ground, piece_count, tally: Tally(plan), lines: Lines(plan.ground) }
}

fn Agenda.next(edit self, take done: Done) -> Job {
  // In whatever order the jobs come back, the next one has the file's heights at their own indexes.
  claim every plan: Plan, contents: Contents {
    if (old self).is_right(plan, contents) and done.is_right(plan, contents) {
      @is_right(plan, contents) and result.is_right(contents)
    }
  }

  // The pieces are handed out in order, and so are the areas. None is repeated or skipped.
  claim if result is :read(number, _) {
    number == old @started and @started == number + 1
  } else {
    @started == old @started
  }

  claim if result is :visit(strip, column) {
    @has_handed_out(old self, strip.row, column)
  } else {
    @is_at_area(old self)
  }

  claim @piece_count == old @piece_count

  match take done {
    :nothing => {}
    :read(number, heights, counts) => @place(number, heights, counts)
    :visited(found) => {
      @busy_rows.swap_remove(@busy_rows.find(found.row) else panic("the area was handed out"))
      if edit @tally is some(tally) { tally.add(found) }
    }
    :damaged => @is_damaged = true
  }

  if @is_damaged { return :stop }
  if @next_area() is some(job) { return job }
  if @started < min(@piece_count, @placed + most_ahead) {
    @started += 1
    return :read(@started - 1, @spare_list())
  }

  if @placed < @piece_count { :wait } else { :stop }
}

fn Agenda.place(edit self, number: Size, take heights: List<F32>, counts: Counts) {
  claim every plan: Plan, contents: Contents {
    if (old self).is_right(plan, contents) and contents.has_piece(number, heights, counts.heights) {
      @is_right(plan, contents)
    }
  }

  claim @is_at_area(old self), @started == old @started, @piece_count == old @piece_count

  spec given = heights
  @early[number] = (heights, counts)
  while @early.swap_remove(@placed) is some((next, found)) {
    invariant every contents: Contents {
      if (old self).has_pieces_of(contents) and contents.has_piece(number, given, counts.heights) {
        @has_pieces_of(contents)
      }
    }

    (first, size) = (@heights_placed, found.heights)
    (@placed, @heights_placed) = (@placed + 1, first + size)
    @pieces.push(Piece { first, end: first + size, heights: Frozen.of(next) })
    @lines.add(found.lines)
  }

  if @heights_placed > @ground.columns * @ground.rows { @is_damaged = true }
}

// The index of the first height in a row of areas.
fn Agenda.start_of(self, row: Size) -> Size { min(row * area_side, @ground.rows) * @ground.columns }

fn Agenda.next_area(edit self) -> Job? {
  claim every plan: Plan, contents: Contents {
    if (old self).is_right(plan, contents) {
      @is_right(plan, contents) and (if result is some(job) { job.is_right(contents) })
    }
  }

  claim result is none or result is some(:visit(_, _))
  claim if result is some(:visit(strip, column)) {
    @has_handed_out(old self, strip.row, column)
  } else {
    @is_at_area(old self)
  }

  claim @started == old @started, @piece_count == old @piece_count

  if @strip is none {
    (start, end) = (@start_of(@next_row), @start_of(@next_row + 1))
    if start == end or @heights_placed < end { return none }
    pieces = @pieces.filter(piece => @is_in_row(piece, @next_row))
    @strip = Frozen.of(Strip { row: @next_row, pieces })
  }

  job = Job.visit(try @strip, @next_column)
  @busy_rows.push(@next_row)
  @next_column += 1
  if @next_column == area.areas_across(@ground) {
    (@strip, @next_row, @next_column) = (none, @next_row + 1, 0)
  }

  job
}

fn Agenda.spare_list(edit self) -> List<F32> {
  claim identical(self, Agenda { ..old self, pieces: @pieces })
  claim every heights: List<F32> {
    if are_from(old @pieces, heights) { are_from(@pieces, heights) }
  }

  passed = @pieces.partition_point(piece => piece.end <= @start_of(@next_row))
  unused = @pieces[..passed].find_where(piece => not @busy_rows.any(row => @is_in_row(piece, row)))
  var piece = @pieces.remove(unused else return [])
  (take piece.heights).into_owned()
}

fn Agenda.is_in_row(self, piece: Piece, row: Size) -> Bool {
  piece.end > @start_of(row) and piece.first < @start_of(row + 1)
}

// It's none unless the file held just the heights that its header promised, on lines that fit it,
// and not only gaps.
fn Agenda.finish(edit self) -> Tally? {
  claim every plan: Plan, contents: Contents {
    if (old self).is_right(plan, contents) and result is some(tally) {
      tally.is_right(plan, contents.heights)
        and contents.starts.get(@piece_count) == plan.ground.columns * plan.ground.rows
    }
  }

  tally = try @tally.take()
  is_complete = @placed == @piece_count and @heights_placed == @ground.columns * @ground.rows
  has_ground = tally.whole.tiles.any(tile => tile.known.any(share => share > 0.0))
  is_in_shape = @lines.fault(@ground) is none
  if is_complete and is_in_shape and has_ground and not @is_damaged { tally } else { none }
}

// The rest says what's claimed of each step. proofs/scan.stet has the reasons.

// A file's heights in order, and the index of the first one in each piece.
data Contents { heights: List<F32>, starts: List<Size> } where starts.first() == 0

spec fn is_part(part: [F32], heights: [F32], first: Int) -> Bool {
  every i in 0..part.size {
    0 <= first + i < heights.size and identical(part[i], heights[first + i])
  }
}

spec fn Contents.has_piece(self, number: Int, list: [F32], count: Int) -> Bool {
  0 <= number < @starts.size - 1
    and 0 <= count <= list.size
    and @starts[number + 1] == @starts[number] + count
    and is_part(list[..count], @heights, @starts[number])
}

spec fn Piece.is_from(self, heights: [F32]) -> Bool {
  0 <= @end - @first <= @heights.value.size
    and is_part(@heights.value[..@end - @first], heights, @first)
}

spec fn are_from(pieces: [Piece], heights: [F32]) -> Bool {
  every piece in pieces { piece.is_from(heights) }
}

spec fn Job.is_right(self, contents: Contents) -> Bool {
  if self is :visit(strip, _) { are_from(strip.pieces, contents.heights) } else { true }
}

spec fn Done.is_right(self, plan: Plan, contents: Contents) -> Bool {
  match self {
    :read(number, list, counts) => contents.has_piece(number, list, counts.heights)
    :visited(found) => found.is_right(plan, contents.heights)
    :nothing | :damaged => true
  }
}

// Each job that a core has got was right, and each piece that it has read was the file's.
spec fn is_told_right(contents: Contents) -> Bool {
  (every Jobs.next(_) returned job { job.is_right(contents) })
    and every GridFile.read_piece(_, number, _, list) returned counts {
      contents.has_piece(number, list, counts.heights)
    }
}

spec fn Agenda.has_pieces_of(self, contents: Contents) -> Bool {
  @placed < contents.starts.size
    and @heights_placed == contents.starts[@placed]
    and (every number, piece in @early { contents.has_piece(number, piece.0, piece.1.heights) })
    and are_from(@pieces, contents.heights)
}

spec fn Agenda.is_right(self, plan: Plan, contents: Contents) -> Bool {
  identical(@ground, plan.ground)
    and @has_pieces_of(contents)
    and (if @strip is some(strip) { are_from(strip.pieces, contents.heights) } else { true })
    and if @tally is some(tally) { tally.is_right(plan, contents.heights) } else { true }
}

spec fn Agenda.is_at_area(self, before: Agenda) -> Bool {
  @next_row == before.next_row
    and @next_column == before.next_column
    and identical(@ground, before.ground)
}

// The area was the next one, and now the one after it is.
spec fn Agenda.has_handed_out(self, before: Agenda, row: Int, column: Int) -> Bool {
  is_last = column + 1 == area.areas_across(@ground)
  row == before.next_row
    and column == before.next_column
    and identical(@ground, before.ground)
    and @next_row == (if is_last { row + 1 } else { row })
    and @next_column == if is_last { 0 } else { column + 1 }
}
