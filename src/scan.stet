// Takes a pass over a grid's file on all cores, with little more than one strip of areas in memory.
//
// Each core asks for one job after another. It's to work on an area if its heights have been read,
// and otherwise to read the next piece.
import cores
import tasks
import ./area { area_side }
import ./ascii_grid { GridFile, PieceReader }
import ./grid { Grid }
import ./heights { BadWord }
import ./pass { Findings, Tally, Workspace }
import ./plan { Plan }

// The grid's heights from index `first` up to `end` are at the start of the list.
data Piece { first: Size, end: Size, heights: Frozen<List<F32>> }

// The pieces that hold a row of areas.
data Strip { row: Size, pieces: List<Piece> }

// A piece is read into a list that an earlier one is done with.
type Job = read(Size, List<F32>) | visit(Frozen<Strip>, Size) | wait | stop
type Done = nothing | read(Size, List<F32>, Size) | visited(Findings) | damaged

// No piece is started this far ahead of one that's still being read.
const most_ahead = 32

type Agenda {
  ground: Grid,
  piece_count: Size,
  tally: Tally?,
  started: Size = 0,                            // pieces
  placed: Size = 0,                             // the pieces whose first index is known
  early: Map<Size, (List<F32>, Size)> = Map(),  // the others that have been read
  heights_placed: Size = 0,
  pieces: List<Piece> = [],      // those that are placed, until their lists are used again
  strip: Frozen<Strip>? = none,  // the one whose areas are being handed out
  next_row: Size = 0,
  next_column: Size = 0,
  busy_rows: List<Size> = [],  // of the areas that are being worked on
  is_damaged: Bool = false,
}

locked port Jobs = Agenda { next, finish }

pub fn all_areas(file: GridFile, plan: Plan) -> Tally {
  areas = area.areas_across(file.ground) * area.areas_down(file.ground)
  workers = min(min(cores.count(), 256), max(file.piece_count(), areas))
  agenda = Agenda { ground: file.ground, piece_count: file.piece_count(), tally: Tally(plan) }
  tally = with Jobs = take agenda {
    cores.each(workers, _ => work(file, plan))
    Jobs.finish()
  }

  tally else file.refuse()
}

fn work(file: GridFile, plan: Plan) {
  var reader = file.reader(), workspace = Workspace(), done = Done.nothing
  loop {
    invariant workspace.square.is_padded()

    done = match take Jobs.next(done) {
      :read(number, list) => read(file, number, list, edit reader)
      :visit(strip, column) => {
        load(strip, file.ground, column, edit workspace)
        :visited(workspace.visit(plan))
      }
      :wait => {
        // It's only for as long as another core takes to read a piece.
        if tasks.sleep(20us) is not :woke { return }
        :nothing
      }
      :stop => return
    }
  }
}

fn read(file: GridFile, number: Size, take heights: List<F32>, edit reader: PieceReader) -> Done {
  count = file.read_piece(number, edit reader, edit heights) catch BadWord(_) { return :damaged }
  :read(number, heights, count)
}

simd fn load(strip: Strip, ground: Grid, column: Size, edit workspace: Workspace) {
  proved require workspace.square.is_padded()
  claim workspace.square.is_padded()

  var at: Size = 0
  workspace.square.load(ground, column, strip.row, (from, edit line) => {
    var filled: Size = 0
    while filled < line.size {
      piece = strip.pieces[at]
      start = from + filled - piece.first
      if from + filled >= piece.end {
        at += 1
        continue
      }

      count = min(line.size - filled, piece.end - from - filled)
      source = piece.heights.value[start..start + count]
      if count == area_side {
        // Another core read the piece, so this is a wait for memory, which a call would hold up.
        for k in 0..area_side { line[k] = source[k] }
      } else {
        line[filled..filled + count].copy_from(source)
      }

      filled += count
    }
  })
}

fn Agenda.next(edit self, take done: Done) -> Job {
  match take done {
    :nothing => {}
    :read(number, heights, count) => @place(number, heights, count)
    :visited(found) => {
      @busy_rows.swap_remove(@busy_rows.find(found.row) else panic("the area was handed out"))
      if edit @tally is some(tally) { tally.add(found) }
    }
    :damaged => @is_damaged = true
  }

  if @is_damaged { return :stop }
  if @next_area() is some(job) { return job }
  if @started < min(@piece_count, @placed + most_ahead) {
    @started += 1
    return :read(@started - 1, @spare_list())
  }

  if @placed < @piece_count { :wait } else { :stop }
}

fn Agenda.place(edit self, number: Size, take heights: List<F32>, count: Size) {
  @early[number] = (heights, count)
  while @early.swap_remove(@placed) is some((next, size)) {
    first = @heights_placed
    (@placed, @heights_placed) = (@placed + 1, first + size)
    @pieces.push(Piece { first, end: first + size, heights: Frozen.of(next) })
  }

  if @heights_placed > @ground.columns * @ground.rows { @is_damaged = true }
}

// The index of the first height in a row of areas.
fn Agenda.start_of(self, row: Size) -> Size { min(row * area_side, @ground.rows) * @ground.columns }

fn Agenda.next_area(edit self) -> Job? {
  if @strip is none {
    (start, end) = (@start_of(@next_row), @start_of(@next_row + 1))
    if start == end or @heights_placed < end { return none }
    pieces = @pieces.filter(piece => @is_in_row(piece, @next_row))
    @strip = Frozen.of(Strip { row: @next_row, pieces })
  }

  job = Job.visit(try @strip, @next_column)
  @busy_rows.push(@next_row)
  @next_column += 1
  if @next_column == area.areas_across(@ground) {
    (@strip, @next_row, @next_column) = (none, @next_row + 1, 0)
  }

  job
}

fn Agenda.spare_list(edit self) -> List<F32> {
  passed = @pieces.partition_point(piece => piece.end <= @start_of(@next_row))
  unused = @pieces[..passed].find_where(piece => not @busy_rows.any(row => @is_in_row(piece, row)))
  var piece = @pieces.remove(unused else return [])
  (take piece.heights).into_owned()
}

fn Agenda.is_in_row(self, piece: Piece, row: Size) -> Bool {
  piece.end > @start_of(row) and piece.first < @start_of(row + 1)
}

// It's none unless the file held just the heights that its header promised, and not only gaps.
fn Agenda.finish(edit self) -> Tally? {
  tally = try @tally.take()
  is_complete = @placed == @piece_count and @heights_placed == @ground.columns * @ground.rows
  has_ground = tally.whole.tiles.any(tile => tile.known.any(share => share > 0.0))
  if is_complete and has_ground and not @is_damaged { tally } else { none }
}
