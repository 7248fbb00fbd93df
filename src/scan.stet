// Takes a pass over a grid's file on all cores, with little more than one strip of areas in memory.
//
// Each core asks for one job after another. It's to work on an area if its heights have been read,
// and otherwise to read the next piece.
import cores
import tasks
import ./area { area_side }
import ./ascii_grid { GridFile }
import ./grid { Grid }
import ./heights { BadWord }
import ./pass { Findings, Plan, Tally, Workspace }

// Some of the grid's heights, from the one at index `first` on.
data Piece { first: Size, heights: Frozen<List<F32>> }

// The pieces that hold a row of areas.
data Strip { row: Size, pieces: List<Piece> }

type Job = read(Size) | visit(Frozen<Strip>, Size) | wait | stop
type Done = nothing | read(Size, List<F32>) | visited(Findings) | damaged

// No piece is started this far ahead of one that's still being read.
const most_ahead = 64

type Agenda {
  ground: Grid,
  piece_count: Size,
  tally: Tally?,
  started: Size = 0,                    // pieces
  placed: Size = 0,                     // the pieces whose first index is known
  early: Map<Size, List<F32>> = Map(),  // the others that have been read
  heights_placed: Size = 0,
  pieces: List<Piece> = [],  // those that are placed, and a later strip needs
  strip: Frozen<Strip>? = none,
  next_row: Size = 0,
  next_column: Size = 0,
  is_damaged: Bool = false,
}

locked port Jobs = Agenda { next, finish }

pub fn all_areas(file: GridFile, plan: Plan) -> Tally {
  areas = area.areas_across(file.ground) * area.areas_down(file.ground)
  workers = min(min(cores.count(), 256), max(file.piece_count(), areas))
  agenda = Agenda { ground: file.ground, piece_count: file.piece_count(), tally: Tally(plan) }
  tally = with Jobs = take agenda {
    cores.each(workers, _ => work(file, plan))
    Jobs.finish()
  }

  tally else file.refuse()
}

fn work(file: GridFile, plan: Plan) {
  var reader = file.reader(), workspace = Workspace(), done = Done.nothing
  loop {
    done = match Jobs.next(done) {
      :read(number) => Done.read(number, file.read_piece(number, edit reader)) catch BadWord(_) {
        :damaged
      }
      :visit(strip, column) => {
        load(strip, file.ground, column, edit workspace)
        :visited(workspace.visit(plan))
      }
      :wait => {
        // It's only for as long as another core takes to read a piece.
        if tasks.sleep(20us) is not :woke { return }
        :nothing
      }
      :stop => return
    }
  }
}

simd fn load(strip: Strip, ground: Grid, column: Size, edit workspace: Workspace) {
  var at: Size = 0
  workspace.square.load(ground, column, strip.row, (from, edit line) => {
    var filled: Size = 0
    while filled < line.size {
      piece = strip.pieces[at]
      start = from + filled - piece.first
      if start >= piece.heights.size {
        at += 1
        continue
      }

      count = min(line.size - filled, piece.heights.size - start)
      source = piece.heights.value[start..start + count]
      if count == area_side {
        // Another core read the piece, so this is a wait for memory, which a call would hold up.
        for k in 0..area_side { line[k] = source[k] }
      } else {
        line[filled..filled + count].copy_from(source)
      }

      filled += count
    }
  })
}

fn Agenda.next(edit self, take done: Done) -> Job {
  match take done {
    :nothing => {}
    :read(number, heights) => @place(number, heights)
    :visited(found) => if edit @tally is some(tally) { tally.add(found) }
    :damaged => @is_damaged = true
  }

  if @is_damaged { return :stop }
  if @next_area() is some(job) { return job }
  if @started < min(@piece_count, @placed + most_ahead) {
    @started += 1
    return :read(@started - 1)
  }

  if @placed < @piece_count { :wait } else { :stop }
}

fn Agenda.place(edit self, number: Size, take heights: List<F32>) {
  @early[number] = heights
  while @early.swap_remove(@placed) is some(next) {
    first = @heights_placed
    (@placed, @heights_placed) = (@placed + 1, first + next.size)
    @pieces.push(Piece { first, heights: Frozen.of(next) })
  }

  if @heights_placed > @ground.columns * @ground.rows { @is_damaged = true }
}

fn Agenda.next_area(edit self) -> Job? {
  if @strip is none {
    end = min((@next_row + 1) * area_side, @ground.rows) * @ground.columns
    if @next_row == area.areas_down(@ground) or @heights_placed < end { return none }
    @strip = Frozen.of(Strip { row: @next_row, pieces: @pieces })
    @pieces.retain(piece => piece.first + piece.heights.size > end)
    (@next_row, @next_column) = (@next_row + 1, 0)
  }

  job = Job.visit(try @strip, @next_column)
  @next_column += 1
  if @next_column == area.areas_across(@ground) { @strip = none }
  job
}

// It's none unless the file held just the heights that its header promised, and not only gaps.
fn Agenda.finish(edit self) -> Tally? {
  tally = try @tally.take()
  is_complete = @placed == @piece_count and @heights_placed == @ground.columns * @ground.rows
  has_ground = tally.whole.tiles.any(tile => tile.known.any(share => share > 0.0))
  if is_complete and has_ground and not @is_damaged { tally } else { none }
}
