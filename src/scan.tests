import random
import ./grid { Raster }
import ./landscapes { Landscape, place_at, terrain_at }
import ./series
import ./terrain

fn as_text(ground: Raster) -> List<u8> {
  Grid { west, south, cell_size, columns, rows } = ground.grid
  var text = "ncols {columns} nrows {rows} xllcorner {west} yllcorner {south} cellsize {cell_size}"
  for i, height in ground.heights {
    text.add(if i % columns == 0 { "\n" } else { " " })
    text.add(if height.is_nan() { "-9999" } else { "{height}" })
  }

  text.into_bytes()
}

fn expect_plain_pass(ground: Raster, piece_bytes: Size) {
  (columns, rows) = (F64(ground.grid.columns), F64(ground.grid.rows))
  places =
    List.filled_by(5, i => place_at(ground, columns * F64(i) / 4.0, rows * F64(i) / 4.0, 2000.0))
  file = ascii_grid.open(:memory(as_text(ground)), piece_bytes)
  found = terrain.sum(file.ground, landscapes.stations_at(places), plan => all_areas(file, plan))

  plain = terrain_at(ground, places)
  expect found.gaps == plain.gaps
  for i in 0..5 {
    expect found.outer_pull(i) == plain.outer_pull(i)
    expect found.nearest_cells(i).map(height => height.bits())
      == plain.nearest_cells(i).map(height => height.bits())
  }
}

test "a pass over a file finds what the plain one does, however it's cut" (
  kind: Landscape,
  seed: u32,
) {
  var rng = random.new(seed)
  (columns, rows) = [(1, 520), (520, 1), (3, 256), (130, 4)][rng.below(4)]
  var ground = landscapes.make(kind, columns, rows, 10.0, 300.0, seed)
  ground.heights[0] = 2000.0
  expect_plain_pass(ground, 1 + rng.below(2000))
}

test "a pass over a file finds what the plain one does, in whatever order the cores work" {
  ground = landscapes.make(:hills, 1, 300, 10.0, 300.0, 1)
  simulate(() => expect_plain_pass(ground, 400))
}

// The cores aren't interrupted in the tests above, so here the pieces come back in any order.
test "each area is handed out once, with its own heights, whichever jobs end first" (seed: u32) {
  var rng = random.new(seed)
  (columns, rows) = [(1, 400), (260, 2), (3, 256)][rng.below(3)]
  ground = landscapes.grid_of(columns, rows, 10.0, (column, row) => F64(row * columns + column))
  file = ascii_grid.open(:memory(as_text(ground)), 1 + rng.below(300))
  plan = Plan(ground.grid, [], 1, series.Allowance { relative: 0.0, absolute: 0.0 })

  var agenda = Agenda { ..Agenda(plan, file.piece_count()), tally: none }
  var jobs = List.filled(4, Job.wait)
  var reader = file.reader()
  var workspace = Workspace()
  var seen = List<Int>()
  while not jobs.is_empty() {
    core = rng.below(jobs.size)
    done = match jobs[core] {
      :read(number, list) => read(file, number, list, edit reader)
      :visit(strip, column) => {
        load(strip, ground.grid, column, edit workspace.area)
        area = workspace.area
        for i in 0..area.width * area.depth {
          (x, y) = (i % area.width, i / area.width)
          index = (strip.row * area_side + y) * columns + column * area_side + x
          expect area.cells[y * area_side + x] == F32(index)
          seen.push(index)
        }

        :visited(workspace.visit(plan))
      }
      else => :nothing
    }

    jobs[core] = agenda.next(done)
    if jobs[core] is :stop { jobs.swap_remove(core) }
  }

  expect seen.sorted() == List.filled_by(columns * rows, i => i)
}

test "the lines are judged the same, in whatever order the pieces come back" (seed: u32) {
  var rng = random.new(seed)
  (text, is_refused) =
    each(("1 2 3 4\n5 6 7 8\n\n9 10 11 12", false), ("1 2 3 4\n5 6 7\n\n8 9 10 11 12", true))
  header = "ncols 4 nrows 3 xllcorner 0 yllcorner 0 cellsize 10\n"
  file = ascii_grid.open(:memory(concat([header, text])), 1 + rng.below(9))
  plan = Plan(file.ground, [], 1, series.Allowance { relative: 0.0, absolute: 0.0 })

  var agenda = Agenda(plan, file.piece_count()), reader = file.reader()
  var numbers = List.filled_by(file.piece_count(), i => i)
  rng.shuffle(edit numbers)
  for number in numbers {
    var list = List<F32>()
    counts = file.read_piece(number, edit reader, edit list)
    agenda.place(number, list, counts)
  }

  expect (agenda.lines.fault(file.ground) is not none) == is_refused
}
