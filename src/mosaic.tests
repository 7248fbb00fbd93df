import random
import ./area { areas_across, areas_down }
import ./landscapes { Landscape, grid_of }
import ./patchworks { Patch, Patchwork }

test "each square is in just one layer, at the height that counts" (kind: Landscape, seed: u32) {
  var rng = random.new(seed)
  expect_each_square_once(patchworks.draw(kind, 30.0, 100.0, edit rng))
}

test "each square is in just one layer, even if a layer takes several areas" {
  main = landscapes.make(:islands, 3, 2, 90.0, 100.0, 1)
  patches = [(127, 127, 2, 2), (250, 3, 9, 130), (1, 120, 268, 20)].map(
    ((left, top, columns, rows)) => {
      Patch { left, top, fine: landscapes.make(:islands, columns, rows, 1.0, 100.0, u32(left)) }
    }
  )

  expect_each_square_once(Patchwork { main, cuts: 90, patches })
}

fn expect_each_square_once(work: Patchwork) {
  (pieced, whole) = (work.mosaic(), work.squares())
  var found = List.filled(whole.heights.size, F32.infinity()), area = Area {}
  for number, layer in pieced.layers {
    // The layer is where its header says, which is all that a sum goes by.
    scale = work.cuts / layer.cuts
    left = nearest_line((layer.grid.west - whole.grid.west) / whole.grid.cell_size)
    top = nearest_line((whole.grid.north() - layer.grid.north()) / whole.grid.cell_size)
    expect (layer.grid.cell_size / whole.grid.cell_size).is_near(F64(scale), 1e-12)

    across = areas_across(layer.grid)
    for i in 0..across * areas_down(layer.grid) {
      pieced.load(number, i % across, i / across, F32.infinity(), edit area)
      for y in 0..area.depth * scale {
        for x in 0..area.width * scale {
          height = area.cells[y / scale * area_side + x / scale]
          if height == F32.infinity() { continue }
          (column, row) =
            (left + area.column * area_side * scale + x, top + area.row * area_side * scale + y)
          expect found[row * whole.grid.columns + column] == F32.infinity()
          found[row * whole.grid.columns + column] = height
        }
      }
    }
  }

  expect found.map(height => height.bits()) == whole.heights.map(height => height.bits())
}

fn nearest_line(position: F64) -> Int {
  expect position.is_near(position.round(), 1e-6)
  position.round().to_int() else panic("it's near a whole number")
}

test "an inset whose cells are all taken gets no layer" {
  patch = Patch { left: 1, top: 1, fine: grid_of(2, 2, 5.0, (_, _) => 7.0) }
  work = Patchwork { main: grid_of(3, 3, 10.0, (_, _) => 5.0), cuts: 2, patches: [patch, patch] }
  expect work.mosaic().layers.size == 2
}

test "a square may be a little under the least size that a header can give" {
  fine = Raster { grid: grid_of(1, 1, 0.01, (_, _) => 7.0).grid, heights: [7.0] }
  main = Raster { ..fine, grid: Grid { ..fine.grid, cell_size: 0.01999 } }
  fitted = inset.fit(main.grid, inset.choose_cuts(main.grid, fine.grid), fine)
  expect Mosaic(main, 2, [Frozen.of(fitted)]).layers[1].grid.cell_size == 0.009995
}
