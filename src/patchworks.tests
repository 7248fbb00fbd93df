// Grids with insets, for tests.
import random
import ./grid { CellSize, Grid, Raster }
import ./inset { Cuts, Inset }
import ./landscapes { Landscape }
import ./mosaic { Mosaic }

// `left` and `top` count squares from the main grid's northwest corner.
pub data Patch { left: Size, top: Size, fine: Raster }
pub data Patchwork { main: Raster, cuts: Cuts, patches: List<Patch> }

pub fn Patchwork.mosaic(self) -> Mosaic {
  insets = @patches.map(patch => {
    Frozen.of(Inset { left: patch.left, top: patch.top, fine: patch.fine })
  })

  Mosaic(@main, @cuts, insets)
}

// The plain version cuts up every cell, and then lays the insets over that, from last to first.
pub fn Patchwork.squares(self) -> Raster {
  main = @main.grid
  (columns, rows) = (main.columns * @cuts, main.rows * @cuts)
  var heights = List.filled_by(columns * rows, i => {
    @main.heights[i / columns / @cuts * main.columns + i % columns / @cuts]
  })

  for _, patch in reverse @patches {
    width = patch.fine.grid.columns
    for i, height in patch.fine.heights {
      if not height.is_nan() {
        heights[(patch.top + i / width) * columns + patch.left + i % width] = height
      }
    }
  }

  Raster { grid: Grid { ..main, cell_size: main.cell_size / F64(@cuts), columns, rows }, heights }
}

// Up to four insets on a small grid, so they often overlap. Any of the grids may have gaps.
pub fn draw(kind: Landscape, cell_size: CellSize, relief: F64, edit rng: random.Rng) -> Patchwork {
  (cuts, columns, rows) = (2 + rng.below(4), 1 + rng.below(7), 1 + rng.below(5))
  main =
    with_gaps(landscapes.make(kind, columns, rows, cell_size, relief, u32(rng.below(99))), edit rng)

  var patches = List<Patch>()
  for _ in 0..=rng.below(4) {
    (left, top) = (rng.below(columns * cuts), rng.below(rows * cuts))
    (width, depth) = (1 + rng.below(columns * cuts - left), 1 + rng.below(rows * cuts - top))
    fine = landscapes.make(kind, width, depth, cell_size / F64(cuts), relief, u32(rng.below(99)))
    patches.push(Patch { left, top, fine: with_gaps(fine, edit rng) })
  }

  Patchwork { main, cuts, patches }
}

fn with_gaps(take ground: Raster, edit rng: random.Rng) -> Raster {
  rarity = [2, 9, 1000][rng.below(3)]
  for edit height in ground.heights {
    if rng.below(rarity) == 0 { height = F32.nan() }
  }

  ground
}
