import random
import ./grid { Raster }
import ./landscapes { grid_of, terrain_at }

// The plain version looks at every cell.
fn plain_within(ground: Raster, view: Viewpoint, margin: F64) -> F64? {
  var nearest = F64.infinity()
  for index, height in ground.heights {
    if not height.is_nan() { continue }
    (left, top) = (F64(index % ground.grid.columns), F64(index / ground.grid.columns))
    (x, y) = (view.x - view.x.clamp(left, left + 1.0), view.y - view.y.clamp(top, top + 1.0))
    nearest = min(nearest, (x * x + y * y).sqrt() * ground.grid.cell_size)
  }

  if nearest < margin { nearest } else { none }
}

test "the nearest gap is found across areas" (seed: u32) {
  var rng = random.new(seed), is_gap = false
  (columns, rows) = [(300, 4), (4, 300), (128, 2), (65, 9)][rng.below(4)]
  (rarity, length) = (1 + rng.below(900), 1 + rng.below(70))
  ground = grid_of(columns, rows, 10.0, (_, _) => {
    if rng.below(if is_gap { length } else { rarity }) == 0 { is_gap = not is_gap }
    if is_gap { F64.nan() } else { 0.0 }
  })

  gaps = terrain_at(ground, []).gaps
  for _ in 0..5 {
    (x, y) = (rng.below(4 * columns + 80) - 40, rng.below(4 * rows + 80) - 40)
    view = Viewpoint { x: F64(x) / 4.0, y: F64(y) / 4.0, height: 0.0 }
    margin = F64(1 + rng.below(600)) * 2.5
    expect gaps.within(ground.grid, view, margin) == plain_within(ground, view, margin)
  }
}
