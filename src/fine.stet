// Sums one area at a batch of stations, with a tile's 16 blocks or 16 cells in the lanes.
//
// Each station starts at the area's root, and takes a block whole if its error is allowed.
// Otherwise it opens the block's quarter, and goes on with the tile below. In a leaf it opens just
// that block, into its cells. The whole batch goes down a level at a time, so the loops are long,
// and have no branch that's hard to predict.
import masks
import ./area { Area, area_side }
import ./nearest { Corner }
import ./pyramid { Node, Pyramid, Scale, Spot }
import ./rows { Lane, Row, lanes, zeros }
import ./series { Allowance, Estimate, Sight, sight_count }
import ./stances { Rest, Viewer }
import ./tiles { Tile, block_columns, block_rows, has_ground }

part proofs/fine

pub const batch_size = 32

// In meters.
type Sums { pulls: Row = zeros, errors: Row = zeros, terms: ProofOnly<List<Term>> = proof_only([]) }

// A step is the index of a tile, or of a block of 4 x 4 cells, times `batch_size`, plus a viewer's.
pub type Walker {
  steps: List<u32> = [],
  next_steps: List<u32> = [],
  opened: List<u16> = [],  // for each step, a bit for each lane that wasn't taken
  sums: List<Sums> = List.filled(batch_size, Sums {}),
  sights: List<Sight<Row>> = List.filled(sight_count, series.no_sights),
}

pub fn Walker.new() -> Walker { Walker {} }

// `detail` has blocks of 4 x 4 cells in its leaves. The sums leave out each station's 16 nearest
// cells, and are in meters.
pub fn Walker.sum(
  edit self,
  area: Area,
  detail: Pyramid,
  cell_size: F64,
  allowance: Allowance,
  viewers: [Viewer],
  edit found: [Estimate],
) {
  require viewers.size <= batch_size, found.size == viewers.size
  proved require detail.summarizes(area)
  claim every i in 0..viewers.size { is_area_sum(found[i], area.cells, cell_size, viewers[i]) }

  spec scene = Scene { cells: area.cells, detail, cell_size, viewers }
  var count = viewers.size
  @steps.grow_to(count, 0)
  for i in 0..count {
    (@steps[i], @sums[i]) = (u32(detail.root() * batch_size + i), Sums {})
  }

  proof walk_begins(scene, @steps[..count], @sums)
  for level in reverse 0..detail.top_level() + 1 {
    // Each known spot is in just one of a station's terms or its steps.
    invariant count <= @steps.size, scene.is_walked(@sums, @steps[..count], level - 1)

    @opened.grow_to(count, 0)
    @next_steps.grow_to(lanes * count, 0)
    steps = @steps[..count]
    spec before = @sums
    weigh_tiles(
      proof_only(scene),
      detail,
      detail.scale(level, cell_size),
      allowance,
      viewers,
      steps,
      edit @sights,
      edit @opened,
      edit @sums,
    )
    count = if level > 0 {
      list_quarters(detail, proof_only(level), steps, @opened, edit @next_steps)
    } else {
      list_blocks(detail, steps, @opened, edit @next_steps)
    }

    swap(edit @steps, edit @next_steps)
  }

  weigh_cells(
    proof_only(scene),
    area.cells,
    F32(cell_size),
    viewers,
    @steps[..count],
    edit @sights,
    edit @sums,
  )
  add_lanes(@sums, edit found)
  prove every i in 0..viewers.size { is_area_sum(found[i], area.cells, cell_size, viewers[i]) } by {
    walk_ends(found[i], @sums[i], scene.view(i), area)
  }
}

simd fn add_lanes(sums: [Sums], edit found: [Estimate]) {
  claim every i in 0..found.size {
    i < sums.size and identical(found[i], Estimate {
      pull: rows.total(sums[i].pulls),
      error: rows.total(sums[i].errors),
    })
  }

  for i, edit total in found {
    total = Estimate { pull: rows.total(sums[i].pulls), error: rows.total(sums[i].errors) }
  }
}

inline fn index_of(step: u32) -> Size { Int(step / batch_size) }
inline fn viewer_of(step: u32) -> Size { Int(step % batch_size) }

inline fn block_sight(tile: Tile, node: Node, scale: Scale, viewer: Viewer, k: Lane) -> Sight<F32> {
  x = block_center(viewer.x + viewer.x_rest, node.left, scale.per_cell, block_columns[k])
  y = block_center(viewer.y + viewer.y_rest, node.top, scale.per_cell, block_rows[k])
  series.sight(x, y, (tile.height[k] - viewer.height) * scale.per_meter, tile.hh[k])
}

// Along one axis, from the station and in the block's side.
inline fn block_center(station: F32, tile_start: F32, per_cell: F32, in_tile: F32) -> F32 {
  station.mul_add(-per_cell, tile_start.mul_add(per_cell, in_tile))
}

simd fn weigh_tiles(
  scene: ProofOnly<Scene>,
  tree: Pyramid,
  scale: Scale,
  allowance: Allowance,
  viewers: [Viewer],
  steps: [u32],
  edit sights: [Sight<Row>],
  edit opened: [u16],
  edit sums: [Sums],
) {
  require sights.size == sight_count, sums.size == batch_size
  proved require identical(tree, scene.detail),
    identical(viewers, scene.viewers),
    tree.fits_an_area()
  proved require scale.level <= 3, identical(scale, tree.scale_of(u8(scale.level), scene.cell_size))
  proved require are_at_level(tree, steps, scale.level),
    scene.adds_up(sums),
    steps.size <= opened.size
  claim scene.is_weighed(old sums, sums, steps, opened, steps.size, scale.level)

  spec weighing = Weighing { scene, scale, steps, start: sums }

  // This turns a quarter's refused blocks into the whole quarter, unless it's in a leaf.
  whole_quarter: u16 = if scale.level > 0 { 15 } else { 0 }
  for first in 0..steps.size by sight_count {
    some_steps = steps[first..min(first + sight_count, steps.size)]
    for i, step in some_steps {
      invariant every j in 0..i { scene.sees_tile(sights[j], scale, steps[first + j]) }

      (tile, node, viewer) =
        (tree.tiles[index_of(step)], tree.nodes[index_of(step)], viewers[viewer_of(step)])
      look_at_tile(tile, node, scale, viewer, edit sights[i])
    }

    for i, step in some_steps {
      invariant scene.is_weighed(old sums, sums, steps, opened, first + i, scale.level)

      spec before = Progress { sums, opened }
      tile = tree.tiles[index_of(step)]
      edit own = sums[viewer_of(step)]
      lanes_opened = series.by_gaps(has_gaps(tile), is_partial => {
        weigh_tile(tile, sights[i], is_partial, scale, allowance, whole_quarter, edit own)
      })

      opened[first + i] = lanes_opened

      own.terms = proof_only(own.terms + [Term.blocks(index_of(step), lanes_opened)])
      proof weighing.goes_on(first + i, sights[i], before, Progress { sums, opened })
    }
  }
}

inline fn look_at_tile(
  tile: Tile,
  node: Node,
  scale: Scale,
  viewer: Viewer,
  edit centers: Sight<Row>,
) {
  claim are_centers(centers, tile, node, scale, viewer)

  series.look(edit centers, k => block_sight(tile, node, scale, viewer, k))
}

inline fn has_gaps(tile: Tile) -> Bool {
  claim result == any k in 0..lanes { tile.known[k] < 1.0 }

  masks.bitmask_x16(k => tile.known[k] < 1.0) != 0
}

// Adds the blocks that are taken, and returns a bit for each that's opened.
inline fn weigh_tile(
  tile: Tile,
  centers: Sight<Row>,
  is_partial: Bool,
  scale: Scale,
  allowance: Allowance,
  whole_quarter: u16,
  edit sums: Sums,
) -> u16 {
  proved require tiles.has_shares(tile), is_partial == any k in 0..lanes { tile.known[k] < 1.0 }
  proved require whole_quarter == 0 or whole_quarter == 15
  claim is_added(old sums, sums, tile, centers, scale, result),
    identical(sums.terms, old sums.terms)
  claim if tiles.is_blank(tile) { result == 0 }
  claim if whole_quarter == 15 { is_in_quarters(result) }

  var pulls = zeros, errors = zeros
  for k in 0..lanes {
    guess = series.of_block(tiles.block_at(tile, k), series.sight_at(centers, k), is_partial)
    (pulls[k], errors[k]) = (guess.pull, guess.error)
  }

  known = if is_partial { masks.bitmask_x16(k => tile.known[k] > 0.0) } else { u16(0xffff) }
  refused = known & ~masks.bitmask_x16(k => {
    allowance.allows(
      Estimate { pull: pulls[k], error: errors[k] },
      series.sight_at(centers, k),
      scale.per_meter,
    )
  })

  opened = widen(refused, whole_quarter)
  taken = known & ~opened
  prove every k in 0..lanes { has_bit(known, k) == has_ground(tile, k) }
  prove every k in 0..lanes {
    has_bit(taken, k) == (has_bit(known, k) and not has_bit(opened, k))
  }

  add_taken(edit sums.pulls, pulls, scale.meters, taken)
  add_taken(edit sums.errors, errors, scale.meters, taken)
  opened
}

inline fn widen(refused: u16, whole_quarter: u16) -> u16 {
  proved require whole_quarter == 0 or whole_quarter == 15
  claim every k in 0..lanes { has_bit(result, k) or not has_bit(refused, k) }
  claim if refused == 0 { result == 0 }
  claim if whole_quarter == 15 { is_in_quarters(result) }

  pairs = refused | (refused >> 1)
  refused | (((pairs | (pairs >> 2)) & 0x1111) * whole_quarter)
}

inline fn add_taken(edit sums: Row, values: Row, meters: F32, taken: u16) {
  claim every k in 0..lanes {
    identical(
      sums[k],
      if has_bit(taken, k) { values[k].mul_add(meters, (old sums)[k]) } else { (old sums)[k] },
    )
  }

  for k in 0..lanes {
    sums[k] = if ((taken >> k) & 1) == 1 { values[k].mul_add(meters, sums[k]) } else { sums[k] }
  }
}

// For each set of quarters, how far the steps of its members are from that of the first quarter.
const quarter_offsets: List<[u32; 4]> = List.filled_by(16, set => {
  var offsets = [u32(0); 4]
  for i, quarter in members(set) { offsets[i] = u32(quarter * batch_size) }
  offsets
})

// The same for each set of the eight blocks in half of a leaf. Blocks are numbered line by line
// across their area.
const block_offsets: BlockTable = List.filled_by(256, set => {
  var offsets = [u32(0); 8]
  for i, k in members(set) {
    offsets[i] = u32((tiles.row_of(k) * blocks_across + tiles.column_of(k)) * batch_size)
  }

  offsets
})

const blocks_across = area_side / 4

fn members(set: Int) -> List<Int> { List.filled_by(8, i => i).filter(i => (set >> i) % 2 == 1) }

simd fn list_quarters(
  tree: Pyramid,
  level: ProofOnly<Size>,
  steps: [u32],
  opened: [u16],
  edit next_steps: [u32],
) -> Size {
  proved require level > 0,
    are_at_level(tree, steps, level),
    are_opened(tree, steps, opened, steps.size, level)
  claim result <= next_steps.size,
    are_listed(tree, steps, opened, steps.size, next_steps[..result], level - 1)

  var count: Size = 0
  for i, step in steps {
    spec before = next_steps[..count]
    set = quarters_in(opened[i])
    first = tree.nodes[index_of(step)].quarters * batch_size + step % batch_size
    store_steps(first, quarter_offsets[Int(set)], edit next_steps[count..count + 4])
    spec added = next_steps[count..count + set.count_ones()]
    proof quarters_are_listed(tree, step, opened[i], set, added, level)
    proof one_more_listed(tree, steps, opened, i, before, added, level - 1)
    count += set.count_ones()
  }

  count
}

// The product gathers a bit from each quarter.
inline fn quarters_in(opened: u16) -> u32 {
  claim result < 16,
    result.count_ones() <= 4,
    every q in 0..4 { has_bit(result, q) == has_bit(opened, 4 * q) }

  (((u32(opened) & 0x1111) * 0x1248) >> 12) & 15
}

inline fn store_steps<n>(first: u32, offsets: [u32; n], edit stored: [u32]) {
  require stored.size == n
  claim every k in 0..n { stored[k] == first + offsets[k] }

  for k in 0..n { stored[k] = first + offsets[k] }
}

simd fn list_blocks(tree: Pyramid, steps: [u32], opened: [u16], edit next_steps: [u32]) -> Size {
  proved require tree.fits_an_area(), are_at_level(tree, steps, 0), steps.size <= opened.size
  claim result <= next_steps.size,
    are_listed(tree, steps, opened, steps.size, next_steps[..result], -1)

  var count: Size = 0
  for i, step in steps {
    spec (before, start) = (next_steps[..count], count)
    leaf = tree.nodes[index_of(step)]
    corner = (leaf.row * blocks_across + leaf.column) * (4 * batch_size) + step % batch_size
    (north, south) = (u8.wrap(opened[i]), u8.wrap(opened[i] >> 8))
    store_steps(corner, block_offsets[Int(north)], edit next_steps[count..count + 8])
    count += north.count_ones()
    spec middle = count
    store_steps(
      corner + 2 * blocks_across * batch_size,
      block_offsets[Int(south)],
      edit next_steps[count..count + 8],
    )
    count += south.count_ones()

    spec (first, second) = (next_steps[start..middle], next_steps[middle..count])
    proof blocks_are_listed(tree, step, opened[i], first, second)
    proof one_more_listed(tree, steps, opened, i, before, first + second, -1)
  }

  count
}

// The centers of a block's cells, from its northwest corner.
const cell_columns: Row = [
  0.5, 1.5, 2.5, 3.5, 0.5, 1.5, 2.5, 3.5, 0.5, 1.5, 2.5, 3.5, 0.5, 1.5, 2.5, 3.5,
]

const cell_rows: Row = [
  0.5, 0.5, 0.5, 0.5, 1.5, 1.5, 1.5, 1.5, 2.5, 2.5, 2.5, 2.5, 3.5, 3.5, 3.5, 3.5,
]

// Where each column or row of blocks starts. A load costs less than a conversion.
const block_starts: List<F32> = List.filled_by(blocks_across, i => F32(4 * i))

// From the station's nearest corner.
inline fn cell_center(column: Size, row: Size, viewer: Viewer, k: Lane) -> (F32, F32) {
  require column < blocks_across, row < blocks_across

  (cell_columns[k] + block_starts[column] - viewer.x, cell_rows[k] + block_starts[row] - viewer.y)
}

simd fn weigh_cells(
  scene: ProofOnly<Scene>,
  cells: [F32],
  cell_size: F32,
  viewers: [Viewer],
  steps: [u32],
  edit sights: [Sight<Row>],
  edit sums: [Sums],
) {
  require sights.size == sight_count, sums.size == batch_size
  proved require identical(cells, scene.cells), identical(viewers, scene.viewers)
  proved require identical(cell_size, F32(scene.cell_size)), scene.is_walked(sums, steps, -1)
  claim scene.is_walked(sums, steps[steps.size..], -1)

  per_meter = 1.0 / cell_size
  for first in 0..steps.size by sight_count {
    some_steps = steps[first..min(first + sight_count, steps.size)]
    for i, step in some_steps {
      look_at_cells(scene, cells, per_meter, viewers[viewer_of(step)], step, edit sights[i])
    }

    for i, step in some_steps {
      spec before = sums
      edit own = sums[viewer_of(step)]
      add_cells(sights[i], cell_size, edit own)
      own.terms = proof_only(own.terms + [Term.cells(spot_of(step))])
      proof one_more_block(scene, before, sums, sights[i], steps[first + i..])
    }
  }
}

inline fn spot_of(step: u32) -> Spot {
  Spot { column: index_of(step) % blocks_across, row: index_of(step) / blocks_across }
}

inline fn look_at_cells(
  scene: ProofOnly<Scene>,
  cells: [F32],
  per_meter: F32,
  viewer: Viewer,
  step: u32,
  edit centers: Sight<Row>,
) {
  proved require identical(cells, scene.cells), identical(per_meter, 1.0 / F32(scene.cell_size))
  proved require viewer_of(step) < scene.viewers.size,
    identical(viewer, scene.viewers[viewer_of(step)])
  claim scene.sees_cells(centers, step)

  Spot { column, row } = spot_of(step)
  corner = (row * area_side + column) * 4
  window = cells[corner..corner + 3 * area_side + 4]
  var heights = zeros
  for k in 0..lanes { heights[k] = window[k / 4 * area_side + k % 4] }
  series.look(edit centers, k => {
    (x, y) = cell_center(column, row, viewer, k)

    // Only the 16 nearest cells are this close to the corner. They're made to look level.
    rise = if x.mul_add(x, y * y) > 5.0 { (heights[k] - viewer.height) * per_meter } else { 0.0 }
    series.sight(x - viewer.x_rest, y - viewer.y_rest, rise, 0.0)
  })

  prove every k in 0..lanes {
    identical(cell_pull(centers, k), pull_of_cell(scene.view(viewer_of(step)), spot_of(step), k))
  } by {
    nearest_cells_are_close(column, row, viewer, k)
    prove identical(heights[k], cells[(4 * row + k / 4) * area_side + 4 * column + k % 4])
  }
}

// A gap's pull is a NaN.
inline fn cell_pull(centers: Sight<Row>, k: Lane) -> F32 {
  rows.larger(series.of_cell(series.sight_at(centers, k)), 0.0)
}

inline fn add_cells(centers: Sight<Row>, cell_size: F32, edit sums: Sums) {
  claim has_cells_added(old sums, sums, centers, cell_size), identical(sums.terms, old sums.terms)

  for k in 0..lanes {
    pull = cell_pull(centers, k)
    sums.pulls[k] = pull.mul_add(cell_size, sums.pulls[k])
    sums.errors[k] = pull.mul_add(cell_size * series.cell_error, sums.errors[k])
  }
}

// The rest says what `Walker.sum` claims. proofs/fine.stet has the reasons.

// One addition to a station's lanes: the blocks of a tile that weren't opened, or 4 x 4 cells.
type Term = blocks(Size, u16) | cells(Spot)

// All that a station's terms are worked out from.
spec data View { cells: List<F32>, detail: Pyramid, cell_size: F64, viewer: Viewer }

// What the vector code has in a lane after it has added these terms.
spec fn lane_sum(view: View, terms: [Term], k: Lane) -> Estimate {
  last = terms.last() else return Estimate { pull: 0.0, error: 0.0 }
  with_term(lane_sum(view, terms[..terms.size - 1], k), view, last, k)
}

spec fn with_term(sum: Estimate, view: View, term: Term, k: Lane) -> Estimate {
  opaque
  match term {
    :blocks(index, opened) => {
      if not is_taken(view.detail, index, opened, k) { return sum }
      (tile, node) = (view.detail.tiles[index], view.detail.nodes[index])
      scale = view.detail.scale_of(node.level, view.cell_size)
      with_block(sum, tile, k, block_sight(tile, node, scale, view.viewer, k), scale)
    }
    :cells(spot) => with_cell(sum, pull_of_cell(view, spot, k), F32(view.cell_size))
  }
}

spec fn is_taken(detail: Pyramid, index: Int, opened: u16, k: Int) -> Bool {
  0 <= index < detail.tiles.size and has_ground(detail.tiles[index], k) and not has_bit(opened, k)
}

spec fn with_block(
  sum: Estimate,
  tile: Tile,
  k: Lane,
  center: Sight<F32>,
  scale: Scale,
) -> Estimate {
  guess =
    series.of_block(tiles.block_at(tile, k), center, any j in 0..lanes { tile.known[j] < 1.0 })
  Estimate {
    pull: guess.pull.mul_add(scale.meters, sum.pull),
    error: guess.error.mul_add(scale.meters, sum.error),
  }
}

spec fn with_cell(sum: Estimate, pull: F32, cell_size: F32) -> Estimate {
  Estimate {
    pull: pull.mul_add(cell_size, sum.pull),
    error: pull.mul_add(cell_size * series.cell_error, sum.error),
  }
}

// The station's 16 nearest cells are level with it here, since nearest.stet sums them.
spec fn pull_of_cell(view: View, spot: Spot, k: Lane) -> F32 {
  if spot.column >= blocks_across or spot.row >= blocks_across { return 0.0 }
  (column, row, viewer) = (4 * spot.column + k % 4, 4 * spot.row + k / 4, view.viewer)
  height = view.cells.get(row * area_side + column) else F32.nan()
  rise = if viewer.corner.is_near(column, row) {
    0.0
  } else {
    (height - viewer.height) * (1.0 / F32(view.cell_size))
  }

  (x, y) = cell_center(spot.column, spot.row, viewer, k)
  rows.larger(series.of_cell(series.sight(x - viewer.x_rest, y - viewer.y_rest, rise, 0.0)), 0.0)
}

// The term has the 4 x 4 cells at `spot`, one by one or inside a block.
spec fn Term.includes(self, detail: Pyramid, spot: Spot) -> Bool {
  match self {
    :blocks(index, opened) => index < detail.nodes.size
      and detail.nodes[index].holds(spot)
      and is_taken(detail, index, opened, spot.lane(detail.nodes[index].level))
    :cells(own) => own == spot
  }
}

spec fn times_counted(terms: [Term], detail: Pyramid, spot: Spot) -> Int {
  terms.count(term => term.includes(detail, spot))
}

// No block that's taken whole has one of the station's 16 nearest cells in it.
spec fn Term.spares_nearest(self, view: View) -> Bool {
  self is :cells(_) or every x in 0..area_side {
    every y in 0..area_side {
      not (view.viewer.corner.is_near(x, y)
        and @includes(view.detail, Spot { column: x / 4, row: y / 4 }))
    }
  }
}

spec fn Sums.adds_up(self, view: View) -> Bool {
  (every k in 0..lanes {
    identical(Estimate { pull: @pulls[k], error: @errors[k] }, lane_sum(view, @terms, k))
  }) and every term in @terms { term.spares_nearest(view) }
}

spec fn counts_once(found: Estimate, sums: Sums, view: View) -> Bool {
  identical(found, Estimate { pull: rows.total(sums.pulls), error: rows.total(sums.errors) })
    and sums.adds_up(view)
    and every x in 0..area_side {
      every y in 0..area_side {
        if view.cells.get(y * area_side + x) is some(height) and not height.is_nan() {
          times_counted(sums.terms, view.detail, Spot { column: x / 4, row: y / 4 }) == 1
        }
      }
    }
}

// `found` is the total of some terms, which have each of an area's known cells exactly once, and
// give no pull to the station's 16 nearest.
pub spec fn is_area_sum(found: Estimate, cells: [F32], cell_size: F64, viewer: Viewer) -> Bool {
  opaque
  any sums: Sums, detail: Pyramid {
    counts_once(found, sums, View { cells, detail, cell_size, viewer })
  }
}
