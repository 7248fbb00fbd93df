// Sums one area at a batch of stations, with a tile's 16 blocks or 16 cells in the lanes.
//
// Each station starts at the area's root, and takes a block whole if its error is allowed.
// Otherwise it opens the block's quarter, and goes on with the tile below. In a leaf it opens just
// that block, into its cells. The whole batch goes down a level at a time, so the loops are long,
// and have no branch that's hard to predict.
import masks
import ./area { Area, area_side }
import ./nearest { Corner }
import ./pyramid { Node, Pyramid, Scale }
import ./rows { Row, lanes, zeros }
import ./series { Allowance, Estimate, Sight, sight_count }
import ./tiles { Tile, block_columns, block_rows }

pub const batch_size = 32

// How far a station is from the corner of a cell that's nearest to it, along one axis.
pub type Rest = F32 where -1.0 <= it <= 1.0

// A station, in cells from the area's northwest corner. x and y are its nearest corner.
pub type Viewer {
  x: F32,
  y: F32,
  x_rest: Rest,
  y_rest: Rest,
  height: F32,
  pub readonly corner: ProofOnly<Corner>,
}
  claim identical(@x, F32(@corner.x)), identical(@y, F32(@corner.y))

pub inline fn Viewer.new(corner: Corner, x_rest: Rest, y_rest: Rest, height: F32) -> Viewer {
  Viewer { x: F32(corner.x), y: F32(corner.y), x_rest, y_rest, height, corner: proof_only(corner) }
}

// In meters.
type Sums { pulls: Row = zeros, errors: Row = zeros }

// A step is the index of a tile, or of a block of 4 x 4 cells, times `batch_size`, plus a viewer's.
pub type Walker {
  steps: List<u32> = [],
  next_steps: List<u32> = [],
  opened: List<u16> = [],  // for each step, a bit for each lane that wasn't taken
  sums: List<Sums> = List.filled(batch_size, Sums {}),
  sights: List<Sight<Row>> = List.filled(sight_count, series.no_sights),
}

pub fn Walker.new() -> Walker { Walker {} }

// `detail` has blocks of 4 x 4 cells in its leaves. The sums leave out each station's 16 nearest
// cells, and are in meters.
pub fn Walker.sum(
  edit self,
  square: Area,
  detail: Pyramid,
  cell_size: F64,
  allowance: Allowance,
  viewers: [Viewer],
  edit found: [Estimate],
) {
  require viewers.size <= batch_size, found.size == viewers.size

  var count = viewers.size
  @steps.grow_to(count, 0)
  for i in 0..count { @steps[i] = u32(detail.root() * batch_size + i) }
  for level in reverse 0..=detail.top_level() {
    @opened.grow_to(count, 0)
    @next_steps.grow_to(lanes * count, 0)
    steps = @steps[..count]
    weigh_tiles(
      detail,
      detail.scale(level, cell_size),
      allowance,
      viewers,
      steps,
      edit @sights,
      edit @opened,
      edit @sums,
    )
    count = if level > 0 {
      list_quarters(detail.nodes, steps, @opened, edit @next_steps)
    } else {
      list_blocks(detail.nodes, steps, @opened, edit @next_steps)
    }

    swap(edit @steps, edit @next_steps)
  }

  weigh_cells(square.cells, F32(cell_size), viewers, @steps[..count], edit @sights, edit @sums)
  take_totals(edit @sums, edit found)
}

simd fn take_totals(edit sums: [Sums], edit found: [Estimate]) {
  for i, edit total in found {
    total = Estimate { pull: rows.total(sums[i].pulls), error: rows.total(sums[i].errors) }
    sums[i] = Sums {}
  }
}

inline fn index_of(step: u32) -> Size { Int(step / batch_size) }
inline fn viewer_of(step: u32) -> Size { Int(step % batch_size) }

simd fn weigh_tiles(
  tree: Pyramid,
  scale: Scale,
  allowance: Allowance,
  viewers: [Viewer],
  steps: [u32],
  edit sights: [Sight<Row>],
  edit opened: [u16],
  edit sums: [Sums],
) {
  require sights.size == sight_count, sums.size == batch_size

  // This turns a quarter's refused blocks into the whole quarter, unless it's in a leaf.
  whole_quarter: u16 = if scale.level > 0 { 15 } else { 0 }
  for first in 0..steps.size by sight_count {
    some_steps = steps[first..min(first + sight_count, steps.size)]
    for i, step in some_steps {
      (tile, node, viewer) =
        (tree.tiles[index_of(step)], tree.nodes[index_of(step)], viewers[viewer_of(step)])
      (east, south) = (viewer.x + viewer.x_rest, viewer.y + viewer.y_rest)
      series.look(edit sights[i], k => {
        x = east.mul_add(-scale.per_cell, node.left.mul_add(scale.per_cell, block_columns[k]))
        y = south.mul_add(-scale.per_cell, node.top.mul_add(scale.per_cell, block_rows[k]))
        series.sight(x, y, (tile.height[k] - viewer.height) * scale.per_meter, tile.hh[k])
      })
    }

    for i, step in some_steps {
      tile = tree.tiles[index_of(step)]
      edit own = sums[viewer_of(step)]
      opened[first + i] = if masks.bitmask_x16(k => tile.known[k] < 1.0) == 0 {
        weigh_tile(tile, sights[i], false, scale, allowance, whole_quarter, edit own)
      } else {
        weigh_tile(tile, sights[i], true, scale, allowance, whole_quarter, edit own)
      }
    }
  }
}

// Adds the blocks that are taken, and returns a bit for each that's opened.
inline fn weigh_tile(
  tile: Tile,
  centers: Sight<Row>,
  has_gaps: Bool,
  scale: Scale,
  allowance: Allowance,
  whole_quarter: u16,
  edit sums: Sums,
) -> u16 {
  var pulls = zeros, errors = zeros
  for k in 0..lanes {
    guess = series.of_block(tiles.block_at(tile, k), series.sight_at(centers, k), has_gaps)
    (pulls[k], errors[k]) = (guess.pull, guess.error)
  }

  known = if has_gaps { masks.bitmask_x16(k => tile.known[k] > 0.0) } else { u16(0xffff) }
  refused = known & ~masks.bitmask_x16(k => {
    allowance.allows(
      Estimate { pull: pulls[k], error: errors[k] },
      series.sight_at(centers, k),
      scale.per_meter,
    )
  })

  pairs = refused | (refused >> 1)
  opened = refused | (((pairs | (pairs >> 2)) & 0x1111) * whole_quarter)
  taken = known & ~opened
  for k in 0..lanes {
    is_taken = ((taken >> k) & 1) == 1
    sums.pulls[k] = if is_taken {
      pulls[k].mul_add(scale.meters, sums.pulls[k])
    } else {
      sums.pulls[k]
    }

    sums.errors[k] = if is_taken {
      errors[k].mul_add(scale.meters, sums.errors[k])
    } else {
      sums.errors[k]
    }
  }

  opened
}

// For each set of quarters, how far the steps of its members are from that of the first quarter.
const quarter_offsets: List<[u32; 4]> = List.filled_by(16, set => {
  var offsets = [u32(0); 4]
  for i, quarter in members(set) { offsets[i] = u32(quarter * batch_size) }
  offsets
})

// The same for each set of the eight blocks in half of a leaf. Blocks are numbered line by line
// across their area.
const block_offsets: List<[u32; 8]> = List.filled_by(256, set => {
  var offsets = [u32(0); 8]
  for i, k in members(set) {
    offsets[i] = u32((tiles.row_of(k) * blocks_across + tiles.column_of(k)) * batch_size)
  }

  offsets
})

const blocks_across = area_side / 4

fn members(set: Int) -> List<Int> { List.filled_by(8, i => i).filter(i => (set >> i) % 2 == 1) }

simd fn list_quarters(nodes: [Node], steps: [u32], opened: [u16], edit next_steps: [u32]) -> Size {
  var count: Size = 0
  for i, step in steps {
    // The product gathers a bit from each quarter.
    set = (((u32(opened[i]) & 0x1111) * 0x1248) >> 12) & 15
    first = nodes[index_of(step)].quarters * batch_size + step % batch_size
    edit stored = next_steps[count..count + 4]
    for k in 0..4 { stored[k] = first + quarter_offsets[Int(set)][k] }
    count += set.count_ones()
  }

  count
}

simd fn list_blocks(nodes: [Node], steps: [u32], opened: [u16], edit next_steps: [u32]) -> Size {
  var count: Size = 0
  for i, step in steps {
    leaf = nodes[index_of(step)]
    corner = (leaf.row * blocks_across + leaf.column) * (4 * batch_size) + step % batch_size
    for half in 0..2 {
      set = u8.wrap(opened[i] >> (8 * half))
      first = corner + u32(half * 2 * blocks_across * batch_size)
      edit stored = next_steps[count..count + 8]
      for k in 0..8 { stored[k] = first + block_offsets[Int(set)][k] }
      count += set.count_ones()
    }
  }

  count
}

// The centers of a block's cells, from its northwest corner.
const cell_columns: Row = [
  0.5, 1.5, 2.5, 3.5, 0.5, 1.5, 2.5, 3.5, 0.5, 1.5, 2.5, 3.5, 0.5, 1.5, 2.5, 3.5,
]

const cell_rows: Row = [
  0.5, 0.5, 0.5, 0.5, 1.5, 1.5, 1.5, 1.5, 2.5, 2.5, 2.5, 2.5, 3.5, 3.5, 3.5, 3.5,
]

// Where each column or row of blocks starts. A load costs less than a conversion.
const block_starts: List<F32> = List.filled_by(blocks_across, i => F32(4 * i))

simd fn weigh_cells(
  cells: [F32],
  cell_size: F32,
  viewers: [Viewer],
  steps: [u32],
  edit sights: [Sight<Row>],
  edit sums: [Sums],
) {
  require sights.size == sight_count, sums.size == batch_size

  per_meter = 1.0 / cell_size
  for first in 0..steps.size by sight_count {
    some_steps = steps[first..min(first + sight_count, steps.size)]
    for i, step in some_steps {
      viewer = viewers[viewer_of(step)]
      (column, row) = (index_of(step) % blocks_across, index_of(step) / blocks_across)
      corner = (row * area_side + column) * 4
      window = cells[corner..corner + 3 * area_side + 4]
      var heights = zeros
      for k in 0..lanes { heights[k] = window[k / 4 * area_side + k % 4] }
      series.look(edit sights[i], k => {
        x = cell_columns[k] + block_starts[column] - viewer.x
        y = cell_rows[k] + block_starts[row] - viewer.y

        // Only the 16 nearest cells are this close to the corner. They're made to look level.
        rise = if x.mul_add(x, y * y) > 5.0 {
          (heights[k] - viewer.height) * per_meter
        } else {
          0.0
        }

        series.sight(x - viewer.x_rest, y - viewer.y_rest, rise, 0.0)
      })
    }

    for i, step in some_steps {
      edit own = sums[viewer_of(step)]
      for k in 0..lanes {
        // A gap's pull is a NaN.
        pull = rows.larger(series.of_cell(series.sight_at(sights[i], k)), 0.0)
        own.pulls[k] = pull.mul_add(cell_size, own.pulls[k])
        own.errors[k] = pull.mul_add(cell_size * series.cell_error, own.errors[k])
      }
    }
  }
}
