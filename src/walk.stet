// Sums a pyramid at a batch of stations. Each starts at the root, and takes a block whole if its
// error bound is allowed. Otherwise it opens the block's quarter, and goes on with the tile below.
// The whole batch goes down a level at a time, so the loops are long and have no branch that's hard
// to predict.
import masks
import ./area { Area, area_side }
import ./pyramid { Node, Pyramid }
import ./rows { Row, lane_columns, lane_rows, lanes }
import ./series { Estimate }
import ./tiles { Tile, block_columns, block_rows }

pub const batch_size = 32

// The areas from `west` to `east` and from `north` to `south`, inclusive.
pub data Zone { west: u32 = 0, east: u32 = 0, north: u32 = 0, south: u32 = 0 }

// A station, in cells from the pyramid's northwest corner. x and y are the corner of a cell that's
// nearest to it, and the rests make up the difference, so that F32 is precise enough on any grid.
pub data Viewer {
  x: F32,
  y: F32,
  x_rest: F32,
  y_rest: F32,
  height: F32,
  allowance: Allowance,
  zone: Zone = Zone {},
}

// A block may be wrong by this share of its own pull, plus this many meters.
pub data Allowance { relative: F32, absolute: F32 }

// In meters.
pub data Sums { pulls: Row = [0.0; lanes], errors: Row = [0.0; lanes] }

// A step is the index of a tile, or of a block of 4 x 4 cells, times `batch_size`, plus a viewer's.
pub data Walker {
  steps: List<u32> = [],
  next_steps: List<u32> = [],
  opened: List<u16> = [],  // for each step, a bit for each lane that wasn't taken
  sums: List<Sums> = List.filled(batch_size, Sums {}),
}

// Sums an area, whose pyramid has blocks of 4 x 4 cells in its leaves. It leaves out each station's
// 16 nearest cells.
pub fn Walker.sum_area(
  edit self,
  square: Area,
  detail: Pyramid,
  cell_size: F64,
  viewers: [Viewer],
) {
  var count = @start(detail, viewers)
  for level in reverse 1..=detail.top_level() {
    weigh(
      detail,
      Scale(detail, level, cell_size),
      viewers,
      @steps[..count],
      edit @opened,
      edit @sums,
      :quarters,
    )
    count = @open_quarters(detail, count)
  }

  weigh(
    detail,
    Scale(detail, 0, cell_size),
    viewers,
    @steps[..count],
    edit @opened,
    edit @sums,
    :blocks,
  )
  @next_steps.grow_to(lanes * count, 0)
  count = list_blocks(detail.nodes, @steps[..count], @opened, edit @next_steps)
  weigh_cells(square.cells, F32(cell_size), viewers, @next_steps[..count], edit @sums)
}

// Sums a grid, whose pyramid has an area in each leaf. It leaves out each station's zone. A leaf's
// blocks are taken whatever their errors.
pub fn Walker.sum_beyond_zones(edit self, whole: Pyramid, cell_size: F64, viewers: [Viewer]) {
  var count = @start(whole, viewers)

  // A lone area is in every zone.
  if whole.top_level() == 0 { return }

  for level in reverse 1..=whole.top_level() {
    weigh(
      whole,
      Scale(whole, level, cell_size),
      viewers,
      @steps[..count],
      edit @opened,
      edit @sums,
      :quarters_and_zone,
    )
    if level == 1 {
      for i, step in @steps[..count] {
        @opened[i] &= ~in_zone(whole.nodes[index_of(step)], 1, viewers[viewer_of(step)].zone)
      }
    }

    count = @open_quarters(whole, count)
  }

  weigh(
    whole,
    Scale(whole, 0, cell_size),
    viewers,
    @steps[..count],
    edit @opened,
    edit @sums,
    :nothing,
  )
}

// Passes on each viewer's latest sum, in meters.
pub inline fn Walker.each_sum(self, count: Size, handle: fn(Size, Estimate)) {
  for i, sum in totals(@sums[..count])[..count] { handle(i, sum) }
}

simd fn totals(sums: [Sums]) -> [Estimate; batch_size] {
  var found = [Estimate { pull: 0.0, error: 0.0 }; batch_size]
  for i, own in sums {
    found[i] = Estimate { pull: rows.total(own.pulls), error: rows.total(own.errors) }
  }

  found
}

inline fn index_of(step: u32) -> Size { Int(step / batch_size) }
inline fn viewer_of(step: u32) -> Size { Int(step % batch_size) }

fn Walker.start(edit self, tree: Pyramid, viewers: [Viewer]) -> Size {
  require viewers.size <= batch_size

  @sums[..viewers.size].fill(Sums {})
  @make_room(viewers.size)
  for i in 0..viewers.size { @steps[i] = u32(tree.root() * batch_size + i) }
  viewers.size
}

fn Walker.make_room(edit self, count: Size) {
  @steps.grow_to(count, 0)
  @opened.grow_to(count, 0)
}

// Replaces the steps by those for their opened quarters, and returns how many there are.
fn Walker.open_quarters(edit self, tree: Pyramid, count: Size) -> Size {
  @next_steps.grow_to(4 * count, 0)
  found = list_quarters(tree.nodes, @steps[..count], @opened, edit @next_steps)
  swap(edit @steps, edit @next_steps)
  @make_room(found)
  found
}

// For each set of quarters, how far the steps of its members are from that of the first quarter.
const quarter_offsets: List<[u32; 4]> = List.filled_by(16, set => {
  var offsets = [u32(0); 4]
  for i, quarter in members(set) { offsets[i] = u32(quarter * batch_size) }
  offsets
})

// The same for each set of the eight blocks in half of a leaf. Blocks are numbered line by line
// across their area.
const block_offsets: List<[u32; 8]> = List.filled_by(256, set => {
  var offsets = [u32(0); 8]
  for i, k in members(set) {
    offsets[i] = u32((tiles.row_of(k) * blocks_across + tiles.column_of(k)) * batch_size)
  }

  offsets
})

const blocks_across = area_side / 4

fn members(set: Int) -> List<Int> { List.filled_by(8, i => i).filter(i => (set >> i) % 2 == 1) }

simd fn list_quarters(nodes: [Node], steps: [u32], opened: [u16], edit next_steps: [u32]) -> Size {
  var count: Size = 0
  for i, step in steps {
    // The product gathers a bit from each quarter.
    set = (((u32(opened[i]) & 0x1111) * 0x1248) >> 12) & 15
    first = nodes[index_of(step)].quarters * batch_size + step % batch_size
    edit stored = next_steps[count..count + 4]
    for k in 0..4 { stored[k] = first +% quarter_offsets[Int(set)][k] }
    count += set.count_ones()
  }

  count
}

simd fn list_blocks(nodes: [Node], steps: [u32], opened: [u16], edit next_steps: [u32]) -> Size {
  var count: Size = 0
  for i, step in steps {
    leaf = nodes[index_of(step)]
    corner = (leaf.row *% blocks_across +% leaf.column) *% (4 * batch_size) +% step % batch_size
    for half in 0..2 {
      set = u8.wrap(opened[i] >> (8 * half))
      first = corner +% u32(half * 2 * blocks_across * batch_size)
      edit stored = next_steps[count..count + 8]
      for k in 0..8 { stored[k] = first +% block_offsets[Int(set)][k] }
      count += set.count_ones()
    }
  }

  count
}

// The size of a level's blocks.
data Scale { level: Size, per_cell: F32, per_meter: F32, meters: F32 }

fn Scale.new(tree: Pyramid, level: Size, cell_size: F64) -> Scale {
  side = F64(tree.side(level))
  Scale {
    level,
    per_cell: F32(1.0 / side),
    per_meter: F32(1.0 / (side * cell_size)),
    meters: F32(side * cell_size),
  }
}

// What's opened around a block that can't be taken.
type Opening = blocks | quarters | quarters_and_zone | nothing

simd fn weigh(
  tree: Pyramid,
  scale: Scale,
  viewers: [Viewer],
  steps: [u32],
  edit opened: [u16],
  edit sums: [Sums],
  opening: Opening,
) {
  for i, step in steps {
    (tile, node, viewer) =
      (tree.tiles[index_of(step)], tree.nodes[index_of(step)], viewers[viewer_of(step)])
    var pulls = [F32(0); lanes], errors = [F32(0); lanes]
    refused = if masks.bitmask_x16(k => tile.known[k] < 1.0) == 0 {
      estimate(tile, node, scale, viewer, false, edit pulls, edit errors)
    } else {
      estimate(tile, node, scale, viewer, true, edit pulls, edit errors)
    }

    left_out: u16 = match opening {
      :blocks => refused
      :quarters => whole_quarters(refused)
      :quarters_and_zone => whole_quarters(refused) | in_zone(node, scale.level, viewer.zone)
      :nothing => 0
    }

    opened[i] = left_out
    edit own = sums[viewer_of(step)]
    for k in 0..lanes {
      is_taken = ((left_out >> k) & 1) == 0
      own.pulls[k] = if is_taken {
        pulls[k].mul_add(scale.meters, own.pulls[k])
      } else {
        own.pulls[k]
      }

      own.errors[k] = if is_taken {
        errors[k].mul_add(scale.meters, own.errors[k])
      } else {
        own.errors[k]
      }
    }
  }
}

// Returns a bit for each block that's too close, or whose error isn't allowed.
inline fn estimate(
  tile: Tile,
  node: Node,
  scale: Scale,
  viewer: Viewer,
  has_gaps: Bool,
  edit pulls: Row,
  edit errors: Row,
) -> u16 {
  (left, top) = (node.left - viewer.x - viewer.x_rest, node.top - viewer.y - viewer.y_rest)
  absolute = viewer.allowance.absolute * scale.per_meter
  var is_refused = [false; lanes]
  for k in 0..lanes {
    block = tiles.block_at(tile, k)
    (x, y) =
      (left.mul_add(scale.per_cell, block_columns[k]), top.mul_add(scale.per_cell, block_rows[k]))
    guess = series.of_block(block, x, y, (block.height - viewer.height) * scale.per_meter, has_gaps)

    // A NaN, from a block that's right at the station, fails these tests too.
    is_good = (x * x + y * y >= series.least_distance * series.least_distance)
      & (guess.error <= guess.pull.mul_add(viewer.allowance.relative, absolute))
    is_empty = has_gaps & (block.known == 0.0)
    (pulls[k], errors[k]) = if is_empty { (0.0, 0.0) } else { (guess.pull, guess.error) }
    is_refused[k] = (not is_good) & (not is_empty)
  }

  masks.bitmask_x16(k => is_refused[k])
}

inline fn whole_quarters(blocks: u16) -> u16 {
  pairs = blocks | (blocks >> 1)
  ((pairs | (pairs >> 2)) & 0x1111) *% 15
}

// The lanes of a tile's quarters that hold some of the zone. Its level is above that of the areas.
inline fn in_zone(node: Node, level: Size, zone: Zone) -> u16 {
  shift = (level - 1) & 31
  across = halves(node.column, zone.west >> shift, zone.east >> shift, 0x0f0f)
  across & halves(node.row, zone.north >> shift, zone.south >> shift, 0x00ff)
}

inline fn halves(position: u32, first: u32, last: u32, first_half: u16) -> u16 {
  (from_first, length) = (position *% 2 -% first, last -% first)
  (first_half *% u16(from_first <= length)) | (~first_half *% u16(from_first +% 1 <= length))
}

simd fn weigh_cells(
  cells: [F32],
  cell_size: F32,
  viewers: [Viewer],
  steps: [u32],
  edit sums: [Sums],
) {
  per_meter = 1.0 / cell_size
  for step in steps {
    viewer = viewers[viewer_of(step)]
    (left, top) = (index_of(step) % blocks_across * 4, index_of(step) / blocks_across * 4)
    window = cells[top * area_side + left..top * area_side + left + 3 * area_side + 4]
    (west, north) = (F32(left) + 0.5 - viewer.x, F32(top) + 0.5 - viewer.y)

    var heights = [F32(0); lanes]
    for k in 0..lanes { heights[k] = window[k / 4 * area_side + k % 4] }
    edit own = sums[viewer_of(step)]
    for k in 0..lanes {
      (x, y) = (lane_columns[k] + west, lane_rows[k] + north)
      pull = series.of_cell(
        x - viewer.x_rest,
        y - viewer.y_rest,
        (heights[k] - viewer.height) * per_meter,
      )

      // A gap's pull is a NaN.
      counted = if (rows.larger(x.abs(), y.abs()) > 2.0) & (pull > 0.0) { pull } else { 0.0 }
      own.pulls[k] = counted.mul_add(cell_size, own.pulls[k])
      own.errors[k] = counted.mul_add(cell_size * series.cell_error, own.errors[k])
    }
  }
}
