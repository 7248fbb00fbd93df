// Sums what's beyond their zones at 16 stations, with one station in each lane. Neighbors want
// nearly the same distant blocks, so each block is loaded once for them all.
//
// A station takes a block whole if its error is allowed, and otherwise goes on with its four parts.
// It has its own bit in every step, so its sum doesn't depend on the others.
import masks
import ./pyramid { Pyramid, Scale }
import ./rows { Lane, Row, lanes, zeros }
import ./series { Allowance, Estimate, Sight, Sum, sight_count }
import ./tiles { block_columns, block_rows }

// The areas from `west` to `east` and from `north` to `south`, inclusive.
pub data Zone<T> { west: T, east: T, north: T, south: T }

type Indexes = [u32; lanes]

// The stations, in cells from the grid's northwest corner. The rests make up what x and y lost to
// rounding, so that F32 is precise enough on any grid.
pub type Group {
  members: u16 = 0,
  x: Row = zeros,
  y: Row = zeros,
  x_rest: Row = zeros,
  y_rest: Row = zeros,
  height: Row = zeros,
  absolute: Row = zeros,  // each station has its own absolute allowance
  zones: Zone<Indexes> = Zone {
    west: [0; lanes],
    east: [0; lanes],
    north: [0; lanes],
    south: [0; lanes],
  },
}

pub fn Group.new() -> Group { Group {} }

pub inline fn Group.set(
  edit self,
  k: Lane,
  x: F64,
  y: F64,
  height: F32,
  absolute: F32,
  zone: Zone<u32>,
) {
  @members |= u16(1) << k
  (@x[k], @y[k], @height[k], @absolute[k]) = (F32(x), F32(y), height, absolute)
  (@x_rest[k], @y_rest[k]) = (F32(x - F64(F32(x))), F32(y - F64(F32(y))))
  (@zones.west[k], @zones.east[k]) = (zone.west, zone.east)
  (@zones.north[k], @zones.south[k]) = (zone.north, zone.south)
}

// A block is its tile's index times 16, plus its lane. `members` are the stations that have come to
// it.
data Step { block: u32 = 0, members: u16 = 0 }

// A step in `quarters` stands for its block and the next three.
pub type Walker {
  quarters: List<Step> = [],
  next_quarters: List<Step> = [],
  blocks: List<Step> = [],
  sights: List<Sight<Row>> = List.filled(sight_count, series.no_sights),
}

pub fn Walker.new() -> Walker { Walker {} }

type Sums { pulls: [F64; lanes] = [0.0; lanes], errors: [F64; lanes] = [0.0; lanes] }

// `whole` has an area in each leaf. A leaf's blocks have no parts, so they're taken whatever their
// errors.
pub fn Walker.sum(
  edit self,
  whole: Pyramid,
  cell_size: F64,
  relative: F32,
  group: Group,
) -> [Sum; lanes] {
  var sums = Sums {}, count = 4
  @quarters.grow_to(4, Step {})
  for i in 0..4 {
    @quarters[i] = Step { block: u32(whole.root() * lanes + 4 * i), members: group.members }
  }

  for level in reverse 0..=whole.top_level() {
    @blocks.grow_to(4 * count, Step {})
    @next_quarters.grow_to(8 * count, Step {})
    (outside, inside) =
      sort_by_zone(whole, level, group, @quarters[..count], edit @blocks, edit @next_quarters)
    count = inside + weigh(
      whole,
      whole.scale(level, cell_size),
      relative,
      group,
      @blocks[..outside],
      edit @sights,
      edit @next_quarters[inside..],
      edit sums,
    )
    swap(edit @quarters, edit @next_quarters)
  }

  var found = [Sum { pull: 0.0, error: 0.0 }; lanes]
  for k in 0..lanes {
    found[k] = Sum { pull: sums.pulls[k], error: sums.errors[k] }
  }

  found
}

// Lists the blocks that have ground for the stations whose zones they're outside. For the others, a
// block that's larger than an area is opened, and any other is left out. Returns the sizes of the
// two lists.
simd fn sort_by_zone(
  whole: Pyramid,
  level: Size,
  group: Group,
  quarters: [Step],
  edit outside: [Step],
  edit opened: [Step],
) -> (Size, Size) {
  // The zones, in this level's blocks. An area is four of a leaf's blocks wide.
  var west = [u32(0); lanes]
  var north = [u32(0); lanes]
  var width = [u32(0); lanes]
  var depth = [u32(0); lanes]
  for k in 0..lanes {
    (west[k], north[k]) = ((group.zones.west[k] * 4) >> level, (group.zones.north[k] * 4) >> level)
    width[k] = ((group.zones.east[k] * 4 + 3) >> level) - west[k]
    depth[k] = ((group.zones.south[k] * 4 + 3) >> level) - north[k]
  }

  var outside_count: Size = 0, opened_count: Size = 0
  for quarter in quarters {
    (index, first) = (Int(quarter.block / lanes), quarter.block % lanes / 4 * 4)
    (tile, node) = (whole.tiles[index], whole.nodes[index])
    (column, row) = (node.column * 4 + first / 4 % 2 * 2, node.row * 4 + first / 8 * 2)
    across = [spanning(west, width, column), spanning(west, width, column + 1)]
    down = [spanning(north, depth, row), spanning(north, depth, row + 1)]
    for j in 0..4 {
      members = quarter.members * u16(tile.known[Int(first) + j] > 0.0)
      inside = members & across[j % 2] & down[j / 2]
      outside[outside_count] = Step { block: quarter.block + u32(j), members: members ^ inside }
      outside_count += Int(members != inside)
      if level > 2 {
        opened[opened_count] = Step { block: parts_of(node, first + u32(j)), members: inside }
        opened_count += Int(inside != 0)
      }
    }
  }

  (outside_count, opened_count)
}

// A bit for each lane whose range has `position`. Before the start, the difference wraps past any
// length.
inline fn spanning(starts: Indexes, lengths: Indexes, position: u32) -> u16 {
  masks.bitmask_x16(k => position -% starts[k] <= lengths[k])
}

inline fn parts_of(node: pyramid.Node, lane: u32) -> u32 { node.quarters * lanes + 4 * lane }

// Returns the number of blocks that are opened.
simd fn weigh(
  whole: Pyramid,
  scale: Scale,
  relative: F32,
  group: Group,
  blocks: [Step],
  edit sights: [Sight<Row>],
  edit opened: [Step],
  edit sums: Sums,
) -> Size {
  require sights.size == sight_count

  var count: Size = 0, level = LevelSums {}
  for first in 0..blocks.size by sight_count {
    steps = blocks[first..min(first + sight_count, blocks.size)]
    for i, step in steps {
      (index, lane) = (Int(step.block / lanes), Int(step.block % lanes))
      (tile, node) = (whole.tiles[index], whole.nodes[index])
      series.look(edit sights[i], k => {
        x = (node.left - group.x[k] - group.x_rest[k]).mul_add(scale.per_cell, block_columns[lane])
        y = (node.top - group.y[k] - group.y_rest[k]).mul_add(scale.per_cell, block_rows[lane])
        series.sight(x, y, (tile.height[lane] - group.height[k]) * scale.per_meter, tile.hh[lane])
      })
    }

    for i, step in steps {
      (index, lane) = (Int(step.block / lanes), step.block % lanes)
      tile = whole.tiles[index]
      refused = if tile.known[Int(lane)] < 1.0 {
        weigh_block(
          tiles.block_at(tile, Int(lane)),
          sights[i],
          true,
          scale,
          relative,
          group.absolute,
          step.members,
          edit level,
        )
      } else {
        weigh_block(
          tiles.block_at(tile, Int(lane)),
          sights[i],
          false,
          scale,
          relative,
          group.absolute,
          step.members,
          edit level,
        )
      }

      opened[count] = Step { block: parts_of(whole.nodes[index], lane), members: refused }
      count += Int(refused != 0)
    }
  }

  for k in 0..lanes {
    sums.pulls[k] += (F64(level.pulls[k]) + F64(level.lost[k])) * F64(scale.meters)
    sums.errors[k] += F64(level.errors[k] * scale.meters)
  }

  count
}

// In the blocks' side. A level may have very many, so `lost` keeps what's rounded off `pulls`.
type LevelSums { pulls: Row = zeros, lost: Row = zeros, errors: Row = zeros }

// Adds the block for those of `members` that take it, and returns the others.
inline fn weigh_block(
  block: tiles.Block<F32>,
  centers: Sight<Row>,
  has_gaps: Bool,
  scale: Scale,
  relative: F32,
  absolute: Row,
  members: u16,
  edit sums: LevelSums,
) -> u16 {
  var pulls = zeros, errors = zeros
  for k in 0..lanes {
    guess = series.of_block(block, series.sight_at(centers, k), has_gaps)
    (pulls[k], errors[k]) = (guess.pull, guess.error)
  }

  allowed = masks.bitmask_x16(k => {
    allowance = Allowance { relative, absolute: absolute[k] }
    allowance.allows(
      Estimate { pull: pulls[k], error: errors[k] },
      series.sight_at(centers, k),
      scale.per_meter,
    )
  })

  taken = members & (allowed | (if scale.level > 0 { 0 } else { 0xffff }))
  for k in 0..lanes {
    is_taken = ((taken >> k) & 1) == 1
    pull = if is_taken { pulls[k] } else { 0.0 }
    total = sums.pulls[k] + pull
    sums.lost[k] += pull - (total - sums.pulls[k])
    sums.pulls[k] = total
    sums.errors[k] = if is_taken { sums.errors[k] + errors[k] } else { sums.errors[k] }
  }

  members ^ taken
}
