// The tiles that cover a rectangle at every level of detail, from its leaves up to a single root.
import ./tiles { Tile, empty_tile }

// Where a tile is, in cells and among the tiles of its level, and the first of its four quarters.
pub data Node { left: F32 = 0.0, top: F32 = 0.0, column: u32 = 0, row: u32 = 0, quarters: u32 = 0 }

// A level's tiles are in fours, which are the quarters of one above. Those beyond the edge are
// empty.
data Level { start: Size, across: Size, down: Size }

pub type Pyramid {
  pub readonly tiles: List<Tile>,
  pub readonly nodes: List<Node>,
  levels: List<Level>,
  leaf_side: Size,  // the width of a leaf's blocks, in cells
}

pub fn Pyramid.new(across: Size, down: Size, leaf_side: Size) -> Pyramid {
  var levels = [Level { start: 0, across, down }].list(), level = levels[0]
  while level.across > 1 or level.down > 1 {
    (above_across, above_down) = (level.across.ceil_div(2), level.down.ceil_div(2))
    level = Level {
      start: level.start + 4 * above_across * above_down,
      across: above_across,
      down: above_down,
    }

    levels.push(level)
  }

  var nodes = List.filled(level.start + 1, Node {})
  for height, own in levels {
    width = (4 * leaf_side) << height
    for row in 0..own.down {
      for column in 0..own.across {
        quarters = if height == 0 { 0 } else { levels[height - 1].index(2 * column, 2 * row) }
        nodes[own.index(column, row)] = Node {
          left: F32(column * width),
          top: F32(row * width),
          column: u32(column),
          row: u32(row),
          quarters: u32(quarters),
        }
      }
    }
  }

  Pyramid { tiles: List.filled(nodes.size, empty_tile), nodes, levels, leaf_side }
}

fn Level.index(self, column: Size, row: Size) -> Size {
  @start + 4 * (row / 2 * @across.ceil_div(2) + column / 2) + row % 2 * 2 + column % 2
}

pub fn Pyramid.root(self) -> Size { @tiles.size - 1 }

// The leaves are at level 0.
pub fn Pyramid.top_level(self) -> Size { @levels.size - 1 }

// The width of a level's blocks, in cells.
fn Pyramid.side(self, level: Size) -> F64 { F64(@leaf_side << level) }

// That width in meters, and the reciprocals of both.
pub data Scale { level: Size, meters: F32, per_meter: F32, per_cell: F32 }

pub fn Pyramid.scale(self, level: Size, cell_size: F64) -> Scale {
  meters = @side(level) * cell_size
  Scale {
    level,
    meters: F32(meters),
    per_meter: F32(1.0 / meters),
    per_cell: F32(1.0 / @side(level)),
  }
}

pub inline fn Pyramid.edit_leaf(edit self, column: Size, row: Size, change: fn(edit Tile)) {
  change(edit @tiles[@levels[0].index(column, row)])
}

// Makes all the other tiles from the leaves.
pub fn Pyramid.merge(edit self, cell_size: F64) {
  for height in 1..@levels.size {
    (level, side) = (@levels[height], @scale(height - 1, cell_size).meters)
    for row in 0..level.down {
      for column in 0..level.across {
        index = level.index(column, row)
        first = Int(@nodes[index].quarters)
        @tiles.edit_item(index, (edit below, edit tile, edit _) => {
          tiles.of_quarters(below[first..first + 4], side, edit tile)
        })
      }
    }
  }
}
