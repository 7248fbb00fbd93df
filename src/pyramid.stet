// The tiles that cover a rectangle at every level of detail, from its leaves up to a single root.
import ./area { Area, area_side }
import ./rows { lanes }
import ./tiles { Tile, empty_tile, has_ground, has_shares, is_blank }

part proofs/pyramid

// Where a tile is, in cells and among the tiles of its level, and the first of its four quarters.
pub data Node {
  left: F32,
  top: F32,
  column: u32,
  row: u32,
  quarters: u32,
  level: u8,
  is_padding: Bool,  // it's beyond the rectangle's edge, and only there to make up a four
}

// A level's tiles are in fours, which are the quarters of one above.
data Level { start: Size, across: Size, down: Size }

pub type Pyramid {
  pub readonly tiles: List<Tile>,
  pub readonly nodes: List<Node>,
  levels: List<Level>,
  pub readonly leaf_side: Size,  // the width of a leaf's blocks, in cells
}
  claim is_laid_out(@levels, @nodes, @leaf_side), are_sound(@tiles, @nodes)

// One of the leaves' blocks, by its column and row among all of them.
pub data Spot { column: Size, row: Size }

// Along one axis, the position of what holds a block so many levels up.
pub spec fn above(position: Int, levels: Int) -> Int {
  claim if position >= 0 { 0 <= result <= position }

  if levels <= 0 { position } else { above(position, levels - 1) / 2 }
}

pub spec fn Node.holds(self, spot: Spot) -> Bool {
  above(spot.column, @level) / 4 == @column and above(spot.row, @level) / 4 == @row
}

// The lane of the block that holds a spot, in a tile of this level.
pub spec fn Spot.lane(self, level: Int) -> Int {
  claim 0 <= result < lanes

  tiles.lane_at(above(@column, level) % 4, above(@row, level) % 4)
}

// Its corner is where its column and row say.
pub spec fn Node.is_in_place(self, leaf_side: Int) -> Bool {
  width = (4 * leaf_side) << @level
  (left, top) = (@column * width, @row * width)
  0 <= left <= Int.max_value()
    and 0 <= top <= Int.max_value()
    and identical(@left, F32(left))
    and identical(@top, F32(top))
}

// The node's `quarters` leads to the four tiles that it's divided into.
pub spec fn is_linked(nodes: [Node], index: Int) -> Bool {
  0 <= index < nodes.size and nodes[index].quarters + 4 <= index and every q in 0..4 {
    (node, quarter) = (nodes[index], nodes[nodes[index].quarters + q])
    quarter.level == node.level - 1
      and quarter.column == 2 * node.column + q % 2
      and quarter.row == 2 * node.row + q / 2
  }
}

// The rectangle's size, in leaves.
pub spec fn Pyramid.across(self) -> Int { @levels[0].across }
pub spec fn Pyramid.down(self) -> Int { @levels[0].down }

pub spec fn Pyramid.has(self, spot: Spot) -> Bool {
  spot.column / 4 < @across() and spot.row / 4 < @down()
}

// The spot's own block has ground.
pub spec fn Pyramid.leaf_knows(self, spot: Spot) -> Bool {
  @has(spot) and every index in 0..@nodes.size {
    if @nodes[index].level == 0 and @nodes[index].holds(spot) {
      has_ground(@tiles[index], spot.lane(0))
    }
  }
}

// So has every block that holds it, and so no walk passes over it.
pub spec fn Pyramid.knows(self, spot: Spot) -> Bool {
  @has(spot) and every index in 0..@nodes.size {
    if @nodes[index].holds(spot) { has_ground(@tiles[index], spot.lane(@nodes[index].level)) }
  }
}

pub spec fn Pyramid.has_shape(self, across: Int, down: Int, leaf_side: Int) -> Bool {
  @across() == across and @down() == down and @leaf_side == leaf_side
}

pub fn Pyramid.new(across: Size, down: Size, leaf_side: Size) -> Pyramid {
  require across > 0, down > 0
  claim result.has_shape(across, down, leaf_side)

  levels = levels_over(across, down)
  nodes =
    List.filled_by(levels[levels.size - 1].start + 1, index => node_at(levels, index, leaf_side))
  Pyramid { tiles: List.filled(nodes.size, empty_tile), nodes, levels, leaf_side }
}

// An area's own pyramid has 8 x 8 leaves, whose blocks are 4 x 4 cells.
pub spec fn Pyramid.fits_an_area(self) -> Bool { @has_shape(8, 8, 4) }

pub fn for_an_area() -> Pyramid {
  claim result.fits_an_area()

  Pyramid(area_side / 16, area_side / 16, 4)
}

fn levels_over(across: Size, down: Size) -> List<Level> {
  require across > 0, down > 0
  claim are_stacked(result), result[0].across == across, result[0].down == down
  claim result[result.size - 1].across == 1, result[result.size - 1].down == 1

  var levels = [Level { start: 0, across, down }].list(), level = levels[0]
  while level.across > 1 or level.down > 1 {
    invariant are_stacked(levels), levels[levels.size - 1] == level

    (above_across, above_down) = (level.across.ceil_div(2), level.down.ceil_div(2))
    level = Level {
      start: level.start + 4 * above_across * above_down,
      across: above_across,
      down: above_down,
    }

    levels.push(level)
  }

  levels
}

fn node_at(levels: [Level], index: Size, leaf_side: Size) -> Node {
  proved require are_stacked(levels), index <= levels[levels.size - 1].start
  claim is_placed(levels, result, index, leaf_side)

  var height: Size = 0
  while height + 1 < levels.size and levels[height + 1].start <= index { height += 1 }

  own = levels[height]
  (four, quarter, pairs) =
    ((index - own.start) / 4, (index - own.start) % 4, own.across.ceil_div(2))
  (column, row) = (four % pairs * 2 + quarter % 2, four / pairs * 2 + quarter / 2)
  proof position_is_right(own, index, column, row)
  is_padding = column >= own.across or row >= own.down
  width = (4 * leaf_side) << height
  Node {
    left: F32(column * width),
    top: F32(row * width),
    column: u32(column),
    row: u32(row),
    quarters: if height == 0 or is_padding {
      0
    } else {
      u32(levels[height - 1].index(2 * column, 2 * row))
    },
    level: u8(height),
    is_padding,
  }
}

fn Level.index(self, column: Size, row: Size) -> Size {
  claim result == @place(column, row)

  @start + 4 * (row / 2 * @across.ceil_div(2) + column / 2) + row % 2 * 2 + column % 2
}

pub fn Pyramid.root(self) -> Size { @tiles.size - 1 }

// The leaves are at level 0.
pub fn Pyramid.top_level(self) -> Size { @levels.size - 1 }

// The width of a level's blocks in meters, and the reciprocals of that and of their width in cells.
pub data Scale { level: Size, meters: F32, per_meter: F32, per_cell: F32 }

inline fn Scale.new(level: Size, side: F64, cell_size: F64) -> Scale {
  meters = side * cell_size
  Scale { level, meters: F32(meters), per_meter: F32(1.0 / meters), per_cell: F32(1.0 / side) }
}

pub spec fn Pyramid.scale_of(self, level: u8, cell_size: F64) -> Scale {
  opaque
  side = @leaf_side << level
  Scale(level, if 0 <= side <= Int.max_value() { F64(side) } else { F64.nan() }, cell_size)
}

pub fn Pyramid.scale(self, level: Size, cell_size: F64) -> Scale {
  claim level < 64, result.level == level, identical(result, @scale_of(u8(level), cell_size))

  Scale(level, F64(@leaf_side << level), cell_size)
}

pub inline fn Pyramid.set_leaf(edit self, column: Size, row: Size, tile: Tile) {
  require column < @levels[0].across, row < @levels[0].down
  proved require has_shares(tile)
  claim @has_shape((old self).across(), (old self).down(), old @leaf_side)
  claim every spot: Spot {
    if spot.column / 4 == column and spot.row / 4 == row {
      @leaf_knows(spot) == has_ground(tile, spot.lane(0))
    } else {
      @leaf_knows(spot) == (old self).leaf_knows(spot)
    }
  }

  proof node_is_found(@levels, @nodes, @leaf_side, 0, column, row)
  @tiles[@levels[0].index(column, row)] = tile
}

pub spec fn Pyramid.summarizes(self, area: Area) -> Bool {
  @fits_an_area() and every x in 0..area_side {
    every y in 0..area_side {
      if not area.cells[y * area_side + x].is_nan() { @knows(Spot { column: x / 4, row: y / 4 }) }
    }
  }
}

// Makes all the tiles of an area's own pyramid. Returns false if it's clear that it has no gaps.
pub fn Pyramid.summarize(edit self, area: Area, cell_size: F64) -> Bool {
  proved require @fits_an_area()
  proved require area.is_padded()
  claim @summarizes(area)
  claim result or every x in 0..area.width {
    every y in 0..area.depth { not area.cells[y * area_side + x].is_nan() }
  }

  var may_have_gaps = false
  proof leaves_come_first(@levels, @nodes, @leaf_side)
  for index in 0..@levels[1].start {
    invariant every i in 0..index { is_summary(@tiles[i], @nodes[i], area) }
    invariant may_have_gaps or every i in 0..index { is_all_ground(@nodes[i], area) }

    (left, top) = (Int(@nodes[index].column) * 16, Int(@nodes[index].row) * 16)
    if left < area.width and top < area.depth {
      if tiles.of_cells(area, left, top, F32(cell_size), edit @tiles[index]) {
        may_have_gaps = true
      } else {
        proof cells_are_ground(@nodes[index], area)
      }
    } else {
      @tiles[index] = empty_tile
    }

    prove is_summary(@tiles[index], @nodes[index], area) by {
      if left < area.width and top < area.depth {
        cells_are_summarized(@tiles[index], @nodes[index], area)
      }
    }
  }

  prove every x in 0..area.width {
    every y in 0..area.depth {
      if not area.cells[y * area_side + x].is_nan() {
        @leaf_knows(Spot { column: x / 4, row: y / 4 })
      }
    }
  }

  proof if not may_have_gaps { area_is_ground(self, area) }
  @merge(cell_size)
  may_have_gaps
}

// Makes all the other tiles from the leaves.
pub fn Pyramid.merge(edit self, cell_size: F64) {
  claim @has_shape((old self).across(), (old self).down(), old @leaf_side)
  claim every spot: Spot {
    if (old self).leaf_knows(spot) { @knows(spot) }
  }

  proof is_a_tree(self)
  for index, node in @nodes {
    invariant are_sound(@tiles, @nodes)
    invariant every i in index..@nodes.size { identical(@tiles[i], (old @tiles)[i]) }
    invariant every spot: Spot {
      if (old self).leaf_knows(spot) {
        every i in 0..index {
          if @nodes[i].holds(spot) { has_ground(@tiles[i], spot.lane(@nodes[i].level)) }
        }
      }
    }

    if node.level == 0 or node.is_padding { continue }
    (first, side) = (Int(node.quarters), @scale(Int(node.level) - 1, cell_size).meters)
    spec before = @tiles
    @tiles.edit_item(index, (edit below, edit tile, edit _) => {
      tiles.of_quarters(below[first..first + 4], side, edit tile)
    })

    prove every spot: Spot {
      if (old self).leaf_knows(spot) and node.holds(spot) {
        has_ground(@tiles[index], spot.lane(node.level))
      }
    } by {
      one_quarter_holds(@nodes, index, spot)
      lane = spot.lane(node.level)
      prove has_ground(before[first + lane / 4], lane % 4 * 4 + spot.lane(node.level - 1) % 4)
    }
  }
}
