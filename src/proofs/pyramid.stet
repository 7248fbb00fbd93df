// Why a pyramid's list of nodes is a tree, in which one path leads to each spot.
part of pyramid

spec fn pairs_in(count: Int) -> Int { (count + 1) / 2 }

// The number of fours before a row of them.
spec fn Level.fours_before(self, row: Int) -> Int {
  opaque
  row * pairs_in(@across)
}

spec fn Level.place(self, column: Int, row: Int) -> Int {
  @start + 4 * (@fours_before(row / 2) + column / 2) + row % 2 * 2 + column % 2
}

spec fn Level.end(self) -> Int { @start + 4 * @fours_before(pairs_in(@down)) }

// With its padding.
spec fn Level.has(self, column: Int, row: Int) -> Bool {
  0 <= column < 2 * pairs_in(@across) and 0 <= row < 2 * pairs_in(@down)
}

spec fn are_stacked(levels: [Level]) -> Bool {
  levels.size > 0
    and levels[0].start == 0
    and (every level in levels { level.across > 0 and level.down > 0 })
    and every height in 1..levels.size {
      (level, below) = (levels[height], levels[height - 1])
      level.start == below.end()
        and (below.across > 1 or below.down > 1)
        and level.across == pairs_in(below.across)
        and level.down == pairs_in(below.down)
    }
}

spec fn is_placed(levels: [Level], node: Node, index: Int, leaf_side: Int) -> Bool {
  node.level < levels.size
    and node.is_in_place(leaf_side)
    and levels[node.level].has(node.column, node.row)
    and levels[node.level].place(node.column, node.row) == index
    and node.is_padding
      == (node.column >= levels[node.level].across or node.row >= levels[node.level].down)
    and (node.level == 0
      or node.is_padding
      or node.quarters == levels[node.level - 1].place(2 * node.column, 2 * node.row))
}

spec fn is_laid_out(levels: [Level], nodes: [Node], leaf_side: Int) -> Bool {
  are_stacked(levels)
    and levels[levels.size - 1].across == 1
    and levels[levels.size - 1].down == 1
    and nodes.size == levels[levels.size - 1].start + 1
    and every index in 0..nodes.size { is_placed(levels, nodes[index], index, leaf_side) }
}

spec fn are_sound(all: [Tile], nodes: [Node]) -> Bool {
  all.size == nodes.size and every index in 0..nodes.size {
    has_shares(all[index]) and (not nodes[index].is_padding or is_blank(all[index]))
  }
}

proof fn rows_are_apart(level: Level, row: Int, later: Int) {
  require 0 <= row < later
  claim 0 <= level.fours_before(row), level.fours_before(0) == 0
  claim level.fours_before(row) + pairs_in(level.across) <= level.fours_before(later)
}

proof fn position_is_right(level: Level, index: Int, column: Int, row: Int) {
  require level.across > 0,
    level.down > 0,
    level.start <= index,
    index < level.end() or index == level.start
  require column
    == (index - level.start) / 4 % pairs_in(level.across) * 2 + (index - level.start) % 4 % 2
  require row
    == (index - level.start) / 4 / pairs_in(level.across) * 2 + (index - level.start) % 4 / 2
  claim level.has(column, row), level.place(column, row) == index
}

proof fn place_is_in_level(level: Level, column: Int, row: Int) {
  require level.has(column, row)
  claim level.start <= level.place(column, row) < level.end()
  claim level.place(0, 0) == level.start
}

proof fn levels_are_apart(levels: [Level], low: Int, high: Int) {
  require are_stacked(levels), 0 <= low < high < levels.size
  claim levels[low].end() <= levels[high].start
  decreases high

  place_is_in_level(levels[high - 1], 0, 0)
  if low < high - 1 { levels_are_apart(levels, low, high - 1) }
}

// No two tiles have the same place, so the node that's at a tile's place is that tile's.
proof fn node_is_found(
  levels: [Level],
  nodes: [Node],
  leaf_side: Int,
  height: Int,
  column: Int,
  row: Int,
) {
  require is_laid_out(levels, nodes, leaf_side), 0 <= height < levels.size
  require levels[height].has(column, row), height < levels.size - 1 or (column == 0 and row == 0)

  spec index = levels[height].place(column, row)
  claim 0 <= index < nodes.size
  claim nodes[index].level == height, nodes[index].column == column, nodes[index].row == row

  place_is_in_level(levels[height], column, row)
  if height < levels.size - 1 { levels_are_apart(levels, height, levels.size - 1) }
  node = nodes[index]
  prove is_placed(levels, node, index, leaf_side)
  place_is_in_level(levels[node.level], node.column, node.row)
  if node.level < height { levels_are_apart(levels, node.level, height) }
  if node.level > height { levels_are_apart(levels, height, node.level) }
  if node.row / 2 < row / 2 { rows_are_apart(levels[height], node.row / 2, row / 2) }
  if node.row / 2 > row / 2 { rows_are_apart(levels[height], row / 2, node.row / 2) }
}

proof fn node_is_linked(levels: [Level], nodes: [Node], leaf_side: Int, index: Int) {
  require is_laid_out(levels, nodes, leaf_side), 0 <= index < nodes.size
  require nodes[index].level > 0, not nodes[index].is_padding
  claim is_linked(nodes, index)

  node = nodes[index]
  (height, column, row) = (node.level - 1, 2 * node.column, 2 * node.row)
  place_is_in_level(levels[node.level], node.column, node.row)
  place_is_in_level(levels[height], column + 1, row + 1)
  node_is_found(levels, nodes, leaf_side, height, column, row)
  node_is_found(levels, nodes, leaf_side, height, column + 1, row)
  node_is_found(levels, nodes, leaf_side, height, column, row + 1)
  node_is_found(levels, nodes, leaf_side, height, column + 1, row + 1)
}

proof fn spot_is_inside(levels: [Level], spot: Spot, height: Int) {
  require are_stacked(levels), 0 <= height < levels.size
  require spot.column / 4 < levels[0].across, spot.row / 4 < levels[0].down
  claim above(spot.column, height) / 4 < levels[height].across
  claim above(spot.row, height) / 4 < levels[height].down
  decreases height

  if height > 0 { spot_is_inside(levels, spot, height - 1) }
}

proof fn leaves_come_first(levels: [Level], nodes: [Node], leaf_side: Int) {
  require is_laid_out(levels, nodes, leaf_side), levels[0].across > 1
  claim levels.size > 1, levels[1].start < nodes.size
  claim every index in 0..nodes.size { (nodes[index].level == 0) == (index < levels[1].start) } by {
    node = nodes[index]
    place_is_in_level(levels[node.level], node.column, node.row)
    if node.level > 0 { levels_are_apart(levels, 0, node.level) }
  }

  levels_are_apart(levels, 0, levels.size - 1)
}

// What a walk needs to know of the nodes.
pub proof fn is_a_tree(tree: Pyramid) {
  spec root = tree.nodes[tree.root()]
  claim root.level == tree.top_level()
  claim every node in tree.nodes { node.is_in_place(tree.leaf_side) }
  claim every spot: Spot {
    if tree.has(spot) { root.holds(spot) }
  } by {
    spot_is_inside(tree.levels, spot, tree.levels.size - 1)
  }

  claim every index in 0..tree.nodes.size {
    if tree.nodes[index].level > 0 and not tree.nodes[index].is_padding {
      is_linked(tree.nodes, index)
    }
  } by {
    node_is_linked(tree.levels, tree.nodes, tree.leaf_side, index)
  }

  claim every index in 0..tree.nodes.size {
    every spot: Spot {
      if tree.has(spot) and tree.nodes[index].holds(spot) { not tree.nodes[index].is_padding }
    }
  } by {
    spot_is_inside(tree.levels, spot, tree.nodes[index].level)
  }

  node_is_found(tree.levels, tree.nodes, tree.leaf_side, tree.levels.size - 1, 0, 0)
}

// A spot of a node is in just one of its quarters, in one of the four parts of its block.
pub proof fn one_quarter_holds(nodes: [Node], index: Int, spot: Spot) {
  require is_linked(nodes, index)

  spec node = nodes[index]
  claim every q in 0..4 {
    nodes[node.quarters + q].holds(spot) == (node.holds(spot) and spot.lane(node.level) / 4 == q)
  }

  claim spot.lane(node.level - 1) / 4 == spot.lane(node.level) % 4

  prove above(spot.column, node.level) == above(spot.column, node.level - 1) / 2
  prove above(spot.row, node.level) == above(spot.row, node.level - 1) / 2
}

spec fn is_summary(tile: Tile, leaf: Node, area: Area) -> Bool {
  opaque
  every x in 0..area.width {
    every y in 0..area.depth {
      if x / 16 == leaf.column
          and y / 16 == leaf.row
          and not area.cells[y * area_side + x].is_nan() {
        has_ground(tile, tiles.lane_at(x / 4 % 4, y / 4 % 4))
      }
    }
  }
}

proof fn cells_are_summarized(tile: Tile, leaf: Node, area: Area) {
  require leaf.column < 8, leaf.row < 8
  require every x in 0..16 {
    every y in 0..16 {
      if not area.cells[(leaf.row * 16 + y) * area_side + leaf.column * 16 + x].is_nan() {
        has_ground(tile, tiles.lane_at(x / 4, y / 4))
      }
    }
  }

  claim is_summary(tile, leaf, area)

  prove every x in 0..area.width {
    every y in 0..area.depth {
      if x / 16 == leaf.column
          and y / 16 == leaf.row
          and not area.cells[y * area_side + x].is_nan() {
        has_ground(tile, tiles.lane_at(x / 4 % 4, y / 4 % 4))
      }
    }
  } by {
    prove has_ground(tile, tiles.lane_at(x % 16 / 4, y % 16 / 4))
  }
}

pub proof fn area_has_four_levels(tree: Pyramid) {
  require tree.fits_an_area()
  claim tree.top_level() == 3
  claim every node in tree.nodes {
    node.level <= 3 and (node.level > 0 or (node.column < 8 and node.row < 8))
  }
}

spec fn is_all_ground(leaf: Node, area: Area) -> Bool {
  opaque
  every x in 0..area.width {
    every y in 0..area.depth {
      x / 16 != leaf.column or y / 16 != leaf.row or not area.cells[y * area_side + x].is_nan()
    }
  }
}

proof fn cells_are_ground(leaf: Node, area: Area) {
  require leaf.column < 8, leaf.row < 8
  require every x in 0..16 {
    every y in 0..16 {
      not area.cells[(leaf.row * 16 + y) * area_side + leaf.column * 16 + x].is_nan()
    }
  }

  claim is_all_ground(leaf, area)

  prove every x in 0..area.width {
    every y in 0..area.depth {
      x / 16 != leaf.column or y / 16 != leaf.row or not area.cells[y * area_side + x].is_nan()
    }
  } by {
    prove y * area_side + x == (leaf.row * 16 + y % 16) * area_side + leaf.column * 16 + x % 16
  }
}

proof fn area_is_ground(tree: Pyramid, area: Area) {
  require tree.fits_an_area(),
    every node in tree.nodes { node.level > 0 or is_all_ground(node, area) }
  claim every x in 0..area.width {
    every y in 0..area.depth { not area.cells[y * area_side + x].is_nan() }
  } by {
    node_is_found(tree.levels, tree.nodes, 4, 0, x / 16, y / 16)
  }
}
