// Why the walk over an area counts each cell once. At every point, a station's terms and its
// remaining steps have each known spot once between them.
part of fine

// All that a batch's terms are worked out from.
spec data Scene { cells: List<F32>, detail: Pyramid, cell_size: F64, viewers: List<Viewer> }

spec fn Scene.view(self, i: Int) -> View {
  require 0 <= i < @viewers.size

  View { cells: @cells, detail: @detail, cell_size: @cell_size, viewer: @viewers[i] }
}

spec fn Scene.adds_up(self, sums: [Sums]) -> Bool {
  @viewers.size <= sums.size and every v in 0..@viewers.size { sums[v].adds_up(@view(v)) }
}

// The step is viewer `v`'s, and its tile holds the spot. Below level 0, steps are for single spots.
spec fn reaches(tree: Pyramid, step: u32, level: Int, v: Int, spot: Spot) -> Bool {
  viewer_of(step) == v
    and if level < 0 {
      spot_of(step) == spot
    } else {
      index_of(step) < tree.nodes.size and tree.nodes[index_of(step)].holds(spot)
    }
}

spec fn times_ahead(tree: Pyramid, steps: [u32], level: Int, v: Int, spot: Spot) -> Int {
  steps.count(step => reaches(tree, step, level, v, spot))
}

spec fn opens(tree: Pyramid, step: u32, opened: u16, level: Int, v: Int, spot: Spot) -> Bool {
  reaches(tree, step, level, v, spot) and has_bit(opened, spot.lane(level))
}

// By the first `count` steps.
spec fn times_opened(
  tree: Pyramid,
  steps: [u32],
  opened: [u16],
  count: Int,
  level: Int,
  v: Int,
  spot: Spot,
) -> Int {
  if count <= 0 or count > steps.size or count > opened.size { return 0 }
  times_opened(tree, steps, opened, count - 1, level, v, spot)
    + Int(opens(tree, steps[count - 1], opened[count - 1], level, v, spot))
}

spec fn are_at_level(tree: Pyramid, steps: [u32], level: Int) -> Bool {
  level < 0 or every step in steps {
    index_of(step) < tree.nodes.size and tree.nodes[index_of(step)].level == level
  }
}

spec fn Scene.is_walked(self, sums: [Sums], steps: [u32], level: Int) -> Bool {
  @adds_up(sums) and are_at_level(@detail, steps, level) and every v in 0..@viewers.size {
    every spot: Spot {
      if @detail.knows(spot) {
        times_counted(sums[v].terms, @detail, spot) + times_ahead(@detail, steps, level, v, spot)
          == 1
      }
    }
  }
}

proof fn walk_begins(scene: Scene, steps: [u32], sums: [Sums]) {
  spec tree = scene.detail

  require steps.size == scene.viewers.size <= batch_size, steps.size <= sums.size
  require every j in 0..steps.size {
    steps[j] == tree.root() * batch_size + j and identical(sums[j], Sums {})
  }

  claim scene.is_walked(sums, steps, tree.top_level())

  pyramid.is_a_tree(tree)
}

proof fn walk_ends(found: Estimate, sums: Sums, view: View, area: Area) {
  require identical(view.cells, area.cells), view.detail.summarizes(area), sums.adds_up(view)
  require identical(found, Estimate {
    pull: rows.total(sums.pulls),
    error: rows.total(sums.errors),
  })

  require every spot: Spot {
    if view.detail.knows(spot) { times_counted(sums.terms, view.detail, spot) == 1 }
  }

  claim is_area_sum(found, view.cells, view.cell_size, view.viewer)
}

spec fn Sums.lane(self, k: Lane) -> Estimate { Estimate { pull: @pulls[k], error: @errors[k] } }

proof fn one_more_term(view: View, before: Sums, after: Sums, term: Term) {
  require before.adds_up(view), after.terms == before.terms + [term], term.spares_nearest(view)
  require every k in 0..lanes {
    identical(after.lane(k), with_term(before.lane(k), view, term, k))
  }

  claim after.adds_up(view)
  claim every spot: Spot {
    times_counted(after.terms, view.detail, spot)
      == times_counted(before.terms, view.detail, spot) + Int(term.includes(view.detail, spot))
  }
}

// Weighing tiles

spec fn are_centers(
  centers: Sight<Row>,
  tile: Tile,
  node: Node,
  scale: Scale,
  viewer: Viewer,
) -> Bool {
  opaque
  every k in 0..lanes {
    identical(series.sight_at(centers, k), block_sight(tile, node, scale, viewer, k))
  }
}

spec fn Scene.sees_tile(self, centers: Sight<Row>, scale: Scale, step: u32) -> Bool {
  (index, v) = (index_of(step), viewer_of(step))
  index < @detail.nodes.size
    and v < @viewers.size
    and are_centers(centers, @detail.tiles[index], @detail.nodes[index], scale, @viewers[v])
}

spec fn is_added(
  before: Sums,
  after: Sums,
  tile: Tile,
  centers: Sight<Row>,
  scale: Scale,
  opened: u16,
) -> Bool {
  opaque
  every k in 0..lanes {
    if has_ground(tile, k) and not has_bit(opened, k) {
      series.is_far_enough(centers.x[k], centers.y[k])
        and identical(
          after.lane(k),
          with_block(before.lane(k), tile, k, series.sight_at(centers, k), scale),
        )
    } else {
      identical(after.lane(k), before.lane(k))
    }
  }
}

spec fn is_in_quarters(opened: u16) -> Bool {
  every k in 0..lanes { has_bit(opened, k) == has_bit(opened, k / 4 * 4) }
}

spec fn can_open(tree: Pyramid, step: u32, opened: u16, level: Int) -> Bool {
  index_of(step) < tree.nodes.size
    and (opened == 0 or not tree.nodes[index_of(step)].is_padding)
    and (level == 0 or is_in_quarters(opened))
}

spec fn are_opened(tree: Pyramid, steps: [u32], opened: [u16], count: Int, level: Int) -> Bool {
  0 <= count <= steps.size <= opened.size
    and every i in 0..count { can_open(tree, steps[i], opened[i], level) }
}

// Each spot of the first `count` steps has been added or opened.
spec fn Scene.is_weighed(
  self,
  start: [Sums],
  sums: [Sums],
  steps: [u32],
  opened: [u16],
  count: Int,
  level: Int,
) -> Bool {
  @adds_up(sums)
    and start.size == sums.size
    and are_opened(@detail, steps, opened, count, level)
    and every v in 0..@viewers.size {
      every spot: Spot {
        if @detail.knows(spot) {
          times_counted(sums[v].terms, @detail, spot)
              + times_opened(@detail, steps, opened, count, level, v, spot)
            == times_counted(start[v].terms, @detail, spot)
              + times_ahead(@detail, steps[..count], level, v, spot)
        }
      }
    }
}

spec fn has_term(view: View, before: Sums, after: Sums, term: Term) -> Bool {
  after.adds_up(view) and every spot: Spot {
    times_counted(after.terms, view.detail, spot)
      == times_counted(before.terms, view.detail, spot) + Int(term.includes(view.detail, spot))
  }
}

proof fn tile_adds_up(
  scene: Scene,
  before: Sums,
  after: Sums,
  centers: Sight<Row>,
  scale: Scale,
  step: u32,
  opened: u16,
) {
  spec (tree, index, v) = (scene.detail, index_of(step), viewer_of(step))

  require scene.sees_tile(centers, scale, step), tree.fits_an_area(), before.adds_up(scene.view(v))
  require identical(scale, tree.scale_of(tree.nodes[index].level, scene.cell_size))
  require is_added(before, after, tree.tiles[index], centers, scale, opened)
  require after.terms == before.terms + [Term.blocks(index, opened)]

  claim has_term(scene.view(v), before, after, Term.blocks(index, opened))

  (view, term, tile, node) =
    (scene.view(v), Term.blocks(index, opened), tree.tiles[index], tree.nodes[index])
  unfold is_added(before, after, tile, centers, scale, opened)
  unfold are_centers(centers, tile, node, scale, view.viewer)

  prove every x in 0..area_side {
    every y in 0..area_side {
      not (view.viewer.corner.is_near(x, y)
        and term.includes(tree, Spot { column: x / 4, row: y / 4 }))
    }
  } by {
    k = Spot { column: x / 4, row: y / 4 }.lane(node.level)
    prove identical(series.sight_at(centers, k), block_sight(tile, node, scale, view.viewer, k))
    nearest_blocks_are_close(view, index, x, y)
  }

  one_more_term(view, before, after, term)
}

proof fn nearest_blocks_are_close(view: View, index: Int, x: Int, y: Int) {
  spec (tree, viewer) = (view.detail, view.viewer)

  require tree.fits_an_area(), 0 <= index < tree.nodes.size, 0 <= x < area_side, 0 <= y < area_side

  spec (node, spot) = (tree.nodes[index], Spot { column: x / 4, row: y / 4 })

  require viewer.corner.is_near(x, y), node.holds(spot)

  spec (k, per_cell) = (spot.lane(node.level), tree.scale_of(node.level, view.cell_size).per_cell)
  spec east = block_center(viewer.x + viewer.x_rest, node.left, per_cell, block_columns[k])
  spec south = block_center(viewer.y + viewer.y_rest, node.top, per_cell, block_rows[k])
  claim not series.is_far_enough(east, south)

  pyramid.is_a_tree(tree)
  pyramid.area_has_four_levels(tree)
  unfold tree.scale_of(node.level, view.cell_size)
  side = 4 << node.level
  (column, row) = (pyramid.above(x / 4, node.level), pyramid.above(y / 4, node.level))
  block_has_cell(x, node.level)
  block_has_cell(y, node.level)
  lane_has_center(column % 4, row % 4)
  prove identical(node.left, F32(column / 4 * 4 * side)),
    identical(node.top, F32(row / 4 * 4 * side))

  center_is_close(side, column, viewer.corner.x, viewer.x_rest, block_columns[k])
  center_is_close(side, row, viewer.corner.y, viewer.y_rest, block_rows[k])
  near_center_is_refused(east, south)
}

proof fn block_has_cell(cell: Int, level: Int) {
  require 0 <= cell < area_side, 0 <= level <= 3

  spec (side, block) = (4 << level, pyramid.above(cell / 4, level))
  claim side == 4 or side == 8 or side == 16 or side == 32
  claim block * side <= cell < block * side + side
}

proof fn lane_has_center(column: Int, row: Int) {
  require 0 <= column < 4, 0 <= row < 4
  claim block_columns[tiles.lane_at(column, row)] == F32(column) + 0.5
  claim block_rows[tiles.lane_at(column, row)] == F32(row) + 0.5

  cases column, row
}

proof fn center_is_close(side: Int, block: Int, corner: Int, rest: Rest, in_tile: F32) {
  require side == 4 or side == 8 or side == 16 or side == 32, 0 <= block < 32
  require block * side - 1 <= corner <= block * side + side + 1, in_tile == F32(block % 4) + 0.5
  claim block_center(F32(corner) + rest, F32(block / 4 * 4 * side), F32(1.0 / F64(side)), in_tile)
      .abs()
    <= 1.1

  cases side == 4, side == 8, side == 16
}

proof fn near_center_is_refused(x: F32, y: F32) {
  require x.abs() <= 1.1, y.abs() <= 1.1
  claim not series.is_far_enough(x, y)
}

proof fn later_lanes_are_ignored(
  tree: Pyramid,
  steps: [u32],
  a: [u16],
  b: [u16],
  count: Int,
  level: Int,
  v: Int,
  spot: Spot,
) {
  require 0 <= count <= a.size, a.size == b.size, every i in 0..count { a[i] == b[i] }
  claim times_opened(tree, steps, a, count, level, v, spot)
    == times_opened(tree, steps, b, count, level, v, spot)
  decreases count

  if count > 0 {
    later_lanes_are_ignored(tree, steps, a, b, count - 1, level, v, spot)
  }
}

// What `weigh_tiles` is given, and what it has made so far.
spec data Weighing { scene: Scene, scale: Scale, steps: List<u32>, start: List<Sums> }
spec data Progress { sums: List<Sums>, opened: List<u16> }

proof fn Weighing.goes_on(self, i: Int, centers: Sight<Row>, before: Progress, after: Progress) {
  spec (scene, steps, tree, level) = (@scene, @steps, @scene.detail, @scale.level)

  require scene.is_weighed(@start, before.sums, steps, before.opened, i, level), i < steps.size
  require after.opened.size == before.opened.size, after.sums.size == before.sums.size
  require every j in 0..i { after.opened[j] == before.opened[j] }

  spec (index, own, opened) = (index_of(steps[i]), viewer_of(steps[i]), after.opened[i])

  require scene.sees_tile(centers, @scale, steps[i]), can_open(tree, steps[i], opened, level)
  require tree.fits_an_area(), tree.nodes[index].level == level
  require identical(@scale, tree.scale_of(tree.nodes[index].level, scene.cell_size))
  require every v in 0..after.sums.size { v == own or identical(after.sums[v], before.sums[v]) }
  require is_added(before.sums[own], after.sums[own], tree.tiles[index], centers, @scale, opened)
  require after.sums[own].terms == before.sums[own].terms + [Term.blocks(index, opened)]

  claim scene.is_weighed(@start, after.sums, steps, after.opened, i + 1, level)

  tile_adds_up(scene, before.sums[own], after.sums[own], centers, @scale, steps[i], opened)
  prove every v in 0..scene.viewers.size {
    every spot: Spot {
      if tree.knows(spot) {
        times_counted(after.sums[v].terms, tree, spot)
            + times_opened(tree, steps, after.opened, i + 1, level, v, spot)
          == times_counted(@start[v].terms, tree, spot)
            + times_ahead(tree, steps[..i + 1], level, v, spot)
      }
    }
  } by {
    later_lanes_are_ignored(tree, steps, before.opened, after.opened, i, level, v, spot)
  }
}

proof fn counts_add(tree: Pyramid, a: [u32], b: [u32], level: Int, v: Int, spot: Spot) {
  claim times_ahead(tree, a + b, level, v, spot)
    == times_ahead(tree, a, level, v, spot) + times_ahead(tree, b, level, v, spot)
}

// Listing the next steps

// `listed` has just what the first `count` steps opened.
spec fn are_listed(
  tree: Pyramid,
  steps: [u32],
  opened: [u16],
  count: Int,
  listed: [u32],
  level: Int,
) -> Bool {
  are_at_level(tree, listed, level) and every v in 0..batch_size {
    every spot: Spot {
      if tree.has(spot) {
        times_ahead(tree, listed, level, v, spot)
          == times_opened(tree, steps, opened, count, level + 1, v, spot)
      }
    }
  }
}

spec fn is_listed(tree: Pyramid, step: u32, opened: u16, listed: [u32], level: Int) -> Bool {
  are_at_level(tree, listed, level) and every v in 0..batch_size {
    every spot: Spot {
      if tree.has(spot) {
        times_ahead(tree, listed, level, v, spot)
          == Int(opens(tree, step, opened, level + 1, v, spot))
      }
    }
  }
}

proof fn one_more_listed(
  tree: Pyramid,
  steps: [u32],
  opened: [u16],
  i: Int,
  before: [u32],
  added: [u32],
  level: Int,
) {
  require 0 <= i < steps.size <= opened.size, are_listed(tree, steps, opened, i, before, level)
  require is_listed(tree, steps[i], opened[i], added, level)
  claim are_listed(tree, steps, opened, i + 1, before + added, level)
}

// The tables are checked as the program is built. A row starts with its set's members, each once.
fn lists_quarters(offsets: [u32], set: u8) -> Bool {
  (every k in 0..offsets.size { offsets[k] % batch_size == 0 and offsets[k] < 4 * batch_size })
    and every q in 0..4 {
      offsets.count(offset => offset == q * batch_size) == Int((set >> q) & 1)
    }
}

fn lists_blocks(offsets: [u32], set: u8) -> Bool {
  (every k in 0..offsets.size {
    offsets[k] % batch_size == 0
      and offsets[k] / batch_size % blocks_across < 4
      and offsets[k] / batch_size / blocks_across < 2
  })
    and every k in 0..8 {
      offsets.count(
        offset => offset == (tiles.row_of(k) * blocks_across + tiles.column_of(k)) * batch_size
      ) == Int((set >> k) & 1)
    }
}

fn is_block_row_right(offsets: [[u32; 8]], set: Int) -> Bool {
  u8.of(set) is some(members)
    and set < offsets.size
    and members.count_ones() <= 8
    and lists_blocks(offsets[set][..members.count_ones()], members)
}

type BlockTable = List<[u32; 8]> where every set in 0..256 { is_block_row_right(it, set) }

proof fn quarter_row_is_right(set: u32) {
  require set < 16
  claim set.count_ones() <= 4, lists_quarters(quarter_offsets[set][..set.count_ones()], u8(set))

  cases set
}

proof fn block_row_is_right(table: BlockTable, set: u8) {
  claim set < table.size, set.count_ones() <= 8, lists_blocks(table[set][..set.count_ones()], set)
}

proof fn same_counts(a: [u32], b: [u32], in_a: fn(u32) -> Bool, in_b: fn(u32) -> Bool) {
  require a.size == b.size, every k in 0..a.size { in_a(a[k]) == in_b(b[k]) }
  claim a.count(in_a) == b.count(in_b)
  decreases a.size

  if a.size > 0 { same_counts(a[..a.size - 1], b[..b.size - 1], in_a, in_b) }
}

proof fn quarters_are_listed(
  tree: Pyramid,
  step: u32,
  opened: u16,
  set: u32,
  added: [u32],
  level: Int,
) {
  require level > 0, can_open(tree, step, opened, level), tree.nodes[index_of(step)].level == level
  require set < 16, every q in 0..4 { has_bit(set, q) == has_bit(opened, 4 * q) }

  spec first = tree.nodes[index_of(step)].quarters * batch_size + step % batch_size

  require added.size == set.count_ones() <= 4,
    every k in 0..added.size { added[k] == first + quarter_offsets[set][k] }

  claim is_listed(tree, step, opened, added, level - 1)

  quarter_row_is_right(set)
  (index, offsets) = (index_of(step), quarter_offsets[set][..added.size])
  if opened == 0 {
    prove set == 0 by bits
    prove added.size == 0, every k in 0..lanes { not has_bit(opened, k) }
    return
  }

  pyramid.is_a_tree(tree)
  prove pyramid.is_linked(tree.nodes, index)
  prove every k in 0..added.size {
    offsets[k] / batch_size < 4
      and offsets[k] % batch_size == 0
      and viewer_of(added[k]) == viewer_of(step)
      and index_of(added[k]) == tree.nodes[index].quarters + offsets[k] / batch_size
  }

  prove every v in 0..batch_size {
    every spot: Spot {
      times_ahead(tree, added, level - 1, v, spot) == Int(opens(tree, step, opened, level, v, spot))
    }
  } by {
    pyramid.one_quarter_holds(tree.nodes, index, spot)
    q = spot.lane(level) / 4
    if reaches(tree, step, level, v, spot) {
      same_counts(
        added,
        offsets,
        next => reaches(tree, next, level - 1, v, spot),
        offset => offset == q * batch_size,
      )
      prove offsets.count(offset => offset == q * batch_size) == Int(has_bit(set, q))
    } else {
      prove every next in added { not reaches(tree, next, level - 1, v, spot) }
    }
  }
}

// The first step of a leaf's north or south half.
spec fn half_start(leaf: Node, half: Int, v: Int) -> Int {
  ((4 * leaf.row + 2 * half) * blocks_across + 4 * leaf.column) * batch_size + v
}

proof fn half_is_listed(
  tree: Pyramid,
  step: u32,
  half: Int,
  set: u8,
  added: [u32],
  v: Int,
  spot: Spot,
) {
  require index_of(step) < tree.nodes.size, 0 <= half <= 1

  spec leaf = tree.nodes[index_of(step)]

  require leaf.level == 0, leaf.column < 8, added.size == set.count_ones() <= 8
  require every k in 0..added.size {
    added[k] == half_start(leaf, half, viewer_of(step)) + block_offsets[set][k]
  }

  claim times_ahead(tree, added, -1, v, spot) == Int(
    reaches(tree, step, 0, v, spot) and spot.lane(0) / 8 == half and has_bit(set, spot.lane(0) % 8)
  )

  block_row_is_right(block_offsets, set)
  (offsets, lane) = (block_offsets[set][..added.size], spot.lane(0) % 8)
  prove every k in 0..added.size {
    offsets[k] % batch_size == 0
      and offsets[k] / batch_size % blocks_across < 4
      and offsets[k] / batch_size / blocks_across < 2
      and viewer_of(added[k]) == viewer_of(step)
      and spot_of(added[k]).column == 4 * leaf.column + offsets[k] / batch_size % blocks_across
      and spot_of(added[k]).row == 4 * leaf.row + 2 * half + offsets[k] / batch_size / blocks_across
  }

  prove tiles.row_of(lane) == spot.row % 2,
    tiles.column_of(lane) == spot.column % 4,
    spot.lane(0) / 8 == spot.row % 4 / 2
  if reaches(tree, step, 0, v, spot) and spot.lane(0) / 8 == half {
    wanted = (tiles.row_of(lane) * blocks_across + tiles.column_of(lane)) * batch_size
    same_counts(
      added,
      offsets,
      next => reaches(tree, next, -1, v, spot),
      offset => offset == wanted,
    )
    prove offsets.count(offset => offset == wanted) == Int(has_bit(set, lane))
  } else {
    prove every next in added { not reaches(tree, next, -1, v, spot) }
  }
}

proof fn halves_have_the_bits(opened: u16) {
  claim every k in 0..lanes {
    has_bit(opened, k) == has_bit(if k < 8 { u8.wrap(opened) } else { u8.wrap(opened >> 8) }, k % 8)
  }
}

proof fn blocks_are_listed(tree: Pyramid, step: u32, opened: u16, first: [u32], second: [u32]) {
  require tree.fits_an_area(),
    index_of(step) < tree.nodes.size,
    tree.nodes[index_of(step)].level == 0

  spec (leaf, north, south) = (tree.nodes[index_of(step)], u8.wrap(opened), u8.wrap(opened >> 8))

  require first.size == north.count_ones() <= 8, second.size == south.count_ones() <= 8
  require every k in 0..first.size {
    first[k] == half_start(leaf, 0, viewer_of(step)) + block_offsets[north][k]
  }

  require every k in 0..second.size {
    second[k] == half_start(leaf, 1, viewer_of(step)) + block_offsets[south][k]
  }

  claim is_listed(tree, step, opened, first + second, -1)

  halves_have_the_bits(opened)
  prove every v in 0..batch_size {
    every spot: Spot {
      times_ahead(tree, first + second, -1, v, spot) == Int(opens(tree, step, opened, 0, v, spot))
    }
  } by {
    half_is_listed(tree, step, 0, north, first, v, spot)
    half_is_listed(tree, step, 1, south, second, v, spot)
  }
}

// Weighing cells

spec fn Scene.sees_cells(self, centers: Sight<Row>, step: u32) -> Bool {
  opaque
  viewer_of(step) < @viewers.size and every k in 0..lanes {
    identical(cell_pull(centers, k), pull_of_cell(@view(viewer_of(step)), spot_of(step), k))
  }
}

spec fn has_cells_added(before: Sums, after: Sums, centers: Sight<Row>, cell_size: F32) -> Bool {
  opaque
  every k in 0..lanes {
    identical(after.lane(k), with_cell(before.lane(k), cell_pull(centers, k), cell_size))
  }
}

proof fn nearest_cells_are_close(column: Size, row: Size, viewer: Viewer, k: Lane) {
  require column < blocks_across, row < blocks_across

  spec center = cell_center(column, row, viewer, k)
  spec (x, y) = (center.0, center.1)
  claim (x.mul_add(x, y * y) > 5.0)
    == not viewer.corner.is_near(4 * column + k % 4, 4 * row + k / 4)

  prove cell_columns[k] == F32(k % 4) + 0.5, cell_rows[k] == F32(k / 4) + 0.5
  offset_is_right(k % 4, 4 * column, viewer.corner.x, cell_columns[k], block_starts[column])
  offset_is_right(k / 4, 4 * row, viewer.corner.y, cell_rows[k], block_starts[row])
  five_divides_them(x, y)
}

proof fn offset_is_right(cell: Int, block: Int, corner: Int, in_block: F32, block_start: F32) {
  require 0 <= cell < 4, 0 <= block < area_side, Int.min_value() <= corner <= Int.max_value()
  require in_block == F32(cell) + 0.5, block_start == F32(block)

  spec offset = in_block + block_start - F32(corner)
  claim offset.abs() <= 1e19
  claim if corner - 2 <= block + cell < corner + 2 { offset.abs() <= 1.55 }
  claim if block + cell < corner - 2 { offset <= -2.4 }
  claim if block + cell >= corner + 2 { offset >= 2.4 }
}

proof fn five_divides_them(x: F32, y: F32) {
  require x.abs() <= 1e19, y.abs() <= 1e19
  claim if x.abs() <= 1.55 and y.abs() <= 1.55 { x.mul_add(x, y * y) <= 5.0 }
  claim if x.abs() >= 2.4 { x.mul_add(x, y * y) > 5.0 }
  claim if y.abs() >= 2.4 { x.mul_add(x, y * y) > 5.0 }
}

proof fn one_more_block(
  scene: Scene,
  before: [Sums],
  after: [Sums],
  centers: Sight<Row>,
  steps: [u32],
) {
  require steps.size > 0, scene.is_walked(before, steps, -1), scene.sees_cells(centers, steps[0])

  spec (tree, own, term) = (scene.detail, viewer_of(steps[0]), Term.cells(spot_of(steps[0])))

  require own < after.size == before.size,
    every v in 0..after.size { v == own or identical(after[v], before[v]) }
  require has_cells_added(before[own], after[own], centers, F32(scene.cell_size))
  require after[own].terms == before[own].terms + [term]

  claim scene.is_walked(after, steps[1..], -1)

  view = scene.view(own)

  one_more_term(view, before[own], after[own], term)
  prove every v in 0..scene.viewers.size {
    every spot: Spot {
      if tree.knows(spot) {
        times_counted(after[v].terms, tree, spot) + times_ahead(tree, steps[1..], -1, v, spot) == 1
      }
    }
  } by {
    counts_add(tree, [steps[0]], steps[1..], -1, v, spot)
    prove times_ahead(tree, [steps[0]], -1, v, spot) == Int(reaches(tree, steps[0], -1, v, spot))
    cases v == own
  }
}
