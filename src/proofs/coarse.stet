// Why the walk beyond the zones counts each spot once. At every point, a station's terms and its
// remaining steps have each known spot beyond its zone once between them.
part of coarse

// All that a group's terms are worked out from.
spec data Scene { whole: Pyramid, cell_size: F64, group: Group }

spec fn Scene.view(self, k: Lane) -> View {
  View { whole: @whole, cell_size: @cell_size, observer: @group.observer(k), k }
}

spec fn Sums.lane(self, k: Lane) -> Sum { Sum { pull: @pulls[k], error: @errors[k] } }

spec fn LevelSums.lane(self, k: Lane) -> LaneSum {
  LaneSum { pull: @pulls[k], lost: @lost[k], error: @errors[k] }
}

spec fn Scene.adds_up(self, sums: Sums) -> Bool {
  every k in 0..lanes { identical(sums.lane(k), total_of(@view(k), sums.levels)) }
}

spec fn is_in_zone(group: Group, k: Lane, spot: Spot) -> Bool {
  has_area(group.zone(k), spot.column / 4, spot.row / 4)
}

// A step for one block has ground, and a step for four starts a quarter. Level -1 has none.
spec fn is_step(whole: Pyramid, block: Int, width: Int, level: Int) -> Bool {
  0 <= block
    and block / lanes < whole.nodes.size
    and whole.nodes[block / lanes].level == level
    and if width == 4 { block % 4 == 0 } else { not whole.nodes[block / lanes].is_padding }
}

spec fn are_steps(whole: Pyramid, steps: [Step], width: Int, level: Int) -> Bool {
  every step in steps { is_step(whole, step.block, width, level) }
}

spec fn Scene.is_walked(self, sums: Sums, quarters: [Step], level: Int) -> Bool {
  @adds_up(sums) and are_steps(@whole, quarters, 4, level) and every k in 0..lanes {
    every spot: Spot {
      if has_bit(@group.members, k) and @whole.knows(spot) {
        counted = times_counted(@whole, sums.levels, k, spot)
        if is_in_zone(@group, k, spot) {
          counted == 0
        } else {
          counted + times_in(@whole, quarters, 4, k, spot) == 1
        }
      }
    }
  }
}

proof fn one_more_step(whole: Pyramid, steps: [Step], step: Step, width: Int, k: Int, spot: Spot) {
  claim times_in(whole, steps + [step], width, k, spot)
    == times_in(whole, steps, width, k, spot)
      + Int(has_bit(step.members, k) and covers(whole, step.block, width, spot))
}

proof fn walk_begins(scene: Scene, sums: Sums, quarters: [Step]) {
  spec whole = scene.whole

  require identical(sums, Sums {}), quarters.size == 4
  require every i in 0..4 {
    quarters[i].block == whole.root() * lanes + 4 * i and quarters[i].members == scene.group.members
  }

  claim scene.is_walked(sums, quarters, whole.top_level())

  pyramid.is_a_tree(whole)
  prove every k in 0..lanes {
    every spot: Spot {
      if has_bit(scene.group.members, k) and whole.knows(spot) {
        times_in(whole, quarters, 4, k, spot) == 1
      }
    }
  } by {
    own = spot.lane(whole.top_level()) / 4
    count_differs_at(
      quarters,
      own,
      step => has_bit(step.members, k) and covers(whole, step.block, 4, spot),
      _ => false,
    )
  }
}

proof fn walk_ends(scene: Scene, sums: Sums, quarters: [Step], found: Sum, k: Lane) {
  require scene.is_walked(sums, quarters, -1),
    has_bit(scene.group.members, k),
    identical(found, sums.lane(k))

  spec (observer, zone) = (scene.group.observer(k), scene.group.zone(k))
  claim is_distant_sum(found, scene.whole, scene.cell_size, observer, zone)

  prove quarters.size == 0
}

proof fn one_more_level(
  scene: Scene,
  before: Sums,
  after: Sums,
  quarters: [Step],
  outside: [Step],
  opened: [Step],
  refused: [Step],
  level: Int,
) {
  spec (whole, group) = (scene.whole, scene.group)

  require scene.is_walked(before, quarters, level),
    are_sorted(whole, group, level, quarters, outside, opened)
  require scene.has_level(before, after, outside, refused, level)

  claim scene.is_walked(after, opened + refused, level - 1)
}

// Listing steps

spec fn is_listed(block: Int, members: u16, before: [Step], after: [Step]) -> Bool {
  if members == 0 { return after == before }
  after.size == before.size + 1
    and after[..before.size] == before
    and after[before.size].block == block
    and after[before.size].members == members
}

proof fn listed_step_counts(
  whole: Pyramid,
  block: Int,
  members: u16,
  before: [Step],
  after: [Step],
  width: Int,
  level: Int,
) {
  require is_listed(block, members, before, after), are_steps(whole, before, width, level)
  require members == 0 or is_step(whole, block, width, level)
  claim are_steps(whole, after, width, level)
  claim every k in 0..lanes {
    every spot: Spot {
      times_in(whole, after, width, k, spot)
        == times_in(whole, before, width, k, spot)
          + Int(has_bit(members, k) and covers(whole, block, width, spot))
    }
  }
}

spec fn parts_block(whole: Pyramid, block: Int) -> Int {
  require 0 <= block, block / lanes < whole.nodes.size

  whole.nodes[block / lanes].quarters * lanes + 4 * (block % lanes)
}

proof fn parts_cover_the_block(whole: Pyramid, block: Int, level: Int) {
  require is_step(whole, block, 1, level), level > 0
  claim is_step(whole, parts_block(whole, block), 4, level - 1)
  claim every spot: Spot {
    covers(whole, parts_block(whole, block), 4, spot) == covers(whole, block, 1, spot)
  } by {
    pyramid.one_quarter_holds(whole.nodes, block / lanes, spot)
  }

  pyramid.is_a_tree(whole)
}

// Sorting by zone

// `outside` has nothing of a station's zone. With `opened`, it has all else that the quarters did.
spec fn are_sorted(
  whole: Pyramid,
  group: Group,
  level: Int,
  quarters: [Step],
  outside: [Step],
  opened: [Step],
) -> Bool {
  are_steps(whole, outside, 1, level)
    and are_steps(whole, opened, 4, level - 1)
    and every k in 0..lanes {
      every spot: Spot {
        if whole.knows(spot) {
          is_sorted(whole, group, k, spot, times_in(whole, quarters, 4, k, spot), outside, opened)
        }
      }
    }
}

spec fn is_sorted(
  whole: Pyramid,
  group: Group,
  k: Lane,
  spot: Spot,
  times: Int,
  outside: [Step],
  opened: [Step],
) -> Bool {
  if is_in_zone(group, k, spot) {
    times_in(whole, outside, 1, k, spot) == 0
  } else {
    times_in(whole, outside, 1, k, spot) + times_in(whole, opened, 4, k, spot) == times
  }
}

// What `sort_by_zone` is given, and the two lists that it has made so far.
spec data Sorting { whole: Pyramid, group: Group, level: Int, quarters: List<Step> }
spec data Lists { outside: List<Step>, opened: List<Step> }

// The first `i` quarters are sorted.
spec fn Sorting.has_quarters(self, i: Int, outside: [Step], opened: [Step]) -> Bool {
  0 <= i <= @quarters.size and are_sorted(@whole, @group, @level, @quarters[..i], outside, opened)
}

// The same, with the first `j` blocks of one more quarter.
spec fn Sorting.has_blocks(self, i: Int, j: Int, outside: [Step], opened: [Step]) -> Bool {
  opaque
  0 <= i < @quarters.size
    and are_steps(@whole, outside, 1, @level)
    and are_steps(@whole, opened, 4, @level - 1)
    and every k in 0..lanes {
      every spot: Spot {
        if @whole.knows(spot) {
          is_sorted(@whole, @group, k, spot, @times_given(i, j, k, spot), outside, opened)
        }
      }
    }
}

spec fn Sorting.times_given(self, i: Int, j: Int, k: Lane, spot: Spot) -> Int {
  require 0 <= i < @quarters.size

  times_in(@whole, @quarters[..i], 4, k, spot)
    + Int(has_bit(@quarters[i].members, k) and covers(@whole, @quarters[i].block, j, spot))
}

proof fn shift_goes_up(position: Int, levels: Int) {
  require position >= 0, levels >= 0
  claim position >> levels == above(position, levels)
  decreases levels

  if levels > 0 { shift_goes_up(position, levels - 1) }
}

// A bit for each lane whose zone reaches into this column or row of a level's blocks.
spec fn are_spanning(
  bits: u16,
  firsts: Indexes,
  lasts: Indexes,
  level: Int,
  position: Int,
) -> Bool {
  every k in 0..lanes {
    has_bit(bits, k) == (above(firsts[k] * 4, level) <= position <= above(lasts[k] * 4 + 3, level))
  }
}

// The block of a spot in the zone reaches into it. Up to an area's size, no other does.
proof fn zone_has_its_blocks(first: Int, last: Int, position: Int, level: Int) {
  require first >= 0, last >= 0, position >= 0, level >= 0

  spec is_reached = above(first * 4, level) <= above(position, level) <= above(last * 4 + 3, level)
  claim if first <= position / 4 <= last { is_reached }
  claim if level <= 2 and is_reached { first <= position / 4 <= last }
}

spec fn block_column(whole: Pyramid, block: Int) -> Int {
  require 0 <= block, block / lanes < whole.nodes.size

  whole.nodes[block / lanes].column * 4 + block % lanes / 4 % 2 * 2 + block % 2
}

spec fn block_row(whole: Pyramid, block: Int) -> Int {
  require 0 <= block, block / lanes < whole.nodes.size

  whole.nodes[block / lanes].row * 4 + block % lanes / 8 * 2 + block % 4 / 2
}

proof fn block_is_above(whole: Pyramid, block: Int, spot: Spot) {
  require block >= 0, covers(whole, block, 1, spot)

  spec level = whole.nodes[block / lanes].level
  claim block_column(whole, block) == above(spot.column, level)
  claim block_row(whole, block) == above(spot.row, level)
}

proof fn bits_are_split(members: u16, across: u16, down: u16) {
  spec inside = members & across & down
  claim every k in 0..lanes {
    has_bit(inside, k) == (has_bit(members, k) and has_bit(across, k) and has_bit(down, k))
      and has_bit(members ^ inside, k) == (has_bit(members, k) and not has_bit(inside, k))
  }

  claim if members == 0 { inside == 0 and members ^ inside == 0 }
}

proof fn Sorting.goes_on(
  self,
  i: Int,
  j: Int,
  across: u16,
  down: u16,
  before: Lists,
  after: Lists,
) {
  require 0 <= i < @quarters.size, 0 <= j < 4, @has_blocks(i, j, before.outside, before.opened)

  spec (whole, group, level, quarter) = (@whole, @group, @level, @quarters[i])

  require is_step(whole, quarter.block, 4, level)

  spec block = quarter.block + j

  require are_spanning(
    across,
    group.zones.west,
    group.zones.east,
    level,
    block_column(whole, block),
  )
  require are_spanning(down, group.zones.north, group.zones.south, level, block_row(whole, block))

  spec members = if has_ground(whole.tiles[block / lanes], block % lanes) {
    quarter.members
  } else {
    u16(0)
  }

  spec inside = members & across & down

  require is_listed(block, members ^ inside, before.outside, after.outside)
  require if level > 2 {
    is_listed(parts_block(whole, block), inside, before.opened, after.opened)
  } else {
    after.opened == before.opened
  }

  claim @has_blocks(i, j + 1, after.outside, after.opened)

  bits_are_split(members, across, down)
  prove block / lanes == quarter.block / lanes, block % lanes == quarter.block % lanes + j
  prove members == 0 or is_step(whole, block, 1, level)
  listed_step_counts(whole, block, members ^ inside, before.outside, after.outside, 1, level)
  if level > 2 {
    if members != 0 { parts_cover_the_block(whole, block, level) }
    listed_step_counts(
      whole,
      parts_block(whole, block),
      inside,
      before.opened,
      after.opened,
      4,
      level - 1,
    )
  }

  prove every k in 0..lanes {
    every spot: Spot {
      if whole.knows(spot) {
        is_sorted(
          whole,
          group,
          k,
          spot,
          @times_given(i, j + 1, k, spot),
          after.outside,
          after.opened,
        )
      }
    }
  } by {
    if covers(whole, block, 1, spot) {
      block_is_above(whole, block, spot)
      zone_has_its_blocks(group.zones.west[k], group.zones.east[k], spot.column, level)
      zone_has_its_blocks(group.zones.north[k], group.zones.south[k], spot.row, level)
    }
  }
}

// Weighing blocks

spec fn Scene.sees(self, centers: Sight<Row>, scale: Scale, block: u32) -> Bool {
  opaque
  (index, lane) = (block / lanes, block % lanes)
  index < @whole.nodes.size and every k in 0..lanes {
    center = block_sight(@whole.tiles[index], @whole.nodes[index], lane, scale, @group.observer(k))
    identical(series.sight_at(centers, k), center)
  }
}

spec fn is_added(
  before: LevelSums,
  after: LevelSums,
  block: tiles.Block<F32>,
  centers: Sight<Row>,
  taken: u16,
) -> Bool {
  opaque
  every k in 0..lanes {
    guess = series.of_block(block, series.sight_at(centers, k), block.known < 1.0)
    identical(after.lane(k), before.lane(k).plus(guess, has_bit(taken, k)))
  }
}

spec fn Scene.level_adds_up(self, sums: LevelSums) -> Bool {
  every k in 0..lanes { identical(sums.lane(k), level_sum(@view(k), sums.terms)) }
}

// Each of the blocks has been added or refused, by each station that came to it.
spec fn Scene.is_weighed(
  self,
  sums: LevelSums,
  blocks: [Step],
  refused: [Step],
  level: Int,
) -> Bool {
  @level_adds_up(sums) and are_steps(@whole, refused, 4, level - 1) and every k in 0..lanes {
    every spot: Spot {
      times_in(@whole, sums.terms, 1, k, spot) + times_in(@whole, refused, 4, k, spot)
        == times_in(@whole, blocks, 1, k, spot)
    }
  }
}

proof fn block_adds_up(
  scene: Scene,
  before: LevelSums,
  after: LevelSums,
  centers: Sight<Row>,
  scale: Scale,
  block: u32,
  taken: u16,
) {
  spec (whole, index) = (scene.whole, block / lanes)

  require index < whole.nodes.size, scene.sees(centers, scale, block), scene.level_adds_up(before)
  require identical(scale, whole.scale_of(whole.nodes[index].level, scene.cell_size))

  spec own = tiles.block_at(whole.tiles[index], block % lanes)

  require is_added(before, after, own, centers, taken),
    after.terms == before.terms + [Step { block, members: taken }]

  claim scene.level_adds_up(after)

  prove after.terms[..after.terms.size - 1] == before.terms
  prove every k in 0..lanes {
    identical(after.lane(k), level_sum(scene.view(k), after.terms))
  }
}

// What `weigh` is given, and what it has made so far.
spec data Weighing { scene: Scene, scale: Scale, blocks: List<Step> }
spec data Progress { sums: LevelSums, refused: List<Step> }

// The first `i` blocks are weighed.
spec fn Weighing.has_blocks(self, i: Int, sums: LevelSums, refused: [Step]) -> Bool {
  0 <= i <= @blocks.size and @scene.is_weighed(sums, @blocks[..i], refused, @scale.level)
}

proof fn Weighing.goes_on(
  self,
  i: Int,
  centers: Sight<Row>,
  taken: u16,
  before: Progress,
  after: Progress,
) {
  require 0 <= i < @blocks.size, @has_blocks(i, before.sums, before.refused)

  spec (whole, level, step) = (@scene.whole, @scale.level, @blocks[i])
  spec (term, left) = (Step { block: step.block, members: taken }, step.members ^ taken)

  require is_step(whole, step.block, 1, level), @scene.sees(centers, @scale, step.block)
  require level < 64, identical(@scale, whole.scale_of(u8(level), @scene.cell_size))

  spec own = tiles.block_at(whole.tiles[step.block / lanes], step.block % lanes)
  spec parts = parts_block(whole, step.block)

  require is_added(before.sums, after.sums, own, centers, taken)
  require after.sums.terms == before.sums.terms + [term]
  require taken & step.members == taken, level > 0 or taken == step.members
  require is_listed(parts, left, before.refused, after.refused)

  claim @has_blocks(i + 1, after.sums, after.refused)

  block_adds_up(@scene, before.sums, after.sums, centers, @scale, step.block, taken)
  if level > 0 { parts_cover_the_block(whole, step.block, level) }
  listed_step_counts(whole, parts, left, before.refused, after.refused, 4, level - 1)
  prove every k in 0..lanes {
    every spot: Spot {
      times_in(whole, after.sums.terms, 1, k, spot) + times_in(whole, after.refused, 4, k, spot)
        == times_in(whole, @blocks[..i + 1], 1, k, spot)
    }
  } by {
    one_more_step(whole, before.sums.terms, term, 1, k, spot)
    one_more_step(whole, @blocks[..i], step, 1, k, spot)
  }
}

spec fn is_level_added(before: Sums, after: Sums, level: LevelSums, meters: F32) -> Bool {
  every k in 0..lanes {
    identical(after.lane(k), with_level(before.lane(k), level.lane(k), meters))
  }
}

spec fn Scene.has_level(
  self,
  before: Sums,
  after: Sums,
  blocks: [Step],
  refused: [Step],
  level: Int,
) -> Bool {
  @adds_up(after) and are_steps(@whole, refused, 4, level - 1) and every k in 0..lanes {
    every spot: Spot {
      times_counted(@whole, after.levels, k, spot) + times_in(@whole, refused, 4, k, spot)
        == times_counted(@whole, before.levels, k, spot) + times_in(@whole, blocks, 1, k, spot)
    }
  }
}

proof fn level_ends(
  scene: Scene,
  before: Sums,
  after: Sums,
  sums: LevelSums,
  blocks: [Step],
  refused: [Step],
  level: Int,
) {
  require 0 <= level < 64, scene.adds_up(before), scene.is_weighed(sums, blocks, refused, level)
  require is_level_added(
    before,
    after,
    sums,
    scene.whole.scale_of(u8(level), scene.cell_size).meters,
  )
  require after.levels == before.levels + [LevelTerms { level: u8(level), terms: sums.terms }]
  claim scene.has_level(before, after, blocks, refused, level)
}
