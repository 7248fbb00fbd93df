// Sums what's beyond their zones at 16 stations, with one station in each lane. Neighbors want
// nearly the same distant blocks, so each block is loaded once for them all.
//
// A station takes a block whole if its error is allowed, and otherwise goes on with its four parts.
// It has its own bit in every step, so its sum doesn't depend on the others.
import masks
import ./pyramid { Node, Pyramid, Scale, Spot, above }
import ./rows { Lane, Row, lanes, zeros }
import ./series { Allowance, Estimate, Sight, Sum, sight_count }
import ./stances { Observer }
import ./tiles { Tile, block_columns, block_rows, has_ground }

part proofs/coarse

// The areas from `west` to `east` and from `north` to `south`, inclusive.
pub data Zone<T> { west: T, east: T, north: T, south: T }

pub spec fn has_area(zone: Zone<u32>, column: Int, row: Int) -> Bool {
  zone.west <= column <= zone.east and zone.north <= row <= zone.south
}

type Indexes = [u32; lanes]

// An observer in each lane that has a bit in `members`.
pub type Group {
  members: u16 = 0,
  x: Row = zeros,
  y: Row = zeros,
  x_rest: Row = zeros,
  y_rest: Row = zeros,
  height: Row = zeros,
  absolute: Row = zeros,  // each station has its own absolute allowance
  zones: Zone<Indexes> = Zone {
    west: [0; lanes],
    east: [0; lanes],
    north: [0; lanes],
    south: [0; lanes],
  },
}

pub fn Group.new() -> Group { Group {} }

inline fn Group.observer(self, k: Lane) -> Observer {
  Observer { x: @x[k], y: @y[k], x_rest: @x_rest[k], y_rest: @y_rest[k], height: @height[k] }
}

pub spec fn Group.zone(self, k: Lane) -> Zone<u32> {
  Zone {
    west: @zones.west[k],
    east: @zones.east[k],
    north: @zones.north[k],
    south: @zones.south[k],
  }
}

pub spec fn Group.has(self, k: Lane, observer: Observer, zone: Zone<u32>) -> Bool {
  has_bit(@members, k) and identical(@observer(k), observer) and @zone(k) == zone
}

pub inline fn Group.set(edit self, k: Lane, observer: Observer, absolute: F32, zone: Zone<u32>) {
  @members |= u16(1) << k
  (@x[k], @y[k], @height[k], @absolute[k]) = (observer.x, observer.y, observer.height, absolute)
  (@x_rest[k], @y_rest[k]) = (observer.x_rest, observer.y_rest)
  (@zones.west[k], @zones.east[k]) = (zone.west, zone.east)
  (@zones.north[k], @zones.south[k]) = (zone.north, zone.south)
}

// A block is its tile's index times 16, plus its lane. `members` are the stations that have come to
// it.
data Step { block: u32 = 0, members: u16 = 0 }

// A step in `quarters` stands for its block and the next three.
pub type Walker {
  quarters: List<Step> = [],
  next_quarters: List<Step> = [],
  blocks: List<Step> = [],
  sights: List<Sight<Row>> = List.filled(sight_count, series.no_sights),
}

pub fn Walker.new() -> Walker { Walker {} }

type Sums {
  pulls: [F64; lanes] = [0.0; lanes],
  errors: [F64; lanes] = [0.0; lanes],
  levels: ProofOnly<List<LevelTerms>> = proof_only([]),
}

// `whole` has an area in each leaf. A leaf's blocks have no parts, so they're taken whatever their
// errors.
pub fn Walker.sum(
  edit self,
  whole: Pyramid,
  cell_size: F64,
  relative: F32,
  group: Group,
) -> [Sum; lanes] {
  claim every k in 0..lanes {
    every observer: Observer, zone: Zone<u32> {
      if group.has(k, observer, zone) {
        is_distant_sum(result[k], whole, cell_size, observer, zone)
      }
    }
  }

  spec scene = Scene { whole, cell_size, group }
  var sums = Sums {}, count = 4
  @quarters.grow_to(4, Step {})
  for i in 0..4 {
    @quarters[i] = Step { block: u32(whole.root() * lanes + 4 * i), members: group.members }
  }

  proof walk_begins(scene, sums, @quarters[..4])
  for level in reverse 0..whole.top_level() + 1 {
    // Each known spot beyond a station's zone is in just one of its terms or its steps.
    invariant count <= @quarters.size, scene.is_walked(sums, @quarters[..count], level - 1)

    @blocks.grow_to(4 * count, Step {})
    @next_quarters.grow_to(8 * count, Step {})
    (outside, inside) =
      sort_by_zone(whole, level, group, @quarters[..count], edit @blocks, edit @next_quarters)
    spec (before, quarters, opened) = (sums, @quarters[..count], @next_quarters[..inside])
    count = inside + weigh(
      proof_only(scene),
      whole,
      whole.scale(level, cell_size),
      relative,
      group,
      @blocks[..outside],
      edit @sights,
      edit @next_quarters[inside..],
      edit sums,
    )

    spec refused = @next_quarters[inside..][..count - inside]
    proof one_more_level(scene, before, sums, quarters, @blocks[..outside], opened, refused, level)
    swap(edit @quarters, edit @next_quarters)
  }

  var found = [Sum { pull: 0.0, error: 0.0 }; lanes]
  for k in 0..lanes {
    found[k] = Sum { pull: sums.pulls[k], error: sums.errors[k] }
  }

  prove every k in 0..lanes {
    if has_bit(group.members, k) {
      is_distant_sum(found[k], whole, cell_size, group.observer(k), group.zone(k))
    }
  } by {
    walk_ends(scene, sums, @quarters[..count], found[k], k)
  }

  found
}

// Lists the blocks that have ground for the stations whose zones they're outside. For the others, a
// block that's larger than an area is opened, and any other is left out. Returns the sizes of the
// two lists.
simd fn sort_by_zone(
  whole: Pyramid,
  level: Size,
  group: Group,
  quarters: [Step],
  edit outside: [Step],
  edit opened: [Step],
) -> (Size, Size) {
  proved require are_steps(whole, quarters, 4, level)
  claim result.0 <= outside.size, result.1 <= opened.size
  claim are_sorted(whole, group, level, quarters, outside[..result.0], opened[..result.1])

  // An area is four of a leaf's blocks wide.
  (west, width) = in_blocks(group.zones.west, group.zones.east, level)
  (north, depth) = in_blocks(group.zones.north, group.zones.south, level)

  spec sorting = Sorting { whole, group, level, quarters }
  var outside_count: Size = 0, opened_count: Size = 0
  for i, quarter in quarters {
    invariant sorting.has_quarters(i, outside[..outside_count], opened[..opened_count])

    (index, first) = (Int(quarter.block / lanes), quarter.block % lanes / 4 * 4)
    (tile, node) = (whole.tiles[index], whole.nodes[index])
    (column, row) = (node.column * 4 + first / 4 % 2 * 2, node.row * 4 + first / 8 * 2)
    across = [spanning(west, width, column), spanning(west, width, column + 1)]
    down = [spanning(north, depth, row), spanning(north, depth, row + 1)]
    for j in 0..4 {
      invariant sorting.has_blocks(i, j, outside[..outside_count], opened[..opened_count])

      spec before = Lists { outside: outside[..outside_count], opened: opened[..opened_count] }
      members = quarter.members * u16(tile.known[Int(first) + j] > 0.0)
      inside = members & across[j % 2] & down[j / 2]
      block = Step { block: quarter.block + u32(j), members: members ^ inside }
      list_step(block, edit outside, edit outside_count)
      if level > 2 {
        parts = Step { block: parts_of(node, first + u32(j)), members: inside }
        list_step(parts, edit opened, edit opened_count)
      }

      spec after = Lists { outside: outside[..outside_count], opened: opened[..opened_count] }
      proof sorting.goes_on(i, j, across[j % 2], down[j / 2], before, after)
    }
  }

  (outside_count, opened_count)
}

// A step with no members is stored too, which saves a branch, but isn't counted.
inline fn list_step(step: Step, edit steps: [Step], edit count: Size) {
  claim count <= steps.size, old count < steps.size
  claim is_listed(step.block, step.members, (old steps)[..old count], steps[..count])

  steps[count] = step
  count += Int(step.members != 0)
}

// Along one axis, the zones' first blocks at a level, and how far their last ones are from those.
inline fn in_blocks(firsts: Indexes, lasts: Indexes, level: Size) -> (Indexes, Indexes) {
  claim every k in 0..lanes {
    result.0[k] == above(firsts[k] * 4, level)
      and result.0[k] + result.1[k] == above(lasts[k] * 4 + 3, level)
      and result.0[k] + result.1[k] <= u32.max_value()
  }

  var starts = [u32(0); lanes], lengths = [u32(0); lanes]
  for k in 0..lanes {
    starts[k] = (firsts[k] * 4) >> level
    lengths[k] = ((lasts[k] * 4 + 3) >> level) - starts[k]
    proof shift_goes_up(firsts[k] * 4, level)
  }

  (starts, lengths)
}

// A bit for each lane whose range has `position`. Before the start, the difference wraps past any
// length.
inline fn spanning(starts: Indexes, lengths: Indexes, position: u32) -> u16 {
  claim every k in 0..lanes {
    if starts[k] + lengths[k] <= u32.max_value() {
      has_bit(result, k) == (starts[k] <= position <= starts[k] + lengths[k])
    }
  }

  masks.bitmask_x16(k => position -% starts[k] <= lengths[k])
}

inline fn parts_of(node: Node, lane: u32) -> u32 { node.quarters * lanes + 4 * lane }

// Returns the number of blocks that are opened.
simd fn weigh(
  scene: ProofOnly<Scene>,
  whole: Pyramid,
  scale: Scale,
  relative: F32,
  group: Group,
  blocks: [Step],
  edit sights: [Sight<Row>],
  edit opened: [Step],
  edit sums: Sums,
) -> Size {
  require sights.size == sight_count
  proved require identical(whole, scene.whole), identical(group, scene.group), scale.level < 64
  proved require identical(scale, whole.scale_of(u8(scale.level), scene.cell_size))
  proved require are_steps(whole, blocks, 1, scale.level), scene.adds_up(sums)
  claim result <= opened.size,
    scene.has_level(old sums, sums, blocks, opened[..result], scale.level)

  spec weighing = Weighing { scene, scale, blocks }
  var count: Size = 0, level = LevelSums {}
  for first in 0..blocks.size by sight_count {
    steps = blocks[first..min(first + sight_count, blocks.size)]
    for i, step in steps {
      invariant every j in 0..i { scene.sees(sights[j], scale, blocks[first + j].block) }

      look_at(scene, whole, scale, group, step.block, edit sights[i])
    }

    for i, step in steps {
      invariant count <= opened.size, weighing.has_blocks(first + i, level, opened[..count])

      spec before = Progress { sums: level, refused: opened[..count] }
      (index, lane) = (Int(step.block / lanes), step.block % lanes)
      block = tiles.block_at(whole.tiles[index], Int(lane))
      taken = series.by_gaps(block.known < 1.0, has_gaps => {
        weigh_block(block, sights[i], has_gaps, scale, relative, group, step.members, edit level)
      })

      parts = Step { block: parts_of(whole.nodes[index], lane), members: step.members ^ taken }
      list_step(parts, edit opened, edit count)

      level.terms = proof_only(level.terms + [Step { block: step.block, members: taken }])
      spec after = Progress { sums: level, refused: opened[..count] }
      proof weighing.goes_on(first + i, sights[i], taken, before, after)
    }
  }

  add_level(level, scale.meters, edit sums)
  sums.levels =
    proof_only(sums.levels + [LevelTerms { level: u8(scale.level), terms: level.terms }])
  proof level_ends(scene, old sums, sums, level, blocks, opened[..count], scale.level)
  count
}

inline fn block_sight(
  tile: Tile,
  node: Node,
  lane: Lane,
  scale: Scale,
  observer: Observer,
) -> Sight<F32> {
  x = (node.left - observer.x - observer.x_rest).mul_add(scale.per_cell, block_columns[lane])
  y = (node.top - observer.y - observer.y_rest).mul_add(scale.per_cell, block_rows[lane])
  series.sight(x, y, (tile.height[lane] - observer.height) * scale.per_meter, tile.hh[lane])
}

inline fn look_at(
  scene: ProofOnly<Scene>,
  whole: Pyramid,
  scale: Scale,
  group: Group,
  block: u32,
  edit centers: Sight<Row>,
) {
  proved require identical(whole, scene.whole), identical(group, scene.group)
  claim scene.sees(centers, scale, block)

  (index, lane) = (Int(block / lanes), Int(block % lanes))
  (tile, node) = (whole.tiles[index], whole.nodes[index])
  series.look(edit centers, k => block_sight(tile, node, lane, scale, group.observer(k)))
}

// In the blocks' side. A level may have very many, so `lost` keeps what's rounded off `pulls`.
type LevelSums {
  pulls: Row = zeros,
  lost: Row = zeros,
  errors: Row = zeros,
  terms: ProofOnly<List<Step>> = proof_only([]),  // each block, with the stations that took it
}

inline fn add_level(level: LevelSums, meters: F32, edit sums: Sums) {
  claim is_level_added(old sums, sums, level, meters), identical(sums.levels, old sums.levels)

  for k in 0..lanes {
    sums.pulls[k] += (F64(level.pulls[k]) + F64(level.lost[k])) * F64(meters)
    sums.errors[k] += F64(level.errors[k] * meters)
  }
}

// Adds the block for those of `members` that take it, and returns them.
inline fn weigh_block(
  block: tiles.Block<F32>,
  centers: Sight<Row>,
  has_gaps: Bool,
  scale: Scale,
  relative: F32,
  group: Group,
  members: u16,
  edit sums: LevelSums,
) -> u16 {
  proved require has_gaps == (block.known < 1.0)
  claim is_added(old sums, sums, block, centers, result), identical(sums.terms, old sums.terms)
  claim result & members == result, scale.level > 0 or result == members

  var pulls = zeros, errors = zeros
  for k in 0..lanes {
    guess = series.of_block(block, series.sight_at(centers, k), has_gaps)
    (pulls[k], errors[k]) = (guess.pull, guess.error)
  }

  allowed = masks.bitmask_x16(k => {
    allowance = Allowance { relative, absolute: group.absolute[k] }
    allowance.allows(
      Estimate { pull: pulls[k], error: errors[k] },
      series.sight_at(centers, k),
      scale.per_meter,
    )
  })

  taken = members & (allowed | (if scale.level > 0 { 0 } else { 0xffff }))
  add_taken(pulls, errors, taken, edit sums)
  taken
}

inline fn add_taken(pulls: Row, errors: Row, taken: u16, edit sums: LevelSums) {
  claim identical(sums.terms, old sums.terms)
  claim every k in 0..lanes {
    guess = Estimate { pull: pulls[k], error: errors[k] }
    identical(sums.lane(k), (old sums).lane(k).plus(guess, has_bit(taken, k)))
  }

  for k in 0..lanes {
    is_taken = ((taken >> k) & 1) == 1
    pull = if is_taken { pulls[k] } else { 0.0 }
    total = sums.pulls[k] + pull
    sums.lost[k] += pull - (total - sums.pulls[k])
    sums.pulls[k] = total
    sums.errors[k] = if is_taken { sums.errors[k] + errors[k] } else { sums.errors[k] }
  }
}

// The rest says what `Walker.sum` claims. proofs/coarse.stet has the reasons.

spec data LevelTerms { level: u8, terms: List<Step> }

// All that a station's terms are worked out from. `k` is its lane.
spec data View { whole: Pyramid, cell_size: F64, observer: Observer, k: Lane }

spec data LaneSum { pull: F32, lost: F32, error: F32 }

// A station that doesn't take a block adds zero.
spec fn LaneSum.plus(self, guess: Estimate, is_taken: Bool) -> LaneSum {
  pull = if is_taken { guess.pull } else { 0.0 }
  total = @pull + pull
  LaneSum {
    pull: total,
    lost: @lost + (pull - (total - @pull)),
    error: if is_taken { @error + guess.error } else { @error },
  }
}

spec fn estimate_of(view: View, block: u32) -> Estimate {
  opaque
  (index, lane) = (block / lanes, block % lanes)
  if index >= view.whole.tiles.size { return Estimate { pull: 0.0, error: 0.0 } }
  (tile, node) = (view.whole.tiles[index], view.whole.nodes[index])
  center =
    block_sight(tile, node, lane, view.whole.scale_of(node.level, view.cell_size), view.observer)
  series.of_block(tiles.block_at(tile, lane), center, tile.known[lane] < 1.0)
}

spec fn level_sum(view: View, terms: [Step]) -> LaneSum {
  last = terms.last() else return LaneSum { pull: 0.0, lost: 0.0, error: 0.0 }
  level_sum(view, terms[..terms.size - 1])
    .plus(estimate_of(view, last.block), has_bit(last.members, view.k))
}

spec fn with_level(sum: Sum, level: LaneSum, meters: F32) -> Sum {
  Sum {
    pull: sum.pull + (F64(level.pull) + F64(level.lost)) * F64(meters),
    error: sum.error + F64(level.error * meters),
  }
}

// What the vector code has in a station's lane after it has added these levels.
spec fn total_of(view: View, levels: [LevelTerms]) -> Sum {
  last = levels.last() else return Sum { pull: 0.0, error: 0.0 }
  meters = view.whole.scale_of(last.level, view.cell_size).meters
  with_level(total_of(view, levels[..levels.size - 1]), level_sum(view, last.terms), meters)
}

// The spot is in one of `width` blocks, from `block` on.
spec fn covers(whole: Pyramid, block: Int, width: Int, spot: Spot) -> Bool {
  (index, lane) = (block / lanes, block % lanes)
  0 <= index < whole.nodes.size
    and whole.nodes[index].holds(spot)
    and lane <= spot.lane(whole.nodes[index].level) < lane + width
}

spec fn times_in(whole: Pyramid, steps: [Step], width: Int, k: Int, spot: Spot) -> Int {
  steps.count(step => has_bit(step.members, k) and covers(whole, step.block, width, spot))
}

spec fn times_counted(whole: Pyramid, levels: [LevelTerms], k: Int, spot: Spot) -> Int {
  levels.sum(level => times_in(whole, level.terms, 1, k, spot))
}

spec fn counts_once(found: Sum, levels: [LevelTerms], view: View, zone: Zone<u32>) -> Bool {
  identical(found, total_of(view, levels)) and every spot: Spot {
    if view.whole.knows(spot) {
      times_counted(view.whole, levels, view.k, spot)
        == if has_area(zone, spot.column / 4, spot.row / 4) { 0 } else { 1 }
    }
  }
}

// `found` is the total of some blocks, which have each known spot beyond the zone exactly once, and
// none that's in it.
pub spec fn is_distant_sum(
  found: Sum,
  whole: Pyramid,
  cell_size: F64,
  observer: Observer,
  zone: Zone<u32>,
) -> Bool {
  opaque
  any sums: Sums, k: Lane {
    counts_once(found, sums.levels, View { whole, cell_size, observer, k }, zone)
  }
}
