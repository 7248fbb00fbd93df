// Divides a grid into the blocks that are summed for one station.
//
// A *tile* is a square of 4 x 4 *parts*, which fill the 16 lanes of a vector. At level 0 the parts
// are cells, and at each higher level they're the tiles of the level below. One tile at the top
// holds the whole grid. The walk starts there, and each part is either summed whole or opened.

pub const lanes = 16

// The parts of a tile are numbered row by row.
pub type Lane = Int where 0 <= it < lanes

// Fifteen levels hold the largest grid.
pub type Level = Int where 0 <= it < 15

pub data Tile { level: Level, column: Size, row: Size }

// A set of a tile's parts, with a bit for each lane.
pub type Parts = u32

// What a tile's parts pull together, leaving out those that are too close or too rough to be taken
// whole. A cell can't be opened, so `opened` means nothing at level 0.
pub data Weighing { pull: F64, opened: Parts }

// One term of a station's sum.
pub data Share { tile: Tile, weighing: Weighing }

pub fn has_lane(parts: Parts, lane: Lane) -> Bool { ((parts >> lane) & 1) == 1 }

// The column of the part that holds a cell's column, among all the parts at a level. The same goes
// for rows.
pub spec fn part_index(cell: Size, level: Int) -> Int {
  claim result >= 0

  if level <= 0 { cell } else { part_index(cell, level - 1) / 4 }
}

pub spec fn holds(tile: Tile, column: Size, row: Size) -> Bool {
  part_index(column, tile.level + 1) == tile.column and part_index(row, tile.level + 1) == tile.row
}

spec fn lane_of(tile: Tile, column: Size, row: Size) -> Int {
  part_index(row, tile.level) % 4 * 4 + part_index(column, tile.level) % 4
}

spec fn includes(share: Share, column: Size, row: Size) -> Bool {
  holds(share.tile, column, row)
    and (share.tile.level == 0
      or not has_lane(share.weighing.opened, lane_of(share.tile, column, row)))
}

pub spec fn times_counted(shares: [Share], column: Size, row: Size) -> Int {
  shares.count(share => includes(share, column, row))
}

// The lowest tile that holds a whole grid.
pub fn top_tile(columns: Size, rows: Size) -> Tile {
  require columns <= 1 << 30, rows <= 1 << 30

  claim every column in 0..columns {
    every row in 0..rows { holds(result, column, row) }
  }

  var level = 0, span = 4
  while span < max(columns, rows) {
    level += 1
    span *= 4
  }

  Tile { level, column: 0, row: 0 }
}

// Adds the shares that make up `tile`.
pub fn walk(tile: Tile, edit shares: List<Share>, weigh: pure fn(Tile) -> Weighing) {
  // Whichever parts `weigh` opens, each of the tile's cells is added once, and no other cell is.
  claim every column: Size, row: Size {
    times_counted(shares, column, row)
      == times_counted(old shares, column, row) + once_if(holds(tile, column, row))
  }

  weighing = weigh(tile)
  share = Share { tile, weighing }
  prove every column: Size, row: Size {
    times_counted(shares + [share], column, row)
      == times_counted(shares, column, row) + once_if(includes(share, column, row))
  } by {
    one_more_share(shares, share, column, row)
  }

  shares.push(share)
  prove every lane in 0..lanes { not has_lane(0, lane) }
  if tile.level == 0 or weighing.opened == 0 { return }

  for lane in 0..lanes {
    invariant every column: Size, row: Size {
      times_counted(shares, column, row)
        == times_counted(old shares, column, row) + once_if(is_reached(share, lane, column, row))
    }

    if has_lane(weighing.opened, lane) { walk(tile.part(lane), edit shares, weigh) }
  }
}

// Whether a cell is in the share itself, or in one of its parts before `lane`.
spec fn is_reached(share: Share, lane: Int, column: Size, row: Size) -> Bool {
  includes(share, column, row)
    or (holds(share.tile, column, row) and lane_of(share.tile, column, row) < lane)
}

spec fn once_if(condition: Bool) -> Int {
  if condition { 1 } else { 0 }
}

proof fn one_more_share(shares: [Share], share: Share, column: Size, row: Size) {
  claim times_counted(shares + [share], column, row)
    == times_counted(shares, column, row) + once_if(includes(share, column, row))
}

pub fn Tile.part(self, lane: Lane) -> Tile {
  require @level > 0

  Tile { level: @level - 1, column: @column * 4 + lane % 4, row: @row * 4 + lane / 4 }
}

// How many cells wide each of the tile's parts is.
pub fn Tile.part_side(self) -> Int { 1 << (2 * @level) }
