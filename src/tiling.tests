test top_tile {
  1, 1             => Tile { level: 0, column: 0, row: 0 }
  4, 4             => Tile { level: 0, column: 0, row: 0 }
  4, 5             => Tile { level: 1, column: 0, row: 0 }
  17, 1            => Tile { level: 2, column: 0, row: 0 }
  1 << 30, 1 << 30 => Tile { level: 14, column: 0, row: 0 }
}

test "the shares paint every cell once, whichever parts are opened" (seed: u32) {
  var shares = List<Share>()
  walk(top_tile(64, 64), edit shares, tile => {
    hash = (seed +% u32(tile.level * 999 + tile.row * 31 + tile.column)) *% 2_654_435_761
    Weighing { pull: 0.0, opened: hash >> 16 }
  })

  var coats = List.filled(64 * 64, 0)
  for share in shares {
    side = share.tile.part_side()
    for lane in 0..lanes {
      if share.tile.level > 0 and has_lane(share.weighing.opened, lane) { continue }
      left = (share.tile.column * 4 + lane % 4) * side
      top = (share.tile.row * 4 + lane / 4) * side
      for row in top..top + side {
        for column in left..left + side { coats[row * 64 + column] += 1 }
      }
    }
  }

  expect coats.all(count => count == 1)
}
