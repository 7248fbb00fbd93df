// Why an area that's filled a line at a time has each height in its own cell.
part of scan

spec fn has_lines(area: Area, ground: Grid, heights: [F32], count: Int) -> Bool {
  every x in 0..area.width {
    every y in 0..min(count, area.depth) {
      identical(
        area.cells[y * area_side + x],
        ground.height_at(heights, area.column * area_side + x, area.row * area_side + y),
      )
    }
  }
}

proof fn one_more_line(before: Area, after: Area, ground: Grid, heights: [F32], line: Int) {
  require identical(after, Area { ..before, cells: after.cells }),
    after.is_on(ground),
    0 <= line < after.depth
  require has_lines(before, ground, heights, line)
  require every i in 0..line * area_side { identical(after.cells[i], before.cells[i]) }

  spec (from, to) =
    ((after.row * area_side + line) * ground.columns + after.column * area_side, line * area_side)

  require is_part(after.cells[to..to + after.width], heights, from)

  claim has_lines(after, ground, heights, line + 1)
}
