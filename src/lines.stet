// Holds a grid's lines to its header. One with `nrows` or `ncols` lines of heights needs a row on
// each, and any other is wrapped.
import masks
import ./grid { Grid, Side }

// A line that isn't a row, and how many line ends come before it.
pub data Misfit { lines_before: Size, heights: Size }

// The lines so far. The last is open, since more of it may come.
pub type Lines {
  columns: Side,
  ended: Size = 0,
  filled: Size = 0,        // those that have ended, and have a height
  misfit: Misfit? = none,  // the first of those that isn't a row
  open_heights: Size = 0,
}

// A piece of the text may start inside a line. So it has the number of heights before its first
// line end, and the lines after that, if it has one.
pub type PieceLines { head: Size, rest: Lines? }

pub fn Lines.new(ground: Grid) -> Lines { Lines { columns: ground.columns } }

// `piece` has only heights and blanks, and cuts no word.
pub fn count(piece: [u8], ground: Grid) -> PieceLines {
  (head, rest) = piece.cut('\n')
  PieceLines { head: scan(head, ground).open_heights, rest: rest.map(text => scan(text, ground)) }
}

simd fn scan(text: [u8], ground: Grid) -> Lines {
  var lines = Lines(ground), carry: u64 = 0, last = [u8(' '); 64]
  whole = text.size - text.size % 64
  for at in 0..whole by 64 {
    lines.add_block(text[at..at + 64], edit carry)

    // The grid is wrapped whatever else it holds, and short lines are slow to count.
    if lines.filled > max(ground.rows, ground.columns) { return lines }
  }

  last[..text.size - whole].copy_from(text[whole..])
  lines.add_block(last, edit carry)
  lines
}

// `carry` is 1 if the byte before the block is part of a word.
inline fn Lines.add_block(edit self, block: [u8], edit carry: u64) {
  require block.size == 64

  in_words = masks.bitmask_x64(k => block[k] > ' ')
  var starts = in_words & ~((in_words <<% 1) | carry)
  carry = in_words >> 63

  var ends = masks.bitmask_x64(k => block[k] == '\n')
  while ends != 0 {
    through_end = ends ^ (ends - 1)
    @open_heights += (starts & through_end).count_ones()
    @end_line()
    (starts, ends) = (starts & ~through_end, masks.clear_first_set_bit(ends))
  }

  @open_heights += starts.count_ones()
}

inline fn Lines.end_line(edit self) {
  if @open_heights > 0 {
    @filled += 1
    if @misfit is none and @open_heights != @columns {
      @misfit = Misfit { lines_before: @ended, heights: @open_heights }
    }
  }

  (@ended, @open_heights) = (@ended + 1, 0)
}

// The pieces have to come in order.
pub fn Lines.add(edit self, piece: PieceLines) {
  @open_heights += piece.head
  rest = piece.rest else return
  @end_line()
  if @misfit is none and rest.misfit is some(first) {
    @misfit = Misfit { ..first, lines_before: @ended + first.lines_before }
  }

  @ended += rest.ended
  @filled += rest.filled
  @open_heights = rest.open_heights
}

// The line that the grid is refused for, once every piece has been added.
pub fn Lines.fault(self, ground: Grid) -> Misfit? {
  var all = copy self
  all.end_line()
  if all.filled == ground.rows or all.filled == ground.columns { all.misfit } else { none }
}
