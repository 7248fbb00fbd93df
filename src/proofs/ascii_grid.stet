// Why the pieces that are read apart from each other join up.
part of ascii_grid

spec fn is_word_end(text: [u8], at: Int, end: Int) -> Bool {
  0 <= at <= end <= text.size
    and (end == text.size or heights.blanks.has(text[end]))
    and every i in at..end { not heights.blanks.has(text[i]) }
}

proof fn piece_is_found(
  file: GridFile,
  contents: [u8],
  number: Size,
  text: [u8],
  first: Size,
  start: Int,
  end: Int,
) {
  spec from = file.start + number * file.piece_bytes
  spec (to, last) = (min(from + file.piece_bytes, contents.size), first + text.size)

  require first <= from <= to <= last <= contents.size, text == contents[first..last]
  require is_word_end(text, from - first, start), is_word_end(text, to - first, end)
  require start >= to - first or end < text.size or last == contents.size

  claim start <= end, text[start..end] == file.piece_of(contents, number)
}

proof fn pieces_join_up(file: GridFile, contents: [u8], count: Int) {
  require count >= 0
  claim file.cut(contents, 0) <= file.cut(contents, count)
  claim range_list(0, count).flat_map(number => file.piece_of(contents, number))
    == contents[file.cut(contents, 0)..file.cut(contents, count)]
  decreases count

  if count > 0 { pieces_join_up(file, contents, count - 1) }
}
