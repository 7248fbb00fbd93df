// Turns the words of a grid into heights. It tries the fastest reader first, which takes runs of
// one shape, then the one for any short decimals, and only then goes word by word.
import ./decimals
import ./grid { Height }
import ./input
import ./runs

pub const blanks = ascii_set(" \t\r\n")

// A grid's heights are above `floor`, which is where the usual gap marks start, and at most
// `ceiling`, the bound on a Height.
const floor: F32 = -9999.0
const ceiling: F32 = 12_000.0

// Where runs are short, they're tried less and less often.
const shortest_stretch = 256
const longest_stretch = decimals.longest_stretch - 64

// Why a word isn't a height, and the offset just past it.
pub data BadWord { problem: Text, end: Size }

// A grid's NODATA_value. Programs keep heights as 32-bit floats and print them in many ways, so any
// number that rounds to the same finite F32 is the mark too. If there's no such F32, `rounded` is a
// NaN, which matches nothing. `below` and `above` are the F32s on either side of it.
pub type GapMark { value: F64, rounded: F32, below: F64, above: F64 }

// It's none if the word isn't a number.
pub fn GapMark.parse(word: [u8]) -> GapMark? {
  rounded = word.to_f32() else F32.nan()
  (below, above) = (rounded.nextafter(-F32.infinity()), rounded.nextafter(F32.infinity()))
  GapMark { value: try to_number(word), rounded, below, above }
}

// `number` is the word as an F64. Rounding that again could take it the wrong way from a tie, so a
// word that's close to the mark is read again, as an F32.
inline fn GapMark.matches(self, word: [u8], number: F64) -> Bool {
  if number == @value or (number.is_nan() and @value.is_nan()) { return true }
  @above > number > @below and word.to_f32() == @rounded
}

pub type Reader { mark: GapMark, scratch: decimals.Scratch }

pub fn Reader.new(mark: GapMark) -> Reader { Reader { mark, scratch: decimals.Scratch() } }

// Reads the heights between two offsets, which are each at a blank or at the text's end, and
// returns how many there are. They're put at the start of `numbers`, which grows if it has to. A
// gap is a NaN.
pub fn Reader.read(edit self, text: [u8], from: Size, to: Size, edit numbers: List<F32>) -> Size {
  require from <= to <= text.size

  var at = from, count: Size = 0, stretch = shortest_stretch
  while at < to {
    make_room(edit numbers, count, to - at)
    start = text[..to].skip(at, blanks)
    run_end = min(start + longest_stretch, to)
    (words, bytes) =
      runs.read(text[start..run_end], @mark.rounded, floor, ceiling, edit numbers[count..])
    count += words
    if words > 0 { at = start + bytes - 1 }
    if words >= runs.step {
      stretch = shortest_stretch
      continue
    }

    end = word_end(text[..to], min(at + stretch, to))
    edit rest = numbers[count..]
    count += @read_short(text, at, end, edit rest) else @read_words(text[..end], at, edit rest)
    (at, stretch) = (end, min(2 * stretch, longest_stretch))
  }

  count
}

// For a stretch of the shortest words, and the readers' overshoot. If the list has to grow, it's
// for the rest of the text, as if its words were long.
fn make_room(edit numbers: List<F32>, count: Size, bytes_left: Size) {
  needed = count + min(bytes_left, longest_stretch) / 2 + 2 * decimals.batch
  if numbers.size >= needed { return }
  size = needed + bytes_left / 8
  numbers.reserve_exact(size - numbers.size)
  numbers.grow_to(size, 0.0)
}

fn Reader.read_short(edit self, text: [u8], from: Size, to: Size, edit numbers: [F32]) -> Size? {
  has_room = from >= decimals.lead and to + decimals.trail <= text.size
  if not has_room or to - from > decimals.longest_stretch { return none }
  decimals.read(text, from, to, @mark.rounded, floor, ceiling, edit @scratch, edit numbers)
}

fn Reader.read_words(self, text: [u8], from: Size, edit numbers: [F32]) -> Size {
  var at = from, added: Size = 0
  loop {
    (word, end) = next_word(text, at)
    if word.is_empty() { return added }
    numbers[added] = to_height(word, @mark) else fail BadWord { problem: problem_with(word), end }
    (at, added) = (end, added + 1)
  }
}

// Returns the next word from `at` on, and the offset just past it. It's empty at the text's end.
pub fn next_word(text: [u8], at: Size) -> ([u8], Size) {
  start = text.skip(at, blanks)
  end = word_end(text, start)
  (text[start..end], end)
}

// The first blank from `at` on, or the text's end.
pub fn word_end(text: [u8], at: Size) -> Size { at + text[at..].find_in_or_end(blanks) }

// Some programs mark gaps with nan or -inf.
pub fn to_number(word: [u8]) -> F64? { word.to_float() else word.to_inf_or_nan() }

inline fn to_height(word: [u8], mark: GapMark) -> F32? {
  number = try to_number(word)
  if mark.matches(word, number) { return F32.nan() }
  if is_like_gap_mark(number) { return none }
  F32(try Height.of(number))
}

fn is_like_gap_mark(number: F64) -> Bool { number <= F64(floor) }

fn problem_with(word: [u8]) -> Text {
  quoted = input.quote(word)
  if to_number(word) is some(number) and is_like_gap_mark(number) {
    "{quoted} is at or below -9,999 m, so it may be a gap that NODATA_value doesn't declare"
  } else {
    "{quoted} isn't a height within 12,000 m of sea level, or NODATA_value"
  }
}
