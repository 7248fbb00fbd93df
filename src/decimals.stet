// Reads short decimals of any mix of shapes, such as -7 or 1234.56, 64 at a time.
import masks

// A stretch is read in two steps, and what passes between them should stay in the first cache.
pub const longest_stretch = 8192

// A stretch has to be this far from the start and the end of its text, since loads overshoot it.
pub const lead = 8
pub const trail = 72

// This many numbers are stored at a time.
pub const batch = 64
const most_words = longest_stretch / 2

// Seven blanks and a zero, which fill up the last batch.
const filler: u64 = 0x3020_2020_2020_2020

// Each blank is at the place that its low four bits give.
const blank_table: [u8; 16] = [' ', 0, 0, 0, 0, 0, 0, 0, 0, '\t', '\n', 0, 0, '\r', 0, 0]

// Space for the last eight bytes of each word in a stretch.
pub type Scratch { endings: [u64; most_words + 2 * batch] }

pub fn Scratch.new() -> Scratch { Scratch { endings: [0; most_words + 2 * batch] } }

// Reads the words between the blanks at `from` and `to`, with a NaN for `mark`, and returns how
// many there were. It's none unless each is a decimal of at most eight characters, and is either
// the mark or above `floor` and at most `ceiling`.
pub simd fn read(
  text: [u8],
  from: Size,
  to: Size,
  mark: F32,
  floor: F32,
  ceiling: F32,
  edit scratch: Scratch,
  edit numbers: [F32],
) -> Size? {
  require lead <= from <= to <= from + longest_stretch, to + trail <= text.size

  (count, characters) = find_words(text, from, to, edit scratch)
  scratch.endings[count..count + batch].fill(filler)

  var found = 0, is_valid = true
  for at in 0..count by batch {
    words = parse_batch(scratch.endings[at..at + batch])
    edit stored = numbers[at..at + batch]
    var values = [F32(0); batch]
    for k in 0..batch {
      values[k] = if words.values[k] == mark { F32.nan() } else { words.values[k] }
    }

    for k in 0..batch { stored[k] = values[k] }
    out_of_range = masks.bitmask_x64(k => (values[k] <= floor) | (values[k] > ceiling))
    is_valid = is_valid & words.is_valid & (out_of_range == 0)
    found += words.characters
  }

  // A word that's too long, or has a control character, leaves some characters unread.
  fillers = count.round_up(batch) - count
  if is_valid and found == characters + fillers { count } else { none }
}

// Returns the number of words, and of the characters in them.
inline fn find_words(text: [u8], from: Size, to: Size, edit scratch: Scratch) -> (Size, Size) {
  require lead <= from <= to <= from + longest_stretch, to + trail <= text.size

  var count: Size = 0, characters: Size = 0, carry: u64 = 0
  for at in from..=to by 64 {
    window = text[at - 8..at + 64]
    all_filled = masks.bitmask_x64(k => blank_table[Int(window[8 + k] & 15)] != window[8 + k])
    filled = if to - at < 64 { all_filled & ((u64(1) << (to - at)) - 1) } else { all_filled }
    var ends = ((filled <<% 1) | carry) & ~filled
    carry = filled >> 63

    // There are seldom more than ten, and storing a few too many costs less than a branch.
    edit endings = scratch.endings[count..count + 32]
    found = ends.count_ones()
    for k in 0..10 {
      endings[k] = window.load_le64(masks.first_set_bit(ends))
      ends = masks.clear_first_set_bit(ends)
    }

    for k in 10..found {
      endings[k] = window.load_le64(masks.first_set_bit(ends))
      ends = masks.clear_first_set_bit(ends)
    }

    count += found
    characters += filled.count_ones()
  }

  (count, characters)
}

data Batch { values: [F32; batch], characters: Int, is_valid: Bool }

// Each word has a lane, and each step takes one character from every word, starting at their ends.
inline fn parse_batch(endings: [u64]) -> Batch {
  require endings.size == batch

  var bytes = [u8(0); 8 * batch], planes = [[u8(0); batch]; 8]
  for k in 0..batch {
    for j in 0..8 { bytes[8 * k + j] = u8.wrap(endings[k] >> (8 * j)) }
  }

  for j in 0..8 {
    for k in 0..batch { planes[j][k] = bytes[8 * k + 7 - j] }
  }

  var digits = [[u8(0); batch]; 9], lengths = [u8(0); batch], points = [u8(8); batch]
  var digit_counts = [u8(0); batch], firsts = [u8(0); batch], is_inside = [u8(255); batch]
  for j in 0..8 {
    for k in 0..batch {
      is_inside[k] = if planes[j][k] > ' ' { is_inside[k] } else { 0 }
      character = planes[j][k] & is_inside[k]
      digit = character -% '0'
      digits[j][k] = if digit < 10 { digit } else { 0 }
      digit_counts[k] = if digit < 10 { digit_counts[k] + 1 } else { digit_counts[k] }
      lengths[k] = lengths[k] -% is_inside[k]  // Taking away 255 adds 1.
      points[k] = if character == '.' { u8(j) } else { points[k] }
      firsts[k] = if character != 0 { character } else { firsts[k] }
    }
  }

  // Besides its digits, a word may have one point, and a minus sign in front.
  var is_odd: u8 = 0, characters: u32 = 0
  for k in 0..batch {
    expected = digit_counts[k] + u8(points[k] < 8) + u8(firsts[k] == '-')
    is_odd |= (lengths[k] ^ expected) | u8(digit_counts[k] == 0)
    characters += u32(lengths[k])
  }

  // The digits close up over the point, and are then joined in twos and fours.
  var pairs = [[u8(0); batch]; 4]
  for j in 0..4 {
    for k in 0..batch {
      low = if points[k] > u8(2 * j) { digits[2 * j][k] } else { digits[2 * j + 1][k] }
      high = if points[k] > u8(2 * j + 1) { digits[2 * j + 1][k] } else { digits[2 * j + 2][k] }
      pairs[j][k] = low + high * 10
    }
  }

  var low_fours = [u16(0); batch], high_fours = [u16(0); batch]
  for k in 0..batch {
    low_fours[k] = u16(pairs[0][k]) + u16(pairs[1][k]) * 100
    high_fours[k] = u16(pairs[2][k]) + u16(pairs[3][k]) * 100
  }

  var codes = [u8(0); batch]
  for k in 0..batch {
    codes[k] = (points[k] & 7) | (if firsts[k] == '-' { 8 } else { 0 })
  }

  // With a point there are at most seven digits, so both sides of the division are exact.
  divisors: [F32; 16] = [
    1e0, 1e1, 1e2, 1e3, 1e4, 1e5, 1e6, 1e7, -1e0, -1e1, -1e2, -1e3, -1e4, -1e5, -1e6, -1e7,
  ]
  var values = [F32(0); batch]
  for k in 0..batch {
    whole = F32(i32(high_fours[k])).mul_add(10_000.0, F32(i32(low_fours[k])))
    values[k] = whole / divisors[Int(codes[k] & 15)]
  }

  Batch { values, characters: Int(characters), is_valid: is_odd == 0 }
}
