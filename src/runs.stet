// Reads a run of words that all have the same shape, such as 1234.56 1236.10, 16 at a time. A grid
// with a fixed number of decimals is mostly such runs, and their words don't have to be looked for.
import masks

// A step may read this many bytes, and store this many numbers.
pub const reach = 128
pub const step = 16

// Eight words of one shape, each with a space after it. A byte less its `lows` is at most its
// `spans`, and what's left is a digit's value or else zero. `order` picks each word's four high
// digits, and then each word's four low ones.
data Shape { lows: [u8; 64], spans: [u8; 64], order: [u8; 64], stride: Stride, divisor: F32 }

type Stride = Int where 1 <= it <= 8

// `point` is the point's place in the word, or 7 if it has none.
fn Shape.new(stride: Stride, point: Int, is_negative: Bool) -> Shape {
  pattern = List.filled_by(stride, i => {
    if i == stride - 1 {
      u8(' ')
    } else if i == point {
      '.'
    } else if i == 0 and is_negative {
      '-'
    } else {
      '0'
    }
  })

  var lows = [u8(0); 64], spans = [u8(255); 64], order = [u8(stride - 1); 64]
  for i in 0..8 * stride {
    (lows[i], spans[i]) = (pattern[i % stride], if pattern[i % stride] == '0' { 9 } else { 0 })
  }

  digits = List.filled_by(stride, i => i).filter(i => pattern[i] == '0')
  for word in 0..8 {
    for i, place in digits {
      slot = 8 - digits.size + i
      order[slot / 4 * 32 + word * 4 + slot % 4] = u8(word * stride + place)
    }
  }

  scale = F32(10.pow(max(stride - 2 - point, 0)))
  Shape { lows, spans, order, stride, divisor: if is_negative { -scale } else { scale } }
}

const shapes: List<Shape> = List.filled_by(128, i => Shape(i / 16 + 1, i / 2 % 8, i % 2 == 1))

// The word has to end in a digit and a space, within eight bytes.
inline fn shape_of(start: [u8]) -> Int? {
  require start.size >= 16

  length = masks.first_set_bit(u64(masks.bitmask_x16(k => start[k] == ' ')))
  if not (1 <= length <= 7 and start[length - 1].is_digit()) { return none }
  point = masks.first_set_bit(u64(masks.bitmask_x16(k => start[k] == '.')))
  length * 16 + (if point < length { point } else { 7 }) * 2 + Int(start[0] == '-')
}

// Reads the words that have the shape of the text's first, as far as `reach` from its end. Returns
// how many there were, and their length with the spaces. `mark` becomes a NaN, and any other number
// ends the run unless it's above `floor` and at most `ceiling`.
pub simd fn read(
  text: [u8],
  mark: F32,
  floor: F32,
  ceiling: F32,
  edit numbers: [F32],
) -> (Size, Size) {
  if text.size < reach { return (0, 0) }
  shape = shapes[shape_of(text) else return (0, 0)]
  (lows, spans, order) = (shape.lows, shape.spans, shape.order)
  (stride, divisor) = (shape.stride, shape.divisor)

  var at: Size = 0, count: Size = 0
  while at + reach <= text.size {
    window = text[at..at + reach]
    (first, first_misfits) = eight_words(window[..64], lows, spans, order)
    (second, second_misfits) = eight_words(window[8 * stride..8 * stride + 64], lows, spans, order)

    var highs = [i32(0); step], rests = [i32(0); step], values = [F32(0); step]
    for k in 0..step {
      highs[k] = if k < 8 { first[k] } else { second[k - 8] }
      rests[k] = if k < 8 { first[k + 8] } else { second[k] }
    }

    // There are at most seven digits, so both sides of the division are exact.
    var out_of_range: u32 = 0
    for k in 0..step {
      value = F32(highs[k]).mul_add(10_000.0, F32(rests[k])) / divisor
      values[k] = if value == mark { F32.nan() } else { value }
      out_of_range |= if (values[k] <= floor) | (values[k] > ceiling) { u32(1) << k } else { 0 }
    }

    edit stored = numbers[count..count + step]
    for k in 0..step { stored[k] = values[k] }
    if (first_misfits | second_misfits | u64(out_of_range)) != 0 {
      fitting = if first_misfits != 0 {
        first_misfits.trailing_zeros() / stride
      } else {
        8 + second_misfits.trailing_zeros() / stride
      }

      words = min(fitting, out_of_range.trailing_zeros())
      return (count + words, at + words * stride)
    }

    count += step
    at += step * stride
  }

  (count, at)
}

// Returns the numbers that the high and the low digits make, and the bytes that don't fit the
// shape.
inline fn eight_words(
  text: [u8],
  lows: [u8; 64],
  spans: [u8; 64],
  order: [u8; 64],
) -> ([i32; 16], u64) {
  require text.size == 64

  var values = [u8(0); 64], digits = [u8(0); 64], pairs = [i16(0); 32], fours = [i32(0); 16]
  for k in 0..64 { values[k] = text[k] -% lows[k] }
  for k in 0..64 { digits[k] = values[Int(order[k] & 63)] }
  for k in 0..32 { pairs[k] = i16(digits[2 * k]) * 10 + i16(digits[2 * k + 1]) }
  for k in 0..16 { fours[k] = i32(pairs[2 * k]) * 100 + i32(pairs[2 * k + 1]) }
  (fours, masks.bitmask_x64(k => values[k] > spans[k]))
}
