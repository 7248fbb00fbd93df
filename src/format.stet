// How numbers are printed.

// A small negative number would otherwise print as -0.000.
pub fn fixed(number: F64, places: Int) -> Text {
  digits = number.abs().to_fixed(places)
  if number < 0.0 and digits.bytes.any(digit => digit is '1'..='9') { "-{digits}" } else { digits }
}

pub type Places = Int where 1 <= it <= 3

// Every number in a table is far below this.
const largest = 1e15

pub spec fn has_only_numbers(text: [u8]) -> Bool {
  every byte in text { byte is ' ' | '-' | '.' | '0'..='9' }
}

// Writes what `fixed` gives at the end of `field`, and returns where it starts.
pub inline fn put_fixed(edit field: [u8], number: F64, places: Places) -> Size {
  require number.abs() < largest
  claim if has_only_numbers(old field) { has_only_numbers(field) }

  // The number is a 53-bit integer over a power of two, so it's scaled and rounded exactly.
  bits = number.abs().bits()
  scale: u64 = if places == 3 { 1000 } else if places == 2 { 100 } else { 10 }
  scaled = ((bits & ((1 << 52) - 1)) | (1 << 52)) * scale
  shift = 1075 - Int(bits >> 52)
  rounded = if shift > 64 { 0 } else { ((scaled >> (shift - 1)) + 1) >> 1 }

  var at = field.size, left = rounded
  for _ in 0..places {
    at -= 1
    (field[at], left) = ('0' + u8(left % 10), left / 10)
  }

  at -= 1
  field[at] = '.'
  loop {
    at -= 1
    (field[at], left) = ('0' + u8(left % 10), left / 10)
    if left == 0 { break }
  }

  if number < 0.0 and rounded > 0 {
    at -= 1
    field[at] = '-'
  }

  at
}

pub fn add_fixed(edit line: List<u8>, number: F64, places: Places) {
  var field = [u8(0); 24]
  start = put_fixed(edit field, number, places)
  line.extend(field[start..])
}

test "the quick way rounds as the plain one does, also at a tie" (
  halves: i32,
  nudge: i8,
  power: i8,
) {
  near_tie = F64(halves) / 2000.0
  for number in [near_tie, near_tie.nextafter(F64(nudge)), F64(halves).ldexp(power % 80 - 62)] {
    for places in 1..=3 {
      var line = List<u8>()
      add_fixed(edit line, number, places)
      expect line.utf8() == fixed(number, places)
    }
  }
}

test fixed {
  -0.0004, 3 => "0.000"
  -0.0006, 3 => "-0.001"
  12.0, 1    => "12.0"
}
