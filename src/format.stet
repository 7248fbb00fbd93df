// How numbers are printed.

// A small negative number would otherwise print as -0.000.
pub fn fixed(number: F64, places: Int) -> Text {
  digits = number.abs().to_fixed(places)
  if number < 0.0 and digits.bytes.any(digit => digit is '1'..='9') { "-{digits}" } else { digits }
}

test fixed {
  -0.0004, 3 => "0.000"
  -0.0006, 3 => "-0.001"
  12.0, 1    => "12.0"
}
