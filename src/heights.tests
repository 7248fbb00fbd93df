import random

// The plain version, which goes word by word. It gives each height's bits, or where it stopped.
fn plain_outcome(text: [u8], gap_mark: F64) -> (List<u32>, Size?) {
  var found = List<u32>(), end: Size = 0
  for word in text.split_in(blanks) {
    end += word.size
    if not word.is_empty() {
      number = word.to_float() else word.to_inf_or_nan() else return ([], end)
      is_respelled = word.to_f32() is some(float) and "{gap_mark}".to_f32() == float
      is_gap = is_respelled or number == gap_mark or (number.is_nan() and gap_mark.is_nan())
      if not is_gap and not (-9999.0 < number <= 12_000.0) { return ([], end) }
      found.push(if is_gap { F32.nan().bits() } else { F32(number).bits() })
    }

    end += 1
  }

  (found, none)
}

fn outcome(text: [u8], gap_mark: F64) -> (List<u32>, Size?) {
  mark = GapMark.parse("{gap_mark}") else panic("it's a number")
  var reader = Reader(mark), found = List<F32>()
  count = reader.read(text, 0, text.size, edit found) catch bad { return ([], bad.end) }
  (found[..count].map(height => height.bits()), none)
}

fn digits(count: Int, edit rng: random.Rng) -> Text {
  if count == 0 { "" } else { rng.below(10.pow(count)).zero_pad(count) }
}

// Runs of valid words, each with its own shape and length.
fn some_words(edit rng: random.Rng) -> List<Text> {
  var words = List<Text>()
  longest = [1, 5, 90][rng.below(3)]
  while words.size < 250 {
    (sign, whole, places) = (["", "", "-"][rng.below(3)], rng.below(5), rng.below(4))
    for _ in 0..=rng.below(longest) {
      fraction = if places > 0 or whole == 0 { ".{digits(max(places, 1), edit rng)}" } else { "" }
      words.push("{sign}{digits(whole, edit rng)}{fraction}")
    }
  }

  words
}

const odd_words: List<Text> = [
  "-9999",
  "-9999.0",
  "-999.9",
  "-999.9000244140625",
  "-9998.99",
  "-9998.9999",
  "-10000",
  "12000",
  "12000.01",
  "-12000.1",
  "99999999",
  "99999997",
  "99999995",
  "123456789",
  "1.2345678",
  "-0",
  "5.",
  "+5",
  "1e3",
  "nan",
  "-",
  ".",
  "-.",
  "1.2.3",
  "1-2",
  "--1",
  "1,5",
  "12/4",
  "12:4",
  "1\u{1}2",
  "\u{0}",
  "é",
  "0000000000000012.5",
]

test "the fast readers give the plain one's heights, and stop at the same word" (seed: u32) {
  var rng = random.new(seed), words = some_words(edit rng), text = " "
  for _ in 0..rng.below(3) {
    words[rng.below(words.size)] = odd_words[rng.below(odd_words.size)]
  }

  for word in words {
    text.add(word)
    text.add(if rng.below(60) == 0 { ["\n", "\r\n", "\t", "   "][rng.below(4)] } else { " " })
  }

  gap_mark = [-9999.0, -999.9, -9999.0001, 0.0, 99_999_999.0, F64.nan()][rng.below(6)]
  expect outcome(text, gap_mark) == plain_outcome(text, gap_mark)
}

test "any one wrong byte in a run is noticed" {
  run = " {"-123.45 ".repeat(40)}"
  for at in 130..146 {
    for byte in "\u{0}\u{b}\t !+,-./09:e".bytes + [u8(0x80), 0xb0, 0xff] {
      var text = copy run.bytes
      text[at] = byte
      expect outcome(text, -9999.0) == plain_outcome(text, -9999.0)
    }
  }
}

test "a mark or a height that's too large is found in a run" {
  word = each("-9999.0", "-999.9", "12000.0", "12000.1", "-32768", "0")
  gap_mark = each(-9999.0, -999.9, -999.900001, -32768.0, 0.0)
  text = " {"{word} ".repeat(100)}"
  expect outcome(text, gap_mark) == plain_outcome(text, gap_mark)
}

// It's written with `places` decimals, so `units` of the last place are compared as integers.
fn depth_word(units: Int, places: Int) -> Text {
  scale = 10.pow(places)
  if places == 0 { "-{units}" } else { "-{units / scale}.{(units % scale).zero_pad(places)}" }
}

test "no word at or below -9,999 is a height, whichever reader meets it" (seed: u32) {
  var rng = random.new(seed)
  places = [0, 0, 1, 1, 2, 3, 9][rng.below(7)]
  limit = 9999 * 10.pow(places)
  units = limit + [-1, 0, 0, 1, rng.below(limit / 4), rng.below(9 * limit)][rng.below(6)]
  word = depth_word(units, places)

  // It's in a run of words that are nearly as deep, or among words of other shapes.
  var words = if rng.below(2) == 0 {
    List.filled(250, depth_word(limit - 2, places))
  } else {
    some_words(edit rng)
  }

  words.retain(other => not other.starts_with("-9999"))
  at = rng.below(words.size)
  words[at] = word

  is_declared = rng.below(4) == 0
  gap_mark = if is_declared {
    word.to_float() else panic("it's a decimal")
  } else {
    [-99_999.5, -9999.00001, 12_345.0, F64.nan()][rng.below(4)]
  }

  (found, stop) = outcome(" {words.join(" ")}", gap_mark)
  is_gap = is_declared or word.to_f32() == F32(gap_mark)
  if is_gap or units < limit {
    expect stop is none and F32.from_bits(found[at]).is_nan() == is_gap
  } else {
    expect stop == words[..at + 1].sum(each_word => 1 + each_word.size)
  }
}

test "the shortest words fit, in runs or not" {
  text = each(" 7", "\n7").repeat(9000)
  expect outcome(text, -9999.0) == plain_outcome(text, -9999.0)
}

test "usual words are taken by the fast readers" {
  var numbers = List.filled(200, F32(0)), scratch = decimals.Scratch()
  expect runs.read("1234.56 ".repeat(32), -9999.0, floor, ceiling, edit numbers) == (32, 256)
  mixed = "{" ".repeat(9)}1 -2.5\r\n1234.567 .5{" ".repeat(80)}"
  expect decimals.read(mixed, 8, 30, -2.5, floor, ceiling, edit scratch, edit numbers) == 4
}
